# Notes

## Rules that must always hold
1. A notice that gave too little warning never cancels my policy.
2. A moratorium protects only the addresses and dates that it names, and my policy is never canceled while one protects it. Only a term that it states, such as grace, has an effect after its last day. An order that doesn't name my home changes nothing in my answer.
3. Covered periods and gaps fill my policy's term exactly, without overlapping.
4. The answer for my loss is what the timeline shows at that moment.
5. If I pay each installment by its due date, as grace has moved it, I don't lose coverage.
6. If I pay what a notice asks or prints before it takes effect, with payments that aren't returned, it never cancels my policy. If it's my latest valid notice, nothing cancels my policy after its mailing day.
7. If I pay the amount that I'm quoted by its deadline, and none of my checks comes back afterward, I stay insured. A cent less wouldn't do.
8. A notice never becomes paid through a check that has already come back.
9. A notice never cancels my policy if one that prints a later time was mailed with or after it, before the day it runs out.
10. Once an order that withdraws notices has begun for my home, no notice that's mailed by its last day cancels my policy.
11. If my insurer waits for Monday, my policy is never canceled on a Saturday or a Sunday, or before noon on a Monday. If it doesn't, the day of the week changes nothing in my answer.
12. An unknown state, or another state's county, is always refused.

## Other rules
These add to [README.md](README.md), which explains the words that they use.

### Money
- An installment is overdue from the day after it's due. Payments go to the oldest first. There are no fees, and a gap earns no credit.
- A payment in the very minute of a deadline is in time. A loss in the minute of a cancellation isn't covered, and one in the minute of a reinstatement is.
- What a notice asks goes by the books at 00:00 on its mailing day, counting a payment in that minute. If that was nothing, it's void, even if a check comes back later or it prints an amount.
- Payments count toward what a notice asks from 00:01 on its mailing day, and toward its printed amount from 00:00. Its outcome and the quote use whichever remainder is smaller. An `amount` of `null` is the same as none.
- A returned check leaves the books at the start of the day that it's returned. One that's returned on the day it was received never counts.
- With `need_new_notice`, a notice is paid at the first minute when the payments that count toward it, and are still on the books in that minute, are enough. From then on it stays paid, whatever comes back.
- With `never_paid`, a returned check cancels a policy from the time that the notice ran out. That holds even if it comes back during an order that began later, whether or not that order withdraws notices.

### When a notice runs out
- Warning is counted in calendar days, including weekends and holidays. The mailing day doesn't count, and the cancellation day does. Where the law wants whole clear days, add one to `notice_days`. A short notice isn't moved to a later date, and no pause or wait mends it.
- A notice runs out no sooner than the term's start, and no later than its end.
- Every order in the file counts, with all of its terms, even if it begins after `as_of`. It covers the whole of its first and last days. It doesn't undo an earlier cancellation or extend a term. A notice may be mailed during it.
- A paused notice runs out at the midnight when the protection ends, and no new notice is needed.
- With `waits_for_monday`, a notice that would run out on a weekend, even as a term begins or an order ends, runs out at noon on Monday for every purpose. So a loss during the wait is in force, and an order that begins during it can withdraw the notice. If an order protects the home at that noon, the notice waits for the protection to end, and for Monday again if need be.
- A ruling's `pause` is the protection that runs from the notice's own time, and each stretch of it that begins during a wait for Monday, before the notice runs out, even a Sunday alone. The wait alone is no pause. `through` is the last stretch's end. Each stretch names the first order in the file that protects the home as it begins, and then the first that does so each time the named one ends, so an order that only overlaps those may not be named. A pause is shown whole, even if the notice was paid, replaced or withdrawn, or the term ended first, so it doesn't mean that a cancellation was held up.
- Of notices that run out in the same minute, the earlier one cancels. Rulings are listed by when each takes effect, or else by the notice's own time, and then with the earlier notice first.

### Replaced and withdrawn notices
- One notice is later than another by mailing date, then by the time printed, and then by the smaller amount, where having none counts as largest. Of identical notices, neither is later.
- A valid notice is replaced on the first mailing date of a later one that's valid or prints a later time than it printed, however long a pause or a wait has put it off. That date has to be before the day that it runs out, and it mustn't have been paid or withdrawn by 00:00 on that date. A void notice stays void and is never replaced itself, so after it replaces one, it takes a new valid notice to cancel the policy.
- An order withdraws a notice at 00:00 on its first day, or on the mailing day if that's later. It leaves alone one that has been paid or has run out by that minute, even by the term's end, or was replaced on an earlier date. Of several orders, the earliest date wins, and then the first in the file.
- A replaced or withdrawn notice never cancels, has no part in the quote, and keeps that outcome whatever is paid afterward. An earlier notice that it had replaced stays replaced.

### Grace
- The days from an order's first through its `grace_through` are grace days. An installment that's due on one is due instead, for every purpose, on the last day of that unbroken run, which may pass to an order that overlaps it or begins the next day.
- `deferred` lists the installments that moved, paid or not, by old date and then by amount. One that was already due on a run's last day hasn't moved.

### Reinstating
- The days for reinstating run from the minute that the cancellation took effect. A second notice doesn't restart them. An insurer that never wants a payment to cover an earlier loss sets `no_gap_days` to 0.
- Under orders with `extends_reinstatement`, each minute is stopped once, even if they overlap. A deadline of 00:00 on such an order's first day moves to the midnight when it ends, and one that had passed stays passed.
- An offer's `pay_by` is the last minute before another installment becomes overdue, or the end of its window if that's sooner.

### Reasons and refusals
- A loss is `paused_by_order` only during a notice's `pause`, from the notice's own time on, while an order protects the home, and before the notice is paid, replaced or withdrawn. It's `notice_withdrawn` only once the withdrawal's date has come too. A replaced notice never gives `void_notice`. A cancellation that stands comes first, then a pause, then a withdrawn notice, and then a void one.
- A file is refused for a policy that's listed twice before any of its policies is assessed. If several are, the message gives the one whose overlap begins first.
