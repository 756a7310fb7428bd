# Notes

## Rules that must always hold
1. A notice that gave too little warning never cancels my policy.
2. A moratorium protects only the addresses and dates that it names, and my policy is never canceled while one protects it. Only a term that it states, such as grace, has an effect after its last day.
3. Covered periods and gaps fill my policy's term exactly, without overlapping.
4. If I pay each installment by its due date, as grace has moved it, I don't lose coverage. If I pay what a notice asks before it takes effect, that notice doesn't cancel my policy. If I pay what my latest valid notice asks before it takes effect, and none of my checks comes back, nothing cancels my policy after that notice's mailing day.
5. The answer for my loss is what the timeline shows at that moment.
6. If I pay the amount that I'm quoted by its deadline, and none of my checks comes back afterward, I stay insured. A cent less wouldn't do.
7. A notice never becomes paid through a check that has already come back.
8. An unknown state, or another state's county, is always refused.
9. Once an order that withdraws notices has begun for my home, no notice that's mailed by its last day cancels my policy.
10. An order that doesn't name my home changes nothing in my answer.
11. If my insurer waits for Monday, my policy is never canceled on a Saturday or a Sunday, or before noon on a Monday.
12. Without `waits_for_monday`, the day of the week changes nothing in my answer.
13. A notice never cancels my policy if one that prints a later time was mailed with or after it, before the day it runs out.
14. If I pay a notice's printed amount in time, and no check comes back, it never cancels my policy.

## Other rules
- An installment is overdue from the day after it's due. Payments go to the oldest first. There are no fees, and a gap earns no credit.
- A notice asks for what the books showed as overdue at the start of its mailing day, counting a payment at 00:00. If that was nothing, it's void, even if a check comes back later or it prints an amount.
- A notice with an `amount` is also paid once the payments from 00:00 on its mailing day, including that minute, reach that amount. Earlier payments don't count toward it. An `amount` of `null` is the same as none.
- Warning is counted in calendar days: the mailing day doesn't count, and the cancellation day does. Weekends and holidays count as ordinary days. Where the law wants whole clear days, add one to `notice_days`.
- A short notice is void. It isn't moved to a later date, and neither a moratorium nor the wait for Monday mends it.
- A notice is valid if it isn't void. It runs out at its own time, or after its pause and any wait for Monday, or at the term's end if that comes first. One whose time is before the term begins runs out no sooner than the term's start.
- With `waits_for_monday`, a notice that would run out from 00:00 on Saturday until noon on Monday runs out at that noon, for every purpose, so an order that begins during the wait can withdraw it. If an order protects the home at that noon, the notice runs out when the protection ends, or waits for Monday again if that's on a weekend.
- A valid notice is replaced by a later valid one that's mailed on an earlier day than the first runs out, unless the first was paid or withdrawn by 00:00 on that mailing day. "Later" goes by mailing date, then by the time printed, and then by the smaller amount, where having none counts as largest. Identical notices don't replace each other. A later valid notice replaces even if it names an earlier time.
- A void notice replaces a valid one in the same way, but only if it prints a later time than that one printed, however long a pause or a wait has put that one off. It stays void, and is never replaced itself.
- A replaced notice never cancels, and has no part in the quote. Its outcome is `replaced`, on the first mailing date that replaces it, whatever is paid afterward. It keeps its `pause`, and is listed by its own time. It gives a loss the reason `paused_by_order` only before that date, and never gives `void_notice`.
- An order with `withdraws_notices` withdraws each valid notice that's mailed by its last day, at 00:00 on its first day or on the mailing day if that's later. It leaves alone one that has been paid or has run out by that minute, even by the term's end, or was replaced on an earlier date. Of several orders, the earliest date wins, and then the first in the file.
- A withdrawn notice never cancels, and has no part in the quote, though the premium is still owed. Its outcome is `withdrawn`, whatever is paid afterward. It keeps its `pause`, is listed by its own time, and gives `paused_by_order` only before that date. An earlier notice that it had replaced stays replaced.
- A payment in the very minute of a deadline is in time. A loss in the minute of a cancellation isn't covered, and one in the minute of a reinstatement is.
- A returned check leaves the books at the start of the day that it's returned. One that's returned on the day it was received never counts.
- With `need_new_notice`, a notice is paid at the first minute when the payments that were received since its mailing, and are still on the books in that minute, reach what it asks or prints. From then on it stays paid, whatever comes back.
- With `never_paid`, a returned check can cancel a policy from a date that has passed. It does so from the time that the notice ran out, even if the check comes back during an order that began later, whether or not it withdraws notices, or after the time to reinstate. An insurer that doesn't want this chooses `need_new_notice`.
- An order covers the whole of its first and last days, only within its state. It doesn't undo an earlier cancellation or extend a term.
- A paused cancellation needs no new notice, and takes effect at the midnight when the protection ends, unless it then waits for Monday. A notice may be mailed during an order.
- The days from an order's first through its `grace_through` are grace days. An installment that's due on one is due instead, for every purpose, on the last day of that unbroken run, which may pass to an order that overlaps it or begins the next day. It may move past the term's end, and is then quoted only until the term ends.
- `deferred` lists the installments that moved, paid or not, by old date and then by amount. One that was already due on a run's last day hasn't moved.
- Only an order with `extends_reinstatement` extends the time to reinstate. The clock for both windows stops while it protects the home, and overlapping orders stop a minute once. A deadline of 00:00 on its first day moves to the midnight when it ends, and one that had passed stays passed.
- Every order in the file counts, with all of its terms, even if it begins after `as_of`.
- A reinstatement with no gap covers a loss that happened before the payment. An insurer that never wants this sets `no_gap_days` to 0.
- The days for reinstating run from the minute that the cancellation took effect, and stop when the term ends. A second notice doesn't restart them.
- A loss's reason is `paused_by_order` only during an unpaid notice's `pause`, from its own time on, and while an order protects the home. It's `notice_withdrawn` once both the withdrawal's date and the notice's own time have come, and `void_notice` from a void notice's own time on, each only while something is overdue. A cancellation that stands comes first, then a pause, then a withdrawn notice, and then a void one.
- Of notices that run out in the same minute, the earlier one cancels. Rulings are listed by when each takes effect, or else by the notice's own time, and then with the earlier notice first.
- A ruling's `pause` is the protection that runs from the notice's own time, and each stretch of it that begins during a wait for Monday, before the notice runs out. It's shown whole, even if the notice was paid before the order began, or was replaced or withdrawn, or the term ended first, so it doesn't mean that a cancellation was held up. The wait alone is no pause.
- A pause names the first order in the file that protects the home as a stretch begins, and then the first that does so each time the one that it named ends. So an order that only overlaps those may not be named.
- If several notices are pending, the quote is the amount that settles them all, by the earliest deadline.
- An offer to reinstate ends when another installment becomes overdue or the time for no gap runs out. `last_chance` is the final deadline.
- A payment, returned check, mailing or loss that's dated after `as_of` is refused, as is an unknown field.
- A file is refused for a policy that's listed twice before any of its policies is assessed. If several are, the message gives the one whose overlap begins first.
