# Notes

## Rules that must always hold
1. A notice that gave too little warning never cancels my policy.
2. A moratorium protects only the addresses and dates that it names, and my policy is never canceled while one protects it.
3. Covered periods and gaps fill my policy's term exactly, without overlapping.
4. If I pay each installment on time, I don't lose coverage. If I pay what a notice asks before it takes effect, that notice doesn't cancel my policy. If I pay what my latest valid notice asks before it takes effect, and none of my checks comes back, nothing cancels my policy after that notice's mailing day.
5. The answer for my loss is what the timeline shows at that moment.
6. If I pay the amount that I'm quoted by its deadline, and none of my checks comes back afterward, I stay insured. A cent less wouldn't do.
7. A notice never becomes paid through a check that has already come back.
8. An unknown state, or another state's county, is always refused.

## Other rules
- An installment is overdue from the day after it's due. Payments go to the oldest first. There are no fees, and a gap earns no credit.
- A notice asks for what the books showed as overdue at the start of its mailing day, counting a payment at 00:00. If that was nothing, it's void, even if a check comes back later.
- Warning is counted in calendar days: the mailing day doesn't count, and the cancellation day does. Weekends and holidays are ordinary days. Where the law wants whole clear days, add one to `notice_days`.
- A short notice is void. It isn't moved to a later date, and a moratorium doesn't mend it.
- A notice is valid if it isn't void. It runs out at its own time, or after its pause, or at the term's end if that comes first. One whose time is before the term begins runs out no sooner than the term's start.
- A valid notice is replaced by a later valid one that's mailed on an earlier day than the first runs out, unless the first was paid by 00:00 on that mailing day. "Later" goes by mailing date, and then by the time printed, so identical notices don't replace each other. A later notice replaces even if it names an earlier time.
- A replaced notice never cancels, and has no part in the quote. Its outcome is `replaced`, on the first mailing date that replaces it, whatever is paid afterward. It keeps its `pause`, and is listed by its own time. It gives a loss the reason `paused_by_order` only before that date, and never gives `void_notice`.
- A payment in the very minute of a deadline is in time. A loss in the minute of a cancellation isn't covered, and one in the minute of a reinstatement is.
- A returned check leaves the books at the start of the day that it's returned. One that's returned on the day it was received never counts.
- With `need_new_notice`, a notice is paid at the first minute when the payments that were received since its mailing, and are still on the books in that minute, reach what it asks. From then on it stays paid, whatever comes back.
- With `never_paid`, a returned check can cancel a policy from a date that has passed. It does so from the notice's own time, even if the check comes back during a moratorium that began later, or after the time to reinstate. An insurer that doesn't want this chooses `need_new_notice`.
- An order covers the whole of its first and last days, only within its state. It doesn't undo an earlier cancellation or extend a term.
- A paused cancellation needs no new notice, and takes effect at the midnight when the protection ends. A notice may be mailed during an order.
- An order doesn't extend the time to reinstate a policy that was canceled before it began.
- A reinstatement with no gap covers a loss that happened before the payment. An insurer that never wants this sets `no_gap_days` to 0.
- The days for reinstating run from the minute that the cancellation took effect, and stop when the term ends. A second notice doesn't restart them.
- A loss's reason is `paused_by_order` only from an unpaid notice's own time on. It's `void_notice` only from a void notice's own time on, and while something is overdue. A cancellation that stands comes before both, and a pause before a void notice.
- Of notices that run out in the same minute, the one mailed first cancels. Rulings are listed by when each takes effect, or else by the notice's own time.
- A ruling's `pause` is the protection that runs from the notice's own time. It's shown whole, even if the notice was paid before the order began, or was replaced, or the term ended first, so it doesn't mean that a cancellation was held up.
- If several notices are pending, the quote is the amount that settles them all, by the earliest deadline.
- An offer to reinstate ends when another installment becomes overdue or the time for no gap runs out. `last_chance` is the final deadline.
- A payment, returned check, mailing or loss that's dated after `as_of` is refused, as is an unknown field.
