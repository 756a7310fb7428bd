# Reviews

## 2027-01-09, of cc2d60f
**No bug found.**

### What was tried
- 100,000 random policies through the built command, against a new model written for this review. They had events at any minute, overlapping orders with all three terms, both rules for checks, the wait for Monday, and dates in the years 1, 1970 and 9999. Every outcome, pause's end, gap, reason, quote and deferral agreed.
- About 90 odd files: fractions of a cent, the largest amounts, repeated keys, `null`, times with seconds or an offset, misshapen areas, odd text, and a file that's cut short or doubled. Each was read rightly or refused, and none panicked. A full disk and a closed output give exit code 3.
- The library from another project, which gave the command's answers for the three examples.
- Size: 100,000 policies with 12 notices each took 6 s, and one policy with 2,000 payments and 2,000 notices took 3 s. 100,000 policies under 50 orders in a row, each with 1,000 ZIP codes, took 28 s.

### For the owner to decide
These follow README.md and NOTES.md, but could hurt a household. The likeliest harm is first. Each was run with 10 + 2 days of warning, 30 days to reinstate, 5 with no gap, and `never_paid`. Unless it says otherwise, $100 is due on September 1, 2026, a notice is mailed on September 3 for 00:01 on September 15, and the loss is on September 28.

1. **The amount that's printed on a notice is never read.** A notice is taken to ask for all that was overdue on its mailing day. Say that another $100 is due on October 1, and the only notice is printed for $100, and mailed on October 2 for October 15. A household that pays that $100 on October 10 is canceled, and its loss on October 20 isn't in force. Should a notice carry its amount?
2. **Paying the latest notice on time can still leave a loss uncovered.** A second notice is mailed on September 15 for September 30, and is paid on September 29. The first notice still cancels, even if its time is 23:59 on the 15th, and the loss is `reinstated_after_loss`. The same happens if the second is mailed on the 16th. Should a new notice with a later date waive the first?
3. **A later notice can shorten the time to pay.** The first notice names October 3, and a second, mailed on September 5, names September 17. A household that pays on October 1, as the first allowed, has a gap from September 17, and the loss isn't in force. Should the later of the two times count?
4. **A check that comes back late leaves no way to mend it.** A check of September 14 gives `paid_in_full` until it's returned on October 19. Though it's made good that day, the policy is canceled from September 15, and the quote is `too_late_to_reinstate`. Should the days to reinstate run from the return?
5. **A slip in a county's last three digits takes away protection, with no warning.** The home is in 12071, and an order from September 10 lists 12072, which is no county. The loss is `canceled`. ZIP codes aren't checked either. Should the program have a list of counties?
6. **A record that's entered twice counts twice, with no warning.** With the installment listed twice, a household that paid on September 1 is canceled. With one $50 payment listed twice, the notice is `paid`. Should identical records be flagged?
7. **A notice from the year before cancels this term.** With the installment and the notice dated 2025, a term that begins on March 1, 2026 is canceled in its first minute. A mistyped year or last term's records could do that. Should records from long before the term be refused?
8. **A quote can ask for money sooner than it's needed.** Another $100 is due on September 10. One notice is mailed on September 2 for 17:00 on September 14, and another on September 14 for September 30. That morning's quote is $200 by 17:00, though $100 then and $100 on September 29 keep the policy. Should the quote show both steps?
9. **An order that begins during the wait for Monday isn't named,** which is the open question in NOTES.md. With a notice for Saturday, September 26, and an order from September 27 through November 22, the policy is rightly canceled at noon on November 23. But the answer has no `pause`, and the loss is `not_canceled`, so nothing explains the eight weeks.

## 2027-01-09, a second review, of 58bcf05
**No bug found.** The code is the same as in the review above, so this one looked elsewhere.

### What was tried
- 30,000 random policies, each run again with one thing changed. Shuffling the records, splitting the payments, listing the orders twice or adding one for other homes changed no answer. Listing the notices twice only repeated their rulings, and reversing the orders changed only which orders are named.
- The same policies with a change that should help. Another order, the wait for Monday, longer windows or a later time on a valid notice never took away coverage. More warning could, as in 10 below, and so could an extra or earlier payment, though only with `never_paid` and a returned check, as in 11.
- The same policies as of an earlier day. Later records took away past coverage only with `never_paid` and a returned check, as README.md warns.
- A file through a link, a slow pipe or a name that isn't UTF-8, a folder, a closed input, and the program piped into itself. Also a byte-order mark, UTF-16, a million open brackets, other time zones, and about 30 odd times, amounts and names. Each was read rightly or refused.
- The library from another project, on the 17 valid files in examples/ and test/cases/. Each case file and each assessment came back the same from its JSON, and matched the command's answer.
- One size at a time. A million policies with 12 notices each took 14 s and 5.7 GB of memory, which is three times the file. 100,000 took 18 s with 1,000 orders for another state, and 42 s with an order of 41,000 ZIP codes. 100,000 losses, installments or identical notices on one policy took 0.1 s or less.

### For the owner to decide
These also follow the written rules, but could hurt a household. The likeliest harm is first. The rules, the installment, the notice and the loss are as above, unless it says otherwise.

10. **A second notice that's a day short costs the household its coverage.** It's mailed on September 14 for September 25, and paid on the 24th. Being void, it replaces nothing, so the first notice cancels, and a loss on the 22nd isn't in force. Mailed a day sooner, it would have kept the policy. Should the household be able to rely on a date that the insurer printed?
11. **A bad check can leave a household worse off than no check.** With `never_paid`, a check arrives on September 8 and comes back on the 12th. A second notice, mailed on the 10th for September 30, is paid on the 29th. The check makes that notice void but doesn't pay the first, so the loss isn't in force. Without the check, it is. Should a check that counts as never paid still void a notice?
12. **Money that comes too late to reinstate is never mentioned.** $100 is also due on November 1 and December 1. The household pays $100 on each of October 20, November 1 and December 1. A loss on December 10 is `canceled`, and nothing shows that the insurer holds $300. Should the answer flag payments that were kept after a cancellation?
13. **One cent cancels a policy.** The household pays $99.99 on September 1. The notice cancels for $0.01, and the loss isn't in force. Should there be a least amount?
14. **With the wait for Monday and 5 days for no gap, that deadline falls on a Saturday,** when the office is closed. A notice for Saturday, September 26 cancels at noon on the 28th, and the quote's `pay_by` is noon on October 3. Money that's taken at 10:00 on Monday, October 5 leaves a week's gap. The ticket allows this, but it happens after every wait, unless an order or the term's end moves it. Should this deadline wait too?
15. **The term's end cuts short the days with no gap.** The term ends on September 17, and the household pays on the 18th, three days after the cancellation. A loss on the 16th is `canceled`, though with a longer term it's in force. Should that payment still close the gap?
16. **One policy that's listed twice can get opposite answers, with no warning.** Two entries have the same number and term, and only one has the payment of September 1. The same loss is in force on one line and `canceled` on the next. Should overlapping terms under one number be refused?
17. **A deferred installment leaves the quote when the term ends.** The term ends on October 15, and grace moves its only installment, $100, from October 1 to November 30. It's quoted as of October 14. As of October 16 the quote is `term_over`, with no amount, and only `deferred` shows it, paid or not. NOTES.md says that it "is still quoted". Should that last past the term's end?
