# Reviews

## 2027-01-09, of cc2d60f
**No bug found.**

### What was tried
- 100,000 random policies through the built command, against a new model written for this review. They had events at any minute, overlapping orders with all three terms, both rules for checks, the wait for Monday, and dates in the years 1, 1970 and 9999. Every outcome, pause's end, gap, reason, quote and deferral agreed.
- About 90 odd files: fractions of a cent, the largest amounts, repeated keys, `null`, times with seconds or an offset, misshapen areas, odd text, and a file that's cut short or doubled. Each was read rightly or refused, and none panicked. A full disk and a closed output give exit code 3.
- The library from another project, which gave the command's answers for the three examples.
- Size: 100,000 policies with 12 notices each took 6 s, and one policy with 2,000 payments and 2,000 notices took 3 s. 100,000 policies under 50 orders in a row, each with 1,000 ZIP codes, took 28 s.

### For the owner to decide
These follow README.md and NOTES.md, but could hurt a household. The likeliest harm is first. Each was run with 10 + 2 days of warning, 30 days to reinstate, 5 with no gap, and `never_paid`. Unless it says otherwise, $100 is due on September 1, 2026, a notice is mailed on September 3 for 00:01 on September 15, and the loss is on September 28.

1. **The amount that's printed on a notice is never read.** A notice is taken to ask for all that was overdue on its mailing day. Say that another $100 is due on October 1, and the only notice is printed for $100, and mailed on October 2 for October 15. A household that pays that $100 on October 10 is canceled, and its loss on October 20 isn't in force. Should a notice carry its amount?
2. **Paying the latest notice on time can still leave a loss uncovered.** A second notice is mailed on September 15 for September 30, and is paid on September 29. The first notice still cancels, even if its time is 23:59 on the 15th, and the loss is `reinstated_after_loss`. The same happens if the second is mailed on the 16th. Should a new notice with a later date waive the first?
3. **A later notice can shorten the time to pay.** The first notice names October 3, and a second, mailed on September 5, names September 17. A household that pays on October 1, as the first allowed, has a gap from September 17, and the loss isn't in force. Should the later of the two times count?
4. **A check that comes back late leaves no way to mend it.** A check of September 14 gives `paid_in_full` until it's returned on October 19. Though it's made good that day, the policy is canceled from September 15, and the quote is `too_late_to_reinstate`. Should the days to reinstate run from the return?
5. **A slip in a county's last three digits takes away protection, with no warning.** The home is in 12071, and an order from September 10 lists 12072, which is no county. The loss is `canceled`. ZIP codes aren't checked either. Should the program have a list of counties?
6. **A record that's entered twice counts twice, with no warning.** With the installment listed twice, a household that paid on September 1 is canceled. With one $50 payment listed twice, the notice is `paid`. Should identical records be flagged?
7. **A notice from the year before cancels this term.** With the installment and the notice dated 2025, a term that begins on March 1, 2026 is canceled in its first minute. A mistyped year or last term's records could do that. Should records from long before the term be refused?
8. **A quote can ask for money sooner than it's needed.** Another $100 is due on September 10. One notice is mailed on September 2 for 17:00 on September 14, and another on September 14 for September 30. That morning's quote is $200 by 17:00, though $100 then and $100 on September 29 keep the policy. Should the quote show both steps?
9. **An order that begins during the wait for Monday isn't named,** which is the open question in NOTES.md. With a notice for Saturday, September 26, and an order from September 27 through November 22, the policy is rightly canceled at noon on November 23. But the answer has no `pause`, and the loss is `not_canceled`, so nothing explains the eight weeks.
