# In Force That Day

A library that replays a home policy's installments, payments, returned checks, cancellation notices and emergency orders. It returns a timeline of coverage, the answer for each loss and the payment needed to stay insured.

## The command

    stet build
    tmp/main examples/storm.json

It reads a case file, or standard input, and prints a line of JSON for each policy. The first home in the example is under a moratorium, so its line includes:

    "in_force":true,"reason":"paused_by_order"
    "payment_needed":{"type":"stop_cancellation","amount":1200.00,"pay_by":"2026-11-23T00:00"}

**A cancellation or a gap that begins after `as_of` hasn't happened.** It's what will happen if nothing more is paid.

[examples/storm.json](examples/storm.json) shows every field. Times are local to the home, to the minute. An order's areas are `"statewide"`, `{"county": FIPS code}` or `{"zip": ZIP code}`. An invalid file gets no answers, a message that says where it's wrong, and exit code 1.

| Insurer's rule | Meaning |
|-|-|
| `notice_days` | The warning that a notice has to give |
| `mailing_days` | Days in the mail, which are needed on top of that |
| `reinstatement_days` | How long after a cancellation paying all that's overdue reinstates the policy |
| `no_gap_days` | The first part of that time, in which the reinstatement leaves no gap |
| `returned_checks` | With `never_paid`, a bad check neither stops a cancellation nor reinstates. With `need_new_notice`, what it did stands |

[NOTES.md](NOTES.md) has the finer rules and the open questions.

## The library
Call `assess(policy, rules, orders, as_of)` in [src/coverage.stet](src/coverage.stet). It uses no clock or file. Its inputs are in src/policy.stet and src/moratorium.stet, and src/case_file.stet reads them from JSON.

## What's proved
For every assessment that's returned:
- Nobody is without coverage during their term unless one of their notices gave enough warning and its time had come.
- No cancellation takes effect while an order names the home's address and that date. A cancellation waits past its notice's time only for such dates, or for the term to begin.
- Covered periods and gaps fill the term exactly, without overlapping.
- Whether a loss is in force is what the timeline shows at that moment.
- A reinstatement falls within the insurer's time for it, and leaves a gap exactly when it came after `no_gap_days`.

## What's only tested
Everything about money: whether anything was overdue, whether a payment stopped a cancellation or reinstated a policy, and the quote. So are the reason given for a loss, that an unpaid notice does cancel, and the JSON.

3,000 made-up policies are compared with an independent day-by-day model. Their quotes are tried in full, a cent short and a minute late. test/large.sh runs 100,000 policies through the built command.

That gaps are added to a timeline in order is checked at run time.
