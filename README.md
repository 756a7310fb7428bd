# In Force That Day

A library that replays a home policy's installments, payments, returned checks, cancellation notices and emergency orders. It returns a timeline of coverage, the answer for each loss and the payment needed to stay insured.

## The command

    stet build
    tmp/main examples/storm.json

It reads a case file, or standard input, and prints a line of JSON for each policy. The first home in the example is under a moratorium, so its line includes:

    "in_force":true,"reason":"paused_by_order"
    "payment_needed":{"type":"stop_cancellation","amount":1200.00,"pay_by":"2026-11-23T00:00"}

**A cancellation or a gap that begins after `as_of` hasn't happened.** It's what will happen if nothing more is paid.

**An answer or a quote counts on every check that hasn't come back yet.** With `never_paid`, one that's returned later can take away coverage for a loss that has already happened.

**A later valid notice replaces one that's still unpaid,** if it's mailed before the day on which that one runs out. The earlier one's outcome is then `{"type":"replaced","on":"2026-09-10"}`.

[examples/storm.json](examples/storm.json) shows every field. Times are local to the home, to the minute. An order's areas are `"statewide"`, `{"county": FIPS code}` or `{"zip": ZIP code}`. An invalid file gets no answers, a message that says where it's wrong, and exit code 1. A wrong option or a file that can't be read gets 2, and answers that couldn't be written get 3.

In an order or an address, the state must be one of the 50 states, DC, AS, GU, MP, PR or VI, and a county must begin with that state's two-digit FIPS code. **A county's last three digits, and ZIP codes, are checked for form alone,** so a slip in those can still take away protection.

| Insurer's rule | Meaning |
|-|-|
| `notice_days` | The warning that a notice has to give |
| `mailing_days` | Days in the mail, which are needed on top of that |
| `reinstatement_days` | How long after a cancellation paying all that's overdue reinstates the policy |
| `no_gap_days` | The first part of that time, in which the reinstatement leaves no gap |
| `returned_checks` | With `never_paid`, a bad check neither stops a cancellation nor reinstates. With `need_new_notice`, what it did before it came back stands |

[NOTES.md](NOTES.md) has the finer rules.

## The library
In your own project, run `stet add THIS_FOLDER insurer/inforce`, with any scope in place of `insurer`. Then `import insurer/inforce`, and call `inforce.assess(policy, rules, orders, as_of)`. It uses no clock or file. `CaseFile.parse` reads the same inputs from JSON.

An `Address` or an `Order` can't hold an unknown state or another state's county, and code that tries to build one panics. Check data from outside first, with `State.of(code)` and `county.is_in(state)`. `CaseFile.parse` fails with an error that says where.

[inforce.stet](inforce.stet) lists all that a caller can use, and [test/as-library.sh](test/as-library.sh) has a whole program that calls it.

## What's proved
These hold for every assessment that `assess` returns, whatever the insurer's rules, the orders and the dates. The claims are in [src/coverage.stet](src/coverage.stet) and [src/promises.stet](src/promises.stet).

**Coverage**
- Nobody is without coverage during their term unless one of their notices gave enough warning and its time had come.
- No cancellation takes effect while an order names the home's address and that date. A cancellation waits past its notice's time only for such dates, or for the term to begin.
- Covered periods and gaps fill the term exactly, without overlapping. The gaps are just those that the cancellations and reinstatements left.
- Whether a loss is in force is what the timeline shows at that moment, and the reason given for it is true.

**Money**
- A household that pays each installment by its due date is never canceled, and a notice never cancels one that has paid what it asked for by then. Both count only payments that weren't returned.
- A notice is shown as `paid` only from the first minute when the payments that count toward it reach what it asks, and never through a check that had already come back.
- If a household pays what its latest valid notice asks before it takes effect, with payments that aren't returned, nothing cancels its policy after that notice's mailing day.
- A notice is shown as `replaced` exactly when a later valid one replaces it under the rule in NOTES.md, with the first such mailing date. It then cancels nothing and has no part in the quote.
- A valid notice that runs out unpaid during the term does cancel the policy, unless the notice was replaced or the policy already stands canceled.
- The first payment that catches a household up within `reinstatement_days` and the term reinstates it, and no other does. It leaves a gap exactly when it came after `no_gap_days`.
- Paying a `stop_cancellation` or `reinstate` quote by its `pay_by` keeps the household insured for the rest of the term, and a cent less doesn't. A reinstatement then leaves a gap exactly if the offer said so. After `too_late_to_reinstate`, no amount helps.
- With `overdue`, `next_installment` or `paid_in_full`, no notice so far takes away coverage from `as_of` on. The amount and due date that are quoted match the books.

The proofs about quotes assume one payment, and no new notice or order. They also assume that no check comes back afterward, even one that was received before the quote.

**Refusals and the command**
- `assess` refuses a policy only for an event after `as_of` or a total that's too large, and always then.
- `CaseFile.assess` gives each policy its own assessment, in order, under the file's rules and all of its orders.
- Once it has accepted its options, the command only exits with 0 if writing its answers reported no loss.

**Where the proofs stop.** The claims define words such as "enough warning", "overdue" and "caught up" in spec functions, which follow NOTES.md. They can't show that those rules are the ones that the law asks for. They rely on the standard library's dates, and say nothing about a call that panics or never ends.

## What's only tested
- Reading the JSON and its times, that `main` prints the assessments that it was given, and the messages and other exit codes. The command's whole output for [examples/two-storms.json](examples/two-storms.json) is compared with answers that were worked out by hand.
- The details in a ruling: the names of the orders in a pause, its end if the notice was paid or replaced or the term ended first, the days of warning, which way a void notice is void, and whether a notice that cancels nothing is shown as `paid`. So is which of two notices is named when both run out in the same minute, and the order of the rulings.
- Which event a refusal names.
- The table of states and their FIPS codes. Every pair of letters is tried with every county prefix, against a second list.

9,000 made-up policies are compared with an independent day-by-day model. A third last over a year, with long windows, at dates across the calendar. The rest are crowded into a month, and in half of those most checks come back. Their quotes are tried in full, a cent short and a minute late. test/large.sh runs 100,000 policies through the built command, and test/lost-output.sh gives it a full disk.

## What's checked at run time
A state and its counties are checked whenever an address or an order is read, built or changed.

Sums of money are guarded against overflow. `assess` first refuses totals that are too large, and that this leaves no guard to fail is only tested.
