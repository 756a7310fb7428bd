# In Force That Day

A library that replays a home policy's installments, payments, returned checks, cancellation notices and emergency orders. It returns a timeline of coverage, the answer for each loss and the payment needed to stay insured.

## The command

    stet build
    tmp/main examples/storm.json

It reads a case file, or standard input, and prints a line of JSON for each policy. The first home in the example is under a moratorium, so its line includes:

    "in_force":true,"reason":"paused_by_order"
    "payment_needed":{"type":"stop_cancellation","amount":1200.00,"pay_by":"2026-11-23T00:00"}

**A cancellation or a gap that begins after `as_of` hasn't happened.** It's what will happen if nothing more is paid.

**An answer or a quote counts on every check that hasn't come back yet.** With `never_paid`, one that's returned later can take away coverage for a loss that has already happened.

**A later valid notice replaces one that's still unpaid,** if it's mailed before the day on which that one runs out. The earlier one's outcome is then `{"type":"replaced","on":"2026-09-10"}`. **So does a void notice, but only if it prints a later time.** It stays void, so it takes a new valid notice to cancel the policy.

**A notice may carry the `"amount"` that's printed on it,** which is checked like a payment's. Paying either that or all that was overdue on its mailing day stops it, and its outcome and the quote use whichever remainder is smaller. The rest is still owed, and reinstating still takes all that's overdue. **Without an `amount`, only all that was overdue will do.**

[examples/storm.json](examples/storm.json) shows every field but that one, `waits_for_monday` and an order's optional terms, which are below. Times are local to the home, to the minute. An order's areas are `"statewide"`, `{"county": FIPS code}` or `{"zip": ZIP code}`. An invalid file gets no answers, a message that says where it's wrong, and exit code 1. A wrong option or a file that can't be read gets 2, and answers that couldn't be written get 3.

A file is invalid if two entries have exactly the same `number` and terms that overlap, and the message gives that number. Terms that only touch are fine.

In an order or an address, the state must be one of the 50 states, DC, AS, GU, MP, PR or VI, and a county must begin with that state's two-digit FIPS code. **A county's last three digits, and ZIP codes, are checked for form alone,** so a slip in those can still take away protection.

Three things get no warning:
- **A record that's entered twice counts twice,** such as an installment or a payment.
- **Last term's notices can cancel this one,** as early as its first minute, if they're listed under it.
- **Money that's kept after a cancellation isn't flagged,** even if it came too late to reinstate the policy.

| Insurer's rule | Meaning |
|-|-|
| `notice_days` | The warning that a notice has to give |
| `mailing_days` | Days in the mail, which are needed on top of that |
| `reinstatement_days` | How long after a cancellation paying all that's overdue reinstates the policy |
| `no_gap_days` | The first part of that time, in which the reinstatement leaves no gap |
| `returned_checks` | With `never_paid`, a bad check neither stops a cancellation nor reinstates. With `need_new_notice`, what it did before it came back stands |
| `waits_for_monday` | Optional. With `true`, a cancellation that would take effect from 00:00 on Saturday until noon on Monday takes effect at 12:00 on that Monday. `false` is the same as leaving it out |

**A notice that waits for Monday runs out at the new time for every purpose.** A payment by that minute is in time, and the days for reinstating run from it. That includes a cancellation as a term begins or an order ends. The wait alone isn't a `pause`, and a loss during it is in force. Due dates and the deadlines for reinstating can still fall on a weekend, and holidays are ordinary days.

If an order begins during the wait and protects the home at that noon, the cancellation waits for the order to end too, and for Monday again if need be. The `pause` takes in each stretch of protection that begins during a wait, before the notice runs out, even a Sunday alone. It names their orders in turn, and `through` is the last stretch's end. A loss in it is `paused_by_order` only while an order protects the home.

### An order's terms
Every order pauses cancellations, on just its own dates. It may also have any of three terms, which apply only to the homes that it names. [examples/relief.json](examples/relief.json) has an order with all three, from September 23 through November 22, and a home for each.

**`"withdraws_notices": true`** withdraws each valid notice that's mailed by the order's last day, unless that notice has already been paid or replaced, or has run out. That happens on the order's first day, or on the mailing day if that's later. The premium is still owed, but it takes a new notice, mailed after the order, to cancel the policy. The first home is still insured after the order ends:

    "outcome":{"type":"withdrawn","on":"2026-09-23","order":"EO 1"}
    "in_force":true,"reason":"notice_withdrawn"

**`"grace_through": "2026-11-30"`** makes grace days of those from the order's first through that date, which can't be earlier. An installment that's due on one is due instead on the last day of that unbroken run, which may pass from one order to another. The new date counts everywhere. Earlier installments don't move, and one that moves past the term's end is quoted only until the term ends. If any moved, the line ends as the second home's does:

    "deferred":[{"due":"2026-10-01","amount":100.00,"to":"2026-11-30"}]

**`"extends_reinstatement": true`** stops the clock for `reinstatement_days` and `no_gap_days` while the order protects the home. The cancellation stands until the household pays, a deadline that had passed stays passed, and the term's end still closes both windows. The third home was canceled on September 21, and each of its deadlines is 61 days later than it would have been:

    "pay_by":"2026-11-26T00:01","leaves_gap":false,"last_chance":"2026-12-21T00:01"

For the first and third terms, `false` is the same as leaving it out. An order counts even if it begins after `as_of`.

[NOTES.md](NOTES.md) has the finer rules.

## The library
In your own project, run `stet add THIS_FOLDER insurer/inforce`, with any scope in place of `insurer`. Then `import insurer/inforce`, and call `inforce.assess(policy, rules, orders, as_of)`. It uses no clock or file. `CaseFile.parse` reads the same inputs from JSON, and `CaseFile.assess` answers for a whole file. That's the call which refuses a policy that's listed twice, with `listed_twice`, since `inforce.assess` sees one policy at a time.

An `Address` or an `Order` can't hold an unknown state or another state's county, and code that tries to build one panics. Check data from outside first, with `State.of(code)` and `county.is_in(state)`. `CaseFile.parse` fails with an error that says where.

`Rules` has the field `waits_for_monday`, and a `Notice` has `amount`, which can be left out. An `Order` has the three terms as fields of the same names, which can be left out. Building one whose `grace_through` is before its `from` panics too. An assessment's `deferred` is empty if nothing moved.

[inforce.stet](inforce.stet) lists all that a caller can use, and [test/as-library.sh](test/as-library.sh) has a whole program that calls it.

## What's proved
These hold for every assessment that `assess` returns, whatever the insurer's rules, the orders and the dates. Most of the claims are in [src/coverage.stet](src/coverage.stet) and [src/promises.stet](src/promises.stet).

A due date means the one that grace has moved it to. A notice is valid if it gave enough warning and something was overdue at the start of its mailing day. What a notice "asks" is all that was overdue then. It's paid by that, or by its printed `amount` if it has one.

**Coverage**
- Nobody is without coverage during their term unless one of their notices gave enough warning and its time had come.
- No cancellation takes effect while an order names the home's address and that date. A cancellation waits past its notice's time only for such dates, for the term to begin, or for noon on Monday if the insurer has that rule.
- If the insurer waits for Monday, no cancellation takes effect on a Saturday or a Sunday, or before noon on a Monday.
- Covered periods and gaps fill the term exactly, without overlapping. The gaps are just those that the cancellations and reinstatements left.
- Whether a loss is in force is what the timeline shows at that moment, and the reason given for it is true.

**An order's terms**
- Once an order that withdraws notices has begun for a home, no notice that's mailed by its last day cancels the policy. A cancellation from before it began stands.
- A notice is shown as `withdrawn` exactly when an order withdraws it under the rule in NOTES.md, with the right date and order. It then cancels nothing and has no part in the quote.
- An installment that's due on a grace day moves to the last day of that run, and no other moves. `deferred` has each one that moved, with its new date, and no others.
- An order that doesn't name a home never changes when it's covered, or whether a loss is in force.

**Money**
- A household that pays each installment by its due date, with payments that aren't returned, is never canceled.
- A notice never cancels the policy if the household pays what it asks, or its printed amount, in time, with payments that aren't returned.
- A notice is shown as `paid` only from the first minute when the payments that count toward it reach what it asks or prints, and never through a check that had already come back.
- If a household pays what its latest valid notice asks or prints before it takes effect, with payments that aren't returned, nothing cancels its policy after that notice's mailing day. A cancellation on or before that day can still leave a gap.
- A notice never cancels the policy if one that prints a later time, valid or void, was mailed with or after it, before the day that it runs out.
- A notice is shown as `replaced` exactly when a later one replaces it under the rules in NOTES.md and no order withdraws it, with the first such mailing date. It then cancels nothing and has no part in the quote.
- A valid notice that runs out unpaid during the term does cancel the policy, unless the notice was replaced or withdrawn, or the policy already stands canceled.
- The first payment that catches a household up within `reinstatement_days` and the term reinstates it, and no other does. It leaves a gap exactly when it came after `no_gap_days`. Time under an order with `extends_reinstatement` doesn't count toward either limit, here or in a quote.

**Quotes.** These assume just one more payment, and no new notice or order. They also assume that no check comes back afterward, even one that was received before the quote. A new notice for a later installment can still cancel the policy.
- Paying a `stop_cancellation` or `reinstate` quote by its `pay_by` keeps the household insured from that payment to the term's end, and a cent less doesn't.
- Paying a `reinstate` quote by then leaves a gap exactly if its `leaves_gap` said so. After `too_late_to_reinstate`, no amount helps.
- With `overdue`, `next_installment` or `paid_in_full`, no notice so far takes away coverage from `as_of` on. The amount and due date that are quoted match the books.

**Refusals and the command**
- `assess` refuses a policy only for an event after `as_of` or a total that's too large, and always then.
- `CaseFile.assess` gives each policy its own assessment, in order, under the file's rules and all of its orders. It refuses a file in which entries with the same number have overlapping terms, and otherwise only one with a policy that `assess` refuses.
- Once it has accepted its options, the command only exits with 0 if writing its answers reported no error.

**Where the proofs stop.** The claims define words such as "enough warning", "overdue" and "caught up" in spec functions, which follow NOTES.md. They can't show that those rules are the ones that the law asks for. They rely on the standard library's dates, and say nothing about a call that panics or never ends.

## What's only tested
- Reading and writing the JSON and its times, that `main` prints the assessments that it was given, and the messages and other exit codes. The command's whole output for [examples/two-storms.json](examples/two-storms.json) is compared with answers that were worked out by hand. The files in [test/cases](test/cases) are compared with the owner's answers.
- The details in a ruling: the names of the orders in a pause, its end if the notice was paid, replaced or withdrawn or the term ended first, the days of warning, which way a void notice is void, and whether a notice that cancels nothing is shown as `paid`. So is which of two notices is named when both run out in the same minute, and the order of the rulings.
- The order of `deferred`, and that it has an entry for each of several identical installments.
- That an order for other homes changes nothing else in an answer, such as the rulings or the quote.
- Which event or policy a refusal names.
- The table of states and their FIPS codes. Every pair of letters is tried with every county prefix, against a second list.

15,000 made-up policies, with their pauses, are compared with an independent day-by-day model, and 6,000 of them have orders that may have terms. About a third last over a year, with long windows, at dates across the calendar. The rest are crowded into a month, and in about half of those most checks come back. 5,000 are tried again with an insurer that waits for Monday, half of them with extra orders that begin on a Sunday or a Monday, and 4,000 with amounts on their notices. All of their quotes are tried in full, a cent short and a minute late. test/large.sh runs 100,000 policies through the built command, under an order with and without terms, with the wait for Monday, with printed amounts and with one listed twice, and then one policy with 100,000 notices. test/lost-output.sh gives it a full disk.

## What's checked at run time
A state and its counties are checked whenever an address or an order is read, built or changed. So is an order's `grace_through`.

Sums of money are guarded against overflow. `assess` first refuses totals that are too large, and that this leaves no guard to fail is only tested.
