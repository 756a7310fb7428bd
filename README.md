# In Force That Day

After a storm, a catastrophe team meets households whose policies seem to have been canceled for nonpayment. This library says whether each policy was in force at the moment of a loss. It replays the installments, payments, returned checks, cancellation notices and emergency orders under the insurer's rules. It returns a timeline of coverage, an answer for each loss and the payment that's needed to stay insured. A small command does the same for a file of policies.

Read [Limits](#limits) before you rely on an answer. [NOTES.md](NOTES.md) has the rules that must always hold, and the finer ones that this page leaves out.

## Running the command
Run `stet build` in this folder, which makes `tmp/main`. That reads a case file from the path that you give it, or else from standard input. In this example, a notice was to cancel the policy on September 25, but an emergency order began on the 23rd.

```sh
tmp/main <<'END'
{
  "as_of": "2026-10-05T09:00",
  "rules": {"notice_days": 10, "mailing_days": 2, "reinstatement_days": 30, "no_gap_days": 5,
            "returned_checks": "never_paid"},
  "orders": [{"name": "EO 1", "state": "FL", "areas": [{"county": "12071"}],
              "from": "2026-09-23", "through": "2026-11-22"}],
  "policies": [{
    "number": "HO-1",
    "address": {"state": "FL", "county": "12071", "zip": "33901"},
    "term": {"from": "2026-03-01T00:01", "until": "2027-03-01T00:01"},
    "installments": [{"due": "2026-09-01", "amount": 1200}],
    "notices": [{"mailed": "2026-09-12", "cancels": "2026-09-25T00:01"}],
    "losses": [{"id": "roof", "at": "2026-09-28T15:10"}]
  }]
}
END
```

It prints one line of JSON for each policy, which is broken up here to fit.

```json
{"policy":"HO-1","as_of":"2026-10-05T09:00",
 "timeline":{"term":{"from":"2026-03-01T00:01","until":"2027-03-01T00:01"},"periods":[
   {"span":{"from":"2026-03-01T00:01","until":"2026-11-23T00:00"},"is_covered":true},
   {"span":{"from":"2026-11-23T00:00","until":"2027-03-01T00:01"},"is_covered":false}]},
 "notices":[{"notice":{"mailed":"2026-09-12","cancels":"2026-09-25T00:01"},
   "pause":{"orders":["EO 1"],"through":"2026-11-22T23:59"},
   "outcome":{"type":"cancels","takes_effect":"2026-11-23T00:00","amount":1200.00}}],
 "cancellations":[{"notice":{"mailed":"2026-09-12","cancels":"2026-09-25T00:01"},
   "at":"2026-11-23T00:00"}],
 "losses":[{"loss":{"id":"roof","at":"2026-09-28T15:10"},"in_force":true,"reason":"paused_by_order"}],
 "payment_needed":{"type":"stop_cancellation","amount":1200.00,"pay_by":"2026-11-23T00:00"}}
```

The policy was in force when the roof was damaged, because the order had paused the cancellation. The household stays insured if it pays $1,200 by 00:00 on November 23. The folder [examples](examples) has larger files, which you can run as in `tmp/main examples/storm.json`.

An invalid file gets no answers, a message that says where it's wrong, and exit code 1. A wrong option or a file that can't be read gets 2, and answers that couldn't be written get 3.

## Using the library
In your own project, run `stet add THIS_FOLDER insurer/inforce`, with any scope in place of `insurer`. This program assesses the same policy with no order.

```stet
import insurer/inforce { Address, Installment, Loss, Minute, Notice, Policy, Rules, Span }
import time { Date }

fn day(text: Str) -> Date { Date.parse(text) else panic("not a date") }
fn minute(text: Str) -> Minute { Minute.read(text) else panic("not a minute") }

fn main() {
  rules = Rules {
    notice_days: 10,
    mailing_days: 2,
    reinstatement_days: 30,
    no_gap_days: 5,
    returned_checks: :never_paid,
  }

  policy = Policy {
    number: "HO-1",
    address: Address { state: "FL", county: "12071", zip: "33901" },
    term: Span { from: minute("2026-03-01T00:01"), until: minute("2027-03-01T00:01") },
    installments: [Installment { due: day("2026-09-01"), amount: 1200 }],
    notices: [Notice { mailed: day("2026-09-12"), cancels: minute("2026-09-25T00:01") }],
    losses: [Loss { id: "roof", at: minute("2026-09-28T15:10") }],
  }

  found = inforce.assess(policy, rules, orders: [], as_of: minute("2026-10-05T09:00"))
  for answer in found.losses { Console.print("{answer.loss.id}: {answer.reason}") }
}
```

It prints:

```text
roof: canceled
```

`assess` uses no clock or file, and fails with a `Refusal` if it can't answer. `CaseFile.parse` reads a case file, and `CaseFile.assess` answers for all of it. Only that last call refuses a policy that's listed twice, since `assess` sees one policy at a time. The types have the same fields as the JSON, and [inforce.stet](inforce.stet) lists all that a caller can use.

Code panics if it builds an `Address` or an `Order` with an unknown state or another state's county, or an order whose `grace_through` is before its `from`. So check places that come from outside first, with `State.of(code)` and `county.is_in(state)`.

## What a case file holds
A case file has the insurer's `rules`, a list of emergency `orders`, a list of `policies`, and `as_of`, which is the time up to which the records are complete. Times are local to the home, and go to the minute. Amounts are dollars and whole cents, and must be more than zero.

### The insurer's rules
| Field | Meaning |
|-|-|
| `notice_days` | A notice has to give this many days of warning. |
| `mailing_days` | It needs this many more for the mail. |
| `reinstatement_days` | For this many days after a cancellation, paying all that's overdue reinstates the policy. |
| `no_gap_days` | In this first part of that time, the reinstatement leaves no gap in coverage. |
| `returned_checks` | With `"never_paid"`, a bad check neither stops a cancellation nor reinstates. With `"need_new_notice"`, what it did before it came back stands. |
| `waits_for_monday` | If this is `true`, a cancellation that would take effect from 00:00 on Saturday until noon on Monday takes effect at that noon. Leaving it out is the same as `false`. |

### A policy
| Field | Meaning |
|-|-|
| `number` | This names the policy in its answer. |
| `address` | It has a two-letter `state`, a `county` by its five-digit FIPS code, and a five-digit `zip`. |
| `term` | It begins at `from`, and stops just short of `until`. |
| `installments` | Each has a `due` date and an `amount`. |
| `payments` | Each has the time that it was `received` and an `amount`. A bad check also has the date that it was `returned`. |
| `notices` | Each has the date that it was `mailed` and the time that it says it `cancels`. It may have the `amount` that's printed on it. |
| `losses` | Each has an `id` and the time `at` which it happened. |

The lists may be in any order, and the last three may be left out.

A notice is *valid* if it gave enough warning and something was overdue at the start of its mailing day, and otherwise it's *void*. It *asks* for all that was overdue then. Paying either that or its printed `amount` in time stops it, though any rest is still owed. A valid notice *runs out* at its own time, or after any pause and any wait for Monday.

### An order
An order has a `name`, a `state`, its `areas` in that state, and its first and last days, `from` and `through`. An area is `"statewide"`, `{"county": "12071"}` or `{"zip": "33950"}`. On those days the order *protects* the homes in those areas, which pauses their cancellations.

It may also have any of three terms, for the same homes. [examples/relief.json](examples/relief.json) has a home for each.

| Term | Meaning |
|-|-|
| `"withdraws_notices": true` | It withdraws each valid notice that's mailed by its last day and is still open. The premium is still owed, but it takes a new notice, mailed after the order, to cancel the policy. |
| `"grace_through": "2026-11-30"` | An installment that's due from its first day through this date is due on this date instead. Earlier installments don't move. |
| `"extends_reinstatement": true` | The clock for `reinstatement_days` and `no_gap_days` stops while it protects the home. The cancellation stands until the household pays. |

For the first and third, `false` is the same as leaving it out.

### What makes a file invalid
- A field is unknown, missing or of the wrong form.
- A payment, a returned check, a mailing or a loss is dated after `as_of`.
- A state isn't one of the 50 states, DC, AS, GU, MP, PR or VI, or a county doesn't begin with its state's two-digit FIPS code.
- Two policies have exactly the same `number` and terms that overlap. The message gives the number. Terms that only touch are fine.
- A term, an order or its grace ends before it begins, an order has no areas, a check is returned before it's received, or `no_gap_days` is more than `reinstatement_days`.
- A policy's amounts are too large to add up.

## Reading an answer
| Field | Meaning |
|-|-|
| `losses` | Each loss has `in_force`, which is the answer, and a `reason`. |
| `payment_needed` | This is the quote, which says what the household has to pay as of `as_of`. |
| `timeline` | Its `periods` divide the term into covered periods and gaps. |
| `notices` | Each notice has a ruling, with its `outcome`. If orders protect the home when it would run out, its `pause` names them and says `through` when. |
| `cancellations` | Each has its `notice` and the time `at` which it takes effect. If it was lifted, its `reinstatement` says when it was `paid` and whether that `left_gap`. |
| `deferred` | Each installment that grace moved has its old `due` date, its `amount` and the date that it moved `to`. This is left out if none moved. |

### The reason for a loss
| Reason | In force | Meaning |
|-|-|-|
| `not_canceled` | Yes | The policy wasn't canceled, and no reason below applies. |
| `void_notice` | Yes | The household was behind and a notice's time had come, but that notice was void. |
| `notice_withdrawn` | Yes | The household was behind and a notice's time had come, but an order had withdrawn it. |
| `paused_by_order` | Yes | An order was holding up a cancellation. |
| `reinstated_without_gap` | Yes | The policy stood canceled, but a later payment reinstated it with no gap. |
| `reinstated_after_loss` | No | The loss fell in the gap between a cancellation and a reinstatement. |
| `canceled` | No | The policy was canceled, and hasn't been reinstated. |
| `outside_term` | No | The loss was before or after the term. |

### The outcome of a notice
| Type | Meaning |
|-|-|
| `too_little_warning` | It's void, since its `days_given` are fewer than the `days_needed`. |
| `nothing_overdue` | It's void, since nothing was overdue at the start of its mailing day. |
| `paid` | It was paid in time, `at` this minute. |
| `replaced` | It was still unpaid when a later notice was mailed, `on` a day before it ran out. The later one was valid, or printed a later time. |
| `withdrawn` | This `order` withdrew it `on` this date. |
| `term_ends_first` | The term ends before it can cancel the policy. |
| `cancels` | It cancels the policy at `takes_effect`, with `amount` left to pay. |
| `already_canceled` | It runs out unpaid in the same way, but the policy already stands canceled. |

### The quote
| Type | Meaning |
|-|-|
| `paid_in_full` | Every installment is paid. |
| `next_installment` | Nothing is overdue, and this `amount` is next `due` on this date. |
| `overdue` | The household is behind by this `amount`, but no notice so far will cancel its policy. |
| `stop_cancellation` | Paying this `amount` by `pay_by` stops a coming cancellation. |
| `reinstate` | The policy is canceled, and paying this `amount` by `pay_by` reinstates it. `leaves_gap` says whether that leaves a gap. After that it may cost more or leave a gap, until `last_chance`. |
| `too_late_to_reinstate` | The policy is canceled, and no payment can reinstate it. |
| `term_over` | The term has ended. |

## Limits
Many of these follow the rules, but could still hurt a household.

**An answer can change.**
- A cancellation or a gap that begins after `as_of` hasn't happened. It's what will happen if nothing more is paid.
- An answer or a quote counts on every check that hasn't come back yet. With `never_paid`, one that's returned later can take away coverage for a loss that has already happened. If it comes back after the time to reinstate, making it good that same day doesn't help.

**Some mistakes in a file get no warning.**
- A county's last three digits, and ZIP codes, are checked for form alone, so a slip in those can take away protection.
- A record that's entered twice, such as an installment or a payment, counts twice.
- Last term's notices, or one with a mistyped year, can cancel this term as early as its first minute if they're listed under it.

**A household that relies on one notice can be canceled by another.**
- A notice that's mailed on or after the day that an earlier one runs out doesn't replace it. Paying the new one on time can still leave a loss uncovered.
- A later valid notice replaces an earlier one even if it names an earlier time, so it can shorten the time to pay.
- A later valid notice that prints more raises the amount to pay. Paying the earlier one's amount after that mailing isn't enough.
- A void reminder for the same time doesn't lower the amount to pay, even if it prints less.

**Money is taken strictly.**
- There's no least amount, so one cent that's unpaid can cancel a policy.
- If a notice has no `amount` in the file, only all that was overdue will stop it.
- Money that's kept after a cancellation isn't flagged, even if it came too late to reinstate the policy.
- A quote can ask for money sooner than it's needed. If several notices are pending, it's the amount that settles them all, by the earliest deadline.
- An installment that grace moves past the term's end leaves the quote when the term ends. After that only `deferred` shows it, and doesn't say whether it was paid.

**Deadlines can come sooner than a household expects.**
- Only cancellations wait for Monday. Due dates and the deadlines for reinstating can fall on a weekend, and holidays are ordinary days. With 5 days for no gap, a cancellation at noon on Monday puts that deadline on a Saturday.
- The term's end cuts short the time to reinstate, including the days with no gap, even under an order that extends that time. A payment just after the term doesn't cover a loss just before its end.

**Long lists of orders or ZIP codes are slow,** since each policy searches them. 100,000 policies take about five times as long with 1,000 orders as with one, and about seven times as long if an order lists 41,000 ZIP codes.

## What's proved
These hold for every assessment that `assess` returns, whatever the insurer's rules, the orders and the dates. Most of the claims are in [src/coverage.stet](src/coverage.stet) and [src/promises.stet](src/promises.stet).

A due date here means the one that grace has moved it to.

**Coverage**
- Nobody is without coverage during their term unless one of their notices gave enough warning and its time had come.
- No cancellation takes effect while an order names the home's address and that date. A cancellation waits past its notice's time only for such dates, for the term to begin, or for noon on Monday if the insurer has that rule.
- If the insurer waits for Monday, no cancellation takes effect on a Saturday or a Sunday, or before noon on a Monday.
- Covered periods and gaps fill the term exactly, without overlapping. The gaps are just those that the cancellations and reinstatements left.
- Whether a loss is in force is what the timeline shows at that moment, and the reason given for it is true.

**An order's terms**
- Once an order that withdraws notices has begun for a home, no notice that's mailed by its last day cancels the policy. A cancellation from before it began stands.
- A notice is shown as `withdrawn` exactly when an order withdraws it under the rule in NOTES.md, with the right date and order. It then cancels nothing and has no part in the quote.
- An installment that's due on a grace day moves to the last day of that run, and no other moves. `deferred` has each one that moved, with its new date, and no others.
- An order that doesn't name a home never changes when it's covered, or whether a loss is in force.

**Money**
- A household that pays each installment by its due date, with payments that aren't returned, is never canceled.
- A notice never cancels the policy if the household pays what it asks, or its printed amount, in time, with payments that aren't returned.
- A notice is shown as `paid` only from the first minute when the payments that count toward it reach what it asks or prints, and never through a check that had already come back.
- If a household pays what its latest valid notice asks or prints before it takes effect, with payments that aren't returned, nothing cancels its policy after that notice's mailing day. A cancellation on or before that day can still leave a gap.
- A notice never cancels the policy if one that prints a later time, valid or void, was mailed with or after it, before the day that it runs out.
- A notice is shown as `replaced` exactly when a later one replaces it under the rules in NOTES.md and no order withdraws it, with the first such mailing date. It then cancels nothing and has no part in the quote.
- A valid notice that runs out unpaid during the term does cancel the policy, unless the notice was replaced or withdrawn, or the policy already stands canceled.
- The first payment that catches a household up within `reinstatement_days` and the term reinstates it, and no other does. It leaves a gap exactly when it came after `no_gap_days`. Time under an order with `extends_reinstatement` doesn't count toward either limit, here or in a quote.

**Quotes.** These assume just one more payment, and no new notice or order. They also assume that no check comes back afterward, even one that was received before the quote. A new notice for a later installment can still cancel the policy.
- Paying a `stop_cancellation` or `reinstate` quote by its `pay_by` keeps the household insured from that payment to the term's end, and a cent less doesn't.
- Paying a `reinstate` quote by then leaves a gap exactly if its `leaves_gap` said so. After `too_late_to_reinstate`, no amount helps.
- With `overdue`, `next_installment` or `paid_in_full`, no notice so far takes away coverage from `as_of` on. The amount and due date that are quoted match the books.

**Refusals and the command**
- `assess` refuses a policy only for an event after `as_of` or a total that's too large, and always then.
- `CaseFile.assess` gives each policy its own assessment, in order, under the file's rules and all of its orders. It refuses a file in which entries with the same number have overlapping terms, and otherwise only one with a policy that `assess` refuses.
- Once it has accepted its options, the command only exits with 0 if writing its answers reported no error.

**Where the proofs stop.** The claims define words such as "enough warning", "overdue" and "caught up" in spec functions, which follow NOTES.md. They can't show that those rules are the ones that the law asks for. They rely on the standard library's dates, and say nothing about a call that panics or never ends.

## What's only tested
- Reading and writing the JSON is only tested, as are the messages, the other exit codes, and that the command prints the assessments that it was given.
- So are some details of a ruling. These are the names of the orders in a pause, the days of warning, which way a void notice is void, and whether a notice that cancels nothing is shown as `paid`. A pause's end is only tested if the notice was paid, replaced or withdrawn, or the term ended first.
- So are the order of the rulings, which of two notices is named when both run out in the same minute, the order of `deferred`, and that it has an entry for each of several identical installments.
- That an order for other homes changes no coverage is proved, but that it changes nothing else, such as the rulings or the quote, is only tested.
- Which event or policy a refusal names is only tested.
- The table of states and their FIPS codes is tested against a second list, with every pair of letters and every county prefix.
- Sums of money are guarded against overflow as they run. `assess` first refuses totals that are too large, and that this leaves no guard to fail is only tested.

A state and its counties are checked whenever an address or an order is read, built or changed. So is an order's `grace_through`.

## Running the checks
Run `stet prove --thorough`, and then `stet test --thorough --scripts`. Besides each module's own tests, that runs these:
- [src/stories.tests](src/stories.tests) makes up 24,000 policies of seven kinds, and compares them with the independent day-by-day model in [src/model.tests](src/model.tests). It also tries their quotes in full, a cent short and a minute late.
- Every file in [test/cases](test/cases) is compared with the owner's answers. To add a case, put `NAME.json` there, with either `NAME.answers` or `NAME.refusal`. The answers for [examples/two-storms.json](examples/two-storms.json) were worked out by hand.
- The scripts in [test](test) run the two examples on this page, call the library from another project, and give the built command 100,000 policies, a policy with 100,000 notices, and a full disk.
