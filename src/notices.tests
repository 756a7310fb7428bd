import ./account { Amount, Payment, ReturnedChecks }
import ./fixtures {
  autumn_policy, bounced, day, lenient_rules, minute, monday_rules, notice, order, paid,
  saturday_notice, september_notice, unpaid_policy, usual_rules, withdrawing,
}

fn outcome_of(
  mailed: Notice,
  payments: [Payment] = [],
  orders: [Order] = [],
  rules: Rules = usual_rules,
) -> Outcome {
  judge_all(autumn_policy(payments, [mailed]), rules, orders)[0].outcome
}

fn cancels(at: Str, amount: Usd) -> Outcome {
  :cancels(Unpaid { takes_effect: minute(at), amount })
}

test "a notice needs its days of warning and its days in the mail" {
  expect outcome_of(notice("09-03", "09-15T00:00")) == cancels("09-15T00:00", 100)
  expect outcome_of(notice("09-03", "09-14T23:59"))
    == :too_little_warning(Warning { days_given: 11, days_needed: 12 })
}

test "a backdated notice is void" {
  expect outcome_of(notice("09-20", "09-15T00:01"))
    == :too_little_warning(Warning { days_given: -5, days_needed: 12 })
}

test "a moratorium doesn't make up for a short warning" {
  expect outcome_of(notice("09-03", "09-10T00:01"), orders: [order("09-08", "10-31")])
    is :too_little_warning(_)
}

test "a notice is void if nothing was overdue when it was mailed" {
  expect outcome_of(notice("09-01", "09-15T00:01")) == :nothing_overdue
  expect outcome_of(september_notice(), [paid(100, "09-02T17:00")]) == :nothing_overdue
  expect outcome_of(september_notice(), [bounced(100, "09-01T10:00", "09-04")]) == :nothing_overdue
}

test "a notice may be mailed on the day that a check comes back" {
  expect outcome_of(september_notice(), [bounced(100, "09-01T10:00", "09-03")])
    == cancels("09-15T00:01", 100)
}

test "a payment is in time up to the minute of cancellation" {
  expect outcome_of(september_notice(), [paid(100, "09-15T00:01")])
    == :paid(Paid { at: minute("09-15T00:01") })
  expect outcome_of(september_notice(), [paid(100, "09-15T00:02")]) == cancels("09-15T00:01", 100)
}

test "a payment that's a cent short doesn't stop a cancellation" {
  expect outcome_of(september_notice(), [paid(99.99, "09-10T10:00")])
    == cancels("09-15T00:01", 0.01)
}

test "a notice doesn't ask for an installment that falls due after it's mailed" {
  expect outcome_of(notice("09-25", "10-07T00:01"), [paid(100, "10-05T10:00")])
    == :paid(Paid { at: minute("10-05T10:00") })
}

test "the insurer's rule says whether a bad check stops a cancellation" {
  payments = [bounced(100, "09-12T10:00", each("09-13", "09-20"))]
  expect outcome_of(september_notice(), payments) == cancels("09-15T00:01", 100)
  expect outcome_of(september_notice(), payments, rules: lenient_rules)
    == :paid(Paid { at: minute("09-12T10:00") })
}

test "under either rule, a bad check for part of the amount doesn't count once it's back" {
  payments = [bounced(70, "09-05T10:00", "09-08"), paid(30, "09-12T10:00")]
  rules = Rules { ..usual_rules, returned_checks: each(ReturnedChecks.all) }
  expect outcome_of(september_notice(), payments, rules: rules) == cancels("09-15T00:01", 70)
}

test "one check that bounces twice doesn't pay a notice for twice its amount" {
  payments = [bounced(50, "09-04T10:00", "09-07"), bounced(50, "09-08T10:00", "09-11")]
  expect outcome_of(september_notice(), payments, rules: lenient_rules)
    == cancels("09-15T00:01", 100)
}

test "a check helps to pay a notice only until the day that it's returned" {
  first = bounced(70, "09-05T10:00", "09-09")
  expect outcome_of(september_notice(), [first, paid(30, "09-08T23:59")], rules: lenient_rules)
    == :paid(Paid { at: minute("09-08T23:59") })
  expect outcome_of(september_notice(), [first, paid(30, "09-09T00:00")], rules: lenient_rules)
    == cancels("09-15T00:01", 70)
}

test "a moratorium gives the household until its end to pay" {
  orders = [order("09-15", "10-31")]
  expect outcome_of(september_notice(), [], orders) == cancels("11-01T00:00", 100)
  expect outcome_of(september_notice(), [paid(100, "10-31T16:00")], orders)
    == :paid(Paid { at: minute("10-31T16:00") })
}

test "an order for other dates or another area pauses nothing" {
  other =
    each(order("09-16", "10-31"), order("09-01", "09-14"), order("09-01", "10-31", :zip("33902")))
  expect outcome_of(september_notice(), [], [other]) == cancels("09-15T00:01", 100)
}

test "the term may end before a notice can take effect" {
  expect outcome_of(notice("12-01", each("12-31T00:01", "9999-12-31T23:59"))) == :term_ends_first
  expect outcome_of(september_notice(), [], [order("09-01", "9999-12-31")]) == :term_ends_first
}

test "a notice for a time before the term cancels it from its start" {
  policy = unpaid_policy([september_notice()], from: "09-20T00:01")
  expect judge_all(policy, usual_rules, [])[0].outcome == cancels("09-20T00:01", 100)
}

test "a pause is shown whole, even if the notice was paid or the term ended first" {
  (payments, through) = each(
    ([paid(100, "09-05T10:00")], "10-31"),
    ([paid(100, "10-05T10:00")], "10-31"),
    ([paid(1, "10-05T10:00")], "2027-02-28"),
  )
  policy = autumn_policy(payments, [september_notice()])
  expect judge_all(policy, usual_rules, [order("09-10", through)])[0].pause
    == Pause { orders: ["EO 1"], through: minute("{through}T23:59") }
}

test "a notice that outlasts the term is shown as paid only if it was paid by the term's end" {
  late = notice("12-01", "2027-01-15T00:01")
  expect outcome_of(late, [paid(300, "12-31T00:01")]) == :paid(Paid { at: minute("12-31T00:01") })
  expect outcome_of(late, [paid(300, "12-31T00:02")]) == :term_ends_first
}

// The outcomes are in the order of the notices.
fn outcomes_of(notices: [Notice], payments: [Payment] = [], orders: [Order] = []) -> List<Outcome> {
  judge_all(autumn_policy(payments, notices), usual_rules, orders).map(ruling => ruling.outcome)
}

fn replaced(on: Str) -> Outcome { :replaced(Replaced { on: day(on) }) }

test "a later notice replaces an earlier one, even if it names an earlier time" {
  first = each(september_notice(), notice("09-03", "10-05T00:01"))
  expect outcomes_of([first, notice("09-10", "09-25T00:01")])
    == [replaced("09-10"), cancels("09-25T00:01", 100)]
}

test "a notice is replaced on the first mailing date of one that can replace it" {
  notices = [
    notice("09-12", "09-27T00:01"),
    september_notice(),
    notice("09-05", "09-06T00:01"),
    notice("09-10", "09-25T00:01"),
  ]
  outcomes = outcomes_of(notices)
  expect outcomes[1] == replaced("09-10") and outcomes[3] == replaced("09-12")
}

test "a void notice for a later time replaces a valid one, stays void and isn't replaced" {
  short = notice("09-10", "09-21T00:01")
  void: Outcome = :too_little_warning(Warning { days_given: 11, days_needed: 12 })
  expect outcomes_of([september_notice(), short]) == [replaced("09-10"), void]
  expect outcomes_of([short, notice("09-11", "09-25T00:01")])[0] == void

  payments = [bounced(100, "09-05T10:00", "09-12")]
  expect outcomes_of([september_notice(), notice("09-10", "09-25T00:01")], payments)
    == [replaced("09-10"), :nothing_overdue]
}

test "a void notice for the same or an earlier time replaces nothing" {
  reminder = notice("09-10", each("09-15T00:01", "09-15T00:00"))
  expect outcomes_of([september_notice(), reminder])[0] == cancels("09-15T00:01", 100)
  expect outcomes_of([september_notice(), reminder, notice("09-12", "09-15T00:02")])[0]
    == replaced("09-12")
}

test "a void notice replaces nothing that's mailed after it" {
  expect outcomes_of([notice("09-01", "10-15T00:01"), september_notice()])
    == [:nothing_overdue, cancels("09-15T00:01", 100)]
}

test "a void notice only has to print a later time than a paused one printed" {
  notices = [september_notice(), notice("10-01", "09-16T00:01")]
  expect outcomes_of(notices, [], [order("09-12", "10-31")])[0] == replaced("10-01")
}

test "of notices that were mailed on one day, the one with the last time replaces the others" {
  expect outcomes_of([notice("09-03", "09-25T00:01"), september_notice()])
    == [cancels("09-25T00:01", 100), replaced("09-03")]
  expect outcomes_of([september_notice(), september_notice()])
    == [cancels("09-15T00:01", 100), cancels("09-15T00:01", 100)]
}

test "a notice is replaced only before the day that it runs out" {
  (first, orders, eve, last_day) = each<(Notice, List<Order>, Str, Str)>(
    (september_notice(), [], "09-14", "09-15"),
    (september_notice(), [order("09-12", "10-31")], "10-31", "11-01"),
    (notice("09-03", "2027-02-01T00:01"), [], "12-30", "12-31"),
  )
  expect outcomes_of([first, notice(eve, "2027-03-01T00:01")], [], orders)[0] == replaced(eve)
  expect outcomes_of([first, notice(last_day, "2027-03-01T00:01")], [], orders)[0]
    == outcome_of(first, [], orders)
}

test "a notice for a time before the term can be replaced until the term begins" {
  policy = unpaid_policy([september_notice(), notice("09-19", "10-05T00:01")], from: "09-20T00:01")
  expect judge_all(policy, usual_rules, [])[0].outcome == replaced("09-19")
}

test "a notice isn't replaced if it was paid by the start of the next one's mailing day" {
  notices = [notice("09-25", "10-07T00:01"), notice("10-03", "10-15T00:01")]
  expect outcomes_of(notices, [paid(100, "10-03T00:00")])
    == [:paid(Paid { at: minute("10-03T00:00") }), cancels("10-15T00:01", 100)]
  expect outcomes_of(notices, [paid(100, "10-03T00:01")])
    == [replaced("10-03"), cancels("10-15T00:01", 100)]
}

// $200 is overdue when it's mailed.
fn october_notice(printed: Amount?) -> Notice { notice("10-02", "10-15T00:01", printed) }

test "a notice is paid by its printed amount or by all that was overdue, whichever is first" {
  payments = [paid(100, "10-05T10:00"), paid(100, "10-10T10:00")]
  expect outcome_of(october_notice(100), payments) == :paid(Paid { at: minute("10-05T10:00") })
  expect outcome_of(october_notice(each(100.01, 200, 250)), payments)
    == :paid(Paid { at: minute("10-10T10:00") })
}

test "a printed amount counts payments from 00:00 on its mailing day, and none before" {
  expect outcome_of(october_notice(100), [paid(60, "10-02T00:00")]) == cancels("10-15T00:01", 40)
  expect outcome_of(october_notice(100), [paid(60, "10-01T23:59")]) == cancels("10-15T00:01", 100)
  expect outcome_of(october_notice(250), [paid(60, "10-02T00:00")]) == cancels("10-15T00:01", 140)
}

test "the insurer's rule says whether a bad check pays a printed amount" {
  payments = [bounced(100, "10-02T00:00", "10-08")]
  expect outcome_of(october_notice(50), payments) == cancels("10-15T00:01", 50)
  expect outcome_of(october_notice(50), payments, rules: lenient_rules)
    == :paid(Paid { at: minute("10-02T00:00") })
}

test "a printed amount doesn't make a notice valid" {
  expect outcome_of(october_notice(100), [paid(200, "10-01T10:00")]) == :nothing_overdue
}

test "of notices that differ only in amount, the smaller replaces the larger, or one with none" {
  most = Usd.units(Int.max_value())
  (larger, smaller) = each<(Amount?, Amount)>((100.01, 100), (none, 100), (none, most))
  expect outcomes_of([october_notice(smaller), october_notice(larger)])
    == [cancels("10-15T00:01", min(smaller, 200)), replaced("10-02")]
}

fn withdrawn(on: Str, by: Str = "EO 1") -> Outcome {
  :withdrawn(Withdrawn { on: day(on), order: by })
}

test "an order withdraws the valid notices that are mailed by its last day" {
  orders = [withdrawing("09-10", "10-31")]
  expect outcome_of(september_notice(), [], orders) == withdrawn("09-10")
  expect outcome_of(notice("10-31", "11-12T00:01"), [], orders) == withdrawn("10-31")
  expect outcome_of(notice("11-01", "11-13T00:01"), [], orders) == cancels("11-13T00:01", 200)
  expect outcome_of(notice("09-12", "09-13T00:01"), [], orders) is :too_little_warning(_)
  expect outcome_of(notice("09-01", "09-15T00:01"), [], orders) == :nothing_overdue
}

test "a notice is withdrawn unless it has run out when the order begins" {
  orders = [withdrawing("09-16", "10-31")]
  expect outcome_of(notice("09-03", "09-15T23:59"), [], orders) == cancels("09-15T23:59", 100)
  expect outcome_of(notice("09-03", "09-16T00:00"), [], orders) == withdrawn("09-16")
  expect outcome_of(september_notice(), [], orders + [order("09-10", "09-15")])
    == withdrawn("09-16")
  expect outcome_of(september_notice(), [], orders + [order("09-10", "09-14")])
    == cancels("09-15T00:01", 100)
}

test "a notice can be withdrawn until the minute that the term ends" {
  (until, outcome) =
    each<(Str, Outcome)>(("12-31T00:01", withdrawn("12-31")), ("12-31T00:00", :term_ends_first))
  policy = unpaid_policy([notice("12-01", "2027-01-15T00:01")], until: until)
  expect judge_all(policy, usual_rules, [withdrawing("12-31", "9999-12-31")])[0].outcome == outcome
}

test "an order leaves alone a notice that stays paid, or that a bad check let run out" {
  payments = [bounced(100, "09-14T10:00", "09-20")]
  orders = [withdrawing("09-16", "10-31")]
  expect outcome_of(september_notice(), payments, orders) == cancels("09-15T00:01", 100)
  expect outcome_of(september_notice(), payments, orders, lenient_rules)
    == :paid(Paid { at: minute("09-14T10:00") })
}

test "of several orders, the earliest date withdraws a notice, and then the first that's listed" {
  orders = [withdrawing("09-10", "10-31", "later"), withdrawing("09-05", "10-31", "earlier")]
  expect outcome_of(september_notice(), [], orders) == withdrawn("09-05", "earlier")
  expect outcome_of(notice("09-12", "09-25T00:01"), [], orders) == withdrawn("09-12", "later")
}

fn monday_outcome(orders: [Order], payments: [Payment] = []) -> Outcome {
  outcome_of(saturday_notice(), payments, orders, monday_rules)
}

test "the wait for Monday doesn't make up for a short warning" {
  expect outcome_of(notice("09-08", "09-19T00:01"), rules: monday_rules)
    == :too_little_warning(Warning { days_given: 11, days_needed: 12 })
}

test "a cancellation that waits for Monday doesn't take effect under an order that has begun" {
  orders = [order(each("09-20", "09-21"), "09-30")]
  expect monday_outcome(orders) == cancels("10-01T00:00", 100)
  expect monday_outcome(orders, [paid(100, "10-01T00:00")])
    == :paid(Paid { at: minute("10-01T00:00") })
  expect monday_outcome([order("09-21", "9999-12-31")]) == :term_ends_first
}

test "an order that doesn't protect the home at noon on Monday adds nothing to the wait" {
  other =
    each(order("09-20", "09-20"), order("09-22", "09-30"), order("09-20", "09-30", :zip("33902")))
  expect monday_outcome([other]) == cancels("09-21T12:00", 100)
}

test "a cancellation waits for Monday each time that an order ends on a weekend" {
  orders = [order("09-28", "10-04"), order("09-21", "09-25"), order("09-10", "09-19")]
  expect monday_outcome(orders) == cancels("10-05T12:00", 100)
}

test "an order that begins during the wait for Monday can withdraw the notice" {
  from = each("09-20", "09-21")
  expect monday_outcome([withdrawing(from, from)]) == withdrawn(from)
  expect monday_outcome([withdrawing("09-22", "09-30")]) == cancels("09-21T12:00", 100)
}

fn monday_pause(orders: [Order], until: Str = "12-31T00:01") -> Pause? {
  policy = unpaid_policy([saturday_notice()], until: until)
  judge_all(policy, monday_rules, orders)[0].pause
}

test "a pause takes in each stretch of protection that begins during a wait" {
  orders = [
    order("10-06", "10-31", name: "too late"),
    order("10-04", "10-04", name: "a Sunday"),
    order("09-28", "10-02", name: "second week"),
    order("09-21", "09-25", name: "first week"),
    order("09-10", "09-19", name: "at its time"),
  ]
  expect monday_pause(orders) == Pause {
    orders: ["at its time", "first week", "second week", "a Sunday"],
    through: minute("10-04T23:59"),
  }

  expect monday_outcome(orders) == cancels("10-05T12:00", 100)
}

test "a stretch joins the pause, whole, only if it begins before the term ends" {
  orders = [order("09-20", "9999-12-31")]
  expect monday_pause(orders, "09-20T00:00") is none
  expect monday_pause(orders, "09-20T00:01")?.through == minute("9999-12-31T23:59")
}
