import ./account { Payment }
import ./fixtures {
  autumn_policy, bounced, covered, gap, lenient_rules, minute, notice, order, paid,
  september_notice, unpaid_policy, usual_rules,
}

fn history_of(
  payments: [Payment],
  notices: [Notice],
  rules: Rules = usual_rules,
  orders: [Order] = [],
) -> History {
  replay(autumn_policy(payments, notices), rules, orders)
}

fn reinstatement_by(payments: [Payment], rules: Rules = usual_rules) -> Reinstatement? {
  history_of(payments, [september_notice()], rules).cancellations[0].reinstatement
}

test "without a valid notice, an unpaid policy stays in force" {
  expect history_of([], [notice("09-03", "09-10T00:01")]).timeline.periods
    == [covered("01-01T00:01", "12-31T00:01")]
  expect history_of([], []).cancellations == []
}

test "a cancellation that's never lifted runs to the end of the term" {
  expect history_of([], [september_notice()]).timeline.periods
    == [covered("01-01T00:01", "09-15T00:01"), gap("09-15T00:01", "12-31T00:01")]
}

test "a prompt payment leaves no gap, a later one does, and one that's too late does nothing" {
  expect reinstatement_by([paid(100, "09-20T00:01")])?.left_gap == false
  expect reinstatement_by([paid(100, "09-20T00:02")])?.left_gap == true
  expect reinstatement_by([paid(200, "10-15T00:01")])?.left_gap == true
  expect reinstatement_by([paid(200, "10-15T00:02")]) is none
}

test "reinstating takes every installment that's overdue by then" {
  expect reinstatement_by([paid(100, "10-02T09:00")]) is none
  expect reinstatement_by([paid(100, "10-05T09:00"), paid(100, "10-02T09:00")])?.paid
    == minute("10-05T09:00")
}

test "an insurer may always leave a gap, or never reinstate" {
  payments = [paid(100, "09-15T00:02")]
  strict = Rules { ..usual_rules, no_gap_days: 0 }
  expect reinstatement_by(payments, strict)?.left_gap == true
  expect reinstatement_by(payments, Rules { ..strict, reinstatement_days: 0 }) is none
}

test "the insurer's rule says whether a returned check undoes a reinstatement" {
  payments = [bounced(100, "09-16T10:00", "09-22")]
  expect reinstatement_by(payments) is none
  expect reinstatement_by(payments, lenient_rules)?.paid == minute("09-16T10:00")
}

test "a payment after the term reinstates nothing" {
  history = history_of([paid(300, "12-31T00:01")], [notice("12-01", "12-30T00:01")])
  expect history.cancellations[0].reinstatement is none
}

test "a policy can lapse twice" {
  history = history_of(
    [paid(100, "10-28T09:00"), paid(100, "09-25T14:00")],
    [notice("10-03", "10-15T00:01"), september_notice()],
  )
  expect history.timeline.periods == [
    covered("01-01T00:01", "09-15T00:01"),
    gap("09-15T00:01", "09-25T14:00"),
    covered("09-25T14:00", "10-15T00:01"),
    gap("10-15T00:01", "10-28T09:00"),
    covered("10-28T09:00", "12-31T00:01"),
  ]
}

test "a second notice doesn't restart the time to reinstate" {
  history =
    history_of([paid(200, "10-16T09:00")], [september_notice(), notice("10-03", "10-15T00:01")])
  expect history.rulings[1].outcome is :already_canceled(_)
  expect history.timeline.last() == gap("09-15T00:01", "12-31T00:01")
}

test "two notices that one order paused cancel the policy once" {
  october = notice("10-03", "10-15T00:01")
  history = history_of([], [october, september_notice()], orders: [order("09-10", "10-31")])
  expect history.cancellations
    == [Cancellation { notice: october, at: minute("11-01T00:00"), reinstatement: none }]
}

test "an order doesn't revive a policy that was canceled before it began" {
  history = history_of([], [september_notice()], orders: [order("09-16", "10-31")])
  expect not history.timeline.covers(minute("09-28T12:00"))
}

test "of two notices that run out in the same minute, the one that was mailed first cancels" {
  first = notice("09-03", "09-20T00:01")
  policy = unpaid_policy([notice("09-20", "09-20T00:00"), first], from: "09-20T00:01")
  history = replay(policy, Rules { ..usual_rules, notice_days: 0, mailing_days: 0 }, [])
  expect history.rulings[1].outcome is :already_canceled(unpaid)
    and unpaid.takes_effect == first.cancels
  expect history.cancellations.map(canceled => canceled.notice) == [first]
}

test "rulings are in order of when each notice takes effect, or else of its own time" {
  void = notice("09-01", "10-05T00:01")
  outlasting = notice("09-02", "2027-01-15T00:01")
  history =
    history_of([], [outlasting, september_notice(), void], orders: [order("09-10", "10-31")])
  expect history.rulings.map(ruling => ruling.notice) == [void, september_notice(), outlasting]
}

test "a replaced notice is listed by its own time" {
  far = notice("09-03", "10-05T00:01")
  near = notice("09-10", "09-25T00:01")
  short = notice("10-01", "10-08T00:01")
  history = history_of([], [short, far, near], orders: [order("10-01", "10-31")])
  expect history.rulings.map(ruling => ruling.notice) == [near, far, short]
}
