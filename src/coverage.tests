import time { Date }
import ./account { Installment, Payment }
import ./fixtures {
  autumn_policy, bounced, day, home, minute, monday_rules, notice, order, paid, saturday_notice,
  september_notice, usual_rules,
}
import ./losses { Reason }
import ./moratorium { Pause }
import ./policy { Loss, Notice }
import ./timeline { Span }

fn loss_at(
  at: Str,
  payments: [Payment],
  notices: [Notice],
  orders: [Order] = [],
) -> (Bool, Reason) {
  policy = Policy {
    ..autumn_policy(payments, notices),
    losses: [Loss { id: "roof", at: minute(at) }],
  }

  found = assess(policy, usual_rules, orders, minute("12-31T12:00")).losses[0]
  (found.in_force, found.reason)
}

test "a loss is covered until the minute of cancellation" {
  expect loss_at("09-15T00:00", [], [september_notice()]) == (true, :not_canceled)
  expect loss_at("09-15T00:01", [], [september_notice()]) == (false, :canceled)
}

test "a loss outside the term isn't covered" {
  expect loss_at(each("01-01T00:00", "12-31T00:01"), [], []) == (false, :outside_term)
}

test "a loss after a short notice is covered" {
  short = [notice("09-03", "09-10T00:01")]
  expect loss_at("09-28T15:00", [], short) == (true, :void_notice)
  expect loss_at("09-28T15:00", [paid(100, "09-20T10:00")], short) == (true, :not_canceled)
}

test "a loss is covered during a pause, and not after it" {
  orders = [order("09-14", "10-31")]
  expect loss_at("10-31T23:59", [], [september_notice()], orders) == (true, :paused_by_order)
  expect loss_at("11-01T00:00", [], [september_notice()], orders) == (false, :canceled)
  expect loss_at("10-31T23:59", [paid(100, "10-20T10:00")], [september_notice()], orders)
    == (true, :not_canceled)
}

test "a notice explains nothing before its own time" {
  orders = [order("09-01", "10-31")]
  expect loss_at("09-15T00:00", [], [september_notice()], orders) == (true, :not_canceled)
  expect loss_at("09-15T00:01", [], [september_notice()], orders) == (true, :paused_by_order)

  short = [notice("09-03", "09-10T00:01")]
  expect loss_at("09-10T00:00", [], short) == (true, :not_canceled)
  expect loss_at("09-10T00:01", [], short) == (true, :void_notice)
}

test "a notice that was mailed before anything was overdue is void too" {
  expect loss_at("09-28T15:00", [], [notice("09-01", "09-15T00:01")]) == (true, :void_notice)
}

test "paying after a loss covers it only if the reinstatement leaves no gap" {
  notices = [september_notice()]
  expect loss_at("09-18T15:00", [paid(100, "09-18T16:00")], notices)
    == (true, :reinstated_without_gap)
  expect loss_at("09-28T15:00", [paid(100, "09-28T16:00")], notices)
    == (false, :reinstated_after_loss)
  expect loss_at("09-28T16:00", [paid(100, "09-28T16:00")], notices) == (true, :not_canceled)
}

fn assess_in_september(policy: Policy) -> Assessment {
  assess(policy, usual_rules, [], minute("09-30T23:59"))
}

test "an event that hasn't happened yet is refused" {
  expect assess_in_september(autumn_policy([paid(100, "10-01T00:00")], [])) fails :in_the_future(
    :payment, _,
  )
  expect assess_in_september(
    autumn_policy([bounced(100, "09-29T10:00", "10-01")], [])
  ) fails :in_the_future(:returned_check, _)
  expect assess_in_september(
    autumn_policy([], [notice("10-01", "10-20T00:01")])
  ) fails :in_the_future(:notice, _)

  losses = [Loss { id: "roof", at: minute("9026-09-28T15:00") }]
  expect assess_in_september(Policy { ..autumn_policy([], []), losses }) fails :in_the_future(
    :loss, _,
  )
}

test "amounts that can't be added up are refused" {
  huge = paid(Usd.units(Int.max_value()), "09-01T10:00")
  expect assess_in_september(autumn_policy([huge, huge], [])) fails :total_too_large
}

test "the largest amounts that can be added up are assessed" {
  most = Usd.units(Int.max_value())
  policy = Policy {
    ..autumn_policy([paid(most - 0.01, "09-10T10:00")], [september_notice()]),
    installments: [Installment { due: day("09-01"), amount: most }],
  }

  expect assess_in_september(policy).payment_needed is :reinstate(offer) and offer.amount == 0.01

  settled = Policy { ..policy, payments: policy.payments + [paid(0.01, "09-11T10:00")] }
  expect assess_in_september(settled).payment_needed == :paid_in_full
}

test "any dates and amounts at all are assessed or refused" (
  term: Span,
  installments: List<Installment>,
  payments: List<Payment>,
  notices: List<Notice>,
  losses: List<Loss>,
  rules: Rules,
  as_of: Minute?,
) {
  policy = Policy { number: "HO-1", address: home(), term, installments, payments, notices, losses }
  orders = [order("1970-01-01", "1970-01-31"), order("9000-01-01", "9999-12-31")]
  found = assess(policy, rules, orders, as_of else minute("9999-12-31T23:59")) catch _ { return }
  expect found.losses.all(answered => answered.in_force == answered.reason.is_in_force)
}

test "any terms at all, on orders of any dates, are assessed or refused" (
  term: Span,
  installments: List<Installment>,
  payments: List<Payment>,
  notices: List<Notice>,
  rules: Rules,
  drawn: List<(Date, Date, Date?, Bool, Bool)>,
) {
  policy = Policy { number: "HO-1", address: home(), term, installments, payments, notices }
  orders = drawn.map(((from, through, grace, withdraws_notices, extends_reinstatement)) => Order {
    ..order("{from}", "{max(from, through)}"),
    withdraws_notices,
    grace_through: grace.map(last => max(from, last)),
    extends_reinstatement,
  })

  found = assess(policy, rules, orders, minute("9999-12-31T23:59")) catch _ { return }
  expect found.deferred.all(moved => moved.due < moved.to)
}

test "paying the quote isn't enough if a check that it counted on comes back" {
  notices = [september_notice()]
  quoted = assess(
    autumn_policy([paid(70, "09-08T10:00")], notices),
    usual_rules,
    [],
    minute("09-10T12:00"),
  )
  expect quoted.payment_needed is :stop_cancellation(demand) and demand.amount == 30

  payments = [bounced(70, "09-08T10:00", "09-18"), paid(30, "09-10T12:00")]
  expect loss_at("09-28T15:00", payments, notices) == (false, :canceled)
}

test "a check that comes back during an order can cancel the policy from before it" {
  payments = [bounced(100, "09-14T10:00", "09-20")]
  expect loss_at("09-28T15:00", payments, [september_notice()], [order("09-16", "11-16")])
    == (false, :canceled)
}

test "a household that pays by the date on its latest notice is covered" {
  notices = [september_notice(), notice("09-10", "09-25T00:01")]
  expect loss_at("09-22T15:00", [paid(100, "09-24T10:00")], notices) == (true, :not_canceled)
}

test "a household can rely on the date of a second notice that gave too little warning" {
  notices = [september_notice(), notice("09-14", "09-25T00:01")]
  expect loss_at("09-22T14:00", [paid(100, "09-24T10:00")], notices) == (true, :not_canceled)
}

test "a household can rely on the date of a second notice that a bad check made void" {
  notices = [september_notice(), notice("09-10", "09-30T00:01")]
  payments = [bounced(100, "09-08T10:00", "09-12"), paid(100, "09-29T10:00")]
  expect loss_at("09-28T14:00", payments, notices) == (true, :not_canceled)
}

test "a household that doesn't pay is covered until the time on its latest notice" {
  notices = [notice("09-10", "09-25T00:01"), september_notice()]
  expect loss_at("09-25T00:00", [], notices) == (true, :not_canceled)
  expect loss_at("09-25T00:01", [], notices) == (false, :canceled)
}

test "a replaced notice explains a loss during its pause only until it's replaced" {
  notices = [september_notice(), notice("10-20", "11-10T00:01")]
  orders = [order("09-12", "10-31")]
  expect loss_at("10-19T23:59", [], notices, orders) == (true, :paused_by_order)
  expect loss_at(each("10-20T00:00", "11-05T12:00"), [], notices, orders) == (true, :not_canceled)
}

test "an order that begins during the wait for Monday is named, and explains a loss under it" {
  (at, reason) = each<(Str, Reason)>(
    ("09-19T15:00", :not_canceled),
    ("09-20T00:00", :paused_by_order),
    ("09-21T12:00", :paused_by_order),
    ("09-30T23:59", :paused_by_order),
  )
  policy = Policy {
    ..autumn_policy([], [saturday_notice()]),
    losses: [Loss { id: "roof", at: minute(at) }],
  }

  found = assess(policy, monday_rules, [order("09-20", "09-30")], minute("12-31T12:00"))
  expect found.losses[0].in_force and found.losses[0].reason == reason
  expect found.notices[0].pause == Pause { orders: ["EO 1"], through: minute("09-30T23:59") }
}
