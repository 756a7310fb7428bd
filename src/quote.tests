import ./account { Payment, ReturnedChecks }
import ./fixtures {
  autumn_policy, bounced, day, minute, notice, order, paid, september_notice, usual_rules,
}
import ./history { replay }
import ./moratorium { Order }
import ./policy { Notice }

fn quote_at(
  now: Str,
  payments: [Payment],
  notices: [Notice],
  orders: [Order] = [],
  rules: Rules = usual_rules,
) -> Quote {
  policy = autumn_policy(payments, notices)
  payment_needed(policy, rules, orders, replay(policy, rules, orders), minute(now))
}

fn stop(amount: Usd, pay_by: Str) -> Quote {
  :stop_cancellation(Demand { amount, pay_by: minute(pay_by) })
}

fn reinstate(amount: Usd, pay_by: Str, leaves_gap: Bool) -> Quote {
  :reinstate(Offer {
    amount,
    pay_by: minute(pay_by),
    leaves_gap,
    last_chance: minute("10-15T00:01"),
  })
}

test "a household that's up to date is told its next installment" {
  expect quote_at("10-01T23:59", [paid(130, "09-01T10:00")], [])
    == :next_installment(Installment { due: day("10-01"), amount: 70 })
  expect quote_at("09-10T12:00", [paid(each(300, 301), "09-01T10:00")], []) == :paid_in_full
}

test "a void notice sets no deadline" {
  expect quote_at("10-02T00:00", [], [notice("09-03", "09-10T00:01")])
    == :overdue(Arrears { amount: 200 })
}

test "a pending notice needs what's left of its amount" {
  payments = [paid(30, "09-05T10:00"), bounced(70, "09-06T10:00", "09-09")]
  expect quote_at(each("09-10T12:00", "09-15T00:01"), payments, [september_notice()])
    == stop(70, "09-15T00:01")
}

test "a check that has come back takes nothing off the quote" {
  rules = Rules { ..usual_rules, returned_checks: each(ReturnedChecks.all) }
  payments = [bounced(70, "09-05T10:00", "09-07")]
  expect quote_at("09-10T09:00", payments, [september_notice()], rules: rules)
    == stop(100, "09-15T00:01")
}

test "one payment settles all the notices that a moratorium paused" {
  notices = [september_notice(), notice("10-03", "10-15T00:01")]
  expect quote_at("10-20T12:00", [], notices, [order("09-10", "10-31")]) == stop(200, "11-01T00:00")
}

test "a replaced notice has no part in the quote" {
  notices = [september_notice(), notice("09-10", "09-25T00:01")]
  expect quote_at("09-13T12:00", [bounced(70, "09-05T10:00", "09-12")], notices)
    == stop(30, "09-25T00:01")
}

test "a notice that runs out on the next one's mailing day still sets the deadline" {
  notices = [notice("09-03", "10-03T12:00"), notice("10-03", "10-15T00:01")]
  expect quote_at("10-03T09:00", [], notices) == stop(200, "10-03T12:00")
}

test "an offer to reinstate lasts only as long as its terms hold" {
  notices = [september_notice()]
  expect quote_at("09-15T00:02", [], notices) == reinstate(100, "09-20T00:01", false)
  expect quote_at("09-20T00:02", [], notices) == reinstate(100, "10-01T23:59", true)
  expect quote_at("10-02T00:00", [], notices) == reinstate(200, "10-15T00:01", true)
  expect quote_at("10-15T00:02", [], notices) == :too_late_to_reinstate
  expect quote_at("12-31T00:01", [], notices) == :term_over
}
