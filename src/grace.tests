import ./fixtures { autumn_policy, day, giving_grace, order }

fn moved(due: Str, orders: [Order]) -> Date {
  policy = Policy {
    ..autumn_policy([], []),
    installments: [Installment { due: day(due), amount: 100 }],
  }

  after_grace(policy, orders).installments[0].due
}

test "grace runs from an order's first day, and may end before or after its last" {
  orders = [giving_grace("09-23", each("09-23", "12-15"), "11-30")]
  expect moved(each("09-23", "11-29", "11-30"), orders) == day("11-30")
  expect moved("09-22", orders) == day("09-22")
  expect moved("12-01", orders) == day("12-01")
}

test "a run passes through orders that overlap or touch, however they're listed" {
  orders = [
    giving_grace("11-01", "11-01", "11-15"),
    giving_grace("11-17", "11-17", "11-30"),
    giving_grace("10-10", "10-10", "10-31"),
    giving_grace("09-30", "09-30", "10-05"),
    giving_grace("09-28", "09-28", "10-20"),
  ]
  expect moved("10-01", orders) == day("11-15")
  expect moved("11-16", orders) == day("11-16")
}

test "a run doesn't pass through a plain order, or one for another home" {
  elsewhere = Order { ..giving_grace("11-01", "11-30", "11-30"), areas: [:zip("33902")] }
  other = each(order("11-01", "11-30"), elsewhere)
  expect moved("10-01", [giving_grace("09-23", "10-31", "10-31"), other]) == day("10-31")
}

test "grace may fill the calendar" {
  orders = [giving_grace("0000-01-01", "0000-01-01", "9999-12-31")]
  expect moved(each("0000-01-01", "9999-12-31"), orders) == day("9999-12-31")
  expect moved("0000-01-01", []) == day("0000-01-01")
}

test "each installment that moved is listed, by old date and then by amount" {
  bills: List<(Str, Amount)> = [
    ("10-02", 5),
    ("10-01", 100),
    ("11-30", 1),
    ("10-01", 20),
    ("10-01", 100),
  ]
  policy = Policy {
    ..autumn_policy([], []),
    installments: bills.map(((due, amount)) => Installment { due: day(due), amount }),
  }

  deferred = deferrals(policy, after_grace(policy, [giving_grace("09-23", "09-30", "11-30")]))
  expect deferred.map(bill => "{bill.due} {bill.amount}")
    == ["2026-10-01 20.00", "2026-10-01 100.00", "2026-10-01 100.00", "2026-10-02 5.00"]
}
