import ./fixtures { autumn_policy, extending, minute, order, usual_rules }

// The usual rules give 5 days with no gap, and 30 in all.
fn deadlines_after(canceled: Str, orders: [Order], rules: Rules = usual_rules) -> Deadlines {
  deadlines(minute(canceled), autumn_policy([], []), rules, orders)
}

fn by(no_gap: Str, last_chance: Str) -> Deadlines {
  Deadlines { no_gap: minute(no_gap), last_chance: minute(last_chance) }
}

test "only an order that says so stops the clock, for a home that it names and on its own dates" {
  elsewhere = Order { ..extending("09-16", "09-25"), areas: [:zip("33902")] }
  other = each(order("09-16", "09-25"), elsewhere, extending("09-01", "09-14"))
  expect deadlines_after("09-15T00:01", [other]) == by("09-20T00:01", "10-15T00:01")
  expect deadlines_after("09-15T00:01", [extending("09-16", "09-25")])
    == by("09-30T00:01", "10-25T00:01")
}

test "a deadline at an order's first minute moves to its end, and an earlier one stays" {
  orders = [extending("09-20", "09-29")]
  expect deadlines_after("09-15T00:00", orders) == by("09-30T00:00", "10-25T00:00")
  expect deadlines_after("09-14T23:59", orders) == by("09-19T23:59", "10-24T23:59")
}

test "each minute is stopped once, however the orders are listed" {
  orders = [
    extending("10-20", "10-21"),
    extending("09-18", "09-19"),
    extending("09-22", "09-30"),
    extending("09-16", "09-25"),
    extending("09-16", "09-25"),
  ]
  expect deadlines_after("09-15T00:01", orders) == by("10-05T00:01", "11-01T00:01")
}

test "an order doesn't open a window that the insurer doesn't give" {
  rules = Rules { ..usual_rules, no_gap_days: 0, reinstatement_days: 0 }
  expect deadlines_after("09-15T23:59", [extending("09-16", "09-25")], rules)
    == by("09-15T23:59", "09-15T23:59")
}

test "the term's end closes both windows" {
  expect deadlines_after("09-15T00:01", [extending("09-16", each("12-30", "9999-12-31"))])
    == by("12-31T00:00", "12-31T00:00")
}
