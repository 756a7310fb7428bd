import ./fixtures { home, minute, order }

test "an order protects the areas that it lists, and no others" {
  at = minute("10-01T12:00")
  listed: Area = each(:statewide, :county("12071"), :zip("33901"))
  unlisted: Area = each(:county("12015"), :zip("33902"), :zip("12071"))
  expect order("09-28", "11-28", listed).protects(home(), at)
  expect not order("09-28", "11-28", unlisted).protects(home(), at)
}

test "a county's code isn't taken for a ZIP code" {
  address = Address { ..home(), zip: "12015" }
  expect not order("09-28", "11-28", :county("12015")).protects(address, minute("10-01T12:00"))
}

test "an order stops at the state line, even if a ZIP code crosses it" {
  georgia = Order { ..order("09-28", "11-28", each(:statewide, :zip("33901"))), state: "GA" }
  expect not georgia.protects(home(), minute("10-01T12:00"))
}

test "an order covers the whole of its first and last days, and not a minute more" {
  autumn = order("09-28", "11-28")
  expect autumn.protects(home(), minute(each("09-28T00:00", "11-28T23:59")))
  expect not autumn.protects(home(), minute(each("09-27T23:59", "11-29T00:00")))
}

test "a pause runs on through orders that overlap or touch, however they're listed" {
  orders = [
    order("11-01", "11-15", name: "third"),
    order("10-10", "10-31", name: "second"),
    order("09-28", "10-20", name: "first"),
    order("11-17", "11-30", name: "a day later"),
    order("11-16", "11-16", :zip("33902"), name: "elsewhere"),
  ]
  expect find_pause(orders, home(), minute("10-01T00:01"))
    == Pause { orders: ["first", "second", "third"], through: minute("11-15T23:59") }
  expect find_pause(orders, home(), minute("11-16T00:01")) is none
}

test "a pause may run to the end of the calendar" {
  pause = find_pause([order("09-28", "9999-12-31")], home(), minute("10-01T00:01"))
  expect pause?.through == minute("9999-12-31T23:59")
}

expect find_pause([], home(), minute("10-01T00:01")) is none
