// Short ways to write the values that tests need.
import time { Date }
import ./calendar { Minute }
import ./moratorium { Address, Area, Order }

// A date in 2026, such as "09-28", or a whole date.
pub fn day(text: Str) -> Date {
  Date.parse("2026-{text}") else Date.parse(text) else panic("not a date")
}

// A minute in 2026, such as "09-28T14:30", or one with its year.
pub fn minute(text: Str) -> Minute {
  Minute.read("2026-{text}") else Minute.read(text) else panic("not a minute")
}

pub fn home() -> Address { Address { state: "FL", county: "12071", zip: "33901" } }

pub fn order(from: Str, through: Str, area: Area = :statewide, name: Str = "EO 1") -> Order {
  Order { name, state: "FL", areas: [area], from: day(from), through: day(through) }
}
