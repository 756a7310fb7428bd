// Emergency orders that pause cancellations in the areas that they list.
import time { Date }
import ./calendar { Minute }
import ./states { fips_code }

// Places are named by codes, which have one spelling. With names, a home in "Saint Lucie" would
// silently miss an order for "St. Lucie County". A place that doesn't exist would miss one too, so
// these types can't hold an unknown state, or another state's county.
pub type State = distinct Text
  where fips_code(it) is not none, "must be the code of a state, DC or a territory, such as FL"

pub type County = distinct Text
  where is_five_digits(it), "must be a county's five-digit FIPS code, such as 12071"

pub type Zip = distinct Text where is_five_digits(it), "must be a five-digit ZIP code"

fn is_five_digits(code: Str) -> Bool { code.size == 5 and code.bytes.all(c => c.is_digit()) }

pub fn County.is_in(self, state: State) -> Bool {
  fips_code(Str(state)) is some(prefix) and Str(self).starts_with(prefix)
}

pub data Address { state: State, county: County, zip: Zip }
  where county.is_in(state), "its county must begin with its state's FIPS code"

pub type Area = statewide | county(County) | zip(Zip)

// An order runs from the start of `from` to the end of `through`. Its areas lie within its state.
pub data Order {
  name: Text,
  state: State,
  areas: List<Area>,
  from: Date,
  through: Date,
  withdraws_notices: Bool = false,  // It withdraws open notices that are mailed by its last day.
  grace_through: Date? = none,  // What falls due from its first day through this one can wait.
  extends_reinstatement: Bool = false,  // The time to reinstate doesn't run while it protects.
}
  where not areas.is_empty(), "must list at least one area",
    areas.all(area => area is not :county(county) or county.is_in(state)),
    "each of its counties must begin with its state's FIPS code",
    from <= through, "can't end before it begins",
    grace_through is not some(last) or from <= last,
    "its grace_through can't be before its first day"

fn Area.contains(self, address: Address) -> Bool {
  match self {
    :statewide => true
    :county(county) => county == address.county
    :zip(zip) => zip == address.zip
  }
}

pub fn Order.protects(self, address: Address, at: Minute) -> Bool {
  claim result == names(self, address, at)

  Minute.start_of(@from) <= at <= Minute.end_of(@through) and @applies_to(address)
}

internal fn Order.applies_to(self, address: Address) -> Bool {
  claim result == names_home(self, address)

  @state == address.state and @areas.any(area => area.contains(address))
}

pub spec fn names_home(order: Order, address: Address) -> Bool {
  order.state == address.state and any area in order.areas {
    area == :statewide or area == :county(address.county) or area == :zip(address.zip)
  }
}

// Whether the order names both this address and the date on which this minute falls.
spec fn names(order: Order, address: Address, at: Minute) -> Bool {
  order.from.day_number() <= Int(at).floor_div(24 * 60) <= order.through.day_number()
    and names_home(order, address)
}

pub spec fn is_protected(orders: [Order], address: Address, at: Minute) -> Bool {
  any order in orders { names(order, address, at) }
}

// The protection that holds up a notice, which may pass from one order to the next. Only a wait for
// Monday can break it into several stretches.
pub data Pause { orders: List<Text>, through: Minute }

internal fn join_pauses(take earlier: Pause?, take later: Pause?) -> Pause? {
  first = take earlier else return later
  second = take later else return first
  var orders = first.orders
  orders.append(second.orders)
  Pause { orders, through: second.through }
}

// Returns the unbroken stretch that holds up a cancellation that's due at `due`, if there is one.
pub fn find_pause(orders: [Order], address: Address, due: Minute) -> Pause? {
  claim (result is not none) == is_protected(orders, address, due)

  // Every minute of a pause is named by an order, and the minute after it isn't.
  claim if result is some(pause) {
    due <= pause.through and every at: Minute {
      if due <= at <= pause.through + 1 {
        is_protected(orders, address, at) == (at <= pause.through)
      }
    }
  }

  first = try orders.first_where(order => order.protects(address, due))
  var pause = Pause { orders: [first.name], through: Minute.end_of(first.through) }
  while Minute.of(Int(pause.through) + 1) is some(midnight) {
    invariant due <= pause.through
    invariant every at: Minute {
      if due <= at <= pause.through { is_protected(orders, address, at) }
    }

    next = orders.first_where(order => order.protects(address, midnight)) else break
    pause.orders.push(next.name)
    pause.through = Minute.end_of(next.through)
  }

  pause
}
