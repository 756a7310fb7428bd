// Decides whether a payment after a cancellation puts the policy back in force, and from when.
part proofs/reinstatement

import ./account { fallen_due, has_receipt, honored }
import ./calendar { Days, Minute, minutes_per_day }
import ./moratorium { Address, Order, names_home }
import ./policy { Policy, Rules }

pub data Reinstatement { paid: Minute, left_gap: Bool }

// The last minutes at which a payment reinstates a policy with no gap, and at all.
pub data Deadlines { no_gap: Minute, last_chance: Minute }

// Whether an order that extends the time to reinstate protects the home in this minute.
pub spec fn is_stopped(minute: Int, address: Address, orders: [Order]) -> Bool {
  any order in orders {
    order.extends_reinstatement
      and names_home(order, address)
      and order.from.day_number() <= minute.floor_div(24 * 60) <= order.through.day_number()
  }
}

// The minutes from one time up to another, leaving out the stopped ones.
pub spec fn minutes_run(from: Int, until: Int, address: Address, orders: [Order]) -> Int {
  decreases until - from
  claim result >= 0

  if until <= from { return 0 }
  minutes_run(from, until - 1, address, orders)
    + if is_stopped(until - 1, address, orders) { 0 } else { 1 }
}

pub spec fn is_in_time(
  paid: Minute,
  canceled: Minute,
  days: Days,
  policy: Policy,
  orders: [Order],
) -> Bool {
  minutes_run(Int(canceled), Int(paid), policy.address, orders) <= days * 24 * 60
}

// Whether this is the last minute, before the term's end, at which a payment is in time.
pub spec fn is_deadline(
  last: Minute,
  canceled: Minute,
  days: Days,
  policy: Policy,
  orders: [Order],
) -> Bool {
  last < policy.term.until and every paid: Minute {
    if paid < policy.term.until {
      is_in_time(paid, canceled, days, policy, orders) == (paid <= last)
    }
  }
}

// The minutes for which one order stops the clock. `until` isn't one, and may be past the calendar.
data Stop { from: Int, until: Int }

fn stop_of(order: Order, address: Address) -> Stop? {
  if not order.extends_reinstatement or not order.applies_to(address) { return none }
  Stop { from: Int(Minute.start_of(order.from)), until: Int(Minute.end_of(order.through)) + 1 }
}

// Returns the stops for this home, in order of their starts.
fn find_stops(address: Address, orders: [Order]) -> List<Stop> {
  claim every later in 0..result.size {
    every earlier in 0..later { result[earlier].from <= result[later].from }
  }

  claim every stop in result { stop.from < stop.until }
  claim every minute: Int {
    is_stopped(minute, address, orders) == any stop in result { stop.from <= minute < stop.until }
  }

  orders.filter_map(order => stop_of(order, address)).sorted_by(stop => stop.from)
}

pub fn deadlines(canceled: Minute, policy: Policy, rules: Rules, orders: [Order]) -> Deadlines {
  claim is_deadline(result.no_gap, canceled, rules.no_gap_days, policy, orders)
  claim is_deadline(result.last_chance, canceled, rules.reinstatement_days, policy, orders)

  Deadlines {
    no_gap: days_later(canceled, rules.no_gap_days, policy, orders),
    last_chance: days_later(canceled, rules.reinstatement_days, policy, orders),
  }
}

// Each stop that begins by the deadline puts it off, by those of its minutes that haven't been
// allowed for yet.
fn days_later(canceled: Minute, days: Days, policy: Policy, orders: [Order]) -> Minute {
  claim is_deadline(result, canceled, days, policy, orders)

  from = Int(canceled)
  stops = find_stops(policy.address, orders)
  var deadline = from + days * minutes_per_day, allowed_until = from
  for done, stop in stops {
    invariant minutes_run(from, allowed_until, policy.address, orders) + deadline - allowed_until
      == days * 24 * 60
    invariant every i in 0..done { stops[i].until <= allowed_until or deadline < stops[i].from }

    if stop.from <= deadline and allowed_until < stop.until {
      start = max(stop.from, allowed_until)
      proof clock_runs(from, allowed_until, start, policy.address, orders)
      proof clock_stands(from, start, stop.until, policy.address, orders)
      deadline += stop.until - start
      allowed_until = stop.until
    }
  }

  proof clock_runs(from, allowed_until, deadline, policy.address, orders)

  // The clock never runs backward, so one deadline divides the payments in time from the late ones.
  prove every paid: Minute {
    is_in_time(paid, canceled, days, policy, orders) == (Int(paid) <= deadline)
  } by {
    if Int(paid) <= deadline {
      // An earlier payment has used no more of the time than one at the deadline.
      less_time_runs_no_longer(from, deadline, from, Int(paid), policy.address, orders)
    } else {
      less_time_runs_no_longer(from, Int(paid), from, deadline + 1, policy.address, orders)
    }
  }

  // A policy can't be reinstated once its term is over.
  Minute(min(deadline, Int(policy.term.last_minute())))
}

// Whether a payment at this minute caught the household up, within the insurer's time for that.
pub spec fn can_reinstate(
  paid: Minute,
  canceled: Minute,
  policy: Policy,
  rules: Rules,
  orders: [Order],
) -> Bool {
  canceled < paid < policy.term.until
    and is_in_time(paid, canceled, rules.reinstatement_days, policy, orders)
    and has_receipt(policy.payments, paid)
    and fallen_due(policy.installments, paid)
      <= honored(policy.payments, rules.returned_checks, paid)
}

// The first payment that can reinstate a policy does, and leaves a gap exactly if it's late.
pub spec fn is_due_reinstatement(
  reinstatement: Reinstatement?,
  canceled: Minute,
  policy: Policy,
  rules: Rules,
  orders: [Order],
) -> Bool {
  found = reinstatement
    else return every paid: Minute { not can_reinstate(paid, canceled, policy, rules, orders) }

  can_reinstate(found.paid, canceled, policy, rules, orders)
    and found.left_gap == not is_in_time(found.paid, canceled, rules.no_gap_days, policy, orders)
    and every paid: Minute {
      if can_reinstate(paid, canceled, policy, rules, orders) { found.paid <= paid }
    }
}

pub fn find_reinstatement(
  canceled: Minute,
  policy: Policy,
  rules: Rules,
  orders: [Order],
) -> Reinstatement? {
  claim is_due_reinstatement(result, canceled, policy, rules, orders)

  account = policy.account(rules)
  by = deadlines(canceled, policy, rules, orders)
  paid =
    try account.first_receipt(at => canceled < at <= by.last_chance and account.is_caught_up(at))
  Reinstatement { paid, left_gap: paid > by.no_gap }
}
