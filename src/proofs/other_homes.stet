// Why orders for other homes make no difference.
part of promises

proof fn same_orders_run_out_alike(
  policy: Policy,
  rules: Rules,
  orders: [Order],
  others: [Order],
  notice: Notice,
  at: Minute,
) {
  require agree_on(policy.address, orders, others)

  claim runs_out(notice, at, policy, rules, orders) == runs_out(notice, at, policy, rules, others)

  prove every minute: Minute {
    is_protected(orders, policy.address, minute) == is_protected(others, policy.address, minute)
  }
}

proof fn same_orders_stop_the_clock_alike(
  address: Address,
  orders: [Order],
  others: [Order],
  from: Int,
  until: Int,
) {
  require agree_on(address, orders, others)
  decreases until - from

  claim minutes_run(from, until, address, orders) == minutes_run(from, until, address, others)

  if from < until {
    prove is_stopped(until - 1, address, orders) == is_stopped(until - 1, address, others)
    same_orders_stop_the_clock_alike(address, orders, others, from, until - 1)
  }
}

proof fn same_orders_reinstate_alike(
  policy: Policy,
  rules: Rules,
  orders: [Order],
  others: [Order],
  canceled: Cancellation,
  other: Cancellation,
) {
  require agree_on(policy.address, orders, others), canceled.at == other.at
  require is_due_reinstatement(canceled.reinstatement, canceled.at, policy, rules, orders)
  require is_due_reinstatement(other.reinstatement, other.at, policy, rules, others)

  claim canceled.reinstatement == other.reinstatement

  prove every paid: Minute {
    minutes_run(Int(canceled.at), Int(paid), policy.address, orders)
      == minutes_run(Int(canceled.at), Int(paid), policy.address, others)
  } by {
    same_orders_stop_the_clock_alike(policy.address, orders, others, Int(canceled.at), Int(paid))
  }
}

spec fn has_match(cancellations: [Cancellation], canceled: Cancellation) -> Bool {
  any other in cancellations {
    other.at == canceled.at and other.reinstatement == canceled.reinstatement
  }
}

// Its notice runs out under the other orders too, so some cancellation stands then. If that began
// earlier, it would have a match here, and this one would have found the policy already canceled.
proof fn same_orders_cancel_alike(
  policy: Policy,
  rules: Rules,
  orders: [Order],
  found: [Cancellation],
  others: [Order],
  other_found: [Cancellation],
  canceled: Cancellation,
) {
  require agree_on(policy.address, orders, others), found.has(canceled)
  require are_cancellations_of(found, policy, rules, orders)
  require are_cancellations_of(other_found, policy, rules, others)
  decreases Int(canceled.at) - Int(policy.term.from)

  claim has_match(other_found, canceled)

  same_orders_run_out_alike(policy, rules, orders, others, canceled.notice, canceled.at)
  if other_found.first_where(other => other.stands_at(canceled.at)) is some(other) {
    if other.at < canceled.at {
      same_orders_cancel_alike(policy, rules, others, other_found, orders, found, other)
    } else {
      same_orders_reinstate_alike(policy, rules, orders, others, canceled, other)
    }
  }
}
