// Finds the order that withdraws a notice.
part of notices

// A notice has to be unpaid and not have run out as the withdrawal's day begins, and not have been
// replaced before that day.
fn find_withdrawal(
  notice: Notice,
  deadline: Minute,
  paid: Minute?,
  replaced: Date?,
  policy: Policy,
  orders: [Order],
) -> Withdrawn? {
  first = try first_withdrawal(notice, policy, orders)
  midnight = Minute.start_of(first.on)
  is_in_time = midnight < deadline
    and (paid is not some(at) or midnight < at)
    and (replaced is not some(on) or midnight <= Minute.start_of(on))
  if is_in_time { first } else { none }
}

// If any order withdraws the notice, this one does, since the others come to it no sooner.
fn first_withdrawal(notice: Notice, policy: Policy, orders: [Order]) -> Withdrawn? {
  claim if result is some(first) {
    any i, order in orders {
      first.order == order.name
        and is_first_to_reach(i, Minute.start_of(first.on), notice, policy, orders)
    }
  } else {
    every order in orders { not reaches(order, notice, policy) }
  }

  var first: Withdrawn? = none
  spec var position = 0
  for done, order in orders {
    invariant if first is some(found) {
      0 <= position < done
        and found.order == orders[position].name
        and is_first_to_reach(position, Minute.start_of(found.on), notice, policy, orders[..done])
    } else {
      every i in 0..done { not reaches(orders[i], notice, policy) }
    }

    if not order.withdraws_notices or order.through < notice.mailed { continue }
    on = max(order.from, notice.mailed)
    if (first is not some(found) or on < found.on) and order.applies_to(policy.address) {
      first = Withdrawn { on, order: order.name }
      spec position = done
    }
  }

  first
}
