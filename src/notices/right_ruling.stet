// What it takes for a ruling to be right, by the definitions. Nothing here runs.
part of notices

// Whether a ruling says just when its notice is void, is held up, is paid, is replaced, is
// withdrawn and runs out.
pub spec fn Ruling.is_right(self, policy: Policy, rules: Rules, orders: [Order]) -> Bool {
  (@outcome is :too_little_warning(_) | :nothing_overdue) == is_void_notice(@notice, policy, rules)
    and @has_right_pause(policy, rules, orders)
    and @has_right_payment(policy, rules)
    and @has_right_replacement(policy, rules, orders)
    and @has_right_withdrawal(policy, rules, orders)
    and @has_right_demand(policy, rules, orders)
}

spec fn Ruling.has_right_payment(self, policy: Policy, rules: Rules) -> Bool {
  :paid(paid) = @outcome else return true
  left_to_pay(@notice, paid.at, policy, rules) <= 0 and every at: Minute {
    if at < paid.at { left_to_pay(@notice, at, policy, rules) > 0 }
  }
}

spec fn Ruling.has_right_replacement(self, policy: Policy, rules: Rules, orders: [Order]) -> Bool {
  if @outcome is :withdrawn(_) { return true }
  :replaced(replaced) = @outcome else return every later in policy.notices {
    not replaces(later, @notice, policy, rules, orders)
  }

  is_first = every later in policy.notices {
    if replaces(later, @notice, policy, rules, orders) {
      replaced.on.day_number() <= later.mailed.day_number()
    }
  }

  is_first and any later in policy.notices {
    replaces(later, @notice, policy, rules, orders) and later.mailed == replaced.on
  }
}

// Of the orders that withdraw it, the earliest date wins, and then the first that's listed.
spec fn Ruling.has_right_withdrawal(self, policy: Policy, rules: Rules, orders: [Order]) -> Bool {
  :withdrawn(withdrawn) = @outcome
    else return every order in orders { not withdraws(order, @notice, policy, rules, orders) }

  at = Minute.start_of(withdrawn.on)
  any i, order in orders {
    withdraws(order, @notice, policy, rules, orders)
      and withdrawn.order == order.name
      and is_first_to_reach(i, at, @notice, policy, orders)
  }
}

spec fn is_first_to_reach(
  i: Int,
  at: Minute,
  notice: Notice,
  policy: Policy,
  orders: [Order],
) -> Bool {
  every j, order in orders {
    if j == i {
      reaches(order, notice, policy) and withdrawal_time(order, notice) == at
    } else if reaches(order, notice, policy) {
      at < withdrawal_time(order, notice) or (at == withdrawal_time(order, notice) and i < j)
    }
  }
}

spec fn Ruling.has_right_pause(self, policy: Policy, rules: Rules, orders: [Order]) -> Bool {
  has_true_end = if @pause is some(pause) {
    is_put_off(@notice, pause.through, policy, rules, orders)
      and is_protected(orders, policy.address, pause.through)
  }

  has_true_end and every at: Minute {
    if policy.term.contains(at) {
      is_held_up(@notice, at, policy, rules, orders)
        == (@pause is some(pause)
          and @notice.cancels <= at <= pause.through
          and is_protected(orders, policy.address, at)
          and (@outcome is not :paid(paid) or at < paid.at)
          and (@outcome is not :replaced(replaced) or day_of(at) < replaced.on.day_number())
          and (@outcome is not :withdrawn(withdrawn) or day_of(at) < withdrawn.on.day_number()))
    }
  }
}

spec fn Ruling.has_right_demand(self, policy: Policy, rules: Rules, orders: [Order]) -> Bool {
  (:cancels(unpaid) | :already_canceled(unpaid)) = @outcome
    else return every at: Minute { not runs_out(@notice, at, policy, rules, orders) }

  unpaid.amount == left_to_pay(@notice, unpaid.takes_effect, policy, rules)
    and runs_out(@notice, unpaid.takes_effect, policy, rules, orders)
    and every at: Minute {
      if runs_out(@notice, at, policy, rules, orders) { at == unpaid.takes_effect }
    }
}
