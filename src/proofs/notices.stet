// The terms and lemmas that only the proofs about notices use.
part of notices

spec fn are_in_mailing_order(notices: [Notice]) -> Bool {
  every later in 0..notices.size {
    every earlier in 0..later { not is_later(notices[earlier], notices[later]) }
  }
}

// Whether the first notice that follows the one at `i` is at `position`, which is the end if none
// does.
spec fn is_first_follower_at(
  position: Int,
  i: Int,
  notices: [Notice],
  policy: Policy,
  rules: Rules,
) -> Bool {
  0 <= i < position <= notices.size
    and (position == notices.size or follows(notices[position], notices[i], policy, rules))
    and every j in i + 1..position { not follows(notices[j], notices[i], policy, rules) }
}

// Whether `follower` is the first to be mailed of the notices that follow this one.
spec fn is_first_follower(follower: Notice?, notice: Notice, policy: Policy, rules: Rules) -> Bool {
  is_first = every later in policy.notices {
    if follows(later, notice, policy, rules) {
      follower is some(first) and first.mailed.day_number() <= later.mailed.day_number()
    }
  }

  is_first
    and if follower is some(first) {
      policy.notices.has(first) and follows(first, notice, policy, rules)
    }
}

// Whether the pause lasts through each protected minute from one time up to another.
spec fn is_in_pause(
  from: Minute,
  until: Minute,
  pause: Pause?,
  policy: Policy,
  orders: [Order],
) -> Bool {
  every at: Minute {
    if from <= at < until and is_protected(orders, policy.address, at) {
      pause is some(held) and at <= held.through
    }
  }
}

// Whether the pause ends in a protected minute, and only weekends and orders lead up to that.
spec fn ends_a_wait(pause: Pause?, from: Minute, policy: Policy, orders: [Order]) -> Bool {
  held = pause else return false
  from < policy.term.until
    and from <= held.through
    and is_protected(orders, policy.address, held.through)
    and every at: Minute {
      if from <= at <= held.through { is_weekend(at) or is_protected(orders, policy.address, at) }
    }
}

// Whether the wait ends at the notice's first chance, or else with the term, and its pause has just
// the protection that puts the notice off.
spec fn is_wait_of(
  wait: Wait,
  notice: Notice,
  policy: Policy,
  rules: Rules,
  orders: [Order],
) -> Bool {
  due = max(notice.cancels, policy.term.from)
  has_true_end = if wait.pause is some(pause) {
    is_put_off(notice, pause.through, policy, rules, orders)
      and is_protected(orders, policy.address, pause.through)
  }

  is_barred_until_then = every at: Minute {
    if due <= at < wait.until { is_barred(at, policy, rules, orders) }
  }

  has_true_end
    and is_barred_until_then
    and is_in_pause(due, wait.until, wait.pause, policy, orders)
    and (wait.until == policy.term.until
      or is_first_chance(wait.until, notice, policy, rules, orders))
}

// Credit only grows when a payment arrives, so if `paid` is the first receipt that's enough, no
// other minute can come before it.
proof fn first_receipt_pays(
  paid: Minute?,
  deadline: Minute,
  notice: Notice,
  policy: Policy,
  rules: Rules,
) {
  spec rule = rules.returned_checks

  require asked_for(notice, policy) > 0
  require if paid is some(first) { left_to_pay(notice, first, policy, rules) <= 0 }
  require every payment in policy.payments {
    if payment.received <= deadline and left_to_pay(notice, payment.received, policy, rules) <= 0 {
      paid is some(first) and first <= payment.received
    }
  }

  claim every at: Minute {
    if at <= deadline and left_to_pay(notice, at, policy, rules) <= 0 {
      paid is some(first) and first <= at
    }
  } by {
    credit_comes_with_a_receipt(policy.payments, rule, printed_counts_from(notice), at)
    credit_comes_with_a_receipt(policy.payments, rule, asked_counts_from(notice), at)
  }

  claim every at: Minute {
    if at <= deadline {
      is_paid_by(notice, at, policy, rules) == (paid is some(first) and first <= at)
    }
  }
}

// A notice has only one first chance, so the end of its wait says which days it outlasts.
proof fn wait_settles_the_dates(
  wait: Wait,
  notice: Notice,
  policy: Policy,
  rules: Rules,
  orders: [Order],
) {
  require is_wait_of(wait, notice, policy, rules, orders)

  claim every at: Minute {
    if is_first_chance(at, notice, policy, rules, orders) { at == wait.until }
  }

  claim every later in policy.notices {
    outlasts(notice, later.mailed, policy, rules, orders)
      == (Minute.end_of(later.mailed) < wait.until)
  }
}
