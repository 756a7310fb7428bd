// Works out when a notice runs out, after any orders and waits for Monday.
part of notices

// How long a cancellation is put off, and the protection that it waits through. `until` is never
// after the term's end, though the pause may be.
data Wait { until: Minute, pause: Pause? }

fn Wait.followed_by(take self, take later: Wait) -> Wait {
  Wait { until: later.until, pause: join_pauses(@pause, later.pause) }
}

// The notice runs out when this wait ends.
fn find_wait(notice: Notice, policy: Policy, rules: Rules, orders: [Order]) -> Wait {
  claim is_wait_of(result, notice, policy, rules, orders)

  first = wait_for_orders(max(notice.cancels, policy.term.from), policy, orders)
  if not rules.waits_for_monday { return first }
  rest = wait_for_monday(first.until, policy, orders)
  first.followed_by(rest)
}

// Waits through one unbroken stretch of protection, if there's one at this minute.
fn wait_for_orders(from: Minute, policy: Policy, orders: [Order]) -> Wait {
  pause = find_pause(orders, policy.address, from)
  until = Minute(min(if pause is some(held) { held.through + 1 } else { from }, policy.term.until))
  Wait { until, pause }
}

// An order may begin at any midnight in the wait, and its stretch of protection joins the pause. It
// may itself end on a weekend, so a cancellation can wait more than once.
fn wait_for_monday(from: Minute, policy: Policy, orders: [Order]) -> Wait {
  proved require from <= policy.term.until
  proved require from == policy.term.until or not is_protected(orders, policy.address, from)

  claim from <= result.until <= policy.term.until
  claim if result.until < policy.term.until {
    not is_weekend(result.until) and not is_protected(orders, policy.address, result.until)
  }

  claim every earlier: Minute {
    if from <= earlier < result.until {
      is_weekend(earlier) or is_protected(orders, policy.address, earlier)
    }
  }

  // The pause takes in all the protection that the cancellation waits through, and no other.
  claim is_in_pause(from, result.until, result.pause, policy, orders)
  claim result.pause is none or ends_a_wait(result.pause, from, policy, orders)

  var wait = Wait { until: from, pause: none }
  while wait.until < policy.term.until and wait.until.end_of_weekend() is some(noon) {
    // Each step begins unprotected and stays within its day, so it passes over no order.
    invariant wait.until == policy.term.until
      or not is_protected(orders, policy.address, wait.until)
    decreases Int(policy.term.until) - Int(wait.until)

    step_end = min(wait.until.end_of_day() + 1, noon)
    if step_end >= policy.term.until { return Wait { until: policy.term.until, pause: wait.pause } }
    wait = wait.followed_by(wait_for_orders(step_end, policy, orders))
  }

  wait
}
