// Works out when a notice runs out, after any orders and waits for Monday.
part of notices

// When a cancellation that's due would take effect, or the term's end if that comes first.
fn after_pause(due: Minute, pause: Pause?, policy: Policy) -> Minute {
  Minute(min(if pause is some(held) { held.through + 1 } else { due }, policy.term.until))
}

// An order may begin at any midnight in the wait, and its stretch of protection joins the pause. It
// may itself end on a weekend, so a cancellation can wait more than once.
fn wait_for_monday(from: Minute, edit pause: Pause?, policy: Policy, orders: [Order]) -> Minute {
  proved require from <= policy.term.until
  proved require from == policy.term.until or not is_protected(orders, policy.address, from)

  claim from <= result <= policy.term.until
  claim if result < policy.term.until {
    not is_weekend(result) and not is_protected(orders, policy.address, result)
  }

  claim every earlier: Minute {
    if from <= earlier < result {
      is_weekend(earlier) or is_protected(orders, policy.address, earlier)
    }
  }

  // The pause takes in all the protection that the cancellation waits through, and no other.
  claim is_in_pause(from, result, pause, policy, orders)
  claim pause == old pause or ends_a_wait(pause, from, policy, orders)

  var at = from
  while at < policy.term.until and at.end_of_weekend() is some(noon) {
    // Each step begins unprotected and stays within its day, so it passes over no order.
    invariant at == policy.term.until or not is_protected(orders, policy.address, at)
    decreases Int(policy.term.until) - Int(at)

    step_end = min(Minute.end_of(at.date()) + 1, noon)
    if step_end >= policy.term.until { return policy.term.until }

    stretch = find_pause(orders, policy.address, step_end)
    at = after_pause(step_end, stretch, policy)
    if stretch is some(later) {
      if edit pause is some(earlier) { earlier.take_in(later) } else { pause = later }
    }
  }

  at
}
