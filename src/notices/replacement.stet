// Finds the later notice that replaces an earlier one.
part of notices

fn compute_follows(later: Notice, notice: Notice, policy: Policy, rules: Rules) -> Bool {
  claim result == follows(later, notice, policy, rules)

  notice.mailing_order() < later.mailing_order()
    and (notice.cancels < later.cancels or is_valid(later, policy, rules))
}

// Returns the position of each notice's first follower, or the list's size if it has none. If B
// doesn't follow A, then neither does any notice before B's first follower. Skipping those keeps
// this linear, however many void notices there are.
fn find_follower_positions(notices: [Notice], policy: Policy, rules: Rules) -> List<Int> {
  proved require are_in_mailing_order(notices)

  claim result.size == notices.size
  claim every i, position in result { is_first_follower_at(position, i, notices, policy, rules) }

  var positions = List.filled(notices.size, Int(notices.size))
  for i in reverse 0..notices.size {
    invariant every j in i..notices.size {
      is_first_follower_at(positions[j], j, notices, policy, rules)
    }

    var position = i + 1
    while position < notices.size
        and not compute_follows(notices[position], notices[i], policy, rules) {
      invariant i < position <= notices.size
      invariant every j in i + 1..position { not follows(notices[j], notices[i], policy, rules) }

      position = positions[position]
    }

    positions[i] = position
  }

  positions
}

// Returns the date on which a notice is replaced, unless an order withdraws it. It has to be unpaid
// as its follower's mailing day begins, and run out on a later day. If the first follower comes too
// late, so do the others.
fn find_replacement(follower: Notice?, deadline: Minute, paid: Minute?) -> Date? {
  on = try follower?.mailed
  is_unpaid = paid is not some(at) or Minute.start_of(on) < at
  if is_unpaid and Minute.end_of(on) < deadline { on } else { none }
}
