// Finds the later notice that replaces an earlier one.
part of notices

fn can_replace(later: Notice, notice: Notice, policy: Policy, rules: Rules) -> Bool {
  claim result == follows(later, notice, policy, rules)

  notice.mailing_order() < later.mailing_order()
    and (notice.cancels < later.cancels or is_valid(later, policy, rules))
}

// If one notice can't replace another, then neither can those that can't replace the first.
// Skipping them keeps this linear, however many void notices there are.
fn first_followers(notices: [Notice], policy: Policy, rules: Rules) -> List<Int> {
  proved require are_in_mailing_order(notices)

  claim result.size == notices.size
  claim every i, next in result { is_first_follower(next, i, notices, policy, rules) }

  var followers = List.filled(notices.size, Int(notices.size))
  for i in reverse 0..notices.size {
    invariant every j in i..notices.size {
      is_first_follower(followers[j], j, notices, policy, rules)
    }

    var next = i + 1
    while next < notices.size and not can_replace(notices[next], notices[i], policy, rules) {
      invariant i < next <= notices.size
      invariant every j in i + 1..next { not follows(notices[j], notices[i], policy, rules) }

      next = followers[next]
    }

    followers[i] = next
  }

  followers
}

// Whether a notice was unpaid when this day began, and runs out on a later day.
fn is_open_on(date: Date, deadline: Minute, paid: Minute?) -> Bool {
  Minute.end_of(date) < deadline and (paid is not some(at) or Minute.start_of(date) < at)
}
