// The rules for notices, as the claims word them. Nothing here runs.
part of notices

pub spec fn gave_enough_warning(notice: Notice, rules: Rules) -> Bool {
  (notice.mailed.day_number() + rules.mailing_days + rules.notice_days) * 24 * 60
    <= Int(notice.cancels)
}

// Whether an order, or the insurer's wait for Monday, bars a cancellation in this minute.
spec fn is_barred(at: Minute, policy: Policy, rules: Rules, orders: [Order]) -> Bool {
  is_protected(orders, policy.address, at) or (rules.waits_for_monday and is_weekend(at))
}

// Whether `at` is the first minute, from the notice's own time on, that's in the term and isn't
// barred.
pub spec fn is_first_chance(
  at: Minute,
  notice: Notice,
  policy: Policy,
  rules: Rules,
  orders: [Order],
) -> Bool {
  notice.cancels <= at
    and policy.term.from <= at < policy.term.until
    and not is_barred(at, policy, rules, orders)
    and every earlier: Minute {
      if notice.cancels <= earlier < at and policy.term.from <= earlier {
        is_barred(earlier, policy, rules, orders)
      }
    }
}

// A notice asks for all that was overdue at the start of its mailing day, whatever amount it
// prints.
pub spec fn asked_for(notice: Notice, policy: Policy) -> Usd {
  mailed = Minute.start_of(notice.mailed)
  fallen_due(policy.installments, mailed) - in_hand(policy.payments, mailed)
}

// Payments count toward what a notice asks for from 00:01 on its mailing day. One at 00:00 has
// already come off what was overdue, and mustn't count twice.
pub spec fn asked_counts_from(notice: Notice) -> Minute { Minute.start_of(notice.mailed) + 1 }

// Payments count toward a printed amount from 00:00, since nothing has come off that.
pub spec fn printed_counts_from(notice: Notice) -> Minute { Minute.start_of(notice.mailed) }

// What's left of what the notice asks for, or of the amount that it prints if less is left of that.
pub spec fn left_to_pay(notice: Notice, at: Minute, policy: Policy, rules: Rules) -> Usd {
  toward_asked = credited(policy.payments, rules.returned_checks, asked_counts_from(notice), at)
  toward_printed = credited(policy.payments, rules.returned_checks, printed_counts_from(notice), at)
  of_asked = asked_for(notice, policy) - toward_asked
  printed = notice.amount else return of_asked
  min(of_asked, printed - toward_printed)
}

// Once a notice is paid it stays paid, whatever comes back.
pub spec fn is_paid_by(notice: Notice, at: Minute, policy: Policy, rules: Rules) -> Bool {
  any paid: Minute { paid <= at and left_to_pay(notice, paid, policy, rules) <= 0 }
}

pub spec fn is_void_notice(notice: Notice, policy: Policy, rules: Rules) -> Bool {
  not gave_enough_warning(notice, rules) or asked_for(notice, policy) <= 0
}

// Whether `later` was mailed after the notice, or with it and for a later time, or differs only in
// printing a smaller amount. One that prints none counts as printing the largest.
pub spec fn is_later(later: Notice, notice: Notice) -> Bool {
  if notice.mailed.day_number() != later.mailed.day_number() {
    notice.mailed.day_number() < later.mailed.day_number()
  } else if notice.cancels != later.cancels {
    notice.cancels < later.cancels
  } else {
    later.amount is some(less) and (notice.amount is not some(more) or less < more)
  }
}

// Whether `later` comes after the notice, and either is valid or prints a later time.
pub spec fn follows(later: Notice, notice: Notice, policy: Policy, rules: Rules) -> Bool {
  is_later(later, notice)
    and (not is_void_notice(later, policy, rules) or notice.cancels < later.cancels)
}

// Whether the notice doesn't run out, and the term doesn't end, until some day after this one.
pub spec fn outlasts(
  notice: Notice,
  date: Date,
  policy: Policy,
  rules: Rules,
  orders: [Order],
) -> Bool {
  date.day_number() < day_of(policy.term.until) and every at: Minute {
    if is_first_chance(at, notice, policy, rules, orders) { date.day_number() < day_of(at) }
  }
}

// Whether `later` replaces the notice, unless an order has withdrawn it by that day.
pub spec fn replaces(
  later: Notice,
  notice: Notice,
  policy: Policy,
  rules: Rules,
  orders: [Order],
) -> Bool {
  not is_void_notice(notice, policy, rules)
    and follows(later, notice, policy, rules)
    and outlasts(notice, later.mailed, policy, rules, orders)
    and not is_paid_by(notice, Minute.start_of(later.mailed), policy, rules)
}

// Whether the order withdraws this notice, if it finds it still open.
pub spec fn reaches(order: Order, notice: Notice, policy: Policy) -> Bool {
  order.withdraws_notices
    and names_home(order, policy.address)
    and notice.mailed.day_number() <= order.through.day_number()
}

// The start of the order's first day, or of the mailing day if that's later.
pub spec fn withdrawal_time(order: Order, notice: Notice) -> Minute {
  max(Minute.start_of(order.from), Minute.start_of(notice.mailed))
}

// Whether the order withdraws the notice, unless another already has.
pub spec fn withdraws(
  order: Order,
  notice: Notice,
  policy: Policy,
  rules: Rules,
  orders: [Order],
) -> Bool {
  at = withdrawal_time(order, notice)
  has_run_out = policy.term.until <= at or any end: Minute {
    end <= at and is_first_chance(end, notice, policy, rules, orders)
  }

  reaches(order, notice, policy)
    and not is_void_notice(notice, policy, rules)
    and not is_paid_by(notice, at, policy, rules)
    and not has_run_out
    and not any later in policy.notices {
      replaces(later, notice, policy, rules, orders) and Minute.start_of(later.mailed) < at
    }
}

// Whether the notice is valid, and hasn't been paid, replaced or withdrawn by this minute, which is
// no later than it runs out.
pub spec fn is_open(
  notice: Notice,
  at: Minute,
  policy: Policy,
  rules: Rules,
  orders: [Order],
) -> Bool {
  gave_enough_warning(notice, rules)
    and not is_paid_by(notice, at, policy, rules)
    and not any later in policy.notices {
      replaces(later, notice, policy, rules, orders) and Minute.start_of(later.mailed) <= at
    }
    and not any order in orders {
      reaches(order, notice, policy) and withdrawal_time(order, notice) <= at
    }
}

// Whether this is the minute at which the notice cancels the policy, unless another already has.
pub spec fn runs_out(
  notice: Notice,
  at: Minute,
  policy: Policy,
  rules: Rules,
  orders: [Order],
) -> Bool {
  is_first_chance(at, notice, policy, rules, orders) and is_open(notice, at, policy, rules, orders)
}

// Whether the notice's own time has come by this minute, and it has been barred ever since.
spec fn is_put_off(
  notice: Notice,
  at: Minute,
  policy: Policy,
  rules: Rules,
  orders: [Order],
) -> Bool {
  notice.cancels <= at and every since: Minute {
    if notice.cancels <= since <= at and policy.term.from <= since {
      is_barred(since, policy, rules, orders)
    }
  }
}

// Whether an order protects the home in this minute from an open notice that's been put off.
pub spec fn is_held_up(
  notice: Notice,
  at: Minute,
  policy: Policy,
  rules: Rules,
  orders: [Order],
) -> Bool {
  is_open(notice, at, policy, rules, orders)
    and is_put_off(notice, at, policy, rules, orders)
    and is_protected(orders, policy.address, at)
}
