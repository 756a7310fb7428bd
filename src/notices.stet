// Decides whether a notice cancels the policy, and when.
import json { Json }
import time
import ./account { Usd, credit_comes_with_a_receipt, credited, fallen_due, in_hand }
import ./calendar { Minute }
import ./moratorium { Order, Pause, find_pause, is_protected }
import ./policy { Notice, Policy, Rules }

pub data Warning { days_given: Int, days_needed: Int }
pub data Paid { at: Minute }
pub data Unpaid { takes_effect: Minute, amount: Usd }

pub type Outcome =
  | too_little_warning(Warning)
  | nothing_overdue  // No installment was overdue on the day that it was mailed.
  | paid(Paid)       // What it asked for was paid in time.
  | term_ends_first
  | cancels(Unpaid)
  | already_canceled(Unpaid)  // It would cancel, but the replay found that another got there first.

pub fn Outcome.unpaid(self) -> Unpaid? {
  match self {
    :cancels(unpaid) | :already_canceled(unpaid) => unpaid
    :too_little_warning(_) | :nothing_overdue | :paid(_) | :term_ends_first => none
  }
}

pub data Ruling { notice: Notice, pause: Pause? = none, outcome: Outcome }

pub spec fn gave_enough_warning(notice: Notice, rules: Rules) -> Bool {
  (notice.mailed.day_number() + rules.mailing_days + rules.notice_days) * 24 * 60
    <= Int(notice.cancels)
}

// Whether `at` is the first minute, from the notice's own time on, that's in the term and that no
// order protects.
pub spec fn is_first_chance(at: Minute, notice: Notice, policy: Policy, orders: [Order]) -> Bool {
  notice.cancels <= at
    and policy.term.from <= at < policy.term.until
    and not is_protected(orders, policy.address, at)
    and every earlier: Minute {
      if notice.cancels <= earlier < at and policy.term.from <= earlier {
        is_protected(orders, policy.address, earlier)
      }
    }
}

// What was overdue at the start of the day that the notice was mailed.
pub spec fn asked_for(notice: Notice, policy: Policy) -> Usd {
  mailed = Minute.start_of(notice.mailed)
  fallen_due(policy.installments, mailed) - in_hand(policy.payments, mailed)
}

pub spec fn left_to_pay(notice: Notice, at: Minute, policy: Policy, rules: Rules) -> Usd {
  asked_for(notice, policy)
    - credited(policy.payments, rules.returned_checks, Minute.start_of(notice.mailed), at)
}

// Once a notice is paid it stays paid, whatever comes back.
pub spec fn is_paid_by(notice: Notice, at: Minute, policy: Policy, rules: Rules) -> Bool {
  any paid: Minute { paid <= at and left_to_pay(notice, paid, policy, rules) <= 0 }
}

// Whether this is the minute at which the notice cancels the policy, unless another already has.
pub spec fn runs_out(
  notice: Notice,
  at: Minute,
  policy: Policy,
  rules: Rules,
  orders: [Order],
) -> Bool {
  gave_enough_warning(notice, rules)
    and is_first_chance(at, notice, policy, orders)
    and not is_paid_by(notice, at, policy, rules)
}

pub spec fn is_void_notice(notice: Notice, policy: Policy, rules: Rules) -> Bool {
  not gave_enough_warning(notice, rules) or asked_for(notice, policy) <= 0
}

// Whether the notice would have run out by this minute, if orders hadn't protected the home since.
pub spec fn is_held_up(
  notice: Notice,
  at: Minute,
  policy: Policy,
  rules: Rules,
  orders: [Order],
) -> Bool {
  gave_enough_warning(notice, rules)
    and notice.cancels <= at
    and not is_paid_by(notice, at, policy, rules)
    and every since: Minute {
      if notice.cancels <= since <= at and policy.term.from <= since {
        is_protected(orders, policy.address, since)
      }
    }
}

// Whether a ruling says just when its notice is void, is held up, is paid and runs out.
pub spec fn Ruling.is_right(self, policy: Policy, rules: Rules, orders: [Order]) -> Bool {
  (@outcome is :too_little_warning(_) | :nothing_overdue) == is_void_notice(@notice, policy, rules)
    and @has_right_pause(policy, rules, orders)
    and @has_right_payment(policy, rules)
    and @has_right_demand(policy, rules, orders)
}

spec fn Ruling.has_right_payment(self, policy: Policy, rules: Rules) -> Bool {
  :paid(paid) = @outcome else return true
  left_to_pay(@notice, paid.at, policy, rules) <= 0 and every at: Minute {
    if at < paid.at { left_to_pay(@notice, at, policy, rules) > 0 }
  }
}

spec fn Ruling.has_right_pause(self, policy: Policy, rules: Rules, orders: [Order]) -> Bool {
  every at: Minute {
    if policy.term.contains(at) {
      is_held_up(@notice, at, policy, rules, orders)
        == (@pause is some(pause)
          and @notice.cancels <= at <= pause.through
          and (@outcome is not :paid(paid) or at < paid.at))
    }
  }
}

spec fn Ruling.has_right_demand(self, policy: Policy, rules: Rules, orders: [Order]) -> Bool {
  (:cancels(unpaid) | :already_canceled(unpaid)) = @outcome
    else return every at: Minute { not runs_out(@notice, at, policy, rules, orders) }

  unpaid.amount == left_to_pay(@notice, unpaid.takes_effect, policy, rules)
    and runs_out(@notice, unpaid.takes_effect, policy, rules, orders)
    and every at: Minute {
      if runs_out(@notice, at, policy, rules, orders) { at == unpaid.takes_effect }
    }
}

// Judges a notice as if it were the only one.
pub fn judge(notice: Notice, policy: Policy, rules: Rules, orders: [Order]) -> Ruling {
  claim result.notice == notice
  claim result.is_right(policy, rules, orders)
  claim (result.outcome is :too_little_warning(_)) == not gave_enough_warning(notice, rules)
  claim (result.outcome is :nothing_overdue)
    == (gave_enough_warning(notice, rules) and asked_for(notice, policy) <= 0)

  // A notice cancels exactly if it's valid and runs out unpaid.
  claim if result.outcome is :cancels(unpaid) {
    runs_out(notice, unpaid.takes_effect, policy, rules, orders)
      and unpaid.amount == left_to_pay(notice, unpaid.takes_effect, policy, rules)
  }

  claim every at: Minute {
    if runs_out(notice, at, policy, rules, orders) {
      result.outcome is :cancels(unpaid) and unpaid.takes_effect == at
    }
  }

  // A notice only outlasts the term if orders protect whatever was left of it.
  claim if result.outcome is :term_ends_first {
    every at: Minute {
      if notice.cancels <= at and policy.term.contains(at) {
        is_protected(orders, policy.address, at)
      }
    }
  }

  warning = Warning {
    days_given: time.days_between(notice.mailed, notice.cancels.date()),
    days_needed: rules.notice_days + rules.mailing_days,
  }

  if warning.days_given < warning.days_needed {
    return Ruling { notice, outcome: :too_little_warning(warning) }
  }

  account = policy.account(rules)
  mailed = Minute.start_of(notice.mailed)
  demanded = account.overdue(mailed)
  prove if demanded <= 0 {
    every at: Minute { left_to_pay(notice, at, policy, rules) <= 0 }
  } by {
    prove every at: Minute { left_to_pay(notice, at, policy, rules) <= demanded } by {
      credit_comes_with_a_receipt(policy.payments, rules.returned_checks, mailed, at)
    }
  }

  if demanded <= 0 { return Ruling { notice, outcome: :nothing_overdue } }

  due = max(notice.cancels, policy.term.from)
  pause = find_pause(orders, policy.address, due)
  deadline =
    Minute(min(if pause is some(held) { held.through + 1 } else { due }, policy.term.until))
  paid =
    account.first_receipt(at => at <= deadline and account.paid_between(mailed, at) >= demanded)
  prove if paid is some(at) {
    at <= deadline and left_to_pay(notice, at, policy, rules) <= 0
  }

  prove every at: Minute {
    if at <= deadline and left_to_pay(notice, at, policy, rules) <= 0 {
      paid is some(first) and first <= at
    }
  } by {
    credit_comes_with_a_receipt(policy.payments, rules.returned_checks, mailed, at)
  }

  prove every at: Minute {
    if at <= deadline {
      is_paid_by(notice, at, policy, rules) == (paid is some(first) and first <= at)
    }
  }

  prove every at: Minute {
    if is_first_chance(at, notice, policy, orders) { at == deadline }
  }

  outcome: Outcome = if paid is some(at) {
    :paid(Paid { at })
  } else if deadline == policy.term.until {
    :term_ends_first
  } else {
    :cancels(Unpaid {
      takes_effect: deadline,
      amount: demanded - account.paid_between(mailed, deadline),
    })
  }

  Ruling { notice, pause, outcome }
}

pub Outcome is Json { tag = :member("type") }
