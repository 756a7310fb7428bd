// Decides whether a notice cancels the policy, and when. Start at `judge`.
//
// A function named `compute_x` is the running code for the spec function `x`. They're written
// separately, so that one slip can't change both.

// What the claims mean. These parts never run.
part notices/definitions, notices/right_ruling, proofs/notices

// The questions that `judge` asks about a notice.
part notices/deadline, notices/payment, notices/replacement, notices/withdrawal

import json { Json }
import time { Date }
import ./account { Account, Usd, credit_comes_with_a_receipt, credited, fallen_due, in_hand }
import ./calendar { Minute, day_of, is_weekend }
import ./moratorium { Order, Pause, find_pause, is_protected, join_pauses, names_home }
import ./policy { Notice, Policy, Rules }

pub data Warning { days_given: Int, days_needed: Int }
pub data Paid { at: Minute }
pub data Replaced { on: Date }
pub data Withdrawn { on: Date, order: Text }
pub data Unpaid { takes_effect: Minute, amount: Usd }

pub type Outcome =
  | too_little_warning(Warning)
  | nothing_overdue       // No installment was overdue on the day that it was mailed.
  | paid(Paid)            // All that was overdue, or else its printed amount, was paid in time.
  | replaced(Replaced)    // A later notice was mailed while this one was still open.
  | withdrawn(Withdrawn)  // An order withdrew it while it was still open.
  | term_ends_first
  | cancels(Unpaid)
  | already_canceled(Unpaid)  // It would cancel, but the replay found that another got there first.

pub fn Outcome.unpaid(self) -> Unpaid? {
  match self {
    :cancels(unpaid) | :already_canceled(unpaid) => unpaid
    :too_little_warning(_) | :nothing_overdue => none
    :paid(_) | :replaced(_) | :withdrawn(_) | :term_ends_first => none
  }
}

pub data Ruling { notice: Notice, pause: Pause? = none, outcome: Outcome }

fn Warning.of(notice: Notice, rules: Rules) -> Warning {
  Warning {
    days_given: time.days_between(notice.mailed, notice.cancels.date()),
    days_needed: rules.notice_days + rules.mailing_days,
  }
}

fn Warning.is_short(self) -> Bool { @days_given < @days_needed }

fn is_valid(notice: Notice, policy: Policy, rules: Rules) -> Bool {
  claim result == not is_void_notice(notice, policy, rules)

  not Warning.of(notice, rules).is_short() and compute_asked_for(notice, policy.account(rules)) > 0
}

// Judges each of a policy's notices. It's for the replay to say which find it already canceled.
pub fn judge_all(policy: Policy, rules: Rules, orders: [Order]) -> List<Ruling> {
  claim result.size == policy.notices.size and every i, ruling in result {
    ruling.notice == policy.notices[i]
      and ruling.is_right(policy, rules, orders)
      and ruling.outcome is not :already_canceled(_)
  }

  mailings = policy.notices.sorted_by(notice => notice.mailing_order())
  follower_positions = find_follower_positions(mailings, policy, rules)
  policy.notices.map(notice => {
    position = mailings.partition_point(other => other.mailing_order() < notice.mailing_order())
    follower = mailings.get(follower_positions[position])

    // These make the proof quicker and steadier.
    prove position < mailings.size and mailings[position].mailing_order() == notice.mailing_order()
    prove is_first_follower(follower, notice, policy, rules)

    judge(notice, follower, policy, rules, orders)
  })
}

// Decides what becomes of one notice. `follower` is the first that `follows` it, if any does.
fn judge(
  notice: Notice,
  follower: Notice?,
  policy: Policy,
  rules: Rules,
  orders: [Order],
) -> Ruling {
  proved require is_first_follower(follower, notice, policy, rules)

  claim result.notice == notice
  claim result.outcome is not :already_canceled(_)  // `is_right` allows it in place of `cancels`.
  claim result.is_right(policy, rules, orders) by {
    // These are far quicker to prove one at a time.
    prove result.has_right_pause(policy, rules, orders)
    prove result.has_right_replacement(policy, rules, orders)
    prove result.has_right_withdrawal(policy, rules, orders)
    prove result.has_right_demand(policy, rules, orders)
  }

  claim (result.outcome is :too_little_warning(_)) == not gave_enough_warning(notice, rules)
  claim (result.outcome is :nothing_overdue)
    == (gave_enough_warning(notice, rules) and asked_for(notice, policy) <= 0)

  // A notice only outlasts the term if orders, or the wait for Monday, bar what was left of it.
  claim if result.outcome is :term_ends_first {
    every at: Minute {
      if notice.cancels <= at and policy.term.contains(at) { is_barred(at, policy, rules, orders) }
    }
  }

  warning = Warning.of(notice, rules)
  if warning.is_short() {
    return Ruling { notice, outcome: :too_little_warning(warning) }
  }

  account = policy.account(rules)
  asked_amount = compute_asked_for(notice, account)
  if asked_amount <= 0 { return Ruling { notice, outcome: :nothing_overdue } }

  Wait { until: deadline, pause } = find_wait(notice, policy, rules, orders)
  paid = find_payment(notice, asked_amount, account, deadline)
  replaced = find_replacement(follower, deadline, paid)
  withdrawn = find_withdrawal(notice, deadline, paid, replaced, policy, orders)
  outcome: Outcome = if withdrawn is some(withdrawal) {
    :withdrawn(withdrawal)
  } else if replaced is some(on) {
    :replaced(Replaced { on })
  } else if paid is some(at) {
    :paid(Paid { at })
  } else if deadline == policy.term.until {
    :term_ends_first
  } else {
    amount = compute_left_to_pay(notice, asked_amount, account, deadline)
    :cancels(Unpaid { takes_effect: deadline, amount })
  }

  proof wait_settles_the_dates(Wait { until: deadline, pause }, notice, policy, rules, orders)
  proof first_receipt_pays(paid, deadline, notice, policy, rules)

  Ruling { notice, pause, outcome }
}

pub Outcome is Json { tag = :member("type") }
