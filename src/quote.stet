// Works out the payment that a household needs to make to stay insured.
import json { Json }
import ./account { Account, Installment, Usd, fallen_due, in_hand, is_first_unpaid }
import ./calendar { Minute, day_of }
import ./history { Cancellation, History, are_apart, are_cancellations_of, are_rulings_of }
import ./moratorium { Order }
import ./notices { left_to_pay, runs_out }
import ./policy { Policy, Rules }
import ./reinstatement { Deadlines, deadlines, is_deadline, is_in_time }

pub data Arrears { amount: Usd }
pub data Demand { amount: Usd, pay_by: Minute }

// After `pay_by` the policy costs more to reinstate or is left with a gap, until `last_chance`.
pub data Offer { amount: Usd, pay_by: Minute, leaves_gap: Bool, last_chance: Minute }

pub type Quote =
  | paid_in_full
  | next_installment(Installment)
  | overdue(Arrears)  // The household is behind, but no notice so far will cancel its policy.
  | stop_cancellation(Demand)
  | reinstate(Offer)
  | too_late_to_reinstate
  | term_over

// What each kind of quote says about the policy. promises.stet proves that paying one works.
pub spec fn Quote.is_right(
  self,
  now: Minute,
  cancellations: [Cancellation],
  policy: Policy,
  rules: Rules,
  orders: [Order],
) -> Bool {
  if now >= policy.term.until { return self is :term_over }

  paid = in_hand(policy.payments, now)
  overdue = fallen_due(policy.installments, now) - paid
  is_safe = every canceled in cancellations { canceled.reinstatement is not none }
  match self {
    :paid_in_full => is_safe and is_first_unpaid(none, policy.installments, paid)
    :next_installment(bill) =>
      is_safe and overdue <= 0 and is_first_unpaid(bill, policy.installments, paid)
    :overdue(arrears) => is_safe and arrears.amount == overdue and overdue > 0
    :stop_cancellation(demand) => now <= demand.pay_by
      and is_canceled_for_good(cancellations, demand.pay_by)
      and is_largest_pending(demand.amount, now, policy, rules, orders)
    :reinstate(offer) => offer.amount == overdue and any canceled in cancellations {
      canceled.reinstatement is none
        and offer.has_right_dates(canceled.at, now, policy, rules, orders)
    }
    :too_late_to_reinstate => any canceled in cancellations {
      canceled.reinstatement is none
        and not is_in_time(now, canceled.at, rules.reinstatement_days, policy, orders)
    }
    :term_over => false
  }
}

pub spec fn is_canceled_for_good(cancellations: [Cancellation], at: Minute) -> Bool {
  any canceled in cancellations { canceled.at == at and canceled.reinstatement is none }
}

pub spec fn is_largest_pending(
  amount: Usd,
  now: Minute,
  policy: Policy,
  rules: Rules,
  orders: [Order],
) -> Bool {
  is_enough = every notice in policy.notices {
    every at: Minute {
      if now <= at and runs_out(notice, at, policy, rules, orders) {
        left_to_pay(notice, at, policy, rules) <= amount
      }
    }
  }

  is_enough and any notice in policy.notices {
    any at: Minute {
      now <= at
        and runs_out(notice, at, policy, rules, orders)
        and left_to_pay(notice, at, policy, rules) == amount
    }
  }
}

pub spec fn Offer.has_right_dates(
  self,
  canceled: Minute,
  now: Minute,
  policy: Policy,
  rules: Rules,
  orders: [Order],
) -> Bool {
  days = if @leaves_gap { rules.reinstatement_days } else { rules.no_gap_days }
  canceled < now
    and is_deadline(@last_chance, canceled, rules.reinstatement_days, policy, orders)
    and @leaves_gap == not is_in_time(now, canceled, rules.no_gap_days, policy, orders)
    and any limit: Minute {
      is_deadline(limit, canceled, days, policy, orders)
        and holds_until(@pay_by, now, Int(limit), policy.installments)
    }
}

// An offer holds until its time runs out or another installment is about to become overdue.
spec fn holds_until(pay_by: Minute, now: Minute, limit: Int, installments: [Installment]) -> Bool {
  ends_a_due_date =
    installments.any(bill => Int(pay_by) + 1 == (bill.due.day_number() + 1) * 24 * 60)
  Int(now) <= Int(pay_by) <= limit
    and (Int(pay_by) == limit or ends_a_due_date)
    and every bill in installments { not (day_of(now) <= bill.due.day_number() < day_of(pay_by)) }
}

// `history` is the policy's own, and nothing in the policy has happened after `now`.
pub fn payment_needed(
  policy: Policy,
  rules: Rules,
  orders: [Order],
  history: History,
  now: Minute,
) -> Quote {
  proved require every canceled in history.cancellations {
    any ruling in history.rulings {
      ruling.outcome.unpaid() is some(unpaid) and unpaid.takes_effect == canceled.at
    }
  }

  claim if are_rulings_of(history.rulings, policy, rules, orders)
      and are_cancellations_of(history.cancellations, policy, rules, orders) {
    result.is_right(now, history.cancellations, policy, rules, orders)
  }

  if now >= policy.term.until { return :term_over }

  // Only the last cancellation can be for good.
  prove if are_apart(history.cancellations) {
    every canceled in history.cancellations {
      canceled.reinstatement is not none or history.cancellations.last() == canceled
    }
  }

  account = policy.account(rules)
  if history.cancellations.last() is some(latest) and latest.reinstatement is none {
    if latest.at < now {
      return reinstating(account, deadlines(latest.at, policy, rules, orders), now)
    }

    return :stop_cancellation(Demand { amount: largest_pending(history, now), pay_by: latest.at })
  }

  next = account.first_unpaid(now) else return :paid_in_full
  if next.is_late_at(now) {
    :overdue(Arrears { amount: account.overdue(now) })
  } else {
    :next_installment(next)
  }
}

// A payment counts toward every notice that's pending, so the largest amount settles them all.
fn largest_pending(history: History, now: Minute) -> Usd {
  proved require any ruling in history.rulings {
    ruling.outcome.unpaid() is some(unpaid) and unpaid.takes_effect >= now
  }

  claim never panics
  claim any ruling in history.rulings {
    ruling.outcome.unpaid() is some(unpaid)
      and unpaid.takes_effect >= now
      and unpaid.amount == result
  }

  claim every ruling in history.rulings {
    if ruling.outcome.unpaid() is some(unpaid) and unpaid.takes_effect >= now {
      unpaid.amount <= result
    }
  }

  unpaid = history.rulings.filter_map(ruling => ruling.outcome.unpaid())
  unpaid.filter(notice => notice.takes_effect >= now).map(notice => notice.amount).max()
    else panic("a pending cancellation comes from an unpaid notice")
}

fn reinstating(account: Account, by: Deadlines, now: Minute) -> Quote {
  claim if now > by.last_chance {
    result is :too_late_to_reinstate
  } else {
    result is :reinstate(offer)
      and offer.amount == fallen_due(account.installments, now) - in_hand(account.payments, now)
      and offer.last_chance == by.last_chance
      and offer.leaves_gap == (now > by.no_gap)
      and holds_until(
        offer.pay_by,
        now,
        Int(if offer.leaves_gap { by.last_chance } else { by.no_gap }),
        account.installments,
      )
  }

  if now > by.last_chance { return :too_late_to_reinstate }

  leaves_gap = now > by.no_gap
  var pay_by = if leaves_gap { by.last_chance } else { by.no_gap }
  for bill in account.installments {
    if not bill.is_late_at(now) { pay_by = min(pay_by, Minute.end_of(bill.due)) }
  }

  :reinstate(Offer {
    amount: account.overdue(now),
    pay_by,
    leaves_gap,
    last_chance: by.last_chance,
  })
}

pub Quote is Json { tag = :member("type") }
