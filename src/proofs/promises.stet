// The steps behind the promises.
part of promises

// The due date of the last installment that's overdue.
spec fn last_overdue(installments: [Installment], at: Minute) -> Date? {
  claim if result is some(date) {
    date.day_number() < day_of(at) and any bill in installments { bill.due == date }
  }

  claim every bill in installments {
    if bill.due.day_number() < day_of(at) {
      result is some(date) and bill.due.day_number() <= date.day_number()
    }
  }

  last = try installments.last()
  earlier = last_overdue(installments[..installments.size - 1], at)
  is_later = earlier is not some(date) or date.day_number() < last.due.day_number()
  if is_later and last.due.day_number() < day_of(at) { last.due } else { earlier }
}

proof fn nothing_is_overdue(policy: Policy, at: Minute) {
  require every bill in policy.installments {
    billed_through(policy.installments, bill.due) <= cleared_through(bill.due, policy)
  }

  claim fallen_due(policy.installments, at) <= in_hand(policy.payments, at)

  if last_overdue(policy.installments, at) is some(date) {
    prove fallen_due(policy.installments, at) == billed_through(policy.installments, date)
    prove cleared_through(date, policy) <= in_hand(policy.payments, at)
  } else {
    prove fallen_due(policy.installments, at) == 0
  }
}

// A policy's cancellations, before and after one more payment.
spec data Trial {
  policy: Policy,
  rules: Rules,
  orders: List<Order>,
  now: Minute,
  payment: Payment,
  paid: Policy,
  before: List<Cancellation>,
  after: List<Cancellation>,
}

spec fn Trial.is_sound(self) -> Bool {
  @policy.has_happened_by(@now)
    and adds_payment(@policy, @payment, @paid, @now)
    and are_cancellations_of(@before, @policy, @rules, @orders)
    and are_cancellations_of(@after, @paid, @rules, @orders)
}

spec fn are_all_lifted(cancellations: [Cancellation]) -> Bool {
  every canceled in cancellations { canceled.reinstatement is not none }
}

// The payment comes off every notice, from the minute that it's received.
proof fn payment_counts_for_notice(trial: Trial, notice: Notice, at: Minute) {
  require adds_payment(trial.policy, trial.payment, trial.paid, trial.now)

  spec left = left_to_pay(notice, at, trial.policy, trial.rules)
    - if trial.payment.received <= at { trial.payment.amount } else { Usd(0) }

  claim if Minute.start_of(notice.mailed) <= at {
    left_to_pay(notice, at, trial.paid, trial.rules) == left
  }

  claim runs_out(notice, at, trial.paid, trial.rules, trial.orders)
    == (runs_out(notice, at, trial.policy, trial.rules, trial.orders) and left > 0)
}

proof fn payment_counts_for_reinstating(trial: Trial, at: Minute) {
  require adds_payment(trial.policy, trial.payment, trial.paid, trial.now)

  claim honored(trial.paid.payments, trial.rules.returned_checks, at)
    == honored(trial.policy.payments, trial.rules.returned_checks, at)
      + if trial.payment.received <= at { trial.payment.amount } else { Usd(0) }
  claim has_receipt(trial.paid.payments, at)
    == (has_receipt(trial.policy.payments, at) or at == trial.payment.received)
}

// No payment comes after the new one, so neither does a reinstatement.
proof fn lifted_by_the_last_payment(trial: Trial) {
  require trial.is_sound()

  claim every canceled in trial.before {
    if canceled.reinstatement is some(lifted) { lifted.paid <= trial.now }
  }

  claim every canceled in trial.after {
    if canceled.reinstatement is some(lifted) { lifted.paid <= trial.payment.received }
  }
}

// A cancellation after the payment falls within an earlier one. If that was lifted, so is this.
proof fn payment_does_no_harm(trial: Trial, canceled: Cancellation) {
  require trial.is_sound(), trial.after.has(canceled)

  claim any was in trial.before {
    was.stands_at(canceled.at)
      and if was.reinstatement is some(first) {
        canceled.reinstatement is some(lifted) and lifted.paid <= first.paid
      }
  }

  prove canceled.is_justified(trial.paid, trial.rules, trial.orders)

  payment_counts_for_notice(trial, canceled.notice, canceled.at)
  prove any was in trial.before { was.stands_at(canceled.at) }
  if trial.before.first_where(was => was.stands_at(canceled.at)) is some(was)
      and was.reinstatement is some(first) {
    prove was.is_justified(trial.policy, trial.rules, trial.orders)
    payment_counts_for_reinstating(trial, first.paid)
    prove can_reinstate(first.paid, canceled.at, trial.paid, trial.rules)
  }
}

proof fn demand_is_just_enough(trial: Trial, demand: Demand) {
  require trial.is_sound(), trial.payment.received <= demand.pay_by
  require is_canceled_for_good(trial.before, demand.pay_by)
  require is_largest_pending(demand.amount, trial.now, trial.policy, trial.rules, trial.orders)

  claim are_all_lifted(trial.after) == (trial.payment.amount >= demand.amount)

  lifted_by_the_last_payment(trial)
  prove every was in trial.before {
    if was.reinstatement is none { was.at == demand.pay_by }
  }

  if trial.payment.amount >= demand.amount {
    prove every canceled in trial.after { canceled.reinstatement is not none } by {
      payment_does_no_harm(trial, canceled)
      payment_counts_for_notice(trial, canceled.notice, canceled.at)
    }
  } else {
    prove every notice in trial.policy.notices {
      every at: Minute {
        if trial.now <= at
            and runs_out(notice, at, trial.policy, trial.rules, trial.orders)
            and left_to_pay(notice, at, trial.policy, trial.rules) == demand.amount {
          not are_all_lifted(trial.after)
        }
      }
    } by {
      prove demand.pay_by <= at
      payment_counts_for_notice(trial, notice, at)
      prove any canceled in trial.after { canceled.stands_at(at) }
    }
  }
}

proof fn insured_if_all_lifted(trial: Trial, after: Assessment) {
  require trial.is_sound(), after.timeline.term == trial.paid.term
  require trial.payment.received < trial.paid.term.until
  require every at: Minute {
    after.timeline.covers(at)
      == (trial.paid.term.contains(at)
        and not any canceled in trial.after { canceled.uncovers(at) })
  }

  claim is_insured_from(trial.payment.received, after) == are_all_lifted(trial.after)

  lifted_by_the_last_payment(trial)
  if trial.after.first_where(canceled => canceled.reinstatement is none) is some(canceled) {
    spec at = max(canceled.at, trial.payment.received)
    prove trial.paid.term.contains(at) and canceled.uncovers(at)
    prove not after.timeline.covers(at)
  }
}
