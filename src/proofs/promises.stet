// The steps behind the promises.
part of promises

// The due date of the last installment that's overdue.
spec fn last_overdue(installments: [Installment], at: Minute) -> Date? {
  claim if result is some(date) {
    date.day_number() < day_of(at) and any bill in installments { bill.due == date }
  }

  claim every bill in installments {
    if bill.due.day_number() < day_of(at) {
      result is some(date) and bill.due.day_number() <= date.day_number()
    }
  }

  last = try installments.last()
  earlier = last_overdue(installments[..installments.size - 1], at)
  is_later = earlier is not some(date) or date.day_number() < last.due.day_number()
  if is_later and last.due.day_number() < day_of(at) { last.due } else { earlier }
}

proof fn nothing_is_overdue(policy: Policy, at: Minute) {
  require every bill in policy.installments {
    billed_through(policy.installments, bill.due) <= cleared_through(bill.due, policy)
  }

  claim fallen_due(policy.installments, at) <= in_hand(policy.payments, at)

  if last_overdue(policy.installments, at) is some(date) {
    prove fallen_due(policy.installments, at) == billed_through(policy.installments, date)
    prove cleared_through(date, policy) <= in_hand(policy.payments, at)
  } else {
    prove fallen_due(policy.installments, at) == 0
  }
}

// A household that catches up has paid whatever an earlier notice asked for.
proof fn catching_up_settles(notice: Notice, caught_up: Minute, policy: Policy, rules: Rules) {
  spec rule = rules.returned_checks

  claim if Minute.start_of(notice.mailed) <= caught_up
      and fallen_due(policy.installments, caught_up) <= honored(policy.payments, rule, caught_up) {
    asked_for(notice, policy)
      <= credited(policy.payments, rule, asked_counts_from(notice), caught_up)
  }
}

// A policy's assessments, before and after one more payment.
spec data Trial {
  policy: Policy,
  rules: Rules,
  orders: List<Order>,
  now: Minute,
  payment: Payment,
  paid: Policy,
  before: Assessment,
  after: Assessment,
}

spec fn Trial.is_sound(self) -> Bool {
  @policy.has_happened_by(@now)
    and adds_payment(@policy, @payment, @paid, @now)
    and are_cancellations_of(@before.cancellations, @policy, @rules, @orders)
    and are_cancellations_of(@after.cancellations, @paid, @rules, @orders)
    and shows_its_gaps(@before, @policy)
    and shows_its_gaps(@after, @paid)
    and @before.payment_needed.is_right(@now, @before.cancellations, @policy, @rules, @orders)
}

spec fn shows_its_gaps(found: Assessment, policy: Policy) -> Bool {
  found.timeline.term == policy.term and every at: Minute {
    found.timeline.covers(at)
      == (policy.term.contains(at)
        and not any canceled in found.cancellations { canceled.uncovers(at) })
  }
}

spec fn are_all_lifted(cancellations: [Cancellation]) -> Bool {
  every canceled in cancellations { canceled.reinstatement is not none }
}

// The payment comes off every notice that has been mailed, from the minute that it's received.
proof fn payment_comes_off(trial: Trial, notice: Notice, at: Minute) {
  require adds_payment(trial.policy, trial.payment, trial.paid, trial.now)
  require Minute.start_of(notice.mailed) <= min(at, trial.now)

  claim left_to_pay(notice, at, trial.paid, trial.rules)
    == left_to_pay(notice, at, trial.policy, trial.rules)
      - if trial.payment.received <= at { trial.payment.amount } else { Usd(0) }
}

// No check comes back after `now`, so the payment settles a notice just if it covers what's left.
proof fn payment_settles(trial: Trial, notice: Notice, at: Minute) {
  require trial.policy.has_happened_by(trial.now), trial.policy.notices.has(notice)
  require adds_payment(trial.policy, trial.payment, trial.paid, trial.now)
  require Minute.start_of(notice.mailed) <= at

  spec left = left_to_pay(notice, at, trial.policy, trial.rules)
  spec is_enough = trial.payment.received <= at and left <= trial.payment.amount
  spec was_paid = is_paid_by(notice, at, trial.policy, trial.rules)

  claim is_paid_by(notice, at, trial.paid, trial.rules) == (was_paid or is_enough)

  payment_comes_off(trial, notice, at)

  prove every then: Minute {
    if then <= at and left_to_pay(notice, then, trial.paid, trial.rules) <= 0 {
      was_paid or is_enough
    }
  }
}

// A payment at 00:00 on a notice's mailing day can make it void, so that it may replace nothing.
// But that payment catches the household up, which settles the earlier notices.
proof fn payment_revives_nothing(trial: Trial, notice: Notice, later: Notice) {
  require trial.policy.has_happened_by(trial.now)
  require trial.policy.notices.has(notice), trial.policy.notices.has(later)
  require adds_payment(trial.policy, trial.payment, trial.paid, trial.now)

  spec first = Minute.start_of(notice.mailed)
  spec mailed = Minute.start_of(later.mailed)

  claim replaces(later, notice, trial.paid, trial.rules, trial.orders)
    == (replaces(later, notice, trial.policy, trial.rules, trial.orders)
      and not is_paid_by(notice, mailed, trial.paid, trial.rules))

  if first <= mailed {
    payment_settles(trial, notice, mailed)
    if asked_for(later, trial.paid) <= 0 < asked_for(later, trial.policy) {
      prove honored(trial.paid.payments, trial.rules.returned_checks, mailed)
        == in_hand(trial.paid.payments, mailed)
      catching_up_settles(notice, mailed, trial.paid, trial.rules)
    }
  }
}

proof fn payment_counts_for_notice(trial: Trial, notice: Notice, at: Minute) {
  require trial.policy.has_happened_by(trial.now), trial.policy.notices.has(notice)
  require adds_payment(trial.policy, trial.payment, trial.paid, trial.now)

  spec is_enough = trial.payment.received <= at
    and left_to_pay(notice, at, trial.policy, trial.rules) <= trial.payment.amount

  claim runs_out(notice, at, trial.paid, trial.rules, trial.orders)
    == (runs_out(notice, at, trial.policy, trial.rules, trial.orders) and not is_enough)

  if Minute.start_of(notice.mailed) <= at { payment_settles(trial, notice, at) }
  prove every later in trial.policy.notices {
    if Minute.start_of(later.mailed) <= at and not is_paid_by(notice, at, trial.paid, trial.rules) {
      replaces(later, notice, trial.paid, trial.rules, trial.orders)
        == replaces(later, notice, trial.policy, trial.rules, trial.orders)
    }
  } by {
    payment_revives_nothing(trial, notice, later)
  }
}

proof fn payment_counts_for_reinstating(trial: Trial, at: Minute) {
  require adds_payment(trial.policy, trial.payment, trial.paid, trial.now)

  claim honored(trial.paid.payments, trial.rules.returned_checks, at)
    == honored(trial.policy.payments, trial.rules.returned_checks, at)
      + if trial.payment.received <= at { trial.payment.amount } else { Usd(0) }
  claim has_receipt(trial.paid.payments, at)
    == (has_receipt(trial.policy.payments, at) or at == trial.payment.received)
}

// No payment comes after the new one, so neither does a reinstatement.
proof fn lifted_by_the_last_payment(trial: Trial) {
  require trial.is_sound()

  claim every canceled in trial.before.cancellations {
    if canceled.reinstatement is some(lifted) { lifted.paid <= trial.now }
  }

  claim every canceled in trial.after.cancellations {
    if canceled.reinstatement is some(lifted) { lifted.paid <= trial.payment.received }
  }
}

// A later cancellation leaves no less time to pay.
proof fn later_cancellation_has_time(trial: Trial, earlier: Minute, later: Minute, paid: Minute) {
  require earlier <= later

  claim minutes_run(Int(later), Int(paid), trial.paid.address, trial.orders)
    <= minutes_run(Int(earlier), Int(paid), trial.paid.address, trial.orders)
}

// A cancellation after the payment falls within an earlier one. If that was lifted, so is this.
proof fn payment_does_no_harm(trial: Trial, canceled: Cancellation) {
  require trial.is_sound(), trial.after.cancellations.has(canceled)

  claim any was in trial.before.cancellations {
    was.stands_at(canceled.at)
      and if was.reinstatement is some(first) {
        canceled.reinstatement is some(lifted) and lifted.paid <= first.paid
      }
  }

  prove canceled.is_justified(trial.paid, trial.rules, trial.orders)

  payment_counts_for_notice(trial, canceled.notice, canceled.at)
  if trial.before.cancellations.first_where(was => was.stands_at(canceled.at)) is some(was)
      and was.reinstatement is some(first) {
    // The payment that lifted the earlier cancellation is in time for this one too.
    later_cancellation_has_time(trial, was.at, canceled.at, first.paid)
    prove can_reinstate(first.paid, canceled.at, trial.paid, trial.rules, trial.orders)
  }
}

proof fn demand_is_just_enough(trial: Trial, demand: Demand) {
  require trial.is_sound(), trial.payment.received <= demand.pay_by
  require is_canceled_for_good(trial.before.cancellations, demand.pay_by)
  require is_largest_pending(demand.amount, trial.now, trial.policy, trial.rules, trial.orders)

  claim are_all_lifted(trial.after.cancellations) == (trial.payment.amount >= demand.amount)

  lifted_by_the_last_payment(trial)

  if trial.payment.amount >= demand.amount {
    prove every canceled in trial.after.cancellations { canceled.reinstatement is not none } by {
      payment_does_no_harm(trial, canceled)
      payment_counts_for_notice(trial, canceled.notice, canceled.at)
    }
  } else {
    prove every notice in trial.policy.notices {
      every at: Minute {
        if trial.now <= at
            and runs_out(notice, at, trial.policy, trial.rules, trial.orders)
            and left_to_pay(notice, at, trial.policy, trial.rules) == demand.amount {
          not are_all_lifted(trial.after.cancellations)
        }
      }
    } by {
      payment_counts_for_notice(trial, notice, at)
    }
  }
}

proof fn insured_if_all_lifted(trial: Trial) {
  require trial.is_sound(), trial.payment.received < trial.paid.term.until

  claim is_insured_from(trial.payment.received, trial.after)
    == are_all_lifted(trial.after.cancellations)

  if trial.after.cancellations.first_where(canceled => canceled.reinstatement is none)
      is some(canceled) {
    spec at = max(canceled.at, trial.payment.received)
    prove trial.paid.term.contains(at) and canceled.uncovers(at)
  }
}

// A cancellation that already stood still does, up to the new payment.
proof fn cancellation_stands(trial: Trial, was: Cancellation) {
  require trial.is_sound(), trial.before.cancellations.has(was)
  require was.reinstatement is none, was.at < trial.now

  claim any canceled in trial.after.cancellations {
    canceled.at <= was.at
      and if canceled.reinstatement is some(lifted) {
        lifted.paid == trial.payment.received
          and can_reinstate(lifted.paid, was.at, trial.paid, trial.rules, trial.orders)
      }
  }

  prove was.is_justified(trial.policy, trial.rules, trial.orders)

  payment_counts_for_notice(trial, was.notice, was.at)
  if trial.after.cancellations.first_where(canceled => canceled.stands_at(was.at)) is some(canceled)
      and canceled.reinstatement is some(lifted) {
    payment_counts_for_reinstating(trial, lifted.paid)
    later_cancellation_has_time(trial, canceled.at, was.at, lifted.paid)
  }
}

// While an offer holds, a payment catches the household up exactly if it's at least the amount.
proof fn offer_catches_up(trial: Trial, offer: Offer, was: Cancellation) {
  require trial.is_sound(), trial.has_offer(offer, was)

  claim can_reinstate(trial.payment.received, was.at, trial.paid, trial.rules, trial.orders)
    == (trial.payment.amount >= offer.amount)

  spec at = trial.payment.received
  payment_counts_for_reinstating(trial, at)
  prove honored(trial.policy.payments, trial.rules.returned_checks, at)
    == in_hand(trial.policy.payments, trial.now)
}

// Whether the payment is in time for an offer to lift this cancellation.
spec fn Trial.has_offer(self, offer: Offer, was: Cancellation) -> Bool {
  @before.cancellations.has(was)
    and was.reinstatement is none
    and offer.has_right_dates(was.at, @now, @policy, @rules, @orders)
    and offer.amount == fallen_due(@policy.installments, @now) - in_hand(@policy.payments, @now)
    and @payment.received <= offer.pay_by
}

// Once an offer is met, every cancellation is lifted: either as it was before, or by that payment.
proof fn offer_lifts(trial: Trial, offer: Offer, was: Cancellation, canceled: Cancellation) {
  require trial.is_sound(), trial.has_offer(offer, was), trial.payment.amount >= offer.amount
  require trial.after.cancellations.has(canceled)

  claim canceled.reinstatement is some(lifted) and (lifted.paid <= was.at or was.at <= canceled.at)

  spec received = trial.payment.received
  offer_catches_up(trial, offer, was)
  payment_does_no_harm(trial, canceled)
  prove canceled.is_justified(trial.paid, trial.rules, trial.orders)

  catching_up_settles(canceled.notice, received, trial.paid, trial.rules)

  // No notice runs out once the household has caught up.
  prove canceled.at < received
  if was.at <= canceled.at {
    later_cancellation_has_time(trial, was.at, canceled.at, received)
  }
}

proof fn offer_is_just_enough(trial: Trial, offer: Offer, was: Cancellation) {
  require trial.is_sound(), trial.has_offer(offer, was)

  claim are_all_lifted(trial.after.cancellations) == (trial.payment.amount >= offer.amount)
  claim if trial.payment.amount >= offer.amount {
    every at: Minute {
      if was.at <= at < trial.payment.received {
        trial.after.timeline.covers(at) == not offer.leaves_gap
      }
    }
  }

  offer_catches_up(trial, offer, was)
  cancellation_stands(trial, was)
  if trial.payment.amount >= offer.amount {
    prove every canceled in trial.after.cancellations {
      canceled.reinstatement is some(lifted) and (lifted.paid <= was.at or was.at <= canceled.at)
    } by {
      offer_lifts(trial, offer, was, canceled)
    }
  }
}

proof fn try_quote(trial: Trial) {
  require trial.is_sound()

  spec quote = trial.before.payment_needed
  spec received = trial.payment.received
  spec is_insured = is_insured_from(received, trial.after)

  claim if quote is :stop_cancellation(demand) and received <= demand.pay_by {
    is_insured == (trial.payment.amount >= demand.amount)
  } by {
    if quote is :stop_cancellation(demand) and received <= demand.pay_by {
      demand_is_just_enough(trial, demand)
      insured_if_all_lifted(trial)
    }
  }

  claim if quote is :reinstate(offer) and received <= offer.pay_by {
    is_insured == (trial.payment.amount >= offer.amount)
      and if is_insured {
        closes_gap(not offer.leaves_gap, trial.before, trial.after, received)
      }
  } by {
    if quote is :reinstate(offer) and received <= offer.pay_by {
      if trial.before.cancellations.first_where(was => trial.has_offer(offer, was)) is some(was) {
        offer_is_just_enough(trial, offer, was)
      }
    }
  }

  claim if quote is :too_late_to_reinstate and received < trial.policy.term.until {
    not is_insured
  } by {
    if quote is :too_late_to_reinstate and received < trial.policy.term.until {
      if trial.before.cancellations.first_where(was => was.reinstatement is none) is some(was) {
        cancellation_stands(trial, was)
      }
    }
  }

  claim if quote is :paid_in_full | :next_installment(_) | :overdue(_) {
    is_insured and is_insured_from(trial.now, trial.before)
  } by {
    if are_all_lifted(trial.before.cancellations) {
      prove every canceled in trial.after.cancellations { canceled.reinstatement is not none } by {
        payment_does_no_harm(trial, canceled)
      }
    }
  }
}
