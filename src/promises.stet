// What a household can count on, in its own terms. Each promise is proved of `assess`, for all of
// an insurer's rules and any orders. In each, `graced` is the policy with its due dates as grace
// has moved them.
part proofs/promises, proofs/other_homes

import time { Date }
import ./account {
  Installment, Payment, Usd, billed_through, credited, fallen_due, has_receipt, honored, in_hand,
}
import ./calendar { Minute, day_of }
import ./coverage { Assessment, assess }
import ./grace { after_grace, grace_gives_one_schedule, later_bills_fall_due_no_sooner }
import ./history { Cancellation, are_cancellations_of }
import ./moratorium { Address, Order, is_protected, names_home }
import ./notices {
  asked_counts_from, asked_for, is_first_chance, is_later, is_paid_by, is_void_notice, left_to_pay,
  printed_counts_from, replaces, runs_out,
}
import ./policy { Notice, Policy, Rules }
import ./quote { Demand, Offer, is_canceled_for_good, is_largest_pending }
import ./reinstatement { can_reinstate, minutes_run, is_due_reinstatement, is_stopped }

// A check that came back is no part of a promise.
spec fn cleared_through(date: Date, policy: Policy) -> Usd {
  policy.payments.sum(payment => {
    counts = payment.returned is none and day_of(payment.received) <= date.day_number()
    if counts { payment.amount } else { Usd(0) }
  })
}

spec fn cleared_between(from: Minute, through: Minute, policy: Policy) -> Usd {
  policy.payments.sum(payment => {
    counts = payment.returned is none and from <= payment.received <= through
    if counts { payment.amount } else { Usd(0) }
  })
}

spec fn is_never_canceled(found: Assessment, policy: Policy) -> Bool {
  found.cancellations.is_empty()
    and every at: Minute { found.timeline.covers(at) == policy.term.contains(at) }
}

// If I pay each installment on time, I don't lose coverage, whatever notices I'm sent.
pub proof fn paying_on_time_keeps_coverage(
  policy: Policy,
  rules: Rules,
  orders: [Order],
  as_of: Minute,
) {
  require every bill in policy.installments {
    billed_through(policy.installments, bill.due) <= cleared_through(bill.due, policy)
  }

  claim if assess(policy, rules, orders, as_of) returns found { is_never_canceled(found, policy) }

  spec graced = after_grace(policy, orders)

  prove every notice in policy.notices { asked_for(notice, graced) <= 0 } by {
    mailed = Minute.start_of(notice.mailed)
    nothing_is_overdue(policy, mailed)
    later_bills_fall_due_no_sooner(policy.installments, graced.installments, mailed)
  }
}

// If I pay each installment by its due date, as grace has moved it, I don't lose coverage either.
pub proof fn paying_within_grace_keeps_coverage(
  policy: Policy,
  rules: Rules,
  orders: [Order],
  as_of: Minute,
) {
  spec graced = after_grace(policy, orders)

  require every bill in graced.installments {
    billed_through(graced.installments, bill.due) <= cleared_through(bill.due, graced)
  }

  claim if assess(policy, rules, orders, as_of) returns found { is_never_canceled(found, policy) }

  prove every notice in policy.notices { asked_for(notice, graced) <= 0 } by {
    nothing_is_overdue(graced, Minute.start_of(notice.mailed))
  }
}

// Once an order that withdraws notices has begun for my home, no notice that's mailed by its last
// day cancels my policy.
pub proof fn a_withdrawing_order_stops_notices(
  policy: Policy,
  rules: Rules,
  orders: [Order],
  as_of: Minute,
  order: Order,
) {
  require orders.has(order), order.withdraws_notices, names_home(order, policy.address)

  claim if assess(policy, rules, orders, as_of) returns found {
    every canceled in found.cancellations {
      if canceled.notice.mailed.day_number() <= order.through.day_number() {
        day_of(canceled.at) < order.from.day_number()
      }
    }
  }

  // A valid notice can't run out before it's mailed, so the order gets to it first.
  spec graced = after_grace(policy, orders)
  prove every notice in policy.notices {
    every at: Minute {
      if runs_out(notice, at, graced, rules, orders)
          and notice.mailed.day_number() <= order.through.day_number() {
        day_of(at) < order.from.day_number()
      }
    }
  }
}

// If my insurer waits for Monday, my policy is never canceled on a Saturday or a Sunday, or before
// noon on a Monday. This goes by the standard library's days of the week, from 1 for Monday.
pub proof fn waiting_for_monday_spares_the_weekend(
  policy: Policy,
  rules: Rules,
  orders: [Order],
  as_of: Minute,
) {
  require rules.waits_for_monday

  claim if assess(policy, rules, orders, as_of) returns found {
    every canceled in found.cancellations {
      date = canceled.at.date()
      date.weekday() <= 5
        and (date.weekday() != 1 or Int(canceled.at) - Int(Minute.start_of(date)) >= 12 * 60)
    }
  }
}

// Whether or not my insurer waits for Monday, my policy is never canceled while an order protects
// my home.
pub proof fn a_protected_home_is_never_canceled(
  policy: Policy,
  rules: Rules,
  orders: [Order],
  as_of: Minute,
) {
  claim if assess(policy, rules, orders, as_of) returns found {
    every canceled in found.cancellations { not is_protected(orders, policy.address, canceled.at) }
  }
}

// Whether the two lists have the same orders for this home, whatever else is in them.
spec fn agree_on(address: Address, orders: [Order], others: [Order]) -> Bool {
  orders.all(order => others.has(order) or not names_home(order, address))
    and others.all(order => orders.has(order) or not names_home(order, address))
}

// An order that doesn't name my home never changes when I'm covered, or whether a loss is.
pub proof fn orders_for_other_homes_change_no_coverage(
  policy: Policy,
  rules: Rules,
  orders: [Order],
  others: [Order],
  as_of: Minute,
) {
  require agree_on(policy.address, orders, others)

  claim if assess(policy, rules, orders, as_of) returns found
      and assess(policy, rules, others, as_of) returns other {
    every at: Minute { found.timeline.covers(at) == other.timeline.covers(at) }
  }

  if assess(policy, rules, orders, as_of) returns found
      and assess(policy, rules, others, as_of) returns other {
    graced = after_grace(policy, orders)
    grace_gives_one_schedule(policy, graced, orders, policy, after_grace(policy, others), others)
    prove every canceled in found.cancellations { has_match(other.cancellations, canceled) } by {
      same_orders_cancel_alike(
        graced, rules, orders, found.cancellations, others, other.cancellations, canceled,
      )
    }

    prove every canceled in other.cancellations { has_match(found.cancellations, canceled) } by {
      same_orders_cancel_alike(
        graced, rules, others, other.cancellations, orders, found.cancellations, canceled,
      )
    }
  }
}

// A notice never cancels my policy if I've paid what it asked for by then.
pub proof fn paying_a_notice_stops_it(
  policy: Policy,
  rules: Rules,
  orders: [Order],
  as_of: Minute,
) {
  spec graced = after_grace(policy, orders)

  claim if assess(policy, rules, orders, as_of) returns found {
    every canceled in found.cancellations {
      cleared_between(asked_counts_from(canceled.notice), canceled.at, policy)
        < asked_for(canceled.notice, graced)
    }
  }

  // A payment that cleared is credited under either rule for returned checks.
  prove every notice in policy.notices {
    every at: Minute {
      cleared_between(asked_counts_from(notice), at, policy)
        <= credited(graced.payments, rules.returned_checks, asked_counts_from(notice), at)
    }
  }

  prove every notice in policy.notices {
    every at: Minute {
      if runs_out(notice, at, graced, rules, orders) {
        cleared_between(asked_counts_from(notice), at, policy) < asked_for(notice, graced)
      }
    }
  }
}

// If I pay a notice's printed amount in time, with checks that don't come back, it never cancels my
// policy.
pub proof fn paying_the_printed_amount_stops_a_notice(
  policy: Policy,
  rules: Rules,
  orders: [Order],
  as_of: Minute,
) {
  claim if assess(policy, rules, orders, as_of) returns found {
    every canceled in found.cancellations {
      if canceled.notice.amount is some(printed) {
        cleared_between(printed_counts_from(canceled.notice), canceled.at, policy) < printed
      }
    }
  }

  spec graced = after_grace(policy, orders)

  prove every notice in policy.notices {
    every at: Minute {
      if runs_out(notice, at, graced, rules, orders) and notice.amount is some(printed) {
        cleared_between(printed_counts_from(notice), at, policy) < printed
      }
    }
  }
}

spec fn is_latest_valid(latest: Notice, policy: Policy, rules: Rules) -> Bool {
  policy.notices.has(latest)
    and not is_void_notice(latest, policy, rules)
    and every notice in policy.notices {
      is_void_notice(notice, policy, rules) or not is_later(notice, latest)
    }
}

// If I pay what my latest valid notice asks or prints before it takes effect, with checks that
// don't come back, nothing cancels my policy after that notice's mailing day.
pub proof fn paying_the_latest_notice_is_enough(
  policy: Policy,
  rules: Rules,
  orders: [Order],
  as_of: Minute,
  latest: Notice,
) {
  spec graced = after_grace(policy, orders)

  require is_latest_valid(latest, graced, rules)
  require every at: Minute {
    if is_first_chance(at, latest, policy, rules, orders) {
      asked_for(latest, graced) <= cleared_between(asked_counts_from(latest), at, policy)
        or (latest.amount is some(printed)
          and printed <= cleared_between(printed_counts_from(latest), at, policy))
    }
  }

  claim if assess(policy, rules, orders, as_of) returns found {
    every canceled in found.cancellations { day_of(canceled.at) <= latest.mailed.day_number() }
  }

  // Any other notice that was to run out after that day was paid by then, or is replaced.
  prove every notice in policy.notices {
    every at: Minute {
      if runs_out(notice, at, graced, rules, orders) { day_of(at) <= latest.mailed.day_number() }
    }
  }
}

// A notice never cancels my policy if one that prints a later time was mailed with or after it,
// before the day that it runs out. It makes no difference whether that one is valid.
pub proof fn a_later_printed_time_stops_a_notice(
  policy: Policy,
  rules: Rules,
  orders: [Order],
  as_of: Minute,
  later: Notice,
) {
  require policy.notices.has(later)

  claim if assess(policy, rules, orders, as_of) returns found {
    every canceled in found.cancellations {
      if canceled.notice.mailed.day_number() <= later.mailed.day_number() < day_of(canceled.at) {
        later.cancels <= canceled.notice.cancels
      }
    }
  }

  spec graced = after_grace(policy, orders)
  prove every notice in policy.notices {
    every at: Minute {
      if runs_out(notice, at, graced, rules, orders)
          and notice.mailed.day_number() <= later.mailed.day_number() < day_of(at) {
        later.cancels <= notice.cancels
      }
    }
  }
}

// The payments from one minute through another that the bank hadn't sent back by the end.
spec fn held_from(from: Minute, at: Minute, policy: Policy) -> Usd {
  policy.payments.sum(payment => {
    has_come_back = payment.returned is some(date) and date.day_number() <= day_of(at)
    counts = from <= payment.received <= at and not has_come_back
    if counts { payment.amount } else { Usd(0) }
  })
}

// A notice never becomes paid through a check that has already come back.
pub proof fn a_paid_notice_was_paid_with_money_in_hand(
  policy: Policy,
  rules: Rules,
  orders: [Order],
  as_of: Minute,
) {
  spec graced = after_grace(policy, orders)

  claim if assess(policy, rules, orders, as_of) returns found {
    every ruling in found.notices {
      if ruling.outcome is :paid(paid) {
        asked_for(ruling.notice, graced)
            <= held_from(asked_counts_from(ruling.notice), paid.at, policy)
          or (ruling.notice.amount is some(printed)
            and printed <= held_from(printed_counts_from(ruling.notice), paid.at, policy))
      }
    }
  }

  // Neither rule for returned checks credits one that has come back.
  prove every from: Minute {
    every at: Minute {
      credited(policy.payments, rules.returned_checks, from, at) <= held_from(from, at, policy)
    }
  }
}

// Whether `paid` is the same policy with one more payment, which is made after `now` and clears.
spec fn adds_payment(policy: Policy, payment: Payment, paid: Policy, now: Minute) -> Bool {
  now <= payment.received
    and payment.returned is none
    and paid.payments == policy.payments + [payment]
    and paid.address == policy.address
    and paid.term == policy.term
    and paid.installments == policy.installments
    and paid.notices == policy.notices
}

spec fn is_insured_from(from: Minute, found: Assessment) -> Bool {
  every at: Minute {
    if from <= at and found.timeline.term.contains(at) { found.timeline.covers(at) }
  }
}

// Whether the time from the cancellation that stood until `paid` ends up covered, or uncovered.
spec fn closes_gap(is_closed: Bool, before: Assessment, after: Assessment, paid: Minute) -> Bool {
  every canceled in before.cancellations {
    every at: Minute {
      if canceled.reinstatement is none and canceled.at <= at < paid {
        after.timeline.covers(at) == is_closed
      }
    }
  }
}

// If I pay what I'm quoted by its deadline, I stay insured for the rest of the term unless I'm sent
// another notice or a check comes back. A cent less wouldn't do.
pub proof fn paying_the_quote_is_just_enough(
  policy: Policy,
  rules: Rules,
  orders: [Order],
  now: Minute,
  payment: Payment,
  paid: Policy,
  later: Minute,
) {
  require adds_payment(policy, payment, paid, now)

  claim if assess(policy, rules, orders, now) returns before
      and assess(paid, rules, orders, later) returns after {
    is_insured = is_insured_from(payment.received, after)
    match before.payment_needed {
      :stop_cancellation(demand) => if payment.received <= demand.pay_by {
        is_insured == (payment.amount >= demand.amount)
      }
      :reinstate(offer) => if payment.received <= offer.pay_by {
        is_insured == (payment.amount >= offer.amount)
          and if is_insured {
            closes_gap(not offer.leaves_gap, before, after, payment.received)
          }
      }
      :too_late_to_reinstate => if payment.received < policy.term.until { not is_insured }
      :paid_in_full | :next_installment(_) | :overdue(_) =>
        is_insured and is_insured_from(now, before)
      :term_over => true
    }
  }

  if assess(policy, rules, orders, now) returns before
      and assess(paid, rules, orders, later) returns after {
    graced = after_grace(policy, orders)
    graced_paid = after_grace(paid, orders)
    grace_gives_one_schedule(policy, graced, orders, paid, graced_paid, orders)
    try_quote(Trial {
      policy: graced,
      rules,
      orders,
      now,
      payment,
      paid: graced_paid,
      before,
      after,
    })
  }
}
