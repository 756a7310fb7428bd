// What a household can count on, in its own terms. Each promise is proved of `assess`, for all of
// an insurer's rules and any orders.
part proofs/promises

import time { Date }
import ./account { Installment, Usd, billed_through, fallen_due, in_hand }
import ./calendar { Minute, day_of }
import ./coverage { Assessment, assess }
import ./moratorium { Order }
import ./notices { asked_for }
import ./policy { Notice, Policy, Rules }

// A check that came back is no part of a promise.
spec fn cleared_through(date: Date, policy: Policy) -> Usd {
  policy.payments.sum(payment => {
    counts = payment.returned is none and day_of(payment.received) <= date.day_number()
    if counts { payment.amount } else { Usd(0) }
  })
}

spec fn cleared_since_mailing(notice: Notice, through: Minute, policy: Policy) -> Usd {
  policy.payments.sum(payment => {
    counts =
      payment.returned is none and Minute.start_of(notice.mailed) < payment.received <= through
    if counts { payment.amount } else { Usd(0) }
  })
}

spec fn is_never_canceled(found: Assessment, policy: Policy) -> Bool {
  found.cancellations.is_empty()
    and every at: Minute { found.timeline.covers(at) == policy.term.contains(at) }
}

// If I pay each installment on time, I don't lose coverage, whatever notices I'm sent.
pub proof fn paying_on_time_keeps_coverage(
  policy: Policy,
  rules: Rules,
  orders: [Order],
  as_of: Minute,
) {
  require every bill in policy.installments {
    billed_through(policy.installments, bill.due) <= cleared_through(bill.due, policy)
  }

  claim if assess(policy, rules, orders, as_of) returns found { is_never_canceled(found, policy) }

  prove every notice in policy.notices { asked_for(notice, policy) <= 0 } by {
    nothing_is_overdue(policy, Minute.start_of(notice.mailed))
  }
}

// A notice never cancels my policy if I've paid what it asked for by then.
pub proof fn paying_a_notice_stops_it(
  policy: Policy,
  rules: Rules,
  orders: [Order],
  as_of: Minute,
) {
  claim if assess(policy, rules, orders, as_of) returns found {
    every canceled in found.cancellations {
      cleared_since_mailing(canceled.notice, canceled.at, policy)
        < asked_for(canceled.notice, policy)
    }
  }
}
