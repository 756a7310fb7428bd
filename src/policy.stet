// The facts that are replayed: the insurer's rules, and one term of one policy.
import time { Date }
import ./account { Account, Amount, Installment, Payment, ReturnedChecks }
import ./calendar { Days, Minute, day_of }
import ./moratorium { Address }
import ./timeline { Span }

// Only the wait for Monday has a default, since each of these decides who is covered.
pub data Rules {
  notice_days: Days,         // The warning that a notice has to give.
  mailing_days: Days,        // Days in the mail, which don't count as warning.
  reinstatement_days: Days,  // How long after a cancellation a payment can reinstate the policy.
  no_gap_days: Days,         // The first part of that time, in which it leaves no gap.
  returned_checks: ReturnedChecks,
  waits_for_monday: Bool = false,  // A cancellation on a weekend waits until noon on Monday.
} where no_gap_days <= reinstatement_days, "no_gap_days can't be more than reinstatement_days"

// A notice of cancellation for nonpayment. `cancels` and `amount` are what's printed on it.
pub data Notice { mailed: Date, cancels: Minute, amount: Amount? = none }

// Notices go by mailing date, then by the time printed, and then from the largest amount to the
// smallest. Having no amount counts as largest.
internal fn Notice.mailing_order(self) -> (Int, Minute, Int) {
  (
    @mailed.day_number(),
    @cancels,
    if @amount is some(printed) { -printed.units } else { Int.min_value() },
  )
}

pub data Loss { id: Text, at: Minute }

// The lists may be in any order.
pub data Policy {
  number: Text,
  address: Address,
  term: Span,
  installments: List<Installment>,
  payments: List<Payment> = [],
  notices: List<Notice> = [],
  losses: List<Loss> = [],
}

internal fn Policy.account(self, rules: Rules) -> Account {
  Account {
    installments: @installments,
    payments: @payments,
    returned_checks: rules.returned_checks,
  }
}

// Whether every payment, returned check, mailing and loss has happened by this minute.
pub spec fn Policy.has_happened_by(self, now: Minute) -> Bool {
  @payments.all(payment => payment.received <= now)
    and @payments.all(
      payment => payment.returned is not some(date) or date.day_number() <= day_of(now)
    )
    and @notices.all(notice => notice.mailed.day_number() <= day_of(now))
    and @losses.all(loss => loss.at <= now)
}

// Whether the totals that were billed and paid each fit in a Usd.
pub spec fn Policy.can_be_added_up(self) -> Bool {
  @installments.sum(bill => bill.amount.units) <= Int.max_value()
    and @payments.sum(payment => payment.amount.units) <= Int.max_value()
}
