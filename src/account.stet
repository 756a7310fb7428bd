// What a household was billed and what it paid. Payments go to the oldest installment first, so
// running totals are all that the rules need.
part proofs/account

import time { Date }
import ./calendar { Minute, day_of }

pub type Usd = Decimal(2)
pub type Amount = Usd where it > 0, "must be more than zero"

// It can be paid until the end of the day that it's due.
pub data Installment { due: Date, amount: Amount }

// `returned` is the day that the bank sent the check back, if it did.
pub data Payment { received: Minute, amount: Amount, returned: Date? = none }
  where returned is not some(date) or received <= Minute.end_of(date),
    "can't be returned before it's received"

// What becomes of a check that stopped a cancellation or reinstated a policy, and then came back.
pub type ReturnedChecks =
  | never_paid       // It did neither, so the cancellation stands.
  | need_new_notice  // What it did stands, and the insurer has to mail another notice.

pub data Account {
  installments: List<Installment>,
  payments: List<Payment>,
  returned_checks: ReturnedChecks,
}

// These totals are what the claims about money are written in. They share no code with the
// methods below, which are proved to match them.

// The installments whose day has passed.
pub spec fn fallen_due(installments: [Installment], at: Minute) -> Usd {
  installments.sum(bill => if bill.due.day_number() < day_of(at) { bill.amount } else { Usd(0) })
}

pub spec fn billed_through(installments: [Installment], date: Date) -> Usd {
  installments.sum(bill => if bill.due.day_number() <= date.day_number() {
    bill.amount
  } else {
    Usd(0)
  })
}

// The payments that have been received, and haven't come back yet.
pub spec fn in_hand(payments: [Payment], at: Minute) -> Usd {
  payments.sum(payment => if is_in_hand(payment, at) { payment.amount } else { Usd(0) })
}

// The payments in hand that count toward reinstating a policy.
pub spec fn honored(payments: [Payment], rule: ReturnedChecks, at: Minute) -> Usd {
  payments.sum(payment => if is_honored(payment, rule, at) { payment.amount } else { Usd(0) })
}

// The payments from one minute through another that, at the end, count toward a notice.
pub spec fn credited(
  payments: [Payment],
  rule: ReturnedChecks,
  from: Minute,
  through: Minute,
) -> Usd {
  payments.sum(payment => {
    counts = from <= payment.received and is_honored(payment, rule, through)
    if counts { payment.amount } else { Usd(0) }
  })
}

pub spec fn has_receipt(payments: [Payment], at: Minute) -> Bool {
  any payment in payments { payment.received == at }
}

spec fn is_in_hand(payment: Payment, at: Minute) -> Bool {
  payment.received <= at and (payment.returned is not some(date) or day_of(at) < date.day_number())
}

spec fn is_honored(payment: Payment, rule: ReturnedChecks, at: Minute) -> Bool {
  is_in_hand(payment, at) and (payment.returned is none or rule is :need_new_notice)
}

pub fn Installment.is_late_at(self, at: Minute) -> Bool { Minute.end_of(@due) < at }

fn Payment.is_on_books(self, at: Minute) -> Bool {
  @received <= at and (@returned is not some(date) or at < Minute.start_of(date))
}

// Whether a payment counts toward keeping or regaining coverage at this time.
fn Account.honors(self, payment: Payment, at: Minute) -> Bool {
  match @returned_checks {
    :never_paid => payment.received <= at and payment.returned is none
    :need_new_notice => payment.is_on_books(at)
  }
}

fn Account.billed_before(self, at: Minute) -> Usd {
  @installments.sum(bill => if bill.is_late_at(at) { bill.amount } else { Usd(0) })
}

fn Account.billed_by(self, date: Date) -> Usd {
  @installments.sum(bill => {
    if bill.due.day_number() <= date.day_number() { bill.amount } else { Usd(0) }
  })
}

fn Account.booked(self, at: Minute) -> Usd {
  @payments.sum(payment => if payment.is_on_books(at) { payment.amount } else { Usd(0) })
}

// What the insurer's books showed as overdue at the time, when nobody knew which checks would come
// back. It's negative if the household had paid ahead.
pub fn Account.overdue(self, at: Minute) -> Usd {
  claim result == fallen_due(@installments, at) - in_hand(@payments, at)

  @billed_before(at) - @booked(at)
}

// Whether `next` is the first due date that `paid` doesn't cover, with what's left to pay by it.
pub spec fn is_first_unpaid(next: Installment?, installments: [Installment], paid: Usd) -> Bool {
  unpaid = next else return installments.sum(bill => bill.amount) <= paid
  unpaid.amount == billed_through(installments, unpaid.due) - paid
    and installments.any(bill => bill.due == unpaid.due)
    and fallen_due(installments, Minute.start_of(unpaid.due)) <= paid
}

// Returns the first due date that the payments so far don't cover, and what they leave to pay by
// it.
pub fn Account.first_unpaid(self, at: Minute) -> Installment? {
  claim is_first_unpaid(result, @installments, in_hand(@payments, at))

  paid = @booked(at)
  bills = @installments.sorted_by(bill => bill.due.day_number())
  var billed = Usd(0)
  for done, bill in bills {
    invariant billed == bills[..done].sum(earlier => earlier.amount) and billed <= paid

    billed += bill.amount
    if billed > paid {
      proof sorted_bills_fall_due_in_order(@installments, bills, done)
      return Installment { due: bill.due, amount: @billed_by(bill.due) - paid }
    }
  }

  none
}

// Whether the payments that count cover every installment whose day has passed.
pub fn Account.is_caught_up(self, at: Minute) -> Bool {
  claim result == (fallen_due(@installments, at) <= honored(@payments, @returned_checks, at))

  @billed_before(at)
    <= @payments.sum(payment => if @honors(payment, at) { payment.amount } else { Usd(0) })
}

// The total of the payments from one minute through another that still count at the end.
pub fn Account.paid_between(self, from: Minute, through: Minute) -> Usd {
  claim result == credited(@payments, @returned_checks, from, through)

  @payments.sum(payment => {
    counts = from <= payment.received and @honors(payment, through)
    if counts { payment.amount } else { Usd(0) }
  })
}

// Returns the earliest time at which a payment was received and `is_enough` held.
pub fn Account.first_receipt(self, is_enough: pure fn(Minute) -> Bool) -> Minute? {
  @payments.map(payment => payment.received).filter(at => is_enough(at)).min()
}
