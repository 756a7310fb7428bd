// The steps behind the promises.
part of promises

// The due date of the last installment that's overdue.
spec fn last_overdue(installments: [Installment], at: Minute) -> Date? {
  claim if result is some(date) {
    date.day_number() < day_of(at) and any bill in installments { bill.due == date }
  }

  claim every bill in installments {
    if bill.due.day_number() < day_of(at) {
      result is some(date) and bill.due.day_number() <= date.day_number()
    }
  }

  last = try installments.last()
  earlier = last_overdue(installments[..installments.size - 1], at)
  is_later = earlier is not some(date) or date.day_number() < last.due.day_number()
  if is_later and last.due.day_number() < day_of(at) { last.due } else { earlier }
}

proof fn nothing_is_overdue(policy: Policy, at: Minute) {
  require every bill in policy.installments {
    billed_through(policy.installments, bill.due) <= cleared_through(bill.due, policy)
  }

  claim fallen_due(policy.installments, at) <= in_hand(policy.payments, at)

  if last_overdue(policy.installments, at) is some(date) {
    prove fallen_due(policy.installments, at) == billed_through(policy.installments, date)
    prove cleared_through(date, policy) <= in_hand(policy.payments, at)
  } else {
    prove fallen_due(policy.installments, at) == 0
  }
}
