// How the totals move as time passes.
part of account

// The time of the last payment in a stretch of time, or the start of it if there's none.
pub spec fn last_receipt(payments: [Payment], after: Minute, through: Minute) -> Minute {
  claim result == after or (after < result <= through and has_receipt(payments, result))
  claim every payment in payments { not (result < payment.received <= through) }

  last = payments.last() else return after
  earlier = last_receipt(payments[..payments.size - 1], after, through)
  if earlier < last.received <= through { last.received } else { earlier }
}

// Credit only grows when a payment arrives, so the code needn't look at any other minute.
pub proof fn credit_comes_with_a_receipt(
  payments: [Payment],
  rule: ReturnedChecks,
  from: Minute,
  through: Minute,
) {
  spec last = last_receipt(payments, from, through)

  claim 0 <= credited(payments, rule, from, through) <= credited(payments, rule, from, last)
  claim if through < from or not has_receipt(payments, last) {
    credited(payments, rule, from, through) == 0
  }
}

proof fn sorted_bills_fall_due_in_order(installments: [Installment], bills: [Installment], i: Int) {
  require is_permutation(installments, bills), 0 <= i < bills.size
  require every later in 0..bills.size {
    every earlier in 0..later {
      bills[earlier].due.day_number() <= bills[later].due.day_number()
    }
  }

  claim fallen_due(installments, Minute.start_of(bills[i].due))
    <= bills[..i].sum(bill => bill.amount)

  spec midnight = Minute.start_of(bills[i].due)
  prove fallen_due(bills[i..], midnight) == 0
}
