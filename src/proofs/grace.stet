// What follows from the rule for grace.
part of grace

// The rule leaves no choice of date.
pub proof fn grace_gives_one_schedule(
  policy: Policy,
  graced: Policy,
  orders: [Order],
  other: Policy,
  other_graced: Policy,
  other_orders: [Order],
) {
  require is_after_grace(graced, policy, orders), is_after_grace(other_graced, other, other_orders)
  require policy.installments == other.installments
  require every day: Int {
    is_grace_day(day, orders, policy.address) == is_grace_day(day, other_orders, other.address)
  }

  claim graced.installments == other_graced.installments
}

// Putting installments off never makes more of them overdue.
pub proof fn later_bills_fall_due_no_sooner(
  bills: [Installment],
  moved: [Installment],
  at: Minute,
) {
  require moved.size == bills.size
  require every i, bill in bills {
    moved[i].amount == bill.amount and bill.due.day_number() <= moved[i].due.day_number()
  }

  claim fallen_due(moved, at) <= fallen_due(bills, at)

  if bills.size > 0 {
    later_bills_fall_due_no_sooner(bills[..bills.size - 1], moved[..bills.size - 1], at)
  }
}
