// Decides whether a payment after a cancellation puts the policy back in force, and from when.
import ./account { fallen_due, has_receipt, honored }
import ./calendar { Days, Minute, minutes_per_day }
import ./policy { Policy, Rules }
import ./timeline { Span }

pub data Reinstatement { paid: Minute, left_gap: Bool }

// The last minutes at which a payment reinstates a policy with no gap, and at all.
pub data Deadlines { no_gap: Minute, last_chance: Minute }

pub fn deadlines(canceled: Minute, term: Span, rules: Rules) -> Deadlines {
  Deadlines {
    no_gap: days_later_within(term, canceled, rules.no_gap_days),
    last_chance: days_later_within(term, canceled, rules.reinstatement_days),
  }
}

// A policy can't be reinstated once its term is over.
fn days_later_within(term: Span, from: Minute, days: Days) -> Minute {
  Minute(min(Int(from) + days * minutes_per_day, Int(term.last_minute())))
}

// Whether a payment at this minute caught the household up, within the insurer's time for that.
pub spec fn can_reinstate(paid: Minute, canceled: Minute, policy: Policy, rules: Rules) -> Bool {
  canceled < paid < policy.term.until
    and Int(paid) - Int(canceled) <= rules.reinstatement_days * 24 * 60
    and has_receipt(policy.payments, paid)
    and fallen_due(policy.installments, paid)
      <= honored(policy.payments, rules.returned_checks, paid)
}

// The first payment that can reinstate a policy does, and leaves a gap exactly if it's late.
pub spec fn is_due_reinstatement(
  reinstatement: Reinstatement?,
  canceled: Minute,
  policy: Policy,
  rules: Rules,
) -> Bool {
  found = reinstatement
    else return every paid: Minute { not can_reinstate(paid, canceled, policy, rules) }

  can_reinstate(found.paid, canceled, policy, rules)
    and found.left_gap == (Int(found.paid) - Int(canceled) > rules.no_gap_days * 24 * 60)
    and every paid: Minute {
      if can_reinstate(paid, canceled, policy, rules) { found.paid <= paid }
    }
}

pub fn find_reinstatement(canceled: Minute, policy: Policy, rules: Rules) -> Reinstatement? {
  claim if result is some(found) { canceled < found.paid < policy.term.until }
  claim if result is some(found) {
    Int(found.paid) - Int(canceled) <= rules.reinstatement_days * 24 * 60
      and found.left_gap == (Int(found.paid) - Int(canceled) > rules.no_gap_days * 24 * 60)
  }

  claim is_due_reinstatement(result, canceled, policy, rules)

  account = policy.account(rules)
  by = deadlines(canceled, policy.term, rules)
  paid =
    try account.first_receipt(at => canceled < at <= by.last_chance and account.is_caught_up(at))
  Reinstatement { paid, left_gap: paid > by.no_gap }
}
