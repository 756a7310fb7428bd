// Works out the payment that a household needs to make to stay insured.
import json { Json }
import ./account { Account, Installment, Usd }
import ./calendar { Minute }
import ./history { History }
import ./policy { Policy, Rules }
import ./reinstatement { Deadlines, deadlines }

pub data Arrears { amount: Usd }
pub data Demand { amount: Usd, pay_by: Minute }

// After `pay_by` the policy costs more to reinstate or is left with a gap, until `last_chance`.
pub data Offer { amount: Usd, pay_by: Minute, leaves_gap: Bool, last_chance: Minute }

pub type Quote =
  | paid_in_full
  | next_installment(Installment)
  | overdue(Arrears)  // The household is behind, but no notice so far will cancel its policy.
  | stop_cancellation(Demand)
  | reinstate(Offer)
  | too_late_to_reinstate
  | term_over

// `history` is the policy's own, and nothing in the policy has happened after `now`.
pub fn payment_needed(policy: Policy, rules: Rules, history: History, now: Minute) -> Quote {
  if now >= policy.term.until { return :term_over }

  account = policy.account(rules)
  if history.cancellations.last() is some(latest) and latest.reinstatement is none {
    if latest.at < now {
      return reinstating(account, deadlines(latest.at, policy.term, rules), now)
    }

    return :stop_cancellation(Demand { amount: largest_pending(history, now), pay_by: latest.at })
  }

  next = account.first_unpaid(now) else return :paid_in_full
  if next.is_late_at(now) {
    :overdue(Arrears { amount: account.overdue(now) })
  } else {
    :next_installment(next)
  }
}

// A payment counts toward every notice that's pending, so the largest amount settles them all.
fn largest_pending(history: History, now: Minute) -> Usd {
  unpaid = history.rulings.filter_map(ruling => ruling.outcome.unpaid())
  unpaid.filter(notice => notice.takes_effect >= now).map(notice => notice.amount).max()
    else panic("a pending cancellation comes from an unpaid notice")
}

fn reinstating(account: Account, by: Deadlines, now: Minute) -> Quote {
  if now > by.last_chance { return :too_late_to_reinstate }

  leaves_gap = now > by.no_gap
  var pay_by = if leaves_gap { by.last_chance } else { by.no_gap }
  for bill in account.installments {
    if not bill.is_late_at(now) { pay_by = min(pay_by, Minute.end_of(bill.due)) }
  }

  :reinstate(Offer {
    amount: account.overdue(now),
    pay_by,
    leaves_gap,
    last_chance: by.last_chance,
  })
}

pub Quote is Json { tag = :member("type") }
