// The heart of the library: `assess` replays one policy and answers every question about it.
import json { Json }
import ./account { Usd }
import ./calendar { Minute }
import ./grace { Deferral, after_grace, are_deferrals_of, deferrals }
import ./history { Cancellation, are_cancellations_of, are_marked, are_rulings_of, replay }
import ./losses { Answer, answer }
import ./moratorium { Order }
import ./notices { Ruling, gave_enough_warning, is_first_chance }
import ./policy { Policy, Rules }
import ./quote { Quote, payment_needed }
import ./timeline { Timeline }

// Whatever lies after `as_of` is what will happen if nothing more is paid.
pub data Assessment {
  policy: Text,
  as_of: Minute,
  timeline: Timeline,
  notices: List<Ruling>,
  cancellations: List<Cancellation>,
  losses: List<Answer>,
  payment_needed: Quote,
  deferred: List<Deferral> = [],
}

pub table Event  | noun: Str {
  payment        | "a payment"
  returned_check | "a returned check"
  notice         | "a notice"
  loss           | "a loss"
}

pub type Refusal =
  | in_the_future(Event, Minute)
  | total_too_large
  | listed_twice  // Only a case file is refused for this.

pub Refusal is Shown {
  fn text(self) -> Text {
    match self {
      :in_the_future(event, at) => "{event.noun} is dated {at}, which is after as_of"
      :total_too_large => "the amounts are too large to add up"
      :listed_twice => "it's listed twice, with terms that overlap"
    }
  }
}

// `as_of` is the time up to which the policy's records are complete.
pub fn assess(policy: Policy, rules: Rules, orders: [Order], as_of: Minute) -> Assessment
    uses nothing {
  // Wherever a due date matters, it's the one that grace has moved.
  spec billed = after_grace(policy, orders)

  // A policy is only refused for an event in the future, or for amounts too large to add up.
  claim succeeds == (policy.has_happened_by(as_of) and policy.can_be_added_up())

  claim if succeeds { result.timeline.term == policy.term }
  claim if succeeds { result.policy == policy.number and result.as_of == as_of }

  // Each loss gets one answer, which is what the timeline shows at that moment.
  claim if succeeds {
    result.losses.size == policy.losses.size and every i, answered in result.losses {
      answered.loss == policy.losses[i]
        and answered.in_force == result.timeline.covers(answered.loss.at)
    }
  }

  // The reason for each answer is true, and agrees with it.
  claim if succeeds {
    every answered in result.losses {
      answered.reason.is_true_at(answered.loss.at, result.cancellations, billed, rules, orders)
        and answered.reason.is_in_force == answered.in_force
    }
  }

  // Nobody is without coverage unless a notice gave them enough warning, and its time had come at
  // a moment when no order protected their home.
  claim if succeeds {
    every at: Minute {
      if policy.term.contains(at) and not result.timeline.covers(at) {
        any canceled in result.cancellations {
          canceled.at <= at
            and policy.notices.has(canceled.notice)
            and gave_enough_warning(canceled.notice, rules)
            and is_first_chance(canceled.at, canceled.notice, policy, rules, orders)
        }
      }
    }
  }

  // The policy is canceled and reinstated just when and how this insurer's rules say.
  claim if succeeds {
    are_cancellations_of(result.cancellations, billed, rules, orders)
  }

  // The rulings that are shown are those on the policy's notices, and they match the cancellations.
  claim if succeeds {
    are_rulings_of(result.notices, billed, rules, orders)
      and are_marked(result.notices, result.cancellations)
  }

  // The gaps in the timeline are exactly those that the cancellations and reinstatements left.
  claim if succeeds {
    every at: Minute {
      result.timeline.covers(at)
        == (policy.term.contains(at)
          and not any canceled in result.cancellations { canceled.uncovers(at) })
    }
  }

  // The quote has the right amount and dates.
  claim if succeeds {
    result.payment_needed.is_right(as_of, result.cancellations, billed, rules, orders)
  }

  claim if succeeds { are_deferrals_of(result.deferred, policy, orders) }

  check_dates(policy, as_of)
  check_total(policy.installments.map(bill => Usd(bill.amount)))
  check_total(policy.payments.map(payment => Usd(payment.amount)))

  graced = after_grace(policy, orders)
  history = replay(graced, rules, orders)
  account = graced.account(rules)
  Assessment {
    policy: policy.number,
    as_of,
    losses: policy.losses.map(loss => answer(loss, history, account, policy.address, orders)),
    payment_needed: payment_needed(graced, rules, orders, history, as_of),
    timeline: history.timeline,
    notices: history.rulings,
    cancellations: history.cancellations,
    deferred: deferrals(policy, graced),
  }
}

// An event in the future is most likely a mistyped date, and replaying it could deny a good claim.
fn check_dates(policy: Policy, as_of: Minute) {
  claim succeeds == policy.has_happened_by(as_of)

  for payment in policy.payments {
    check_happened(:payment, payment.received, as_of)
    if payment.returned is some(date) {
      check_happened(:returned_check, Minute.start_of(date), as_of)
    }
  }

  for notice in policy.notices {
    check_happened(:notice, Minute.start_of(notice.mailed), as_of)
  }

  for loss in policy.losses { check_happened(:loss, loss.at, as_of) }
}

fn check_happened(event: Event, at: Minute, as_of: Minute) {
  if at > as_of { fail Refusal.in_the_future(event, at) }
}

// Every sum in the replay is a part of one of the totals that's checked here.
fn check_total(amounts: [Usd]) {
  proved require every amount in amounts { amount > 0 }
  claim succeeds == (amounts.sum(amount => amount.units) <= Int.max_value())

  var total = Usd(0)
  for amount in amounts {
    total = total.checked_add(amount) else fail Refusal.total_too_large
  }
}

pub Assessment is Json { omits_defaults = true }
