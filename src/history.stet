// Replays a policy's notices in order, to find its cancellations and its timeline.
import ./calendar { Minute }
import ./moratorium { Order }
import ./notices { Ruling, judge_all, runs_out }
import ./policy { Notice, Policy, Rules }
import ./reinstatement { Reinstatement, find_reinstatement, is_due_reinstatement }
import ./timeline { Span, Timeline }

pub data Cancellation { notice: Notice, at: Minute, reinstatement: Reinstatement? }

// Both lists are in order of time. They run to the end of the term, as if nothing more were paid.
pub data History { rulings: List<Ruling>, cancellations: List<Cancellation>, timeline: Timeline }

pub fn Cancellation.is_lifted_by(self, at: Minute) -> Bool {
  @reinstatement is some(reinstatement) and reinstatement.paid <= at
}

internal fn Cancellation.gap(self, term: Span) -> Span? {
  reinstatement = @reinstatement else return Span { from: @at, until: term.until }
  if reinstatement.left_gap { Span { from: @at, until: reinstatement.paid } } else { none }
}

pub spec fn Cancellation.uncovers(self, at: Minute) -> Bool {
  @at <= at and (@reinstatement is not some(lifted) or (lifted.left_gap and at < lifted.paid))
}

// Whether the policy stood canceled at this minute, even if a later payment closed the gap.
pub spec fn Cancellation.stands_at(self, at: Minute) -> Bool {
  @at <= at and (@reinstatement is not some(lifted) or at < lifted.paid)
}

// It comes from a notice that ran out unpaid, and is lifted just when the rules say.
pub spec fn Cancellation.is_justified(self, policy: Policy, rules: Rules, orders: [Order]) -> Bool {
  policy.notices.has(@notice)
    and runs_out(@notice, @at, policy, rules, orders)
    and is_due_reinstatement(@reinstatement, @at, policy, rules, orders)
}

// A policy that stands canceled isn't canceled again, which would restart the time to reinstate.
pub spec fn are_apart(cancellations: [Cancellation]) -> Bool {
  every later in 0..cancellations.size {
    every earlier in 0..later {
      cancellations[earlier].reinstatement is some(lifted)
        and lifted.paid <= cancellations[later].at
    }
  }
}

// Whether these are all of a policy's cancellations, and nothing else.
pub spec fn are_cancellations_of(
  cancellations: [Cancellation],
  policy: Policy,
  rules: Rules,
  orders: [Order],
) -> Bool {
  are_apart(cancellations)
    and cancellations.all(canceled => canceled.is_justified(policy, rules, orders))
    and every notice in policy.notices {
      every at: Minute {
        if runs_out(notice, at, policy, rules, orders) {
          any canceled in cancellations { canceled.stands_at(at) }
        }
      }
    }
}

// Whether there's a right ruling for each of the policy's notices, and for no others.
pub spec fn are_rulings_of(
  rulings: [Ruling],
  policy: Policy,
  rules: Rules,
  orders: [Order],
) -> Bool {
  rulings.all(
    ruling => policy.notices.has(ruling.notice) and ruling.is_right(policy, rules, orders)
  )
    and every notice in policy.notices {
      any ruling in rulings { ruling.notice == notice }
    }
}

// Whether the rulings that say `cancels`, and not `already_canceled`, match the cancellations.
pub spec fn are_marked(rulings: [Ruling], cancellations: [Cancellation]) -> Bool {
  rulings.filter(ruling => ruling.outcome is :cancels(_)).map(ruling => ruling.notice)
    == cancellations.map(canceled => canceled.notice)
}

fn due(ruling: Ruling) -> Minute {
  if ruling.outcome is :cancels(unpaid) { unpaid.takes_effect } else { ruling.notice.cancels }
}

// Of notices that run out in the same minute, the one mailed first cancels.
fn replay_order(ruling: Ruling) -> (Minute, (Int, Minute, Int)) {
  (due(ruling), ruling.notice.mailing_order())
}

pub fn replay(policy: Policy, rules: Rules, orders: [Order]) -> History {
  claim result.timeline.term == policy.term
  claim are_rulings_of(result.rulings, policy, rules, orders)
  claim are_marked(result.rulings, result.cancellations)
  claim are_cancellations_of(result.cancellations, policy, rules, orders)

  // The gaps are exactly those that the cancellations left.
  claim every at: Minute {
    result.timeline.covers(at)
      == (policy.term.contains(at)
        and not any cancellation in result.cancellations { cancellation.uncovers(at) })
  }

  var rulings = judge_all(policy, rules, orders)
  rulings.sort_by(replay_order)

  prove every ruling in rulings { ruling.is_right(policy, rules, orders) }
  prove every later in 0..rulings.size {
    every earlier in 0..later { due(rulings[earlier]) <= due(rulings[later]) }
  }

  var history = History { rulings: [], cancellations: [], timeline: Timeline(policy.term) }
  for done, ruling in rulings {
    // `apply` requires this.
    invariant history.timeline.term == policy.term and history.is_ready_for_a_gap()

    invariant history.rulings.size == done and every i in 0..done {
      history.rulings[i].notice == rulings[i].notice
        and history.rulings[i].is_right(policy, rules, orders)
    }

    // The rulings so far match the cancellations, which are all justified.
    invariant are_marked(history.rulings, history.cancellations)
    invariant are_apart(history.cancellations)
    invariant every canceled in history.cancellations {
      canceled.is_justified(policy, rules, orders)
    }

    invariant every canceled in history.cancellations {
      done > 0 and canceled.at <= due(rulings[done - 1])
    }

    invariant every i in 0..done {
      if rulings[i].outcome is :cancels(unpaid) {
        any canceled in history.cancellations { canceled.stands_at(unpaid.takes_effect) }
      }
    }

    history.apply(ruling, policy, rules, orders)
  }

  history
}

// Unless the last cancellation is for good, the last period is covered from its end or before.
spec fn History.is_ready_for_a_gap(self) -> Bool {
  period = @timeline.last()
  latest =
    @cancellations.last() else return period.is_covered and period.span.from == @timeline.term.from
  if latest.reinstatement is some(lifted) { period.is_covered and period.span.from <= lifted.paid }
}

fn History.apply(edit self, take ruling: Ruling, policy: Policy, rules: Rules, orders: [Order]) {
  proved require @timeline.term == policy.term and @is_ready_for_a_gap()
  proved require if ruling.outcome is :cancels(unpaid) { policy.term.contains(unpaid.takes_effect) }

  if ruling.outcome is :cancels(unpaid) {
    at = unpaid.takes_effect
    if @cancellations.last() is some(latest) and not latest.is_lifted_by(at) {
      ruling.outcome = :already_canceled(unpaid)
    } else {
      cancellation = Cancellation {
        notice: ruling.notice,
        at,
        reinstatement: find_reinstatement(at, policy, rules, orders),
      }

      if cancellation.gap(policy.term) is some(gap) { @timeline.add_gap(gap) }
      @cancellations.push(cancellation)
    }
  }

  @rulings.push(ruling)
}
