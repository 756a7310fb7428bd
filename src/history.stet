// Replays a policy's notices in order, to find its cancellations and its timeline.
import ./calendar { Minute }
import ./moratorium { Order }
import ./notices { Ruling, gave_enough_warning, is_first_chance, judge }
import ./policy { Notice, Policy, Rules }
import ./reinstatement { Reinstatement, find_reinstatement, is_due_reinstatement }
import ./timeline { Span, Timeline }

pub data Cancellation { notice: Notice, at: Minute, reinstatement: Reinstatement? }

// Both lists are in order of time. They run to the end of the term, as if nothing more were paid.
pub data History { rulings: List<Ruling>, cancellations: List<Cancellation>, timeline: Timeline }

pub fn Cancellation.is_lifted_by(self, at: Minute) -> Bool {
  @reinstatement is some(reinstatement) and reinstatement.paid <= at
}

pub fn Cancellation.gap(self, term: Span) -> Span? {
  reinstatement = @reinstatement else return Span { from: @at, until: term.until }
  if reinstatement.left_gap { Span { from: @at, until: reinstatement.paid } } else { none }
}

pub spec fn Cancellation.uncovers(self, at: Minute) -> Bool {
  @at <= at and (@reinstatement is not some(lifted) or (lifted.left_gap and at < lifted.paid))
}

// A moratorium can hold several notices until the same minute. The one mailed first then cancels.
fn replay_order(ruling: Ruling) -> (Minute, Minute, Minute) {
  notice = ruling.notice
  due = if ruling.outcome is :cancels(unpaid) { unpaid.takes_effect } else { notice.cancels }
  (due, Minute.start_of(notice.mailed), notice.cancels)
}

pub fn replay(policy: Policy, rules: Rules, orders: [Order]) -> History {
  claim result.timeline.term == policy.term

  // Each cancellation comes from a notice with enough warning, and waits just as long as orders
  // say.
  claim every cancellation in result.cancellations {
    policy.notices.has(cancellation.notice)
      and gave_enough_warning(cancellation.notice, rules)
      and is_first_chance(cancellation.at, cancellation.notice, policy, orders)
  }

  claim every cancellation in result.cancellations {
    is_due_reinstatement(cancellation.reinstatement, cancellation.at, policy, rules)
  }

  // The gaps are exactly those that the cancellations left.
  claim every at: Minute {
    result.timeline.covers(at)
      == (policy.term.contains(at)
        and not any cancellation in result.cancellations { cancellation.uncovers(at) })
  }

  var rulings = policy.notices.map(notice => judge(notice, policy, rules, orders))
  rulings.sort_by(replay_order)

  var history = History { rulings: [], cancellations: [], timeline: Timeline(policy.term) }
  for ruling in rulings { history.apply(ruling, policy, rules) }
  history
}

fn History.apply(edit self, take ruling: Ruling, policy: Policy, rules: Rules) {
  if ruling.outcome is :cancels(unpaid) {
    at = unpaid.takes_effect
    if @cancellations.last() is some(latest) and not latest.is_lifted_by(at) {
      ruling.outcome = :already_canceled(unpaid)
    } else {
      cancellation = Cancellation {
        notice: ruling.notice,
        at,
        reinstatement: find_reinstatement(at, policy, rules),
      }

      if cancellation.gap(policy.term) is some(gap) { @timeline.add_gap(gap) }
      @cancellations.push(cancellation)
    }
  }

  @rulings.push(ruling)
}
