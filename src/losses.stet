// Says whether a policy was in force at the moment of a loss, and why.
import ./account { Account }
import ./calendar { Minute }
import ./history { History }
import ./notices { Ruling }
import ./policy { Loss }

pub table Reason         | is_in_force: Bool {
  not_canceled           | true
  void_notice            | true
  paused_by_order        | true
  reinstated_without_gap | true
  reinstated_after_loss  | false
  canceled               | false
  outside_term           | false
}

pub data Answer { loss: Loss, in_force: Bool, reason: Reason }

pub fn answer(loss: Loss, history: History, account: Account) -> Answer {
  Answer {
    loss,
    in_force: history.timeline.covers(loss.at),
    reason: reason_at(loss.at, history, account),
  }
}

fn reason_at(at: Minute, history: History, account: Account) -> Reason {
  if not history.timeline.term.contains(at) { return :outside_term }

  lapse = history.cancellations.first_where(
    canceled => canceled.at <= at and not canceled.is_lifted_by(at)
  )
  if lapse is some(canceled) {
    reinstatement = canceled.reinstatement else return :canceled
    return if reinstatement.left_gap { :reinstated_after_loss } else { :reinstated_without_gap }
  }

  if history.rulings.any(ruling => is_paused_at(ruling, at)) { return :paused_by_order }

  // A void notice only explains anything while the household is behind.
  seemed_canceled = history.rulings.any(ruling => is_void(ruling) and ruling.notice.cancels <= at)
  if seemed_canceled and account.overdue(at) > 0 { :void_notice } else { :not_canceled }
}

fn is_paused_at(ruling: Ruling, at: Minute) -> Bool {
  pause = ruling.pause else return false
  is_settled = ruling.outcome is :paid(paid) and paid.at <= at
  ruling.notice.cancels <= at <= pause.through and not is_settled
}

fn is_void(ruling: Ruling) -> Bool { ruling.outcome is :too_little_warning(_) | :nothing_overdue }
