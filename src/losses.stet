// Says whether a policy was in force at the moment of a loss, and why.
import ./account { Account, fallen_due, in_hand }
import ./calendar { Minute }
import ./history { Cancellation, History, are_cancellations_of, are_rulings_of }
import ./moratorium { Address, Order }
import ./notices { Ruling, is_held_up, is_void_notice, withdrawal_time, withdraws }
import ./policy { Loss, Policy, Rules }

pub table Reason         | is_in_force: Bool {
  not_canceled           | true
  void_notice            | true
  notice_withdrawn       | true
  paused_by_order        | true
  reinstated_without_gap | true
  reinstated_after_loss  | false
  canceled               | false
  outside_term           | false
}

pub data Answer { loss: Loss, in_force: Bool, reason: Reason }

// What a reason says about the policy at the moment of a loss.
pub spec fn Reason.is_true_at(
  self,
  at: Minute,
  cancellations: [Cancellation],
  policy: Policy,
  rules: Rules,
  orders: [Order],
) -> Bool {
  if not policy.term.contains(at) { return self == :outside_term }

  is_canceled = any canceled in cancellations { canceled.stands_at(at) }
  is_paused = any notice in policy.notices { is_held_up(notice, at, policy, rules, orders) }
  is_behind = fallen_due(policy.installments, at) > in_hand(policy.payments, at)
  is_withdrawn = is_behind and any notice in policy.notices {
    notice.cancels <= at and any order in orders {
      withdraws(order, notice, policy, rules, orders) and withdrawal_time(order, notice) <= at
    }
  }

  seemed_canceled = is_behind and any notice in policy.notices {
    is_void_notice(notice, policy, rules) and notice.cancels <= at
  }

  match self {
    :outside_term => false
    :canceled => any canceled in cancellations {
      canceled.stands_at(at) and canceled.reinstatement is none
    }
    :reinstated_after_loss => any canceled in cancellations {
      canceled.stands_at(at) and canceled.reinstatement is some(lifted) and lifted.left_gap
    }
    :reinstated_without_gap => any canceled in cancellations {
      canceled.stands_at(at) and canceled.reinstatement is some(lifted) and not lifted.left_gap
    }
    :paused_by_order => not is_canceled and is_paused
    :notice_withdrawn => not is_canceled and not is_paused and is_withdrawn
    :void_notice => not is_canceled and not is_paused and not is_withdrawn and seemed_canceled
    :not_canceled => not is_canceled and not is_paused and not is_withdrawn and not seemed_canceled
  }
}

pub fn answer(
  loss: Loss,
  history: History,
  account: Account,
  home: Address,
  orders: [Order],
) -> Answer {
  Answer {
    loss,
    in_force: history.timeline.covers(loss.at),
    reason: reason_at(loss.at, history, account, home, orders),
  }
}

fn reason_at(
  at: Minute,
  history: History,
  account: Account,
  home: Address,
  orders: [Order],
) -> Reason {
  if not history.timeline.term.contains(at) { return :outside_term }

  lapse = history.cancellations.first_where(
    canceled => canceled.at <= at and not canceled.is_lifted_by(at)
  )
  if lapse is some(canceled) {
    reinstatement = canceled.reinstatement else return :canceled
    return if reinstatement.left_gap { :reinstated_after_loss } else { :reinstated_without_gap }
  }

  if is_paused_at(at, history.rulings, home, orders) { return :paused_by_order }

  // A withdrawn or void notice only explains anything while the household is behind.
  is_withdrawn =
    history.rulings.any(ruling => is_withdrawn_by(ruling, at) and ruling.notice.cancels <= at)
  if is_withdrawn and account.overdue(at) > 0 { return :notice_withdrawn }

  seemed_canceled = history.rulings.any(ruling => is_void(ruling) and ruling.notice.cancels <= at)
  if seemed_canceled and account.overdue(at) > 0 { :void_notice } else { :not_canceled }
}

// Whether an order protects the home in this minute, during the pause of a notice that's still
// open.
fn is_paused_at(at: Minute, rulings: [Ruling], home: Address, orders: [Order]) -> Bool {
  claim every policy: Policy {
    every rules: Rules {
      if policy.address == home
          and policy.term.contains(at)
          and are_rulings_of(rulings, policy, rules, orders) {
        result == any notice in policy.notices { is_held_up(notice, at, policy, rules, orders) }
      }
    }
  }

  if not rulings.any(ruling => is_in_open_pause(ruling, at)) { return false }

  // This test is only for speed. A pause's unprotected minutes all fall in a wait for Monday, so on
  // a weekday there's no need to search the orders, which may list thousands of areas.
  if at.end_of_weekend() is none { return true }

  orders.any(order => order.protects(home, at))
}

fn is_in_open_pause(ruling: Ruling, at: Minute) -> Bool {
  pause = ruling.pause else return false
  is_settled = ruling.outcome is :paid(paid) and paid.at <= at
  is_replaced = ruling.outcome is :replaced(replaced) and Minute.start_of(replaced.on) <= at
  ruling.notice.cancels <= at <= pause.through
    and not is_settled
    and not is_replaced
    and not is_withdrawn_by(ruling, at)
}

fn is_withdrawn_by(ruling: Ruling, at: Minute) -> Bool {
  ruling.outcome is :withdrawn(withdrawn) and Minute.start_of(withdrawn.on) <= at
}

fn is_void(ruling: Ruling) -> Bool { ruling.outcome is :too_little_warning(_) | :nothing_overdue }
