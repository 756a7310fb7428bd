// Moves the installments that fall due on an order's days of grace.
part proofs/grace

import time { Date }
import ./account { Amount, Installment, fallen_due }
import ./calendar { Minute }
import ./moratorium { Address, Order, names_home }
import ./policy { Policy }

// An installment that was due on `due`, and is due on `to` instead.
pub data Deferral { due: Date, amount: Amount, to: Date }

pub spec fn is_grace_day(day: Int, orders: [Order], address: Address) -> Bool {
  any order in orders {
    names_home(order, address)
      and order.grace_through is some(last)
      and order.from.day_number() <= day <= last.day_number()
  }
}

// Whether `to` is the last day of the run of grace days that has `due`, or is `due` if none does.
pub spec fn moves_to(due: Date, to: Date, orders: [Order], address: Address) -> Bool {
  if not is_grace_day(due.day_number(), orders, address) { return to == due }

  due.day_number() <= to.day_number()
    and not is_grace_day(to.day_number() + 1, orders, address)
    and every day in due.day_number()..=to.day_number() { is_grace_day(day, orders, address) }
}

// Whether `graced` is the same policy, with each installment due when grace says.
pub spec fn is_after_grace(graced: Policy, policy: Policy, orders: [Order]) -> Bool {
  graced == Policy { ..policy, installments: graced.installments }
    and graced.installments.size == policy.installments.size
    and every i, bill in policy.installments {
      graced.installments[i].amount == bill.amount
        and moves_to(bill.due, graced.installments[i].due, orders, policy.address)
    }
}

// The numbers of the first and last days of one order's grace.
data Grace { first: Int, last: Int }

fn grace_of(order: Order, address: Address) -> Grace? {
  last = try order.grace_through
  if not order.applies_to(address) { return none }
  Grace { first: order.from.day_number(), last: last.day_number() }
}

spec fn has_day(graces: [Grace], day: Int) -> Bool {
  any grace in graces { grace.first <= day <= grace.last }
}

spec fn are_in_order(graces: [Grace]) -> Bool {
  every later in 0..graces.size {
    every earlier in 0..later { graces[earlier].first <= graces[later].first }
  }
}

fn find_graces(address: Address, orders: [Order]) -> List<Grace> {
  claim are_in_order(result)
  claim every day: Int { has_day(result, day) == is_grace_day(day, orders, address) }

  orders.filter_map(order => grace_of(order, address)).sorted_by(grace => grace.first)
}

// Since `graces` are in order, one pass follows a run to its end.
fn end_of_run(due: Date, graces: [Grace]) -> Date {
  proved require are_in_order(graces)

  claim if has_day(graces, due.day_number()) {
    due.day_number() <= result.day_number()
      and not has_day(graces, result.day_number() + 1)
      and every day in due.day_number()..=result.day_number() { has_day(graces, day) }
  } else {
    result == due
  }

  var next = Int(due.day_number())
  for done, grace in graces {
    invariant due.day_number() <= next
    invariant every day in due.day_number()..next { has_day(graces, day) }
    invariant every i in 0..done { graces[i].last < next or next < graces[i].first }

    if grace.first <= next <= grace.last { next = grace.last + 1 }
  }

  if next == due.day_number() { due } else { Date.from_day_number(next - 1) }
}

// Returns the policy with its new due dates. Replaying that makes them count everywhere.
pub fn after_grace(policy: Policy, orders: [Order]) -> Policy {
  claim is_after_grace(result, policy, orders)

  graces = find_graces(policy.address, orders)
  installments =
    policy.installments.map(bill => Installment { ..bill, due: end_of_run(bill.due, graces) })
  Policy { ..policy, installments }
}

// Whether these are the installments that moved, and no others.
pub spec fn are_deferrals_of(deferred: [Deferral], policy: Policy, orders: [Order]) -> Bool {
  are_true = every moved in deferred {
    policy.installments.any(bill => bill.due == moved.due and bill.amount == moved.amount)
      and moved.to != moved.due
      and moves_to(moved.due, moved.to, orders, policy.address)
  }

  are_true and every bill in policy.installments {
    moves_to(bill.due, bill.due, orders, policy.address)
      or deferred.any(moved => moved.due == bill.due and moved.amount == bill.amount)
  }
}

// Lists the installments that moved, by old date and then by amount.
pub fn deferrals(policy: Policy, graced: Policy) -> List<Deferral> {
  proved require graced.installments.size == policy.installments.size

  claim every orders: List<Order> {
    if is_after_grace(graced, policy, orders) { are_deferrals_of(result, policy, orders) }
  }

  var deferred = List<Deferral>()
  for i, bill in policy.installments {
    invariant every moved in deferred {
      moved.to != moved.due and any j in 0..i {
        moved.due == policy.installments[j].due
          and moved.amount == policy.installments[j].amount
          and moved.to == graced.installments[j].due
      }
    }

    invariant every j in 0..i {
      graced.installments[j].due == policy.installments[j].due
        or deferred.any(
          moved => moved.due == policy.installments[j].due
            and moved.amount == policy.installments[j].amount
        )
    }

    to = graced.installments[i].due
    if to != bill.due {
      deferred.push(Deferral { due: bill.due, amount: bill.amount, to })
    }
  }

  deferred.sort_by(moved => (moved.due.day_number(), moved.amount))
  deferred
}
