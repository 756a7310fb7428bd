// A slow model of the rules, which shares only the input types with the library. It's a clerk who
// goes through the calendar in order, with a running balance and a pile of valid notices.
import time { Date }
import ./account { Payment, Usd }
import ./calendar { Minute }
import ./moratorium { Order }
import ./policy { Notice, Policy, Rules }

// The model only looks at these times of day. Every event has to be at one.
pub const times_of_day = [0, 1, 720, 1439]

pub fn ticks_from(first_day: Int, days: Int) -> List<Minute> {
  var all = List<Minute>()
  for day in first_day..first_day + days {
    for time_of_day in times_of_day { all.push(Minute(day * 1440 + time_of_day)) }
  }

  all
}

pub data FiledNotice {
  notice: Notice,
  left_to_pay: Usd,
  sent_in: Usd = 0,  // What counts toward a printed amount.
  paid: Minute? = none,
  ran_out: Minute? = none,
  replaced: Date? = none,
  withdrawn: (Date, Text)? = none,  // The date, and the order's name.
  held_at: List<Minute> = [],  // The ticks at which an order kept it from canceling the policy.
}

fn FiledNotice.is_open(self) -> Bool { @paid is none and @replaced is none and @withdrawn is none }

fn FiledNotice.remainder(self) -> Usd {
  if @notice.amount is some(printed) and printed - @sent_in < @left_to_pay {
    printed - @sent_in
  } else {
    @left_to_pay
  }
}

pub fn FiledNotice.paid_in_time(self) -> Minute? {
  if @replaced is not none { return none }
  paid = try @paid
  if @ran_out is some(deadline) and deadline < paid { none } else { paid }
}

pub data Clerk {
  balance: Usd = 0,
  coming_due: Usd = 0,  // What has been billed, and isn't in the balance yet.
  bad_checks: Usd = 0,  // The part of the payments in the balance that won't count.
  pile: List<FiledNotice> = [],
  canceled: Minute? = none,
  waited: Int = 0,               // The minutes that have counted since the cancellation.
  covered: Set<Minute> = Set(),  // The ticks at which the policy was in force.
}

fn day_number(at: Minute) -> Int { Int(at).floor_div(1440) }

fn begins(date: Date, now: Minute) -> Bool { date.day_number() * 1440 == Int(now) }

fn is_worthless(payment: Payment, rules: Rules) -> Bool {
  payment.returned is not none and rules.returned_checks is :never_paid
}

// A bill waits overnight for as long as both that day and the next are grace days.
pub fn waits_overnight(day: Int, policy: Policy, orders: [Order]) -> Bool {
  [day, day + 1].all(either => orders.any(order => {
    order.grace_through is some(last)
      and is_for_home(order, policy)
      and order.from.day_number() <= either <= last.day_number()
  }))
}

fn Clerk.close_books(edit self, day: Date, policy: Policy, orders: [Order]) {
  for bill in policy.installments {
    if bill.due == day { @coming_due += bill.amount }
  }

  if not waits_overnight(day.day_number(), policy, orders) {
    @balance += @coming_due
    @coming_due = 0
  }
}

fn Clerk.post(edit self, now: Minute, policy: Policy, rules: Rules) {
  var just_in = Usd(0)
  for payment in policy.payments {
    if payment.returned is some(date) {
      if date.day_number() == day_number(payment.received) { continue }
      if begins(date, now) {
        @balance += payment.amount
        if is_worthless(payment, rules) {
          @bad_checks -= payment.amount
        } else {
          for edit filed in @pile {
            was_credited = filed.notice.mailed.day_number() * 1440 < Int(payment.received)
            if was_credited { filed.left_to_pay += payment.amount }
            if filed.notice.mailed <= payment.received.date() { filed.sent_in -= payment.amount }
          }
        }
      }
    }

    if payment.received != now { continue }
    @balance -= payment.amount
    if is_worthless(payment, rules) {
      @bad_checks += payment.amount
    } else {
      just_in += payment.amount
      for edit filed in @pile { filed.left_to_pay -= payment.amount }
    }
  }

  for notice in policy.notices {
    warning = day_number(notice.cancels) - notice.mailed.day_number() - rules.mailing_days
    if begins(notice.mailed, now) and warning >= rules.notice_days and @balance > 0 {
      @pile.push(FiledNotice { notice, left_to_pay: @balance })
    }
  }

  for edit filed in @pile { filed.sent_in += just_in }
}

fn Clerk.go_through_pile(edit self, now: Minute, policy: Policy, rules: Rules, orders: [Order]) {
  for edit filed in @pile {
    if filed.is_open() and filed.remainder() <= 0 { filed.paid = now }

    is_due = filed.notice.cancels <= now
      and policy.term.from <= now
      and may_cancel(now, policy, rules, orders)
    if filed.ran_out is none and (is_due or now == policy.term.until) { filed.ran_out = now }

    if filed.is_open() and filed.ran_out is none {
      order = orders.first_where(order => order.withdraws_notices and shelters(order, now, policy))
        else continue
      filed.withdrawn = (now.date(), order.name)
    }
  }
}

fn Clerk.note_held_notices(edit self, now: Minute) {
  for edit filed in @pile {
    if filed.is_open() and filed.notice.cancels <= now { filed.held_at.push(now) }
  }
}

fn only_prints_less(sent: Notice, other: Notice) -> Bool {
  less = sent.amount else return false
  sent == Notice { ..other, amount: less } and (other.amount is not some(more) or less < more)
}

// This waits for the end of the day, when the clerk knows which notices ran out during it.
fn Clerk.set_aside_replaced(edit self, today: Date, policy: Policy) {
  filed_today = @pile.map(filed => filed.notice).filter(notice => notice.mailed == today)
  sent_today = policy.notices.filter(notice => notice.mailed == today)
  for edit filed in @pile {
    was_paid = filed.paid is some(at) and Int(at) <= today.day_number() * 1440
    was_set_aside = filed.replaced is not none or filed.withdrawn is not none
    is_followed = sent_today.any(sent => sent.cancels > filed.notice.cancels)
      or (filed.notice.mailed != today and not filed_today.is_empty())
      or filed_today.any(sent => only_prints_less(sent, filed.notice))
    if is_followed and not was_paid and filed.ran_out is none and not was_set_aside {
      filed.replaced = today
      filed.held_at.retain(at => at.date() < today)
    }
  }
}

pub fn is_for_home(order: Order, policy: Policy) -> Bool {
  home = policy.address
  is_listed = order.areas.has(:statewide)
    or order.areas.has(:county(home.county))
    or order.areas.has(:zip(home.zip))
  is_listed and order.state == home.state
}

fn shelters(order: Order, now: Minute, policy: Policy) -> Bool {
  is_for_home(order, policy)
    and order.from.day_number() <= day_number(now) <= order.through.day_number()
}

fn is_sheltered(now: Minute, policy: Policy, orders: [Order]) -> Bool {
  orders.any(order => shelters(order, now, policy))
}

// The orders that shelter the home, in turn, from a notice's own time until it runs out, and on to
// the end of that protection.
pub fn FiledNotice.held_by(self, policy: Policy, orders: [Order]) -> List<Order> {
  end = min(@ran_out else policy.term.until, policy.term.until)
  var held = List<Order>(), now = max(@notice.cancels, policy.term.from)
  loop {
    is_still_held = held.last() is some(last) and shelters(last, now, policy)
    if not is_still_held
        and orders.first_where(order => shelters(order, now, policy)) is some(next) {
      held.push(next)
    }

    was_sheltered = is_sheltered(now, policy, orders)
    now = Minute((day_number(now) + 1) * 1440)
    if now >= end and not was_sheltered { return held }
  }
}

pub fn is_weekend(now: Minute) -> Bool {
  match now.date().weekday() {
    6 | 7 => true
    1 => Int(now).floor_mod(1440) < 720
    else => false
  }
}

fn may_cancel(now: Minute, policy: Policy, rules: Rules, orders: [Order]) -> Bool {
  not is_sheltered(now, policy, orders) and not (rules.waits_for_monday and is_weekend(now))
}

pub fn work_through(ticks: [Minute], policy: Policy, rules: Rules, orders: [Order]) -> Clerk {
  var clerk = Clerk {}
  for i, now in ticks {
    if ticks.get(i - 1) is some(before) {
      if before.date() != now.date() { clerk.close_books(before.date(), policy, orders) }
      is_stopped =
        orders.any(order => order.extends_reinstatement and shelters(order, before, policy))
      if not is_stopped { clerk.waited += Int(now) - Int(before) }
    }

    clerk.post(now, policy, rules)
    clerk.go_through_pile(now, policy, rules, orders)
    if Int(now).floor_mod(1440) == 1439 { clerk.set_aside_replaced(now.date(), policy) }
    if now < policy.term.from or now >= policy.term.until { continue }

    if clerk.canceled is some(since) and clerk.balance + clerk.bad_checks <= 0 {
      if clerk.waited <= rules.no_gap_days * 1440 {
        clerk.covered.extend(ticks.filter(at => since <= at < now))
      }

      if clerk.waited <= rules.reinstatement_days * 1440 { clerk.canceled = none }
    }

    is_due = clerk.pile.any(filed => filed.is_open() and filed.notice.cancels <= now)
    if clerk.canceled is none and is_due and may_cancel(now, policy, rules, orders) {
      clerk.canceled = now
      clerk.waited = 0
    }

    if clerk.canceled is none {
      clerk.covered.add(now)
      if is_due and is_sheltered(now, policy, orders) { clerk.note_held_notices(now) }
    }
  }

  clerk
}
