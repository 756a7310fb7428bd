// A slow model of the rules, which shares only the input types with the library. It's a clerk who
// goes through the calendar in order, with a running balance and a pile of open notices.
import time { Date }
import ./account { Payment, Usd }
import ./calendar { Minute }
import ./moratorium { Order }
import ./policy { Policy, Rules }

// The model only looks at these times of day. Every event has to be at one.
pub const times_of_day = [0, 1, 720, 1439]

pub fn ticks_from(first_day: Int, days: Int) -> List<Minute> {
  var all = List<Minute>()
  for day in first_day..first_day + days {
    for time_of_day in times_of_day { all.push(Minute(day * 1440 + time_of_day)) }
  }

  all
}

data OpenNotice { cancels: Minute, left_to_pay: Usd }

data Clerk {
  balance: Usd = 0,
  bad_checks: Usd = 0,  // The part of the payments in the balance that won't count.
  open: List<OpenNotice> = [],
  canceled: Minute? = none,
  covered: Set<Minute> = Set(),
}

fn day_number(at: Minute) -> Int { Int(at).floor_div(1440) }

fn begins(date: Date, now: Minute) -> Bool { date.day_number() * 1440 == Int(now) }

fn is_worthless(payment: Payment, rules: Rules) -> Bool {
  payment.returned is not none and rules.returned_checks is :never_paid
}

fn Clerk.post(edit self, now: Minute, policy: Policy, rules: Rules) {
  for bill in policy.installments {
    if (bill.due.day_number() + 1) * 1440 == Int(now) { @balance += bill.amount }
  }

  for payment in policy.payments {
    if payment.returned is some(date) {
      if date.day_number() == day_number(payment.received) { continue }
      if begins(date, now) {
        @balance += payment.amount
        if is_worthless(payment, rules) { @bad_checks -= payment.amount }
      }
    }

    if payment.received != now { continue }
    @balance -= payment.amount
    if is_worthless(payment, rules) {
      @bad_checks += payment.amount
    } else {
      for edit notice in @open { notice.left_to_pay -= payment.amount }
    }
  }

  for notice in policy.notices {
    warning = day_number(notice.cancels) - notice.mailed.day_number() - rules.mailing_days
    if begins(notice.mailed, now) and warning >= rules.notice_days {
      @open.push(OpenNotice { cancels: notice.cancels, left_to_pay: @balance })
    }
  }

  @open.retain(notice => notice.left_to_pay > 0)
}

fn is_sheltered(now: Minute, policy: Policy, orders: [Order]) -> Bool {
  home = policy.address
  orders.any(order => {
    is_listed = order.areas.has(:statewide)
      or order.areas.has(:county(home.county))
      or order.areas.has(:zip(home.zip))
    is_listed
      and order.state == home.state
      and order.from.day_number() <= day_number(now) <= order.through.day_number()
  })
}

// Returns the ticks at which the policy was in force.
pub fn covered_ticks(
  ticks: [Minute],
  policy: Policy,
  rules: Rules,
  orders: [Order],
) -> Set<Minute> {
  var clerk = Clerk {}
  for now in ticks {
    clerk.post(now, policy, rules)
    if now < policy.term.from or now >= policy.term.until { continue }

    if clerk.canceled is some(since) and clerk.balance + clerk.bad_checks <= 0 {
      waited = Int(now) - Int(since)
      if waited <= rules.no_gap_days * 1440 {
        clerk.covered.extend(ticks.filter(at => since <= at < now))
      }

      if waited <= rules.reinstatement_days * 1440 { clerk.canceled = none }
    }

    is_due = clerk.open.any(notice => notice.cancels <= now)
    if clerk.canceled is none and is_due and not is_sheltered(now, policy, orders) {
      clerk.canceled = now
    }

    if clerk.canceled is none { clerk.covered.add(now) }
  }

  clerk.covered
}
