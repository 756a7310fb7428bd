// Decides whether a notice cancels the policy, and when.
import json { Json }
import time { Date }
import ./account { Account, Usd, credit_comes_with_a_receipt, credited, fallen_due, in_hand }
import ./calendar { Minute, day_of, is_weekend }
import ./moratorium { Order, Pause, find_pause, is_protected, names_home }
import ./policy { Notice, Policy, Rules }

pub data Warning { days_given: Int, days_needed: Int }
pub data Paid { at: Minute }
pub data Replaced { on: Date }
pub data Withdrawn { on: Date, order: Text }
pub data Unpaid { takes_effect: Minute, amount: Usd }

pub type Outcome =
  | too_little_warning(Warning)
  | nothing_overdue       // No installment was overdue on the day that it was mailed.
  | paid(Paid)            // What it asked for was paid in time.
  | replaced(Replaced)    // A later notice was mailed while this one was still open.
  | withdrawn(Withdrawn)  // An order withdrew it while it was still open.
  | term_ends_first
  | cancels(Unpaid)
  | already_canceled(Unpaid)  // It would cancel, but the replay found that another got there first.

pub fn Outcome.unpaid(self) -> Unpaid? {
  match self {
    :cancels(unpaid) | :already_canceled(unpaid) => unpaid
    :too_little_warning(_) | :nothing_overdue => none
    :paid(_) | :replaced(_) | :withdrawn(_) | :term_ends_first => none
  }
}

pub data Ruling { notice: Notice, pause: Pause? = none, outcome: Outcome }

pub spec fn gave_enough_warning(notice: Notice, rules: Rules) -> Bool {
  (notice.mailed.day_number() + rules.mailing_days + rules.notice_days) * 24 * 60
    <= Int(notice.cancels)
}

// Whether an order, or the insurer's wait for Monday, bars a cancellation in this minute.
spec fn is_barred(at: Minute, policy: Policy, rules: Rules, orders: [Order]) -> Bool {
  is_protected(orders, policy.address, at) or (rules.waits_for_monday and is_weekend(at))
}

// Whether `at` is the first minute, from the notice's own time on, that's in the term and isn't
// barred.
pub spec fn is_first_chance(
  at: Minute,
  notice: Notice,
  policy: Policy,
  rules: Rules,
  orders: [Order],
) -> Bool {
  notice.cancels <= at
    and policy.term.from <= at < policy.term.until
    and not is_barred(at, policy, rules, orders)
    and every earlier: Minute {
      if notice.cancels <= earlier < at and policy.term.from <= earlier {
        is_barred(earlier, policy, rules, orders)
      }
    }
}

// What was overdue at the start of the day that the notice was mailed.
pub spec fn asked_for(notice: Notice, policy: Policy) -> Usd {
  mailed = Minute.start_of(notice.mailed)
  fallen_due(policy.installments, mailed) - in_hand(policy.payments, mailed)
}

// What's left of that, or of the printed amount if that's less.
pub spec fn left_to_pay(notice: Notice, at: Minute, policy: Policy, rules: Rules) -> Usd {
  mailed = Minute.start_of(notice.mailed)
  of_asked =
    asked_for(notice, policy) - credited(policy.payments, rules.returned_checks, mailed + 1, at)
  printed = notice.amount else return of_asked
  min(of_asked, printed - credited(policy.payments, rules.returned_checks, mailed, at))
}

// Once a notice is paid it stays paid, whatever comes back.
pub spec fn is_paid_by(notice: Notice, at: Minute, policy: Policy, rules: Rules) -> Bool {
  any paid: Minute { paid <= at and left_to_pay(notice, paid, policy, rules) <= 0 }
}

pub spec fn is_void_notice(notice: Notice, policy: Policy, rules: Rules) -> Bool {
  not gave_enough_warning(notice, rules) or asked_for(notice, policy) <= 0
}

// Whether `later` was mailed after the notice, or with it and for a later time, or differs only in
// asking for less.
pub spec fn is_later(later: Notice, notice: Notice) -> Bool {
  if notice.mailed.day_number() != later.mailed.day_number() {
    notice.mailed.day_number() < later.mailed.day_number()
  } else if notice.cancels != later.cancels {
    notice.cancels < later.cancels
  } else {
    later.amount is some(less) and (notice.amount is not some(more) or less < more)
  }
}

// Whether `later` comes after the notice, and either is valid or prints a later time.
pub spec fn follows(later: Notice, notice: Notice, policy: Policy, rules: Rules) -> Bool {
  is_later(later, notice)
    and (not is_void_notice(later, policy, rules) or notice.cancels < later.cancels)
}

// Whether the notice doesn't run out, and the term doesn't end, until some day after this one.
pub spec fn outlasts(
  notice: Notice,
  date: Date,
  policy: Policy,
  rules: Rules,
  orders: [Order],
) -> Bool {
  date.day_number() < day_of(policy.term.until) and every at: Minute {
    if is_first_chance(at, notice, policy, rules, orders) { date.day_number() < day_of(at) }
  }
}

// Whether `later` replaces the notice, unless an order has withdrawn it by that day.
pub spec fn replaces(
  later: Notice,
  notice: Notice,
  policy: Policy,
  rules: Rules,
  orders: [Order],
) -> Bool {
  not is_void_notice(notice, policy, rules)
    and follows(later, notice, policy, rules)
    and outlasts(notice, later.mailed, policy, rules, orders)
    and not is_paid_by(notice, Minute.start_of(later.mailed), policy, rules)
}

// Whether the order withdraws this notice, if it finds it still open.
pub spec fn reaches(order: Order, notice: Notice, policy: Policy) -> Bool {
  order.withdraws_notices
    and names_home(order, policy.address)
    and notice.mailed.day_number() <= order.through.day_number()
}

// The start of the order's first day, or of the mailing day if that's later.
pub spec fn withdrawal_time(order: Order, notice: Notice) -> Minute {
  max(Minute.start_of(order.from), Minute.start_of(notice.mailed))
}

// Whether the order withdraws the notice, unless another already has.
pub spec fn withdraws(
  order: Order,
  notice: Notice,
  policy: Policy,
  rules: Rules,
  orders: [Order],
) -> Bool {
  at = withdrawal_time(order, notice)
  has_run_out = policy.term.until <= at or any end: Minute {
    end <= at and is_first_chance(end, notice, policy, rules, orders)
  }

  reaches(order, notice, policy)
    and not is_void_notice(notice, policy, rules)
    and not is_paid_by(notice, at, policy, rules)
    and not has_run_out
    and not any later in policy.notices {
      replaces(later, notice, policy, rules, orders) and Minute.start_of(later.mailed) < at
    }
}

// Whether the notice is valid, and hasn't been paid, replaced or withdrawn by this minute, which is
// no later than it runs out.
pub spec fn is_open(
  notice: Notice,
  at: Minute,
  policy: Policy,
  rules: Rules,
  orders: [Order],
) -> Bool {
  gave_enough_warning(notice, rules)
    and not is_paid_by(notice, at, policy, rules)
    and not any later in policy.notices {
      replaces(later, notice, policy, rules, orders) and Minute.start_of(later.mailed) <= at
    }
    and not any order in orders {
      reaches(order, notice, policy) and withdrawal_time(order, notice) <= at
    }
}

// Whether this is the minute at which the notice cancels the policy, unless another already has.
pub spec fn runs_out(
  notice: Notice,
  at: Minute,
  policy: Policy,
  rules: Rules,
  orders: [Order],
) -> Bool {
  is_first_chance(at, notice, policy, rules, orders) and is_open(notice, at, policy, rules, orders)
}

// Whether the notice's own time has come by this minute, and it has been barred ever since.
spec fn is_put_off(
  notice: Notice,
  at: Minute,
  policy: Policy,
  rules: Rules,
  orders: [Order],
) -> Bool {
  notice.cancels <= at and every since: Minute {
    if notice.cancels <= since <= at and policy.term.from <= since {
      is_barred(since, policy, rules, orders)
    }
  }
}

// Whether an order protects the home in this minute from an open notice that's been put off.
pub spec fn is_held_up(
  notice: Notice,
  at: Minute,
  policy: Policy,
  rules: Rules,
  orders: [Order],
) -> Bool {
  is_open(notice, at, policy, rules, orders)
    and is_put_off(notice, at, policy, rules, orders)
    and is_protected(orders, policy.address, at)
}

// Whether a ruling says just when its notice is void, is held up, is paid, is replaced, is
// withdrawn and runs out.
pub spec fn Ruling.is_right(self, policy: Policy, rules: Rules, orders: [Order]) -> Bool {
  (@outcome is :too_little_warning(_) | :nothing_overdue) == is_void_notice(@notice, policy, rules)
    and @has_right_pause(policy, rules, orders)
    and @has_right_payment(policy, rules)
    and @has_right_replacement(policy, rules, orders)
    and @has_right_withdrawal(policy, rules, orders)
    and @has_right_demand(policy, rules, orders)
}

spec fn Ruling.has_right_payment(self, policy: Policy, rules: Rules) -> Bool {
  :paid(paid) = @outcome else return true
  left_to_pay(@notice, paid.at, policy, rules) <= 0 and every at: Minute {
    if at < paid.at { left_to_pay(@notice, at, policy, rules) > 0 }
  }
}

spec fn Ruling.has_right_replacement(self, policy: Policy, rules: Rules, orders: [Order]) -> Bool {
  if @outcome is :withdrawn(_) { return true }
  :replaced(replaced) = @outcome else return every later in policy.notices {
    not replaces(later, @notice, policy, rules, orders)
  }

  is_first = every later in policy.notices {
    if replaces(later, @notice, policy, rules, orders) {
      replaced.on.day_number() <= later.mailed.day_number()
    }
  }

  is_first and any later in policy.notices {
    replaces(later, @notice, policy, rules, orders) and later.mailed == replaced.on
  }
}

// Of the orders that withdraw it, the earliest date wins, and then the first that's listed.
spec fn Ruling.has_right_withdrawal(self, policy: Policy, rules: Rules, orders: [Order]) -> Bool {
  :withdrawn(withdrawn) = @outcome
    else return every order in orders { not withdraws(order, @notice, policy, rules, orders) }

  at = Minute.start_of(withdrawn.on)
  any i, order in orders {
    withdraws(order, @notice, policy, rules, orders)
      and withdrawn.order == order.name
      and is_first_to_reach(i, at, @notice, policy, orders)
  }
}

spec fn is_first_to_reach(
  i: Int,
  at: Minute,
  notice: Notice,
  policy: Policy,
  orders: [Order],
) -> Bool {
  every j, order in orders {
    if j == i {
      reaches(order, notice, policy) and withdrawal_time(order, notice) == at
    } else if reaches(order, notice, policy) {
      at < withdrawal_time(order, notice) or (at == withdrawal_time(order, notice) and i < j)
    }
  }
}

spec fn Ruling.has_right_pause(self, policy: Policy, rules: Rules, orders: [Order]) -> Bool {
  has_true_end = if @pause is some(pause) {
    is_put_off(@notice, pause.through, policy, rules, orders)
      and is_protected(orders, policy.address, pause.through)
  }

  has_true_end and every at: Minute {
    if policy.term.contains(at) {
      is_held_up(@notice, at, policy, rules, orders)
        == (@pause is some(pause)
          and @notice.cancels <= at <= pause.through
          and is_protected(orders, policy.address, at)
          and (@outcome is not :paid(paid) or at < paid.at)
          and (@outcome is not :replaced(replaced) or day_of(at) < replaced.on.day_number())
          and (@outcome is not :withdrawn(withdrawn) or day_of(at) < withdrawn.on.day_number()))
    }
  }
}

spec fn Ruling.has_right_demand(self, policy: Policy, rules: Rules, orders: [Order]) -> Bool {
  (:cancels(unpaid) | :already_canceled(unpaid)) = @outcome
    else return every at: Minute { not runs_out(@notice, at, policy, rules, orders) }

  unpaid.amount == left_to_pay(@notice, unpaid.takes_effect, policy, rules)
    and runs_out(@notice, unpaid.takes_effect, policy, rules, orders)
    and every at: Minute {
      if runs_out(@notice, at, policy, rules, orders) { at == unpaid.takes_effect }
    }
}

fn Warning.of(notice: Notice, rules: Rules) -> Warning {
  Warning {
    days_given: time.days_between(notice.mailed, notice.cancels.date()),
    days_needed: rules.notice_days + rules.mailing_days,
  }
}

fn Warning.is_short(self) -> Bool { @days_given < @days_needed }

fn is_valid(notice: Notice, policy: Policy, rules: Rules) -> Bool {
  claim result == not is_void_notice(notice, policy, rules)

  not Warning.of(notice, rules).is_short()
    and policy.account(rules).overdue(Minute.start_of(notice.mailed)) > 0
}

// `demanded` is what was overdue at 00:00 on the mailing day, so it already allows for a payment in
// that minute. A printed amount doesn't.
fn remainder(notice: Notice, demanded: Usd, account: Account, at: Minute) -> Usd {
  mailed = Minute.start_of(notice.mailed)
  of_demanded = demanded - account.paid_between(mailed + 1, at)
  printed = notice.amount else return of_demanded
  min(of_demanded, printed - account.paid_between(mailed, at))
}

fn can_replace(later: Notice, notice: Notice, policy: Policy, rules: Rules) -> Bool {
  claim result == follows(later, notice, policy, rules)

  notice.mailing_order() < later.mailing_order()
    and (notice.cancels < later.cancels or is_valid(later, policy, rules))
}

spec fn are_in_mailing_order(notices: [Notice]) -> Bool {
  every later in 0..notices.size {
    every earlier in 0..later { not is_later(notices[earlier], notices[later]) }
  }
}

// Whether `next` is the position of the first notice that follows the one at `i`, or else the end.
spec fn is_first_follower(
  next: Int,
  i: Int,
  notices: [Notice],
  policy: Policy,
  rules: Rules,
) -> Bool {
  0 <= i < next <= notices.size
    and (next == notices.size or follows(notices[next], notices[i], policy, rules))
    and every j in i + 1..next { not follows(notices[j], notices[i], policy, rules) }
}

// If one notice can't replace another, then neither can those that can't replace the first.
// Skipping them keeps this linear, however many void notices there are.
fn first_followers(notices: [Notice], policy: Policy, rules: Rules) -> List<Int> {
  proved require are_in_mailing_order(notices)

  claim result.size == notices.size
  claim every i, next in result { is_first_follower(next, i, notices, policy, rules) }

  var followers = List.filled(notices.size, Int(notices.size))
  for i in reverse 0..notices.size {
    invariant every j in i..notices.size {
      is_first_follower(followers[j], j, notices, policy, rules)
    }

    var next = i + 1
    while next < notices.size and not can_replace(notices[next], notices[i], policy, rules) {
      invariant i < next <= notices.size
      invariant every j in i + 1..next { not follows(notices[j], notices[i], policy, rules) }

      next = followers[next]
    }

    followers[i] = next
  }

  followers
}

// Whether `next` is the first to be mailed of the notices that follow this one.
spec fn is_next(next: Notice?, notice: Notice, policy: Policy, rules: Rules) -> Bool {
  is_first = every later in policy.notices {
    if follows(later, notice, policy, rules) {
      next is some(first) and first.mailed.day_number() <= later.mailed.day_number()
    }
  }

  is_first
    and if next is some(first) {
      policy.notices.has(first) and follows(first, notice, policy, rules)
    }
}

// Judges each of a policy's notices. It's for the replay to say which find it already canceled.
pub fn judge_all(policy: Policy, rules: Rules, orders: [Order]) -> List<Ruling> {
  claim result.size == policy.notices.size and every i, ruling in result {
    ruling.notice == policy.notices[i]
      and ruling.is_right(policy, rules, orders)
      and ruling.outcome is not :already_canceled(_)
  }

  mailings = policy.notices.sorted_by(notice => notice.mailing_order())
  followers = first_followers(mailings, policy, rules)
  policy.notices.map(notice => {
    position = mailings.partition_point(other => other.mailing_order() < notice.mailing_order())
    next = mailings.get(followers[position])

    // These make the proof quicker and steadier.
    prove position < mailings.size and mailings[position].mailing_order() == notice.mailing_order()
    prove is_next(next, notice, policy, rules)

    judge(notice, next, policy, rules, orders)
  })
}

// If any notice replaces this one, `next` does, since the others were mailed no sooner.
fn judge(notice: Notice, next: Notice?, policy: Policy, rules: Rules, orders: [Order]) -> Ruling {
  proved require is_next(next, notice, policy, rules)

  claim result.notice == notice
  claim result.is_right(policy, rules, orders)
  claim (result.outcome is :too_little_warning(_)) == not gave_enough_warning(notice, rules)
  claim (result.outcome is :nothing_overdue)
    == (gave_enough_warning(notice, rules) and asked_for(notice, policy) <= 0)

  // A notice cancels exactly if it's valid and runs out, without being paid, replaced or withdrawn.
  claim if result.outcome is :cancels(unpaid) {
    runs_out(notice, unpaid.takes_effect, policy, rules, orders)
      and unpaid.amount == left_to_pay(notice, unpaid.takes_effect, policy, rules)
  }

  claim every at: Minute {
    if runs_out(notice, at, policy, rules, orders) {
      result.outcome is :cancels(unpaid) and unpaid.takes_effect == at
    }
  }

  // A notice only outlasts the term if orders, or the wait for Monday, bar what was left of it.
  claim if result.outcome is :term_ends_first {
    every at: Minute {
      if notice.cancels <= at and policy.term.contains(at) { is_barred(at, policy, rules, orders) }
    }
  }

  warning = Warning.of(notice, rules)
  if warning.is_short() {
    return Ruling { notice, outcome: :too_little_warning(warning) }
  }

  account = policy.account(rules)
  mailed = Minute.start_of(notice.mailed)
  demanded = account.overdue(mailed)
  if demanded <= 0 { return Ruling { notice, outcome: :nothing_overdue } }

  due = max(notice.cancels, policy.term.from)
  var pause = find_pause(orders, policy.address, due)
  unpaused = after_pause(due, pause, policy)
  deadline = if rules.waits_for_monday {
    wait_for_monday(unpaused, edit pause, policy, orders)
  } else {
    unpaused
  }

  paid =
    account.first_receipt(at => at <= deadline and remainder(notice, demanded, account, at) <= 0)

  // Credit only grows when a payment arrives, so no other minute can be the first.
  prove every at: Minute {
    if at <= deadline and left_to_pay(notice, at, policy, rules) <= 0 {
      paid is some(first) and first <= at
    }
  } by {
    credit_comes_with_a_receipt(policy.payments, rules.returned_checks, mailed, at)
    credit_comes_with_a_receipt(policy.payments, rules.returned_checks, mailed + 1, at)
  }

  prove every at: Minute {
    if at <= deadline {
      is_paid_by(notice, at, policy, rules) == (paid is some(first) and first <= at)
    }
  }

  prove every at: Minute {
    if is_first_chance(at, notice, policy, rules, orders) { at == deadline }
  }

  prove if deadline < policy.term.until { is_first_chance(deadline, notice, policy, rules, orders) }
  prove every later in policy.notices {
    outlasts(notice, later.mailed, policy, rules, orders)
      == (Minute.end_of(later.mailed) < deadline)
  }

  replaced: Date? = if next is some(later) and is_open_on(later.mailed, deadline, paid) {
    later.mailed
  } else {
    none
  }

  outcome: Outcome = if first_withdrawal(notice, policy, orders) is some(withdrawn)
      and can_withdraw_on(withdrawn.on, deadline, paid, replaced) {
    :withdrawn(withdrawn)
  } else if replaced is some(on) {
    :replaced(Replaced { on })
  } else if paid is some(at) {
    :paid(Paid { at })
  } else if deadline == policy.term.until {
    :term_ends_first
  } else {
    :cancels(Unpaid {
      takes_effect: deadline,
      amount: remainder(notice, demanded, account, deadline),
    })
  }

  // These are far quicker to prove one at a time.
  spec ruling = Ruling { notice, pause, outcome }
  prove ruling.has_right_pause(policy, rules, orders)
  prove ruling.has_right_replacement(policy, rules, orders)
  prove ruling.has_right_withdrawal(policy, rules, orders)
  prove ruling.has_right_demand(policy, rules, orders)

  Ruling { notice, pause, outcome }
}

// When a cancellation that's due would take effect, or the term's end if that comes first.
fn after_pause(due: Minute, pause: Pause?, policy: Policy) -> Minute {
  Minute(min(if pause is some(held) { held.through + 1 } else { due }, policy.term.until))
}

// Whether the pause lasts through each protected minute from one time up to another.
spec fn is_in_pause(
  from: Minute,
  until: Minute,
  pause: Pause?,
  policy: Policy,
  orders: [Order],
) -> Bool {
  every at: Minute {
    if from <= at < until and is_protected(orders, policy.address, at) {
      pause is some(held) and at <= held.through
    }
  }
}

// Whether the pause ends in a protected minute, and only weekends and orders lead up to that.
spec fn ends_a_wait(pause: Pause?, from: Minute, policy: Policy, orders: [Order]) -> Bool {
  held = pause else return false
  from < policy.term.until
    and from <= held.through
    and is_protected(orders, policy.address, held.through)
    and every at: Minute {
      if from <= at <= held.through { is_weekend(at) or is_protected(orders, policy.address, at) }
    }
}

// An order may begin at any midnight in the wait, and its stretch of protection joins the pause. It
// may itself end on a weekend, so a cancellation can wait more than once.
fn wait_for_monday(from: Minute, edit pause: Pause?, policy: Policy, orders: [Order]) -> Minute {
  proved require from <= policy.term.until
  proved require from == policy.term.until or not is_protected(orders, policy.address, from)

  claim from <= result <= policy.term.until
  claim if result < policy.term.until {
    not is_weekend(result) and not is_protected(orders, policy.address, result)
  }

  claim every earlier: Minute {
    if from <= earlier < result {
      is_weekend(earlier) or is_protected(orders, policy.address, earlier)
    }
  }

  // The pause takes in all the protection that the cancellation waits through, and no other.
  claim is_in_pause(from, result, pause, policy, orders)
  claim pause == old pause or ends_a_wait(pause, from, policy, orders)

  var at = from
  while at < policy.term.until and at.end_of_weekend() is some(noon) {
    // Each step begins unprotected and stays within its day, so it passes over no order.
    invariant at == policy.term.until or not is_protected(orders, policy.address, at)
    decreases Int(policy.term.until) - Int(at)

    next = min(Minute.end_of(at.date()) + 1, noon)
    if next >= policy.term.until { return policy.term.until }

    stretch = find_pause(orders, policy.address, next)
    at = after_pause(next, stretch, policy)
    if stretch is some(later) {
      if edit pause is some(earlier) { earlier.take_in(later) } else { pause = later }
    }
  }

  at
}

// Whether a notice was unpaid when this day began, and runs out on a later day.
fn is_open_on(date: Date, deadline: Minute, paid: Minute?) -> Bool {
  Minute.end_of(date) < deadline and (paid is not some(at) or Minute.start_of(date) < at)
}

// If any order withdraws the notice, this one does, since the others come to it no sooner.
fn first_withdrawal(notice: Notice, policy: Policy, orders: [Order]) -> Withdrawn? {
  claim if result is some(first) {
    any i, order in orders {
      first.order == order.name
        and is_first_to_reach(i, Minute.start_of(first.on), notice, policy, orders)
    }
  } else {
    every order in orders { not reaches(order, notice, policy) }
  }

  var first: Withdrawn? = none
  spec var position = 0
  for done, order in orders {
    invariant if first is some(found) {
      0 <= position < done
        and found.order == orders[position].name
        and is_first_to_reach(position, Minute.start_of(found.on), notice, policy, orders[..done])
    } else {
      every i in 0..done { not reaches(orders[i], notice, policy) }
    }

    if not order.withdraws_notices or order.through < notice.mailed { continue }
    on = max(order.from, notice.mailed)
    if (first is not some(found) or on < found.on) and order.applies_to(policy.address) {
      first = Withdrawn { on, order: order.name }
      spec position = done
    }
  }

  first
}

// Whether a notice was unpaid and hadn't run out when this day began, and wasn't replaced before
// it.
fn can_withdraw_on(date: Date, deadline: Minute, paid: Minute?, replaced: Date?) -> Bool {
  midnight = Minute.start_of(date)
  midnight < deadline
    and (paid is not some(at) or midnight < at)
    and (replaced is not some(on) or midnight <= Minute.start_of(on))
}

pub Outcome is Json { tag = :member("type") }
