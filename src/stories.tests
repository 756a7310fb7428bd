// Tests the whole library on made-up policies. Most are crowded into a month, so ties are common.
import random { Rng }
import time { Date }
import ./account { Amount, Installment, Payment, ReturnedChecks, Usd }
import ./calendar { Minute }
import ./coverage { Assessment, assess }
import ./fixtures { day, home }
import ./losses { Reason }
import ./model
import ./moratorium { Area, Order, Pause }
import ./policy { Loss, Notice, Policy, Rules }
import ./quote { Arrears, Quote }
import ./timeline { Span }

// The first three kinds have plain orders, and differ in their setting. The next two borrow those
// settings. The last two retell stories of the kinds above them.
table Kind          | count: Int {
  crowded           | 3000  // It all happens within a month.
  long              | 3000  // It lasts over a year, and its insurer's windows are as much longer.
  hard_up           | 3000  // It's crowded, and most of its checks come back.
  order_terms       | 4500  // Its orders may withdraw notices, give grace or stop the clock.
  storm_after_lapse | 1500  // The same, and one stops the clock soon after a cancellation.
  monday            | 5000  // Its insurer waits for Monday.
  printed_amounts   | 4000  // Its notices print amounts.
}

// Each story has a seed of its own. They're handed out from 0, in the order of the table.
fn Kind.first_seed(self) -> Int { Kind.all[..Int(self)].sum(kind => kind.count) }

fn Kind.of(seed: Int) -> Kind {
  Kind.all.last_where(kind => kind.first_seed() <= seed) else panic("not a seed")
}

fn seeds_of(kinds: [Kind]) -> List<Int> {
  kinds.flat_map(kind => List.filled_by(kind.count, i => kind.first_seed() + i))
}

// The stories that a kind retells are evenly spaced among all those above it.
fn Kind.retold_seed(self, seed: Int) -> Int { (seed - @first_seed()) * @first_seed() / @count }

// A story lasts 32 steps of `pace` days each. A household that's hard up sends more checks, each
// for the least amount, and most of them come back.
data Setting { first_day: Int, pace: Int, is_hard_up: Bool = false }

fn Setting.of(seed: Int) -> Setting {
  match Kind.of(seed) {
    :crowded => Setting { first_day: 0, pace: 1 }
    :hard_up => Setting { first_day: 0, pace: 1, is_hard_up: true }
    :long => {
      // It takes in the calendar's first day, the start of 1970 or a leap day, or else it falls in
      // the last years.
      first_day = day(["0000-01-01", "1969-06-01", "2027-09-01", "9998-01-01"][seed % 4])
      Setting { first_day: first_day.day_number(), pace: 15 }
    }
    // These borrow the setting of a story with plain orders. Each kind has too few seeds to reach
    // all three settings one seed at a time, so they go in strides of 7.
    :order_terms | :storm_after_lapse => Setting.of(seed * 7 % Kind.order_terms.first_seed())
    :monday | :printed_amounts => panic("a retold story keeps its setting")
  }
}

fn Setting.days(self) -> Int { 32 * @pace }

fn Setting.ticks(self) -> List<Minute> { model.ticks_from(@first_day, @days()) }

fn Setting.date(self, day: Int) -> Date { Date.from_day_number(@first_day + day) }

fn Setting.some_days(self, from: Int, until: Int, edit rng: Rng) -> Int {
  from * @pace + rng.below((until - from) * @pace)
}

fn Setting.some_time_on(self, day: Int, edit rng: Rng) -> Minute {
  Minute((@first_day + day) * 1440 + model.times_of_day[rng.below(4)])
}

fn some_amount(edit rng: Rng) -> Amount { Usd(50 * (1 + rng.below(3))) }

fn Setting.some_payment(self, edit rng: Rng) -> Payment {
  day = @some_days(0, 32, edit rng)
  bounces = rng.below(4) < if @is_hard_up { 3 } else { 1 }
  returned: Date? = if bounces { @date(day + @some_days(0, 6, edit rng)) } else { none }
  received = @some_time_on(day, edit rng)
  Payment { received, amount: if @is_hard_up { 50 } else { some_amount(edit rng) }, returned }
}

fn Setting.some_notice(self, edit rng: Rng) -> Notice {
  day = @some_days(1, 25, edit rng)
  Notice { mailed: @date(day), cancels: @some_time_on(day + @some_days(-1, 7, edit rng), edit rng) }
}

fn Setting.some_order(self, edit rng: Rng) -> Order {
  day = @some_days(0, 32, edit rng)
  is_elsewhere = rng.below(6) == 0
  areas: List<Area> = if is_elsewhere {
    [:statewide, :county("13071"), :county("13015"), :zip("33901"), :zip("33902")]
  } else {
    [:statewide, :county("12071"), :county("12015"), :zip("33901"), :zip("33902")]
  }

  Order {
    name: "EO {day}",
    state: if is_elsewhere { "GA" } else { "FL" },
    areas: List.filled_by(1 + rng.below(2), _ => areas[rng.below(areas.size)]),
    from: @date(day),
    through: @date(day + @some_days(0, 8, edit rng)),
  }
}

fn Setting.with_some_terms(self, take order: Order, edit rng: Rng) -> Order {
  order.withdraws_notices = rng.below(3) == 0
  order.extends_reinstatement = rng.below(2) == 0
  if rng.below(3) == 0 {
    order.grace_through = order.from.plus_days(@some_days(0, 8, edit rng))
  }

  order
}

data Story { setting: Setting, policy: Policy, rules: Rules, orders: List<Order>, now: Minute }

fn Story.new(seed: Int) -> Story {
  var rng = random.new(u64(seed))
  kind = Kind.of(seed)
  var story = if kind is :monday | :printed_amounts {
    Story(kind.retold_seed(seed))
  } else {
    Story.without_orders(seed, edit rng)
  }

  match kind {
    :crowded | :long | :hard_up => story.add_plain_orders(edit rng)
    :order_terms => story.add_orders_with_terms(edit rng)
    :storm_after_lapse => {
      story.add_orders_with_terms(edit rng)
      story.add_storm_after_lapse(edit rng)
    }
    :monday => {
      story.rules.waits_for_monday = true
      if rng.below(2) == 0 { story.add_storms_on_weekends(edit rng) }
    }
    :printed_amounts => story.print_amounts(edit rng)
  }

  story
}

// A story has a loss at every tick so far.
fn Story.without_orders(seed: Int, edit rng: Rng) -> Story {
  setting = Setting.of(seed)
  now = setting.some_time_on(setting.some_days(8, 32, edit rng), edit rng)
  no_gap_days = setting.some_days(0, 4, edit rng)
  rules = Rules {
    notice_days: setting.some_days(0, 4, edit rng),
    mailing_days: setting.some_days(0, 2, edit rng),
    reinstatement_days: no_gap_days + setting.some_days(0, 10, edit rng),
    no_gap_days,
    returned_checks: ReturnedChecks.all[rng.below(2)],
  }

  checks = rng.below(if setting.is_hard_up { 30 } else { 9 })
  var payments = List.filled_by(checks, _ => setting.some_payment(edit rng))
  payments.retain(payment => payment.received <= now)
  for edit payment in payments {
    if payment.returned is some(date) and date > now.date() { payment.returned = none }
  }

  policy = Policy {
    number: "HO-{seed}",
    address: home(),
    term: Span {
      from: setting.some_time_on(setting.some_days(0, 5, edit rng), edit rng),
      until: setting.some_time_on(setting.some_days(24, 30, edit rng), edit rng),
    },
    installments: List.filled_by(rng.below(7), _ => Installment {
      due: setting.date(setting.some_days(0, 22, edit rng)),
      amount: some_amount(edit rng),
    }),
    payments,
    notices: List
      .filled_by(rng.below(7), _ => setting.some_notice(edit rng))
      .filter(notice => notice.mailed <= now.date()),
    losses: setting.ticks().filter(at => at <= now).map(at => Loss { id: "", at }),
  }

  Story { setting, policy, rules, orders: [], now }
}

fn Story.add_plain_orders(edit self, edit rng: Rng) {
  @orders = List.filled_by(rng.below(4), _ => @setting.some_order(edit rng))
}

fn Story.add_orders_with_terms(edit self, edit rng: Rng) {
  @orders = List.filled_by(
    1 + rng.below(6),
    _ => @setting.with_some_terms(@setting.some_order(edit rng), edit rng),
  )
}

// Chance seldom stops the clock between a cancellation and a payment. So this adds an early notice,
// an order that begins soon after its time, and a late check for all that could be owed.
fn Story.add_storm_after_lapse(edit self, edit rng: Rng) {
  setting = @setting
  day = 1 + @rules.notice_days + @rules.mailing_days + setting.some_days(0, 3, edit rng)
  @policy.installments.push(Installment { due: setting.date(0), amount: 500 })
  @policy.notices.push(Notice {
    mailed: setting.date(1),
    cancels: setting.some_time_on(day, edit rng),
  })

  from = day + 1 + setting.some_days(0, 4, edit rng)
  @orders.push(Order {
    name: "storm",
    state: "FL",
    areas: [:statewide],
    from: setting.date(from),
    through: setting.date(from + setting.some_days(0, 6, edit rng)),
    extends_reinstatement: true,
  })

  received = setting.some_time_on(from + setting.some_days(0, 14, edit rng), edit rng)
  if received <= @now { @policy.payments.push(Payment { received, amount: 1500 }) }
}

// Chance seldom begins an order during the wait for Monday. So this adds one for about half of the
// Sundays and Mondays that closely follow a notice's time.
fn Story.add_storms_on_weekends(edit self, edit rng: Rng) {
  for notice in @policy.notices {
    first = notice.cancels.date().day_number() - @setting.first_day
    for day in first + 1..first + 10 {
      from = @setting.date(day)
      if from.weekday() is not (7 | 1) or rng.below(2) == 0 { continue }
      @orders.push(Order {
        name: "weekend {day}",
        state: "FL",
        areas: [:statewide],
        from,
        through: @setting.date(day + rng.below(7)),
        withdraws_notices: rng.below(6) == 0,
      })
    }
  }
}

// Chance seldom gives notices that differ only in amount, or a payment just as a mailing day
// begins. So this adds some of each.
fn Story.print_amounts(edit self, edit rng: Rng) {
  @policy.notices += @policy.notices.filter(_ => rng.below(4) == 0)
  for edit notice in @policy.notices {
    if rng.below(4) != 0 { notice.amount = some_amount(edit rng) }
    if rng.below(6) == 0 {
      returned: Date? = if rng.below(3) == 0 { @now.date() } else { none }
      @policy.payments.push(Payment {
        received: Minute.start_of(notice.mailed),
        amount: 50,
        returned,
      })
    }
  }
}

fn Story.assess(self) -> Assessment { assess(@policy, @rules, @orders, @now) }

test "the timeline and each loss agree with the model" {
  var reasons = Set<Reason>()
  for seed in seeds_of(Kind.all) {
    story = Story(seed)
    found = story.assess()
    ticks = story.setting.ticks()
    covered = model.work_through(ticks, story.policy, story.rules, story.orders).covered
    for at in ticks {
      around = found.timeline.periods.filter(period => period.span.from <= at < period.span.until)
      expect (seed, around.size) == (seed, if story.policy.term.contains(at) { 1 } else { 0 })
      expect (seed, around.any(period => period.is_covered)) == (seed, covered.has(at))
    }

    for answer in found.losses {
      expected = covered.has(answer.loss.at)
      expect (seed, answer.in_force, answer.reason.is_in_force) == (seed, expected, expected)
      reasons.add(answer.reason)
    }
  }

  expect reasons == Set.of(Reason.all)
}

test "each notice is paid, replaced or withdrawn just when the model says" {
  for seed in seeds_of(Kind.all) {
    story = Story(seed)
    pile = model.work_through(story.setting.ticks(), story.policy, story.rules, story.orders).pile
    for ruling in story.assess().notices {
      filed = pile.first_where(filed => filed.notice == ruling.notice)
      paid: Minute? = if ruling.outcome is :paid(paid) { paid.at } else { none }
      replaced: Date? = if ruling.outcome is :replaced(replaced) { replaced.on } else { none }
      expect (seed, paid, replaced) == (seed, filed?.paid_in_time(), filed?.replaced)

      withdrawn: (Date, Text)? = if ruling.outcome is :withdrawn(withdrawn) {
        (withdrawn.on, withdrawn.order)
      } else {
        none
      }

      expect (seed, withdrawn) == (seed, filed?.withdrawn)
    }
  }
}

test "each pause names the orders that hold its notice in the model, and explains just their losses" {
  for seed in seeds_of(Kind.all) {
    story = Story(seed)
    found = story.assess()
    clerk = model.work_through(story.setting.ticks(), story.policy, story.rules, story.orders)
    for ruling in found.notices {
      filed = clerk.pile.first_where(filed => filed.notice == ruling.notice)
      held = filed?.held_by(story.policy, story.orders) else []
      pause = held.last().map(last => Pause {
        orders: held.map(order => order.name),
        through: Minute.end_of(last.through),
      })

      expect (seed, ruling.pause) == (seed, pause)
    }

    held_at = Set.of(clerk.pile.flat_map(filed => filed.held_at))
    for answer in found.losses {
      expect (seed, answer.reason is :paused_by_order) == (seed, held_at.has(answer.loss.at))
    }
  }
}

test "the long stories have reinstatements that only a long window allows" {
  var without_gap = 0, with_gap = 0
  for seed in seeds_of([:long]) {
    for canceled in Story(seed).assess().cancellations {
      lifted = canceled.reinstatement else continue
      days = (Int(lifted.paid) - Int(canceled.at)) / 1440
      if not lifted.left_gap and days > 5 { without_gap += 1 }
      if lifted.left_gap and days > 30 { with_gap += 1 }
    }
  }

  expect without_gap >= 10 and with_gap >= 10
}

test "the stories have reinstatements that only a stopped clock allows" {
  var without_gap = 0, with_gap = 0
  for seed in seeds_of([:order_terms, :storm_after_lapse]) {
    story = Story(seed)
    for canceled in story.assess().cancellations {
      lifted = canceled.reinstatement else continue
      waited = Int(lifted.paid) - Int(canceled.at)
      if not lifted.left_gap and waited > story.rules.no_gap_days * 1440 { without_gap += 1 }
      if lifted.left_gap and waited > story.rules.reinstatement_days * 1440 { with_gap += 1 }
    }
  }

  expect without_gap >= 100 and with_gap >= 100
}

test "the stories have cancellations that wait for Monday, and then for an order" {
  var for_monday = 0, for_an_order = 0
  for seed in seeds_of([:monday]) {
    story = Story(seed)
    for ruling in story.assess().notices {
      unpaid = ruling.outcome.unpaid() else continue
      due = max(ruling.notice.cancels, story.policy.term.from)
      is_paused = story.orders.any(order => order.protects(story.policy.address, due))
      if is_paused or unpaid.takes_effect == due { continue }
      if Int(unpaid.takes_effect) - Int(due) < 3 * 1440 {
        for_monday += 1
      } else {
        for_an_order += 1
      }
    }
  }

  expect for_monday >= 100 and for_an_order >= 20
}

test "the stories have notices that only their printed amounts pay, or replace" {
  var paid = 0, replaced = 0
  for seed in seeds_of([:printed_amounts]) {
    var story = Story(seed)
    printed = story.assess().notices.map(ruling => ruling.outcome)
    for edit notice in story.policy.notices { notice.amount = none }
    blank = story.assess().notices.map(ruling => ruling.outcome)
    if printed.count(outcome => outcome is :paid(_)) > blank.count(outcome => outcome is :paid(_)) {
      paid += 1
    }

    if printed.count(outcome => outcome is :replaced(_))
        > blank.count(outcome => outcome is :replaced(_)) {
      replaced += 1
    }
  }

  expect paid >= 100 and replaced >= 100
}

test "an insurer that waits for Monday never cancels on a weekend" {
  for seed in seeds_of([:monday]) {
    for canceled in Story(seed).assess().cancellations {
      expect (seed, model.is_weekend(canceled.at)) == (seed, false)
    }
  }
}

test "the order of the records makes no difference" {
  for seed in seeds_of(Kind.all) {
    var story = Story(seed)
    before = story.assess()
    story.policy.installments.reverse()
    story.policy.payments.reverse()
    story.policy.notices.reverse()
    expect story.assess() == before
  }
}

test "an order that doesn't name the home changes nothing in its answer" {
  for seed in seeds_of(Kind.all) {
    var story = Story(seed)
    before = story.assess()
    story.orders.retain(order => model.is_for_home(order, story.policy))
    expect story.assess() == before
  }
}

test "a household that pays each installment on its due date is never canceled" {
  for seed in seeds_of(Kind.all) {
    var story = Story(seed)
    story.now = Minute.end_of(story.setting.date(story.setting.days()))
    story.policy.payments += story.policy.installments.map(bill => Payment {
      received: Minute.end_of(bill.due),
      amount: bill.amount,
    })

    expect (seed, story.assess().cancellations.size) == (seed, 0)
  }
}

fn Story.due_after_grace(self, bill: Installment) -> Date {
  var day = Int(bill.due.day_number())
  while model.waits_overnight(day, @policy, @orders) { day += 1 }
  Date.from_day_number(day)
}

test "a household that pays each installment as its grace ends is never canceled" {
  for seed in seeds_of([:order_terms, :storm_after_lapse, :monday, :printed_amounts]) {
    var story = Story(seed)
    story.now = Minute.end_of(story.setting.date(story.setting.days() + 8 * story.setting.pace))
    story.policy.payments += story.policy.installments.map(bill => Payment {
      received: Minute.end_of(story.due_after_grace(bill)),
      amount: bill.amount,
    })

    expect (seed, story.assess().cancellations.size) == (seed, 0)
  }
}

test "the installments that are listed as deferred are those that wait in the model" {
  for seed in seeds_of(Kind.all) {
    story = Story(seed)
    moved = story.policy.installments
      .map(bill => (bill.due, bill.amount, story.due_after_grace(bill)))
      .filter(((due, _, to)) => due != to)
    listed = story.assess().deferred.map(bill => (bill.due, bill.amount, bill.to))
    expect (seed, listed) == (seed, moved.sorted())
  }
}

fn Story.after_paying(take self, amount: Amount, at: Minute) -> Assessment {
  @policy.payments.push(Payment { received: at, amount })
  @now = at
  @assess()
}

fn stays_insured(found: Assessment) -> Bool {
  found.timeline.periods.all(period => period.is_covered or period.span.until <= found.as_of)
}

fn Story.is_just_enough(self, amount: Usd, at: Minute) -> Bool {
  stays_insured(@after_paying(amount, at)) and not stays_insured(@after_paying(amount - 0.01, at))
}

fn Story.is_too_late(self, at: Minute) -> Bool {
  @after_paying(1_000_000, at).cancellations.any(canceled => canceled.reinstatement is none)
}

// Tries what the quote says, both now and at its deadline, and then with too little or too late.
fn Story.has_true_quote(self) -> Bool {
  found = @assess()
  match found.payment_needed {
    :stop_cancellation(demand) => {
      late = @after_paying(demand.amount, demand.pay_by + 1)
      @now <= demand.pay_by
        and [@now, demand.pay_by].all(at => @is_just_enough(demand.amount, at))
        and late.cancellations.any(canceled => canceled.at == demand.pay_by)
    }
    :reinstate(offer) => {
      holds = [@now, offer.pay_by].all(at => {
        @is_just_enough(offer.amount, at)
          and @after_paying(offer.amount, at).timeline.covers(at - 1) != offer.leaves_gap
      })

      holds
        and @now <= offer.pay_by
        and not @is_too_late(offer.last_chance)
        and @is_too_late(offer.last_chance + 1)
    }
    :overdue(Arrears { amount }) => stays_insured(found)
      and @after_paying(amount, @now).payment_needed is not :overdue(_)
      and @after_paying(amount - 0.01, @now).payment_needed == :overdue(Arrears { amount: 0.01 })
    :next_installment(bill) => {
      next_day = Story { ..self, now: Minute.end_of(bill.due) + 1 }

      // Grace can move a due date past the term's end.
      then: Quote = if next_day.now < @policy.term.until {
        :overdue(Arrears { amount: bill.amount })
      } else {
        :term_over
      }

      stays_insured(found) and next_day.assess().payment_needed == then
    }
    :paid_in_full => {
      good = @policy.payments.filter(payment => payment.returned is none)
      stays_insured(found)
        and good.sum(payment => payment.amount) >= @policy.installments.sum(bill => bill.amount)
    }
    :too_late_to_reinstate => @is_too_late(@now)
    :term_over => @now >= @policy.term.until
  }
}

test "paying what's quoted keeps a household insured, and a cent less doesn't" {
  var demands = 0, offers = 0
  for seed in seeds_of(Kind.all) {
    story = Story(seed)
    expect (seed, story.has_true_quote()) == (seed, true)

    quote = story.assess().payment_needed
    if quote is :stop_cancellation(_) { demands += 1 }
    if quote is :reinstate(_) { offers += 1 }
  }

  expect demands > 100 and offers > 100
}
