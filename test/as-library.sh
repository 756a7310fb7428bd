#!/bin/sh
# Adds the library to a new project, as a user would, and assesses a policy from there.
set -e

library=$(cd "$(dirname "$0")/.." && pwd)
work=$(mktemp -d)
trap 'rm -rf "$work"' EXIT

stet new "$work/caller" tool empty
cd "$work/caller"
stet add "$library" insurer/inforce

cat > src/main.stet <<'END'
import insurer/inforce {
  Address, CaseFile, County, Deferral, Installment, Loss, Minute, Notice, Order, Policy, Rules, Span,
  State, Withdrawn,
}
import time { Date }

fn day(text: Str) -> Date { Date.parse(text) else panic("not a date") }
fn minute(text: Str) -> Minute { Minute.read(text) else panic("not a minute") }

fn main() {
  rules = Rules {
    notice_days: 10,
    mailing_days: 2,
    reinstatement_days: 30,
    no_gap_days: 5,
    returned_checks: :never_paid,
  }

  var order = Order {
    name: "EO 1",
    state: "FL",
    areas: [:county("12071")],
    from: day("2026-09-23"),
    through: day("2026-11-22"),
  }

  var policy = Policy {
    number: "HO-1",
    address: Address { state: "FL", county: "12071", zip: "33901" },
    term: Span { from: minute("2026-03-01T00:01"), until: minute("2027-03-01T00:01") },
    installments: [Installment { due: day("2026-09-01"), amount: 1200 }],
    notices: [Notice { mailed: day("2026-09-12"), cancels: minute("2026-09-25T00:01") }],
    losses: [Loss { id: "roof", at: minute("2026-09-28T15:10") }],
  }

  if Env.args() is [field, code] {
    match "{field}" {
      "home-state" => policy.address.state = State("{code}")
      "home-county" => policy.address.county = County("{code}")
      "order-state" => order.state = State("{code}")
      else => order.areas.push(:county(County("{code}")))
    }
  }

  if State.of("LF") is none and not policy.address.county.is_in("GA") {
    Console.print("a place can be checked first")
  }

  found = inforce.assess(policy, rules, [order], minute("2026-10-05T09:00"))
  for answer in found.losses { Console.print("{answer.in_force} {answer.reason}") }
  if found.payment_needed is :stop_cancellation(demand) {
    Console.print("pay {demand.amount} by {demand.pay_by}")
  }

  relief = Order {
    ..order,
    withdraws_notices: true,
    grace_through: day("2026-11-30"),
    extends_reinstatement: true,
  }

  policy.installments.push(Installment { due: day("2026-10-01"), amount: 100 })
  relieved = inforce.assess(policy, rules, [relief], minute("2026-10-05T09:00"))
  if relieved.notices[0].outcome is :withdrawn(Withdrawn { on, .. }) {
    Console.print("withdrawn on {on}")
  }

  for Deferral { due, to, .. } in relieved.deferred { Console.print("{due} is deferred to {to}") }

  waiting = Rules { ..rules, waits_for_monday: true }
  for canceled in inforce.assess(policy, waiting, [order], found.as_of).cancellations {
    Console.print("waits until {canceled.at}")
  }

  policy.notices[0].amount = 700
  if inforce.assess(policy, rules, [order], found.as_of).payment_needed is :stop_cancellation(demand) {
    Console.print("the printed {demand.amount} will do")
  }

  doubled = CaseFile { as_of: found.as_of, rules, orders: [], policies: [policy, policy] }
  _ = doubled.assess() catch refused { Console.print("{refused}") }

  _ = inforce.assess(policy, rules, [order], minute("2026-09-27T09:00")) catch refusal {
    Console.print("{refusal}")
    return
  }
}
END

stet build -o caller
./caller > answers
diff - answers <<'END'
a place can be checked first
true paused_by_order
pay 1200.00 by 2026-11-23T00:00
withdrawn on 2026-09-23
2026-10-01 is deferred to 2026-11-30
waits until 2026-11-23T12:00
the printed 700.00 will do
policy HO-1: it's listed twice, with terms that overlap
a loss is dated 2026-09-28T15:10, which is after as_of
END

# A caller gets no answer for a place that doesn't exist, even by changing one that does.
./caller home-county 12015 | grep "false canceled"
./caller order-county 12015 | grep "true paused_by_order"
for change in "home-state LF" "home-state GA" "home-county 21071" \
    "order-state LF" "order-state GA" "order-county 13071"; do
  status=0
  ./caller $change > answers || status=$?
  echo "$change exits with $status"
  test $status = 101
  test ! -s answers
done
