// Short ways to write the values that tests need.
import time { Date }
import ./account { Account, Amount, Installment, Payment, ReturnedChecks }
import ./calendar { Minute }
import ./moratorium { Address, Area, Order }
import ./policy { Notice, Policy, Rules }
import ./timeline { Period, Span }

// A date in 2026, such as "09-28", or a whole date.
pub fn day(text: Str) -> Date {
  Date.parse("2026-{text}") else Date.parse(text) else panic("not a date")
}

// A minute in 2026, such as "09-28T14:30", or one with its year.
pub fn minute(text: Str) -> Minute {
  Minute.read("2026-{text}") else Minute.read(text) else panic("not a minute")
}

pub fn home() -> Address { Address { state: "FL", county: "12071", zip: "33901" } }

pub fn order(from: Str, through: Str, area: Area = :statewide, name: Str = "EO 1") -> Order {
  Order { name, state: "FL", areas: [area], from: day(from), through: day(through) }
}

pub fn withdrawing(from: Str, through: Str, name: Str = "EO 1") -> Order {
  Order { ..order(from, through, name: name), withdraws_notices: true }
}

pub fn giving_grace(from: Str, through: Str, grace_through: Str) -> Order {
  Order { ..order(from, through), grace_through: day(grace_through) }
}

pub fn extending(from: Str, through: Str) -> Order {
  Order { ..order(from, through), extends_reinstatement: true }
}

pub fn paid(amount: Amount, received: Str) -> Payment {
  Payment { received: minute(received), amount }
}

pub fn bounced(amount: Amount, received: Str, returned: Str) -> Payment {
  Payment { received: minute(received), amount, returned: day(returned) }
}

// $100 is due on the first of September, October and November.
pub fn autumn_bills() -> List<Installment> {
  ["09-01", "10-01", "11-01"].map(due => Installment { due: day(due), amount: 100 })
}

pub fn autumn_account(
  payments: [Payment],
  returned_checks: ReturnedChecks = :never_paid,
) -> Account {
  Account { installments: autumn_bills(), payments, returned_checks }
}

pub fn span(from: Str, until: Str) -> Span { Span { from: minute(from), until: minute(until) } }

pub fn covered(from: Str, until: Str) -> Period {
  Period { span: span(from, until), is_covered: true }
}

pub fn gap(from: Str, until: Str) -> Period {
  Period { span: span(from, until), is_covered: false }
}

pub fn term() -> Span { span("01-01T00:01", "12-31T00:01") }

pub const usual_rules = Rules {
  notice_days: 10,
  mailing_days: 2,
  reinstatement_days: 30,
  no_gap_days: 5,
  returned_checks: :never_paid,
}

pub const lenient_rules = Rules { ..usual_rules, returned_checks: :need_new_notice }
pub const monday_rules = Rules { ..usual_rules, waits_for_monday: true }

pub fn notice(mailed: Str, cancels: Str, amount: Amount? = none) -> Notice {
  Notice { mailed: day(mailed), cancels: minute(cancels), amount }
}

// It gives exactly the warning that the usual rules ask for.
pub fn september_notice() -> Notice { notice("09-03", "09-15T00:01") }

pub fn saturday_notice() -> Notice { notice("09-03", "09-19T00:01") }

pub fn autumn_policy(payments: [Payment], notices: [Notice]) -> Policy {
  Policy {
    number: "HO-1",
    address: home(),
    term: term(),
    installments: autumn_bills(),
    payments,
    notices,
  }
}

// The same bills with nothing paid, under another term.
pub fn unpaid_policy(
  notices: [Notice],
  from: Str = "01-01T00:01",
  until: Str = "12-31T00:01",
) -> Policy {
  Policy { ..autumn_policy([], notices), term: span(from, until) }
}
