// Says whether a home policy was in force at the moment of a loss. This is all that callers import.
pub module

import ./src/account
import ./src/calendar
import ./src/case_file
import ./src/coverage
import ./src/grace
import ./src/history
import ./src/losses
import ./src/moratorium
import ./src/notices
import ./src/policy
import ./src/quote
import ./src/reinstatement
import ./src/timeline

// Replays one policy. `as_of` is the time up to which its records are complete.
pub fn assess(policy: Policy, rules: Rules, orders: [Order], as_of: Minute) -> Assessment
    fails Refusal uses nothing {
  // It answers and refuses just as coverage.assess does, so the claims on that hold here too.
  claim if succeeds {
    coverage.assess(policy, rules, orders, as_of) returns found and result == found
  }

  claim if fails { coverage.assess(policy, rules, orders, as_of) fails _ }

  coverage.assess(policy, rules, orders, as_of)
}

// Times and money.
pub type Minute = calendar.Minute
pub type ClockTime = calendar.ClockTime
pub type Days = calendar.Days
pub type Span = timeline.Span
pub type Usd = account.Usd
pub type Amount = account.Amount

// A policy, and its insurer's rules.
pub type Policy = policy.Policy
pub type Installment = account.Installment
pub type Payment = account.Payment
pub type Notice = policy.Notice
pub type Loss = policy.Loss
pub type Rules = policy.Rules
pub type ReturnedChecks = account.ReturnedChecks

// Emergency orders, and the places that they name.
pub type Order = moratorium.Order
pub type Area = moratorium.Area
pub type Address = moratorium.Address
pub type State = moratorium.State
pub type County = moratorium.County
pub type Zip = moratorium.Zip

// An assessment, with its timeline and the answer for each loss.
pub type Assessment = coverage.Assessment
pub type Timeline = timeline.Timeline
pub type Period = timeline.Period
pub type Cancellation = history.Cancellation
pub type Reinstatement = reinstatement.Reinstatement
pub type Answer = losses.Answer
pub type Reason = losses.Reason
pub type Deferral = grace.Deferral

// What became of each notice.
pub type Ruling = notices.Ruling
pub type Outcome = notices.Outcome
pub type Warning = notices.Warning
pub type Paid = notices.Paid
pub type Replaced = notices.Replaced
pub type Withdrawn = notices.Withdrawn
pub type Unpaid = notices.Unpaid
pub type Pause = moratorium.Pause

// The payment that's needed.
pub type Quote = quote.Quote
pub type Arrears = quote.Arrears
pub type Demand = quote.Demand
pub type Offer = quote.Offer

// Why a policy can't be assessed.
pub type Refusal = coverage.Refusal
pub type Event = coverage.Event

// Many policies at once, read from JSON.
pub type CaseFile = case_file.CaseFile
pub type RefusedPolicy = case_file.RefusedPolicy
