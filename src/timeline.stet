// A policy's term, divided into covered periods and gaps.
import json { Json }
import ./calendar { Minute }

// It includes `from`, and stops just short of `until`.
pub data Span { from: Minute, until: Minute } where from < until, "must end after it begins"

pub fn Span.contains(self, at: Minute) -> Bool { @from <= at < @until }

pub fn Span.last_minute(self) -> Minute { @until - 1 }

pub data Period { span: Span, is_covered: Bool }

pub type Timeline { pub readonly term: Span, pub readonly periods: List<Period> }
  // The periods fill the term exactly: each begins where the one before it ends, and none is empty.
  claim @periods.size > 0
    and @periods[0].span.from == @term.from
    and @periods[@periods.size - 1].span.until == @term.until
  claim every i in 1..@periods.size { @periods[i - 1].span.until == @periods[i].span.from }

  // No period reaches outside the term, and no two overlap.
  claim every period in @periods {
    @term.from <= period.span.from and period.span.until <= @term.until
  }
  // allow(slow-guard): a timeline is only written as JSON, and never read.
  claim every later in 0..@periods.size {
    every earlier in 0..later { @periods[earlier].span.until <= @periods[later].span.from }
  }

internal fn Timeline.new(term: Span) -> Timeline {
  claim every at: Minute { result.covers(at) == term.contains(at) }

  Timeline { term, periods: [Period { span: term, is_covered: true }] }
}

pub fn Timeline.covers(self, at: Minute) -> Bool {
  // Other claims speak of `covers`, but what a user sees is the periods.
  claim result == any period in @periods {
    period.is_covered and period.span.from <= at < period.span.until
  }

  @term.contains(at) and @periods.all(period => period.is_covered or not period.span.contains(at))
}

internal fn Timeline.last(self) -> Period { @periods[@periods.size - 1] }

// Gaps are added in order, so each one is cut out of the last period.
internal fn Timeline.add_gap(edit self, gap: Span) {
  proved require @last().is_covered and @last().span.from <= gap.from and gap.until <= @term.until

  claim every at: Minute {
    @covers(at) == ((old self).covers(at) and not gap.contains(at))
  }

  claim if gap.until < @term.until { @last().is_covered and @last().span.from == gap.until }

  covered = @periods.remove(@periods.size - 1).span
  if covered.from < gap.from {
    @periods.push(Period { span: Span { from: covered.from, until: gap.from }, is_covered: true })
  }

  @periods.push(Period { span: gap, is_covered: false })
  if gap.until < covered.until {
    @periods.push(Period { span: Span { from: gap.until, until: covered.until }, is_covered: true })
  }
}

pub Timeline is Json
