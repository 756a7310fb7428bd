// Times as the clock at the insured home shows them. Policies, notices and emergency orders are all
// worded in local time, so nothing here has a time zone.
import time { Date, TimeOfDay }

pub const minutes_per_day = 1440

const first_saturday = 2 * minutes_per_day  // The start of January 3, 1970.
const weekend_minutes = 2 * minutes_per_day + 12 * 60

// A minute of the years 0 to 9999, counted from the start of 1970. It's written 2026-09-28T14:30.
pub type Minute = distinct Int
  where -719_528 * minutes_per_day <= Int(it) < 2_932_897 * minutes_per_day

// A number of days, up to the length of the calendar.
pub type Days = Int where 0 <= it <= 3_652_425

pub type ClockTime = TimeOfDay where it.second == 0 and it.ms == 0, "must be a whole minute"

// The number of the day on which a minute falls, to compare with a date's `day_number`.
pub spec fn day_of(at: Minute) -> Int { Int(at).floor_div(24 * 60) }

// Whether a minute is on a Saturday or a Sunday, or before noon on a Monday.
pub spec fn is_weekend(at: Minute) -> Bool {
  weekday = (day_of(at) + 3).floor_mod(7) + 1  // Monday is 1, and 1970 began on a Thursday.
  weekday >= 6 or (weekday == 1 and Int(at).floor_mod(24 * 60) < 12 * 60)
}

pub fn Minute.start_of(date: Date) -> Minute {
  claim Int(result) == date.day_number() * 24 * 60

  Minute(date.day_number() * minutes_per_day)
}

pub fn Minute.end_of(date: Date) -> Minute { Minute((date.day_number() + 1) * minutes_per_day - 1) }

pub fn Minute.at(date: Date, clock: ClockTime) -> Minute {
  Minute(date.day_number() * minutes_per_day + clock.hour * 60 + clock.minute)
}

pub fn Minute.date(self) -> Date { Date.from_day_number(Int(self).floor_div(minutes_per_day)) }

internal fn Minute.end_of_day(self) -> Minute {
  Minute((Int(self).floor_div(minutes_per_day) + 1) * minutes_per_day - 1)
}

// If this minute is from 00:00 on a Saturday until noon on Monday, returns that noon. The calendar
// ends on a Friday, so there always is one.
internal fn Minute.end_of_weekend(self) -> Minute? {
  claim (result is not none) == is_weekend(self)
  claim if result is some(noon) {
    self < noon and every at: Minute {
      if self <= at <= noon { is_weekend(at) == (at < noon) }
    }
  }

  since_saturday = (Int(self) - first_saturday).floor_mod(7 * minutes_per_day)
  if since_saturday >= weekend_minutes { return none }
  Minute(Int(self) - since_saturday + weekend_minutes)
}

pub Minute is Shown {
  fn text(self) -> Text {
    since_midnight = Int(self).floor_mod(minutes_per_day)
    "{@date()}T{(since_midnight / 60).zero_pad(2)}:{(since_midnight % 60).zero_pad(2)}"
  }
}

pub Minute is FromText {
  misfit = "must be a local date and time to the minute, such as 2026-09-28T14:30"

  // A bare date, seconds and an offset from UTC are refused, since guessing or dropping any of
  // them could move a loss to the other side of a cancellation.
  fn read(text: Str) -> Minute? {
    (date, clock) = text.cut('T')
    Minute.at(try Date.parse(date), try ClockTime.of(try TimeOfDay.parse(try clock)))
  }
}
