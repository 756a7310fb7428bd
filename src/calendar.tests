import ./fixtures { day, minute }

test "a minute reads back from its text" (at: Minute) { expect Minute.read("{at}") == at }

test "a minute falls within its date" (at: Minute) {
  expect Minute.start_of(at.date()) <= at <= Minute.end_of(at.date())
}

test "the ends of the calendar and a leap day print as they were written" {
  text = each("0000-01-01T00:00", "1969-12-31T23:59", "2028-02-29T12:01", "9999-12-31T23:59")
  expect "{minute(text)}" == text
}

test "a day runs from 00:00 to 23:59" {
  expect Minute.start_of(day("09-28")) == minute("09-28T00:00")
  expect Minute.end_of(day("09-28")) == minute("09-28T23:59")
}

test "a time that would need a guess is refused" {
  rest = each("", "T14:30Z", "T14:30-04:00", "T14:30:15", "T14:30:00.5", "T24:00")
  expect Minute.read("2026-09-28{rest}") is none
}

test "a weekend runs from 00:00 on Saturday until noon on Monday" {
  expect minute(each("09-18T23:59", "09-21T12:00", "9999-12-31T23:59")).end_of_weekend() is none
  expect minute(each("09-19T00:00", "09-21T11:59")).end_of_weekend() == minute("09-21T12:00")
  expect minute("0000-01-01T00:00").end_of_weekend() == minute("0000-01-03T12:00")
  expect minute("1969-12-28T23:59").end_of_weekend() == minute("1969-12-29T12:00")
}
