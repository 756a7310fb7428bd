import ./fixtures { covered, gap, minute, span, term }

test "gaps are cut out of the term" {
  var timeline = Timeline(term())
  timeline.add_gap(span("03-01T00:01", "03-09T10:00"))
  timeline.add_gap(span("09-15T00:01", "12-31T00:01"))
  expect timeline.periods == [
    covered("01-01T00:01", "03-01T00:01"),
    gap("03-01T00:01", "03-09T10:00"),
    covered("03-09T10:00", "09-15T00:01"),
    gap("09-15T00:01", "12-31T00:01"),
  ]
}

test "a gap may be the whole term" {
  var timeline = Timeline(term())
  timeline.add_gap(term())
  expect timeline.periods == [gap("01-01T00:01", "12-31T00:01")]
}

test "the minute at which coverage changes belongs to the later period" {
  var timeline = Timeline(term())
  timeline.add_gap(span("03-01T00:01", "03-09T10:00"))
  for at in ["01-01T00:01", "03-01T00:00", "03-09T10:00", "12-31T00:00"] {
    expect timeline.covers(minute(at))
  }

  for at in ["01-01T00:00", "03-01T00:01", "03-09T09:59", "12-31T00:01"] {
    expect not timeline.covers(minute(at))
  }
}
