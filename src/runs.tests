import ./helpers { utc }

test "runs are counted from midnight in UTC, before 1970 too" {
  date = each("2027-01-11", "1969-12-30", "0000-01-01")
  period = Period { length: 90m }
  run = utc("{date} 10:30")
  expect idle_until(period, run - 1us) == run
  expect idle_until(period, run) is none
  expect idle_until(period, run + 1us) == utc("{date} 12:00")
  expect idle_until(period, utc("{date} 22:31")) == utc("{date} 00:00") + 24h
}

test "a sender with no period is never idle" (at: Moment) { expect idle_until(none, at) is none }
