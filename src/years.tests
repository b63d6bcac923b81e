import zone { Offset }
import ./helpers { utc }

test "a year begins on 1 March, and its twin is in the sample, whole weeks away" {
  for year in 0..9999 {
    expect start_of(year) == utc("{year.zero_pad(4)}-03-01 00:00")
    twin = time.date(start_of(year) + to_twin(year))
    expect twin.month == 3 and twin.day == 1 and sample.from <= twin.year < sample.until
    expect to_twin(year) % (7 * 24h) == 0s
  }
}

test "one odd hour is enough to keep a year from being skipped" {
  (usual, odd) = (Offset { seconds: 0, name: "A" }, Offset { seconds: 3600, name: "B" })
  at = each(start_of(5000), utc("5000-08-15 12:00"), start_of(5001) - 1h)
  place = Zone.from_changes(usual, [(at, odd), (at + 1h, usual)])
  expect regular_years(place, Years { from: 2026, until: 9999 })
    == Years { from: 5001, until: 9999 }
}

// Only speed rests on this, and it also covers the rules that a newer tz database brings. The
// calendar repeats after 400 years.
test "every zone is regular from the year 2100" {
  years = Years { from: 2100, until: 2500 }
  expect tzdata.names().filter(
    name => regular_years(tzdata.load(name) else panic("a listed zone loads"), years) != years
  ) == []
}
