import ./helpers { daily, holiday, place_in, utc }
import ./region { Holiday, Hours }

fn first_text(zones: [Str], from: Str, until: Str, after: Str) -> Moment? {
  var calendar = Calendar.new(zones.map(zone => place_in(zone, [daily(from, until)])), none)
  calendar.first_in_hours(:text, utc(after), utc(after) + 365 * 24h)
}

test "the day begins in the westmost zone and ends in the eastmost" {
  coasts = ["America/New_York", "America/Los_Angeles"]
  expect first_text(coasts, "09:00", "20:00", after: "2027-01-06 14:00") == utc("2027-01-06 17:00")
  expect first_text(coasts, "09:00", "20:00", after: "2027-01-07 00:59") == utc("2027-01-07 00:59")
  expect first_text(coasts, "09:00", "20:00", after: "2027-01-07 01:00") == utc("2027-01-07 17:00")
}

test "zones may share no hours" {
  zones = ["America/New_York", "Asia/Tokyo"]
  expect first_text(zones, "09:00", "17:00", after: "2027-01-06 00:00") is none
}

test "zones may share hours only while one of them is on summer time" {
  zones = ["America/New_York", "Europe/London"]
  expect first_text(zones, "09:00", "14:00", after: "2027-01-06 00:00") == utc("2027-03-14 13:00")
}

test "hours that begin in a skipped hour begin at the jump" {
  expect first_text(["America/New_York"], "02:30", "04:00", after: "2027-03-14 05:00")
    == utc("2027-03-14 07:00")
}

test "hours that lie inside a skipped hour wait a day" {
  expect first_text(["America/New_York"], "02:15", "02:45", after: "2027-03-14 05:00")
    == utc("2027-03-15 06:15")
}

test "hours in a repeated hour come twice" {
  expect first_text(["America/New_York"], "01:00", "01:30", after: "2027-11-07 05:30")
    == utc("2027-11-07 06:00")
}

test "a holiday in either place closes its own local day" {
  all_day = daily("00:00", "24:00")
  var calendar = Calendar.new(
    [
      place_in("America/New_York", [all_day], [holiday("second", "2027-01-12")]),
      place_in("Asia/Tokyo", [all_day], [holiday("first", "2027-01-12")]),
    ],
    none,
  )
  until = utc("2027-02-01 00:00")
  expect calendar.first_open(:text, utc("2027-01-11 14:59"), until) == utc("2027-01-11 14:59")
  expect calendar.first_open(:text, utc("2027-01-11 15:00"), until) == utc("2027-01-13 05:00")
}

test "a holiday may close only some channels, and may last 25 hours" {
  no_calls = Holiday { ..holiday("no calls", "2027-11-07"), channels: [:phone] }
  var calendar =
    Calendar.new([place_in("America/New_York", [daily("00:00", "24:00")], [no_calls])], none)
  midnight = utc("2027-11-07 04:00")
  expect calendar.first_open(:email, midnight, midnight + 48h) == midnight
  expect calendar.first_open(:phone, midnight, midnight + 48h) == midnight + 25h
  expect calendar.first_open(:phone, midnight, midnight + 25h) is none
}

test "a remembered wait hides no hours before or after it, or on another channel" {
  hours = [daily("09:00", "14:00"), Hours { ..daily("00:00", "24:00"), channels: [:email] }]
  var calendar =
    Calendar.new([place_in("America/New_York", hours), place_in("Europe/London", hours)], none)
  summer = utc("2027-06-01 00:00")
  until = utc("2028-01-01 00:00")
  expect calendar.first_in_hours(:text, summer, summer + 240h) is none
  expect calendar.first_in_hours(:text, summer + 24h, until) == utc("2027-10-31 13:00")
  expect calendar.first_in_hours(:text, utc("2027-03-20 00:00"), until) == utc("2027-03-20 13:00")
  expect calendar.first_in_hours(:email, summer, until) == summer
}

test "hours that come once a week are found, even after a search that just missed them" {
  weekly = Hours { ..daily("09:00", "09:01"), days: [:wed] }
  var calendar = Calendar.new([place_in("UTC", [weekly])], none)
  opens = utc("2027-01-13 09:00")
  expect calendar.first_in_hours(:text, utc("2027-01-06 09:01"), opens) is none
  expect calendar.first_in_hours(:text, opens + 1m, opens + 365 * 24h) == opens + week
}

test "years of skipped seasons hide no hours" {
  hours = [daily("09:00", "14:00")]
  var calendar =
    Calendar.new([place_in("America/New_York", hours), place_in("Europe/London", hours)], none)
  until = utc("9999-12-31 23:59")
  for year in 2027..2060 {
    for month in ["01", "06"] {
      from = utc("{year}-{month}-01 00:00")
      expect calendar.first_in_hours(:text, from, until)
        == walk_days(calendar.timetable.places, any_time(:text), from, until)
    }
  }
}

const once_a_day = Period { length: 24h }

test "a run may be in the hours only in winter" {
  var calendar = Calendar.new([place_in("America/New_York", [daily("09:00", "20:00")])], once_a_day)
  expect calendar.first_allowed(:text, utc("2027-04-01 00:00"), utc("9999-12-31 23:59"))
    == utc("2027-11-08 00:00")
}

test "a remembered wait for a run hides no hours, and no other period's runs" {
  var calendar = Calendar.new([place_in("UTC", [daily("09:10", "20:00")])], once_a_day)
  (from, until) = (utc("2027-01-11 00:00"), utc("9999-12-31 23:59"))
  expect calendar.first_allowed(:text, from, until) is none
  expect calendar.first_open(:text, from, until) == utc("2027-01-11 09:10")

  hourly = Goal { channel: :text, send_every: Period { length: 1h } }
  expect calendar.wait_to_open(hourly, from, until) == utc("2027-01-11 10:00")
}
