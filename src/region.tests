test "a clock time reads back" {
  clock = ClockTime { minutes: each(0..=1440) }
  expect ClockTime.read("{clock}") == clock
}

test "a malformed clock time is refused" {
  expect ClockTime.read(each("", "9", "24:01", "09:60", "09:00:30", "9pm")) is none
}

test "hours that are backward or empty are refused" {
  hours = each(
    `{"from":"21:00","until":"08:00"}`,
    `{"from":"09:00","until":"09:00"}`,
    `{"from":"09:00","until":"17:00","days":[]}`,
    `{"from":"09:00","until":"17:00","channels":[]}`,
  )
  expect json.decode<Region>(`{"name":"x","hours":[` + hours + "]}") fails json.Error { .. }
}

test "weekdays agree with the calendar" (date: time.Date) {
  expect Int(weekday_of(date.day_number())) + 1 == date.weekday()
}

test "a rule that lists no days or channels covers them all" {
  region = json.decode<Region>(
    `{"name":"x","hours":[{"from":"09:00","until":"17:00"}],`
      + `"holidays":[{"name":"rest","date":"2027-01-18"}]}`
  )
  expect region.hours[0].days == Weekday.all
  expect region.hours[0].channels == Channel.all
  expect region.holidays[0].channels == Channel.all
}

test "a clock time is read as hours and minutes" {
  expect ClockTime.read("09:07") == ClockTime { minutes: 547 }
}
