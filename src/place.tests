import ./helpers { daily, place_in, utc }
import ./region { Hours }

test "hours include their start and leave out their end" {
  place = place_in("America/New_York", [daily("09:00", "20:00")])
  expect place.quiet_until(:text, utc("2027-01-06 14:00") - 1us) == utc("2027-01-06 14:00")
  expect place.quiet_until(:text, utc("2027-01-06 14:00")) is none
  expect place.quiet_until(:text, utc("2027-01-07 01:00") - 1us) is none
  expect place.quiet_until(:text, utc("2027-01-07 01:00")) == utc("2027-01-07 05:00")
}

test "hours cover only their own channels and local weekdays" {
  place =
    place_in("Asia/Tokyo", [Hours { ..daily("08:00", "12:00"), channels: [:phone], days: [:mon] }])
  monday_in_tokyo = utc("2027-01-10 23:30")
  expect place.quiet_until(:phone, monday_in_tokyo) is none
  expect place.quiet_until(:text, monday_in_tokyo) is not none
  expect place.quiet_until(:phone, monday_in_tokyo + 24h) is not none
}

test "a wait stops at a clock change" {
  place = place_in("Europe/London", [daily("09:00", "20:00")])
  expect place.quiet_until(:text, utc("2027-03-28 00:30")) == utc("2027-03-28 01:00")
  expect place.quiet_until(:text, utc("2027-03-28 01:00")) == utc("2027-03-28 08:00")
}
