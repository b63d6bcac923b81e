import ./helpers { daily, place_in, utc }
import ./region { Hours }

test "hours include their start and leave out their end" {
  place = place_in("America/New_York", [daily("09:00", "20:00")])
  expect place.quiet_until(:text, utc("2027-01-06 14:00") - 1us) == utc("2027-01-06 14:00")
  expect place.quiet_until(:text, utc("2027-01-06 14:00")) is none
  expect place.quiet_until(:text, utc("2027-01-07 01:00") - 1us) is none
  expect place.quiet_until(:text, utc("2027-01-07 01:00")) == utc("2027-01-07 05:00")
}

test "hours cover only their own channels and local weekdays" {
  place =
    place_in("Asia/Tokyo", [Hours { ..daily("08:00", "12:00"), channels: [:phone], days: [:mon] }])
  monday_in_tokyo = utc("2027-01-10 23:30")
  expect place.quiet_until(:phone, monday_in_tokyo) is none
  expect place.quiet_until(:text, monday_in_tokyo) is not none
  expect place.quiet_until(:phone, monday_in_tokyo + 24h) is not none
}

test "a wait stops at a clock change" {
  place = place_in("Europe/London", [daily("09:00", "20:00")])
  expect place.quiet_until(:text, utc("2027-03-28 00:30")) == utc("2027-03-28 01:00")
  expect place.quiet_until(:text, utc("2027-03-28 01:00")) == utc("2027-03-28 08:00")
}

// Kathmandu is 5:45 ahead, Chatham 13:45 in its summer, and Monrovia was 0:44:30 behind until 1972.
test "hours begin and end to the microsecond in zones with odd offsets" {
  (zone_name, opens) = each(
    ("Asia/Kathmandu", utc("2027-01-06 03:22")),
    ("Pacific/Chatham", utc("2027-01-05 19:22")),
    ("Africa/Monrovia", utc("1969-12-30 09:51") + 30s),
  )
  place = place_in(zone_name, [daily("09:07", "09:08")])
  expect place.quiet_until(:text, opens - 1us) == opens
  expect place.quiet_until(:text, opens) is none
  expect place.quiet_until(:text, opens + 1m - 1us) is none
  expect place.quiet_until(:text, opens + 1m) is not none
}
