import ./caps { Cap, Contact }
import ./helpers { cap_of, daily, holiday, place_in, utc }
import ./place { Place }
import ./region { Hours }

const now = utc("2027-01-06 03:00")

fn office(zone: Str) -> Place { place_in(zone, [daily("09:00", "17:00")]) }

// The customer was last called an hour ago.
fn rule_for(places: [Place], lasts: Duration, caps: [Cap] = []) -> Rule? {
  ledger = Ledger.new(caps, [Contact { channel: :phone, at: now - 1h }])
  var calendar = Calendar.new(places, none)
  blocking_rule(edit calendar, ledger, :text, now, now + lasts)
}

test "nothing blocks a message that has a time" { expect rule_for([office("UTC")], 7h) is none }

test "a message that's already stale is expired" {
  expect rule_for([office("UTC")], each(0s, -1h)) == :expired
}

test "quiet hours name the place that's asleep" {
  expect rule_for([office("Asia/Tokyo"), office("Europe/London")], 6h)
    == :quiet_hours(QuietPlace { region: "region", zone: "Europe/London" })
}

test "a channel with no hours is always quiet" {
  email_only = place_in("UTC", [Hours { ..daily("00:00", "24:00"), channels: [:email] }])
  expect rule_for([email_only], 1000h) is some(:quiet_hours(_))
}

test "places that are never awake together have no shared hours" {
  expect rule_for([office("Asia/Tokyo"), office("America/New_York")], 1000h) == :no_shared_hours
}

test "a holiday is named only if it took the last hours" {
  epiphany = holiday("Epiphany", "2027-01-06")
  place = place_in("UTC", [daily("09:00", "17:00")], [epiphany])
  expect rule_for([place], 6h) is some(:quiet_hours(_))
  expect rule_for([place], 30h)
    == :holiday(ClosedDay { region: "region", name: "Epiphany", date: epiphany.date })
  expect rule_for([place], 31h) is none
}

test "a cap that only delays the message isn't blamed" {
  caps = [cap_of("daily", 1, 24h), cap_of("weekly", 1, 168h)]
  expect rule_for([office("UTC")], 20h, caps) == :cap(FullCap { name: "daily" })
  expect rule_for([office("UTC")], 100h, caps) == :cap(FullCap { name: "weekly" })
}

test "a place whose zone has no name is put in words by its region" {
  expect Rule.quiet_hours(QuietPlace { region: "US", zone: none }).text()
    == `quiet hours in region "US"`
}
