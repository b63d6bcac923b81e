// Examples of holidays and closures, from a whole request to its plan.
import random
import ./helpers {
  customer_of, daily, described, holiday, jan, on_days_from, outcomes, pause, planned, region_of,
  request_of, utc, with_five_texts,
}
import ./plan { Message, Outcome }
import ./refusal { ClosedDay }
import ./region { Hours }
import ./request { Customer, PlaceName }
import ./schedule

test "customers with regions of their own get their own holidays" {
  plans = schedule.schedule(
    request_of(
      [with_five_texts("ann", "ann's"), with_five_texts("bob", "bob's")],
      [region_of("ann's"), region_of("bob's", [holiday("rest", "2027-01-12")])],
      send_every: 15m,
    )
  )
  expect outcomes(plans[0]) == on_days_from("2027-01-11 09:15", 5)
  expect outcomes(plans[1])
    == on_days_from("2027-01-11 09:15", 1) + on_days_from("2027-01-13 09:00", 4)
}

fn after_closure(holidays: List<Holiday>, expires: Str = "2028-06-01") -> List<Outcome> {
  ann = with_five_texts("ann", "r", expires: expires)
  outcomes(schedule.schedule(request_of([ann], [region_of("r", holidays)], send_every: 15m))[0])
}

test "texts wait out a closure, in whatever order its days are listed" (seed: Int) {
  var rng = random.new(seed), holidays = pause(365)
  rng.shuffle(edit holidays)
  expect after_closure(holidays) == on_days_from("2028-01-11 09:00", 5)
}

test "a text takes the one day of a closure that leaves out its channel" {
  var holidays = pause(365)
  for edit day in holidays {
    if "{day.date}" == "2027-06-01" { day.channels = [:email] }
  }

  expect after_closure(holidays)
    == on_days_from("2027-06-01 09:00", 1) + on_days_from("2028-01-11 09:00", 4)
}

test "texts that expire in a closure name its first day, wherever that's listed" {
  (name, holidays) =
    each(("pause", pause(365)), ("flood", pause(365)[1..] + [holiday("flood", "2027-01-11")]))
  refusal =
    Outcome.refused(:holiday(ClosedDay { region: "r", name, date: time.date(jan("11 00:00")) }))
  expect after_closure(holidays, expires: "2027-04-11") == List.filled(5, refusal)
}

const text = Message { id: "text", channel: :text, expires: utc("2027-06-01 00:00") }
const email = Message { ..text, id: "email", channel: :email }

test "a closure goes on through a weekend, unless the channel has hours then" {
  weekdays = Hours { ..daily("09:00", "20:00"), days: [:mon, :tue, :wed, :thu, :fri] }
  region = Region {
    name: "r",
    hours: [weekdays, Hours { ..weekdays, days: [:sat], channels: [:email] }],
    holidays: [14, 15, 18].map(day => holiday("rest", "2027-01-{day}")),
  }

  expect described(request_of([customer_of("ann", [text, email])], [region], [], jan("14 09:07")))
    == ["text 19 09:00", "email 16 09:00"]
}

test "a text waits while its places take turns to be closed" {
  (expires, expected) = each(
    (text.expires, "text 15 09:00"),
    (jan("15 09:00"), `text holiday "feast" in region "south", on 2027-01-11`),
  )
  north = region_of("north", [holiday("fair", "2027-01-12"), holiday("fair", "2027-01-14")])
  south = region_of("south", [holiday("feast", "2027-01-11"), holiday("feast", "2027-01-13")])
  ann = Customer {
    id: "ann",
    places: ["north", "south"].map(region => PlaceName { region, zone: "UTC" }),
    messages: [Message { ..text, expires }],
  }

  expect described(request_of([ann], [north, south], [])) == [expected]
}

test "a refusal names the day's first holiday that covers its channel" {
  holidays: List<Holiday> = [
    Holiday { ..holiday("audit", "2027-01-11"), channels: [:email] },
    holiday("fair", "2027-01-11"),
    holiday("feast", "2027-01-11"),
  ]
  messages = [text, email].map(message => Message { ..message, expires: jan("12 00:00") })
  expect planned(messages, jan("11 09:07"), caps: [], holidays: holidays) == [
    `text holiday "fair" in region "r", on 2027-01-11`,
    `email holiday "audit" in region "r", on 2027-01-11`,
  ]
}

// Kiritimati's clocks are 25 hours ahead of Pago Pago's.
test "a text takes the one hour between two places' holidays" {
  (ready, expected) = each(("11 10:00", "text 12 10:00"), ("12 11:00", "text 13 11:00"))
  region = Region {
    name: "r",
    hours: [daily("00:00", "24:00")],
    holidays: [holiday("rest", "2027-01-12")],
  }

  ann = customer_of(
    "ann",
    [Message { ..text, not_before: jan(ready) }],
    ["Pacific/Kiritimati", "Pacific/Pago_Pago"],
  )
  expect described(request_of([ann], [region], [])) == [expected]
}
