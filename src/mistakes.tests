import ./helpers { customer_of, jan, request_of, utc }
import ./plan { Message }
import ./request { Customer }
import ./schedule { schedule }

const now = jan("11 09:07")
const bill = Message { id: "bill", channel: :text, expires: now + 48h }

test "an unknown place is never guessed" {
  expect schedule(request_of([customer_of("ann", [bill], region: "mars")])) fails :unknown_region(
    "mars"
  )
  expect schedule(request_of([customer_of("ann", [bill], ["Mars"])])) fails :unknown_zone("Mars")
}

fn is_accepted(zone: Str) -> Bool {
  _ = schedule(request_of([customer_of("ann", [bill], [zone])])) catch _ { return false }
  true
}

test "of the tz database's names, just four are refused" {
  expect tzdata.names().filter(name => not is_accepted(name)) == ["EST", "Factory", "GMT", "MST"]
}

// Records often give the abbreviation of a place's winter time as its zone. This searches the whole
// tz database, so it also covers the names that a newer one brings.
test "no accepted zone misses the summer time of a place that goes by its name" {
  (winter, summer) = (utc("2027-01-15 12:00"), utc("2027-07-15 12:00"))
  var misleading = Set<Text>()
  for name in tzdata.names() {
    place = tzdata.load(name) else panic("a listed zone loads")

    // The database writes -00 where there's no local time at all.
    if place.offset_at(now).name == "-00" and is_accepted(name) { misleading.add(name) }

    for (written, missed) in [(winter, summer), (summer, winter)] {
      abbreviation = place.offset_at(written).name
      named = tzdata.load(abbreviation) else continue
      is_fixed = named.next_change(now) is none
      differs = named.offset_at(missed).seconds != place.offset_at(missed).seconds
      if is_fixed and differs and is_accepted(abbreviation) { misleading.add(abbreviation) }
    }
  }

  // HST is right for Hawaii, and has to stay accepted, though Adak writes it too.
  expect misleading.keys() == ["HST"]
}

test "repeats are refused" {
  ann = customer_of("ann", [bill])
  valid = request_of([ann])
  expect schedule(Request {
    ..valid,
    regions: valid.regions + valid.regions,
  }) fails :repeated_region("r")

  expect schedule(Request { ..valid, caps: valid.caps + valid.caps }) fails :repeated_cap("daily")
  expect schedule(request_of([ann, ann])) fails :repeated_customer("ann")
  expect schedule(request_of([
    Customer { ..ann, messages: ann.messages + ann.messages },
  ])) fails :repeated_message("ann", "bill")
}

test "a mistake is found in a later customer, even one with no messages" {
  ann = customer_of("ann", [bill])
  bob = customer_of("bob", [bill])
  lost = Customer {
    ..bob,
    places: bob.places + [PlaceName { region: "r", zone: "" }],
    messages: [],
  }

  expect schedule(request_of([ann, lost])) fails :unknown_zone("")
  again = Customer { ..ann, messages: [] }
  expect schedule(request_of([ann, bob, again])) fails :repeated_customer("ann")
}

test "each mistake is put in words" {
  expect InvalidRequest.repeated_region("US").text() == `region "US" is listed twice`
  expect InvalidRequest.repeated_cap("daily").text() == `cap "daily" is listed twice`
  expect InvalidRequest.repeated_customer("ann").text() == `customer "ann" is listed twice`
  expect InvalidRequest.unknown_region("mars").text() == `unknown region "mars"`
}
