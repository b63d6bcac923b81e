import random
import tasks
import time
import ./helpers { cap_of, customer_of, daily, jan, request_of, utc }
import ./refusal { FullCap }
import ./region { Holiday }

const now = jan("11 09:07")
const bill = Message { id: "bill", channel: :text, expires: now + 48h }
const early = Region { name: "early", hours: [daily("08:00", "20:00")] }

test "each customer has their own region, zone and caps" {
  late = Region { name: "late", hours: [daily("10:00", "20:00")] }
  customers: List<Customer> = [
    customer_of("ann", [bill], ["Europe/London"], "early"),
    customer_of("bob", [bill], ["Europe/London"], "late"),
    customer_of("cy", [bill], ["Asia/Kolkata"], "early"),
    customer_of("di", [bill], ["Europe/London"], "early"),
  ]
  plans = schedule(request_of(customers, [early, late], now: jan("11 03:00")))
  expect plans.map(each_plan => (each_plan.customer, each_plan.decisions[0].outcome.time())) == [
    ("ann", some(jan("11 08:00"))),
    ("bob", some(jan("11 10:00"))),
    ("cy", some(jan("11 03:00"))),
    ("di", some(jan("11 08:00"))),
  ]
}

test "there may be no customers, or no messages" {
  expect schedule(request_of([])).is_empty()
  expect schedule(request_of([customer_of("ann", [])]))
    == [CustomerPlan { customer: "ann", decisions: [] }]
}

test "an unknown place is never guessed" {
  expect schedule(request_of([customer_of("ann", [bill], region: "mars")])) fails :unknown_region(
    "mars"
  )
  expect schedule(request_of([customer_of("ann", [bill], ["Mars"])])) fails :unknown_zone("Mars")
}

fn is_accepted(zone: Str) -> Bool {
  _ = schedule(request_of([customer_of("ann", [bill], [zone])])) catch _ { return false }
  true
}

test "of the tz database's names, just four are refused" {
  expect tzdata.names().filter(name => not is_accepted(name)) == ["EST", "Factory", "GMT", "MST"]
}

// Records often give the abbreviation of a place's winter time as its zone. This searches the whole
// tz database, so it also covers the names that a newer one brings.
test "no accepted zone misses the summer time of a place that goes by its name" {
  (winter, summer) = (utc("2027-01-15 12:00"), utc("2027-07-15 12:00"))
  var misleading = Set<Text>()
  for name in tzdata.names() {
    place = tzdata.load(name) else panic("a listed zone loads")

    // The database writes -00 where there's no local time at all.
    if place.offset_at(now).name == "-00" and is_accepted(name) { misleading.add(name) }

    for (written, missed) in [(winter, summer), (summer, winter)] {
      abbreviation = place.offset_at(written).name
      named = tzdata.load(abbreviation) else continue
      is_fixed = named.next_change(now) is none
      differs = named.offset_at(missed).seconds != place.offset_at(missed).seconds
      if is_fixed and differs and is_accepted(abbreviation) { misleading.add(abbreviation) }
    }
  }

  // HST is right for Hawaii, and has to stay accepted, though Adak writes it too.
  expect misleading.keys() == ["HST"]
}

test "repeats are refused" {
  ann = customer_of("ann", [bill])
  valid = request_of([ann])
  expect schedule(Request {
    ..valid,
    regions: valid.regions + valid.regions,
  }) fails :repeated_region("r")

  expect schedule(Request { ..valid, caps: valid.caps + valid.caps }) fails :repeated_cap("daily")
  expect schedule(request_of([ann, ann])) fails :repeated_customer("ann")
  expect schedule(request_of([
    Customer { ..ann, messages: ann.messages + ann.messages },
  ])) fails :repeated_message("ann", "bill")
}

test "a mistake is found in a later customer, even one with no messages" {
  ann = customer_of("ann", [bill])
  bob = customer_of("bob", [bill])
  lost = Customer {
    ..bob,
    places: bob.places + [PlaceName { region: "r", zone: "" }],
    messages: [],
  }

  expect schedule(request_of([ann, lost])) fails :unknown_zone("")
  again = Customer { ..ann, messages: [] }
  expect schedule(request_of([ann, bob, again])) fails :repeated_customer("ann")
}

test "each mistake is put in words" {
  expect InvalidRequest.repeated_region("US").text() == `region "US" is listed twice`
  expect InvalidRequest.repeated_cap("daily").text() == `cap "daily" is listed twice`
  expect InvalidRequest.repeated_customer("ann").text() == `customer "ann" is listed twice`
  expect InvalidRequest.unknown_region("mars").text() == `unknown region "mars"`
}

test "the first and last days of the calendar" {
  (date, zone, expected) = each(
    ("0000-01-01", "Etc/GMT+12", "0000-01-01 00:00"),
    ("9999-12-31", "America/New_York", "9999-12-31 00:00"),
    ("9999-12-31", "Europe/London", "9999-12-31 08:00"),
  )
  message = Message { id: "bill", channel: :text, expires: utc("9999-12-31 23:59") }
  customer = customer_of("ann", [message], [zone], "early")
  plans = schedule(request_of([customer], [early], now: utc("{date} 00:00")))
  expect plans[0].decisions[0].outcome == :scheduled(utc(expected))
}

test "the largest priorities, limits and periods" {
  low = Message {
    id: "low",
    channel: :text,
    priority: Int.min_value(),
    expires: utc("9999-12-31 23:59"),
  }

  high = Message { ..low, id: "high", priority: Int.max_value() }
  customer = customer_of("ann", [low, high], region: "early")
  caps: List<Cap> = [
    cap_of("plenty", 1 << 56, 24h),
    cap_of("once ever", 1, Duration.from_ms(Int.max_value())),
  ]
  decisions = schedule(request_of([customer], [early], caps, jan("06 03:00")))[0].decisions
  expect decisions == [
    Decision { message: high, outcome: :scheduled(utc("2027-01-06 08:00")) },
    Decision { message: low, outcome: :refused(:cap(FullCap { name: "once ever" })) },
  ]
}

// The holidays come after every message has expired.
fn region_with_holidays(name: Str, count: Size) -> Region {
  holidays = List.filled_by(count, n => Holiday {
    name: "holiday {n}",
    date: time.date(now + (n + 1) * 30 * 24h),
  })

  Region { name, hours: [daily("00:00", "24:00")], holidays }
}

// Plans the request in at most this many bytes, and expects every message to go at once.
fn expect_planned_within(memory: Int, request: Request) {
  plans = tasks.isolated(limits: tasks.Limits { memory }, () => schedule(request))
  expect plans.size == request.customers.size
  expect plans.all(planned => planned.decisions[0].outcome == :scheduled(now))
}

test "a region's holidays take no more memory for each list of places" {
  names = tzdata.names()[..40].map(zone => PlaceName { region: "r", zone })
  customers = List.filled_by(40 * 40, n => Customer {
    ..customer_of("{n}", [bill]),
    places: [names[n / 40], names[n % 40]],
  })

  regions = [region_with_holidays("r", 120)]
  expect_planned_within(8 << 20, Request { now, regions, customers })
}

// Each zone's own rules are allowed for, since the request only names them.
test "memory goes by the size of the request, whichever parts of it are large" (seed: Int) {
  var rng = random.new(seed)
  zones =
    rng.sample(tzdata.names().filter(name => not misleading_zones.has(name)), 1 + rng.below(30))
  regions = List.filled_by(1 + rng.below(3), n => region_with_holidays("{n}", rng.below(100)))
  caps = List.filled_by(rng.below(10), n => cap_of("{n}", 1, 24h))
  customers = List.filled_by(rng.below(100), n => Customer {
    ..customer_of("{n}", [bill]),
    places: List.filled_by(1 + rng.below(4), _ => PlaceName {
      region: "{rng.below(regions.size)}",
      zone: zones[rng.below(zones.size)],
    }),
  })

  request = Request { now, regions, caps, customers }
  expect_planned_within(10 * json.encode(request).size + (8 + zones.size) * (32 << 10), request)
}
