// Limits the work on requests that could take far longer than their size suggests. The scripts
// test/speed_*.sh time them at full size.
import random { Rng }
import tasks
import time
import ./caps { Cap, Contact }
import ./channel { Channel }
import ./helpers { cap_of, daily, office, pause, region_of, request_of, utc, with_five_texts }
import ./plan { Message }
import ./region { Hours, Region, Weekday }
import ./request { Customer, PlaceName, PlaceNames, Request }
import ./schedule

const now = utc("2027-01-11 09:07")

// `time_each` is what each thing that the request lists may cost, and is usually about 1us. A test
// counts steps in place of processor time, so the answer is the same on every machine.
fn expect_planned_in_proportion(request: Request, time_each: Duration) {
  size = request.regions.sum(region => 1 + region.holidays.size)
    + request.customers.sum(customer => customer.places.size + customer.messages.size)
  limits = tasks.Limits { cpu: :total(size * time_each) }
  expect tasks.isolated(limits: limits, () => schedule.schedule(request)).size
    == request.customers.size
}

test "the work goes by a request's size, however many regions it has" (seed: Int) {
  var rng = random.new(seed)
  regions = List.filled_by(1 + rng.below(10_000), n => region_of("region {n}"))
  customers = List.filled_by(rng.below(2000), n => Customer {
    ..with_five_texts("{n}", ""),
    places: List.filled_by(1 + rng.below(3), _ => PlaceName {
      region: "region {rng.below(regions.size)}",
      zone: "UTC",
    }),
  })

  expect_planned_in_proportion(request_of(customers, regions, send_every: 15m), 5us)
}

// Some have changed their clocks in other ways, or will, and some never change them.
const some_zones: List<Text> = [
  "America/Los_Angeles", "America/Denver", "America/New_York", "America/Havana", "America/Santiago",
  "America/Sao_Paulo", "America/Nuuk", "Europe/London", "Europe/Berlin", "Africa/Casablanca",
  "Africa/Cairo", "Asia/Gaza", "Asia/Kolkata", "Asia/Tokyo", "Australia/Sydney",
  "Australia/Lord_Howe", "Pacific/Chatham", "UTC",
]

// The texts expire up to ten years from now.
fn random_customer(edit rng: Rng, id: Str, places: PlaceNames) -> Customer {
  expires = "{time.date(now + rng.below(3650) * 24h)}"
  Customer { ..with_five_texts(id, "", expires: expires), places }
}

test "the work goes by a request's size, however long a region is closed" (seed: Int) {
  var rng = random.new(seed), holidays = pause(rng.below(2000))
  rng.shuffle(edit holidays)

  // There's no need to list a day that has no hours anyway.
  days = rng.sample(Weekday.all, 1 + rng.below(7))
  holidays.retain(day => days.has(Weekday.all[day.date.weekday() - 1]))
  region = Region { name: "r", hours: [Hours { ..daily("00:00", "24:00"), days }], holidays }
  customers = List.filled_by(200, n => {
    places = rng.sample(some_zones[..9], 2).map(zone => PlaceName { region: "r", zone })
    random_customer(edit rng, "{n}", places)
  })

  expect_planned_in_proportion(request_of(customers, [region], send_every: 15m), 40us)
}

test "the work goes by a request's size, however its regions share out a closure" (seed: Int) {
  var rng = random.new(seed)
  var regions = List.filled_by(1 + rng.below(3), n => region_of("{n}"))
  for day in pause(rng.below(2000)) { regions[rng.below(regions.size)].holidays.push(day) }
  zone = some_zones[rng.below(some_zones.size)]
  places = regions.map(region => PlaceName { region: region.name, zone })
  customers = List.filled_by(200, n => random_customer(edit rng, "{n}", places))
  expect_planned_in_proportion(request_of(customers, regions, send_every: 15m), 20us)
}

// Customers have regions of their own here, so no two of them share a calendar. The dearest have
// Gaza among their zones, whose years can't be skipped until the 2080s.
test "the work goes by a request's size, however far off its messages expire" (seed: Int) {
  var rng = random.new(seed)
  zones = rng.sample(some_zones, 4)
  regions = List.filled_by(100, n => Region {
    name: "{n}",
    hours: [daily("09:00", "{10 + rng.below(8)}:00")],
  })

  customers = regions.map(region => {
    their_zones = rng.sample(zones, 1 + rng.below(4))
    var customer =
      with_five_texts(region.name, region.name, their_zones, "{2030 + rng.below(7970)}-12-31")
    for edit message in customer.messages {
      if rng.chance(0.2) {
        message.not_before = utc("{2027 + rng.below(7970)}-01-01 00:00")
      }
    }

    customer
  })

  send_every = [15m, 4h, 24h][rng.below(3)]
  expect_planned_in_proportion(request_of(customers, regions, send_every: send_every), 1ms)
}

test "the work goes by a request's size, however many zones its customers might be in" (seed: Int) {
  var rng = random.new(seed)
  customers = List.filled_by(200, n => {
    zones = rng.sample(some_zones, some_zones.size - rng.below(2))
    with_five_texts("{n}", "r", zones, expires: "{2030 + rng.below(100)}-12-31")
  })

  expect_planned_in_proportion(request_of(customers, [office], send_every: 15m), 60us)
}

fn that_can_wait(count: Size, channel: Channel, priority: Int, expires: Moment) -> List<Message> {
  List.filled_by(count, n => Message {
    id: "{priority} {n}",
    channel,
    priority,
    expires,
    can_wait_until: expires,
  })
}

// The calls are ruled out by a ban, or by past calls that fill their cap for as long as they live.
// Each thing may cost about twice what a text does here when there are no calls.
test "the work goes by a request's size, however many messages no move could save" (seed: Int) {
  var rng = random.new(seed)
  (limit, lives) = (rng.below(3), (1 + rng.below(400)) * 24h)
  call_cap = Cap { ..cap_of("calls", limit, lives), channels: [:phone] }
  ann = Customer {
    ..with_five_texts("ann", "r"),
    past: List.filled(limit, Contact { channel: :phone, at: now }),
    messages: that_can_wait(20, :text, 3, utc("2028-06-01 00:00"))
      + that_can_wait(rng.below(40), :phone, 2, now + lives)
      + that_can_wait(10, :text, 1, utc("2027-01-21 00:00")),
  }

  var request = request_of([ann], send_every: 15m)
  request.caps.insert(rng.below(2), call_cap)
  expect_planned_in_proportion(request, 120us)
}
