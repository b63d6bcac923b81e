// Places share their regions and zones, so a batch's memory goes by the size of its request.
import json
import random
import tasks
import time
import ./helpers { cap_of, customer_of, daily, jan }
import ./plan { Message }
import ./region { Holiday }
import ./request { Customer, Request }
import ./schedule { schedule }

const now = jan("11 09:07")
const bill = Message { id: "bill", channel: :text, expires: now + 48h }

// The holidays come after every message has expired.
fn region_with_holidays(name: Str, count: Size) -> Region {
  holidays = List.filled_by(count, n => Holiday {
    name: "holiday {n}",
    date: time.date(now + (n + 1) * 30 * 24h),
  })

  Region { name, hours: [daily("00:00", "24:00")], holidays }
}

// Plans the request in at most this many bytes, and expects every message to go at once.
fn expect_planned_within(memory: Int, request: Request) {
  plans = tasks.isolated(limits: tasks.Limits { memory }, () => schedule(request))
  expect plans.size == request.customers.size
  expect plans.all(planned => planned.decisions[0].outcome == :scheduled(now))
}

test "a region's holidays take no more memory for each list of places" {
  names = tzdata.names()[..40].map(zone => PlaceName { region: "r", zone })
  customers = List.filled_by(40 * 40, n => Customer {
    ..customer_of("{n}", [bill]),
    places: [names[n / 40], names[n % 40]],
  })

  regions = [region_with_holidays("r", 120)]
  expect_planned_within(8 << 20, Request { now, regions, customers })
}

// Each zone's own rules are allowed for, since the request only names them.
test "memory goes by the size of the request, whichever parts of it are large" (seed: Int) {
  var rng = random.new(seed)
  zones =
    rng.sample(tzdata.names().filter(name => not misleading_zones.has(name)), 1 + rng.below(30))
  regions = List.filled_by(1 + rng.below(3), n => region_with_holidays("{n}", rng.below(100)))
  caps = List.filled_by(rng.below(10), n => cap_of("{n}", 1, 24h))
  customers = List.filled_by(rng.below(100), n => Customer {
    ..customer_of("{n}", [bill]),
    places: List.filled_by(1 + rng.below(4), _ => PlaceName {
      region: "{rng.below(regions.size)}",
      zone: zones[rng.below(zones.size)],
    }),
  })

  request = Request { now, regions, caps, customers }
  expect_planned_within(10 * json.encode(request).size + (8 + zones.size) * (32 << 10), request)
}
