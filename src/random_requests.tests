// Draws requests from a seed, for the tests that compare the library with its model or its command.
//
// model.tests looks only 150 hours ahead, so every message here has to expire by then.
import random { Rng }
import time
import ./caps { Cap, Contact, Period }
import ./channel { Channel }
import ./helpers { daily, utc }
import ./plan { Message }
import ./region { ClockTime, Holiday, Hours, Region, Weekday }
import ./request { Customer, PlaceName, Request }

const step = 30m

// Lord Howe's clocks change by half an hour, Havana's at midnight, and Apia skipped a whole day.
const zones: List<Text> = [
  "America/New_York", "America/Havana", "Europe/London", "Asia/Kolkata", "Australia/Lord_Howe",
  "Pacific/Apia",
]

// Each is a day or two before some of those clocks change, apart from the one where 1970 begins.
const dates: List<Text> = [
  "2027-03-12", "2027-03-26", "2027-04-02", "2027-10-01", "2027-11-05", "2011-12-28", "1969-12-30",
]

// Kathmandu and Chatham are off by a quarter hour, and Monrovia was off by 44.5 minutes.
const odd_zones: List<Text> = [
  "Asia/Kathmandu", "Pacific/Chatham", "Africa/Monrovia", "America/St_Johns",
]

// Each is a day or two before the clocks change in Kathmandu, Chatham or Monrovia.
const odd_dates: List<Text> = ["1985-12-30", "2027-09-24", "1972-01-05"]

// With only half hours, times often tie. With odd ones, they often just miss.
pub type Grain = half_hours | odd

// Returns something to add to a half hour: minutes, seconds, a fraction, or the least either way.
fn nudge(edit rng: Rng, grain: Grain) -> Duration {
  if grain == :half_hours { return 0s }
  unit = pick(edit rng, [1m, 1s, 1ms, 1us])
  if rng.chance(0.5) { rng.below(step / unit) * unit } else { rng.between(-1, 1) * unit }
}

fn pick<T: Copy>(edit rng: Rng, items: [T]) -> T { items[rng.below(items.size)] }

fn some_of<T: Copy>(edit rng: Rng, items: [T]) -> List<T> {
  rng.sample(items, if rng.chance(0.5) { items.size } else { rng.below(items.size) + 1 })
}

fn random_region(edit rng: Rng, name: Str, now: Moment, grain: Grain) -> Region {
  hours = List.filled_by(1 + rng.below(4), _ => {
    from = rng.below(30)
    (late, early) = if grain == :odd { (rng.below(15), rng.below(15)) } else { (0, 0) }
    Hours {
      channels: some_of(edit rng, Channel.all),
      days: some_of(edit rng, Weekday.all),
      from: ClockTime { minutes: 30 * from + late },
      until: ClockTime { minutes: 30 * min(from + 1 + rng.below(40), 48) - early },
    }
  })

  holidays = List.filled_by(rng.below(3), n => Holiday {
    name: "holiday {n}",
    date: time.date(now + rng.below(5) * 24h),
    channels: some_of(edit rng, Channel.all),
  })

  Region { name, hours, holidays }
}

fn random_customer(
  edit rng: Rng,
  id: Str,
  places: [PlaceName],
  now: Moment,
  grain: Grain,
) -> Customer {
  Customer {
    id,
    places: some_of(edit rng, places),
    past: List.filled_by(rng.below(6), _ => Contact {
      channel: pick(edit rng, Channel.all),
      at: now + (rng.below(200) - 100) * step + nudge(edit rng, grain),
    }),
    messages: List.filled_by(rng.below(12), n => Message {
      id: "message {n}",
      channel: pick(edit rng, Channel.all),
      priority: rng.below(3) - 1,
      not_before: if rng.chance(0.5) {
        now + (rng.below(120) - 20) * step + nudge(edit rng, grain)
      } else {
        none
      },
      expires: now + (rng.below(40) - 1) * 7 * step + nudge(edit rng, grain),
      digest: if rng.chance(0.8) {
        pick(edit rng, ["a", "a", "a", "b", " ", "", ""])
      } else {
        none
      },
    }),
  }
}

pub fn random_request(seed: Int, grain: Grain) -> Request {
  var rng = random.new(seed)
  date = pick(edit rng, if grain == :odd { dates + odd_dates } else { dates })
  now = utc("{date} 00:00") + rng.below(48) * step + nudge(edit rng, grain)
  regions = ["north", "south"].map(name => random_region(edit rng, name, now, grain))
  caps = List.filled_by(rng.below(4), n => Cap {
    name: "cap {n}",
    limit: pick(edit rng, [0, 1, 1, 1, 1, 2, 2, 2, 3, 4]),
    per: Period { length: (1 + rng.below(100)) * step + nudge(edit rng, grain) },
    channels: some_of(edit rng, Channel.all),
  })

  places = List.filled_by(1 + rng.below(3), _ => PlaceName {
    region: pick(edit rng, regions).name,
    zone: pick(edit rng, if grain == :odd { zones + odd_zones } else { zones }),
  })

  customers = ["ann", "bob", "cy"].map(id => random_customer(edit rng, id, places, now, grain))
  patient = with_waits(edit rng, random_customer(edit rng, "di", places, now, grain), now, grain)
  Request { now, regions, caps, customers: customers + [patient] }
}

// Lets most of the customer's messages wait, some until a time that's past or after they expire.
fn with_waits(edit rng: Rng, take customer: Customer, now: Moment, grain: Grain) -> Customer {
  for edit message in customer.messages {
    if rng.chance(0.85) {
      message.can_wait_until = now + (rng.below(60) - 2) * 6 * step + nudge(edit rng, grain)
    }
  }

  customer
}

// One customer, with long hours and tight caps, whose short-lived messages tend to choose last.
pub fn crowded_request(seed: Int, grain: Grain) -> Request {
  var rng = random.new(seed)
  now = utc("{pick(edit rng, dates)} 00:00") + rng.below(48) * step + nudge(edit rng, grain)
  var region = random_region(edit rng, "north", now, grain)
  region.hours.push(daily("06:00", "22:00"))
  caps = List.filled_by(1 + rng.below(2), n => Cap {
    name: "cap {n}",
    limit: 1 + n + rng.below(2),
    per: Period { length: (1 + n + rng.below(2)) * 24 * step + nudge(edit rng, grain) },
    channels: if rng.chance(0.7) { [:text, :email] } else { [:text] },
  })

  messages = List.filled_by(4 + rng.below(7), n => {
    is_brief = rng.chance(0.5)
    ready = now + rng.below(if is_brief { 20 } else { 10 }) * 3 * step + nudge(edit rng, grain)
    Message {
      id: "message {n}",
      channel: if rng.chance(0.85) { :text } else { :email },
      priority: rng.below(3) - Int(is_brief),
      not_before: ready,
      expires: ready + (1 + rng.below(if is_brief { 3 } else { 30 })) * 6 * step,
      digest: if is_brief and rng.chance(0.5) {
        ""
      } else {
        pick(edit rng, ["a", "a", "a", "b", ""])
      },
    }
  })

  customer = Customer {
    id: "ann",
    places: [PlaceName { region: "north", zone: pick(edit rng, zones) }],
    past: List.filled_by(rng.below(2), _ => Contact {
      channel: :text,
      at: now + (rng.below(200) - 50) * step,
    }),
    messages,
  }

  Request { now, regions: [region], caps, customers: [with_waits(edit rng, customer, now, grain)] }
}

pub fn with_runs(request: Request, seed: Int) -> Request {
  lengths = [5m, 15m, 16m, 45m, 1h, 90m, 4h, 288m, 12h, 24h]
  Request { ..request, send_every: Period { length: lengths[seed.floor_mod(lengths.size)] } }
}
