// Compares the library with a slow model that tries every half hour, and calls none of its code.
// Every time, length and zone offset here is a multiple of half an hour, so the model is exact.
import random { Rng }
import time
import tzdata
import ./caps { Cap, Contact, Period }
import ./channel { Channel }
import ./helpers { utc }
import ./place { Place }
import ./plan { Decision, Message, Outcome }
import ./refusal { ClosedDay, FullCap, QuietPlace, Rule }
import ./region { ClockTime, Holiday, Hours, Region, Weekday }
import ./schedule { Customer, CustomerPlan, PlaceName, Request }

const step = 30m

fn is_awake(place: Place, channel: Channel, at: Moment) -> Bool {
  wall = place.zone.to_local(at)
  minutes = wall.time.hour * 60 + wall.time.minute
  place.region.hours.any(
    hours => hours.channels.has(channel)
      and hours.days.any(day => Int(day) + 1 == wall.date.weekday())
      and hours.from.minutes <= minutes < hours.until.minutes
  )
}

fn holidays_at(places: [Place], channel: Channel, at: Moment) -> List<ClosedDay> {
  places.flat_map(
    place => place.region.holidays
      .filter(day => day.channels.has(channel) and day.date == place.zone.to_local(at).date)
      .map(day => ClosedDay { region: place.region.name, name: day.name, date: day.date })
  )
}

fn overflows(cap: Cap, contacts: [Contact], channel: Channel, at: Moment) -> Bool {
  if not cap.channels.has(channel) { return false }
  for back in 0..cap.per.length / step {
    start = at - back * step
    held = contacts.count(
      contact => cap.channels.has(contact.channel) and start <= contact.at < start + cap.per.length
    )
    if held + 1 > cap.limit { return true }
  }

  false
}

// Crosses out times one rule after another.
fn alone(
  places: [Place],
  caps: [Cap],
  contacts: [Contact],
  channel: Channel,
  fresh: [Moment],
) -> Outcome {
  if fresh.is_empty() { return :refused(:expired) }
  for place in places {
    if not fresh.any(at => is_awake(place, channel, at)) {
      return :refused(:quiet_hours(QuietPlace {
        region: place.region.name,
        zone: place.zone.name(),
      }))
    }
  }

  awake = fresh.filter(at => places.all(place => is_awake(place, channel, at)))
  if awake.is_empty() { return :refused(:no_shared_hours) }

  var left = awake.filter(at => holidays_at(places, channel, at).is_empty())
  if left.is_empty() {
    return :refused(:holiday(holidays_at(places, channel, awake[0])[0]))
  }

  for cap in caps {
    left.retain(at => not overflows(cap, contacts, channel, at))
    if left.is_empty() { return :refused(:cap(FullCap { name: cap.name })) }
  }

  :scheduled(left[0])
}

fn model(request: Request, customer: Customer) -> CustomerPlan {
  places = customer.places.map(name => Place {
    region: request.regions.filter(region => region.name == name.region)[0],
    zone: tzdata.load(name.zone) else panic("the test's zones exist"),
  })

  var contacts = copy customer.past, decisions = List<Decision>()
  for message in customer.messages.sorted_by(message => (-message.priority, message.expires)) {
    fresh = List
      .filled_by(300, n => request.now + n * step)
      .filter(at => at >= (message.not_before else at) and at < message.expires)
    var outcome = alone(places, request.caps, contacts, message.channel, fresh)
    for at in fresh {
      lead = decisions.first_where(
        lead => lead.outcome == :scheduled(at)
          and lead.message.channel == message.channel
          and lead.message.digest is not none
          and lead.message.digest == message.digest
      )
      if lead is some(found) { outcome = :merged(at, found.message.id) }
      if lead is not none or outcome == :scheduled(at) { break }
    }

    if outcome is :scheduled(at) { contacts.push(Contact { channel: message.channel, at }) }
    decisions.push(Decision { message, outcome })
  }

  CustomerPlan { customer: customer.id, decisions }
}

// Lord Howe's clocks change by half an hour, Havana's at midnight, and Apia skipped a whole day.
const zones: List<Text> = [
  "America/New_York", "America/Havana", "Europe/London", "Asia/Kolkata", "Australia/Lord_Howe",
  "Pacific/Apia",
]

// Each is a day or two before some of those clocks change, apart from the one where 1970 begins.
const dates: List<Text> = [
  "2027-03-12", "2027-03-26", "2027-04-02", "2027-10-01", "2027-11-05", "2011-12-28", "1969-12-30",
]

fn pick<T: Copy>(edit rng: Rng, items: [T]) -> T { items[rng.below(items.size)] }

fn some_of<T: Copy>(edit rng: Rng, items: [T]) -> List<T> {
  rng.sample(items, if rng.chance(0.5) { items.size } else { rng.below(items.size) + 1 })
}

fn random_region(edit rng: Rng, name: Str, now: Moment) -> Region {
  hours = List.filled_by(1 + rng.below(4), _ => {
    from = rng.below(30)
    Hours {
      channels: some_of(edit rng, Channel.all),
      days: some_of(edit rng, Weekday.all),
      from: ClockTime { minutes: 30 * from },
      until: ClockTime { minutes: 30 * min(from + 1 + rng.below(40), 48) },
    }
  })

  holidays = List.filled_by(rng.below(3), n => Holiday {
    name: "holiday {n}",
    date: time.date(now + rng.below(5) * 24h),
    channels: some_of(edit rng, Channel.all),
  })

  Region { name, hours, holidays }
}

fn random_customer(edit rng: Rng, id: Str, places: [PlaceName], now: Moment) -> Customer {
  Customer {
    id,
    places: some_of(edit rng, places),
    past: List.filled_by(rng.below(6), _ => Contact {
      channel: pick(edit rng, Channel.all),
      at: now + (rng.below(200) - 100) * step,
    }),
    messages: List.filled_by(rng.below(12), n => Message {
      id: "message {n}",
      channel: pick(edit rng, Channel.all),
      priority: rng.below(3) - 1,
      not_before: if rng.chance(0.5) { now + (rng.below(120) - 20) * step } else { none },
      expires: now + (rng.below(40) - 1) * 7 * step,
      digest: if rng.chance(0.7) { pick(edit rng, ["a", "a", "b"]) } else { none },
    }),
  }
}

fn random_request(seed: Int) -> Request {
  var rng = random.new(seed)
  now = utc("{pick(edit rng, dates)} 00:00") + rng.below(48) * step
  regions = ["north", "south"].map(name => random_region(edit rng, name, now))
  caps = List.filled_by(rng.below(4), n => Cap {
    name: "cap {n}",
    limit: pick(edit rng, [0, 1, 1, 1, 1, 2, 2, 2, 3, 4]),
    per: Period { length: (1 + rng.below(100)) * step },
    channels: some_of(edit rng, Channel.all),
  })

  places = List.filled_by(1 + rng.below(3), _ => PlaceName {
    region: pick(edit rng, regions).name,
    zone: pick(edit rng, zones),
  })

  customers = ["ann", "bob", "cy"].map(id => random_customer(edit rng, id, places, now))
  Request { now, regions, caps, customers }
}

fn kind_of(outcome: Outcome) -> Str {
  match outcome {
    :scheduled(_) => "scheduled"
    :merged(_, _) => "merged"
    :refused(:expired) => "expired"
    :refused(:quiet_hours(_)) => "quiet hours"
    :refused(:no_shared_hours) => "no shared hours"
    :refused(:holiday(_)) => "holiday"
    :refused(:cap(_)) => "cap"
  }
}

test "the library agrees with the model" (seed: Int) {
  request = random_request(seed)
  expect schedule.schedule(request) == request.customers.map(customer => model(request, customer))
}

test "the random requests often reach every kind of outcome" {
  var counts = Map<Text, Int>()
  for seed in 0..100 {
    for planned in schedule.schedule(random_request(seed)) {
      for decision in planned.decisions { counts.increment(kind_of(decision.outcome)) }
    }
  }

  expect counts.size == 7 and counts.all((_, count) => count >= 20)
}
