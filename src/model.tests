// Compares the library with a slow model that calls none of its code. The model tries every half
// hour, each moment in between at which a rule could stop blocking, and each of the sender's runs.
import random { Rng }
import time
import tzdata
import zone { LocalTime, Zone }
import ./caps { Cap, Contact, Period }
import ./channel { Channel }
import ./helpers { daily, utc }
import ./plan { Decision, Message, Outcome }
import ./refusal { ClosedDay, FullCap, QuietPlace, Rule }
import ./region { ClockTime, Holiday, Hours, Region, Weekday }
import ./request { Customer, PlaceName, Request }
import ./schedule { CustomerPlan }

const step = 30m
const steps_tried = 300  // Every random message has expired by then.
const day_names: [Str; 7] = ["mon", "tue", "wed", "thu", "fri", "sat", "sun"]

data Place { region: Frozen<Region>, zone: Frozen<Zone> }

fn is_awake(place: Place, channel: Channel, at: Moment) -> Bool {
  wall = place.zone.to_local(at)
  minutes = wall.time.hour * 60 + wall.time.minute
  place.region.hours.any(
    hours => hours.channels.has(channel)
      and hours.days.any(day => day.name == day_names[wall.date.weekday() - 1])
      and hours.from.minutes <= minutes < hours.until.minutes
  )
}

fn holidays_at(places: [Place], channel: Channel, at: Moment) -> List<ClosedDay> {
  places.flat_map(
    place => place.region.holidays
      .filter(day => day.channels.has(channel) and day.date == place.zone.to_local(at).date)
      .map(day => ClosedDay { region: place.region.name, name: day.name, date: day.date })
  )
}

fn overflows(cap: Cap, contacts: [Contact], channel: Channel, at: Moment) -> Bool {
  if not cap.channels.has(channel) { return false }

  // A window loses nothing by sliding on to its first contact, so the fullest is among these.
  starts = List.filled_by(cap.per.length / step + 1, back => at - back * step)
    + contacts.map(contact => contact.at)
  for start in starts.filter(start => start <= at < start + cap.per.length) {
    held = contacts.count(
      contact => cap.channels.has(contact.channel) and start <= contact.at < start + cap.per.length
    )
    if held + 1 > cap.limit { return true }
  }

  false
}

// Crosses out times one rule after another. `runs` is none if the sender can send at any time.
fn alone(
  places: [Place],
  caps: [Cap],
  contacts: [Contact],
  channel: Channel,
  fresh: [Moment],
  runs: Set<Moment>?,
) -> Outcome {
  if fresh.is_empty() { return :refused(:expired) }
  for place in places {
    if not fresh.any(at => is_awake(place, channel, at)) {
      return :refused(:quiet_hours(QuietPlace {
        region: place.region.name,
        zone: place.zone.name(),
      }))
    }
  }

  awake = fresh.filter(at => places.all(place => is_awake(place, channel, at)))
  if awake.is_empty() { return :refused(:no_shared_hours) }

  var left = awake.filter(at => holidays_at(places, channel, at).is_empty())
  if left.is_empty() {
    return :refused(:holiday(holidays_at(places, channel, awake[0])[0]))
  }

  if runs is some(listed) { left.retain(at => listed.has(at)) }
  if left.is_empty() { return :refused(:no_run) }

  for cap in caps {
    left.retain(at => not overflows(cap, contacts, channel, at))
    if left.is_empty() { return :refused(:cap(FullCap { name: cap.name })) }
  }

  :scheduled(left[0])
}

// The moments around this week at which a place's day or hours begin, or its clocks change.
fn openings(place: Place, now: Moment) -> List<Moment> {
  var moments = List<Moment>()
  if place.zone.next_change(now) is some(change) { moments.push(change) }
  for days in -1..9 {
    for minutes in place.region.hours.map(hours => hours.from.minutes) + [0] {
      wall = LocalTime {
        date: time.date(now + days * 24h),
        time: time.TimeOfDay.from_ms_since_midnight(minutes * 60_000),
      }

      match place.zone.to_moment(wall) {
        :unique(at) => moments.push(at)
        :ambiguous(first, second) => moments.extend([first, second])
        :skipped(_, _) => {}
      }
    }
  }

  moments
}

// The sender's runs in the eight days from the midnight before `now`.
fn runs_of(request: Request) -> Set<Moment>? {
  period = try request.send_every
  var runs = Set<Moment>()
  for days in 0..8 {
    midnight = utc("{time.date(request.now + days * 24h)} 00:00")
    var at = midnight
    while at < midnight + 24h {
      runs.add(at)
      at += period.length
    }
  }

  runs
}

// The moments to try for a message, in order. A planned contact's own time is there for a digest.
fn times_to_try(
  request: Request,
  places: [Place],
  contacts: [Contact],
  message: Message,
) -> List<Moment> {
  var times = List.filled_by(steps_tried, n => request.now + n * step)
  if message.not_before is some(at) { times.push(at) }
  if runs_of(request) is some(runs) { times.extend(runs.keys()) }
  for place in places { times.extend(openings(place, request.now)) }
  for contact in contacts {
    times.push(contact.at)
    for cap in request.caps { times.push(contact.at + cap.per.length) }
  }

  times.retain(
    at => at >= request.now and at >= (message.not_before else at) and at < message.expires
  )
  times.sort()
  times.dedup()
  times
}

fn contacts_in(past: [Contact], decisions: [Decision]) -> List<Contact> {
  var contacts = copy past
  for decision in decisions {
    if decision.outcome is :scheduled(at) {
      contacts.push(Contact { channel: decision.message.channel, at })
    }
  }

  contacts
}

// What stays the same while one customer's messages choose.
data Setting { request: Request, places: List<Place>, past: List<Contact>, turns: List<Message> }

fn Setting.choose(self, decisions: [Decision], message: Message) -> Decision {
  contacts = contacts_in(@past, decisions)
  fresh = times_to_try(@request, @places, contacts, message)
  var outcome = alone(@places, @request.caps, contacts, message.channel, fresh, runs_of(@request))
  for at in fresh {
    lead = decisions.first_where(
      lead => lead.outcome == :scheduled(at)
        and lead.message.channel == message.channel
        and lead.message.digest is not none
        and lead.message.digest != ""
        and lead.message.digest == message.digest
    )
    if lead is some(found) { outcome = :merged(at, found.message.id) }
    if lead is not none or outcome == :scheduled(at) { break }
  }

  Decision { message, outcome }
}

fn outcome_in(decisions: [Decision], message: Message) -> Outcome? {
  decisions.first_where(decision => decision.message == message)?.outcome
}

// `going` holds just the messages that have a time, in any order.
fn Setting.try_contact(
  self,
  going: [Decision],
  refused: Message,
  lead: Message,
) -> List<Decision>? {
  some(:scheduled(at)) = outcome_in(going, lead) else return none
  contact =
    @turns.filter(message => message == lead or outcome_in(going, message) == :merged(at, lead.id))
  if contact.any(message => message.can_wait_until is none) { return none }

  var trial = going.filter(decision => not contact.has(decision.message))
  trial.push(@choose(trial, refused))
  _ = try outcome_in(trial, refused)?.time()
  for message in contact {
    decision = @choose(trial, message)
    (time, limit) = (try decision.outcome.time(), try message.can_wait_until)
    if not (time < limit) { return none }
    trial.push(decision)
  }

  trial
}

fn Setting.save_first(self, first: [Decision], going: [Decision]) -> List<Decision>? {
  for refused in first {
    if refused.outcome is not :refused(:cap(_)) { continue }
    if outcome_in(going, refused.message) is not none { continue }

    again = @choose(going, refused.message)
    if again.outcome is not :refused(_) { return going + [again] }
    for lead in reverse @turns {
      if @try_contact(going, refused.message, lead) is some(trial) { return trial }
    }
  }

  none
}

fn model(request: Request, customer: Customer) -> CustomerPlan {
  places = customer.places.map(name => Place {
    region: Frozen.of(request.regions.filter(region => region.name == name.region)[0]),
    zone: Frozen.of(tzdata.load(name.zone) else panic("the test's zones exist")),
  })

  turns = customer.messages.sorted_by(message => (-message.priority, message.expires))
  setting = Setting { request, places, past: customer.past, turns }
  var first = List<Decision>()
  for message in turns { first.push(setting.choose(first, message)) }

  var going = first.filter(decision => decision.outcome is not :refused(_)), saves = 0
  while setting.save_first(first, going) is some(more) {
    going = more
    saves += 1
  }

  if saves == 0 {
    return CustomerPlan { customer: customer.id, decisions: first }
  }

  decisions = first.map(before => {
    outcome = outcome_in(going, before.message) else return setting.choose(going, before.message)
    var decision = Decision { message: before.message, outcome }
    if before.outcome.time() is some(at) and outcome.time() != at { decision.moved_from = at }
    decision
  })

  CustomerPlan { customer: customer.id, decisions }
}

// Lord Howe's clocks change by half an hour, Havana's at midnight, and Apia skipped a whole day.
const zones: List<Text> = [
  "America/New_York", "America/Havana", "Europe/London", "Asia/Kolkata", "Australia/Lord_Howe",
  "Pacific/Apia",
]

// Each is a day or two before some of those clocks change, apart from the one where 1970 begins.
const dates: List<Text> = [
  "2027-03-12", "2027-03-26", "2027-04-02", "2027-10-01", "2027-11-05", "2011-12-28", "1969-12-30",
]

// Kathmandu and Chatham are off by a quarter hour, and Monrovia was off by 44.5 minutes.
const odd_zones: List<Text> = [
  "Asia/Kathmandu", "Pacific/Chatham", "Africa/Monrovia", "America/St_Johns",
]

// Each is a day or two before the clocks change in Kathmandu, Chatham or Monrovia.
const odd_dates: List<Text> = ["1985-12-30", "2027-09-24", "1972-01-05"]

// With only half hours, times often tie. With odd ones, they often just miss.
pub type Grain = half_hours | odd

// Returns something to add to a half hour: minutes, seconds, a fraction, or the least either way.
fn nudge(edit rng: Rng, grain: Grain) -> Duration {
  if grain == :half_hours { return 0s }
  unit = pick(edit rng, [1m, 1s, 1ms, 1us])
  if rng.chance(0.5) { rng.below(step / unit) * unit } else { rng.between(-1, 1) * unit }
}

fn pick<T: Copy>(edit rng: Rng, items: [T]) -> T { items[rng.below(items.size)] }

fn some_of<T: Copy>(edit rng: Rng, items: [T]) -> List<T> {
  rng.sample(items, if rng.chance(0.5) { items.size } else { rng.below(items.size) + 1 })
}

fn random_region(edit rng: Rng, name: Str, now: Moment, grain: Grain) -> Region {
  hours = List.filled_by(1 + rng.below(4), _ => {
    from = rng.below(30)
    (late, early) = if grain == :odd { (rng.below(15), rng.below(15)) } else { (0, 0) }
    Hours {
      channels: some_of(edit rng, Channel.all),
      days: some_of(edit rng, Weekday.all),
      from: ClockTime { minutes: 30 * from + late },
      until: ClockTime { minutes: 30 * min(from + 1 + rng.below(40), 48) - early },
    }
  })

  holidays = List.filled_by(rng.below(3), n => Holiday {
    name: "holiday {n}",
    date: time.date(now + rng.below(5) * 24h),
    channels: some_of(edit rng, Channel.all),
  })

  Region { name, hours, holidays }
}

fn random_customer(
  edit rng: Rng,
  id: Str,
  places: [PlaceName],
  now: Moment,
  grain: Grain,
) -> Customer {
  Customer {
    id,
    places: some_of(edit rng, places),
    past: List.filled_by(rng.below(6), _ => Contact {
      channel: pick(edit rng, Channel.all),
      at: now + (rng.below(200) - 100) * step + nudge(edit rng, grain),
    }),
    messages: List.filled_by(rng.below(12), n => Message {
      id: "message {n}",
      channel: pick(edit rng, Channel.all),
      priority: rng.below(3) - 1,
      not_before: if rng.chance(0.5) {
        now + (rng.below(120) - 20) * step + nudge(edit rng, grain)
      } else {
        none
      },
      expires: now + (rng.below(40) - 1) * 7 * step + nudge(edit rng, grain),
      digest: if rng.chance(0.8) {
        pick(edit rng, ["a", "a", "a", "b", " ", "", ""])
      } else {
        none
      },
    }),
  }
}

pub fn random_request(seed: Int, grain: Grain) -> Request {
  var rng = random.new(seed)
  date = pick(edit rng, if grain == :odd { dates + odd_dates } else { dates })
  now = utc("{date} 00:00") + rng.below(48) * step + nudge(edit rng, grain)
  regions = ["north", "south"].map(name => random_region(edit rng, name, now, grain))
  caps = List.filled_by(rng.below(4), n => Cap {
    name: "cap {n}",
    limit: pick(edit rng, [0, 1, 1, 1, 1, 2, 2, 2, 3, 4]),
    per: Period { length: (1 + rng.below(100)) * step + nudge(edit rng, grain) },
    channels: some_of(edit rng, Channel.all),
  })

  places = List.filled_by(1 + rng.below(3), _ => PlaceName {
    region: pick(edit rng, regions).name,
    zone: pick(edit rng, if grain == :odd { zones + odd_zones } else { zones }),
  })

  customers = ["ann", "bob", "cy"].map(id => random_customer(edit rng, id, places, now, grain))
  patient = with_waits(edit rng, random_customer(edit rng, "di", places, now, grain), now, grain)
  Request { now, regions, caps, customers: customers + [patient] }
}

// Lets most of the customer's messages wait, some until a time that's past or after they expire.
fn with_waits(edit rng: Rng, take customer: Customer, now: Moment, grain: Grain) -> Customer {
  for edit message in customer.messages {
    if rng.chance(0.85) {
      message.can_wait_until = now + (rng.below(60) - 2) * 6 * step + nudge(edit rng, grain)
    }
  }

  customer
}

// One customer, with long hours and tight caps, whose short-lived messages tend to choose last.
pub fn crowded_request(seed: Int, grain: Grain) -> Request {
  var rng = random.new(seed)
  now = utc("{pick(edit rng, dates)} 00:00") + rng.below(48) * step + nudge(edit rng, grain)
  var region = random_region(edit rng, "north", now, grain)
  region.hours.push(daily("06:00", "22:00"))
  caps = List.filled_by(1 + rng.below(2), n => Cap {
    name: "cap {n}",
    limit: 1 + n + rng.below(2),
    per: Period { length: (1 + n + rng.below(2)) * 24 * step + nudge(edit rng, grain) },
    channels: if rng.chance(0.7) { [:text, :email] } else { [:text] },
  })

  messages = List.filled_by(4 + rng.below(7), n => {
    is_brief = rng.chance(0.5)
    ready = now + rng.below(if is_brief { 20 } else { 10 }) * 3 * step + nudge(edit rng, grain)
    Message {
      id: "message {n}",
      channel: if rng.chance(0.85) { :text } else { :email },
      priority: rng.below(3) - Int(is_brief),
      not_before: ready,
      expires: ready + (1 + rng.below(if is_brief { 3 } else { 30 })) * 6 * step,
      digest: if is_brief and rng.chance(0.5) {
        ""
      } else {
        pick(edit rng, ["a", "a", "a", "b", ""])
      },
    }
  })

  customer = Customer {
    id: "ann",
    places: [PlaceName { region: "north", zone: pick(edit rng, zones) }],
    past: List.filled_by(rng.below(2), _ => Contact {
      channel: :text,
      at: now + (rng.below(200) - 50) * step,
    }),
    messages,
  }

  Request { now, regions: [region], caps, customers: [with_waits(edit rng, customer, now, grain)] }
}

fn with_runs(request: Request, seed: Int) -> Request {
  lengths = [5m, 15m, 16m, 45m, 1h, 90m, 4h, 288m, 12h, 24h]
  Request { ..request, send_every: Period { length: lengths[seed.floor_mod(lengths.size)] } }
}

fn kind_of(outcome: Outcome) -> Str {
  match outcome {
    :scheduled(_) => "scheduled"
    :merged(_, _) => "merged"
    :refused(:expired) => "expired"
    :refused(:quiet_hours(_)) => "quiet hours"
    :refused(:no_shared_hours) => "no shared hours"
    :refused(:holiday(_)) => "holiday"
    :refused(:no_run) => "no run"
    :refused(:cap(_)) => "cap"
  }
}

fn expect_agreement(request: Request) {
  expect schedule.schedule(request) == request.customers.map(customer => model(request, customer))
}

test "the library agrees with the model on half hours" (seed: Int) {
  expect_agreement(random_request(seed, :half_hours))
}

test "the library agrees with the model on odd times and zones" (seed: Int) {
  expect_agreement(random_request(seed, :odd))
}

test "the random requests often reach every kind of outcome" {
  grain = each(Grain.all)
  var counts = Map<Text, Int>()
  for seed in 0..100 {
    for planned in schedule.schedule(random_request(seed, grain)) {
      for decision in planned.decisions { counts.increment(kind_of(decision.outcome)) }
    }
  }

  expect counts.size == 7 and counts.all((_, count) => count >= 20)
}

test "the library agrees with the model on making room" (seed: Int, grain: Grain) {
  expect_agreement(crowded_request(seed, grain))
}

fn kind_of_change(before: Decision, after: Decision) -> Text {
  way = match (before.outcome.time(), after.outcome.time()) {
    (some(first), some(last)) if first < last => "later"
    (some(first), some(last)) if first > last => "sooner"
    else => "unmoved"
  }

  "{kind_of(before.outcome)} to {kind_of(after.outcome)}, {way}"
}

// Some changes are too rare to leave to chance, so the library picks out the requests to compare.
test "the model agrees on each kind of change that making room brings" {
  var counts = Map<Text, Int>()
  for seed in 0..20_000 {
    request = crowded_request(seed, :half_hours)
    var impatient = copy request
    for edit message in impatient.customers[0].messages { message.can_wait_until = none }
    first = schedule.schedule(impatient)[0].decisions
    for turn, decision in schedule.schedule(request)[0].decisions {
      if decision.outcome == first[turn].outcome { continue }
      kind = kind_of_change(first[turn], decision)
      if (counts.get(kind) else 0) < 20 { expect_agreement(request) }
      counts.increment(kind)
    }
  }

  expect counts.keys().sorted() == [
    "cap to cap, unmoved",
    "cap to merged, unmoved",
    "cap to scheduled, unmoved",
    "merged to merged, later",
    "merged to merged, sooner",
    "merged to scheduled, later",
    "merged to scheduled, sooner",
    "scheduled to merged, later",
    "scheduled to merged, sooner",
    "scheduled to scheduled, later",
  ]
}

test "the library agrees with the model on the sender's runs" (seed: Int, grain: Grain) {
  expect_agreement(with_runs(random_request(seed, grain), seed))
}

test "the library agrees with the model on making room at runs" (seed: Int, grain: Grain) {
  expect_agreement(with_runs(crowded_request(seed, grain), seed))
}

test "the random requests with runs often reach every kind of outcome, and moves" {
  var counts = Map<Text, Int>()
  for seed in 0..100 {
    for request in [random_request(seed, :odd), crowded_request(seed, :odd)] {
      for planned in schedule.schedule(with_runs(request, seed)) {
        for decision in planned.decisions {
          counts.increment(kind_of(decision.outcome))
          if decision.moved_from is not none { counts.increment("moved") }
        }
      }
    }
  }

  expect counts.size == 9 and counts.all((_, count) => count >= 20)
}
