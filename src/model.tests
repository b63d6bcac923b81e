// Compares the library with a slow model that calls none of its code. The model tries every half
// hour, each moment in between at which a rule could stop blocking, and each of the sender's runs.
import time
import tzdata
import zone { LocalTime, Zone }
import ./caps { Cap, Contact }
import ./channel { Channel }
import ./helpers { utc }
import ./plan { Decision, Message, Outcome }
import ./random_requests { Grain, crowded_request, random_request, with_runs }
import ./refusal { ClosedDay, FullCap, QuietPlace }
import ./region { Region }
import ./request { Customer, Request }
import ./schedule { CustomerPlan }

const step = 30m
const steps_tried = 300  // Every random message has expired by then.
const day_names: [Str; 7] = ["mon", "tue", "wed", "thu", "fri", "sat", "sun"]

data Place { region: Frozen<Region>, zone: Frozen<Zone> }

fn is_awake(place: Place, channel: Channel, at: Moment) -> Bool {
  wall = place.zone.to_local(at)
  minutes = wall.time.hour * 60 + wall.time.minute
  place.region.hours.any(
    hours => hours.channels.has(channel)
      and hours.days.any(day => day.name == day_names[wall.date.weekday() - 1])
      and hours.from.minutes <= minutes < hours.until.minutes
  )
}

fn holidays_at(places: [Place], channel: Channel, at: Moment) -> List<ClosedDay> {
  places.flat_map(
    place => place.region.holidays
      .filter(day => day.channels.has(channel) and day.date == place.zone.to_local(at).date)
      .map(day => ClosedDay { region: place.region.name, name: day.name, date: day.date })
  )
}

fn overflows(cap: Cap, contacts: [Contact], channel: Channel, at: Moment) -> Bool {
  if not cap.channels.has(channel) { return false }

  // A window loses nothing by sliding on to its first contact, so the fullest is among these.
  starts = List.filled_by(cap.per.length / step + 1, back => at - back * step)
    + contacts.map(contact => contact.at)
  for start in starts.filter(start => start <= at < start + cap.per.length) {
    held = contacts.count(
      contact => cap.channels.has(contact.channel) and start <= contact.at < start + cap.per.length
    )
    if held + 1 > cap.limit { return true }
  }

  false
}

// Crosses out times one rule after another. `runs` is none if the sender can send at any time.
fn alone(
  places: [Place],
  caps: [Cap],
  contacts: [Contact],
  channel: Channel,
  fresh: [Moment],
  runs: Set<Moment>?,
) -> Outcome {
  if fresh.is_empty() { return :refused(:expired) }
  for place in places {
    if not fresh.any(at => is_awake(place, channel, at)) {
      return :refused(:quiet_hours(QuietPlace {
        region: place.region.name,
        zone: place.zone.name(),
      }))
    }
  }

  awake = fresh.filter(at => places.all(place => is_awake(place, channel, at)))
  if awake.is_empty() { return :refused(:no_shared_hours) }

  var left = awake.filter(at => holidays_at(places, channel, at).is_empty())
  if left.is_empty() {
    return :refused(:holiday(holidays_at(places, channel, awake[0])[0]))
  }

  if runs is some(listed) { left.retain(at => listed.has(at)) }
  if left.is_empty() { return :refused(:no_run) }

  for cap in caps {
    left.retain(at => not overflows(cap, contacts, channel, at))
    if left.is_empty() { return :refused(:cap(FullCap { name: cap.name })) }
  }

  :scheduled(left[0])
}

// The moments around this week at which a place's day or hours begin, or its clocks change.
fn openings(place: Place, now: Moment) -> List<Moment> {
  var moments = List<Moment>()
  if place.zone.next_change(now) is some(change) { moments.push(change) }
  for days in -1..9 {
    for minutes in place.region.hours.map(hours => hours.from.minutes) + [0] {
      wall = LocalTime {
        date: time.date(now + days * 24h),
        time: time.TimeOfDay.from_ms_since_midnight(minutes * 60_000),
      }

      match place.zone.to_moment(wall) {
        :unique(at) => moments.push(at)
        :ambiguous(first, second) => moments.extend([first, second])
        :skipped(_, _) => {}
      }
    }
  }

  moments
}

// The sender's runs in the eight days from the midnight before `now`.
fn runs_of(request: Request) -> Set<Moment>? {
  period = try request.send_every
  var runs = Set<Moment>()
  for days in 0..8 {
    midnight = utc("{time.date(request.now + days * 24h)} 00:00")
    var at = midnight
    while at < midnight + 24h {
      runs.add(at)
      at += period.length
    }
  }

  runs
}

// The moments to try for a message, in order. A planned contact's own time is there for a digest.
fn times_to_try(
  request: Request,
  places: [Place],
  contacts: [Contact],
  message: Message,
) -> List<Moment> {
  var times = List.filled_by(steps_tried, n => request.now + n * step)
  if message.not_before is some(at) { times.push(at) }
  if runs_of(request) is some(runs) { times.extend(runs.keys()) }
  for place in places { times.extend(openings(place, request.now)) }
  for contact in contacts {
    times.push(contact.at)
    for cap in request.caps { times.push(contact.at + cap.per.length) }
  }

  times.retain(
    at => at >= request.now and at >= (message.not_before else at) and at < message.expires
  )
  times.sort()
  times.dedup()
  times
}

fn contacts_in(past: [Contact], decisions: [Decision]) -> List<Contact> {
  var contacts = copy past
  for decision in decisions {
    if decision.outcome is :scheduled(at) {
      contacts.push(Contact { channel: decision.message.channel, at })
    }
  }

  contacts
}

// What stays the same while one customer's messages choose.
data Setting { request: Request, places: List<Place>, past: List<Contact>, turns: List<Message> }

fn Setting.choose(self, decisions: [Decision], message: Message) -> Decision {
  contacts = contacts_in(@past, decisions)
  fresh = times_to_try(@request, @places, contacts, message)
  var outcome = alone(@places, @request.caps, contacts, message.channel, fresh, runs_of(@request))
  for at in fresh {
    lead = decisions.first_where(
      lead => lead.outcome == :scheduled(at)
        and lead.message.channel == message.channel
        and lead.message.digest is not none
        and lead.message.digest != ""
        and lead.message.digest == message.digest
    )
    if lead is some(found) { outcome = :merged(at, found.message.id) }
    if lead is not none or outcome == :scheduled(at) { break }
  }

  Decision { message, outcome }
}

fn outcome_in(decisions: [Decision], message: Message) -> Outcome? {
  decisions.first_where(decision => decision.message == message)?.outcome
}

// `going` holds just the messages that have a time, in any order.
fn Setting.try_contact(
  self,
  going: [Decision],
  refused: Message,
  lead: Message,
) -> List<Decision>? {
  some(:scheduled(at)) = outcome_in(going, lead) else return none
  contact =
    @turns.filter(message => message == lead or outcome_in(going, message) == :merged(at, lead.id))
  if contact.any(message => message.can_wait_until is none) { return none }

  var trial = going.filter(decision => not contact.has(decision.message))
  trial.push(@choose(trial, refused))
  _ = try outcome_in(trial, refused)?.time()
  for message in contact {
    decision = @choose(trial, message)
    (time, limit) = (try decision.outcome.time(), try message.can_wait_until)
    if not (time < limit) { return none }
    trial.push(decision)
  }

  trial
}

fn Setting.save_first(self, first: [Decision], going: [Decision]) -> List<Decision>? {
  for refused in first {
    if refused.outcome is not :refused(:cap(_)) { continue }
    if outcome_in(going, refused.message) is not none { continue }

    again = @choose(going, refused.message)
    if again.outcome is not :refused(_) { return going + [again] }
    for lead in reverse @turns {
      if @try_contact(going, refused.message, lead) is some(trial) { return trial }
    }
  }

  none
}

fn model(request: Request, customer: Customer) -> CustomerPlan {
  places = customer.places.map(name => Place {
    region: Frozen.of(request.regions.filter(region => region.name == name.region)[0]),
    zone: Frozen.of(tzdata.load(name.zone) else panic("the test's zones exist")),
  })

  turns = customer.messages.sorted_by(message => (-message.priority, message.expires))
  setting = Setting { request, places, past: customer.past, turns }
  var first = List<Decision>()
  for message in turns { first.push(setting.choose(first, message)) }

  var going = first.filter(decision => decision.outcome is not :refused(_)), saves = 0
  while setting.save_first(first, going) is some(more) {
    going = more
    saves += 1
  }

  if saves == 0 {
    return CustomerPlan { customer: customer.id, decisions: first }
  }

  decisions = first.map(before => {
    outcome = outcome_in(going, before.message) else return setting.choose(going, before.message)
    var decision = Decision { message: before.message, outcome }
    if before.outcome.time() is some(at) and outcome.time() != at { decision.moved_from = at }
    decision
  })

  CustomerPlan { customer: customer.id, decisions }
}

fn kind_of(outcome: Outcome) -> Str {
  match outcome {
    :scheduled(_) => "scheduled"
    :merged(_, _) => "merged"
    :refused(:expired) => "expired"
    :refused(:quiet_hours(_)) => "quiet hours"
    :refused(:no_shared_hours) => "no shared hours"
    :refused(:holiday(_)) => "holiday"
    :refused(:no_run) => "no run"
    :refused(:cap(_)) => "cap"
  }
}

fn expect_agreement(request: Request) {
  expect schedule.schedule(request) == request.customers.map(customer => model(request, customer))
}

test "the library agrees with the model on half hours" (seed: Int) {
  expect_agreement(random_request(seed, :half_hours))
}

test "the library agrees with the model on odd times and zones" (seed: Int) {
  expect_agreement(random_request(seed, :odd))
}

test "the random requests often reach every kind of outcome" {
  grain = each(Grain.all)
  var counts = Map<Text, Int>()
  for seed in 0..100 {
    for planned in schedule.schedule(random_request(seed, grain)) {
      for decision in planned.decisions { counts.increment(kind_of(decision.outcome)) }
    }
  }

  expect counts.size == 7 and counts.all((_, count) => count >= 20)
}

test "the library agrees with the model on making room" (seed: Int, grain: Grain) {
  expect_agreement(crowded_request(seed, grain))
}

fn kind_of_change(before: Decision, after: Decision) -> Text {
  way = match (before.outcome.time(), after.outcome.time()) {
    (some(first), some(last)) if first < last => "later"
    (some(first), some(last)) if first > last => "sooner"
    else => "unmoved"
  }

  "{kind_of(before.outcome)} to {kind_of(after.outcome)}, {way}"
}

// Some changes are too rare to leave to chance, so the library picks out the requests to compare.
test "the model agrees on each kind of change that making room brings" {
  var counts = Map<Text, Int>()
  for seed in 0..20_000 {
    request = crowded_request(seed, :half_hours)
    var impatient = copy request
    for edit message in impatient.customers[0].messages { message.can_wait_until = none }
    first = schedule.schedule(impatient)[0].decisions
    for turn, decision in schedule.schedule(request)[0].decisions {
      if decision.outcome == first[turn].outcome { continue }
      kind = kind_of_change(first[turn], decision)
      if (counts.get(kind) else 0) < 20 { expect_agreement(request) }
      counts.increment(kind)
    }
  }

  expect counts.keys().sorted() == [
    "cap to cap, unmoved",
    "cap to merged, unmoved",
    "cap to scheduled, unmoved",
    "merged to merged, later",
    "merged to merged, sooner",
    "merged to scheduled, later",
    "merged to scheduled, sooner",
    "scheduled to merged, later",
    "scheduled to merged, sooner",
    "scheduled to scheduled, later",
  ]
}

test "the library agrees with the model on the sender's runs" (seed: Int, grain: Grain) {
  expect_agreement(with_runs(random_request(seed, grain), seed))
}

test "the library agrees with the model on making room at runs" (seed: Int, grain: Grain) {
  expect_agreement(with_runs(crowded_request(seed, grain), seed))
}

test "the random requests with runs often reach every kind of outcome, and moves" {
  var counts = Map<Text, Int>()
  for seed in 0..100 {
    for request in [random_request(seed, :odd), crowded_request(seed, :odd)] {
      for planned in schedule.schedule(with_runs(request, seed)) {
        for decision in planned.decisions {
          counts.increment(kind_of(decision.outcome))
          if decision.moved_from is not none { counts.increment("moved") }
        }
      }
    }
  }

  expect counts.size == 9 and counts.all((_, count) => count >= 20)
}
