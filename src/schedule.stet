// Plans a whole batch of customers.
import json { Json }
import tzdata
import ./calendar { Calendar }
import ./caps { Cap, Contact, Period }
import ./closures { IndexedRegion }
import ./place { Place }
import ./plan { Decision, Message, Setting }
import ./region { Region }
import ./room
import ./runs { divides_day }
import ./timetable { Places, Timetable }
import ./years { Almanac }
import ./zones { NamedZone }

part promises/schedule, proofs/schedule

// `region` is the name of one of the request's regions, and `zone` is an IANA name.
pub data PlaceName { region: Text, zone: Text }

pub type PlaceNames = List<PlaceName> where not it.is_empty(), "must name a place"

pub data Customer {
  id: Text,
  places: PlaceNames,  // Everywhere that the customer might be.
  past: List<Contact> = [],
  messages: List<Message> = [],
}

pub data Request {
  now: Moment,
  regions: List<Region>,
  caps: List<Cap> = [],
  customers: List<Customer>,

  // Messages go only when the sender runs, which is at 00:00 UTC each day and then this often.
  send_every: Period? = none,
}

pub Request is Json

pub data CustomerPlan { customer: Text, decisions: List<Decision> }

// Repeats are refused because a customer who's listed twice would get each cap twice, a message
// would go twice, and a name wouldn't say which rule is meant.
pub type InvalidRequest =
  | repeated_region(name: Text)
  | repeated_cap(name: Text)
  | repeated_customer(id: Text)
  | repeated_message(customer: Text, id: Text)
  | unknown_region(name: Text)
  | unknown_zone(name: Text)
  | uneven_send_every(Period)

pub InvalidRequest is Shown {
  fn text(self) -> Text {
    match self {
      :repeated_region(name) => "region {json.quote(name)} is listed twice"
      :repeated_cap(name) => "cap {json.quote(name)} is listed twice"
      :repeated_customer(id) => "customer {json.quote(id)} is listed twice"
      :repeated_message(customer, id) =>
        "message {json.quote(id)} is listed twice for customer {json.quote(customer)}"
      :unknown_region(name) => "unknown region {json.quote(name)}"
      :unknown_zone(name) => "unknown time zone {json.quote(name)}"
      :uneven_send_every(period) =>
        "send_every is {period}, but must be a whole number of minutes that divides 24 hours"
    }
  }
}

// Returns a plan for each customer, in the request's order, or fails with an InvalidRequest.
pub fn schedule(request: Request) -> List<CustomerPlan> uses nothing {
  claim terminates
  claim never panics
  claim succeeds == is_valid(request)
  claim if fails mistake { has_mistake(request, mistake) }
  claim if succeeds {
    result.size == request.customers.size
      and every i, planned in result { serves(planned, request, request.customers[i]) }
  }

  // Each plan is right by itself, so a second plan for a customer would double their caps, and a
  // second decision for an id would send that message twice.
  claim if succeeds {
    result.all_distinct(planned => planned.customer) and every planned in result {
      planned.decisions.all_distinct(decision => decision.message.id)
    }
  }

  claim if succeeds {
    every planned in result { suits_sender(planned.decisions, request.send_every) }
  }

  refuse_repeats(request)
  if request.send_every is some(period) and not divides_day(period) {
    fail InvalidRequest.uneven_send_every(period)
  }

  var atlas = Atlas.new(request.regions), almanac = Almanac.new(request.now, last_expiry(request))

  // Customers in the same places share a calendar, and so share what its searches have found.
  var calendars = Map<PlaceNames, Calendar>(), plans = List<CustomerPlan>()
  for index, customer in request.customers {
    invariant every names, known in calendars {
      are_named(known.timetable.places, request.regions, names)
        and known.timetable.send_every == request.send_every
    }

    invariant every names, _ in calendars { are_known(request.regions, names) }
    invariant every done in request.customers[..index] { are_known(request.regions, done.places) }
    invariant plans.size == index and atlas.listed == request.regions

    // Sharing a calendar with later customers changes no plan that's already made.
    invariant every i, planned in plans { serves(planned, request, request.customers[i]) }
    invariant every planned in plans { suits_sender(planned.decisions, request.send_every) }

    edit calendar = calendars.get_or_insert_by(
      customer.places,
      () => Calendar.new(atlas.look_up(customer.places), request.send_every),
    )
    for message in customer.messages {
      calendar.look_ahead(edit almanac, message.channel, message.expires - request.now)
    }

    decisions = plan_for(edit calendar, request, customer)
    plans.push(CustomerPlan { customer: customer.id, decisions })
  }

  plans
}

fn last_expiry(request: Request) -> Moment {
  var last = request.now
  for customer in request.customers {
    for message in customer.messages { last = max(last, message.expires) }
  }

  last
}

fn plan_for(edit calendar: Calendar, request: Request, customer: Customer) -> List<Decision> {
  claim identical(calendar.timetable, old calendar.timetable)
  claim is_right_for(result, calendar.timetable, request, customer)
  claim is_permutation(result.map(decision => decision.message), customer.messages)
  claim if calendar.timetable.send_every is not some(period) or is_valid_send_every(period) {
    suits_sender(result, calendar.timetable.send_every)
  }

  spec setting = setting_for(calendar.timetable, request, customer)
  first = plan.plan(edit calendar, request.caps, customer.past, customer.messages, request.now)
  proof room.first_plan_keeps_rules(first, customer.messages, setting)
  spec first_plan = first
  decisions = room.make_room(edit calendar, request.caps, customer.past, first, request.now)
  proof final_plan_suits_sender(decisions, first_plan, customer.messages, setting)
  decisions
}

// Whether this is a right plan for the customer, with the request's runs and their places.
pub spec fn serves(planned: CustomerPlan, request: Request, customer: Customer) -> Bool {
  planned.customer == customer.id and any timetable: Timetable {
    are_named(timetable.places, request.regions, customer.places)
      and timetable.send_every == request.send_every
      and is_right_for(planned.decisions, timetable, request, customer)
  }
}

// Whether these decisions come from making room in a right first plan.
pub spec fn is_right_for(
  decisions: [Decision],
  timetable: Timetable,
  request: Request,
  customer: Customer,
) -> Bool {
  opaque

  setting = setting_for(timetable, request, customer)
  any first: List<Decision> {
    plan.is_right_plan(first, customer.messages, setting)
      and room.is_right_final_plan(decisions, first, setting)
  }
}

pub spec fn setting_for(timetable: Timetable, request: Request, customer: Customer) -> Setting {
  Setting { timetable, caps: request.caps, past: customer.past, now: request.now }
}

// Staff are never told a time at which the sender is idle, and a sender with no period is never
// blamed. This counts whole periods since 1970, so that it doesn't rest on `is_run`.
pub spec fn suits_sender(decisions: [Decision], send_every: Period?) -> Bool {
  opaque

  every decision in decisions {
    if send_every is some(period) {
      length = period.length.micros()
      (decision.outcome.time() is not some(at) or at.micros().floor_mod(length) == 0)
        and (decision.moved_from is not some(was) or was.micros().floor_mod(length) == 0)
    } else {
      decision.outcome != :refused(:no_run)
    }
  }
}

pub spec fn are_named(places: [Place], regions: [Region], names: [PlaceName]) -> Bool {
  places.size == names.size and every i, place in places {
    regions.has(place.region())
      and place.region().name == names[i].region
      and tzdata.load(names[i].zone) is some(loaded)
      and identical(place.zone(), loaded)
  }
}

// Records often say EST, MST or GMT for a place that changes its clocks, but those zones never do.
// Factory is no place at all.
const misleading_zones: [Str; 4] = ["EST", "MST", "GMT", "Factory"]

// One copy of each region and zone, which all the places that name it share.
type Atlas {
  listed: ProofOnly<List<Region>>,
  regions: Map<Text, Frozen<IndexedRegion>>,
  zones: Map<Text, Frozen<NamedZone>> = Map(),
}
  claim every name, known in @regions { known.region.name == name and @listed.has(known.region) }
  claim every region in @listed { @regions.has(region.name) }
  claim every name, known in @zones { known.name == name }

fn Atlas.new(listed: [Region]) -> Atlas {
  claim result.listed == listed

  var regions = Map<Text, Frozen<IndexedRegion>>()
  for region in listed { regions[region.name] = Frozen.of(IndexedRegion.new(region)) }
  Atlas { listed: proof_only(listed), regions }
}

fn Atlas.look_up(edit self, names: PlaceNames) -> Places {
  claim @listed == old @listed
  claim succeeds == are_known(@listed, names)
  claim if succeeds { are_named(result, @listed, names) }
  claim if fails mistake { has_unknown(@listed, names, mistake) }

  names.map(name => Place {
    indexed: @regions.get(name.region) else fail InvalidRequest.unknown_region(name.region),
    named: @zone_named(name.zone) else fail InvalidRequest.unknown_zone(name.zone),
  })
}

fn Atlas.zone_named(edit self, name: Str) -> Frozen<NamedZone>? {
  claim @listed == old @listed
  claim (result is not none) == is_known_zone(name)
  claim if result is some(found) { found.name == name }

  if misleading_zones.has(name) { return none }
  if @zones.get(name) is some(known) { return known }
  loaded = Frozen.of(try NamedZone.load(name))
  @zones[name] = loaded
  loaded
}

fn refuse_repeats(request: Request) {
  claim succeeds == has_no_repeats(request)
  claim if fails mistake { has_mistake(request, mistake) }

  if first_repeat(request.regions.map(region => region.name)) is some(name) {
    fail InvalidRequest.repeated_region(name)
  }

  if first_repeat(request.caps.map(cap => cap.name)) is some(name) {
    fail InvalidRequest.repeated_cap(name)
  }

  if first_repeat(request.customers.map(customer => customer.id)) is some(id) {
    fail InvalidRequest.repeated_customer(id)
  }

  for customer in request.customers {
    if first_repeat(customer.messages.map(message => message.id)) is some(id) {
      fail InvalidRequest.repeated_message(customer.id, id)
    }
  }
}

fn first_repeat(names: [Text]) -> Text? {
  claim (result is none) == every i in 0..names.size {
    every j in 0..i { names[j] != names[i] }
  }

  claim if result is some(name) { is_repeated(names, name) }

  var seen = Set<Str>()
  for index, name in names {
    invariant every other in seen { names[..index].has(other) }

    if seen.has(name) { return name }
    seen.add(name)
  }

  none
}
