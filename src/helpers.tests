// Short ways to write the tests' inputs, and to read their plans.
import time
import ./caps { Cap, Contact, Period }
import ./closures { IndexedRegion }
import ./place { Place }
import ./plan { Decision, Message, Outcome }
import ./region { ClockTime, Holiday, Hours, Region }
import ./request { Customer, PlaceName, Request }
import ./schedule { CustomerPlan }
import ./zones { NamedZone }

// Reads a time such as "2027-01-06 14:00".
pub fn utc(text: Str) -> Moment {
  time.parse("{text.replace(" ", "T")}:00Z") else panic("the test's time is malformed")
}

pub fn daily(from: Str, until: Str) -> Hours {
  Hours {
    from: ClockTime.read(from) else panic("the test's `from` is malformed"),
    until: ClockTime.read(until) else panic("the test's `until` is malformed"),
  }
}

pub fn place_in(zone_name: Str, hours: List<Hours>, holidays: List<Holiday> = []) -> Place {
  Place {
    indexed: Frozen.of(IndexedRegion.new(Region { name: "region", hours, holidays })),
    named: Frozen.of(NamedZone.load(zone_name) else panic("the test's zone is unknown")),
  }
}

pub fn holiday(name: Str, date: Str) -> Holiday {
  Holiday { name, date: time.Date.read(date) else panic("the test's date is malformed") }
}

pub fn cap_of(name: Str, limit: Size, per: Duration) -> Cap {
  Cap { name, limit, per: Period { length: per } }
}

// Reads a day and time in January 2027, such as "11 09:00".
pub fn jan(text: Str) -> Moment { utc("2027-01-{text}") }

pub const one_a_day = cap_of("daily", 1, 24h)

pub fn region_of(name: Str, holidays: List<Holiday> = []) -> Region {
  Region { name, hours: [daily("09:00", "20:00")], holidays }
}

pub const office = Region { name: "r", hours: [daily("09:00", "17:00")] }

// A holiday on each day from 11 January 2027.
pub fn pause(days: Size) -> List<Holiday> {
  List.filled_by(days, n => Holiday { name: "pause", date: time.date(jan("11 00:00") + n * 24h) })
}

pub fn customer_of(
  id: Str,
  messages: List<Message>,
  zones: List<Text> = ["UTC"],
  region: Str = "r",
) -> Customer {
  Customer { id, places: zones.map(zone => PlaceName { region, zone }), messages }
}

pub fn with_five_texts(
  id: Str,
  region: Str,
  zones: List<Text> = ["UTC"],
  expires: Str = "2028-06-01",
) -> Customer {
  texts =
    List.filled_by(5, n => Message { id: "{n}", channel: :text, expires: utc("{expires} 00:00") })
  customer_of(id, texts, zones, region)
}

// 11 January 2027 is a Monday.
pub fn request_of(
  customers: List<Customer>,
  regions: List<Region> = [region_of("r")],
  caps: List<Cap> = [one_a_day],
  now: Moment = jan("11 09:07"),
  send_every: Duration? = none,
) -> Request {
  Request { now, regions, caps, customers, send_every: send_every.map(length => Period { length }) }
}

// Plans for one customer, with hours of 09:00 to 20:00, and puts each decision in words.
pub fn planned(
  messages: List<Message>,
  now: Moment = jan("11 09:00"),
  send_every: Duration? = none,
  caps: List<Cap> = [one_a_day],
  past: List<Contact> = [],
  zones: List<Text> = ["UTC"],
  holidays: List<Holiday> = [],
) -> List<Text> {
  ann = Customer { ..customer_of("ann", messages, zones), past }
  described(request_of([ann], [region_of("r", holidays)], caps, now, send_every))
}

// Plans the request, and puts each decision in words.
pub fn described(request: Request) -> List<Text> {
  schedule.schedule(request).flat_map(customer_plan => customer_plan.decisions.map(describe))
}

pub fn outcomes(customer_plan: CustomerPlan) -> List<Outcome> {
  customer_plan.decisions.map(decision => decision.outcome)
}

pub fn on_days_from(first: Str, count: Size) -> List<Outcome> {
  List.filled_by(count, n => :scheduled(utc(first) + n * 24h))
}

fn jan_text(at: Moment) -> Text {
  "{at}".trim_prefix("2027-01-").trim_suffix(":00.000Z").replace("T", " ")
}

fn describe(decision: Decision) -> Text {
  outcome = match decision.outcome {
    :scheduled(at) => jan_text(at)
    :merged(at, into) => "{jan_text(at)} with {into}"
    :refused(rule) => "{rule}"
  }

  moved = if decision.moved_from is some(at) { ", was {jan_text(at)}" } else { "" }
  "{decision.message.id} {outcome}{moved}"
}
