// The mistakes that make a request invalid. Unknown regions and zones are found by atlas.stet.
import json
import tzdata
import ./caps { Period }
import ./region { Region }
import ./request { PlaceName, Request }
import ./runs { divides_day }

part promises/mistakes

// Repeats are refused because a customer who's listed twice would get each cap twice, a message
// would go twice, and a name wouldn't say which rule is meant.
pub type InvalidRequest =
  | repeated_region(name: Text)
  | repeated_cap(name: Text)
  | repeated_customer(id: Text)
  | repeated_message(customer: Text, id: Text)
  | unknown_region(name: Text)
  | unknown_zone(name: Text)
  | uneven_send_every(Period)

pub InvalidRequest is Shown {
  fn text(self) -> Text {
    match self {
      :repeated_region(name) => "region {json.quote(name)} is listed twice"
      :repeated_cap(name) => "cap {json.quote(name)} is listed twice"
      :repeated_customer(id) => "customer {json.quote(id)} is listed twice"
      :repeated_message(customer, id) =>
        "message {json.quote(id)} is listed twice for customer {json.quote(customer)}"
      :unknown_region(name) => "unknown region {json.quote(name)}"
      :unknown_zone(name) => "unknown time zone {json.quote(name)}"
      :uneven_send_every(period) =>
        "send_every is {period}, but must be a whole number of minutes that divides 24 hours"
    }
  }
}

pub fn refuse_uneven_runs(request: Request) {
  if request.send_every is some(period) and not divides_day(period) {
    fail InvalidRequest.uneven_send_every(period)
  }
}

pub fn refuse_repeats(request: Request) {
  claim succeeds == has_no_repeats(request)
  claim if fails mistake { has_mistake(request, mistake) }

  if first_repeat(request.regions.map(region => region.name)) is some(name) {
    fail InvalidRequest.repeated_region(name)
  }

  if first_repeat(request.caps.map(cap => cap.name)) is some(name) {
    fail InvalidRequest.repeated_cap(name)
  }

  if first_repeat(request.customers.map(customer => customer.id)) is some(id) {
    fail InvalidRequest.repeated_customer(id)
  }

  for customer in request.customers {
    if first_repeat(customer.messages.map(message => message.id)) is some(id) {
      fail InvalidRequest.repeated_message(customer.id, id)
    }
  }
}

fn first_repeat(names: [Text]) -> Text? {
  claim (result is none) == every i in 0..names.size {
    every j in 0..i { names[j] != names[i] }
  }

  claim if result is some(name) { is_repeated(names, name) }

  var seen = Set<Str>()
  for index, name in names {
    invariant every other in seen { names[..index].has(other) }

    if seen.has(name) { return name }
    seen.add(name)
  }

  none
}
