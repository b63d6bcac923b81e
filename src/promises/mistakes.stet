// Which requests are accepted, and what each mistake means. This is for proofs, and never runs.
part of mistakes

pub spec fn is_valid(request: Request) -> Bool {
  has_no_repeats(request)
    and every customer in request.customers { are_known(request.regions, customer.places) }
    and (request.send_every is not some(period) or is_valid_send_every(period))
}

// A whole number of minutes, which goes into a day a whole number of times.
pub spec fn is_valid_send_every(period: Period) -> Bool {
  micros = period.length.micros()
  micros % (60 * 1_000_000) == 0 and (24 * 60 * 60 * 1_000_000) % micros == 0
}

pub spec fn has_no_repeats(request: Request) -> Bool {
  request.regions.all_distinct(region => region.name)
    and request.caps.all_distinct(cap => cap.name)
    and request.customers.all_distinct(customer => customer.id)
    and every customer in request.customers {
      customer.messages.all_distinct(message => message.id)
    }
}

pub spec fn are_known(regions: [Region], names: [PlaceName]) -> Bool {
  every name in names {
    regions.any(region => region.name == name.region) and is_known_zone(name.zone)
  }
}

// The tz database has these four names, but none of them says what a customer's clock shows.
pub spec fn is_known_zone(name: Str) -> Bool {
  tzdata.load(name) is not none and name is not "EST" | "MST" | "GMT" | "Factory"
}

// Whether the request really has the mistake that's reported.
pub spec fn has_mistake(request: Request, mistake: InvalidRequest) -> Bool {
  match mistake {
    :repeated_region(name) => is_repeated(request.regions.map(region => region.name), name)
    :repeated_cap(name) => is_repeated(request.caps.map(cap => cap.name), name)
    :repeated_customer(id) => is_repeated(request.customers.map(customer => customer.id), id)
    :repeated_message(customer_id, id) => any customer in request.customers {
      customer.id == customer_id and is_repeated(customer.messages.map(message => message.id), id)
    }
    :unknown_region(_) | :unknown_zone(_) => any customer in request.customers {
      has_unknown(request.regions, customer.places, mistake)
    }
    :uneven_send_every(period) => request.send_every == period and not is_valid_send_every(period)
  }
}

pub spec fn is_repeated(names: [Text], name: Text) -> Bool {
  any i in 0..names.size { names[i] == name and names[..i].has(name) }
}

pub spec fn has_unknown(regions: [Region], names: [PlaceName], mistake: InvalidRequest) -> Bool {
  any name in names {
    (mistake == :unknown_region(name.region)
        and not regions.any(region => region.name == name.region))
      or (mistake == :unknown_zone(name.zone) and not is_known_zone(name.zone))
  }
}
