// What each plan in a batch promises. This is for proofs, and never runs.
part of schedule

// Whether this is a right plan for the customer, with the request's runs and their places.
pub spec fn serves(planned: CustomerPlan, request: Request, customer: Customer) -> Bool {
  planned.customer == customer.id and any timetable: Timetable {
    are_named(timetable.places, request.regions, customer.places)
      and timetable.send_every == request.send_every
      and is_right_for(planned.decisions, timetable, request, customer)
  }
}

// Whether these decisions come from making room in a right first plan.
pub spec fn is_right_for(
  decisions: [Decision],
  timetable: Timetable,
  request: Request,
  customer: Customer,
) -> Bool {
  opaque

  setting = setting_for(timetable, request, customer)
  any first: List<Decision> {
    plan.is_right_plan(first, customer.messages, setting)
      and room.is_right_final_plan(decisions, first, setting)
  }
}

pub spec fn setting_for(timetable: Timetable, request: Request, customer: Customer) -> Setting {
  Setting { timetable, caps: request.caps, past: customer.past, now: request.now }
}

// Staff are never told a time at which the sender is idle, and a sender with no period is never
// blamed. This counts whole periods since 1970, so that it doesn't rest on `is_run`.
pub spec fn suits_sender(decisions: [Decision], send_every: Period?) -> Bool {
  opaque

  every decision in decisions {
    if send_every is some(period) {
      length = period.length.micros()
      (decision.outcome.time() is not some(at) or at.micros().floor_mod(length) == 0)
        and (decision.moved_from is not some(was) or was.micros().floor_mod(length) == 0)
    } else {
      decision.outcome != :refused(:no_run)
    }
  }
}
