// Plans a whole batch of customers.
import ./atlas { Atlas, are_named }
import ./calendar { Calendar }
import ./caps { Period }
import ./mistakes {
  InvalidRequest, are_known, has_mistake, is_valid, is_valid_send_every, refuse_repeats,
  refuse_uneven_runs,
}
import ./plan { Decision, Message, Setting }
import ./request { Customer, PlaceNames, Request }
import ./room
import ./timetable { Timetable }
import ./years { Almanac }

part promises/schedule, proofs/schedule

pub data CustomerPlan { customer: Text, decisions: List<Decision> }

// Returns a plan for each customer, in the request's order, or fails with an InvalidRequest.
pub fn schedule(request: Request) -> List<CustomerPlan> uses nothing {
  claim terminates
  claim never panics
  claim succeeds == is_valid(request)
  claim if fails mistake { has_mistake(request, mistake) }
  claim if succeeds {
    result.size == request.customers.size
      and every i, planned in result { serves(planned, request, request.customers[i]) }
  }

  // Each plan is right by itself, so a second plan for a customer would double their caps, and a
  // second decision for an id would send that message twice.
  claim if succeeds {
    result.all_distinct(planned => planned.customer) and every planned in result {
      planned.decisions.all_distinct(decision => decision.message.id)
    }
  }

  claim if succeeds {
    every planned in result { suits_sender(planned.decisions, request.send_every) }
  }

  refuse_repeats(request)
  refuse_uneven_runs(request)

  var atlas = Atlas.new(request.regions), almanac = Almanac.new(request.now, request.last_expiry())

  // Customers in the same places share a calendar, and so share what its searches have found.
  var calendars = Map<PlaceNames, Calendar>(), plans = List<CustomerPlan>()
  for index, customer in request.customers {
    invariant every names, known in calendars {
      are_named(known.timetable.places, request.regions, names)
        and known.timetable.send_every == request.send_every
    }

    invariant every names, _ in calendars { are_known(request.regions, names) }
    invariant every done in request.customers[..index] { are_known(request.regions, done.places) }
    invariant plans.size == index and atlas.listed == request.regions

    // Sharing a calendar with later customers changes no plan that's already made.
    invariant every i, planned in plans { serves(planned, request, request.customers[i]) }
    invariant every planned in plans { suits_sender(planned.decisions, request.send_every) }

    edit calendar = calendars.get_or_insert_by(
      customer.places,
      () => Calendar.new(atlas.look_up(customer.places), request.send_every),
    )
    for message in customer.messages {
      calendar.look_ahead(edit almanac, message.channel, message.expires - request.now)
    }

    decisions = plan_for(edit calendar, request, customer)
    plans.push(CustomerPlan { customer: customer.id, decisions })
  }

  plans
}

fn plan_for(edit calendar: Calendar, request: Request, customer: Customer) -> List<Decision> {
  claim identical(calendar.timetable, old calendar.timetable)
  claim is_right_for(result, calendar.timetable, request, customer)
  claim is_permutation(result.map(decision => decision.message), customer.messages)
  claim if calendar.timetable.send_every is not some(period) or is_valid_send_every(period) {
    suits_sender(result, calendar.timetable.send_every)
  }

  spec setting = setting_for(calendar.timetable, request, customer)
  first = plan.plan(edit calendar, request.caps, customer.past, customer.messages, request.now)
  proof room.first_plan_keeps_rules(first, customer.messages, setting)
  spec first_plan = first
  decisions = room.make_room(edit calendar, request.caps, customer.past, first, request.now)
  proof final_plan_suits_sender(decisions, first_plan, customer.messages, setting)
  decisions
}
