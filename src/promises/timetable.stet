// What it means that a time is allowed. This is for proofs, and never runs.
part of timetable

pub spec fn Timetable.allows(self, channel: Channel, at: Moment) -> Bool {
  is_open(@places, channel, at) and is_run(@send_every, at)
}

// A time is open if, in every place, it's in the allowed hours and isn't on a holiday.
pub spec fn is_open(places: [Place], channel: Channel, at: Moment) -> Bool {
  is_in_hours(places, channel, at) and every place in places { not place.is_holiday(channel, at) }
}

pub spec fn is_in_hours(places: [Place], channel: Channel, at: Moment) -> Bool {
  every place in places { place.is_in_hours(channel, at) }
}

// Whether the place, taken by itself, has some allowed hours in this time.
pub spec fn wakes(place: Place, channel: Channel, from: Moment, until: Moment) -> Bool {
  any t: Moment { from <= t < until and place.is_in_hours(channel, t) }
}

internal spec fn meets(places: [Place], goal: Goal, at: Moment) -> Bool {
  is_in_hours(places, goal.channel, at) and is_run(goal.send_every, at)
}

internal spec fn is_quiet(places: [Place], goal: Goal, span: Span) -> Bool {
  every t: Moment {
    if span.from <= t < span.until { not meets(places, goal, t) }
  }
}

internal spec fn opens_for(places: [Place], goal: Goal, at: Moment) -> Bool {
  is_open(places, goal.channel, at) and is_run(goal.send_every, at)
}

internal spec fn never_opens(places: [Place], goal: Goal, span: Span) -> Bool {
  every t: Moment {
    if span.from <= t < span.until { not opens_for(places, goal, t) }
  }
}
