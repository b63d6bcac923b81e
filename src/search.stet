// Finds the first time that both the calendar and the caps permit.
import ./calendar { Calendar }
import ./caps { Tally }
import ./channel { Channel }
import ./timetable { Timetable }

pub spec fn is_permitted(
  timetable: Timetable,
  tallies: [Tally],
  channel: Channel,
  at: Moment,
) -> Bool {
  timetable.allows(channel, at) and every tally in tallies { tally.has_room(channel, at) }
}

// Searches from `from` up to, but not including, `until`.
pub fn first_permitted(
  edit calendar: Calendar,
  tallies: [Tally],
  channel: Channel,
  from: Moment,
  until: Moment,
) -> Moment? {
  claim identical(calendar.timetable, old calendar.timetable)
  claim if result is some(at) {
    from <= at < until and is_permitted(calendar.timetable, tallies, channel, at)
  }

  claim every t: Moment {
    if from <= t < (result else until) { not is_permitted(calendar.timetable, tallies, channel, t) }
  }

  // Each rule in turn moves the time on to the next that it allows, until none of them moves it.
  var at = from
  loop {
    decreases max((until - at).micros(), 0)
    invariant every t: Moment {
      if from <= t < at { not is_permitted(calendar.timetable, tallies, channel, t) }
    }

    allowed = try calendar.first_allowed(channel, at, until)
    at = allowed
    for index, tally in tallies {
      invariant allowed <= at < until
      invariant if at == allowed {
        every done in tallies[..index] { done.has_room(channel, allowed) }
      }

      at = try tally.first_room(channel, at, until)
    }

    if at == allowed { return at }
  }
}
