// The hours, holidays and runs that limit a customer's send times, in all of their places at once.
//
// The searches here go step by step and remember nothing. calendar.stet adds the shortcuts.
import ./caps { Period }
import ./channel { Channel }
import ./place { Place }
import ./runs { idle_until, is_run }

part promises/timetable

// With no places there would be no quiet hours at all.
pub type Places = List<Place> where not it.is_empty()

// All that limits a customer's send times, whatever else they've been sent.
pub data Timetable { places: Places, send_every: Period? }

internal data Span { from: Moment, until: Moment }

// What a search looks for: a run in the hours that the places share for a channel.
internal data Goal { channel: Channel, send_every: Period? }

internal fn any_time(channel: Channel) -> Goal { Goal { channel, send_every: none } }

internal fn Timetable.at_runs(self, channel: Channel) -> Goal {
  Goal { channel, send_every: @send_every }
}

internal fn Timetable.has_hours(self, channel: Channel) -> Bool {
  @places.all(place => place.region().has_hours(channel))
}

// Returns the first place that, even by itself, has no allowed hours in this time.
pub fn Timetable.quiet_place(self, channel: Channel, from: Moment, until: Moment) -> read Place? {
  claim if result is some(place) {
    @places.has(place) and not wakes(place, channel, from, until)
  }

  claim if result is none {
    every place in @places { wakes(place, channel, from, until) }
  }

  for index, place in @places {
    // A place that has any hours has some each week, so this walk is short.
    if not place.region().has_hours(channel)
        or walk_days(@places[index..index + 1], any_time(channel), from, until) is none {
      return place
    }
  }

  none
}

// Returns the first time that meets the goal in all these places, by trying each day in turn.
internal fn walk_days(places: [Place], goal: Goal, from: Moment, until: Moment) -> Moment? {
  claim if result is some(at) { from <= at < until and meets(places, goal, at) }
  claim is_quiet(places, goal, Span { from, until: result else until })

  var at = from
  while at < until {
    at = quiet_until(places, goal.channel, at) else idle_until(goal.send_every, at) else return at
  }

  none
}

// Returns none if `at` is in every place's hours. Otherwise it returns the next time worth trying.
fn quiet_until(places: [Place], channel: Channel, at: Moment) -> Moment? {
  claim (result is none) == is_in_hours(places, channel, at)
  claim if result is some(end) { at <= end }
  claim if result is some(end) {
    every t: Moment {
      if at <= t < end { not is_in_hours(places, channel, t) }
    }
  }

  for place in places {
    if place.quiet_until(channel, at) is some(end) { return end }
  }

  none
}

// Returns none if no place is on holiday at `at`. Otherwise it returns the next time worth trying.
internal fn holiday_until(places: [Place], channel: Channel, at: Moment) -> Moment? {
  claim (result is none) == every place in places { not place.is_holiday(channel, at) }
  claim if result is some(end) {
    at <= end and every t: Moment {
      if at <= t < end { not is_open(places, channel, t) }
    }
  }

  // A search always moves on, unless no moment is later.
  claim if result is some(end) { at < end or at + 1us == at }

  for place in places {
    if place.holiday_until(channel, at) is some(end) { return end }
  }

  none
}
