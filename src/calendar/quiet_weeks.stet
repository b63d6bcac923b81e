// Searches for shared hours, and skips the weeks that have to be like one that had none.
part of calendar

const week = 7 * 24h

// A goal, and each place's offset from UTC in seconds.
data Clocks { goal: Goal, offsets: List<Int> }

// Returns the first time that meets the goal. Hours and runs repeat weekly between clock
// changes, so it looks at a week at most, and then skips to the next change.
fn Calendar.search(edit self, goal: Goal, from: Moment, until: Moment) -> Moment? {
  claim identical(@timetable, old @timetable)
  claim if result is some(at) { from <= at < until and meets(@timetable.places, goal, at) }
  claim is_quiet(@timetable.places, goal, Span { from, until: result else until })

  if not @timetable.has_hours(goal.channel) { return none }

  known = @waits_for_hours.get(goal)
  var at = from
  while at < until {
    if known is some(span) and span.from <= at < span.until {
      at = span.until
      continue
    }

    change = all_steady_until(@timetable.places, at, until)

    // Most calendars never meet a quiet week, and needn't read all their clocks to know it.
    if @never_shared.is_empty() or not @never_shared.has(clocks_at(@timetable.places, goal, at)) {
      end = min(at + week, change)
      if walk_days(@timetable.places, goal, at, end) is some(found) { return found }
      if end - at == week {
        clocks = clocks_at(@timetable.places, goal, at)
        proof quiet_week_repeats(@timetable.places, clocks, at)
        @never_shared.add(clocks)
        if is_quiet_for_good(@timetable.places, goal, at) { return none }
      }
    }

    at = change
  }

  none
}

fn clocks_at(places: [Place], goal: Goal, at: Moment) -> Clocks {
  claim result.goal == goal and has_offsets(places, result.offsets, at)

  Clocks { goal, offsets: places.map(place => place.zone().offset_at(at).seconds) }
}

// Returns the next clock change in any of the places, or `until` if that's sooner.
fn all_steady_until(places: [Place], at: Moment, until: Moment) -> Moment {
  require at < until
  claim at < result <= until
  claim every t: Moment {
    if at <= t < result {
      every place in places { place.zone().offset_at(t) == place.zone().offset_at(at) }
    }
  }

  var end = until
  for place in places { end = steady_until(place.zone(), at, end) }
  end
}

// Whether the places whose clocks never change again are enough to rule out the goal. In a long
// list they usually are, and then the others' many changes make no difference.
fn is_quiet_for_good(places: [Place], goal: Goal, from: Moment) -> Bool {
  require (from + week) - from == week
  claim if result {
    every t: Moment {
      if from <= t { not meets(places, goal, t) }
    }
  }

  fixed = places.filter(place => place.zone().next_change(from) is none)
  if walk_days(fixed, goal, from, from + week) is not none { return false }
  proof quiet_week_repeats(fixed, clocks_at(fixed, goal, from), from)
  true
}
