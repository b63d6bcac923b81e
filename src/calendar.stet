// Finds the times that a timetable allows, and remembers the long waits for them.
//
// Each search covers `from` up to, but not including, `until`.
import ./caps { Period }
import ./channel { Channel }
import ./place { Place }
import ./timetable {
  Goal, Places, Span, Timetable, any_time, holiday_until, is_in_hours, is_open, is_quiet, meets,
  never_opens, opens_for, walk_days,
}
import ./years { Almanac, Years, is_regular, sample, start_of }
import ./zones { steady_until }

part calendar/far_years, calendar/quiet_weeks, proofs/calendar

// Places may share no hours, or none with a run, for months or forever. So a calendar remembers
// what it has searched.
pub type Calendar {
  pub readonly timetable: Timetable,

  // The longest wait so far for each goal, by the hours alone and then with the holidays.
  waits_for_hours: Map<Goal, Span> = Map(),
  waits_to_open: Map<Goal, Span> = Map(),

  // For quiet_weeks.stet: the clocks with which a goal wasn't met for a whole week.
  never_shared: Set<Clocks> = Set(),

  // For far_years.stet: the channels for which the sample years have been searched.
  sampled: Set<Channel> = Set(),
}
  claim every goal, span in @waits_for_hours { is_quiet(@timetable.places, goal, span) }
  claim every goal, span in @waits_to_open { never_opens(@timetable.places, goal, span) }
  claim every clocks in @never_shared { never_shares(@timetable.places, clocks) }

pub fn Calendar.new(take places: Places, send_every: Period?) -> Calendar {
  Calendar { timetable: Timetable { places, send_every } }
}

// Returns the first time that's in the allowed hours of every place, even on a holiday or between
// runs.
pub fn Calendar.first_in_hours(
  edit self,
  channel: Channel,
  from: Moment,
  until: Moment,
) -> Moment? {
  claim identical(@timetable, old @timetable)
  claim if result is some(at) {
    from <= at < until and is_in_hours(@timetable.places, channel, at)
  }

  claim every t: Moment {
    if from <= t < (result else until) { not is_in_hours(@timetable.places, channel, t) }
  }

  @wait_for_hours(any_time(channel), from, until)
}

// Returns the first time that's in the hours and off the holidays, even between runs.
pub fn Calendar.first_open(edit self, channel: Channel, from: Moment, until: Moment) -> Moment? {
  claim identical(@timetable, old @timetable)
  claim if result is some(at) {
    from <= at < until and is_open(@timetable.places, channel, at)
  }

  claim every t: Moment {
    if from <= t < (result else until) { not is_open(@timetable.places, channel, t) }
  }

  @wait_to_open(any_time(channel), from, until)
}

// Returns the first time that the whole timetable allows: an open one at which the sender runs.
pub fn Calendar.first_allowed(edit self, channel: Channel, from: Moment, until: Moment) -> Moment? {
  claim identical(@timetable, old @timetable)
  claim if result is some(at) { from <= at < until and @timetable.allows(channel, at) }
  claim every t: Moment {
    if from <= t < (result else until) { not @timetable.allows(channel, t) }
  }

  @wait_to_open(@timetable.at_runs(channel), from, until)
}

// Returns the first time that meets the goal.
fn Calendar.wait_for_hours(edit self, goal: Goal, from: Moment, until: Moment) -> Moment? {
  claim identical(@timetable, old @timetable)
  claim if result is some(at) { from <= at < until and meets(@timetable.places, goal, at) }
  claim is_quiet(@timetable.places, goal, Span { from, until: result else until })

  found = @search(goal, from, until)
  _ = remember(edit @waits_for_hours, goal, Span { from, until: found else until })
  found
}

// Returns the first time that meets the goal and is on no holiday.
fn Calendar.wait_to_open(edit self, goal: Goal, from: Moment, until: Moment) -> Moment? {
  claim identical(@timetable, old @timetable)
  claim if result is some(at) {
    from <= at < until and opens_for(@timetable.places, goal, at)
  }

  claim never_opens(@timetable.places, goal, Span { from, until: result else until })

  var at = from
  loop {
    decreases max((until - at).micros(), 0)

    at = try @wait_for_hours(goal, at, until)
    end = holiday_until(@timetable.places, goal.channel, at) else return at
    at = @extend_wait(goal, Span { from, until: end })
  }
}

// Remembers a wait that has met a holiday, and returns how far it's known to go on. The places may
// take turns to be closed, which no one region's holidays show.
fn Calendar.extend_wait(edit self, goal: Goal, waited: Span) -> Moment {
  proved require never_opens(@timetable.places, goal, waited)
  claim identical(@timetable, old @timetable)
  claim waited.until <= result
    and never_opens(@timetable.places, goal, Span { ..waited, until: result })

  known = remember(edit @waits_to_open, goal, waited)
  if known.from <= waited.until <= known.until { known.until } else { waited.until }
}

// Keeps the longest wait that's known for the goal, and returns it.
fn remember(edit waits: Map<Goal, Span>, goal: Goal, waited: Span) -> Span {
  edit known = waits.get_or_insert(goal, waited)
  known = longest(waited, known)
  known
}

// Joins two spans that meet, and otherwise returns the longer.
fn longest(a: Span, b: Span) -> Span {
  if a.from <= b.until and b.from <= a.until {
    return Span { from: min(a.from, b.from), until: max(a.until, b.until) }
  }

  if a.until - a.from >= b.until - b.from { a } else { b }
}
