// Finds the times that are allowed in every place where a customer might be.
//
// Each search covers `from` up to, but not including, `until`.
import ./caps { Period }
import ./channel { Channel }
import ./place { Place }
import ./runs { idle_until, is_run }
import ./years { Almanac, Years, is_regular, sample, start_of }
import ./zones { steady_until }

part proofs/calendar

// With no places there would be no quiet hours at all.
pub type Places = List<Place> where not it.is_empty()

// All that limits a customer's send times, whatever else they've been sent.
pub data Timetable { places: Places, send_every: Period? }

pub spec fn Timetable.allows(self, channel: Channel, at: Moment) -> Bool {
  is_open(@places, channel, at) and is_run(@send_every, at)
}

const week = 7 * 24h

data Span { from: Moment, until: Moment }

fn span_of(years: Years) -> Span {
  claim never panics

  Span { from: start_of(years.from), until: start_of(years.until) }
}

// What a search looks for: a run in the hours that the places share for a channel.
data Goal { channel: Channel, send_every: Period? }

fn any_time(channel: Channel) -> Goal { Goal { channel, send_every: none } }

fn Timetable.at_runs(self, channel: Channel) -> Goal { Goal { channel, send_every: @send_every } }

// A goal, and each place's offset from UTC in seconds.
data Clocks { goal: Goal, offsets: List<Int> }

// Places may share no hours, or none with a run, for months or forever. So a calendar remembers
// what it has searched.
pub type Calendar {
  pub readonly timetable: Timetable,
  waits_for_hours: Map<Goal, Span> = Map(),  // The longest wait for each goal so far.
  waits_to_open: Map<Goal, Span> = Map(),    // The same, for waits through holidays.
  never_shared: Set<Clocks> = Set(),         // With these, the goal wasn't met for a whole week.
  sampled: Set<Channel> = Set(),             // The sample years have been searched for these.
}
  claim every goal, span in @waits_for_hours { is_quiet(@timetable.places, goal, span) }
  claim every goal, span in @waits_to_open { never_opens(@timetable.places, goal, span) }
  claim every clocks in @never_shared { never_shares(@timetable.places, clocks) }

pub fn Calendar.new(take places: Places, send_every: Period?) -> Calendar {
  Calendar { timetable: Timetable { places, send_every } }
}

pub spec fn is_in_hours(places: [Place], channel: Channel, at: Moment) -> Bool {
  every place in places { place.is_in_hours(channel, at) }
}

spec fn meets(places: [Place], goal: Goal, at: Moment) -> Bool {
  is_in_hours(places, goal.channel, at) and is_run(goal.send_every, at)
}

spec fn is_quiet(places: [Place], goal: Goal, span: Span) -> Bool {
  every t: Moment {
    if span.from <= t < span.until { not meets(places, goal, t) }
  }
}

spec fn opens_for(places: [Place], goal: Goal, at: Moment) -> Bool {
  is_open(places, goal.channel, at) and is_run(goal.send_every, at)
}

spec fn never_opens(places: [Place], goal: Goal, span: Span) -> Bool {
  every t: Moment {
    if span.from <= t < span.until { not opens_for(places, goal, t) }
  }
}

spec fn has_offsets(places: [Place], offsets: [Int], at: Moment) -> Bool {
  offsets.size == places.size
    and every i, place in places { place.zone().offset_at(at).seconds == offsets[i] }
}

spec fn never_shares(places: [Place], clocks: Clocks) -> Bool {
  every t: Moment {
    if has_offsets(places, clocks.offsets, t) { not meets(places, clocks.goal, t) }
  }
}

// Returns the first time that meets the goal in all these places, by trying each day in turn.
fn walk_days(places: [Place], goal: Goal, from: Moment, until: Moment) -> Moment? {
  claim if result is some(at) { from <= at < until and meets(places, goal, at) }
  claim is_quiet(places, goal, Span { from, until: result else until })

  var at = from
  while at < until {
    at = quiet_until(places, goal.channel, at) else idle_until(goal.send_every, at) else return at
  }

  none
}

fn clocks_at(places: [Place], goal: Goal, at: Moment) -> Clocks {
  claim result.goal == goal and has_offsets(places, result.offsets, at)

  Clocks { goal, offsets: places.map(place => place.zone().offset_at(at).seconds) }
}

// Returns the next clock change in any of the places, or `until` if that's sooner.
fn all_steady_until(places: [Place], at: Moment, until: Moment) -> Moment {
  require at < until
  claim at < result <= until
  claim every t: Moment {
    if at <= t < result {
      every place in places { place.zone().offset_at(t) == place.zone().offset_at(at) }
    }
  }

  var end = until
  for place in places { end = steady_until(place.zone(), at, end) }
  end
}

// Whether the places whose clocks never change again are enough to rule out the goal. In a long
// list they usually are, and then the others' many changes make no difference.
fn is_quiet_for_good(places: [Place], goal: Goal, from: Moment) -> Bool {
  require (from + week) - from == week
  claim if result {
    every t: Moment {
      if from <= t { not meets(places, goal, t) }
    }
  }

  fixed = places.filter(place => place.zone().next_change(from) is none)
  if walk_days(fixed, goal, from, from + week) is not none { return false }
  proof quiet_week_repeats(fixed, clocks_at(fixed, goal, from), from)
  true
}

fn Calendar.has_hours(self, channel: Channel) -> Bool {
  @timetable.places.all(place => place.region().has_hours(channel))
}

// Returns the first time that meets the goal. Hours and runs repeat weekly between clock
// changes, so it looks at a week at most, and then skips to the next change.
fn Calendar.search(edit self, goal: Goal, from: Moment, until: Moment) -> Moment? {
  claim identical(@timetable, old @timetable)
  claim if result is some(at) { from <= at < until and meets(@timetable.places, goal, at) }
  claim is_quiet(@timetable.places, goal, Span { from, until: result else until })

  if not @has_hours(goal.channel) { return none }

  known = @waits_for_hours.get(goal)
  var at = from
  while at < until {
    if known is some(span) and span.from <= at < span.until {
      at = span.until
      continue
    }

    change = all_steady_until(@timetable.places, at, until)

    // Most calendars never meet a quiet week, and needn't read all their clocks to know it.
    if @never_shared.is_empty() or not @never_shared.has(clocks_at(@timetable.places, goal, at)) {
      end = min(at + week, change)
      if walk_days(@timetable.places, goal, at, end) is some(found) { return found }
      if end - at == week {
        clocks = clocks_at(@timetable.places, goal, at)
        proof quiet_week_repeats(@timetable.places, clocks, at)
        @never_shared.add(clocks)
        if is_quiet_for_good(@timetable.places, goal, at) { return none }
      }
    }

    at = change
  }

  none
}

fn quiet_until(places: [Place], channel: Channel, at: Moment) -> Moment? {
  claim (result is none) == is_in_hours(places, channel, at)
  claim if result is some(end) { at <= end }
  claim if result is some(end) {
    every t: Moment {
      if at <= t < end { not is_in_hours(places, channel, t) }
    }
  }

  for place in places {
    if place.quiet_until(channel, at) is some(end) { return end }
  }

  none
}

// Joins two spans that meet, and otherwise returns the longer.
fn longest(a: Span, b: Span) -> Span {
  if a.from <= b.until and b.from <= a.until {
    return Span { from: min(a.from, b.from), until: max(a.until, b.until) }
  }

  if a.until - a.from >= b.until - b.from { a } else { b }
}

// Keeps the longest wait that's known for the goal, and returns it.
fn remember(edit waits: Map<Goal, Span>, goal: Goal, waited: Span) -> Span {
  known = longest(waited, waits.get(goal) else waited)
  waits[goal] = known
  known
}

// Returns the first time that's in the allowed hours of every place, even on a holiday or between
// runs.
pub fn Calendar.first_in_hours(
  edit self,
  channel: Channel,
  from: Moment,
  until: Moment,
) -> Moment? {
  claim identical(@timetable, old @timetable)
  claim if result is some(at) {
    from <= at < until and is_in_hours(@timetable.places, channel, at)
  }

  claim every t: Moment {
    if from <= t < (result else until) { not is_in_hours(@timetable.places, channel, t) }
  }

  @wait_for_hours(any_time(channel), from, until)
}

// Returns the first time that's in the hours and off the holidays, even between runs.
pub fn Calendar.first_open(edit self, channel: Channel, from: Moment, until: Moment) -> Moment? {
  claim identical(@timetable, old @timetable)
  claim if result is some(at) {
    from <= at < until and is_open(@timetable.places, channel, at)
  }

  claim every t: Moment {
    if from <= t < (result else until) { not is_open(@timetable.places, channel, t) }
  }

  @wait_to_open(any_time(channel), from, until)
}

// Returns the first time that the whole timetable allows: an open one at which the sender runs.
pub fn Calendar.first_allowed(edit self, channel: Channel, from: Moment, until: Moment) -> Moment? {
  claim identical(@timetable, old @timetable)
  claim if result is some(at) { from <= at < until and @timetable.allows(channel, at) }
  claim every t: Moment {
    if from <= t < (result else until) { not @timetable.allows(channel, t) }
  }

  @wait_to_open(@timetable.at_runs(channel), from, until)
}

// Returns the first time that meets the goal.
fn Calendar.wait_for_hours(edit self, goal: Goal, from: Moment, until: Moment) -> Moment? {
  claim identical(@timetable, old @timetable)
  claim if result is some(at) { from <= at < until and meets(@timetable.places, goal, at) }
  claim is_quiet(@timetable.places, goal, Span { from, until: result else until })

  found = @search(goal, from, until)
  _ = remember(edit @waits_for_hours, goal, Span { from, until: found else until })
  found
}

// Returns the first time that meets the goal and is on no holiday.
fn Calendar.wait_to_open(edit self, goal: Goal, from: Moment, until: Moment) -> Moment? {
  claim identical(@timetable, old @timetable)
  claim if result is some(at) {
    from <= at < until and opens_for(@timetable.places, goal, at)
  }

  claim never_opens(@timetable.places, goal, Span { from, until: result else until })

  var at = from
  loop {
    decreases max((until - at).micros(), 0)

    at = try @wait_for_hours(goal, at, until)
    end = holiday_until(@timetable.places, goal.channel, at) else return at
    at = @extend_wait(goal, Span { from, until: end })
  }
}

// Remembers a wait that has met a holiday, and returns how far it's known to go on. The places may
// take turns to be closed, which no one region's holidays show.
fn Calendar.extend_wait(edit self, goal: Goal, waited: Span) -> Moment {
  proved require never_opens(@timetable.places, goal, waited)
  claim identical(@timetable, old @timetable)
  claim waited.until <= result
    and never_opens(@timetable.places, goal, Span { ..waited, until: result })

  known = remember(edit @waits_to_open, goal, waited)
  if known.from <= waited.until <= known.until { known.until } else { waited.until }
}

// A shorter life is as quick to search as it is to rule out.
const long_life = 20 * 365 * 24h

// Prepares for a message that lives this long. If the sample years have no time for its channel,
// later searches skip all the years that are like them. This only changes how long a search takes.
pub fn Calendar.look_ahead(edit self, edit almanac: Almanac, channel: Channel, life: Duration) {
  claim identical(@timetable, old @timetable)

  at_runs = @timetable.at_runs(channel)
  if life <= long_life or @sampled.has(channel) or not @has_hours(channel) { return }
  @sampled.add(channel)

  span = span_of(sample)
  shared_from = @search(any_time(channel), span.from, span.until)
  if shared_from is some(at) and @search(at_runs, at, span.until) is not none { return }

  regular = almanac.regular_in(@timetable.places)
  @skip_years(at_runs, regular)

  // A refusal also asks whether the places share any hours, at a run or not.
  if shared_from is none { @skip_years(any_time(channel), regular) }
}

fn Calendar.skip_years(edit self, goal: Goal, regular: Years) {
  proved require is_quiet(@timetable.places, goal, span_of(sample))
  proved require every place in @timetable.places { is_regular(place.zone(), regular) }
  claim identical(@timetable, old @timetable)

  proof quiet_sample_repeats(@timetable.places, goal, regular)
  _ = remember(edit @waits_for_hours, goal, span_of(regular))
}

// Whether the place, taken by itself, has some allowed hours in this time.
pub spec fn wakes(place: Place, channel: Channel, from: Moment, until: Moment) -> Bool {
  any t: Moment { from <= t < until and place.is_in_hours(channel, t) }
}

// Returns the first place that, even by itself, has no allowed hours in this time.
pub fn Calendar.quiet_place(self, channel: Channel, from: Moment, until: Moment) -> read Place? {
  claim if result is some(place) {
    @timetable.places.has(place) and not wakes(place, channel, from, until)
  }

  claim if result is none {
    every place in @timetable.places { wakes(place, channel, from, until) }
  }

  for index, place in @timetable.places {
    // A place that has any hours has some each week, so this walk is short.
    if not place.region().has_hours(channel)
        or walk_days(@timetable.places[index..index + 1], any_time(channel), from, until) is none {
      return place
    }
  }

  none
}

// A time is open if, in every place, it's in the allowed hours and isn't on a holiday.
pub spec fn is_open(places: [Place], channel: Channel, at: Moment) -> Bool {
  is_in_hours(places, channel, at) and every place in places { not place.is_holiday(channel, at) }
}

fn holiday_until(places: [Place], channel: Channel, at: Moment) -> Moment? {
  claim (result is none) == every place in places { not place.is_holiday(channel, at) }
  claim if result is some(end) {
    at <= end and every t: Moment {
      if at <= t < end { not is_open(places, channel, t) }
    }
  }

  // A search always moves on, unless no moment is later.
  claim if result is some(end) { at < end or at + 1us == at }

  for place in places {
    if place.holiday_until(channel, at) is some(end) { return end }
  }

  none
}
