// Finds the times that are allowed in every place where a customer might be.
//
// Each search covers `from` up to, but not including, `until`.
import ./channel { Channel }
import ./place { Place }

// With no places there would be no quiet hours at all.
pub type Places = List<Place> where not it.is_empty()

data Span { from: Moment, until: Moment }

// `longest_quiet` is the longest wait for shared hours that a search has met. Places that share no
// hours can only be found out day by day, which for a message that expires in the year 9999 takes a
// second, so it's done once.
pub type Calendar { pub readonly places: Places, longest_quiet: Map<Channel, Span> = Map() }
  claim every channel, span in @longest_quiet { is_quiet(@places, channel, span) }

pub fn Calendar.new(take places: Places) -> Calendar { Calendar { places } }

pub spec fn is_in_hours(places: [Place], channel: Channel, at: Moment) -> Bool {
  every place in places { place.is_in_hours(channel, at) }
}

spec fn is_quiet(places: [Place], channel: Channel, span: Span) -> Bool {
  every t: Moment {
    if span.from <= t < span.until { not is_in_hours(places, channel, t) }
  }
}

// Returns the first time in the allowed hours of all these places, skipping a span that's known to
// have none.
fn search_hours(
  places: [Place],
  channel: Channel,
  from: Moment,
  until: Moment,
  known: Span?,
) -> Moment? {
  proved require if known is some(span) { is_quiet(places, channel, span) }
  claim if result is some(at) { from <= at < until and is_in_hours(places, channel, at) }
  claim is_quiet(places, channel, Span { from, until: result else until })

  if not places.all(place => place.region.has_hours(channel)) { return none }

  var at = from
  while at < until {
    if known is some(span) and span.from <= at < span.until {
      at = span.until
    } else {
      at = quiet_until(places, channel, at) else return at
    }
  }

  none
}

fn quiet_until(places: [Place], channel: Channel, at: Moment) -> Moment? {
  claim (result is none) == is_in_hours(places, channel, at)
  claim if result is some(end) { at <= end }
  claim if result is some(end) {
    every t: Moment {
      if at <= t < end { not is_in_hours(places, channel, t) }
    }
  }

  for place in places {
    if place.quiet_until(channel, at) is some(end) { return end }
  }

  none
}

// Joins two spans that meet, and otherwise returns the longer.
fn longest(a: Span, b: Span) -> Span {
  if a.from <= b.until and b.from <= a.until {
    return Span { from: min(a.from, b.from), until: max(a.until, b.until) }
  }

  if a.until - a.from >= b.until - b.from { a } else { b }
}

// Returns the first time that's in the allowed hours of every place.
pub fn Calendar.first_in_hours(
  edit self,
  channel: Channel,
  from: Moment,
  until: Moment,
) -> Moment? {
  claim identical(@places, old @places)
  claim if result is some(at) { from <= at < until and is_in_hours(@places, channel, at) }
  claim every t: Moment {
    if from <= t < (result else until) { not is_in_hours(@places, channel, t) }
  }

  known = @longest_quiet.get(channel)
  found = search_hours(@places, channel, from, until, known)
  waited = Span { from, until: found else until }
  @longest_quiet[channel] = longest(waited, known else waited)
  found
}

// Whether the place, taken by itself, has some allowed hours in this time.
pub spec fn wakes(place: Place, channel: Channel, from: Moment, until: Moment) -> Bool {
  any t: Moment { from <= t < until and place.is_in_hours(channel, t) }
}

// Returns the first place that, even by itself, has no allowed hours in this time.
pub fn Calendar.quiet_place(self, channel: Channel, from: Moment, until: Moment) -> read Place? {
  claim if result is some(place) {
    @places.has(place) and not wakes(place, channel, from, until)
  }

  claim if result is none {
    every place in @places { wakes(place, channel, from, until) }
  }

  for index, place in @places {
    if search_hours(@places[index..index + 1], channel, from, until, known: none) is none {
      return place
    }
  }

  none
}

// A time is open if, in every place, it's in the allowed hours and isn't on a holiday.
pub spec fn is_open(places: [Place], channel: Channel, at: Moment) -> Bool {
  is_in_hours(places, channel, at) and every place in places { not place.is_holiday(channel, at) }
}

pub fn Calendar.first_open(edit self, channel: Channel, from: Moment, until: Moment) -> Moment? {
  claim identical(@places, old @places)
  claim if result is some(at) { from <= at < until and is_open(@places, channel, at) }
  claim every t: Moment {
    if from <= t < (result else until) { not is_open(@places, channel, t) }
  }

  var at = from
  loop {
    decreases max((until - at).micros(), 0)

    at = try @first_in_hours(channel, at, until)
    at = holiday_until(@places, channel, at) else return at
  }
}

fn holiday_until(places: [Place], channel: Channel, at: Moment) -> Moment? {
  claim (result is none) == every place in places { not place.is_holiday(channel, at) }
  claim if result is some(end) {
    at <= end and every t: Moment {
      if at <= t < end { not is_open(places, channel, t) }
    }
  }

  // A search always moves on, unless no moment is later.
  claim if result is some(end) { at < end or at + 1us == at }

  for place in places {
    if place.holiday_until(channel, at) is some(end) { return end }
  }

  none
}
