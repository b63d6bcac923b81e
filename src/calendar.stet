// Finds the times that are allowed in every place where a customer might be.
//
// Each search covers `from` up to, but not including, `until`.
import ./channel { Channel }
import ./place { Place }

// With no places there would be no quiet hours at all.
pub type Places = List<Place> where not it.is_empty()

pub type Calendar { pub readonly places: Places }

pub fn Calendar.new(take places: Places) -> Calendar { Calendar { places } }

pub spec fn is_in_hours(places: [Place], channel: Channel, at: Moment) -> Bool {
  every place in places { place.is_in_hours(channel, at) }
}

// Returns the first time that's in the allowed hours of all these places.
fn first_in_hours(places: [Place], channel: Channel, from: Moment, until: Moment) -> Moment? {
  claim if result is some(at) { from <= at < until and is_in_hours(places, channel, at) }
  claim every t: Moment {
    if from <= t < (result else until) { not is_in_hours(places, channel, t) }
  }

  var at = from
  while at < until {
    invariant from <= at
    invariant every t: Moment {
      if from <= t < at { not is_in_hours(places, channel, t) }
    }

    at = quiet_until(places, channel, at) else return at
  }

  none
}

fn quiet_until(places: [Place], channel: Channel, at: Moment) -> Moment? {
  claim (result is none) == is_in_hours(places, channel, at)
  claim if result is some(end) { at <= end }
  claim if result is some(end) {
    every t: Moment {
      if at <= t < end { not is_in_hours(places, channel, t) }
    }
  }

  for place in places {
    if place.quiet_until(channel, at) is some(end) { return end }
  }

  none
}

pub fn Calendar.first_in_hours(self, channel: Channel, from: Moment, until: Moment) -> Moment? {
  first_in_hours(@places, channel, from, until)
}

// A time is open if, in every place, it's in the allowed hours and isn't on a holiday.
pub spec fn is_open(places: [Place], channel: Channel, at: Moment) -> Bool {
  is_in_hours(places, channel, at) and every place in places { not place.is_holiday(channel, at) }
}

pub fn Calendar.first_open(self, channel: Channel, from: Moment, until: Moment) -> Moment? {
  claim if result is some(at) { from <= at < until and is_open(@places, channel, at) }
  claim every t: Moment {
    if from <= t < (result else until) { not is_open(@places, channel, t) }
  }

  var at = from
  loop {
    invariant from <= at
    invariant every t: Moment {
      if from <= t < at { not is_open(@places, channel, t) }
    }

    at = try @first_in_hours(channel, at, until)
    at = holiday_until(@places, channel, at) else return at
  }
}

fn holiday_until(places: [Place], channel: Channel, at: Moment) -> Moment? {
  claim (result is none) == every place in places { not place.is_holiday(channel, at) }
  claim if result is some(end) {
    at <= end and every t: Moment {
      if at <= t < end { not is_open(places, channel, t) }
    }
  }

  for place in places {
    if place.holiday_until(channel, at) is some(end) { return end }
  }

  none
}
