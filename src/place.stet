// A region's rules, read by the clocks of one time zone.
import time
import zone { Zone }
import ./channel { Channel }
import ./closures { IndexedRegion }
import ./region { Region, WallTime }
import ./zones { NamedZone, steady_until }

// A batch may have a place for each customer, so places share their regions and zones.
pub data Place { indexed: Frozen<IndexedRegion>, named: Frozen<NamedZone> }

pub fn Place.region(self) -> read Region { @indexed.region }

pub fn Place.zone(self) -> read Zone { @named.zone }

const micros_per_day = 86_400_000_000

pub fn Place.wall_time(self, at: Moment) -> WallTime {
  claim result.day * 24 * 60 * 60 * 1_000_000 + result.since_midnight.micros()
    == at.micros() + @zone().offset_at(at).seconds * 1_000_000

  local = at.micros() + @zone().offset_at(at).seconds * 1_000_000
  WallTime {
    day: local.floor_div(micros_per_day),
    since_midnight: local.floor_mod(micros_per_day) * 1us,
  }
}

pub spec fn Place.is_in_hours(self, channel: Channel, at: Moment) -> Bool {
  @region().is_in_hours(channel, @wall_time(at))
}

// Returns none if `at` is in the allowed hours. Otherwise it returns the next time worth trying.
pub fn Place.quiet_until(self, channel: Channel, at: Moment) -> Moment? {
  claim (result is none) == @is_in_hours(channel, at)
  claim if result is some(end) {
    every t: Moment {
      if at <= t < end { not @is_in_hours(channel, t) }
    }
  }

  wait = @region().quiet_left_today(channel, @wall_time(at))
  if wait == 0s { none } else { steady_until(@zone(), at, at + wait) }
}

pub spec fn Place.is_holiday(self, channel: Channel, at: Moment) -> Bool {
  @region().is_holiday(channel, @wall_time(at).day)
}

// Returns none if `at` isn't on a holiday. Otherwise it returns the next time worth trying.
pub fn Place.holiday_until(self, channel: Channel, at: Moment) -> Moment? {
  claim (result is not none) == @is_holiday(channel, at)
  claim if result is some(end) {
    at <= end and every t: Moment {
      if at <= t < end { @is_holiday(channel, t) or not @is_in_hours(channel, t) }
    }
  }

  // A search always moves on, unless no moment is later.
  claim if result is some(end) { at < end or at + 1us == at }

  wall = @wall_time(at)
  last_day = try @indexed.closed_through(channel, wall.day)
  steady_until(@zone(), at, at + ((last_day + 1 - wall.day) * 24h - wall.since_midnight))
}

// Whether both UTC and the place's clocks show a year from 0 to 9999, as a time.Date has to.
pub spec fn Place.has_date(self, at: Moment) -> Bool {
  time.min_millis <= at.ms() <= time.max_millis
    and time.min_millis <= at.ms() + @zone().offset_at(at).seconds * 1000 <= time.max_millis
}

// The claims and the code both read the clock by `wall_time` and `weekday_of`, so a slip there
// would fool both. This says what their terms mean by the zone library's own date and time.
pub proof fn follows_the_local_clock(place: Place, channel: Channel, at: Moment) {
  require place.has_date(at)

  spec local = place.zone().to_local(at)
  claim place.is_in_hours(channel, at) == any hours in place.region().hours {
    hours.channels.has(channel)
      and hours.days.any(day => day.number() == local.date.weekday())
      and hours.from.minutes <= local.time.hour * 60 + local.time.minute < hours.until.minutes
  }

  claim place.is_holiday(channel, at) == any holiday in place.region().holidays {
    holiday.channels.has(channel) and holiday.date == local.date
  }
}
