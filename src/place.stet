// A region's rules, read by the clocks of one time zone.
import zone { Zone }
import ./channel { Channel }
import ./region { Region, WallTime }

pub data Place { region: Region, zone: Zone }

const micros_per_day = 86_400_000_000

pub fn Place.wall_time(self, at: Moment) -> WallTime {
  local = at.micros() + @zone.offset_at(at).seconds * 1_000_000
  WallTime {
    day: local.floor_div(micros_per_day),
    since_midnight: local.floor_mod(micros_per_day) * 1us,
  }
}

pub spec fn Place.is_in_hours(self, channel: Channel, at: Moment) -> Bool {
  @region.is_in_hours(channel, @wall_time(at))
}

// Returns `at + wait`, or the next clock change if that's sooner, since what the wall clock shows
// at `at` says nothing about the time after a change.
fn Place.advance(self, at: Moment, wait: Duration) -> Moment {
  if @zone.next_change(at) is some(change) { min(at + wait, change) } else { at + wait }
}

// Returns none if `at` is in the allowed hours. Otherwise it returns the next time worth trying.
pub fn Place.quiet_until(self, channel: Channel, at: Moment) -> Moment? {
  claim (result is none) == @is_in_hours(channel, at)
  claim if result is some(end) {
    every t: Moment {
      if at <= t < end { not @is_in_hours(channel, t) }
    }
  }

  wait = @region.quiet_left_today(channel, @wall_time(at))
  if wait == 0s { none } else { @advance(at, wait) }
}

pub spec fn Place.is_holiday(self, channel: Channel, at: Moment) -> Bool {
  @region.is_holiday(channel, @wall_time(at).day)
}

// Returns none if `at` isn't on a holiday. Otherwise it returns the next time worth trying.
pub fn Place.holiday_until(self, channel: Channel, at: Moment) -> Moment? {
  claim (result is not none) == @is_holiday(channel, at)
  claim if result is some(end) {
    at <= end and every t: Moment {
      if at <= t < end { @is_holiday(channel, t) }
    }
  }

  wall = @wall_time(at)
  if @region.holiday_on(channel, wall.day) is none { return none }
  @advance(at, 24h - wall.since_midnight)
}
