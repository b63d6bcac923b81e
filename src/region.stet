// When a region allows contact, as read from a wall clock. Nothing here knows about time zones.
import json { Json }
import time
import ./channel { Channel, Channels, every_channel }

pub type Weekday = mon | tue | wed | thu | fri | sat | sun
pub type Weekdays = List<Weekday> where not it.is_empty(), "must name a day"

const every_day: Weekdays = [:mon, :tue, :wed, :thu, :fri, :sat, :sun]

// A time from 00:00 to 24:00. A time.TimeOfDay can't be the midnight that ends a day.
pub data ClockTime { minutes: Int } where 0 <= minutes <= 24 * 60

pub ClockTime is Shown {
  fn text(self) -> Text {
    "{(@minutes / 60).zero_pad(2)}:{(@minutes % 60).zero_pad(2)}"
  }
}

pub ClockTime is FromText {
  misfit = "must be a time from 00:00 to 24:00"

  fn read(text: Str) -> ClockTime? {
    if text == "24:00" { return ClockTime { minutes: 24 * 60 } }
    parsed = try time.TimeOfDay.parse(text)
    if parsed.second != 0 or parsed.ms != 0 { return none }
    ClockTime { minutes: parsed.hour * 60 + parsed.minute }
  }
}

pub fn ClockTime.since_midnight(self) -> Duration {
  claim result.micros() == @minutes * 60 * 1_000_000

  @minutes * 1m
}

// Allows contact from `from` up to, but not at, `until`. Hours can't wrap around midnight, or quiet
// hours that were entered by mistake (21:00 to 08:00) would allow the whole night.
pub data Hours {
  channels: Channels = every_channel,
  days: Weekdays = every_day,
  from: ClockTime,
  until: ClockTime,
} where from.minutes < until.minutes, "`from` must be before `until`"

// Closes a whole local day, whatever the hours say.
pub data Holiday { name: Text, date: time.Date, channels: Channels = every_channel }

// Any time that `hours` doesn't allow is quiet.
pub data Region { name: Text, hours: List<Hours>, holidays: List<Holiday> = [] }

pub Region is Json

// What a wall clock shows. `day` counts from 1 January 1970.
pub data WallTime { day: Int, since_midnight: Duration } where 0s <= since_midnight < 24h

// The number that time.Date gives this day. It goes by name, so that the order of Weekday's cases
// isn't taken on trust.
pub spec fn Weekday.number(self) -> Int {
  match self {
    :mon => 1
    :tue => 2
    :wed => 3
    :thu => 4
    :fri => 5
    :sat => 6
    :sun => 7
  }
}

fn weekday_of(day: Int) -> Weekday {
  claim every date: time.Date {
    if date.day_number() == day { result.number() == date.weekday() }
  }

  // Day 0 was a Thursday.
  Weekday.all[(day.floor_mod(7) + 3) % 7]
}

internal spec fn Region.is_in_hours(self, channel: Channel, wall: WallTime) -> Bool {
  any hours in @hours {
    hours.channels.has(channel)
      and hours.days.has(weekday_of(wall.day))
      and hours.from.since_midnight() <= wall.since_midnight < hours.until.since_midnight()
  }
}

internal fn Region.has_hours(self, channel: Channel) -> Bool {
  @hours.any(hours => hours.channels.has(channel))
}

internal fn Region.has_hours_on(self, channel: Channel, day: Int) -> Bool {
  @hours.any(hours => hours.channels.has(channel) and hours.days.has(weekday_of(day)))
}

// Returns how long it is until the hours next begin or the day ends, or 0s if they have begun.
internal fn Region.quiet_left_today(self, channel: Channel, wall: WallTime) -> Duration {
  claim 0s <= result <= 24h - wall.since_midnight
  claim (result == 0s) == @is_in_hours(channel, wall)
  claim every later: WallTime {
    if later.day == wall.day and 0s <= later.since_midnight - wall.since_midnight < result {
      not @is_in_hours(channel, later)
    }
  }

  weekday = weekday_of(wall.day)
  var opens = 24h
  for hours in @hours {
    applies = hours.channels.has(channel) and hours.days.has(weekday)
    if applies and wall.since_midnight < hours.until.since_midnight() {
      opens = min(opens, hours.from.since_midnight())
    }
  }

  max(opens - wall.since_midnight, 0s)
}

internal spec fn Region.is_holiday(self, channel: Channel, day: Int) -> Bool {
  any holiday in @holidays {
    holiday.date.day_number() == day and holiday.channels.has(channel)
  }
}
