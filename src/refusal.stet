// Says which rule left a message no time to go.
import json { Json }
import time
import ./calendar { Calendar }
import ./caps { Tally }
import ./channel { Channel }
import ./search

pub type Rule =
  | expired                  // It had expired by the time it was ready.
  | quiet_hours(QuietPlace)  // One place has no allowed hours before it expires.
  | no_shared_hours          // Each place has some, but never all at once.
  | holiday(ClosedDay)       // All the shared hours are on holidays, of which this is the first.
  | cap(FullCap)             // With the caps listed before it, this cap leaves no open time.

pub data QuietPlace { region: Text, zone: Text? }
pub data ClosedDay { region: Text, name: Text, date: time.Date }
pub data FullCap { name: Text }

pub Rule is Json { tag = :member("rule") }

// Applies the rules in the order of `Rule`'s cases, and returns the one that takes away the last
// time from `from` up to `until`. Returns none if some time is left.
pub fn blocking_rule(
  edit calendar: Calendar,
  tallies: [Tally],
  channel: Channel,
  from: Moment,
  until: Moment,
) -> Rule? {
  claim identical(calendar.places, old calendar.places)
  claim if result is none {
    any t: Moment {
      from <= t < until and search.is_permitted(calendar.places, tallies, channel, t)
    }
  }

  if from >= until { return :expired }

  if calendar.quiet_place(channel, from, until) is some(place) {
    return :quiet_hours(QuietPlace { region: place.region.name, zone: place.zone.name() })
  }

  in_hours = calendar.first_in_hours(channel, from, until) else return :no_shared_hours
  open = calendar.first_open(channel, in_hours, until)
    else return :holiday(try closed_day(calendar, channel, in_hours))

  for index, tally in tallies {
    if search.first_permitted(edit calendar, tallies[..index + 1], channel, open, until) is none {
      return :cap(FullCap { name: tally.cap.name })
    }
  }

  none
}

fn closed_day(calendar: Calendar, channel: Channel, at: Moment) -> ClosedDay? {
  claim (result is none) == every place in calendar.places { not place.is_holiday(channel, at) }

  for place in calendar.places {
    if place.region.holiday_on(channel, place.wall_time(at).day) is some(holiday) {
      return ClosedDay { region: place.region.name, name: holiday.name, date: holiday.date }
    }
  }

  none
}
