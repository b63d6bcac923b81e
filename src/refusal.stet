// Says which rule left a message no time to go.
import json { Json }
import time
import ./calendar { Calendar }
import ./caps { Cap, Contact }
import ./channel { Channel }
import ./ledger { Ledger }
import ./place { Place }
import ./search
import ./timetable { Timetable, is_in_hours, is_open, wakes }

part promises/refusal

pub type Rule =
  | expired                  // It had expired by the time it was ready.
  | quiet_hours(QuietPlace)  // One place has no allowed hours before it expires.
  | no_shared_hours          // Each place has some, but never all at once.
  | holiday(ClosedDay)       // All the shared hours are on holidays, of which this is the first.
  | no_run                   // Some times are open, but the sender runs at none of them.
  | cap(FullCap)             // With the caps listed before it, this cap leaves no time.

pub data QuietPlace { region: Text, zone: Text? }
pub data ClosedDay { region: Text, name: Text, date: time.Date }
pub data FullCap { name: Text }

pub Rule is Json { tag = :member("rule") }

pub Rule is Shown {
  fn text(self) -> Text {
    match self {
      :expired => "expired"
      :quiet_hours(place) => {
        zone = if place.zone is some(name) { ", zone {json.quote(name)}" } else { "" }
        "quiet hours in region {json.quote(place.region)}{zone}"
      }
      :no_shared_hours => "no shared hours"
      :holiday(day) =>
        "holiday {json.quote(day.name)} in region {json.quote(day.region)}, on {day.date}"
      :no_run => "no run of the sender at an allowed time"
      :cap(cap) => "cap {json.quote(cap.name)}"
    }
  }
}

// Applies the rules in the order of `Rule`'s cases, and returns the one that takes away the last
// time from `from` up to `until`. Returns none if some time is left.
pub fn blocking_rule(
  edit calendar: Calendar,
  ledger: Ledger,
  channel: Channel,
  from: Moment,
  until: Moment,
) -> Rule? {
  claim identical(calendar.timetable, old calendar.timetable)
  claim if result is none {
    any t: Moment {
      from <= t < until and search.is_permitted(calendar.timetable, ledger.tallies, channel, t)
    }
  }

  claim if result is some(rule) {
    is_to_blame(rule, calendar.timetable, ledger.caps, ledger.contacts, channel, from, until)
  }

  if from >= until { return :expired }

  if calendar.timetable.quiet_place(channel, from, until) is some(place) {
    return :quiet_hours(QuietPlace { region: place.region().name, zone: place.zone().name() })
  }

  in_hours = calendar.first_in_hours(channel, from, until) else return :no_shared_hours
  open = calendar.first_open(channel, in_hours, until)
    else return :holiday(try closed_day(calendar, channel, in_hours))
  run = calendar.first_allowed(channel, open, until) else return :no_run

  for index, tally in ledger.tallies {
    invariant leaves_time(
      calendar.timetable,
      ledger.caps[..index],
      ledger.contacts,
      channel,
      from,
      until,
    )

    so_far = ledger.tallies[..index + 1]
    if search.first_permitted(edit calendar, so_far, channel, run, until) is none {
      // This names the cap for `is_to_blame`, which otherwise takes a long search.
      prove takes_last_time(
        index, calendar.timetable, ledger.caps, ledger.contacts, channel, from, until,
      )
      return :cap(FullCap { name: tally.cap.name })
    }
  }

  none
}

fn closed_day(calendar: Calendar, channel: Channel, at: Moment) -> ClosedDay? {
  claim (result is none)
    == every place in calendar.timetable.places { not place.is_holiday(channel, at) }
  claim if result is some(day) { closes(day, calendar.timetable.places, channel, at) }

  for place in calendar.timetable.places {
    if place.indexed.holiday_on(channel, place.wall_time(at).day) is some(holiday) {
      return ClosedDay { region: place.region().name, name: holiday.name, date: holiday.date }
    }
  }

  none
}
