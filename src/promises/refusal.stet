// What it means that a rule blocked a message. This is for proofs, and never runs.
part of refusal

// Whether the rules before this one leave some time from `from` up to `until`, and it takes it all.
pub spec fn is_to_blame(
  rule: Rule,
  timetable: Timetable,
  caps: [Cap],
  contacts: [Contact],
  channel: Channel,
  from: Moment,
  until: Moment,
) -> Bool {
  places = timetable.places
  match rule {
    :expired => until <= from
    :quiet_hours(named) => from < until and any place in places {
      place.region().name == named.region
        and place.zone().name() == named.zone
        and not wakes(place, channel, from, until)
    }
    :no_shared_hours => not shares_hours(places, channel, from, until)
      and every place in places { wakes(place, channel, from, until) }
    :holiday(day) => not opens(places, channel, from, until) and any first: Moment {
      is_first_shared(first, places, channel, from, until) and closes(day, places, channel, first)
    }
    :no_run => opens(places, channel, from, until)
      and not leaves_time(timetable, [], contacts, channel, from, until)
    :cap(named) => any k, cap in caps {
      cap.name == named.name and takes_last_time(k, timetable, caps, contacts, channel, from, until)
    }
  }
}

// Whether the caps before index `k` leave some time, and with that one they leave none.
pub spec fn takes_last_time(
  k: Int,
  timetable: Timetable,
  caps: [Cap],
  contacts: [Contact],
  channel: Channel,
  from: Moment,
  until: Moment,
) -> Bool {
  opaque

  0 <= k < caps.size
    and leaves_time(timetable, caps[..k], contacts, channel, from, until)
    and not leaves_time(timetable, caps[..k + 1], contacts, channel, from, until)
}

pub spec fn shares_hours(places: [Place], channel: Channel, from: Moment, until: Moment) -> Bool {
  any t: Moment { from <= t < until and is_in_hours(places, channel, t) }
}

pub spec fn opens(places: [Place], channel: Channel, from: Moment, until: Moment) -> Bool {
  any t: Moment { from <= t < until and is_open(places, channel, t) }
}

pub spec fn is_first_shared(
  at: Moment,
  places: [Place],
  channel: Channel,
  from: Moment,
  until: Moment,
) -> Bool {
  from <= at < until
    and is_in_hours(places, channel, at)
    and not shares_hours(places, channel, from, at)
}

// Whether this is a holiday in one of the places, which covers the channel and is under way at
// `at`.
pub spec fn closes(day: ClosedDay, places: [Place], channel: Channel, at: Moment) -> Bool {
  any place in places {
    place.region().name == day.region
      and place.wall_time(at).day == day.date.day_number()
      and any holiday in place.region().holidays {
        holiday.name == day.name and holiday.date == day.date and holiday.channels.has(channel)
      }
  }
}

// Whether the hours, the holidays, the runs and these caps leave some time.
pub spec fn leaves_time(
  timetable: Timetable,
  caps: [Cap],
  contacts: [Contact],
  channel: Channel,
  from: Moment,
  until: Moment,
) -> Bool {
  any t: Moment {
    from <= t < until
      and timetable.allows(channel, t)
      and every cap in caps { cap.has_room(contacts, channel, t) }
  }
}
