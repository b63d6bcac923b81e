// Why one week is enough to tell whether places share hours, for as long as their clocks stay put.
part of calendar

proof fn quiet_week_repeats(places: [Place], clocks: Clocks, start: Moment) {
  require (start + week) - start == week
  require every t: Moment {
    if start <= t < start + week {
      has_offsets(places, clocks.offsets, t) and not is_in_hours(places, clocks.channel, t)
    }
  }

  claim never_shares(places, clocks)

  prove every t: Moment {
    if has_offsets(places, clocks.offsets, t) { not is_in_hours(places, clocks.channel, t) }
  } by {
    quiet_repeats_weekly(
      places,
      clocks,
      t,
      start + (t.micros() - start.micros()).floor_mod(week.micros()) * 1us,
    )
  }
}

proof fn quiet_repeats_weekly(places: [Place], clocks: Clocks, a: Moment, b: Moment) {
  require (a.micros() - b.micros()).floor_mod(week.micros()) == 0
  require has_offsets(places, clocks.offsets, a), has_offsets(places, clocks.offsets, b)
  require not is_in_hours(places, clocks.channel, b)
  claim not is_in_hours(places, clocks.channel, a)
}
