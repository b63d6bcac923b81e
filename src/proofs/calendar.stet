// Why one week is enough to tell whether a goal is ever met, for as long as the clocks stay put.
part of calendar

proof fn quiet_week_repeats(places: [Place], clocks: Clocks, start: Moment) {
  require (start + week) - start == week
  require every t: Moment {
    if start <= t < start + week {
      has_offsets(places, clocks.offsets, t) and not meets(places, clocks.goal, t)
    }
  }

  claim never_shares(places, clocks)

  prove every t: Moment {
    if has_offsets(places, clocks.offsets, t) { not meets(places, clocks.goal, t) }
  } by {
    quiet_repeats_weekly(
      places,
      clocks,
      t,
      start + (t.micros() - start.micros()).floor_mod(week.micros()) * 1us,
    )
  }
}

proof fn quiet_repeats_weekly(places: [Place], clocks: Clocks, a: Moment, b: Moment) {
  require (a.micros() - b.micros()).floor_mod(week.micros()) == 0
  require has_offsets(places, clocks.offsets, a), has_offsets(places, clocks.offsets, b)
  require not meets(places, clocks.goal, b)
  claim not meets(places, clocks.goal, a)
}
