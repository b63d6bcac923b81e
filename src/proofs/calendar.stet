// Why one week is enough to tell whether a goal is ever met, for as long as the clocks stay put,
// and why the sample years are enough for as long as the zones are regular.
part of calendar

spec fn has_offsets(places: [Place], offsets: [Int], at: Moment) -> Bool {
  offsets.size == places.size
    and every i, place in places { place.zone().offset_at(at).seconds == offsets[i] }
}

spec fn never_shares(places: [Place], clocks: Clocks) -> Bool {
  every t: Moment {
    if has_offsets(places, clocks.offsets, t) { not meets(places, clocks.goal, t) }
  }
}

proof fn quiet_week_repeats(places: [Place], clocks: Clocks, start: Moment) {
  require (start + week) - start == week
  require every t: Moment {
    if start <= t < start + week {
      has_offsets(places, clocks.offsets, t) and not meets(places, clocks.goal, t)
    }
  }

  claim never_shares(places, clocks)

  prove every t: Moment {
    if has_offsets(places, clocks.offsets, t) { not meets(places, clocks.goal, t) }
  } by {
    quiet_repeats_weekly(
      places,
      clocks,
      t,
      start + (t.micros() - start.micros()).floor_mod(week.micros()) * 1us,
    )
  }
}

proof fn quiet_repeats_weekly(places: [Place], clocks: Clocks, a: Moment, b: Moment) {
  require (a.micros() - b.micros()).floor_mod(week.micros()) == 0
  require has_offsets(places, clocks.offsets, a), has_offsets(places, clocks.offsets, b)
  require not meets(places, clocks.goal, b)
  claim not meets(places, clocks.goal, a)
}

proof fn quiet_sample_repeats(places: [Place], goal: Goal, regular: Years) {
  require is_quiet(places, goal, span_of(sample))
  require every place in places { is_regular(place.zone(), regular) }
  decreases regular.until
  claim is_quiet(places, goal, span_of(regular))

  if regular.from < regular.until {
    last = regular.until - 1
    quiet_sample_repeats(places, goal, Years { ..regular, until: last })
    prove every t: Moment {
      if start_of(last) <= t < start_of(last + 1) { not meets(places, goal, t) }
    } by {
      twin_meets_alike(places, goal, last, t)
    }
  }
}

proof fn twin_meets_alike(places: [Place], goal: Goal, year: years.Year, at: Moment) {
  require year < 9999 and start_of(year) <= at < start_of(year + 1)
  require every place in places { years.is_like_twin(place.zone(), year) }
  claim meets(places, goal, at) == meets(places, goal, at + years.to_twin(year))
}
