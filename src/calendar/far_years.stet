// Rules out thousands of years at once, where a message might wait for them in vain.
part of calendar

// A shorter life is as quick to search as it is to rule out.
const long_life = 20 * 365 * 24h

// Prepares for a message that lives this long. If the sample years have no time for its channel,
// later searches skip all the years that are like them. This only changes how long a search takes.
pub fn Calendar.look_ahead(edit self, edit almanac: Almanac, channel: Channel, life: Duration) {
  claim identical(@timetable, old @timetable)

  if life <= long_life or @sampled.has(channel) or not @timetable.has_hours(channel) { return }
  @sampled.add(channel)

  at_runs = @timetable.at_runs(channel)
  span = span_of(sample)
  shared_from = @search(any_time(channel), span.from, span.until)
  if shared_from is some(at) and @search(at_runs, at, span.until) is not none { return }

  regular = almanac.regular_in(@timetable.places)
  @skip_years(at_runs, regular)

  // A refusal also asks whether the places share any hours, at a run or not.
  if shared_from is none { @skip_years(any_time(channel), regular) }
}

fn Calendar.skip_years(edit self, goal: Goal, regular: Years) {
  proved require is_quiet(@timetable.places, goal, span_of(sample))
  proved require every place in @timetable.places { is_regular(place.zone(), regular) }
  claim identical(@timetable, old @timetable)

  proof quiet_sample_repeats(@timetable.places, goal, regular)
  _ = remember(edit @waits_for_hours, goal, span_of(regular))
}

fn span_of(years: Years) -> Span {
  claim never panics

  Span { from: start_of(years.from), until: start_of(years.until) }
}
