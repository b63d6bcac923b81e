// Why looking at streaks of neighbors in a sorted list is the same as counting every window.
part of caps

spec fn is_ascending(times: [Moment]) -> Bool {
  every i in 0..times.size {
    every j in i..times.size { times[i] <= times[j] }
  }
}

spec fn count_in(cap: Cap, times: [Moment], start: Moment) -> Int {
  times.count(at => cap.window_holds(start, at))
}

spec fn fits(cap: Cap, times: [Moment], at: Moment) -> Bool {
  every start: Moment {
    if cap.window_holds(start, at) { count_in(cap, times, start) < cap.limit }
  }
}

// Whether one window can hold both `at` and the `limit` times that begin at index `first`.
spec fn is_blocking_streak(cap: Cap, times: [Moment], first: Int, at: Moment) -> Bool {
  0 <= first < first + cap.limit <= times.size
    and max(times[first + cap.limit - 1], at) - min(times[first], at) < cap.per.length
}

proof fn count_at_least(cap: Cap, times: [Moment], start: Moment, low: Int, high: Int) {
  require 0 <= low <= high <= times.size
  require every i in low..high { cap.window_holds(start, times[i]) }
  claim count_in(cap, times, start) >= high - low

  if low < high {
    count_at_least(cap, times[..times.size - 1], start, low, min(high, times.size - 1))
  }
}

proof fn count_at_most(cap: Cap, times: [Moment], start: Moment, low: Int, high: Int) {
  require 0 <= low <= high
  require every i, at in times {
    if cap.window_holds(start, at) { low <= i < high }
  }

  claim count_in(cap, times, start) <= high - low

  if times.size > 0 {
    count_at_most(cap, times[..times.size - 1], start, low, max(low, min(high, times.size - 1)))
  }
}

proof fn streak_blocks(cap: Cap, times: [Moment], first: Int, at: Moment) {
  require is_ascending(times)
  claim if is_blocking_streak(cap, times, first, at) { not fits(cap, times, at) }

  if is_blocking_streak(cap, times, first, at) {
    count_at_least(cap, times, min(times[first], at), first, first + cap.limit)
  }
}

// A full window begins with a streak.
proof fn window_has_room(cap: Cap, times: [Moment], at: Moment, start: Moment) {
  require is_ascending(times), cap.limit > 0
  require every first in 0..times.size { not is_blocking_streak(cap, times, first, at) }
  claim if cap.window_holds(start, at) { count_in(cap, times, start) < cap.limit }

  if cap.window_holds(start, at) {
    first = times.find_where(other => other >= start) else times.size
    count_at_most(cap, times, start, first, first + cap.limit - 1)
  }
}

proof fn fits_without_streak(cap: Cap, times: [Moment], at: Moment) {
  require is_ascending(times), cap.limit > 0
  require every first in 0..times.size { not is_blocking_streak(cap, times, first, at) }
  claim fits(cap, times, at)

  prove every start: Moment {
    if cap.window_holds(start, at) { count_in(cap, times, start) < cap.limit }
  } by {
    window_has_room(cap, times, at, start)
  }
}
