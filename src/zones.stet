// What the searches need of a time zone.
import zone { Zone }

// Returns the zone's next clock change, or `until` if that's sooner. What a wall clock shows at
// `at` says nothing about the time after a change.
pub fn steady_until(zone: Zone, at: Moment, until: Moment) -> Moment {
  claim result <= until and (at < result or result == until)
  claim every t: Moment {
    if at <= t < result { zone.offset_at(t) == zone.offset_at(at) }
  }

  min(zone.next_change(at) else until, until)
}
