// What the searches need of a time zone.
import tzdata
import zone { Zone }

// A zone of the tz database. What's been worked out about one can be kept under its name.
pub type NamedZone { pub readonly name: Text, pub readonly zone: Zone }
  claim tzdata.load(@name) is some(loaded) and identical(@zone, loaded)

pub fn NamedZone.load(name: Str) -> NamedZone? {
  claim (result is none) == (tzdata.load(name) is none)
  claim if result is some(named) { named.name == name }

  NamedZone { name, zone: try tzdata.load(name) }
}

// Returns the zone's next clock change, or `until` if that's sooner. What a wall clock shows at
// `at` says nothing about the time after a change.
pub inline fn steady_until(zone: Zone, at: Moment, until: Moment) -> Moment {
  claim result <= until and (at < result or result == until)
  claim every t: Moment {
    if at <= t < result { zone.offset_at(t) == zone.offset_at(at) }
  }

  min(zone.next_change(at) else until, until)
}
