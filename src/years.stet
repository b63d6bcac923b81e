// Lets seven years stand in for thousands, in a search for times that may never come.
//
// A zone that keeps its rules changes its clocks alike in any two years that begin on the same
// weekday. That isn't taken on trust: each year is compared with its twin before it's skipped.
// Years here begin on 1 March in UTC, so that a leap day moves no clock change.
import time
import tzdata
import zone { Zone }
import ./place { Place }
import ./zones { steady_until }

pub type Year = Int where 0 <= it <= 9999

// From the start of one year up to the start of another.
pub data Years { from: Year, until: Year }

// With no leap day in 2200, these begin on each weekday in turn, and an eighth follows for a twin
// that needs a 366th day. They come well after the last change that the tz database lists by date,
// which is in the 2080s.
pub const sample = Years { from: 2196, until: 2204 }

// Counts from 1 January 1970.
fn first_day(year: Year) -> Int { 365 * year + year / 4 - year / 100 + year / 400 - 719_468 }

pub fn start_of(year: Year) -> Moment {
  claim never panics

  Moment.from_seconds(first_day(year) * 86_400)
}

// How far it is from a year to its twin in the sample, which is a whole number of weeks.
pub fn to_twin(year: Year) -> Duration {
  claim never panics
  claim result.micros().floor_mod(7 * 24 * 60 * 60 * 1_000_000) == 0
  claim start_of(sample.from) <= start_of(year) + result
  claim year == 9999 or start_of(year + 1) + result <= start_of(sample.until)

  twin = first_day(sample.from) + 365 * (first_day(year) - first_day(sample.from)).floor_mod(7)
  (twin - first_day(year)) * 24h
}

pub spec fn is_like_twin(zone: Zone, year: Year) -> Bool {
  year < 9999 and every t: Moment {
    if start_of(year) <= t < start_of(year + 1) {
      zone.offset_at(t).seconds == zone.offset_at(t + to_twin(year)).seconds
    }
  }
}

pub spec fn is_regular(zone: Zone, years: Years) -> Bool {
  every year in years.from..years.until { is_like_twin(zone, year) }
}

fn matches_twin(zone: Zone, year: Year) -> Bool {
  require year < 9999
  claim if result { is_like_twin(zone, year) }

  (shift, end) = (to_twin(year), start_of(year + 1))
  var at = start_of(year)
  while at < end {
    invariant every t: Moment {
      if start_of(year) <= t < at {
        zone.offset_at(t).seconds == zone.offset_at(t + shift).seconds
      }
    }

    twin = at + shift
    if zone.offset_at(at).seconds != zone.offset_at(twin).seconds { return false }
    at = min(steady_until(zone, at, end), steady_until(zone, twin, end + shift) - shift)
  }

  true
}

// Returns the years that follow the last one in which the zone differs from the sample.
fn regular_years(zone: Zone, years: Years) -> Years {
  claim is_regular(zone, result)

  for year in reverse years.from..years.until {
    if not matches_twin(zone, year) { return Years { ..years, from: year + 1 } }
  }

  years
}

// Going through a zone's years takes milliseconds, so it's done only when asked for, and just once.
pub type Almanac { years: Years, regular: Map<Text, Years> = Map() }
  claim every name, known in @regular {
    tzdata.load(name) is some(zone) and is_regular(zone, known)
  }

pub fn Almanac.new(from: Moment, until: Moment) -> Almanac {
  Almanac { years: Years { from: max(time.date(from).year - 1, 0), until: time.date(until).year } }
}

// Returns years in which all of the places' zones are regular.
pub fn Almanac.regular_in(edit self, places: [Place]) -> Years {
  claim every place in places { is_regular(place.zone(), result) }

  var common = @years
  for place in places {
    name = place.named.name
    if not @regular.has(name) { @regular[name] = regular_years(place.zone(), @years) }

    known = @regular[name]
    common = Years { from: max(common.from, known.from), until: min(common.until, known.until) }
  }

  common
}
