// Finds a day's holiday, and the end of its closure, without going through a region's whole list.
import time { DayNumber }
import ./channel { Channel }
import ./region { Holiday, Region }

// `holiday` is the index of the first that's listed for a channel on some day, and `last_day` is
// the day of the last holiday before the region reopens.
data Closure { holiday: Size, last_day: DayNumber }

type Closures = Map<(Channel, Int), Closure>

pub type IndexedRegion { pub readonly region: Region, closures: Closures }
  claim are_right(@closures, @region)
  claim every holiday in @region.holidays { is_listed(holiday, @closures) }

// A closure may list just the working days, so it goes on through a day that has no hours.
pub spec fn is_closed(region: Region, channel: Channel, first_day: Int, last_day: Int) -> Bool {
  first_day <= last_day and every day in first_day..=last_day {
    region.is_holiday(channel, day) or not region.has_hours_on(channel, day)
  }
}

spec fn are_right(closures: Closures, region: Region) -> Bool {
  every (channel, day), closure in closures {
    region.holidays.get(closure.holiday) is some(holiday)
      and holiday.date.day_number() == day
      and holiday.channels.has(channel)
      and is_closed(region, channel, day, closure.last_day)
  }
}

spec fn is_listed(holiday: Holiday, closures: Closures) -> Bool {
  every channel in holiday.channels { closures.has((channel, holiday.date.day_number())) }
}

pub fn IndexedRegion.new(region: Region) -> IndexedRegion {
  claim result.region == region

  // The latest days go in first, so that each can join the closure that follows it.
  var order = List.filled_by(region.holidays.size, index => index)
  order.sort_by(index => -region.holidays[index].date.day_number())

  var closures = Closures()
  for done, index in order {
    // A day can join a later closure only because those that are already in are right.
    invariant are_right(closures, region)
    invariant every other in order[..done] { is_listed(region.holidays[other], closures) }

    day = region.holidays[index].date.day_number()
    for channel in region.holidays[index].channels {
      if closures.has((channel, day)) { continue }
      last_day = last_day_from(region, closures, channel, day)
      closures[(channel, day)] = Closure { holiday: index, last_day }
    }
  }

  IndexedRegion { region, closures }
}

fn last_day_from(region: Region, later: Closures, channel: Channel, day: DayNumber) -> DayNumber {
  proved require are_right(later, region) and region.is_holiday(channel, day)
  claim is_closed(region, channel, day, result)

  for next in day + 1..day + 8 {
    if later.get((channel, next)) is some(closure) { return closure.last_day }
    if region.has_hours_on(channel, next) { break }
  }

  day
}

// Returns the first holiday that's listed for the day.
pub fn IndexedRegion.holiday_on(self, channel: Channel, day: Int) -> read Holiday? {
  claim (result is not none) == @region.is_holiday(channel, day)
  claim if result is some(found) {
    @region.holidays.has(found) and found.date.day_number() == day and found.channels.has(channel)
  }

  closure = try @closures.get((channel, day))
  @region.holidays[closure.holiday]
}

// Returns none if the day isn't a holiday. Otherwise it returns the last day of its closure.
pub fn IndexedRegion.closed_through(self, channel: Channel, day: Int) -> DayNumber? {
  claim (result is not none) == @region.is_holiday(channel, day)
  claim if result is some(last_day) { is_closed(@region, channel, day, last_day) }

  @closures.get((channel, day))?.last_day
}
