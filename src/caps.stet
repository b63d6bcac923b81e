// Limits on how many contacts one customer gets in any rolling window.
import json { Json }
import time
import ./channel { Channel, Channels, every_channel }

part proofs/caps

// Elapsed time, so a day is 24 hours even when the clocks change.
pub data Period { length: Duration } where length > 0s

pub Period is Shown {
  fn text(self) -> Text { time.format_duration(@length) }
}

pub Period is FromText {
  misfit = "must be a length of time above zero, such as 90m, 24h or 7d"

  fn read(text: Str) -> Period? {
    length = try time.parse_duration(text)
    if length > 0s { Period { length } } else { none }
  }
}

// Allows `limit` contacts on these channels, taken together, in any window that lasts `per`.
pub data Cap { name: Text, limit: Size, per: Period, channels: Channels = every_channel }

pub data Contact { channel: Channel, at: Moment }

pub Cap is Json
pub Contact is Json

// A window includes its start and leaves out its end.
pub spec fn Cap.window_holds(self, start: Moment, at: Moment) -> Bool {
  start <= at and at - start < @per.length
}

// How many of the contacts count against the cap in the window that begins at `start`.
pub spec fn Cap.load(self, contacts: [Contact], start: Moment) -> Int {
  contacts.count(contact => @channels.has(contact.channel) and @window_holds(start, contact.at))
}

// Whether one more contact would fit in every window that it falls in, including later ones.
pub spec fn Cap.has_room(self, contacts: [Contact], channel: Channel, at: Moment) -> Bool {
  not @channels.has(channel) or every start: Moment {
    if @window_holds(start, at) { @load(contacts, start) < @limit }
  }
}

// The times of one customer's contacts that count against one cap.
pub type Tally { pub readonly cap: Cap, times: List<Moment> }
  claim is_ascending(@times)

pub spec fn Tally.tracks(self, contacts: [Contact]) -> Bool {
  every start: Moment { count_in(@cap, @times, start) == @cap.load(contacts, start) }
}

pub fn Tally.new(cap: Cap, contacts: [Contact]) -> Tally {
  claim result.cap == cap and result.tracks(contacts)

  var times =
    contacts.filter(contact => cap.channels.has(contact.channel)).map(contact => contact.at)
  times.sort()
  Tally { cap, times }
}

pub fn Tally.add(edit self, contact: Contact) {
  claim @cap == old @cap
  claim every contacts: List<Contact> {
    if (old self).tracks(contacts) { @tracks(contacts + [contact]) }
  }

  if @cap.channels.has(contact.channel) {
    @times.insert(@times.partition_point(at => at <= contact.at), contact.at)
  }
}

// Returns the first time from `from` up to `until` at which the cap has room for a contact.
pub fn Tally.first_room(self, channel: Channel, from: Moment, until: Moment) -> Moment? {
  claim if result is some(at) { from <= at < until and @has_room(channel, at) }
  claim every t: Moment {
    if from <= t < (result else until) { not @has_room(channel, t) }
  }

  var at = from
  while at < until {
    if not @cap.channels.has(channel) { return at }
    if @cap.limit == 0 { return none }
    at = @full_until(at) else return at
  }

  none
}

pub spec fn Tally.has_room(self, channel: Channel, at: Moment) -> Bool {
  not @cap.channels.has(channel) or fits(@cap, @times, at)
}

// Returns none if a contact fits at `at`. Otherwise it returns the next time worth trying.
//
// A streak is `limit` contacts in a row. A contact doesn't fit if one window can hold both it and a
// streak. The latest such streak blocks for longest, so they're tried from the last that's near
// enough.
fn Tally.full_until(self, at: Moment) -> Moment? {
  require @cap.limit > 0
  claim (result is none) == fits(@cap, @times, at)
  claim if result is some(end) {
    at <= end and every t: Moment {
      if at <= t < end { not fits(@cap, @times, t) }
    }
  }

  period = @cap.per.length
  near = @times.partition_point(other => other - at < period)
  for last in reverse @cap.limit - 1..near {
    // Every later streak is too spread out to fit in one window.
    invariant every later in last..near { @times[later] - @times[later + 1 - @cap.limit] >= period }

    first = last + 1 - @cap.limit
    if at - @times[first] >= period { break }
    if @times[last] - @times[first] < period {
      prove every t: Moment {
        if at <= t < @times[first] + period { not fits(@cap, @times, t) }
      } by {
        streak_blocks(@cap, @times, first, t)
      }

      proof streak_blocks(@cap, @times, first, at)
      return @times[first] + period
    }
  }

  proof fits_without_streak(@cap, @times, at)
  none
}
