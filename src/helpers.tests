// Short ways to write the tests' inputs.
import time
import tzdata
import ./caps { Cap, Period }
import ./closures { IndexedRegion }
import ./place { Place }
import ./plan { Decision }
import ./region { ClockTime, Holiday, Hours, Region }

// Reads a time such as "2027-01-06 14:00".
pub fn utc(text: Str) -> Moment {
  time.parse("{text.replace(" ", "T")}:00Z") else panic("the test's time is malformed")
}

pub fn daily(from: Str, until: Str) -> Hours {
  Hours {
    from: ClockTime.read(from) else panic("the test's `from` is malformed"),
    until: ClockTime.read(until) else panic("the test's `until` is malformed"),
  }
}

pub fn place_in(zone_name: Str, hours: List<Hours>, holidays: List<Holiday> = []) -> Place {
  Place {
    indexed: Frozen.of(IndexedRegion.new(Region { name: "region", hours, holidays })),
    zone: Frozen.of(tzdata.load(zone_name) else panic("the test's zone is unknown")),
  }
}

pub fn holiday(name: Str, date: Str) -> Holiday {
  Holiday { name, date: time.Date.read(date) else panic("the test's date is malformed") }
}

pub fn cap_of(name: Str, limit: Size, per: Duration) -> Cap {
  Cap { name, limit, per: Period { length: per } }
}

// Reads a day and time in January 2027, such as "11 09:00".
pub fn jan(text: Str) -> Moment { utc("2027-01-{text}") }

fn jan_text(at: Moment) -> Text {
  "{at}".trim_prefix("2027-01-").trim_suffix(":00.000Z").replace("T", " ")
}

pub fn describe(decision: Decision) -> Text {
  outcome = match decision.outcome {
    :scheduled(at) => jan_text(at)
    :merged(at, into) => "{jan_text(at)} with {into}"
    :refused(rule) => "{rule}"
  }

  moved = if decision.moved_from is some(at) { ", was {jan_text(at)}" } else { "" }
  "{decision.message.id} {outcome}{moved}"
}
