// Short ways to write the tests' inputs.
import time
import tzdata
import ./caps { Cap, Period }
import ./place { Place }
import ./region { ClockTime, Holiday, Hours, Region }

// Reads a time such as "2027-01-06 14:00".
pub fn utc(text: Str) -> Moment {
  time.parse("{text.replace(" ", "T")}:00Z") else panic("the test's time is malformed")
}

pub fn daily(from: Str, until: Str) -> Hours {
  Hours {
    from: ClockTime.read(from) else panic("the test's `from` is malformed"),
    until: ClockTime.read(until) else panic("the test's `until` is malformed"),
  }
}

pub fn place_in(zone_name: Str, hours: List<Hours>, holidays: List<Holiday> = []) -> Place {
  Place {
    region: Frozen.of(Region { name: "region", hours, holidays }),
    zone: Frozen.of(tzdata.load(zone_name) else panic("the test's zone is unknown")),
  }
}

pub fn holiday(name: Str, date: Str) -> Holiday {
  Holiday { name, date: time.Date.read(date) else panic("the test's date is malformed") }
}

pub fn cap_of(name: Str, limit: Size, per: Duration) -> Cap {
  Cap { name, limit, per: Period { length: per } }
}
