import ./caps { Contact }
import ./helpers { holiday, jan, planned, request_of, utc }
import ./plan { Message }
import ./schedule

test "runs are counted from midnight in UTC, before 1970 too" {
  date = each("2027-01-11", "1969-12-30", "0000-01-01")
  period = Period { length: 90m }
  run = utc("{date} 10:30")
  expect idle_until(period, run - 1us) == run
  expect idle_until(period, run) is none
  expect idle_until(period, run + 1us) == utc("{date} 12:00")
  expect idle_until(period, utc("{date} 22:31")) == utc("{date} 00:00") + 24h
}

test "a sender with no period is never idle" (at: Moment) { expect idle_until(none, at) is none }

const bill = Message { id: "bill", channel: :text, priority: 3, expires: jan("21 00:00") }
const card = Message { ..bill, id: "card", priority: 2 }
const visit = Message { id: "visit", channel: :text, priority: 1, expires: jan("11 18:00") }
const no_run = "bill no run of the sender at an allowed time"
const now = jan("11 09:07")
const rest = holiday("rest", "2027-01-12")

fn text_at(at: Str) -> List<Contact> { [Contact { channel: :text, at: jan(at) }] }

test "a message waits for the next run, if there are runs" {
  expect planned([bill], now, 15m) == ["bill 11 09:15"]
  expect planned([bill], now, none) == ["bill 11 09:07"]
}

test "a message that's due exactly at a run needn't wait" {
  expect planned([bill], jan("11 09:15"), 15m) == ["bill 11 09:15"]
  expect planned([bill], jan("11 09:15") + each(1us, 1s), 15m) == ["bill 11 09:30"]
}

test "each period has its own runs" {
  (send_every, at) = each((1m, "09:08"), (1h, "10:00"), (90m, "10:30"), (4h, "12:00"))
  expect planned([bill], now + 30s, send_every) == ["bill 11 {at}"]
}

test "runs go by UTC, wherever the customer is" {
  expect planned([bill], now, 1h, zones: ["Asia/Kolkata"]) == ["bill 11 10:00"]
  expect planned([bill], jan("11 23:07"), 24h, zones: ["Australia/Brisbane"]) == ["bill 12 00:00"]
}

test "a message waits for a run once it's ready, or once a cap has room" {
  expect planned([Message { ..bill, not_before: jan("12 14:20") }], now, 15m) == ["bill 12 14:30"]
  expect planned([bill], now, 15m, past: text_at("10 11:52")) == ["bill 11 12:00"]
}

test "a booked contact isn't rounded to a run" {
  expect planned([bill], now, 15m, past: text_at("12 09:10")) == ["bill 13 09:15"]
  expect planned([bill], now, 15m, past: text_at("12 09:15")) == ["bill 11 09:15"]
}

test "a cap counts from the run, and a digest goes at one" {
  expect planned([bill, card], now, 15m) == ["bill 11 09:15", "card 12 09:15"]
  expect planned([bill, card].map(message => Message { ..message, digest: "money" }), now, 15m)
    == ["bill 11 09:15", "card 11 09:15 with bill"]
}

test "a message moves from one run to another, which has to be before its can_wait_until" {
  expect planned([Message { ..bill, can_wait_until: jan("20 00:00") }, visit], now, 15m)
    == ["bill 12 09:15, was 11 09:15", "visit 11 09:15"]
  expect planned([Message { ..bill, can_wait_until: jan("12 09:15") }, visit], now, 15m)
    == ["bill 11 09:15", `visit cap "daily"`]
}

test "a run in quiet hours or on a holiday is passed over" {
  expect planned([bill], jan("11 19:50"), 15m) == ["bill 12 09:00"]
  expect planned([bill], jan("11 19:50"), 15m, holidays: [rest]) == ["bill 13 09:00"]
}

test "a message that expires by the next run is refused for lack of one" {
  expect planned([Message { ..bill, expires: jan("11 09:15") }], now, 15m) == [no_run]
  expect planned([Message { ..bill, expires: jan("11 09:15") + 1us }], now, 15m)
    == ["bill 11 09:15"]
}

test "the runs are blamed if they all miss the allowed times" {
  expect planned([bill], now, 24h) == [no_run]

  brief = Message { ..bill, expires: jan("13 00:00") }
  expect planned([brief], jan("11 19:50"), 15m, holidays: [rest]) == [no_run]
}

test "the runs aren't blamed if there's no allowed time to miss" {
  expect planned([visit], jan("11 18:01"), 15m) == ["visit expired"]
  expect planned([bill], jan("20 23:50"), 15m) == [`bill quiet hours in region "r", zone "UTC"`]
  expect planned([visit], jan("11 17:50"), 15m, holidays: [holiday("rest", "2027-01-11")])
    == [`visit holiday "rest" in region "r", on 2027-01-11`]
}

test "a cap is blamed just if it took the last run" {
  expect planned([visit], now, 15m, past: text_at("10 17:50")) == [`visit cap "daily"`]
  expect planned([bill], jan("20 09:00"), 24h, past: text_at("20 08:00")) == [no_run]
}

fn is_accepted(length: Duration) -> Bool {
  _ = schedule.schedule(request_of([], send_every: length)) catch mistake {
    expect mistake == :uneven_send_every(Period { length })
    return false
  }

  true
}

test "a period is accepted just if it's whole minutes that divide a day" {
  expect List.filled_by(3000, n => n + 1).filter(minutes => is_accepted(minutes * 1m)) == [
    1, 2, 3, 4, 5, 6, 8, 9, 10, 12, 15, 16, 18, 20, 24, 30, 32, 36, 40, 45, 48, 60, 72, 80, 90, 96,
    120, 144, 160, 180, 240, 288, 360, 480, 720, 1440,
  ]
  expect not [1us, 30s, 90s, 15m + 1us, Duration.from_ms(Int.max_value())].any(is_accepted)
}
