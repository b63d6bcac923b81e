import ./helpers { cap_of, customer_of, daily, described, jan, outcomes, request_of, utc }
import ./plan { Message, Outcome }
import ./region { Hours, Region }
import ./request { Customer }
import ./schedule

fn hour(n: Int) -> Moment { Moment.epoch() + n * 1h }

fn first_text(cap: Cap, texts_at: [Int], from: Int) -> Moment? {
  tally = Tally.new(cap, texts_at.map(n => Contact { channel: :text, at: hour(n) }))
  tally.first_room(:text, hour(from), hour(1000))
}

test "room comes exactly when the oldest contact leaves the window" {
  expect first_text(cap_of("daily", 2, 24h), [5, 1], from: 6) == hour(25)
}

test "later contacts count too" {
  expect first_text(cap_of("daily", 1, 24h), [30], from: 6) == hour(6)
  expect first_text(cap_of("daily", 1, 24h), [30], from: 7) == hour(54)
}

test "a contact fits between two that share no window" {
  expect first_text(cap_of("daily", 2, 24h), [0, 24], from: 12) == hour(12)
  expect first_text(cap_of("daily", 2, 24h), [0, 23], from: 12) == hour(24)
}

test "past contacts may already be over the cap" {
  expect first_text(cap_of("daily", 2, 24h), [0, 1, 2, 2, 3], from: 4) == hour(26)
}

test "a limit of zero never has room" {
  expect first_text(cap_of("never", 0, 1us), [], from: 0) is none
}

test "a cap counts and limits only its own channels" {
  var tally = Tally.new(Cap { ..cap_of("loud", 1, 24h), channels: [:text, :phone] }, [])
  tally.add(Contact { channel: :email, at: hour(0) })
  expect tally.first_room(:text, hour(0), hour(99)) == hour(0)
  tally.add(Contact { channel: :phone, at: hour(0) })
  expect tally.first_room(:text, hour(0), hour(99)) == hour(24)
  expect tally.first_room(:email, hour(0), hour(99)) == hour(0)
}

test "a period is above zero and has a unit" {
  expect Period.read("7d") == Period { length: 168h }
  expect Period.read(each("0s", "-1h", "7", "")) is none
}

fn text(id: Str) -> Message {
  Message { id, channel: :text, expires: utc("2027-06-01 00:00") }
}

// The hour on 15 March begins only 167 hours after the one on the 8th.
test "with narrow hours, summer time costs a week unless the cap is a little shorter" {
  (per, days) = each(
    (168h, ["01 14:00", "08 14:00", "22 13:00", "29 13:00"]),
    (166h, ["01 14:00", "08 14:00", "15 13:00", "22 13:00"]),
  )
  mondays = Region { name: "r", hours: [Hours { ..daily("09:00", "10:00"), days: [:mon] }] }
  ann = customer_of("ann", ["a", "b", "c", "d"].map(text), ["America/New_York"])
  request = request_of([ann], [mondays], [cap_of("weekly", 1, per)], utc("2027-03-01 00:00"))
  expect outcomes(schedule.schedule(request)[0])
    == days.map(day => Outcome.scheduled(utc("2027-03-{day}")))
}

test "with narrow hours, a send logged late costs a day unless the cap is a little shorter" {
  (per, expected) = each((24h, "bill 12 09:00"), (23h, "bill 11 09:00"))
  mornings = Region { name: "r", hours: [daily("09:00", "10:00")] }
  late = Contact { channel: :text, at: jan("10 09:00") + 2s }
  ann = Customer { ..customer_of("ann", [text("bill")]), past: [late] }
  expect described(request_of([ann], [mornings], [cap_of("daily", 1, per)], jan("11 09:00"), 1h))
    == [expected]
}
