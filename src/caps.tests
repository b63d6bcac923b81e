import ./helpers { cap_of }

fn hour(n: Int) -> Moment { Moment.epoch() + n * 1h }

fn first_text(cap: Cap, texts_at: [Int], from: Int) -> Moment? {
  tally = Tally.new(cap, texts_at.map(n => Contact { channel: :text, at: hour(n) }))
  tally.first_room(:text, hour(from), hour(1000))
}

test "room comes exactly when the oldest contact leaves the window" {
  expect first_text(cap_of("daily", 2, 24h), [5, 1], from: 6) == hour(25)
}

test "later contacts count too" {
  expect first_text(cap_of("daily", 1, 24h), [30], from: 6) == hour(6)
  expect first_text(cap_of("daily", 1, 24h), [30], from: 7) == hour(54)
}

test "a contact fits between two that share no window" {
  expect first_text(cap_of("daily", 2, 24h), [0, 24], from: 12) == hour(12)
  expect first_text(cap_of("daily", 2, 24h), [0, 23], from: 12) == hour(24)
}

test "past contacts may already be over the cap" {
  expect first_text(cap_of("daily", 2, 24h), [0, 1, 2, 2, 3], from: 4) == hour(26)
}

test "a limit of zero never has room" {
  expect first_text(cap_of("never", 0, 1us), [], from: 0) is none
}

test "a cap counts and limits only its own channels" {
  var tally = Tally.new(Cap { ..cap_of("loud", 1, 24h), channels: [:text, :phone] }, [])
  tally.add(Contact { channel: :email, at: hour(0) })
  expect tally.first_room(:text, hour(0), hour(99)) == hour(0)
  tally.add(Contact { channel: :phone, at: hour(0) })
  expect tally.first_room(:text, hour(0), hour(99)) == hour(24)
  expect tally.first_room(:email, hour(0), hour(99)) == hour(0)
}

test "a period is above zero and has a unit" {
  expect Period.read("7d") == Period { length: 168h }
  expect Period.read(each("0s", "-1h", "7", "")) is none
}
