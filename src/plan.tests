import ./helpers { cap_of, daily, place_in, utc }

const now = utc("2027-01-06 03:00")

fn text(id: Str, expires: Str) -> Message { Message { id, channel: :text, expires: utc(expires) } }

// Plans for a customer in London, whose hours are 09:00 to 20:00.
fn outcomes(caps: [Cap], messages: [Message], past: [Contact] = []) -> List<(Text, Outcome)> {
  var calendar = Calendar.new([place_in("Europe/London", [daily("09:00", "20:00")])], none)
  plan(edit calendar, caps, past, messages, now)
    .map(decision => (decision.message.id, decision.outcome))
}

fn scheduled(at: Str) -> Outcome { :scheduled(utc(at)) }

test "a message waits for the morning, and until it's ready" {
  later = Message { ..text("b", "2027-02-01 00:00"), not_before: utc("2027-01-08 12:34") }
  expect outcomes([], [text("a", "2027-02-01 00:00"), later])
    == [("a", scheduled("2027-01-06 09:00")), ("b", scheduled("2027-01-08 12:34"))]
}

test "a message can't go at the moment it expires" {
  expect outcomes([], [text("a", "2027-01-06 09:00")])[0].1 is :refused(:quiet_hours(_))
  expect outcomes([], [text("a", "2027-01-06 09:01")]) == [("a", scheduled("2027-01-06 09:00"))]
}

test "priority goes first, then the sooner expiry, then the order given" {
  expect outcomes(
    [cap_of("daily", 1, 24h)],
    [
      text("z", "2027-02-01 00:00"),
      text("a", "2027-02-01 00:00"),
      text("soon", "2027-01-20 00:00"),
      Message { ..text("urgent", "2027-03-01 00:00"), priority: 1 },
    ],
  )
    == [
      ("urgent", scheduled("2027-01-06 09:00")),
      ("soon", scheduled("2027-01-07 09:00")),
      ("z", scheduled("2027-01-08 09:00")),
      ("a", scheduled("2027-01-09 09:00")),
    ]
}

test "an urgent message doesn't wait so that another can go" {
  urgent = Message { ..text("urgent", "2028-01-01 00:00"), priority: 1 }
  decided = outcomes([cap_of("daily", 1, 24h)], [text("soon", "2027-01-07 00:00"), urgent])
  expect decided[0] == ("urgent", scheduled("2027-01-06 09:00"))
  expect decided[1].1 is :refused(:cap(_))
}

test "a cap that frees up at night waits for the morning" {
  past = [Contact { channel: :phone, at: utc("2027-01-05 22:00") }]
  expect outcomes([cap_of("daily", 1, 24h)], [text("a", "2027-02-01 00:00")], past)
    == [("a", scheduled("2027-01-07 09:00"))]
}

test "a message goes ahead of a later one only if it leaves that one within the cap" {
  urgent = Message {
    ..text("urgent", "2027-02-01 00:00"),
    priority: 1,
    not_before: utc("2027-01-07 09:00"),
  }

  messages = [urgent, text("a", "2027-02-01 00:00")]
  expect outcomes([cap_of("daily", 1, 24h)], messages)[1] == ("a", scheduled("2027-01-06 09:00"))
  expect outcomes([cap_of("longer", 1, 25h)], messages)[1] == ("a", scheduled("2027-01-08 10:00"))
}

fn bill(id: Str) -> Message { Message { ..text(id, "2027-02-01 00:00"), digest: "bills" } }

test "a digest counts as one contact" {
  expect outcomes([cap_of("daily", 2, 24h)], [bill("a"), bill("b"), text("c", "2027-02-01 00:00")])
    == [
      ("a", scheduled("2027-01-06 09:00")),
      ("b", :merged(utc("2027-01-06 09:00"), "a")),
      ("c", scheduled("2027-01-06 09:00")),
    ]
}

test "only the same digest name on the same channel merges" {
  other = each(
    Message { ..bill("b"), channel: :email },
    Message { ..bill("b"), digest: "visits" },
    Message { ..bill("b"), digest: none },
  )
  expect outcomes([], [bill("a"), other])[1] == ("b", scheduled("2027-01-06 09:00"))
}

test "a message waits for a digest only if it can't go sooner" {
  messages = [Message { ..bill("a"), not_before: utc("2027-01-08 09:00") }, bill("b")]
  expect outcomes([], messages)[1] == ("b", scheduled("2027-01-06 09:00"))
  expect outcomes([cap_of("weekly", 1, 168h)], messages)[1]
    == ("b", :merged(utc("2027-01-08 09:00"), "a"))
}

test "a message doesn't join a digest that goes before it's ready or once it has expired" {
  weekly = [cap_of("weekly", 1, 168h)]
  lead = Message { ..bill("a"), priority: 1, not_before: utc("2027-01-08 09:00") }
  late = Message { ..bill("b"), not_before: utc("2027-01-08 09:01") }
  stale = Message { ..bill("b"), expires: utc("2027-01-08 09:00") }
  expect outcomes(weekly, [lead, late])[1] == ("b", scheduled("2027-01-15 09:00"))
  expect outcomes(weekly, [lead, stale])[1].1 is :refused(:cap(_))
}

// A list this long is sorted another way than a short one.
test "the last slots go to the first given of many equal messages" {
  messages = List.filled_by(100, n => text("{99 - n}", "2027-01-07 00:00"))
  decided = outcomes([cap_of("daily", 30, 24h)], messages)
  expect decided.map(((id, _)) => id) == messages.map(message => message.id)
  for turn, (_, outcome) in decided { expect (outcome is :scheduled(_)) == (turn < 30) }
}
