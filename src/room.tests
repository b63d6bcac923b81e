import ./helpers { cap_of, holiday, jan, one_a_day, planned }
import ./plan { Message }

const visit = Message { id: "visit", channel: :text, priority: 1, expires: jan("11 18:00") }

const bill = Message {
  id: "bill",
  channel: :text,
  priority: 3,
  expires: jan("21 00:00"),
  can_wait_until: jan("20 00:00"),
}

const card = Message { ..bill, id: "card", priority: 2 }

test "a bill that can wait makes room for a visit, and otherwise stays" {
  expect planned([bill, visit]) == ["bill 12 09:00, was 11 09:00", "visit 11 09:00"]
  expect planned([bill]) == ["bill 11 09:00"]
}

test "a message moves only to a time before its can_wait_until and its expiry" {
  stays = each(
    Message { ..bill, can_wait_until: none },
    Message { ..bill, can_wait_until: jan("10 00:00") },
    Message { ..bill, can_wait_until: jan("12 09:00") },
    Message { ..bill, expires: jan("12 09:00") },
  )
  expect planned([stays, visit]) == ["bill 11 09:00", `visit cap "daily"`]
  expect planned([Message { ..bill, can_wait_until: jan("12 09:00") + 1s }, visit])
    == ["bill 12 09:00, was 11 09:00", "visit 11 09:00"]
}

test "a moved message keeps to the hours and holidays of every place" {
  zones: List<Text> = ["America/New_York", "America/Los_Angeles"]
  expect planned([bill, visit], zones: zones, holidays: [holiday("rest", "2027-01-12")])
    == ["bill 13 17:00, was 11 17:00", "visit 11 17:00"]
}

test "a past contact doesn't move, even if it's dated after now" {
  expect planned([bill, visit], past: [Contact { channel: :text, at: jan("12 15:00") }])
    == ["bill 13 15:00, was 11 09:00", "visit 11 09:00"]
}

fn in_digest(digest: Str, message: Message) -> Message { Message { ..message, digest } }

test "a digest moves only if all of its messages can wait" {
  expect planned([in_digest("money", bill), in_digest("money", card), visit])
    == ["bill 12 09:00, was 11 09:00", "card 12 09:00 with bill, was 11 09:00", "visit 11 09:00"]

  fixed = Message { ..card, can_wait_until: none }
  expect planned([in_digest("money", bill), in_digest("money", fixed), visit])
    == ["bill 11 09:00", "card 11 09:00 with bill", `visit cap "daily"`]
}

test "a moved message may join the digest of the one that it saves" {
  later = Message { ..visit, not_before: jan("11 12:00") }
  expect planned([in_digest("news", bill), in_digest("news", later)])
    == ["bill 11 12:00 with visit, was 11 09:00", "visit 11 12:00"]
}

test "a refused message may join a saved one, with nothing more moved" {
  refill = Message { ..visit, id: "refill", priority: 0 }
  expect planned([bill, in_digest("news", visit), in_digest("news", refill)])
    == ["bill 12 09:00, was 11 09:00", "visit 11 09:00", "refill 11 09:00 with visit"]
}

test "a moved message goes around the other contacts" {
  expect planned([bill, card, visit])
    == ["bill 13 09:00, was 11 09:00", "card 12 09:00", "visit 11 09:00"]
}

test "two contacts are never taken out together" {
  expect planned([bill, card, Message { ..visit, not_before: jan("11 12:00") }])
    == ["bill 11 09:00", "card 12 09:00", `visit cap "daily"`]
}

test "contacts are tried in reverse turn order" {
  caps: List<Cap> = [cap_of("daily", 2, 24h)]
  expect planned([bill, card, visit], caps: caps)
    == ["bill 11 09:00", "card 12 09:00, was 11 09:00", "visit 11 09:00"]
  expect planned([bill, Message { ..card, can_wait_until: jan("12 00:00") }, visit], caps: caps)
    == ["bill 12 09:00, was 11 09:00", "card 11 09:00", "visit 11 09:00"]
}

test "after a save, the earlier refusals are tried again" {
  lab = Message {
    id: "lab",
    channel: :text,
    priority: 2,
    not_before: jan("12 12:00"),
    expires: jan("12 15:00"),
  }

  expect planned([Message { ..bill, not_before: jan("11 15:00") }, card, visit, lab]) == [
    "bill 13 15:00, was 11 15:00",
    "lab 12 12:00",
    "card 14 15:00, was 12 15:00",
    "visit 11 09:00",
  ]
}

test "a refusal names the cap that blocks it in the final plan, if any message was saved" {
  caps: List<Cap> = [one_a_day, cap_of("weekly", 1, 168h)]
  at_noon = Message { ..bill, not_before: jan("11 12:00") }
  sale = Message {
    id: "sale",
    channel: :text,
    not_before: jan("12 09:00"),
    expires: jan("12 10:00"),
  }

  expect planned([at_noon, visit, sale], caps: caps)
    == ["bill 18 09:00, was 11 12:00", "visit 11 09:00", `sale cap "weekly"`]
  expect planned([Message { ..at_noon, can_wait_until: none }, visit, sale], caps: caps)
    == ["bill 11 12:00", `visit cap "daily"`, `sale cap "daily"`]
}

test "if nothing is saved, a refusal counts only the contacts ahead of it" {
  caps: List<Cap> = [cap_of("daily", 2, 24h), Cap { ..cap_of("texts", 1, 24h), channels: [:text] }]
  stuck = Message { ..bill, can_wait_until: jan("12 00:00") }
  news = Message { ..visit, id: "news", channel: :email, priority: 0 }
  expect planned([stuck, visit, news], caps: caps)
    == ["bill 11 09:00", `visit cap "texts"`, "news 11 09:00"]
}

fn brief(id: Str, from: Str, until: Str) -> Message {
  Message { ..visit, id, not_before: jan(from), expires: jan(until) }
}

test "a moved digest can split, and a message can move to a sooner time" {
  evening = Message { ..bill, not_before: jan("11 19:00") }
  lab = brief("lab", "12 10:00", "12 12:00")
  expect planned([in_digest("money", evening), in_digest("money", card), lab])
    == ["bill 13 10:00, was 11 19:00", "card 11 09:00, was 11 19:00", "lab 12 10:00"]
}

test "a message that moves twice gives its time in the first plan" {
  late = Message { ..bill, not_before: jan("11 15:00") }
  expect planned([late, visit, brief("lab", "12 12:00", "12 15:00")])
    == ["bill 13 12:00, was 11 15:00", "visit 11 09:00", "lab 12 12:00"]
}

test "a saved message may be moved by a later try, and has no moved_from" {
  // The bill takes 19:00, and then makes room for the card at noon on the 11th. The past contact
  // sends it on to the 14th, which leaves the 12th for the card when that makes room in turn.
  evening = Message { ..bill, not_before: jan("11 19:00") }
  noon = Message { ..card, not_before: jan("11 12:00"), expires: jan("12 12:00") }
  expect planned([evening, noon, visit], past: [Contact { channel: :text, at: jan("13 10:00") }])
    == ["bill 14 10:00, was 11 19:00", "card 12 09:00", "visit 11 09:00"]
}

test "can_wait_until doesn't limit a message that isn't moved" {
  overdue = Message { ..visit, can_wait_until: jan("10 00:00") }
  expect planned([overdue]) == ["visit 11 09:00"]
  expect planned([bill, overdue]) == ["bill 12 09:00, was 11 09:00", "visit 11 09:00"]
}

test "a contact on another channel makes room too" {
  expect planned([Message { ..bill, channel: :phone }, visit])
    == ["bill 12 09:00, was 11 09:00", "visit 11 09:00"]
}
