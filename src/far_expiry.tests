// Examples of messages that expire thousands of years away, from a whole request to its plan.
import tzdata
import ./channel { Channel }
import ./helpers {
  customer_of, daily, jan, office, on_days_from, outcomes, request_of, utc, with_five_texts,
}
import ./plan { Message, Outcome }
import ./region { Region }
import ./request { Customer, PlaceName, Request }
import ./schedule

const now = jan("11 09:07")

fn never_expiring(
  zones: List<Text>,
  not_before: Str = "2027-01-11",
  send_every: Duration = 15m,
) -> List<Outcome> {
  var ann = with_five_texts("ann", "r", zones, expires: "9999-12-31")
  for edit message in ann.messages { message.not_before = utc("{not_before} 00:00") }
  outcomes(schedule.schedule(request_of([ann], [office], send_every: send_every))[0])
}

test "texts that never expire wait for shared hours, if any ever come" {
  expect never_expiring(["America/New_York", "Asia/Kolkata"])
    == List.filled(5, Outcome.refused(:no_shared_hours))
  pair: List<Text> = ["America/Los_Angeles", "Europe/London"]
  expect never_expiring(pair) == on_days_from("2027-03-14 16:00", 5)
  expect never_expiring(pair, not_before: "9000-01-01") == on_days_from("9000-03-09 16:00", 5)
}

test "texts that never expire wait for a run, if one ever comes" {
  expect never_expiring(["America/New_York"], send_every: 24h)
    == List.filled(5, Outcome.refused(:no_run))
  expect never_expiring(["America/Los_Angeles"], "2027-04-01", 24h)
    == on_days_from("2027-11-08 00:00", 5)
}

test "one customer's wait in a far year hides no hours from another in the same places" {
  pair: List<Text> = ["America/Los_Angeles", "Europe/London"]
  text = Message { id: "text", channel: :text, expires: utc("9999-12-31 00:00") }
  ann = customer_of("ann", [Message { ..text, not_before: utc("9000-01-01 00:00") }], pair)
  bob = customer_of("bob", [text], pair)
  for customer_plan in schedule.schedule(request_of(each([ann, bob], [bob, ann]), [office], [])) {
    at = if customer_plan.customer == "ann" { "9000-03-09 16:00" } else { "2027-03-14 16:00" }
    expect outcomes(customer_plan) == [:scheduled(utc(at))]
  }
}

test "a customer who might be anywhere is reached only if all hours are allowed" {
  ann = Customer {
    id: "ann",
    places: tzdata.names()
      .filter(zone => zone.contains("/"))
      .map(zone => PlaceName { region: "r", zone }),
    messages: Channel.all.map(channel => Message {
      id: channel.name,
      channel,
      expires: utc("9999-12-31 00:00"),
    }),
  }

  all_day = Region { name: "r", hours: [daily("00:00", "24:00")] }
  plans = schedule.schedule(Request { now, regions: [all_day], customers: [ann] })
  expect outcomes(plans[0]) == List.filled(3, Outcome.scheduled(now))
}

// São Paulo's clocks matched Noronha's only in summer time, which it gave up in 2019.
test "a message that never expires gets hours that won't come again" {
  (ready, expected) = each(
    ("2018-06-01 00:00", Outcome.scheduled(utc("2018-11-04 11:00"))),
    ("2019-02-16 11:30", Outcome.scheduled(utc("2019-02-16 11:30"))),
    ("2019-02-16 12:00", Outcome.refused(:no_shared_hours)),
  )
  ann = Customer {
    id: "ann",
    places: ["America/Sao_Paulo", "America/Noronha"].map(zone => PlaceName { region: "r", zone }),
    messages: [
      Message {
        id: "bill",
        channel: :text,
        not_before: utc(ready),
        expires: utc("9999-12-31 00:00"),
      },
    ],
  }

  regions = [Region { name: "r", hours: [daily("09:00", "10:00")] }]
  plans = schedule.schedule(Request { now: utc("2010-01-01 00:00"), regions, customers: [ann] })
  expect plans[0].decisions[0].outcome == expected
}
