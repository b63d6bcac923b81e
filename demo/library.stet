// Calls the library directly: one text, for someone who might be on either coast.
import send_times { Cap, ClockTime, Customer, Hours, Message, Period, PlaceName, Region, Request }
import time

fn main() {
  now = time.parse("2027-01-15T13:00:00Z") else panic("that's a time")
  daytime = Hours { from: ClockTime { minutes: 9 * 60 }, until: ClockTime { minutes: 20 * 60 } }
  ann = Customer {
    id: "ann",
    places: [
      PlaceName { region: "US", zone: "America/New_York" },
      PlaceName { region: "US", zone: "America/Los_Angeles" },
    ],
    messages: [Message { id: "bill", channel: :text, expires: now + 48h }],
  }

  plans = send_times.schedule(Request {
    now,
    regions: [Region { name: "US", hours: [daytime] }],
    caps: [Cap { name: "one a day", limit: 1, per: Period { length: 24h } }],
    customers: [ann],
  })

  for decision in plans[0].decisions {
    match decision.outcome {
      :scheduled(at) => Console.print("send {decision.message.id} at {at}")
      :merged(_, into) => Console.print("send {decision.message.id} with {into}")
      :refused(rule) => Console.print("drop {decision.message.id}: {rule}")
    }
  }
}
