// Requests that could take far longer than their size suggests. test/in_seconds.sh has them at full
// size.
import ./caps { Period }
import ./helpers { cap_of, daily, holiday, utc }
import ./plan { Message, Outcome }
import ./region { Holiday, Region }
import ./schedule { Customer, CustomerPlan, PlaceName, Request }

const now = utc("2027-01-11 09:07")

fn region_of(name: Str, holidays: List<Holiday> = []) -> Region {
  Region { name, hours: [daily("09:00", "20:00")], holidays }
}

fn with_five_texts(
  id: Str,
  region: Str,
  zones: [Str] = ["UTC"],
  expires: Str = "2028-06-01",
) -> Customer {
  Customer {
    id,
    places: zones.map(zone => PlaceName { region, zone }),
    messages: List.filled_by(5, n => Message {
      id: "{n}",
      channel: :text,
      expires: utc("{expires} 00:00"),
    }),
  }
}

fn request_of(
  regions: List<Region>,
  customers: List<Customer>,
  send_every: Duration = 15m,
) -> Request {
  Request {
    now,
    regions,
    caps: [cap_of("daily", 1, 24h)],
    customers,
    send_every: Period { length: send_every },
  }
}

fn outcomes(planned: CustomerPlan) -> List<Outcome> {
  planned.decisions.map(decision => decision.outcome)
}

fn on_days_from(first: Str, count: Size) -> List<Outcome> {
  List.filled_by(count, n => :scheduled(utc(first) + n * 24h))
}

test "customers with regions of their own get their own holidays" {
  plans = schedule.schedule(
    request_of(
      [region_of("ann's"), region_of("bob's", [holiday("rest", "2027-01-12")])],
      [with_five_texts("ann", "ann's"), with_five_texts("bob", "bob's")],
    )
  )
  expect outcomes(plans[0]) == on_days_from("2027-01-11 09:15", 5)
  expect outcomes(plans[1])
    == on_days_from("2027-01-11 09:15", 1) + on_days_from("2027-01-13 09:00", 4)
}
