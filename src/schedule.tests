import ./caps { Cap }
import ./helpers { cap_of, customer_of, daily, jan, request_of, utc }
import ./refusal { FullCap }
import ./region { Region }

const bill = Message { id: "bill", channel: :text, expires: jan("13 00:00") }
const early = Region { name: "early", hours: [daily("08:00", "20:00")] }

test "each customer has their own region, zone and caps" {
  late = Region { name: "late", hours: [daily("10:00", "20:00")] }
  customers: List<Customer> = [
    customer_of("ann", [bill], ["Europe/London"], "early"),
    customer_of("bob", [bill], ["Europe/London"], "late"),
    customer_of("cy", [bill], ["Asia/Kolkata"], "early"),
    customer_of("di", [bill], ["Europe/London"], "early"),
  ]
  plans = schedule(request_of(customers, [early, late], now: jan("11 03:00")))
  expect plans.map(each_plan => (each_plan.customer, each_plan.decisions[0].outcome.time())) == [
    ("ann", some(jan("11 08:00"))),
    ("bob", some(jan("11 10:00"))),
    ("cy", some(jan("11 03:00"))),
    ("di", some(jan("11 08:00"))),
  ]
}

test "there may be no customers, or no messages" {
  expect schedule(request_of([])).is_empty()
  expect schedule(request_of([customer_of("ann", [])]))
    == [CustomerPlan { customer: "ann", decisions: [] }]
}

test "the first and last days of the calendar" {
  (date, zone, expected) = each(
    ("0000-01-01", "Etc/GMT+12", "0000-01-01 00:00"),
    ("9999-12-31", "America/New_York", "9999-12-31 00:00"),
    ("9999-12-31", "Europe/London", "9999-12-31 08:00"),
  )
  message = Message { id: "bill", channel: :text, expires: utc("9999-12-31 23:59") }
  customer = customer_of("ann", [message], [zone], "early")
  plans = schedule(request_of([customer], [early], now: utc("{date} 00:00")))
  expect plans[0].decisions[0].outcome == :scheduled(utc(expected))
}

test "the largest priorities, limits and periods" {
  low = Message {
    id: "low",
    channel: :text,
    priority: Int.min_value(),
    expires: utc("9999-12-31 23:59"),
  }

  high = Message { ..low, id: "high", priority: Int.max_value() }
  customer = customer_of("ann", [low, high], region: "early")
  caps: List<Cap> = [
    cap_of("plenty", 1 << 56, 24h),
    cap_of("once ever", 1, Duration.from_ms(Int.max_value())),
  ]
  decisions = schedule(request_of([customer], [early], caps, jan("06 03:00")))[0].decisions
  expect decisions == [
    Decision { message: high, outcome: :scheduled(utc("2027-01-06 08:00")) },
    Decision { message: low, outcome: :refused(:cap(FullCap { name: "once ever" })) },
  ]
}
