import ./helpers { cap_of, daily, utc }

const now = utc("2027-01-06 03:00")

fn customer_in(id: Str, region: Str, zone: Str) -> Customer {
  Customer {
    id,
    places: [PlaceName { region, zone }],
    messages: [Message { id: "bill", channel: :text, expires: now + 48h }],
  }
}

fn request_for(customers: List<Customer>) -> Request {
  Request {
    now,
    regions: [
      Region { name: "early", hours: [daily("08:00", "20:00")] },
      Region { name: "late", hours: [daily("10:00", "20:00")] },
    ],
    caps: [cap_of("daily", 1, 24h)],
    customers,
  }
}

test "each customer has their own region, zone and caps" {
  plans = schedule(request_for([
    customer_in("ann", "early", "Europe/London"),
    customer_in("bob", "late", "Europe/London"),
    customer_in("cy", "early", "Asia/Kolkata"),
    customer_in("di", "early", "Europe/London"),
  ]))
  expect plans.map(each_plan => (each_plan.customer, each_plan.decisions[0].outcome.time())) == [
    ("ann", some(utc("2027-01-06 08:00"))),
    ("bob", some(utc("2027-01-06 10:00"))),
    ("cy", some(now)),
    ("di", some(utc("2027-01-06 08:00"))),
  ]
}

test "there may be no customers, or no messages" {
  expect schedule(request_for([])).is_empty()
  expect schedule(request_for([Customer { ..customer_in("ann", "early", "UTC"), messages: [] }]))
    == [CustomerPlan { customer: "ann", decisions: [] }]
}

test "an unknown place is never guessed" {
  expect schedule(request_for([customer_in("ann", "mars", "UTC")])) fails :unknown_region("mars")
  expect schedule(request_for([customer_in("ann", "early", "Mars")])) fails :unknown_zone("Mars")
}

test "repeats are refused" {
  ann = customer_in("ann", "early", "UTC")
  valid = request_for([ann])
  expect schedule(Request {
    ..valid,
    regions: valid.regions + valid.regions,
  }) fails :repeated_region("early")

  expect schedule(Request { ..valid, caps: valid.caps + valid.caps }) fails :repeated_cap("daily")
  expect schedule(request_for([ann, ann])) fails :repeated_customer("ann")
  expect schedule(request_for([
    Customer { ..ann, messages: ann.messages + ann.messages },
  ])) fails :repeated_message("ann", "bill")
}
