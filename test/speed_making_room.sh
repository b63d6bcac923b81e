#!/bin/sh
# Requests in which every message can wait.
. "$(dirname "$0")/support/speed.sh"

# crowded CUSTOMERS BILLS STUCK VISITS
# A customer's bills take 09:00 on their first days. Each visit needs one of those days, and a bill
# moves for it. Each stuck message needs an afternoon, which two bills block. Those have their turns
# before the visits, so they're tried again after every save.
crowded() {
  echo "crowded $*"
  plan 20 '
    for (n = 1; n <= '"$2"'; n++) list = joined(list, text("bill" n, 3, at(1, 0), "9999-12-31T23:00:00Z"))
    for (n = 1; n <= '"$3"'; n++) list = joined(list, text("stuck" n, 2, at(n, 12), at(n, 18)))
    for (n = 1; n <= '"$4"'; n++) list = joined(list, text("visit" n, 1, at(n, 0), at(n, 18)))
    start_request(at(1, 0), daily)
    add_region("r", hours("09:00", "20:00"))
    for (c = 0; c < '"$1"'; c++) add_customer(place("r", "UTC"), list)' '
    function at(day, hour) {
      return sprintf("2027-%02d-%02dT%02d:00:00Z", (day > 31 ? 2 : 1), (day > 31 ? day - 31 : day), hour)
    }
    function text(id, priority, from, until,  life) {
      life = field("not_before", quoted(from)) field("can_wait_until", quoted(until))
      return message(id, "text", until, field("priority", priority) life)
    }'
}

crowded 100000 2 1 2
expect_count 400000 '"status":"scheduled"'
expect_count 100000 '"bill1".*"at":"2027-01-03T09:00:00Z","moved_from":"2027-01-01T09:00:00Z"'
expect_count 100000 '"bill2".*"at":"2027-01-04T09:00:00Z","moved_from":"2027-01-02T09:00:00Z"'
expect_count 100000 '"stuck1","status":"refused"'

crowded 1 50 0 50
expect_count 100 '"status":"scheduled"'
expect_count 50 '"moved_from"'

crowded 1 50 25 25
expect_count 75 '"status":"scheduled"'
expect_count 25 '"moved_from"'
expect_count 25 '"stuck[0-9]*","status":"refused"'

# Each of a customer's ten saves tries the other texts, so this takes some 8 s without the calls.
echo 'banned calls'
plan 50 '
  waits = field("can_wait_until", quoted(midnight("2030-01-01")))
  list = messages(20, "bill", "text", midnight("2028-06-01"), waits field("priority", 3)) "," \
    messages(10, "call", "phone", midnight("2028-06-01"), waits field("priority", 2)) "," \
    messages(10, "visit", "text", midnight("2027-01-21"), waits field("priority", 1))
  start_request(monday, daily "," cap("no calls", 0, "24h", only("channels", "phone")), "15m")
  add_region("r", hours("09:00", "20:00"))
  for (c = 0; c < 12500; c++) add_customer(place("r", "UTC"), list)'
expect_count 375000 '"status":"scheduled"'
expect_count 125000 '"moved_from"'
expect_count 125000 '"rule":"cap","name":"no calls"'
