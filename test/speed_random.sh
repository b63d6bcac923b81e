#!/bin/sh
# Batches of 200 customers, with places, hours and expiry times that are drawn from fixed seeds.
. "$(dirname "$0")/support/speed.sh"

# batch SEED [SEND_EVERY]
batch() {
  echo "batch $*"
  plan 20 '
    seed = '"$1"'
    count = split("America/New_York America/Los_Angeles America/Santiago America/Havana America/Nuuk " \
      "Europe/London Europe/Berlin Africa/Casablanca Africa/Cairo Asia/Gaza Asia/Kathmandu Asia/Tokyo " \
      "Australia/Sydney Australia/Lord_Howe Pacific/Chatham Pacific/Apia Antarctica/Troll UTC", zones)
    split("mon tue wed thu fri sat sun", days)
    start_request(midnight("2027-01-06"), cap("c", 1, "30d"), "'"${2-}"'")
    for (r = 0; r < 20; r++) {
      list = ""
      for (h = below(3); h >= 0; h--) list = joined(list, any_hours())
      add_region("r" r, list)
    }
    for (c = 0; c < 200; c++) {
      places = list = ""
      for (p = below(4); p >= 0; p--) places = joined(places, place("r" below(20), zones[1 + below(count)]))
      for (m = 1; m <= 3; m++) list = joined(list, any_message("m" m))
      add_customer(places, list)
    }' '
    function below(n) { seed = seed * 16807 % 2147483647; return seed % n }
    function day_in(year) { return midnight(sprintf("%04d-%02d-%02d", year, 1 + below(12), 1 + below(28))) }
    function any_hours(  from, until, more) {
      from = below(16)
      until = from + 1 + below(9)
      if (below(2)) more = only("days", days[1 + below(7)])
      if (!below(4)) more = more only("channels", channels[1 + below(3)])
      return hours(sprintf("%02d:00", from), sprintf("%02d:00", until), more)
    }
    function any_message(id,  channel, more) {
      channel = channels[1 + below(3)]
      if (!below(4)) more = field("not_before", quoted(day_in(2027 + below(7000))))
      return message(id, channel, day_in(below(2) ? 9999 : 2027 + below(7000)), more)
    }'
  expect_count 600 '"status"'
}

batch 1
batch 2
batch 3 15m
batch 4 24h
