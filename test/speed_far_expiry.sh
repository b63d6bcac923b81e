#!/bin/sh
# Requests whose messages never expire, and whose places share hours or runs seldom or never. A
# search that tried every day would take minutes.
. "$(dirname "$0")/support/speed.sh"

# two_zones_each EXPIRES
two_zones_each() {
  plan 20 '
    count = read_zones(zones)
    start_request(monday, daily, "15m")
    add_region("r", hours("09:00", "17:00"))
    texts = messages(5, "m", "text", midnight("'"$1"'"))
    for (c = 0; c < 100000; c++) {
      pair = c * 7919 % (count * count)
      add_customer(place("r", zones[1 + pair % count]) "," place("r", zones[1 + int(pair / count)]), texts)
    }'
}

echo 'two zones for each customer'
two_zones_each 2030-01-01
mv out near
two_zones_each 9999-12-31
cmp near out

echo 'one run a day'
plan 20 '
  split("America/New_York America/Chicago America/Denver America/Los_Angeles America/Phoenix " \
    "America/Anchorage America/Adak Pacific/Honolulu", us)
  start_request(monday, daily, "24h")
  add_region("r", hours("09:00", "17:00"))
  texts = messages(5, "m", "text", midnight("9999-12-31"))
  for (c = 0; c < 100000; c++) {
    places = place("r", us[1])
    for (rest = c % 4096; rest > 0; rest = int(rest / 8)) places = places "," place("r", us[1 + rest % 8])
    add_customer(places, texts)
  }'
expect_count 500000 '"rule":"no_run"'

echo 'one customer who might be anywhere'
plan 20 '
  count = read_zones(zones)
  for (z = 1; z <= count; z++) places = joined(places, place("r", zones[z]))
  for (m = 1; m <= 3; m++) list = joined(list, message("m" m, channels[m], midnight("9999-12-31")))
  start_request(monday)
  add_region("r", hours("09:00", "20:00"))
  add_customer(places, list)'
expect_count 3 '"rule":"no_shared_hours"'

echo 'customers who might be in America or in Asia, no two in the same pair of zones'
plan 20 '
  split("New_York Chicago Denver Toronto Winnipeg Halifax Havana Mexico_City", west)
  split("Shanghai Singapore Manila Bangkok Jakarta Taipei Dhaka Kolkata", east)
  for (m = 1; m <= 3; m++) list = joined(list, message("m" m, channels[m], never))
  start_request(midnight("2027-01-06"))
  add_region("r", hours("09:00", "17:00"))
  for (c = 0; c < 64; c++) {
    add_customer(place("r", "America/" west[1 + c % 8]) "," place("r", "Asia/" east[1 + int(c / 8)]), list)
  }'
expect_count 192 '"rule":"no_shared_hours"'

echo 'places that share hours only in the weeks when just one is on summer time'
plan 20 '
  start_request(midnight("2027-01-06"), cap("weekly", 1, "7d"))
  add_region("r", hours("09:00", "14:00"))
  add_customer(place("r", "America/New_York") "," place("r", "Europe/London"), messages(2000, "m", "text", never))'
expect_count 2000 '"status":"scheduled"'
