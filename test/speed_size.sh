#!/bin/sh
# Requests with many customers, messages or regions.
. "$(dirname "$0")/support/speed.sh"

# batch CUSTOMERS MESSAGES_EACH SECOND_ZONE CHANNEL [SEND_EVERY]
# The customers might be in New York or the second zone, and only texts have any hours.
batch() {
  echo "batch $*"
  plan 20 '
    start_request(midnight("2027-01-06"), cap("daily", 2, "24h"), "'"${5-}"'")
    add_region("r", hours("09:00", "17:00", only("channels", "text")))
    places = place("r", "America/New_York") "," place("r", "'"$3"'")
    list = messages('"$2"', "m", "'"$4"'", never)
    for (c = 0; c < '"$1"'; c++) add_customer(places, list)'
}

batch 100000 5 America/Chicago text
expect_count 500000 '"status":"scheduled"'
expect_count 200000 '"at":"2027-01-07T15:00:00Z"'
expect_count 100000 '"at":"2027-01-08T15:00:00Z"'

batch 1 5000 America/Chicago text
expect_count 5000 '"status":"scheduled"'

batch 10000 1 Asia/Tokyo text
expect_count 10000 '"rule":"no_shared_hours"'

batch 10000 1 America/Chicago phone
expect_count 10000 '"rule":"quiet_hours"'

batch 100000 5 America/Chicago text 15m
expect_count 500000 '"status":"scheduled"'
expect_count 100000 '"at":"2027-01-08T15:00:00Z"'

batch 1 5000 America/Chicago text 4h
expect_count 5000 '"status":"scheduled"'
expect_count 5000 'T16:00:00Z"'

# Midnight in UTC is never in these hours, so a search that tried every run would take days.
batch 100000 5 America/Chicago text 24h
expect_count 500000 '"rule":"no_run"'

echo 'a region for each customer'
plan 20 '
  start_request(monday, daily, "15m")
  for (c = 0; c < 200000; c++) add_region(sprintf("customer-%06d", c), hours("09:00", "20:00"))
  texts = messages(5, "m", "text", midnight("2028-06-01"))
  for (c = 0; c < 200000; c++) add_customer(place(sprintf("customer-%06d", c), "UTC"), texts)'
expect_count 1000000 '"at":"2027-01-1[1-5]T09:15:00Z"'
