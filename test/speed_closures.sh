#!/bin/sh
# Requests whose regions are closed for a long time.
. "$(dirname "$0")/support/speed.sh"

# closed_for_a_year EXPIRES
closed_for_a_year() {
  echo "closed for a year, with texts that expire on $1"
  plan 20 '
    split("31 28 31 30 31 30 31 31 30 31 30 31", lengths)
    year = 2027; month = 1; day = 11
    for (n = 0; n < 365; n++) {
      closure = joined(closure, holiday("pause", sprintf("%d-%02d-%02d", year, month, day)))
      if (++day > lengths[month]) { day = 1; if (++month > 12) { month = 1; year++ } }
    }
    start_request(monday, daily, "15m")
    add_region("r", hours("09:00", "20:00"), closure)
    texts = messages(5, "m", "text", midnight("'"$1"'"))
    for (c = 0; c < 100000; c++) add_customer(place("r", "UTC"), texts)'
}

closed_for_a_year 2028-06-01
expect_count 500000 '"at":"2028-01-1[1-5]T09:00:00Z"'

closed_for_a_year 2027-04-11
expect_count 500000 '"rule":"holiday","region":"r","name":"pause","date":"2027-01-11"'
