#!/bin/sh
# Runs large and awkward requests through the built program, $PROGRAM. Each takes a second or two.
set -eu

# request CUSTOMERS MESSAGES_EACH SECOND_ZONE CHANNEL [SEND_EVERY]
# The customers might be in New York or the second zone, and the messages never expire.
request() {
  awk -v customers="$1" -v messages="$2" -v zone="$3" -v channel="$4" -v period="${5-}" 'BEGIN {
    print "{\"now\":\"2027-01-06T00:00:00Z\",\"caps\":[{\"name\":\"daily\",\"limit\":2,\"per\":\"24h\"}],"
    print "\"regions\":[{\"name\":\"r\",\"hours\":[{\"channels\":[\"text\"],\"from\":\"09:00\",\"until\":\"17:00\"}]}],"
    if (period) printf "\"send_every\":\"%s\",", period
    print "\"customers\":["
    for (c = 1; c <= customers; c++) {
      printf "%s{\"id\":\"c%d\",\"places\":[{\"region\":\"r\",\"zone\":\"America/New_York\"},", (c > 1 ? "," : ""), c
      printf "{\"region\":\"r\",\"zone\":\"%s\"}],\"messages\":[", zone
      for (m = 1; m <= messages; m++) {
        printf "%s{\"id\":\"m%d\",\"channel\":\"%s\",\"expires\":\"9999-12-31T23:59:59Z\"}", (m > 1 ? "," : ""), m, channel
      }
      print "]}"
    }
    print "]}"
  }' > in
  timeout 60 "$PROGRAM" in > out
}

expect_count() {
  found=$(grep -cF -- "$2" out || true)
  [ "$found" = "$1" ] || { echo "expected $1 lines with '$2', but got $found"; exit 1; }
}

request 100000 5 America/Chicago text
expect_count 500000 '"status":"scheduled"'
expect_count 200000 '"at":"2027-01-07T15:00:00Z"'
expect_count 100000 '"at":"2027-01-08T15:00:00Z"'

request 1 5000 America/Chicago text
expect_count 5000 '"status":"scheduled"'

request 10000 1 Asia/Tokyo text
expect_count 10000 '"rule":"no_shared_hours"'

request 10000 1 America/Chicago phone
expect_count 10000 '"rule":"quiet_hours"'

request 100000 5 America/Chicago text 15m
expect_count 500000 '"status":"scheduled"'
expect_count 100000 '"at":"2027-01-08T15:00:00Z"'

request 1 5000 America/Chicago text 4h
expect_count 5000 '"status":"scheduled"'
expect_count 5000 'T16:00:00Z"'

# Midnight in UTC is never in these hours, so a search that tried every run would take days.
request 100000 5 America/Chicago text 24h
expect_count 500000 '"rule":"no_run"'
