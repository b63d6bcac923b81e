#!/bin/sh
# Runs large requests in which every message can wait through the built program, $PROGRAM.
set -eu

# request CUSTOMERS BILLS STUCK VISITS
# A customer's bills take 09:00 on their first days. Each visit needs one of those days, and a bill
# moves for it. Each stuck message needs an afternoon, which two bills block. Those have their turns
# before the visits, so they're tried again after every save.
request() {
  awk -v customers="$1" -v bills="$2" -v stuck="$3" -v visits="$4" '
  function day(n) { return sprintf("2027-%02d-%02d", (n > 31 ? 2 : 1), (n > 31 ? n - 31 : n)) }
  function message(id, priority, from, until) {
    printf "%s{\"id\":\"%s\",\"channel\":\"text\",\"priority\":%d,", (id == "bill1" ? "" : ","), id, priority
    printf "\"not_before\":\"%s:00:00Z\",\"expires\":\"%s:00:00Z\",\"can_wait_until\":\"%s:00:00Z\"}", from, until, until
  }
  BEGIN {
    print "{\"now\":\"2027-01-01T00:00:00Z\",\"caps\":[{\"name\":\"daily\",\"limit\":1,\"per\":\"24h\"}],"
    print "\"regions\":[{\"name\":\"r\",\"hours\":[{\"from\":\"09:00\",\"until\":\"20:00\"}]}],\"customers\":["
    for (c = 1; c <= customers; c++) {
      printf "%s{\"id\":\"c%d\",\"places\":[{\"region\":\"r\",\"zone\":\"UTC\"}],\"messages\":[", (c > 1 ? "," : ""), c
      for (n = 1; n <= bills; n++) message("bill" n, 3, day(1) "T00", "9999-12-31T23")
      for (n = 1; n <= stuck; n++) message("stuck" n, 2, day(n) "T12", day(n) "T18")
      for (n = 1; n <= visits; n++) message("visit" n, 1, day(n) "T00", day(n) "T18")
      print "]}"
    }
    print "]}"
  }' > in
  timeout 60 "$PROGRAM" in > out
}

expect_count() {
  found=$(grep -c -- "$2" out || true)
  [ "$found" = "$1" ] || { echo "expected $1 lines with '$2', but got $found"; exit 1; }
}

request 100000 2 1 2
expect_count 400000 '"status":"scheduled"'
expect_count 100000 '"bill1".*"at":"2027-01-03T09:00:00Z","moved_from":"2027-01-01T09:00:00Z"'
expect_count 100000 '"bill2".*"at":"2027-01-04T09:00:00Z","moved_from":"2027-01-02T09:00:00Z"'
expect_count 100000 '"stuck1","status":"refused"'

request 1 50 0 50
expect_count 100 '"status":"scheduled"'
expect_count 50 '"moved_from"'

request 1 50 25 25
expect_count 75 '"status":"scheduled"'
expect_count 25 '"moved_from"'
expect_count 25 '"stuck[0-9]*","status":"refused"'
