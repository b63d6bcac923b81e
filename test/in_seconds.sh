#!/bin/sh
# Runs full-sized batches through the built program, $PROGRAM. Each has one thing in it that
# shouldn't make it take much longer than an ordinary batch, which takes a second or two.
set -eu

# plan SECONDS AWK_CODE plans the request that the code prints, in that much processor time.
plan() {
  awk '
  function comma(i) { return i ? "," : "" }
  function region(name, until, holidays) {
    return "{\"name\":\"" name "\",\"hours\":[{\"from\":\"09:00\",\"until\":\"" until "\"}]," \
      "\"holidays\":[" holidays "]}"
  }
  function closure(count,  lengths, year, month, day, n, list) {
    split("31 28 31 30 31 30 31 31 30 31 30 31", lengths)
    year = 2027; month = 1; day = 11
    for (n = 0; n < count; n++) {
      list = list comma(n) sprintf("{\"name\":\"pause\",\"date\":\"%d-%02d-%02d\"}", year, month, day)
      if (++day > lengths[month]) { day = 1; if (++month > 12) { month = 1; year++ } }
    }
    return list
  }
  function place(name, zone) { return "{\"region\":\"" name "\",\"zone\":\"" zone "\"}" }
  function messages(count, id, channel, expires, more,  n, list) {
    for (n = 0; n < count; n++) {
      list = list comma(n) "{\"id\":\"" id n "\",\"channel\":\"" channel "\"," \
        "\"expires\":\"" expires "T00:00:00Z\"" more "}"
    }
    return list
  }
  function customer(c, places, list) {
    print comma(c) "{\"id\":\"c" c "\",\"places\":[" places "],\"messages\":[" list "]}"
  }
  function rules(send_every, caps) {
    print "{\"now\":\"2027-01-11T09:07:00Z\",\"send_every\":" send_every ",\"caps\":[" caps "],"
  }
  BEGIN {
    daily = "{\"name\":\"daily\",\"limit\":1,\"per\":\"24h\"}"
    '"$2"'
    print "]}"
  }' > in
  (ulimit -t "$1"; exec "$PROGRAM" in > out) || { echo "no plan in $1 s: exit code $?"; exit 1; }
}

expect_count() {
  found=$(grep -c -- "$2" out || true)
  [ "$found" = "$1" ] || { echo "expected $1 lines with '$2', but got $found"; exit 1; }
}

echo 'a region for each customer'
plan 20 '
  rules("\"15m\"", daily)
  print "\"regions\":["
  for (c = 0; c < 200000; c++) print comma(c) region(sprintf("customer-%06d", c), "20:00")
  print "],\"customers\":["
  texts = messages(5, "m", "text", "2028-06-01")
  for (c = 0; c < 200000; c++) customer(c, place(sprintf("customer-%06d", c), "UTC"), texts)'
expect_count 1000000 '"at":"2027-01-1[1-5]T09:15:00Z"'

# closed_for_a_year EXPIRES
closed_for_a_year() {
  plan 20 '
    rules("\"15m\"", daily)
    print "\"regions\":[" region("r", "20:00", closure(365)) "],\"customers\":["
    texts = messages(5, "m", "text", "'"$1"'")
    for (c = 0; c < 100000; c++) customer(c, place("r", "UTC"), texts)'
}

echo 'a long closure'
closed_for_a_year 2028-06-01
expect_count 500000 '"at":"2028-01-1[1-5]T09:00:00Z"'
closed_for_a_year 2027-04-11
expect_count 500000 '"rule":"holiday","region":"r","name":"pause","date":"2027-01-11"'
