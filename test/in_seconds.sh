#!/bin/sh
# Runs full-sized batches through the built program, $PROGRAM. Each has one thing in it that
# shouldn't make it take much longer than an ordinary batch, which takes a second or two.
set -eu

zone_names=$(tr '\n' ' ' < "$(dirname "$0")/zones.txt")

# plan SECONDS AWK_CODE plans the request that the code prints, in that much processor time.
plan() {
  awk -v zone_names="$zone_names" '
  function comma(i) { return i ? "," : "" }
  function region(name, until, holidays) {
    return "{\"name\":\"" name "\",\"hours\":[{\"from\":\"09:00\",\"until\":\"" until "\"}]," \
      "\"holidays\":[" holidays "]}"
  }
  function closure(count,  lengths, year, month, day, n, list) {
    split("31 28 31 30 31 30 31 31 30 31 30 31", lengths)
    year = 2027; month = 1; day = 11
    for (n = 0; n < count; n++) {
      list = list comma(n) sprintf("{\"name\":\"pause\",\"date\":\"%d-%02d-%02d\"}", year, month, day)
      if (++day > lengths[month]) { day = 1; if (++month > 12) { month = 1; year++ } }
    }
    return list
  }
  function place(name, zone) { return "{\"region\":\"" name "\",\"zone\":\"" zone "\"}" }
  function messages(count, id, channel, expires, more,  n, list) {
    for (n = 0; n < count; n++) {
      list = list comma(n) "{\"id\":\"" id n "\",\"channel\":\"" channel "\"," \
        "\"expires\":\"" expires "T00:00:00Z\"" more "}"
    }
    return list
  }
  function customer(c, places, list) {
    print comma(c) "{\"id\":\"c" c "\",\"places\":[" places "],\"messages\":[" list "]}"
  }
  function rules(send_every, caps) {
    print "{\"now\":\"2027-01-11T09:07:00Z\",\"send_every\":" send_every ",\"caps\":[" caps "],"
  }
  BEGIN {
    zone_count = split(zone_names, zones)
    daily = "{\"name\":\"daily\",\"limit\":1,\"per\":\"24h\"}"
    '"$2"'
    print "]}"
  }' > in
  (ulimit -t "$1"; exec "$PROGRAM" in > out) || { echo "no plan in $1 s: exit code $?"; exit 1; }
}

expect_count() {
  found=$(grep -c -- "$2" out || true)
  [ "$found" = "$1" ] || { echo "expected $1 lines with '$2', but got $found"; exit 1; }
}

echo 'a region for each customer'
plan 20 '
  rules("\"15m\"", daily)
  print "\"regions\":["
  for (c = 0; c < 200000; c++) print comma(c) region(sprintf("customer-%06d", c), "20:00")
  print "],\"customers\":["
  texts = messages(5, "m", "text", "2028-06-01")
  for (c = 0; c < 200000; c++) customer(c, place(sprintf("customer-%06d", c), "UTC"), texts)'
expect_count 1000000 '"at":"2027-01-1[1-5]T09:15:00Z"'

# closed_for_a_year EXPIRES
closed_for_a_year() {
  plan 20 '
    rules("\"15m\"", daily)
    print "\"regions\":[" region("r", "20:00", closure(365)) "],\"customers\":["
    texts = messages(5, "m", "text", "'"$1"'")
    for (c = 0; c < 100000; c++) customer(c, place("r", "UTC"), texts)'
}

echo 'a long closure'
closed_for_a_year 2028-06-01
expect_count 500000 '"at":"2028-01-1[1-5]T09:00:00Z"'
closed_for_a_year 2027-04-11
expect_count 500000 '"rule":"holiday","region":"r","name":"pause","date":"2027-01-11"'

# two_zones_each EXPIRES
two_zones_each() {
  plan 20 '
    rules("\"15m\"", daily)
    print "\"regions\":[" region("r", "17:00") "],\"customers\":["
    texts = messages(5, "m", "text", "'"$1"'")
    for (c = 0; c < 100000; c++) {
      pair = c * 7919 % (zone_count * zone_count)
      places = place("r", zones[1 + pair % zone_count]) "," place("r", zones[1 + int(pair / zone_count)])
      customer(c, places, texts)
    }'
}

echo 'messages that never expire'
two_zones_each 2030-01-01
mv out near
two_zones_each 9999-12-31
cmp near out

echo 'messages that never expire, with one run a day'
plan 20 '
  rules("\"24h\"", daily)
  print "\"regions\":[" region("r", "17:00") "],\"customers\":["
  split("America/New_York America/Chicago America/Denver America/Los_Angeles America/Phoenix " \
    "America/Anchorage America/Adak Pacific/Honolulu", us)
  texts = messages(5, "m", "text", "9999-12-31")
  for (c = 0; c < 100000; c++) {
    places = place("r", us[1])
    for (rest = c % 4096; rest > 0; rest = int(rest / 8)) places = places "," place("r", us[1 + rest % 8])
    customer(c, places, texts)
  }'
expect_count 500000 '"rule":"no_run"'

echo 'one customer who might be anywhere'
plan 20 '
  rules("null", "")
  print "\"regions\":[" region("r", "20:00") "],\"customers\":["
  for (z = 0; z < zone_count; z++) places = places comma(z) place("r", zones[z + 1])
  list = messages(1, "t", "text", "9999-12-31") "," messages(1, "e", "email", "9999-12-31")
  customer(0, places, list "," messages(1, "p", "phone", "9999-12-31"))'
expect_count 3 '"rule":"no_shared_hours"'

# Each of a customer's ten saves tries the other texts, so this takes some 8 s without the calls.
echo 'banned calls among messages that can wait'
plan 50 '
  rules("\"15m\"", daily ",{\"name\":\"no calls\",\"limit\":0,\"per\":\"24h\",\"channels\":[\"phone\"]}")
  print "\"regions\":[" region("r", "20:00") "],\"customers\":["
  waits = ",\"can_wait_until\":\"2030-01-01T00:00:00Z\",\"priority\":"
  list = messages(20, "bill", "text", "2028-06-01", waits 3) "," \
    messages(10, "call", "phone", "2028-06-01", waits 2) "," \
    messages(10, "visit", "text", "2027-01-21", waits 1)
  for (c = 0; c < 12500; c++) customer(c, place("r", "UTC"), list)'
expect_count 375000 '"status":"scheduled"'
expect_count 125000 '"moved_from"'
expect_count 125000 '"rule":"cap","name":"no calls"'
