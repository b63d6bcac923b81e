#!/bin/sh
# Whatever its places, hours, runs and expiry times, a batch of 200 customers is planned in seconds.
# This draws such batches, from fixed seeds, for the built program, $PROGRAM.
set -eu

# batch SEED SEND_EVERY_AS_JSON
batch() {
  awk -v seed="$1" -v period="$2" '
  function below(n) { seed = seed * 16807 % 2147483647; return seed % n }
  function comma(i) { return i ? "," : "" }
  function moment(year) { return sprintf("\"%04d-%02d-%02dT00:00:00Z\"", year, 1 + below(12), 1 + below(28)) }
  BEGIN {
    zone_count = split("America/New_York America/Los_Angeles America/Santiago America/Havana America/Nuuk " \
      "Europe/London Europe/Berlin Africa/Casablanca Africa/Cairo Asia/Gaza Asia/Kathmandu Asia/Tokyo " \
      "Australia/Sydney Australia/Lord_Howe Pacific/Chatham Pacific/Apia Antarctica/Troll UTC", zones)
    split("mon tue wed thu fri sat sun", days)
    split("text email phone", channels)
    print "{\"now\":\"2027-01-06T00:00:00Z\",\"caps\":[{\"name\":\"c\",\"limit\":1,\"per\":\"30d\"}],\"regions\":["
    for (r = 0; r < 20; r++) {
      printf "%s{\"name\":\"r%d\",\"hours\":[", comma(r), r
      for (h = below(3); h >= 0; h--) {
        from = below(16)
        printf "{\"from\":\"%02d:00\",\"until\":\"%02d:00\"", from, from + 1 + below(9)
        if (below(2)) printf ",\"days\":[\"%s\"]", days[1 + below(7)]
        if (!below(4)) printf ",\"channels\":[\"%s\"]", channels[1 + below(3)]
        printf "}%s", comma(h)
      }
      print "]}"
    }
    print "],\"send_every\":" period ",\"customers\":["
    for (c = 0; c < 200; c++) {
      printf "%s{\"id\":\"c%d\",\"places\":[", comma(c), c
      for (p = below(4); p >= 0; p--) {
        printf "{\"region\":\"r%d\",\"zone\":\"%s\"}%s", below(20), zones[1 + below(zone_count)], comma(p)
      }
      printf "],\"messages\":["
      for (m = 0; m < 3; m++) {
        printf "%s{\"id\":\"m%d\",\"channel\":\"%s\"", comma(m), m, channels[1 + below(3)]
        if (!below(4)) printf ",\"not_before\":%s", moment(2027 + below(7000))
        printf ",\"expires\":%s}", moment(below(2) ? 9999 : 2027 + below(7000))
      }
      print "]}"
    }
    print "]}"
  }'
}

for draw in '1 null' '2 null' '3 "15m"' '4 "24h"'; do
  batch $draw > in
  timeout 60 "$PROGRAM" in > out || { echo "batch $draw: no plan within a minute: exit code $?"; exit 1; }
  [ "$(grep -c '"status"' out)" = 600 ] || { echo "batch $draw: some messages have no line"; exit 1; }
done
