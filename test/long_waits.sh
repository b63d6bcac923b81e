#!/bin/sh
# Runs requests whose places share hours seldom or never through the built program, $PROGRAM. The
# messages don't expire, so a search that tried every day would take minutes.
set -eu

never=9999-12-31T23:59:59Z

# expect_lines COUNT TEXT runs the request in the file `in`.
expect_lines() {
  timeout 60 "$PROGRAM" in > out || { echo "no plan within a minute: exit code $?"; exit 1; }
  found=$(grep -cF -- "$2" out || true)
  [ "$found" = "$1" ] || { echo "expected $1 lines with '$2', but got $found"; exit 1; }
}

# Each customer might be in America or in Asia, and no two have the same pair of zones.
awk -v never=$never 'BEGIN {
  split("New_York Chicago Denver Toronto Winnipeg Halifax Havana Mexico_City", west)
  split("Shanghai Singapore Manila Bangkok Jakarta Taipei Dhaka Kolkata", east)
  split("text email phone", channels)
  print "{\"now\":\"2027-01-06T00:00:00Z\","
  print "\"regions\":[{\"name\":\"r\",\"hours\":[{\"from\":\"09:00\",\"until\":\"17:00\"}]}],\"customers\":["
  for (c = 0; c < 64; c++) {
    printf "%s{\"id\":\"c%d\",\"places\":[{\"region\":\"r\",\"zone\":\"America/%s\"},", (c ? "," : ""), c, west[c % 8 + 1]
    printf "{\"region\":\"r\",\"zone\":\"Asia/%s\"}],\"messages\":[", east[int(c / 8) + 1]
    for (m = 1; m <= 3; m++) {
      printf "%s{\"id\":\"m%d\",\"channel\":\"%s\",\"expires\":\"%s\"}", (m > 1 ? "," : ""), m, channels[m], never
    }
    print "]}"
  }
  print "]}"
}' > in
expect_lines 192 '"rule":"no_shared_hours"'

# New York and London share these hours only in the weeks when just one is on summer time.
awk -v never=$never 'BEGIN {
  print "{\"now\":\"2027-01-06T00:00:00Z\",\"caps\":[{\"name\":\"weekly\",\"limit\":1,\"per\":\"7d\"}],"
  print "\"regions\":[{\"name\":\"r\",\"hours\":[{\"from\":\"09:00\",\"until\":\"14:00\"}]}],"
  print "\"customers\":[{\"id\":\"c\",\"places\":[{\"region\":\"r\",\"zone\":\"America/New_York\"},"
  print "{\"region\":\"r\",\"zone\":\"Europe/London\"}],\"messages\":["
  for (m = 0; m < 2000; m++) {
    printf "%s{\"id\":\"m%d\",\"channel\":\"text\",\"expires\":\"%s\"}\n", (m ? "," : ""), m, never
  }
  print "]}]}"
}' > in
expect_lines 2000 '"status":"scheduled"'
