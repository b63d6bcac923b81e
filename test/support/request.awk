# Writes a request as JSON, for `plan` in speed.sh.
#
# Call start_request, then add_region for each region, and then add_customer for each customer. The
# other functions return pieces of JSON for those. `more` is any further fields, made by `field`.
# awk has no local variables, so the parameters after a double space stand in for them.

function quoted(text) { return "\"" text "\"" }
function field(name, value) { return "," quoted(name) ":" value }
function joined(list, item) { return list (list == "" ? "" : ",") item }

function cap(name, limit, per, more) {
  return "{\"name\":" quoted(name) field("limit", limit) field("per", quoted(per)) more "}"
}

function hours(from, until, more) {
  return "{\"from\":" quoted(from) field("until", quoted(until)) more "}"
}

function only(name, item) { return field(name, "[" quoted(item) "]") }

function holiday(name, date) { return "{\"name\":" quoted(name) field("date", quoted(date)) "}" }

function place(region, zone) { return "{\"region\":" quoted(region) field("zone", quoted(zone)) "}" }

function midnight(date) { return date "T00:00:00Z" }

function message(id, channel, expires, more) {
  return "{\"id\":" quoted(id) field("channel", quoted(channel)) field("expires", quoted(expires)) more "}"
}

# Their ids are `id` and a number from 1.
function messages(count, id, channel, expires, more,  n, list) {
  for (n = 1; n <= count; n++) list = joined(list, message(id n, channel, expires, more))
  return list
}

# With no `send_every`, the sender can send at any moment.
function start_request(now, caps, send_every) {
  print "{\"now\":" quoted(now) field("caps", "[" caps "]")
  if (send_every) print field("send_every", quoted(send_every))
  print field("regions", "[")
}

function add_region(name, hour_list, holidays) {
  printf "%s", (regions_added++ ? "," : "")
  print "{\"name\":" quoted(name) field("hours", "[" hour_list "]") field("holidays", "[" holidays "]") "}"
}

function add_customer(places, list) {
  printf "%s", (customers_added++ ? "," : "]" field("customers", "["))
  print "{\"id\":" quoted("c" customers_added) field("places", "[" places "]") field("messages", "[" list "]") "}"
}

function end_request() { print "]}" }

# Fills `zones` from zones.txt, and returns how many there are.
function read_zones(zones,  line, names) {
  while ((getline line < (support "/zones.txt")) > 0) if (line !~ /^#/) names = names " " line
  return split(names, zones)
}

BEGIN {
  monday = "2027-01-11T09:07:00Z"
  never = "9999-12-31T23:59:59Z"
  daily = cap("daily", 1, "24h")
  split("text email phone", channels)
}
