#!/bin/sh
# Adds the library to a new project, as its users do, and calls it from there.
set -eu

library=$(cd "$(dirname "$0")/.." && pwd)
caller=$(mktemp -d)
trap 'rm -rf "$caller"' EXIT
cd "$caller"

stet new . tool empty > /dev/null
stet add "$library" acme/send_times
cat > src/main.stet <<'END'
import acme/send_times { Customer, PlaceName, Request }

fn main() {
  ann = Customer { id: "ann", places: [PlaceName { region: "US", zone: "UTC" }] }
  request = Request { now: Moment.epoch(), regions: [], customers: [ann] }
  _ = send_times.schedule(request) catch e { Console.print("{e}") }
}
END

stet run src/main.stet > out
echo 'unknown region "US"' | diff - out
