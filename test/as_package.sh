#!/bin/sh
# Adds the library to a new project, as its users do, and runs its example there.
set -eu

library=$(cd "$(dirname "$0")/.." && pwd)
caller=$(mktemp -d)
trap 'rm -rf "$caller"' EXIT
cd "$caller"

stet new . tool empty > /dev/null
stet add "$library" me/send_times

# Runs the example with its import changed, and with any other edits that are given for sed.
run_example() {
  sed -e 's|^import send_times|import me/send_times|' "$@" "$library/demo/library.stet" > src/main.stet
  stet run src/main.stet > out
}

run_example
echo 'send bill at 2027-01-15T17:00:00.000Z' | diff - out

sale='Message { id: "sale", channel: :text, priority: -1, expires: now + 20h }'
run_example -e "s|messages: \[|&$sale, |"
diff - out <<'END'
send bill at 2027-01-15T17:00:00.000Z
drop sale: cap "one a day"
END

# Every other kind of outcome prints there too, and a refusal names all that its rule holds.
card='Message { id: "card", channel: :text, expires: now + 48h, digest: "money" }'
stale='Message { id: "stale", channel: :text, expires: now }'
early='Message { id: "early", channel: :text, expires: now + 2h }'
run_example -e "s|now + 48h }|now + 48h, digest: \"money\" }, $card, $stale, $early|"
diff - out <<'END'
drop stale: expired
drop early: quiet hours in region "US", zone "America/Los_Angeles"
send bill at 2027-01-15T17:00:00.000Z
send card with bill
END

run_example -e 's|America/Los_Angeles|Asia/Dhaka|'
echo 'drop bill: no shared hours' | diff - out

rest='send_times.Holiday { name: "rest", date: time.date(now) }'
run_example -e 's|now + 48h|now + 20h|' -e "s|hours: \[daytime\]|&, holidays: [$rest]|"
echo 'drop bill: holiday "rest" in region "US", on 2027-01-15' | diff - out

# A caller can let a message wait, and read the time that it was moved from.
run_example -e 's|now + 48h }|now + 48h, can_wait_until: now + 48h }|' -e "s|messages: \[|&$sale, |" \
  -e 's|at {at}|&, first {decision.moved_from else at}|'
diff - out <<'END'
send bill at 2027-01-16T17:00:00.000Z, first 2027-01-15T17:00:00.000Z
send sale at 2027-01-15T17:00:00.000Z, first 2027-01-15T17:00:00.000Z
END

# A caller can give the sender's period, and print a refusal for lack of a run.
every_90m='s|customers: \[ann\],|& send_every: Period { length: 90m },|'
run_example -e "$every_90m"
echo 'send bill at 2027-01-15T18:00:00.000Z' | diff - out

run_example -e "$every_90m" -e 's|now + 48h|now + 5h|'
echo 'drop bill: no run of the sender at an allowed time' | diff - out

# A caller can catch a mistake in its request, and print it.
cat > src/main.stet <<'END'
import me/send_times { Customer, PlaceName, Request }

fn main() {
  ann = Customer { id: "ann", places: [PlaceName { region: "US", zone: "UTC" }] }
  request = Request { now: Moment.epoch(), regions: [], customers: [ann] }
  _ = send_times.schedule(request) catch e { Console.print("{e}") }
}
END

stet run src/main.stet > out
echo 'unknown region "US"' | diff - out
