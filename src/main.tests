// These tests run the real main on a simulated machine.
import json { Json }
import server/scenarios { CommandResult, run_command, start_command }
import ./helpers { utc }
import ./plan { Decision, Message, Outcome }
import ./random_requests { crowded_request, random_request }
import ./refusal { Rule }

const demo_bytes: [u8] = embed "../demo/request.json"
const demo_plan: [u8] = embed "../demo/plan.jsonl"

fn demo() -> Text { demo_bytes.utf8_lossy() }

fn with_tool(scene: fn()) {
  scenarios.run(main, autostart: false, files: [("in", demo())], scene)
}

// Runs the demo with one thing changed, which has to make it invalid, and returns the message.
fn complaint(good: Str, bad: Str) -> Text {
  run = run_command("", input: demo().replace(good, bad))
  expect run.exit_code == 1 and run.stdout == ""
  run.stderr.trim_prefix("send-times: ").trim_end()
}

test "the demo, from a file and from standard input" with scenarios {
  with_tool(() => {
    expected = CommandResult { stdout: demo_plan.utf8_lossy() }
    expect run_command("in") == expected
    expect run_command("", input: demo()) == expected
  })
}

test "an invalid request is explained, and nothing is printed" with scenarios {
  with_tool(() => {
    expect complaint("America/New_York", "Mars") == `unknown time zone "Mars"`
    expect complaint(`"card"`, `"bill"`) == `message "bill" is listed twice for customer "ann"`
    expect complaint(`"holidays"`, `"holiday"`).contains("Did you mean holidays?")
    expect complaint("20:00", "08:00") == "\"regions[0].hours[0]\": `from` must be before `until`"
    expect complaint(`"7d"`, `"0d"`).contains("must be a length of time above zero")
    expect complaint(`"limit": 1`, `"limit": -1`).contains("must be at least 0")
    expect complaint("13:00:00Z", "13:00:00").contains("must be a date and time")
  })
}

test "a missing file, and help" with scenarios {
  with_tool(() => {
    expect run_command("x")
      == CommandResult { exit_code: 2, stderr: "send-times: \"x\": no such file or folder\n" }
    expect run_command("--help").stdout.contains("usage")
  })
}

test "a reader that goes away ends the tool with 141" with scenarios {
  with_tool(() => {
    process = start_command("in")
    process.close_output()
    expect process.wait_for_exit(1m) == 141
  })
}

test "a damaged request is refused or scheduled, without a panic" (position: u16, new_byte: u8?) {
  var input = copy demo_bytes
  index = Int(position) % input.size
  if new_byte is some(byte) { input[index] = byte } else { input.truncate(index) }
  _ = schedule.schedule(json.decode_strict<Request>(input)) catch _ { return }
}

test "each kind of refusal is printed with its details" with scenarios {
  request = `{"now":"2027-01-18T12:00:00Z",`
    + `"regions":[{"name":"r","hours":[{"from":"09:00","until":"17:00"}],`
    + `"holidays":[{"name":"rest","date":"2027-01-18"}]}],"customers":[`
    + `{"id":"a","places":[{"region":"r","zone":"America/New_York"}],"messages":[`
    + `{"id":"1","channel":"text","expires":"2027-01-18T12:00:00Z"},`
    + `{"id":"2","channel":"text","expires":"2027-01-18T09:00:00-05:00"},`
    + `{"id":"3","channel":"text","expires":"2027-01-19T00:00:00Z"}]},`
    + `{"id":"b","places":[{"region":"r","zone":"UTC"},{"region":"r","zone":"Asia/Tokyo"}],`
    + `"messages":[{"id":"4","channel":"text","expires":"2027-02-01T00:00:00Z"}]}]}`
  with_tool(() => {
    expect run_command("", input: request).stdout
        .lines()
        .map(line => line.cut_text(`"blocked_by":`).1 else "")
      == [
        `{"rule":"expired"}}`,
        `{"rule":"quiet_hours","region":"r","zone":"America/New_York"}}`,
        `{"rule":"holiday","region":"r","name":"rest","date":"2027-01-18"}}`,
        `{"rule":"no_shared_hours"}}`,
      ]
  })
}

// Runs a request for three texts that are ready at 12:00 and this fraction, under a cap of one per
// `per`. The first two share a digest. Returns the times that are printed.
fn printed_times(fraction: Str, per: Str) -> List<Text> {
  text = `"channel":"text","not_before":"2027-01-18T12:00:00.`
    + fraction
    + `Z","expires":"2027-02-01T00:00:00Z"`
  request = `{"now":"2027-01-18T00:00:00Z",`
    + `"regions":[{"name":"r","hours":[{"from":"09:00","until":"17:00"}]}],`
    + `"caps":[{"name":"c","limit":1,"per":"`
    + per
    + `"}],`
    + `"customers":[{"id":"a","places":[{"region":"r","zone":"UTC"}],"messages":[`
    + `{"id":"lead","digest":"d",`
    + text
    + `},{"id":"joins","digest":"d",`
    + text
    + `},`
    + `{"id":"waits",`
    + text
    + `}]}]}`
  run_command("", input: request).stdout
    .lines()
    .map(line => (line.cut_text(`"at":"2027-01-18T`).1 else "").cut('"').0)
}

test "a printed time keeps its fraction of a second" with scenarios {
  with_tool(() => {
    expect printed_times("5", "1h") == ["12:00:00.5Z", "12:00:00.5Z", "13:00:00.5Z"]
    expect printed_times("000001", "1.25s")
      == ["12:00:00.000001Z", "12:00:00.000001Z", "12:00:01.250001Z"]
    expect printed_times("999999", "1us") == ["12:00:00.999999Z", "12:00:00.999999Z", "12:00:01Z"]
  })
}

test "digits finer than a microsecond are dropped as a request is read" with scenarios {
  with_tool(() => {
    expect printed_times("123456789", "1h")
      == ["12:00:00.123456Z", "12:00:00.123456Z", "13:00:00.123456Z"]
  })
}

// A line of output as a caller would read it, apart from the type that writes it.
data Printed {
  customer: Text,
  message: Text,
  status: Text,
  at: Moment? = none,
  into: Text? = none,
  blocked_by: Rule? = none,
  moved_from: Moment? = none,
}

Printed is Json

fn Printed.outcome(self) -> Outcome? {
  match @status {
    "scheduled" => :scheduled(try @at)
    "merged" => :merged(try @at, try @into)
    "refused" => :refused(try @blocked_by)
    else => none
  }
}

test "the command prints just what the library decides" (seed: Int) with scenarios {
  request = each(random_request(seed, :odd), crowded_request(seed, :odd))
  decided = schedule.schedule(request).flat_map(
    planned => planned.decisions.map(
      decision => (
        planned.customer,
        decision.message.id,
        some(decision.outcome),
        decision.moved_from,
      )
    )
  )

  with_tool(() => {
    run = run_command("", input: json.encode(request))
    expect run.exit_code == 0 and run.stderr == ""
    printed = run.stdout.lines().map(line => json.decode_strict<Printed>(line))
    expect printed.map(line => (line.customer, line.message, line.outcome(), line.moved_from))
      == decided
  })
}

test "a time after the year 9999 in UTC is printed as it is" with scenarios {
  request = `{"now":"2027-01-18T12:00:00Z",`
    + `"regions":[{"name":"r","hours":[{"from":"09:00","until":"20:00"}]}],"customers":[`
    + `{"id":"a","places":[{"region":"r","zone":"America/Los_Angeles"}],"messages":[`
    + `{"id":"1","channel":"text","not_before":"9999-12-31T18:00:00-08:00",`
    + `"expires":"9999-12-31T23:59:59-08:00"}]}]}`
  with_tool(() => {
    expect run_command("", input: request).stdout
      == `{"customer":"a","message":"1","status":"scheduled","at":"+010000-01-01T02:00:00.000Z"}`
        + "\n"
  })
}

test "every decision reads back from its line" (decision: Decision) {
  printed = json.decode_strict<Printed>(report.line("ann", decision))
  expect printed.message == decision.message.id and printed.outcome() == decision.outcome
  expect printed.moved_from == decision.moved_from
}

// Runs a request at 20:30 on a July evening in New York, with hours of 09:00 to 20:00.
fn run_in_july(customers: [Text], caps: Str = "") -> CommandResult {
  request = `{"now":"2027-07-15T00:30:00Z",`
    + `"regions":[{"name":"r","hours":[{"from":"09:00","until":"20:00"}]}],`
    + "\"caps\":[{caps}],\"customers\":[{customers.join(",")}]}"
  run_command("", input: request)
}

fn customer_json(id: Str, zones: [Text], messages: [Text]) -> Text {
  places = zones.map(zone => "\{\"region\":\"r\",\"zone\":\"{zone}\"}")
  "\{\"id\":\"{id}\",\"places\":[{places.join(",")}],\"messages\":[{messages.join(",")}]}"
}

fn text_json(id: Str, digest: Text? = none, expires: Str = "2027-07-20 00:00") -> Text {
  json.encode(Message { id, channel: :text, expires: utc(expires), digest })
}

fn scheduled_line(message: Str, at: Str) -> Text {
  "\{\"customer\":\"ann\",\"message\":\"{message}\",\"status\":\"scheduled\",\"at\":\"{at}\"}\n"
}

test "a misleading zone is unknown, just as PST is" with scenarios {
  zone = each("PST", "EST", "MST", "GMT", "Factory")
  refused = CommandResult { exit_code: 1, stderr: "send-times: unknown time zone \"{zone}\"\n" }
  with_tool(() => {
    expect run_in_july([customer_json("ann", [zone], [text_json("bill")])]) == refused

    ann = customer_json("ann", ["America/New_York"], [text_json("bill")])
    expect run_in_july([ann, customer_json("bob", ["America/Denver", zone], [])]) == refused
  })
}

test "zones that resemble the misleading ones keep their own clocks" with scenarios {
  (zone, at) = each(
    ("EST5EDT", "2027-07-15T13:00:00Z"),
    ("UTC", "2027-07-15T09:00:00Z"),
    ("Etc/GMT", "2027-07-15T09:00:00Z"),
    ("America/Phoenix", "2027-07-15T00:30:00Z"),
    ("HST", "2027-07-15T00:30:00Z"),
    ("Etc/GMT+5", "2027-07-15T00:30:00Z"),
  )
  with_tool(() => {
    expect run_in_july([customer_json("ann", [zone], [text_json("bill")])])
      == CommandResult { stdout: scheduled_line("bill", at) }
  })
}

// Returns what's printed for the texts "bill" and "results", for a customer in New York.
fn bill_and_results(digest: Text?, caps: Str = "", expires: Str = "2027-07-20 00:00") -> Text {
  messages = ["bill", "results"].map(id => text_json(id, digest, expires))
  run = run_in_july([customer_json("ann", ["America/New_York"], messages)], caps)
  expect run.exit_code == 0 and run.stderr == ""
  run.stdout
}

test "messages with an empty digest go apart, and each counts against the caps" with scenarios {
  daily = `{"name":"daily","limit":1,"per":"24h"}`
  bill = scheduled_line("bill", "2027-07-15T13:00:00Z")
  with_tool(() => {
    expect bill_and_results("") == bill + scheduled_line("results", "2027-07-15T13:00:00Z")
    expect bill_and_results("", daily) == bill + scheduled_line("results", "2027-07-16T13:00:00Z")
    expect bill_and_results("", daily, "2027-07-16 00:00").lines() == [
      bill.trim_end(),
      `{"customer":"ann","message":"results","status":"refused",`
        + `"blocked_by":{"rule":"cap","name":"daily"}}`,
    ]
  })
}

test "a digest name of spaces merges like any other" with scenarios {
  with_tool(() => {
    expect bill_and_results(" ").lines() == [
      scheduled_line("bill", "2027-07-15T13:00:00Z").trim_end(),
      `{"customer":"ann","message":"results","status":"merged",`
        + `"at":"2027-07-15T13:00:00Z","into":"bill"}`,
    ]
  })
}

test "a period's m is minutes, and a month is written in days" with scenarios {
  with_tool(() => {
    for (per, second) in [("1m", "2027-07-15T13:01:00Z"), ("30d", "2027-08-14T13:00:00Z")] {
      cap = "\{\"name\":\"c\",\"limit\":1,\"per\":\"{per}\"}"
      expect bill_and_results(none, cap, "2027-09-01 00:00")
        == scheduled_line("bill", "2027-07-15T13:00:00Z") + scheduled_line("results", second)
    }

    for month in ["1M", "1mo", "1 month"] {
      expect complaint("7d", month).contains("must be a length of time above zero")
    }
  })
}

const make_room_demo: [u8] = embed "../demo/make_room.json"

test "a moved message's line ends with the time that it had" with scenarios {
  request = make_room_demo.utf8_lossy()
  with_tool(() => {
    expect run_command("", input: request).stdout.lines() == [
      `{"customer":"ann","message":"bill","status":"scheduled",`
        + `"at":"2027-01-12T09:00:00Z","moved_from":"2027-01-11T09:00:00Z"}`,
      scheduled_line("visit", "2027-01-11T09:00:00Z").trim_end(),
    ]

    in_one_digest = request
      .replace(`"text",`, `"text", "digest": "news",`)
      .replace(`"visit",`, `"visit", "not_before": "2027-01-11T12:00:00Z",`)
    expect run_command("", input: in_one_digest).stdout.lines() == [
      `{"customer":"ann","message":"bill","status":"merged",`
        + `"at":"2027-01-11T12:00:00Z","into":"visit","moved_from":"2027-01-11T09:00:00Z"}`,
      scheduled_line("visit", "2027-01-11T12:00:00Z").trim_end(),
    ]
  })
}

// Runs the demo of making room, with this JSON as the bill's `can_wait_until`.
fn run_waiting_until(value: Str) -> CommandResult {
  run_command("", input: make_room_demo.utf8_lossy().replace(`"2027-01-20T00:00:00Z"`, value))
}

test "can_wait_until is any time with an offset, or null" with scenarios {
  with_tool(() => {
    for value in [`"soon"`, `""`, `"2027-01-20T00:00:00"`] {
      run = run_waiting_until(value)
      expect run.exit_code == 1 and run.stdout == ""
      expect run.stderr.contains("can_wait_until")
        and run.stderr.contains("must be a date and time")
    }

    for (value, moves) in [
      ("null", false),
      (`"0000-01-01T00:00:00Z"`, false),
      (`"2027-01-12T04:00:00-05:00"`, false),
      (`"2027-01-12T04:00:00.000001-05:00"`, true),
      (`"9999-12-31T23:59:59Z"`, true),
    ] {
      run = run_waiting_until(value)
      expect run.exit_code == 0 and run.stdout.contains("moved_from") == moves
    }
  })
}

const send_every_demo: [u8] = embed "../demo/send_every.json"

// Runs the demo of the sender's runs, with this JSON as its `send_every`.
fn run_every(value: Str) -> CommandResult {
  run_command("", input: send_every_demo.utf8_lossy().replace(`"15m"`, value))
}

test "send_every is written as a cap's period is, or null" with scenarios {
  with_tool(() => {
    for (value, at) in [
      (`"15m"`, "09:15"),
      (`"1h30m"`, "10:30"),
      (`"120s"`, "09:08"),
      ("null", "09:07"),
    ] {
      expect run_every(value)
        == CommandResult { stdout: scheduled_line("bill", "2027-01-11T{at}:00Z") }
    }
  })
}

test "a refusal for lack of a run is printed as no_run" with scenarios {
  with_tool(() => {
    line = `{"customer":"ann","message":"bill","status":"refused","blocked_by":{"rule":"no_run"}}`
    expect run_every(`"1d"`) == CommandResult { stdout: line + "\n" }
  })
}

test "both times on a moved message's line are runs" with scenarios {
  request = make_room_demo.utf8_lossy().replace(`09:00:00Z",`, `09:07:00Z", "send_every": "15m",`)
  with_tool(() => {
    expect run_command("", input: request).stdout.lines() == [
      `{"customer":"ann","message":"bill","status":"scheduled",`
        + `"at":"2027-01-12T09:15:00Z","moved_from":"2027-01-11T09:15:00Z"}`,
      `{"customer":"ann","message":"visit","status":"scheduled","at":"2027-01-11T09:15:00Z"}`,
    ]
  })
}

test "a wrong send_every is named, even with no customers" with scenarios {
  with_tool(() => {
    for value in [`"7m"`, `"90s"`, `"0m"`, `"2d"`, `"often"`, `"-15m"`, `""`, "15"] {
      empty =
        `{"now":"2027-01-11T09:07:00Z","regions":[],"customers":[],"send_every":` + value + "}"
      for run in [run_every(value), run_command("", input: empty)] {
        expect run.exit_code == 1 and run.stdout == "" and run.stderr.contains("send_every")
      }
    }

    expect run_every(`"7m"`).stderr
      == "send-times: send_every is 7m0s, but must be a whole number of minutes that divides 24 hours\n"
  })
}

test "room is made for a text, though a banned call has its turn first" with scenarios {
  waits = `"can_wait_until":"2030-01-01T00:00:00Z","expires":`
  request = `{"now":"2027-01-11T09:07:00Z","send_every":"15m",`
    + `"regions":[{"name":"r","hours":[{"from":"09:00","until":"20:00"}]}],`
    + `"caps":[{"name":"daily","limit":1,"per":"24h"},`
    + `{"name":"no calls","limit":0,"per":"24h","channels":["phone"]}],`
    + `"customers":[{"id":"ann","places":[{"region":"r","zone":"UTC"}],"messages":[`
    + `{"id":"bill","channel":"text","priority":3,WAITS"2028-06-01T00:00:00Z"},`
    + `{"id":"card","channel":"text","priority":3,WAITS"2028-06-01T00:00:00Z"},`
    + `{"id":"call","channel":"phone","priority":2,WAITS"2028-06-01T00:00:00Z"},`
    + `{"id":"visit","channel":"text","priority":1,WAITS"2027-01-12T00:00:00Z"}]}]}`
  with_tool(() => {
    expect run_command("", input: request.replace("WAITS", waits)).stdout.lines() == [
      `{"customer":"ann","message":"bill","status":"scheduled",`
        + `"at":"2027-01-13T09:15:00Z","moved_from":"2027-01-11T09:15:00Z"}`,
      `{"customer":"ann","message":"card","status":"scheduled","at":"2027-01-12T09:15:00Z"}`,
      `{"customer":"ann","message":"call","status":"refused",`
        + `"blocked_by":{"rule":"cap","name":"no calls"}}`,
      `{"customer":"ann","message":"visit","status":"scheduled","at":"2027-01-11T09:15:00Z"}`,
    ]
  })
}
