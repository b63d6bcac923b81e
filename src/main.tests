// These tests run the real main on a simulated machine. They cover running the command, then
// reading a request, and then printing its plan.
import json { Json }
import server/scenarios { CommandResult, run_command, start_command }
import ./caps { Cap }
import ./helpers { cap_of, customer_of, holiday, jan, office, one_a_day, request_of, utc }
import ./plan { Decision, Message, Outcome }
import ./random_requests { crowded_request, random_request }
import ./refusal { Rule }
import ./region { Region }
import ./request { Customer }

const demo_bytes: [u8] = embed "../demo/request.json"
const demo_plan: [u8] = embed "../demo/plan.jsonl"
const make_room_bytes: [u8] = embed "../demo/make_room.json"
const shortest_bytes: [u8] = embed "../demo/shortest.json"
const send_every_bytes: [u8] = embed "../demo/send_every.json"

fn demo() -> Request { json.decode_strict<Request>(demo_bytes) }
fn make_room_demo() -> Request { json.decode_strict<Request>(make_room_bytes) }
fn send_every_demo() -> Request { json.decode_strict<Request>(send_every_bytes) }

fn with_tool(scene: fn()) {
  scenarios.run(main, autostart: false, files: [("in", demo_bytes.utf8_lossy())], scene)
}

// Gives the command the request as JSON. For what a Request can't hold or would spell another way,
// each change puts some JSON at a path such as "caps.0.per".
fn answer(request: Request, changes: [(Str, Str)] = []) -> CommandResult {
  var tree = json.decode<json.Tree>(json.encode(request))
  for (path, value) in changes {
    expect tree.put_at(path.split('.').list(), json.decode<json.Tree>(value))
  }

  run_command("", input: tree.json())
}

// Returns the lines for a request that has to be valid.
fn lines_for(request: Request, changes: [(Str, Str)] = []) -> List<Text> {
  answered = answer(request, changes)
  expect answered.exit_code == 0 and answered.stderr == "" and answered.stdout.ends_with("\n")
  answered.stdout.lines().map(line => "{line}")
}

// Returns the message for a request that has to be invalid.
fn complaint(request: Request, changes: [(Str, Str)] = []) -> Text {
  answered = answer(request, changes)
  expect answered.exit_code == 1 and answered.stdout == ""
  message = answered.stderr.strip_prefix("send-times: ") else panic("the tool names itself")
  message.strip_suffix("\n") else panic("the message ends its line")
}

fn scheduled_line(message: Str, at: Str) -> Text {
  "\{\"customer\":\"ann\",\"message\":\"{message}\",\"status\":\"scheduled\",\"at\":\"{at}\"}"
}

const bill = Message { id: "bill", channel: :text, expires: utc("2027-07-20 00:00") }

// It's 20:30 on a July evening in New York, and the hours are 09:00 to 20:00.
fn in_july(customers: List<Customer>, caps: List<Cap> = []) -> Request {
  request_of(customers, caps: caps, now: utc("2027-07-15 00:30"))
}

// Two texts that are alike but for their ids, for a customer in New York.
fn bill_and_results(text: Message, caps: List<Cap> = []) -> Request {
  in_july(
    [customer_of("ann", [text, Message { ..text, id: "results" }], ["America/New_York"])],
    caps,
  )
}

// Running the command

test "the demo, from a file and from standard input" with scenarios {
  with_tool(() => {
    expected = CommandResult { stdout: demo_plan.utf8_lossy() }
    expect run_command("in") == expected
    expect run_command("", input: demo_bytes.utf8_lossy()) == expected
  })
}

test "a missing file, and help" with scenarios {
  with_tool(() => {
    expect run_command("x")
      == CommandResult { exit_code: 2, stderr: "send-times: \"x\": no such file or folder\n" }
    expect run_command("--help").stdout.contains("usage")
  })
}

test "a reader that goes away ends the tool with 141" with scenarios {
  with_tool(() => {
    process = start_command("in")
    process.close_output()
    expect process.wait_for_exit(1m) == 141
  })
}

// Reading a request

test "an invalid request is explained, and nothing is printed" with scenarios {
  with_tool(() => {
    expect complaint(demo(), [("customers.0.places.0.zone", `"Mars"`)])
      == `unknown time zone "Mars"`
    expect complaint(demo(), [("customers.0.messages.1.id", `"bill"`)])
      == `message "bill" is listed twice for customer "ann"`
    expect complaint(demo(), [("regions.0", `{"name":"US","hours":[],"holiday":[]}`)])
      .contains("Did you mean holidays?")
    expect complaint(demo(), [("regions.0.hours.0.until", `"08:00"`)])
      == "\"regions[0].hours[0]\": `from` must be before `until`"
    expect complaint(demo(), [("caps.1.per", `"0d"`)])
      .contains("must be a length of time above zero")
    expect complaint(demo(), [("caps.0.limit", "-1")]).contains("must be at least 0")
    expect complaint(demo(), [("now", `"2027-01-15T13:00:00"`)]).contains("must be a date and time")
  })
}

test "a damaged request is refused or scheduled, without a panic" (position: u16, new_byte: u8?) {
  var input = copy demo_bytes
  index = Int(position) % input.size
  if new_byte is some(byte) { input[index] = byte } else { input.truncate(index) }
  _ = schedule.schedule(json.decode_strict<Request>(input)) catch _ { return }
}

test "every optional field may be left out" with scenarios {
  with_tool(() => {
    expect run_command("", input: shortest_bytes.utf8_lossy())
      == CommandResult { stdout: scheduled_line("bill", "2027-01-11T09:07:00Z") + "\n" }
  })
}

test "a misleading zone is unknown, just as PST is" with scenarios {
  zone = each("PST", "EST", "MST", "GMT", "Factory")
  unknown = "unknown time zone \"{zone}\""
  with_tool(() => {
    expect complaint(in_july([customer_of("ann", [bill], [zone])])) == unknown

    ann = customer_of("ann", [bill], ["America/New_York"])
    expect complaint(in_july([ann, customer_of("bob", [], ["America/Denver", zone])])) == unknown
  })
}

test "zones that resemble the misleading ones keep their own clocks" with scenarios {
  (zone, at) = each(
    ("EST5EDT", "2027-07-15T13:00:00Z"),
    ("UTC", "2027-07-15T09:00:00Z"),
    ("Etc/GMT", "2027-07-15T09:00:00Z"),
    ("America/Phoenix", "2027-07-15T00:30:00Z"),
    ("HST", "2027-07-15T00:30:00Z"),
    ("Etc/GMT+5", "2027-07-15T00:30:00Z"),
  )
  with_tool(() => {
    expect lines_for(in_july([customer_of("ann", [bill], [zone])])) == [scheduled_line("bill", at)]
  })
}

test "a period's m is minutes, and a month is written in days" with scenarios {
  request = bill_and_results(Message { ..bill, expires: utc("2027-09-01 00:00") }, [one_a_day])
  with_tool(() => {
    for (per, second) in [(`"1m"`, "2027-07-15T13:01:00Z"), (`"30d"`, "2027-08-14T13:00:00Z")] {
      expect lines_for(request, [("caps.0.per", per)])
        == [scheduled_line("bill", "2027-07-15T13:00:00Z"), scheduled_line("results", second)]
    }

    for month in [`"1M"`, `"1mo"`, `"1 month"`] {
      expect complaint(request, [("caps.0.per", month)])
        .contains("must be a length of time above zero")
    }
  })
}

test "send_every is written as a cap's period is, or null" with scenarios {
  with_tool(() => {
    for (value, at) in [
      (`"15m"`, "09:15"),
      (`"1h30m"`, "10:30"),
      (`"120s"`, "09:08"),
      ("null", "09:07"),
    ] {
      expect lines_for(send_every_demo(), [("send_every", value)])
        == [scheduled_line("bill", "2027-01-11T{at}:00Z")]
    }
  })
}

test "a wrong send_every is named, even with no customers" with scenarios {
  with_tool(() => {
    for value in [`"7m"`, `"90s"`, `"0m"`, `"2d"`, `"often"`, `"-15m"`, `""`, "15"] {
      for request in [send_every_demo(), request_of([], [], [])] {
        expect complaint(request, [("send_every", value)]).contains("send_every")
      }
    }

    expect complaint(send_every_demo(), [("send_every", `"7m"`)])
      == "send_every is 7m0s, but must be a whole number of minutes that divides 24 hours"
  })
}

test "can_wait_until is any time with an offset, or null" with scenarios {
  path = "customers.0.messages.0.can_wait_until"
  with_tool(() => {
    for value in [`"soon"`, `""`, `"2027-01-20T00:00:00"`] {
      message = complaint(make_room_demo(), [(path, value)])
      expect message.contains("can_wait_until") and message.contains("must be a date and time")
    }

    for (value, moves) in [
      ("null", false),
      (`"0000-01-01T00:00:00Z"`, false),
      (`"2027-01-12T04:00:00-05:00"`, false),
      (`"2027-01-12T04:00:00.000001-05:00"`, true),
      (`"9999-12-31T23:59:59Z"`, true),
    ] {
      expect lines_for(make_room_demo(), [(path, value)]).any(line => line.contains("moved_from"))
        == moves
    }
  })
}

test "messages with an empty digest go apart, and each counts against the caps" with scenarios {
  text = Message { ..bill, digest: "" }
  first = scheduled_line("bill", "2027-07-15T13:00:00Z")
  with_tool(() => {
    expect lines_for(bill_and_results(text))
      == [first, scheduled_line("results", "2027-07-15T13:00:00Z")]
    expect lines_for(bill_and_results(text, [one_a_day]))
      == [first, scheduled_line("results", "2027-07-16T13:00:00Z")]

    brief = Message { ..text, expires: utc("2027-07-16 00:00") }
    expect lines_for(bill_and_results(brief, [one_a_day])) == [
      first,
      `{"customer":"ann","message":"results","status":"refused",`
        + `"blocked_by":{"rule":"cap","name":"daily"}}`,
    ]
  })
}

test "a digest name of spaces merges like any other" with scenarios {
  with_tool(() => {
    expect lines_for(bill_and_results(Message { ..bill, digest: " " })) == [
      scheduled_line("bill", "2027-07-15T13:00:00Z"),
      `{"customer":"ann","message":"results","status":"merged",`
        + `"at":"2027-07-15T13:00:00Z","into":"bill"}`,
    ]
  })
}

// Returns the times that are printed for three texts that are ready at 12:00 and this fraction,
// under a cap of one per `per`. The first two share a digest.
fn printed_times(fraction: Str, per: Str) -> List<Text> {
  lead = Message { ..bill, id: "lead", digest: "d" }
  ann = customer_of("ann", [lead, Message { ..lead, id: "joins" }, Message { ..bill, id: "waits" }])
  ready = json.quote("2027-01-18T12:00:00.{fraction}Z")
  lines = lines_for(request_of([ann]), [
    ("caps.0.per", json.quote(per)),
    ("customers.0.messages.0.not_before", ready),
    ("customers.0.messages.1.not_before", ready),
    ("customers.0.messages.2.not_before", ready),
  ])
  lines.map(line => (line.cut_text(`"at":"2027-01-18T`).1 else "").cut('"').0)
}

test "digits finer than a microsecond are dropped as a request is read" with scenarios {
  with_tool(() => {
    expect printed_times("123456789", "1h")
      == ["12:00:00.123456Z", "12:00:00.123456Z", "13:00:00.123456Z"]
  })
}

// Printing a plan

test "a printed time keeps its fraction of a second" with scenarios {
  with_tool(() => {
    expect printed_times("5", "1h") == ["12:00:00.5Z", "12:00:00.5Z", "13:00:00.5Z"]
    expect printed_times("000001", "1.25s")
      == ["12:00:00.000001Z", "12:00:00.000001Z", "12:00:01.250001Z"]
    expect printed_times("999999", "1us") == ["12:00:00.999999Z", "12:00:00.999999Z", "12:00:01Z"]
  })
}

test "a time after the year 9999 in UTC is printed as it is" with scenarios {
  request = request_of([customer_of("ann", [bill], ["America/Los_Angeles"])], caps: [])
  with_tool(() => {
    lines = lines_for(request, [
      ("customers.0.messages.0.not_before", `"9999-12-31T18:00:00-08:00"`),
      ("customers.0.messages.0.expires", `"9999-12-31T23:59:59-08:00"`),
    ])
    expect lines == [scheduled_line("bill", "+010000-01-01T02:00:00.000Z")]
  })
}

test "each kind of refusal is printed with its details" with scenarios {
  texts =
    ["18 12:00", "18 14:00", "19 00:00"].map(at => Message { ..bill, id: at, expires: jan(at) })
  request = request_of(
    [
      customer_of("ann", texts, ["America/New_York"]),
      customer_of("bob", [bill], ["UTC", "Asia/Tokyo"]),
    ],
    [Region { ..office, holidays: [holiday("rest", "2027-01-18")] }],
    caps: [],
    now: jan("18 12:00"),
  )
  with_tool(() => {
    // The second text expires just as New York's hours begin.
    lines = lines_for(request, [("customers.0.messages.1.expires", `"2027-01-18T09:00:00-05:00"`)])
    expect lines.map(line => line.cut_text(`"blocked_by":`).1 else "") == [
      `{"rule":"expired"}}`,
      `{"rule":"quiet_hours","region":"r","zone":"America/New_York"}}`,
      `{"rule":"holiday","region":"r","name":"rest","date":"2027-01-18"}}`,
      `{"rule":"no_shared_hours"}}`,
    ]
  })
}

test "a refusal for lack of a run is printed as no_run" with scenarios {
  with_tool(() => {
    line = `{"customer":"ann","message":"bill","status":"refused","blocked_by":{"rule":"no_run"}}`
    expect lines_for(send_every_demo(), [("send_every", `"1d"`)]) == [line]
  })
}

test "a moved message's line ends with the time that it had" with scenarios {
  with_tool(() => {
    expect lines_for(make_room_demo()) == [
      `{"customer":"ann","message":"bill","status":"scheduled",`
        + `"at":"2027-01-12T09:00:00Z","moved_from":"2027-01-11T09:00:00Z"}`,
      scheduled_line("visit", "2027-01-11T09:00:00Z"),
    ]

    var in_one_digest = make_room_demo()
    for edit message in in_one_digest.customers[0].messages { message.digest = "news" }
    in_one_digest.customers[0].messages[1].not_before = jan("11 12:00")
    expect lines_for(in_one_digest) == [
      `{"customer":"ann","message":"bill","status":"merged",`
        + `"at":"2027-01-11T12:00:00Z","into":"visit","moved_from":"2027-01-11T09:00:00Z"}`,
      scheduled_line("visit", "2027-01-11T12:00:00Z"),
    ]
  })
}

test "both times on a moved message's line are runs" with scenarios {
  with_tool(() => {
    expect lines_for(
      request_of(make_room_demo().customers, make_room_demo().regions, send_every: 15m)
    )
      == [
        `{"customer":"ann","message":"bill","status":"scheduled",`
          + `"at":"2027-01-12T09:15:00Z","moved_from":"2027-01-11T09:15:00Z"}`,
        scheduled_line("visit", "2027-01-11T09:15:00Z"),
      ]
  })
}

test "room is made for a text, though a banned call has its turn first" with scenarios {
  waits = Message {
    ..bill,
    priority: 3,
    expires: utc("2028-06-01 00:00"),
    can_wait_until: utc("2030-01-01 00:00"),
  }

  ann = customer_of("ann", [
    waits,
    Message { ..waits, id: "card" },
    Message { ..waits, id: "call", channel: :phone, priority: 2 },
    Message { ..waits, id: "visit", priority: 1, expires: jan("12 00:00") },
  ])
  no_calls = Cap { ..cap_of("no calls", 0, 24h), channels: [:phone] }
  with_tool(() => {
    expect lines_for(request_of([ann], caps: [one_a_day, no_calls], send_every: 15m)) == [
      `{"customer":"ann","message":"bill","status":"scheduled",`
        + `"at":"2027-01-13T09:15:00Z","moved_from":"2027-01-11T09:15:00Z"}`,
      scheduled_line("card", "2027-01-12T09:15:00Z"),
      `{"customer":"ann","message":"call","status":"refused",`
        + `"blocked_by":{"rule":"cap","name":"no calls"}}`,
      scheduled_line("visit", "2027-01-11T09:15:00Z"),
    ]
  })
}

// A line of output as a caller would read it, apart from the type that writes it.
data Printed {
  customer: Text,
  message: Text,
  status: Text,
  at: Moment? = none,
  into: Text? = none,
  blocked_by: Rule? = none,
  moved_from: Moment? = none,
}

Printed is Json

fn Printed.outcome(self) -> Outcome? {
  match @status {
    "scheduled" => :scheduled(try @at)
    "merged" => :merged(try @at, try @into)
    "refused" => :refused(try @blocked_by)
    else => none
  }
}

test "every decision reads back from its line" (decision: Decision) {
  printed = json.decode_strict<Printed>(report.line("ann", decision))
  expect printed.message == decision.message.id and printed.outcome() == decision.outcome
  expect printed.moved_from == decision.moved_from
}

test "the command prints just what the library decides" (seed: Int) with scenarios {
  request = each(random_request(seed, :odd), crowded_request(seed, :odd))
  decided = schedule.schedule(request).flat_map(
    planned => planned.decisions.map(
      decision => (
        planned.customer,
        decision.message.id,
        some(decision.outcome),
        decision.moved_from,
      )
    )
  )

  with_tool(() => {
    answered = answer(request)
    expect answered.exit_code == 0 and answered.stderr == ""
    printed = answered.stdout.lines().map(line => json.decode_strict<Printed>(line))
    expect printed.map(line => (line.customer, line.message, line.outcome(), line.moved_from))
      == decided
  })
}
