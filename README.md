# Polite Reminder Send Times

This is a Stet library, with a small command, that chooses when customer reminders may go out. It's
for a business that sends texts, emails and calls, and doesn't want to wake or pester anyone.

You give it your allowed hours, holidays and caps on how often a customer is contacted, and each
customer's past contacts and pending messages. Each message comes back **scheduled** at its earliest
permitted time, **merged** into a digest with another, or **refused** with the rule that blocked it.
If a customer might be in several time zones, the time is allowed in all of them. The library sends
nothing, keeps nothing and doesn't read the clock.

## Planning a batch
Build the command, and give it a request as JSON:

```sh
stet build
tmp/main <<'END'
{
  "now": "2027-01-15T13:00:00Z",
  "regions": [{"name": "US", "hours": [{"from": "09:00", "until": "20:00"}]}],
  "caps": [{"name": "one a day", "limit": 1, "per": "24h"}],
  "customers": [{
    "id": "ann",
    "places": [
      {"region": "US", "zone": "America/New_York"},
      {"region": "US", "zone": "America/Los_Angeles"}
    ],
    "messages": [
      {"id": "bill", "channel": "text", "priority": 2, "expires": "2027-01-20T00:00:00Z", "digest": "money"},
      {"id": "card", "channel": "text", "priority": 2, "expires": "2027-01-20T00:00:00Z", "digest": "money"},
      {"id": "call", "channel": "phone", "priority": 1, "expires": "2027-01-22T00:00:00Z"},
      {"id": "sale", "channel": "text", "expires": "2027-01-16T00:00:00Z"}
    ]
  }]
}
END
```

It prints a line for each message:

```jsonl
{"customer":"ann","message":"bill","status":"scheduled","at":"2027-01-15T17:00:00Z"}
{"customer":"ann","message":"card","status":"merged","at":"2027-01-15T17:00:00Z","into":"bill"}
{"customer":"ann","message":"call","status":"scheduled","at":"2027-01-16T17:00:00Z"}
{"customer":"ann","message":"sale","status":"refused","blocked_by":{"rule":"cap","name":"one a day"}}
```

Ann might be on either US coast, so the bill waits for 09:00 in Los Angeles. The card shares the
bill's digest, and goes with it as one contact. The cap holds the call back for a day, and the sale
expires before the cap has room for it.

The command can also read a file, as in `tmp/main demo/request.json`. It exits with 0 even if messages
were refused, 1 for an invalid request, 2 for a wrong option or unreadable input, and 3 if output was
lost.

## Three things to watch for
1. **A job that plans afresh at each run must pass the run's time as `now`.** This one matters most.
   If the job passes its own clock, even 0.2 seconds late, it's always told the next
   [run](#the-senders-runs), and never sends. With a `send_every` of `15m`, a `now` of 09:15:00.2 gives
   09:30, and then 09:30:00.2 gives 09:45.
2. **Where hours are narrow, a small shift can cost a day or a week.** A slightly shorter cap avoids it.
   - A send may be logged seconds late. With hours of 09:00 to 10:00, hourly runs and a cap of one per
     `24h`, a text that's logged at 09:00:02 rules out the next day's only run. With `23h`, it doesn't.
   - The spring clock change makes a week an hour short. With hours of 09:00 to 10:00 on Mondays in New
     York, a cap of one per `7d` skips 15 March 2027. With `166h`, it doesn't.
3. **With a `send_every` of `24h`, a message can wait for months, until the clocks change.** The one run
   is at 00:00 UTC, which hours of 09:00 to 20:00 in New York include only in winter. So a message that's
   ready on 1 April 2027 goes on 8 November.

## Calling the library
Add this folder to your project with `stet add FOLDER SCOPE/send_times`, and write
`import SCOPE/send_times`. Then call `send_times.schedule(request)`, as
[demo/library.stet](demo/library.stet) does. It returns a plan for each customer, or fails with an
`InvalidRequest`. [send_times.stet](send_times.stet) lists the types, and those of a request have the
same fields as the JSON. A refusal's `Rule` prints in words, with its place, holiday or cap, as in
`cap "one a day"`.

## A request
These are a request's parts, and the fields in brackets may be left out.
[demo/request.json](demo/request.json) uses most of them.

| Part | Fields |
|-|-|
| request | `now`, `regions`, [`caps`], `customers`, [`send_every`] (a period, such as `15m` or `1h`) |
| region | `name`, `hours`, [`holidays`] |
| hours | `from` and `until` (local, `00:00` to `24:00`), [`days`] (`mon` to `sun`), [`channels`] |
| holiday | `name`, `date` (local), [`channels`] |
| cap | `name`, `limit`, `per` (such as `90m`, `24h` or `7d`), [`channels`] |
| customer | `id`, `places`, [`past`], [`messages`] |
| place | `region` (its name), `zone` (an IANA name) |
| past contact | `channel`, `at` |
| message | `id`, `channel`, `expires`, [`priority`] (0), [`not_before`], [`digest`] (a name), [`can_wait_until`] |

- A channel is `text`, `email` or `phone`. Without `channels` or `days`, a rule covers them all.
  Times are RFC 3339, with an offset.
- In a period, `m` is minutes, so `1m` is one minute. There's no unit for a month, so write `30d`.
- The zones `EST`, `MST`, `GMT` and `Factory` are refused as unknown, which makes the whole request
  invalid. The first three are often written for places that change their clocks, and `Factory` is no
  place. Name a place instead, such as `America/New_York`. Other fixed zones, such as `UTC`, `HST` and
  `Etc/GMT+5`, are accepted, and never follow summer time.
- Any time outside a region's `hours` is quiet, so a channel with no hours is never used.
- Messages choose their times by higher `priority`, then sooner expiry, then the order given. Each
  customer's results are in that order. So an urgent message with days to spare can take the last
  slot of one that then expires, unless it's allowed to [make room](#making-room).
- One customer's messages with the same channel and `digest` can go as one contact, which counts once
  against the caps. A message isn't held back for a digest if it can go sooner alone.
- An empty `digest`, `""`, means no digest. Any other is a name, even one of spaces.

A refusal gives one of these rules. They're applied in this order, and it names the one that took
away the last time:

| Rule | Meaning |
|-|-|
| `expired` | It had expired by `now`, or by its `not_before`. |
| `quiet_hours` | The named place has no allowed hours before the message expires. |
| `no_shared_hours` | Each place has some, but never all at once. |
| `holiday` | All the shared hours are on holidays. The first is named. |
| `no_run` | Some times are allowed, but with `send_every` the sender runs at none of them. |
| `cap` | The named cap, with those listed before it, leaves no time. |

[NOTES.md](NOTES.md) has the finer rules.

## The sender's runs
If your sender is a job that runs every so often, give the request a `send_every`. It says that the
sender runs at 00:00 UTC each day, and then once in each such period. Messages then go only at those
runs, which are the same for all customers and channels. Without it, a message can go at any moment.

In [demo/send_every.json](demo/send_every.json), `now` is 09:07, and the request has
`"send_every": "15m"`. So the bill waits for the next run:

    {"customer":"ann","message":"bill","status":"scheduled","at":"2027-01-11T09:15:00Z"}

In the library, that's `send_every: Period { length: 15m }` in the `Request`.

- The period must be a whole number of minutes that divides 24 hours evenly, such as `1m`, `90m` or
  `24h`. Any other makes the request invalid.
- A message takes the first run that the other rules allow. One that's due exactly at a run needn't
  wait. Each `at` and `moved_from` is the time of a run.
- The times in the request needn't fall on runs, and are taken as they're written.
- **Waiting for a run can cost a message its last chance.** A run is never used in quiet hours, on a
  holiday or once the message has expired. If that leaves none, it's refused with `no_run`. With `24h`,
  that's every message for a customer whose hours never include 00:00 UTC.

## Making room
A message's `can_wait_until` is a time that means "move me to save another message, so long as I
still go before this". Any time is accepted, and it never extends `expires`. A message without it
never moves.

In [demo/make_room.json](demo/make_room.json), the cap is one a day. The bill would take the 11th,
which is the visit's only day, but it has `"can_wait_until": "2027-01-20T00:00:00Z"`:

    {"customer":"ann","message":"bill","status":"scheduled","at":"2027-01-12T09:00:00Z","moved_from":"2027-01-11T09:00:00Z"}
    {"customer":"ann","message":"visit","status":"scheduled","at":"2027-01-11T09:00:00Z"}

Each customer's **first plan** is made as above, ignoring `can_wait_until`. The order in which their
messages choose is **turn order**. Then each message that a cap refused is tried, in that order:
1. It chooses again with nothing moved, and is saved if it gets a time.
2. Otherwise each movable contact is tried, in reverse turn order. A contact is a scheduled message
   and those merged into it, and is movable if they all have `can_wait_until`. Past contacts never move.
3. The contact is taken out. The refused message chooses, and then the contact's messages do, in turn
   order. That's kept if the refused one gets a time, and each of the others gets one strictly before
   its own `can_wait_until`.

Here a message counts every contact in the plan, and may join any of its digests. So a moved digest
can split or join another, and a merged message may be listed before the one that it goes with. After
each save, the tries start again from the first message that's still refused, until none can be saved.

- **Two contacts are never taken out together.** A message that needs two to move at once stays refused.
- Nothing else moves, even if an earlier time has come free.
- A message that ends with another time than it had in the first plan has that first time as
  `moved_from`, on its line and in the library's `Decision`.
- If any of a customer's messages was saved, their remaining refusals name the rule that blocks each
  in the final plan. Otherwise they get the first plan as it is.

## What's proved and what's tested
A proved statement holds for every input, and `stet prove` checks it. A tested one has only been
tried on examples or on random requests, by `stet test --scripts`. The exact promises are in
[src/schedule.stet](src/schedule.stet) and [src/promises/](src/promises/).

**These are proved of every call of the library:**
- It ends without a panic, given enough memory. How long it takes is only tested.
- It rejects a request with any of these mistakes, names one that's really there, and accepts all
  other requests:
  - a repeated name or id
  - an unknown region
  - a zone that the tz database lacks, or `EST`, `MST`, `GMT` or `Factory`
  - a `send_every` that isn't a whole number of minutes that divides 24 hours
- Each customer gets one plan, in the request's order.
- With `send_every`, whatever goes out does so at one of the sender's runs, and each `moved_from` is a
  run too. Without it, no message is refused with `no_run`.

**These are proved of every plan that it returns:**
- Whatever goes out is in allowed hours and off holidays in all of the customer's places, is ready,
  and hasn't expired.
- Those hours and holidays go by the date, weekday and time that the zone library gives for the
  place ([src/place.stet](src/place.stet)). That library's dates end at the years 0 and 9999.
- No rolling window holds more contacts than its cap, unless the past contacts alone put it over, and
  then nothing is added to it.
- Each message is decided exactly once, and they're listed by higher priority, then sooner expiry,
  then the order given.
- In the first plan, which is the one before [making room](#making-room), each message gets the
  earliest time that the rules and the messages ahead of it leave. It's refused only if they leave
  none. It waits for a run only if the request has `send_every`.
- Making room changes a customer's plan only if one of their messages has `can_wait_until`, and more
  of their messages go as a result.
- Making room loses no message. One without `can_wait_until` keeps its time, and one that moves goes
  before its `can_wait_until`.
- Each message that moved has its time in the first plan as `moved_from`. No other message has that field.
- A merged message goes with a scheduled one of the same customer, channel, digest name and time. So
  a message with no digest, or an empty one, never merges into another, and none merges into it.
- A refusal names a rule that took away the last time, as in the table above, and a place, holiday or
  cap that really did so. For a cap, that counts the past contacts and the messages ahead of it.
- If making room saved any of a customer's messages, their refusals count all of the final plan's
  contacts instead. No refused message then has a time left in that plan, alone or in a digest.

**These are only tested:**
- Making room follows [its steps](#making-room): it saves every message that they can save, moves no
  other contacts than they do, and gives the times that they give. Examples and a slow model of all
  the rules check that.
- The command reads its JSON, prints its lines, words its errors and exits as this page says. The
  proofs start at the library's `Request` and stop at its plans, so examples check the rest, and the
  command is compared with the library on random requests.
- A refusal names the first that's listed when several places are quiet, or several holidays fall at
  once. The slow model checks that, around clock changes, in zones with odd offsets and to the
  microsecond.
- A refusal spells a zone's name as the request did.
- A long closure, a far expiry, many regions or a banned channel leaves a batch quick. Tests count the
  steps that random requests take, and time the command on full-sized ones. The proofs above cover the
  answers that the shortcuts give.
- Memory grows only with the size of the request and the zones that it names. For requests that make
  room, that was only measured by hand.
- Another project can add the library and run demo/library.stet, and each kind of refusal prints in
  words there.

If a request has several mistakes, nothing says which one is reported.

**Some rules are checked as a value is built or read.** Hours must begin before they end and lie
within a day, a period must be above zero, a limit can't be negative, and a list of places, channels
or days can't be empty. The command reports a breach as an invalid request. In a caller's own code,
it's a panic.

**The proofs trust** the claims of Stet's own libraries, and the tz database that's built into the
program. Rebuild with a newer one when a country changes its clocks.

## Speed
An ordinary batch, of 100,000 customers with 5 messages each, takes about a second and 250 MB. It takes
about 2 seconds if room has to be made for each customer, and about 4 if messages never expire and
customers are spread over all the world's zones. These requests stay slow:

| Request | Time |
|-|-|
| One customer has thousands of messages. The work grows with the square of their number. | 20,000 messages take up to about 15 s. |
| Customers have dozens of messages that can wait, and many that a cap refuses. The work can grow with the fourth power of one customer's messages. | 12,500 customers with 40 each take about 9 s. One customer with 400 can take a minute or two. |
| Messages never expire, and each customer has their own list of places that never share hours or a run, with `Asia/Gaza` or `Asia/Hebron` among them. | 100,000 customers with two places each take 15 to 25 s. |
| Each customer has their own list of regions, which take turns to be closed. | 100,000 customers take about 8 s for a year of alternate days. |
