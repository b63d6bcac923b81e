# Polite Reminder Send Times

A Stet library, with a small command, that chooses when customer reminders may go out. Give it
allowed hours, holidays, rolling caps, past contacts and pending messages. Each message comes back
**scheduled** at its earliest permitted time, **merged** into a digest, or **refused** with the rule
that blocked it. A message that can wait may be moved to [make room](#making-room) for one that can't.
If your sender is a job that runs every so often, the times can match [its runs](#the-senders-runs).
The library sends nothing, keeps nothing and doesn't read the clock.

## The command

    stet build
    tmp/main demo/request.json

It reads a request from the file, or from standard input, and prints a line for each message:

    {"customer":"ann","message":"bill","status":"scheduled","at":"2027-01-15T17:00:00Z"}
    {"customer":"ann","message":"card","status":"merged","at":"2027-01-15T17:00:00Z","into":"bill"}
    {"customer":"ann","message":"call","status":"scheduled","at":"2027-01-19T18:00:00Z"}
    {"customer":"ann","message":"sale","status":"refused","blocked_by":{"rule":"cap","name":"one a day"}}

Ann might be on either US coast, so her texts wait for 09:00 in Los Angeles. The call then waits out
the daily cap, a weekend and a holiday.

It exits with 0 even if messages were refused, 1 for an invalid request, 2 for a wrong option or
unreadable input, and 3 if output was lost.

## The library
Add this folder to your project with `stet add FOLDER SCOPE/send_times`, and write
`import SCOPE/send_times`. Then call `send_times.schedule(request)`, as
[demo/library.stet](demo/library.stet) does. It returns a plan for each customer, or fails with an
`InvalidRequest`. [send_times.stet](send_times.stet) lists its types. A request's have the same
fields as the JSON. A refusal's `Rule` prints in words, with its place, holiday or cap, as in
`cap "one a day"`.

## A request
[demo/request.json](demo/request.json) is a whole one. Fields in brackets may be left out.

| Part | Fields |
|-|-|
| request | `now`, `regions`, [`caps`], `customers`, [`send_every`] (a period, such as `15m` or `1h`) |
| region | `name`, `hours`, [`holidays`] |
| hours | `from` and `until` (local, `00:00` to `24:00`), [`days`] (`mon` to `sun`), [`channels`] |
| holiday | `name`, `date` (local), [`channels`] |
| cap | `name`, `limit`, `per` (such as `90m`, `24h` or `7d`), [`channels`] |
| customer | `id`, `places`, [`past`], [`messages`] |
| place | `region` (its name), `zone` (an IANA name) |
| past contact | `channel`, `at` |
| message | `id`, `channel`, `expires`, [`priority`] (0), [`not_before`], [`digest`] (a name), [`can_wait_until`] |

- A channel is `text`, `email` or `phone`. Without `channels` or `days`, a rule covers them all.
  Times are RFC 3339, with an offset.
- In a period, `m` is minutes, so `1m` is one minute. Write a month as `30d`.
- The zones `EST`, `MST`, `GMT` and `Factory` are refused as unknown, which makes the whole request
  invalid. The first three are often written for places that change their clocks, and `Factory` is no
  place. Name a place instead, such as `America/New_York`. Other fixed zones, such as `UTC`, `HST` and
  `Etc/GMT+5`, are accepted, and never follow summer time.
- Any time outside a region's `hours` is quiet, so a channel with no hours is never used.
- Messages choose their times by higher `priority`, then sooner expiry, then the order given. Each
  customer's results are in that order.
- One customer's messages with the same channel and `digest` can go as one contact, which counts once
  against the caps. A message isn't held back for a digest if it can go sooner alone.
- An empty `digest`, `""`, means no digest. Any other is a name, even one of spaces.

The rules are applied in this order, and a refusal names the one that took away the last time:

| Rule | Meaning |
|-|-|
| `expired` | It had expired by `now`, or by its `not_before`. |
| `quiet_hours` | The named place has no allowed hours before the message expires. |
| `no_shared_hours` | Each place has some, but never all at once. |
| `holiday` | All the shared hours are on holidays. The first is named. |
| `no_run` | Some times are allowed, but with `send_every` the sender runs at none of them. |
| `cap` | The named cap, with those listed before it, leaves no time. |

[NOTES.md](NOTES.md) has the finer rules and limits.

## The sender's runs
A request's `send_every` says that the sender runs at 00:00 UTC each day, and then once every
`send_every`. Messages then go only at those runs, which are the same for all customers and channels.
Without it, a message can go at any moment.

In [demo/send_every.json](demo/send_every.json), `now` is 09:07, and the request has
`"send_every": "15m"`. So the bill waits for the next run:

    {"customer":"ann","message":"bill","status":"scheduled","at":"2027-01-11T09:15:00Z"}

In the library, that's `send_every: Period { length: 15m }` in the `Request`.

- The period must be a whole number of minutes that divides 24 hours evenly, such as `1m`, `90m` or
  `24h`. Any other makes the request invalid.
- A message takes the first run that the other rules allow. One that's due exactly at a run needn't
  wait. Each `at` and `moved_from` is the time of a run.
- The times in the request needn't fall on runs, and are taken as they're written.
- **Waiting for a run can cost a message its last chance.** A run is never used in quiet hours, on a
  holiday or once the message has expired. If that leaves none, it's refused with `no_run`. With `24h`,
  that's every message for a customer whose hours never include 00:00 UTC.

## Making room
A message's `can_wait_until` is a time that means "move me to save another message, so long as I
still go before this". Any time is accepted, and it never extends `expires`. A message without it
never moves.

In [demo/make_room.json](demo/make_room.json), the cap is one a day. The bill would take the 11th,
which is the visit's only day, but it has `"can_wait_until": "2027-01-20T00:00:00Z"`:

    {"customer":"ann","message":"bill","status":"scheduled","at":"2027-01-12T09:00:00Z","moved_from":"2027-01-11T09:00:00Z"}
    {"customer":"ann","message":"visit","status":"scheduled","at":"2027-01-11T09:00:00Z"}

Each customer's **first plan** is made as above, ignoring `can_wait_until`. The order in which their
messages choose is **turn order**. Then each message that a cap refused is tried, in that order:
1. It chooses again with nothing moved, and is saved if it gets a time.
2. Otherwise each movable contact is tried, in reverse turn order. A contact is a scheduled message
   and those merged into it, and is movable if they all have `can_wait_until`. Past contacts never move.
3. The contact is taken out. The refused message chooses, and then the contact's messages do, in turn
   order. That's kept if the refused one gets a time, and each of the others gets one strictly before
   its own `can_wait_until`.

Here a message counts every contact in the plan, and may join any of its digests. So a moved digest
can split or join another, and a merged message may be listed before the one that it goes with. After
each save, the tries start again from the first message that's still refused, until none can be saved.

- **Two contacts are never taken out together.** A message that needs two to move at once stays refused.
- Nothing else moves, even if an earlier time has come free.
- A message that ends with another time than it had in the first plan has that first time as
  `moved_from`, on its line and in the library's `Decision`.
- If any of a customer's messages was saved, their remaining refusals name the rule that blocks each
  in the final plan. Otherwise they get the first plan as it is.

## What's proved and what's tested
**Proved** of every call of the library ([send_times.stet](send_times.stet),
[src/schedule.stet](src/schedule.stet), [src/promises/schedule.stet](src/promises/schedule.stet)):
- It ends without a panic, given enough memory. How long it takes is only tested.
- It rejects a request with any of these mistakes, names one that's really there, and accepts all
  other requests:
  - a repeated name or id
  - an unknown region
  - a zone that the tz database lacks, or `EST`, `MST`, `GMT` or `Factory`
  - a `send_every` that isn't a whole number of minutes that divides 24 hours
- Each customer gets one plan, in the request's order.
- With `send_every`, whatever goes out does so at one of the sender's runs, and each `moved_from` is a
  run too. Without it, no message is refused with `no_run`.

**Proved** of every plan that it returns ([src/promises/plan.stet](src/promises/plan.stet),
[src/promises/room.stet](src/promises/room.stet), [src/promises/refusal.stet](src/promises/refusal.stet)):
- Whatever goes out is in allowed hours and off holidays in all of the customer's places, is ready,
  and hasn't expired.
- Those hours and holidays go by the date, weekday and time that the zone library gives for the
  place ([src/place.stet](src/place.stet)). That library's dates end at the years 0 and 9999.
- No rolling window holds more contacts than its cap, unless the past contacts alone put it over, and
  then nothing is added to it.
- Each message is decided exactly once, and they're listed by higher priority, then sooner expiry,
  then the order given.
- In the first plan, which is the one before [making room](#making-room), each message gets the
  earliest time that the rules and the messages ahead of it leave. It's refused only if they leave
  none. It waits for a run only if the request has `send_every`.
- Making room changes a customer's plan only if one of their messages has `can_wait_until`, and more
  of their messages go as a result.
- Making room loses no message. One without `can_wait_until` keeps its time, and one that moves goes
  before its `can_wait_until`.
- Each message that moved has its time in the first plan as `moved_from`. No other message has that field.
- A merged message goes with a scheduled one of the same customer, channel, digest name and time. So
  a message with no digest, or an empty one, never merges into another, and none merges into it.
- A refusal names a rule that took away the last time, as in the table above, and a place, holiday or
  cap that really did so. For a cap, that counts the past contacts and the messages ahead of it.
- If making room saved any of a customer's messages, their refusals count all of the final plan's
  contacts instead. No refused message then has a time left in that plan, alone or in a digest.

**Only tested:**
- That making room follows [its steps](#making-room): that it saves every message that they can save,
  moves no other contacts than they do, and gives the times that they give. Examples and a slow model
  check that.
- The proofs start at the library's `Request` and stop at its plans. Reading the JSON (with its
  defaults, times and periods), printing the lines, the wording of errors and the exit codes are
  tested by examples, and by comparing the command with the library on random requests.
- Which one is named when several places are quiet, or several holidays fall at once. A slow model of
  all the rules checks that, around clock changes, in zones with odd offsets and to the microsecond.
- That a request without `send_every` gets exactly the answer that it did before there was such a
  field. The examples and the slow model's rules from that time still hold.
- That a long closure, a far expiry, many regions or a banned channel leaves a batch quick. Tests count
  the steps that random requests take, and time the command on full-sized ones. The shortcuts that
  keep it quick are covered by the proofs above.
- That a refusal spells a zone's name as the request did.
- That memory grows only with the size of the request and the zones that it names. For requests that
  make room, it was only measured by hand.
- Adding the library to another project, and running demo/library.stet there with only its import
  changed. That covers the wording of each kind of refusal.

If a request has several mistakes, nothing says which one is reported.

**Checked at run time,** as a value is built or read: hours begin before they end and lie within a
day, a period is above zero, a limit isn't negative, and a list of places, channels or days isn't
empty. The command reports a breach as an invalid request. In a caller's own code, it's a panic.

**Trusted:** the claims of Stet's own libraries, and the tz database that's built into the program.
Rebuild with a newer one when a country changes its clocks.

**Speed:** 100,000 customers with 5 messages each take about a second and 250 MB, with or without
`send_every`. The work grows with the square of one customer's messages: 20,000 for one customer took
4 to 9 seconds, and 2,000 took 2 seconds where the places share hours for only a few weeks a year.

A closure of any length, or a region for each customer, adds little to that. A far expiry is honored
in full, and adds little either, unless a customer's places never share hours, or never at a run.
Ruling that out up to the year 9999 costs about 12 ms for each of their zones that changes its clocks,
once in a request, which is 2.5 seconds for all the world's. It also costs about 50 µs for each such
list of places and channel.

Two rarer requests stay slower. The cost is for each list of places and channel, so it only adds up
when most customers have a list, or a region, of their own:

| Request | Cost | For 100,000 lists |
|-|-|-|
| A far expiry, and places that never share hours or a run, with `Asia/Gaza` or `Asia/Hebron` among them. Those zones' clock changes follow no yearly rule until 2087, so the years up to then are searched. | 0.25 ms with two zones, and about 1 ms with four | 25 s with two zones |
| A closure that a customer's regions share out, as when each closes every other day | About 0.2 µs each time that it passes from one region to another | 8 s for a year of single days |

Making room adds no tries for a customer with no `can_wait_until`, or with no message that a cap
refused. Nor are any moves tried for a message that a ban or the past contacts rule out by
themselves. Otherwise, before each save and after the last, every refused message may try every
movable contact, and each try goes over all of that customer's messages and past contacts. So at
worst the work grows with about the fourth power of one customer's messages. With `can_wait_until`
on every message, 100,000 customers with 5 messages each took about 2 seconds, and 12,500 customers
with 30 texts each, 10 of them saved, took 7 seconds. Ten banned calls each made that 9 seconds, and
50 made it 16. One customer, with half of their messages refused at first, took:

| Messages | If all can be saved | If the first half of those can't be |
|-|-|-|
| 100 | 0.02 s | 0.4 s |
| 200 | 0.15 s | 7 s |
| 400 | 1.3 s | 110 s |
