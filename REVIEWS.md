# Reviews

## 2027-01-07, at f247084
One bug was found, and it's about speed. No wrong time, lost message or panic was seen.

### Bug: a region for each customer takes minutes
A business that lets customers choose their own hours has to give each one a region. This request
has 200,000 such customers, with 5 messages each:

    python3 -c 'import json; n = 200000; print(json.dumps({
      "now": "2027-01-11T09:07:00Z", "send_every": "15m",
      "caps": [{"name": "daily", "limit": 1, "per": "24h"}],
      "regions": [{"name": "customer-%06d" % i, "hours": [{"from": "09:00", "until": "20:00"}]}
        for i in range(n)],
      "customers": [{"id": "c%d" % i, "places": [{"region": "customer-%06d" % i, "zone": "UTC"}],
        "messages": [{"id": "m%d" % j, "channel": "text", "expires": "2027-01-21T00:00:00Z"}
          for j in range(5)]} for i in range(n)]}))' > in.json
    time tmp/main in.json > out.jsonl

- **Right answer:** the plan in a few seconds. README.md says that 100,000 customers with 5 messages
  each take about a second, and gives no limit or warning on the number of regions. If every customer
  names the first region instead, the same file gives the same output in 1 second.
- **What it did:** it printed the right plan after 97 seconds. Like requests took 7 s for 50,000
  customers and 26 s for 100,000, so twice the customers take about four times as long.

### Known gaps that could hurt a user, for the owner to decide
README.md or NOTES.md names each of these. Unless it says otherwise, a case is in January 2027, in
`UTC`, with hours of 09:00 to 20:00 and a cap of 1 per `24h`.
1. **"Never expires" can cost minutes.** README.md's 15 to 35 ms for each list of places adds up. With
   hours of 09:00 to 17:00, and 100,000 customers whose 5 messages expire on 9999-12-31:
   - With `24h`, and 2,080 lists of one to four of eight US zones, it took 314 s. Expiry in 2030 gave
     the same output in 1.5 s.
   - With `15m`, and two of the world's zones drawn for each customer, it was stopped after 420 s.
     With expiry in 2030 it took 1.4 s. The ticket asks for seconds at this size.
2. **One crowded customer holds up the whole batch.** With `can_wait_until` on all of one customer's
   messages, and room for about half, 400 messages took 3.5 s and 1,000 took 56 s.
3. **`24h` can refuse everything, or wait for months, and the command still exits with 0.** Every live
   message for a customer in `UTC` is refused with `no_run`. For one in `America/New_York`, a message
   that's ready on 15 March and expires in 2028 goes on 8 November, when summer time is over.
4. **A send that's logged seconds late can cost a day.** With `1h`, hours of 09:00 to 10:00 and a past
   text on the 10th at 09:00:02, a text that's ready on the 11th at 09:00 goes on the 12th.
5. **A message can be refused when there was a way to send them all.**
   - Two bills that can wait take 09:00 on the 11th and 12th. A visit that needs the 11th, from 12:00
     to 18:00, is refused, since both would have to move.
   - A bill without `can_wait_until` goes on the 11th at 09:07. A card of lower priority in the same
     digest, good from 10:00 to 18:00 that day, is refused. One contact at 10:00 would carry both.

### What was tried
- A new brute-force model, written from README.md and NOTES.md, on 5,000 random requests with 300,107
  messages, of which 6,695 moved. They had ties, digests, several caps and places, clock changes, odd
  offsets and `send_every`. Every line matched, including each refusal's rule and names.
- A 09:00 opening on every day of 2027 and 2050, in all 594 accepted zones, against Python's `zoneinfo`.
  All matched. Both checks used the program's own tz data, 2026f. With 2025b, answers differ for Havana
  in March 2027, because the data does.
- About 190 odd periods, times, dates, zones, numbers, ids, nulls and repeated or unknown fields. Input
  that's empty, cut short, doubled, linked, a folder or the program's own output. A full disk.
- The library from another project, with times up to 16,000 years away and uneven periods.
- Batches of 100,000 customers with each of `1m`, `15m` and `24h`, 1,000 holidays (9 s), and one
  customer with 100,000 past contacts.

## 2027-01-07, a second review, at 7f0d963
Two more bugs were found, and both are about speed. No wrong time, lost message or panic was seen.
The code is the same as in the review above, so its bug and gaps still stand.

### Bug 1: a long closure takes minutes
A business that pauses a region's reminders, for a season or after a disaster, lists each day as a
holiday. This request has one region that's closed for 365 days, and 100,000 customers in one place:

    python3 -c 'import json, datetime as d; print(json.dumps({
      "now": "2027-01-11T09:07:00Z", "send_every": "15m",
      "caps": [{"name": "daily", "limit": 1, "per": "24h"}],
      "regions": [{"name": "r", "hours": [{"from": "09:00", "until": "20:00"}], "holidays": [
        {"name": "pause", "date": str(d.date(2027, 1, 11) + d.timedelta(k))} for k in range(365)]}],
      "customers": [{"id": "c%d" % i, "places": [{"region": "r", "zone": "UTC"}],
        "messages": [{"id": "m%d" % j, "channel": "text", "expires": "2028-06-01T00:00:00Z"}
          for j in range(5)]} for i in range(100000)]}))' > in.json
    time tmp/main in.json > out.jsonl

- **Right answer:** the plan in seconds. The ticket asks for that with `15m` at this size, and
  README.md says about a second, with no limit or warning on holidays. With the same holidays, and
  `not_before` on the day that the region reopens, the same output takes 4 s.
- **What it did:** it printed the plan after 224 s, and after 312 s on another run. Without
  `send_every` it took 244 s. Closures of 0, 30, 90 and 180 days took 0.7, 5, 19 and 61 s.
- The messages needn't outlive the closure. With the 365 days starting on 2026-07-01, and expiry on
  2027-04-11, refusing them all took 195 s.

### Bug 2: one customer who might be anywhere takes most of a minute
This needs rarer input: a customer whose location is unknown, and so is given every zone (553 here),
and a message on each channel that never expires. The request is 25 KB.

    python3 -c 'import json, zoneinfo; print(json.dumps({
      "now": "2027-01-11T09:07:00Z",
      "regions": [{"name": "r", "hours": [{"from": "09:00", "until": "20:00"}]}],
      "customers": [{"id": "ann", "places": [{"region": "r", "zone": z}
          for z in sorted(zoneinfo.available_timezones()) if "/" in z],
        "messages": [{"id": c, "channel": c, "expires": "9999-12-31T00:00:00Z"}
          for c in ["text", "email", "phone"]]}]}))' > in.json
    time tmp/main in.json

- **Right answer:** three `no_shared_hours` refusals in about 0.1 s. README.md gives "15 to 35 ms,
  once for each such list of places and channel", and no limit on a list's length. With expiry in
  2030, the same output takes 0.02 s.
- **What it did:** it printed those refusals after 50 s. On one channel, lists of 40, 100 and 418
  zones took 0.6, 2.6 and 30 s. Gap 1 above is about many short lists, and this is a single long one.

### More known gaps that could hurt a user, for the owner to decide
Each follows from a rule or a limit in TICKET.md, README.md or NOTES.md.
1. **A sender that plans afresh at each run may never send.** With `15m`, a job that passes its own
   clock as `now` is told 09:30 at 09:15:00.2, and 09:45 at 09:30:00.2. So nothing is ever due. The
   ticket's case 2 asks for this, but README.md doesn't tell such a job to pass the time of its run.
2. **Summer time can cost a week.** In `America/New_York`, with hours of 09:00 to 10:00 on Mondays and
   a cap of 1 per `7d`, messages go on 1, 8, 22 and 29 March 2027. The 15th is skipped, since its hour
   begins only 167 hours after the last send. Daily hours and a cap of 1 per `24h` skip 14 March.
3. **Making room is slow for a batch well before one customer looks crowded.** With 500,000 messages
   that can all wait, a quarter on a banned channel and a quarter expiring soon, customers with 10, 20
   and 40 messages each took 3, 13 and 65 s in all.

### What was tried
- 448,448 messages, ready at each quarter hour around every clock change of ten years from 2027 to
  9998, with short hours between 23:00 and 04:00, against Python's `zoneinfo` with tz data 2025b. They
  matched but for 15 zone names in Morocco, western and central Canada, Cuba and Moldova. Those look
  like changes in the program's newer data, but weren't checked against it.
- 20,000 demo requests with extreme times, periods, limits, priorities and zones mixed in. Each gave a
  line for every message or a plain error, within 5 s.
- Batches of 100,000 customers with 30 caps, 252 entries of hours, 100 past or 90 booked contacts
  each, or nine zones in 100,000 orders. Each took under 5 s. One digest of 100,000 messages took 24 s.
- A 4.5 GB request with 3,000,000 customers (23 s), slow non-blocking pipes, a closed standard output,
  a byte-order mark, UTF-16, Latin-1, half a surrogate pair, deep nesting, near misses of the refused
  zones' names, and a holiday on both sides of the date line.
- Requests built in another project, with periods from a microsecond to 100 years, then encoded as
  JSON and given to the command. They read back equal, and got the library's times.

README.md's list of what's proved wasn't checked again, as the issue said to skip that.
