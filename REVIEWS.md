# Reviews

## 2027-01-07, at f247084
One bug was found, and it's about speed. No wrong time, lost message or panic was seen.

### Bug: a region for each customer takes minutes
A business that lets customers choose their own hours has to give each one a region. This request
has 200,000 such customers, with 5 messages each:

    python3 -c 'import json; n = 200000; print(json.dumps({
      "now": "2027-01-11T09:07:00Z", "send_every": "15m",
      "caps": [{"name": "daily", "limit": 1, "per": "24h"}],
      "regions": [{"name": "customer-%06d" % i, "hours": [{"from": "09:00", "until": "20:00"}]}
        for i in range(n)],
      "customers": [{"id": "c%d" % i, "places": [{"region": "customer-%06d" % i, "zone": "UTC"}],
        "messages": [{"id": "m%d" % j, "channel": "text", "expires": "2027-01-21T00:00:00Z"}
          for j in range(5)]} for i in range(n)]}))' > in.json
    time tmp/main in.json > out.jsonl

- **Right answer:** the plan in a few seconds. README.md says that 100,000 customers with 5 messages
  each take about a second, and gives no limit or warning on the number of regions. If every customer
  names the first region instead, the same file gives the same output in 1 second.
- **What it did:** it printed the right plan after 97 seconds. Like requests took 7 s for 50,000
  customers and 26 s for 100,000, so twice the customers take about four times as long.

### Known gaps that could hurt a user, for the owner to decide
README.md or NOTES.md names each of these. Unless it says otherwise, a case is in January 2027, in
`UTC`, with hours of 09:00 to 20:00 and a cap of 1 per `24h`.
1. **"Never expires" can cost minutes.** README.md's 15 to 35 ms for each list of places adds up. With
   hours of 09:00 to 17:00, and 100,000 customers whose 5 messages expire on 9999-12-31:
   - With `24h`, and 2,080 lists of one to four of eight US zones, it took 314 s. Expiry in 2030 gave
     the same output in 1.5 s.
   - With `15m`, and two of the world's zones drawn for each customer, it was stopped after 420 s.
     With expiry in 2030 it took 1.4 s. The ticket asks for seconds at this size.
2. **One crowded customer holds up the whole batch.** With `can_wait_until` on all of one customer's
   messages, and room for about half, 400 messages took 3.5 s and 1,000 took 56 s.
3. **`24h` can refuse everything, or wait for months, and the command still exits with 0.** Every live
   message for a customer in `UTC` is refused with `no_run`. For one in `America/New_York`, a message
   that's ready on 15 March and expires in 2028 goes on 8 November, when summer time is over.
4. **A send that's logged seconds late can cost a day.** With `1h`, hours of 09:00 to 10:00 and a past
   text on the 10th at 09:00:02, a text that's ready on the 11th at 09:00 goes on the 12th.
5. **A message can be refused when there was a way to send them all.**
   - Two bills that can wait take 09:00 on the 11th and 12th. A visit that needs the 11th, from 12:00
     to 18:00, is refused, since both would have to move.
   - A bill without `can_wait_until` goes on the 11th at 09:07. A card of lower priority in the same
     digest, good from 10:00 to 18:00 that day, is refused. One contact at 10:00 would carry both.

### What was tried
- A new brute-force model, written from README.md and NOTES.md, on 5,000 random requests with 300,107
  messages, of which 6,695 moved. They had ties, digests, several caps and places, clock changes, odd
  offsets and `send_every`. Every line matched, including each refusal's rule and names.
- A 09:00 opening on every day of 2027 and 2050, in all 594 accepted zones, against Python's `zoneinfo`.
  All matched. Both checks used the program's own tz data, 2026f. With 2025b, answers differ for Havana
  in March 2027, because the data does.
- About 190 odd periods, times, dates, zones, numbers, ids, nulls and repeated or unknown fields. Input
  that's empty, cut short, doubled, linked, a folder or the program's own output. A full disk.
- The library from another project, with times up to 16,000 years away and uneven periods.
- Batches of 100,000 customers with each of `1m`, `15m` and `24h`, 1,000 holidays (9 s), and one
  customer with 100,000 past contacts.
