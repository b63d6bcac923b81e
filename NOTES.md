# Notes

## Open questions about the spec
None.

## Rules that must always hold
1. Nobody is contacted in quiet hours or on a holiday, in any of the time zones they might be in.
2. No rolling window holds more contacts than its cap, unless the past contacts alone put it over.
3. Each message is scheduled, merged or refused exactly once.
4. Nothing goes out before it's ready, or once it has expired.
5. In a customer's first plan, which ignores `can_wait_until`, a message goes at the earliest time
   that the rules and the messages ahead of it leave, and is refused only if they leave none.
6. A digest really goes out, and holds only messages for one customer, channel and digest name.
   A message with no digest, or an empty one, never merges into another, and none merges into it.
7. A refusal names the rule that blocked the message. If any of the customer's messages was saved,
   that's the rule that blocks it in the final plan, counting all its contacts.
8. No request gets a plan if any customer's places name the zone `EST`, `MST`, `GMT` or `Factory`.
9. Making room never loses a message: each that goes in the first plan goes in the final one.
10. A message without `can_wait_until` keeps its time. One that's moved goes before its
    `can_wait_until`, and only for a customer who gets more messages as a result.
11. A message has `moved_from` just if it had a time in the first plan and ends with another.
12. With `send_every`, every message that goes out does so at one of the sender's runs, and each
    `moved_from` is a run too. The runs are among the rules that 5 and 7 speak of.
13. Without `send_every`, no message waits for a run or is refused for lack of one.
14. A long closure, a far expiry, many regions or a banned channel doesn't turn a batch of seconds into
    one of minutes. Speed never changes an answer: a far expiry is honored in full.

## Other rules
- Hours, cap windows and a message's life include their start and leave out their end. So under a cap
  of one per 24h, two contacts may be exactly 24 hours apart.
- Times and periods are exact to the microsecond, in a request and in what's printed. Finer digits are
  dropped, so a send can be less than a microsecond ahead of a `not_before` or a cap that was written
  in nanoseconds.
- In a period, `m` is minutes, and there's no unit for a month: `1M`, `1mo` and `1 month` are refused.
- A time outside the years 0 to 9999 in UTC is printed with a sign and six digits, as in `+010000`.
- Hours can't wrap past midnight. Write them as two entries.
- Hours follow the wall clock. Those that a clock change skips are lost, and those that it repeats
  come twice. A cap's period is elapsed time, in which a day is always 24 hours.
- A holiday closes the whole local day of its one date, and doesn't recur.
- A cap counts its channels together. A limit of 0 bans them.
- Caps don't differ by region. Every cap applies to every customer, and counts each customer apart.
- Past contacts that already break a cap are accepted. Nothing is added to a window that's full or over.
- An urgent message waits so that another can go only if it has `can_wait_until`. Without it, one
  with days to spare can take the last slot of one that then expires.
- If several places are quiet, or on holiday at once, a refusal names the first that's listed.
- Only a cap spaces messages out. Without one, several can be scheduled for the same moment.
- A past contact may be dated after `now`, for a send that's already booked. It counts against the
  caps, but it never moves, and no message merges into it.
- A message doesn't wait for a digest if it can go sooner alone. On a tie, it joins the digest.
- A digest has no size limit. In the first plan, a message never moves one that was decided ahead of it.
- `can_wait_until` only limits a move. A message may get a later time in the first plan, or as it's saved.
- A message that's taken out has to get a time before its `can_wait_until`, even if that's the time it had.
- A message that's taken out takes its earliest time, which may be sooner than the one it had.
- A contact takes no time, so a call may be scheduled just before the hours end.
- No time in a request is rounded to a run. A past contact counts from when it's dated, and a run at
  the very moment of `expires`, of `can_wait_until` or of the hours' end is too late.
- `send_every` goes by its length, however it's written, so `120s` and `1d` are accepted. `null` is the
  same as leaving it out.
- One mistake makes the whole request invalid: an unknown field, region or zone, a customer with no
  places, an empty list of channels or days, or a repeated region name, cap name, customer id or, for
  one customer, message id.
