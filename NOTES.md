# Notes

## Open questions about the spec
None.

## Rules that must always hold
1. Nobody is contacted in quiet hours or on a holiday, in any of the time zones they might be in.
2. No rolling window holds more contacts than its cap. Past contacts that already break a cap are
   accepted, and nothing is added to a window that's full or over.
3. Each message is scheduled, merged or refused exactly once.
4. Nothing goes out before it's ready, or once it has expired.
5. With `send_every`, every message that goes out does so at one of the sender's runs, and each
   `moved_from` is a run too. Without it, no message waits for a run or is refused for lack of one.
6. In a customer's first plan, which ignores `can_wait_until`, a message goes at the earliest time
   that the rules above and the messages ahead of it leave, and is refused only if they leave none.
7. A digest really goes out, and holds only messages for one customer, channel and digest name.
   A message with no digest, or an empty one, never merges into another, and none merges into it.
8. A refusal names the rule that blocked the message. If any of the customer's messages was saved,
   that's the rule that blocks it in the final plan, counting all its contacts.
9. Making room loses no message, and moves one only if its customer gets more messages as a result.
   A message without `can_wait_until` keeps its time, and one that's moved goes before its
   `can_wait_until`.
10. A message has `moved_from` just if it had a time in the first plan and ends with another.
11. No request gets a plan if any customer's places name the zone `EST`, `MST`, `GMT` or `Factory`.
12. A long closure, a far expiry, many regions or a banned channel doesn't turn a batch of seconds into
    one of minutes. Speed never changes an answer: a far expiry is honored in full.

## Other rules
Times:
- Hours, cap windows and a message's life include their start and leave out their end. So under a cap
  of one per 24h, two contacts may be exactly 24 hours apart, and a run at the very moment that the
  hours end or the message expires is too late.
- A contact takes no time, so a call may be scheduled just before the hours end.
- Times and periods are exact to the microsecond, in a request and in what's printed. Finer digits are
  dropped, so a send can be less than a microsecond ahead of a `not_before` or a cap that was written
  in nanoseconds.
- A time outside the years 0 to 9999 in UTC is printed with a sign and six digits, as in `+010000`.

Hours and holidays:
- Hours can't wrap past midnight. Write them as two entries.
- Hours follow the wall clock. Those that a clock change skips are lost, and those that it repeats
  come twice.
- A holiday closes the whole local day of its one date, and doesn't recur.
- If several places are quiet, or several holidays fall at once, a refusal names the first that's
  listed. Places go in the customer's order, and then holidays in the region's.

Caps:
- Every cap applies to every customer, whatever their region, and counts each customer apart. It counts
  its channels together, and a limit of 0 bans them.
- A cap's period is elapsed time, in which a day is always 24 hours.
- Only a cap spaces messages out. Without one, several can be scheduled for the same moment.
- A past contact may be dated after `now`, for a send that's already booked. It counts against the
  caps, but no message merges into it.

Digests and making room:
- A message that could go alone at just the time of its digest joins the digest, which has no size limit.
- `can_wait_until` only limits a move. A message may get a later time in the first plan, or as it's saved.
- A message that's taken out takes its earliest time, which may be sooner than the one it had. That has
  to be before its `can_wait_until`, even if it's the very time that it had.

Reading a request:
- `send_every` goes by its length, however it's written, so `120s` and `1d` are accepted. `null` is the
  same as leaving it out.
- An unknown field makes the whole request invalid.
- Region names, cap names and customer ids can't repeat in a request. A message's id only has to differ
  from the same customer's others.
