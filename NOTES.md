# Notes

## Open questions about the spec
- **Should a message wait for a digest?** The spec asks both for the earliest time and for merging.
  Here the earliest time wins: a message joins a digest only if it can't go sooner alone.
- **Should an urgent message wait so that another isn't refused?** Here it doesn't. Messages choose
  in order of priority, so one with days to spare can take the last slot of one that then expires.
- **What if the past contacts already break a cap?** They can't be undone, so they are accepted, and
  nothing is added to any window that is full or over its cap.
- **Do caps differ by region?** The spec ties only hours to regions. Here every cap applies to every
  customer, and counts each customer apart.

## Rules that must always hold
1. Nobody is contacted in quiet hours or on a holiday, in any of the time zones they might be in.
2. No rolling window holds more contacts than its cap, unless the past contacts alone put it over.
3. Each message is scheduled, merged or refused exactly once.
4. Nothing goes out before it's ready, or once it has expired.
5. A message goes at the earliest time that the rules and the messages ahead of it leave, and is
   refused only if they leave none.
6. A digest really goes out, and holds only messages for one customer, channel and digest name.
7. A refusal names the rule that blocked the message.
