// Decides what happens to each of one customer's messages.
import json { Json }
import ./calendar { Calendar, is_open }
import ./caps { Cap, Contact }
import ./channel { Channel }
import ./ledger { Ledger }
import ./place { Place }
import ./refusal { Rule, blocking_rule }
import ./search

pub data Message {
  id: Text,
  channel: Channel,
  priority: Int = 0,  // A higher number chooses its time first.
  not_before: Moment? = none,
  expires: Moment,  // It has to go before this.
}

pub Message is Json

pub type Outcome = scheduled(at: Moment) | refused(Rule)

pub data Decision { message: Message, outcome: Outcome }

// Whether `a` chooses its time before `b` does.
fn goes_ahead(a: Message, b: Message) -> Bool {
  a.priority > b.priority or (a.priority == b.priority and a.expires < b.expires)
}

// Returns the decisions in the order that they were made, which is the order of `goes_ahead`.
pub fn plan(
  calendar: Calendar,
  caps: [Cap],
  past: [Contact],
  messages: [Message],
  now: Moment,
) -> List<Decision> {
  // Each message is decided exactly once, and never after one of lower priority.
  claim is_permutation(result.map(decision => decision.message), messages)
  claim every i in 1..result.size { result[i - 1].message.priority >= result[i].message.priority }

  // Each decision is right, given the past contacts and the decisions ahead of it.
  claim every i, decision in result {
    is_right(decision, calendar.places, caps, contacts_after(past, result[..i]), now)
  }

  // No window is over its cap, unless the past contacts put it there and nothing was added.
  claim every cap in caps { is_kept(cap, past, contacts_after(past, result)) }

  var queue = copy messages
  queue.sort_with(goes_ahead)

  var ledger = Ledger.new(caps, past), decisions = List<Decision>()
  for index, message in queue {
    invariant decisions.map(decision => decision.message) == queue[..index]
    invariant ledger.caps == caps and ledger.contacts == contacts_after(past, decisions)
    invariant every i, decision in decisions {
      is_right(decision, calendar.places, caps, contacts_after(past, decisions[..i]), now)
    }

    invariant every cap in caps { is_kept(cap, past, ledger.contacts) }

    decision = Decision { message, outcome: decide(calendar, ledger, message, now) }
    if decision.outcome is :scheduled(at) { ledger.add(Contact { channel: message.channel, at }) }
    decisions.push(decision)
  }

  decisions
}

fn decide(calendar: Calendar, ledger: Ledger, message: Message, now: Moment) -> Outcome {
  claim is_right(
    Decision { message, outcome: result },
    calendar.places,
    ledger.caps,
    ledger.contacts,
    now,
  )

  ready = max(now, message.not_before else now)
  channel = message.channel
  if search.first_permitted(calendar, ledger.tallies, channel, ready, message.expires) is some(at) {
    return :scheduled(at)
  }

  rule = blocking_rule(calendar, ledger.tallies, channel, ready, message.expires)
    else panic("a message with no permitted time is blocked by some rule")
  :refused(rule)
}

// The past contacts, and one more for each message that's scheduled.
pub spec fn contacts_after(past: [Contact], decisions: [Decision]) -> [Contact] {
  last = decisions.last() else return past
  before = contacts_after(past, decisions[..decisions.size - 1])
  if last.outcome is :scheduled(at) {
    before + [Contact { channel: last.message.channel, at }]
  } else {
    before
  }
}

pub spec fn is_kept(cap: Cap, past: [Contact], contacts: [Contact]) -> Bool {
  every start: Moment {
    cap.load(contacts, start) <= max(cap.limit, cap.load(past, start))
  }
}

pub spec fn is_fresh(message: Message, now: Moment, at: Moment) -> Bool {
  now <= at and (message.not_before else at) <= at and at < message.expires
}

// Whether the message could go at `at` as a contact of its own.
pub spec fn may_send(
  message: Message,
  places: [Place],
  caps: [Cap],
  contacts: [Contact],
  now: Moment,
  at: Moment,
) -> Bool {
  is_fresh(message, now, at)
    and is_open(places, message.channel, at)
    and every cap in caps { cap.has_room(contacts, message.channel, at) }
}

pub spec fn is_right(
  decision: Decision,
  places: [Place],
  caps: [Cap],
  contacts: [Contact],
  now: Moment,
) -> Bool {
  message = decision.message
  match decision.outcome {
    :scheduled(at) => may_send(message, places, caps, contacts, now, at) and every t: Moment {
      if t < at { not may_send(message, places, caps, contacts, now, t) }
    }
    :refused(_) => every t: Moment { not may_send(message, places, caps, contacts, now, t) }
  }
}
