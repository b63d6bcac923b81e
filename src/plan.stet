// Decides what happens to each of one customer's messages.
import json { Json }
import ./calendar { Calendar, is_open }
import ./caps { Cap, Contact }
import ./channel { Channel }
import ./ledger { Ledger }
import ./place { Place }
import ./refusal { Rule, blocking_rule }
import ./search

pub data Message {
  id: Text,
  channel: Channel,
  priority: Int = 0,  // A higher number chooses its time first.
  not_before: Moment? = none,
  expires: Moment,       // It has to go before this.
  digest: Text? = none,  // Messages on one channel that have the same name here can go as one.
}

pub Message is Json

pub type Outcome =
  | scheduled(at: Moment)
  | merged(at: Moment, into: Text)  // It goes in one contact with the scheduled message of this id.
  | refused(Rule)

// When the message reaches the customer, or none if it was refused.
pub fn Outcome.time(self) -> Moment? {
  match self {
    :scheduled(at) | :merged(at, _) => at
    :refused(_) => none
  }
}

pub data Decision { message: Message, outcome: Outcome }

// Whether `a` chooses its time before `b` does.
fn goes_ahead(a: Message, b: Message) -> Bool {
  a.priority > b.priority or (a.priority == b.priority and a.expires < b.expires)
}

// Returns the decisions in the order that they were made, which is the order of `goes_ahead`.
pub fn plan(
  edit calendar: Calendar,
  caps: [Cap],
  past: [Contact],
  messages: [Message],
  now: Moment,
) -> List<Decision> {
  claim identical(calendar.places, old calendar.places)
  claim is_right_plan(result, calendar.places, caps, past, messages, now)

  var queue = copy messages
  queue.sort_with(goes_ahead)

  var ledger = Ledger.new(caps, past), decisions = List<Decision>()
  for index, message in queue {
    invariant decisions.map(decision => decision.message) == queue[..index]
    invariant ledger.caps == caps and ledger.contacts == contacts_after(past, decisions)
    invariant every i, decision in decisions {
      is_right(
        decision,
        calendar.places,
        caps,
        contacts_after(past, decisions[..i]),
        decisions[..i],
        now,
      )
    }

    invariant every decision in decisions { is_polite(decision, calendar.places, now) }

    invariant every cap in caps { is_kept(cap, past, ledger.contacts) }

    decision = Decision { message, outcome: decide(edit calendar, ledger, decisions, message, now) }
    if decision.outcome is :scheduled(at) { ledger.add(Contact { channel: message.channel, at }) }
    decisions.push(decision)
  }

  decisions
}

fn decide(
  edit calendar: Calendar,
  ledger: Ledger,
  ahead: [Decision],
  message: Message,
  now: Moment,
) -> Outcome {
  claim identical(calendar.places, old calendar.places)
  claim is_right(
    Decision { message, outcome: result },
    calendar.places,
    ledger.caps,
    ledger.contacts,
    ahead,
    now,
  )

  channel = message.channel
  ready = max(now, message.not_before else now)
  digest = first_digest(ahead, message, ready)

  // A message goes alone only if that's sooner than its digest.
  until = digest?.at else message.expires
  if search.first_permitted(edit calendar, ledger.tallies, channel, ready, until) is some(at) {
    return :scheduled(at)
  }

  if digest is some(found) { return :merged(found.at, found.lead) }

  rule = blocking_rule(edit calendar, ledger.tallies, channel, ready, message.expires)
    else panic("a message with no permitted time is blocked by some rule")
  :refused(rule)
}

// `lead` is the id of the scheduled message that the others go with.
data Digest { at: Moment, lead: Text }

// Returns the soonest contact that's already planned and that the message can share.
fn first_digest(ahead: [Decision], message: Message, ready: Moment) -> Digest? {
  claim if result is some(digest) {
    ready <= digest.at < message.expires and any lead in ahead {
      lead.message.id == digest.lead and can_carry(lead, message, digest.at)
    }
  }

  claim every lead in ahead {
    every t: Moment {
      if ready <= t < (result?.at else message.expires) { not can_carry(lead, message, t) }
    }
  }

  if message.digest is none { return none }

  var first: Digest? = none
  for lead in ahead {
    :scheduled(at) = lead.outcome else continue
    is_sooner = ready <= at < (first?.at else message.expires)
    if is_sooner
        and lead.message.channel == message.channel
        and lead.message.digest == message.digest {
      first = Digest { at, lead: lead.message.id }
    }
  }

  first
}

// What a plan promises. The rest of this file is the terms that it uses, and never runs.
pub spec fn is_right_plan(
  decisions: [Decision],
  places: [Place],
  caps: [Cap],
  past: [Contact],
  messages: [Message],
  now: Moment,
) -> Bool {
  decides_each_once = is_permutation(decisions.map(decision => decision.message), messages)
  is_in_priority_order = every i in 1..decisions.size {
    decisions[i - 1].message.priority >= decisions[i].message.priority
  }

  each_is_right = every i, decision in decisions {
    is_right(decision, places, caps, contacts_after(past, decisions[..i]), decisions[..i], now)
  }

  // These two are about the harm to a customer, whatever way the times were chosen.
  wakes_nobody = every decision in decisions { is_polite(decision, places, now) }
  pesters_nobody = every cap in caps { is_kept(cap, past, contacts_after(past, decisions)) }

  decides_each_once and is_in_priority_order and each_is_right and wakes_nobody and pesters_nobody
}

// The past contacts, and one more for each message that's scheduled.
pub spec fn contacts_after(past: [Contact], decisions: [Decision]) -> [Contact] {
  last = decisions.last() else return past
  before = contacts_after(past, decisions[..decisions.size - 1])
  if last.outcome is :scheduled(at) {
    before + [Contact { channel: last.message.channel, at }]
  } else {
    before
  }
}

// No window is over the cap, unless the past contacts put it there and nothing was added.
pub spec fn is_kept(cap: Cap, past: [Contact], contacts: [Contact]) -> Bool {
  every start: Moment {
    cap.load(contacts, start) <= max(cap.limit, cap.load(past, start))
  }
}

pub spec fn is_fresh(message: Message, now: Moment, at: Moment) -> Bool {
  now <= at and (message.not_before else at) <= at and at < message.expires
}

// Whether the message could go at `at` as a contact of its own.
pub spec fn may_send(
  message: Message,
  places: [Place],
  caps: [Cap],
  contacts: [Contact],
  now: Moment,
  at: Moment,
) -> Bool {
  is_fresh(message, now, at)
    and is_open(places, message.channel, at)
    and every cap in caps { cap.has_room(contacts, message.channel, at) }
}

// Whether `lead` is a contact at `at` that the message could share.
pub spec fn can_carry(lead: Decision, message: Message, at: Moment) -> Bool {
  lead.outcome == :scheduled(at)
    and lead.message.channel == message.channel
    and message.digest is not none
    and lead.message.digest == message.digest
}

pub spec fn may_join(message: Message, ahead: [Decision], now: Moment, at: Moment) -> Bool {
  is_fresh(message, now, at) and any lead in ahead { can_carry(lead, message, at) }
}

// A message goes at the first time that it may, in a digest if there's one at that time.
pub spec fn is_right(
  decision: Decision,
  places: [Place],
  caps: [Cap],
  contacts: [Contact],
  ahead: [Decision],
  now: Moment,
) -> Bool {
  message = decision.message
  is_allowed = match decision.outcome {
    :scheduled(at) =>
      may_send(message, places, caps, contacts, now, at) and not may_join(message, ahead, now, at)
    :merged(at, into) => is_fresh(message, now, at)
      and any lead in ahead { lead.message.id == into and can_carry(lead, message, at) }
    :refused(_) => true
  }

  is_allowed and every t: Moment {
    if t < (decision.outcome.time() else message.expires) {
      not may_send(message, places, caps, contacts, now, t) and not may_join(message, ahead, now, t)
    }
  }
}

// Whatever goes out, alone or in a digest, is fresh and goes at a time that's open everywhere.
pub spec fn is_polite(decision: Decision, places: [Place], now: Moment) -> Bool {
  at = decision.outcome.time() else return true
  is_fresh(decision.message, now, at) and is_open(places, decision.message.channel, at)
}
