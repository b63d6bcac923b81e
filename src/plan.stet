// Makes the first plan for one customer's messages, in which none waits for another.
import json { Json }
import ./calendar { Calendar }
import ./caps { Cap, Contact }
import ./channel { Channel }
import ./ledger { Ledger }
import ./refusal { Rule, blocking_rule, is_to_blame }
import ./search
import ./timetable { Timetable }

part promises/plan

pub data Message {
  id: Text,
  channel: Channel,
  priority: Int = 0,  // A higher number chooses its time first.
  not_before: Moment? = none,
  expires: Moment,       // It has to go before this.
  digest: Text? = none,  // Messages on one channel with the same name, if not "", can go as one.

  // It may be moved to save another message, so long as it still goes before this.
  can_wait_until: Moment? = none,
}

pub Message is Json

pub fn ready_time(message: Message, now: Moment) -> Moment { max(now, message.not_before else now) }

pub type Outcome =
  | scheduled(at: Moment)
  | merged(at: Moment, into: Text)  // It goes in one contact with the scheduled message of this id.
  | refused(Rule)

// When the message reaches the customer, or none if it was refused.
pub fn Outcome.time(self) -> Moment? {
  match self {
    :scheduled(at) | :merged(at, _) => at
    :refused(_) => none
  }
}

pub data Decision {
  message: Message,
  outcome: Outcome,
  moved_from: Moment? = none,  // Its time in the first plan, if it ends with a different one.
}

// Whether `a` chooses its time before `b` does.
fn goes_ahead(a: Message, b: Message) -> Bool {
  a.priority > b.priority or (a.priority == b.priority and a.expires < b.expires)
}

fn in_turn_order(messages: [Message]) -> List<Message> {
  claim is_permutation(result, messages) and is_in_order(result, messages)

  var queue = copy messages
  queue.sort_with(goes_ahead)
  queue
}

// Returns the decisions in the order that they were made, which is the order of `goes_ahead`.
pub fn plan(
  edit calendar: Calendar,
  caps: [Cap],
  past: [Contact],
  messages: [Message],
  now: Moment,
) -> List<Decision> {
  claim identical(calendar.timetable, old calendar.timetable)
  claim is_right_plan(result, messages, Setting { timetable: calendar.timetable, caps, past, now })

  queue = in_turn_order(messages)
  var ledger = Ledger.new(caps, past), decisions = List<Decision>()
  for index, message in queue {
    invariant decisions.map(decision => decision.message) == queue[..index]
    invariant ledger.caps == caps and ledger.contacts == contacts_after(past, decisions)
    invariant every i, decision in decisions {
      is_right(
        decision,
        calendar.timetable,
        caps,
        contacts_after(past, decisions[..i]),
        decisions[..i],
        now,
      )
    }

    invariant every decision in decisions { is_polite(decision, calendar.timetable, now) }

    invariant every cap in caps { is_kept(cap, past, ledger.contacts) }

    decision = Decision { message, outcome: decide(edit calendar, ledger, decisions, message, now) }
    if decision.outcome is :scheduled(at) { ledger.add(Contact { channel: message.channel, at }) }
    decisions.push(decision)
  }

  decisions
}

// Returns the message's choice, or else the rule that leaves it none.
pub fn decide(
  edit calendar: Calendar,
  ledger: Ledger,
  planned: [Decision],
  message: Message,
  now: Moment,
) -> Outcome {
  claim identical(calendar.timetable, old calendar.timetable)
  claim is_right(
    Decision { message, outcome: result },
    calendar.timetable,
    ledger.caps,
    ledger.contacts,
    planned,
    now,
  )

  if choose(edit calendar, ledger, planned, message, now) is some(outcome) { return outcome }

  rule = blocking_rule(
    edit calendar,
    ledger,
    message.channel,
    ready_time(message, now),
    message.expires,
  ) else panic("a message with no permitted time is blocked by some rule")
  :refused(rule)
}

// Gives the message its earliest time, alone or in a planned digest. Returns none if there's none.
pub fn choose(
  edit calendar: Calendar,
  ledger: Ledger,
  planned: [Decision],
  message: Message,
  now: Moment,
) -> Outcome? {
  claim identical(calendar.timetable, old calendar.timetable)
  claim if result is some(outcome) {
    outcome is not :refused(_)
      and is_right(
        Decision { message, outcome },
        calendar.timetable,
        ledger.caps,
        ledger.contacts,
        planned,
        now,
      )
  }

  claim if result is none {
    every t: Moment {
      not may_send(message, calendar.timetable, ledger.caps, ledger.contacts, now, t)
        and not may_join(message, planned, now, t)
    }
  }

  channel = message.channel
  ready = ready_time(message, now)
  digest = first_digest(planned, message, ready)

  // A message goes alone only if that's sooner than its digest.
  until = digest?.at else message.expires
  if search.first_permitted(edit calendar, ledger.tallies, channel, ready, until) is some(at) {
    return :scheduled(at)
  }

  found = try digest
  :merged(found.at, found.lead)
}

// `lead` is the id of the scheduled message that the others go with.
data Digest { at: Moment, lead: Text }

// Returns the soonest contact that's already planned and that the message can share.
fn first_digest(planned: [Decision], message: Message, ready: Moment) -> Digest? {
  claim if result is some(digest) {
    ready <= digest.at < message.expires and any lead in planned {
      lead.message.id == digest.lead and can_carry(lead, message, digest.at)
    }
  }

  claim every lead in planned {
    every t: Moment {
      if ready <= t < (result?.at else message.expires) { not can_carry(lead, message, t) }
    }
  }

  // An export often writes "" where it has no value.
  if message.digest is none or message.digest == "" { return none }

  var first: Digest? = none
  for lead in planned {
    :scheduled(at) = lead.outcome else continue
    is_sooner = ready <= at < (first?.at else message.expires)
    if is_sooner
        and lead.message.channel == message.channel
        and lead.message.digest == message.digest {
      first = Digest { at, lead: lead.message.id }
    }
  }

  first
}
