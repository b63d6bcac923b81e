// What a first plan promises, and the terms that it uses. This is for proofs, and never runs.
part of plan

// What stays the same while one customer's messages are planned.
pub spec data Setting { timetable: Timetable, caps: List<Cap>, past: List<Contact>, now: Moment }

pub spec fn is_right_plan(decisions: [Decision], messages: [Message], setting: Setting) -> Bool {
  decided = decisions.map(decision => decision.message)
  decides_each_once = is_permutation(decided, messages)
  each_is_right = every i, decision in decisions {
    is_right(
      decision,
      setting.timetable,
      setting.caps,
      contacts_after(setting.past, decisions[..i]),
      decisions[..i],
      setting.now,
    )
  }

  // These three are about the harm to a customer, whatever way the times were chosen.
  wakes_nobody = every decision in decisions { is_polite(decision, setting.timetable, setting.now) }
  pesters_nobody = every cap in setting.caps {
    is_kept(cap, setting.past, contacts_after(setting.past, decisions))
  }

  merges_nothing_unasked = every decision in decisions { is_merged_by_choice(decision, decisions) }

  moves_nothing = every decision in decisions { decision.moved_from is none }

  decides_each_once
    and moves_nothing
    and is_in_order(decided, messages)
    and each_is_right
    and wakes_nobody
    and pesters_nobody
    and merges_nothing_unasked
}

// Messages take their turns by higher priority, then sooner expiry, then the order given.
pub spec fn is_in_order(turns: [Message], given: [Message]) -> Bool {
  every j, later in turns {
    every i in 0..j { is_rightly_ahead(turns[i], later, given) }
  }
}

pub spec fn is_rightly_ahead(first: Message, later: Message, given: [Message]) -> Bool {
  if first.priority != later.priority { return first.priority > later.priority }
  if first.expires != later.expires { return first.expires < later.expires }
  appears_before(given, first, later)
}

// The past contacts, and one more for each message that's scheduled.
pub spec fn contacts_after(past: [Contact], decisions: [Decision]) -> [Contact] {
  last = decisions.last() else return past
  before = contacts_after(past, decisions[..decisions.size - 1])
  if last.outcome is :scheduled(at) {
    before + [Contact { channel: last.message.channel, at }]
  } else {
    before
  }
}

// No window is over the cap, unless the past contacts put it there and nothing was added.
pub spec fn is_kept(cap: Cap, past: [Contact], contacts: [Contact]) -> Bool {
  every start: Moment {
    cap.load(contacts, start) <= max(cap.limit, cap.load(past, start))
  }
}

pub spec fn is_fresh(message: Message, now: Moment, at: Moment) -> Bool {
  now <= at and (message.not_before else at) <= at and at < message.expires
}

// Whether the message could go at `at` as a contact of its own.
pub spec fn may_send(
  message: Message,
  timetable: Timetable,
  caps: [Cap],
  contacts: [Contact],
  now: Moment,
  at: Moment,
) -> Bool {
  is_fresh(message, now, at)
    and timetable.allows(message.channel, at)
    and every cap in caps { cap.has_room(contacts, message.channel, at) }
}

// Whether `lead` is a contact at `at` that the message could share.
pub spec fn can_carry(lead: Decision, message: Message, at: Moment) -> Bool {
  lead.outcome == :scheduled(at)
    and lead.message.channel == message.channel
    and message.digest is some(name)
    and name.size > 0
    and lead.message.digest == message.digest
}

pub spec fn may_join(message: Message, ahead: [Decision], now: Moment, at: Moment) -> Bool {
  is_fresh(message, now, at) and any lead in ahead { can_carry(lead, message, at) }
}

// A message goes at the first time that it may, in a digest if there's one at that time. If
// there's no such time, it's refused with the rule that's to blame.
pub spec fn is_right(
  decision: Decision,
  timetable: Timetable,
  caps: [Cap],
  contacts: [Contact],
  ahead: [Decision],
  now: Moment,
) -> Bool {
  message = decision.message
  is_allowed = match decision.outcome {
    :scheduled(at) => may_send(message, timetable, caps, contacts, now, at)
      and not may_join(message, ahead, now, at)
    :merged(at, into) => is_fresh(message, now, at)
      and any lead in ahead { lead.message.id == into and can_carry(lead, message, at) }
    :refused(rule) => {
      ready = max(now, message.not_before else now)
      is_to_blame(rule, timetable, caps, contacts, message.channel, ready, message.expires)
    }
  }

  is_allowed and every t: Moment {
    if t < (decision.outcome.time() else message.expires) {
      not may_send(message, timetable, caps, contacts, now, t)
        and not may_join(message, ahead, now, t)
    }
  }
}

// Whatever goes out, alone or in a digest, is fresh and goes at a run that's open everywhere.
pub spec fn is_polite(decision: Decision, timetable: Timetable, now: Moment) -> Bool {
  at = decision.outcome.time() else return true
  is_fresh(decision.message, now, at) and timetable.allows(decision.message.channel, at)
}

// Two messages go out as one only if somebody wrote a digest name on each of them.
pub spec fn is_merged_by_choice(decision: Decision, decisions: [Decision]) -> Bool {
  :merged(_, into) = decision.outcome else return true
  any lead in decisions {
    lead.message.id == into
      and (lead.message.digest else "") != ""
      and (decision.message.digest else "") != ""
  }
}
