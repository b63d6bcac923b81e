// Why a plan keeps the rules as its contacts are taken out and put in.
part of room

// The calendar and the ledger of past contacts hold all of the setting but `now`.
spec fn setting_of(calendar: Calendar, past: Ledger, now: Moment) -> Setting {
  Setting { timetable: calendar.timetable, caps: past.caps, past: past.contacts, now }
}

// Whether the later plan has more messages in it, and could go out in place of the earlier one.
spec fn saves_more(before: [Decision], after: [Decision], setting: Setting) -> Bool {
  keeps_rules(after, setting) and is_no_worse(before, after) and refusals(after) < refusals(before)
}

// Whether the later plan is fair to each message, and leaves its remaining refusals as they were.
spec fn is_no_worse(before: [Decision], after: [Decision]) -> Bool {
  after.size == before.size
    and every turn, decision in after { is_no_worse_off(before[turn], decision) }
}

spec fn is_no_worse_off(before: Decision, after: Decision) -> Bool {
  is_fair(before, after) and (after.outcome is not :refused(_) or after.outcome == before.outcome)
}

spec fn counts_against(decision: Decision, cap: Cap, start: Moment) -> Bool {
  decision.outcome is :scheduled(at)
    and cap.channels.has(decision.message.channel)
    and cap.window_holds(start, at)
}

spec fn planned_load(cap: Cap, decisions: [Decision], start: Moment) -> Int {
  decisions.count(decision => counts_against(decision, cap, start))
}

// Whether the two lists of contacts fill every window alike, whatever their order.
spec fn loads_match(a: [Contact], b: [Contact]) -> Bool {
  opaque

  every cap: Cap {
    every start: Moment { cap.load(a, start) == cap.load(b, start) }
  }
}

proof fn load_adds_up(cap: Cap, past: [Contact], decisions: [Decision], start: Moment) {
  claim cap.load(contacts_after(past, decisions), start)
    == cap.load(past, start) + planned_load(cap, decisions, start)

  if decisions.size > 0 {
    load_adds_up(cap, past, decisions[..decisions.size - 1], start)
  }
}

proof fn count_falls(before: [Decision], after: [Decision], passes: fn(Decision) -> Bool) {
  require after.size == before.size
  require every turn, decision in after { passes(before[turn]) or not passes(decision) }
  claim after.count(passes) <= before.count(passes)
  claim every turn, decision in after {
    if passes(before[turn]) and not passes(decision) { after.count(passes) < before.count(passes) }
  }

  if after.size > 0 {
    count_falls(before[..after.size - 1], after[..after.size - 1], passes)
  }
}

spec fn is_taken_out(lead: Str, before: [Decision], after: [Decision]) -> Bool {
  after.size == before.size and every turn, decision in after {
    decision.message == before[turn].message
      and if lead_of(before[turn]) == lead {
        decision.outcome is :refused(_)
      } else {
        decision == before[turn]
      }
  }
}

proof fn taking_out_keeps_rules(
  lead: Str,
  before: [Decision],
  after: [Decision],
  setting: Setting,
) {
  require keeps_rules(before, setting), is_taken_out(lead, before, after)
  claim keeps_rules(after, setting)

  prove every decision in after { plan.is_polite(decision, setting.timetable, setting.now) }

  prove every cap in setting.caps {
    every start: Moment {
      cap.load(contacts_after(setting.past, after), start)
        <= cap.load(contacts_after(setting.past, before), start)
    }
  } by {
    load_adds_up(cap, setting.past, before, start)
    load_adds_up(cap, setting.past, after, start)
  }
}

// A message that had no time adds its own contact, if it's scheduled, and changes no other.
proof fn placing_adds_contact(
  before: [Decision],
  turn: Int,
  placed: Decision,
  past: [Contact],
  contacts: [Contact],
) {
  require 0 <= turn < before.size, before[turn].outcome is :refused(_)
  require loads_match(contacts, contacts_after(past, before))
  claim loads_match(
    contacts_after(contacts, [placed]),
    contacts_after(past, before.with_item_at(turn, placed)),
  )

  after = before.with_item_at(turn, placed)
  prove every cap: Cap {
    every start: Moment {
      cap.load(contacts_after(contacts, [placed]), start)
        == cap.load(contacts_after(past, after), start)
    }
  } by {
    load_adds_up(cap, past, after, start)
  }
}

proof fn placing_keeps_rules(
  before: [Decision],
  turn: Int,
  placed: Decision,
  contacts: [Contact],
  setting: Setting,
) {
  require 0 <= turn < before.size, before[turn].outcome is :refused(_)
  require keeps_rules(before, setting)
  require loads_match(contacts, contacts_after(setting.past, before))
  require plan.is_right(placed, setting.timetable, setting.caps, contacts, before, setting.now)
  claim keeps_rules(before.with_item_at(turn, placed), setting)

  after = before.with_item_at(turn, placed)
  placing_adds_contact(before, turn, placed, setting.past, contacts)

  prove every cap in setting.caps {
    plan.is_kept(cap, setting.past, contacts_after(setting.past, after))
  } by {
    prove plan.is_kept(cap, setting.past, contacts_after(contacts, [placed]))
  }
}

// If a cap refused the message, it has no time in this plan with nothing moved.
spec fn is_stuck(decision: Decision, decisions: [Decision], setting: Setting) -> Bool {
  decision.outcome is not :refused(:cap(_)) or every t: Moment {
    not plan.may_send(
      decision.message,
      setting.timetable,
      setting.caps,
      contacts_after(setting.past, decisions),
      setting.now,
      t,
    ) and not plan.may_join(decision.message, decisions, setting.now, t)
  }
}

// More contacts leave no more room, and a digest's own contact had to fit among the past ones.
proof fn stuck_in_any_plan(decision: Decision, decisions: [Decision], setting: Setting) {
  require keeps_rules(decisions, setting)
  require every t: Moment {
    not plan.may_send(
      decision.message, setting.timetable, setting.caps, setting.past, setting.now, t,
    )
  }

  claim is_stuck(decision, decisions, setting)

  prove every cap in setting.caps {
    every start: Moment {
      cap.load(contacts_after(setting.past, decisions), start)
        == cap.load(setting.past, start) + planned_load(cap, decisions, start)
    }
  } by {
    load_adds_up(cap, setting.past, decisions, start)
  }

  // A digest that the message could join is at a time that it could have had by itself.
  prove every lead in decisions {
    if lead.outcome is :scheduled(at) {
      setting.timetable.allows(lead.message.channel, at)
        and every cap in setting.caps { cap.has_room(setting.past, lead.message.channel, at) }
    }
  }
}

proof fn settled_refusal_stands(decision: Decision, decisions: [Decision], setting: Setting) {
  require keeps_rules(decisions, setting)
  claim if is_settled(decision, setting.timetable, setting.now) and not is_capped(decision) {
    is_rightly_refused(decision, decisions, setting)
  }
}

spec fn goes_alike(a: Decision, b: Decision) -> Bool {
  a.message == b.message
    and (a.outcome == b.outcome or (a.outcome is :refused(_) and b.outcome is :refused(_)))
}

spec fn sends_the_same(before: [Decision], after: [Decision]) -> Bool {
  after.size == before.size and every turn, decision in after { goes_alike(before[turn], decision) }
}

proof fn same_contacts(before: [Decision], after: [Decision], past: [Contact]) {
  require sends_the_same(before, after)
  claim contacts_after(past, after) == contacts_after(past, before)

  if after.size > 0 {
    same_contacts(before[..after.size - 1], after[..after.size - 1], past)
  }
}

proof fn explaining_changes_nothing(before: [Decision], after: [Decision], setting: Setting) {
  require sends_the_same(before, after), keeps_rules(before, setting)
  require every decision in after { is_rightly_refused(decision, before, setting) }

  claim keeps_rules(after, setting) and refusals(after) <= refusals(before)
  claim every decision in after { is_rightly_refused(decision, after, setting) }

  same_contacts(before, after, setting.past)
}

pub proof fn first_plan_keeps_rules(first: [Decision], messages: [plan.Message], setting: Setting) {
  require plan.is_right_plan(first, messages, setting)
  claim keeps_rules(first, setting)
  claim every decision in first {
    decision.moved_from is none and is_settled(decision, setting.timetable, setting.now)
  }
}
