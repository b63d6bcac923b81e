// Saves messages that a cap refused in a customer's first plan, by moving others that can wait.
//
// `save_one` goes through the three steps in README.md: a refused message chooses again, then each
// movable contact is tried, and `try_moving` takes that contact out and lets its messages choose.
import ./calendar { Calendar }
import ./caps { Cap, Contact }
import ./ledger { Ledger }
import ./plan { Decision, Setting, contacts_after }
import ./refusal { is_to_blame }
import ./timetable { Timetable }

part promises/room, proofs/room

// Returns the final plan. It's in the same order as the first, so a message's index is its turn.
pub fn make_room(
  edit calendar: Calendar,
  caps: [Cap],
  past: [Contact],
  take first: List<Decision>,
  now: Moment,
) -> List<Decision> {
  spec setting = Setting { timetable: (old calendar).timetable, caps, past, now }

  proved require keeps_rules(first, setting)
  proved require every decision in first {
    decision.moved_from is none and is_settled(decision, calendar.timetable, now)
  }

  claim identical(calendar.timetable, old calendar.timetable)
  claim is_right_final_plan(result, first, setting)

  can_wait = first.any(decision => decision.message.can_wait_until is not none)
  if not can_wait or not first.any(is_capped) { return first }

  past_ledger = Ledger.new(caps, past)
  var decisions = copy first
  if not save_one(edit calendar, past_ledger, edit decisions, now) { return first }
  loop {
    decreases refusals(decisions)

    // Each save leaves a plan that could go out as it is.
    invariant saves_more(first, decisions, setting)

    if not save_one(edit calendar, past_ledger, edit decisions, now) { break }
  }

  explain(edit calendar, past_ledger, first, decisions, now)
}

// Saves the first message that can be saved. Returns false if there's none.
fn save_one(
  edit calendar: Calendar,
  past: Ledger,
  edit decisions: List<Decision>,
  now: Moment,
) -> Bool {
  spec setting = setting_of(old calendar, past, now)

  proved require keeps_rules(decisions, setting)
  claim identical(calendar.timetable, old calendar.timetable)
  claim if result { saves_more(old decisions, decisions, setting) }
  claim if not result {
    decisions == old decisions
      and every decision in decisions { is_stuck(decision, decisions, setting) }
  }

  if not decisions.any(is_capped) { return false }

  var ledger = ledger_after(past, decisions)
  movable = movable_contacts(decisions)
  for turn in 0..decisions.size {
    // Nothing changes until a message is saved.
    invariant decisions == old decisions and ledger.caps == past.caps
    invariant ledger.contacts == contacts_after(past.contacts, decisions)
    invariant every tried in decisions[..turn] { is_stuck(tried, decisions, setting) }

    if not is_capped(decisions[turn]) { continue }

    // No move can save a message that a ban or the past contacts leave no time by themselves.
    if plan.choose(edit calendar, past, [], decisions[turn].message, now) is none {
      proof stuck_in_any_plan(decisions[turn], decisions, setting)
      continue
    }

    // Step 1: it chooses again with nothing moved.
    if give_time(edit calendar, past, edit ledger, edit decisions, turn, now) is not none {
      return true
    }

    // Step 2: each movable contact is tried, in reverse turn order.
    for lead in reverse movable {
      if try_moving(edit calendar, past, decisions, lead, turn, now) is some(saved) {
        decisions = saved
        return true
      }
    }
  }

  false
}

// Step 3: takes out the contact whose scheduled message is `lead`, and lets the message whose turn
// is `refused` choose ahead of that contact's. Returns the new plan if it suits them all.
fn try_moving(
  edit calendar: Calendar,
  past: Ledger,
  decisions: [Decision],
  lead: Str,
  refused: Size,
  now: Moment,
) -> List<Decision>? {
  spec setting = setting_of(old calendar, past, now)

  proved require refused < decisions.size and is_capped(decisions[refused])
  proved require keeps_rules(decisions, setting)
  claim identical(calendar.timetable, old calendar.timetable)
  claim if result is some(saved) { saves_more(decisions, saved, setting) }

  // The contact's messages count as refused until they've chosen again.
  var trial = copy decisions
  for edit decision in trial {
    if lead_of(decision) == lead { decision.outcome = decisions[refused].outcome }
  }

  proof taking_out_keeps_rules(lead, decisions, trial, setting)

  var ledger = ledger_after(past, trial)
  _ = try give_time(edit calendar, past, edit ledger, edit trial, refused, now)
  for turn, decision in decisions {
    // The trial breaks no rule, even while some of its messages have yet to choose.
    invariant keeps_rules(trial, setting)

    // The ledger has the trial's contacts, though no longer in turn order.
    invariant loads_match(ledger.contacts, contacts_after(past.contacts, trial))
    invariant trial.size == decisions.size and trial[refused].outcome is not :refused(_)
    invariant every i, before in decisions {
      if i >= turn and lead_of(before) == lead {
        trial[i].message == before.message and trial[i].outcome is :refused(_)
      } else {
        is_no_worse_off(before, trial[i])
      }
    }

    if lead_of(decision) != lead { continue }
    at = try give_time(edit calendar, past, edit ledger, edit trial, turn, now)
    if at >= try decision.message.can_wait_until { return none }
  }

  // One refused message has a time now, and no other has lost its own.
  proof count_falls(decisions, trial, decision => decision.outcome is :refused(_))
  trial
}

// Lets a message that has no time choose one, and puts it in the plan and in the plan's ledger.
fn give_time(
  edit calendar: Calendar,
  past: Ledger,
  edit ledger: Ledger,
  edit decisions: List<Decision>,
  turn: Size,
  now: Moment,
) -> Moment? {
  spec setting = setting_of(old calendar, past, now)

  proved require turn < decisions.size and decisions[turn].outcome is :refused(_)
  proved require keeps_rules(decisions, setting)
  proved require ledger.caps == past.caps
    and loads_match(ledger.contacts, contacts_after(past.contacts, decisions))
  claim identical(calendar.timetable, old calendar.timetable) and ledger.caps == old ledger.caps
  claim keeps_rules(decisions, setting)
  claim loads_match(ledger.contacts, contacts_after(past.contacts, decisions))
  claim decisions.size == old decisions.size
  claim decisions == (old decisions).with_item_at(turn, decisions[turn])
  claim decisions[turn].message == old decisions[turn].message
    and decisions[turn].outcome.time() == result
  claim if result is none {
    decisions == old decisions and ledger.contacts == old ledger.contacts
  }

  claim if result is none and ledger.contacts == contacts_after(past.contacts, decisions) {
    is_stuck(decisions[turn], decisions, setting)
  }

  message = decisions[turn].message
  outcome = try plan.choose(edit calendar, ledger, decisions, message, now)
  proof {
    placed = Decision { ..decisions[turn], outcome }
    placing_adds_contact(decisions, turn, placed, past.contacts, ledger.contacts)
    placing_keeps_rules(decisions, turn, placed, ledger.contacts, setting)
  }

  if outcome is :scheduled(at) { ledger.add(Contact { channel: message.channel, at }) }
  decisions[turn].outcome = outcome
  decisions[turn].outcome.time()
}

// Returns the plan with each moved message's first time, and the rule that now blocks each refusal.
fn explain(
  edit calendar: Calendar,
  past: Ledger,
  first: [Decision],
  decisions: [Decision],
  now: Moment,
) -> List<Decision> {
  spec setting = setting_of(old calendar, past, now)

  proved require keeps_rules(decisions, setting)
  proved require is_no_worse(first, decisions)
  proved require every decision in decisions {
    is_stuck(decision, decisions, setting) and is_settled(decision, calendar.timetable, now)
  }

  claim identical(calendar.timetable, old calendar.timetable)
  claim sends_the_same(decisions, result)
  claim keeps_rules(result, setting)
  claim refusals(result) <= refusals(decisions)
  claim every turn, decision in result {
    reports_move(first[turn], decision) and is_rightly_refused(decision, result, setting)
  }

  ledger = ledger_after(past, decisions)
  var explained = List<Decision>()
  for turn, decision in decisions {
    invariant explained.size == turn
    invariant every i, done in explained {
      goes_alike(decisions[i], done) and reports_move(first[i], done)
    }

    invariant every done in explained { is_rightly_refused(done, decisions, setting) }

    // Only the caps depend on the other contacts.
    outcome = if is_capped(decision) {
      plan.decide(edit calendar, ledger, decisions, decision.message, now)
    } else {
      decision.outcome
    }

    first_time = first[turn].outcome.time()
    moved_from = if outcome.time() == first_time { none } else { first_time }
    explained.push(Decision { message: decision.message, outcome, moved_from })
    proof settled_refusal_stands(explained[turn], decisions, setting)
  }

  proof explaining_changes_nothing(decisions, explained, setting)
  explained
}

// Adds the plan's contacts to the past ones.
fn ledger_after(past: Ledger, decisions: [Decision]) -> Ledger {
  claim result.caps == past.caps
  claim result.contacts == contacts_after(past.contacts, decisions)

  var ledger = past
  for decision in decisions {
    if decision.outcome is :scheduled(at) {
      ledger.add(Contact { channel: decision.message.channel, at })
    }
  }

  ledger
}

// Returns the id of the scheduled message of each contact whose messages can all wait.
fn movable_contacts(decisions: [Decision]) -> List<Text> {
  var fixed = Set<Str>()
  for decision in decisions {
    if decision.message.can_wait_until is none and lead_of(decision) is some(lead) {
      fixed.add(lead)
    }
  }

  decisions.filter_map(lead => {
    is_movable = lead.outcome is :scheduled(_) and not fixed.has(lead.message.id)
    if is_movable { some(lead.message.id) } else { none }
  })
}

// Returns the id of the scheduled message in the same contact, which may be this one.
fn lead_of(decision: Decision) -> Str? {
  match decision.outcome {
    :scheduled(_) => decision.message.id
    :merged(_, into) => into
    :refused(_) => none
  }
}

fn is_capped(decision: Decision) -> Bool { decision.outcome is :refused(:cap(_)) }
