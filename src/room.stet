// Saves messages that a cap refused in a customer's first plan, by moving others that can wait.
import ./calendar { Calendar }
import ./caps { Cap, Contact }
import ./ledger { Ledger }
import ./plan { Decision }

// Returns the final plan. It's in the same order as the first, so a message's index is its turn.
pub fn make_room(
  edit calendar: Calendar,
  caps: [Cap],
  past: [Contact],
  take first: List<Decision>,
  now: Moment,
) -> List<Decision> {
  if first.all(decision => decision.message.can_wait_until is none) { return first }

  history = Ledger.new(caps, past)
  var decisions = save_one(edit calendar, history, first, now) else return first
  loop {
    decisions = save_one(edit calendar, history, decisions, now) else break
  }

  explain(edit calendar, ledger_after(history, decisions), first, decisions, now)
}

// Returns the plan with each moved message's first time, and the rule that now blocks each refusal.
fn explain(
  edit calendar: Calendar,
  ledger: Ledger,
  first: [Decision],
  decisions: [Decision],
  now: Moment,
) -> List<Decision> {
  var explained = List<Decision>()
  for turn, decision in decisions {
    // Only the caps depend on the other contacts.
    outcome = if is_capped(decision) {
      plan.decide(edit calendar, ledger, decisions, decision.message, now)
    } else {
      decision.outcome
    }

    first_time = first[turn].outcome.time()
    moved_from = if outcome.time() == first_time { none } else { first_time }
    explained.push(Decision { message: decision.message, outcome, moved_from })
  }

  explained
}

// Returns the plan with one more message in it, which is the first that can be saved.
fn save_one(
  edit calendar: Calendar,
  history: Ledger,
  decisions: [Decision],
  now: Moment,
) -> List<Decision>? {
  if not decisions.any(is_capped) { return none }

  ledger = ledger_after(history, decisions)
  movable = movable_contacts(decisions)
  for turn, refused in decisions {
    if not is_capped(refused) { continue }

    if plan.choose(edit calendar, ledger, decisions, refused.message, now) is some(outcome) {
      var saved = copy decisions
      saved[turn].outcome = outcome
      return saved
    }

    for lead in reverse movable {
      if try_moving(edit calendar, history, decisions, lead.message.id, turn, now) is some(saved) {
        return saved
      }
    }
  }

  none
}

// Takes out the contact whose scheduled message is `lead`, and lets the message whose turn is
// `refused` choose ahead of that contact's. Returns the new plan if it suits them all.
fn try_moving(
  edit calendar: Calendar,
  history: Ledger,
  decisions: [Decision],
  lead: Str,
  refused: Size,
  now: Moment,
) -> List<Decision>? {
  // The contact's messages count as refused until they've chosen again.
  var trial = copy decisions
  for edit decision in trial {
    if lead_of(decision) == lead { decision.outcome = decisions[refused].outcome }
  }

  var ledger = ledger_after(history, trial)
  _ = try give_time(edit calendar, edit ledger, edit trial, refused, now)
  for turn, decision in decisions {
    if lead_of(decision) != lead { continue }
    at = try give_time(edit calendar, edit ledger, edit trial, turn, now)
    if at >= try decision.message.can_wait_until { return none }
  }

  trial
}

// Lets a message that has no time choose one, and puts it in the plan.
fn give_time(
  edit calendar: Calendar,
  edit ledger: Ledger,
  edit decisions: List<Decision>,
  turn: Size,
  now: Moment,
) -> Moment? {
  message = decisions[turn].message
  outcome = try plan.choose(edit calendar, ledger, decisions, message, now)
  if outcome is :scheduled(at) { ledger.add(Contact { channel: message.channel, at }) }
  decisions[turn].outcome = outcome
  decisions[turn].outcome.time()
}

// Adds the plan's contacts to the past ones.
fn ledger_after(history: Ledger, decisions: [Decision]) -> Ledger {
  var ledger = history
  for decision in decisions {
    if decision.outcome is :scheduled(at) {
      ledger.add(Contact { channel: decision.message.channel, at })
    }
  }

  ledger
}

// Returns the scheduled message of each contact whose messages can all wait.
fn movable_contacts(decisions: [Decision]) -> List<Decision> {
  var fixed = Set<Text>()
  for decision in decisions {
    if decision.message.can_wait_until is none and lead_of(decision) is some(lead) {
      fixed.add(lead)
    }
  }

  decisions.filter(lead => lead.outcome is :scheduled(_) and not fixed.has(lead.message.id))
}

// Returns the id of the scheduled message in the same contact, which may be this one.
fn lead_of(decision: Decision) -> Str? {
  match decision.outcome {
    :scheduled(_) => decision.message.id
    :merged(_, into) => into
    :refused(_) => none
  }
}

fn is_capped(decision: Decision) -> Bool { decision.outcome is :refused(:cap(_)) }
