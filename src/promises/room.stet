// What making room promises, and the terms that it uses. All of this is for proofs, and never runs.
part of room

// These are about the harm that moving could do, whichever contacts were chosen to move.
pub spec fn is_right_final_plan(
  decisions: [Decision],
  first: [Decision],
  setting: Setting,
) -> Bool {
  wrongs_no_message = decisions.size == first.size and every turn, decision in decisions {
    is_fair(first[turn], decision) and reports_move(first[turn], decision)
  }

  merges_nothing_unasked = every decision in decisions {
    plan.is_merged_by_choice(decision, decisions)
  }

  was_asked_for = any decision in first { decision.message.can_wait_until is not none }
  sends_more = refusals(decisions) < refusals(first)
  refusals_stand = every decision in decisions { is_rightly_refused(decision, decisions, setting) }

  wrongs_no_message
    and keeps_rules(decisions, setting)
    and merges_nothing_unasked
    and (decisions == first or (was_asked_for and sends_more and refusals_stand))
}

// A message that had a time still goes, either then or before its `can_wait_until`.
pub spec fn is_fair(before: Decision, after: Decision) -> Bool {
  if after.message != before.message { return false }
  was = before.outcome.time() else return true
  at = after.outcome.time() else return false
  at == was or (before.message.can_wait_until is some(limit) and at < limit)
}

pub spec fn reports_move(before: Decision, after: Decision) -> Bool {
  if before.outcome.time() is some(was) and after.outcome.time() != was {
    after.moved_from == was
  } else {
    after.moved_from is none
  }
}

pub spec fn refusals(decisions: [Decision]) -> Int {
  decisions.count(decision => decision.outcome is :refused(_))
}

// The rules on hours, holidays, readiness, expiry, digests and caps.
pub spec fn keeps_rules(decisions: [Decision], setting: Setting) -> Bool {
  opaque

  wakes_nobody = every decision in decisions {
    plan.is_polite(decision, setting.timetable, setting.now)
  }

  strands_nothing = every decision in decisions { is_carried(decision, decisions) }
  pesters_nobody = every cap in setting.caps {
    plan.is_kept(cap, setting.past, contacts_after(setting.past, decisions))
  }

  wakes_nobody and strands_nothing and pesters_nobody
}

// A merged message goes with one that's really scheduled then, before or after it in turn order.
pub spec fn is_carried(decision: Decision, decisions: [Decision]) -> Bool {
  :merged(at, into) = decision.outcome else return true
  any lead in decisions {
    lead.message.id == into and plan.can_carry(lead, decision.message, at)
  }
}

// With all of the plan's contacts, a refused message has no time, and names the rule to blame.
pub spec fn is_rightly_refused(
  decision: Decision,
  decisions: [Decision],
  setting: Setting,
) -> Bool {
  opaque

  decision.outcome is not :refused(_)
    or plan.is_right(
      decision,
      setting.timetable,
      setting.caps,
      contacts_after(setting.past, decisions),
      decisions,
      setting.now,
    )
}

// If a rule other than a cap refused the message, it's to blame even with no caps and no contacts.
pub spec fn is_settled(decision: Decision, timetable: Timetable, now: Moment) -> Bool {
  opaque

  :refused(rule) = decision.outcome else return true
  message = decision.message
  rule is :cap(_)
    or is_to_blame(
      rule,
      timetable,
      [],
      [],
      message.channel,
      max(now, message.not_before else now),
      message.expires,
    )
}
