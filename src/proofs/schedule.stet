// Why a right plan suits the sender.
part of schedule

proof fn final_plan_suits_sender(
  decisions: [Decision],
  first: [Decision],
  timetable: Timetable,
  request: Request,
  customer: Customer,
) {
  require plan.is_right_plan(
    first, timetable, request.caps, customer.past, customer.messages, request.now,
  )
  require room.is_right_final_plan(
    decisions, first, timetable, request.caps, customer.past, request.now,
  )
  claim if timetable.send_every is not some(period) or is_valid_send_every(period) {
    suits_sender(decisions, timetable.send_every)
  }

  if timetable.send_every is none {
    prove every decision in first { decision.outcome != :refused(:no_run) }
    prove every decision in decisions {
      if room.is_rightly_refused(
        decision, decisions, timetable, request.caps, customer.past, request.now,
      ) {
        decision.outcome != :refused(:no_run)
      }
    }

    prove every decision in decisions { decision.outcome != :refused(:no_run) }
  }
}
