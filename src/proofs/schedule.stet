// Why a right plan suits the sender.
part of schedule

proof fn final_plan_suits_sender(
  decisions: [Decision],
  first: [Decision],
  messages: [Message],
  setting: Setting,
) {
  require plan.is_right_plan(first, messages, setting)
  require room.is_right_final_plan(decisions, first, setting)
  claim if setting.timetable.send_every is not some(period) or is_valid_send_every(period) {
    suits_sender(decisions, setting.timetable.send_every)
  }

  if setting.timetable.send_every is none {
    prove every decision in decisions {
      if room.is_rightly_refused(decision, decisions, setting) {
        decision.outcome != :refused(:no_run)
      }
    }
  }
}
