// Examples of holidays and closures, from a whole request to its plan.
import random
import ./helpers {
  holiday, jan, on_days_from, outcomes, pause, region_of, request_of, with_five_texts,
}
import ./plan { Outcome }
import ./refusal { ClosedDay }
import ./schedule

test "customers with regions of their own get their own holidays" {
  plans = schedule.schedule(
    request_of(
      [with_five_texts("ann", "ann's"), with_five_texts("bob", "bob's")],
      [region_of("ann's"), region_of("bob's", [holiday("rest", "2027-01-12")])],
      send_every: 15m,
    )
  )
  expect outcomes(plans[0]) == on_days_from("2027-01-11 09:15", 5)
  expect outcomes(plans[1])
    == on_days_from("2027-01-11 09:15", 1) + on_days_from("2027-01-13 09:00", 4)
}

fn after_closure(holidays: List<Holiday>, expires: Str = "2028-06-01") -> List<Outcome> {
  ann = with_five_texts("ann", "r", expires: expires)
  outcomes(schedule.schedule(request_of([ann], [region_of("r", holidays)], send_every: 15m))[0])
}

test "texts wait out a closure, in whatever order its days are listed" (seed: Int) {
  var rng = random.new(seed), holidays = pause(365)
  rng.shuffle(edit holidays)
  expect after_closure(holidays) == on_days_from("2028-01-11 09:00", 5)
}

test "a text takes the one day of a closure that leaves out its channel" {
  var holidays = pause(365)
  for edit day in holidays {
    if "{day.date}" == "2027-06-01" { day.channels = [:email] }
  }

  expect after_closure(holidays)
    == on_days_from("2027-06-01 09:00", 1) + on_days_from("2028-01-11 09:00", 4)
}

test "texts that expire in a closure name its first day, wherever that's listed" {
  (name, holidays) =
    each(("pause", pause(365)), ("flood", pause(365)[1..] + [holiday("flood", "2027-01-11")]))
  refusal =
    Outcome.refused(:holiday(ClosedDay { region: "r", name, date: time.date(jan("11 00:00")) }))
  expect after_closure(holidays, expires: "2027-04-11") == List.filled(5, refusal)
}
