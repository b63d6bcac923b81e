// The command's output: a line of JSON for each message.
import json { Json }
import time { Timestamp }
import ./plan { Decision }
import ./refusal { Rule }

type Status = scheduled | merged | refused

data Line {
  customer: Text,
  message: Text,
  status: Status,
  at: Text? = none,
  into: Text? = none,
  blocked_by: Rule? = none,
  moved_from: Text? = none,
}

Line is Json

// A Timestamp would move a time into the years 0 to 9999, so others are given a longer year.
fn time_text(at: Moment) -> Text {
  stamp = Timestamp.of(at)
  if stamp.moment() == at { "{stamp}" } else { "{at}" }
}

pub fn line(customer: Str, decision: Decision) -> Text {
  message = decision.message.id
  var fields = match decision.outcome {
    :scheduled(at) => Line { customer, message, status: :scheduled, at: time_text(at) }
    :merged(at, into) => Line { customer, message, status: :merged, at: time_text(at), into }
    :refused(rule) => Line { customer, message, status: :refused, blocked_by: rule }
  }

  fields.moved_from = decision.moved_from.map(time_text)
  json.encode(fields) + "\n"
}
