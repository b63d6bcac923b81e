// The command's output: a line of JSON for each message.
import json { Json }
import time { Timestamp }
import ./plan { Decision }
import ./refusal { Rule }

type Status = scheduled | merged | refused

data Line {
  customer: Text,
  message: Text,
  status: Status,
  at: Timestamp? = none,
  into: Text? = none,
  blocked_by: Rule? = none,
}

Line is Json

pub fn line(customer: Str, decision: Decision) -> Text {
  message = decision.message.id
  fields = match decision.outcome {
    :scheduled(at) => Line { customer, message, status: :scheduled, at: Timestamp.of(at) }
    :merged(at, into) => Line { customer, message, status: :merged, at: Timestamp.of(at), into }
    :refused(rule) => Line { customer, message, status: :refused, blocked_by: rule }
  }

  json.encode(fields) + "\n"
}
