// What a caller asks for.
import json { Json }
import ./caps { Cap, Contact, Period }
import ./plan { Message }
import ./region { Region }

// `region` is the name of one of the request's regions, and `zone` is an IANA name.
pub data PlaceName { region: Text, zone: Text }

pub type PlaceNames = List<PlaceName> where not it.is_empty(), "must name a place"

pub data Customer {
  id: Text,
  places: PlaceNames,  // Everywhere that the customer might be.
  past: List<Contact> = [],
  messages: List<Message> = [],
}

pub data Request {
  now: Moment,
  regions: List<Region>,
  caps: List<Cap> = [],
  customers: List<Customer>,

  // Messages go only when the sender runs, which is at 00:00 UTC each day and then this often.
  send_every: Period? = none,
}

pub Request is Json

internal fn Request.last_expiry(self) -> Moment {
  var last = @now
  for customer in @customers {
    for message in customer.messages { last = max(last, message.expires) }
  }

  last
}
