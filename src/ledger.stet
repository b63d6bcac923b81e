// One customer's contacts, past and planned, with a tally for each cap.
import ./caps { Cap, Contact, Tally }

pub type Ledger {
  pub readonly caps: List<Cap>,
  pub readonly contacts: List<Contact>,
  pub readonly tallies: List<Tally>,
}
  claim @tallies.size == @caps.size
  claim every k, tally in @tallies { tally.cap == @caps[k] and tally.tracks(@contacts) }

pub fn Ledger.new(caps: [Cap], past: [Contact]) -> Ledger {
  claim result.caps == caps and result.contacts == past

  Ledger { caps, contacts: past, tallies: caps.map(cap => Tally.new(cap, past)) }
}

pub fn Ledger.add(edit self, contact: Contact) {
  claim @caps == old @caps and @contacts == old @contacts + [contact]

  for edit tally in @tallies { tally.add(contact) }

  @contacts.push(contact)
}
