// Finds a transfer that has the date, giver and document of an earlier one in the same tract.
import time
import ./ledger { Event, Tract, TractId }
import ./ownership { Owner }

// The line that has each key, by the position of each of its tracts.
pub type Documents { lines: Map<(Int, RepeatKey), Int> = Map() }

// Two transfers in one tract can't have all of these in common.
data RepeatKey { date: time.Date, giver: Owner, document: Text }

pub data Repeat { first_line: Int }

pub fn Documents.new() -> Documents { Documents {} }

// Notes the event in each of its tracts, unless it repeats another in any of them.
pub fn Documents.add(edit self, tracts: Set<TractId>, event: Event) fails Repeat {
  claim fails
    == (key_of(event) is some(key) and any tract in tracts { (old @lines).has((Int(tract), key)) })
  claim if succeeds {
    every tract in tracts { @has(Int(tract), event) }
  }

  claim @keeps(old self)

  key = key_of(event) else return
  earlier_lines = tracts.keys().filter_map(tract => @lines.get((Int(tract), key)))
  if earlier_lines.min() is some(first_line) { fail Repeat { first_line } }

  for tract in tracts { @lines[(Int(tract), key)] = event.line_number }
}

// Returns none for a lease, or a transfer that names no document.
fn key_of(event: Event) -> RepeatKey? {
  :transfer(transfer) = event.act else return none
  RepeatKey { date: event.date, giver: transfer.giver, document: try event.document_key() }
}

// If the event is a transfer with a document, it's noted in that tract with its own line.
pub spec fn Documents.has(self, tract: Int, event: Event) -> Bool {
  if event.act is :transfer(transfer) and event.document_key() is some(document) {
    key = RepeatKey { date: event.date, giver: transfer.giver, document }
    @lines.get((tract, key)) == event.line_number
  } else {
    true
  }
}

pub spec fn Documents.has_all(self, tracts: [Tract]) -> Bool {
  every at, tract in tracts {
    every event in tract.events { @has(at, event) }
  }
}

// No line that was noted has been lost or changed.
pub spec fn Documents.keeps(self, earlier: Documents) -> Bool {
  every place, line_number in earlier.lines { @lines.get(place) == line_number }
}
