// What a family has written down. reader.stet builds this from their text.
import time
import unicode
import ./fraction { Fraction }
import ./ownership { Owner }
import ./ratio { Ratio }
import ./rounding { Digits }

pub data Ledger {
  owners: List<Text> = [],
  tracts: List<Tract> = [],
  wells: List<Well> = [],
  statements: List<Statement> = [],
}

pub type TractId = index of Ledger.tracts
pub type WellId = index of Ledger.wells

pub data Tract { name: Text, acres: Positive, first_owner: Owner, events: List<Event> = [] }

// The events are in order of date, and those of one day are in the order they were written.
pub spec fn Tract.is_in_order(self) -> Bool {
  every j, later in @events {
    every i in 0..j {
      earlier = @events[i]
      later.date.is_after(earlier.date)
        or (not earlier.date.is_after(later.date) and earlier.line_number < later.line_number)
    }
  }
}

// No document is counted twice for one giver on one day.
pub spec fn Tract.has_no_repeats(self) -> Bool {
  every one in @events {
    every other in @events {
      one.line_number == other.line_number or not one.repeats(other)
    }
  }
}

// It's the same tract, but the later events may be left out.
pub spec fn Tract.is_start_of(self, whole: Tract) -> Bool {
  @name == whole.name
    and @acres == whole.acres
    and @first_owner == whole.first_owner
    and @events.size <= whole.events.size
    and @events == whole.events[..@events.size]
}

pub type Positive = Fraction where not it.is_zero()

// One deed, will or lease. `document` is the family's name for it, if they gave one.
pub data Event { line_number: Int, date: time.Date, act: Act, document: Text? }
pub type Act = transfer(Transfer) | lease(Lease)

// They're transfers with the same date, giver and document, whatever they convey.
pub spec fn Event.repeats(self, other: Event) -> Bool {
  @date == other.date
    and @act is :transfer(ours)
    and other.act is :transfer(theirs)
    and ours.giver == theirs.giver
    and @document_key() is some(document)
    and other.document_key() == document
}

// Documents match as names do.
pub fn Event.document_key(self) -> Text? {
  claim (result is none) == (@document is none)

  name_key(try @document)
}

pub data Transfer { giver: Owner, grants: Grants }
pub type Grants = List<Grant> where it.size > 0

// A portion of the whole tract or of the giver's share, which the receivers split equally.
pub data Grant { portion: Positive, basis: Basis, receivers: Receivers }
pub type Basis = whole | share
pub type Receivers = List<Owner> where it.size > 0

// Puts all that each signer then holds at this rate, in every well.
pub data Lease { signers: List<Owner>, royalty: Frozen<Royalty> }

// A lease's rate, or none for the well's own. It's shared, since every part of a share has one.
pub type Rate = Frozen<Royalty>?

// `acres` is the size of the well's whole unit, which may take in other people's land too.
pub type Well {
  pub readonly name: Text,
  pub readonly acres: Positive,
  pub readonly parcels: List<Parcel>,
}
  claim pooled_acres(@parcels).is_at_most(@acres.value())

// The parcels come to more acres than the well has.
pub data Overfilled { pooled: Fraction }

pub fn Well.new(name: Str, take acres: Positive, take parcels: List<Parcel>) -> Well
    fails Overfilled {
  claim fails == (old acres).value().is_below(pooled_acres(old parcels))
  claim if succeeds {
    result.name == name and result.acres == old acres and result.parcels == old parcels
  }

  var pooled = Fraction.whole(0)
  for at, parcel in parcels {
    invariant pooled.value().equals(pooled_acres(parcels[..at]))

    pooled = pooled.add(parcel.acres)
  }

  if acres.is_below(pooled) { fail Overfilled { pooled } }
  Well { name, acres, parcels }
}

pub spec fn pooled_acres(parcels: [Parcel]) -> Ratio {
  last = parcels.last() else return ratio.whole(0)
  pooled_acres(parcels[..parcels.size - 1]).plus(last.acres.value())
}

// The acres of one tract that are in a well's unit, and the royalty that they earn.
pub data Parcel { tract: TractId, acres: Positive, royalty: Royalty }
pub type Royalty = Positive where not Fraction.whole(1).is_below(it)

// The decimal that a royalty statement shows for one owner in one well.
pub data Statement { line_number: Int, date: time.Date, well: WellId, owner: Owner, digits: Digits }

pub fn Ledger.name_of(self, owner: Owner) -> Str { @owners[owner.value] }

pub fn Ledger.find_owner(self, name: Str) -> Owner? {
  key = name_key(name)
  Owner(try @owners.find_where(known => name_key(known) == key))
}

// Two spellings are the same name if they differ only in capitals, in the kind or number of spaces
// around their words, in the kind of apostrophe or hyphen, and in characters that can't be seen.
pub fn name_key(name: Str) -> Text {
  var visible = ""
  for c in name.chars {
    if unicode.is_default_ignorable(c) { continue }
    visible.push_char(match c {
      '‘' | '’' => '\''
      '\u{2010}'..='\u{2015}' | '\u{2212}' => '-'
      else => c
    })
  }

  unicode.words(unicode.name_key(visible)).join(" ")
}
