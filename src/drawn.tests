// Turns generated values into ledgers for the model. Givers are mostly chosen among those who hold
// a share, so that chains of title get long.
import time
import ./model { Deed, Grant, Lease, Ledger, Number, Person, Shares, Statement, Tract, Well }
import ./plain { Plainly }

pub data Family { tracts: [DrawnTract; 3], wells: Wells, days: [Day; 6] }

data DrawnTract { acres: Acres, is_adas: Bool }

// A well has `spare` acres of other people's land.
data DrawnWell { leases: Leases, spare: u16 }
data DrawnLease { tract: TractNumber, part: Part, royalty: Part }

// `gap` is the number of days since the one before.
data Day { gap: Gap, deeds: Deeds, statement: DrawnStatement }
data DrawnDeed { tracts: TractNumbers, giver_choice: u8, grants: Grants, is_will: Bool }
data DrawnGrant { part: Part, is_of_whole: Bool, receivers: Receivers }

// A statement shows the truncated interest, or the digits up to two units above or one below it.
data DrawnStatement { well_choice: u8, person_choice: u8, offset: Offset }

type Acres = whole(Count) | hundredths(Count) | mixed(Count, Count, Count)
type Part = all | one_in(Count) | ratio(Count, Count) | decimal(FourPlaces) | percent(FourPlaces)

type Count = u64 where it > 0
type FourPlaces = u64 where 0 < it <= 10_000
type Gap = Int where 1 <= it <= 20_000
type Offset = Int where -1 <= it <= 2
type TractNumber = Size where it < 3
type TractNumbers = List<TractNumber> where 1 <= it.size <= 3
type Wells = List<DrawnWell> where 1 <= it.size <= 3
type Leases = List<DrawnLease> where 1 <= it.size <= 3
type Deeds = List<DrawnDeed> where it.size <= 3
type Grants = List<DrawnGrant> where 1 <= it.size <= 3
type Receivers = List<Person> where 1 <= it.size <= 3

// Most long ledgers would have a deed that's refused. With `is_mended`, each deed leaves out the
// tracts that would refuse it.
pub fn Family.ledger(self, is_mended: Bool) -> Ledger {
  var tracts = List<Tract>(), wells = List<Well>()
  for at, tract in @tracts {
    first_owner: Person = if tract.is_adas { :ada } else { :ben }
    tracts.push(Tract { name: "T{at}", acres: tract.acres.number(), first_owner })
  }

  for at, well in @wells { wells.push(well.made("W{at}", tracts)) }

  var ledger = Ledger { tracts, wells }, shares = tracts.map(tract => tract.first_shares())
  for at, day in @days {
    var deeds = List<Deed>()
    for drawn in day.deeds {
      if drawn.made(@date_of(at), edit shares, is_mended) is some(deed) { deeds.push(deed) }
    }

    ledger.deeds = deeds + ledger.deeds  // The days are written backward.
  }

  for at, day in @days {
    ledger.statements.insert(0, day.statement.made(@date_of(at), ledger))
  }

  ledger
}

fn Family.date_of(self, day: Size) -> time.Date {
  start = time.Date.parse("1919-12-30") else panic("it's a date")
  start.plus_days(@days[..day + 1].sum(earlier => earlier.gap)) else panic("it has four digits")
}

fn DrawnWell.made(self, name: Str, tracts: [Tract]) -> Well {
  var leases = List<Lease>()
  for lease in @leases {
    if leases.any(earlier => earlier.tract == lease.tract) { continue }
    value = tracts[lease.tract].acres.value.times(lease.part.number().value)
    acres = Number { value, spelling: if lease.part is :all { "all" } else { "{value} acres" } }
    leases.push(Lease { tract: lease.tract, acres, royalty: lease.royalty.rate() })
  }

  acres = plain.sum(leases.map(lease => lease.acres.value)).plus(plain.of(@spare))
  Well { name, acres: Number { value: acres, spelling: "{acres}" }, leases }
}

fn DrawnDeed.made(self, date: time.Date, edit shares: List<Shares>, is_mended: Bool) -> Deed? {
  holders = Person.all.filter(person => not shares[@tracts[0]][Int(person)].is_zero())
  giver = holders[Int(@giver_choice) % holders.size]
  grants = @grants.map(grant => Grant {
    part: grant.part.number(),
    is_of_whole: grant.is_of_whole,
    receivers: Set.of(grant.receivers).keys(),
  })

  var deed = Deed { date, tracts: [], giver, grants, is_will: @is_will }
  for tract in Set.of(@tracts) {
    if deed.applied_to(shares[tract]) is some(after) {
      shares[tract] = after
    } else if is_mended {
      continue
    }

    deed.tracts.push(tract)
  }

  if deed.tracts.is_empty() { none } else { deed }
}

// It's for someone who gets a share, though that may be later or in another well.
fn DrawnStatement.made(self, date: time.Date, ledger: Ledger) -> Statement {
  people = ledger.people()
  person = people[Int(@person_choice) % people.size]
  well = Int(@well_choice) % ledger.wells.size
  truncated = model.rounded(ledger.interest(ledger.wells[well], person, date), :down)
  Statement { date, well, person, units: (truncated + @offset).clamp(0, 100_000_000) }
}

fn Acres.number(self) -> Number {
  match self {
    :whole(n) => Number { value: plain.of(n), spelling: "{n}" }
    :hundredths(n) => Number { value: plain.of(n, 100), spelling: with_point(n, 2) }
    :mixed(n, top, bottom) => Number {
      value: plain.of(n).plus(plain.of(top, bottom)),
      spelling: "{n} {top}/{bottom}",
    }
  }
}

fn Part.number(self) -> Number {
  match self {
    :all => Number { value: plain.of(1), spelling: "all" }
    :one_in(n) => Number { value: plain.of(1, n), spelling: "1/{n}" }
    :ratio(a, b) => Number {
      value: plain.of(min(a, b), max(a, b)),
      spelling: "{min(a, b)}/{max(a, b)}",
    }
    :decimal(n) => Number { value: plain.of(n, 10_000), spelling: with_point(n, 4) }
    :percent(n) => Number { value: plain.of(n, 10_000), spelling: "{with_point(n, 2)}%" }
  }
}

// A royalty rate can't be spelled `all`.
fn Part.rate(self) -> Number {
  if self is :all { Part.one_in(1).number() } else { @number() }
}

fn with_point(n: u64, places: Size) -> Text {
  digits = "{n}".pad_start(places + 1, '0')
  "{digits[..digits.size - places]}.{digits[digits.size - places..]}"
}
