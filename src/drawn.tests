// Turns generated values into ledgers for the model. Givers are mostly chosen among those who hold
// a share, so that chains of title get long.
import time
import ./model {
  Deed, Document, Grant, Lease, Ledger, Number, Parcel, Person, Shares, Statement, Tract, Transfer,
  Well,
}
import ./plain { Plainly }

pub data Family {
  list: DrawnList,
  tracts: [DrawnTract; 3],
  wells: Few<DrawnWell>,
  days: [Day; 6],
  rates: [Part; 3],
}

// A list of owners has a `first` line, and a second with everyone else. It may leave one person
// out.
data DrawnList { first: Few<Person>, left_out: Person }
pub type Listing = nobody | everyone | all_but_one

data DrawnTract { acres: Acres, is_adas: Bool }

// A well has `spare` acres of other people's land.
data DrawnWell { parcels: Few<DrawnParcel>, spare: u16 }
data DrawnParcel { tract: TractNumber, part: Part, royalty: Part }

// `gap` is the number of days since the one before. Each lease comes just before a deed's turn.
data Day { gap: Gap, deeds: Few<DrawnDeed?>, leases: [DrawnLease?; 3], statement: DrawnStatement }

data DrawnDeed {
  tracts: Few<TractNumber>,
  giver_choice: u8,
  grants: Few<DrawnGrant>,
  document: Document?,
}

// Its rate is one of the family's few, or the first well's, so that equal rates often meet.
data DrawnLease {
  tracts: Few<TractNumber>,
  signers: Few<Person>,
  rate_choice: u8,
  document: Document?,
}

data DrawnGrant { part: Part, is_of_whole: Bool, receivers: Few<Person> }

// A statement shows the truncated interest, or the digits up to two units above or one below it.
data DrawnStatement { well_choice: u8, person_choice: u8, offset: Offset, misses_leases: Bool }

type Acres = whole(Count) | hundredths(Count) | mixed(Count, Count, Count)
type Part = all | one_in(Count) | ratio(Count, Count) | decimal(FourPlaces) | percent(FourPlaces)

type Count = u64 where it > 0
type FourPlaces = u64 where 0 < it <= 10_000
type Gap = Int where 1 <= it <= 20_000
type Offset = Int where -1 <= it <= 2
type TractNumber = Size where it < 3
type OneToThree = Size where 1 <= it <= 3

// A generated List that's nested this deep seldom has more than two items.
data Few<T> { items: [T; 3], count: OneToThree }

fn Few.list(self) -> [T] { @items[..@count] }

// Most long ledgers would have a deed that's refused. With `is_mended`, each deed is scaled down to
// fit its first tract, and leaves out any other that would refuse it. A lease then leaves out any
// signer who holds nothing of its first tract, too. A deed that would repeat another has no
// document, since the mistake would hide all else.
pub fn Family.ledger(self, is_mended: Bool, listing: Listing, has_leases: Bool) -> Ledger {
  var tracts = List<Tract>(), wells = List<Well>()
  for at, tract in @tracts {
    first_owner: Person = if tract.is_adas { :ada } else { :ben }
    tracts.push(Tract { name: "T{at}", acres: tract.acres.number(), first_owner })
  }

  for at, well in @wells.list() { wells.push(well.made("W{at}", tracts)) }

  var ledger = Ledger { owner_lines: @list.made(listing), tracts, wells }
  var shares = tracts.map(tract => tract.first_shares())
  rates = @rates.map(part => part.rate()) + [wells[0].parcels[0].royalty]
  for at, day in @days {
    var deeds = List<Deed>()
    for turn, choice in day.deeds.list() {
      if has_leases and day.leases[turn] is some(lease) {
        if lease.made(@date_of(at), rates, edit shares, is_mended) is some(deed) {
          deeds.push(deed)
        }
      }

      drawn = choice else continue
      if drawn.made(@date_of(at), edit shares, is_mended) is some(deed) { deeds.push(deed) }
    }

    for turn in 0..deeds.size {
      if deeds[..turn].any(above => deeds[turn].repeats(above)) { deeds[turn].document = none }
    }

    ledger.deeds = deeds + ledger.deeds  // The days are written backward.
  }

  for at, day in @days {
    ledger.statements.insert(0, day.statement.made(@date_of(at), ledger))
  }

  ledger
}

// Returns one of the days that have entries, or the day before or after it.
pub fn Family.day_near(self, choice: u8) -> time.Date {
  @date_of(Int(choice) % @days.size).plus_days(Int(choice) / @days.size % 3 - 1)
    else panic("it has four digits")
}

fn Family.date_of(self, day: Size) -> time.Date {
  start = time.Date.parse("1919-12-30") else panic("it's a date")
  start.plus_days(@days[..day + 1].sum(earlier => earlier.gap)) else panic("it has four digits")
}

fn DrawnList.made(self, listing: Listing) -> List<List<Person>> {
  if listing is :nobody { return [] }
  first = Set.of(@first.list()).keys()
  [first, Person.all.filter(person => not first.has(person))]
    .map(people => people.filter(person => listing is :everyone or person != @left_out))
    .filter(people => not people.is_empty())
}

fn DrawnWell.made(self, name: Str, tracts: [Tract]) -> Well {
  var parcels = List<Parcel>()
  for parcel in @parcels.list() {
    if parcels.any(earlier => earlier.tract == parcel.tract) { continue }
    value = tracts[parcel.tract].acres.value.times(parcel.part.number().value)
    acres = Number { value, spelling: if parcel.part is :all { "all" } else { "{value} acres" } }
    parcels.push(Parcel { tract: parcel.tract, acres, royalty: parcel.royalty.rate() })
  }

  acres = plain.sum(parcels.map(parcel => parcel.acres.value)).plus(plain.of(@spare))
  Well { name, acres: Number { value: acres, spelling: "{acres}" }, parcels }
}

fn DrawnDeed.made(self, date: time.Date, edit shares: List<Shares>, is_mended: Bool) -> Deed? {
  holders = Person.all.filter(person => not shares[@tracts.items[0]][Int(person)].total().is_zero())
  giver = holders[Int(@giver_choice) % holders.size]
  grants = @grants.list().map(grant => Grant {
    part: grant.part.number(),
    is_of_whole: grant.is_of_whole,
    receivers: Set.of(grant.receivers.list()).keys(),
  })

  var transfer = Transfer { giver, grants }
  first = shares[@tracts.items[0]]
  if is_mended and model.Act.transfer(transfer).applied_to(first) is none {
    transfer.grants = grants.map(grant => scaled(grant, first[Int(giver)].total(), grants.size))
  }

  deed = Deed { date, tracts: [], act: :transfer(transfer), document: @document }
  placed(deed, @tracts.list(), edit shares, is_mended)
}

fn DrawnLease.made(
  self,
  date: time.Date,
  rates: [Number],
  edit shares: List<Shares>,
  is_mended: Bool,
) -> Deed? {
  signers = Set.of(@signers.list())
    .keys()
    .filter(person => not (is_mended and shares[@tracts.items[0]][Int(person)].total().is_zero()))
  if signers.is_empty() { return none }

  lease = Lease { signers, rate: rates[Int(@rate_choice) % rates.size] }
  deed = Deed { date, tracts: [], act: :lease(lease), document: @document }
  placed(deed, @tracts.list(), edit shares, is_mended)
}

fn placed(
  take deed: Deed,
  tracts: [TractNumber],
  edit shares: List<Shares>,
  is_mended: Bool,
) -> Deed? {
  for tract in Set.of(tracts) {
    if deed.act.applied_to(shares[tract]) is some(after) {
      shares[tract] = after
    } else if is_mended {
      continue
    }

    deed.tracts.push(tract)
  }

  if deed.tracts.is_empty() { none } else { deed }
}

// Makes a grant small enough that `count` of them come to at most `held`.
fn scaled(grant: Grant, held: Plainly, count: Size) -> Grant {
  limit = if grant.is_of_whole { held } else { plain.of(1) }
  value = grant.part.value.times(limit).over(plain.of(u64(count))).reduced()
  Grant { ..grant, part: Number { value, spelling: "{value}" } }
}

// It's for someone who gets a share, though that may be later or in another well.
fn DrawnStatement.made(self, date: time.Date, ledger: Ledger) -> Statement {
  people = ledger.people()
  person = people[Int(@person_choice) % people.size]
  well = Int(@well_choice) % ledger.wells.size
  known = if @misses_leases { ledger.without_leases() } else { ledger }
  truncated = model.rounded(known.interest(ledger.wells[well], person, date), :down)
  Statement { date, well, person, units: (truncated + @offset).clamp(0, 100_000_000) }
}

fn Acres.number(self) -> Number {
  match self {
    :whole(n) => Number { value: plain.of(n), spelling: "{n}" }
    :hundredths(n) => Number { value: plain.of(n, 100), spelling: with_point(n, 2) }
    :mixed(n, top, bottom) => Number {
      value: plain.of(n).plus(plain.of(top, bottom)),
      spelling: "{n} {top}/{bottom}",
    }
  }
}

fn Part.number(self) -> Number {
  match self {
    :all => Number { value: plain.of(1), spelling: "all" }
    :one_in(n) => Number { value: plain.of(1, n), spelling: "1/{n}" }
    :ratio(a, b) => Number {
      value: plain.of(min(a, b), max(a, b)),
      spelling: "{min(a, b)}/{max(a, b)}",
    }
    :decimal(n) => Number { value: plain.of(n, 10_000), spelling: with_point(n, 4) }
    :percent(n) => Number { value: plain.of(n, 10_000), spelling: "{with_point(n, 2)}%" }
  }
}

// A royalty rate can't be spelled `all`.
fn Part.rate(self) -> Number {
  if self is :all { Part.one_in(1).number() } else { @number() }
}

fn with_point(n: u64, places: Size) -> Text {
  digits = "{n}".pad_start(places + 1, '0')
  "{digits[..digits.size - places]}.{digits[digits.size - places..]}"
}

// A few deeds on two days, from two people, so that they often repeat or nearly do.
pub data Crowd { deeds: [CrowdedDeed; 6] }

data CrowdedDeed {
  is_later: Bool,
  tracts: Few<TractNumber>,
  is_adas: Bool,
  receiver: Person,
  kind: Kind,
  document: Document,
}

type Kind = of_share | of_whole | undocumented | lease

pub fn Crowd.ledger(self, listing: Listing) -> Ledger {
  acres = Acres.whole(160).number()
  tracts = List.filled_by(3, at => Tract { name: "T{at}", acres, first_owner: :ada })
  grants: List<Grant> = [
    Grant { part: Part.one_in(2).number(), is_of_whole: true, receivers: [:ben] },
  ]
  act = model.Act.transfer(Transfer { giver: :ada, grants })
  gift = Deed { date: new_year(1940), tracts: [0, 1, 2], act, document: none }
  list = DrawnList { first: Few { items: [:ada, :ben, :cora], count: 2 }, left_out: :dale }
  deeds = @deeds.map(deed => deed.made()) + [gift]
  Ledger { owner_lines: list.made(listing), tracts, wells: [], deeds }
}

fn CrowdedDeed.made(self) -> Deed {
  person: Person = if @is_adas { :ada } else { :ben }
  part = Part.one_in(16).number()
  grant = Grant { part, is_of_whole: @kind is :of_whole, receivers: [@receiver] }
  Deed {
    date: new_year(if @is_later { 1960 } else { 1950 }),
    tracts: Set.of(@tracts.list()).keys(),
    act: if @kind is :lease {
      :lease(Lease { signers: [person], rate: part })
    } else {
      :transfer(Transfer { giver: person, grants: [grant] })
    },
    document: if @kind is :undocumented { none } else { @document },
  }
}

pub fn new_year(year: Int) -> time.Date {
  time.Date.of(year, 1, 1) else panic("it has four digits")
}
