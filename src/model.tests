// The spec, worked the slow way on a small world of four people. It calls none of the program's
// code. drawn.tests makes its ledgers.
import big
import time
import ./plain { Plainly }

pub type Person = ada | ben | cora | dale

// A ledger has its entries in this order, one on each line. Tracts and wells are named by position.
pub data Ledger {
  owner_lines: List<List<Person>> = [],
  tracts: List<Tract>,
  wells: List<Well>,
  statements: List<Statement> = [],
  deeds: List<Deed> = [],
}

// A number, and how the ledger spells it.
pub data Number { value: Plainly, spelling: Text }

pub data Tract { name: Text, acres: Number, first_owner: Person }
pub data Well { name: Text, acres: Number, parcels: List<Parcel> }
pub data Parcel { tract: Size, acres: Number, royalty: Number }
pub data Statement { date: time.Date, well: Size, person: Person, units: Int }

pub data Deed {
  date: time.Date,
  tracts: List<Size>,
  giver: Person,
  grants: List<Grant>,
  is_will: Bool,
}

pub data Grant { part: Number, is_of_whole: Bool, receivers: List<Person> }

// What each person holds of one tract.
pub type Shares = List<Plainly>

// One deed's effect on one tract. It has no `after` if it's refused.
pub data Link { line_number: Int, deed: Deed, before: Shares, after: Shares? }

pub fn Ledger.written(self) -> Text {
  owners = @owner_lines.map(people => "owners: {people.map(one => "{one}").join(", ")}")
  tracts = @tracts.map(tract => {
    "tract {tract.name}: {tract.acres.spelling} acres, first owner {@typed(tract.first_owner)}"
  })

  wells = @wells.map(well => {
    parcels = well.parcels.map(parcel => {
      "{parcel.acres.spelling} of {@tracts[parcel.tract].name} at {parcel.royalty.spelling}"
    })

    "well {well.name}: {well.acres.spelling} acres; {parcels.join("; ")}"
  })

  statements = @statements.map(one => {
    shown = "{@typed(one.person)} {eight_places(one.units)}"
    "{one.date} statement from {@wells[one.well].name}: {shown}"
  })

  deeds = @deeds.map(deed => {
    names = deed.tracts.map(tract => @tracts[tract].name).join(", ")
    grants = deed.grants.map(grant => grant.written(self)).join("; ")
    "{deed.date} in {names}: {@typed(deed.giver)} conveys {grants}{deed.source()}"
  })

  (owners + tracts + wells + statements + deeds).join("\n")
}

// Below a list, names are typed in capitals, since it's the list's spelling that has to be shown.
pub fn Ledger.typed(self, person: Person) -> Text {
  if @owner_lines.is_empty() { person.name } else { person.name.upper_ascii() }
}

pub fn Ledger.first_statement_line(self) -> Int {
  @owner_lines.size + @tracts.size + @wells.size + 1
}

fn Grant.written(self, ledger: Ledger) -> Text {
  basis = if @is_of_whole { "whole" } else { "share" }
  "{@part.spelling} of {basis} to {@receivers.map(one => ledger.typed(one)).join(" and ")}"
}

pub fn Deed.source(self) -> Str {
  if @is_will { " by will" } else { "" }
}

pub fn eight_places(units: Int) -> Text {
  "{units / 100_000_000}.{(units % 100_000_000).zero_pad(8)}"
}

// Lists the first owners and the receivers.
pub fn Ledger.people(self) -> List<Person> {
  Person.all.filter(person => {
    @tracts.any(tract => tract.first_owner == person)
      or @deeds.any(deed => deed.grants.any(grant => grant.receivers.has(person)))
  })
}

pub fn Tract.first_shares(self) -> Shares {
  Person.all.map(person => plain.of(u64(Int(person == @first_owner))))
}

// Returns a tract's deeds in order of date, as far as the first that's refused.
pub fn Ledger.chain(self, tract: Size) -> List<Link> {
  first_line = @first_statement_line() + @statements.size
  var shares = @tracts[tract].first_shares(), links = List<Link>()
  for at in List.filled_by(@deeds.size, at => at).sorted_by(at => (@deeds[at].date, at)) {
    deed = @deeds[at]
    if not deed.tracts.has(tract) { continue }
    after = deed.applied_to(shares)
    links.push(Link { line_number: first_line + at, deed, before: shares, after })
    shares = after else break
  }

  links
}

// Returns none if the deed is refused.
pub fn Deed.applied_to(self, shares: Shares) -> Shares? {
  held = shares[Int(@giver)]
  if held.is_zero() { return none }

  var kept = copy shares
  kept[Int(@giver)] = try held.minus(@conveyed(held))
  Person.all.map(person => kept[Int(person)].plus(@received_by(person, held)).reduced())
}

pub fn Deed.conveyed(self, held: Plainly) -> Plainly {
  plain.sum(@grants.map(grant => grant.amount(held)))
}

pub fn Deed.received_by(self, person: Person, held: Plainly) -> Plainly {
  plain.sum(@grants.filter(grant => grant.receivers.has(person)).map(grant => grant.each(held)))
}

fn Grant.amount(self, held: Plainly) -> Plainly {
  @part.value.times(if @is_of_whole { plain.of(1) } else { held })
}

pub fn Grant.each(self, held: Plainly) -> Plainly {
  @amount(held).over(plain.of(u64(@receivers.size)))
}

// Returns a share at the end of a day, or with no day, after every deed.
pub fn Ledger.share(self, tract: Size, person: Person, day: time.Date?) -> Plainly {
  var shares = @tracts[tract].first_shares()
  for link in @chain(tract) {
    if day is some(last_day) and link.deed.date > last_day { break }
    shares = link.after else break
  }

  shares[Int(person)]
}

pub fn Well.earned(self, parcel: Parcel, share: Plainly) -> Plainly {
  share.times(parcel.acres.value).over(@acres.value).times(parcel.royalty.value)
}

pub fn Ledger.interest(self, well: Well, person: Person, day: time.Date?) -> Plainly {
  plain.sum(well.parcels.map(parcel => well.earned(parcel, @share(parcel.tract, person, day))))
}

// Returns a count of hundred-millionths.
pub fn rounded(exact: Plainly, method: Round) -> Int {
  scaled = exact.top.mul(big.Nat.from_u64(100_000_000)).to_integer()
  units = scaled.div_rounded(exact.bottom.to_integer(), method) else panic("it isn't over 0")
  units.to_int() else panic("an interest is at most 1")
}
