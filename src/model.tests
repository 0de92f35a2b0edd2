// The spec, worked the slow way on a small world of four people. It calls none of the program's
// code. drawn.tests makes its ledgers.
import big
import time
import ./plain { Plainly }

pub type Person = ada | ben | cora | dale

// A ledger has its entries in this order, one on each line. Tracts and wells are named by position.
// The deeds after `last_day` are written, but are in no chain of title.
pub data Ledger {
  owner_lines: List<List<Person>> = [],
  tracts: List<Tract>,
  wells: List<Well>,
  statements: List<Statement> = [],
  deeds: List<Deed> = [],
  last_day: time.Date? = none,
}

// A number, and how the ledger spells it.
pub data Number { value: Plainly, spelling: Text }

pub data Tract { name: Text, acres: Number, first_owner: Person }
pub data Well { name: Text, acres: Number, parcels: List<Parcel> }
pub data Parcel { tract: Size, acres: Number, royalty: Number }
pub data Statement { date: time.Date, well: Size, person: Person, units: Int }

pub data Deed { date: time.Date, tracts: List<Size>, act: Act, document: Document? }
pub type Act = transfer(Transfer) | lease(Lease)
pub data Transfer { giver: Person, grants: List<Grant> }
pub data Lease { signers: List<Person>, rate: Number }
pub data Grant { part: Number, is_of_whole: Bool, receivers: List<Person> }

// Spellings with the same `number` are one document.
pub table Document | spelling: Str | number: Int {
  will             | "will"        | 0
  will_in_capitals | "WILL"        | 0
  deed             | "deed 41"     | 1
  deed_with_spaces | "Deed  41"    | 1
}

// What each person holds of one tract.
pub type Shares = List<Share>
pub data Share { parts: List<Part> }

// With no `rate`, it earns the well's.
pub data Part { rate: Plainly?, amount: Plainly }

// One deed's effect on one tract. It has no `after` if it's refused.
pub data Link { line_number: Int, deed: Deed, before: Shares, after: Shares? }

pub fn Ledger.written(self) -> Text {
  owners = @owner_lines.map(people => "owners: {people.map(one => "{one}").join(", ")}")
  tracts = @tracts.map(tract => {
    "tract {tract.name}: {tract.acres.spelling} acres, first owner {@typed(tract.first_owner)}"
  })

  wells = @wells.map(well => {
    parcels = well.parcels.map(parcel => {
      "{parcel.acres.spelling} of {@tracts[parcel.tract].name} at {parcel.royalty.spelling}"
    })

    "well {well.name}: {well.acres.spelling} acres; {parcels.join("; ")}"
  })

  statements = @statements.map(one => {
    shown = "{@typed(one.person)} {eight_places(one.units)}"
    "{one.date} statement from {@wells[one.well].name}: {shown}"
  })

  deeds = @deeds.map(deed => {
    names = deed.tracts.map(tract => @tracts[tract].name).join(", ")
    "{deed.date} in {names}: {deed.act.written(self)}{deed.by_clause(quote: "\"")}"
  })

  (owners + tracts + wells + statements + deeds).join("\n")
}

// Below a list, names are typed in capitals, since it's the list's spelling that has to be shown.
pub fn Ledger.typed(self, person: Person) -> Text {
  if @owner_lines.is_empty() { person.name } else { person.name.upper_ascii() }
}

pub fn Ledger.first_statement_line(self) -> Int {
  @owner_lines.size + @tracts.size + @wells.size + 1
}

pub fn Ledger.first_deed_line(self) -> Int { @first_statement_line() + @statements.size }

fn Act.written(self, ledger: Ledger) -> Text {
  match self {
    :transfer(transfer) => {
      grants = transfer.grants.map(grant => grant.written(ledger))
      "{ledger.typed(transfer.giver)} conveys {grants.join("; ")}"
    }
    :lease(lease) => {
      signers = lease.signers.map(signer => ledger.typed(signer))
      "{signers.join(" and ")} lease at {lease.rate.spelling}"
    }
  }
}

fn Grant.written(self, ledger: Ledger) -> Text {
  basis = if @is_of_whole { "whole" } else { "share" }
  "{@part.spelling} of {basis} to {@receivers.map(one => ledger.typed(one)).join(" and ")}"
}

pub fn Deed.by_clause(self, quote: Str = "") -> Text {
  if @document is some(document) { " by {quote}{document.spelling}{quote}" } else { "" }
}

pub fn Deed.repeats(self, other: Deed) -> Bool {
  (:transfer(one), :transfer(two)) = (@act, other.act) else return false
  @date == other.date
    and one.giver == two.giver
    and @document is not none
    and @document?.number == other.document?.number
    and @tracts.any(tract => other.tracts.has(tract))
}

pub fn eight_places(units: Int) -> Text {
  "{units / 100_000_000}.{(units % 100_000_000).zero_pad(8)}"
}

// Lists the first owners and the receivers.
pub fn Ledger.people(self) -> List<Person> {
  Person.all.filter(person => {
    @tracts.any(tract => tract.first_owner == person)
      or @deeds.any(
        deed => deed.act is :transfer(transfer)
          and transfer.grants.any(grant => grant.receivers.has(person))
      )
  })
}

pub fn Tract.first_shares(self) -> Shares {
  Person.all.map(person => share_of([
    Part { rate: none, amount: plain.of(u64(Int(person == @first_owner))) },
  ]))
}

// Makes one part of those with equal rates, and puts the parts in the report's order.
pub fn share_of(pieces: [Part]) -> Share {
  var parts = List<Part>()
  for _, same in pieces.group_by(piece => piece.label()) {
    amount = plain.sum(same.map(piece => piece.amount)).reduced()
    if not amount.is_zero() { parts.push(Part { rate: same[0].rate, amount }) }
  }

  parts.sort_with((a, b) => (a.rate else plain.of(0)).minus(b.rate else plain.of(0)) is none)
  Share { parts }
}

pub fn Part.label(self) -> Text { @rate?.text() else "the well's rate" }

pub fn Share.total(self) -> Plainly { plain.sum(@parts.map(part => part.amount)).reduced() }

// Takes so much of the tract from the parts, in proportion to their sizes.
pub fn Share.taken(self, amount: Plainly) -> Share {
  total = @total()
  share_of(@parts.map(part => Part { ..part, amount: amount.times(part.amount).over(total) }))
}

// Returns a tract's deeds in order of date, as far as the first that's refused.
pub fn Ledger.chain(self, tract: Size) -> List<Link> {
  first_line = @first_deed_line()
  var shares = @tracts[tract].first_shares(), links = List<Link>()
  for at in List.filled_by(@deeds.size, at => at).sorted_by(at => (@deeds[at].date, at)) {
    deed = @deeds[at]
    if not deed.tracts.has(tract) or (@last_day is some(day) and deed.date > day) { continue }
    after = deed.act.applied_to(shares)
    links.push(Link { line_number: first_line + at, deed, before: shares, after })
    shares = after else break
  }

  links
}

// Returns none if the deed is refused.
pub fn Act.applied_to(self, shares: Shares) -> Shares? {
  var after = copy shares
  match self {
    :transfer(transfer) => {
      own = shares[Int(transfer.giver)]
      held = own.total()
      if held.is_zero() { return none }
      after[Int(transfer.giver)] = own.taken(try held.minus(transfer.conveyed(held)))
      for person in Person.all {
        received = own.taken(transfer.received_by(person, held))
        after[Int(person)] = share_of(after[Int(person)].parts + received.parts)
      }
    }
    :lease(lease) => for signer in lease.signers {
      held = shares[Int(signer)].total()
      if held.is_zero() { return none }
      after[Int(signer)] = share_of([Part { rate: lease.rate.value, amount: held }])
    }
  }

  after
}

pub fn Transfer.conveyed(self, held: Plainly) -> Plainly {
  plain.sum(@grants.map(grant => grant.amount(held)))
}

pub fn Transfer.received_by(self, person: Person, held: Plainly) -> Plainly {
  plain.sum(@grants.filter(grant => grant.receivers.has(person)).map(grant => grant.each(held)))
}

fn Grant.amount(self, held: Plainly) -> Plainly {
  @part.value.times(if @is_of_whole { plain.of(1) } else { held })
}

pub fn Grant.each(self, held: Plainly) -> Plainly {
  @amount(held).over(plain.of(u64(@receivers.size)))
}

// Returns a share at the end of a day, or with no day, after every deed.
pub fn Ledger.share(self, tract: Size, person: Person, day: time.Date?) -> Share {
  var shares = @tracts[tract].first_shares()
  for link in @chain(tract) {
    if day is some(last_day) and link.deed.date > last_day { break }
    shares = link.after else break
  }

  shares[Int(person)]
}

pub fn Well.earned(self, parcel: Parcel, part: Part) -> Plainly {
  part.amount.times(parcel.acres.value)
    .over(@acres.value)
    .times(part.rate else parcel.royalty.value)
}

pub fn Ledger.interest(self, well: Well, person: Person, day: time.Date?) -> Plainly {
  plain.sum(well.parcels.flat_map(parcel => {
    @share(parcel.tract, person, day).parts.map(part => well.earned(parcel, part))
  }))
}

pub fn Ledger.without_leases(self) -> Ledger {
  Ledger { ..self, deeds: @deeds.filter(deed => deed.act is :transfer(_)) }
}

// Returns a count of hundred-millionths.
pub fn rounded(exact: Plainly, method: Round) -> Int {
  scaled = exact.top.mul(big.Nat.from_u64(100_000_000)).to_integer()
  units = scaled.div_rounded(exact.bottom.to_integer(), method) else panic("it isn't over 0")
  units.to_int() else panic("an interest is at most 1")
}
