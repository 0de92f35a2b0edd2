// Reads a ledger's text. README.md describes the format.
import time
import unicode
import ./fraction { Fraction }
import ./ledger {
  Act, Basis, Event, Grant, Lease, Ledger, Parcel, Positive, Royalty, Statement, Tract, TractId,
  Transfer, Well, WellId,
}
import ./line { Line, Mistake }
import ./ownership { Owner }
import ./repeats { Documents }
import ./rounding { Digits }

// Names in the maps' keys have been through `name_key`.
type Reader {
  ledger: Ledger = Ledger {},
  listed: Map<Text, Text> = Map(),  // The spellings on the `owners:` lines, if there are any.
  owners: Map<Text, Owner> = Map(),
  tracts: Map<Text, TractId> = Map(),
  wells: Map<Text, WellId> = Map(),
  holders: Set<Owner> = Set(),  // The first owners and the receivers.
  documents: Documents = Documents(),
}
  // If there's a list, every one of the ledger's owners is a name from it.
  claim @listed.is_empty() or every name in @ledger.owners { @listed.values().has(name) }
  // Every event has been through the check for repeats.
  claim @documents.has_all(@ledger.tracts)

pub fn read_ledger(input: [u8]) -> Ledger fails Mistake {
  claim if succeeds {
    every tract in result.tracts { tract.is_in_order() and tract.has_no_repeats() }
  }

  var reader = Reader {}, number = 0
  for bytes in (input.strip_prefix("\u{feff}") else input).split('\n') {
    // Each tract's events are in the order of their lines.
    invariant are_read_by(reader.ledger.tracts, number)

    number += 1
    var line = Line(number, line_text(number, bytes))
    if line.is_done() { continue }
    reader.read_entry(edit line)
    line.finish()
  }

  if reader.ledger.tracts.is_empty() {
    fail Mistake { line_number: 1, message: "there are no tracts" }
  }

  reader.check_statement_owners()
  for at, edit tract in reader.ledger.tracts {
    // Each document has one line in `documents`, and sorting doesn't change a tract's events.
    invariant every one in reader.ledger.tracts { one.has_no_repeats() }
    invariant every i, one in reader.ledger.tracts {
      if i < at { one.is_in_order() } else { are_by_line(one.events, number) }
    }

    sort_by_date(edit tract, proof_only(number))
  }

  take reader.ledger
}

// An editor may show any of the other line breaks as the start of a new line. If they were let
// through, a comment would hide the entry that seems to be below it.
fn line_text(line_number: Int, bytes: [u8]) -> Str {
  untrimmed = bytes.utf8() else fail Mistake { line_number, message: "this isn't UTF-8 text" }
  text = unicode.trim(untrimmed)
  if text.chars.any(c => c is '\r' | '\u{b}' | '\u{c}' | '\u{85}' | '\u{2028}' | '\u{2029}') {
    message = "this line has an unusual line break in it; end each line with LF or CR LF"
    fail Mistake { line_number, message }
  }

  text
}

// The sort is stable, so one day's events stay in the order of their lines.
fn sort_by_date(edit tract: Tract, last_line: ProofOnly<Int>) {
  proved require are_by_line(tract.events, last_line)
  claim tract.is_in_order() and is_permutation(tract.events, old tract.events)
  claim if (old tract).has_no_repeats() { tract.has_no_repeats() }

  tract.events.sort_by_int(event => event.date.day_number())
}

spec fn are_read_by(tracts: [Tract], last_line: Int) -> Bool {
  every tract in tracts { are_by_line(tract.events, last_line) }
}

spec fn are_by_line(events: [Event], last_line: Int) -> Bool {
  every j, later in events {
    later.line_number <= last_line and every i in 0..j { events[i].line_number < later.line_number }
  }
}

fn Reader.read_entry(edit self, edit line: Line) {
  proved require are_read_by(@ledger.tracts, line.number - 1)
  claim are_read_by(@ledger.tracts, old line.number)

  if line.eat("owners") { return @read_owners(edit line) }
  if line.eat("tract") { return @read_tract(edit line) }
  if line.eat("well") { return @read_well(edit line) }
  date = line.value("`tract`, `well` or a date such as 1951-11-19", word => time.Date.parse(word))
  if line.eat("statement") { return @read_statement(edit line, date) }
  if not line.eat("in") { fail line.expected("`in` or `statement`") }
  (tracts, event) = @read_event(edit line, date)
  @check_for_repeat(line, tracts, event)
  @file_event(tracts, event)
}

// owners: NAMES
fn Reader.read_owners(edit self, edit line: Line) {
  // Every other kind of entry names an owner, or needs a tract above it that does.
  if not @ledger.owners.is_empty() {
    fail line.mistake("the list of owners has to come above every other entry")
  }

  line.demand(":")
  for name in line.names("an owner's name", Line.owner_name) {
    key = ledger.name_key(name)
    check_listed_once(line, name, is_new: not @listed.has(key))
    @listed[key] = name
  }
}

// tract NAME: 160 acres, first owner NAME
fn Reader.read_tract(edit self, edit line: Line) {
  name = line.name("a tract's name")
  key = ledger.name_key(name)
  if @tracts.has(key) { fail line.mistake("there's already a tract named {name}") }

  line.demand(":")
  acres = read_acres(edit line)
  for word in [",", "first", "owner"] { line.demand(word) }
  first_owner = @read_owner(edit line, "an owner's name")
  _ = @holders.add(first_owner)
  @ledger.tracts.push(Tract { name, acres, first_owner })
  @tracts[key] = TractId.at(@ledger.tracts, @ledger.tracts.size - 1)
}

// well NAME: 160 acres; PARCEL; PARCEL
fn Reader.read_well(edit self, edit line: Line) {
  name = line.name("a well's name")
  key = ledger.name_key(name)
  if @wells.has(key) { fail line.mistake("there's already a well named {name}") }

  line.demand(":")
  acres = read_acres(edit line)
  line.demand(";")
  var parcels: List<Parcel> = [@read_parcel(edit line)]
  while line.eat(";") { parcels.push(@read_parcel(edit line)) }

  var tracts = Set<TractId>()
  for parcel in parcels {
    check_listed_once(line, @ledger.tracts[parcel.tract].name, is_new: tracts.add(parcel.tract))
  }

  well = Well(name, acres, parcels) catch excess {
    total = excess.pooled.mixed_text()
    fail line.mistake("these tracts come to {total} acres, which is more than the well has")
  }

  @ledger.wells.push(well)
  @wells[key] = WellId.at(@ledger.wells, @ledger.wells.size - 1)
}

// all of TRACT at 1/8, or 40 acres of TRACT at 1/8
fn Reader.read_parcel(self, edit line: Line) -> Parcel {
  stated_acres: Positive? = if line.eat("all") { none } else { read_acres(edit line) }
  line.demand("of")
  name = line.name("a tract's name")
  tract = @tract_named(line, name)
  tract_acres = @ledger.tracts[tract].acres
  acres = stated_acres else tract_acres
  if tract_acres.is_below(acres) {
    fail line.mistake("{name} has only {tract_acres.mixed_text()} acres")
  }

  Parcel { tract, acres, royalty: read_royalty(edit line) }
}

// at 1/8
fn read_royalty(edit line: Line) -> Royalty {
  line.demand("at")
  Royalty.of(line.portion("a royalty rate"))
    else fail line.mistake("a royalty rate is more than 0 and at most 1, such as 1/8 or 12.5%")
}

// DATE in TRACTS: ACT by DOCUMENT
fn Reader.read_event(edit self, edit line: Line, date: time.Date) -> (Set<TractId>, Event) {
  claim @ledger.tracts == old @ledger.tracts
  claim if succeeds { result.1.line_number == old line.number }

  var tracts = Set<TractId>()
  for name in line.names("a tract's name", Line.name) {
    check_listed_once(line, name, is_new: tracts.add(@tract_named(line, name)))
  }

  line.demand(":")
  act = @read_act(edit line)
  document: Text? = if line.eat("by") { line.name("a document's name") } else { none }

  // If there's more, as in `by deed 42`, the document's name isn't known, so it can't be a repeat.
  line.finish()
  (tracts, Event { line_number: line.number, date, act, document })
}

// A second line would count a deed twice, or measure the rest of a will against what's left.
fn Reader.check_for_repeat(edit self, line: Line, tracts: Set<TractId>, event: Event) {
  claim if succeeds {
    every tract in tracts { @documents.has(Int(tract), event) }
  }

  @documents.add(tracts, event) catch repeat {
    advice = "put all its parts on one line, or name the documents differently"
    fail line.mistake(
      "line {repeat.first_line} already has this date, giver and document; {advice}"
    )
  }
}

fn Reader.file_event(edit self, tracts: Set<TractId>, event: Event) {
  proved require are_read_by(@ledger.tracts, event.line_number - 1)
  proved require every tract in tracts { @documents.has(Int(tract), event) }
  claim are_read_by(@ledger.tracts, event.line_number)

  for tract in tracts {
    // No tract gets this line twice.
    invariant every later in tracts {
      if _rest.has(later) and Int(later) < @ledger.tracts.size {
        are_by_line(@ledger.tracts[later].events, event.line_number - 1)
      }
    }

    @ledger.tracts[tract].events.push(event)
  }
}

// NAME conveys GRANT; GRANT, or NAMES lease at 3/16
fn Reader.read_act(edit self, edit line: Line) -> Act {
  first = @read_owner(edit line, "the giver's name")
  if line.eat("conveys") { return :transfer(@read_transfer(edit line, first)) }

  after_first_name = line
  signers = @read_signers(edit line, first)
  if line.eat("leases") or line.eat("lease") {
    return :lease(Lease { signers, royalty: Frozen.of(read_royalty(edit line)) })
  }

  // `Ada gives` and `Ada and Ben conveys` were most likely meant as transfers. A transfer has one
  // giver, so the mistake is the word after the first name.
  if signers.size == 1 or line.eat("conveys") { fail after_first_name.expected("`conveys`") }
  fail line.expected("`lease`")
}

fn Reader.read_signers(edit self, edit line: Line, first: Owner) -> List<Owner> {
  var signers = Set.of([first])
  while line.eat_separator() {
    name = line.owner_name("a signer's name")
    check_listed_once(line, name, is_new: signers.add(@owner_named(line, name)))
  }

  signers.keys()
}

fn Reader.read_transfer(edit self, edit line: Line, giver: Owner) -> Transfer {
  var grants: List<Grant> = [@read_grant(edit line)]
  while line.eat(";") { grants.push(@read_grant(edit line)) }
  Transfer { giver, grants }
}

// 1/4 of whole to NAMES, or 1/4 of share to NAMES
fn Reader.read_grant(edit self, edit line: Line) -> Grant {
  written = if line.eat("all") { Fraction.whole(1) } else { line.portion("a fraction or `all`") }
  portion = Positive.of(written) else fail line.mistake("a transfer can't convey 0")
  line.demand("of")
  basis = line.value("`whole` or `share`", word => Basis.from_name(word.lower_ascii()))
  line.demand("to")

  var receivers = Set<Owner>()
  for name in line.names("a receiver's name", Line.owner_name) {
    check_listed_once(line, name, is_new: receivers.add(@owner_named(line, name)))
  }

  @holders.add_all(receivers)
  Grant { portion, basis, receivers: receivers.keys() }
}

// DATE statement from WELL: NAME 0.01562500
fn Reader.read_statement(edit self, edit line: Line, date: time.Date) {
  line.demand("from")
  name = line.name("a well's name")
  well =
    @wells.get(ledger.name_key(name)) else fail line.mistake("no well named {name} is listed above")
  line.demand(":")
  owner = @read_owner(edit line, "an owner's name")
  digits = line.value("a decimal from 0 to 1 with eight places", Digits.parse)
  @ledger.statements.push(Statement { line_number: line.number, date, well, owner, digits })
}

// A misspelled name would have no interest, and so get a good statement flagged. This waits for the
// end of the ledger, since the owner's transfer may be written below their statement.
fn Reader.check_statement_owners(self) {
  for statement in @ledger.statements {
    if @holders.has(statement.owner) { continue }
    message = "nobody named {@ledger.name_of(statement.owner)} ever gets a share of a tract"
    fail Mistake { line_number: statement.line_number, message }
  }
}

fn check_listed_once(line: Line, name: Str, is_new: Bool) {
  if not is_new { fail line.mistake("{name} is listed twice") }
}

fn read_acres(edit line: Line) -> Positive {
  acres = line.quantity("a number of acres")
  if not line.eat("acre") { line.demand("acres") }
  Positive.of(acres) else fail line.mistake("there must be more than 0 acres")
}

fn Reader.read_owner(edit self, edit line: Line, what: Str) -> Owner {
  name = line.owner_name(what)
  @owner_named(line, name)
}

// A new name makes a new owner, who is shown as they're first spelled. A listed name waits until an
// entry uses it, so that `--owner` doesn't find someone who has no part in the ledger.
fn Reader.owner_named(edit self, line: Line, name: Str) -> Owner {
  key = ledger.name_key(name)
  if @owners.get(key) is some(known) { return known }
  spelling: Text = if @listed.is_empty() {
    name
  } else {
    @listed.get(key) else fail line.mistake("{name} isn't in the list of owners")
  }

  owner = Owner(@ledger.owners.size)
  @ledger.owners.push(spelling)
  @owners[key] = owner
  owner
}

fn Reader.tract_named(self, line: Line, name: Str) -> TractId {
  @tracts.get(ledger.name_key(name)) else fail line.mistake("no tract named {name} is listed above")
}
