// All that the command has to print for one of the model's ledgers. Every number comes from the
// model, and none of the program's code is called.
import big
import time
import server/scenarios { CommandResult }
import ./model { Deed, Grant, Lease, Ledger, Link, Person, Share, Statement, Transfer, Well }
import ./plain { Plainly }

const all_methods: List<Round> = [:half_up, :half_even, :half_down, :down, :up]

// With no `named` methods, the usual ones are selected.
pub fn expected(ledger: Ledger, named: [Round], focus: Person?) -> CommandResult {
  if [unlisted(ledger), repeated(ledger)].filter_map(found => found).min_by(one => one.0)
      is some((line_number, message)) {
    return CommandResult { exit_code: 2, stderr: "-:{line_number}: {message}\n" }
  }

  for tract in 0..ledger.tracts.size {
    if refusal(ledger, tract) is some(stderr) { return CommandResult { exit_code: 3, stderr } }
  }

  known = ledger.people() + ledger.deeds.flat_map(parties)
  if focus is some(person) and not known.has(person) {
    stderr = "wellshare: the ledger has no owner named {person}\n"
    return CommandResult { exit_code: 2, stderr }
  }

  methods = all_methods.filter(method => {
    if named.is_empty() { method is :half_up | :half_even | :down } else { named.has(method) }
  })

  var sections = List<List<Text>>()
  var verdicts = List<Text>()
  var checked = 0
  var unchecked = 0
  var flagged = 0
  for tract in 0..ledger.tracts.size { sections.push(tract_lines(ledger, tract, focus)) }
  for well in ledger.wells { sections.push(well_lines(ledger, well, focus)) }
  if focus is some(person) and ledger.last_day is some(day) {
    if every tract in 0..ledger.tracts.size { not holders(ledger, tract).has(person) } {
      sections = [["{person} has had no share of any tract by {day}."]]
    }
  }

  for at, statement in ledger.statements {
    if not is_shown(statement.person, focus) { continue }
    verdicts.push(statement_heading(ledger, at))

    // Whatever day the report is for, a statement goes by its own.
    then = Ledger { ..ledger, last_day: statement.date }
    links = List.filled_by(ledger.tracts.size, tract => then.chain(tract)).flat_map(chain => chain)
    if links.first_where(link => link.after is none) is some(link) {
      verdicts.push(
        "    NOT CHECKED: it comes after line {link.line_number}, which would be refused."
      )
      unchecked += 1
      continue
    }

    (lines, is_flagged) = statement_lines(then, statement, methods)
    verdicts.append(lines)
    checked += 1
    flagged += Int(is_flagged)
  }

  if not verdicts.is_empty() {
    verdicts.insert(0, "Statements, checked against rounding {method_list(methods, "and")}")
    others = if unchecked > 0 { ", and {unchecked} not checked" } else { "" }
    verdicts.push("  Flagged: {flagged} of {checked} statement{plural(checked)}{others}")
    sections.push(verdicts)
  }

  texts = sections.filter(lines => not lines.is_empty()).map(lines => lines.join("\n") + "\n")
  CommandResult { exit_code: u8(Int(flagged > 0)), stdout: texts.join("\n") }
}

fn is_shown(person: Person, focus: Person?) -> Bool { focus is none or focus == person }

// Reports the first line that names someone who isn't in the list, if there's a list.
fn unlisted(ledger: Ledger) -> (Int, Text)? {
  if ledger.owner_lines.is_empty() { return none }
  named_by_line: List<List<Person>> = ledger.tracts.map(tract => [tract.first_owner])
    + ledger.wells.map(_ => List<Person>())
    + ledger.statements.map(statement => [statement.person])
    + ledger.deeds.map(parties)
  for at, named in named_by_line {
    person =
      named.first_where(one => not ledger.owner_lines.any(people => people.has(one))) else continue
    return (ledger.owner_lines.size + at + 1, "{ledger.typed(person)} isn't in the list of owners")
  }

  none
}

// Reports the first deed that repeats one above it.
fn repeated(ledger: Ledger) -> (Int, Text)? {
  start = ledger.first_deed_line()
  advice = "put all its parts on one line, or name the documents differently"
  for at, deed in ledger.deeds {
    first = ledger.deeds[..at].find_where(above => deed.repeats(above)) else continue
    return (start + at, "line {start + first} already has this date, giver and document; {advice}")
  }

  none
}

fn refusal(ledger: Ledger, tract: Size) -> Text? {
  links = ledger.chain(tract)
  link = try links.first_where(link => link.after is none)
  (owner, conveyed) = match link.deed.act {
    :transfer(transfer) =>
      (transfer.giver, transfer.conveyed(link.before[Int(transfer.giver)].total()))
    :lease(lease) =>
      (lease.signers.filter(one => link.before[Int(one)].total().is_zero())[0], plain.of(0))
  }

  held = link.before[Int(owner)].total()
  place = "{ledger.tracts[tract].name} on {link.deed.date}"
  problem = if conveyed.is_zero() {
    "{owner} holds no share of {place}"
  } else {
    """
      {owner} conveys more than they hold of {place}
        conveys   {conveyed} of the whole
        holds     {held}
        short by  {conveyed.minus(held) else panic("it conveys too much")}
      """
  }

  earlier = links.filter(
    one => one.after is not none and one.deed.act is :transfer(_) and parties(one.deed).has(owner)
  )
  numbers = listed(earlier.map(one => "{one.line_number}"), "and")
  history = if earlier.is_empty() {
    "{owner} is in none of this tract's earlier transfers"
  } else {
    "{owner}'s share was changed by line{plural(earlier.size)} {numbers}"
  }

  "-:{link.line_number}: refused: {problem}\n  {history}.\n"
}

// The signers, or the giver and then each receiver.
fn parties(deed: Deed) -> List<Person> {
  match deed.act {
    :transfer(transfer) =>
      Set.of([transfer.giver] + transfer.grants.flat_map(grant => grant.receivers)).keys()
    :lease(lease) => lease.signers
  }
}

// Everyone who has ever held a share of the tract, in the order that they first did.
fn holders(ledger: Ledger, tract: Size) -> List<Person> {
  Set.of(
    [ledger.tracts[tract].first_owner] + ledger.chain(tract).flat_map(link => parties(link.deed))
  ).keys()
}

// A person's share matters if they're the focus, or later give to someone whose share then matters.
fn matters(person: Person, later: [Link], focus: Person?) -> Bool {
  is_shown(person, focus) or any at, link in later {
    link.deed.act is :transfer(transfer)
      and transfer.giver == person
      and parties(link.deed).any(party => matters(party, later[at + 1..], focus))
  }
}

fn tract_lines(ledger: Ledger, at: Size, focus: Person?) -> List<Text> {
  tract = ledger.tracts[at]
  people = holders(ledger, at).filter(person => is_shown(person, focus))
  if people.is_empty() { return [] }

  var lines: List<Text> = ["Tract {tract.name}, {mixed(tract.acres.value)} acres"]
  lines.push("  First owner: {tract.first_owner}")
  links = ledger.chain(at)
  for done, link in links {
    shown = parties(link.deed).filter(party => matters(party, links[done..], focus))
    if not shown.is_empty() { lines.append(link_lines(link, shown)) }
  }

  when: Text = if ledger.last_day is some(day) { "on {day}" } else { "now" }
  if focus is some(person) {
    return lines + ["  {person}'s share {when}: {ledger.share(at, person, none).total()}"]
  }

  lines.push("  Shares {when}, which total 1:")
  owners = people.filter(person => not ledger.share(at, person, none).total().is_zero())
  width = owners.map(person => person.name.size).max() else panic("somebody owns it")
  lines + owners.map(
    person => "    {person.name.pad_end(width)}  {ledger.share(at, person, none).total()}"
  )
}

fn link_lines(link: Link, shown: [Person]) -> List<Text> {
  (summary, lines) = match link.deed.act {
    :transfer(transfer) => ("{transfer.giver} conveys", transfer_lines(link, transfer, shown))
    :lease(lease) => (
      lease_summary(lease),
      shown.map(signer => {
        "      {signer} holds {link.before[Int(signer)].total()}, all at {lease.rate.value}"
      }),
    )
  }

  ["  {link.deed.date}, line {link.line_number}: {summary}{link.deed.by_clause()}"] + lines
}

fn lease_summary(lease: Lease) -> Text {
  verb = if lease.signers.size == 1 { "leases" } else { "lease" }
  "{listed(lease.signers.map(one => "{one}"), "and")} {verb} at {lease.rate.value}"
}

fn transfer_lines(link: Link, transfer: Transfer, shown: [Person]) -> List<Text> {
  own = link.before[Int(transfer.giver)]
  held = own.total()
  shares = link.after else panic("no deed was refused")
  var lines = transfer.grants.map(grant => grant_line(grant, held))
  for person in shown {
    lost = if person == transfer.giver { transfer.conveyed(held) } else { plain.of(0) }
    (before, after) = (link.before[Int(person)], shares[Int(person)])
    terms = [before, own.taken(lost), own.taken(transfer.received_by(person, held)), after]
    lines.push("      {person} holds {sum_text(terms.map(term => term.total()))}")

    parts = model.share_of(before.parts + after.parts).parts
    if parts.all(part => part.rate is none) { continue }
    for part in parts {
      amounts = terms.map(term => amount_at(term, part.label()))
      lines.push("        at {part.label()}: {sum_text(amounts)}")
    }
  }

  lines
}

fn amount_at(share: Share, label: Str) -> Plainly {
  plain.sum(share.parts.filter(part => part.label() == label).map(part => part.amount))
}

fn sum_text(terms: [Plainly]) -> Text {
  [before, lost, received, after] = terms else panic("there are four")
  loss = if lost.is_zero() { "" } else { " - {lost}" }
  gain = if received.is_zero() { "" } else { " + {received}" }
  if before.is_zero() or loss + gain == "" { "{after}" } else { "{before}{loss}{gain} = {after}" }
}

fn grant_line(grant: Grant, held: Plainly) -> Text {
  part = if "{grant.part.value}" == "1" { "all" } else { "{grant.part.value}" }
  measure = if grant.is_of_whole { "the whole" } else { "their {held}" }
  working = if grant.receivers.size > 1 {
    " ÷ {grant.receivers.size} = {grant.each(held)} each"
  } else if grant.is_of_whole {
    ""
  } else {
    " = {grant.each(held)}"
  }

  "    {part} of {measure}{working} to {listed(grant.receivers.map(one => "{one}"), "and")}"
}

fn well_lines(ledger: Ledger, well: Well, focus: Person?) -> List<Text> {
  owners = well.parcels.flat_map(parcel => holders(ledger, parcel.tract).filter(person => {
    is_shown(person, focus) and not ledger.share(parcel.tract, person, none).total().is_zero()
  }))

  if owners.is_empty() { return [] }

  var lines: List<Text> = ["Well {well.name}, {mixed(well.acres.value)} acres"]
  if ledger.last_day is some(day) { lines[0] += ", on {day}" }
  for person in Set.of(owners) {
    working = interest_lines(ledger, well, person, none, label: person.name)
    lines.append(working.map(line => "  {line}"))
  }

  lines
}

fn interest_lines(
  ledger: Ledger,
  well: Well,
  person: Person,
  day: time.Date?,
  label: Str,
) -> List<Text> {
  exact = ledger.interest(well, person, day)
  var lines: List<Text> = ["{label}: {exact} = {long_decimal(exact)}"]
  for parcel in well.parcels {
    acres = "{mixed(parcel.acres.value)} of {mixed(well.acres.value)} acres"
    for part in ledger.share(parcel.tract, person, day).parts {
      rate = part.rate else parcel.royalty.value
      factors = "{part.amount} of {ledger.tracts[parcel.tract].name} × {acres} × {rate}"
      lines.push("  {factors} royalty = {well.earned(parcel, part)}")
    }
  }

  lines
}

fn statement_heading(ledger: Ledger, at: Size) -> Text {
  Statement { date, well, person, units } = ledger.statements[at]
  line_number = ledger.first_statement_line() + at
  shown = "{ledger.wells[well].name} shows {model.eight_places(units)} for {person}"
  "  {date}, line {line_number}: {shown}"
}

// Also returns whether the statement is flagged.
fn statement_lines(ledger: Ledger, statement: Statement, methods: [Round]) -> (List<Text>, Bool) {
  Statement { date, well, person, units } = statement
  working = interest_lines(ledger, ledger.wells[well], person, date, label: "Exact interest")
  var lines = working.map(line => "    {line}")

  exact = ledger.interest(ledger.wells[well], person, date)
  matching = all_methods.filter(method => model.rounded(exact, method) == units)
  accepted = matching.filter(method => methods.has(method))
  if not accepted.is_empty() {
    return (lines + ["    OK: rounding {method_list(accepted, "or")} gives these digits."], false)
  }

  stated = plain.of(u64(units), 100_000_000)
  if exact.minus(stated) is some(gap) { lines.push("    FLAGGED: too low by {long_decimal(gap)}") }
  if stated.minus(exact) is some(gap) { lines.push("    FLAGGED: too high by {long_decimal(gap)}") }
  for method in methods {
    digits = model.eight_places(model.rounded(exact, method))
    lines.push("      Rounding {method_list([method], "or")} gives {digits}.")
  }

  if not matching.is_empty() {
    lines.push("      Rounding {method_list(matching, "or")} would match, but isn't selected.")
  }

  unleased = ledger.without_leases().interest(ledger.wells[well], person, date)
  if methods.any(method => model.rounded(unleased, method) == units) {
    lines.push("      The well's own rates would match, so a lease may have been missed.")
  }

  (lines, true)
}

fn long_decimal(exact: Plainly) -> Text {
  eight = model.rounded(exact, :down)
  if eight == model.rounded(exact, :up) { return model.eight_places(eight) }

  shifted = exact.times(plain.of(10_000))
  twelve = model.rounded(shifted, :down)
  dots = if twelve == model.rounded(shifted, :up) { "" } else { "..." }
  "{model.eight_places(eight)} {(twelve % 10_000).zero_pad(4)}{dots}"
}

fn mixed(number: Plainly) -> Text {
  big.NatDivision { quotient, remainder } = number.top.div_rem(number.bottom) else panic("not 0")
  if quotient.is_zero() or remainder.is_zero() { return "{number}" }
  "{quotient} {Plainly { top: remainder, bottom: number.bottom }}"
}

fn method_list(methods: [Round], conjunction: Str) -> Text {
  listed(methods.map(method => method.name.replace("_", "-")), conjunction)
}

fn listed(items: [Text], conjunction: Str) -> Text {
  var text = ""
  for at, item in items {
    text += (if at == 0 { "" } else if at < items.size - 1 { ", " } else { " {conjunction} " })
      + item
  }

  text
}

fn plural(count: Int) -> Str {
  if count == 1 { "" } else { "s" }
}
