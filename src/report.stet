// Puts the results into words. The report is printed as it's made, since it's far larger than the
// ledger: every step spells out its fractions.
import time
import unicode
import ./audit { Finding, Verdict }
import ./conveyance { Conveyance, Party }
import ./fraction { Fraction }
import ./interest { Interest }
import ./ledger { Event, Grant, Ledger, Rate, Statement, Well }
import ./ownership { Owner, Shares }
import ./rates { Share }
import ./refusal { Refusal }
import ./rounding { Digits, Method }
import ./signing { Signing }
import ./step { Step }
import ./title { Title }

// With a `focus`, the tracts and wells show only what concerns that owner. With a `day`, the
// titles stop at its end.
type Report { family: read Ledger, focus: Owner?, day: time.Date?, has_begun: Bool = false }

pub fn print(
  family: Ledger,
  titles: [Title],
  findings: [Finding],
  selected: [Method],
  focus: Owner?,
  day: time.Date?,
) {
  var report = Report { family, focus, day }
  for tract_title in titles { report.print_title(tract_title) }
  for well in family.wells { report.print_well(well, titles) }
  if focus is some(owner) and day is some(last_day) and not report.has_begun {
    report.print_heading("{family.name_of(owner)} has had no share of any tract by {last_day}.")
  }

  if not findings.is_empty() { report.print_statements(findings, selected) }
}

pub fn explain_refusal(family: Ledger, refusal: Refusal) -> Text {
  owner = family.name_of(refusal.owner)
  place = "{refusal.tract_name} on {refusal.event.date}"
  problem = match refusal.reason {
    :share_of_nothing => "refused: {owner} holds no share of {place}"
    :too_much(shortfall) => """
      refused: {owner} conveys more than they hold of {place}
        conveys   {shortfall.conveyed} of the whole
        holds     {shortfall.held}
        short by  {shortfall.missing}
      """
  }

  problem + match refusal.earlier_lines {
    [] => "\n  {owner} is in none of this tract's earlier transfers."
    lines => "\n  {owner}'s share was changed by {line_list(lines)}."
  }
}

fn Report.print_heading(edit self, heading: Str) {
  if @has_begun { Console.print("") }
  @has_begun = true
  Console.print(heading)
}

fn Report.when(self) -> Text {
  if @day is some(day) { "on {day}" } else { "now" }
}

fn Report.print_title(edit self, tract_title: Title) {
  tract = tract_title.tract
  shares = tract_title.ownership.shares
  if @focus is some(owner) and not shares.has(owner) { return }

  @print_heading("Tract {tract.name}, {tract.acres.mixed_text()} acres")
  Console.print("  First owner: {@family.name_of(tract.first_owner)}")
  if @focus is some(owner) {
    for step in tract_title.steps_behind(owner) { @print_step(step) }
    Console.print("  {@family.name_of(owner)}'s share {@when()}: {shares[owner]}")
  } else {
    for step in tract_title.steps { @print_step(step) }
    @print_shares(shares)
  }
}

fn Report.print_shares(self, shares: Shares) {
  var rows = List<List<Text>>()
  for owner, share in shares {
    if not share.is_zero() { rows.push([@family.name_of(owner), "{share}"]) }
  }

  Console.print("  Shares {@when()}, which total 1:")
  for row in unicode.format_table(rows, []).lines() { Console.print("    {row}") }
}

fn Report.print_step(self, step: Step) {
  match step.working {
    :transfer(conveyance) => @print_transfer(step.event, conveyance)
    :lease(signing) => @print_lease(step.event, signing)
  }
}

fn print_event(event: Event, summary: Str) {
  by_clause = if event.document is some(document) { " by {document}" } else { "" }
  Console.print("  {event.date}, line {event.line_number}: {summary}{by_clause}")
}

fn Report.print_lease(self, event: Event, signing: Signing) {
  lease = signing.lease
  signers = joined(lease.signers.map(signer => @family.name_of(signer)))
  verb = if lease.signers.size == 1 { "leases" } else { "lease" }
  print_event(event, "{signers} {verb} at {lease.royalty}")
  for change in signing.changes {
    signer = @family.name_of(change.owner)
    Console.print("      {signer} holds {change.after.total}, all at {lease.royalty}")
  }
}

fn Report.print_transfer(self, event: Event, conveyance: Conveyance) {
  Conveyance { transfer, amounts, conveyed, parties } = conveyance
  giver = @family.name_of(transfer.giver)
  print_event(event, "{giver} conveys")

  // A long fraction takes more time to write in decimal than it did to work out, so do that once.
  own = parties[0]
  held = "{own.change.before.total}"
  for at, grant in transfer.grants { @print_grant(grant, held, amounts[at]) }

  ending = gain_and_result(own.received.total, own.change.after.total)
  Console.print("      {giver} holds {held} - {conveyed.total}{ending}")
  if own.change.before.has_lease() { print_givers_parts(own, conveyed) }
  for party in parties[1..] {
    change = party.change
    sum = receivers_sum(change.before.total, party.received.total, change.after.total)
    Console.print("      {@family.name_of(change.owner)} holds {sum}")
    if change.after.has_lease() { print_receivers_parts(party) }
  }
}

// A giver gains no new part, so those before the transfer are all that there are.
fn print_givers_parts(giver: Party, conveyed: Share) {
  Party { change, received } = giver
  for part in change.before.parts() {
    ending = gain_and_result(received.amount_at(part.rate), change.after.amount_at(part.rate))
    print_part(part.rate, "{part.amount} - {conveyed.amount_at(part.rate)}{ending}")
  }
}

// A receiver loses no part, so those after the transfer are all that there are.
fn print_receivers_parts(receiver: Party) {
  Party { change, received } = receiver
  for part in change.after.parts() {
    before = change.before.amount_at(part.rate)
    print_part(part.rate, receivers_sum(before, received.amount_at(part.rate), part.amount))
  }
}

fn print_part(rate: Rate, sum: Str) {
  Console.print("        at {rate?.text() else "the well's rate"}: {sum}")
}

fn Report.print_grant(self, grant: Grant, held: Str, amount: Fraction) {
  count = grant.receivers.size
  portion = if grant.portion == Fraction.whole(1) { "all" } else { "{grant.portion}" }
  (split, each) = if count == 1 { ("", "") } else { (" ÷ {count}", " each") }
  names = joined(grant.receivers.map(receiver => @family.name_of(receiver)))
  Console.print(match grant.basis {
    :whole if count == 1 => "    {portion} of the whole to {names}"
    :whole => "    {portion} of the whole{split} = {amount}{each} to {names}"
    :share => "    {portion} of their {held}{split} = {amount}{each} to {names}"
  })
}

fn Report.print_well(edit self, well: Well, titles: [Title]) {
  var interests = interest.current(well, titles)
  if @focus is some(only) { interests.retain(((owner, _)) => owner == only) }
  if interests.is_empty() { return }

  date = if @day is some(day) { ", on {day}" } else { "" }
  @print_heading("Well {well.name}, {well.acres.mixed_text()} acres{date}")
  for (owner, earned) in interests { @print_interest("  ", @family.name_of(owner), well, earned) }
}

fn Report.print_interest(self, indent: Str, label: Str, well: Well, earned: Interest) {
  Console.print("{indent}{label}: {earned.total} = {rounding.long_decimal(earned.total)}")
  for at, holding in earned.holdings {
    parcel = holding.parcel
    share = "{holding.part.amount} of {@family.tracts[parcel.tract].name}"
    acres = "{parcel.acres.mixed_text()} of {well.acres.mixed_text()} acres"
    Console.print(
      "{indent}  {share} × {acres} × {holding.royalty()} royalty = {earned.earnings[at]}"
    )
  }
}

fn Report.print_statements(edit self, findings: [Finding], selected: [Method]) {
  @print_heading("Statements, checked against rounding {method_list(selected, "and")}")
  for finding in findings {
    match finding {
      :checked(verdict) => @print_verdict(verdict, selected)
      :unchecked(skipped) => {
        @print_statement(skipped.statement)
        Console.print(
          "    NOT CHECKED: it comes after line {skipped.refused_line}, which would be refused."
        )
      }
    }
  }

  flagged = findings.count(finding => finding.is_flagged())
  checked = findings.count(finding => finding is :checked(_))
  others = if checked < findings.size { ", and {findings.size - checked} not checked" } else { "" }
  Console.print("  Flagged: {flagged} of {checked.with_noun("statement", "statements")}{others}")
}

fn Report.print_statement(self, statement: Statement) {
  well = @family.wells[statement.well]
  shown = "{well.name} shows {statement.digits} for {@family.name_of(statement.owner)}"
  Console.print("  {statement.date}, line {statement.line_number}: {shown}")
}

fn Report.print_verdict(self, verdict: Verdict, selected: [Method]) {
  statement = verdict.statement
  @print_statement(statement)
  @print_interest("    ", "Exact interest", @family.wells[statement.well], verdict.earned)
  if verdict.is_flagged() {
    print_flag(statement.digits, verdict.earned.total, selected)
    if verdict.may_miss_lease {
      Console.print("      The well's own rates would match, so a lease may have been missed.")
    }
  } else {
    Console.print("    OK: rounding {method_list(verdict.matches, "or")} gives these digits.")
  }
}

fn print_flag(digits: Digits, exact: Fraction, selected: [Method]) {
  proved require exact.value().is_from_zero_to_one()

  Console.print("    FLAGGED: {error_text(digits.fraction(), exact)}")
  expansion = rounding.expand(exact)
  for method in selected {
    Console.print("      Rounding {method.label} gives {expansion.rounded(method)}.")
  }

  others = rounding.methods_giving(digits, exact, Method.all)
  if not others.is_empty() {
    Console.print("      Rounding {method_list(others, "or")} would match, but isn't selected.")
  }
}

fn error_text(stated: Fraction, exact: Fraction) -> Text {
  proved require stated.value().is_from_zero_to_one() and exact.value().is_from_zero_to_one()

  if exact.checked_sub(stated) is some(gap) { return "too low by {rounding.long_decimal(gap)}" }
  gap = stated.checked_sub(exact) else panic("one of two fractions is the larger")
  "too high by {rounding.long_decimal(gap)}"
}

// An amount that's new or unchanged needs no sum.
fn receivers_sum(before: Fraction, received: Fraction, after: Fraction) -> Text {
  if before.is_zero() or received.is_zero() { "{after}" } else { "{before} + {received} = {after}" }
}

// Ends the sum that shows how a giver's share changed, as in ` + 1/16 = 3/16`.
fn gain_and_result(received: Fraction, after: Fraction) -> Text {
  if received.is_zero() { " = {after}" } else { " + {received} = {after}" }
}

fn line_list(numbers: [Int]) -> Text {
  texts = numbers.map(number => "{number}")
  (if numbers.size == 1 { "line " } else { "lines " }) + joined(texts.map(text => text[..]))
}

fn method_list(methods: [Method], conjunction: Str) -> Text {
  joined(methods.map(method => method.label), conjunction)
}

// Gives `Ada, Ben and Cora`.
fn joined(items: [Str], conjunction: Str = "and") -> Text {
  last = items.last() else return ""
  others = items[..items.size - 1]
  if others.is_empty() { last } else { "{others.join(", ")} {conjunction} {last}" }
}
