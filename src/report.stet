// Puts the results into words.
import unicode
import ./audit { Verdict }
import ./fraction { Fraction }
import ./interest { Interest }
import ./ledger { Grant, Ledger, Well }
import ./ownership { Owner, Shares }
import ./rounding { Digits, Method }
import ./title { Change, Refusal, Step, Title }

// With a `focus`, the tracts and wells show only what concerns that owner.
type Report { family: read Ledger, focus: Owner?, out: Text = "" }

pub fn write(
  family: Ledger,
  titles: [Title],
  verdicts: [Verdict],
  selected: [Method],
  focus: Owner?,
) -> Text {
  var report = Report { family, focus }
  for tract_title in titles { report.add_title(tract_title) }
  for well in family.wells { report.add_well(well, titles) }
  if not verdicts.is_empty() { report.add_statements(verdicts, selected) }
  take report.out
}

pub fn explain_refusal(family: Ledger, refusal: Refusal) -> Text {
  giver = family.name_of(refusal.transfer.giver)
  place = "{refusal.tract_name} on {refusal.transfer.date}"
  problem = match refusal.reason {
    :share_of_nothing => "refused: {giver} holds no share of {place}"
    :too_much(shortfall) => """
      refused: {giver} conveys more than they hold of {place}
        conveys   {shortfall.conveyed} of the whole
        holds     {shortfall.held}
        short by  {shortfall.missing}
      """
  }

  problem + match refusal.giver_lines {
    [] => "\n  {giver} is in none of this tract's earlier transfers."
    lines => "\n  {giver}'s share was changed by {line_list(lines)}."
  }
}

fn Report.add_heading(edit self, heading: Str) {
  if not @out.is_empty() { @out.add("\n") }
  @out.add("{heading}\n")
}

fn Report.add_title(edit self, tract_title: Title) {
  tract = tract_title.tract
  shares = tract_title.ownership.shares
  if @focus is some(owner) and not shares.has(owner) { return }

  @add_heading("Tract {tract.name}, {tract.acres.mixed_text()} acres")
  @out.add("  First owner: {@family.name_of(tract.first_owner)}\n")
  if @focus is some(owner) {
    for step in tract_title.steps_behind(owner) { @add_step(step) }
    @out.add("  {@family.name_of(owner)}'s share now: {shares[owner]}\n")
  } else {
    for step in tract_title.steps { @add_step(step) }
    @add_shares(shares)
  }
}

fn Report.add_shares(edit self, shares: Shares) {
  var rows = List<List<Text>>()
  for owner, share in shares {
    if not share.is_zero() { rows.push([@family.name_of(owner), "{share}"]) }
  }

  @out.add("  Shares now, which total 1:\n")
  for row in unicode.format_table(rows, []).lines() { @out.add("    {row}\n") }
}

fn Report.add_step(edit self, step: Step) {
  transfer = step.transfer
  giver = @family.name_of(transfer.giver)
  @out.add("  {transfer.date}, line {transfer.line_number}: {giver} conveys")
  if transfer.source is some(source) { @out.add(" by {source}") }
  @out.add("\n")

  for at, grant in transfer.grants { @add_grant(grant, step.changes[0].before, step.amounts[at]) }
  for at, change in step.changes {
    @out.add("      {@family.name_of(change.owner)} holds ")
    @out.add(balance(change, if at == 0 { step.conveyed } else { none }))
    @out.add("\n")
  }
}

fn Report.add_grant(edit self, grant: Grant, held: Fraction, amount: Fraction) {
  count = grant.receivers.size
  portion = if grant.portion == Fraction.whole(1) { "all" } else { "{grant.portion}" }
  split = if count == 1 { "" } else { " ÷ {count}" }
  each = if count == 1 { "" } else { " each" }
  names = joined(grant.receivers.map(receiver => @family.name_of(receiver)))
  @out.add(match grant.basis {
    :whole if count == 1 => "    {portion} of the whole to {names}\n"
    :whole => "    {portion} of the whole{split} = {amount}{each} to {names}\n"
    :share => "    {portion} of their {held}{split} = {amount}{each} to {names}\n"
  })
}

fn Report.add_well(edit self, well: Well, titles: [Title]) {
  var interests = interest.current(well, titles)
  if @focus is some(only) { interests.retain(((owner, _)) => owner == only) }
  if interests.is_empty() { return }

  @add_heading("Well {well.name}, {well.acres.mixed_text()} acres")
  for (owner, earned) in interests {
    @out.add("  {@family.name_of(owner)}: ")
    @add_interest(well, earned, "    ")
  }
}

fn Report.add_interest(edit self, well: Well, earned: Interest, indent: Str) {
  @out.add("{earned.total} = {rounding.long_decimal(earned.total)}\n")
  for at, holding in earned.holdings {
    lease = holding.lease
    @out.add("{indent}{holding.share} of {@family.tracts[lease.tract].name}")
    @out.add(" × {lease.acres.mixed_text()} of {well.acres.mixed_text()} acres")
    @out.add(" × {lease.royalty} royalty = {earned.parts[at]}\n")
  }
}

fn Report.add_statements(edit self, verdicts: [Verdict], selected: [Method]) {
  @add_heading("Statements, checked against rounding {method_list(selected, "and")}")
  for verdict in verdicts {
    statement = verdict.statement
    well = @family.wells[statement.well]
    @out.add("  {statement.date}, line {statement.line_number}: ")
    @out.add("{well.name} shows {statement.digits} for {@family.name_of(statement.owner)}\n")
    @out.add("    Exact interest: ")
    @add_interest(well, verdict.earned, "      ")
    if verdict.is_flagged() {
      @add_flag(statement.digits, verdict.earned.total, selected)
    } else {
      @out.add("    OK: rounding {method_list(verdict.matches, "or")} gives these digits.\n")
    }
  }

  flagged = verdicts.count(verdict => verdict.is_flagged())
  @out.add("  Flagged: {flagged} of {verdicts.size.with_noun("statement", "statements")}\n")
}

fn Report.add_flag(edit self, digits: Digits, exact: Fraction, selected: [Method]) {
  @out.add("    FLAGGED: {error_text(digits.fraction(), exact)}\n")
  expansion = rounding.expand(exact)
  for method in selected {
    @out.add("      Rounding {method.label} gives {expansion.rounded(method)}.\n")
  }

  others = rounding.methods_giving(digits, exact, Method.all)
  if not others.is_empty() {
    @out.add("      Rounding {method_list(others, "or")} would match, but isn't selected.\n")
  }
}

fn error_text(stated: Fraction, exact: Fraction) -> Text {
  if exact.checked_sub(stated) is some(gap) { return "too low by {rounding.long_decimal(gap)}" }
  gap = stated.checked_sub(exact) else panic("one of two fractions is the larger")
  "too high by {rounding.long_decimal(gap)}"
}

// Shows how a share became what it is, as in `1/8 + 1/16 = 3/16`.
fn balance(change: Change, conveyed: Fraction?) -> Text {
  if change.before.is_zero() { return "{change.after}" }
  var sum = "{change.before}"
  if conveyed is some(amount) { sum.add(" - {amount}") }
  if not change.received.is_zero() { sum.add(" + {change.received}") }
  sum + " = {change.after}"
}

fn line_list(numbers: [Int]) -> Text {
  texts = numbers.map(number => "{number}")
  (if numbers.size == 1 { "line " } else { "lines " }) + joined(texts.map(text => text[..]))
}

fn method_list(methods: [Method], conjunction: Str) -> Text {
  joined(methods.map(method => method.label), conjunction)
}

// Gives `Ada, Ben and Cora`.
fn joined(items: [Str], conjunction: Str = "and") -> Text {
  last = items.last() else return ""
  others = items[..items.size - 1]
  if others.is_empty() { last } else { "{others.join(", ")} {conjunction} {last}" }
}
