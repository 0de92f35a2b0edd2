// Compares a statement's decimal with the owner's exact interest on the day of the statement.
part proofs/audit

import time
import ./interest { Interest }
import ./ledger { Ledger, Statement }
import ./rounding { Method }
import ./rules
import ./title { Title }

// `matches` are the selected methods that give the statement's digits. `may_miss_lease` says that
// there are none, but that one would give them with every lease left out.
pub type Verdict {
  pub readonly statement: read Statement,
  pub readonly earned: Interest,
  pub readonly matches: List<Method>,
  pub readonly may_miss_lease: Bool,
}

// A statement has no interest to be compared with if it comes after an event that would be refused.
pub type Finding = checked(Verdict) | unchecked(Unchecked)
pub data Unchecked { statement: read Statement, refused_line: Int }

pub fn Finding.is_flagged(self) -> Bool { self is :checked(verdict) and verdict.is_flagged() }

// A statement goes unchecked exactly when an event up to its date is refused in any tract, and then
// isn't flagged.
pub spec fn Finding.is_about(
  self,
  statement: Statement,
  family: Ledger,
  selected: [Method],
) -> Bool {
  match self {
    :checked(verdict) => verdict.is_about(statement, family, selected)
      and @is_flagged() == verdict.is_flagged()
      and every tract in family.tracts { rules.is_accepted_by(tract, statement.date) }
    :unchecked(skipped) => skipped.statement == statement
      and rules.is_first_refusal(family.tracts, statement.date, skipped.refused_line)
      and not @is_flagged()
  }
}

// Follows each tract as far as the statements need, and leaves a statement unchecked after a
// refusal. The report's titles are used if they go far enough, as they do without `--on`.
pub fn check(
  statements: [Statement],
  family: Ledger,
  titles: [Title],
  selected: [Method],
) -> List<Finding> {
  from statements, family

  proved require title.are_of(titles, family.tracts)
  claim result.size == statements.size
    and every at, finding in result { finding.is_about(statements[at], family, selected) }

  // A statement is always checked if the titles leave out only events that come after it.
  claim every at, finding in result {
    if all_reach(titles, statements[at].date) { finding is :checked(_) }
  } by {
    if all_reach(titles, statements[at].date) { none_refused(statements[at].date, family, titles) }
  }

  last_day = statements.map(statement => statement.date).max() else return []
  if titles.all(one => one.reaches(last_day)) {
    return statements.map(statement => :checked(judge(statement, family, titles, selected)))
  }

  // No statement needs the events after that day, and their fractions may be very long.
  longer = family.tracts.map(tract => title.follow_until_refused(tract, last_day))
  refusals = refusals_in(longer, last_day)
  var findings = List<Finding>()
  for statement in statements {
    line = refused_line_by(
      statement.date,
      refusals,
      proof_only(family),
      proof_only(longer),
      proof_only(last_day),
    )
    findings.push(match line {
      some(refused_line) => :unchecked(Unchecked { statement, refused_line })
      none => :checked(judge(statement, family, longer, selected))
    })
  }

  findings
}

// The first event that's refused in the tract at that position.
data Refused { tract: Size, date: time.Date, line_number: Int }

// A title that falls short of the last day has stopped at a refusal. This lists each one that's
// earlier than those of all the tracts above it. No other can be the first that a statement meets,
// and these can be searched by date.
fn refusals_in(titles: [Title], last_day: time.Date) -> List<Refused> {
  claim lists_refusals(result, titles, last_day, titles.size)

  var refusals = List<Refused>()
  for at, tract_title in titles {
    invariant lists_refusals(refusals, titles, last_day, at)

    event = tract_title.next_event() else continue
    if event.date.is_after(last_day) { continue }
    if refusals.last() is some(earliest) and not earliest.date.is_after(event.date) { continue }
    refusals.push(Refused { tract: at, date: event.date, line_number: event.line_number })
  }

  refusals
}

// Returns the line that `--on` with that day would refuse, if there is one.
fn refused_line_by(
  day: time.Date,
  refusals: [Refused],
  family: ProofOnly<Ledger>,
  titles: ProofOnly<[Title]>,
  last_day: ProofOnly<time.Date>,
) -> Int? {
  proved require title.are_of(titles, family.tracts) and not day.is_after(last_day)
  proved require every one in titles { one.is_as_far_as_allowed(last_day) }
  proved require lists_refusals(refusals, titles, last_day, titles.size)
  claim (result is none) == all_reach(titles, day)
  claim if result is some(line_number) { rules.is_first_refusal(family.tracts, day, line_number) }

  first = try refusals.get(refusals.partition_point(refused => refused.date.is_after(day)))
  proof first_refusal(day, family, titles, first.tract)
  first.line_number
}

fn judge(statement: Statement, family: Ledger, titles: [Title], selected: [Method]) -> Verdict {
  from statement, family

  proved require title.are_of(titles, family.tracts) and all_reach(titles, statement.date)
  claim result.is_about(statement, family, selected)
  claim every tract in family.tracts { rules.is_accepted_by(tract, statement.date) }

  well = family.wells[statement.well]
  earned = interest.on_date(well, titles, statement.owner, statement.date)
  matches = rounding.methods_giving(statement.digits, earned.total, selected)
  spec question = rules.asked_by(statement, family)
  proof same_question(statement, family, titles)
  proof interest.answers_both(
    earned,
    interest.asked(well, titles, statement.owner, statement.date),
    question,
  )
  proof rounding.same_rounding(earned.total.value(), question.interest(), statement.digits.units)
  if not matches.is_empty() {
    return Verdict { statement, earned, matches, may_miss_lease: false }
  }

  unleased = earned.without_leases(well, proof_only(question))
  may_miss_lease = not rounding.methods_giving(statement.digits, unleased, selected).is_empty()
  proof rounding.same_rounding(
    unleased.value(),
    question.interest_without_leases(),
    statement.digits.units,
  )
  Verdict { statement, earned, matches, may_miss_lease }
}

// The verdict goes by what the ledger gives that owner, in that well, on that day.
pub spec fn Verdict.is_about(
  self,
  statement: Statement,
  family: Ledger,
  selected: [Method],
) -> Bool {
  if Int(statement.well) >= family.wells.size { return false }
  question = rules.asked_by(statement, family)
  units = statement.digits.units
  @statement == statement
    and @earned.answers(question)
    and @matches
      == selected.filter(method => rounding.rounds_to(question.interest(), method, units))
    and @is_flagged()
      == every method in selected { not rounding.rounds_to(question.interest(), method, units) }
    and @may_miss_lease
      == (@is_flagged() and any method in selected {
        rounding.rounds_to(question.interest_without_leases(), method, units)
      })
}

pub fn Verdict.is_flagged(self) -> Bool { @matches.is_empty() }
