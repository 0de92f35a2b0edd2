// Compares a statement's decimal with the owner's exact interest on the day of the statement.
part proofs/audit

import time
import ./interest { Interest }
import ./ledger { Ledger, Statement, Tract }
import ./rounding { Method }
import ./rules
import ./title { Title }

// `matches` are the selected methods that give the statement's digits. `may_miss_lease` says that
// there are none, but that one would give them with every lease left out.
pub type Verdict {
  pub readonly statement: read Statement,
  pub readonly earned: Interest,
  pub readonly matches: List<Method>,
  pub readonly may_miss_lease: Bool,
}

// A statement has no interest to be compared with if it comes after an event that would be refused.
pub type Finding = checked(Verdict) | unchecked(Unchecked)
pub data Unchecked { statement: read Statement, refused_line: Int }

pub fn Finding.is_flagged(self) -> Bool { self is :checked(verdict) and verdict.is_flagged() }

// A statement goes unchecked exactly when an event up to its date is refused in any tract, and then
// isn't flagged.
pub spec fn Finding.is_about(
  self,
  statement: Statement,
  family: Ledger,
  selected: [Method],
) -> Bool {
  match self {
    :checked(verdict) => verdict.is_about(statement, family, selected)
      and @is_flagged() == verdict.is_flagged()
      and every tract in family.tracts { rules.is_accepted_by(tract, statement.date) }
    :unchecked(skipped) => skipped.statement == statement
      and rules.is_first_refusal(family.tracts, statement.date, skipped.refused_line)
      and not @is_flagged()
  }
}

// The titles may leave out the ledger's later events. A statement that needs those still gets them,
// or else a correct one could be flagged.
pub fn check(
  statements: [Statement],
  family: Ledger,
  titles: [Title],
  selected: [Method],
) -> List<Finding> {
  from statements, family

  proved require are_starts(titles, family)
  claim result.size == statements.size
    and every at, finding in result { finding.is_about(statements[at], family, selected) }

  // A statement is always checked if the titles leave out only events that come after it.
  claim every at, finding in result {
    if have_all_by(statements[at].date, family, titles) { finding is :checked(_) }
  } by {
    if have_all_by(statements[at].date, family, titles) {
      none_refused(statements[at].date, family, titles)
    }
  }

  last_day = statements.map(statement => statement.date).max() else return []
  if stops_of(family, titles).all(stop => stop.date.is_after(last_day)) {
    return check_each(statements, family, titles, selected)
  }

  // No statement needs the events after that day, and their fractions may be very long.
  earlier = family.tracts.map(tract => tract.on(last_day))
  accepted = earlier.map(tract => title.accepted_part(tract))
  longer = accepted.map(tract => title.follow(tract)) catch _ { panic("none of it is refused") }
  prove every at, tract in family.tracts {
    has_all_by(last_day, longer[at], tract)
      or rules.is_refused_at(tract, longer[at].tract.events.size)
  } by {
    rules.same_refusals(earlier[at], tract)
  }

  check_each(statements, family, longer, selected)
}

// Each title has all the events up to each statement's date, unless one of them is refused.
fn check_each(
  statements: [Statement],
  family: Ledger,
  titles: [Title],
  selected: [Method],
) -> List<Finding> {
  from statements, family

  proved require are_starts(titles, family)
  proved require every statement in statements { are_longest(statement.date, family, titles) }
  claim result.size == statements.size
    and every at, finding in result { finding.is_about(statements[at], family, selected) }

  stops = stops_of(family, titles)
  var findings = List<Finding>()
  for at, statement in statements {
    invariant findings.size == at
      and every i, finding in findings { finding.is_about(statements[i], family, selected) }

    findings.push(
      if line_left_out(statement.date, stops, proof_only(family), proof_only(titles))
          is some(refused_line) {
        :unchecked(Unchecked { statement, refused_line })
      } else {
        :checked(judge(statement, family, titles, selected))
      }
    )
  }

  findings
}

// The first event that the title of the tract at that position leaves out.
data Stop { tract: Size, date: time.Date, line_number: Int }

// Lists each stop that's earlier than those of all the tracts above it. No other can be the first
// that a statement meets, and these can be searched by date.
fn stops_of(family: Ledger, titles: [Title]) -> List<Stop> {
  proved require are_starts(titles, family)
  claim are_stops(result, family, titles, titles.size)

  var stops = List<Stop>()
  for at, tract in family.tracts {
    invariant are_stops(stops, family, titles, at)

    next = tract.events.get(titles[at].steps.size) else continue
    if stops.last() is some(earliest) and not earliest.date.is_after(next.date) { continue }
    stops.push(Stop { tract: at, date: next.date, line_number: next.line_number })
  }

  stops
}

// Finds the first tract whose title leaves out an event up to the end of that day.
fn line_left_out(
  day: time.Date,
  stops: [Stop],
  family: ProofOnly<Ledger>,
  titles: ProofOnly<[Title]>,
) -> Int? {
  proved require are_starts(titles, family) and are_stops(stops, family, titles, titles.size)
  claim (result is none) == have_all_by(day, family, titles)
  claim if result is some(line_number) and are_longest(day, family, titles) {
    rules.is_first_refusal(family.tracts, day, line_number)
  }

  stop = try stops.get(stops.partition_point(stop => stop.date.is_after(day)))
  proof if are_longest(day, family, titles) { first_refusal(day, family, titles, stop.tract) }
  stop.line_number
}

fn judge(statement: Statement, family: Ledger, titles: [Title], selected: [Method]) -> Verdict {
  from statement, family

  proved require have_all_by(statement.date, family, titles)
  claim result.is_about(statement, family, selected)
  claim every tract in family.tracts { rules.is_accepted_by(tract, statement.date) } by {
    none_refused(statement.date, family, titles)
  }

  well = family.wells[statement.well]
  earned = interest.on_date(well, titles, statement.owner, statement.date)
  matches = rounding.methods_giving(statement.digits, earned.total, selected)
  spec question = rules.asked_by(statement, family)
  proof same_question(statement, family, titles)
  proof interest.answers_both(
    earned,
    interest.asked(well, titles, statement.owner, statement.date),
    question,
  )
  proof rounding.same_rounding(earned.total.value(), question.interest(), statement.digits.units)
  if not matches.is_empty() {
    return Verdict { statement, earned, matches, may_miss_lease: false }
  }

  unleased = earned.without_leases(well, proof_only(question))
  may_miss_lease = not rounding.methods_giving(statement.digits, unleased, selected).is_empty()
  proof rounding.same_rounding(
    unleased.value(),
    question.interest_without_leases(),
    statement.digits.units,
  )
  Verdict { statement, earned, matches, may_miss_lease }
}

// The verdict goes by what the ledger gives that owner, in that well, on that day.
pub spec fn Verdict.is_about(
  self,
  statement: Statement,
  family: Ledger,
  selected: [Method],
) -> Bool {
  if Int(statement.well) >= family.wells.size { return false }
  question = rules.asked_by(statement, family)
  units = statement.digits.units
  @statement == statement
    and @earned.answers(question)
    and @matches
      == selected.filter(method => rounding.rounds_to(question.interest(), method, units))
    and @is_flagged()
      == every method in selected { not rounding.rounds_to(question.interest(), method, units) }
    and @may_miss_lease
      == (@is_flagged() and any method in selected {
        rounding.rounds_to(question.interest_without_leases(), method, units)
      })
}

pub fn Verdict.is_flagged(self) -> Bool { @matches.is_empty() }
