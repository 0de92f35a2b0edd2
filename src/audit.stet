// Compares a statement's decimal with the owner's exact interest on the day of the statement.
part proofs/audit

import time
import ./interest { Interest }
import ./ledger { Ledger, Statement, Tract }
import ./rounding { Method }
import ./rules
import ./title { Title }

// `matches` are the selected methods that give the statement's digits. `may_miss_lease` says that
// there are none, but that one would give them with every lease left out.
pub type Verdict {
  pub readonly statement: read Statement,
  pub readonly earned: Interest,
  pub readonly matches: List<Method>,
  pub readonly may_miss_lease: Bool,
}

// A statement has no interest to be compared with if it comes after an event that would be refused.
pub type Finding = checked(Verdict) | unchecked(Unchecked)
pub data Unchecked { statement: read Statement, refused_line: Int }

pub fn Finding.is_flagged(self) -> Bool { self is :checked(verdict) and verdict.is_flagged() }

// A statement goes unchecked exactly when an event up to its date is refused in any tract, and then
// isn't flagged.
pub spec fn Finding.is_about(
  self,
  statement: Statement,
  family: Ledger,
  selected: [Method],
) -> Bool {
  match self {
    :checked(verdict) => verdict.is_about(statement, family, selected)
      and @is_flagged() == verdict.is_flagged()
      and every tract in family.tracts { rules.is_accepted_by(tract, statement.date) }
    :unchecked(skipped) => skipped.statement == statement
      and rules.is_first_refusal(family.tracts, statement.date, skipped.refused_line)
      and not @is_flagged()
  }
}

// The titles may leave out the ledger's later events. A statement that needs those still gets them,
// or else a correct one could be flagged.
pub fn check(
  statements: [Statement],
  family: Ledger,
  titles: [Title],
  selected: [Method],
) -> List<Finding> {
  from statements, family

  proved require are_starts(titles, family)
  claim result.size == statements.size
    and every at, finding in result { finding.is_about(statements[at], family, selected) }

  // A statement is always checked if the titles leave out only events that come after it.
  claim every at, finding in result {
    if have_all_for(statements[at], family, titles) { finding is :checked(_) }
  } by {
    if have_all_for(statements[at], family, titles) {
      same_question(statements[at], family, titles)
    }
  }

  if statements.all(statement => line_left_out(statement, family, titles) is none) {
    return check_each(statements, family, titles, selected)
  }

  accepted = family.tracts.map(tract => title.accepted_part(tract))
  longer = accepted.map(tract => title.follow(tract)) catch _ { panic("none of it is refused") }
  check_each(statements, family, longer, selected)
}

// Each title has all the events that a statement needs, unless one of them is refused.
fn check_each(
  statements: [Statement],
  family: Ledger,
  titles: [Title],
  selected: [Method],
) -> List<Finding> {
  from statements, family

  proved require are_starts(titles, family)
  proved require are_longest(titles, family)
    or every statement in statements { have_all_for(statement, family, titles) }
  claim result.size == statements.size
    and every at, finding in result { finding.is_about(statements[at], family, selected) }

  var findings = List<Finding>()
  for at, statement in statements {
    invariant findings.size == at
      and every i, finding in findings { finding.is_about(statements[i], family, selected) }

    findings.push(
      if line_left_out(statement, family, titles) is some(refused_line) {
        :unchecked(Unchecked { statement, refused_line })
      } else {
        :checked(judge(statement, family, titles, selected))
      }
    )
  }

  findings
}

// Looks in each of the statement's tracts for an event that it counts, but that the title stops at.
fn line_left_out(statement: Statement, family: Ledger, titles: [Title]) -> Int? {
  proved require are_starts(titles, family)
  claim Int(statement.well) < family.wells.size
  claim (result is none) == have_all_for(statement, family, titles)
  claim if result is some(line_number) and are_longest(titles, family) {
    rules.is_first_refusal(family.tracts, statement.date, line_number)
  }

  for parcel in family.wells[statement.well].parcels {
    done = titles[Int(parcel.tract)].steps.size
    next = family.tracts[parcel.tract].events.get(done) else continue
    if not next.date.is_after(statement.date) { return next.line_number }
  }

  none
}

fn judge(statement: Statement, family: Ledger, titles: [Title], selected: [Method]) -> Verdict {
  from statement, family

  proved require have_all_for(statement, family, titles)
  claim result.is_about(statement, family, selected)
  claim every tract in family.tracts { rules.is_accepted_by(tract, statement.date) }

  well = family.wells[statement.well]
  earned = interest.on_date(well, titles, statement.owner, statement.date)
  matches = rounding.methods_giving(statement.digits, earned.total, selected)
  spec question = rules.asked_by(statement, family)
  proof same_question(statement, family, titles)
  proof interest.answers_both(
    earned,
    interest.asked(well, titles, statement.owner, statement.date),
    question,
  )
  proof rounding.same_rounding(earned.total.value(), question.interest(), statement.digits.units)
  if not matches.is_empty() {
    return Verdict { statement, earned, matches, may_miss_lease: false }
  }

  unleased = earned.without_leases(well, proof_only(question))
  may_miss_lease = not rounding.methods_giving(statement.digits, unleased, selected).is_empty()
  proof rounding.same_rounding(
    unleased.value(),
    question.interest_without_leases(),
    statement.digits.units,
  )
  Verdict { statement, earned, matches, may_miss_lease }
}

// The verdict goes by what the ledger gives that owner, in that well, on that day.
pub spec fn Verdict.is_about(
  self,
  statement: Statement,
  family: Ledger,
  selected: [Method],
) -> Bool {
  if Int(statement.well) >= family.wells.size { return false }
  question = rules.asked_by(statement, family)
  units = statement.digits.units
  @statement == statement
    and @earned.answers(question)
    and @matches
      == selected.filter(method => rounding.rounds_to(question.interest(), method, units))
    and @is_flagged()
      == every method in selected { not rounding.rounds_to(question.interest(), method, units) }
    and @may_miss_lease
      == (@is_flagged() and any method in selected {
        rounding.rounds_to(question.interest_without_leases(), method, units)
      })
}

pub fn Verdict.is_flagged(self) -> Bool { @matches.is_empty() }
