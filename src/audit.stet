// Compares a statement's decimal with the owner's exact interest on the day of the statement.
import ./interest { Interest }
import ./ledger { Ledger, Statement }
import ./rounding { Method }
import ./rules
import ./title { Title }

// `matches` are the selected methods that give the statement's digits. `may_miss_lease` says that
// there are none, but that one would give them with every lease left out.
pub type Verdict {
  pub readonly statement: read Statement,
  pub readonly earned: Interest,
  pub readonly matches: List<Method>,
  pub readonly may_miss_lease: Bool,
}

pub fn judge(statement: Statement, family: Ledger, titles: [Title], selected: [Method]) -> Verdict {
  proved require title.tracts_of(titles) == family.tracts
  claim result.is_about(statement, family, selected)

  well = family.wells[statement.well]
  earned = interest.on_date(well, titles, statement.owner, statement.date)
  matches = rounding.methods_giving(statement.digits, earned.total, selected)
  spec question = rules.asked_by(statement, family)
  proof rounding.same_rounding(earned.total.value(), question.interest(), statement.digits.units)
  if not matches.is_empty() {
    return Verdict { statement, earned, matches, may_miss_lease: false }
  }

  unleased = earned.without_leases(well, proof_only(question))
  may_miss_lease = not rounding.methods_giving(statement.digits, unleased, selected).is_empty()
  proof rounding.same_rounding(
    unleased.value(),
    question.interest_without_leases(),
    statement.digits.units,
  )
  Verdict { statement, earned, matches, may_miss_lease }
}

// The verdict goes by what the ledger gives that owner, in that well, on that day.
pub spec fn Verdict.is_about(
  self,
  statement: Statement,
  family: Ledger,
  selected: [Method],
) -> Bool {
  if Int(statement.well) >= family.wells.size { return false }
  question = rules.asked_by(statement, family)
  units = statement.digits.units
  @statement == statement
    and @earned.answers(question)
    and @matches
      == selected.filter(method => rounding.rounds_to(question.interest(), method, units))
    and @is_flagged()
      == every method in selected { not rounding.rounds_to(question.interest(), method, units) }
    and @may_miss_lease
      == (@is_flagged() and any method in selected {
        rounding.rounds_to(question.interest_without_leases(), method, units)
      })
}

pub fn Verdict.is_flagged(self) -> Bool { @matches.is_empty() }
