// Compares a statement's decimal with the owner's exact interest on the day of the statement.
import ./interest { Interest }
import ./ledger { Ledger, Statement }
import ./rounding { Method }
import ./title { Title }

// `matches` are the selected methods that give the statement's digits.
pub type Verdict {
  pub readonly statement: read Statement,
  pub readonly earned: Interest,
  pub readonly matches: List<Method>,
}

pub fn judge(statement: Statement, family: Ledger, titles: [Title], selected: [Method]) -> Verdict {
  claim result.is_flagged() == every method in selected {
    not rounding.rounds_to(result.earned.total.value(), method, statement.digits.units)
  }

  earned = interest.on_date(family.wells[statement.well], titles, statement.owner, statement.date)
  matches = rounding.methods_giving(statement.digits, earned.total, selected)
  Verdict { statement, earned, matches }
}

pub fn Verdict.is_flagged(self) -> Bool { @matches.is_empty() }
