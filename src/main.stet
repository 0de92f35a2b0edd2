import cli
import io
import time
import ./audit
import ./ledger { Ledger, Tract }
import ./ownership { Owner }
import ./reader
import ./report
import ./rounding { Method }
import ./rules
import ./title { Title }

// Follows the transfers in a ledger as exact fractions, and explains each owner's interest.
data Options {
  ledger: cli.FileOrDash,  // the family's records, or - for standard input
  owner: Text?,            // show only this owner, and the transfers that led to their shares
  on: time.Date?,          // show the shares and interests at the end of this day, as YYYY-MM-DD
  rounding: List<Method>,  // a method to accept, in place of half-up, half-even and down
}

Options is cli.Cli {
  ledger as "LEDGER", owner as "-o --owner NAME", on as "--on DATE", rounding as "-r --rounding"
}

const usual_methods: List<Method> = [:half_up, :half_even, :down]

table Outcome | exit_code: u8 {
  agreed      | 0
  flagged     | 1
  unusable    | 2
  refused     | 3
  cut_short   | 4
}

fn run(options: Options) -> Outcome {
  // The report is given the ledger as it was read, its titles on the day that was named, and a
  // true finding on each statement that was asked for. Only one from a later day may go unchecked.
  claim before report.print(family, titles, findings, selected, focus, day) {
    asked = family.statements.filter(statement => focus is none or focus == statement.owner)
    any reader.read_ledger(_) returned written { written == family }
      and day == options.on
      and rules.are_as_of(title.tracts_of(titles), family.tracts, day)
      and are_selected(selected, options.rounding)
      and (focus is none) == (options.owner is none)
      and findings.size == asked.size
      and every at, finding in findings {
        finding.is_about(asked[at], family, selected)
          and (finding is :checked(_)
            or (day is some(last_day) and asked[at].date.is_after(last_day)))
      }
  }

  // No report counts two transfers with the same date, giver and document in one tract.
  claim before report.print(family, _, _, _, _, _) {
    every tract in family.tracts { tract.is_in_order() and tract.has_no_repeats() }
  }

  // The exit code says whether one of those verdicts is a flag.
  claim if succeeds and result is :agreed | :flagged {
    any report.print(_, _, findings, _, _, _) returned _ {
      (result is :flagged) == findings.any(finding => finding.is_flagged())
    }
  }

  // Each of the other endings has its one cause, so a sound ledger gets its report.
  claim if fails { reader.read_ledger never called }
  claim if reader.read_ledger failed _ { succeeds and result is :unusable }
  claim if Ledger.find_owner returned none { succeeds and result is :unusable }
  claim if succeeds and result is :unusable {
    reader.read_ledger failed _ or Ledger.find_owner returned none
  }

  claim if succeeds { (result is :refused) == (follow_each failed _) }
  claim before follow_each(tracts, day) {
    day == options.on and any reader.read_ledger(_) returned written { tracts == written.tracts }
  }

  claim if succeeds { (result is :cut_short) == (Stdout.flush returned :failed(_)) }

  // A report that was lost never passes for one that was written, and none follows a refusal.
  claim after report.print(_, _, _, _, _, _) returned _ { Stdout.flush called }
  claim before report.print(_, _, _, _, _, _) { follow_each never failed }

  input = io.reader_or_stdin(options.ledger.path()).read_all()
  family = reader.read_ledger(input) catch mistake {
    complain(options, mistake.line_number, mistake.message)
    return :unusable
  }

  titles = follow_each(family.tracts, options.on) catch refusal {
    complain(options, refusal.event.line_number, report.explain_refusal(family, refusal))
    return :refused
  }

  var focus: Owner? = none
  if options.owner is some(name) {
    focus = family.find_owner(name) else {
      io.print_error("wellshare: the ledger has no owner named {name}")
      return :unusable
    }
  }

  selected = selected_methods(options.rounding)
  asked = family.statements.filter(statement => focus is none or focus == statement.owner)
  findings = audit.check(asked, family, titles, selected)
  report.print(family, titles, findings, selected, focus, options.on)
  if Stdout.flush() is :failed(_) {
    io.print_error("wellshare: the report couldn't be written in full")
    return :cut_short
  }

  if findings.any(finding => finding.is_flagged()) { :flagged } else { :agreed }
}

fn follow_each(tracts: [Tract], day: time.Date?) -> List<Title> {
  proved require every tract in tracts { tract.is_in_order() }
  claim succeeds == every tract in tracts { rules.is_accepted_by(tract, day) }
  claim if succeeds {
    title.are_of(result, tracts) and rules.are_as_of(title.tracts_of(result), tracts, day)
  }

  tracts.map(tract => title.follow(tract, day))
}

fn selected_methods(named: [Method]) -> List<Method> {
  claim are_selected(result, named)

  if named.is_empty() { usual_methods } else { Method.all.filter(method => named.has(method)) }
}

spec fn are_selected(selected: [Method], named: [Method]) -> Bool {
  every method: Method {
    selected.has(method)
      == if named.is_empty() { method is :half_up | :half_even | :down } else { named.has(method) }
  }
}

fn complain(options: Options, line_number: Int, message: Str) {
  io.print_error("{options.ledger.text()}:{line_number}: {message}")
}

fn main() -> u8 {
  options = cli.read<Options>("wellshare", reject_repeats: true) catch e {
    if e.reason is not :repeated { return cli.report(e) }
    return cli.report(cli.invalid("wellshare", "{e.name} can be given only once"))
  }

  outcome = run(options) catch e {
    return io.report(Outcome.unusable.exit_code, "wellshare: {e}")
  }

  outcome.exit_code
}
