import cli
import io
import time
import ./audit
import ./ledger { Ledger }
import ./ownership { Owner }
import ./reader
import ./report
import ./rounding { Method }
import ./title

// Follows the transfers in a ledger as exact fractions, and explains each owner's interest.
data Options {
  ledger: cli.FileOrDash,  // the family's records, or - for standard input
  owner: Text?,            // show only this owner, and the transfers that led to their shares
  on: time.Date?,          // show the shares and interests at the end of this day, as YYYY-MM-DD
  rounding: List<Method>,  // a method to accept, in place of half-up, half-even and down
}

Options is cli.Cli {
  ledger as "LEDGER", owner as "-o --owner NAME", on as "--on DATE", rounding as "-r --rounding"
}

const usual_methods: List<Method> = [:half_up, :half_even, :down]

table Outcome | exit_code: u8 {
  agreed      | 0
  flagged     | 1
  unusable    | 2
  refused     | 3
  cut_short   | 4
}

fn run(options: Options) -> Outcome {
  // The report is given the ledger as it was read, its titles, and a true verdict on each statement
  // that was asked for.
  claim before report.print(family, titles, findings, selected, focus, _) {
    asked = family.statements.filter(statement => focus is none or focus == statement.owner)
    any reader.read_ledger(_) returned written { written == family }
      and title.tracts_of(titles) == family.tracts
      and are_selected(selected, options.rounding)
      and (focus is none) == (options.owner is none)
      and findings.size == asked.size
      and every at, finding in findings {
        finding is :checked(verdict) and verdict.is_about(asked[at], family, selected)
      }
  }

  // The exit code says whether one of those verdicts is a flag.
  claim if succeeds and result is :agreed | :flagged {
    any report.print(_, _, findings, _, _, _) returned _ {
      (result is :flagged) == findings.any(finding => finding.is_flagged())
    }
  }

  // Each of the other endings has its one cause, so a sound ledger gets its report.
  claim if fails { reader.read_ledger never called }
  claim if succeeds {
    (result is :unusable) == (reader.read_ledger failed _ or Ledger.find_owner returned none)
  }

  claim if succeeds { (result is :refused) == (title.follow failed _) }
  claim if succeeds { (result is :cut_short) == (Stdout.flush returned :failed(_)) }

  // A report that was lost never passes for one that was written, and none follows a refusal.
  claim after report.print(_, _, _, _, _, _) returned _ { Stdout.flush called }
  claim before report.print(_, _, _, _, _, _) { title.follow never failed }

  input = io.reader_or_stdin(options.ledger.path()).read_all()
  family = reader.read_ledger(input) catch mistake {
    complain(options, mistake.line_number, mistake.message)
    return :unusable
  }

  earlier = options.on.map(day => family.tracts.map(tract => tract.on(day)))
  titles = (earlier else family.tracts).map(tract => title.follow(tract)) catch refusal {
    complain(options, refusal.event.line_number, report.explain_refusal(family, refusal))
    return :refused
  }

  var focus: Owner? = none
  if options.owner is some(name) {
    focus = family.find_owner(name) else {
      io.print_error("wellshare: the ledger has no owner named {name}")
      return :unusable
    }
  }

  selected = selected_methods(options.rounding)
  asked = family.statements.filter(statement => focus is none or focus == statement.owner)
  findings = audit.check(asked, family, titles, selected)
  report.print(family, titles, findings, selected, focus, options.on)
  if Stdout.flush() is :failed(_) {
    io.print_error("wellshare: the report couldn't be written in full")
    return :cut_short
  }

  if findings.any(finding => finding.is_flagged()) { :flagged } else { :agreed }
}

fn selected_methods(named: [Method]) -> List<Method> {
  claim are_selected(result, named)

  if named.is_empty() { usual_methods } else { Method.all.filter(method => named.has(method)) }
}

spec fn are_selected(selected: [Method], named: [Method]) -> Bool {
  every method: Method {
    selected.has(method)
      == if named.is_empty() { method is :half_up | :half_even | :down } else { named.has(method) }
  }
}

fn complain(options: Options, line_number: Int, message: Str) {
  io.print_error("{options.ledger.text()}:{line_number}: {message}")
}

fn main() -> u8 {
  options = cli.read<Options>("wellshare") catch e { return cli.report(e) }
  outcome = run(options) catch e {
    return io.report(Outcome.unusable.exit_code, "wellshare: {e}")
  }

  outcome.exit_code
}
