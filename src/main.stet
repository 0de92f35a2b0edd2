import cli
import io
import ./reader
import ./report
import ./title

// Follows the transfers in a ledger as exact fractions, and explains each owner's interest.
data Options {
  ledger: cli.FileOrDash,  // the family's tracts and transfers, or - for standard input
}

Options is cli.Cli { ledger as "LEDGER" }

table Outcome | exit_code: u8 {
  agreed      | 0
  unusable    | 2
  refused     | 3
}

fn run(options: Options) -> Outcome {
  input = io.reader_or_stdin(options.ledger.path()).read_all()
  family = reader.read_ledger(input) catch mistake {
    complain(options, mistake.line_number, mistake.message)
    return :unusable
  }

  titles = family.tracts.map(tract => title.follow(tract)) catch refusal {
    complain(options, refusal.transfer.line_number, report.explain_refusal(family, refusal))
    return :refused
  }

  io.with_stdout(add => add(report.write(family, titles)))
  :agreed
}

fn complain(options: Options, line_number: Int, message: Str) {
  io.print_error("{options.ledger.text()}:{line_number}: {message}")
}

fn main() -> u8 {
  options = cli.read<Options>("wellshare") catch e { return cli.report(e) }
  outcome = run(options) catch e {
    return io.report(Outcome.unusable.exit_code, "wellshare: {e}")
  }

  outcome.exit_code
}
