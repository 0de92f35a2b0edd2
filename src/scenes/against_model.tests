// On generated ledgers, all that the command prints is compared with the slow model's report.
import server/scenarios { run_command }
import ../drawn
import ../main { with_tool }
import ../model
import ../model_report
import ../rounding { Method }

data Run { family: drawn.Family, methods: Methods, day_choice: u8 }
type Methods = List<Method> where it.size <= 3

// Each scope adds to the one before. It has a test of its own, so that it gets its own draws.
type Scope = transfers | leases | any_day

test "transfers agree with the model" (run: Run) with scenarios { run.compare(:transfers) }
test "leases agree with the model" (run: Run) with scenarios { run.compare(:leases) }
test "any day's report agrees with the model" (run: Run) with scenarios { run.compare(:any_day) }

test "deeds that may repeat agree with the model" (crowd: drawn.Crowd) with scenarios {
  ledger = crowd.ledger(listing: each(:nobody, :all_but_one))
  compare_with_model(model.Ledger { ..ledger, last_day: each(none, drawn.new_year(1950)) }, [])
}

fn Run.compare(self, scope: Scope) {
  var ledger = @family.ledger(
    is_mended: each(true, false),
    listing: each(drawn.Listing.all),
    has_leases: scope is not :transfers,
  )
  if scope is :any_day { ledger.last_day = @family.day_near(@day_choice) }
  compare_with_model(ledger, @methods)
}

fn compare_with_model(ledger: model.Ledger, methods: [Method]) {
  modes = methods.map(method => Round.from_name(method.name) else panic("the names are the same"))
  var command = "-" + methods.map(method => " -r {method.label}").join("")
  if ledger.last_day is some(day) { command += " --on {day}" }
  with_tool(() => {
    expect run_command(command, ledger.written()) == model_report.expected(ledger, modes, none)
    for person in model.Person.all {
      expect run_command("{command} --owner {person}", ledger.written())
        == model_report.expected(ledger, modes, person)
    }
  })
}
