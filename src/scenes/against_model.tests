// On generated ledgers, all that the command prints is compared with the slow model's report.
import server/scenarios { run_command }
import ../drawn
import ../main { with_tool }
import ../model
import ../model_report
import ../rounding { Method }

type Methods = List<Method> where it.size <= 3

test "all that's printed agrees with the model" (family: drawn.Family, methods: Methods)
    with scenarios {
  compare_with_model(
    family.ledger(
      is_mended: each(true, false),
      listing: each(drawn.Listing.all),
      has_leases: false,
    ),
    methods,
  )
}

test "all that's printed agrees with the model, with leases" (
  family: drawn.Family,
  methods: Methods,
) with scenarios {
  compare_with_model(
    family.ledger(is_mended: each(true, false), listing: each(drawn.Listing.all), has_leases: true),
    methods,
  )
}

test "all that's printed agrees with the model, on any day" (
  family: drawn.Family,
  methods: Methods,
  day_choice: u8,
) with scenarios {
  ledger =
    family.ledger(is_mended: each(true, false), listing: each(drawn.Listing.all), has_leases: true)
  compare_with_model(model.Ledger { ..ledger, last_day: family.day_near(day_choice) }, methods)
}

test "all that's printed agrees with the model, when deeds may repeat" (crowd: drawn.Crowd)
    with scenarios {
  ledger = crowd.ledger(listing: each(:nobody, :all_but_one))
  compare_with_model(model.Ledger { ..ledger, last_day: each(none, drawn.new_year(1950)) }, [])
}

fn compare_with_model(ledger: model.Ledger, methods: [Method]) {
  modes = methods.map(method => Round.from_name(method.name) else panic("the names are the same"))
  var command = "-" + methods.map(method => " -r {method.label}").join("")
  if ledger.last_day is some(day) { command += " --on {day}" }
  with_tool(() => {
    expect run_command(command, ledger.written()) == model_report.expected(ledger, modes, none)
    for person in model.Person.all {
      expect run_command("{command} --owner {person}", ledger.written())
        == model_report.expected(ledger, modes, person)
    }
  })
}
