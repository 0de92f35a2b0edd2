// Runs that end without a whole report, because of the options, the ledger or the output.
import server/scenarios { CommandResult, run_command, start_command }
import ../main { home, with_tool }

test "a ledger that can't be used exits with 2" with scenarios {
  with_tool(() => {
    expect run_command("-", home + "tract Far")
      == CommandResult { exit_code: 2, stderr: "-:2: expected `:`, but the line ends\n" }
    expect run_command("x")
      == CommandResult { exit_code: 2, stderr: "wellshare: \"x\": no such file or folder\n" }
    expect run_command("").exit_code == 2
    expect run_command("--help").stdout.contains("usage")
  })
}

test "a mistake doesn't pass the ledger's color codes to the terminal" with scenarios {
  stderr = "-:2: expected a number of acres, but found `\u{fffd}[8m`\n"
  with_tool(() => {
    expect run_command("-", home + "tract Far: \u{1b}[8m") == CommandResult { exit_code: 2, stderr }
  })
}

test "a reader that goes away ends the tool with 141" with scenarios {
  with_tool(() => {
    process = start_command("hartman.txt")
    process.close_output()
    expect process.wait_for_exit(1m) == 141
  })
}

test "the day has to be in the calendar, and written as in the ledger" with scenarios {
  day = each(
    "1994-02-30",
    "1900-02-29",
    "1994-2-11",
    "19940211",
    "2/11/1994",
    "1994-02-11T00:00:00Z",
    "+01994-02-11",
    "' 1994-02-11'",
    "now",
    "''",
    "",
  )
  with_tool(() => {
    ran = run_command("hartman.txt --on {day}")
    expect ran.exit_code == 2 and ran.stdout == "" and ran.stderr.contains("--on")
  })
}

test "--owner can't be given twice, in any spelling" with scenarios {
  first = each("-o Edith", "-oEdith", "--owner Edith", "--owner=Edith")
  second = each("-o Ben", "--owner Ben", "--owner=Edith", "-oZed")
  stderr = "wellshare: --owner can be given only once (see --help)\n"
  with_tool(() => {
    expect run_command("{first} hartman.txt -r up {second}")
      == CommandResult { exit_code: 2, stderr }
  })
}

test "--on can't be given twice, whatever the days are" with scenarios {
  first = each("--on 1949-12-31", "--on=1950-01-01", "--on never")
  second = each("--on 1950-01-01", "--on=1950-01-01", "--on never")
  stderr = "wellshare: --on can be given only once (see --help)\n"
  with_tool(() => {
    expect run_command("hartman.txt {first} {second}") == CommandResult { exit_code: 2, stderr }
  })
}

test "a transfer with two givers is a mistake" with scenarios {
  input = """
    tract Home: 160 acres, first owner Elias
    well One: 160 acres; 160 acres of Home at 1/8
    1981-05-04 in Home: Elias and Ada conveys all of share to Ben

    """
  stderr = "-:3: expected `conveys`, but found `and`\n"
  with_tool(() => {
    expect run_command("-", input) == CommandResult { exit_code: 2, stderr }
  })
}
