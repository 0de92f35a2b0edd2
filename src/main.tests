// These tests run the real main on a simulated machine.
import server/scenarios { CommandResult, run_command, start_command }

const hartman: [u8] = embed "../demo/hartman.txt"
const hartman_report: [u8] = embed "../demo/hartman.out"
const home = "tract Home: 160 acres, first owner Elias\n"

fn with_tool(scene: fn()) {
  scenarios.run(main, autostart: false, () => {
    scenarios.write_file("hartman.txt", hartman)
    scene()
  })
}

test "the demo's report" with scenarios {
  with_tool(() => {
    expect run_command("hartman.txt") == CommandResult { stdout: hartman_report.utf8_lossy() }
  })
}

test "a refused transfer shows its shortfall, and no shares" with scenarios {
  input = home + """
    1924-03-02 in Home: Elias conveys 1/8 of whole to Ada
    1930-01-05 in Home: Ada conveys 1/6 of whole to Ben
    """
  stderr = """
    -:3: refused: Ada conveys more than they hold of Home on 1930-01-05
      conveys   1/6 of the whole
      holds     1/8
      short by  1/24
      Ada's share was changed by line 2.

    """
  with_tool(() => {
    expect run_command("-", input) == CommandResult { exit_code: 3, stderr }
  })
}

test "a misspelled giver is refused" with scenarios {
  input = home + "1924-03-02 in Home: Ellias conveys all of share to Ada"
  stderr = """
    -:2: refused: Ellias holds no share of Home on 1924-03-02
      Ellias is in none of this tract's earlier transfers.

    """
  with_tool(() => {
    expect run_command("-", input) == CommandResult { exit_code: 3, stderr }
  })
}

test "a ledger that can't be used exits with 2" with scenarios {
  with_tool(() => {
    expect run_command("-", home + "tract Far")
      == CommandResult { exit_code: 2, stderr: "-:2: expected `:`, but the line ends\n" }
    expect run_command("x")
      == CommandResult { exit_code: 2, stderr: "wellshare: \"x\": no such file or folder\n" }
    expect run_command("").exit_code == 2
    expect run_command("--help").stdout.contains("usage")
  })
}

test "a reader that goes away ends the tool with 141" with scenarios {
  with_tool(() => {
    process = start_command("hartman.txt")
    process.close_output()
    expect process.wait_for_exit(1m) == 141
  })
}
