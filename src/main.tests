// Runs the real main on a simulated machine. The tests in scenes/ have a file for each subject, and
// share these helpers.
import server/scenarios { CommandResult, run_command }

pub const hartman: [u8] = embed "../demo/hartman.txt"
pub const hartman_report: [u8] = embed "../demo/hartman.out"

pub const home = "tract Home: 160 acres, first owner Elias\n"
pub const home_and_well = home + "well One: 160 acres; all of Home at 1/8\n"

// By line 4, Ada has given away all that she had.
pub const sold_out = home + """
  1950-01-01 in Home: Elias conveys 1/2 of whole to Ada and Ben
  1960-01-01 in Home: Ada conveys all of share to Ada and Cora
  1970-01-01 in Home: Ada conveys all of share to Ben

  """

pub fn with_tool(scene: fn()) {
  scenarios.run(main, autostart: false, () => {
    scenarios.write_file("hartman.txt", hartman)
    scene()
  })
}

test "the demo's report" with scenarios {
  with_tool(() => {
    expect run_command("hartman.txt")
      == CommandResult { exit_code: 1, stdout: hartman_report.utf8_lossy() }
  })
}
