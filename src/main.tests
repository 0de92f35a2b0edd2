// Runs the real main on a simulated machine. The tests in scenes/ have a file for each subject, and
// share these helpers.
import server/scenarios { CommandResult, run_command }

pub const hartman: [u8] = embed "../demo/hartman.txt"
pub const hartman_report: [u8] = embed "../demo/hartman.out"

pub const home = "tract Home: 160 acres, first owner Elias\n"
pub const home_and_well = home + "well One: 160 acres; all of Home at 1/8\n"

// By line 4, Ada has given away all that she had.
pub const sold_out = home + """
  1950-01-01 in Home: Elias conveys 1/2 of whole to Ada and Ben
  1960-01-01 in Home: Ada conveys all of share to Ada and Cora
  1970-01-01 in Home: Ada conveys all of share to Ben

  """

pub fn with_tool(scene: fn()) {
  scenarios.run(main, autostart: false, () => {
    scenarios.write_file("hartman.txt", hartman)
    scene()
  })
}

test "the demo's report" with scenarios {
  with_tool(() => {
    expect run_command("hartman.txt")
      == CommandResult { exit_code: 1, stdout: hartman_report.utf8_lossy() }
  })
}

test "fractions that outgrow a word come back to small ones" with scenarios {
  input = """
    tract Home: 160 acres, first owner Elias
    well One: 160 acres; 160 acres of Home at 1/8
    1950-01-01 in Home: Elias conveys 1/18446744073709551557 of whole to Ada
    1960-01-01 in Home: Elias conveys 1/4294967291 of share to Ada and Ben
    1970-01-01 in Home: Ada conveys all of share to Elias
    1970-01-01 in Home: Ben conveys all of share to Elias
    1980-01-01 in Home: Elias conveys 1/3 of share to Ada

    """
  stdout = """
    Tract Home, 160 acres
      First owner: Elias
      1950-01-01, line 3: Elias conveys
        1/18446744073709551557 of the whole to Ada
          Elias holds 1 - 1/18446744073709551557 = 18446744073709551556/18446744073709551557
          Ada holds 1/18446744073709551557
      1960-01-01, line 4: Elias conveys
        1/4294967291 of their 18446744073709551556/18446744073709551557 ÷ 2 = 9223372036854775778/79228162422030616971593122087 each to Ada and Ben
          Elias holds 18446744073709551556/18446744073709551557 - 18446744073709551556/79228162422030616971593122087 = 79228162403583872893588603240/79228162422030616971593122087
          Ada holds 1/18446744073709551557 + 9223372036854775778/79228162422030616971593122087 = 9223372041149743069/79228162422030616971593122087
          Ben holds 9223372036854775778/79228162422030616971593122087
      1970-01-01, line 5: Ada conveys
        all of their 9223372041149743069/79228162422030616971593122087 = 9223372041149743069/79228162422030616971593122087 to Elias
          Ada holds 9223372041149743069/79228162422030616971593122087 - 9223372041149743069/79228162422030616971593122087 = 0
          Elias holds 79228162403583872893588603240/79228162422030616971593122087 + 9223372041149743069/79228162422030616971593122087 = 79228162412807244934738346309/79228162422030616971593122087
      1970-01-01, line 6: Ben conveys
        all of their 9223372036854775778/79228162422030616971593122087 = 9223372036854775778/79228162422030616971593122087 to Elias
          Ben holds 9223372036854775778/79228162422030616971593122087 - 9223372036854775778/79228162422030616971593122087 = 0
          Elias holds 79228162412807244934738346309/79228162422030616971593122087 + 9223372036854775778/79228162422030616971593122087 = 1
      1980-01-01, line 7: Elias conveys
        1/3 of their 1 = 1/3 to Ada
          Elias holds 1 - 1/3 = 2/3
          Ada holds 1/3
      Shares now, which total 1:
        Elias  2/3
        Ada    1/3

    Well One, 160 acres
      Elias: 1/12 = 0.08333333 3333...
        2/3 of Home × 160 of 160 acres × 1/8 royalty = 1/12
      Ada: 1/24 = 0.04166666 6666...
        1/3 of Home × 160 of 160 acres × 1/8 royalty = 1/24

    """
  with_tool(() => { expect run_command("-", input) == CommandResult { stdout } })
}
