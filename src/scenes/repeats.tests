// A document counts only once.
import server/scenarios { CommandResult, run_command }
import ../main { home_and_well, with_tool }

const repeat_advice = "already has this date, giver and document; put all its parts on one line, or name the documents differently"

test "a will on two lines, or a deed that's entered twice, is a mistake" with scenarios {
  (first, second) = each(("Ada by will", "Ben by will"), (`Ada by "deed 41"`, `Ada by "deed 41"`))
  input = home_and_well + """
    1950-01-01 in Home: Elias conveys 1/2 of share to {first}
    1950-01-01 in Home: Elias conveys 1/2 of share to {second}
    2026-11-30 statement from One: Ada 0.06250000
    """
  with_tool(() => {
    expect run_command("-{each("", " --on 1940-01-01", " --owner Ada")}", input)
      == CommandResult { exit_code: 2, stderr: "-:4: line 3 {repeat_advice}\n" }
  })
}

test "a repeat needs only one tract in common, and documents match as names do" with scenarios {
  input = """
    tract Home: 160 acres, first owner Elias
    tract Creek: 80 acres, first owner Elias
    well One: 160 acres; 160 acres of Home at 1/8
    1950-01-01 in Creek: Elias conveys 1/2 of share to Ada by "deed 41"
    1960-01-01 in Home: Elias conveys 1/4 of whole to Ben by "deed 41"
    1950-01-01 in Home and Creek: ELIAS conveys 1/2 of share to Ada by "Deed  41"
    """
  with_tool(() => {
    expect run_command("- --on 1940-01-01", input)
      == CommandResult { exit_code: 2, stderr: "-:6: line 4 {repeat_advice}\n" }
  })
}

test "another tract, giver or document, no document, or a lease is no repeat" with scenarios {
  input = """
    tract Home: 160 acres, first owner Elias
    tract Creek: 80 acres, first owner Elias
    well One: 160 acres; 160 acres of Home at 1/8
    1950-01-01 in Home: Elias conveys 1/2 of share to Ada by "deed 41"
    1950-01-01 in Creek: Elias conveys 1/2 of share to Ben by "deed 41"
    1950-01-01 in Home: Ada conveys 1/2 of share to Ben by "deed 41"
    1950-01-01 in Home: Elias conveys 1/2 of share to Ben by "deed 42"
    1950-01-01 in Home: Elias leases at 3/16 by "deed 42"
    1950-01-01 in Creek: Elias conveys 1/2 of share to Ada
    1950-01-01 in Creek: Elias conveys 1/2 of share to Ada
    """
  stdout = """
    Tract Home, 160 acres
      First owner: Elias
      1950-01-01, line 4: Elias conveys by deed 41
        1/2 of their 1 = 1/2 to Ada
          Elias holds 1 - 1/2 = 1/2
          Ada holds 1/2
      1950-01-01, line 6: Ada conveys by deed 41
        1/2 of their 1/2 = 1/4 to Ben
          Ada holds 1/2 - 1/4 = 1/4
          Ben holds 1/4
      1950-01-01, line 7: Elias conveys by deed 42
        1/2 of their 1/2 = 1/4 to Ben
          Elias holds 1/2 - 1/4 = 1/4
          Ben holds 1/4 + 1/4 = 1/2
      1950-01-01, line 8: Elias leases at 3/16 by deed 42
          Elias holds 1/4, all at 3/16
      Shares now, which total 1:
        Elias  1/4
        Ada    1/4
        Ben    1/2

    Tract Creek, 80 acres
      First owner: Elias
      1950-01-01, line 5: Elias conveys by deed 41
        1/2 of their 1 = 1/2 to Ben
          Elias holds 1 - 1/2 = 1/2
          Ben holds 1/2
      1950-01-01, line 9: Elias conveys
        1/2 of their 1/2 = 1/4 to Ada
          Elias holds 1/2 - 1/4 = 1/4
          Ada holds 1/4
      1950-01-01, line 10: Elias conveys
        1/2 of their 1/4 = 1/8 to Ada
          Elias holds 1/4 - 1/8 = 1/8
          Ada holds 1/4 + 1/8 = 3/8
      Shares now, which total 1:
        Elias  1/8
        Ben    1/2
        Ada    3/8

    Well One, 160 acres
      Elias: 3/64 = 0.04687500
        1/4 of Home × 160 of 160 acres × 3/16 royalty = 3/64
      Ada: 1/32 = 0.03125000
        1/4 of Home × 160 of 160 acres × 1/8 royalty = 1/32
      Ben: 1/16 = 0.06250000
        1/2 of Home × 160 of 160 acres × 1/8 royalty = 1/16

    """
  with_tool(() => { expect run_command("-", input) == CommandResult { stdout } })
}

test "a final period makes another document" with scenarios {
  input = """
    tract Home: 160 acres, first owner Elias
    well One: 160 acres; 160 acres of Home at 1/8
    1950-01-01 in Home: Elias conveys 1/2 of share to Ada by will
    1950-01-01 in Home: Elias conveys 1/2 of share to Ben by will.

    """
  stdout = """
    Tract Home, 160 acres
      First owner: Elias
      1950-01-01, line 3: Elias conveys by will
        1/2 of their 1 = 1/2 to Ada
          Elias holds 1 - 1/2 = 1/2
          Ada holds 1/2
      1950-01-01, line 4: Elias conveys by will.
        1/2 of their 1/2 = 1/4 to Ben
          Elias holds 1/2 - 1/4 = 1/4
          Ben holds 1/4
      Shares now, which total 1:
        Elias  1/4
        Ada    1/2
        Ben    1/4

    Well One, 160 acres
      Elias: 1/32 = 0.03125000
        1/4 of Home × 160 of 160 acres × 1/8 royalty = 1/32
      Ada: 1/16 = 0.06250000
        1/2 of Home × 160 of 160 acres × 1/8 royalty = 1/16
      Ben: 1/32 = 0.03125000
        1/4 of Home × 160 of 160 acres × 1/8 royalty = 1/32

    """
  with_tool(() => { expect run_command("-", input) == CommandResult { stdout } })
}

test "a document's name that's cut short is a mistake, and not a repeat" with scenarios {
  input = """
    tract Home: 160 acres, first owner Elias
    well One: 160 acres; 160 acres of Home at 1/8
    1950-01-01 in Home: Elias conveys 1/2 of share to Ada by deed
    1950-01-01 in Home: Elias conveys 1/2 of share to Ben by deed 42

    """
  stderr = "-:4: expected the end of the line, but found `42`\n"
  with_tool(() => {
    expect run_command("-", input) == CommandResult { exit_code: 2, stderr }
  })
}
