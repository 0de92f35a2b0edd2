// When a statement is flagged, and what the flag says.
import server/scenarios { CommandResult, run_command }
import ../main { home, home_and_well, with_tool }

const rounded_up = home + """
  well One: 160 acres; all of Home at 1/12
  2026-11-30 statement from One: Elias 0.08333334
  """

test "a statement passes or is flagged by the methods that are selected" with scenarios {
  with_tool(() => {
    usual = run_command("-", rounded_up)
    expect usual.exit_code == 1 and usual.stdout.ends_with("""
          FLAGGED: too high by 0.00000000 6666...
            Rounding half-up gives 0.08333333.
            Rounding half-even gives 0.08333333.
            Rounding down gives 0.08333333.
            Rounding up would match, but isn't selected.
        Flagged: 1 of 1 statement

      """)

    chosen = run_command("- --rounding up -r half-down -r up", rounded_up)
    expect chosen.exit_code == 0 and chosen.stdout.ends_with("""
      Statements, checked against rounding half-down and up
        2026-11-30, line 3: One shows 0.08333334 for Elias
          Exact interest: 1/12 = 0.08333333 3333...
            1 of Home × 160 of 160 acres × 1/12 royalty = 1/12
          OK: rounding up gives these digits.
        Flagged: 0 of 1 statement

      """)
    expect run_command("- -r nearest", rounded_up).exit_code == 2
  })
}

test "a flag says when a selected method would match at the well's own rates" with scenarios {
  input = home_and_well + """
    1950-01-01 in Home: Elias conveys 1/3 of whole to Ada
    1981-01-01 in Home: Ada leases at 1/6
    2026-09-30 statement from One: Ada 0.05555556
    2026-10-31 statement from One: Ada 0.04166667
    2026-11-30 statement from One: Ada 0.04166666
    2026-12-31 statement from One: Ada 0.05555555
    """
  stdout = """
    Tract Home, 160 acres
      First owner: Elias
      1950-01-01, line 3: Elias conveys
        1/3 of the whole to Ada
          Elias holds 1 - 1/3 = 2/3
          Ada holds 1/3
      1981-01-01, line 4: Ada leases at 1/6
          Ada holds 1/3, all at 1/6
      Shares now, which total 1:
        Elias  2/3
        Ada    1/3

    Well One, 160 acres
      Elias: 1/12 = 0.08333333 3333...
        2/3 of Home × 160 of 160 acres × 1/8 royalty = 1/12
      Ada: 1/18 = 0.05555555 5555...
        1/3 of Home × 160 of 160 acres × 1/6 royalty = 1/18

    Statements, checked against rounding half-up
      2026-09-30, line 5: One shows 0.05555556 for Ada
        Exact interest: 1/18 = 0.05555555 5555...
          1/3 of Home × 160 of 160 acres × 1/6 royalty = 1/18
        OK: rounding half-up gives these digits.
      2026-10-31, line 6: One shows 0.04166667 for Ada
        Exact interest: 1/18 = 0.05555555 5555...
          1/3 of Home × 160 of 160 acres × 1/6 royalty = 1/18
        FLAGGED: too low by 0.01388888 5555...
          Rounding half-up gives 0.05555556.
          The well's own rates would match, so a lease may have been missed.
      2026-11-30, line 7: One shows 0.04166666 for Ada
        Exact interest: 1/18 = 0.05555555 5555...
          1/3 of Home × 160 of 160 acres × 1/6 royalty = 1/18
        FLAGGED: too low by 0.01388889 5555...
          Rounding half-up gives 0.05555556.
      2026-12-31, line 8: One shows 0.05555555 for Ada
        Exact interest: 1/18 = 0.05555555 5555...
          1/3 of Home × 160 of 160 acres × 1/6 royalty = 1/18
        FLAGGED: too low by 0.00000000 5555...
          Rounding half-up gives 0.05555556.
          Rounding down would match, but isn't selected.
      Flagged: 3 of 4 statements

    """
  with_tool(() => {
    expect run_command("- -r half-up", input) == CommandResult { exit_code: 1, stdout }
  })
}

test "the hint of a missed lease ends a flag, and is never given without one" with scenarios {
  input = home + """
    well One: 160 acres; all of Home at 1/12
    1981-01-01 in Home: Elias leases at 0.083333339
    2026-11-30 statement from One: Elias 0.08333333
    """
  with_tool(() => {
    expect run_command("- -r half-up", input).stdout.ends_with("""
            Rounding down would match, but isn't selected.
            The well's own rates would match, so a lease may have been missed.
        Flagged: 1 of 1 statement

      """)
    expect run_command("-", input).stdout.ends_with("""
          OK: rounding down gives these digits.
        Flagged: 0 of 1 statement

      """)
  })
}

test "half-even breaks a tie toward the even digit" with scenarios {
  input = """
    tract Creek: 78.75 acres, first owner Elias
    well Unit: 630 acres; 78 3/4 acres of Creek at 12.5%
    1950-01-01 in Creek: Elias conveys 0.125 of whole to Ada; 37 1/2% of whole to Ben
    2026-10-31 statement from Unit: Ada 0.00195313
    2026-11-30 statement from Unit: Ada .00195312
    2026-11-30 statement from Unit: Ben 0.00585937

    """
  stdout = """
    Tract Creek, 78 3/4 acres
      First owner: Elias
      1950-01-01, line 3: Elias conveys
        1/8 of the whole to Ada
        3/8 of the whole to Ben
          Elias holds 1 - 1/2 = 1/2
          Ada holds 1/8
          Ben holds 3/8
      Shares now, which total 1:
        Elias  1/2
        Ada    1/8
        Ben    3/8

    Well Unit, 630 acres
      Elias: 1/128 = 0.00781250
        1/2 of Creek × 78 3/4 of 630 acres × 1/8 royalty = 1/128
      Ada: 1/512 = 0.00195312 5000
        1/8 of Creek × 78 3/4 of 630 acres × 1/8 royalty = 1/512
      Ben: 3/512 = 0.00585937 5000
        3/8 of Creek × 78 3/4 of 630 acres × 1/8 royalty = 3/512

    Statements, checked against rounding half-even
      2026-10-31, line 4: Unit shows 0.00195313 for Ada
        Exact interest: 1/512 = 0.00195312 5000
          1/8 of Creek × 78 3/4 of 630 acres × 1/8 royalty = 1/512
        FLAGGED: too high by 0.00000000 5000
          Rounding half-even gives 0.00195312.
          Rounding half-up or up would match, but isn't selected.
      2026-11-30, line 5: Unit shows 0.00195312 for Ada
        Exact interest: 1/512 = 0.00195312 5000
          1/8 of Creek × 78 3/4 of 630 acres × 1/8 royalty = 1/512
        OK: rounding half-even gives these digits.
      2026-11-30, line 6: Unit shows 0.00585937 for Ben
        Exact interest: 3/512 = 0.00585937 5000
          3/8 of Creek × 78 3/4 of 630 acres × 1/8 royalty = 3/512
        FLAGGED: too low by 0.00000000 5000
          Rounding half-even gives 0.00585938.
          Rounding half-down or down would match, but isn't selected.
      Flagged: 2 of 3 statements

    """
  with_tool(() => {
    expect run_command("- -r half-even", input) == CommandResult { exit_code: 1, stdout }
  })
}
