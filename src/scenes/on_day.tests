// The report for the day that `--on` names.
import server/scenarios { CommandResult, run_command }
import ../main { with_tool }

const estate = """
  tract Home: 160 acres, first owner Elias
  tract Creek: 80 acres, first owner Martha
  well One: 320 acres; 160 acres of Home at 1/8; 80 acres of Creek at 1/8
  1951-11-19 in Home: Elias conveys all of share to Ada, Ben and Cora by will
  1994-02-11 in Home: Ben conveys all of share to Cora and Dale by will
  1981-05-04 in Home: Ben leases at 3/16
  2005-07-01 in Creek: Martha conveys 1/2 of whole to Dale

  """

test "a day's report counts the entries of that day, and keeps their line numbers" with scenarios {
  stdout = """
    Tract Home, 160 acres
      First owner: Elias
      1951-11-19, line 4: Elias conveys by will
        all of their 1 ÷ 3 = 1/3 each to Ada, Ben and Cora
          Elias holds 1 - 1 = 0
          Ada holds 1/3
          Ben holds 1/3
          Cora holds 1/3
      1981-05-04, line 6: Ben leases at 3/16
          Ben holds 1/3, all at 3/16
      Shares on 1981-05-04, which total 1:
        Ada   1/3
        Ben   1/3
        Cora  1/3

    Tract Creek, 80 acres
      First owner: Martha
      Shares on 1981-05-04, which total 1:
        Martha  1

    Well One, 320 acres, on 1981-05-04
      Ada: 1/48 = 0.02083333 3333...
        1/3 of Home × 160 of 320 acres × 1/8 royalty = 1/48
      Ben: 1/32 = 0.03125000
        1/3 of Home × 160 of 320 acres × 3/16 royalty = 1/32
      Cora: 1/48 = 0.02083333 3333...
        1/3 of Home × 160 of 320 acres × 1/8 royalty = 1/48
      Martha: 1/32 = 0.03125000
        1 of Creek × 80 of 320 acres × 1/8 royalty = 1/32

    """
  with_tool(() => {
    expect run_command("- --on 1981-05-04", estate) == CommandResult { stdout }
  })
}

test "before a tract's first transfer, its first owner holds all of it" with scenarios {
  stdout = """
    Tract Home, 160 acres
      First owner: Elias
      Shares on 1951-11-18, which total 1:
        Elias  1

    Tract Creek, 80 acres
      First owner: Martha
      Shares on 1951-11-18, which total 1:
        Martha  1

    Well One, 320 acres, on 1951-11-18
      Elias: 1/16 = 0.06250000
        1 of Home × 160 of 320 acres × 1/8 royalty = 1/16
      Martha: 1/32 = 0.03125000
        1 of Creek × 80 of 320 acres × 1/8 royalty = 1/32

    """
  with_tool(() => {
    expect run_command("- --on 1951-11-18", estate) == CommandResult { stdout }
  })
}

test "one owner's report on a day has the tracts that they've had a share of by then"
    with scenarios {
  stdout = """
    Tract Home, 160 acres
      First owner: Elias
      1951-11-19, line 4: Elias conveys by will
        all of their 1 ÷ 3 = 1/3 each to Ada, Ben and Cora
          Elias holds 1 - 1 = 0
          Ben holds 1/3
      1981-05-04, line 6: Ben leases at 3/16
          Ben holds 1/3, all at 3/16
      1994-02-11, line 5: Ben conveys by will
        all of their 1/3 ÷ 2 = 1/6 each to Cora and Dale
          Ben holds 1/3 - 1/3 = 0
            at 3/16: 1/3 - 1/3 = 0
          Dale holds 1/6
            at 3/16: 1/6
      Dale's share on 1994-02-11: 1/6

    Well One, 320 acres, on 1994-02-11
      Dale: 1/64 = 0.01562500
        1/6 of Home × 160 of 320 acres × 3/16 royalty = 1/64

    """
  with_tool(() => {
    expect run_command("- --on 1994-02-11 --owner Dale", estate) == CommandResult { stdout }
  })
}

test "an owner who has had no share by the day gets one line, and their statements" with scenarios {
  no_share = "Dale has had no share of any tract by 1994-02-10.\n"
  input = estate + "1990-06-30 statement from One: Dale 0.00000001"
  stdout = no_share + """

    Statements, checked against rounding down
      1990-06-30, line 8: One shows 0.00000001 for Dale
        Exact interest: 0 = 0.00000000
        FLAGGED: too high by 0.00000001
          Rounding down gives 0.00000000.
      Flagged: 1 of 1 statement

    """
  with_tool(() => {
    expect run_command("- --on 1994-02-10 --owner Dale", estate)
      == CommandResult { stdout: no_share }
    expect run_command("- --on 1994-02-10 --owner DALE -r down", input)
      == CommandResult { exit_code: 1, stdout }
    expect run_command("- --on 1994-02-10 --owner Zed", estate)
      == CommandResult { exit_code: 2, stderr: "wellshare: the ledger has no owner named Zed\n" }
  })
}

test "statements up to the day are checked as usual" with scenarios {
  input = estate + """
    1980-12-31 statement from One: Ben 0.02083333
    1990-06-30 statement from One: Ben 0.02083333
    """
  stdout = """
    Tract Home, 160 acres
      First owner: Elias
      1951-11-19, line 4: Elias conveys by will
        all of their 1 ÷ 3 = 1/3 each to Ada, Ben and Cora
          Elias holds 1 - 1 = 0
          Ben holds 1/3
      1981-05-04, line 6: Ben leases at 3/16
          Ben holds 1/3, all at 3/16
      Ben's share on 1990-06-30: 1/3

    Well One, 320 acres, on 1990-06-30
      Ben: 1/32 = 0.03125000
        1/3 of Home × 160 of 320 acres × 3/16 royalty = 1/32

    Statements, checked against rounding half-up, half-even and down
      1980-12-31, line 8: One shows 0.02083333 for Ben
        Exact interest: 1/48 = 0.02083333 3333...
          1/3 of Home × 160 of 320 acres × 1/8 royalty = 1/48
        OK: rounding half-up, half-even or down gives these digits.
      1990-06-30, line 9: One shows 0.02083333 for Ben
        Exact interest: 1/32 = 0.03125000
          1/3 of Home × 160 of 320 acres × 3/16 royalty = 1/32
        FLAGGED: too low by 0.01041667
          Rounding half-up gives 0.03125000.
          Rounding half-even gives 0.03125000.
          Rounding down gives 0.03125000.
          The well's own rates would match, so a lease may have been missed.
      Flagged: 1 of 2 statements

    """
  with_tool(() => {
    expect run_command("- --on 1990-06-30 --owner Ben", input)
      == CommandResult { exit_code: 1, stdout }
  })
}

test "a statement from after the day is judged just as it is without --on" with scenarios {
  input = estate + """
    2026-10-31 statement from One: Cora 0.03645833
    2026-11-30 statement from One: Cora 0.02083333
    """
  statements = """
    Statements, checked against rounding half-up
      2026-10-31, line 8: One shows 0.03645833 for Cora
        Exact interest: 7/192 = 0.03645833 3333...
          1/3 of Home × 160 of 320 acres × 1/8 royalty = 1/48
          1/6 of Home × 160 of 320 acres × 3/16 royalty = 1/64
        OK: rounding half-up gives these digits.
      2026-11-30, line 9: One shows 0.02083333 for Cora
        Exact interest: 7/192 = 0.03645833 3333...
          1/3 of Home × 160 of 320 acres × 1/8 royalty = 1/48
          1/6 of Home × 160 of 320 acres × 3/16 royalty = 1/64
        FLAGGED: too low by 0.01562500 3333...
          Rounding half-up gives 0.03645833.
      Flagged: 1 of 2 statements

    """
  with_tool(() => {
    options = each("", " --on 1960-01-01")
    stdout = run_command("-{options}", estate).stdout + "\n" + statements
    expect run_command("- -r half-up{options}", input) == CommandResult { exit_code: 1, stdout }
  })
}

test "a mistake after the day is still reported" with scenarios {
  input = estate + "2010-03-01 in Crick: Dale conveys all of share to Ada"
  stderr = "-:8: no tract named Crick is listed above\n"
  with_tool(() => {
    expect run_command("- --on 1981-05-04", input) == CommandResult { exit_code: 2, stderr }
  })
}

// The rest are about refusals that come after that day.

test "a transfer that's left out isn't refused" with scenarios {
  input = estate + "1979-06-01 in Home: Ada conveys 1/2 of whole to Cora"
  stdout = """
    Tract Home, 160 acres
      First owner: Elias
      1951-11-19, line 4: Elias conveys by will
        all of their 1 ÷ 3 = 1/3 each to Ada, Ben and Cora
          Elias holds 1 - 1 = 0
          Ada holds 1/3
          Ben holds 1/3
          Cora holds 1/3
      Shares on 1979-05-31, which total 1:
        Ada   1/3
        Ben   1/3
        Cora  1/3

    Tract Creek, 80 acres
      First owner: Martha
      Shares on 1979-05-31, which total 1:
        Martha  1

    Well One, 320 acres, on 1979-05-31
      Ada: 1/48 = 0.02083333 3333...
        1/3 of Home × 160 of 320 acres × 1/8 royalty = 1/48
      Ben: 1/48 = 0.02083333 3333...
        1/3 of Home × 160 of 320 acres × 1/8 royalty = 1/48
      Cora: 1/48 = 0.02083333 3333...
        1/3 of Home × 160 of 320 acres × 1/8 royalty = 1/48
      Martha: 1/32 = 0.03125000
        1 of Creek × 80 of 320 acres × 1/8 royalty = 1/32

    """
  with_tool(() => {
    expect run_command("- --on 1979-05-31", input) == CommandResult { stdout }
    expect run_command("- --on 1979-06-01", input) == run_command("-", input)
    expect run_command("-", input).exit_code == 3
  })
}

test "a statement from after a refusal that's left out isn't checked" with scenarios {
  input = estate + """
    1979-06-01 in Home: Ada conveys 1/2 of whole to Cora
    1979-06-01 statement from One: Ada 0.02083333
    1979-05-31 statement from One: Ada 0.02083333
    """
  statements = """
    Statements, checked against rounding half-up, half-even and down
      1979-06-01, line 9: One shows 0.02083333 for Ada
        NOT CHECKED: it comes after line 8, which would be refused.
      1979-05-31, line 10: One shows 0.02083333 for Ada
        Exact interest: 1/48 = 0.02083333 3333...
          1/3 of Home × 160 of 320 acres × 1/8 royalty = 1/48
        OK: rounding half-up, half-even or down gives these digits.
      Flagged: 0 of 1 statement, and 1 not checked

    """
  with_tool(() => {
    command = "- --on {each("1900-01-01", "1979-05-31")}"
    stdout = run_command(command, estate).stdout + "\n" + statements
    expect run_command(command, input) == CommandResult { stdout }
  })
}

test "a statement isn't judged on a deed that's refused outside its well" with scenarios {
  input = """
    tract Home: 160 acres, first owner Ada
    tract Creek: 80 acres, first owner Ben
    well One: 160 acres; 160 acres of Home at 1/8
    2000-01-01 in Home and Creek: Ada conveys 1/2 of share to Cora
    2010-01-31 statement from One: Ada 0.12500000
    """
  stdout = """
    Tract Home, 160 acres
      First owner: Ada
      Shares on 1990-01-01, which total 1:
        Ada  1

    Tract Creek, 80 acres
      First owner: Ben
      Shares on 1990-01-01, which total 1:
        Ben  1

    Well One, 160 acres, on 1990-01-01
      Ada: 1/8 = 0.12500000
        1 of Home × 160 of 160 acres × 1/8 royalty = 1/8

    Statements, checked against rounding half-up, half-even and down
      2010-01-31, line 5: One shows 0.12500000 for Ada
        NOT CHECKED: it comes after line 4, which would be refused.
      Flagged: 0 of 0 statements, and 1 not checked

    """
  with_tool(() => {
    expect run_command("- --on 1990-01-01", input) == CommandResult { stdout }
  })
}

test "an unchecked statement names the line that its own day's report would refuse" with scenarios {
  input = """
    tract Home: 160 acres, first owner Ada
    tract Creek: 80 acres, first owner Ben
    well One: 160 acres; 160 acres of Home at 1/8
    1995-01-01 in Home: Ada conveys 1/2 of share to Cora
    2000-01-01 in Creek: Cora leases at 3/16
    2005-01-01 in Home: Cora conveys 3/4 of whole to Ben
    1999-12-31 statement from One: Ada 0.12500000
    2000-01-01 statement from One: Ada 0.06250000
    2010-01-31 statement from One: Ada 0.06250000
    """
  stdout = """
    Tract Home, 160 acres
      First owner: Ada
      Shares on 1990-01-01, which total 1:
        Ada  1

    Tract Creek, 80 acres
      First owner: Ben
      Shares on 1990-01-01, which total 1:
        Ben  1

    Well One, 160 acres, on 1990-01-01
      Ada: 1/8 = 0.12500000
        1 of Home × 160 of 160 acres × 1/8 royalty = 1/8

    Statements, checked against rounding half-up, half-even and down
      1999-12-31, line 7: One shows 0.12500000 for Ada
        Exact interest: 1/16 = 0.06250000
          1/2 of Home × 160 of 160 acres × 1/8 royalty = 1/16
        FLAGGED: too high by 0.06250000
          Rounding half-up gives 0.06250000.
          Rounding half-even gives 0.06250000.
          Rounding down gives 0.06250000.
      2000-01-01, line 8: One shows 0.06250000 for Ada
        NOT CHECKED: it comes after line 5, which would be refused.
      2010-01-31, line 9: One shows 0.06250000 for Ada
        NOT CHECKED: it comes after line 6, which would be refused.
      Flagged: 1 of 1 statement, and 2 not checked

    """
  with_tool(() => {
    expect run_command("- --on 1990-01-01", input) == CommandResult { exit_code: 1, stdout }
    expect run_command("- --on 2000-01-01", input).stderr.starts_with("-:5: refused")
    expect run_command("- --on 2010-01-31", input).stderr.starts_with("-:6: refused")
  })
}
