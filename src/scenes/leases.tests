// How leases follow a share through transfers, and into its interests.
import server/scenarios { CommandResult, run_command }
import ../main { home_and_well, with_tool }

test "a lease follows the share, and a statement counts it from its own day" with scenarios {
  input = home_and_well + """
    1950-01-01 in Home: Elias conveys all of share to Ada, Ben and Cora
    1981-05-04 in Home: Ben leases at 3/16 by "oil lease"
    1994-02-11 in Home: Ben conveys all of share to Cora and Dale by will
    1981-05-03 statement from One: Ben 0.04166667
    1981-05-04 statement from One: Ben 0.06250000
    2026-11-30 statement from One: Cora 0.07291667
    """
  stdout = """
    Tract Home, 160 acres
      First owner: Elias
      1950-01-01, line 3: Elias conveys
        all of their 1 ÷ 3 = 1/3 each to Ada, Ben and Cora
          Elias holds 1 - 1 = 0
          Ada holds 1/3
          Ben holds 1/3
          Cora holds 1/3
      1981-05-04, line 4: Ben leases at 3/16 by oil lease
          Ben holds 1/3, all at 3/16
      1994-02-11, line 5: Ben conveys by will
        all of their 1/3 ÷ 2 = 1/6 each to Cora and Dale
          Ben holds 1/3 - 1/3 = 0
            at 3/16: 1/3 - 1/3 = 0
          Cora holds 1/3 + 1/6 = 1/2
            at the well's rate: 1/3
            at 3/16: 1/6
          Dale holds 1/6
            at 3/16: 1/6
      Shares now, which total 1:
        Ada   1/3
        Cora  1/2
        Dale  1/6

    Well One, 160 acres
      Ada: 1/24 = 0.04166666 6666...
        1/3 of Home × 160 of 160 acres × 1/8 royalty = 1/24
      Cora: 7/96 = 0.07291666 6666...
        1/3 of Home × 160 of 160 acres × 1/8 royalty = 1/24
        1/6 of Home × 160 of 160 acres × 3/16 royalty = 1/32
      Dale: 1/32 = 0.03125000
        1/6 of Home × 160 of 160 acres × 3/16 royalty = 1/32

    Statements, checked against rounding half-up, half-even and down
      1981-05-03, line 6: One shows 0.04166667 for Ben
        Exact interest: 1/24 = 0.04166666 6666...
          1/3 of Home × 160 of 160 acres × 1/8 royalty = 1/24
        OK: rounding half-up or half-even gives these digits.
      1981-05-04, line 7: One shows 0.06250000 for Ben
        Exact interest: 1/16 = 0.06250000
          1/3 of Home × 160 of 160 acres × 3/16 royalty = 1/16
        OK: rounding half-up, half-even or down gives these digits.
      2026-11-30, line 8: One shows 0.07291667 for Cora
        Exact interest: 7/96 = 0.07291666 6666...
          1/3 of Home × 160 of 160 acres × 1/8 royalty = 1/24
          1/6 of Home × 160 of 160 acres × 3/16 royalty = 1/32
        OK: rounding half-up or half-even gives these digits.
      Flagged: 0 of 3 statements

    """
  with_tool(() => { expect run_command("-", input) == CommandResult { stdout } })
}

test "every grant takes from the giver's parts in proportion" with scenarios {
  input = home_and_well + """
    1950-01-01 in Home: Elias conveys 1/2 of whole to Ada; 1/4 of whole to Ben and Cora
    1981-01-01 in Home: Ben leases at 1/5
    1982-01-01 in Home: Cora leases at 1/6
    1990-01-01 in Home: Ben conveys all of share to Ada
    2000-01-01 in Home: Ada conveys 1/8 of whole to Cora; 2/5 of share to Ada and Dale
    """
  stdout = """
    Tract Home, 160 acres
      First owner: Elias
      1950-01-01, line 3: Elias conveys
        1/2 of the whole to Ada
        1/4 of the whole ÷ 2 = 1/8 each to Ben and Cora
          Elias holds 1 - 3/4 = 1/4
          Ada holds 1/2
          Ben holds 1/8
          Cora holds 1/8
      1981-01-01, line 4: Ben leases at 1/5
          Ben holds 1/8, all at 1/5
      1982-01-01, line 5: Cora leases at 1/6
          Cora holds 1/8, all at 1/6
      1990-01-01, line 6: Ben conveys
        all of their 1/8 = 1/8 to Ada
          Ben holds 1/8 - 1/8 = 0
            at 1/5: 1/8 - 1/8 = 0
          Ada holds 1/2 + 1/8 = 5/8
            at the well's rate: 1/2
            at 1/5: 1/8
      2000-01-01, line 7: Ada conveys
        1/8 of the whole to Cora
        2/5 of their 5/8 ÷ 2 = 1/8 each to Ada and Dale
          Ada holds 5/8 - 3/8 + 1/8 = 3/8
            at the well's rate: 1/2 - 3/10 + 1/10 = 3/10
            at 1/5: 1/8 - 3/40 + 1/40 = 3/40
          Cora holds 1/8 + 1/8 = 1/4
            at the well's rate: 1/10
            at 1/6: 1/8
            at 1/5: 1/40
          Dale holds 1/8
            at the well's rate: 1/10
            at 1/5: 1/40
      Shares now, which total 1:
        Elias  1/4
        Ada    3/8
        Cora   1/4
        Dale   1/8

    Well One, 160 acres
      Elias: 1/32 = 0.03125000
        1/4 of Home × 160 of 160 acres × 1/8 royalty = 1/32
      Ada: 21/400 = 0.05250000
        3/10 of Home × 160 of 160 acres × 1/8 royalty = 3/80
        3/40 of Home × 160 of 160 acres × 1/5 royalty = 3/200
      Cora: 23/600 = 0.03833333 3333...
        1/10 of Home × 160 of 160 acres × 1/8 royalty = 1/80
        1/8 of Home × 160 of 160 acres × 1/6 royalty = 1/48
        1/40 of Home × 160 of 160 acres × 1/5 royalty = 1/200
      Dale: 7/400 = 0.01750000
        1/10 of Home × 160 of 160 acres × 1/8 royalty = 1/80
        1/40 of Home × 160 of 160 acres × 1/5 royalty = 1/200

    """
  with_tool(() => { expect run_command("-", input) == CommandResult { stdout } })
}

test "a lease holds in every well, and the well's part stays apart from an equal rate"
    with scenarios {
  input = """
    owners: Elias, Ada and Ben
    tract Home: 160 acres, first owner Elias
    tract Creek: 80 acres, first owner Elias
    well One: 160 acres; all of Home at 1/8
    well Unit: 640 acres; all of Creek at 3/20; 40 acres of Home at 3/16
    1950-01-01 in Home and Creek: Elias conveys 1/2 of share to Ada and Ben
    1981-01-01 in Home and Creek: ben and ADA lease at 18.75%
    1990-01-01 in Home and Creek: Elias conveys all of share to Ada
    2005-01-01 in Creek: Ada leases at 1/5
    """
  stdout = """
    Tract Home, 160 acres
      First owner: Elias
      1950-01-01, line 6: Elias conveys
        1/2 of their 1 ÷ 2 = 1/4 each to Ada and Ben
          Elias holds 1 - 1/2 = 1/2
          Ada holds 1/4
          Ben holds 1/4
      1981-01-01, line 7: Ben and Ada lease at 3/16
          Ben holds 1/4, all at 3/16
          Ada holds 1/4, all at 3/16
      1990-01-01, line 8: Elias conveys
        all of their 1/2 = 1/2 to Ada
          Elias holds 1/2 - 1/2 = 0
          Ada holds 1/4 + 1/2 = 3/4
            at the well's rate: 1/2
            at 3/16: 1/4
      Shares now, which total 1:
        Ada  3/4
        Ben  1/4

    Tract Creek, 80 acres
      First owner: Elias
      1950-01-01, line 6: Elias conveys
        1/2 of their 1 ÷ 2 = 1/4 each to Ada and Ben
          Elias holds 1 - 1/2 = 1/2
          Ada holds 1/4
          Ben holds 1/4
      1981-01-01, line 7: Ben and Ada lease at 3/16
          Ben holds 1/4, all at 3/16
          Ada holds 1/4, all at 3/16
      1990-01-01, line 8: Elias conveys
        all of their 1/2 = 1/2 to Ada
          Elias holds 1/2 - 1/2 = 0
          Ada holds 1/4 + 1/2 = 3/4
            at the well's rate: 1/2
            at 3/16: 1/4
      2005-01-01, line 9: Ada leases at 1/5
          Ada holds 3/4, all at 1/5
      Shares now, which total 1:
        Ada  3/4
        Ben  1/4

    Well One, 160 acres
      Ada: 7/64 = 0.10937500
        1/2 of Home × 160 of 160 acres × 1/8 royalty = 1/16
        1/4 of Home × 160 of 160 acres × 3/16 royalty = 3/64
      Ben: 3/64 = 0.04687500
        1/4 of Home × 160 of 160 acres × 3/16 royalty = 3/64

    Well Unit, 640 acres
      Ada: 141/5120 = 0.02753906 2500
        3/4 of Creek × 80 of 640 acres × 1/5 royalty = 3/160
        1/2 of Home × 40 of 640 acres × 3/16 royalty = 3/512
        1/4 of Home × 40 of 640 acres × 3/16 royalty = 3/1024
      Ben: 9/1024 = 0.00878906 2500
        1/4 of Creek × 80 of 640 acres × 3/16 royalty = 3/512
        1/4 of Home × 40 of 640 acres × 3/16 royalty = 3/1024

    """
  with_tool(() => { expect run_command("-", input) == CommandResult { stdout } })
}

test "leases and transfers take effect by date, and then by line" with scenarios {
  input = home_and_well + """
    1981-05-04 in Home: Elias conveys 1/4 of whole to Ada
    1981-05-04 in Home: Elias leases at 3/16
    1981-05-04 in Home: Elias conveys 1/4 of whole to Ben
    1930-01-01 in Home: Elias leases at 1/10
    """
  stdout = """
    Tract Home, 160 acres
      First owner: Elias
      1930-01-01, line 6: Elias leases at 1/10
          Elias holds 1, all at 1/10
      1981-05-04, line 3: Elias conveys
        1/4 of the whole to Ada
          Elias holds 1 - 1/4 = 3/4
            at 1/10: 1 - 1/4 = 3/4
          Ada holds 1/4
            at 1/10: 1/4
      1981-05-04, line 4: Elias leases at 3/16
          Elias holds 3/4, all at 3/16
      1981-05-04, line 5: Elias conveys
        1/4 of the whole to Ben
          Elias holds 3/4 - 1/4 = 1/2
            at 3/16: 3/4 - 1/4 = 1/2
          Ben holds 1/4
            at 3/16: 1/4
      Shares now, which total 1:
        Elias  1/2
        Ada    1/4
        Ben    1/4

    Well One, 160 acres
      Elias: 3/32 = 0.09375000
        1/2 of Home × 160 of 160 acres × 3/16 royalty = 3/32
      Ada: 1/40 = 0.02500000
        1/4 of Home × 160 of 160 acres × 1/10 royalty = 1/40
      Ben: 3/64 = 0.04687500
        1/4 of Home × 160 of 160 acres × 3/16 royalty = 3/64

    """
  with_tool(() => { expect run_command("-", input) == CommandResult { stdout } })
}

test "a lease's rate is limited as a well's is" with scenarios {
  input = home_and_well + "1981-01-01 in Home: Elias leases at 18.75"
  stderr = "-:3: a royalty rate is more than 0 and at most 1, such as 1/8 or 12.5%\n"
  with_tool(() => {
    expect run_command("-", input) == CommandResult { exit_code: 2, stderr }
  })
}

// The ledger is as Windows would save it.
test "a new lease replaces a higher rate on an inherited part" with scenarios {
  lines = """
    tract Home: 160 acres, first owner Elias
    well One: 160 acres; 160 acres of Home at 1/8
    1951-11-19 in Home: Elias conveys all of share to Ben and Cora
    1981-05-04 in Home: Ben leases at 3/16
    1994-02-11 in Home: Ben conveys all of share to Cora
    2000-01-01 in Home: Cora leases at 1/8
    1999-12-31 statement from One: Cora 0.15625000
    2000-01-31 statement from One: Cora 0.15625000

    """
  input = "\u{feff}" + lines.replace("\n", "\r\n")
  stdout = """
    Tract Home, 160 acres
      First owner: Elias
      1951-11-19, line 3: Elias conveys
        all of their 1 ÷ 2 = 1/2 each to Ben and Cora
          Elias holds 1 - 1 = 0
          Cora holds 1/2
      Cora's share on 1994-02-10: 1/2

    Well One, 160 acres, on 1994-02-10
      Cora: 1/16 = 0.06250000
        1/2 of Home × 160 of 160 acres × 1/8 royalty = 1/16

    Statements, checked against rounding half-up, half-even and down
      1999-12-31, line 7: One shows 0.15625000 for Cora
        Exact interest: 5/32 = 0.15625000
          1/2 of Home × 160 of 160 acres × 1/8 royalty = 1/16
          1/2 of Home × 160 of 160 acres × 3/16 royalty = 3/32
        OK: rounding half-up, half-even or down gives these digits.
      2000-01-31, line 8: One shows 0.15625000 for Cora
        Exact interest: 1/8 = 0.12500000
          1 of Home × 160 of 160 acres × 1/8 royalty = 1/8
        FLAGGED: too high by 0.03125000
          Rounding half-up gives 0.12500000.
          Rounding half-even gives 0.12500000.
          Rounding down gives 0.12500000.
      Flagged: 1 of 2 statements

    """
  with_tool(() => {
    expect run_command("- --on 1994-02-10 -o Cora", input) == CommandResult { exit_code: 1, stdout }
  })
}
