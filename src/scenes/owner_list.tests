// The list of owners at the top of a ledger.
import server/scenarios { CommandResult, run_command }
import ../main { home_and_well, with_tool }

test "a list of owners catches a misspelled heir" with scenarios {
  input = """
    owners: Elias, Ada and Cora
    tract Home: 160 acres, first owner Elias
    well One: 160 acres; all of Home at 1/8
    1950-01-01 in Home: Elias conveys 1/2 of share to Cora
    1960-01-01 in Home: Elias conveys all of share to Ada and Corra
    """
  stderr = "-:5: Corra isn't in the list of owners\n"
  with_tool(() => {
    expect run_command("-", input) == CommandResult { exit_code: 2, stderr }
  })
}

test "a list of owners gives their spelling, but not their order" with scenarios {
  input = """
    owners: Cora, Ben, Ada and Elias
    owners: "Prairie Oil"
    tract Home: 160 acres, first owner Elias
    well One: 160 acres; all of Home at 1/8
    1950-01-01 in Home: Elias conveys 1/4 of whole to "prairie oil"
    1960-01-01 in Home: Elias conveys all of share to Ada and CORA
    2026-11-30 statement from One: cora 0.04687500
    """
  stdout = """
    Tract Home, 160 acres
      First owner: Elias
      1950-01-01, line 5: Elias conveys
        1/4 of the whole to Prairie Oil
          Elias holds 1 - 1/4 = 3/4
          Prairie Oil holds 1/4
      1960-01-01, line 6: Elias conveys
        all of their 3/4 ÷ 2 = 3/8 each to Ada and Cora
          Elias holds 3/4 - 3/4 = 0
          Ada holds 3/8
          Cora holds 3/8
      Shares now, which total 1:
        Prairie Oil  1/4
        Ada          3/8
        Cora         3/8

    Well One, 160 acres
      Prairie Oil: 1/32 = 0.03125000
        1/4 of Home × 160 of 160 acres × 1/8 royalty = 1/32
      Ada: 3/64 = 0.04687500
        3/8 of Home × 160 of 160 acres × 1/8 royalty = 3/64
      Cora: 3/64 = 0.04687500
        3/8 of Home × 160 of 160 acres × 1/8 royalty = 3/64

    Statements, checked against rounding half-up, half-even and down
      2026-11-30, line 7: One shows 0.04687500 for Cora
        Exact interest: 3/64 = 0.04687500
          3/8 of Home × 160 of 160 acres × 1/8 royalty = 3/64
        OK: rounding half-up, half-even or down gives these digits.
      Flagged: 0 of 1 statement

    """
  with_tool(() => { expect run_command("-", input) == CommandResult { stdout } })
}

test "a listed name that goes unused has no statement or report" with scenarios {
  input = "owners: Elias and Ben\n" + home_and_well
  with_tool(() => {
    expect run_command("- --owner Ben", input)
      == CommandResult { exit_code: 2, stderr: "wellshare: the ledger has no owner named Ben\n" }
    expect run_command("-", input + "2026-11-30 statement from One: Ben 0.00000000")
      == CommandResult {
        exit_code: 2,
        stderr: "-:4: nobody named Ben ever gets a share of a tract\n",
      }
  })
}

test "a statement may be above its owner's transfer, but being listed isn't enough" with scenarios {
  input = """
    owners: Elias, Ada and Ben
    tract Home: 160 acres, first owner Elias
    well One: 160 acres; 160 acres of Home at 1/8
    2026-11-30 statement from One: Ada 0.06250000
    2026-11-30 statement from One: Ben 0.00000000
    1950-01-01 in Home: Elias conveys 1/2 of share to Ada

    """
  stderr = "-:5: nobody named Ben ever gets a share of a tract\n"
  with_tool(() => {
    expect run_command("-", input) == CommandResult { exit_code: 2, stderr }
  })
}
