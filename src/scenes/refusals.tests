// Transfers and leases that are refused. on_day.tests has those that `--on` leaves out.
import server/scenarios { CommandResult, run_command }
import ../main { home, home_and_well, sold_out, with_tool }

test "a refused transfer shows its shortfall, and no shares" with scenarios {
  input = home + """
    1924-03-02 in Home: Elias conveys 1/8 of whole to Ada
    1930-01-05 in Home: Ada conveys 1/6 of whole to Ben
    """
  stderr = """
    -:3: refused: Ada conveys more than they hold of Home on 1930-01-05
      conveys   1/6 of the whole
      holds     1/8
      short by  1/24
      Ada's share was changed by line 2.

    """
  with_tool(() => {
    expect run_command("-", input) == CommandResult { exit_code: 3, stderr }
  })
}

test "a misspelled giver is refused" with scenarios {
  input = home + "1924-03-02 in Home: Ellias conveys all of share to Ada"
  stderr = """
    -:2: refused: Ellias holds no share of Home on 1924-03-02
      Ellias is in none of this tract's earlier transfers.

    """
  with_tool(() => {
    expect run_command("-", input) == CommandResult { exit_code: 3, stderr }
  })
}

test "a refusal names every line that changed the giver's share" with scenarios {
  input = sold_out + "1980-01-01 in Home: Ada conveys 1/2 of share to Ben"
  stderr = """
    -:5: refused: Ada holds no share of Home on 1980-01-01
      Ada's share was changed by lines 2, 3 and 4.

    """
  with_tool(() => {
    expect run_command("-", input) == CommandResult { exit_code: 3, stderr }
  })
}

test "a lease is refused for its first signer who holds nothing" with scenarios {
  signers = each("Ada and Ben", "Ada, Ben and Elias")
  input = home_and_well + """
    1950-01-01 in Home: Elias conveys all of share to Ada and Ben
    1960-01-01 in Home: Ben leases at 1/6
    1970-01-01 in Home: Ben conveys all of share to Cora
    1981-01-01 in Home: {signers} lease at 3/16
    """
  stderr = """
    -:6: refused: Ben holds no share of Home on 1981-01-01
      Ben's share was changed by lines 3 and 5.

    """
  with_tool(() => {
    expect run_command("-", input) == CommandResult { exit_code: 3, stderr }
  })
}

test "a gift back to the giver counts toward the shortfall" with scenarios {
  input = """
    tract Home: 160 acres, first owner Elias
    well One: 160 acres; 160 acres of Home at 1/8
    1924-03-02 in Home: Elias conveys 1/4 of whole to Ada
    1930-01-05 in Home: Ada conveys 1/2 of share to Ada; 1/6 of whole to Ben

    """
  stderr = """
    -:4: refused: Ada conveys more than they hold of Home on 1930-01-05
      conveys   7/24 of the whole
      holds     1/4
      short by  1/24
      Ada's share was changed by line 3.

    """
  with_tool(() => {
    expect run_command("-", input) == CommandResult { exit_code: 3, stderr }
  })
}
