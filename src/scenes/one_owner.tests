// What `--owner` picks out.
import server/scenarios { CommandResult, run_command }
import ../main { home_and_well, sold_out, with_tool }

const ben_report: [u8] = embed "../../demo/ben.out"

test "one owner's report has their own chain and statements" with scenarios {
  with_tool(() => {
    expect run_command("hartman.txt --owner BEN")
      == CommandResult { stdout: ben_report.utf8_lossy() }
    expect not run_command("hartman.txt -o 'prairie oil'").stdout.contains("Hartman 2")
    expect run_command("hartman.txt -o Cora").exit_code == 0
    expect run_command("hartman.txt -o Edith").exit_code == 1
    expect run_command("hartman.txt -o Zed")
      == CommandResult { exit_code: 2, stderr: "wellshare: the ledger has no owner named Zed\n" }
  })
}

test "an owner who has sold out keeps their chain, and each sum adds up" with scenarios {
  stdout = """
    Tract Home, 160 acres
      First owner: Elias
      1950-01-01, line 2: Elias conveys
        1/2 of the whole ÷ 2 = 1/4 each to Ada and Ben
          Elias holds 1 - 1/2 = 1/2
          Ada holds 1/4
      1960-01-01, line 3: Ada conveys
        all of their 1/4 ÷ 2 = 1/8 each to Ada and Cora
          Ada holds 1/4 - 1/4 + 1/8 = 1/8
      1970-01-01, line 4: Ada conveys
        all of their 1/8 = 1/8 to Ben
          Ada holds 1/8 - 1/8 = 0
      Ada's share now: 0

    """
  with_tool(() => {
    expect run_command("- --owner Ada", sold_out) == CommandResult { stdout }
  })
}

test "one owner's report has just the leases that reach them" with scenarios {
  input = home_and_well + """
    1950-01-01 in Home: Elias conveys all of share to Ada, Ben and Cora
    1981-01-01 in Home: Ada and Ben lease at 3/16
    1982-01-01 in Home: Cora leases at 1/6
    1990-01-01 in Home: Ben conveys 1/2 of share to Dale
    1995-01-01 in Home: Ben leases at 1/5
    2000-01-01 in Home: Dale conveys 1/2 of share to Edith
    2005-01-01 in Home: Dale leases at 1/4
    """
  stdout = """
    Tract Home, 160 acres
      First owner: Elias
      1950-01-01, line 3: Elias conveys
        all of their 1 ÷ 3 = 1/3 each to Ada, Ben and Cora
          Elias holds 1 - 1 = 0
          Ben holds 1/3
      1981-01-01, line 4: Ada and Ben lease at 3/16
          Ben holds 1/3, all at 3/16
      1990-01-01, line 6: Ben conveys
        1/2 of their 1/3 = 1/6 to Dale
          Ben holds 1/3 - 1/6 = 1/6
            at 3/16: 1/3 - 1/6 = 1/6
          Dale holds 1/6
            at 3/16: 1/6
      2000-01-01, line 8: Dale conveys
        1/2 of their 1/6 = 1/12 to Edith
          Dale holds 1/6 - 1/12 = 1/12
            at 3/16: 1/6 - 1/12 = 1/12
          Edith holds 1/12
            at 3/16: 1/12
      Edith's share now: 1/12

    Well One, 160 acres
      Edith: 1/64 = 0.01562500
        1/12 of Home × 160 of 160 acres × 3/16 royalty = 1/64

    """
  with_tool(() => {
    expect run_command("- --owner Edith", input) == CommandResult { stdout }
  })
}
