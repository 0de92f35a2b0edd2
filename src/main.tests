// These tests run the real main on a simulated machine.
import unicode
import server/scenarios { CommandResult, run_command, start_command }
import ./drawn
import ./model
import ./model_report

const hartman: [u8] = embed "../demo/hartman.txt"
const hartman_report: [u8] = embed "../demo/hartman.out"
const ben_report: [u8] = embed "../demo/ben.out"
const home = "tract Home: 160 acres, first owner Elias\n"

fn with_tool(scene: fn()) {
  scenarios.run(main, autostart: false, () => {
    scenarios.write_file("hartman.txt", hartman)
    scene()
  })
}

test "the demo's report" with scenarios {
  with_tool(() => {
    expect run_command("hartman.txt")
      == CommandResult { exit_code: 1, stdout: hartman_report.utf8_lossy() }
  })
}

test "one owner's report has their own chain and statements" with scenarios {
  with_tool(() => {
    expect run_command("hartman.txt --owner BEN")
      == CommandResult { stdout: ben_report.utf8_lossy() }
    expect not run_command("hartman.txt -o 'prairie oil'").stdout.contains("Hartman 2")
    expect run_command("hartman.txt -o Cora").exit_code == 0
    expect run_command("hartman.txt -o Edith").exit_code == 1
    expect run_command("hartman.txt -o Zed")
      == CommandResult { exit_code: 2, stderr: "wellshare: the ledger has no owner named Zed\n" }
  })
}

// The shares' table is padded by width, so this compares the words of the report.
test "any kind of space means the same" (is_swapped: [Bool; 61]) with scenarios {
  space = each("\u{a0}", "\u{2002}", "\u{2009}", "\u{202f}", "\u{3000}", " \u{a0}")
  var input = ""
  for at, piece in hartman.utf8_lossy().split(' ').list() {
    if at > 0 {
      input += if is_swapped[at % is_swapped.size] { space } else { " " }
    }

    input += piece
  }

  with_tool(() => {
    ran = run_command("-", input)
    expect ran.exit_code == 1
    expect unicode.words(ran.stdout) == unicode.words(hartman_report.utf8_lossy())
  })
}

test "a character that can't be seen doesn't make another name" with scenarios {
  unseen = each("\u{ad}", "\u{200b}", "\u{200d}", "\u{2060}", "\u{fe0f}", "\u{feff}")
  name = each("Edith", "Cora", "Prairie Oil", "Home Quarter", "Saline Unit")
  at = each(0, 2, name.size)
  (above, some(below)) = hartman.utf8_lossy().cut_text(name) else panic("it's in the demo")
  input = above + name + below.replace(name, name[..at] + unseen + name[at..])
  with_tool(() => {
    expect run_command("-", input)
      == CommandResult { exit_code: 1, stdout: hartman_report.utf8_lossy() }
  })
}

const home_and_well = home + "well One: 160 acres; all of Home at 1/8\n"

test "a number sign in a name doesn't drop the heirs after it" with scenarios {
  grants = each("1/2 of share to Trust #2; 1/2 of share to Ben", "all of share to Ada#2 and Ben")
  input = home_and_well + "1950-01-01 in Home: Elias conveys {grants}\n"
  stderr =
    "-:3: this `#` doesn't begin a comment; put the name in quotes, or spaces around the `#`\n"
  with_tool(() => {
    expect run_command("-", input) == CommandResult { exit_code: 2, stderr }
  })
}

test "number signs and periods are kept in quotes, and comments are dropped" with scenarios {
  input = """
    tract Home: 160 acres, first owner Elias
    well One: 160 acres; all of Home at 1/8 #
    1950-01-01 in Home: Elias conveys 1/2 of share to "Trust #2"; 1/2 of share to Ada and "Smith, Jr." by will.  # see file #41
      #1951 is still to be looked up

    """
  stdout = """
    Tract Home, 160 acres
      First owner: Elias
      1950-01-01, line 3: Elias conveys by will.
        1/2 of their 1 = 1/2 to Trust #2
        1/2 of their 1 ÷ 2 = 1/4 each to Ada and Smith, Jr.
          Elias holds 1 - 1 = 0
          Trust #2 holds 1/2
          Ada holds 1/4
          Smith, Jr. holds 1/4
      Shares now, which total 1:
        Trust #2    1/2
        Ada         1/4
        Smith, Jr.  1/4

    Well One, 160 acres
      Trust #2: 1/16 = 0.06250000
        1/2 of Home × 160 of 160 acres × 1/8 royalty = 1/16
      Ada: 1/32 = 0.03125000
        1/4 of Home × 160 of 160 acres × 1/8 royalty = 1/32
      Smith, Jr.: 1/32 = 0.03125000
        1/4 of Home × 160 of 160 acres × 1/8 royalty = 1/32

    """
  with_tool(() => { expect run_command("-", input) == CommandResult { stdout } })
}

test "a curly apostrophe doesn't split one person in two" with scenarios {
  input = home_and_well + """
    1950-01-01 in Home: Elias conveys 1/2 of share to O'Neil
    1960-01-01 in Home: Elias conveys all of share to O’Neil
    2026-11-30 statement from One: O'Neil 0.12500000
    """
  stdout = """
    Tract Home, 160 acres
      First owner: Elias
      1950-01-01, line 3: Elias conveys
        1/2 of their 1 = 1/2 to O'Neil
          Elias holds 1 - 1/2 = 1/2
          O'Neil holds 1/2
      1960-01-01, line 4: Elias conveys
        all of their 1/2 = 1/2 to O'Neil
          Elias holds 1/2 - 1/2 = 0
          O'Neil holds 1/2 + 1/2 = 1
      O'Neil's share now: 1

    Well One, 160 acres
      O'Neil: 1/8 = 0.12500000
        1 of Home × 160 of 160 acres × 1/8 royalty = 1/8

    Statements, checked against rounding half-up, half-even and down
      2026-11-30, line 5: One shows 0.12500000 for O'Neil
        Exact interest: 1/8 = 0.12500000
          1 of Home × 160 of 160 acres × 1/8 royalty = 1/8
        OK: rounding half-up, half-even or down gives these digits.
      Flagged: 0 of 1 statement

    """
  with_tool(() => {
    expect run_command("- --owner o‘neil", input) == CommandResult { stdout }
  })
}

type Apostrophe = Size where it < 3

// Each mention of a name gets a mark of its own. A name's first mention is the one that's shown.
test "any kind of apostrophe means the same, in every kind of name" (marks: [Apostrophe; 13])
    with scenarios {
  straight = """
    tract Ada's: 160 acres, first owner D'Arcy
    well "Ben's '49": 160 acres; all of Ada's at 1/8
    1950-01-01 in Ada's: D'Arcy conveys 1/2 of share to O'Neil; 1/4 of share to O'Neil
    2026-11-30 statement from "Ben's '49": O'Neil 0.09375000
    """
  mark = marks.map(choice => ["'", "‘", "’"][choice])
  pieces = straight.split('\'').list()
  var input: Text = pieces[0]
  for at, piece in pieces[1..] { input += mark[at] + piece }

  with_tool(() => {
    options = each("", " --owner \"O'Neil\"")
    stdout = run_command("-{options}", straight).stdout
      .replace("Ada's", "Ada{mark[0]}s")
      .replace("D'Arcy", "D{mark[1]}Arcy")
      .replace("Ben's '49", "Ben{mark[2]}s {mark[3]}49")
      .replace("O'Neil", "O{mark[7]}Neil")
    expect run_command("-{options.replace("'", mark[12])}", input) == CommandResult { stdout }
  })
}

test "a pasted hyphen doesn't split one person in two" with scenarios {
  input = """
    tract Home: 160 acres, first owner Elias
    well Hart-1: 160 acres; 160 acres of Home at 1/8
    1950-01-01 in Home: Elias conveys 1/4 of whole to Smith-Hart
    1960-01-01 in Home: Elias conveys 1/4 of whole to Smith\u{2011}Hart
    1970-01-01 in Home: Elias conveys 1/4 of whole to "Smith Hart"
    2026-11-30 statement from Hart\u{2212}1: Smith\u{2010}Hart 0.03125000
    """
  stdout = """
    Tract Home, 160 acres
      First owner: Elias
      1950-01-01, line 3: Elias conveys
        1/4 of the whole to Smith-Hart
          Elias holds 1 - 1/4 = 3/4
          Smith-Hart holds 1/4
      1960-01-01, line 4: Elias conveys
        1/4 of the whole to Smith-Hart
          Elias holds 3/4 - 1/4 = 1/2
          Smith-Hart holds 1/4 + 1/4 = 1/2
      Smith-Hart's share now: 1/2

    Well Hart-1, 160 acres
      Smith-Hart: 1/16 = 0.06250000
        1/2 of Home × 160 of 160 acres × 1/8 royalty = 1/16

    Statements, checked against rounding half-up, half-even and down
      2026-11-30, line 6: Hart-1 shows 0.03125000 for Smith-Hart
        Exact interest: 1/16 = 0.06250000
          1/2 of Home × 160 of 160 acres × 1/8 royalty = 1/16
        FLAGGED: too low by 0.03125000
          Rounding half-up gives 0.06250000.
          Rounding half-even gives 0.06250000.
          Rounding down gives 0.06250000.
      Flagged: 1 of 1 statement

    """
  with_tool(() => {
    expect run_command("- --owner smith\u{2013}hart", input)
      == CommandResult { exit_code: 1, stdout }
  })
}

const hyphens: [Str; 8] = [
  "-",
  "\u{2010}",
  "\u{2011}",
  "\u{2012}",
  "\u{2013}",
  "\u{2014}",
  "\u{2015}",
  "\u{2212}",
]

type Hyphen = Size where it < 8

// Each `~` gets a hyphen of its own. A name is shown as it's first spelled or listed.
test "any kind of hyphen means the same, in every kind of name" (choices: [Hyphen; 19])
    with scenarios {
  template = """
    {each("# No list", "owners: Jo~Ann and Smith~Hart")}
    tract North~Forty: 160 acres, first owner Jo~Ann
    well Hart~1: 160 acres; all of North~Forty at 1/8
    1950-01-01 in North~Forty: Jo~Ann conveys 1/2 of share to Smith~Hart by deed~41
    1960-01-01 in North~Forty: Smith~Hart leases at 1/6
    2026-11-30 statement from Hart~1: Smith~Hart 0.08333333
    {each("", "1950-01-01 in North~Forty: Jo~Ann conveys 1/2 of share to Jo~Ann by deed~41")}
    """
  pieces = template.split('~').list()
  var input: Text = pieces[0]
  for at, piece in pieces[1..] { input += hyphens[choices[at]] + piece }

  with_tool(() => {
    options = each("", " --owner Smith~Hart")
    var expected = run_command("-" + options.replace("~", "-"), template.replace("~", "-"))
    for name in ["Jo~Ann", "Smith~Hart", "North~Forty", "Hart~1", "deed~41"] {
      (above, _) = template.cut_text(name)
      first_spelling = name.replace("~", hyphens[choices[above.count("~")]])
      expected.stdout = expected.stdout.replace(name.replace("~", "-"), first_spelling)
    }

    ran = run_command("-" + options.replace("~", hyphens[choices[18]]), input)
    expect ran == expected
    expect ran.exit_code == if template.ends_with("deed~41") { 2 } else { 0 }
  })
}

test "a date's hyphens have to be plain" with scenarios {
  date = "1950-01-01".replace("-", hyphens[each(1..8)])
  with_tool(() => {
    expect run_command("-", "{home}{date} in Home: Elias leases at 1/6").stderr
      .starts_with("-:2: expected")
    expect run_command("- --on {date}", home).stderr.contains("--on")
  })
}

test "a period at the end of a name doesn't make a new owner" with scenarios {
  sentence = home_and_well + """
    1950-01-01 in Home: Elias conveys 1/2 of share to Ben
    1960-01-01 in Home: Elias conveys all of share to Ada and Ben.
    2026-11-30 statement from One: Ben 0.09375000
    """
  junior = home_and_well + "1950-01-01 in Home: Elias conveys all of share to Ada and Smith, Jr."
  advice = "ends in a period; drop the period, or put the whole name in quotes"
  with_tool(() => {
    expect run_command("-", sentence)
      == CommandResult { exit_code: 2, stderr: "-:4: `Ben.` {advice}\n" }
    expect run_command("-", junior)
      == CommandResult { exit_code: 2, stderr: "-:3: `Jr.` {advice}\n" }
  })
}

test "a list of owners catches a misspelled heir" with scenarios {
  input = """
    owners: Elias, Ada and Cora
    tract Home: 160 acres, first owner Elias
    well One: 160 acres; all of Home at 1/8
    1950-01-01 in Home: Elias conveys 1/2 of share to Cora
    1960-01-01 in Home: Elias conveys all of share to Ada and Corra
    """
  stderr = "-:5: Corra isn't in the list of owners\n"
  with_tool(() => {
    expect run_command("-", input) == CommandResult { exit_code: 2, stderr }
  })
}

test "a list of owners gives their spelling, but not their order" with scenarios {
  input = """
    owners: Cora, Ben, Ada and Elias
    owners: "Prairie Oil"
    tract Home: 160 acres, first owner Elias
    well One: 160 acres; all of Home at 1/8
    1950-01-01 in Home: Elias conveys 1/4 of whole to "prairie oil"
    1960-01-01 in Home: Elias conveys all of share to Ada and CORA
    2026-11-30 statement from One: cora 0.04687500
    """
  stdout = """
    Tract Home, 160 acres
      First owner: Elias
      1950-01-01, line 5: Elias conveys
        1/4 of the whole to Prairie Oil
          Elias holds 1 - 1/4 = 3/4
          Prairie Oil holds 1/4
      1960-01-01, line 6: Elias conveys
        all of their 3/4 ÷ 2 = 3/8 each to Ada and Cora
          Elias holds 3/4 - 3/4 = 0
          Ada holds 3/8
          Cora holds 3/8
      Shares now, which total 1:
        Prairie Oil  1/4
        Ada          3/8
        Cora         3/8

    Well One, 160 acres
      Prairie Oil: 1/32 = 0.03125000
        1/4 of Home × 160 of 160 acres × 1/8 royalty = 1/32
      Ada: 3/64 = 0.04687500
        3/8 of Home × 160 of 160 acres × 1/8 royalty = 3/64
      Cora: 3/64 = 0.04687500
        3/8 of Home × 160 of 160 acres × 1/8 royalty = 3/64

    Statements, checked against rounding half-up, half-even and down
      2026-11-30, line 7: One shows 0.04687500 for Cora
        Exact interest: 3/64 = 0.04687500
          3/8 of Home × 160 of 160 acres × 1/8 royalty = 3/64
        OK: rounding half-up, half-even or down gives these digits.
      Flagged: 0 of 1 statement

    """
  with_tool(() => { expect run_command("-", input) == CommandResult { stdout } })
}

test "a listed name that goes unused has no statement or report" with scenarios {
  input = "owners: Elias and Ben\n" + home_and_well
  with_tool(() => {
    expect run_command("- --owner Ben", input)
      == CommandResult { exit_code: 2, stderr: "wellshare: the ledger has no owner named Ben\n" }
    expect run_command("-", input + "2026-11-30 statement from One: Ben 0.00000000")
      == CommandResult {
        exit_code: 2,
        stderr: "-:4: nobody named Ben ever gets a share of a tract\n",
      }
  })
}

const sold_out = home + """
  1950-01-01 in Home: Elias conveys 1/2 of whole to Ada and Ben
  1960-01-01 in Home: Ada conveys all of share to Ada and Cora
  1970-01-01 in Home: Ada conveys all of share to Ben

  """

test "an owner who has sold out keeps their chain, and each sum adds up" with scenarios {
  stdout = """
    Tract Home, 160 acres
      First owner: Elias
      1950-01-01, line 2: Elias conveys
        1/2 of the whole ÷ 2 = 1/4 each to Ada and Ben
          Elias holds 1 - 1/2 = 1/2
          Ada holds 1/4
      1960-01-01, line 3: Ada conveys
        all of their 1/4 ÷ 2 = 1/8 each to Ada and Cora
          Ada holds 1/4 - 1/4 + 1/8 = 1/8
      1970-01-01, line 4: Ada conveys
        all of their 1/8 = 1/8 to Ben
          Ada holds 1/8 - 1/8 = 0
      Ada's share now: 0

    """
  with_tool(() => {
    expect run_command("- --owner Ada", sold_out) == CommandResult { stdout }
  })
}

test "a refusal names every line that changed the giver's share" with scenarios {
  input = sold_out + "1980-01-01 in Home: Ada conveys 1/2 of share to Ben"
  stderr = """
    -:5: refused: Ada holds no share of Home on 1980-01-01
      Ada's share was changed by lines 2, 3 and 4.

    """
  with_tool(() => {
    expect run_command("-", input) == CommandResult { exit_code: 3, stderr }
  })
}

test "a lease follows the share, and a statement counts it from its own day" with scenarios {
  input = home_and_well + """
    1950-01-01 in Home: Elias conveys all of share to Ada, Ben and Cora
    1981-05-04 in Home: Ben leases at 3/16 by "oil lease"
    1994-02-11 in Home: Ben conveys all of share to Cora and Dale by will
    1981-05-03 statement from One: Ben 0.04166667
    1981-05-04 statement from One: Ben 0.06250000
    2026-11-30 statement from One: Cora 0.07291667
    """
  stdout = """
    Tract Home, 160 acres
      First owner: Elias
      1950-01-01, line 3: Elias conveys
        all of their 1 ÷ 3 = 1/3 each to Ada, Ben and Cora
          Elias holds 1 - 1 = 0
          Ada holds 1/3
          Ben holds 1/3
          Cora holds 1/3
      1981-05-04, line 4: Ben leases at 3/16 by oil lease
          Ben holds 1/3, all at 3/16
      1994-02-11, line 5: Ben conveys by will
        all of their 1/3 ÷ 2 = 1/6 each to Cora and Dale
          Ben holds 1/3 - 1/3 = 0
            at 3/16: 1/3 - 1/3 = 0
          Cora holds 1/3 + 1/6 = 1/2
            at the well's rate: 1/3
            at 3/16: 1/6
          Dale holds 1/6
            at 3/16: 1/6
      Shares now, which total 1:
        Ada   1/3
        Cora  1/2
        Dale  1/6

    Well One, 160 acres
      Ada: 1/24 = 0.04166666 6666...
        1/3 of Home × 160 of 160 acres × 1/8 royalty = 1/24
      Cora: 7/96 = 0.07291666 6666...
        1/3 of Home × 160 of 160 acres × 1/8 royalty = 1/24
        1/6 of Home × 160 of 160 acres × 3/16 royalty = 1/32
      Dale: 1/32 = 0.03125000
        1/6 of Home × 160 of 160 acres × 3/16 royalty = 1/32

    Statements, checked against rounding half-up, half-even and down
      1981-05-03, line 6: One shows 0.04166667 for Ben
        Exact interest: 1/24 = 0.04166666 6666...
          1/3 of Home × 160 of 160 acres × 1/8 royalty = 1/24
        OK: rounding half-up or half-even gives these digits.
      1981-05-04, line 7: One shows 0.06250000 for Ben
        Exact interest: 1/16 = 0.06250000
          1/3 of Home × 160 of 160 acres × 3/16 royalty = 1/16
        OK: rounding half-up, half-even or down gives these digits.
      2026-11-30, line 8: One shows 0.07291667 for Cora
        Exact interest: 7/96 = 0.07291666 6666...
          1/3 of Home × 160 of 160 acres × 1/8 royalty = 1/24
          1/6 of Home × 160 of 160 acres × 3/16 royalty = 1/32
        OK: rounding half-up or half-even gives these digits.
      Flagged: 0 of 3 statements

    """
  with_tool(() => { expect run_command("-", input) == CommandResult { stdout } })
}

test "every grant takes from the giver's parts in proportion" with scenarios {
  input = home_and_well + """
    1950-01-01 in Home: Elias conveys 1/2 of whole to Ada; 1/4 of whole to Ben and Cora
    1981-01-01 in Home: Ben leases at 1/5
    1982-01-01 in Home: Cora leases at 1/6
    1990-01-01 in Home: Ben conveys all of share to Ada
    2000-01-01 in Home: Ada conveys 1/8 of whole to Cora; 2/5 of share to Ada and Dale
    """
  stdout = """
    Tract Home, 160 acres
      First owner: Elias
      1950-01-01, line 3: Elias conveys
        1/2 of the whole to Ada
        1/4 of the whole ÷ 2 = 1/8 each to Ben and Cora
          Elias holds 1 - 3/4 = 1/4
          Ada holds 1/2
          Ben holds 1/8
          Cora holds 1/8
      1981-01-01, line 4: Ben leases at 1/5
          Ben holds 1/8, all at 1/5
      1982-01-01, line 5: Cora leases at 1/6
          Cora holds 1/8, all at 1/6
      1990-01-01, line 6: Ben conveys
        all of their 1/8 = 1/8 to Ada
          Ben holds 1/8 - 1/8 = 0
            at 1/5: 1/8 - 1/8 = 0
          Ada holds 1/2 + 1/8 = 5/8
            at the well's rate: 1/2
            at 1/5: 1/8
      2000-01-01, line 7: Ada conveys
        1/8 of the whole to Cora
        2/5 of their 5/8 ÷ 2 = 1/8 each to Ada and Dale
          Ada holds 5/8 - 3/8 + 1/8 = 3/8
            at the well's rate: 1/2 - 3/10 + 1/10 = 3/10
            at 1/5: 1/8 - 3/40 + 1/40 = 3/40
          Cora holds 1/8 + 1/8 = 1/4
            at the well's rate: 1/10
            at 1/6: 1/8
            at 1/5: 1/40
          Dale holds 1/8
            at the well's rate: 1/10
            at 1/5: 1/40
      Shares now, which total 1:
        Elias  1/4
        Ada    3/8
        Cora   1/4
        Dale   1/8

    Well One, 160 acres
      Elias: 1/32 = 0.03125000
        1/4 of Home × 160 of 160 acres × 1/8 royalty = 1/32
      Ada: 21/400 = 0.05250000
        3/10 of Home × 160 of 160 acres × 1/8 royalty = 3/80
        3/40 of Home × 160 of 160 acres × 1/5 royalty = 3/200
      Cora: 23/600 = 0.03833333 3333...
        1/10 of Home × 160 of 160 acres × 1/8 royalty = 1/80
        1/8 of Home × 160 of 160 acres × 1/6 royalty = 1/48
        1/40 of Home × 160 of 160 acres × 1/5 royalty = 1/200
      Dale: 7/400 = 0.01750000
        1/10 of Home × 160 of 160 acres × 1/8 royalty = 1/80
        1/40 of Home × 160 of 160 acres × 1/5 royalty = 1/200

    """
  with_tool(() => { expect run_command("-", input) == CommandResult { stdout } })
}

test "a lease holds in every well, and the well's part stays apart from an equal rate"
    with scenarios {
  input = """
    owners: Elias, Ada and Ben
    tract Home: 160 acres, first owner Elias
    tract Creek: 80 acres, first owner Elias
    well One: 160 acres; all of Home at 1/8
    well Unit: 640 acres; all of Creek at 3/20; 40 acres of Home at 3/16
    1950-01-01 in Home and Creek: Elias conveys 1/2 of share to Ada and Ben
    1981-01-01 in Home and Creek: ben and ADA lease at 18.75%
    1990-01-01 in Home and Creek: Elias conveys all of share to Ada
    2005-01-01 in Creek: Ada leases at 1/5
    """
  stdout = """
    Tract Home, 160 acres
      First owner: Elias
      1950-01-01, line 6: Elias conveys
        1/2 of their 1 ÷ 2 = 1/4 each to Ada and Ben
          Elias holds 1 - 1/2 = 1/2
          Ada holds 1/4
          Ben holds 1/4
      1981-01-01, line 7: Ben and Ada lease at 3/16
          Ben holds 1/4, all at 3/16
          Ada holds 1/4, all at 3/16
      1990-01-01, line 8: Elias conveys
        all of their 1/2 = 1/2 to Ada
          Elias holds 1/2 - 1/2 = 0
          Ada holds 1/4 + 1/2 = 3/4
            at the well's rate: 1/2
            at 3/16: 1/4
      Shares now, which total 1:
        Ada  3/4
        Ben  1/4

    Tract Creek, 80 acres
      First owner: Elias
      1950-01-01, line 6: Elias conveys
        1/2 of their 1 ÷ 2 = 1/4 each to Ada and Ben
          Elias holds 1 - 1/2 = 1/2
          Ada holds 1/4
          Ben holds 1/4
      1981-01-01, line 7: Ben and Ada lease at 3/16
          Ben holds 1/4, all at 3/16
          Ada holds 1/4, all at 3/16
      1990-01-01, line 8: Elias conveys
        all of their 1/2 = 1/2 to Ada
          Elias holds 1/2 - 1/2 = 0
          Ada holds 1/4 + 1/2 = 3/4
            at the well's rate: 1/2
            at 3/16: 1/4
      2005-01-01, line 9: Ada leases at 1/5
          Ada holds 3/4, all at 1/5
      Shares now, which total 1:
        Ada  3/4
        Ben  1/4

    Well One, 160 acres
      Ada: 7/64 = 0.10937500
        1/2 of Home × 160 of 160 acres × 1/8 royalty = 1/16
        1/4 of Home × 160 of 160 acres × 3/16 royalty = 3/64
      Ben: 3/64 = 0.04687500
        1/4 of Home × 160 of 160 acres × 3/16 royalty = 3/64

    Well Unit, 640 acres
      Ada: 141/5120 = 0.02753906 2500
        3/4 of Creek × 80 of 640 acres × 1/5 royalty = 3/160
        1/2 of Home × 40 of 640 acres × 3/16 royalty = 3/512
        1/4 of Home × 40 of 640 acres × 3/16 royalty = 3/1024
      Ben: 9/1024 = 0.00878906 2500
        1/4 of Creek × 80 of 640 acres × 3/16 royalty = 3/512
        1/4 of Home × 40 of 640 acres × 3/16 royalty = 3/1024

    """
  with_tool(() => { expect run_command("-", input) == CommandResult { stdout } })
}

test "leases and transfers take effect by date, and then by line" with scenarios {
  input = home_and_well + """
    1981-05-04 in Home: Elias conveys 1/4 of whole to Ada
    1981-05-04 in Home: Elias leases at 3/16
    1981-05-04 in Home: Elias conveys 1/4 of whole to Ben
    1930-01-01 in Home: Elias leases at 1/10
    """
  stdout = """
    Tract Home, 160 acres
      First owner: Elias
      1930-01-01, line 6: Elias leases at 1/10
          Elias holds 1, all at 1/10
      1981-05-04, line 3: Elias conveys
        1/4 of the whole to Ada
          Elias holds 1 - 1/4 = 3/4
            at 1/10: 1 - 1/4 = 3/4
          Ada holds 1/4
            at 1/10: 1/4
      1981-05-04, line 4: Elias leases at 3/16
          Elias holds 3/4, all at 3/16
      1981-05-04, line 5: Elias conveys
        1/4 of the whole to Ben
          Elias holds 3/4 - 1/4 = 1/2
            at 3/16: 3/4 - 1/4 = 1/2
          Ben holds 1/4
            at 3/16: 1/4
      Shares now, which total 1:
        Elias  1/2
        Ada    1/4
        Ben    1/4

    Well One, 160 acres
      Elias: 3/32 = 0.09375000
        1/2 of Home × 160 of 160 acres × 3/16 royalty = 3/32
      Ada: 1/40 = 0.02500000
        1/4 of Home × 160 of 160 acres × 1/10 royalty = 1/40
      Ben: 3/64 = 0.04687500
        1/4 of Home × 160 of 160 acres × 3/16 royalty = 3/64

    """
  with_tool(() => { expect run_command("-", input) == CommandResult { stdout } })
}

test "one owner's report has just the leases that reach them" with scenarios {
  input = home_and_well + """
    1950-01-01 in Home: Elias conveys all of share to Ada, Ben and Cora
    1981-01-01 in Home: Ada and Ben lease at 3/16
    1982-01-01 in Home: Cora leases at 1/6
    1990-01-01 in Home: Ben conveys 1/2 of share to Dale
    1995-01-01 in Home: Ben leases at 1/5
    2000-01-01 in Home: Dale conveys 1/2 of share to Edith
    2005-01-01 in Home: Dale leases at 1/4
    """
  stdout = """
    Tract Home, 160 acres
      First owner: Elias
      1950-01-01, line 3: Elias conveys
        all of their 1 ÷ 3 = 1/3 each to Ada, Ben and Cora
          Elias holds 1 - 1 = 0
          Ben holds 1/3
      1981-01-01, line 4: Ada and Ben lease at 3/16
          Ben holds 1/3, all at 3/16
      1990-01-01, line 6: Ben conveys
        1/2 of their 1/3 = 1/6 to Dale
          Ben holds 1/3 - 1/6 = 1/6
            at 3/16: 1/3 - 1/6 = 1/6
          Dale holds 1/6
            at 3/16: 1/6
      2000-01-01, line 8: Dale conveys
        1/2 of their 1/6 = 1/12 to Edith
          Dale holds 1/6 - 1/12 = 1/12
            at 3/16: 1/6 - 1/12 = 1/12
          Edith holds 1/12
            at 3/16: 1/12
      Edith's share now: 1/12

    Well One, 160 acres
      Edith: 1/64 = 0.01562500
        1/12 of Home × 160 of 160 acres × 3/16 royalty = 1/64

    """
  with_tool(() => {
    expect run_command("- --owner Edith", input) == CommandResult { stdout }
  })
}

test "a flag says when a selected method would match at the well's own rates" with scenarios {
  input = home_and_well + """
    1950-01-01 in Home: Elias conveys 1/3 of whole to Ada
    1981-01-01 in Home: Ada leases at 1/6
    2026-09-30 statement from One: Ada 0.05555556
    2026-10-31 statement from One: Ada 0.04166667
    2026-11-30 statement from One: Ada 0.04166666
    2026-12-31 statement from One: Ada 0.05555555
    """
  stdout = """
    Tract Home, 160 acres
      First owner: Elias
      1950-01-01, line 3: Elias conveys
        1/3 of the whole to Ada
          Elias holds 1 - 1/3 = 2/3
          Ada holds 1/3
      1981-01-01, line 4: Ada leases at 1/6
          Ada holds 1/3, all at 1/6
      Shares now, which total 1:
        Elias  2/3
        Ada    1/3

    Well One, 160 acres
      Elias: 1/12 = 0.08333333 3333...
        2/3 of Home × 160 of 160 acres × 1/8 royalty = 1/12
      Ada: 1/18 = 0.05555555 5555...
        1/3 of Home × 160 of 160 acres × 1/6 royalty = 1/18

    Statements, checked against rounding half-up
      2026-09-30, line 5: One shows 0.05555556 for Ada
        Exact interest: 1/18 = 0.05555555 5555...
          1/3 of Home × 160 of 160 acres × 1/6 royalty = 1/18
        OK: rounding half-up gives these digits.
      2026-10-31, line 6: One shows 0.04166667 for Ada
        Exact interest: 1/18 = 0.05555555 5555...
          1/3 of Home × 160 of 160 acres × 1/6 royalty = 1/18
        FLAGGED: too low by 0.01388888 5555...
          Rounding half-up gives 0.05555556.
          The well's own rates would match, so a lease may have been missed.
      2026-11-30, line 7: One shows 0.04166666 for Ada
        Exact interest: 1/18 = 0.05555555 5555...
          1/3 of Home × 160 of 160 acres × 1/6 royalty = 1/18
        FLAGGED: too low by 0.01388889 5555...
          Rounding half-up gives 0.05555556.
      2026-12-31, line 8: One shows 0.05555555 for Ada
        Exact interest: 1/18 = 0.05555555 5555...
          1/3 of Home × 160 of 160 acres × 1/6 royalty = 1/18
        FLAGGED: too low by 0.00000000 5555...
          Rounding half-up gives 0.05555556.
          Rounding down would match, but isn't selected.
      Flagged: 3 of 4 statements

    """
  with_tool(() => {
    expect run_command("- -r half-up", input) == CommandResult { exit_code: 1, stdout }
  })
}

test "the hint of a missed lease ends a flag, and is never given without one" with scenarios {
  input = home + """
    well One: 160 acres; all of Home at 1/12
    1981-01-01 in Home: Elias leases at 0.083333339
    2026-11-30 statement from One: Elias 0.08333333
    """
  with_tool(() => {
    expect run_command("- -r half-up", input).stdout.ends_with("""
            Rounding down would match, but isn't selected.
            The well's own rates would match, so a lease may have been missed.
        Flagged: 1 of 1 statement

      """)
    expect run_command("-", input).stdout.ends_with("""
          OK: rounding down gives these digits.
        Flagged: 0 of 1 statement

      """)
  })
}

test "a lease is refused for its first signer who holds nothing" with scenarios {
  signers = each("Ada and Ben", "Ada, Ben and Elias")
  input = home_and_well + """
    1950-01-01 in Home: Elias conveys all of share to Ada and Ben
    1960-01-01 in Home: Ben leases at 1/6
    1970-01-01 in Home: Ben conveys all of share to Cora
    1981-01-01 in Home: {signers} lease at 3/16
    """
  stderr = """
    -:6: refused: Ben holds no share of Home on 1981-01-01
      Ben's share was changed by lines 3 and 5.

    """
  with_tool(() => {
    expect run_command("-", input) == CommandResult { exit_code: 3, stderr }
  })
}

test "a lease's rate is limited as a well's is" with scenarios {
  input = home_and_well + "1981-01-01 in Home: Elias leases at 18.75"
  stderr = "-:3: a royalty rate is more than 0 and at most 1, such as 1/8 or 12.5%\n"
  with_tool(() => {
    expect run_command("-", input) == CommandResult { exit_code: 2, stderr }
  })
}

const rounded_up = home + """
  well One: 160 acres; all of Home at 1/12
  2026-11-30 statement from One: Elias 0.08333334
  """

test "a statement passes or is flagged by the methods that are selected" with scenarios {
  with_tool(() => {
    usual = run_command("-", rounded_up)
    expect usual.exit_code == 1 and usual.stdout.ends_with("""
          FLAGGED: too high by 0.00000000 6666...
            Rounding half-up gives 0.08333333.
            Rounding half-even gives 0.08333333.
            Rounding down gives 0.08333333.
            Rounding up would match, but isn't selected.
        Flagged: 1 of 1 statement

      """)

    chosen = run_command("- --rounding up -r half-down -r up", rounded_up)
    expect chosen.exit_code == 0 and chosen.stdout.ends_with("""
      Statements, checked against rounding half-down and up
        2026-11-30, line 3: One shows 0.08333334 for Elias
          Exact interest: 1/12 = 0.08333333 3333...
            1 of Home × 160 of 160 acres × 1/12 royalty = 1/12
          OK: rounding up gives these digits.
        Flagged: 0 of 1 statement

      """)
    expect run_command("- -r nearest", rounded_up).exit_code == 2
  })
}

test "a refused transfer shows its shortfall, and no shares" with scenarios {
  input = home + """
    1924-03-02 in Home: Elias conveys 1/8 of whole to Ada
    1930-01-05 in Home: Ada conveys 1/6 of whole to Ben
    """
  stderr = """
    -:3: refused: Ada conveys more than they hold of Home on 1930-01-05
      conveys   1/6 of the whole
      holds     1/8
      short by  1/24
      Ada's share was changed by line 2.

    """
  with_tool(() => {
    expect run_command("-", input) == CommandResult { exit_code: 3, stderr }
  })
}

test "a misspelled giver is refused" with scenarios {
  input = home + "1924-03-02 in Home: Ellias conveys all of share to Ada"
  stderr = """
    -:2: refused: Ellias holds no share of Home on 1924-03-02
      Ellias is in none of this tract's earlier transfers.

    """
  with_tool(() => {
    expect run_command("-", input) == CommandResult { exit_code: 3, stderr }
  })
}

test "a ledger that can't be used exits with 2" with scenarios {
  with_tool(() => {
    expect run_command("-", home + "tract Far")
      == CommandResult { exit_code: 2, stderr: "-:2: expected `:`, but the line ends\n" }
    expect run_command("x")
      == CommandResult { exit_code: 2, stderr: "wellshare: \"x\": no such file or folder\n" }
    expect run_command("").exit_code == 2
    expect run_command("--help").stdout.contains("usage")
  })
}

test "a mistake doesn't pass the ledger's color codes to the terminal" with scenarios {
  stderr = "-:2: expected a number of acres, but found `\u{fffd}[8m`\n"
  with_tool(() => {
    expect run_command("-", home + "tract Far: \u{1b}[8m") == CommandResult { exit_code: 2, stderr }
  })
}

test "a reader that goes away ends the tool with 141" with scenarios {
  with_tool(() => {
    process = start_command("hartman.txt")
    process.close_output()
    expect process.wait_for_exit(1m) == 141
  })
}

const estate = """
  tract Home: 160 acres, first owner Elias
  tract Creek: 80 acres, first owner Martha
  well One: 320 acres; 160 acres of Home at 1/8; 80 acres of Creek at 1/8
  1951-11-19 in Home: Elias conveys all of share to Ada, Ben and Cora by will
  1994-02-11 in Home: Ben conveys all of share to Cora and Dale by will
  1981-05-04 in Home: Ben leases at 3/16
  2005-07-01 in Creek: Martha conveys 1/2 of whole to Dale

  """

test "a day's report counts the entries of that day, and keeps their line numbers" with scenarios {
  stdout = """
    Tract Home, 160 acres
      First owner: Elias
      1951-11-19, line 4: Elias conveys by will
        all of their 1 ÷ 3 = 1/3 each to Ada, Ben and Cora
          Elias holds 1 - 1 = 0
          Ada holds 1/3
          Ben holds 1/3
          Cora holds 1/3
      1981-05-04, line 6: Ben leases at 3/16
          Ben holds 1/3, all at 3/16
      Shares on 1981-05-04, which total 1:
        Ada   1/3
        Ben   1/3
        Cora  1/3

    Tract Creek, 80 acres
      First owner: Martha
      Shares on 1981-05-04, which total 1:
        Martha  1

    Well One, 320 acres, on 1981-05-04
      Ada: 1/48 = 0.02083333 3333...
        1/3 of Home × 160 of 320 acres × 1/8 royalty = 1/48
      Ben: 1/32 = 0.03125000
        1/3 of Home × 160 of 320 acres × 3/16 royalty = 1/32
      Cora: 1/48 = 0.02083333 3333...
        1/3 of Home × 160 of 320 acres × 1/8 royalty = 1/48
      Martha: 1/32 = 0.03125000
        1 of Creek × 80 of 320 acres × 1/8 royalty = 1/32

    """
  with_tool(() => {
    expect run_command("- --on 1981-05-04", estate) == CommandResult { stdout }
  })
}

test "before a tract's first transfer, its first owner holds all of it" with scenarios {
  stdout = """
    Tract Home, 160 acres
      First owner: Elias
      Shares on 1951-11-18, which total 1:
        Elias  1

    Tract Creek, 80 acres
      First owner: Martha
      Shares on 1951-11-18, which total 1:
        Martha  1

    Well One, 320 acres, on 1951-11-18
      Elias: 1/16 = 0.06250000
        1 of Home × 160 of 320 acres × 1/8 royalty = 1/16
      Martha: 1/32 = 0.03125000
        1 of Creek × 80 of 320 acres × 1/8 royalty = 1/32

    """
  with_tool(() => {
    expect run_command("- --on 1951-11-18", estate) == CommandResult { stdout }
  })
}

test "one owner's report on a day has the tracts that they've had a share of by then"
    with scenarios {
  stdout = """
    Tract Home, 160 acres
      First owner: Elias
      1951-11-19, line 4: Elias conveys by will
        all of their 1 ÷ 3 = 1/3 each to Ada, Ben and Cora
          Elias holds 1 - 1 = 0
          Ben holds 1/3
      1981-05-04, line 6: Ben leases at 3/16
          Ben holds 1/3, all at 3/16
      1994-02-11, line 5: Ben conveys by will
        all of their 1/3 ÷ 2 = 1/6 each to Cora and Dale
          Ben holds 1/3 - 1/3 = 0
            at 3/16: 1/3 - 1/3 = 0
          Dale holds 1/6
            at 3/16: 1/6
      Dale's share on 1994-02-11: 1/6

    Well One, 320 acres, on 1994-02-11
      Dale: 1/64 = 0.01562500
        1/6 of Home × 160 of 320 acres × 3/16 royalty = 1/64

    """
  with_tool(() => {
    expect run_command("- --on 1994-02-11 --owner Dale", estate) == CommandResult { stdout }
  })
}

test "an owner who has had no share by the day gets one line, and their statements" with scenarios {
  no_share = "Dale has had no share of any tract by 1994-02-10.\n"
  input = estate + "1990-06-30 statement from One: Dale 0.00000001"
  stdout = no_share + """

    Statements, checked against rounding down
      1990-06-30, line 8: One shows 0.00000001 for Dale
        Exact interest: 0 = 0.00000000
        FLAGGED: too high by 0.00000001
          Rounding down gives 0.00000000.
      Flagged: 1 of 1 statement

    """
  with_tool(() => {
    expect run_command("- --on 1994-02-10 --owner Dale", estate)
      == CommandResult { stdout: no_share }
    expect run_command("- --on 1994-02-10 --owner DALE -r down", input)
      == CommandResult { exit_code: 1, stdout }
    expect run_command("- --on 1994-02-10 --owner Zed", estate)
      == CommandResult { exit_code: 2, stderr: "wellshare: the ledger has no owner named Zed\n" }
  })
}

test "statements up to the day are checked as usual" with scenarios {
  input = estate + """
    1980-12-31 statement from One: Ben 0.02083333
    1990-06-30 statement from One: Ben 0.02083333
    """
  stdout = """
    Tract Home, 160 acres
      First owner: Elias
      1951-11-19, line 4: Elias conveys by will
        all of their 1 ÷ 3 = 1/3 each to Ada, Ben and Cora
          Elias holds 1 - 1 = 0
          Ben holds 1/3
      1981-05-04, line 6: Ben leases at 3/16
          Ben holds 1/3, all at 3/16
      Ben's share on 1990-06-30: 1/3

    Well One, 320 acres, on 1990-06-30
      Ben: 1/32 = 0.03125000
        1/3 of Home × 160 of 320 acres × 3/16 royalty = 1/32

    Statements, checked against rounding half-up, half-even and down
      1980-12-31, line 8: One shows 0.02083333 for Ben
        Exact interest: 1/48 = 0.02083333 3333...
          1/3 of Home × 160 of 320 acres × 1/8 royalty = 1/48
        OK: rounding half-up, half-even or down gives these digits.
      1990-06-30, line 9: One shows 0.02083333 for Ben
        Exact interest: 1/32 = 0.03125000
          1/3 of Home × 160 of 320 acres × 3/16 royalty = 1/32
        FLAGGED: too low by 0.01041667
          Rounding half-up gives 0.03125000.
          Rounding half-even gives 0.03125000.
          Rounding down gives 0.03125000.
          The well's own rates would match, so a lease may have been missed.
      Flagged: 1 of 2 statements

    """
  with_tool(() => {
    expect run_command("- --on 1990-06-30 --owner Ben", input)
      == CommandResult { exit_code: 1, stdout }
  })
}

test "a transfer that's left out isn't refused" with scenarios {
  input = estate + "1979-06-01 in Home: Ada conveys 1/2 of whole to Cora"
  stdout = """
    Tract Home, 160 acres
      First owner: Elias
      1951-11-19, line 4: Elias conveys by will
        all of their 1 ÷ 3 = 1/3 each to Ada, Ben and Cora
          Elias holds 1 - 1 = 0
          Ada holds 1/3
          Ben holds 1/3
          Cora holds 1/3
      Shares on 1979-05-31, which total 1:
        Ada   1/3
        Ben   1/3
        Cora  1/3

    Tract Creek, 80 acres
      First owner: Martha
      Shares on 1979-05-31, which total 1:
        Martha  1

    Well One, 320 acres, on 1979-05-31
      Ada: 1/48 = 0.02083333 3333...
        1/3 of Home × 160 of 320 acres × 1/8 royalty = 1/48
      Ben: 1/48 = 0.02083333 3333...
        1/3 of Home × 160 of 320 acres × 1/8 royalty = 1/48
      Cora: 1/48 = 0.02083333 3333...
        1/3 of Home × 160 of 320 acres × 1/8 royalty = 1/48
      Martha: 1/32 = 0.03125000
        1 of Creek × 80 of 320 acres × 1/8 royalty = 1/32

    """
  with_tool(() => {
    expect run_command("- --on 1979-05-31", input) == CommandResult { stdout }
    expect run_command("- --on 1979-06-01", input) == run_command("-", input)
    expect run_command("-", input).exit_code == 3
  })
}

test "a mistake after the day is still reported" with scenarios {
  input = estate + "2010-03-01 in Crick: Dale conveys all of share to Ada"
  stderr = "-:8: no tract named Crick is listed above\n"
  with_tool(() => {
    expect run_command("- --on 1981-05-04", input) == CommandResult { exit_code: 2, stderr }
  })
}

test "the day has to be in the calendar, and written as in the ledger" with scenarios {
  day = each(
    "1994-02-30",
    "1900-02-29",
    "1994-2-11",
    "19940211",
    "2/11/1994",
    "1994-02-11T00:00:00Z",
    "+01994-02-11",
    "' 1994-02-11'",
    "now",
    "''",
    "",
  )
  with_tool(() => {
    ran = run_command("hartman.txt --on {day}")
    expect ran.exit_code == 2 and ran.stdout == "" and ran.stderr.contains("--on")
  })
}

test "--owner can't be given twice, in any spelling" with scenarios {
  first = each("-o Edith", "-oEdith", "--owner Edith", "--owner=Edith")
  second = each("-o Ben", "--owner Ben", "--owner=Edith", "-oZed")
  stderr = "wellshare: --owner can be given only once (see --help)\n"
  with_tool(() => {
    expect run_command("{first} hartman.txt -r up {second}")
      == CommandResult { exit_code: 2, stderr }
  })
}

test "--on can't be given twice, whatever the days are" with scenarios {
  first = each("--on 1949-12-31", "--on=1950-01-01", "--on never")
  second = each("--on 1950-01-01", "--on=1950-01-01", "--on never")
  stderr = "wellshare: --on can be given only once (see --help)\n"
  with_tool(() => {
    expect run_command("hartman.txt {first} {second}") == CommandResult { exit_code: 2, stderr }
  })
}

test "a statement from after the day is judged just as it is without --on" with scenarios {
  input = estate + """
    2026-10-31 statement from One: Cora 0.03645833
    2026-11-30 statement from One: Cora 0.02083333
    """
  statements = """
    Statements, checked against rounding half-up
      2026-10-31, line 8: One shows 0.03645833 for Cora
        Exact interest: 7/192 = 0.03645833 3333...
          1/3 of Home × 160 of 320 acres × 1/8 royalty = 1/48
          1/6 of Home × 160 of 320 acres × 3/16 royalty = 1/64
        OK: rounding half-up gives these digits.
      2026-11-30, line 9: One shows 0.02083333 for Cora
        Exact interest: 7/192 = 0.03645833 3333...
          1/3 of Home × 160 of 320 acres × 1/8 royalty = 1/48
          1/6 of Home × 160 of 320 acres × 3/16 royalty = 1/64
        FLAGGED: too low by 0.01562500 3333...
          Rounding half-up gives 0.03645833.
      Flagged: 1 of 2 statements

    """
  with_tool(() => {
    options = each("", " --on 1960-01-01")
    stdout = run_command("-{options}", estate).stdout + "\n" + statements
    expect run_command("- -r half-up{options}", input) == CommandResult { exit_code: 1, stdout }
  })
}

test "a statement from after a refusal that's left out isn't checked" with scenarios {
  input = estate + """
    1979-06-01 in Home: Ada conveys 1/2 of whole to Cora
    1979-06-01 statement from One: Ada 0.02083333
    1979-05-31 statement from One: Ada 0.02083333
    """
  statements = """
    Statements, checked against rounding half-up, half-even and down
      1979-06-01, line 9: One shows 0.02083333 for Ada
        NOT CHECKED: it comes after line 8, which would be refused.
      1979-05-31, line 10: One shows 0.02083333 for Ada
        Exact interest: 1/48 = 0.02083333 3333...
          1/3 of Home × 160 of 320 acres × 1/8 royalty = 1/48
        OK: rounding half-up, half-even or down gives these digits.
      Flagged: 0 of 1 statement, and 1 not checked

    """
  with_tool(() => {
    command = "- --on {each("1900-01-01", "1979-05-31")}"
    stdout = run_command(command, estate).stdout + "\n" + statements
    expect run_command(command, input) == CommandResult { stdout }
  })
}

test "a statement isn't judged on a deed that's refused outside its well" with scenarios {
  input = """
    tract Home: 160 acres, first owner Ada
    tract Creek: 80 acres, first owner Ben
    well One: 160 acres; 160 acres of Home at 1/8
    2000-01-01 in Home and Creek: Ada conveys 1/2 of share to Cora
    2010-01-31 statement from One: Ada 0.12500000
    """
  stdout = """
    Tract Home, 160 acres
      First owner: Ada
      Shares on 1990-01-01, which total 1:
        Ada  1

    Tract Creek, 80 acres
      First owner: Ben
      Shares on 1990-01-01, which total 1:
        Ben  1

    Well One, 160 acres, on 1990-01-01
      Ada: 1/8 = 0.12500000
        1 of Home × 160 of 160 acres × 1/8 royalty = 1/8

    Statements, checked against rounding half-up, half-even and down
      2010-01-31, line 5: One shows 0.12500000 for Ada
        NOT CHECKED: it comes after line 4, which would be refused.
      Flagged: 0 of 0 statements, and 1 not checked

    """
  with_tool(() => {
    expect run_command("- --on 1990-01-01", input) == CommandResult { stdout }
  })
}

test "an unchecked statement names the line that its own day's report would refuse" with scenarios {
  input = """
    tract Home: 160 acres, first owner Ada
    tract Creek: 80 acres, first owner Ben
    well One: 160 acres; 160 acres of Home at 1/8
    1995-01-01 in Home: Ada conveys 1/2 of share to Cora
    2000-01-01 in Creek: Cora leases at 3/16
    2005-01-01 in Home: Cora conveys 3/4 of whole to Ben
    1999-12-31 statement from One: Ada 0.12500000
    2000-01-01 statement from One: Ada 0.06250000
    2010-01-31 statement from One: Ada 0.06250000
    """
  stdout = """
    Tract Home, 160 acres
      First owner: Ada
      Shares on 1990-01-01, which total 1:
        Ada  1

    Tract Creek, 80 acres
      First owner: Ben
      Shares on 1990-01-01, which total 1:
        Ben  1

    Well One, 160 acres, on 1990-01-01
      Ada: 1/8 = 0.12500000
        1 of Home × 160 of 160 acres × 1/8 royalty = 1/8

    Statements, checked against rounding half-up, half-even and down
      1999-12-31, line 7: One shows 0.12500000 for Ada
        Exact interest: 1/16 = 0.06250000
          1/2 of Home × 160 of 160 acres × 1/8 royalty = 1/16
        FLAGGED: too high by 0.06250000
          Rounding half-up gives 0.06250000.
          Rounding half-even gives 0.06250000.
          Rounding down gives 0.06250000.
      2000-01-01, line 8: One shows 0.06250000 for Ada
        NOT CHECKED: it comes after line 5, which would be refused.
      2010-01-31, line 9: One shows 0.06250000 for Ada
        NOT CHECKED: it comes after line 6, which would be refused.
      Flagged: 1 of 1 statement, and 2 not checked

    """
  with_tool(() => {
    expect run_command("- --on 1990-01-01", input) == CommandResult { exit_code: 1, stdout }
    expect run_command("- --on 2000-01-01", input).stderr.starts_with("-:5: refused")
    expect run_command("- --on 2010-01-31", input).stderr.starts_with("-:6: refused")
  })
}

const repeat_advice = "already has this date, giver and document; put all its parts on one line, or name the documents differently"

test "a will on two lines, or a deed that's entered twice, is a mistake" with scenarios {
  (first, second) = each(("Ada by will", "Ben by will"), (`Ada by "deed 41"`, `Ada by "deed 41"`))
  input = home_and_well + """
    1950-01-01 in Home: Elias conveys 1/2 of share to {first}
    1950-01-01 in Home: Elias conveys 1/2 of share to {second}
    2026-11-30 statement from One: Ada 0.06250000
    """
  with_tool(() => {
    expect run_command("-{each("", " --on 1940-01-01", " --owner Ada")}", input)
      == CommandResult { exit_code: 2, stderr: "-:4: line 3 {repeat_advice}\n" }
  })
}

test "a repeat needs only one tract in common, and documents match as names do" with scenarios {
  input = """
    tract Home: 160 acres, first owner Elias
    tract Creek: 80 acres, first owner Elias
    well One: 160 acres; 160 acres of Home at 1/8
    1950-01-01 in Creek: Elias conveys 1/2 of share to Ada by "deed 41"
    1960-01-01 in Home: Elias conveys 1/4 of whole to Ben by "deed 41"
    1950-01-01 in Home and Creek: ELIAS conveys 1/2 of share to Ada by "Deed  41"
    """
  with_tool(() => {
    expect run_command("- --on 1940-01-01", input)
      == CommandResult { exit_code: 2, stderr: "-:6: line 4 {repeat_advice}\n" }
  })
}

test "another tract, giver or document, no document, or a lease is no repeat" with scenarios {
  input = """
    tract Home: 160 acres, first owner Elias
    tract Creek: 80 acres, first owner Elias
    well One: 160 acres; 160 acres of Home at 1/8
    1950-01-01 in Home: Elias conveys 1/2 of share to Ada by "deed 41"
    1950-01-01 in Creek: Elias conveys 1/2 of share to Ben by "deed 41"
    1950-01-01 in Home: Ada conveys 1/2 of share to Ben by "deed 41"
    1950-01-01 in Home: Elias conveys 1/2 of share to Ben by "deed 42"
    1950-01-01 in Home: Elias leases at 3/16 by "deed 42"
    1950-01-01 in Creek: Elias conveys 1/2 of share to Ada
    1950-01-01 in Creek: Elias conveys 1/2 of share to Ada
    """
  stdout = """
    Tract Home, 160 acres
      First owner: Elias
      1950-01-01, line 4: Elias conveys by deed 41
        1/2 of their 1 = 1/2 to Ada
          Elias holds 1 - 1/2 = 1/2
          Ada holds 1/2
      1950-01-01, line 6: Ada conveys by deed 41
        1/2 of their 1/2 = 1/4 to Ben
          Ada holds 1/2 - 1/4 = 1/4
          Ben holds 1/4
      1950-01-01, line 7: Elias conveys by deed 42
        1/2 of their 1/2 = 1/4 to Ben
          Elias holds 1/2 - 1/4 = 1/4
          Ben holds 1/4 + 1/4 = 1/2
      1950-01-01, line 8: Elias leases at 3/16 by deed 42
          Elias holds 1/4, all at 3/16
      Shares now, which total 1:
        Elias  1/4
        Ada    1/4
        Ben    1/2

    Tract Creek, 80 acres
      First owner: Elias
      1950-01-01, line 5: Elias conveys by deed 41
        1/2 of their 1 = 1/2 to Ben
          Elias holds 1 - 1/2 = 1/2
          Ben holds 1/2
      1950-01-01, line 9: Elias conveys
        1/2 of their 1/2 = 1/4 to Ada
          Elias holds 1/2 - 1/4 = 1/4
          Ada holds 1/4
      1950-01-01, line 10: Elias conveys
        1/2 of their 1/4 = 1/8 to Ada
          Elias holds 1/4 - 1/8 = 1/8
          Ada holds 1/4 + 1/8 = 3/8
      Shares now, which total 1:
        Elias  1/8
        Ben    1/2
        Ada    3/8

    Well One, 160 acres
      Elias: 3/64 = 0.04687500
        1/4 of Home × 160 of 160 acres × 3/16 royalty = 3/64
      Ada: 1/32 = 0.03125000
        1/4 of Home × 160 of 160 acres × 1/8 royalty = 1/32
      Ben: 1/16 = 0.06250000
        1/2 of Home × 160 of 160 acres × 1/8 royalty = 1/16

    """
  with_tool(() => { expect run_command("-", input) == CommandResult { stdout } })
}

type Methods = List<Method> where it.size <= 3

test "all that's printed agrees with the model" (family: drawn.Family, methods: Methods)
    with scenarios {
  compare_with_model(
    family.ledger(
      is_mended: each(true, false),
      listing: each(drawn.Listing.all),
      has_leases: false,
    ),
    methods,
  )
}

test "all that's printed agrees with the model, with leases" (
  family: drawn.Family,
  methods: Methods,
) with scenarios {
  compare_with_model(
    family.ledger(is_mended: each(true, false), listing: each(drawn.Listing.all), has_leases: true),
    methods,
  )
}

test "all that's printed agrees with the model, on any day" (
  family: drawn.Family,
  methods: Methods,
  day_choice: u8,
) with scenarios {
  ledger =
    family.ledger(is_mended: each(true, false), listing: each(drawn.Listing.all), has_leases: true)
  compare_with_model(model.Ledger { ..ledger, last_day: family.day_near(day_choice) }, methods)
}

test "all that's printed agrees with the model, when deeds may repeat" (crowd: drawn.Crowd)
    with scenarios {
  ledger = crowd.ledger(listing: each(:nobody, :all_but_one))
  compare_with_model(model.Ledger { ..ledger, last_day: each(none, drawn.new_year(1950)) }, [])
}

fn compare_with_model(ledger: model.Ledger, methods: [Method]) {
  modes = methods.map(method => Round.from_name(method.name) else panic("the names are the same"))
  var command = "-" + methods.map(method => " -r {method.label}").join("")
  if ledger.last_day is some(day) { command += " --on {day}" }
  with_tool(() => {
    expect run_command(command, ledger.written()) == model_report.expected(ledger, modes, none)
    for person in model.Person.all {
      expect run_command("{command} --owner {person}", ledger.written())
        == model_report.expected(ledger, modes, person)
    }
  })
}
