// Which spellings are one name, and which marks a name may have.
import unicode
import server/scenarios { CommandResult, run_command }
import ../main { hartman, hartman_report, home, home_and_well, with_tool }

// The shares' table is padded by width, so this compares the words of the report.
test "any kind of space means the same" (is_swapped: [Bool; 61]) with scenarios {
  space = each("\u{a0}", "\u{2002}", "\u{2009}", "\u{202f}", "\u{3000}", " \u{a0}")
  var input = ""
  for at, piece in hartman.utf8_lossy().split(' ').list() {
    if at > 0 {
      input += if is_swapped[at % is_swapped.size] { space } else { " " }
    }

    input += piece
  }

  with_tool(() => {
    ran = run_command("-", input)
    expect ran.exit_code == 1
    expect unicode.words(ran.stdout) == unicode.words(hartman_report.utf8_lossy())
  })
}

test "a character that can't be seen doesn't make another name" with scenarios {
  unseen = each("\u{ad}", "\u{200b}", "\u{200d}", "\u{2060}", "\u{fe0f}", "\u{feff}")
  name = each("Edith", "Cora", "Prairie Oil", "Home Quarter", "Saline Unit")
  at = each(0, 2, name.size)
  (above, some(below)) = hartman.utf8_lossy().cut_text(name) else panic("it's in the demo")
  input = above + name + below.replace(name, name[..at] + unseen + name[at..])
  with_tool(() => {
    expect run_command("-", input)
      == CommandResult { exit_code: 1, stdout: hartman_report.utf8_lossy() }
  })
}

test "a curly apostrophe doesn't split one person in two" with scenarios {
  input = home_and_well + """
    1950-01-01 in Home: Elias conveys 1/2 of share to O'Neil
    1960-01-01 in Home: Elias conveys all of share to O’Neil
    2026-11-30 statement from One: O'Neil 0.12500000
    """
  stdout = """
    Tract Home, 160 acres
      First owner: Elias
      1950-01-01, line 3: Elias conveys
        1/2 of their 1 = 1/2 to O'Neil
          Elias holds 1 - 1/2 = 1/2
          O'Neil holds 1/2
      1960-01-01, line 4: Elias conveys
        all of their 1/2 = 1/2 to O'Neil
          Elias holds 1/2 - 1/2 = 0
          O'Neil holds 1/2 + 1/2 = 1
      O'Neil's share now: 1

    Well One, 160 acres
      O'Neil: 1/8 = 0.12500000
        1 of Home × 160 of 160 acres × 1/8 royalty = 1/8

    Statements, checked against rounding half-up, half-even and down
      2026-11-30, line 5: One shows 0.12500000 for O'Neil
        Exact interest: 1/8 = 0.12500000
          1 of Home × 160 of 160 acres × 1/8 royalty = 1/8
        OK: rounding half-up, half-even or down gives these digits.
      Flagged: 0 of 1 statement

    """
  with_tool(() => {
    expect run_command("- --owner o‘neil", input) == CommandResult { stdout }
  })
}

type Apostrophe = Size where it < 3

// Each mention of a name gets a mark of its own. A name's first mention is the one that's shown.
test "any kind of apostrophe means the same, in every kind of name" (marks: [Apostrophe; 13])
    with scenarios {
  straight = """
    tract Ada's: 160 acres, first owner D'Arcy
    well "Ben's '49": 160 acres; all of Ada's at 1/8
    1950-01-01 in Ada's: D'Arcy conveys 1/2 of share to O'Neil; 1/4 of share to O'Neil
    2026-11-30 statement from "Ben's '49": O'Neil 0.09375000
    """
  mark = marks.map(choice => ["'", "‘", "’"][choice])
  pieces = straight.split('\'').list()
  var input: Text = pieces[0]
  for at, piece in pieces[1..] { input += mark[at] + piece }

  with_tool(() => {
    options = each("", " --owner \"O'Neil\"")
    stdout = run_command("-{options}", straight).stdout
      .replace("Ada's", "Ada{mark[0]}s")
      .replace("D'Arcy", "D{mark[1]}Arcy")
      .replace("Ben's '49", "Ben{mark[2]}s {mark[3]}49")
      .replace("O'Neil", "O{mark[7]}Neil")
    expect run_command("-{options.replace("'", mark[12])}", input) == CommandResult { stdout }
  })
}

test "a pasted hyphen doesn't split one person in two" with scenarios {
  input = """
    tract Home: 160 acres, first owner Elias
    well Hart-1: 160 acres; 160 acres of Home at 1/8
    1950-01-01 in Home: Elias conveys 1/4 of whole to Smith-Hart
    1960-01-01 in Home: Elias conveys 1/4 of whole to Smith\u{2011}Hart
    1970-01-01 in Home: Elias conveys 1/4 of whole to "Smith Hart"
    2026-11-30 statement from Hart\u{2212}1: Smith\u{2010}Hart 0.03125000
    """
  stdout = """
    Tract Home, 160 acres
      First owner: Elias
      1950-01-01, line 3: Elias conveys
        1/4 of the whole to Smith-Hart
          Elias holds 1 - 1/4 = 3/4
          Smith-Hart holds 1/4
      1960-01-01, line 4: Elias conveys
        1/4 of the whole to Smith-Hart
          Elias holds 3/4 - 1/4 = 1/2
          Smith-Hart holds 1/4 + 1/4 = 1/2
      Smith-Hart's share now: 1/2

    Well Hart-1, 160 acres
      Smith-Hart: 1/16 = 0.06250000
        1/2 of Home × 160 of 160 acres × 1/8 royalty = 1/16

    Statements, checked against rounding half-up, half-even and down
      2026-11-30, line 6: Hart-1 shows 0.03125000 for Smith-Hart
        Exact interest: 1/16 = 0.06250000
          1/2 of Home × 160 of 160 acres × 1/8 royalty = 1/16
        FLAGGED: too low by 0.03125000
          Rounding half-up gives 0.06250000.
          Rounding half-even gives 0.06250000.
          Rounding down gives 0.06250000.
      Flagged: 1 of 1 statement

    """
  with_tool(() => {
    expect run_command("- --owner smith\u{2013}hart", input)
      == CommandResult { exit_code: 1, stdout }
  })
}

const hyphens: [Str; 8] = [
  "-",
  "\u{2010}",
  "\u{2011}",
  "\u{2012}",
  "\u{2013}",
  "\u{2014}",
  "\u{2015}",
  "\u{2212}",
]

type Hyphen = Size where it < 8

// Each `~` gets a hyphen of its own. A name is shown as it's first spelled or listed.
test "any kind of hyphen means the same, in every kind of name" (choices: [Hyphen; 19])
    with scenarios {
  template = """
    {each("# No list", "owners: Jo~Ann and Smith~Hart")}
    tract North~Forty: 160 acres, first owner Jo~Ann
    well Hart~1: 160 acres; all of North~Forty at 1/8
    1950-01-01 in North~Forty: Jo~Ann conveys 1/2 of share to Smith~Hart by deed~41
    1960-01-01 in North~Forty: Smith~Hart leases at 1/6
    2026-11-30 statement from Hart~1: Smith~Hart 0.08333333
    {each("", "1950-01-01 in North~Forty: Jo~Ann conveys 1/2 of share to Jo~Ann by deed~41")}
    """
  pieces = template.split('~').list()
  var input: Text = pieces[0]
  for at, piece in pieces[1..] { input += hyphens[choices[at]] + piece }

  with_tool(() => {
    options = each("", " --owner Smith~Hart")
    var expected = run_command("-" + options.replace("~", "-"), template.replace("~", "-"))
    for name in ["Jo~Ann", "Smith~Hart", "North~Forty", "Hart~1", "deed~41"] {
      (above, _) = template.cut_text(name)
      first_spelling = name.replace("~", hyphens[choices[above.count("~")]])
      expected.stdout = expected.stdout.replace(name.replace("~", "-"), first_spelling)
    }

    ran = run_command("-" + options.replace("~", hyphens[choices[18]]), input)
    expect ran == expected
    expect ran.exit_code == if template.ends_with("deed~41") { 2 } else { 0 }
  })
}

test "a date's hyphens have to be plain" with scenarios {
  date = "1950-01-01".replace("-", hyphens[each(1..8)])
  with_tool(() => {
    expect run_command("-", "{home}{date} in Home: Elias leases at 1/6").stderr
      .starts_with("-:2: expected")
    expect run_command("- --on {date}", home).stderr.contains("--on")
  })
}

test "a number sign in a name doesn't drop the heirs after it" with scenarios {
  grants = each("1/2 of share to Trust #2; 1/2 of share to Ben", "all of share to Ada#2 and Ben")
  input = home_and_well + "1950-01-01 in Home: Elias conveys {grants}\n"
  stderr =
    "-:3: this `#` doesn't begin a comment; put the name in quotes, or spaces around the `#`\n"
  with_tool(() => {
    expect run_command("-", input) == CommandResult { exit_code: 2, stderr }
  })
}

test "number signs and periods are kept in quotes, and comments are dropped" with scenarios {
  input = """
    tract Home: 160 acres, first owner Elias
    well One: 160 acres; all of Home at 1/8 #
    1950-01-01 in Home: Elias conveys 1/2 of share to "Trust #2"; 1/2 of share to Ada and "Smith, Jr." by will.  # see file #41
      #1951 is still to be looked up

    """
  stdout = """
    Tract Home, 160 acres
      First owner: Elias
      1950-01-01, line 3: Elias conveys by will.
        1/2 of their 1 = 1/2 to Trust #2
        1/2 of their 1 ÷ 2 = 1/4 each to Ada and Smith, Jr.
          Elias holds 1 - 1 = 0
          Trust #2 holds 1/2
          Ada holds 1/4
          Smith, Jr. holds 1/4
      Shares now, which total 1:
        Trust #2    1/2
        Ada         1/4
        Smith, Jr.  1/4

    Well One, 160 acres
      Trust #2: 1/16 = 0.06250000
        1/2 of Home × 160 of 160 acres × 1/8 royalty = 1/16
      Ada: 1/32 = 0.03125000
        1/4 of Home × 160 of 160 acres × 1/8 royalty = 1/32
      Smith, Jr.: 1/32 = 0.03125000
        1/4 of Home × 160 of 160 acres × 1/8 royalty = 1/32

    """
  with_tool(() => { expect run_command("-", input) == CommandResult { stdout } })
}

test "a period at the end of a name doesn't make a new owner" with scenarios {
  sentence = home_and_well + """
    1950-01-01 in Home: Elias conveys 1/2 of share to Ben
    1960-01-01 in Home: Elias conveys all of share to Ada and Ben.
    2026-11-30 statement from One: Ben 0.09375000
    """
  junior = home_and_well + "1950-01-01 in Home: Elias conveys all of share to Ada and Smith, Jr."
  advice = "ends in a period; drop the period, or put the whole name in quotes"
  with_tool(() => {
    expect run_command("-", sentence)
      == CommandResult { exit_code: 2, stderr: "-:4: `Ben.` {advice}\n" }
    expect run_command("-", junior)
      == CommandResult { exit_code: 2, stderr: "-:3: `Jr.` {advice}\n" }
  })
}
