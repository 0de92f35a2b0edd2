// Which spellings are one name, and which marks a name may have.
import random
import unicode
import server/scenarios { CommandResult, run_command }
import ../main { hartman, hartman_report, home, home_and_well, with_tool }

// The shares' table is padded by width, so this compares the words of the report. The demo has more
// spaces than `is_swapped` has choices, so those are used again in turn.
test "any kind of space means the same" (is_swapped: [Bool; 61]) with scenarios {
  space = each("\u{a0}", "\u{2002}", "\u{2009}", "\u{202f}", "\u{3000}", " \u{a0}")
  var input = ""
  for at, piece in hartman.utf8_lossy().split(' ').list() {
    if at > 0 {
      input += if is_swapped[at % is_swapped.size] { space } else { " " }
    }

    input += piece
  }

  with_tool(() => {
    ran = run_command("-", input)
    expect ran.exit_code == 1
    expect unicode.words(ran.stdout) == unicode.words(hartman_report.utf8_lossy())
  })
}

test "a character that can't be seen doesn't make another name" with scenarios {
  unseen = each("\u{ad}", "\u{200b}", "\u{200d}", "\u{2060}", "\u{fe0f}", "\u{feff}")
  name = each("Edith", "Cora", "Prairie Oil", "Home Quarter", "Saline Unit")
  at = each(0, 2, name.size)
  (above, some(below)) = hartman.utf8_lossy().cut_text(name) else panic("it's in the demo")
  input = above + name + below.replace(name, name[..at] + unseen + name[at..])
  with_tool(() => {
    expect run_command("-", input)
      == CommandResult { exit_code: 1, stdout: hartman_report.utf8_lossy() }
  })
}

test "a curly apostrophe doesn't split one person in two" with scenarios {
  input = home_and_well + """
    1950-01-01 in Home: Elias conveys 1/2 of share to O'Neil
    1960-01-01 in Home: Elias conveys all of share to O’Neil
    2026-11-30 statement from One: O'Neil 0.12500000
    """
  stdout = """
    Tract Home, 160 acres
      First owner: Elias
      1950-01-01, line 3: Elias conveys
        1/2 of their 1 = 1/2 to O'Neil
          Elias holds 1 - 1/2 = 1/2
          O'Neil holds 1/2
      1960-01-01, line 4: Elias conveys
        all of their 1/2 = 1/2 to O'Neil
          Elias holds 1/2 - 1/2 = 0
          O'Neil holds 1/2 + 1/2 = 1
      O'Neil's share now: 1

    Well One, 160 acres
      O'Neil: 1/8 = 0.12500000
        1 of Home × 160 of 160 acres × 1/8 royalty = 1/8

    Statements, checked against rounding half-up, half-even and down
      2026-11-30, line 5: One shows 0.12500000 for O'Neil
        Exact interest: 1/8 = 0.12500000
          1 of Home × 160 of 160 acres × 1/8 royalty = 1/8
        OK: rounding half-up, half-even or down gives these digits.
      Flagged: 0 of 1 statement

    """
  with_tool(() => {
    expect run_command("- --owner o‘neil", input) == CommandResult { stdout }
  })
}

test "a pasted hyphen doesn't split one person in two" with scenarios {
  input = """
    tract Home: 160 acres, first owner Elias
    well Hart-1: 160 acres; 160 acres of Home at 1/8
    1950-01-01 in Home: Elias conveys 1/4 of whole to Smith-Hart
    1960-01-01 in Home: Elias conveys 1/4 of whole to Smith\u{2011}Hart
    1970-01-01 in Home: Elias conveys 1/4 of whole to "Smith Hart"
    2026-11-30 statement from Hart\u{2212}1: Smith\u{2010}Hart 0.03125000
    """
  stdout = """
    Tract Home, 160 acres
      First owner: Elias
      1950-01-01, line 3: Elias conveys
        1/4 of the whole to Smith-Hart
          Elias holds 1 - 1/4 = 3/4
          Smith-Hart holds 1/4
      1960-01-01, line 4: Elias conveys
        1/4 of the whole to Smith-Hart
          Elias holds 3/4 - 1/4 = 1/2
          Smith-Hart holds 1/4 + 1/4 = 1/2
      Smith-Hart's share now: 1/2

    Well Hart-1, 160 acres
      Smith-Hart: 1/16 = 0.06250000
        1/2 of Home × 160 of 160 acres × 1/8 royalty = 1/16

    Statements, checked against rounding half-up, half-even and down
      2026-11-30, line 6: Hart-1 shows 0.03125000 for Smith-Hart
        Exact interest: 1/16 = 0.06250000
          1/2 of Home × 160 of 160 acres × 1/8 royalty = 1/16
        FLAGGED: too low by 0.03125000
          Rounding half-up gives 0.06250000.
          Rounding half-even gives 0.06250000.
          Rounding down gives 0.06250000.
      Flagged: 1 of 1 statement

    """
  with_tool(() => {
    expect run_command("- --owner smith\u{2013}hart", input)
      == CommandResult { exit_code: 1, stdout }
  })
}

const hyphens: [Str; 8] = [
  "-",
  "\u{2010}",
  "\u{2011}",
  "\u{2012}",
  "\u{2013}",
  "\u{2014}",
  "\u{2015}",
  "\u{2212}",
]

const apostrophes: [Str; 3] = ["'", "‘", "’"]

test "any kind of apostrophe means the same, in every kind of name" (seed: u64) with scenarios {
  compare_with_plain_mark(apostrophes, seed)
}

test "any kind of hyphen means the same, in every kind of name" (seed: u64) with scenarios {
  compare_with_plain_mark(hyphens, seed)
}

// Each `~` gets one of the marks at random. The run has to end as it does with the first mark
// everywhere, except that a name is shown as it's first spelled or listed.
fn compare_with_plain_mark(marks: [Str], seed: u64) {
  repeat = each("", "1950-01-01 in North~Forty: Jo~Ann conveys 1/2 of share to Jo~Ann by deed~41")
  template = """
    {each("# No list", "owners: Jo~Ann and O~Neil")}
    tract North~Forty: 160 acres, first owner Jo~Ann
    well Hart~1: 160 acres; all of North~Forty at 1/8
    well "Ben~s ~49": 160 acres; all of North~Forty at 1/8
    1950-01-01 in North~Forty: Jo~Ann conveys 1/2 of share to O~Neil; 1/4 of share to O~Neil by deed~41
    1960-01-01 in North~Forty: O~Neil leases at 1/6
    1959-12-31 statement from "Ben~s ~49": O~Neil 0.09375000
    2026-11-30 statement from Hart~1: O~Neil 0.12500000
    {repeat}
    """
  command = each("-", `- --owner "O~Neil"`)
  var rng = random.new(seed)
  drawn = List.filled_by(template.count("~"), _ => marks[rng.below(marks.size)])
  with_tool(() => {
    var expected = run_command(command.replace("~", marks[0]), template.replace("~", marks[0]))
    for name in ["Jo~Ann", "O~Neil", "North~Forty", "Hart~1", "Ben~s ~49", "deed~41"] {
      (above, _) = template.cut_text(name)
      first_spelling = filled_in(name, drawn[above.count("~")..])
      expected.stdout = expected.stdout.replace(name.replace("~", marks[0]), first_spelling)
    }

    owners_mark = marks[rng.below(marks.size)]
    ran = run_command(command.replace("~", owners_mark), filled_in(template, drawn))
    expect ran == expected
    expect if repeat == "" { ran.exit_code == 0 and ran.stderr == "" } else { ran.exit_code == 2 }
  })
}

// Replaces each `~` with the next of the marks.
fn filled_in(template: Str, marks: [Str]) -> Text {
  pieces = template.split('~').list()
  var text: Text = pieces[0]
  for at, piece in pieces[1..] { text += marks[at] + piece }
  text
}

test "a date's hyphens have to be plain" with scenarios {
  date = "1950-01-01".replace("-", hyphens[each(1..8)])
  with_tool(() => {
    expect run_command("-", "{home}{date} in Home: Elias leases at 1/6").stderr
      .starts_with("-:2: expected")
    expect run_command("- --on {date}", home).stderr.contains("--on")
  })
}

test "a number sign in a name doesn't drop the heirs after it" with scenarios {
  grants = each("1/2 of share to Trust #2; 1/2 of share to Ben", "all of share to Ada#2 and Ben")
  input = home_and_well + "1950-01-01 in Home: Elias conveys {grants}\n"
  stderr =
    "-:3: this `#` doesn't begin a comment; put the name in quotes, or spaces around the `#`\n"
  with_tool(() => {
    expect run_command("-", input) == CommandResult { exit_code: 2, stderr }
  })
}

test "number signs and periods are kept in quotes, and comments are dropped" with scenarios {
  input = """
    tract Home: 160 acres, first owner Elias
    well One: 160 acres; all of Home at 1/8 #
    1950-01-01 in Home: Elias conveys 1/2 of share to "Trust #2"; 1/2 of share to Ada and "Smith, Jr." by will.  # see file #41
      #1951 is still to be looked up

    """
  stdout = """
    Tract Home, 160 acres
      First owner: Elias
      1950-01-01, line 3: Elias conveys by will.
        1/2 of their 1 = 1/2 to Trust #2
        1/2 of their 1 ÷ 2 = 1/4 each to Ada and Smith, Jr.
          Elias holds 1 - 1 = 0
          Trust #2 holds 1/2
          Ada holds 1/4
          Smith, Jr. holds 1/4
      Shares now, which total 1:
        Trust #2    1/2
        Ada         1/4
        Smith, Jr.  1/4

    Well One, 160 acres
      Trust #2: 1/16 = 0.06250000
        1/2 of Home × 160 of 160 acres × 1/8 royalty = 1/16
      Ada: 1/32 = 0.03125000
        1/4 of Home × 160 of 160 acres × 1/8 royalty = 1/32
      Smith, Jr.: 1/32 = 0.03125000
        1/4 of Home × 160 of 160 acres × 1/8 royalty = 1/32

    """
  with_tool(() => { expect run_command("-", input) == CommandResult { stdout } })
}

test "a period at the end of a name doesn't make a new owner" with scenarios {
  sentence = home_and_well + """
    1950-01-01 in Home: Elias conveys 1/2 of share to Ben
    1960-01-01 in Home: Elias conveys all of share to Ada and Ben.
    2026-11-30 statement from One: Ben 0.09375000
    """
  junior = home_and_well + "1950-01-01 in Home: Elias conveys all of share to Ada and Smith, Jr."
  advice = "ends in a period; drop the period, or put the whole name in quotes"
  with_tool(() => {
    expect run_command("-", sentence)
      == CommandResult { exit_code: 2, stderr: "-:4: `Ben.` {advice}\n" }
    expect run_command("-", junior)
      == CommandResult { exit_code: 2, stderr: "-:3: `Jr.` {advice}\n" }
  })
}
