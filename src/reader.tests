const home = "tract Home: 160 acres, first owner Elias\n"

test "a will with two grants, in two tracts" {
  family = read_ledger("""
    # The Hartmans
    tract Home: 160 acres, first owner Elias

    tract "Creek Eighty": 78.5 acres, first owner ELIAS
    1951-11-19 in home and "creek  eighty": Elias conveys 1/2 of share to Ada and Ben; 5% of whole to Ada by will
    """)
  expect family.owners == ["Elias", "Ada", "Ben"]
  expect family.tracts.map(tract => "{tract.name} {tract.acres}")
    == ["Home 160", "Creek Eighty 157/2"]
  expect family.tracts[0].events == family.tracts[1].events

  will = family.tracts[0].events[0]
  expect will.line_number == 5 and "{will.date}" == "1951-11-19" and will.document == "will"
  :transfer(transfer) = will.act else panic("a will is a transfer")
  expect transfer.grants.map(grant => "{grant.portion} {grant.basis}")
    == ["1/2 share", "1/20 whole"]
  expect transfer.grants[0].receivers == [Owner(1), Owner(2)]
}

fn owners_after(receivers: Str) -> List<Text> {
  read_ledger("""
    tract Home: 160 acres, first owner "Ada Lou"
    1950-01-01 in Home: "Ada Lou" conveys 1/2 of share to {receivers}
    """).owners
}

// Text that's pasted from a web page or a word processor has no-break spaces and soft hyphens.
test owners_after {
  "\"Ada\u{a0}Lou\""       => ["Ada Lou"]
  "\"A\u{ad}da Lou\""      => ["Ada Lou"]
  "Ben\u{a0}and\u{a0}Cora" => ["Ada Lou", "Ben", "Cora"]
  "Ben, and\u{a0}Cora"     => ["Ada Lou", "Ben", "Cora"]
}

fn is_same_owner(written: Str, asked: Str) -> Bool {
  family = read_ledger("""
    tract Home: 160 acres, first owner "{written}"
    1950-01-01 in Home: "{asked}" conveys all of share to "{written}"
    """)
  is_same = family.owners.size == 1
  expect (family.find_owner(asked) == Owner(0)) == is_same
  is_same
}

test is_same_owner {
  "Mary Ann", " mary  ANN "        => true
  "Zoë", "ZOË"                     => true
  "Zoë", "Zoe\u{308}"              => true
  "Zoë", "Zoe"                     => false
  "Mary Ann", "MaryAnn"            => false
  "Mary Ann", "Mary"               => false
  "Mary", "Mary Ann"               => false
  "O'Neil", "o’neil"               => true
  "O‘Neil", "O’Neil"               => true
  "O’Neil", "ONeil"                => false
  "Smith-Hart", "Smith Hart"       => false
  "Smith\u{2011}Hart", "SmithHart" => false
}

test "just the eight hyphens match a hyphen" {
  plain = ledger.name_key("Smith-Hart")
  codes = List.filled_by(0x1_0000, code => u32(code)).filter(code => {
    Char.of(code) is some(c) and ledger.name_key("Smith{c}Hart") == plain
  })

  expect codes == [0x2d, 0x2010, 0x2011, 0x2012, 0x2013, 0x2014, 0x2015, 0x2212]
}

test "transfers go by date, and then by line" {
  dates = ["1980-01-01", "1924-03-02", "1980-01-01", "1924-03-02"]
  lines = dates.map(date => "{date} in Home: Elias conveys 1/8 of whole to Ada")
  family = read_ledger(home + lines.join("\n"))
  expect family.tracts[0].events.map(event => event.line_number) == [3, 5, 2, 4]
}

test "a file from Windows reads the same" {
  expect read_ledger("\u{feff}" + home.replace("\n", "\r\n")) == read_ledger(home)
}

test "a comment doesn't hide the line after a bare carriage return" {
  deed = "1950-01-01 in Home: Elias conveys 1/2 of share to Ada"
  expect read_ledger("{home}# Deeds\r{deed}\n") fails Mistake { line_number: 2, .. }
}

const every_kind_of_line: [Str; 6] = [
  "tract Home: 160 acres, first owner Elias",
  "well One: 160 acres; all of Home at 1/8",
  "# Deeds",
  "1950-01-01 in Home: Elias conveys 1/2 of share to Ada",
  "2026-11-30 statement from One: Ada 0.06250000",
  "1960-01-01 in Home: Ada conveys 1/2 of share to Ben by will",
]

test "a ledger in capitals reads the same" {
  text = every_kind_of_line.join("\n")
  shouted = read_ledger(text.upper_ascii())
  expect shouted.tracts[0].events.map(event => event.act)
    == read_ledger(text).tracts[0].events.map(event => event.act)
}

test "an entry that's written twice is kept twice, unless it repeats a document" {
  twice = (every_kind_of_line[..] + every_kind_of_line[3..]).join("\n")
  expect read_ledger(twice) fails Mistake { line_number: 9, .. }

  family = read_ledger(twice.trim_suffix(" by will"))
  expect family.tracts[0].events.map(event => event.line_number) == [4, 7, 6, 9]
  expect family.statements.map(statement => statement.line_number) == [5, 8]
}

// These are all the endings after which Unicode says that a new line has to start.
test "however a line ends, no entry is lost without a mistake" {
  ending = each("\n", "\r\n", "\r", "\u{b}", "\u{c}", "\u{85}", "\u{2028}", "\u{2029}")
  comment = each("", " ", " #", " # a note")
  lines = every_kind_of_line
  count = each(1..=6)
  text = lines[..count].join("\n") + comment + ending + lines[count..].join("\n")
  family = read_ledger(text) catch mistake {
    expect mistake.line_number == count and count < lines.size and not ending.has('\n')
    return
  }

  expect family == read_ledger(lines.join("\n"))
}

type Reading = accepted(Ledger) | refused(Mistake)

// Reads a ledger that has `last_line` below every kind of line.
fn reading_with(last_line: Str) -> Reading {
  text = every_kind_of_line.join("\n") + "\n" + last_line
  :accepted(read_ledger(text) catch mistake { return :refused(mistake) })
}

test "wherever a number sign is typed, it drops nothing unless it's set off with spaces" {
  entry = each(
    `tract "Far Field": 26 2/3 acres, first owner “Ada Lou”`,
    "well Two: 160 acres; all of Home at 12.5%",
    `1970-01-01 in Home: Ada conveys 1/2 of share to "Ada Lou", Ben; 1/4 of share to Cora by will`,
    `1980-01-01 in Home: Ada and "Ada Lou" lease at 18.75% by deed`,
    "2026-11-30 statement from One: Ada 0.06250000",
  ).char_list()
  spaces = ["", " ", "\t", "\u{a0}"]
  (before, after) = (spaces[each(0..4)], spaces[each(0..4)])
  for at in 0..=entry.size {
    is_quoted = entry[..at].count(c => c is '"' | '“' | '”') % 2 == 1
    if is_quoted { continue }

    head = entry[..at].map(c => "{c}").join("") + before
    tail = after + entry[at..].map(c => "{c}").join("")
    reading = reading_with("{head}#{tail}")
    is_set_off = spaces[1..].any(space => head.ends_with(space))
      and (tail.is_empty() or spaces[1..].any(space => tail.starts_with(space)))
    if at == 0 or is_set_off {
      expect reading == reading_with(head)
    } else {
      expect reading is :refused(mistake)
        and mistake.line_number == 7
        and mistake.message.ends_with("put the name in quotes, or spaces around the `#`")
    }
  }
}

test "a number sign in quotes is part of the name, and anything may follow one in a comment" {
  name = each("Trust#2", "Trust #2", "Trust # 2", "# 2", "Trust #")
  (opening, closing) = each(("\"", "\""), ("“", "”"))
  comment = each("", " #", " # see file #41", " # “Ada#2", ` # 5" of "#`)
  expect owners_after("{opening}{name}{closing} and Ben{comment}") == ["Ada Lou", name, "Ben"]
}

// Each of these has `?` where it names an owner.
const owner_places: [Str; 10] = [
  "tract Far: 80 acres, first owner ?",
  "1970-01-01 in Home: ? conveys all of share to Cora",
  "1970-01-01 in Home: Elias conveys all of share to ?",
  "1970-01-01 in Home: Elias conveys all of share to ?, Cora and Dale",
  "1970-01-01 in Home: Elias conveys all of share to Cora, ? and Dale",
  "1970-01-01 in Home: Elias conveys 1/2 of share to Cora; 1/2 of share to Dale and ? by will # 2",
  "1970-01-01 in Home: ? leases at 1/6",
  "1970-01-01 in Home: Cora, ? and Dale lease at 1/6",
  "1970-01-01 in Home: Cora and ? lease at 1/6 by deed",
  "2026-11-30 statement from One: ? 0.06250000",
]

test "wherever an owner is named, only quotes let the name end in a period" {
  place = owner_places[each(0..owner_places.size)]
  name = each("Ada.", "J.R.", "Ada...", ".", "Zoë.", "Ada.\u{200b}")
  expect reading_with(place.replace("?", name)) is :refused(mistake)
    and mistake.line_number == 7
    and mistake.message.starts_with("`{name}` ends in a period")

  // The line above gives them a share, which a statement needs.
  for (opening, closing) in [("\"", "\""), ("“", "”")] {
    quoted = opening + name + closing
    lines = "tract Near: 80 acres, first owner {quoted}\n{place.replace("?", quoted)}"
    expect reading_with(lines) is :accepted(family) and family.owners.has(name)
  }
}

test "a period may be inside an owner's name, and may end any other name" {
  family = read_ledger("""
    tract Co.: 160 acres, first owner St.John
    well No.: 160 acres; all of Co. at 1/8
    1950-01-01 in Co.: St.John conveys all of share to J.R by will.
    2026-11-30 statement from No.: J.R 0.12500000
    """)
  expect family.owners == ["St.John", "J.R"] and family.tracts[0].events[0].document == "will."
  expect family.tracts[0].name == "Co." and family.wells[0].name == "No."
}

fn mistake_in_list(lines: Str) -> Text {
  _ = read_ledger("{lines}\n{home}") catch e { return "{e.line_number}: {e.message}" }
  "nothing is wrong"
}

test mistake_in_list {
  "# Us\n\nOWNERS: Ada # 1\n\nowners: ELIAS" => "nothing is wrong"
  `owners: Elias and "Smith, Jr."`           => "nothing is wrong"
  "owners: Ada"                              => "2: Elias isn't in the list of owners"
  "owners: Elias, Ada and ada"               => "1: ada is listed twice"
  "owners: O'Neil, Elias\nowners: O’Neil"    => "2: O’Neil is listed twice"
  "owners: Jo-Ann, Jo\u{2011}Ann"            => "1: Jo\u{2011}Ann is listed twice"
  "owners:"                                  => "1: expected an owner's name, but the line ends"
  "owners Elias"                             => "1: expected `:`, but found `Elias`"
  "owners: Elias and Ada Lou"                => "1: expected the end of the line, but found `Lou`"
  "owners: Elias and Smith, Jr."             => "1: `Jr.` ends in a period; drop the period, or put the whole name in quotes"
}

test "a list of owners below any other entry is a mistake" {
  above = [each("", "owners: Elias, Ada and Ben")] + every_kind_of_line[..each(1..=6)]
  expect read_ledger(above.join("\n") + "\nowners: Cora") fails Mistake {
    line_number: above.size + 1,
    message: "the list of owners has to come above every other entry",
  }
}

test "a list of owners alone is a mistake" {
  expect read_ledger("owners: Ada") fails Mistake { line_number: 1, message: "there are no tracts" }
}

test "wherever an owner is named, they have to be in the list, in any of their spellings" {
  place = owner_places[each(0..owner_places.size)]
  above = """
    owners: Elias, Cora and Dale
    owners: "Zoë O'Neil"
    {home}tract Near: 80 acres, first owner "ZOË O'NEIL"
    well One: 160 acres; all of Home at 1/8

    """
  listed = each(`"Zoë O'Neil"`, "“ zoe\u{308}\u{a0} o’ne\u{ad}il”")
  family = read_ledger(above + place.replace("?", listed))
  expect family.owners.filter(name => name is not "Elias" | "Cora" | "Dale") == ["Zoë O'Neil"]

  unlisted = each("Zoë", "Zoe O'Neil", "Zoë ONeil", "Corra")
  expect read_ledger(above + place.replace("?", "\"{unlisted}\"")) fails Mistake {
    line_number: 6,
    message: "{unlisted} isn't in the list of owners",
  }
}

test "bytes that aren't text are a mistake" {
  expect read_ledger(concat([home, [0xff]])) fails Mistake { line_number: 2, .. }
}

test "an empty ledger is a mistake, and not a report with nothing flagged" {
  expect read_ledger(each("", "# To do\n")) fails Mistake { line_number: 1, .. }
}

fn mistake_in(entry: Str) -> Text {
  _ = read_ledger(home + entry) catch e { return e.message }
  "nothing is wrong"
}

test mistake_in {
  "tract HOME: 1 acre, first owner Ada" => "there's already a tract named HOME"
  "tract Far: 0 acres, first owner Ada" => "there must be more than 0 acres"
  "tract Far: 80 acres"                 => "expected `,`, but the line ends"
  "1951-02-30 in Home:"                 => "expected `tract`, `well` or a date such as 1951-11-19, but found `1951-02-30`"
  "1951-11-19 Elias conveys"            => "expected `in` or `statement`, but found `Elias`"
  "1951-11-19 in Far:"                  => "no tract named Far is listed above"
  "1951-11-19 in Home and home:"        => "home is listed twice"
}

fn mistake_in_grant(grant: Str) -> Text { mistake_in("1951-11-19 in Home: Elias conveys {grant}") }

test mistake_in_grant {
  "all of share to Ada"         => "nothing is wrong"
  "1/2 to Ada"                  => "expected `of`, but found `to`"
  "1/2 of Home to Ada"          => "expected `whole` or `share`, but found `Home`"
  "0/2 of share to Ada"         => "a transfer can't convey 0"
  "1/2 of share to Ada and ADA" => "ADA is listed twice"
  "1/2 of share to Ada Lou"     => "expected the end of the line, but found `Lou`"
  "1/2 of share to Ada;"        => "expected a fraction or `all`, but the line ends"
}

test "a lease in two tracts, with either verb and any spelling of its rate" {
  verb = each("lease", "leases", "LEASES")
  rate = each("3/16", "6/32", "0.1875", "18.75%", "18 3/4%")
  family = read_ledger(
    home + """
      tract Creek: 80 acres, first owner Ada
      1981-05-04 in Home and Creek: Ben, ada and Elias {verb} at {rate} by "oil lease"
      """
  )
  expect family.tracts[0].events == family.tracts[1].events

  event = family.tracts[0].events[0]
  expect event.line_number == 3 and "{event.date}" == "1981-05-04" and event.document == "oil lease"
  expect event.act is :lease(lease)
    and lease.signers == [Owner(2), Owner(1), Owner(0)]
    and "{lease.royalty}" == "3/16"
}

fn mistake_in_act(act: Str) -> Text { mistake_in("1981-05-04 in Home: {act}") }

test mistake_in_act {
  "Elias lease at 1"                  => "nothing is wrong"
  "Elias leases at 18.75"             => "a royalty rate is more than 0 and at most 1, such as 1/8 or 12.5%"
  "Elias leases at 0%"                => "a royalty rate is more than 0 and at most 1, such as 1/8 or 12.5%"
  "Elias leases at all"               => "expected a royalty rate, but found `all`"
  "Elias leases 1/2 of share at 1/8"  => "expected `at`, but found `1/2`"
  "Elias leases at 1/8; 1/6"          => "expected the end of the line, but found `;`"
  "Elias, Ada and ELIAS lease at 1/8" => "ELIAS is listed twice"
  "Elias and Ada Lou lease at 1/8"    => "expected `lease`, but found `Lou`"
  "Elias and"                         => "expected a signer's name, but the line ends"
  "Elias gives all of share to Ben"   => "expected `conveys`, but found `gives`"
  "Elias and Ada conveys all"         => "expected `conveys`, but found `and`"
}

// Lines 3 and 4 have one will, in two tracts.
fn mistake_in_repeat(tracts: Str, document: Str) -> Text {
  mistake_in("""
    tract Creek: 80 acres, first owner Elias
    1950-01-01 in Creek: Elias conveys 1/2 of share to Ada by will
    1950-01-01 in Home: Elias conveys 1/2 of share to Ada by will
    1950-01-01 in {tracts}: Elias conveys 1/4 of whole to Ben by {document}
    """)
    .cut(',').0
}

test mistake_in_repeat {
  "Home", "will"            => "line 4 already has this date"
  "Home and Creek", "will"  => "line 3 already has this date"
  "Creek and Home", "will"  => "line 3 already has this date"
  "Home", "will\ntract Far" => "line 4 already has this date"
  "Home", "will 2"          => "expected the end of the line"
  "Home", `"will 2"`        => "nothing is wrong"
}

test "a well with all of one tract and part of another" {
  family = read_ledger(
    home + """
      tract Creek: 80 acres, first owner Ada
      well "Unit 2": 640 acres; all of Creek at 18.75%; 26 2/3 acres of Home at 1/8
      """
  )
  well = family.wells[0]
  expect well.name == "Unit 2" and "{well.acres}" == "640"
  expect well.parcels.map(parcel => "{Int(parcel.tract)} {parcel.acres} {parcel.royalty}")
    == ["1 80 3/16", "0 80/3 1/8"]
}

fn mistake_in_well(parcels: Str) -> Text { mistake_in("well One: 80 acres; {parcels}") }

test mistake_in_well {
  "80 acres of Home at 1"                        => "nothing is wrong"
  "all of Home at 1/8"                           => "these tracts come to 160 acres, which is more than the well has"
  "161 acres of Home at 1/8"                     => "Home has only 160 acres"
  "1 acre of Home at 1/8; 1 acre of Home at 1/8" => "Home is listed twice"
  "1 acre of Home at 12.5"                       => "a royalty rate is more than 0 and at most 1, such as 1/8 or 12.5%"
  "1 acre of Home at 0"                          => "a royalty rate is more than 0 and at most 1, such as 1/8 or 12.5%"
  "1 acre of Home at 1/8\nwell ONE:"             => "there's already a well named ONE"
}

fn mistake_in_statement(rest: Str) -> Text {
  mistake_in("well One: 160 acres; all of Home at 1/8\n2026-11-25 statement from {rest}")
}

test mistake_in_statement {
  "one: elias .12500000"   => "nothing is wrong"
  "Two: Elias 0.12500000"  => "no well named Two is listed above"
  "One: Ellias 0.12500000" => "nobody named Ellias ever gets a share of a tract"
  "One: Elias 0.125"       => "expected a decimal from 0 to 1 with eight places, but found `0.125`"
}
