import ./reader

// Gives the exact interest, and the methods that produce the statement's digits.
fn verdict_on(date: Str, owner: Str, digits: Str) -> Text {
  family = reader.read_ledger("""
    tract Home: 160 acres, first owner Elias
    well One: 160 acres; all of Home at 1/8
    {date} statement from One: {owner} {digits}
    1950-06-15 in Home: Elias conveys 1/3 of share to Ada
    1970-06-15 in Home: Ada conveys 1/2 of share to Ben
    1970-06-15 in Home: Ada conveys all of share to Cora
    """)
  titles = family.tracts.map(tract => title.follow(tract))
  verdict = judge(family.statements[0], family, titles, [:half_up, :down])
  "{verdict.earned.total} " + if verdict.is_flagged() { "flagged" } else { "{verdict.matches}" }
}

test verdict_on {
  "1950-06-14", "Elias", "0.12500000" => "1/8 [half_up, down]"
  "1950-06-15", "Elias", "0.12500000" => "1/12 flagged"
  "1950-06-14", "Ada", "0.04166667"   => "0 flagged"
  "1950-06-15", "Ada", "0.04166667"   => "1/24 [half_up]"
  "1970-06-14", "Ada", "0.04166666"   => "1/24 [down]"
  "1970-06-14", "Ada", "0.04166665"   => "1/24 flagged"
  "1970-06-14", "Ada", "0.04166668"   => "1/24 flagged"
  "1970-06-15", "Ada", "0.00000000"   => "0 [half_up, down]"
  "9999-12-31", "Ben", "0.02083333"   => "1/48 [half_up, down]"
}

// Checks a statement for Ada, with titles that stop before every event.
fn finding_on(date: Str, well: Str) -> Text {
  family = reader.read_ledger("""
    tract Home: 160 acres, first owner Ada
    tract Creek: 160 acres, first owner Ada
    well One: 160 acres; all of Home at 1/8
    well Two: 160 acres; all of Creek at 1/8
    well Both: 320 acres; all of Creek at 1/8; all of Home at 1/8
    1950-06-15 in Home and Creek: Ada conveys 1/2 of share to Ben
    1960-06-15 in Home: Ada leases at 1/4
    1970-06-15 in Home: Ben conveys 3/4 of whole to Ada
    1980-06-15 in Creek: Ben conveys all of share to Ada
    1990-06-15 in Creek: Ben leases at 1/4
    {date} statement from {well}: Ada 0.12500000
    """)
  titles = family.tracts.map(tract => Title(tract))
  findings = check(family.statements, family, titles, [:half_up])
  match findings[0] {
    :checked(verdict) => "{verdict.earned.total}"
      + if verdict.is_flagged() { " flagged" } else { "" }
    :unchecked(skipped) => "after line {skipped.refused_line}"
  }
}

test finding_on {
  "1950-06-14", "One"  => "1/8"
  "1950-06-15", "One"  => "1/16 flagged"
  "1960-06-15", "One"  => "1/8"
  "1970-06-14", "One"  => "1/8"
  "1970-06-15", "One"  => "after line 8"
  "1970-06-14", "Both" => "3/32 flagged"
  "1970-06-15", "Both" => "after line 8"
  "1970-06-14", "Two"  => "1/16 flagged"
  "1970-06-15", "Two"  => "after line 8"
  "1990-06-14", "Two"  => "after line 8"
  "1990-06-15", "Two"  => "after line 8"
  "9999-12-31", "Both" => "after line 8"
}
