import ./reader

// Gives the shares after these events, which are on lines 2 and up, or why one was refused.
fn after(acts: [Str]) -> Text {
  lines = acts.map(act => "1950-01-01 in Home: {act}")
  family = reader.read_ledger("tract Home: 160 acres, first owner Elias\n" + lines.join("\n"))
  title = follow(family.tracts[0]) catch refusal {
    return "line {refusal.event.line_number} after {refusal.earlier_lines}: "
      + match refusal.reason {
        :too_much(shortfall) => "{shortfall.conveyed} - {shortfall.held} = {shortfall.missing}"
        :share_of_nothing => "nothing"
      }
  }

  title.ownership.shares.map((owner, held) => "{family.name_of(owner)} {held}").join(", ")
}

const half_to_ada = "Elias conveys 1/2 of whole to Ada"

test "a part of the whole isn't a part of the giver's share" {
  expect after([half_to_ada, "Ada conveys 1/4 of whole to Ben"]) == "Elias 1/2, Ada 1/4, Ben 1/4"
  expect after([half_to_ada, "Ada conveys 1/4 of share to Ben"]) == "Elias 1/2, Ada 3/8, Ben 1/8"
}

test "the grants of one transfer are all measured before it" {
  expect after(["Elias conveys 1/3 of share to Ada; 1/3 of share to Ben; 1/3 of share to Ada"])
    == "Elias 0, Ada 2/3, Ben 1/3"
}

test "receivers split a grant equally, and the giver may be one of them" {
  expect after([half_to_ada, "Ada conveys all of share to Ada, Ben and Elias"])
    == "Elias 2/3, Ada 1/6, Ben 1/6"
}

test "too much is refused, with the shortfall" {
  expect after([half_to_ada, "Ada conveys 2/3 of whole to Ben"])
    == "line 3 after [2]: 2/3 - 1/2 = 1/6"
  expect after([half_to_ada, "Ada conveys all of share to Ben; 1/8 of share to Cora"])
    == "line 3 after [2]: 9/16 - 1/2 = 1/16"
  expect after(["Ada conveys 1/8 of whole to Ben"]) == "line 2 after []: 1/8 - 0 = 1/8"
}

test "a share of nothing is refused" {
  expect after(["Elias conveys all of share to Ada", "Elias conveys 1/2 of share to Ben"])
    == "line 3 after [2]: nothing"
}

test "a lease changes nobody's share" {
  expect after([half_to_ada, "Ada and Elias lease at 1/6"]) == "Elias 1/2, Ada 1/2"
}

test "a lease of nothing is refused, and a refusal lists no earlier lease" {
  expect after(["Ada leases at 1/6", half_to_ada]) == "line 2 after []: nothing"
  expect after([half_to_ada, "Ada leases at 1/6", "Ada conveys 2/3 of whole to Ben"])
    == "line 4 after [2]: 2/3 - 1/2 = 1/6"
}

test "an owner's chain goes back through their givers, and stops at each gift" {
  family = reader.read_ledger("""
    tract Home: 160 acres, first owner Elias
    1950-01-01 in Home: Elias conveys 1/2 of share to Ada and Ben
    1951-01-01 in Home: Ben conveys 1/2 of share to Zed
    1952-01-01 in Home: Ada conveys 1/2 of share to Zed
    1953-01-01 in Home: Ada conveys 1/2 of share to Cora
    1954-01-01 in Home: Elias conveys all of share to Ada
    1955-01-01 in Home: Cora conveys 1/2 of share to Ben
    """)
  expect coras_chain(family) == ["2 Elias Ada", "4 Ada", "5 Ada Cora", "7 Cora"]
}

test "an owner's chain has their givers' leases, but doesn't go back through other signers" {
  family = reader.read_ledger("""
    tract Home: 160 acres, first owner Elias
    1950-01-01 in Home: Elias conveys 1/2 of share to Ada and Ben
    1951-01-01 in Home: Ben leases at 1/6
    1952-01-01 in Home: Ben, Ada and Elias lease at 1/5
    1953-01-01 in Home: Ada conveys 1/2 of share to Cora
    1954-01-01 in Home: Ada leases at 1/4
    1955-01-01 in Home: Ada and Cora lease at 1/3
    """)
  expect coras_chain(family) == ["2 Elias Ada", "4 Ada", "5 Ada Cora", "7 Cora"]
}

// Gives each step's line, and the owners whose shares it shows.
fn coras_chain(family: ledger.Ledger) -> List<Text> {
  cora = family.find_owner("cora") else panic("she's in the ledger")
  follow(family.tracts[0]).steps_behind(cora).map(step => {
    names = List.filled_by(step.change_count(), at => family.name_of(step.change_at(at).owner))
    "{step.event.line_number} {names.join(" ")}"
  })
}
