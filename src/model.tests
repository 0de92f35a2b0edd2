// The spec, worked the slow way on a small world: two tracts, one well and four people. It writes a
// ledger, and what the command has to say about it. It calls none of the program's code.
import big
import ./plain { Plainly }

pub type Person = ada | ben | cora | dale
type Count = u64 where it > 0
type Receivers = List<Person> where 1 <= it.size <= 3
type Grants = List<Grant> where 1 <= it.size <= 2

// A grant is 1/`bottom`. The giver is chosen among those who hold a share, so that chains get long.
pub data Grant { bottom: Count, is_of_whole: Bool, receivers: Receivers }
pub data Deed { is_in_creek: Bool, giver_choice: u8, grants: Grants }

// A statement shows the truncated interest, or the digits up to two units above or one below it.
pub data Claimed { person: Person, offset: Offset }
type Offset = Int where -1 <= it <= 2

pub data Year { deeds: Deeds, statement: Claimed }
type Deeds = List<Deed> where it.size <= 3
pub type Years = List<Year> where it.size <= 6

pub data Expected {
  ledger: Text,
  shortfalls: List<Text?> = [none, none],  // The first in each tract.
  interests: List<Text> = [],
  is_flagged: List<Bool> = [],
}

// What each person holds, of Home and then of Creek.
type Holdings = List<List<Plainly>>

const heading = """
  tract Home: 160 acres, first owner ada
  tract Creek: 78.75 acres, first owner ben
  tract Lot: 1 acre, first owner cora
  tract Strip: 1 acre, first owner dale
  well Unit: 640 acres; 40 acres of Home at 1/8; all of Creek at 18.75%

  """

pub fn work_out(years: Years, methods: [Round]) -> Expected {
  var holdings: Holdings = List.filled(2, List.filled(4, plain.of(0)))
  holdings[0][0] = plain.of(1)
  holdings[1][1] = plain.of(1)

  var expected = Expected { ledger: "" }
  for at, year in years {
    date = "{1920 + at}-06-01"
    var deeds = ""
    for deed in year.deeds {
      tract = Int(deed.is_in_creek)
      (line, shortfall) = convey(edit holdings[tract], deed)
      deeds.add("{date} in {["Home", "Creek"][tract]}: {line}\n")
      if expected.shortfalls[tract] is none { expected.shortfalls[tract] = shortfall }
    }

    person = year.statement.person
    exact = interest(holdings, person)
    units = max(rounded(exact, :down) + year.statement.offset, 0)
    expected.is_flagged.insert(0, methods.all(method => rounded(exact, method) != units))

    // The years are written backward, and each statement is above that day's deeds.
    statement = "{date} statement from Unit: {person} 0.{units.zero_pad(8)}\n"
    expected.ledger = statement + deeds + expected.ledger
  }

  for person in Person.all {
    exact = interest(holdings, person)
    if not exact.top.is_zero() { expected.interests.push("{person}: {exact}") }
  }

  expected.ledger = heading + expected.ledger
  expected
}

// Returns the deed's words, and its shortfall if it has one.
fn convey(edit shares: List<Plainly>, deed: Deed) -> (Text, Text?) {
  holders = Person.all.filter(person => not shares[Int(person)].top.is_zero())
  giver = holders[Int(deed.giver_choice) % holders.size]
  held = shares[Int(giver)]

  var after = copy shares, conveyed = plain.of(0), clauses = List<Text>()
  after[Int(giver)] = plain.of(0)
  for grant in deed.grants {
    receivers = Set.of(grant.receivers).keys()
    amount = plain.of(1, grant.bottom).times(if grant.is_of_whole { plain.of(1) } else { held })
    conveyed = conveyed.plus(amount)
    for person in receivers {
      after[Int(person)] = after[Int(person)].plus(amount.over(plain.of(u64(receivers.size))))
    }

    basis = if grant.is_of_whole { "whole" } else { "share" }
    clauses.push("1/{grant.bottom} of {basis} to {receivers.map(one => "{one}").join(" and ")}")
  }

  line = "{giver} conveys {clauses.join("; ")}"
  kept = held.minus(conveyed) else return (line, conveyed.minus(held)?.text())
  after[Int(giver)] = after[Int(giver)].plus(kept)
  shares = after.map(share => share.reduced())
  (line, none)
}

fn interest(holdings: Holdings, person: Person) -> Plainly {
  home = holdings[0][Int(person)].times(plain.of(40, 640)).times(plain.of(1, 8))
  creek = holdings[1][Int(person)].times(plain.of(7875, 64_000)).times(plain.of(1875, 10_000))
  home.plus(creek)
}

fn rounded(exact: Plainly, method: Round) -> Int {
  scaled = exact.top.mul(big.Nat.from_u64(100_000_000)).to_integer()
  units = scaled.div_rounded(exact.bottom.to_integer(), method) else panic("it isn't over 0")
  units.to_int() else panic("an interest is at most 1")
}
