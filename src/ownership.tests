import ./fraction { over }
import ./plain

fn gift(receiver: Size, top: u64, bottom: u64) -> Gift {
  Gift { receiver: Owner(receiver), amount: over(top, bottom) }
}

fn Ownership.listed(self) -> Text { @shares.map((_, held) => "{held}").join(" ") }

test "an owner can give all that they hold, and not a speck more" {
  var tract = Ownership(Owner(0))
  _ = tract.transfer(Owner(0), [gift(1, 1, 3)])

  speck = gift(3, 1, u64.max_value())
  expect tract.transfer(Owner(1), [gift(2, 1, 3), speck]) fails Shortfall(refusal)
    and refusal.missing == speck.amount
  expect tract.listed() == "2/3 1/3"

  expect tract.transfer(Owner(1), [gift(2, 1, 6), gift(3, 1, 6)]) == over(1, 3)
  expect tract.listed() == "2/3 0 1/6 1/6"
}

test "a gift back to the giver doesn't let them convey more" {
  var tract = Ownership(Owner(0))
  expect tract.transfer(Owner(0), [gift(0, 1, 2), gift(1, 1, 1)]) fails Shortfall {
    held: over(1, 1),
    conveyed: over(3, 2),
    missing: over(1, 2),
  }
}

type Person = Size where it < 3
type Bottom = u64 where it > 0
type Parts = List<(Person, Bottom)> where it.size <= 3
type Moves = List<(Person, Parts)> where it.size <= 8

test "transfers agree with a plain list of shares" (moves: Moves) {
  var tract = Ownership(Owner(0))
  var model: List<plain.Plainly> = [plain.of(1), plain.of(0), plain.of(0)]
  for (giver, parts) in moves {
    gifts = parts.map(((receiver, bottom)) => gift(receiver, 1, bottom))
    var conveyed = plain.of(0)
    for (_, bottom) in parts { conveyed = conveyed.plus(plain.of(1, bottom)) }

    if model[giver].minus(conveyed) is some(kept) {
      expect tract.transfer(Owner(giver), gifts) succeeds
      model[giver] = kept
      for (receiver, bottom) in parts {
        model[receiver] = model[receiver].plus(plain.of(1, bottom))
      }
    } else {
      expect tract.transfer(Owner(giver), gifts) fails Shortfall(refusal)
        and refusal.missing.text() == conveyed.minus(model[giver])?.text()
    }

    for person, held in model { expect "{tract.share_of(Owner(person))}" == "{held}" }
  }
}
