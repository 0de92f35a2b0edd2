import ./fraction { over }
import ./plain

fn Share.plus(self, other: Share) -> Share { @joined(other, @total.add(other.total)) }

fn Share.listed(self) -> Text {
  @parts().map(part => "{part.amount} at {part.rate?.text() else "the well's"}").join(", ")
}

test "equal rates make one part, and the well's is first" {
  share = Share.leased(over(1, 8), Frozen.of(over(3, 16)))
    .plus(Share.unleased(over(1, 4)))
    .plus(Share.leased(over(1, 5), Frozen.of(over(1, 6))))
    .plus(Share.leased(over(1, 8), Frozen.of(over(6, 32))))
  expect share.listed() == "1/4 at the well's, 1/5 at 1/6, 1/4 at 3/16"
  expect share.resized(over(7, 100)).listed() == "1/40 at the well's, 1/50 at 1/6, 1/40 at 3/16"
}

test "a share of nothing has no parts and no lease" {
  nothing = Share.leased(over(1, 8), Frozen.of(over(3, 16))).resized(over(0, 1))
  expect nothing.parts().is_empty() and not nothing.has_lease()
  expect nothing.plus(Share.leased(over(1, 8), Frozen.of(over(1, 6)))).listed() == "1/8 at 1/6"
}

type Count = u64 where it > 0
type Fifths = u64 where it <= 5  // 0 stands for the well's rate.
type Move = add(Fifths, Count) | resize(u64, Count) | double
type Moves = List<Move> where it.size <= 12

fn rate_of(fifths: Fifths) -> Rate { Frozen.of(try Royalty.of(over(fifths, 5))) }

test "a share agrees with a plain amount for each rate" (moves: Moves) {
  var share = Share.unleased(over(0, 1)), model = List.filled(6, plain.of(0))
  for move in moves {
    match move {
      :add(fifths, bottom) => {
        amount = over(1, bottom)
        share = share.plus(
          if rate_of(fifths) is some(rate) {
            Share.leased(amount, rate)
          } else {
            Share.unleased(amount)
          }
        )
        model[Int(fifths)] = model[Int(fifths)].plus(plain.of(1, bottom))
      }
      :resize(top, bottom) => {
        share = share.resized(share.total.mul(over(top, bottom)))
        model = model.map(amount => amount.times(plain.of(top, bottom)))
      }
      :double => {
        share = share.plus(share)
        model = model.map(amount => amount.times(plain.of(2)))
      }
    }

    var expected = List<(Rate, Text)>()
    for fifths, amount in model {
      expect "{share.amount_at(rate_of(u64(fifths)))}" == "{amount}"
      if not amount.is_zero() { expected.push((rate_of(u64(fifths)), "{amount}")) }
    }

    expect share.parts().map(part => (part.rate, "{part.amount}")) == expected
    expect share.has_lease() == model[1..].any(amount => not amount.is_zero())
    expect "{share.total}" == "{plain.sum(model)}"
  }
}
