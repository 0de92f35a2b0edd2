part of ownership

// Both sides add up the same fractions, in different orders.
proof fn total_after_replacing(shares: [Fraction], at: Int, after: Fraction) {
  require 0 <= at < shares.size
  claim total(shares.with_item_at(at, after)).plus(shares[at].value())
    == total(shares).plus(after.value())

  last = shares.size - 1
  if at < last { total_after_replacing(shares[..last], at, after) }
}

proof fn gains_add_up(start: Ratio, first: Ratio, middle: Ratio, second: Ratio, end: Ratio) {
  require middle.equals(start.plus(first)), end.equals(middle.plus(second))
  claim end.equals(start.plus(first.plus(second)))
}

// When one share goes from `before` to `after`, the total gains what that share does.
proof fn total_gains_too(was: Ratio, now: Ratio, before: Ratio, after: Ratio, gain: Ratio) {
  require now.plus(before) == was.plus(after), after.equals(before.plus(gain))
  claim now.equals(was.plus(gain))

  ratio.add_to_both(after, before.plus(gain), was)
  ratio.add_to_both(now, was.plus(gain), before)
}

proof fn loss_then_gain(start: Ratio, loss: Ratio, middle: Ratio, gain: Ratio, end: Ratio) {
  require middle.plus(loss).equals(start), end.equals(middle.plus(gain))
  claim end.plus(loss).equals(start.plus(gain))
}

proof fn same_loss(start: Ratio, loss: Ratio, same: Ratio, end: Ratio) {
  require end.plus(loss).equals(start), loss.equals(same)
  claim end.plus(same).equals(start)
}

// Crediting one more gift keeps both the total and its receiver's share in step with the gifts.
proof fn one_more_gift(start: Shares, middle: Shares, end: Shares, done: [Gift], gift: Gift) {
  owner = gift.receiver
  amount = gift.amount.value()
  had = share(start, owner)
  was = total(start.values())

  require total(middle.values()).equals(was.plus(given(done)))
  require total(end.values()).equals(total(middle.values()).plus(amount))
  require share(middle, owner).equals(had.plus(given_to(owner, done)))
  require share(end, owner).equals(share(middle, owner).plus(amount))

  claim total(end.values()).equals(was.plus(given(done).plus(amount)))
  claim share(end, owner).equals(had.plus(given_to(owner, done).plus(amount)))

  gains_add_up(was, given(done), total(middle.values()), amount, total(end.values()))
}

// The total loses what the giver does, and then gains the same from the gifts.
proof fn still_one(
  start: Ratio,
  middle: Ratio,
  end: Ratio,
  held: Ratio,
  left: Ratio,
  moved: Ratio,
) {
  require start.equals(ratio.whole(1)), left.plus(moved).equals(held)
  require middle.plus(held) == start.plus(left), end.equals(middle.plus(moved))
  claim end.equals(ratio.whole(1))

  total_gains_too(middle, start, left, held, moved)
}

proof fn total_is_not_negative(shares: [Fraction]) { claim total(shares).top >= 0 }

proof fn at_most_total(shares: [Fraction], at: Int) {
  require 0 <= at < shares.size
  claim shares[at].value().is_at_most(total(shares))

  last = shares.size - 1
  total_is_not_negative(shares[..last])
  if at < last {
    at_most_total(shares[..last], at)
    ratio.limits_chain(shares[at].value(), total(shares[..last]), total(shares))
  }
}
