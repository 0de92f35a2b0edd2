part of ownership

// Both sides add up the same fractions, in different orders.
proof fn total_after_replacing(shares: [Fraction], at: Int, after: Fraction) {
  require 0 <= at < shares.size
  claim total(shares.with_item_at(at, after)).plus(shares[at].value())
    == total(shares).plus(after.value())

  last = shares.size - 1
  if at < last { total_after_replacing(shares[..last], at, after) }
}

// Crediting one more gift keeps both the total and its receiver's share in step with the gifts.
proof fn one_more_gift(start: Shares, middle: Shares, end: Shares, done: [Gift], gift: Gift) {
  owner = gift.receiver
  amount = gift.amount.value()
  had = share(start, owner)
  was = total(start.values())

  require total(middle.values()).equals(was.plus(given(done)))
  require total(end.values()).equals(total(middle.values()).plus(amount))
  require share(middle, owner).equals(had.plus(given_to(owner, done)))
  require share(end, owner).equals(share(middle, owner).plus(amount))

  claim total(end.values()).equals(was.plus(given(done).plus(amount)))
  claim share(end, owner).equals(had.plus(given_to(owner, done).plus(amount)))

  ratio.gains_add_up(was, given(done), total(middle.values()), amount, total(end.values()))
}

proof fn total_is_not_negative(shares: [Fraction]) { claim total(shares).top >= 0 }

proof fn at_most_total(shares: [Fraction], at: Int) {
  require 0 <= at < shares.size
  claim shares[at].value().is_at_most(total(shares))

  last = shares.size - 1
  total_is_not_negative(shares[..last])
  if at < last {
    at_most_total(shares[..last], at)
    ratio.limits_chain(shares[at].value(), total(shares[..last]), total(shares))
  }
}
