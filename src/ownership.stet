// Who owns one tract. Only a transfer can change that.
part proofs/ownership

import ./fraction { Fraction }
import ./ratio { Ratio }

// An owner's position in the ledger's list of names.
pub type Owner = distinct Size

// The shares are in the order that their owners first had one. Whoever has sold out stays, with 0.
pub type Shares = Map<Owner, Fraction>

pub type Ownership { pub readonly shares: Shares }
  // The shares always total exactly one.
  claim total(@shares.values()).equals(ratio.whole(1))

// Part of the whole tract, on its way to someone.
pub data Gift { receiver: Owner, amount: Fraction }

pub data Shortfall { held: Fraction, conveyed: Fraction, missing: Fraction }

pub spec fn Shortfall.is_between(self, held: Ratio, asked: Ratio) -> Bool {
  @held.value().equals(held)
    and @conveyed.value().equals(asked)
    and @missing.value().plus(held).equals(asked)
}

pub fn Ownership.new(first_owner: Owner) -> Ownership {
  claim every owner: Owner {
    share(result.shares, owner).equals(ratio.whole(Int(owner == first_owner)))
  }

  var shares = Shares()
  credit(edit shares, first_owner, Fraction.whole(1))
  Ownership { shares }
}

pub fn Ownership.share_of(self, owner: Owner) -> Fraction {
  claim result.value() == share(@shares, owner)

  @shares.get(owner) else Fraction.whole(0)
}

pub proof fn at_most_all(owners: Ownership, owner: Owner) {
  claim share(owners.shares, owner).is_at_most(ratio.whole(1))

  if owners.shares.position(owner) is some(at) { at_most_total(owners.shares.values(), at) }
  ratio.orders_agree(
    total(owners.shares.values()),
    share(owners.shares, owner),
    ratio.whole(1),
    share(owners.shares, owner),
  )
}

// Makes all of the gifts or none, and returns their total.
pub fn Ownership.transfer(edit self, giver: Owner, gifts: [Gift]) -> Fraction fails Shortfall {
  spec held = share(old @shares, giver)
  spec asked = given(gifts)

  // It's refused exactly when the giver holds too little, and then nothing changes.
  claim fails == held.is_below(asked)
  claim if fails { identical(@shares, old @shares) }
  claim if fails Shortfall(refusal) { refusal.is_between(held, asked) }
  claim if succeeds {
    result.value().equals(asked) and is_given(giver, gifts, old @shares, @shares)
  }

  claim every owner: Owner {
    owner == giver
      or gifts.any(gift => gift.receiver == owner)
      or share(@shares, owner) == share(old @shares, owner)
  }

  conveyed = sum_of(gifts)
  before = @share_of(giver)
  proof ratio.orders_agree(held, conveyed.value(), held, asked)
  kept = before.checked_sub(conveyed) else {
    missing = conveyed.checked_sub(before) else panic("one of two fractions is the larger")
    fail Shortfall { held: before, conveyed, missing }
  }

  spec left = kept.value()
  set_share(edit @shares, giver, kept)
  spec middle = total(@shares.values())
  credit_all(edit @shares, gifts)
  proof {
    ratio.same_loss(held, conveyed.value(), asked, left)
    ratio.loss_is_returned(
      total(old @shares.values()),
      middle,
      total(@shares.values()),
      held,
      left,
      asked,
    )
    ratio.loss_then_gain(held, asked, left, given_to(giver, gifts), share(@shares, giver))
  }

  conveyed
}

// Everyone has gained just what they were given, and only the giver has lost anything.
pub spec fn is_given(giver: Owner, gifts: [Gift], start: Shares, end: Shares) -> Bool {
  every owner: Owner {
    lost = if owner == giver { given(gifts) } else { ratio.whole(0) }
    share(end, owner).plus(lost).equals(share(start, owner).plus(given_to(owner, gifts)))
  }
}

fn sum_of(gifts: [Gift]) -> Fraction {
  claim result.value().equals(given(gifts))

  var sum = Fraction.whole(0)
  for at, gift in gifts {
    invariant sum.value().equals(given(gifts[..at]))

    sum = sum.add(gift.amount)
  }

  sum
}

fn credit_all(edit shares: Shares, gifts: [Gift]) {
  claim total(shares.values()).equals(total(old shares.values()).plus(given(gifts)))
  claim every owner: Owner {
    share(shares, owner).equals(share(old shares, owner).plus(given_to(owner, gifts)))
  }

  claim every owner: Owner {
    gifts.any(gift => gift.receiver == owner) or share(shares, owner) == share(old shares, owner)
  }

  for at, gift in gifts {
    // The total and each owner's share have gained just the gifts so far.
    invariant total(shares.values()).equals(total(old shares.values()).plus(given(gifts[..at])))
    invariant every owner: Owner {
      share(shares, owner).equals(share(old shares, owner).plus(given_to(owner, gifts[..at])))
    }

    spec middle = shares
    credit(edit shares, gift.receiver, gift.amount)
    proof one_more_gift(old shares, middle, shares, gifts[..at], gift)
  }
}

fn credit(edit shares: Shares, owner: Owner, amount: Fraction) {
  claim total(shares.values()).equals(total(old shares.values()).plus(amount.value()))
  claim share(shares, owner).equals(share(old shares, owner).plus(amount.value()))
  claim every other: Owner {
    other == owner or share(shares, other) == share(old shares, other)
  }

  after = if shares.get(owner) is some(before) { before.add(amount) } else { amount }
  spec now = after.value()
  spec was = total(shares.values())
  set_share(edit shares, owner, after)
  proof ratio.total_gains_too(
    was,
    total(shares.values()),
    share(old shares, owner),
    now,
    amount.value(),
  )
}

fn set_share(edit shares: Shares, owner: Owner, take after: Fraction) {
  claim total(shares.values()).plus(share(old shares, owner))
    == total(old shares.values()).plus((old after).value())
  claim share(shares, owner) == (old after).value()
  claim every other: Owner {
    other == owner or share(shares, other) == share(old shares, other)
  }

  proof if shares.position(owner) is some(at) { total_after_replacing(shares.values(), at, after) }
  shares[owner] = after
}

pub spec fn share(shares: Shares, owner: Owner) -> Ratio {
  if shares.get(owner) is some(held) { held.value() } else { ratio.whole(0) }
}

pub spec fn total(shares: [Fraction]) -> Ratio {
  last = shares.last() else return ratio.whole(0)
  total(shares[..shares.size - 1]).plus(last.value())
}

pub spec fn given(gifts: [Gift]) -> Ratio {
  last = gifts.last() else return ratio.whole(0)
  given(gifts[..gifts.size - 1]).plus(last.amount.value())
}

pub spec fn given_to(owner: Owner, gifts: [Gift]) -> Ratio {
  last = gifts.last() else return ratio.whole(0)
  earlier = given_to(owner, gifts[..gifts.size - 1])
  if last.receiver == owner { earlier.plus(last.amount.value()) } else { earlier }
}
