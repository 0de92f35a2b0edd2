part of conveyance

// The gifts so far come to what these grants convey, in all and to each owner.
spec fn carry_out(gifts: [Gift], grants: [Grant], held: Ratio) -> Bool {
  given(gifts).equals(rules.conveyed(grants, held)) and every owner: Owner {
    given_to(owner, gifts).equals(rules.received(owner, grants, held))
  }
}

proof fn conveys_something(grants: [Grant], held: Ratio, at: Int) {
  require held.top >= 0, 0 <= at < grants.size, rules.granted(grants[at], held).top > 0
  claim rules.conveyed(grants, held).top > 0

  last = grants.size - 1
  never_negative(grants[..last], held)
  if at < last { conveys_something(grants[..last], held, at) }
}

proof fn conveys_nothing(grants: [Grant], held: Ratio) {
  require every grant in grants { rules.granted(grant, held).top == 0 }
  claim rules.conveyed(grants, held).top == 0

  if grants.size > 0 { conveys_nothing(grants[..grants.size - 1], held) }
}

proof fn never_negative(grants: [Grant], held: Ratio) {
  require held.top >= 0
  claim rules.conveyed(grants, held).top >= 0
}

// `gifts` has `amount` more than `start` for each of the receivers.
spec fn adds_gifts(start: [Gift], gifts: [Gift], receivers: [Owner], amount: Ratio) -> Bool {
  in_all = amount.times(ratio.whole(receivers.size))
  given(gifts).equals(given(start).plus(in_all)) and every owner: Owner {
    gain = amount.times(ratio.whole(receivers.count_of(owner)))
    given_to(owner, gifts).equals(given_to(owner, start).plus(gain))
  }
}

proof fn one_more_receiver(start: [Gift], gifts: [Gift], done: [Owner], gift: Gift) {
  amount = gift.amount.value()
  owner = gift.receiver

  require adds_gifts(start, gifts, done, amount)

  claim adds_gifts(start, gifts + [gift], done + [owner], amount)

  ratio.one_more_multiple(given(start), amount, done.size, given(gifts))
}

proof fn one_more_grant(start: [Gift], gifts: [Gift], grants: [Grant], amount: Ratio, held: Ratio) {
  require grants.size > 0

  earlier = grants[..grants.size - 1]
  grant = grants[grants.size - 1]
  due = rules.each_gets(grant, held)

  require carry_out(start, earlier, held), adds_gifts(start, gifts, grant.receivers, amount)
  require amount.equals(due)

  claim carry_out(gifts, grants, held)

  was = rules.conveyed(earlier, held)
  ratio.multiples_agree(given(start), amount, grant.receivers.size, given(gifts), was, due)
  ratio.split_adds_up(given(gifts), was, rules.granted(grant, held), grant.receivers.size)
  prove every owner: Owner {
    given_to(owner, gifts).equals(rules.received(owner, grants, held))
  } by {
    ratio.multiples_agree(
      given_to(owner, start),
      amount,
      grant.receivers.count_of(owner),
      given_to(owner, gifts),
      rules.received(owner, earlier, held),
      due,
    )
  }
}

// All of the amounts are 0 only if the giver holds nothing. Otherwise something is conveyed.
proof fn zero_amounts(amounts: [Fraction], grants: [Grant], held: Ratio) {
  require grants.size > 0, held.top >= 0, are_measured(amounts, grants, held)
  claim if amounts.all(amount => amount.is_zero()) {
    held.top == 0 and rules.conveyed(grants, held).top == 0
  } else {
    rules.conveyed(grants, held).top > 0
  }

  if amounts.find_where(amount => not amount.is_zero()) is some(at) {
    conveys_something(grants, held, at)
  } else {
    conveys_nothing(grants, held)
  }
}

spec fn are_receipts(received: Shares, gifts: [Gift]) -> Bool {
  every owner: Owner { share(received, owner).equals(given_to(owner, gifts)) }
}

proof fn one_more_receipt(earlier: Shares, received: Shares, done: [Gift], gift: Gift) {
  owner = gift.receiver
  amount = gift.amount.value()
  had = share(earlier, owner)

  require are_receipts(earlier, done), share(received, owner).equals(had.plus(amount))
  require every other: Owner { other == owner or received.get(other) == earlier.get(other) }

  claim are_receipts(received, done + [gift])

  ratio.add_to_both(had, given_to(owner, done), amount)
}

// The giver is first, and everyone who's given anything is there.
spec fn lists_parties(receipts: [Receipt], start: Shares, giver: Owner, gifts: [Gift]) -> Bool {
  receipts.size > 0
    and receipts[0].owner == giver
    and every receipt in receipts {
      receipt.before.total.value() == share(start, receipt.owner)
        and receipt.received.total.value().equals(given_to(receipt.owner, gifts))
    }
    and every gift in gifts { receipts.any(receipt => receipt.owner == gift.receiver) }
}

// Everyone but the giver ends with what they had and what they received.
spec fn are_sums(receipts: [Receipt], end: Shares, giver: Owner) -> Bool {
  every receipt in receipts {
    receipt.owner == giver
      or share(end, receipt.owner)
        .equals(receipt.before.total.value().plus(receipt.received.total.value()))
  }
}

proof fn totals_add_up(
  receipts: [Receipt],
  start: Shares,
  end: Shares,
  giver: Owner,
  gifts: [Gift],
) {
  require lists_parties(receipts, start, giver, gifts), ownership.is_given(giver, gifts, start, end)
  claim are_sums(receipts, end, giver)

  prove every receipt in receipts {
    if receipt.owner != giver {
      share(end, receipt.owner)
        .equals(receipt.before.total.value().plus(receipt.received.total.value()))
    }
  } by {
    had = share(start, receipt.owner)
    ratio.same_sum(
      share(end, receipt.owner),
      had,
      given_to(receipt.owner, gifts),
      had,
      receipt.received.total.value(),
    )
  }
}

spec fn are_parties_of(receipts: [Receipt], parties: [Party], end: Shares, giver: Owner) -> Bool {
  parties.size == receipts.size
    and every at, party in parties { party.is_of(receipts[at], end, giver) }
}

spec fn Party.is_of(self, receipt: Receipt, end: Shares, giver: Owner) -> Bool {
  Change { owner, before, after } = @change
  receipt == Receipt { owner, before, received: @received }
    and after.total.value() == share(end, owner)
    and if owner == giver {
      after.is_in_proportion_to(before)
    } else {
      after.is_sum_of(before, @received)
    }
}

proof fn gifts_move_shares(transfer: Transfer, gifts: [Gift], start: Shares, end: Shares) {
  held = share(start, transfer.giver)

  require carry_out(gifts, transfer.grants, held),
    ownership.is_given(transfer.giver, gifts, start, end)

  claim is_moved(transfer, start, end)

  prove every owner: Owner {
    share(end, owner).equals(rules.moved(transfer, held, owner, share(start, owner)))
  } by {
    ratio.subtract_loss(
      share(start, owner),
      given_to(owner, gifts),
      if owner == transfer.giver { given(gifts) } else { ratio.whole(0) },
      share(end, owner),
      rules.received(owner, transfer.grants, held),
      if owner == transfer.giver { rules.conveyed(transfer.grants, held) } else { ratio.whole(0) },
    )
  }
}

proof fn parties_show_it(
  transfer: Transfer,
  gifts: [Gift],
  start: Shares,
  end: Shares,
  receipts: [Receipt],
  parties: [Party],
) {
  held = share(start, transfer.giver)

  require carry_out(gifts, transfer.grants, held),
    ownership.is_given(transfer.giver, gifts, start, end)
  require is_moved(transfer, start, end)
  require every owner: Owner {
    owner == transfer.giver
      or gifts.any(gift => gift.receiver == owner)
      or share(end, owner) == share(start, owner)
  }

  require lists_parties(receipts, start, transfer.giver, gifts),
    are_parties_of(receipts, parties, end, transfer.giver)

  claim shows(changes_of(parties), start, end)
  claim every party in parties { party.follows(transfer, held) }
}
