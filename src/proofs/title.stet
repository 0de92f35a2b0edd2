part of title

// The gifts so far come to what these grants convey, in all and to each owner.
spec fn stand_for(gifts: [Gift], grants: [Grant], held: Ratio) -> Bool {
  ownership.given(gifts).equals(rules.conveyed(grants, held)) and every owner: Owner {
    ownership.given_to(owner, gifts).equals(rules.received(owner, grants, held))
  }
}

proof fn one_more_share(start: Ratio, amount: Ratio, count: Int, middle: Ratio) {
  require middle.equals(start.plus(amount.times(ratio.whole(count))))
  claim middle.plus(amount).equals(start.plus(amount.times(ratio.whole(count + 1))))
}

// Adding `count` amounts to equal sums keeps them equal.
proof fn shares_agree(start: Ratio, amount: Ratio, count: Int, end: Ratio, was: Ratio, due: Ratio) {
  require end.equals(start.plus(amount.times(ratio.whole(count))))
  require start.equals(was), amount.equals(due)
  claim end.equals(was.plus(due.times(ratio.whole(count))))

  n = ratio.whole(count)
  ratio.sums_agree(start, amount.times(n), was, due.times(n))
  ratio.equals_chain(end, start.plus(amount.times(n)), was.plus(due.times(n)))
}

proof fn split_adds_up(end: Ratio, was: Ratio, all: Ratio, count: Int) {
  require count > 0, end.equals(was.plus(all.over(ratio.whole(count)).times(ratio.whole(count))))
  claim end.equals(was.plus(all))

  rejoined = all.over(ratio.whole(count)).times(ratio.whole(count))
  ratio.sums_agree(was, rejoined, was, all)
  ratio.equals_chain(end, was.plus(rejoined), was.plus(all))
}

proof fn balance(had: Ratio, gain: Ratio, loss: Ratio, end: Ratio, due: Ratio, owed: Ratio) {
  require end.plus(loss).equals(had.plus(gain)), gain.equals(due), loss.equals(owed)
  claim end.equals(had.plus(due).minus(owed))

  ratio.sums_agree(had, gain, had, due)
  ratio.sums_agree(end, owed, end, loss)
  ratio.equals_chain(end.plus(owed), end.plus(loss), had.plus(gain))
  ratio.equals_chain(end.plus(owed), had.plus(gain), had.plus(due))
}

proof fn conveys_something(grants: [Grant], held: Ratio, at: Int) {
  require held.top >= 0, 0 <= at < grants.size, rules.granted(grants[at], held).top > 0
  claim rules.conveyed(grants, held).top > 0

  last = grants.size - 1
  never_negative(grants[..last], held)
  if at < last { conveys_something(grants[..last], held, at) }
}

proof fn never_negative(grants: [Grant], held: Ratio) {
  require held.top >= 0
  claim rules.conveyed(grants, held).top >= 0
}

// `gifts` has `amount` more than `start` for each of the receivers.
spec fn has_added(start: [Gift], gifts: [Gift], receivers: [Owner], amount: Ratio) -> Bool {
  in_all = amount.times(ratio.whole(receivers.size))
  ownership.given(gifts).equals(ownership.given(start).plus(in_all)) and every owner: Owner {
    gain = amount.times(ratio.whole(receivers.count_of(owner)))
    ownership.given_to(owner, gifts).equals(ownership.given_to(owner, start).plus(gain))
  }
}

proof fn one_more_receiver(start: [Gift], gifts: [Gift], done: [Owner], gift: Gift) {
  amount = gift.amount.value()
  owner = gift.receiver

  require has_added(start, gifts, done, amount)

  claim has_added(start, gifts + [gift], done + [owner], amount)

  one_more_share(ownership.given(start), amount, done.size, ownership.given(gifts))
  one_more_share(
    ownership.given_to(owner, start),
    amount,
    done.count_of(owner),
    ownership.given_to(owner, gifts),
  )
}

proof fn one_more_grant(start: [Gift], gifts: [Gift], grants: [Grant], amount: Ratio, held: Ratio) {
  require grants.size > 0

  earlier = grants[..grants.size - 1]
  grant = grants[grants.size - 1]
  due = rules.each_gets(grant, held)

  require stand_for(start, earlier, held), has_added(start, gifts, grant.receivers, amount)
  require amount.equals(due)

  claim stand_for(gifts, grants, held)

  was = rules.conveyed(earlier, held)
  shares_agree(
    ownership.given(start),
    amount,
    grant.receivers.size,
    ownership.given(gifts),
    was,
    due,
  )
  split_adds_up(ownership.given(gifts), was, rules.granted(grant, held), grant.receivers.size)
  prove every owner: Owner {
    ownership.given_to(owner, gifts).equals(rules.received(owner, grants, held))
  } by {
    shares_agree(
      ownership.given_to(owner, start),
      amount,
      grant.receivers.count_of(owner),
      ownership.given_to(owner, gifts),
      rules.received(owner, earlier, held),
      due,
    )
  }
}
