part of rules

// How many of the receivers are among the owners.
spec fn mentions(receivers: [Owner], owners: [Owner]) -> Int {
  last = receivers.last() else return 0
  mentions(receivers[..receivers.size - 1], owners) + owners.count_of(last)
}

proof fn count_mentions(receivers: [Owner], owners: [Owner], owner: Owner) {
  claim mentions(receivers, owners + [owner])
    == mentions(receivers, owners) + receivers.count_of(owner)

  if receivers.size > 0 {
    count_mentions(receivers[..receivers.size - 1], owners, owner)
  }
}

proof fn all_mentioned(receivers: [Owner], owners: [Owner], times: Int) {
  require every receiver in receivers { owners.count_of(receiver) == times }
  claim mentions(receivers, owners) == receivers.size * times

  if receivers.size > 0 {
    all_mentioned(receivers[..receivers.size - 1], owners, times)
  }
}

// What the owners receive between them.
spec fn all_received(owners: [Owner], grants: [Grant], held: Ratio) -> Ratio {
  last = grants.last() else return ratio.whole(0)
  gain = each_gets(last, held).times(ratio.whole(mentions(last.receivers, owners)))
  all_received(owners, grants[..grants.size - 1], held).plus(gain)
}

proof fn one_more_owner(owners: [Owner], owner: Owner, grants: [Grant], held: Ratio) {
  claim all_received(owners + [owner], grants, held)
    .equals(all_received(owners, grants, held).plus(received(owner, grants, held)))

  if grants.last() is some(last) {
    (earlier, each) = (grants[..grants.size - 1], each_gets(last, held))
    (theirs, own) = (mentions(last.receivers, owners), last.receivers.count_of(owner))
    one_more_owner(owners, owner, earlier, held)
    count_mentions(last.receivers, owners, owner)
    ratio.add_to_each(
      all_received(owners + [owner], earlier, held),
      all_received(owners, earlier, held),
      received(owner, earlier, held),
      each.times(ratio.whole(theirs + own)),
      each.times(ratio.whole(theirs)),
      each.times(ratio.whole(own)),
    )
  }
}

proof fn nobody_receives(owners: [Owner], grants: [Grant], held: Ratio) {
  require owners.size == 0
  claim all_received(owners, grants, held).top == 0

  if grants.last() is some(last) {
    nobody_receives(owners, grants[..grants.size - 1], held)
    all_mentioned(last.receivers, owners, 0)
  }
}

proof fn all_is_received(owners: [Owner], grants: [Grant], held: Ratio) {
  require every grant in grants {
    every receiver in grant.receivers { owners.count_of(receiver) == 1 }
  }

  claim all_received(owners, grants, held).equals(conveyed(grants, held))

  if grants.last() is some(last) {
    earlier = grants[..grants.size - 1]
    all_is_received(owners, earlier, held)
    all_mentioned(last.receivers, owners, 1)
    ratio.sums_agree(
      all_received(owners, earlier, held),
      each_gets(last, held).times(ratio.whole(last.receivers.size)),
      conveyed(earlier, held),
      granted(last, held),
    )
  }
}

// What the owners gain between them, less what they lose.
spec fn net_gain(owners: [Owner], transfer: Transfer, held: Ratio) -> Ratio {
  loss = conveyed(transfer.grants, held).times(ratio.whole(-owners.count_of(transfer.giver)))
  all_received(owners, transfer.grants, held).plus(loss)
}

proof fn one_more_gain(owners: [Owner], owner: Owner, transfer: Transfer, held: Ratio) {
  claim net_gain(owners + [owner], transfer, held)
    .equals(net_gain(owners, transfer, held).plus(moved(transfer, held, owner, ratio.whole(0))))

  (grants, all) = (transfer.grants, conveyed(transfer.grants, held))
  (theirs, own) = (-owners.count_of(transfer.giver), -Int(owner == transfer.giver))
  (gain, loss) = (received(owner, grants, held), all.times(ratio.whole(own)))
  one_more_owner(owners, owner, grants, held)
  ratio.add_to_each(
    all_received(owners + [owner], grants, held),
    all_received(owners, grants, held),
    gain,
    all.times(ratio.whole(theirs + own)),
    all.times(ratio.whole(theirs)),
    loss,
  )
  ratio.same_sum(
    net_gain(owners + [owner], transfer, held),
    net_gain(owners, transfer, held),
    gain.plus(loss),
    net_gain(owners, transfer, held),
    moved(transfer, held, owner, ratio.whole(0)),
  )
}

proof fn carried_adds(sum: Ratio, a: Ratio, b: Ratio, givers: Ratio, held: Ratio) {
  require sum.equals(a.plus(b))
  claim carried(sum, givers, held).equals(carried(a, givers, held).plus(carried(b, givers, held)))

  if held.top > 0 { ratio.scale_sum(sum, a, b, givers.over(held)) }
}

proof fn changes_by_net_gain(
  tract: Tract,
  at: Int,
  transfer: Transfer,
  owners: [Owner],
  rate: Rate,
) {
  require 0 <= at < tract.events.size, tract.events[at].act == :transfer(transfer)

  held = share_at(tract, at, transfer.giver)
  givers = measured_at(tract, at, transfer.giver, :part_at(rate))
  change = carried(net_gain(owners, transfer, held), givers, held)

  claim held_at_rate(tract, at + 1, owners, rate)
    .equals(held_at_rate(tract, at, owners, rate).plus(change))

  if owners.last() is some(owner) {
    earlier = owners[..owners.size - 1]
    (theirs, own) =
      (net_gain(earlier, transfer, held), moved(transfer, held, owner, ratio.whole(0)))
    (had, has) = (
      measured_at(tract, at, owner, :part_at(rate)),
      measured_at(tract, at + 1, owner, :part_at(rate)),
    )
    changes_by_net_gain(tract, at, transfer, earlier, rate)
    one_more_gain(earlier, owner, transfer, held)
    carried_adds(net_gain(owners, transfer, held), theirs, own, givers, held)
    ratio.add_to_each(
      held_at_rate(tract, at + 1, earlier, rate),
      held_at_rate(tract, at, earlier, rate),
      carried(theirs, givers, held),
      has,
      had,
      carried(own, givers, held),
    )
    ratio.same_sum(
      held_at_rate(tract, at + 1, owners, rate),
      held_at_rate(tract, at, owners, rate),
      carried(theirs, givers, held).plus(carried(own, givers, held)),
      held_at_rate(tract, at, owners, rate),
      change,
    )
  } else {
    nobody_receives(owners, transfer.grants, held)
  }
}

proof fn no_change(end: Ratio, start: Ratio, gain: Ratio, loss: Ratio, givers: Ratio, held: Ratio) {
  net = gain.plus(loss.times(ratio.whole(-1)))

  require gain.equals(loss), end.equals(start.plus(carried(net, givers, held)))

  claim end.equals(start)
}

// The tracts have the same first owner, and the same events up to the end of that day.
pub spec fn agree_on(a: Tract, b: Tract, day: time.Date?) -> Bool {
  a.first_owner == b.first_owner and events_by(a, day) == events_by(b, day)
}

pub proof fn later_events_dont_count(start: Tract, tract: Tract, day: time.Date) {
  require start.is_start_of(tract)
  require every at in start.events.size..tract.events.size { tract.events[at].date.is_after(day) }
  claim agree_on(start, tract, day)
}

// The questions differ only in events that neither of them counts.
pub spec fn Question.is_like(self, other: Question) -> Bool {
  @well == other.well
    and @owner == other.owner
    and @day == other.day
    and @tracts.size == other.tracts.size
    and every parcel in @well.parcels {
      at = Int(parcel.tract)
      at >= @tracts.size or agree_on(@tracts[at], other.tracts[at], @day)
    }
}

pub proof fn same_earnings(a: Question, b: Question, count: Int, leases: Leases) {
  require a.is_like(b), 0 <= count <= a.well.parcels.size
  decreases count
  claim a.earned_by(a.well.parcels[..count], leases) == b.earned_by(a.well.parcels[..count], leases)

  if count > 0 { same_earnings(a, b, count - 1, leases) }
}
