part of title

// These lemmas show that each step leaves everyone with the parts that the rules give them.

// The owner's share and parts are the same on both sides of that event.
spec fn is_untouched(tract: Tract, at: Int, owner: Owner) -> Bool {
  0 <= at < tract.events.size
    and rules.share_at(tract, at + 1, owner).equals(rules.share_at(tract, at, owner))
    and every measure: Measure {
      rules.measured_at(tract, at + 1, owner, measure)
        .equals(rules.measured_at(tract, at, owner, measure))
    }
}

proof fn stays(tract: Tract, at: Int, owner: Owner, held: Share) {
  require is_untouched(tract, at, owner)
  claim is_share_at(tract, at, owner, held) == is_share_at(tract, at + 1, owner, held)

  total = held.total.value()
  (before, after) = (rules.share_at(tract, at, owner), rules.share_at(tract, at + 1, owner))

  // What equals the share before the event equals the one after it.
  if total.equals(before) { ratio.equals_chain(total, before, after) }

  // The same holds in the other direction.
  if total.equals(after) { ratio.equals_chain(total, after, before) }
}

proof fn same_carried(had: Ratio, gain: Ratio, same: Ratio, givers: Ratio, held: Ratio) {
  require gain.equals(same)
  claim had.plus(rules.carried(gain, givers, held))
    .equals(had.plus(rules.carried(same, givers, held)))

  ratio.sums_agree(had, rules.carried(gain, givers, held), had, rules.carried(same, givers, held))
}

// An owner's parts change by what their share does, in the giver's proportions.
proof fn parts_follow_share(
  tract: Tract,
  at: Int,
  transfer: Transfer,
  owner: Owner,
  measure: Measure,
) {
  require 0 <= at < tract.events.size, tract.events[at].act == :transfer(transfer)

  held = rules.share_at(tract, at, transfer.giver)
  givers = rules.measured_at(tract, at, transfer.giver, measure)
  had = rules.measured_at(tract, at, owner, measure)
  gain = rules.share_at(tract, at + 1, owner).minus(rules.share_at(tract, at, owner))

  claim rules.measured_at(tract, at + 1, owner, measure)
    .equals(had.plus(rules.carried(gain, givers, held)))

  moved = rules.moved(transfer, held, owner, ratio.whole(0))
  prove rules.share_at(tract, at + 1, owner)
    == rules.moved(transfer, held, owner, rules.share_at(tract, at, owner))
  same_carried(had, moved, gain, givers, held)
}

proof fn carries_nothing(
  end: Ratio,
  had: Ratio,
  before: Ratio,
  after: Ratio,
  givers: Ratio,
  held: Ratio,
) {
  require after.equals(before),
    end.equals(had.plus(rules.carried(after.minus(before), givers, held)))
  claim end.equals(had)
}

proof fn bystander(tract: Tract, at: Int, transfer: Transfer, owner: Owner) {
  require 0 <= at < tract.events.size, tract.events[at].act == :transfer(transfer)
  require rules.share_at(tract, at + 1, owner).equals(rules.share_at(tract, at, owner))
  claim is_untouched(tract, at, owner)

  prove every measure: Measure {
    rules.measured_at(tract, at + 1, owner, measure)
      .equals(rules.measured_at(tract, at, owner, measure))
  } by {
    parts_follow_share(tract, at, transfer, owner, measure)
    carries_nothing(
      rules.measured_at(tract, at + 1, owner, measure),
      rules.measured_at(tract, at, owner, measure),
      rules.share_at(tract, at, owner),
      rules.share_at(tract, at + 1, owner),
      rules.measured_at(tract, at, transfer.giver, measure),
      rules.share_at(tract, at, transfer.giver),
    )
  }
}

proof fn party_measure(
  tract: Tract,
  at: Int,
  transfer: Transfer,
  own: Share,
  party: Party,
  measure: Measure,
) {
  require 0 <= at < tract.events.size, tract.events[at].act == :transfer(transfer)

  (change, owner) = (party.change, party.change.owner)
  held = rules.share_at(tract, at, transfer.giver)
  after = rules.share_at(tract, at + 1, owner)
  end = rules.measured_at(tract, at + 1, owner, measure)

  require held.top > 0,
    is_share_at(tract, at, transfer.giver, own),
    party.carries(transfer.giver, own)
  require is_share_at(tract, at, owner, change.before), change.after.total.value().equals(after)

  claim change.after.measured(measure).equals(end)

  givers = rules.measured_at(tract, at, transfer.giver, measure)
  counted = change.after.measured(measure)
  parts_follow_share(tract, at, transfer, owner, measure)
  if owner == transfer.giver {
    ratio.in_proportion(
      counted,
      change.after.total.value(),
      own.measured(measure),
      own.total.value(),
      givers,
      held,
    )
    ratio.keeps_proportion(counted, change.after.total.value(), after, givers, held, end)
  } else {
    (gain, gain_counted) = (party.received.total.value(), party.received.measured(measure))
    before = rules.share_at(tract, at, owner)
    had = rules.measured_at(tract, at, owner, measure)
    carried = after.minus(before).times(givers.over(held))
    ratio.in_proportion(gain_counted, gain, own.measured(measure), own.total.value(), givers, held)
    ratio.gain_is_difference(
      change.after.total.value(),
      change.before.total.value(),
      gain,
      before,
      after,
    )
    ratio.same_factor(gain_counted, givers.over(held), gain, after.minus(before))
    ratio.same_sum(counted, change.before.measured(measure), gain_counted, had, carried)
    ratio.equals_chain(counted, had.plus(carried), end)
  }
}

proof fn one_party(tract: Tract, at: Int, transfer: Transfer, own: Share, party: Party) {
  change = party.change

  require 0 <= at < tract.events.size, tract.events[at].act == :transfer(transfer)
  require own.total.value().top > 0,
    is_share_at(tract, at, transfer.giver, own),
    party.carries(transfer.giver, own)
  require is_share_at(tract, at, change.owner, change.before)
  require change.after.total.value().equals(rules.share_at(tract, at + 1, change.owner))

  claim is_share_at(tract, at + 1, change.owner, change.after)

  prove every measure: Measure {
    change.after.measured(measure).equals(rules.measured_at(tract, at + 1, change.owner, measure))
  } by {
    party_measure(tract, at, transfer, own, party, measure)
  }
}

proof fn signer(tract: Tract, at: Int, lease: Lease, change: Change) {
  require 0 <= at < tract.events.size, tract.events[at].act == :lease(lease)
  require is_signed(change, lease), is_share_at(tract, at, change.owner, change.before)
  claim is_share_at(tract, at + 1, change.owner, change.after)

  prove every measure: Measure {
    change.after.measured(measure).equals(rules.measured_at(tract, at + 1, change.owner, measure))
  } by {
    ratio.same_factor(
      change.after.measured(measure),
      measure.weight(lease.royalty),
      change.after.total.value(),
      rules.share_at(tract, at, change.owner),
    )
  }
}

proof fn one_more_lease(
  tract: Tract,
  at: Int,
  lease: Lease,
  step: Step,
  owners: Ownership,
  leased: Leased,
) {
  require 0 <= at < tract.events.size,
    step.event == tract.events[at],
    step.event.act == :lease(lease)
  require are_shares_at(tract, at, owners.shares), are_parts_at(tract, at, owners, leased)
  require begin_with(step.changes(), owners, leased), step.changes().size == lease.signers.size
  require every i, change in step.changes() { change.owner == lease.signers[i] }
  claim are_shares_at(tract, at + 1, owners.shares) and is_step_at(tract, at, step)
  claim shows(step.changes(), owners.shares, owners.shares)

  prove every owner: Owner {
    share(owners.shares, owner).equals(rules.share_at(tract, at + 1, owner))
      and (lease.signers.has(owner) or is_untouched(tract, at, owner))
  }

  prove every change in step.changes() {
    is_share_at(tract, at + 1, change.owner, change.after)
  } by {
    signer(tract, at, lease, change)
  }
}

// The owner's share after the change is there, unless it has no lease.
spec fn is_kept(leased: Leased, change: Change) -> Bool {
  if change.after.has_lease() {
    leased.get(change.owner) == change.after
  } else {
    not leased.has(change.owner)
  }
}

spec fn are_kept(start: Leased, end: Leased, changes: [Change]) -> Bool {
  every owner: Owner {
    if changes.find_last_where(change => change.owner == owner) is some(at) {
      is_kept(end, changes[at])
    } else {
      end.get(owner) == start.get(owner)
    }
  }
}

proof fn same_unleased(tract: Tract, count: Int, owner: Owner, held: Share, same: Share) {
  require not held.has_lease(), not same.has_lease(), held.total.value() == same.total.value()
  require is_share_at(tract, count, owner, held)
  claim is_share_at(tract, count, owner, same)
}

proof fn next_parts(
  tract: Tract,
  at: Int,
  step: Step,
  start: Ownership,
  end: Ownership,
  before: Leased,
  after: Leased,
) {
  require are_parts_at(tract, at, start, before), is_step_at(tract, at, step)
  require shows(step.changes(), start.shares, end.shares), are_kept(before, after, step.changes())
  claim are_parts_at(tract, at + 1, end, after)

  prove every owner: Owner {
    is_share_at(tract, at + 1, owner, share_in(end, after, owner))
  } by {
    now = share_in(end, after, owner)
    if step.changes().find_last_where(change => change.owner == owner) is some(i) {
      if not step.changes()[i].after.has_lease() {
        same_unleased(tract, at + 1, owner, step.changes()[i].after, now)
      }
    } else {
      was = share_in(start, before, owner)
      stays(tract, at, owner, was)
    }
  }
}

proof fn first_parts(tract: Tract, owners: Ownership, leased: Leased) {
  require are_shares_at(tract, 0, owners.shares), leased.is_empty()
  claim are_parts_at(tract, 0, owners, leased)
}
