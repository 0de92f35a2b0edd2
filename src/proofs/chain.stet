part of title

// The code's fractions are canceled and the rules' aren't, so these lemmas show that the rules give
// equal answers for equal fractions.

proof fn same_conveyed(grants: [Grant], held: Ratio, same: Ratio) {
  require held.equals(same)
  claim rules.conveyed(grants, held).equals(rules.conveyed(grants, same))

  if grants.last() is some(last) {
    earlier = grants[..grants.size - 1]
    same_conveyed(earlier, held, same)
    ratio.sums_agree(
      rules.conveyed(earlier, held),
      rules.granted(last, held),
      rules.conveyed(earlier, same),
      rules.granted(last, same),
    )
  }
}

proof fn same_received(owner: Owner, grants: [Grant], held: Ratio, same: Ratio) {
  require held.equals(same)
  claim rules.received(owner, grants, held).equals(rules.received(owner, grants, same))

  if grants.last() is some(last) {
    earlier = grants[..grants.size - 1]
    count = last.receivers.count_of(owner)
    same_received(owner, earlier, held, same)
    ratio.sums_agree(
      rules.received(owner, earlier, held),
      rules.each_gets(last, held).times(ratio.whole(count)),
      rules.received(owner, earlier, same),
      rules.each_gets(last, same).times(ratio.whole(count)),
    )
  }
}

proof fn same_refusal(transfer: Transfer, held: Ratio, same: Ratio) {
  require held.equals(same)
  claim rules.is_refused(transfer, held) == rules.is_refused(transfer, same)

  same_conveyed(transfer.grants, held, same)
}

proof fn same_reason(reason: Reason, transfer: Transfer, held: Ratio, same: Ratio) {
  require held.equals(same), reason.explains(transfer, held)
  claim reason.explains(transfer, same)

  same_conveyed(transfer.grants, held, same)
  if reason is :too_much(shortfall) {
    missing = shortfall.missing.value()
    ratio.equals_chain(shortfall.held.value(), held, same)
    ratio.sums_agree(missing, same, missing, held)
  }
}

proof fn same_move(
  transfer: Transfer,
  owner: Owner,
  held: Ratio,
  had: Ratio,
  same_held: Ratio,
  same_had: Ratio,
) {
  require held.equals(same_held), had.equals(same_had)
  claim rules.moved(transfer, held, owner, had)
    .equals(rules.moved(transfer, same_held, owner, same_had))

  gain = rules.received(owner, transfer.grants, held)
  same_gain = rules.received(owner, transfer.grants, same_held)
  loss = if owner == transfer.giver {
    rules.conveyed(transfer.grants, held)
  } else {
    ratio.whole(0)
  }

  same_loss = if owner == transfer.giver {
    rules.conveyed(transfer.grants, same_held)
  } else {
    ratio.whole(0)
  }

  same_conveyed(transfer.grants, held, same_held)
  same_received(owner, transfer.grants, held, same_held)
  ratio.differences_agree(had.plus(gain), loss, same_had.plus(same_gain), same_loss)
}

proof fn next_share(
  tract: Tract,
  at: Int,
  transfer: Transfer,
  owner: Owner,
  start: Shares,
  end: Shares,
) {
  require 0 <= at < tract.events.size, tract.events[at].act == :transfer(transfer)
  require are_shares_at(tract, at, start), is_moved(transfer, start, end)

  claim share(end, owner).equals(rules.share_at(tract, at + 1, owner))

  held = share(start, transfer.giver)
  had = rules.share_at(tract, at, owner)
  same_move(
    transfer,
    owner,
    held,
    share(start, owner),
    rules.share_at(tract, at, transfer.giver),
    had,
  )
  ratio.equals_chain(
    share(end, owner),
    rules.moved(transfer, held, owner, share(start, owner)),
    rules.share_at(tract, at + 1, owner),
  )
}

proof fn one_more_step(
  tract: Tract,
  at: Int,
  conveyance: Conveyance,
  step: Step,
  owners: Ownership,
  leased: Leased,
  end: Shares,
) {
  (transfer, start) = (conveyance.transfer, owners.shares)

  require 0 <= at < tract.events.size, step.event == tract.events[at]
  require step.working == :transfer(conveyance), share(start, transfer.giver).top != 0
  require are_shares_at(tract, at, start), is_moved(transfer, start, end)
  require are_parts_at(tract, at, owners, leased), begin_with(step.changes(), owners, leased)
  require shows(step.changes(), start, end)

  claim are_shares_at(tract, at + 1, end) and is_step_at(tract, at, step)

  prove every owner: Owner {
    share(end, owner).equals(rules.share_at(tract, at + 1, owner))
  } by {
    next_share(tract, at, transfer, owner, start, end)
  }

  prove every owner: Owner {
    if share(end, owner) == share(start, owner) { is_untouched(tract, at, owner) }
  } by {
    ratio.equals_chain(
      rules.share_at(tract, at + 1, owner),
      share(end, owner),
      rules.share_at(tract, at, owner),
    )
    bystander(tract, at, transfer, owner)
  }

  prove every i, change in step.changes() {
    is_share_at(tract, at + 1, change.owner, change.after)
  } by {
    one_party(tract, at, transfer, step.changes()[0].before, conveyance.parties[i])
  }
}

proof fn same_signers(tract: Tract, at: Int, shares: Shares) {
  require are_shares_at(tract, at, shares)
  claim every owner: Owner {
    (share(shares, owner).top == 0) == (rules.share_at(tract, at, owner).top == 0)
  }
}

proof fn within_share(tract: Tract, count: Int, owner: Owner, held: Share, measure: Measure) {
  require is_share_at(tract, count, owner, held)

  counted = rules.measured_at(tract, count, owner, measure)

  claim counted.top >= 0, counted.is_at_most(rules.share_at(tract, count, owner))

  rates.at_most_total(held, measure)
  ratio.orders_agree(
    held.total.value(),
    held.measured(measure),
    rules.share_at(tract, count, owner),
    counted,
  )
}

proof fn still_bounded(tract: Tract, count: Int, owners: Ownership, leased: Leased) {
  require are_shares_at(tract, count, owners.shares), are_parts_at(tract, count, owners, leased)
  require is_bounded(tract, count - 1)
  claim is_bounded(tract, count)

  prove every owner: Owner { rules.share_at(tract, count, owner).is_from_zero_to_one() } by {
    ownership.at_most_all(owners, owner)
  }

  prove every owner: Owner, measure: Measure {
    counted = rules.measured_at(tract, count, owner, measure)
    counted.top >= 0 and counted.is_at_most(rules.share_at(tract, count, owner))
  } by {
    within_share(tract, count, owner, share_in(owners, leased, owner), measure)
  }
}

pub proof fn always_bounded(title: Title, day: time.Date?, owner: Owner, measure: Measure) {
  tract = title.followed()
  held = rules.share_on(tract, day, owner)
  counted = rules.measured_on(tract, day, owner, measure)

  claim held.is_from_zero_to_one(), counted.top >= 0, counted.is_at_most(held)

  if day is some(date) { made_by_then(tract, date) }
  done = if day is some(date) { count_by(tract.events, date) } else { tract.events.size }

  prove held == rules.share_at(title.tract, done, owner)
  prove counted == rules.measured_at(title.tract, done, owner, measure)
}
