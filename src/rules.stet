// What a ledger means, in schoolbook fractions. Claims say that the program's answers equal these.
// None of this is ever run. Keep it apart from the code that it judges, so that one slip can't
// change both.
part proofs/rules

import time
import ./ledger { Event, Grant, Ledger, Parcel, Rate, Royalty, Statement, Tract, Transfer, Well }
import ./ownership { Owner }
import ./ratio { Ratio }

// What each receiver gets of a grant, if the giver holds `held`. All amounts are parts of the whole
// tract.
pub spec fn each_gets(grant: Grant, held: Ratio) -> Ratio {
  granted(grant, held).over(ratio.whole(grant.receivers.size))
}

pub spec fn granted(grant: Grant, held: Ratio) -> Ratio {
  grant.portion.value().times(if grant.basis is :share { held } else { ratio.whole(1) })
}

pub spec fn conveyed(grants: [Grant], held: Ratio) -> Ratio {
  last = grants.last() else return ratio.whole(0)
  conveyed(grants[..grants.size - 1], held).plus(granted(last, held))
}

pub spec fn received(owner: Owner, grants: [Grant], held: Ratio) -> Ratio {
  last = grants.last() else return ratio.whole(0)
  gain = each_gets(last, held).times(ratio.whole(last.receivers.count_of(owner)))
  received(owner, grants[..grants.size - 1], held).plus(gain)
}

// An owner's share after a transfer, if they `had` so much before it, and its giver `held` so much.
pub spec fn moved(transfer: Transfer, held: Ratio, owner: Owner, had: Ratio) -> Ratio {
  lost = if owner == transfer.giver { conveyed(transfer.grants, held) } else { ratio.whole(0) }
  had.plus(received(owner, transfer.grants, held)).minus(lost)
}

pub spec fn is_refused(transfer: Transfer, held: Ratio) -> Bool {
  held.top == 0 or held.is_below(conveyed(transfer.grants, held))
}

// An owner's share of a tract after these events, in this order. A lease changes nobody's.
pub spec fn share_after(first_owner: Owner, events: [Event], owner: Owner) -> Ratio {
  last = events.last() else return ratio.whole(Int(owner == first_owner))
  earlier = events[..events.size - 1]
  had = share_after(first_owner, earlier, owner)
  match last.act {
    :transfer(transfer) =>
      moved(transfer, share_after(first_owner, earlier, transfer.giver), owner, had)
    :lease(_) => had
  }
}

// An owner's share after the tract's first `count` events.
pub spec fn share_at(tract: Tract, count: Int, owner: Owner) -> Ratio {
  require 0 <= count <= tract.events.size

  share_after(tract.first_owner, tract.events[..count], owner)
}

pub spec fn is_refused_at(tract: Tract, at: Int) -> Bool {
  require 0 <= at < tract.events.size

  match tract.events[at].act {
    :transfer(transfer) => is_refused(transfer, share_at(tract, at, transfer.giver))
    :lease(lease) => any signer in lease.signers { share_at(tract, at, signer).top == 0 }
  }
}

// None of the tract's first `count` events is refused.
pub spec fn is_accepted(tract: Tract, count: Int) -> Bool {
  require 0 <= count <= tract.events.size

  every at in 0..count { not is_refused_at(tract, at) }
}

// The event comes after the end of that day. With no day, none does.
pub spec fn is_later(event: Event, day: time.Date?) -> Bool {
  day is some(last_day) and event.date.is_after(last_day)
}

// None of the tract's events is refused, up to the end of that day if there is one.
pub spec fn is_accepted_by(tract: Tract, day: time.Date?) -> Bool {
  every at, event in tract.events { is_later(event, day) or not is_refused_at(tract, at) }
}

// That line has the first refused event, in the first tract that has one by the end of that day.
pub spec fn is_first_refusal(tracts: [Tract], day: time.Date, line_number: Int) -> Bool {
  any first, tract in tracts {
    every i in 0..first { is_accepted_by(tracts[i], day) } and any at, event in tract.events {
      event.line_number == line_number
        and not event.date.is_after(day)
        and is_accepted(tract, at)
        and is_refused_at(tract, at)
    }
  }
}

// The events up to the end of a day, or with no day, all of them.
pub spec fn events_by(tract: Tract, day: time.Date?) -> [Event] {
  last_day = day else return tract.events
  tract.events.filter(event => not event.date.is_after(last_day))
}

// `shown` has every event of the tract up to the end of that day, and none after it.
pub spec fn is_as_of(shown: Tract, tract: Tract, day: time.Date?) -> Bool {
  shown.is_start_of(tract)
    and every at, event in tract.events { (at >= shown.events.size) == is_later(event, day) }
}

pub spec fn are_as_of(shown: [Tract], tracts: [Tract], day: time.Date?) -> Bool {
  shown.size == tracts.size and every at, tract in tracts { is_as_of(shown[at], tract, day) }
}

pub spec fn share_on(tract: Tract, day: time.Date?, owner: Owner) -> Ratio {
  share_after(tract.first_owner, events_by(tract, day), owner)
}

// Ways to add up a share's parts: all of them, just the one at some rate, or each times its royalty
// rate, in a well whose own rate is given.
pub spec type Measure = size | part_at(Rate) | royalty(Royalty)

// What so much of a tract, at that rate, counts for.
pub spec fn Measure.of(self, amount: Ratio, rate: Rate) -> Ratio { amount.times(@weight(rate)) }

pub spec fn Measure.weight(self, rate: Rate) -> Ratio {
  match self {
    :size => ratio.whole(1)
    :part_at(wanted) => ratio.whole(Int(rank(rate).equals(rank(wanted))))
    :royalty(wells_own) => (rate else wells_own).value()
  }
}

// No lease's rate is 0, so the well's part is apart from theirs, and comes before them.
pub spec fn rank(rate: Rate) -> Ratio {
  if rate is some(royalty) { royalty.value() } else { ratio.whole(0) }
}

// An owner's parts after these events, added up by any measure.
pub spec fn measured_after(
  first_owner: Owner,
  events: [Event],
  owner: Owner,
  measure: Measure,
) -> Ratio {
  last = events.last() else return measure.of(share_after(first_owner, events, owner), none)
  earlier = events[..events.size - 1]
  had = measured_after(first_owner, earlier, owner, measure)
  match last.act {
    // Whatever changes hands has the giver's parts, in their proportions just before the transfer.
    :transfer(transfer) => {
      held = share_after(first_owner, earlier, transfer.giver)
      givers = measured_after(first_owner, earlier, transfer.giver, measure)
      had.plus(carried(moved(transfer, held, owner, ratio.whole(0)), givers, held))
    }
    :lease(lease) => if lease.signers.has(owner) {
      measure.of(share_after(first_owner, earlier, owner), lease.royalty)
    } else {
      had
    }
  }
}

// What an amount of the giver's share counts for, if they `held` so much, and it all counted for
// `givers`.
pub spec fn carried(amount: Ratio, givers: Ratio, held: Ratio) -> Ratio {
  if held.top > 0 { amount.times(givers.over(held)) } else { ratio.whole(0) }
}

pub spec fn measured_at(tract: Tract, count: Int, owner: Owner, measure: Measure) -> Ratio {
  require 0 <= count <= tract.events.size

  measured_after(tract.first_owner, tract.events[..count], owner, measure)
}

pub spec fn measured_on(tract: Tract, day: time.Date?, owner: Owner, measure: Measure) -> Ratio {
  measured_after(tract.first_owner, events_by(tract, day), owner, measure)
}

// How much of the tract these owners hold at one rate, after its first `count` events.
pub spec fn held_at_rate(tract: Tract, count: Int, owners: [Owner], rate: Rate) -> Ratio {
  require 0 <= count <= tract.events.size

  last = owners.last() else return ratio.whole(0)
  held_at_rate(tract, count, owners[..owners.size - 1], rate)
    .plus(measured_at(tract, count, last, :part_at(rate)))
}

// A transfer never changes how much of a tract is at each rate, so nobody can sell their way out of
// a lease. `owners` is any list that has each of the transfer's parties once.
pub proof fn transfers_keep_rates(
  tract: Tract,
  at: Int,
  transfer: Transfer,
  owners: [Owner],
  rate: Rate,
) {
  require 0 <= at < tract.events.size, tract.events[at].act == :transfer(transfer)
  require owners.count_of(transfer.giver) == 1
  require every grant in transfer.grants {
    every receiver in grant.receivers { owners.count_of(receiver) == 1 }
  }

  claim held_at_rate(tract, at + 1, owners, rate).equals(held_at_rate(tract, at, owners, rate))

  held = share_at(tract, at, transfer.giver)
  changes_by_net_gain(tract, at, transfer, owners, rate)
  all_is_received(owners, transfer.grants, held)
  no_change(
    held_at_rate(tract, at + 1, owners, rate),
    held_at_rate(tract, at, owners, rate),
    all_received(owners, transfer.grants, held),
    conveyed(transfer.grants, held),
    measured_at(tract, at, transfer.giver, :part_at(rate)),
    held,
  )
}

// A part of the tract times its royalty rate, times the tract's part of the well's acres.
pub spec fn due(well: Well, parcel: Parcel, royalty: Ratio) -> Ratio {
  royalty.times(parcel.acres.value().over(well.acres.value()))
}

// Whose interest is asked for, and on which day.
pub spec data Question { tracts: List<Tract>, well: Well, owner: Owner, day: time.Date? }

pub spec fn Question.share(self, parcel: Parcel) -> Ratio {
  tract = @tracts.get(Int(parcel.tract)) else return ratio.whole(0)
  share_on(tract, @day, @owner)
}

pub spec fn Question.measured(self, parcel: Parcel, measure: Measure) -> Ratio {
  tract = @tracts.get(Int(parcel.tract)) else return ratio.whole(0)
  measured_on(tract, @day, @owner, measure)
}

// A payer who has missed the leases pays the well's rate on the whole of each share.
pub spec type Leases = counted | left_out

pub spec fn Question.royalty(self, parcel: Parcel, leases: Leases) -> Ratio {
  match leases {
    :counted => @measured(parcel, :royalty(parcel.royalty))
    :left_out => @share(parcel).times(parcel.royalty.value())
  }
}

pub spec fn Question.earned_by(self, parcels: [Parcel], leases: Leases) -> Ratio {
  last = parcels.last() else return ratio.whole(0)
  @earned_by(parcels[..parcels.size - 1], leases).plus(due(@well, last, @royalty(last, leases)))
}

pub spec fn Question.interest(self) -> Ratio { @earned_by(@well.parcels, :counted) }

pub spec fn Question.interest_without_leases(self) -> Ratio { @earned_by(@well.parcels, :left_out) }

// A statement is about its own owner, in its own well, at the end of its own day.
pub spec fn asked_by(statement: Statement, family: Ledger) -> Question {
  require Int(statement.well) < family.wells.size

  well = family.wells[statement.well]
  Question { tracts: family.tracts, well, owner: statement.owner, day: statement.date }
}
