// Follows a tract's transfers and leases from its first owner, and keeps the working of each one.
part proofs/title, proofs/chain, proofs/parts, proofs/histories

import time
import ./fraction { Fraction }
import ./ledger { Event, Grant, Lease, Tract, Transfer }
import ./ownership { Gift, Owner, Ownership, Shares, Shortfall, given, given_to, share }
import ./rates { Share }
import ./ratio { Ratio }
import ./rules { Measure }

pub type Title {
  pub readonly tract: read Tract,
  pub readonly ownership: Ownership,
  pub readonly steps: List<Step>,
  leased: Leased,
  histories: Histories,
}
  // The shares and parts are what the tract's events leave, and each event has a step that shows
  // it.
  claim are_shares_at(@tract, @tract.events.size, @ownership.shares)
  claim are_parts_at(@tract, @tract.events.size, @ownership, @leased)
  claim @steps.size == @tract.events.size and is_chain_of(@tract, @steps)
  // Nobody has ever held less than nothing, or more than the whole tract.
  claim is_bounded(@tract, @tract.events.size)
  claim rules.is_accepted(@tract, @tract.events.size)
  claim @tract.is_in_order() and is_index_of(@steps, @histories)

// The shares that have a leased part. Everyone else's is all at the well's rate.
type Leased = Map<Owner, Share>

pub spec fn tracts_of(titles: [Title]) -> [Tract] { titles.map(title => title.tract) }

spec fn are_shares_at(tract: Tract, count: Int, shares: Shares) -> Bool {
  0 <= count <= tract.events.size and every owner: Owner {
    share(shares, owner).equals(rules.share_at(tract, count, owner))
  }
}

spec fn are_parts_at(tract: Tract, count: Int, owners: Ownership, leased: Leased) -> Bool {
  is_in_step(owners.shares, leased) and every owner: Owner {
    is_share_at(tract, count, owner, share_in(owners, leased, owner))
  }
}

// Its total and its parts are what the tract's first `count` events leave that owner.
spec fn is_share_at(tract: Tract, count: Int, owner: Owner, held: Share) -> Bool {
  0 <= count <= tract.events.size
    and held.total.value().equals(rules.share_at(tract, count, owner))
    and every measure: Measure {
      held.measured(measure).equals(rules.measured_at(tract, count, owner, measure))
    }
}

spec fn is_bounded(tract: Tract, count: Int) -> Bool {
  count <= tract.events.size and every at in 0..=count {
    every owner: Owner {
      held = rules.share_at(tract, at, owner)
      held.is_from_zero_to_one() and every measure: Measure {
        counted = rules.measured_at(tract, at, owner, measure)
        counted.top >= 0 and counted.is_at_most(held)
      }
    }
  }
}

spec fn is_chain_of(tract: Tract, steps: [Step]) -> Bool {
  every at, step in steps { is_step_at(tract, at, step) }
}

// The step has each party's shares on both sides of that event, and nobody else's has changed.
spec fn is_step_at(tract: Tract, at: Int, step: Step) -> Bool {
  0 <= at < tract.events.size
    and step.event == tract.events[at]
    and every change in step.changes() {
      is_share_at(tract, at, change.owner, change.before)
        and is_share_at(tract, at + 1, change.owner, change.after)
    }
    and every owner: Owner {
      step.changes().any(change => change.owner == owner) or is_untouched(tract, at, owner)
    }
}

// What an event did.
pub type Step { pub readonly event: read Event, pub readonly working: Working }
  claim match @working {
    :transfer(conveyance) => @event.act == :transfer(conveyance.transfer)
    :lease(signing) => @event.act == :lease(signing.lease)
  }

pub type Working = transfer(Conveyance) | lease(Signing)

// A lease has a change for each signer.
pub type Signing { pub readonly lease: read Lease, pub readonly changes: List<Change> }
  claim every change in @changes { change.signs(@lease) }

// The code reads these in place, by `change_count` and `change_at`.
pub spec fn Step.changes(self) -> [Change] {
  match @working {
    :transfer(conveyance) => changes_of(conveyance.parties)
    :lease(signing) => signing.changes
  }
}

pub fn Step.change_count(self) -> Size {
  claim result == @changes().size

  match @working {
    :transfer(conveyance) => conveyance.parties.size
    :lease(signing) => signing.changes.size
  }
}

pub fn Step.change_at(self, at: Size) -> read Change {
  claim at < @changes().size and result == @changes()[at]

  match @working {
    :transfer(conveyance) => conveyance.parties[at].change
    :lease(signing) => signing.changes[at]
  }
}

pub fn Step.involves(self, owners: Set<Owner>) -> Bool {
  any at in 0..@change_count() { owners.has(@change_at(at).owner) }
}

// Returns the step with only these owners' changes, and any giver's.
pub fn Step.only_for(self, owners: Set<Owner>) -> Step {
  from self

  working: Working = match @working {
    :transfer(conveyance) => :transfer(conveyance.only_for(owners))
    :lease(signing) => :lease(Signing {
      lease: signing.lease,
      changes: signing.changes.filter(change => owners.has(change.owner)),
    })
  }

  Step { event: @event, working }
}

// What a transfer did. `amounts` has what each receiver got of each grant, as a part of the whole
// tract. The first party is the giver, and nobody is there twice.
pub type Conveyance {
  pub readonly transfer: read Transfer,
  pub readonly amounts: List<Fraction>,
  pub readonly conveyed: Share,
  pub readonly parties: List<Party>,
}
  // The working is what the transfer says, measured against the share that it shows for the giver.
  claim @parties.size > 0
    and @parties[0].change.owner == @transfer.giver
    and is_working_of(@transfer, @parties[0].change.before, @amounts, @conveyed, @parties)

// The giver or a receiver, and what all the grants together gave them.
pub data Party { change: Change, received: Share }

pub spec fn changes_of(parties: [Party]) -> [Change] { parties.map(party => party.change) }

// Returns the working with only the giver and these owners as its parties.
pub fn Conveyance.only_for(self, owners: Set<Owner>) -> Conveyance {
  from self

  parties = @parties.filter(party => {
    party.change.owner == @transfer.giver or owners.has(party.change.owner)
  })

  Conveyance { transfer: @transfer, amounts: @amounts, conveyed: @conveyed, parties }
}

spec fn is_working_of(
  transfer: Transfer,
  held: Share,
  amounts: [Fraction],
  conveyed: Share,
  parties: [Party],
) -> Bool {
  are_measured(amounts, transfer.grants, held.total.value())
    and conveyed.total.value().equals(rules.conveyed(transfer.grants, held.total.value()))
    and conveyed.is_in_proportion_to(held)
    and every party in parties {
      party.follows(transfer, held.total.value()) and party.carries(transfer.giver, held)
    }
}

spec fn are_measured(amounts: [Fraction], grants: [Grant], held: Ratio) -> Bool {
  amounts.size == grants.size
    and every at, grant in grants { amounts[at].value().equals(rules.each_gets(grant, held)) }
}

pub data Change { owner: Owner, before: Share, after: Share }

spec fn Party.follows(self, transfer: Transfer, held: Ratio) -> Bool {
  Change { owner, before, after } = @change
  @received.total.value().equals(rules.received(owner, transfer.grants, held))
    and after.total.value().equals(rules.moved(transfer, held, owner, before.total.value()))
}

// What's received, and what the giver is left with, have the giver's parts in proportion.
spec fn Party.carries(self, giver: Owner, held: Share) -> Bool {
  @received.is_in_proportion_to(held)
    and if @change.owner == giver {
      @change.after.is_in_proportion_to(held)
    } else {
      @change.after.is_sum_of(@change.before, @received)
    }
}

// The signer holds just what they did, and all of it is at the lease's rate.
spec fn Change.signs(self, lease: Lease) -> Bool {
  lease.signers.has(@owner) and @after.total == @before.total and @after.is_all_at(lease.royalty)
}

// Where to find one change to an owner's share.
type Entry { step: Size, change: Size }
type Histories = Map<Owner, List<Entry>>

// `owner` is the giver or signer who holds too little, and `earlier_lines` are the earlier
// transfers that they had a part in.
pub data Refusal {
  tract_name: Text,
  event: Event,
  owner: Owner,
  reason: Reason,
  earlier_lines: List<Int>,
}

pub type Reason = too_much(Shortfall) | share_of_nothing
data Objection { owner: Owner, reason: Reason }

// A refusal goes without a shortfall only if there is none.
pub spec fn Reason.explains(self, transfer: Transfer, held: Ratio) -> Bool {
  match self {
    :too_much(shortfall) => shortfall.is_between(held, rules.conveyed(transfer.grants, held))
    :share_of_nothing => held.top == 0 and rules.conveyed(transfer.grants, held).top == 0
  }
}

// The refusal is of the first event that the rules refuse, and has its true numbers.
spec fn Refusal.is_at(self, tract: Tract, at: Int) -> Bool {
  0 <= at < tract.events.size
    and @tract_name == tract.name
    and @event == tract.events[at]
    and rules.is_accepted(tract, at)
    and not rules.is_accepted(tract, at + 1)
    and Objection { owner: @owner, reason: @reason }.is_at(tract, at)
}

// It names a transfer's giver, or the first of a lease's signers who holds nothing.
spec fn Objection.is_at(self, tract: Tract, at: Int) -> Bool {
  require 0 <= at < tract.events.size

  match tract.events[at].act {
    :transfer(transfer) =>
      @owner == transfer.giver and @reason.explains(transfer, rules.share_at(tract, at, @owner))
    :lease(lease) => @reason is :share_of_nothing and any i, signer in lease.signers {
      signer == @owner
        and rules.share_at(tract, at, signer).top == 0
        and every j in 0..i { rules.share_at(tract, at, lease.signers[j]).top != 0 }
    }
  }
}

// Stops at the first event that's refused, since every later one may depend on it.
pub fn follow(tract: Tract) -> Title fails Refusal {
  proved require tract.is_in_order()
  claim succeeds == rules.is_accepted(tract, tract.events.size)
  claim if succeeds { result.tract == tract }
  claim if fails Refusal(refusal) {
    any at in 0..tract.events.size { refusal.is_at(tract, at) }
  }

  var owners = Ownership(tract.first_owner), steps = List<Step>(), histories = Histories()
  var leased = Leased()
  proof first_parts(tract, owners, leased)
  proof still_bounded(tract, 0, owners, leased)
  for at, event in tract.events {
    invariant steps.size == at and is_chain_of(tract, steps) and is_index_of(steps, histories)
    invariant are_shares_at(tract, at, owners.shares) and rules.is_accepted(tract, at)

    // Everyone has the parts that the events so far leave them.
    invariant are_parts_at(tract, at, owners, leased)

    // Every share so far has been from 0 to 1.
    invariant is_bounded(tract, at)

    spec (start, was_leased) = (owners, leased)
    step = take_step(
      event,
      edit owners,
      leased,
      proof_only(tract),
      proof_only(at),
    ) catch objection {
      Objection { owner, reason } = take objection
      earlier_lines = lines_of(steps, histories, owner)
      fail Refusal { tract_name: tract.name, event, owner, reason, earlier_lines }
    }

    keep_leased(edit leased, step)
    proof next_parts(tract, at, step, start, owners, was_leased, leased)

    // No share is above the total of 1, and no part is above its share.
    proof still_bounded(tract, at + 1, owners, leased)
    record(edit histories, steps, step)
    steps.push(step)
  }

  Title { tract, ownership: owners, steps, leased, histories }
}

// Returns the tract without its first refused event, or any after that.
pub fn accepted_part(tract: Tract) -> Tract {
  proved require tract.is_in_order()
  claim result.is_start_of(tract) and result.is_in_order()
  claim rules.is_accepted(result, result.events.size)
  claim result.events.size == tract.events.size or rules.is_refused_at(tract, result.events.size)

  _ = follow(tract) catch refusal {
    return tract.cut_to(tract.events.find(refusal.event) else panic("it's one of them"))
  }

  tract
}

fn take_step(
  event: Event,
  edit owners: Ownership,
  leased: Leased,
  tract: ProofOnly<Tract>,
  at: ProofOnly<Int>,
) -> Step fails Objection {
  from event

  proved require 0 <= at < tract.events.size and event == tract.events[at]
  proved require are_shares_at(tract, at, owners.shares) and are_parts_at(tract, at, owners, leased)
  claim fails == rules.is_refused_at(tract, at)
  claim if fails Objection(objection) { objection.is_at(tract, at) }
  claim if succeeds {
    are_shares_at(tract, at + 1, owners.shares)
      and is_step_at(tract, at, result)
      and shows(result.changes(), old owners.shares, owners.shares)
  }

  spec start = owners
  match event.act {
    :transfer(transfer) => {
      spec (held, exact) =
        (share(start.shares, transfer.giver), rules.share_at(tract, at, transfer.giver))
      proof same_refusal(transfer, held, exact)
      conveyance = apply(transfer, edit owners, leased) catch reason {
        proof same_reason(reason, transfer, held, exact)
        fail Objection { owner: transfer.giver, reason }
      }

      spec worked = conveyance
      step = Step { event, working: :transfer(conveyance) }
      proof one_more_step(tract, at, worked, step, start, leased, owners.shares)
      step
    }
    :lease(lease) => {
      proof same_signers(tract, at, owners.shares)
      step = Step { event, working: :lease(sign(lease, owners, leased)) }
      proof one_more_lease(tract, at, lease, step, owners, leased)
      step
    }
  }
}

fn sign(lease: Lease, owners: Ownership, leased: Leased) -> Signing fails Objection {
  from lease

  proved require is_in_step(owners.shares, leased)

  spec refused = lease.signers.find_where(signer => share(owners.shares, signer).top == 0)
  claim fails == (refused is not none)
  claim if fails Objection(objection) {
    refused is some(at)
      and objection.owner == lease.signers[at]
      and objection.reason is :share_of_nothing
  }

  claim if succeeds {
    result.lease == lease
      and result.changes.size == lease.signers.size
      and begin_with(result.changes, owners, leased)
      and every at, change in result.changes { change.owner == lease.signers[at] }
  }

  var changes = List<Change>()
  for at, owner in lease.signers {
    invariant changes.size == at and begin_with(changes, owners, leased)
    invariant every i, change in changes {
      change.owner == lease.signers[i] and change.signs(lease)
    }

    invariant every i in 0..at { share(owners.shares, lease.signers[i]).top != 0 }

    before = share_in(owners, leased, owner)
    if before.total.is_zero() { fail Objection { owner, reason: :share_of_nothing } }
    after = Share.leased(before.total, lease.royalty)
    changes.push(Change { owner, before, after })
  }

  Signing { lease, changes }
}

spec fn begin_with(changes: [Change], owners: Ownership, leased: Leased) -> Bool {
  every change in changes { change.before == share_in(owners, leased, change.owner) }
}

fn share_in(owners: Ownership, leased: Leased, owner: Owner) -> Share {
  leased.get(owner) else Share.unleased(owners.share_of(owner))
}

fn keep_leased(edit leased: Leased, step: Step) {
  claim are_kept(old leased, leased, step.changes())

  for at in 0..step.change_count() {
    invariant are_kept(old leased, leased, step.changes()[..at])

    change = step.change_at(at)
    if change.after.has_lease() {
      leased[change.owner] = change.after
    } else {
      _ = leased.swap_remove(change.owner)
    }
  }
}

// Adds the changes of the step that comes after `steps`.
fn record(edit histories: Histories, steps: [Step], step: Step) {
  proved require is_index_of(steps, histories)
  claim is_index_of(steps + [step], histories)

  for at in 0..step.change_count() {
    invariant has_only_changes(steps + [step], histories) and has_every_change(steps, histories)
    invariant every i in 0..at { has_entry(histories, step.changes()[i].owner, steps.size) }

    owner = step.change_at(at).owner
    histories.get_or_insert(owner, []).push(Entry { step: steps.size, change: at })
  }
}

// Returns the line numbers of the transfers that the owner gave or received in.
fn lines_of(steps: [Step], histories: Histories, owner: Owner) -> List<Int> {
  history = histories.get(owner) else return []
  history
    .filter(entry => steps[entry.step].event.act is :transfer(_))
    .map(entry => steps[entry.step].event.line_number)
}

// Its total and its parts are what the owner has at the end of that day, or with no day, now.
pub spec fn is_share_on(tract: Tract, day: time.Date?, owner: Owner, held: Share) -> Bool {
  held.total.value().equals(rules.share_on(tract, day, owner)) and every measure: Measure {
    held.measured(measure).equals(rules.measured_on(tract, day, owner, measure))
  }
}

// Returns the owner's share after all the events. The caller has its total, and among many owners
// it's slow to look that up again.
pub fn Title.share_now(self, owner: Owner, total: Fraction) -> Share {
  proved require @ownership.shares.get(owner) == total
  claim is_share_on(@tract, none, owner, result)

  held = @leased.get(owner) else Share.unleased(total)
  prove held == share_in(@ownership, @leased, owner)
  held
}

// Returns the owner's share at the end of that day.
pub fn Title.share_on(self, date: time.Date, owner: Owner) -> Share {
  claim is_share_on(@tract, date, owner, result)

  spec done = count_by(@tract.events, date)
  proof made_by_then(@tract, date)
  history = @histories.get(owner) else {
    proof unchanged(self, owner, done, @steps.size, share_in(@ownership, @leased, owner))
    return share_in(@ownership, @leased, owner)
  }

  count = history.partition_point(entry => not @steps[entry.step].event.date.is_after(date))
  proof if count == 0 {
    before_first(self, owner, done)
  } else {
    after_latest(self, owner, count - 1, done)
  }

  if count == 0 { @change_at(history[0]).before } else { @change_at(history[count - 1]).after }
}

// Returns the steps that the owner's share depends on: their own, and then those of whoever gave to
// them, up to the time of that gift. Each keeps only those people's changes.
pub fn Title.steps_behind(self, owner: Owner) -> List<Step> {
  var involved = Set<Owner>(), steps = List<Step>()
  _ = involved.add(owner)
  for step in reverse @steps {
    if not step.involves(involved) { continue }
    if step.event.act is :transfer(transfer) { _ = involved.add(transfer.giver) }
    steps.push(step.only_for(involved))
  }

  steps.reverse()
  steps
}

fn Title.change_at(self, entry: Entry) -> read Change { @steps[entry.step].change_at(entry.change) }

fn apply(transfer: Transfer, edit owners: Ownership, leased: Leased) -> Conveyance fails Reason {
  from transfer

  proved require is_in_step(owners.shares, leased)

  spec start = old owners.shares
  spec had = share(start, transfer.giver)
  claim fails == rules.is_refused(transfer, had)
  claim if fails Reason(reason) {
    reason.explains(transfer, had) and identical(owners.shares, start)
  }

  claim if succeeds { is_moved(transfer, start, owners.shares) }
  claim if succeeds {
    result.transfer == transfer
      and shows(changes_of(result.parties), start, owners.shares)
      and begin_with(changes_of(result.parties), old owners, leased)
  }

  // Every grant is measured before any is made, so that three thirds of a share are all of it.
  held = share_in(owners, leased, transfer.giver)
  amounts = transfer.grants.map(grant => amount_each(grant, held.total))
  proof zero_amounts(amounts, transfer.grants, had)
  if amounts.all(amount => amount.is_zero()) { fail :share_of_nothing }

  gifts = gifts_of(transfer.grants, amounts, proof_only(had))
  proof ratio.same_order(had, given(gifts), rules.conveyed(transfer.grants, had))
  receipts = receipts_of(owners, leased, transfer.giver, held, gifts)
  conveyed = owners.transfer(transfer.giver, gifts) catch shortfall { fail :too_much(shortfall) }
  spec listed = receipts
  proof totals_add_up(listed, start, owners.shares, transfer.giver, gifts)
  parties = parties_of(receipts, owners, transfer.giver)
  proof {
    gifts_move_shares(transfer, gifts, start, owners.shares)
    parties_show_it(transfer, gifts, start, owners.shares, listed, parties)
  }

  Conveyance { transfer, amounts, conveyed: held.resized(conveyed), parties }
}

// The transfer moved just what it says, measured against the giver's share before it.
spec fn is_moved(transfer: Transfer, start: Shares, end: Shares) -> Bool {
  held = share(start, transfer.giver)
  every owner: Owner {
    share(end, owner).equals(rules.moved(transfer, held, owner, share(start, owner)))
  }
}

// The changes have the real shares, and leave out nobody whose share has changed.
spec fn shows(changes: [Change], start: Shares, end: Shares) -> Bool {
  every change in changes {
    change.before.total.value() == share(start, change.owner)
      and change.after.total.value() == share(end, change.owner)
  }
    and every owner: Owner {
      changes.any(change => change.owner == owner) or share(end, owner) == share(start, owner)
    }
}

// Returns the part of the whole tract that each of a grant's receivers gets.
fn amount_each(grant: Grant, held: Fraction) -> Fraction {
  claim result.value().equals(rules.each_gets(grant, held.value()))

  granted = if grant.basis is :share { grant.portion.mul(held) } else { grant.portion }
  granted.div(Fraction.whole(u64(grant.receivers.size)))
}

fn gifts_of(grants: [Grant], amounts: [Fraction], held: ProofOnly<Ratio>) -> List<Gift> {
  proved require are_measured(amounts, grants, held)
  claim stand_for(result, grants, held)

  var gifts = List<Gift>()
  for at, grant in grants {
    // The gifts so far come to what the grants so far convey.
    invariant stand_for(gifts, grants[..at], held)

    spec earlier = gifts
    add_gifts(edit gifts, grant.receivers, amounts[at])
    proof one_more_grant(earlier, gifts, grants[..at + 1], amounts[at].value(), held)
  }

  gifts
}

fn add_gifts(edit gifts: List<Gift>, receivers: [Owner], amount: Fraction) {
  claim has_added(old gifts, gifts, receivers, amount.value())

  for at, receiver in receivers {
    // Each receiver so far has been given the amount.
    invariant has_added(old gifts, gifts, receivers[..at], amount.value())

    proof one_more_receiver(old gifts, gifts, receivers[..at], Gift { receiver, amount })
    gifts.push(Gift { receiver, amount })
  }
}

// What one party holds before a transfer, and what it will give them.
data Receipt { owner: Owner, before: Share, received: Share }

// The giver's receipt is first, even if it's for nothing.
fn receipts_of(
  owners: Ownership,
  leased: Leased,
  giver: Owner,
  held: Share,
  gifts: [Gift],
) -> List<Receipt> {
  proved require is_in_step(owners.shares, leased)
  claim lists_parties(result, owners.shares, giver, gifts)
  claim every receipt in result {
    receipt.before == share_in(owners, leased, receipt.owner)
      and receipt.received.is_in_proportion_to(held)
  }

  nothing = Fraction.whole(0)
  var received = Map<Owner, Fraction>()
  received[giver] = nothing
  for at, gift in gifts {
    invariant received.size > 0 and received.keys()[0] == giver
    invariant are_receipts(received, gifts[..at])
    invariant every i in 0..at { received.has(gifts[i].receiver) }

    spec earlier = received
    edit sum = received.get_or_insert(gift.receiver, nothing)
    sum = sum.add(gift.amount)
    proof one_more_receipt(earlier, received, gifts[..at], gift)
  }

  received.map((owner, sum) => Receipt {
    owner,
    before: share_in(owners, leased, owner),
    received: held.resized(sum),
  })
}

// `owners` has the shares after the transfer, so no total has to be added up again.
fn parties_of(take receipts: List<Receipt>, owners: Ownership, giver: Owner) -> List<Party> {
  proved require are_sums(receipts, owners.shares, giver)
  claim are_parties_of(old receipts, result, owners.shares, giver)

  var parties = List<Party>()
  parties.reserve(receipts.size)
  for at, receipt in take receipts {
    invariant are_parties_of((old receipts)[..at], parties, owners.shares, giver)

    Receipt { owner, before, received } = take receipt
    total = owners.share_of(owner)
    after = if owner == giver { before.resized(total) } else { before.joined(received, total) }
    parties.push(Party { change: Change { owner, before, after }, received })
  }

  parties
}
