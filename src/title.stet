// Follows a tract's transfers from its first owner, and keeps the working of each one.
part proofs/title

import time
import ./fraction { Fraction }
import ./ledger { Grant, Tract, Transfer }
import ./ownership { Gift, Owner, Ownership, Shortfall }
import ./ratio { Ratio }
import ./rules

pub type Title {
  pub readonly tract: read Tract,
  pub readonly ownership: Ownership,
  pub readonly steps: List<Step> = [],
  histories: Map<Owner, List<Entry>> = Map(),
}

// What a transfer did. `amounts` has what each receiver got of each grant, as a part of the whole
// tract. The first change is the giver's, and nobody has two.
pub data Step {
  transfer: read Transfer,
  amounts: List<Fraction>,
  conveyed: Fraction,
  changes: List<Change>,
}

pub data Change { owner: Owner, before: Fraction, received: Fraction, after: Fraction }

// Where to find one change to an owner's share.
type Entry { step: Size, change: Size }

// `giver_lines` are the earlier transfers that the giver had a part in.
pub data Refusal { tract_name: Text, transfer: Transfer, reason: Reason, giver_lines: List<Int> }
pub type Reason = too_much(Shortfall) | share_of_nothing

pub spec fn Reason.explains(self, transfer: Transfer, held: Ratio) -> Bool {
  match self {
    :too_much(shortfall) => shortfall.is_between(held, rules.conveyed(transfer.grants, held))
    :share_of_nothing => held.top == 0
  }
}

// Stops at the first transfer that's refused, since every later one may depend on it.
pub fn follow(tract: Tract) -> Title fails Refusal {
  var title = Title { tract, ownership: Ownership(tract.first_owner) }
  for transfer in tract.transfers {
    step = apply(transfer, edit title.ownership) catch reason {
      giver_lines = title.lines_of(transfer.giver)
      fail Refusal { tract_name: tract.name, transfer, reason, giver_lines }
    }

    for at, change in step.changes {
      title.histories.get_or_insert(change.owner, [])
        .push(Entry { step: title.steps.size, change: at })
    }

    title.steps.push(step)
  }

  title
}

// Returns the line numbers of the transfers that the owner gave or received in.
pub fn Title.lines_of(self, owner: Owner) -> List<Int> {
  history = @histories.get(owner) else return []
  history.map(entry => @steps[entry.step].transfer.line_number)
}

// Returns the owner's share at the end of that day.
pub fn Title.share_on(self, date: time.Date, owner: Owner) -> Fraction {
  history = @histories.get(owner) else return @ownership.share_of(owner)
  count = history.partition_point(entry => not @steps[entry.step].transfer.date.is_after(date))
  if count == 0 { @change_at(history[0]).before } else { @change_at(history[count - 1]).after }
}

// Returns the steps that the owner's share depends on: their own, and then those of whoever gave to
// them, up to the time of that gift. Each keeps only those people's changes.
pub fn Title.steps_behind(self, owner: Owner) -> List<Step> {
  var involved = Set<Owner>(), steps = List<Step>()
  _ = involved.add(owner)
  for step in reverse @steps {
    if not step.changes.any(change => involved.has(change.owner)) { continue }
    _ = involved.add(step.transfer.giver)
    steps.push(Step { ..step, changes: step.changes.filter(change => involved.has(change.owner)) })
  }

  steps.reverse()
  steps
}

fn Title.change_at(self, entry: Entry) -> read Change { @steps[entry.step].changes[entry.change] }

fn apply(transfer: Transfer, edit owners: Ownership) -> Step fails Reason {
  spec had = ownership.share(old owners.shares, transfer.giver)
  claim fails == rules.is_refused(transfer, had)
  claim if fails { identical(owners.shares, old owners.shares) }
  claim if fails Reason(reason) { reason.explains(transfer, had) }

  // The transfer moves just what it says, measured against the giver's share before it.
  claim if succeeds {
    every owner: Owner {
      before = ownership.share(old owners.shares, owner)
      ownership.share(owners.shares, owner).equals(rules.moved(transfer, had, owner, before))
    }
  }

  // Every grant is measured before any is made, so that three thirds of a share are all of it.
  held = owners.share_of(transfer.giver)
  amounts = transfer.grants.map(grant => amount_each(grant, held))
  prove every at, grant in transfer.grants {
    amounts[at].value().equals(rules.each_gets(grant, had))
  }

  prove every at, grant in transfer.grants {
    amounts[at].is_zero() == (rules.granted(grant, had).top == 0)
  }

  prove amounts[0].is_zero() == (rules.granted(transfer.grants[0], had).top == 0)
  if amounts.all(amount => amount.is_zero()) { fail :share_of_nothing }
  proof if amounts.find_where(amount => not amount.is_zero()) is some(at) {
    conveys_something(transfer.grants, had, at)
  }

  gifts = gifts_of(transfer.grants, amounts, proof_only(had))
  spec asked = rules.conveyed(transfer.grants, had)
  proof ratio.same_order(had, ownership.given(gifts), asked)
  var changes = changes_before(owners, transfer.giver, gifts)
  conveyed = owners.transfer(transfer.giver, gifts) catch shortfall { fail :too_much(shortfall) }
  prove every owner: Owner {
    before = ownership.share(old owners.shares, owner)
    ownership.share(owners.shares, owner).equals(rules.moved(transfer, had, owner, before))
  } by {
    balance(
      ownership.share(old owners.shares, owner),
      ownership.given_to(owner, gifts),
      if owner == transfer.giver { ownership.given(gifts) } else { ratio.whole(0) },
      ownership.share(owners.shares, owner),
      rules.received(owner, transfer.grants, had),
      if owner == transfer.giver { asked } else { ratio.whole(0) },
    )
  }

  for edit change in changes { change.after = owners.share_of(change.owner) }
  Step { transfer, amounts, conveyed, changes }
}

// Returns the part of the whole tract that each of a grant's receivers gets.
fn amount_each(grant: Grant, held: Fraction) -> Fraction {
  claim result.value().equals(rules.each_gets(grant, held.value()))

  granted = if grant.basis is :share { grant.portion.mul(held) } else { grant.portion }
  granted.div(Fraction.whole(u64(grant.receivers.size)))
}

fn gifts_of(grants: [Grant], amounts: [Fraction], held: ProofOnly<Ratio>) -> List<Gift> {
  proved require amounts.size == grants.size
    and every at, grant in grants { amounts[at].value().equals(rules.each_gets(grant, held)) }
  claim stand_for(result, grants, held)

  var gifts = List<Gift>()
  for at, grant in grants {
    invariant stand_for(gifts, grants[..at], held)

    spec earlier = gifts
    add_gifts(edit gifts, grant.receivers, amounts[at])
    proof one_more_grant(earlier, gifts, grants[..at + 1], amounts[at].value(), held)
  }

  gifts
}

fn add_gifts(edit gifts: List<Gift>, receivers: [Owner], amount: Fraction) {
  claim has_added(old gifts, gifts, receivers, amount.value())

  for at, receiver in receivers {
    invariant has_added(old gifts, gifts, receivers[..at], amount.value())

    proof one_more_receiver(old gifts, gifts, receivers[..at], Gift { receiver, amount })
    gifts.push(Gift { receiver, amount })
  }
}

// Lists the parties to a transfer, with all but their shares after it.
fn changes_before(shares: Ownership, giver: Owner, gifts: [Gift]) -> List<Change> {
  nothing = Fraction.whole(0)
  var received = Map<Owner, Fraction>()
  received[giver] = nothing
  for gift in gifts {
    edit sum = received.get_or_insert(gift.receiver, nothing)
    sum = sum.add(gift.amount)
  }

  received.map((owner, sum) => Change {
    owner,
    before: shares.share_of(owner),
    received: sum,
    after: nothing,
  })
}
