// Follows a tract's transfers from its first owner, and keeps the working of each one.
import time
import ./fraction { Fraction }
import ./ledger { Grant, Tract, Transfer }
import ./ownership { Gift, Owner, Ownership, Shortfall }
import ./ratio

pub type Title {
  pub readonly tract: read Tract,
  pub readonly ownership: Ownership,
  pub readonly steps: List<Step> = [],
  histories: Map<Owner, List<Entry>> = Map(),
}

// What a transfer did. `amounts` has what each receiver got of each grant, as a part of the whole
// tract. The first change is the giver's, and nobody has two.
pub data Step {
  transfer: read Transfer,
  amounts: List<Fraction>,
  conveyed: Fraction,
  changes: List<Change>,
}

pub data Change { owner: Owner, before: Fraction, received: Fraction, after: Fraction }

// Where to find one change to an owner's share.
type Entry { step: Size, change: Size }

// `giver_lines` are the earlier transfers that the giver had a part in.
pub data Refusal { tract_name: Text, transfer: Transfer, reason: Reason, giver_lines: List<Int> }
pub type Reason = too_much(Shortfall) | share_of_nothing

// Stops at the first transfer that's refused, since every later one may depend on it.
pub fn follow(tract: Tract) -> Title fails Refusal {
  var title = Title { tract, ownership: Ownership(tract.first_owner) }
  for transfer in tract.transfers {
    step = apply(transfer, edit title.ownership) catch reason {
      giver_lines = title.lines_of(transfer.giver)
      fail Refusal { tract_name: tract.name, transfer, reason, giver_lines }
    }

    for at, change in step.changes {
      title.histories.get_or_insert(change.owner, [])
        .push(Entry { step: title.steps.size, change: at })
    }

    title.steps.push(step)
  }

  title
}

// Returns the line numbers of the transfers that the owner gave or received in.
pub fn Title.lines_of(self, owner: Owner) -> List<Int> {
  history = @histories.get(owner) else return []
  history.map(entry => @steps[entry.step].transfer.line_number)
}

// Returns the owner's share at the end of that day.
pub fn Title.share_on(self, date: time.Date, owner: Owner) -> Fraction {
  history = @histories.get(owner) else return @ownership.share_of(owner)
  count = history.partition_point(entry => not @steps[entry.step].transfer.date.is_after(date))
  if count == 0 { @change_at(history[0]).before } else { @change_at(history[count - 1]).after }
}

// Returns the steps that the owner's share depends on: their own, and then those of whoever gave to
// them, up to the time of that gift. Each keeps only those people's changes.
pub fn Title.steps_behind(self, owner: Owner) -> List<Step> {
  var involved = Set<Owner>(), steps = List<Step>()
  _ = involved.add(owner)
  for step in reverse @steps {
    if not step.changes.any(change => involved.has(change.owner)) { continue }
    _ = involved.add(step.transfer.giver)
    steps.push(Step { ..step, changes: step.changes.filter(change => involved.has(change.owner)) })
  }

  steps.reverse()
  steps
}

fn Title.change_at(self, entry: Entry) -> read Change { @steps[entry.step].changes[entry.change] }

fn apply(transfer: Transfer, edit shares: Ownership) -> Step fails Reason {
  // Every grant is measured before any is made, so that three thirds of a share are all of it.
  held = shares.share_of(transfer.giver)
  amounts = transfer.grants.map(grant => amount_each(grant, held))
  if amounts.all(amount => amount.is_zero()) { fail :share_of_nothing }

  var gifts = List<Gift>()
  for at, grant in transfer.grants {
    for receiver in grant.receivers { gifts.push(Gift { receiver, amount: amounts[at] }) }
  }

  var changes = changes_before(shares, transfer.giver, gifts)
  conveyed = shares.transfer(transfer.giver, gifts) catch shortfall { fail :too_much(shortfall) }
  for edit change in changes { change.after = shares.share_of(change.owner) }
  Step { transfer, amounts, conveyed, changes }
}

// Returns the part of the whole tract that each of a grant's receivers gets.
fn amount_each(grant: Grant, held: Fraction) -> Fraction {
  spec measure = if grant.basis is :share { held.value() } else { ratio.whole(1) }
  spec due = grant.portion.value().times(measure)
  spec count = ratio.whole(grant.receivers.size)
  claim result.value().equals(due.over(count))

  granted = if grant.basis is :share { grant.portion.mul(held) } else { grant.portion }
  granted.div(Fraction.whole(u64(grant.receivers.size)))
}

// Lists the parties to a transfer, with all but their shares after it.
fn changes_before(shares: Ownership, giver: Owner, gifts: [Gift]) -> List<Change> {
  nothing = Fraction.whole(0)
  var received = Map<Owner, Fraction>()
  received[giver] = nothing
  for gift in gifts {
    edit sum = received.get_or_insert(gift.receiver, nothing)
    sum = sum.add(gift.amount)
  }

  received.map((owner, sum) => Change {
    owner,
    before: shares.share_of(owner),
    received: sum,
    after: nothing,
  })
}
