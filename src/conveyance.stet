// Works out one transfer, and moves the shares.
part proofs/conveyance

import ./change { Change, Leased, begin_with, is_in_step, share_in, shows }
import ./fraction { Fraction }
import ./ledger { Grant, Transfer }
import ./ownership { Gift, Owner, Ownership, Shares, given, given_to, share }
import ./rates { Share }
import ./ratio { Ratio }
import ./refusal { Reason }
import ./rules

// What a transfer did. `amounts` has what each receiver got of each grant, as a part of the whole
// tract. The first party is the giver, and nobody is there twice.
pub type Conveyance {
  pub readonly transfer: read Transfer,
  pub readonly amounts: List<Fraction>,
  pub readonly conveyed: Share,
  pub readonly parties: List<Party>,
}
  // The working is what the transfer says, measured against the share that it shows for the giver.
  claim @parties.size > 0
    and @parties[0].change.owner == @transfer.giver
    and is_working_of(@transfer, @parties[0].change.before, @amounts, @conveyed, @parties)

// The giver or a receiver, and what all the grants together gave them.
pub data Party { change: Change, received: Share }

pub spec fn changes_of(parties: [Party]) -> [Change] { parties.map(party => party.change) }

spec fn is_working_of(
  transfer: Transfer,
  held: Share,
  amounts: [Fraction],
  conveyed: Share,
  parties: [Party],
) -> Bool {
  are_measured(amounts, transfer.grants, held.total.value())
    and conveyed.total.value().equals(rules.conveyed(transfer.grants, held.total.value()))
    and conveyed.is_in_proportion_to(held)
    and every party in parties {
      party.follows(transfer, held.total.value()) and party.carries(transfer.giver, held)
    }
}

spec fn are_measured(amounts: [Fraction], grants: [Grant], held: Ratio) -> Bool {
  amounts.size == grants.size
    and every at, grant in grants { amounts[at].value().equals(rules.each_gets(grant, held)) }
}

spec fn Party.follows(self, transfer: Transfer, held: Ratio) -> Bool {
  Change { owner, before, after } = @change
  @received.total.value().equals(rules.received(owner, transfer.grants, held))
    and after.total.value().equals(rules.moved(transfer, held, owner, before.total.value()))
}

// What's received, and what the giver is left with, have the giver's parts in proportion.
pub spec fn Party.carries(self, giver: Owner, held: Share) -> Bool {
  @received.is_in_proportion_to(held)
    and if @change.owner == giver {
      @change.after.is_in_proportion_to(held)
    } else {
      @change.after.is_sum_of(@change.before, @received)
    }
}

pub fn convey(transfer: Transfer, edit owners: Ownership, leased: Leased) -> Conveyance
    fails Reason {
  from transfer

  proved require is_in_step(owners.shares, leased)

  spec start = old owners.shares
  spec had = share(start, transfer.giver)
  claim fails == rules.is_refused(transfer, had)
  claim if fails Reason(reason) {
    reason.explains(transfer, had) and identical(owners.shares, start)
  }

  claim if succeeds { is_moved(transfer, start, owners.shares) }
  claim if succeeds {
    result.transfer == transfer
      and shows(changes_of(result.parties), start, owners.shares)
      and begin_with(changes_of(result.parties), old owners, leased)
  }

  // Every grant is measured before any is made, so that three thirds of a share are all of it.
  held = share_in(owners, leased, transfer.giver)
  amounts = transfer.grants.map(grant => amount_each(grant, held.total))
  proof zero_amounts(amounts, transfer.grants, had)

  // Conveying part of a share of nothing is nearly always a wrong name or date.
  if amounts.all(amount => amount.is_zero()) { fail :share_of_nothing }

  gifts = gifts_of(transfer.grants, amounts, proof_only(had))
  proof ratio.orders_agree(had, given(gifts), had, rules.conveyed(transfer.grants, had))
  receipts = receipts_of(owners, leased, transfer.giver, held, gifts)
  conveyed = owners.transfer(transfer.giver, gifts) catch shortfall { fail :too_much(shortfall) }
  spec listed = receipts
  proof totals_add_up(listed, start, owners.shares, transfer.giver, gifts)
  parties = parties_of(receipts, owners, transfer.giver)
  proof {
    gifts_move_shares(transfer, gifts, start, owners.shares)
    parties_show_it(transfer, gifts, start, owners.shares, listed, parties)
  }

  Conveyance { transfer, amounts, conveyed: held.resized(conveyed), parties }
}

// The transfer moved just what it says, measured against the giver's share before it.
pub spec fn is_moved(transfer: Transfer, start: Shares, end: Shares) -> Bool {
  held = share(start, transfer.giver)
  every owner: Owner {
    share(end, owner).equals(rules.moved(transfer, held, owner, share(start, owner)))
  }
}

// Returns the part of the whole tract that each of a grant's receivers gets.
fn amount_each(grant: Grant, held: Fraction) -> Fraction {
  claim result.value().equals(rules.each_gets(grant, held.value()))

  granted = if grant.basis is :share { grant.portion.mul(held) } else { grant.portion }
  granted.div(Fraction.whole(u64(grant.receivers.size)))
}

fn gifts_of(grants: [Grant], amounts: [Fraction], held: ProofOnly<Ratio>) -> List<Gift> {
  proved require are_measured(amounts, grants, held)
  claim carry_out(result, grants, held)

  var gifts = List<Gift>()
  for at, grant in grants {
    // The gifts so far come to what the grants so far convey.
    invariant carry_out(gifts, grants[..at], held)

    spec earlier = gifts
    add_gifts(edit gifts, grant.receivers, amounts[at])
    proof one_more_grant(earlier, gifts, grants[..at + 1], amounts[at].value(), held)
  }

  gifts
}

fn add_gifts(edit gifts: List<Gift>, receivers: [Owner], amount: Fraction) {
  claim adds_gifts(old gifts, gifts, receivers, amount.value())

  for at, receiver in receivers {
    // Each receiver so far has been given the amount.
    invariant adds_gifts(old gifts, gifts, receivers[..at], amount.value())

    proof one_more_receiver(old gifts, gifts, receivers[..at], Gift { receiver, amount })
    gifts.push(Gift { receiver, amount })
  }
}

// What one party holds before a transfer, and what it will give them.
data Receipt { owner: Owner, before: Share, received: Share }

// The giver's receipt is first, even if it's for nothing.
fn receipts_of(
  owners: Ownership,
  leased: Leased,
  giver: Owner,
  held: Share,
  gifts: [Gift],
) -> List<Receipt> {
  proved require is_in_step(owners.shares, leased)
  claim lists_parties(result, owners.shares, giver, gifts)
  claim every receipt in result {
    receipt.before == share_in(owners, leased, receipt.owner)
      and receipt.received.is_in_proportion_to(held)
  }

  nothing = Fraction.whole(0)
  var received = Map<Owner, Fraction>()
  received[giver] = nothing
  for at, gift in gifts {
    invariant received.size > 0 and received.keys()[0] == giver
    invariant are_receipts(received, gifts[..at])
    invariant every i in 0..at { received.has(gifts[i].receiver) }

    spec earlier = received
    edit sum = received.get_or_insert(gift.receiver, nothing)
    sum = sum.add(gift.amount)
    proof one_more_receipt(earlier, received, gifts[..at], gift)
  }

  received.map((owner, sum) => Receipt {
    owner,
    before: share_in(owners, leased, owner),
    received: held.resized(sum),
  })
}

// `owners` has the shares after the transfer, so no total has to be added up again.
fn parties_of(take receipts: List<Receipt>, owners: Ownership, giver: Owner) -> List<Party> {
  proved require are_sums(receipts, owners.shares, giver)
  claim are_parties_of(old receipts, result, owners.shares, giver)

  var parties = List<Party>()
  parties.reserve(receipts.size)
  for receipt in take receipts {
    Receipt { owner, before, received } = take receipt
    total = owners.share_of(owner)
    after = if owner == giver { before.resized(total) } else { before.joined(received, total) }
    parties.push(Party { change: Change { owner, before, after }, received })
  }

  parties
}

// Returns the working with only the giver and these owners as its parties.
pub fn Conveyance.only_for(self, owners: Set<Owner>) -> Conveyance {
  from self

  parties = @parties.filter(party => {
    party.change.owner == @transfer.giver or owners.has(party.change.owner)
  })

  Conveyance { transfer: @transfer, amounts: @amounts, conveyed: @conveyed, parties }
}
