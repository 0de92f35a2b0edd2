// One owner's share and its parts, on both sides of a transfer or a lease.
import ./ownership { Owner, Ownership, Shares, share }
import ./rates { Share }

pub data Change { owner: Owner, before: Share, after: Share }

pub spec fn begin_with(changes: [Change], owners: Ownership, leased: Leased) -> Bool {
  every change in changes { change.before == share_in(owners, leased, change.owner) }
}

// The changes have the real shares, and leave out nobody whose share has changed.
pub spec fn shows(changes: [Change], start: Shares, end: Shares) -> Bool {
  every change in changes {
    change.before.total.value() == share(start, change.owner)
      and change.after.total.value() == share(end, change.owner)
  }
    and every owner: Owner {
      changes.any(change => change.owner == owner) or share(end, owner) == share(start, owner)
    }
}

// The shares that have a leased part. Everyone else's is all at the well's rate.
pub type Leased = Map<Owner, Share>

pub fn share_in(owners: Ownership, leased: Leased, owner: Owner) -> Share {
  leased.get(owner) else Share.unleased(owners.share_of(owner))
}

// Each leased share has the total that the tract's ownership gives it.
pub spec fn is_in_step(shares: Shares, leased: Leased) -> Bool {
  every owner: Owner {
    if leased.get(owner) is some(held) { held.total.value() == share(shares, owner) }
  }
}
