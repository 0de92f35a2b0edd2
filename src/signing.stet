// Works out one lease, which changes its signers' rates and nobody's share.
import ./change { Change, Leased, begin_with, is_in_step, share_in }
import ./ledger { Lease }
import ./ownership { Owner, Ownership, share }
import ./rates { Share }
import ./refusal { Objection }

// A lease has a change for each signer.
pub type Signing { pub readonly lease: read Lease, pub readonly changes: List<Change> }
  claim every change in @changes { is_signed(change, @lease) }

// The signer holds just what they did, and all of it is at the lease's rate.
pub spec fn is_signed(change: Change, lease: Lease) -> Bool {
  lease.signers.has(change.owner)
    and change.after.total == change.before.total
    and change.after.is_all_at(lease.royalty)
}

pub fn sign(lease: Lease, owners: Ownership, leased: Leased) -> Signing fails Objection {
  from lease

  proved require is_in_step(owners.shares, leased)

  spec refused = lease.signers.find_where(signer => share(owners.shares, signer).top == 0)
  claim fails == (refused is not none)
  claim if fails Objection(objection) {
    refused is some(at)
      and objection.owner == lease.signers[at]
      and objection.reason is :share_of_nothing
  }

  claim if succeeds {
    result.lease == lease
      and result.changes.size == lease.signers.size
      and begin_with(result.changes, owners, leased)
      and every at, change in result.changes { change.owner == lease.signers[at] }
  }

  var changes = List<Change>()
  for at, owner in lease.signers {
    invariant changes.size == at and begin_with(changes, owners, leased)
    invariant every i, change in changes {
      change.owner == lease.signers[i] and is_signed(change, lease)
    }

    invariant every i in 0..at { share(owners.shares, lease.signers[i]).top != 0 }

    before = share_in(owners, leased, owner)
    if before.total.is_zero() { fail Objection { owner, reason: :share_of_nothing } }
    after = Share.leased(before.total, lease.royalty)
    changes.push(Change { owner, before, after })
  }

  Signing { lease, changes }
}

// Returns the working with only these owners' changes.
pub fn Signing.only_for(self, owners: Set<Owner>) -> Signing {
  from self

  Signing { lease: @lease, changes: @changes.filter(change => owners.has(change.owner)) }
}
