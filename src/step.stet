// One step in a chain of title, whether it's a transfer or a lease.
import ./change { Change }
import ./conveyance { Conveyance, changes_of }
import ./ledger { Event }
import ./ownership { Owner }
import ./signing { Signing }

pub type Step { pub readonly event: read Event, pub readonly working: Working }
  claim @working.is_of(@event)

pub type Working = transfer(Conveyance) | lease(Signing)

spec fn Working.is_of(self, event: Event) -> Bool {
  match self {
    :transfer(conveyance) => event.act == :transfer(conveyance.transfer)
    :lease(signing) => event.act == :lease(signing.lease)
  }
}

pub fn Step.new(event: Event, take working: Working) -> Step {
  proved require working.is_of(event)

  Step { event, working }
}

// The code reads these in place, by `change_count` and `change_at`.
pub spec fn Step.changes(self) -> [Change] {
  match @working {
    :transfer(conveyance) => changes_of(conveyance.parties)
    :lease(signing) => signing.changes
  }
}

pub fn Step.change_count(self) -> Size {
  claim result == @changes().size

  match @working {
    :transfer(conveyance) => conveyance.parties.size
    :lease(signing) => signing.changes.size
  }
}

pub fn Step.change_at(self, at: Size) -> read Change {
  claim at < @changes().size and result == @changes()[at]

  match @working {
    :transfer(conveyance) => conveyance.parties[at].change
    :lease(signing) => signing.changes[at]
  }
}

pub fn Step.involves(self, owners: Set<Owner>) -> Bool {
  any at in 0..@change_count() { owners.has(@change_at(at).owner) }
}

// Returns the step with only these owners' changes, and any giver's.
pub fn Step.only_for(self, owners: Set<Owner>) -> Step {
  from self

  working: Working = match @working {
    :transfer(conveyance) => :transfer(conveyance.only_for(owners))
    :lease(signing) => :lease(signing.only_for(owners))
  }

  Step { event: @event, working }
}
