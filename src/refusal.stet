// Why a transfer or a lease is refused.
import ./ledger { Event, Tract, Transfer }
import ./ownership { Owner, Shortfall }
import ./ratio { Ratio }
import ./rules

// `owner` is the giver or signer who holds too little, and `earlier_lines` are the earlier
// transfers that they had a part in.
pub data Refusal {
  tract_name: Text,
  event: Event,
  owner: Owner,
  reason: Reason,
  earlier_lines: List<Int>,
}

pub type Reason = too_much(Shortfall) | share_of_nothing

// Who holds too little, before it's known which event and tract to name.
pub data Objection { owner: Owner, reason: Reason }

// A refusal goes without a shortfall only if there is none.
pub spec fn Reason.explains(self, transfer: Transfer, held: Ratio) -> Bool {
  match self {
    :too_much(shortfall) => shortfall.is_between(held, rules.conveyed(transfer.grants, held))
    :share_of_nothing => held.top == 0 and rules.conveyed(transfer.grants, held).top == 0
  }
}

// The refusal is of the first event that the rules refuse, and has its true numbers.
pub spec fn Refusal.is_at(self, tract: Tract, at: Int) -> Bool {
  0 <= at < tract.events.size
    and @tract_name == tract.name
    and @event == tract.events[at]
    and rules.is_accepted(tract, at)
    and not rules.is_accepted(tract, at + 1)
    and Objection { owner: @owner, reason: @reason }.is_at(tract, at)
}

// It names a transfer's giver, or the first of a lease's signers who holds nothing.
pub spec fn Objection.is_at(self, tract: Tract, at: Int) -> Bool {
  require 0 <= at < tract.events.size

  match tract.events[at].act {
    :transfer(transfer) =>
      @owner == transfer.giver and @reason.explains(transfer, rules.share_at(tract, at, @owner))
    :lease(lease) => @reason is :share_of_nothing and any i, signer in lease.signers {
      signer == @owner
        and rules.share_at(tract, at, signer).top == 0
        and every j in 0..i { rules.share_at(tract, at, lease.signers[j]).top != 0 }
    }
  }
}
