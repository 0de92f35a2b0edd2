// Follows a tract's transfers and leases from its first owner, and keeps the working of each one.
part history, proofs/chain, proofs/parts, proofs/histories

import time
import ./change { Change, Leased, begin_with, is_in_step, share_in, shows }
import ./conveyance { Conveyance, Party, convey, is_moved }
import ./fraction { Fraction }
import ./ledger { Event, Grant, Lease, Tract, Transfer }
import ./ownership { Owner, Ownership, Shares, share }
import ./rates { Share }
import ./ratio { Ratio }
import ./refusal { Objection, Reason, Refusal }
import ./rules { Measure }
import ./signing { is_signed, sign }
import ./step { Step }

// A tract, as far as it has been followed. Its first events have a step each, in order.
pub type Title {
  pub readonly tract: read Tract,
  pub readonly ownership: Ownership,
  pub readonly steps: List<Step>,
  leased: Leased,
  histories: Histories,
}
  // The shares and parts are what those events leave, and each step shows its event.
  claim are_shares_at(@tract, @steps.size, @ownership.shares)
  claim are_parts_at(@tract, @steps.size, @ownership, @leased)
  claim is_chain_of(@tract, @steps)
  // Nobody has ever held less than nothing, or more than the whole tract.
  claim is_bounded(@tract, @steps.size)
  claim @steps.size <= @tract.events.size and rules.is_accepted(@tract, @steps.size)
  claim @tract.is_in_order() and is_index_of(@steps, @histories)

// The tract as if only the events that have a step had been entered.
pub spec fn Title.followed(self) -> Tract {
  Tract { ..@tract, events: @tract.events[..@steps.size] }
}

pub spec fn tracts_of(titles: [Title]) -> [Tract] { titles.map(title => title.followed()) }

pub spec fn are_of(titles: [Title], tracts: [Tract]) -> Bool {
  titles.size == tracts.size and every at, tract in tracts { titles[at].tract == tract }
}

// Follows the events up to the end of that day, or with no day, all of them.
pub fn follow(tract: Tract, day: time.Date? = none) -> Title fails Refusal {
  proved require tract.is_in_order()
  claim succeeds == rules.is_accepted_by(tract, day)
  claim if succeeds {
    result.tract == tract and rules.is_as_of(result.followed(), tract, day)
  }

  claim if fails Refusal(refusal) {
    any at in 0..tract.events.size { refusal.is_at(tract, at) }
  }

  var title = Title(tract)
  title.advance_to(day)
  title
}

// If an event up to the end of that day is refused, the title stops just before it.
pub fn follow_until_refused(tract: Tract, day: time.Date) -> Title {
  proved require tract.is_in_order()
  claim result.tract == tract and result.is_as_far_as_allowed(day)

  var title = Title(tract)
  title.advance_to(day) catch Refusal(_) {}
  title
}

pub spec fn Title.is_as_far_as_allowed(self, day: time.Date) -> Bool {
  @reaches(day) or rules.is_refused_at(@tract, @steps.size)
}

// Returns the title before any event, when the first owner holds all of the tract.
pub fn Title.new(tract: Tract) -> Title {
  proved require tract.is_in_order()
  claim result.tract == tract and result.steps.is_empty()

  (owners, leased) = (Ownership(tract.first_owner), Leased())
  proof first_parts(tract, owners, leased)
  proof still_bounded(tract, 0, owners, leased)
  Title { tract, ownership: owners, steps: [], leased, histories: Histories() }
}

pub fn Title.next_event(self) -> read Event? { @tract.events.get(@steps.size) }

// Returns whether every event up to the end of that day has a step.
pub fn Title.reaches(self, day: time.Date?) -> Bool {
  claim result
    == every at in @steps.size..@tract.events.size { rules.is_later(@tract.events[at], day) }

  next = @next_event() else return true
  day is some(last_day) and next.date.is_after(last_day)
}

// Stops at the first event that's refused, since every later one may depend on it.
fn Title.advance_to(edit self, day: time.Date?) fails Refusal {
  claim @tract == old @tract and succeeds == @reaches(day)
  claim every at in old @steps.size..@steps.size { not rules.is_later(@tract.events[at], day) }
  claim if fails Refusal(refusal) { refusal.is_at(@tract, @steps.size) }

  while not @reaches(day) { @take_step() }
}

fn Title.take_step(edit self) fails Refusal {
  proved require @steps.size < @tract.events.size
  claim @tract == old @tract and @steps.size == old @steps.size + Int(succeeds)
  claim if fails Refusal(refusal) { refusal.is_at(@tract, @steps.size) }

  (tract, at) = (@tract, @steps.size)
  event = tract.events[at]
  spec (start, was_leased) = (@ownership, @leased)
  step = work_out(
    event,
    edit @ownership,
    @leased,
    proof_only(tract),
    proof_only(at),
  ) catch objection {
    Objection { owner, reason } = take objection
    earlier_lines = lines_of(@steps, @histories, owner)
    fail Refusal { tract_name: tract.name, event, owner, reason, earlier_lines }
  }

  keep_leased(edit @leased, step)
  proof next_parts(tract, at, step, start, @ownership, was_leased, @leased)

  // No share is above the total of 1, and no part is above its share.
  proof still_bounded(tract, at + 1, @ownership, @leased)
  record(edit @histories, @steps, step)
  @steps.push(step)
}

fn work_out(
  event: Event,
  edit owners: Ownership,
  leased: Leased,
  tract: ProofOnly<Tract>,
  at: ProofOnly<Int>,
) -> Step fails Objection {
  from event

  proved require 0 <= at < tract.events.size and event == tract.events[at]
  proved require are_shares_at(tract, at, owners.shares) and are_parts_at(tract, at, owners, leased)
  claim fails == rules.is_refused_at(tract, at)
  claim if fails Objection(objection) {
    objection.is_at(tract, at) and identical(owners.shares, old owners.shares)
  }

  claim if succeeds {
    are_shares_at(tract, at + 1, owners.shares)
      and is_step_at(tract, at, result)
      and shows(result.changes(), old owners.shares, owners.shares)
  }

  spec start = owners
  match event.act {
    :transfer(transfer) => {
      spec (held, exact) =
        (share(start.shares, transfer.giver), rules.share_at(tract, at, transfer.giver))
      proof same_refusal(transfer, held, exact)
      conveyance = convey(transfer, edit owners, leased) catch reason {
        proof same_reason(reason, transfer, held, exact)
        fail Objection { owner: transfer.giver, reason }
      }

      spec worked = conveyance
      step = Step(event, :transfer(conveyance))
      proof one_more_step(tract, at, worked, step, start, leased, owners.shares)
      step
    }
    :lease(lease) => {
      proof same_signers(tract, at, owners.shares)
      step = Step(event, :lease(sign(lease, owners, leased)))
      proof one_more_lease(tract, at, lease, step, owners, leased)
      step
    }
  }
}

fn keep_leased(edit leased: Leased, step: Step) {
  claim are_kept(old leased, leased, step.changes())

  for at in 0..step.change_count() {
    invariant are_kept(old leased, leased, step.changes()[..at])

    change = step.change_at(at)
    if change.after.has_lease() {
      leased[change.owner] = change.after
    } else {
      _ = leased.swap_remove(change.owner)
    }
  }
}

spec fn are_shares_at(tract: Tract, count: Int, shares: Shares) -> Bool {
  0 <= count <= tract.events.size and every owner: Owner {
    share(shares, owner).equals(rules.share_at(tract, count, owner))
  }
}

spec fn are_parts_at(tract: Tract, count: Int, owners: Ownership, leased: Leased) -> Bool {
  is_in_step(owners.shares, leased) and every owner: Owner {
    is_share_at(tract, count, owner, share_in(owners, leased, owner))
  }
}

// Its total and its parts are what the tract's first `count` events leave that owner.
spec fn is_share_at(tract: Tract, count: Int, owner: Owner, held: Share) -> Bool {
  0 <= count <= tract.events.size
    and held.total.value().equals(rules.share_at(tract, count, owner))
    and every measure: Measure {
      held.measured(measure).equals(rules.measured_at(tract, count, owner, measure))
    }
}

spec fn is_bounded(tract: Tract, count: Int) -> Bool {
  count <= tract.events.size and every at in 0..=count {
    every owner: Owner {
      held = rules.share_at(tract, at, owner)
      held.is_from_zero_to_one() and every measure: Measure {
        counted = rules.measured_at(tract, at, owner, measure)
        counted.top >= 0 and counted.is_at_most(held)
      }
    }
  }
}

spec fn is_chain_of(tract: Tract, steps: [Step]) -> Bool {
  every at, step in steps { is_step_at(tract, at, step) }
}

// The step has each party's shares on both sides of that event, and nobody else's has changed.
spec fn is_step_at(tract: Tract, at: Int, step: Step) -> Bool {
  0 <= at < tract.events.size
    and step.event == tract.events[at]
    and every change in step.changes() {
      is_share_at(tract, at, change.owner, change.before)
        and is_share_at(tract, at + 1, change.owner, change.after)
    }
    and every owner: Owner {
      step.changes().any(change => change.owner == owner) or is_untouched(tract, at, owner)
    }
}
