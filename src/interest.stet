// Turns shares of tracts into a royalty interest in a well.
import time
import ./fraction { Fraction }
import ./ledger { Lease, Well }
import ./ownership { Owner }
import ./ratio { Ratio }
import ./title { Title }

// An owner's share of one of a well's tracts.
pub data Holding { lease: read Lease, share: Fraction }

// `parts` has what each holding earns, and `total` is their sum.
pub data Interest { holdings: List<Holding>, parts: List<Fraction>, total: Fraction }

// Returns the interest of everyone who has one, after all the transfers.
pub fn current(well: Well, titles: [Title]) -> List<(Owner, Interest)> {
  var holdings = Map<Owner, List<Holding>>()
  for lease in well.leases {
    for owner, share in titles[Int(lease.tract)].ownership.shares {
      if not share.is_zero() {
        holdings.get_or_insert(owner, []).push(Holding { lease, share })
      }
    }
  }

  var interests = List<(Owner, Interest)>()
  for (owner, held) in holdings.into_list() { interests.push((owner, Interest(well, held))) }
  interests
}

// Returns one owner's interest at the end of that day.
pub fn on_date(well: Well, titles: [Title], owner: Owner, date: time.Date) -> Interest {
  var holdings = List<Holding>()
  for lease in well.leases {
    share = titles[Int(lease.tract)].share_on(date, owner)
    if not share.is_zero() { holdings.push(Holding { lease, share }) }
  }

  Interest(well, holdings)
}

fn Interest.new(well: Well, take holdings: List<Holding>) -> Interest {
  claim result.total.value().equals(total_due(well, old holdings))
  claim result.holdings == old holdings and result.parts.size == result.holdings.size
  claim every at, holding in result.holdings { result.parts[at].value().equals(due(well, holding)) }

  var parts = List<Fraction>(), total = Fraction.whole(0)
  for at, holding in holdings {
    // The total so far is what's due for the holdings so far.
    invariant total.value().equals(total_due(well, holdings[..at]))

    part = earned(well, holding)
    spec due_before = total_due(well, holdings[..at])
    proof ratio.sums_agree(total.value(), part.value(), due_before, due(well, holding))
    total = total.add(part)
    parts.push(part)
  }

  Interest { holdings, parts, total }
}

fn earned(well: Well, holding: Holding) -> Fraction {
  claim result.value().equals(due(well, holding))

  // The share is the long number, so the short ones are combined first.
  lease = holding.lease
  participation = lease.acres.div(well.acres)
  rate = lease.royalty.mul(participation)
  spec exact = lease.acres.value().over(well.acres.value())
  proof ratio.same_factor(rate.value(), lease.royalty.value(), participation.value(), exact)
  holding.share.mul(rate)
}

// The share of the tract, times the tract's part of the well's acres, times the royalty rate.
spec fn due(well: Well, holding: Holding) -> Ratio {
  participation = holding.lease.acres.value().over(well.acres.value())
  holding.share.value().times(participation.times(holding.lease.royalty.value()))
}

spec fn total_due(well: Well, holdings: [Holding]) -> Ratio {
  last = holdings.last() else return ratio.whole(0)
  total_due(well, holdings[..holdings.size - 1]).plus(due(well, last))
}
