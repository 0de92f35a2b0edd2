// Turns shares of tracts into a royalty interest in a well.
part proofs/interest

import time
import ./fraction { Fraction }
import ./ledger { Parcel, Royalty, Well }
import ./ownership { Owner }
import ./rates { Part, Share }
import ./ratio { Ratio }
import ./rules { Leases, Measure, Question }
import ./title { Title }

// One part of an owner's share of one of a well's tracts.
pub data Holding { parcel: read Parcel, part: Part }
type Holdings = Map<Owner, List<Holding>>

// What no lease covers earns the well's rate for that tract.
pub fn Holding.royalty(self) -> Royalty { @part.rate else @parcel.royalty }

// `earnings` has what each holding earns, and `total` is their sum.
pub type Interest {
  pub readonly holdings: List<Holding>,
  pub readonly earnings: List<Fraction>,
  pub readonly total: Fraction,
}
  // Nobody is owed more than the well produces.
  claim @total.value().is_from_zero_to_one()

// The total is the exact interest, and the working is true and adds up to it. At the well's own
// rates, the same holdings come to the interest without leases.
pub spec fn Interest.answers(self, question: Question) -> Bool {
  @total.value().equals(question.interest())
    and @adds_up(question.well)
    and every holding in @holdings { holding.is_in(question) }
    and total_due(question.well, @holdings, :left_out).equals(question.interest_without_leases())
    and question.interest_without_leases().is_at_most(ratio.whole(1))
}

spec fn Interest.adds_up(self, well: Well) -> Bool {
  @total.value().equals(total_due(well, @holdings, :counted))
    and @earnings.size == @holdings.size
    and every at, holding in @holdings {
      @earnings[at].value().equals(due(well, holding, :counted))
    }
}

spec fn Holding.is_in(self, question: Question) -> Bool {
  question.well.parcels.has(@parcel)
    and @part.amount.value().equals(question.measured(@parcel, :part_at(@part.rate)))
}

// Returns the interest of everyone who has one, after all the transfers.
pub fn current(well: Well, titles: [Title]) -> List<(Owner, Interest)> {
  claim every entry in result { entry.1.answers(asked(well, titles, entry.0, none)) }
  claim every owner: Owner {
    result.any(entry => entry.0 == owner) or asked(well, titles, owner, none).interest().top == 0
  }

  var holdings = Holdings()
  for at in 0..well.parcels.size {
    invariant are_everyones(holdings, well, titles, at)

    add_holdings(edit holdings, well, titles, at)
  }

  spec found = holdings
  var interests = List<(Owner, Interest)>()
  for at, (owner, held) in holdings.into_list() {
    invariant interests.size == at and every i, entry in interests {
      entry.0 == found.keys()[i] and entry.1.answers(asked(well, titles, entry.0, none))
    }

    proof at_most_one(well, titles, owner, none, held)
    interests.push((owner, Interest(well, held)))
    proof all_parcels(asked(well, titles, owner, none), interests[at].1)
  }

  interests
}

// Adds everyone's holdings in the well's parcel at that position.
fn add_holdings(edit holdings: Holdings, well: Well, titles: [Title], at: Size) {
  from well

  proved require at < well.parcels.size and are_everyones(holdings, well, titles, at)
  claim are_everyones(holdings, well, titles, at + 1)

  parcel = well.parcels[at]
  tract_title = titles[Int(parcel.tract)]
  shares = tract_title.ownership.shares
  for owner, total in shares {
    invariant every one: Owner {
      count = if _rest.has(one) or ownership.share(shares, one).top == 0 { at } else { at + 1 }
      cover_parcels(held_by(holdings, one), asked(well, titles, one, none), count)
    }

    if total.is_zero() { continue }
    spec question = asked(well, titles, owner, none)
    add_parts(
      edit holdings.get_or_insert(owner, []),
      parcel,
      tract_title.share_now(owner, total),
      proof_only(question),
      proof_only(at),
    )
  }

  prove every owner: Owner {
    cover_parcels(held_by(holdings, owner), asked(well, titles, owner, none), at + 1)
  } by {
    if ownership.share(shares, owner).top == 0 {
      holds_nothing(held_by(holdings, owner), well, titles, owner, at)
    }
  }
}

fn add_parts(
  edit holdings: List<Holding>,
  parcel: Parcel,
  share: Share,
  question: ProofOnly<Question>,
  at: ProofOnly<Int>,
) {
  from parcel

  proved require 0 <= at < question.well.parcels.size and parcel == question.well.parcels[at]
  proved require cover_parcels(holdings, question, at) and is_share_of(question, parcel, share)
  claim cover_parcels(holdings, question, at + 1)

  parts = share.parts()
  spec listed = parts
  for part in take parts { holdings.push(Holding { parcel, part }) }

  proof next_parcel(old holdings, holdings, question, at, share, listed)
}

// Returns one owner's interest at the end of that day.
pub fn on_date(well: Well, titles: [Title], owner: Owner, date: time.Date) -> Interest {
  from well

  spec question = asked(well, titles, owner, date)
  claim result.answers(question)

  var holdings = List<Holding>()
  for at, parcel in well.parcels {
    // The holdings so far earn what the parcels so far do.
    invariant cover_parcels(holdings, question, at)

    share = titles[Int(parcel.tract)].share_on(date, owner)
    add_parts(edit holdings, parcel, share, proof_only(question), proof_only(at))
  }

  proof at_most_one(well, titles, owner, date, holdings)
  Interest(well, holdings)
}

pub spec fn asked(well: Well, titles: [Title], owner: Owner, day: time.Date?) -> Question {
  Question { tracts: title.tracts_of(titles), well, owner, day }
}

fn Interest.new(well: Well, take holdings: List<Holding>) -> Interest {
  proved require total_due(well, holdings, :counted).is_at_most(ratio.whole(1))
  claim result.holdings == old holdings and result.adds_up(well)

  var earnings = List<Fraction>(), total = Fraction.whole(0)
  for at, holding in holdings {
    // The total so far is what's due for the holdings so far.
    invariant total.value().equals(total_due(well, holdings[..at], :counted))

    earning = earned(well, holding, holding.royalty())
    spec due_before = total_due(well, holdings[..at], :counted)
    proof ratio.sums_agree(total.value(), earning.value(), due_before, due(well, holding, :counted))
    total = total.add(earning)
    earnings.push(earning)
  }

  proof ratio.limits_chain(total.value(), total_due(well, holdings, :counted), ratio.whole(1))
  Interest { holdings, earnings, total }
}

// Returns what the interest would be with every lease left out.
pub fn Interest.without_leases(self, well: Well, question: ProofOnly<Question>) -> Fraction {
  proved require @answers(question) and question.well == well
  claim result.value().equals(question.interest_without_leases())
    and result.value().is_from_zero_to_one()

  if @holdings.all(holding => holding.part.rate is none) {
    proof no_leases(well, @holdings)
    proof true_without_leases(self, question, @total)
    return @total
  }

  var total = Fraction.whole(0)
  for at, holding in @holdings {
    // The total so far is what's due for the holdings so far, at the well's rates.
    invariant total.value().equals(total_due(well, @holdings[..at], :left_out))

    earning = earned(well, holding, holding.parcel.royalty)
    spec (sum, before) = (total.value(), total_due(well, @holdings[..at], :left_out))
    total = total.add(earning)
    proof ratio.same_sum(total.value(), sum, earning.value(), before, due(well, holding, :left_out))
  }

  total
}

fn earned(well: Well, holding: Holding, royalty: Royalty) -> Fraction {
  claim result.value()
    .equals(rules.due(well, holding.parcel, holding.part.amount.value().times(royalty.value())))

  // The part is the long number, so the short ones are combined first.
  participation = holding.parcel.acres.div(well.acres)
  rate = royalty.mul(participation)
  spec exact = holding.parcel.acres.value().over(well.acres.value())
  proof ratio.same_factor(rate.value(), royalty.value(), participation.value(), exact)
  holding.part.amount.mul(rate)
}

spec fn due(well: Well, holding: Holding, leases: Leases) -> Ratio {
  Holding { parcel, part } = holding
  rate = if leases is :counted { part.rate } else { none }
  rules.due(well, parcel, Measure.royalty(parcel.royalty).of(part.amount.value(), rate))
}

spec fn total_due(well: Well, holdings: [Holding], leases: Leases) -> Ratio {
  last = holdings.last() else return ratio.whole(0)
  total_due(well, holdings[..holdings.size - 1], leases).plus(due(well, last, leases))
}
