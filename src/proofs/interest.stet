part of interest

// The holdings are true, and earn what the well's first `count` parcels do.
spec fn cover_parcels(holdings: [Holding], question: Question, count: Int) -> Bool {
  0 <= count <= question.well.parcels.size
    and every leases: Leases {
      total_due(question.well, holdings, leases)
        .equals(question.earned_by(question.well.parcels[..count], leases))
    }
    and every holding in holdings { holding.is_in(question) }
}

// Its total and its parts are what the question's owner has of the parcel's tract.
spec fn is_share_of(question: Question, parcel: Parcel, share: Share) -> Bool {
  share.total.value().equals(question.share(parcel)) and every measure: Measure {
    share.measured(measure).equals(question.measured(parcel, measure))
  }
}

// Each part adds one holding.
spec fn adds_holdings(
  earlier: [Holding],
  holdings: [Holding],
  parcel: Parcel,
  parts: [Part],
) -> Bool {
  holdings.size == earlier.size + parts.size
    and holdings[..earlier.size] == earlier
    and every at in earlier.size..holdings.size {
      holdings[at].parcel == parcel and holdings[at].part == parts[at - earlier.size]
    }
}

spec fn royalty_on(parts: [Part], parcel: Parcel, leases: Leases) -> Ratio {
  match leases {
    :counted => rates.measured(parts, :royalty(parcel.royalty))
    :left_out => rates.measured(parts, :size).times(parcel.royalty.value())
  }
}

spec fn held_by(holdings: Holdings, owner: Owner) -> [Holding] {
  if holdings.get(owner) is some(held) { held } else { [] }
}

spec fn are_everyones(holdings: Holdings, well: Well, titles: [Title], count: Int) -> Bool {
  every owner: Owner {
    cover_parcels(held_by(holdings, owner), asked(well, titles, owner, none), count)
  }
}

proof fn one_more_royalty(parts: [Part], parcel: Parcel, leases: Leases) {
  require parts.size > 0

  (earlier, last) = (parts[..parts.size - 1], parts[parts.size - 1])
  rate = if leases is :counted { last.rate } else { none }
  extra = Measure.royalty(parcel.royalty).of(last.amount.value(), rate)

  claim royalty_on(parts, parcel, leases).equals(royalty_on(earlier, parcel, leases).plus(extra))

  prove rates.measured(parts, :size) == rates.measured(earlier, :size).plus(last.amount.value())
}

proof fn dues_add_up(
  well: Well,
  earlier: [Holding],
  holdings: [Holding],
  parcel: Parcel,
  parts: [Part],
  leases: Leases,
) {
  require adds_holdings(earlier, holdings, parcel, parts)
  decreases parts.size
  claim total_due(well, holdings, leases).equals(
    total_due(well, earlier, leases)
      .plus(rules.due(well, parcel, royalty_on(parts, parcel, leases)))
  )

  if parts.last() is some(last) {
    (some_parts, some_holdings) = (parts[..parts.size - 1], holdings[..holdings.size - 1])
    extra = Measure.royalty(parcel.royalty)
      .of(last.amount.value(), if leases is :counted { last.rate } else { none })
    dues_add_up(well, earlier, some_holdings, parcel, some_parts, leases)
    prove total_due(well, holdings, leases)
      == total_due(well, some_holdings, leases).plus(rules.due(well, parcel, extra))
    one_more_royalty(parts, parcel, leases)
    ratio.one_more_product(
      total_due(well, some_holdings, leases),
      total_due(well, earlier, leases),
      royalty_on(some_parts, parcel, leases),
      extra,
      royalty_on(parts, parcel, leases),
      parcel.acres.value().over(well.acres.value()),
    )
  } else {
    prove holdings == earlier
  }
}

proof fn true_royalty(
  question: Question,
  parcel: Parcel,
  share: Share,
  parts: [Part],
  leases: Leases,
) {
  require is_share_of(question, parcel, share), share.has_parts(parts)
  claim royalty_on(parts, parcel, leases).equals(question.royalty(parcel, leases))

  measure = Measure.royalty(parcel.royalty)
  ratio.equals_chain(
    rates.measured(parts, measure),
    share.measured(measure),
    question.measured(parcel, measure),
  )
  ratio.equals_chain(rates.measured(parts, :size), share.total.value(), question.share(parcel))
}

proof fn same_due(well: Well, parcel: Parcel, royalty: Ratio, same: Ratio) {
  require royalty.equals(same)
  claim rules.due(well, parcel, royalty).equals(rules.due(well, parcel, same))
}

proof fn next_parcel(
  earlier: [Holding],
  holdings: [Holding],
  question: Question,
  at: Int,
  share: Share,
  parts: [Part],
) {
  well = question.well

  require 0 <= at < well.parcels.size

  parcel = well.parcels[at]

  require cover_parcels(earlier, question, at), adds_holdings(earlier, holdings, parcel, parts)
  require is_share_of(question, parcel, share), share.has_parts(parts)

  claim cover_parcels(holdings, question, at + 1)

  prove every leases: Leases {
    total_due(well, holdings, leases).equals(question.earned_by(well.parcels[..at + 1], leases))
  } by {
    (royalty, exact) = (royalty_on(parts, parcel, leases), question.royalty(parcel, leases))
    dues_add_up(well, earlier, holdings, parcel, parts, leases)
    true_royalty(question, parcel, share, parts, leases)
    same_due(well, parcel, royalty, exact)
    ratio.same_sum(
      total_due(well, holdings, leases),
      total_due(well, earlier, leases),
      rules.due(well, parcel, royalty),
      question.earned_by(well.parcels[..at], leases),
      rules.due(well, parcel, exact),
    )
  }

  prove every i in earlier.size..holdings.size { holdings[i].is_in(question) } by {
    rates.each_is_whole(share, parts, i - earlier.size)
  }
}

proof fn royalty_is_bounded(
  well: Well,
  titles: [Title],
  owner: Owner,
  day: time.Date?,
  parcel: Parcel,
  leases: Leases,
) {
  question = asked(well, titles, owner, day)

  claim question.royalty(parcel, leases).is_from_zero_to_one()
  claim if question.share(parcel).top == 0 { question.royalty(parcel, leases).top == 0 }

  if titles.get(Int(parcel.tract)) is some(tract_title) {
    title.always_bounded(tract_title, day, owner, :royalty(parcel.royalty))
    ratio.limits_chain(
      question.measured(parcel, :royalty(parcel.royalty)),
      question.share(parcel),
      ratio.whole(1),
    )
    ratio.scaled_down(question.share(parcel), parcel.royalty.value())
  }
}

// A share of 0 needs no holding.
proof fn holds_nothing(holdings: [Holding], well: Well, titles: [Title], owner: Owner, at: Int) {
  question = asked(well, titles, owner, none)

  require 0 <= at < well.parcels.size, cover_parcels(holdings, question, at)
  require question.share(well.parcels[at]).top == 0

  claim cover_parcels(holdings, question, at + 1)

  parcel = well.parcels[at]
  prove every leases: Leases {
    total_due(well, holdings, leases).equals(question.earned_by(well.parcels[..at + 1], leases))
  } by {
    royalty_is_bounded(well, titles, owner, none, parcel, leases)
    ratio.adds_nothing(
      total_due(well, holdings, leases),
      question.earned_by(well.parcels[..at], leases),
      rules.due(well, parcel, question.royalty(parcel, leases)),
    )
  }
}

proof fn all_parcels(question: Question, found: Interest) {
  require cover_parcels(found.holdings, question, question.well.parcels.size),
    found.adds_up(question.well)
  require question.interest_without_leases().is_at_most(ratio.whole(1))

  claim found.answers(question)
}

proof fn at_most_one(
  well: Well,
  titles: [Title],
  owner: Owner,
  day: time.Date?,
  holdings: [Holding],
) {
  question = asked(well, titles, owner, day)

  require cover_parcels(holdings, question, well.parcels.size)

  claim total_due(well, holdings, :counted).is_at_most(ratio.whole(1))
  claim question.interest_without_leases().is_at_most(ratio.whole(1))

  prove every leases: Leases {
    question.earned_by(well.parcels, leases).is_at_most(ratio.whole(1))
  } by {
    prove every parcel in well.parcels {
      question.royalty(parcel, leases).is_from_zero_to_one()
    } by {
      royalty_is_bounded(well, titles, owner, day, parcel, leases)
    }

    at_most_acres(question, well.parcels, leases)
    pooled = ledger.pooled_acres(well.parcels).over(well.acres.value())
    ratio.limits_chain(question.earned_by(well.parcels, leases), pooled, ratio.whole(1))
  }

  ratio.limits_chain(total_due(well, holdings, :counted), question.interest(), ratio.whole(1))
}

// No share or rate is above 1, so parcels earn at most their part of the well's acres.
proof fn at_most_acres(question: Question, parcels: [Parcel], leases: Leases) {
  size = question.well.acres.value()

  require every parcel in parcels { question.royalty(parcel, leases).is_from_zero_to_one() }

  claim question.earned_by(parcels, leases).is_at_most(ledger.pooled_acres(parcels).over(size))

  if parcels.last() is some(last) {
    earlier = parcels[..parcels.size - 1]
    acres = ledger.pooled_acres(earlier)
    part = last.acres.value().over(size)
    at_most_acres(question, earlier, leases)
    ratio.scaled_down(question.royalty(last, leases), part)
    ratio.limits_add(
      question.earned_by(earlier, leases),
      rules.due(question.well, last, question.royalty(last, leases)),
      acres.over(size),
      part,
    )
    ratio.quotients_add_up(acres, last.acres.value(), size)
    ratio.limits_chain(
      question.earned_by(parcels, leases),
      acres.over(size).plus(part),
      ledger.pooled_acres(parcels).over(size),
    )
  }
}

proof fn no_leases(well: Well, holdings: [Holding]) {
  require every holding in holdings { holding.part.rate is none }
  claim total_due(well, holdings, :counted) == total_due(well, holdings, :left_out)

  if holdings.size > 0 { no_leases(well, holdings[..holdings.size - 1]) }
}

proof fn true_without_leases(found: Interest, question: Question, total: Fraction) {
  due = total_due(question.well, found.holdings, :left_out)

  require found.answers(question), total.value().equals(due)

  claim total.value().equals(question.interest_without_leases()),
    total.value().is_from_zero_to_one()

  ratio.equals_chain(total.value(), due, question.interest_without_leases())
  ratio.limits_chain(total.value(), question.interest_without_leases(), ratio.whole(1))
}

pub proof fn answers_both(earned: Interest, a: Question, b: Question) {
  require earned.answers(a), a.is_like(b)
  claim earned.answers(b)

  rules.same_earnings(a, b, a.well.parcels.size, :counted)
  rules.same_earnings(a, b, a.well.parcels.size, :left_out)
}
