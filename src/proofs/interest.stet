part of interest

// The holdings are true, and earn what the well's first `count` parcels do.
spec fn stand_for(holdings: [Holding], question: Question, count: Int) -> Bool {
  0 <= count <= question.well.parcels.size
    and total_due(question.well, holdings, :counted)
      .equals(question.earned_by(question.well.parcels[..count], :counted))
    and every holding in holdings { holding.is_in(question) }
}

spec fn held_by(holdings: Holdings, owner: Owner) -> [Holding] {
  if holdings.get(owner) is some(held) { held } else { [] }
}

spec fn are_everyones(holdings: Holdings, well: Well, titles: [Title], count: Int) -> Bool {
  every owner: Owner {
    stand_for(held_by(holdings, owner), asked(well, titles, owner, none), count)
  }
}

proof fn all_parcels(question: Question, found: Interest) {
  require stand_for(found.holdings, question, question.well.parcels.size),
    found.adds_up(question.well)

  claim found.answers(question)
}

proof fn at_most_one(
  well: Well,
  titles: [Title],
  owner: Owner,
  day: time.Date?,
  holdings: [Holding],
) {
  question = asked(well, titles, owner, day)

  require stand_for(holdings, question, well.parcels.size)

  claim total_due(well, holdings, :counted).is_at_most(ratio.whole(1))

  prove every parcel in well.parcels { question.share(parcel).is_from_zero_to_one() } by {
    if titles.get(Int(parcel.tract)) is some(tract_title) {
      title.always_bounded(tract_title, day, owner)
    }
  }

  at_most_acres(question, well.parcels)
  pooled = ledger.pooled_acres(well.parcels).over(well.acres.value())
  ratio.limits_chain(question.interest(), pooled, ratio.whole(1))
  ratio.limits_chain(total_due(well, holdings, :counted), question.interest(), ratio.whole(1))
}

// No share or rate is above 1, so parcels earn at most their part of the well's acres.
proof fn at_most_acres(question: Question, parcels: [Parcel]) {
  size = question.well.acres.value()

  require every parcel in parcels { question.share(parcel).is_from_zero_to_one() }

  claim question.earned_by(parcels, :counted).is_at_most(ledger.pooled_acres(parcels).over(size))

  if parcels.last() is some(last) {
    earlier = parcels[..parcels.size - 1]
    acres = ledger.pooled_acres(earlier)
    part = last.acres.value().over(size)
    at_most_acres(question, earlier)
    scaled_down(question.share(last), part, last.royalty.value())
    ratio.limits_add(
      question.earned_by(earlier, :counted),
      rules.due(question.well, last, question.share(last)),
      acres.over(size),
      part,
    )
    parts_add_up(acres, last.acres.value(), size)
    ratio.limits_chain(
      question.earned_by(parcels, :counted),
      acres.over(size).plus(part),
      ledger.pooled_acres(parcels).over(size),
    )
  }
}

proof fn scaled_down(share: Ratio, part: Ratio, rate: Ratio) {
  require share.is_from_zero_to_one(), rate.is_from_zero_to_one(), part.top >= 0
  claim share.times(part.times(rate)).is_at_most(part)

  prove share.top * rate.top <= share.bottom * rate.bottom
}

proof fn parts_add_up(a: Ratio, b: Ratio, size: Ratio) {
  require size.top > 0
  claim a.over(size).plus(b.over(size)).equals(a.plus(b).over(size))
}
