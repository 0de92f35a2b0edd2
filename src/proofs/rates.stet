part of rates

spec fn comes_before(part: Part, later: Part) -> Bool {
  rules.rank(part.rate).is_below(rules.rank(later.rate))
}

proof fn far_apart(parts: [Part], i: Int, j: Int) {
  require are_in_order(parts), 0 <= i < j < parts.size
  decreases j
  claim comes_before(parts[i], parts[j])

  if i < j - 1 { far_apart(parts, i, j - 1) }
}

spec fn Part.is_at(self, rate: Rate) -> Bool { rules.rank(@rate).equals(rules.rank(rate)) }

// What's at a rate is the one part that has it, or nothing.
spec fn amount_found(parts: [Part], rate: Rate, at: Int) -> Ratio {
  if 0 <= at < parts.size and parts[at].is_at(rate) {
    parts[at].amount.value()
  } else {
    ratio.whole(0)
  }
}

proof fn only_match(parts: [Part], rate: Rate, at: Int) {
  require every i, part in parts { i == at or not part.is_at(rate) }
  claim measured(parts, :part_at(rate)).equals(amount_found(parts, rate, at))

  if parts.last() is some(last) {
    earlier = parts[..parts.size - 1]
    only_match(earlier, rate, at)
    ratio.add_to_both(
      measured(earlier, :part_at(rate)),
      amount_found(earlier, rate, at),
      Measure.part_at(rate).of(last.amount.value(), last.rate),
    )
  }
}

// Only the first part that isn't below a rate can be at it.
proof fn found_at(parts: [Part], rate: Rate, at: Int) {
  require are_in_order(parts), 0 <= at <= parts.size
  require at == 0 or rules.rank(parts[at - 1].rate).is_below(rules.rank(rate))
  require at == parts.size or rules.rank(rate).is_at_most(rules.rank(parts[at].rate))
  claim measured(parts, :part_at(rate)).equals(amount_found(parts, rate, at))

  prove every i, part in parts {
    if i < at - 1 { not part.is_at(rate) }
  } by {
    far_apart(parts, i, at - 1)
  }

  prove every i, part in parts {
    if i > at { not part.is_at(rate) }
  } by {
    far_apart(parts, at, i)
  }

  only_match(parts, rate, at)
}

spec fn are_scaled(parts: [Part], scaled: [Part], factor: Ratio) -> Bool {
  scaled.size == parts.size and every at, part in parts {
    scaled[at].rate == part.rate
      and scaled[at].amount.value().equals(part.amount.value().times(factor))
  }
}

proof fn measures_scale(parts: [Part], scaled: [Part], factor: Ratio, measure: Measure) {
  require are_scaled(parts, scaled, factor)
  claim measured(scaled, measure).equals(measured(parts, measure).times(factor))

  if parts.last() is some(last) {
    at = parts.size - 1
    measures_scale(parts[..at], scaled[..at], factor, measure)
    ratio.scale_one_more(
      measured(parts[..at], measure),
      last.amount.value(),
      measure.weight(last.rate),
      factor,
      measured(scaled[..at], measure),
      scaled[at].amount.value(),
    )
  }
}

proof fn keeps_proportions(
  parts: [Part],
  scaled: [Part],
  from: Fraction,
  to: Fraction,
  factor: Ratio,
) {
  require are_parts_of(parts, from), are_scaled(parts, scaled, factor)
  require from.value().top > 0, factor.equals(to.value().over(from.value()))
  claim are_parts_of(scaled, to)
  claim every measure: Measure {
    measured(scaled, measure).times(from.value()).equals(measured(parts, measure).times(to.value()))
  } by {
    measures_scale(parts, scaled, factor, measure)
    ratio.same_proportion(
      measured(parts, measure),
      measured(scaled, measure),
      from.value(),
      to.value(),
      factor,
    )
  }

  ratio.same_proportion(
    measured(parts, :size),
    measured(scaled, :size),
    from.value(),
    to.value(),
    factor,
  )
}

// By every measure, `parts` comes to the other two lists together.
spec fn is_merger(parts: [Part], first: [Part], second: [Part]) -> Bool {
  every measure: Measure {
    measured(parts, measure).equals(measured(first, measure).plus(measured(second, measure)))
  }
}

proof fn take_either(parts: [Part], first: [Part], second: [Part], part: Part) {
  require is_merger(parts, first, second)
  claim is_merger(parts + [part], first + [part], second),
    is_merger(parts + [part], first, second + [part])

  prove every measure: Measure {
    sum = measured(parts + [part], measure)
    sum.equals(measured(first + [part], measure).plus(measured(second, measure)))
      and sum.equals(measured(first, measure).plus(measured(second + [part], measure)))
  } by {
    (both, a, b) = (measured(parts, measure), measured(first, measure), measured(second, measure))
    extra = measure.of(part.amount.value(), part.rate)
    ratio.add_to_first(both, a, b, extra)
    ratio.gains_add_up(a, b, both, extra, both.plus(extra))
  }
}

proof fn same_weight(measure: Measure, rate: Rate, same: Rate) {
  require rules.rank(rate).equals(rules.rank(same))
  claim measure.weight(rate).equals(measure.weight(same))
}

proof fn take_both(parts: [Part], first: [Part], second: [Part], a: Part, b: Part, both: Part) {
  require is_merger(parts, first, second), a.is_at(b.rate), both.rate == a.rate
  require both.amount.value().equals(a.amount.value().plus(b.amount.value()))
  claim is_merger(parts + [both], first + [a], second + [b])

  prove every measure: Measure {
    measured(parts + [both], measure)
      .equals(measured(first + [a], measure).plus(measured(second + [b], measure)))
  } by {
    same_weight(measure, a.rate, b.rate)
    ratio.scale_each(
      both.amount.value(),
      a.amount.value(),
      b.amount.value(),
      measure.weight(a.rate),
      measure.weight(b.rate),
    )
    ratio.add_to_each(
      measured(parts, measure),
      measured(first, measure),
      measured(second, measure),
      measure.of(both.amount.value(), a.rate),
      measure.of(a.amount.value(), a.rate),
      measure.of(b.amount.value(), b.rate),
    )
  }
}

proof fn joins(parts: [Part], first: [Part], second: [Part], a: Share, b: Share, total: Fraction) {
  require is_merger(parts, first, second),
    are_in_order(parts),
    a.has_parts(first),
    b.has_parts(second)
  require total.value().equals(a.total.value().plus(b.total.value()))
  claim are_parts_of(parts, total)
  claim every measure: Measure {
    measured(parts, measure).equals(a.measured(measure).plus(b.measured(measure)))
  } by {
    ratio.same_sum(
      measured(parts, measure),
      measured(first, measure),
      measured(second, measure),
      a.measured(measure),
      b.measured(measure),
    )
  }
}

// No weight is above 1, so no measure of some parts is above their size.
proof fn at_most_size(parts: [Part], measure: Measure) {
  claim measured(parts, measure).top >= 0,
    measured(parts, measure).is_at_most(measured(parts, :size))

  if parts.last() is some(last) {
    earlier = parts[..parts.size - 1]
    at_most_size(earlier, measure)
    weighs_less(last.amount, last.rate, measure)
    ratio.limits_add(
      measured(earlier, measure),
      measure.of(last.amount.value(), last.rate),
      measured(earlier, :size),
      Measure.size.of(last.amount.value(), last.rate),
    )
  }
}

proof fn weighs_less(amount: Fraction, rate: Rate, measure: Measure) {
  claim measure.of(amount.value(), rate).top >= 0,
    measure.of(amount.value(), rate).is_at_most(amount.value())

  prove measure.weight(rate).is_from_zero_to_one()
}

pub proof fn at_most_total(share: Share, measure: Measure) {
  claim share.measured(measure).top >= 0, share.measured(measure).is_at_most(share.total.value())

  if share.split is some(parts) {
    at_most_size(parts, measure)
  } else {
    weighs_less(share.total, none, measure)
  }
}

pub proof fn each_is_whole(share: Share, parts: [Part], at: Int) {
  require share.has_parts(parts), 0 <= at < parts.size
  claim parts[at].amount.value().equals(share.measured(:part_at(parts[at].rate)))

  found_at(parts, parts[at].rate, at)
}
