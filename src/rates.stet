// A share of a tract, and the parts of it that are at each royalty rate.
part proofs/rates

import ./fraction { Fraction }
import ./ledger { Positive, Rate, Royalty }
import ./ratio { Ratio }
import ./rules { Measure }

pub data Part { rate: Rate, amount: Positive }

// Most shares have no lease, and then need no `split`.
pub type Share { pub readonly total: Fraction, split: Frozen<List<Part>>? }
  // The parts always add up to the share.
  claim if @split is some(parts) { are_parts_of(parts, @total) }

pub spec fn are_parts_of(parts: [Part], total: Fraction) -> Bool {
  measured(parts, :size).equals(total.value()) and are_in_order(parts)
}

// The well's part is first, and then each rate is higher than the one before.
spec fn are_in_order(parts: [Part]) -> Bool {
  every at in 1..parts.size {
    rules.rank(parts[at - 1].rate).is_below(rules.rank(parts[at].rate))
  }
}

pub spec fn measured(parts: [Part], measure: Measure) -> Ratio {
  last = parts.last() else return ratio.whole(0)
  measured(parts[..parts.size - 1], measure).plus(measure.of(last.amount.value(), last.rate))
}

pub spec fn Share.measured(self, measure: Measure) -> Ratio {
  if @split is some(parts) { measured(parts, measure) } else { measure.of(@total.value(), none) }
}

pub fn Share.unleased(take total: Fraction) -> Share { Share { total, split: none } }

pub fn Share.leased(total: Positive, royalty: Frozen<Royalty>) -> Share {
  claim result.total == total and result.is_all_at(royalty)

  parts: List<Part> = [Part { rate: royalty, amount: total }]
  Share { total, split: Frozen.of(parts) }
}

pub spec fn Share.is_all_at(self, rate: Rate) -> Bool {
  every measure: Measure { @measured(measure).equals(measure.of(@total.value(), rate)) }
}

pub fn Share.has_lease(self) -> Bool { @split is not none }

pub fn Share.parts(self) -> List<Part> {
  claim @has_parts(result)

  if @split is some(parts) { return copy parts[..] }
  amount = Positive.of(@total) else return []
  [Part { rate: none, amount }]
}

pub spec fn Share.has_parts(self, parts: [Part]) -> Bool {
  are_parts_of(parts, @total)
    and every measure: Measure { measured(parts, measure).equals(@measured(measure)) }
}

// Returns 0 if no part is at that rate.
pub fn Share.amount_at(self, rate: Rate) -> Fraction {
  claim result.value().equals(@measured(:part_at(rate)))

  nothing = Fraction.whole(0)
  parts = @split else return if rate is none { @total } else { nothing }
  at = count_below(parts, rate)
  proof found_at(parts, rate, at)
  found = parts.get(at) else return nothing
  if is_below(rate, found.rate) { nothing } else { found.amount }
}

// This is `partition_point`, which a proof can't follow with a test that multiplies long numbers.
fn count_below(parts: [Part], rate: Rate) -> Size {
  claim result <= parts.size
  claim result == 0 or rules.rank(parts[result - 1].rate).is_below(rules.rank(rate))
  claim result == parts.size or rules.rank(rate).is_at_most(rules.rank(parts[result].rate))

  var low = 0, high = parts.size
  while low < high {
    invariant 0 <= low <= high <= parts.size

    // The part before `low` is below the rate.
    invariant low == 0 or rules.rank(parts[low - 1].rate).is_below(rules.rank(rate))

    // The part at `high` isn't.
    invariant high == parts.size or rules.rank(rate).is_at_most(rules.rank(parts[high].rate))

    middle = (low + high) / 2
    if is_below(parts[middle].rate, rate) { low = middle + 1 } else { high = middle }
  }

  low
}

// Returns a share of that size, whose parts are in the same proportions as this one's.
pub fn Share.resized(self, take total: Fraction) -> Share {
  claim result.total == old total and result.is_in_proportion_to(self)

  parts = @split else return Share.unleased(total)
  if total.is_zero() { return Share.unleased(total) }
  factor = total.div(@total)
  scaled = parts.map(part => Part { rate: part.rate, amount: part.amount.mul(factor) })
  proof keeps_proportions(parts, scaled, @total, total, factor.value())
  Share { total, split: Frozen.of(scaled) }
}

pub spec fn Share.is_in_proportion_to(self, other: Share) -> Bool {
  every measure: Measure {
    @measured(measure)
      .times(other.total.value())
      .equals(other.measured(measure).times(@total.value()))
  }
}

// Puts two shares together. The caller has already added their totals.
pub fn Share.joined(self, other: Share, take total: Fraction) -> Share {
  proved require total.value().equals(@total.value().plus(other.total.value()))
  claim result.total == old total and result.is_sum_of(self, other)

  if not @has_lease() and not other.has_lease() { return Share.unleased(total) }
  (first, second) = (@parts(), other.parts())
  parts = merged(first, second)
  proof joins(parts, first, second, self, other, total)
  Share { total, split: Frozen.of(parts) }
}

pub spec fn Share.is_sum_of(self, first: Share, second: Share) -> Bool {
  @total.value().equals(first.total.value().plus(second.total.value())) and every measure: Measure {
    @measured(measure).equals(first.measured(measure).plus(second.measured(measure)))
  }
}

fn merged(first: [Part], second: [Part]) -> List<Part> {
  proved require are_in_order(first) and are_in_order(second)
  claim are_in_order(result) and is_merger(result, first, second)

  var parts = List<Part>(), i = 0, j = 0
  while i < first.size or j < second.size {
    invariant 0 <= i <= first.size and 0 <= j <= second.size
    invariant are_in_order(parts) and is_merger(parts, first[..i], second[..j])
    invariant if parts.last() is some(last) {
      (i == first.size or comes_before(last, first[i]))
        and (j == second.size or comes_before(last, second[j]))
    }

    if j == second.size or (i < first.size and is_below(first[i].rate, second[j].rate)) {
      proof take_either(parts, first[..i], second[..j], first[i])
      parts.push(first[i])
      i += 1
    } else if i == first.size or is_below(second[j].rate, first[i].rate) {
      proof take_either(parts, first[..i], second[..j], second[j])
      parts.push(second[j])
      j += 1
    } else {
      both = Part { rate: first[i].rate, amount: first[i].amount.add(second[j].amount) }
      proof take_both(parts, first[..i], second[..j], first[i], second[j], both)
      parts.push(both)
      i += 1
      j += 1
    }
  }

  parts
}

// The well's rate comes before every lease's.
fn is_below(rate: Rate, other: Rate) -> Bool {
  claim result == rules.rank(rate).is_below(rules.rank(other))

  higher = other else return false
  lower = rate else return true
  lower.is_below(higher)
}
