// Fractions as they're taught in school, with no canceling. Claims use these to say what the real
// arithmetic has to equal. Every lemma that's only about such fractions is here too.

pub spec data Ratio { top: Int, bottom: Int } where bottom > 0

pub spec fn whole(n: Int) -> Ratio { Ratio { top: n, bottom: 1 } }

pub spec fn Ratio.plus(self, other: Ratio) -> Ratio {
  Ratio { top: @top * other.bottom + other.top * @bottom, bottom: @bottom * other.bottom }
}

pub spec fn Ratio.minus(self, other: Ratio) -> Ratio {
  Ratio { top: @top * other.bottom - other.top * @bottom, bottom: @bottom * other.bottom }
}

pub spec fn Ratio.times(self, other: Ratio) -> Ratio {
  Ratio { top: @top * other.top, bottom: @bottom * other.bottom }
}

pub spec fn Ratio.over(self, other: Ratio) -> Ratio {
  require other.top > 0

  Ratio { top: @top * other.bottom, bottom: @bottom * other.top }
}

pub spec fn Ratio.equals(self, other: Ratio) -> Bool { @top * other.bottom == other.top * @bottom }

pub spec fn Ratio.is_below(self, other: Ratio) -> Bool { @top * other.bottom < other.top * @bottom }

pub spec fn Ratio.is_at_most(self, other: Ratio) -> Bool { not other.is_below(self) }

pub spec fn Ratio.is_from_zero_to_one(self) -> Bool { 0 <= @top <= @bottom }

// Equal fractions can stand in for each other.

pub proof fn equals_chain(a: Ratio, b: Ratio, c: Ratio) {
  require a.equals(b), b.equals(c)
  claim a.equals(c)
}

pub proof fn orders_agree(a: Ratio, b: Ratio, same_a: Ratio, same_b: Ratio) {
  require a.equals(same_a), b.equals(same_b)
  claim a.is_below(b) == same_a.is_below(same_b)
}

pub proof fn add_to_both(a: Ratio, b: Ratio, extra: Ratio) {
  claim a.equals(b) == a.plus(extra).equals(b.plus(extra))
}

pub proof fn sums_agree(a: Ratio, b: Ratio, same_a: Ratio, same_b: Ratio) {
  require a.equals(same_a), b.equals(same_b)
  claim a.plus(b).equals(same_a.plus(same_b))
}

pub proof fn differences_agree(a: Ratio, b: Ratio, same_a: Ratio, same_b: Ratio) {
  require a.equals(same_a), b.equals(same_b)
  claim a.minus(b).equals(same_a.minus(same_b))
}

pub proof fn same_sum(sum: Ratio, a: Ratio, b: Ratio, same_a: Ratio, same_b: Ratio) {
  require sum.equals(a.plus(b)), a.equals(same_a), b.equals(same_b)
  claim sum.equals(same_a.plus(same_b))
}

pub proof fn same_loss(start: Ratio, loss: Ratio, same: Ratio, end: Ratio) {
  require end.plus(loss).equals(start), loss.equals(same)
  claim end.plus(same).equals(start)
}

pub proof fn same_factor(product: Ratio, first: Ratio, second: Ratio, same: Ratio) {
  require product.equals(first.times(second)), second.equals(same)
  claim product.equals(first.times(same))
}

// Adding `count` amounts to equal sums keeps them equal.
pub proof fn multiples_agree(
  start: Ratio,
  amount: Ratio,
  count: Int,
  end: Ratio,
  same_start: Ratio,
  same_amount: Ratio,
) {
  require end.equals(start.plus(amount.times(whole(count))))
  require start.equals(same_start), amount.equals(same_amount)
  claim end.equals(same_start.plus(same_amount.times(whole(count))))
}

// Sums and differences can be rearranged.

pub proof fn adds_nothing(sum: Ratio, start: Ratio, gain: Ratio) {
  require sum.equals(start), gain.top == 0
  claim sum.equals(start.plus(gain))
}

pub proof fn gains_add_up(start: Ratio, first: Ratio, middle: Ratio, second: Ratio, end: Ratio) {
  require middle.equals(start.plus(first)), end.equals(middle.plus(second))
  claim end.equals(start.plus(first.plus(second)))
}

pub proof fn add_to_first(sum: Ratio, a: Ratio, b: Ratio, extra: Ratio) {
  require sum.equals(a.plus(b))
  claim sum.plus(extra).equals(a.plus(extra).plus(b))
}

pub proof fn add_to_each(
  sum: Ratio,
  a: Ratio,
  b: Ratio,
  extra: Ratio,
  a_extra: Ratio,
  b_extra: Ratio,
) {
  require sum.equals(a.plus(b)), extra.equals(a_extra.plus(b_extra))
  claim sum.plus(extra).equals(a.plus(a_extra).plus(b.plus(b_extra)))
}

pub proof fn loss_then_gain(start: Ratio, loss: Ratio, middle: Ratio, gain: Ratio, end: Ratio) {
  require middle.plus(loss).equals(start), end.equals(middle.plus(gain))
  claim end.plus(loss).equals(start.plus(gain))
}

pub proof fn subtract_loss(
  start: Ratio,
  gain: Ratio,
  loss: Ratio,
  end: Ratio,
  equal_gain: Ratio,
  equal_loss: Ratio,
) {
  require end.plus(loss).equals(start.plus(gain)), gain.equals(equal_gain), loss.equals(equal_loss)
  claim end.equals(start.plus(equal_gain).minus(equal_loss))

  equals_chain(end.plus(equal_loss), end.plus(loss), start.plus(gain))
}

pub proof fn gain_is_difference(
  sum: Ratio,
  first: Ratio,
  gain: Ratio,
  before: Ratio,
  after: Ratio,
) {
  require sum.equals(first.plus(gain)), first.equals(before), sum.equals(after)
  claim gain.equals(after.minus(before))

  differences_agree(sum, first, after, before)
  equals_chain(gain, sum.minus(first), after.minus(before))
}

// When one term goes from `before` to `after`, the total gains what that term does.
pub proof fn total_gains_too(was: Ratio, now: Ratio, before: Ratio, after: Ratio, gain: Ratio) {
  require now.plus(before) == was.plus(after), after.equals(before.plus(gain))
  claim now.equals(was.plus(gain))

  add_to_both(after, before.plus(gain), was)
  add_to_both(now, was.plus(gain), before)
}

// A total of 1 loses what one of its terms does, and then gains the same again.
pub proof fn loss_is_returned(
  start: Ratio,
  middle: Ratio,
  end: Ratio,
  held: Ratio,
  left: Ratio,
  moved: Ratio,
) {
  require start.equals(whole(1)), left.plus(moved).equals(held)
  require middle.plus(held) == start.plus(left), end.equals(middle.plus(moved))
  claim end.equals(whole(1))

  total_gains_too(middle, start, left, held, moved)
}

// Multiplying and dividing distribute over a sum.

pub proof fn scale_sum(sum: Ratio, a: Ratio, b: Ratio, factor: Ratio) {
  require sum.equals(a.plus(b))
  claim sum.times(factor).equals(a.times(factor).plus(b.times(factor)))
}

pub proof fn scale_each(sum: Ratio, a: Ratio, b: Ratio, weight: Ratio, same: Ratio) {
  require sum.equals(a.plus(b)), weight.equals(same)
  claim sum.times(weight).equals(a.times(weight).plus(b.times(same)))
}

pub proof fn scale_one_more(
  sum: Ratio,
  amount: Ratio,
  weight: Ratio,
  factor: Ratio,
  new_sum: Ratio,
  new_amount: Ratio,
) {
  require new_sum.equals(sum.times(factor)), new_amount.equals(amount.times(factor))
  claim new_sum.plus(new_amount.times(weight)).equals(sum.plus(amount.times(weight)).times(factor))
}

pub proof fn one_more_product(
  sum: Ratio,
  start: Ratio,
  amount: Ratio,
  extra: Ratio,
  both: Ratio,
  factor: Ratio,
) {
  require sum.equals(start.plus(amount.times(factor))), both.equals(amount.plus(extra))
  claim sum.plus(extra.times(factor)).equals(start.plus(both.times(factor)))

  (first, second) = (amount.times(factor), extra.times(factor))
  scale_sum(both, amount, extra, factor)
  gains_add_up(start, first, sum, second, sum.plus(second))
  same_sum(sum.plus(second), start, first.plus(second), start, both.times(factor))
}

pub proof fn one_more_multiple(start: Ratio, amount: Ratio, count: Int, middle: Ratio) {
  require middle.equals(start.plus(amount.times(whole(count))))
  claim middle.plus(amount).equals(start.plus(amount.times(whole(count + 1))))
}

pub proof fn split_adds_up(end: Ratio, was: Ratio, all: Ratio, count: Int) {
  require count > 0, end.equals(was.plus(all.over(whole(count)).times(whole(count))))
  claim end.equals(was.plus(all))
}

pub proof fn quotients_add_up(a: Ratio, b: Ratio, size: Ratio) {
  require size.top > 0
  claim a.over(size).plus(b.over(size)).equals(a.plus(b).over(size))
}

// Scaling keeps proportions.

// `part` of `size` is in the same proportion as `other_part` of `other_size`.
pub proof fn in_proportion(
  part: Ratio,
  size: Ratio,
  other_part: Ratio,
  other_size: Ratio,
  same_part: Ratio,
  same_size: Ratio,
) {
  require same_size.top > 0, other_size.equals(same_size), other_part.equals(same_part)
  require part.times(other_size).equals(other_part.times(size))
  claim part.equals(size.times(same_part.over(same_size)))

  same_factor(other_part.times(size), part, other_size, same_size)
  same_factor(part.times(same_size), size, other_part, same_part)
}

pub proof fn same_proportion(
  old_part: Ratio,
  new_part: Ratio,
  old_total: Ratio,
  new_total: Ratio,
  factor: Ratio,
) {
  require old_total.top > 0,
    factor.equals(new_total.over(old_total)),
    new_part.equals(old_part.times(factor))
  claim new_part.times(old_total).equals(old_part.times(new_total))
  claim if old_part.equals(old_total) { new_part.equals(new_total) } by {
    same_factor(new_part, factor, old_part, old_total)
  }
}

pub proof fn keeps_proportion(
  part: Ratio,
  size: Ratio,
  same_size: Ratio,
  old_part: Ratio,
  old_size: Ratio,
  end: Ratio,
) {
  require old_size.top > 0, part.equals(size.times(old_part.over(old_size))), size.equals(same_size)
  require end.equals(old_part.plus(same_size.minus(old_size).times(old_part.over(old_size))))
  claim part.equals(end)

  same_factor(part, old_part.over(old_size), size, same_size)
}

// Upper limits carry over.

pub proof fn limits_chain(a: Ratio, b: Ratio, c: Ratio) {
  require a.is_at_most(b), b.is_at_most(c)
  claim a.is_at_most(c)
}

pub proof fn limits_add(a: Ratio, b: Ratio, a_limit: Ratio, b_limit: Ratio) {
  require a.is_at_most(a_limit), b.is_at_most(b_limit)
  claim a.plus(b).is_at_most(a_limit.plus(b_limit))
}

pub proof fn scaled_down(factor: Ratio, amount: Ratio) {
  require factor.is_from_zero_to_one(), amount.top >= 0
  claim factor.times(amount).is_at_most(amount)
}
