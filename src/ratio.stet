// Fractions as they're taught in school, with no canceling. Claims use these to say what the real
// arithmetic has to equal.

pub spec data Ratio { top: Int, bottom: Int } where bottom > 0

pub spec fn whole(n: Int) -> Ratio { Ratio { top: n, bottom: 1 } }

pub spec fn Ratio.plus(self, other: Ratio) -> Ratio {
  Ratio { top: @top * other.bottom + other.top * @bottom, bottom: @bottom * other.bottom }
}

pub spec fn Ratio.minus(self, other: Ratio) -> Ratio {
  Ratio { top: @top * other.bottom - other.top * @bottom, bottom: @bottom * other.bottom }
}

pub spec fn Ratio.times(self, other: Ratio) -> Ratio {
  Ratio { top: @top * other.top, bottom: @bottom * other.bottom }
}

pub spec fn Ratio.over(self, other: Ratio) -> Ratio {
  require other.top > 0

  Ratio { top: @top * other.bottom, bottom: @bottom * other.top }
}

pub spec fn Ratio.equals(self, other: Ratio) -> Bool { @top * other.bottom == other.top * @bottom }

pub spec fn Ratio.is_below(self, other: Ratio) -> Bool { @top * other.bottom < other.top * @bottom }

pub spec fn Ratio.is_at_most(self, other: Ratio) -> Bool { not other.is_below(self) }

pub spec fn Ratio.is_from_zero_to_one(self) -> Bool { 0 <= @top <= @bottom }

pub proof fn equals_chain(a: Ratio, b: Ratio, c: Ratio) {
  require a.equals(b), b.equals(c)
  claim a.equals(c)
}

pub proof fn add_to_both(a: Ratio, b: Ratio, extra: Ratio) {
  claim a.equals(b) == a.plus(extra).equals(b.plus(extra))
}

pub proof fn same_order(a: Ratio, b: Ratio, same: Ratio) {
  require b.equals(same)
  claim a.is_below(b) == a.is_below(same)
}

pub proof fn sums_agree(a: Ratio, b: Ratio, same_a: Ratio, same_b: Ratio) {
  require a.equals(same_a), b.equals(same_b)
  claim a.plus(b).equals(same_a.plus(same_b))
}

pub proof fn same_factor(product: Ratio, first: Ratio, second: Ratio, same: Ratio) {
  require product.equals(first.times(second)), second.equals(same)
  claim product.equals(first.times(same))
}

pub proof fn differences_agree(a: Ratio, b: Ratio, same_a: Ratio, same_b: Ratio) {
  require a.equals(same_a), b.equals(same_b)
  claim a.minus(b).equals(same_a.minus(same_b))
}

pub proof fn orders_agree(a: Ratio, b: Ratio, same_a: Ratio, same_b: Ratio) {
  require a.equals(same_a), b.equals(same_b)
  claim a.is_below(b) == same_a.is_below(same_b)
}

pub proof fn limits_chain(a: Ratio, b: Ratio, c: Ratio) {
  require a.is_at_most(b), b.is_at_most(c)
  claim a.is_at_most(c)
}

pub proof fn limits_add(a: Ratio, b: Ratio, a_limit: Ratio, b_limit: Ratio) {
  require a.is_at_most(a_limit), b.is_at_most(b_limit)
  claim a.plus(b).is_at_most(a_limit.plus(b_limit))
}

pub proof fn same_sum(sum: Ratio, a: Ratio, b: Ratio, same_a: Ratio, same_b: Ratio) {
  require sum.equals(a.plus(b)), a.equals(same_a), b.equals(same_b)
  claim sum.equals(same_a.plus(same_b))
}

pub proof fn same_amount(product: Ratio, amount: Ratio, same: Ratio, factor: Ratio) {
  require product.equals(amount.times(factor)), amount.equals(same)
  claim product.equals(same.times(factor))
}

pub proof fn add_to_each(
  sum: Ratio,
  a: Ratio,
  b: Ratio,
  extra: Ratio,
  a_extra: Ratio,
  b_extra: Ratio,
) {
  require sum.equals(a.plus(b)), extra.equals(a_extra.plus(b_extra))
  claim sum.plus(extra).equals(a.plus(a_extra).plus(b.plus(b_extra)))
}

pub proof fn scale_sum(sum: Ratio, a: Ratio, b: Ratio, factor: Ratio) {
  require sum.equals(a.plus(b))
  claim sum.times(factor).equals(a.times(factor).plus(b.times(factor)))
}
