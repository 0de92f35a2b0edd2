// Exact fractions from 0 up, always in lowest terms.
//
// Every operation cancels before it multiplies (Knuth, The Art of Computer Programming, 4.5.1). So
// the greatest common divisors are taken of the operands and not of their larger products, and a
// product that fits in a word never leaves one along the way.
part proofs/fraction

import ./divisors
import ./natural { Natural }
import ./ratio { Ratio }

pub type Fraction { pub readonly numerator: Natural, pub readonly denominator: Natural }
  where not denominator.is_zero()
  claim is_lowest(@numerator.value(), @denominator.value())

pub spec fn Fraction.value(self) -> Ratio {
  Ratio { top: @numerator.value(), bottom: @denominator.value() }
}

pub fn Fraction.whole(n: u64) -> Fraction {
  claim result.value() == ratio.whole(n)

  Fraction { numerator: :word(n), denominator: :word(1) }
}

pub fn Fraction.new(numerator: Natural, denominator: Natural) -> Fraction {
  require not denominator.is_zero()
  claim result.value().equals(Ratio { top: numerator.value(), bottom: denominator.value() })

  (top, bottom) = cancel(numerator, denominator)
  Fraction { numerator: top, denominator: bottom }
}

pub Fraction is Shown {
  fn text(self) -> Text {
    if @denominator is :word(1) { "{@numerator}" } else { "{@numerator}/{@denominator}" }
  }
}

// Gives `78 3/4` where `text` gives `315/4`.
pub fn Fraction.mixed_text(self) -> Text {
  (units, rest) = @numerator.div_rem(@denominator)
  if units.is_zero() or rest.is_zero() { @text() } else { "{units} {rest}/{@denominator}" }
}

pub fn Fraction.is_zero(self) -> Bool { @numerator.is_zero() }

pub fn Fraction.mul(self, other: Fraction) -> Fraction {
  claim result.value().equals(@value().times(other.value()))

  (top, other_bottom) = cancel(@numerator, other.denominator)
  (other_top, bottom) = cancel(other.numerator, @denominator)
  proof product_is_lowest(
    self,
    other,
    top.value(),
    bottom.value(),
    other_top.value(),
    other_bottom.value(),
  )
  Fraction { numerator: top.mul(other_top), denominator: bottom.mul(other_bottom) }
}

pub fn Fraction.div(self, divisor: Fraction) -> Fraction {
  require not divisor.is_zero()
  claim result.value().equals(@value().over(divisor.value()))

  @mul(Fraction { numerator: divisor.denominator, denominator: divisor.numerator })
}

pub fn Fraction.add(self, other: Fraction) -> Fraction {
  claim result.value().equals(@value().plus(other.value()))

  common = CommonDenominator(self, other)
  proof sum_is_coprime(self, other, common, 1)
  common.below(@numerator.mul(common.second_only).add(other.numerator.mul(common.first_only)))
}

// Returns none if `other` is the larger.
pub fn Fraction.checked_sub(self, other: Fraction) -> Fraction? {
  claim (result is none) == @value().is_below(other.value())
  claim if result is some(rest) { rest.value().plus(other.value()).equals(@value()) }

  common = CommonDenominator(self, other)
  held = @numerator.mul(common.second_only)
  taken = other.numerator.mul(common.first_only)
  prove held.value() * common.in_both.value() == @numerator.value() * other.denominator.value()
  prove taken.value() * common.in_both.value() == other.numerator.value() * @denominator.value()
  rest = try held.checked_sub(taken)
  proof sum_is_coprime(self, other, common, -1)
  common.below(rest)
}

pub fn Fraction.is_below(self, other: Fraction) -> Bool {
  claim result == @value().is_below(other.value())

  @numerator.mul(other.denominator).checked_sub(other.numerator.mul(@denominator)) is none
}

// Divides both numbers by their greatest common divisor.
fn cancel(top: Natural, bottom: Natural) -> (Natural, Natural) {
  claim result.0.value() * bottom.value() == top.value() * result.1.value()
  claim if bottom.value() > 0 { result.1.value() > 0 }
  claim is_canceled(
    top.value(),
    bottom.value(),
    result.0.value(),
    result.1.value(),
    top.gcd(bottom).value(),
  )

  factor = top.gcd(bottom)
  (new_top, new_bottom) = (top.div_exact(factor), bottom.div_exact(factor))
  proof if natural.is_library_gcd_right() {
    divisors.canceled(top.value(), bottom.value(), new_top.value(), new_bottom.value())
  }

  (new_top, new_bottom)
}

// The least common denominator of two fractions, which is the product of these three factors.
type CommonDenominator { in_both: Natural, first_only: Natural, second_only: Natural }

fn CommonDenominator.new(first: Fraction, second: Fraction) -> CommonDenominator {
  claim result.is_of(first, second)

  in_both = first.denominator.gcd(second.denominator)
  first_only = first.denominator.div_exact(in_both)
  second_only = second.denominator.div_exact(in_both)
  proof if natural.is_library_gcd_right() {
    divisors.canceled(
      first.value().bottom,
      second.value().bottom,
      first_only.value(),
      second_only.value(),
    )
  }

  CommonDenominator { in_both, first_only, second_only }
}

spec fn CommonDenominator.is_of(self, first: Fraction, second: Fraction) -> Bool {
  is_canceled(
    first.value().bottom,
    second.value().bottom,
    @first_only.value(),
    @second_only.value(),
    @in_both.value(),
  )
}

// Puts the two fractions' sum or difference over this denominator. Since they were in lowest terms,
// only `in_both` can have a factor in common with it.
fn CommonDenominator.below(self, numerator: Natural) -> Fraction {
  proved require is_lowest(numerator.value(), @first_only.value() * @second_only.value())
  claim result.numerator.value() * @in_both.value() * @first_only.value() * @second_only.value()
    == numerator.value() * result.denominator.value()

  (top, left) = cancel(numerator, @in_both)
  proof rest_is_lowest(
    numerator.value(),
    @in_both.value(),
    @first_only.value() * @second_only.value(),
    top.value(),
    left.value(),
    numerator.gcd(@in_both).value(),
  )
  Fraction { numerator: top, denominator: left.mul(@first_only).mul(@second_only) }
}
