part of fraction

// Lowest terms are proved only if the library's greatest common divisor is right.
spec fn is_lowest(top: Int, bottom: Int) -> Bool {
  if natural.is_library_gcd_right() { divisors.are_coprime(top, bottom) } else { true }
}

// `top` and `bottom` are `a` and `b` with the same `factor` canceled.
spec fn is_canceled(a: Int, b: Int, top: Int, bottom: Int, factor: Int) -> Bool {
  factor > 0
    and top >= 0
    and bottom >= 0
    and top * factor == a
    and bottom * factor == b
    and is_lowest(top, bottom)
}

// Each of a product's upper factors is coprime to each of its lower ones.
proof fn product_is_lowest(
  first: Fraction,
  second: Fraction,
  top: Int,
  bottom: Int,
  other_top: Int,
  other_bottom: Int,
) {
  (a, b) = (first.value(), second.value())
  factor = first.numerator.gcd(second.denominator).value()
  other_factor = second.numerator.gcd(first.denominator).value()

  require is_canceled(a.top, b.bottom, top, other_bottom, factor)
  require is_canceled(b.top, a.bottom, other_top, bottom, other_factor)

  claim is_lowest(top * other_top, bottom * other_bottom)

  // The operands were in lowest terms, and what crosses between them has just been canceled.
  if natural.is_library_gcd_right() {
    divisors.of_factors(top, factor, bottom, other_factor)
    divisors.of_factors(other_top, other_factor, other_bottom, factor)
    divisors.of_product(top, bottom, other_bottom)
    divisors.of_product(other_top, bottom, other_bottom)
    divisors.either_order(top, bottom * other_bottom)
    divisors.either_order(other_top, bottom * other_bottom)
    divisors.of_product(bottom * other_bottom, top, other_top)
    divisors.either_order(bottom * other_bottom, top * other_top)
  }
}

// A sum's or a difference's numerator has no factor that only one of the denominators has.
proof fn sum_is_coprime(first: Fraction, second: Fraction, common: CommonDenominator, sign: Int) {
  (a, b) = (first.numerator.value(), second.numerator.value())
  (first_only, second_only) = (common.first_only.value(), common.second_only.value())
  sum = a * second_only + sign * b * first_only

  require common.is_of(first, second), sign == 1 or sign == -1, sum >= 0

  claim is_lowest(sum, first_only * second_only)

  // Each of the two factors divides one term of the sum, and is coprime to the other.
  if natural.is_library_gcd_right() {
    divisors.either_order(first_only, second_only)
    one_side(a, first_only, second_only, common.in_both.value(), 1, sign * b)
    one_side(b, second_only, first_only, common.in_both.value(), sign, a)
    divisors.of_product(sum, first_only, second_only)
  }
}

proof fn one_side(top: Int, own: Int, other: Int, in_both: Int, sign: Int, times: Int) {
  require top >= 0, divisors.are_coprime(top, own * in_both), divisors.are_coprime(own, other)
  require sign == 1 or sign == -1, sign * (top * other) + times * own >= 0
  claim divisors.are_coprime(sign * (top * other) + times * own, own)

  divisors.of_factors(top, 1, own, in_both)
  divisors.of_product(own, top, other)
  divisors.of_sum(top * other, own, sign, times)
}

proof fn rest_is_lowest(sum: Int, in_both: Int, rest: Int, top: Int, left: Int, factor: Int) {
  require rest >= 0, is_lowest(sum, rest), is_canceled(sum, in_both, top, left, factor)
  claim is_lowest(top, left * rest)

  if natural.is_library_gcd_right() {
    divisors.of_factors(top, factor, rest, 1)
    divisors.of_product(top, left, rest)
  }
}
