// The number theory behind lowest terms, for claims to use. Each lemma works through Bézout's
// identity: two numbers are coprime exactly when some multiples of them add up to 1.

// Euclid's algorithm, as it's taught.
pub spec fn gcd(a: Int, b: Int) -> Int {
  decreases b

  if b <= 0 { a } else { gcd(b, a % b) }
}

pub spec fn are_coprime(a: Int, b: Int) -> Bool {
  opaque

  a >= 0 and b >= 0 and gcd(a, b) == 1
}

// This is what `are_coprime` is meant to say: nothing but 1 divides both numbers.
pub proof fn no_common_factor(a: Int, b: Int, factor: Int) {
  require factor > 0, are_coprime(a * factor, b * factor)
  claim factor == 1

  (x, y) = bezout(a * factor, b * factor)
  prove factor * (a * x + b * y) == 1
}

pub proof fn either_order(a: Int, b: Int) {
  require are_coprime(a, b)
  claim are_coprime(b, a)
}

// `top` and `bottom` are what's left of `a` and `b` when their greatest common divisor is canceled.
pub proof fn canceled(a: Int, b: Int, top: Int, bottom: Int) {
  factor = gcd(a, b)

  require top >= 0, bottom >= 0, factor > 0, top * factor == a, bottom * factor == b

  claim are_coprime(top, bottom)

  (x, y) = bezout(a, b)
  by_multiples(top, bottom, x, y)
}

pub proof fn of_factors(a: Int, a_rest: Int, b: Int, b_rest: Int) {
  require a >= 0, b >= 0, are_coprime(a * a_rest, b * b_rest)
  claim are_coprime(a, b)

  (x, y) = bezout(a * a_rest, b * b_rest)
  by_multiples(a, b, a_rest * x, b_rest * y)
}

pub proof fn of_product(a: Int, b: Int, c: Int) {
  require are_coprime(a, b), are_coprime(a, c)
  claim are_coprime(a, b * c)

  (x, y) = bezout(a, b)
  (u, v) = bezout(a, c)
  by_multiples(a, b * c, a * x * u + x * c * v + b * y * u, y * v)
}

// Adding a multiple of `b` to `a` or to `-a` gives it no factor of `b`.
pub proof fn of_sum(a: Int, b: Int, sign: Int, times: Int) {
  require are_coprime(a, b), sign == 1 or sign == -1, sign * a + times * b >= 0
  claim are_coprime(sign * a + times * b, b)

  (x, y) = bezout(a, b)
  by_multiples(sign * a + times * b, b, sign * x, y - sign * times * x)
}

spec fn bezout(a: Int, b: Int) -> (Int, Int) {
  decreases b
  claim a * result.0 + b * result.1 == gcd(a, b)

  if b <= 0 { return (1, 0) }
  (x, y) = bezout(b, a % b)
  (y, x - a / b * y)
}

spec fn quotients(a: Int, b: Int) -> (Int, Int) {
  require a >= 0, b >= 0
  decreases b
  claim gcd(a, b) >= 0 and a == result.0 * gcd(a, b) and b == result.1 * gcd(a, b)

  if b == 0 { return (1, 0) }
  (p, q) = quotients(b, a % b)
  (a / b * p + q, p)
}

proof fn by_multiples(a: Int, b: Int, x: Int, y: Int) {
  require a >= 0, b >= 0, a * x + b * y == 1
  claim are_coprime(a, b)

  (p, q) = quotients(a, b)
  prove gcd(a, b) * (p * x + q * y) == 1
}
