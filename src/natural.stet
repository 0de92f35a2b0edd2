// Whole numbers from 0 up, of any size.
//
// Most of the numbers in a title fit in one machine word. Those are stored inline and worked on in
// registers, and only a result that overflows goes to the heap.
import big
import system
import ./divisors

// Each number has just one form, so `==` compares values.
pub type Natural = word(u64) | multiword(Multiword)
type Multiword = big.Nat where it.limbs.size > 1

pub spec fn Natural.value(self) -> Int {
  claim result >= 0
  claim if self is :multiword(_) { result > u64.max_value() } by {
    if self is :multiword(n) { is_beyond_a_word(n.limbs) }
  }

  match self {
    :word(n) => Int(n)
    :multiword(n) => n.value()
  }
}

// Reads a run of decimal digits.
pub fn Natural.parse(digits: Str) -> Natural? {
  if digits.to_u64() is some(n) { return :word(n) }
  narrow(try big.Nat.parse_decimal(digits, system.no_limit))
}

pub Natural is Shown {
  fn text(self) -> Text {
    match self {
      :word(n) => "{n}"
      :multiword(n) => n.decimal()
    }
  }
}

pub fn Natural.is_zero(self) -> Bool {
  claim result == (@value() == 0)

  match self {
    :word(n) => n == 0
    :multiword(n) => n.is_zero()
  }
}

pub fn Natural.add(self, other: Natural) -> Natural {
  claim result.value() == @value() + other.value()

  if self is :word(a) and other is :word(b) and a.checked_add(b) is some(sum) { return :word(sum) }
  narrow(with_limbs(self, other, (x, y) => x.add(y)))
}

// Returns none if `other` is the larger.
pub fn Natural.checked_sub(self, other: Natural) -> Natural? {
  claim (result is none) == (@value() < other.value())
  claim if result is some(difference) { difference.value() == @value() - other.value() }

  if self is :word(a) and other is :word(b) { return :word(try a.checked_sub(b)) }
  narrow(try with_limbs(self, other, (x, y) => x.checked_sub(y)))
}

pub fn Natural.mul(self, other: Natural) -> Natural {
  claim result.value() == @value() * other.value()

  if self is :word(a) and other is :word(b) and a.checked_mul(b) is some(product) {
    return :word(product)
  }

  narrow(with_limbs(self, other, (x, y) => x.mul(y)))
}

// Returns the quotient and the remainder.
pub fn Natural.div_rem(self, divisor: Natural) -> (Natural, Natural) {
  require not divisor.is_zero()
  claim result.0.value() * divisor.value() + result.1.value() == @value()
  claim result.1.value() < divisor.value()

  if self is :word(a) and divisor is :word(b) { return (:word(a / b), :word(a % b)) }
  division = with_limbs(self, divisor, (x, y) => x.div_rem(y)) else panic("the divisor isn't 0")
  big.NatDivision { quotient, remainder } = take division
  (narrow(quotient), narrow(remainder))
}

// Divides by a factor. The remainder is tested so that a wrong greatest common divisor could never
// change a fraction's value.
pub fn Natural.div_exact(self, factor: Natural) -> Natural {
  claim result.value() * factor.value() == @value() and factor.value() > 0

  if factor is :word(1) { return self }
  (quotient, remainder) = @div_rem(factor)
  if not remainder.is_zero() { panic("a factor leaves no remainder") }
  quotient
}

// The library's greatest common divisors come with no proof, so the claims about lowest terms have
// this as a condition. natural.tests compares them with Euclid's algorithm.
pub spec fn is_library_gcd_right() -> Bool {
  every a: u64, b: u64 {
    if a.gcd(b) returns found { found == divisors.gcd(a, b) }
  }
    and every a: big.Nat, b: big.Nat {
      if a.gcd(b) returns found { found.value() == divisors.gcd(a.value(), b.value()) }
    }
}

// Returns the greatest common divisor. The library's is 3 to 4 times as fast as plain Euclid on
// long numbers.
pub fn Natural.gcd(self, other: Natural) -> Natural {
  claim if is_library_gcd_right() { result.value() == divisors.gcd(@value(), other.value()) }

  if self is :word(1) or other is :word(1) { return :word(1) }
  if self is :word(a) and other is :word(b) { return :word(a.gcd(b)) }
  narrow(with_limbs(self, other, (x, y) => x.gcd(y)))
}

fn narrow(take n: big.Nat) -> Natural {
  claim result.value() == (old n).value()

  if n.to_u64() is some(word) { :word(word) } else { :multiword(n) }
}

// Calls `work` with both numbers as limbs, without copying one that already has them.
inline fn with_limbs<T: Owned>(a: Natural, b: Natural, work: fn(big.Nat, big.Nat) -> T) -> T {
  match (a, b) {
    (:multiword(x), :multiword(y)) => work(x, y)
    (:multiword(x), :word(y)) => work(x, big.Nat.from_u64(y))
    (:word(x), :multiword(y)) => work(big.Nat.from_u64(x), y)
    (:word(x), :word(y)) => work(big.Nat.from_u64(x), big.Nat.from_u64(y))
  }
}

proof fn is_beyond_a_word(limbs: [u64]) {
  require limbs.size > 1, limbs[limbs.size - 1] != 0
  claim big.limbs_value(limbs) > u64.max_value()

  if limbs.size > 2 { is_beyond_a_word(limbs[1..]) }
}
