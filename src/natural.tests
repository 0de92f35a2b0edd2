// The plain version here is `big`, used without any one-word shortcuts.

type Limbs = List<u64> where it.size <= 4

fn natural(n: big.Nat) -> Natural { Natural.parse(n.decimal()) else panic("these are digits") }

// Euclid's algorithm, as it's taught.
fn plain_gcd(a: big.Nat, b: big.Nat) -> big.Nat {
  division = a.div_rem(b) else return a
  plain_gcd(b, division.remainder)
}

fn expect_agreement(x: big.Nat, y: big.Nat) {
  a = natural(x)
  b = natural(y)
  expect "{a}" == x.decimal() and a.is_zero() == x.is_zero()
  expect a.add(b) == natural(x.add(y))
  expect a.checked_sub(b) == x.checked_sub(y).map(n => natural(n))
  expect a.mul(b) == natural(x.mul(y))
  expect a.gcd(b) == natural(plain_gcd(x, y))
  if x.div_rem(y) is some(division) {
    expect a.div_rem(b) == (natural(division.quotient), natural(division.remainder))
    expect a.mul(b).div_exact(b) == a
  }
}

test "arithmetic agrees with the plain version" (x: Limbs, y: Limbs, factor: Limbs) {
  a = big.Nat.from_limbs(x)
  b = big.Nat.from_limbs(y)
  expect_agreement(a, b)

  common = big.Nat.from_limbs(factor)
  expect_agreement(a.mul(common), b.mul(common))
}

test "arithmetic at the edge of a word" {
  top = u64.max_value()
  edges: List<List<u64>> = [[], [1], [2], [1 << 32], [top], [0, 1], [1, 1], [top, top], [0, 0, 1]]
  for x in edges {
    for y in edges {
      expect_agreement(big.Nat.from_limbs(x), big.Nat.from_limbs(y))
    }
  }
}

// The proof of lowest terms rests on these two tests of the library.
test "the gcd of two words is Euclid's" (x: u64, y: u64, factor: u32) {
  for (a, b) in [(x, y), ((x >> 32) * u64(factor), (y >> 32) * u64(factor))] {
    expect plain_gcd(big.Nat.from_u64(a), big.Nat.from_u64(b)).to_u64() == a.gcd(b)
  }
}

// This runs Euclid's algorithm backward, so the answer is known. Quotients of 1 are its slowest
// case, and one that's longer than a word defeats any estimate from the leading digits.
test "the gcd of long numbers is the factor that they were built on" (
  factor: Limbs,
  quotients: [Limbs; 8],
  runs: [u8; 8],
) {
  common = big.Nat.from_limbs(factor)
  var a = common, b = big.Nat.zero()
  for at, quotient in quotients {
    for _ in 0..runs[at] { (a, b) = (a.add(b), a) }
    (a, b) = (a.mul(big.Nat.from_limbs(quotient)).add(b), a)
    expect a.gcd(b) == common and b.gcd(a) == common
  }
}

test "only digits are read" {
  expect Natural.parse(each("", "-1", "+1", "1 ", "1_000", "1.0", "x")) is none
}

test "a number may have any count of digits" {
  expect Natural.parse("0".repeat(30) + "7") == :word(7)
  expect Natural.parse("9".repeat(6000))?.text() == "9".repeat(6000)
}
