// The slow and obvious arithmetic that the tests compare with. It multiplies everything out, and
// only cancels when it prints. It calls none of the program's code.
import big

pub data Plainly { top: big.Nat, bottom: big.Nat }

pub fn of(top: u64, bottom: u64 = 1) -> Plainly {
  Plainly { top: big.Nat.from_u64(top), bottom: big.Nat.from_u64(bottom) }
}

pub fn sum(terms: [Plainly]) -> Plainly {
  var total = of(0)
  for term in terms { total = total.plus(term) }
  total
}

pub fn Plainly.is_zero(self) -> Bool { @top.is_zero() }

pub fn Plainly.plus(self, other: Plainly) -> Plainly {
  top = @top.mul(other.bottom).add(other.top.mul(@bottom))
  Plainly { top, bottom: @bottom.mul(other.bottom) }
}

pub fn Plainly.minus(self, other: Plainly) -> Plainly? {
  top = try @top.mul(other.bottom).checked_sub(other.top.mul(@bottom))
  Plainly { top, bottom: @bottom.mul(other.bottom) }
}

pub fn Plainly.times(self, other: Plainly) -> Plainly {
  Plainly { top: @top.mul(other.top), bottom: @bottom.mul(other.bottom) }
}

pub fn Plainly.over(self, other: Plainly) -> Plainly {
  Plainly { top: @top.mul(other.bottom), bottom: @bottom.mul(other.top) }
}

pub fn Plainly.reduced(self) -> Plainly {
  factor = @top.gcd(@bottom)
  Plainly { top: quotient(@top, factor), bottom: quotient(@bottom, factor) }
}

pub Plainly is Shown {
  fn text(self) -> Text {
    lowest = @reduced()
    "{lowest.top}" + if lowest.bottom.to_u64() == 1 { "" } else { "/{lowest.bottom}" }
  }
}

fn quotient(a: big.Nat, b: big.Nat) -> big.Nat {
  division = a.div_rem(b) else panic("a denominator isn't 0")
  division.quotient
}
