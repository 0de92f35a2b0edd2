import ./plain

pub fn over(top: u64, bottom: u64) -> Fraction { Fraction(:word(top), :word(bottom)) }

// Numbers are drawn as products, so that they often have large factors in common.
table Factor | value: u64 {
  two        | 2
  three      | 3
  ten        | 10
  half_word  | 0xffff_fffb
  prime      | 0xffff_ffff_ffff_ffc5
  all_ones   | 0xffff_ffff_ffff_ffff
}

type Factors = List<Factor> where it.size <= 6
data Drawn { start: u64, above: Factors, below: Factors }

fn Drawn.exact(self) -> Fraction {
  var top = Natural.word(@start), bottom = Natural.word(1)
  for factor in @above { top = top.mul(:word(factor.value)) }
  for factor in @below { bottom = bottom.mul(:word(factor.value)) }
  Fraction(top, bottom)
}

fn Drawn.plainly(self) -> plain.Plainly {
  var product = plain.of(@start)
  for factor in @above { product = product.times(plain.of(factor.value)) }
  for factor in @below { product = product.times(plain.of(1, factor.value)) }
  product
}

test "every result is the plain one, in lowest terms" (first: Drawn, second: Drawn) {
  (a, b) = (first.exact(), second.exact())
  (x, y) = (first.plainly(), second.plainly())
  expect "{a}" == "{x}"
  expect "{a.mul(b)}" == "{x.times(y)}"
  expect "{a.add(b)}" == "{x.plus(y)}"
  expect a.checked_sub(b)?.text() == x.minus(y)?.text()
  expect a.is_below(b) == (x.minus(y) is none)
  expect a.add(b).checked_sub(b) == a
  expect a.checked_sub(a) == Fraction.whole(0)
  if not b.is_zero() { expect "{a.div(b)}" == "{x.over(y)}" }
}

test "a sum cancels what its denominators share" {
  expect "{over(1, 6).add(over(1, 10))}" == "4/15"
}

test "a long product of shares can come back to one word" {
  var share = Fraction.whole(1)
  for _ in 0..100 { share = share.mul(over(2, 3)) }
  expect share.denominator is :multiword(_)
  for _ in 0..99 { share = share.mul(over(3, 2)) }
  expect share == over(2, 3)
}

test "mixed numbers" {
  expect [315, 320, 3, 0].map(top => over(u64(top), 4).mixed_text()) == ["78 3/4", "80", "3/4", "0"]
}
