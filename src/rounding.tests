import big
import ./fraction { over }

fn by_each_method(top: u64, bottom: u64) -> Text {
  expansion = expand(over(top, bottom))
  Method.all.map(method => "{expansion.rounded(method)}").join(" ")
}

// The methods are half-up, half-even, half-down, down and up.
test by_each_method {
  0, 1                       => "0.00000000 0.00000000 0.00000000 0.00000000 0.00000000"
  1, 1                       => "1.00000000 1.00000000 1.00000000 1.00000000 1.00000000"
  1, 64                      => "0.01562500 0.01562500 0.01562500 0.01562500 0.01562500"
  1, 3                       => "0.33333333 0.33333333 0.33333333 0.33333333 0.33333334"
  1, 24                      => "0.04166667 0.04166667 0.04166667 0.04166666 0.04166667"
  1, 512                     => "0.00195313 0.00195312 0.00195312 0.00195312 0.00195313"
  3, 512                     => "0.00585938 0.00585938 0.00585937 0.00585937 0.00585938"
  1, 999_999_999             => "0.00000000 0.00000000 0.00000000 0.00000000 0.00000001"
  999_999_999, 1_000_000_000 => "1.00000000 1.00000000 1.00000000 0.99999999 1.00000000"
}

test "a tie is broken by a part too small for any float" {
  tie = over(1, 512)
  speck = Fraction(:word(1), Natural.parse("3".repeat(60)) else panic("these are digits"))
  expect expand(tie).tail == :half
  expect expand(tie.add(speck)).tail == :over_half
  expect tie.checked_sub(speck).map(less => expand(less).tail) == :under_half
}

test "rounding agrees with the library's" (top: u64, more: u64, method: Method) {
  bottom = Natural.word(top).add(:word(more)).add(:word(1))
  mode = Round.from_name(method.name) else panic("the library has the same names")
  divisor = big.Integer.from_i128(i128(top) + more + 1)
  expected = big.Integer.from_i128(i128(top) * 100_000_000).div_rounded(divisor, mode)
  expect expand(Fraction(:word(top), bottom)).rounded(method).units == expected?.to_int()
}

test "only the selected methods count" {
  interest = over(1, 24)
  truncated = Digits { units: 4_166_666 }
  expect methods_giving(truncated, interest, [:half_up, :down]) == [:down]
  expect methods_giving(truncated, interest, [:half_up, :up]).is_empty()
  expect methods_giving(truncated, interest, []).is_empty()
}

test "digits read back as they're printed" (digits: Digits) {
  expect Digits.parse("{digits}") == digits
}

test "a decimal has eight places and is at most 1" {
  expect Digits.parse(".01562500") == Digits { units: 1_562_500 }
  wrong = each("0.015625", "0.015625000", "1.00000001", "-.01562500", "0.+1562500", "1", ".", "")
  expect Digits.parse(wrong) is none
}

fn written_out(top: u64, bottom: u64) -> Text { long_decimal(over(top, bottom)) }

test written_out {
  1, 1                  => "1.00000000"
  1, 64                 => "0.01562500"
  1, 512                => "0.00195312 5000"
  1, 24                 => "0.04166666 6666..."
  1, 30_000_000_000_000 => "0.00000000 0000..."
}
