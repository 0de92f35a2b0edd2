// Eight-place decimals, and the ways that a payer may round an interest to get one.
import ./fraction { Fraction }
import ./natural { Natural }
import ./ratio { Ratio }

const places = 8
const scale = 100_000_000

// A decimal from 0 to 1, as a count of hundred-millionths.
pub data Digits { units: Units }
type Units = Int where 0 <= it <= scale

// Reads 0.01562500, or .01562500 as many statements print it.
pub fn Digits.parse(text: Str) -> Digits? {
  (whole, some(decimals)) = text.cut('.') else return none
  if whole.size > 1 or decimals.size != places { return none }
  Digits { units: try Units.of(try (whole + decimals).parse_digits(10)) }
}

pub Digits is Shown {
  fn text(self) -> Text { "{@units / scale}.{(@units % scale).zero_pad(places)}" }
}

pub fn Digits.fraction(self) -> Fraction {
  claim result.value().equals(Ratio { top: @units, bottom: 100_000_000 })

  Fraction(:word(u64(@units)), :word(scale))
}

pub table Method | label: Str {
  half_up        | "half-up"
  half_even      | "half-even"
  half_down      | "half-down"
  down           | "down"
  up             | "up"
}

// Whether the method turns `exact` into `units` hundred-millionths. This judges an answer by its
// distance from the exact value, and so shares no step with the code that works it out.
pub spec fn rounds_to(exact: Ratio, method: Method, units: Int) -> Bool {
  step = exact.bottom
  excess = units * step - exact.top * 100_000_000
  match method {
    :half_up => -step < 2 * excess <= step
    :half_even =>
      -step < 2 * excess < step or ((2 * excess == step or 2 * excess == -step) and units % 2 == 0)
    :half_down => -step <= 2 * excess < step
    :down => -step < excess <= 0
    :up => 0 <= excess < step
  }
}

// Canceling a fraction doesn't change how it rounds.
pub proof fn same_rounding(exact: Ratio, same: Ratio, units: Int) {
  require exact.equals(same)
  claim every method: Method {
    rounds_to(exact, method, units) == rounds_to(same, method, units)
  }
}

// What follows the eighth place, as a part of one hundred-millionth.
pub type Tail = nothing | under_half | half | over_half

// An interest's first eight places, and all that rounding needs to know about the rest.
pub data Expansion { kept: Units, tail: Tail } where kept < scale or tail is :nothing

pub fn expand(interest: Fraction) -> Expansion {
  proved require interest.value().is_from_zero_to_one()
  claim every method: Method, digits: Digits {
    (result.rounded(method) == digits) == rounds_to(interest.value(), method, digits.units)
  }

  (quotient, remainder) = interest.numerator.mul(:word(scale)).div_rem(interest.denominator)
  Expansion { kept: to_units(quotient), tail: tail_of(remainder, interest.denominator) }
}

fn to_units(count: Natural) -> Units {
  proved require count.value() <= scale
  claim never panics

  if count is :word(units) and units <= scale {
    Int(units)
  } else {
    panic("an interest is at most 1")
  }
}

fn tail_of(remainder: Natural, denominator: Natural) -> Tail {
  if remainder.is_zero() { return :nothing }
  excess = remainder.add(remainder).checked_sub(denominator) else return :under_half
  if excess.is_zero() { :half } else { :over_half }
}

pub fn Expansion.rounded(self, method: Method) -> Digits {
  Digits { units: @kept + Int(goes_up(method, @tail, @kept % 2 == 1)) }
}

table goes_up(method: Method, tail: Tail, is_odd: Bool) -> Bool {
  _          | :nothing    | _     => false
  :down      | _           | _     => false
  :up        | _           | _     => true
  _          | :under_half | _     => false
  _          | :over_half  | _     => true
  :half_up   | :half       | _     => true
  :half_down | :half       | _     => false
  :half_even | :half       | true  => true
  :half_even | :half       | false => false
}

// Writes the first eight places, and four more if there are any, as in `0.04166666 6666...`.
pub fn long_decimal(interest: Fraction) -> Text {
  proved require interest.value().is_from_zero_to_one()

  (units, remainder) = interest.numerator.mul(:word(scale)).div_rem(interest.denominator)
  eight_places = Digits { units: to_units(units) }
  if remainder.is_zero() { return "{eight_places}" }

  (more, rest) = remainder.mul(:word(10_000)).div_rem(interest.denominator)
  four_places = "{more}".pad_start(4, '0')
  "{eight_places} {four_places}" + if rest.is_zero() { "" } else { "..." }
}

// Returns those of the methods that give a statement's digits. If there are none, it's flagged.
pub fn methods_giving(digits: Digits, interest: Fraction, selected: [Method]) -> List<Method> {
  proved require interest.value().is_from_zero_to_one()
  claim result == selected.filter(method => rounds_to(interest.value(), method, digits.units))

  // Nobody is flagged over digits that a selected method gives.
  claim result.is_empty()
    == every method in selected { not rounds_to(interest.value(), method, digits.units) }

  // No choice of methods excuses a statement that's off by a whole unit in the last place.
  spec error = digits.units * interest.value().bottom - interest.value().top * 100_000_000
  claim if not result.is_empty() { -interest.value().bottom < error < interest.value().bottom }

  expansion = expand(interest)
  selected.filter(method => expansion.rounded(method) == digits)
}
