// Exact rational numbers of any size.
part proofs/ratio

import big { Integer, Nat }
import json { Json }
import server/store
import ./divisors { Split, are_coprime }

// This module only makes Ratios in lowest terms, so `==` compares their values. Each function
// claims that, and not the type, whose claim would cost a gcd whenever a remembered factor was
// read.
pub type Ratio { pub readonly numerator: Integer, pub readonly denominator: Nat }
  where not denominator.is_zero()

// These are for the service's own copies, which needn't be reduced again. A client's numbers come
// in as text, through `parse`.
pub Ratio is Json, store.Row

pub type Positive = Ratio where it.is_positive()

// The most digits in a numerator or a denominator that the service reads or writes.
pub const max_digits = big.max_decimal_digits

// Whether its value is `above` divided by `below`.
pub spec fn Ratio.is_fraction(self, above: Int, below: Int) -> Bool {
  below > 0 and @numerator.value() * below == above * @denominator.value()
}

pub spec fn Ratio.is_product(self, x: Ratio, y: Ratio) -> Bool {
  @is_fraction(
    x.numerator.value() * y.numerator.value(),
    x.denominator.value() * y.denominator.value(),
  )
}

pub spec fn Ratio.is_sum(self, x: Ratio, y: Ratio) -> Bool {
  @is_fraction(
    x.numerator.value() * y.denominator.value() + y.numerator.value() * x.denominator.value(),
    x.denominator.value() * y.denominator.value(),
  )
}

pub spec fn Ratio.is_lowest(self) -> Bool { are_coprime(@numerator.value(), @denominator.value()) }

pub fn zero() -> Ratio {
  claim result.is_fraction(0, 1) and result.is_lowest()

  proof divisors.one_is_coprime(0)
  Ratio { numerator: Integer.from_int(0), denominator: Nat.from_u64(1) }
}

pub fn one() -> Positive {
  claim result.is_fraction(1, 1) and result.is_lowest()

  proof divisors.one_is_coprime(1)
  Ratio { numerator: Integer.from_int(1), denominator: Nat.from_u64(1) }
}

// Reads a whole number, a fraction or a decimal, as in "64", "-7/2" or "0.568".
pub fn parse(text: Str) -> Ratio? {
  claim if result is some(number) { number.is_written_as(text) and number.is_lowest() }
  claim (result is none) == (written(text) is none)

  (numerator, denominator) = try parse_unsigned(text.trim_prefix("-"))
  if denominator.is_zero() { return none }
  reduced(Integer.from_sign_and_magnitude(text.starts_with("-"), numerator), denominator)
}

pub spec fn Ratio.is_written_as(self, text: [u8]) -> Bool {
  written(text) is some(value) and @is_fraction(value.above, value.below)
}

pub spec data Fraction { above: Int, below: Int }

// The value that a text stands for, if it's a number.
pub spec fn written(text: [u8]) -> Fraction? {
  is_negative = text.first() == '-'
  value = written_unsigned(if is_negative { text[1..] } else { text }) else return none
  if value.below == 0 { return none }
  Fraction { above: if is_negative { -value.above } else { value.above }, below: value.below }
}

spec fn written_unsigned(text: [u8]) -> Fraction? {
  if is_digits(text) {
    return Fraction { above: value_of_digits(text, 10), below: 1 }
  }

  at = text.find_where(c => not '0' <= c <= '9') else return none
  (left, right) = (text[..at], text[at + 1..])
  if not is_digits(left) or not is_digits(right) { return none }
  if text[at] == '/' {
    Fraction { above: value_of_digits(left, 10), below: value_of_digits(right, 10) }
  } else if text[at] == '.' and left.size + right.size <= max_digits {
    Fraction { above: value_of_digits(left + right, 10), below: big.power(10, right.size) }
  } else {
    none
  }
}

spec fn is_digits(text: [u8]) -> Bool {
  0 < text.size <= max_digits and every c in text { '0' <= c <= '9' }
}

fn parse_unsigned(text: Str) -> (Nat, Nat)? {
  claim match written_unsigned(text) {
    some(value) => result is some((above, below))
      and above.value() == value.above
      and below.value() == value.below
    none => result is none
  }

  if text.cut('/') is (above, some(below)) {
    return (try Nat.parse_decimal(above, max_digits), try Nat.parse_decimal(below, max_digits))
  }

  if text.cut('.') is (whole, some(places)) {
    if whole.is_empty() or places.is_empty() { return none }
    return (try Nat.parse_decimal(whole + places, max_digits), power_of_ten(places.size))
  }

  (try Nat.parse_decimal(text, max_digits), Nat.from_u64(1))
}

pub fn power_of_ten(exponent: Size) -> Nat { Nat.from_u64(10).pow(exponent) }

pub spec fn printed(number: Ratio) -> [u8] {
  (above, below) = (number.numerator.value(), number.denominator.value())
  if below == 1 { signed_decimal(above) } else { signed_decimal(above) + ['/'] + decimal(below) }
}

pub Ratio is Shown {
  fn text(self) -> Text {
    claim result == printed(self)

    if @denominator == Nat.from_u64(1) { "{@numerator}" } else { "{@numerator}/{@denominator}" }
  }
}

// Rounds to `places` digits after the point, with halves going away from zero.
pub fn Ratio.to_decimal(self, places: Size) -> Text {
  scaled = @numerator.mul(power_of_ten(places).to_integer())
  rounded =
    scaled.div_rounded(@denominator.to_integer(), :half_up) else panic("a denominator isn't zero")
  digits = rounded.magnitude.decimal().pad_start(places + 1, '0')
  sign = if rounded.negative { "-" } else { "" }
  point = digits.size - places
  if places == 0 { "{sign}{digits}" } else { "{sign}{digits[..point]}.{digits[point..]}" }
}

pub fn Ratio.is_positive(self) -> Bool { @numerator.sign() > 0 }

pub fn Ratio.is_less_than(self, other: Ratio) -> Bool {
  left = @numerator.mul(other.denominator.to_integer())
  left.compare(other.numerator.mul(@denominator.to_integer())) < 0
}

// Returns true if both the numerator's magnitude and the denominator are less than `bound`.
pub fn Ratio.has_terms_below(self, bound: Nat) -> Bool {
  @numerator.magnitude.compare(bound) < 0 and @denominator.compare(bound) < 0
}

// Canceling crosswise before multiplying leaves lowest terms, and is quick if either side is small.
pub fn Ratio.times(self, other: Ratio) -> Ratio {
  claim result.is_product(self, other)
  claim if @is_lowest() and other.is_lowest() { result.is_lowest() }

  left = reduced(@numerator, other.denominator)
  right = reduced(other.numerator, @denominator)
  proof crosswise_is_lowest(self, other, left, right)
  Ratio {
    numerator: left.numerator.mul(right.numerator),
    denominator: left.denominator.mul(right.denominator),
  }
}

// Only a divisor of both denominators can cancel, so this too is quick if either side is small.
pub fn Ratio.plus(self, other: Ratio) -> Ratio {
  claim result.is_sum(self, other)
  claim if @is_lowest() and other.is_lowest() { result.is_lowest() }

  parts = divisors.split(@denominator, other.denominator)
  left = @numerator.mul(parts.second.to_integer())
  right = other.numerator.mul(parts.first.to_integer())
  sum = reduced(left.add(right), parts.common)
  proof split_sum_is_exact(
    @numerator.value(),
    other.numerator.value(),
    parts.first.value(),
    parts.second.value(),
    parts.common.value(),
    sum.numerator.value(),
    sum.denominator.value(),
  )
  proof split_sum_is_lowest(self, other, parts, sum)
  Ratio {
    numerator: sum.numerator,
    denominator: sum.denominator.mul(parts.first).mul(parts.second),
  }
}

pub fn inverse(ratio: Positive) -> Positive {
  claim result.numerator.value() == ratio.denominator.value()
  claim result.denominator.value() == ratio.numerator.value()
  claim if ratio.is_lowest() { result.is_lowest() }

  proof divisors.coprime_either_way(ratio.numerator.value(), ratio.denominator.value())
  Ratio { numerator: ratio.denominator.to_integer(), denominator: ratio.numerator.magnitude }
}

fn reduced(numerator: Integer, denominator: Nat) -> Ratio {
  require not denominator.is_zero()
  claim result.is_fraction(numerator.value(), denominator.value()) and result.is_lowest()

  Split { first: above, second: below, .. } = divisors.split(numerator.magnitude, denominator)
  proof divisors.coprime_either_way(above.value(), below.value())
  Ratio {
    numerator: Integer.from_sign_and_magnitude(numerator.negative, above),
    denominator: below,
  }
}
