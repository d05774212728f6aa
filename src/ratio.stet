// Exact rational numbers of any size.
part proofs/ratio

import big { Integer, Nat }
import json { Json }
import server/store
import ./divisors { are_coprime }

// This module only makes Ratios in lowest terms, so `==` compares their values. Each function
// claims that, and not the type, whose claim would cost a gcd whenever a remembered factor was
// read.
pub type Ratio { pub readonly numerator: Integer, pub readonly denominator: Nat }
  where not denominator.is_zero()

// These are for the service's own copies, which needn't be reduced again. A client's numbers come
// in as text, through `parse`.
pub Ratio is Json, store.Row

pub type Positive = Ratio where it.is_positive()

// The most digits in a numerator or a denominator that the service reads or writes.
pub const max_digits = big.max_decimal_digits

// Whether its value is `above` divided by `below`.
pub spec fn Ratio.is_fraction(self, above: Int, below: Int) -> Bool {
  below > 0 and @numerator.value() * below == above * @denominator.value()
}

pub spec fn Ratio.is_product(self, x: Ratio, y: Ratio) -> Bool {
  @is_fraction(
    x.numerator.value() * y.numerator.value(),
    x.denominator.value() * y.denominator.value(),
  )
}

pub spec fn Ratio.is_lowest(self) -> Bool { are_coprime(@numerator.value(), @denominator.value()) }

pub fn one() -> Positive {
  claim result.is_fraction(1, 1) and result.is_lowest()

  proof divisors.one_is_coprime(1)
  Ratio { numerator: Integer.from_int(1), denominator: Nat.from_u64(1) }
}

// Reads a whole number, a fraction or a decimal, as in "64", "-7/2" or "0.568".
pub fn parse(text: Str) -> Ratio? {
  claim if result is some(number) { number.is_lowest() }

  (numerator, denominator) = try parse_unsigned(text.trim_prefix("-"))
  if denominator.is_zero() { return none }
  reduced(Integer.from_sign_and_magnitude(text.starts_with("-"), numerator), denominator)
}

fn parse_unsigned(text: Str) -> (Nat, Nat)? {
  if text.cut('/') is (above, some(below)) {
    return (try Nat.parse_decimal(above, max_digits), try Nat.parse_decimal(below, max_digits))
  }

  if text.cut('.') is (whole, some(places)) {
    if whole.is_empty() or places.is_empty() { return none }
    return (try Nat.parse_decimal(whole + places, max_digits), power_of_ten(places.size))
  }

  (try Nat.parse_decimal(text, max_digits), Nat.from_u64(1))
}

pub fn power_of_ten(exponent: Size) -> Nat { Nat.from_u64(10).pow(exponent) }

pub Ratio is Shown {
  fn text(self) -> Text {
    if @denominator == Nat.from_u64(1) { "{@numerator}" } else { "{@numerator}/{@denominator}" }
  }
}

pub fn Ratio.is_positive(self) -> Bool { @numerator.sign() > 0 }

// Returns true if both the numerator's magnitude and the denominator are less than `bound`.
pub fn Ratio.has_terms_below(self, bound: Nat) -> Bool {
  @numerator.magnitude.compare(bound) < 0 and @denominator.compare(bound) < 0
}

// Canceling crosswise before multiplying leaves lowest terms, and is quick if either side is small.
pub fn Ratio.times(self, other: Ratio) -> Ratio {
  claim result.is_product(self, other)
  claim if @is_lowest() and other.is_lowest() { result.is_lowest() }

  left = reduced(@numerator, other.denominator)
  right = reduced(other.numerator, @denominator)
  proof crosswise_is_lowest(self, other, left, right)
  Ratio {
    numerator: left.numerator.mul(right.numerator),
    denominator: left.denominator.mul(right.denominator),
  }
}

pub fn inverse(ratio: Positive) -> Positive {
  claim result.numerator.value() == ratio.denominator.value()
  claim result.denominator.value() == ratio.numerator.value()
  claim if ratio.is_lowest() { result.is_lowest() }

  proof divisors.coprime_either_way(ratio.numerator.value(), ratio.denominator.value())
  Ratio { numerator: ratio.denominator.to_integer(), denominator: ratio.numerator.magnitude }
}

fn reduced(numerator: Integer, denominator: Nat) -> Ratio {
  require not denominator.is_zero()
  claim result.is_fraction(numerator.value(), denominator.value()) and result.is_lowest()

  (above, below) = divisors.cancel(numerator.magnitude, denominator)
  proof divisors.coprime_either_way(above.value(), below.value())
  Ratio {
    numerator: Integer.from_sign_and_magnitude(numerator.negative, above),
    denominator: below,
  }
}
