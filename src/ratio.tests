import ./samples { number }

test "whole numbers, fractions and decimals are read exactly, in lowest terms" {
  (text, shown) = each(
    ("64", "64"),
    ("007", "7"),
    ("6/4", "3/2"),
    ("-6/3", "-2"),
    ("0.568", "71/125"),
    ("-1.50", "-3/2"),
    ("-0", "0"),
    ("0/7", "0"),
    ("36893488147419103232/6", "18446744073709551616/3"),
  )
  expect "{number(text)}" == shown
}

test "anything else isn't a number" {
  expect parse(each("", "-", "--1", "+1", " 1", "1/0", "1/", "/2", "1/-2", "1/2/3")) is none
  expect parse(each("1.", ".5", "1.2.3", "1.5/2", "1.-5", "1e3", "1,5", "½")) is none
}

test "a term has at most 5,000 digits" {
  (longest, too_long) = ("7".repeat(5000), "7".repeat(5001))
  expect "{number("{longest}/2")}" == "{longest}/2"
  expect parse(each(too_long, "1/{too_long}", "0.{longest}")) is none
}

type Denominator = u16 where it > 0

// The same arithmetic in machine integers.
fn plain_text(numerator: Int, denominator: Int) -> Text {
  common = numerator.abs().gcd(denominator)
  if denominator == common { return "{numerator / common}" }
  "{numerator / common}/{denominator / common}"
}

test "a product is exact, and in lowest terms" (a: i16, b: Denominator, c: i16, d: Denominator) {
  expect "{number("{a}/{b}").times(number("{c}/{d}"))}" == plain_text(Int(a) * c, Int(b) * d)
}

test "multiplying by a ratio's inverse undoes multiplying by it" (a: Int, b: u64, c: u64, d: u64) {
  quantity = number("{a}/{b}1")
  factor: Positive = number("{c}{d}1/{d}{b}1")
  expect quantity.times(factor).times(inverse(factor)) == quantity
}

test "a sum is exact, and in lowest terms" (a: i16, b: Denominator, c: i16, d: Denominator) {
  sum = number("{a}/{b}").plus(number("{c}/{d}"))
  expect "{sum}" == plain_text(Int(a) * d + Int(c) * b, Int(b) * d)
}

test "a sum cancels what its denominators share" {
  (x, y, sum) = each(("1/6", "1/3", "1/2"), ("5/12", "-5/12", "0"), ("7/10", "2/15", "5/6"))
  expect "{number(x).plus(number(y))}" == sum and number(x).plus(zero()) == number(x)
}

test "ratios are ordered by value" (a: i16, b: Denominator, c: i16, d: Denominator) {
  expect number("{a}/{b}").is_less_than(number("{c}/{d}")) == (Int(a) * d < Int(c) * b)
}

test "a decimal has exactly its places, rounds halves away from zero, and is never -0" {
  (text, places, decimal) = each(
    ("924", 2, "924.00"),
    ("4544/125", 2, "36.35"),
    ("11/20", 1, "0.6"),
    ("-11/20", 1, "-0.6"),
    ("5/2", 0, "3"),
    ("-1/2", 0, "-1"),
    ("-11/40", 0, "0"),
    ("-1/201", 2, "0.00"),
    ("-1/200", 2, "-0.01"),
    ("9.995", 2, "10.00"),
    ("0", 3, "0.000"),
    ("2/3", 20, "0.66666666666666666667"),
  )
  expect number(text).to_decimal(places) == decimal
}
