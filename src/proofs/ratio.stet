// Lemmas about the values of ratios.
part of ratio

// A ratio that's equal to one fraction is equal to any other of the same value.
pub proof fn same_fraction(x: Ratio, a: Int, b: Int, c: Int, d: Int) {
  require x.is_fraction(a, b), d > 0, a * d == c * b
  claim x.is_fraction(c, d)
}

// A product's value doesn't depend on which fractions its operands are written as.
pub proof fn product_is_exact(product: Ratio, x: Ratio, a: Int, b: Int, y: Ratio, c: Int, d: Int) {
  require product.is_product(x, y), x.is_fraction(a, b), y.is_fraction(c, d)
  claim product.is_fraction(a * c, b * d)

  spec (xn, xd) = (x.numerator.value(), x.denominator.value())
  spec (yn, yd) = (y.numerator.value(), y.denominator.value())
  same_fraction(product, xn * yn, xd * yd, a * c, b * d)
}

// Lowest terms are what they should be: no equal fraction has a smaller denominator.
pub proof fn lowest_has_least_denominator(x: Ratio, above: Int, below: Int) {
  require x.is_lowest(), x.is_fraction(above, below)
  claim x.denominator.value() <= below
}

// A value has just one form in lowest terms.
pub proof fn lowest_is_unique(x: Ratio, y: Ratio) {
  require x.is_lowest(), y.is_lowest(), x.is_fraction(y.numerator.value(), y.denominator.value())
  claim x == y

  lowest_has_least_denominator(x, y.numerator.value(), y.denominator.value())
  lowest_has_least_denominator(y, x.numerator.value(), x.denominator.value())
  x.denominator.equals_by_value(y.denominator)
  x.numerator.equals_by_value(y.numerator)
}

// `left` and `right` are x and y with their denominators swapped, and then reduced. So if x and y
// are in lowest terms, neither numerator has a divisor in common with either denominator.
proof fn crosswise_is_lowest(x: Ratio, y: Ratio, left: Ratio, right: Ratio) {
  require left.is_lowest(), left.is_fraction(x.numerator.value(), y.denominator.value())
  require right.is_lowest(), right.is_fraction(y.numerator.value(), x.denominator.value())
  claim if x.is_lowest() and y.is_lowest() {
    are_coprime(
      left.numerator.value() * right.numerator.value(),
      left.denominator.value() * right.denominator.value(),
    )
  }

  spec (xn, xd) = (x.numerator.value(), x.denominator.value())
  spec (yn, yd) = (y.numerator.value(), y.denominator.value())
  spec (ln, ld) = (left.numerator.value(), left.denominator.value())
  spec (rn, rd) = (right.numerator.value(), right.denominator.value())
  if x.is_lowest() and y.is_lowest() {
    divisors.lowest_terms_divide(ln, ld, xn, yd)
    divisors.lowest_terms_divide(rn, rd, yn, xd)

    // ln and rd divide x's terms.
    divisors.divisors_are_coprime(ln, rd, xn, xd)

    // rn and ld divide y's.
    divisors.divisors_are_coprime(rn, ld, yn, yd)

    // So the numerator is coprime to ld,
    divisors.product_is_coprime(ln, rn, ld)

    // and to rd,
    divisors.product_is_coprime(ln, rn, rd)

    // and so to their product.
    divisors.product_is_coprime(ld, rd, ln * rn)
  }
}

proof fn decimal_is_short(n: Int, digits: Int) {
  require digits >= 1, 0 <= n < big.power(10, digits)
  claim decimal(n).size <= digits

  if n >= 10 { decimal_is_short(n / 10, digits - 1) }
}

// What's printed for a number stands for its own two terms, if they're short enough to be read.
pub proof fn printed_is_written(number: Ratio) {
  require number.numerator.magnitude.value() < big.power(10, max_digits)
  require number.denominator.value() < big.power(10, max_digits)
  claim written(printed(number))
    == some(Fraction { above: number.numerator.value(), below: number.denominator.value() })

  spec (above, below) = (number.numerator.magnitude.value(), number.denominator.value())
  decimal_is_short(above, max_digits)
  decimal_is_short(below, max_digits)

  // The numerator's digits give it back,
  decimal_back(above)

  // and so do the denominator's.
  decimal_back(below)
  spec unsigned = if below == 1 { decimal(above) } else { decimal(above) + ['/'] + decimal(below) }
  prove written_unsigned(unsigned) == some(Fraction { above, below })
}

// If y is x times a/b, then x is y times b/a.
pub proof fn inverse_undoes(x: Ratio, y: Ratio, back: Ratio, a: Int, b: Int) {
  require y.is_fraction(x.numerator.value() * a, x.denominator.value() * b), back.is_fraction(b, a)
  claim x.is_product(y, back)
}

pub proof fn lowest_product_is_unique(a: Ratio, b: Ratio, x: Ratio, y: Ratio) {
  require a.is_lowest(), a.is_product(x, y), b.is_lowest(), b.is_product(x, y)
  claim a == b

  spec (above, below) =
    (x.numerator.value() * y.numerator.value(), x.denominator.value() * y.denominator.value())
  same_fraction(a, above, below, b.numerator.value(), b.denominator.value())
  lowest_is_unique(a, b)
}

// A sum's value doesn't depend on which fractions its operands are written as.
pub proof fn sum_is_exact(sum: Ratio, x: Ratio, a: Int, b: Int, y: Ratio, c: Int, d: Int) {
  require sum.is_sum(x, y), x.is_fraction(a, b), y.is_fraction(c, d)
  claim sum.is_fraction(a * d + c * b, b * d)

  spec (xn, xd) = (x.numerator.value(), x.denominator.value())
  spec (yn, yd) = (y.numerator.value(), y.denominator.value())
  same_fraction(sum, xn * yd + yn * xd, xd * yd, a * d + c * b, b * d)
}

// If n/m is (a d + c b)/g, then n/(m b d) is a/(b g) + c/(d g).
proof fn split_sum_is_exact(a: Int, c: Int, b: Int, d: Int, g: Int, n: Int, m: Int) {
  require n * g == (a * d + c * b) * m
  claim n * ((b * g) * (d * g)) == (a * (d * g) + c * (b * g)) * (m * b * d)
}

// `sum` is the numerator of x + y over just the shared part of their denominators, and then
// reduced. If x and y are in lowest terms, nothing is left to cancel with the other two parts.
proof fn split_sum_is_lowest(x: Ratio, y: Ratio, parts: Split, sum: Ratio) {
  spec (xn, yn) = (x.numerator.value(), y.numerator.value())
  spec (first, second, common) = (parts.first.value(), parts.second.value(), parts.common.value())
  spec (above, below) = (sum.numerator.value(), sum.denominator.value())

  require first * common == x.denominator.value(), second * common == y.denominator.value()
  require are_coprime(first, second), sum.is_lowest()
  require sum.is_fraction(xn * second + yn * first, common)

  claim if x.is_lowest() and y.is_lowest() { are_coprime(above, below * first * second) }

  if x.is_lowest() and y.is_lowest() {
    spec whole = xn * second + yn * first
    divisors.sum_is_coprime(xn, first, yn, second, common)
    divisors.sum_is_coprime(yn, second, xn, first, common)
    divisors.product_is_coprime(first, second, whole)

    // The reduced numerator divides the whole one, so it's coprime to both parts too.
    divisors.lowest_terms_divide(above, below, whole, common)
    divisors.divides_itself(first * second)
    divisors.divisors_are_coprime(above, first * second, whole, first * second)
    divisors.coprime_either_way(above, below)

    // It's coprime to its own denominator as well, and so to the product of all three.
    divisors.product_is_coprime(below, first * second, above)
  }
}
