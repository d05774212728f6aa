// Lemmas about the values of ratios.
part of ratio

// A ratio that's equal to one fraction is equal to any other of the same value.
pub proof fn same_fraction(x: Ratio, a: Int, b: Int, c: Int, d: Int) {
  require x.is_fraction(a, b), d > 0, a * d == c * b
  claim x.is_fraction(c, d)
}

// A product's value doesn't depend on which fractions its operands are written as.
pub proof fn product_is_exact(product: Ratio, x: Ratio, a: Int, b: Int, y: Ratio, c: Int, d: Int) {
  require product.is_product(x, y), x.is_fraction(a, b), y.is_fraction(c, d)
  claim product.is_fraction(a * c, b * d)

  spec (xn, xd) = (x.numerator.value(), x.denominator.value())
  spec (yn, yd) = (y.numerator.value(), y.denominator.value())
  same_fraction(product, xn * yn, xd * yd, a * c, b * d)
}
