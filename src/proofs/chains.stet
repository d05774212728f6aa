// Why converting to another unit and back gives the original.
part of chains

// If one unit is connected to another on a day, the same steps connect the other to it.
pub proof fn connects_back(units: Units, from: Text, to: Text, day: Date) {
  claim if connect(units, from, to, day) returns there {
    connect(units, to, from, day) == Connection { from: there.to, to: there.from }
  }
}

// Converting a quantity by a connection, and then by its reverse, gives its value again. This is
// only here to be proved, and the service never calls it.
pub fn round_trip(quantity: Ratio, there: Connection) -> Ratio {
  claim result.is_fraction(quantity.numerator.value(), quantity.denominator.value())

  (out, back) = (there.factor(), Connection { from: there.to, to: there.from }.factor())
  converted = quantity.times(out)
  restored = converted.times(back)
  spec (n, d) = (quantity.numerator.value(), quantity.denominator.value())
  spec above = numerators(there.from) * denominators(there.to)
  spec below = denominators(there.from) * numerators(there.to)

  // The value is multiplied by above/below, and then by below/above.
  proof ratio.product_is_exact(converted, quantity, n, d, out, above, below)
  proof ratio.product_is_exact(restored, converted, n * above, d * below, back, below, above)
  proof ratio.same_fraction(restored, n * above * below, d * below * above, n, d)
  restored
}
