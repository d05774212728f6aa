// Why Euclid's steps keep two numbers' common divisors, and what follows for coprime numbers.
part of divisors

proof fn combines_by(n: Int, x: Int, a: Int, y: Int, b: Int) {
  require n == x * a + y * b
  claim combines(n, a, b)

  prove is_sum(n, Weights { x, y }, a, b)
}

proof fn combines_through(n: Int, a: Int, b: Int, c: Int, d: Int) {
  require combines(n, a, b), combines(a, c, d), combines(b, c, d)
  claim combines(n, c, d)

  prove every w: Weights {
    every u: Weights {
      every v: Weights {
        if is_sum(n, w, a, b) and is_sum(a, u, c, d) and is_sum(b, v, c, d) { combines(n, c, d) }
      }
    }
  } by {
    combines_by(n, w.x * u.x + w.y * v.x, c, w.x * u.y + w.y * v.y, d)
  }
}

proof fn divisors_are_own(a: Int, b: Int) {
  claim same_divisors(a, b, a, b)

  reversible_step(a, b, 1, 0, 0, 1, a, b)
}

proof fn divisors_carry_over(a: Int, b: Int, c: Int, d: Int, e: Int, f: Int) {
  require same_divisors(a, b, c, d), same_divisors(c, d, e, f)
  claim same_divisors(a, b, e, f)

  combines_through(a, c, d, e, f)
  combines_through(b, c, d, e, f)
  combines_through(e, c, d, a, b)
  combines_through(f, c, d, a, b)
}

proof fn reversible_step(a: Int, b: Int, p: Int, q: Int, r: Int, s: Int, c: Int, d: Int) {
  require can_reverse(p, q, r, s), is_magnitude(c, p * a + q * b), is_magnitude(d, r * a + s * b)
  claim same_divisors(a, b, c, d)

  // Each of these is 1 or -1.
  spec c_sign = if c == p * a + q * b { 1 } else { -1 }
  spec d_sign = if d == r * a + s * b { 1 } else { -1 }
  spec determinant = p * s - q * r
  combines_by(c, c_sign * p, a, c_sign * q, b)
  combines_by(d, d_sign * r, a, d_sign * s, b)
  combines_by(a, determinant * s * c_sign, c, -determinant * q * d_sign, d)
  combines_by(b, -determinant * r * c_sign, c, determinant * p * d_sign, d)
}

proof fn quotients_are_coprime(a: Int, b: Int, common: Int) {
  require a >= 0, b > 0, common >= 0, same_divisors(a, b, common, 0)
  claim common > 0 and a / common * common == a and b / common * common == b
  claim are_coprime(a / common, b / common)
}

proof fn shifted_is_short(n: Int, bits: Int, shift: Int) {
  require 0 <= bits <= shift + leading_bits, shift >= 0, 0 <= n < big.power(2, bits)
  claim 0 <= n / big.power(2, shift) < 1 << leading_bits

  big.power_of_two_is_monotonic(bits, shift + leading_bits)
  big.exponents_add(2, shift, leading_bits)
}

pub proof fn one_is_coprime(n: Int) {
  claim are_coprime(n, 1)

  combines_by(1, 0, n, 1, 1)
}

// Neither order nor sign matters.
pub proof fn coprime_either_way(a: Int, b: Int) {
  claim if are_coprime(a, b) { are_coprime(b, a) and are_coprime(-a, b) }

  prove every w: Weights {
    if is_sum(1, w, a, b) { are_coprime(b, a) and are_coprime(-a, b) }
  } by {
    combines_by(1, w.y, b, w.x, a)
    combines_by(1, -w.x, -a, w.y, b)
  }
}

pub proof fn product_is_coprime(a: Int, b: Int, n: Int) {
  require are_coprime(a, n), are_coprime(b, n)
  claim are_coprime(a * b, n) and are_coprime(n, a * b)

  prove every u: Weights {
    every v: Weights {
      if is_sum(1, u, a, n) and is_sum(1, v, b, n) { are_coprime(a * b, n) }
    }
  } by {
    combines_by(1, u.x * v.x, a * b, u.y + u.x * a * v.y, n)
  }

  coprime_either_way(a * b, n)
}

pub spec fn divides(divisor: Int, n: Int) -> Bool { combines(n, divisor, 0) }

// The terms of a fraction in lowest terms divide those of any equal fraction.
pub proof fn lowest_terms_divide(a: Int, b: Int, c: Int, d: Int) {
  require are_coprime(a, b), a * d == c * b
  claim divides(a, c) and divides(b, d)

  prove every w: Weights {
    if is_sum(1, w, a, b) { divides(a, c) and divides(b, d) }
  } by {
    combines_by(c, w.x * c + w.y * d, a, 0, 0)
    combines_by(d, w.x * c + w.y * d, b, 0, 0)
  }
}

pub proof fn divisors_are_coprime(a: Int, b: Int, c: Int, d: Int) {
  require divides(a, c), divides(b, d), are_coprime(c, d)
  claim are_coprime(a, b) and are_coprime(b, a)

  combines_by(a, 1, a, 0, b)
  combines_by(b, 0, a, 1, b)
  combines_by(0, 0, a, 0, b)

  // c is a multiple of a, and d of b.
  combines_through(c, a, 0, a, b)
  combines_through(d, b, 0, a, b)

  // 1 is made of c and d, which are made of a and b.
  combines_through(1, c, d, a, b)
  coprime_either_way(a, b)
}

// Over their least common denominator, two fractions in lowest terms have a sum whose numerator is
// coprime to the part of either denominator that isn't shared. These are a/(b g) and c/(d g).
pub proof fn sum_is_coprime(a: Int, b: Int, c: Int, d: Int, g: Int) {
  require are_coprime(a, b * g), are_coprime(b, d)
  claim are_coprime(a * d + c * b, b)

  prove every w: Weights {
    if is_sum(1, w, a, b * g) { are_coprime(a, b) }
  } by {
    combines_by(1, w.x, a, w.y * g, b)
  }

  coprime_either_way(b, d)
  product_is_coprime(a, d, b)
  prove every w: Weights {
    if is_sum(1, w, a * d, b) { are_coprime(a * d + c * b, b) }
  } by {
    combines_by(1, w.x, a * d + c * b, w.y - w.x * c, b)
  }
}

pub proof fn divides_itself(n: Int) {
  claim divides(n, n)

  combines_by(n, 1, n, 0, 0)
}
