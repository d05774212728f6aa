// Common divisors of big numbers. `big` has a gcd too, but nothing is proved of its result.
part proofs/divisors

import big { Integer, Nat }

// Two whole numbers, which have no limit.
pub spec data Weights { x: Int, y: Int }

// Whether `n` is a multiple of `a` plus a multiple of `b`.
pub spec fn combines(n: Int, a: Int, b: Int) -> Bool {
  any weights: Weights { is_sum(n, weights, a, b) }
}

spec fn is_sum(n: Int, weights: Weights, a: Int, b: Int) -> Bool {
  n == weights.x * a + weights.y * b
}

// Whether `a` and `b` have no common divisor but 1, which by Bézout's identity is when 1 combines
// them.
pub spec fn are_coprime(a: Int, b: Int) -> Bool { combines(1, a, b) }

// Two numbers, as `first` and `second` times their greatest common divisor.
pub data Split { common: Nat, first: Nat, second: Nat }

// Divides both numbers by their greatest common divisor.
pub fn split(a: Nat, b: Nat) -> Split {
  require not b.is_zero()
  claim result.first.value() * result.common.value() == a.value()
  claim result.second.value() * result.common.value() == b.value()
  claim result.second.value() > 0 and are_coprime(result.first.value(), result.second.value())

  common = gcd(a, b)
  proof quotients_are_coprime(a.value(), b.value(), common.value())
  Split { first: quotient(a, common), second: quotient(b, common), common }
}

fn quotient(number: Nat, divisor: Nat) -> Nat {
  proved require divisor.value() > 0
  claim result.value() == number.value() / divisor.value()

  (number.div_rem(divisor) else panic("the divisor isn't zero")).quotient
}

// Each pair is made of multiples of the other, so the two have the same common divisors.
spec fn same_divisors(a: Int, b: Int, c: Int, d: Int) -> Bool {
  opaque
  combines(a, c, d) and combines(b, c, d) and combines(c, a, b) and combines(d, a, b)
}

// Euclid's algorithm, with Lehmer's shortcut.
fn gcd(first: Nat, second: Nat) -> Nat {
  claim terminates
  claim never panics except ["deep recursion"]
  claim same_divisors(first.value(), second.value(), result.value(), 0)

  var a = copy first, b = copy second
  proof divisors_are_own(a.value(), b.value())
  while not b.is_zero() {
    // No step changes the common divisors, so they're all divisors of `a` once `b` is 0.
    invariant same_divisors(first.value(), second.value(), a.value(), b.value())
    decreases b.value()

    (c, d) = shortcut(a, b) else euclid_step(a, b)
    proof divisors_carry_over(
      first.value(),
      second.value(),
      a.value(),
      b.value(),
      c.value(),
      d.value(),
    )
    (a, b) = (c, d)
  }

  a
}

fn euclid_step(a: Nat, b: Nat) -> (Nat, Nat) {
  require not b.is_zero()
  claim same_divisors(a.value(), b.value(), result.0.value(), result.1.value())
  claim result.1.value() < b.value()

  division = a.div_rem(b) else panic("the divisor isn't zero")
  proof reversible_step(
    a.value(),
    b.value(),
    0,
    1,
    1,
    -division.quotient.value(),
    b.value(),
    division.remainder.value(),
  )
  (b, division.remainder)
}

// Takes many steps at once, by working them out on the numbers' leading bits. The last may differ
// from Euclid's, which does no harm, since any step that can be reversed keeps the divisors.
fn shortcut(a: Nat, b: Nat) -> (Nat, Nat)? {
  claim if result is some((c, d)) {
    same_divisors(a.value(), b.value(), c.value(), d.value()) and d.value() < b.value()
  }

  shift = max(max(a.bit_length(), b.bit_length()) - leading_bits, 0)
  steps = try euclid_steps(leading(a, shift), leading(b, shift))
  (c, d) = (combine(steps.p, a, steps.q, b), combine(steps.r, a, steps.s, b))
  proof reversible_step(
    a.value(),
    b.value(),
    steps.p,
    steps.q,
    steps.r,
    steps.s,
    c.value(),
    d.value(),
  )
  if d.compare(b) < 0 { (c, d) } else { none }
}

const leading_bits = 62

type Leading = Int where 0 <= it < 1 << leading_bits

fn leading(number: Nat, shift: Size) -> Leading {
  proved require number.bit_length() <= shift + leading_bits

  proof shifted_is_short(number.value(), number.bit_length(), shift)
  Int(number.shr(shift).to_u64() else panic("only the leading bits are left"))
}

// These turn (a, b) into (p a + q b, r a + s b).
data Steps { p: Int, q: Int, r: Int, s: Int }

// Returns the steps that take `second` down to half of the leading bits, or none if it's there.
fn euclid_steps(first: Leading, second: Leading) -> Steps? {
  claim if result is some(steps) { can_reverse(steps.p, steps.q, steps.r, steps.s) }

  floor = 1 << (leading_bits / 2)
  if second < floor { return none }
  var a: Int = first, b: Int = second, p = 1, q = 0, r = 0, s = 1
  while b >= floor {
    invariant can_reverse(p, q, r, s) and a >= 0 and b >= 0

    // The signs alternate, and no magnitude outgrows the first numbers, so nothing overflows.
    invariant (p >= 0
        and q <= 0
        and r <= 0
        and s >= 0
        and first == s * a - q * b
        and second == p * b - r * a)
      or (p <= 0
        and q >= 0
        and r >= 0
        and s <= 0
        and first == q * b - s * a
        and second == r * a - p * b)

    times = a / b
    (a, b) = (b, a - times * b)
    (p, q, r, s) = (r, s, p - times * r, q - times * s)
  }

  Steps { p, q, r, s }
}

spec fn can_reverse(p: Int, q: Int, r: Int, s: Int) -> Bool {
  p * s - q * r == 1 or p * s - q * r == -1
}

// Returns the magnitude of x a + y b.
fn combine(x: Int, a: Nat, y: Int, b: Nat) -> Nat {
  claim is_magnitude(result.value(), x * a.value() + y * b.value())

  a.to_integer().mul_int(x).add(b.to_integer().mul_int(y)).magnitude
}

spec fn is_magnitude(magnitude: Int, n: Int) -> Bool { magnitude == n or magnitude == -n }
