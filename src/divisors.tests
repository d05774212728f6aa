fn nat(limbs: [u64]) -> Nat { Nat.from_limbs(limbs) }

test "the gcd agrees with the library's" (a: List<u64>, b: List<u64>, common: List<u64>) {
  (x, y) = (nat(a).mul(nat(common)), nat(b).mul(nat(common)))
  expect gcd(x, y) == x.gcd(y)
}

// These give the shortcut its longest runs of steps, and its largest single ones.
test "the gcd of neighbouring Fibonacci numbers, and of numbers around a power of two" {
  one = Nat.from_u64(1)
  var a = copy one, b = copy one
  for _ in 0..400 {
    (a, b) = (a.add(b), a)
    expect gcd(a, b) == one and gcd(b, a) == one
  }

  var edges: List<Nat> = [Nat.zero()]
  for bits in [0, 30, 31, 32, 61, 62, 63, 64, 92, 93, 94, 124, 128, 300] {
    power = one.shl(bits)
    edges.append([power.checked_sub(one) else panic("it's at least 1"), copy power, power.add(one)])
  }

  for x in edges {
    for y in edges { expect gcd(x, y) == x.gcd(y) }
  }
}
