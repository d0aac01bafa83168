// Facts about divisors, for proofs. None of this is compiled.

pub spec fn gcd(a: Int, b: Int) -> Int {
  require b >= 0
  decreases if a < 0 { 2 * b + 1 } else { 2 * b }
  claim result >= 0 and (b == 0 or result > 0)

  if a < 0 { gcd(-a, b) } else if b == 0 { a } else { gcd(b, a % b) }
}

// Bézout's identity: the gcd is a sum of multiples of the two numbers.
pub spec data Weights { x: Int, y: Int }

pub spec fn bezout(a: Int, b: Int) -> Weights {
  require b >= 0
  decreases if a < 0 { 2 * b + 1 } else { 2 * b }
  claim a * result.x + b * result.y == gcd(a, b)

  if a < 0 {
    flipped = bezout(-a, b)
    return Weights { x: -flipped.x, y: flipped.y }
  }

  if b == 0 { return Weights { x: 1, y: 0 } }
  inner = bezout(b, a % b)
  Weights { x: inner.y, y: inner.x - a / b * inner.y }
}

// What's left of each number once the gcd is taken out.
pub spec fn cofactors(a: Int, b: Int) -> Weights {
  require b >= 0
  decreases if a < 0 { 2 * b + 1 } else { 2 * b }
  claim a == result.x * gcd(a, b) and b == result.y * gcd(a, b)

  if a < 0 {
    flipped = cofactors(-a, b)
    return Weights { x: -flipped.x, y: flipped.y }
  }

  if b == 0 { return Weights { x: 1, y: 0 } }
  inner = cofactors(b, a % b)
  Weights { x: a / b * inner.x + inner.y, y: inner.x }
}

pub proof fn cancel(a: Int, b: Int, factor: Int) {
  require factor != 0, a * factor == b * factor
  claim a == b
}

// There's only one way to split a number into a multiple and a remainder.
pub proof fn one_quotient(divisor: Int, q: Int, r: Int, other_q: Int, other_r: Int) {
  require 0 <= r < divisor, 0 <= other_r < divisor, q * divisor + r == other_q * divisor + other_r
  claim q == other_q and r == other_r
}

pub proof fn coprime_by_weights(a: Int, b: Int, x: Int, y: Int) {
  require b >= 0, a * x + b * y == 1
  claim gcd(a, b) == 1

  parts = cofactors(a, b)
  prove gcd(a, b) * (parts.x * x + parts.y * y) == 1
}

pub proof fn cofactors_are_coprime(a: Int, b: Int) {
  require b > 0
  claim cofactors(a, b).y > 0 and gcd(cofactors(a, b).x, cofactors(a, b).y) == 1

  parts = cofactors(a, b)
  weights = bezout(a, b)
  cancel(parts.x * weights.x + parts.y * weights.y, 1, gcd(a, b))
  coprime_by_weights(parts.x, parts.y, weights.x, weights.y)
}

// Any fraction equal to one in lowest terms is that one, with both halves scaled by this.
pub spec fn scale_from_lowest(top: Int, bottom: Int, other_top: Int, other_bottom: Int) -> Int {
  require bottom > 0, gcd(top, bottom) == 1, top * other_bottom == other_top * bottom
  claim other_top == result * top and other_bottom == result * bottom

  weights = bezout(top, bottom)
  other_top * weights.x + other_bottom * weights.y
}

pub proof fn multiple_leaves_nothing(count: Int, divisor: Int) {
  require divisor > 0
  claim count * divisor % divisor == 0
}
