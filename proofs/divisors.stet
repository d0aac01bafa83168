// Facts about divisors, for proofs. None of this is compiled.

pub spec fn gcd(a: Int, b: Int) -> Int {
  require b >= 0
  decreases if a < 0 { 2 * b + 1 } else { 2 * b }
  claim result >= 0 and (b == 0 or result > 0)

  if a < 0 { gcd(-a, b) } else if b == 0 { a } else { gcd(b, a % b) }
}

// Bézout's identity: the gcd is a sum of multiples of the two numbers.
pub spec data Weights { x: Int, y: Int }

pub spec fn bezout(a: Int, b: Int) -> Weights {
  require b >= 0
  decreases if a < 0 { 2 * b + 1 } else { 2 * b }
  claim a * result.x + b * result.y == gcd(a, b)

  if a < 0 {
    flipped = bezout(-a, b)
    return Weights { x: -flipped.x, y: flipped.y }
  }

  if b == 0 { return Weights { x: 1, y: 0 } }
  inner = bezout(b, a % b)
  Weights { x: inner.y, y: inner.x - a / b * inner.y }
}

// What's left of each number once the gcd is taken out.
pub spec fn cofactors(a: Int, b: Int) -> Weights {
  require b >= 0
  decreases if a < 0 { 2 * b + 1 } else { 2 * b }
  claim a == result.x * gcd(a, b) and b == result.y * gcd(a, b)

  if a < 0 {
    flipped = cofactors(-a, b)
    return Weights { x: -flipped.x, y: flipped.y }
  }

  if b == 0 { return Weights { x: 1, y: 0 } }
  inner = cofactors(b, a % b)
  Weights { x: a / b * inner.x + inner.y, y: inner.x }
}

pub proof fn cancel(a: Int, b: Int, factor: Int) {
  require factor != 0, a * factor == b * factor
  claim a == b
}

// There's only one way to split a number into a multiple and a remainder.
pub proof fn one_quotient(divisor: Int, q: Int, r: Int, other_q: Int, other_r: Int) {
  require 0 <= r < divisor, 0 <= other_r < divisor, q * divisor + r == other_q * divisor + other_r
  claim q == other_q and r == other_r
}

pub proof fn coprime_by_weights(a: Int, b: Int, x: Int, y: Int) {
  require b >= 0, a * x + b * y == 1
  claim gcd(a, b) == 1

  parts = cofactors(a, b)
  prove gcd(a, b) * (parts.x * x + parts.y * y) == 1
}

pub proof fn cofactors_are_coprime(a: Int, b: Int) {
  require b > 0
  claim cofactors(a, b).y > 0 and gcd(cofactors(a, b).x, cofactors(a, b).y) == 1

  parts = cofactors(a, b)
  weights = bezout(a, b)
  coprime_by_weights(parts.x, parts.y, weights.x, weights.y)
}

// Any fraction equal to one in lowest terms is that one, with both halves scaled by this.
pub spec fn scale_from_lowest(top: Int, bottom: Int, other_top: Int, other_bottom: Int) -> Int {
  require bottom > 0, gcd(top, bottom) == 1, top * other_bottom == other_top * bottom
  claim other_top == result * top and other_bottom == result * bottom

  weights = bezout(top, bottom)
  other_top * weights.x + other_bottom * weights.y
}

// Factors of coprime numbers are coprime.
pub proof fn coprime_factors(whole_a: Int, whole_b: Int, a: Int, rest_a: Int, b: Int, rest_b: Int) {
  require b >= 0,
    whole_b >= 0,
    whole_a == a * rest_a,
    whole_b == b * rest_b,
    gcd(whole_a, whole_b) == 1
  claim gcd(a, b) == 1

  weights = bezout(whole_a, whole_b)
  coprime_by_weights(a, b, rest_a * weights.x, rest_b * weights.y)
}

proof fn coprime_to_product(a: Int, b: Int, c: Int) {
  require b >= 0, c >= 0, gcd(a, b) == 1, gcd(a, c) == 1
  claim gcd(a, b * c) == 1

  (u, v) = (bezout(a, b), bezout(a, c))
  coprime_by_weights(a, b * c, u.x + b * u.y * v.x, u.y * v.y)
}

// The product of a/b and c/d is in lowest terms, if neither top shares a factor with either bottom.
pub proof fn product_is_reduced(a: Int, c: Int, b: Int, d: Int) {
  require b > 0, d > 0, gcd(a, b) == 1, gcd(a, d) == 1, gcd(c, b) == 1, gcd(c, d) == 1
  claim gcd(a * c, b * d) == 1

  coprime_to_product(a, b, d)  // Each top is coprime to the whole bottom.
  coprime_to_product(c, b, d)
  (u, v) = (bezout(a, b * d), bezout(c, b * d))
  coprime_by_weights(a * c, b * d, u.x * v.x, u.y + a * u.x * v.y)
}

// The sum of a/(b * g) and c/(d * g) is in lowest terms once its top has been canceled against g.
pub proof fn sum_is_reduced(
  a: Int,
  b: Int,
  c: Int,
  d: Int,
  g: Int,
  top: Int,
  rest: Int,
  factor: Int,
) {
  require b > 0, d > 0, g > 0, rest > 0, top * factor == a * d + c * b
  require gcd(a, b * g) == 1, gcd(c, d * g) == 1, gcd(b, d) == 1, gcd(top, rest) == 1
  claim gcd(top, rest * b * d) == 1

  (u, v, w) = (bezout(a, b * g), bezout(c, d * g), bezout(b, d))
  coprime_by_weights(top, b, factor * u.x * w.y, w.x + g * u.y * d * w.y - c * u.x * w.y)
  coprime_by_weights(top, d, factor * v.x * w.x, w.y + g * v.y * b * w.x - a * v.x * w.x)
  coprime_to_product(top, rest, b)  // The bottom is built up one factor at a time.
  coprime_to_product(top, rest * b, d)
}
