// School arithmetic on fractions, which says what the package's answers have to be. Nothing here is
// compiled, and its numbers have no limit.

import ./divisors

// It's in lowest terms, so == compares values, and a proof can swap one for another that's equal.
pub spec data Fraction { top: Int, bottom: Int } where bottom > 0 and divisors.gcd(top, bottom) == 1

pub spec fn quotient(top: Int, bottom: Int) -> Fraction {
  opaque

  require bottom != 0
  claim result.top * bottom == top * result.bottom

  (above, below) = if bottom > 0 { (top, bottom) } else { (-top, -bottom) }
  divisors.cofactors_are_coprime(above, below)
  parts = divisors.cofactors(above, below)
  Fraction { top: parts.x, bottom: parts.y }
}

pub spec fn integer(n: Int) -> Fraction {
  divisors.coprime_by_weights(n, 1, 0, 1)
  Fraction { top: n, bottom: 1 }
}

pub spec fn Fraction.is_integer(self) -> Bool { @bottom == 1 }

pub spec fn Fraction.below(self, other: Fraction) -> Bool {
  @top * other.bottom < other.top * @bottom
}

pub spec fn Fraction.at_most(self, other: Fraction) -> Bool { not other.below(self) }

// -1, 0 or 1, as this is less than, equal to or greater than the other.
pub spec fn Fraction.order(self, other: Fraction) -> Int {
  if @below(other) { -1 } else if other.below(self) { 1 } else { 0 }
}

pub spec fn Fraction.plus(self, other: Fraction) -> Fraction {
  opaque

  quotient(@top * other.bottom + other.top * @bottom, @bottom * other.bottom)
}

pub spec fn Fraction.minus(self, other: Fraction) -> Fraction {
  opaque

  quotient(@top * other.bottom - other.top * @bottom, @bottom * other.bottom)
}

pub spec fn Fraction.times(self, other: Fraction) -> Fraction {
  opaque

  quotient(@top * other.top, @bottom * other.bottom)
}

pub spec fn Fraction.over(self, other: Fraction) -> Fraction {
  opaque

  require other.top != 0

  quotient(@top * other.bottom, @bottom * other.top)
}

pub spec fn Fraction.magnitude(self) -> Fraction {
  opaque

  @times(integer(@order(integer(0))))
}

pub proof fn lowest_terms_are_unique(a: Fraction, b: Fraction) {
  claim (a == b) == (a.top * b.bottom == b.top * a.bottom)

  if a.top * b.bottom == b.top * a.bottom {
    up = divisors.scale_from_lowest(a.top, a.bottom, b.top, b.bottom)
    down = divisors.scale_from_lowest(b.top, b.bottom, a.top, a.bottom)
    prove up == 1
  }
}

pub proof fn is_quotient(a: Fraction, top: Int, bottom: Int) {
  require bottom != 0, a.top * bottom == top * a.bottom
  claim a == quotient(top, bottom)

  b = quotient(top, bottom)
  lowest_terms_are_unique(a, b)
}

// Dividing is multiplying by the other fraction turned upside down, with its sign moved to the top.
pub proof fn over_flips(a: Fraction, b: Fraction, top: Int, bottom: Int) {
  require b.top != 0
  require (top, bottom) == if b.top > 0 { (b.bottom, b.top) } else { (-b.bottom, -b.top) }
  claim bottom > 0 and divisors.gcd(top, bottom) == 1
  claim a.times(Fraction { top, bottom }) == a.over(b)
}
