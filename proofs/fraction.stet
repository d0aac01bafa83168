// School arithmetic on fractions, which says what the package's answers have to be. Nothing here is
// reduced or compiled, and its numbers have no limit.

pub spec data Fraction { top: Int, bottom: Int } where bottom > 0

pub spec fn integer(n: Int) -> Fraction { Fraction { top: n, bottom: 1 } }

pub spec fn quotient(top: Int, bottom: Int) -> Fraction {
  require bottom != 0

  if bottom > 0 { Fraction { top, bottom } } else { Fraction { top: -top, bottom: -bottom } }
}

pub spec fn Fraction.same_as(self, other: Fraction) -> Bool {
  @top * other.bottom == other.top * @bottom
}

pub spec fn Fraction.below(self, other: Fraction) -> Bool {
  @top * other.bottom < other.top * @bottom
}

pub spec fn Fraction.at_most(self, other: Fraction) -> Bool {
  @top * other.bottom <= other.top * @bottom
}

// -1, 0 or 1, as this is less than, equal to or greater than the other.
pub spec fn Fraction.order(self, other: Fraction) -> Int {
  if @below(other) { -1 } else if @same_as(other) { 0 } else { 1 }
}

pub spec fn Fraction.plus(self, other: Fraction) -> Fraction {
  Fraction { top: @top * other.bottom + other.top * @bottom, bottom: @bottom * other.bottom }
}

pub spec fn Fraction.minus(self, other: Fraction) -> Fraction {
  Fraction { top: @top * other.bottom - other.top * @bottom, bottom: @bottom * other.bottom }
}

pub spec fn Fraction.times(self, other: Fraction) -> Fraction {
  Fraction { top: @top * other.top, bottom: @bottom * other.bottom }
}

pub spec fn Fraction.over(self, other: Fraction) -> Fraction {
  require other.top != 0

  quotient(@top * other.bottom, @bottom * other.top)
}
