// A way to prove an equation between fractions: write both sides again with unreduced ones, and
// pass them to `agree`. All that's left is then an equation between polynomials.

import ./divisors
import ./fraction { Fraction, is_quotient, quotient }

pub spec data Unreduced { top: Int, bottom: Int } where bottom != 0

pub spec fn Unreduced.value(self) -> Fraction { quotient(@top, @bottom) }

pub spec fn raw(a: Fraction) -> Unreduced {
  claim result.value() == a

  is_quotient(a, a.top, a.bottom)
  Unreduced { top: a.top, bottom: a.bottom }
}

pub proof fn agree(a: Unreduced, b: Unreduced) {
  require a.top * b.bottom == b.top * a.bottom
  claim a.value() == b.value()

  x = a.value()
  is_quotient(x, b.top, b.bottom)
}

pub spec fn Unreduced.plus(self, other: Unreduced) -> Unreduced {
  claim result.value() == @value().plus(other.value())

  (x, y) = (@value(), other.value())
  sum = Unreduced { top: @top * other.bottom + other.top * @bottom, bottom: @bottom * other.bottom }
  agree(Unreduced { top: x.top * y.bottom + y.top * x.bottom, bottom: x.bottom * y.bottom }, sum)
  sum
}

pub spec fn Unreduced.minus(self, other: Unreduced) -> Unreduced {
  claim result.value() == @value().minus(other.value())

  (x, y) = (@value(), other.value())
  gap = Unreduced { top: @top * other.bottom - other.top * @bottom, bottom: @bottom * other.bottom }
  agree(Unreduced { top: x.top * y.bottom - y.top * x.bottom, bottom: x.bottom * y.bottom }, gap)
  gap
}

pub spec fn Unreduced.times(self, other: Unreduced) -> Unreduced {
  claim result.value() == @value().times(other.value())

  (x, y) = (@value(), other.value())
  product = Unreduced { top: @top * other.top, bottom: @bottom * other.bottom }
  agree(Unreduced { top: x.top * y.top, bottom: x.bottom * y.bottom }, product)
  product
}

pub spec fn Unreduced.over(self, other: Unreduced) -> Unreduced {
  require other.top != 0
  claim other.value().top != 0 and result.value() == @value().over(other.value())

  (x, y) = (@value(), other.value())
  share = Unreduced { top: @top * other.bottom, bottom: @bottom * other.top }
  agree(Unreduced { top: x.top * y.bottom, bottom: x.bottom * y.top }, share)
  share
}
