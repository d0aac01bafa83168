// Finds the slowest rate that counts two lengths of time exactly.

import ../proofs/algebra
import ../proofs/divisors
import ../proofs/fraction { Fraction, integer, quotient }
import ./ratio { Ratio }

// Whether both lengths, in seconds, are whole numbers of ticks at this rate.
pub spec fn counts_both(rate: Fraction, a: Fraction, b: Fraction) -> Bool {
  rate.top > 0 and a.times(rate).is_integer() and b.times(rate).is_integer()
}

pub spec fn is_slowest(rate: Fraction, a: Fraction, b: Fraction) -> Bool {
  counts_both(rate, a, b) and every other: Fraction {
    if counts_both(other, a, b) { rate.at_most(other) }
  }
}

// The longest tick that goes into both lengths is their gcd, over a common denominator.
internal fn slowest_rate(a: Ratio, b: Ratio) -> Ratio {
  proved require a.value().top != 0 or b.value().top != 0
  claim is_slowest(result.value(), a.value(), b.value())

  tick = a.top.times(b.bottom).gcd(b.top.times(a.bottom).abs())
  proof gcd_gives_slowest(a.value(), b.value(), tick.value())
  Ratio.from_whole(a.bottom.times(b.bottom)).over(Ratio.from_whole(tick))
}

proof fn gcd_gives_slowest(a: Fraction, b: Fraction, tick: Int) {
  require a.top != 0 or b.top != 0
  require tick == divisors.gcd(a.top * b.bottom, max(b.top * a.bottom, -b.top * a.bottom))
  claim tick > 0 and is_slowest(integer(a.bottom * b.bottom).over(integer(tick)), a, b)

  sign = if b.top < 0 { -1 } else { 1 }
  (left, right, bottom) = (a.top * b.bottom, sign * b.top * a.bottom, a.bottom * b.bottom)
  prove tick == divisors.gcd(left, right) and tick > 0
  rate = quotient(bottom, tick)
  prove rate == integer(bottom).over(integer(tick))
  parts = divisors.cofactors(left, right)
  divisors.cancel(a.top * rate.top, parts.x * a.bottom * rate.bottom, tick)
  algebra.product_is_integer(a, rate, parts.x)
  divisors.cancel(b.top * rate.top, sign * parts.y * b.bottom * rate.bottom, tick)
  algebra.product_is_integer(b, rate, sign * parts.y)

  weights = divisors.bezout(left, right)
  prove every other: Fraction {
    if counts_both(other, a, b) { rate.at_most(other) }
  } by {
    (m, n) = (a.times(other).top, b.times(other).top)
    algebra.product_is_integer(a, other, m)
    algebra.product_is_integer(b, other, n)
    multiple = m * weights.x + sign * n * weights.y
    prove tick * other.top == multiple * bottom * other.bottom
    divisors.cancel(other.top * rate.bottom, multiple * rate.top * other.bottom, tick)
    prove multiple >= 1
    mul_monotonic(1, multiple, rate.top * other.bottom)
  }
}
