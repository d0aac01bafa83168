// The usual laws of arithmetic, for fractions. Each is proved by putting both sides over a common
// denominator.

import ./divisors
import ./fraction { Fraction, integer, is_quotient, quotient }

proof fn as_quotient(a: Fraction) {
  claim a == quotient(a.top, a.bottom)

  is_quotient(a, a.top, a.bottom)
}

proof fn equal_quotients(a: Int, b: Int, c: Int, d: Int) {
  require b != 0, d != 0, a * d == c * b
  claim quotient(a, b) == quotient(c, d)

  x = quotient(a, b)
  divisors.cancel(x.top * d, c * x.bottom, b)
  is_quotient(x, c, d)
}

// The four operations give the same answers on fractions that aren't in lowest terms.
proof fn combine(x: Fraction, a: Int, b: Int, y: Fraction, c: Int, d: Int) {
  require b != 0, d != 0, x == quotient(a, b), y == quotient(c, d)
  claim x.plus(y) == quotient(a * d + c * b, b * d)
  claim x.minus(y) == quotient(a * d - c * b, b * d)
  claim x.times(y) == quotient(a * c, b * d)
  claim if c != 0 { y.top != 0 and x.over(y) == quotient(a * d, b * c) }

  equal_quotients(x.top * y.bottom + y.top * x.bottom, x.bottom * y.bottom, a * d + c * b, b * d)
  equal_quotients(x.top * y.bottom - y.top * x.bottom, x.bottom * y.bottom, a * d - c * b, b * d)
  equal_quotients(x.top * y.top, x.bottom * y.bottom, a * c, b * d)
  if c != 0 {
    equal_quotients(x.top * y.bottom, x.bottom * y.top, a * d, b * c)
  }
}

pub proof fn adding_is_undone(a: Fraction, b: Fraction) {
  claim a.plus(b).minus(b) == a and a.minus(b).plus(b) == a

  as_quotient(b)
  (left, right, bottom) = (a.top * b.bottom, b.top * a.bottom, a.bottom * b.bottom)
  combine(a.plus(b), left + right, bottom, b, b.top, b.bottom)
  is_quotient(a, (left + right) * b.bottom - b.top * bottom, bottom * b.bottom)
  combine(a.minus(b), left - right, bottom, b, b.top, b.bottom)
  is_quotient(a, (left - right) * b.bottom + b.top * bottom, bottom * b.bottom)
}

pub proof fn integers_add(a: Int, b: Int) {
  claim integer(a).plus(integer(b)) == integer(a + b)
  claim integer(a).minus(integer(b)) == integer(a - b)

  as_quotient(integer(a + b))
  as_quotient(integer(a - b))
}

pub proof fn over_distributes(a: Fraction, b: Fraction, c: Fraction) {
  require c.top != 0
  claim a.plus(b).over(c) == a.over(c).plus(b.over(c))

  as_quotient(c)
  (top, bottom) = (a.top * b.bottom + b.top * a.bottom, a.bottom * b.bottom)
  (p, q, r, s) = (a.top * c.bottom, a.bottom * c.top, b.top * c.bottom, b.bottom * c.top)
  combine(a.plus(b), top, bottom, c, c.top, c.bottom)
  combine(a.over(c), p, q, b.over(c), r, s)
  equal_quotients(top * c.bottom, bottom * c.top, p * s + r * q, q * s)
}

pub proof fn scaling_is_undone(a: Fraction, b: Fraction) {
  require b.top != 0
  claim a.times(b).over(b) == a and a.over(b).times(b) == a

  as_quotient(b)
  combine(a.times(b), a.top * b.top, a.bottom * b.bottom, b, b.top, b.bottom)
  is_quotient(a, a.top * b.top * b.bottom, a.bottom * b.bottom * b.top)
  combine(a.over(b), a.top * b.bottom, a.bottom * b.top, b, b.top, b.bottom)
  is_quotient(a, a.top * b.bottom * b.top, a.bottom * b.top * b.bottom)
}

pub proof fn difference_has_the_order(a: Fraction, b: Fraction) {
  claim a.minus(b).order(integer(0)) == a.order(b)
  claim (a.minus(b) == integer(0)) == (a == b)

  fraction.lowest_terms_are_unique(a, b)
  fraction.lowest_terms_are_unique(a.minus(b), integer(0))
}

pub proof fn product_is_integer(a: Fraction, b: Fraction, n: Int) {
  claim (a.times(b) == integer(n)) == (a.top * b.top == n * a.bottom * b.bottom)

  if a.top * b.top == n * a.bottom * b.bottom {
    is_quotient(integer(n), a.top * b.top, a.bottom * b.bottom)
  }
}

pub proof fn integers_multiply(a: Int, b: Int) {
  claim integer(a).times(integer(b)) == integer(a * b)

  product_is_integer(integer(a), integer(b), a * b)
}

pub proof fn times_regroups(a: Fraction, b: Fraction, c: Fraction) {
  claim a.times(b).times(c) == a.times(b.times(c))

  as_quotient(a)
  as_quotient(c)
  combine(a.times(b), a.top * b.top, a.bottom * b.bottom, c, c.top, c.bottom)
  combine(a, a.top, a.bottom, b.times(c), b.top * c.top, b.bottom * c.bottom)
}

pub proof fn over_is_times_inverse(a: Fraction, b: Fraction) {
  require b.top != 0
  claim a.over(b) == a.times(integer(1).over(b))

  as_quotient(a)
  combine(a, a.top, a.bottom, integer(1).over(b), b.bottom, b.top)
}

pub proof fn whole_ticks_stay_whole(count: Int, rate: Fraction, other: Fraction) {
  require rate.top != 0, integer(1).over(rate).times(other).is_integer()
  claim integer(count).over(rate).times(other).is_integer()

  tick = integer(1).over(rate)
  over_is_times_inverse(integer(count), rate)
  times_regroups(integer(count), tick, other)
  integers_multiply(count, tick.times(other).top)
}

pub proof fn order_is_transitive(a: Fraction, b: Fraction) {
  claim every x: Fraction {
    if x.below(a) and a.at_most(b) { x.below(b) }
  }

  claim every x: Fraction {
    if x.below(b) and b.at_most(a) { x.below(a) }
  }
}

// Fractions compare the same when they aren't in lowest terms.
proof fn compare_quotients(a: Int, b: Int, c: Int, d: Int) {
  require b > 0, d > 0
  claim quotient(a, b).order(quotient(c, d)) == integer(a * d).order(integer(c * b))

  (x, y) = (quotient(a, b), quotient(c, d))
  prove (x.top * y.bottom - y.top * x.bottom) * (b * d) == (a * d - c * b) * (x.bottom * y.bottom)
  scaling_keeps_order(x.top * y.bottom - y.top * x.bottom, 0, b * d)
  scaling_keeps_order(a * d - c * b, 0, x.bottom * y.bottom)
}

pub proof fn adding_keeps_order(a: Fraction, b: Fraction, c: Fraction) {
  claim a.plus(c).order(b.plus(c)) == a.order(b)

  (p, q) = (a.top * c.bottom + c.top * a.bottom, a.bottom * c.bottom)
  (r, s) = (b.top * c.bottom + c.top * b.bottom, b.bottom * c.bottom)
  compare_quotients(p, q, r, s)
  scaling_keeps_order(a.top * b.bottom, b.top * a.bottom, c.bottom * c.bottom)
}

pub proof fn dividing_keeps_order(a: Fraction, b: Fraction, c: Fraction) {
  require c.top > 0
  claim a.over(c).order(b.over(c)) == a.order(b)

  compare_quotients(a.top * c.bottom, a.bottom * c.top, b.top * c.bottom, b.bottom * c.top)
  scaling_keeps_order(a.top * b.bottom, b.top * a.bottom, c.top * c.bottom)
}

pub proof fn compare_with_quotient(a: Fraction, top: Int, bottom: Int) {
  require bottom > 0
  claim a.below(quotient(top, bottom)) == (a.top * bottom < top * a.bottom)

  as_quotient(a)
  compare_quotients(a.top, a.bottom, top, bottom)
}

pub proof fn minus_regroups(a: Fraction, b: Fraction, c: Fraction) {
  claim a.minus(b.minus(c)) == a.plus(c).minus(b)

  as_quotient(a)
  as_quotient(b)
  combine(a, a.top, a.bottom, b.minus(c), b.top * c.bottom - c.top * b.bottom, b.bottom * c.bottom)
  combine(a.plus(c), a.top * c.bottom + c.top * a.bottom, a.bottom * c.bottom, b, b.top, b.bottom)
}
