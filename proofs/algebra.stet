// The usual laws of arithmetic, for fractions.

import ./fraction { Fraction, integer, is_quotient, quotient }
import ./unreduced { Unreduced, agree, raw }

pub proof fn adding_is_undone(a: Fraction, b: Fraction) {
  claim a.plus(b).minus(b) == a and a.minus(b).plus(b) == a

  agree(raw(a).plus(raw(b)).minus(raw(b)), raw(a))
  agree(raw(a).minus(raw(b)).plus(raw(b)), raw(a))
}

pub proof fn integers_add(a: Int, b: Int) {
  claim integer(a).plus(integer(b)) == integer(a + b)
  claim integer(a).minus(integer(b)) == integer(a - b)
}

pub proof fn over_distributes(a: Fraction, b: Fraction, c: Fraction) {
  require c.top != 0
  claim a.plus(b).over(c) == a.over(c).plus(b.over(c))

  agree(raw(a).plus(raw(b)).over(raw(c)), raw(a).over(raw(c)).plus(raw(b).over(raw(c))))
}

pub proof fn scaling_is_undone(a: Fraction, b: Fraction) {
  require b.top != 0
  claim a.times(b).over(b) == a and a.over(b).times(b) == a

  agree(raw(a).times(raw(b)).over(raw(b)), raw(a))
  agree(raw(a).over(raw(b)).times(raw(b)), raw(a))
}

pub proof fn difference_has_the_order(a: Fraction, b: Fraction) {
  claim a.minus(b).order(integer(0)) == a.order(b)
  claim (a.minus(b) == integer(0)) == (a == b)

  fraction.lowest_terms_are_unique(a, b)
}

pub proof fn product_is_integer(a: Fraction, b: Fraction, n: Int) {
  claim (a.times(b) == integer(n)) == (a.top * b.top == n * a.bottom * b.bottom)

  if a.top * b.top == n * a.bottom * b.bottom {
    is_quotient(integer(n), a.top * b.top, a.bottom * b.bottom)
  }
}

pub proof fn times_regroups(a: Fraction, b: Fraction, c: Fraction) {
  claim a.times(b).times(c) == a.times(b.times(c))

  agree(raw(a).times(raw(b)).times(raw(c)), raw(a).times(raw(b).times(raw(c))))
}

pub proof fn magnitudes_multiply(a: Fraction, b: Fraction) {
  claim a.times(b).magnitude() == a.magnitude().times(b.magnitude())

  (m, n) = (a.order(integer(0)), b.order(integer(0)))
  prove a.times(b).order(integer(0)) == m * n
  agree(
    raw(a).times(raw(b)).times(raw(integer(m * n))),
    raw(a).times(raw(integer(m))).times(raw(b).times(raw(integer(n)))),
  )
}

pub proof fn over_is_times_inverse(a: Fraction, b: Fraction) {
  require b.top != 0
  claim a.over(b) == a.times(integer(1).over(b))

  agree(raw(a).over(raw(b)), raw(a).times(raw(integer(1)).over(raw(b))))
}

pub proof fn whole_ticks_stay_whole(count: Int, rate: Fraction, other: Fraction) {
  require rate.top != 0, integer(1).over(rate).times(other).is_integer()
  claim integer(count).over(rate).times(other).is_integer()

  tick = integer(1).over(rate)
  over_is_times_inverse(integer(count), rate)
  times_regroups(integer(count), tick, other)
}

pub proof fn order_is_transitive(a: Fraction, b: Fraction) {
  claim every x: Fraction {
    if x.below(a) and a.at_most(b) { x.below(b) }
  }

  claim every x: Fraction {
    if x.below(b) and b.at_most(a) { x.below(a) }
  }
}

// Fractions compare the same when they aren't in lowest terms.
proof fn compare_quotients(a: Int, b: Int, c: Int, d: Int) {
  require b > 0, d > 0
  claim quotient(a, b).order(quotient(c, d)) == integer(a * d).order(integer(c * b))

  (x, y) = (quotient(a, b), quotient(c, d))
  scaling_keeps_order(a * d - c * b, 0, x.bottom * y.bottom)
}

pub proof fn adding_keeps_order(a: Fraction, b: Fraction, c: Fraction) {
  claim a.plus(c).order(b.plus(c)) == a.order(b)

  (p, q) = (a.top * c.bottom + c.top * a.bottom, a.bottom * c.bottom)
  (r, s) = (b.top * c.bottom + c.top * b.bottom, b.bottom * c.bottom)
  compare_quotients(p, q, r, s)
  scaling_keeps_order(a.top * b.bottom, b.top * a.bottom, c.bottom * c.bottom)
}

pub proof fn dividing_keeps_order(a: Fraction, b: Fraction, c: Fraction) {
  require c.top > 0
  claim a.over(c).order(b.over(c)) == a.order(b)

  compare_quotients(a.top * c.bottom, a.bottom * c.top, b.top * c.bottom, b.bottom * c.top)
  scaling_keeps_order(a.top * b.bottom, b.top * a.bottom, c.top * c.bottom)
}

pub proof fn dividing_reverses_order(a: Fraction, b: Fraction, c: Fraction) {
  require c.top < 0
  claim a.over(c).order(b.over(c)) == b.order(a)

  agree(raw(a).over(raw(c)), Unreduced { top: -a.top * c.bottom, bottom: -a.bottom * c.top })
  agree(raw(b).over(raw(c)), Unreduced { top: -b.top * c.bottom, bottom: -b.bottom * c.top })
  compare_quotients(-a.top * c.bottom, -a.bottom * c.top, -b.top * c.bottom, -b.bottom * c.top)
  scaling_keeps_order(b.top * a.bottom, a.top * b.bottom, -c.top * c.bottom)
}

pub proof fn over_regroups(a: Fraction, b: Fraction, c: Fraction) {
  require b.top != 0, c.top != 0
  claim b.times(c).top != 0 and a.over(b.times(c)) == a.over(b).over(c)

  agree(raw(a).over(raw(b).times(raw(c))), raw(a).over(raw(b)).over(raw(c)))
}

pub proof fn compare_with_quotient(a: Fraction, top: Int, bottom: Int) {
  require bottom > 0
  claim a.below(quotient(top, bottom)) == (a.top * bottom < top * a.bottom)
}

pub proof fn minus_regroups(a: Fraction, b: Fraction, c: Fraction) {
  claim a.minus(b.minus(c)) == a.plus(c).minus(b)

  agree(raw(a).minus(raw(b).minus(raw(c))), raw(a).plus(raw(c)).minus(raw(b)))
}

pub proof fn times_distributes(a: Fraction, b: Fraction, c: Fraction) {
  claim a.plus(b).times(c) == a.times(c).plus(b.times(c))

  agree(raw(a).plus(raw(b)).times(raw(c)), raw(a).times(raw(c)).plus(raw(b).times(raw(c))))
}

pub proof fn plus_regroups(a: Fraction, b: Fraction, c: Fraction) {
  claim a.plus(b).plus(c) == a.plus(b.plus(c))

  agree(raw(a).plus(raw(b)).plus(raw(c)), raw(a).plus(raw(b).plus(raw(c))))
}

pub proof fn subtracting_twice(a: Fraction, b: Fraction) {
  claim a.minus(a.minus(b)) == b

  agree(raw(a).minus(raw(a).minus(raw(b))), raw(b))
}

pub proof fn adding_a_difference(a: Fraction, b: Fraction) {
  claim a.plus(b.minus(a)) == b

  agree(raw(a).plus(raw(b).minus(raw(a))), raw(b))
}

pub proof fn subtracting_from_a_sum(a: Fraction, b: Fraction) {
  claim a.plus(b).minus(a) == b

  agree(raw(a).plus(raw(b)).minus(raw(a)), raw(b))
}
