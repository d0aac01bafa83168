// A source that plays at a steady speed follows a straight line.

import ./algebra
import ./fraction { Fraction }
import ./unreduced { agree, raw }

// Where a source has got to at a time, if it was at `first` at the time `start`.
pub spec fn along(start: Fraction, first: Fraction, speed: Fraction, time: Fraction) -> Fraction {
  opaque

  first.plus(time.minus(start).times(speed))
}

pub proof fn starts_at_first(start: Fraction, first: Fraction, speed: Fraction) {
  claim along(start, first, speed, start) == first

  agree(raw(first).plus(raw(start).minus(raw(start)).times(raw(speed))), raw(first))
}

pub proof fn reaches(start: Fraction, first: Fraction, speed: Fraction, goal: Fraction) {
  require speed.top != 0
  claim along(start, first, speed, start.plus(goal.minus(first).over(speed))) == goal

  wait = goal.minus(first).over(speed)
  algebra.subtracting_from_a_sum(start, wait)
  algebra.scaling_is_undone(goal.minus(first), speed)
  algebra.adding_a_difference(first, goal)
}

// Any point of a line will do as its start.
pub proof fn restarts(
  start: Fraction,
  first: Fraction,
  speed: Fraction,
  cut: Fraction,
  time: Fraction,
) {
  claim along(cut, along(start, first, speed, cut), speed, time) == along(start, first, speed, time)

  (before, after) = (cut.minus(start), time.minus(cut))
  agree(raw(cut).minus(raw(start)).plus(raw(time).minus(raw(cut))), raw(time).minus(raw(start)))
  algebra.times_distributes(before, after, speed)
  algebra.plus_regroups(first, before.times(speed), after.times(speed))
}

pub proof fn moves(
  start: Fraction,
  first: Fraction,
  speed: Fraction,
  offset: Fraction,
  time: Fraction,
) {
  claim along(start.plus(offset), first, speed, time)
    == along(start, first, speed, time.minus(offset))

  agree(
    raw(time).minus(raw(start).plus(raw(offset))),
    raw(time).minus(raw(offset)).minus(raw(start)),
  )
}

pub proof fn keeps_or_reverses_order(
  start: Fraction,
  first: Fraction,
  speed: Fraction,
  a: Fraction,
  b: Fraction,
) {
  require speed.top != 0
  claim along(start, first, speed, a).order(along(start, first, speed, b))
    == if speed.top < 0 { b.order(a) } else { a.order(b) }

  // Each of the line's three steps keeps the order, except for multiplying by a negative speed.
  algebra.adding_is_undone(a, start)
  algebra.adding_is_undone(b, start)
  algebra.adding_keeps_order(a.minus(start), b.minus(start), start)
  (x, y) = (a.minus(start).times(speed), b.minus(start).times(speed))
  algebra.scaling_is_undone(a.minus(start), speed)

  // Dividing by the speed takes y back to b, as it takes x back to a.
  algebra.scaling_is_undone(b.minus(start), speed)
  if speed.top < 0 {
    algebra.dividing_reverses_order(x, y, speed)
  } else {
    algebra.dividing_keeps_order(x, y, speed)
  }

  algebra.adding_keeps_order(x, y, first)
}
