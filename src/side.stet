import ../proofs/algebra
import ../proofs/fraction { Fraction }
import ./instant { Instant }

// Which side of an instant to look at. That only matters where one clip or tick gives way to the
// next, and then the one that starts there is `just_after`.
pub type Side = just_before | just_after

// Whether an edge has gone by, on this side of a time.
pub spec fn is_past(edge: Fraction, time: Fraction, side: Side) -> Bool {
  opaque

  match side {
    :just_before => edge.below(time)
    :just_after => edge.at_most(time)
  }
}

pub spec fn is_within(start: Fraction, end: Fraction, time: Fraction, side: Side) -> Bool {
  is_past(start, time, side) and not is_past(end, time, side)
}

proof fn earlier_edges_pass_first(a: Fraction, b: Fraction, time: Fraction, side: Side) {
  about is_past(a, time, side), is_past(b, time, side)
  claim if a.at_most(b) and is_past(b, time, side) { is_past(a, time, side) }
}

internal proof fn moving_keeps_sides(edge: Fraction, offset: Fraction, time: Fraction, side: Side) {
  claim is_past(edge.plus(offset), time, side) == is_past(edge, time.minus(offset), side)

  algebra.adding_is_undone(time, offset)
  algebra.adding_keeps_order(edge, time.minus(offset), offset)
}

internal fn has_passed(edge: Instant, now: Instant, side: Side) -> Bool {
  claim result == is_past(edge.value(), now.value(), side)

  match side {
    :just_before => edge.is_before(now)
    :just_after => not now.is_before(edge)
  }
}
