import ../proofs/algebra
import ../proofs/fraction { integer }
import ../proofs/unreduced { agree, raw }
import ./instant { Instant }
import ./length { Length }
import ./span { Span }

// Moves one span after another by the same offset.
//
// Adding two long times means finding their common factors, and the time for that grows with the
// square of their digits. But a track's edges are a short time apart, however long each is. So a
// long edge is placed by its distance from the last one, which went `from` one instant `to`
// another.
pub type Shift { pub readonly offset: Length, from: Instant, to: Instant }
  claim @to.value() == @from.value().plus(@offset.value())

// Up to this many bits in a denominator, it's quicker just to add the offset.
const max_bits_to_add = 128

fn is_long(length: Length) -> Bool { length.seconds.is_longer_than(max_bits_to_add) }

pub fn Shift.new(take from: Instant, take to: Instant) -> Shift {
  claim result.offset.value() == to.value().minus(from.value())
  claim from.value().plus(result.offset.value()) == to.value()

  proof algebra.adding_a_difference(from.value(), to.value())
  Shift { offset: to.since(from), from, to }
}

// Moves nothing, until something is taken off.
pub fn Shift.zero() -> Shift {
  claim result.offset.value() == integer(0)

  Shift(Instant.zero(), Instant.zero())
}

// Makes the offset less by this much.
pub fn Shift.take_off(edit self, length: Length) {
  claim @offset.value() == (old @offset).value().minus(length.value())

  proof {
    (from, offset, less) = (raw(@from.value()), raw(@offset.value()), raw(length.value()))
    agree(from.plus(offset).minus(less), from.plus(offset.minus(less)))
  }

  @offset = @offset.minus(length)
  @to = @to.minus(length)
}

pub fn Shift.span(edit self, span: Span) -> Span {
  claim identical(@offset, old @offset)
  claim result.start.value() == span.start.value().plus(@offset.value())
  claim result.end.value() == span.end.value().plus(@offset.value())

  if not is_long(@offset) { return span.plus(@offset) }

  proof algebra.adding_keeps_order(span.start.value(), span.end.value(), @offset.value())
  start = @instant(span.start)
  Span.between(start, @instant(span.end))
}

fn Shift.instant(edit self, instant: Instant) -> Instant {
  claim identical(@offset, old @offset)
  claim result.value() == instant.value().plus(@offset.value())

  if not is_long(instant.since_zero) { return instant.plus(@offset) }

  if instant != @from {
    proof {
      (from, offset, time) = (raw(@from.value()), raw(@offset.value()), raw(instant.value()))
      agree(from.plus(offset).plus(time.minus(from)), time.plus(offset))
    }

    @to = @to.plus(instant.since(@from))
    @from = copy instant
  }

  @to
}
