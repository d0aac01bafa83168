// Where each time goes when spans that are apart are removed. None of this is compiled. The top
// of removing.stet says how it fits in.

import ../proofs/algebra
import ../proofs/fraction { Fraction, integer }
import ../proofs/unreduced { agree, raw }
import ./side { Side, is_past, moving_keeps_sides }
import ./span { Span }
import ./span_union { are_apart }

// How long the first so many spans last.
pub spec fn total_length(spans: [Span], count: Int) -> Fraction {
  require 0 <= count <= spans.size
  decreases count

  if count == 0 { return integer(0) }
  total_length(spans, count - 1).plus(spans[count - 1].duration())
}

// Where a time was before the first so many spans were removed. Each is put back in turn.
pub spec fn time_before(spans: [Span], count: Int, time: Fraction, side: Side) -> Fraction {
  require 0 <= count <= spans.size
  decreases count

  if count == 0 { return time }
  (span, then) = (spans[count - 1], time_before(spans, count - 1, time, side))
  if is_past(span.start.value(), then, side) { then.plus(span.duration()) } else { then }
}

// Whether there's a span at this index, and it has started.
pub spec fn has_started(spans: [Span], index: Int, time: Fraction, side: Side) -> Bool {
  0 <= index < spans.size and is_past(spans[index].start.value(), time, side)
}

// Whether a time is in the section that's kept after so many spans: those are over, and the next
// hasn't started.
pub spec fn is_kept_after(spans: [Span], count: Int, time: Fraction, side: Side) -> Bool {
  0 <= count <= spans.size
    and (count == 0 or is_past(spans[count - 1].end.value(), time, side))
    and not has_started(spans, count, time, side)
}

pub proof fn edges_pass_in_order(spans: [Span], index: Int) {
  require are_apart(spans), 0 <= index < spans.size
  claim every time: Fraction, side: Side {
    if is_past(spans[index].end.value(), time, side) { has_started(spans, index, time, side) }
  }

  claim every time: Fraction, side: Side {
    if has_started(spans, index + 1, time, side) { is_past(spans[index].end.value(), time, side) }
  }
}

pub proof fn offset_grows(spans: [Span], index: Int) {
  require 0 <= index < spans.size
  claim integer(0).minus(total_length(spans, index)).minus(spans[index].duration())
    == integer(0).minus(total_length(spans, index + 1))

  (zero, total, length) =
    (raw(integer(0)), raw(total_length(spans, index)), raw(spans[index].duration()))
  agree(zero.minus(total).minus(length), zero.minus(total.plus(length)))
}

// Putting one more span back takes its start to its end.
pub proof fn one_more_span(spans: [Span], index: Int, time: Fraction, side: Side) {
  require 0 <= index < spans.size

  spec without = time.plus(total_length(spans, index))
  spec restored = time.plus(total_length(spans, index + 1))

  claim restored == without.plus(spans[index].duration())
  claim is_past(spans[index].end.value(), restored, side)
    == has_started(spans, index, without, side)

  (start, length) = (spans[index].start.value(), spans[index].duration())
  algebra.plus_regroups(time, total_length(spans, index), length)
  algebra.adding_a_difference(start, spans[index].end.value())
  algebra.adding_is_undone(without, length)
  moving_keeps_sides(start, length, restored, side)
}

// A time has moved by all of the spans, or else it was before the last of them.
pub proof fn moves_by_all_or_is_earlier(spans: [Span], count: Int, time: Fraction, side: Side) {
  require are_apart(spans), 0 <= count <= spans.size

  spec then = time_before(spans, count, time, side)
  spec restored = time.plus(total_length(spans, count))

  claim if count == 0 or is_past(spans[count - 1].end.value(), restored, side) {
    then == restored
  } else {
    not has_started(spans, count, then, side) and not has_started(spans, count, restored, side)
  }

  decreases count

  if count > 0 {
    moves_by_all_or_is_earlier(spans, count - 1, time, side)
    one_more_span(spans, count - 1, time, side)
  }
}

// A time that's after just so many spans moves by their total length, whatever comes later.
pub proof fn moves_by_what_is_before_it(
  spans: [Span],
  count: Int,
  over: Int,
  time: Fraction,
  side: Side,
) {
  require are_apart(spans), is_kept_after(spans, over, time, side), over <= count <= spans.size
  claim time_before(spans, count, time.minus(total_length(spans, over)), side) == time
  decreases count

  moved = time.minus(total_length(spans, over))
  if count == over {
    algebra.adding_is_undone(time, total_length(spans, over))
    moves_by_all_or_is_earlier(spans, count, moved, side)
  } else {
    moves_by_what_is_before_it(spans, count - 1, over, time, side)
    edges_pass_in_order(spans, over)
    prove not has_started(spans, count - 1, time, side)
  }
}
