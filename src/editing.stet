// Changes a track. Nothing here rounds, so no edit can fail.

part of track

// Splits the clip at this instant in two. At an edge, or where nothing plays, it changes nothing.
pub fn Track.cut(edit self, at: Instant) {
  claim every time: Fraction, side: Side { @plays(time, side) == (old self).plays(time, side) }

  claim if is_clear(old @clips, at.value(), at.value()) {
    identical(@clips, old @clips)
  } else {
    @clips.size == (old @clips).size + 1
  }

  claim is_clear(@clips, at.value(), at.value())
  claim every time: Fraction {
    if is_clear(old @clips, time, time) { is_clear(@clips, time, time) }
  }

  index = @count_ended(at, :just_after)
  placed = @clips.get(index) else return
  if not placed.span.start.is_before(at) { return }

  (head, tail) = (placed.piece(placed.span.start, at), placed.piece(at, placed.span.end))
  spec before = @clips
  @clips[index] = head
  @clips.insert(index + 1, tail)
  proof splitting_keeps_order(before, @clips, index, at.value())
  proof splitting_changes_nothing(before, @clips, index, at.value())
}

// Clears a span, and moves nothing.
pub fn Track.lift(edit self, span: Span) {
  spec start = span.start.value()
  spec end = span.end.value()

  claim every time: Fraction, side: Side {
    @plays(time, side) == if span.covers(time, side) { none } else { (old self).plays(time, side) }
  }

  claim if start.below(end) { is_clear(@clips, start, end) } else { identical(@clips, old @clips) }

  if span.is_empty() { return }

  @cut(span.start)
  @cut(span.end)
  (first, kept) = (@count_ended(span.start, :just_after), @count_ended(span.end, :just_after))
  prove first <= kept by {
    if first > 0 {
      algebra.order_is_transitive(@clips[first - 1].end(), span.start.value())
    }
  }

  spec before = @clips
  @clips.remove_range(first, kept)
  proof dropping_clears_a_span(before, @clips, first, kept, start, end)
}

// Clears a span, and moves everything after it earlier by its length. For many spans, `remove_all`
// is far quicker.
pub fn Track.remove(edit self, span: Span) {
  spec start = span.start.value()
  spec end = span.end.value()

  claim every time: Fraction, side: Side {
    @plays(time, side)
      == if is_past(start, time, side) {
        (old self).plays(time.plus(span.duration()), side)
      } else {
        (old self).plays(time, side)
      }
  } by {
    removing_regroups(span, time, side)
  }

  claim start.below(end) or identical(@clips, old @clips)

  if span.is_empty() { return }

  @lift(span)
  var shift = Shift(from: span.end, to: span.start)
  @move_by(edit shift, from: span.end)
}

// Puts a clip at an instant, in place of whatever played during it.
pub fn Track.overwrite(edit self, take clip: Clip, at: Instant) {
  spec start = at.value()
  spec end = start.plus((old clip).duration())

  claim every time: Fraction, side: Side {
    @plays(time, side)
      == if is_within(start, end, time, side) {
        some(clip.playback(start, time))
      } else {
        (old self).plays(time, side)
      }
  }

  placed = PlacedClip(clip, at)
  @lift(placed.span)
  @fill(placed)
}

// Puts a clip at an instant, and moves everything from then on later by the time that it takes.
pub fn Track.insert(edit self, take clip: Clip, at: Instant) {
  spec start = at.value()
  spec length = (old clip).duration()

  claim every time: Fraction, side: Side {
    @plays(time, side)
      == if is_past(start.plus(length), time, side) {
        (old self).plays(time.minus(length), side)
      } else if is_past(start, time, side) {
        some(clip.playback(start, time))
      } else {
        (old self).plays(time, side)
      }
  }

  proof algebra.subtracting_from_a_sum(start, length)
  placed = PlacedClip(clip, at)
  @cut(at)
  var shift = Shift(from: at, to: placed.span.end)
  @move_by(edit shift, from: at)
  @fill(placed)
}

// Adds a clip where nothing plays.
fn Track.fill(edit self, take placed: PlacedClip) {
  proved require is_clear(@clips, placed.start(), placed.end())
  claim every time: Fraction, side: Side {
    @plays(time, side)
      == if placed.covers(time, side) {
        some(placed.playback(time))
      } else {
        (old self).plays(time, side)
      }
  }

  index = @count_ended(placed.span.start, :just_after)
  spec before = @clips
  @clips.insert(index, placed)
  proof filling_keeps_order(before, @clips, index)
}

// Moves everything from an instant on by the shift's offset.
fn Track.move_by(edit self, edit shift: Shift, from: Instant) {
  spec offset = old shift.offset
  spec to = from.value().plus(offset.value())

  proved require is_clear(@clips, from.value(), from.value())
    and is_clear(@clips, from.value().plus(shift.offset.value()), from.value())
  claim is_clear(@clips, from.value(), to)
  claim is_shifted(old @clips, @clips, from.value(), to)
  claim identical(shift.offset, offset)

  proof algebra.subtracting_from_a_sum(from.value(), offset.value())
  first = @count_ended(from, :just_after)
  spec before = @clips
  for i in first..@clips.size {
    invariant every j, placed in @clips {
      if first <= j < i {
        placed.is_moved(before[j], offset.value())
      } else {
        identical(placed, before[j])
      }
    }

    @clips[i].move(edit shift)
  }

  proof moving_keeps_order(before, @clips, first, from.value(), to)
  proof moving_shifts_what_plays(before, @clips, first, from.value(), to)
}
