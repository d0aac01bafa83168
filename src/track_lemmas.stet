// Why a track's searches find the right clip, and its edits keep the clips in order and change just
// what they say they do.

part of track

// The clips that have started, or ended, come before those that haven't.
proof fn earlier_clips_are_over(clips: [PlacedClip], time: Fraction, side: Side) {
  require is_in_order(clips)
  claim every j in 0..clips.size {
    every i in 0..j {
      if is_past(clips[j].start(), time, side) { is_past(clips[i].end(), time, side) }
    }
  }

  claim every placed in clips {
    if is_past(placed.end(), time, side) { is_past(placed.start(), time, side) }
  }
}

// Moving the last clips keeps them in order, so long as they stay after the others.
proof fn moving_keeps_order(
  before: [PlacedClip],
  after: [PlacedClip],
  first: Int,
  from: Fraction,
  to: Fraction,
) {
  require is_in_order(before), after.size == before.size, 0 <= first <= before.size
  require every i in 0..first {
    identical(after[i], before[i]) and before[i].end().at_most(to)
  }

  require every i in first..before.size {
    from.at_most(before[i].start()) and after[i].is_moved(before[i], to.minus(from))
  }

  claim every i in first..after.size { to.at_most(after[i].start()) }
  claim is_in_order(after)

  offset = to.minus(from)
  algebra.adding_a_difference(from, to)
  prove every i in first..after.size { to.at_most(after[i].start()) } by {
    algebra.adding_keeps_order(from, before[i].start(), offset)
  }

  prove every j in first..after.size {
    every i in first..j { after[i].end().at_most(after[j].start()) }
  } by {
    algebra.adding_keeps_order(before[i].end(), before[j].start(), offset)
  }

  // The clips that stayed end by `to`, and those that moved start from there.
  prove every j in first..after.size {
    every i in 0..first { after[i].end().at_most(after[j].start()) }
  } by {
    algebra.order_is_transitive(after[i].end(), to)
  }
}

// Whether one clip has been cut in two at a time, and the others are as they were.
spec fn is_split(before: [PlacedClip], after: [PlacedClip], index: Int, at: Fraction) -> Bool {
  0 <= index < before.size
    and after.size == before.size + 1
    and after[index].is_piece(before[index], before[index].start(), at)
    and after[index + 1].is_piece(before[index], at, before[index].end())
    and (every i in 0..index { identical(after[i], before[i]) })
    and (every i in index + 2..after.size { identical(after[i], before[i - 1]) })
}

proof fn splitting_keeps_order(
  before: [PlacedClip],
  after: [PlacedClip],
  index: Int,
  at: Fraction,
) {
  require is_in_order(before), is_split(before, after, index, at)
  claim is_in_order(after) and is_clear(after, at, at)
  claim every time: Fraction {
    if is_clear(before, time, time) { is_clear(after, time, time) }
  } by {
    algebra.order_is_transitive(at, before[index].end())
    algebra.order_is_transitive(before[index].start(), at)
  }

  prove every i in 0..index { after[i].end().at_most(at) } by {
    algebra.order_is_transitive(after[i].end(), before[index].start())
  }

  prove every i in index + 2..after.size { at.at_most(after[i].start()) } by {
    algebra.order_is_transitive(before[index].end(), after[i].start())
  }
}

// Whether one clip has been added, and the others are as they were.
spec fn is_added(before: [PlacedClip], after: [PlacedClip], index: Int) -> Bool {
  0 <= index <= before.size
    and after.size == before.size + 1
    and (every i in 0..index { identical(after[i], before[i]) })
    and (every i in index + 1..after.size { identical(after[i], before[i - 1]) })
}

proof fn filling_keeps_order(before: [PlacedClip], after: [PlacedClip], index: Int) {
  require is_in_order(before), is_added(before, after, index)
  require every i in 0..index { before[i].end().at_most(after[index].start()) }
  require every i in index..before.size { after[index].end().at_most(before[i].start()) }
  claim is_in_order(after)
}

// Since clips don't overlap, any that covers a time is the one that plays.
proof fn just_one_plays(clips: [PlacedClip], time: Fraction, side: Side) {
  require is_in_order(clips)
  claim every i, placed in clips {
    if placed.covers(time, side) { covering(clips, time, side) == some(i) }
  }

  claim played_by(clips, time, side)
    == if covering(clips, time, side) is some(i) { some(clips[i].playback(time)) } else { none }
}

proof fn splitting_changes_nothing(
  before: [PlacedClip],
  after: [PlacedClip],
  index: Int,
  at: Fraction,
) {
  require is_in_order(before), is_in_order(after), is_split(before, after, index, at)
  claim every time: Fraction, side: Side {
    played_by(after, time, side) == played_by(before, time, side)
  } by {
    just_one_plays(before, time, side)
    whole = before[index]
    line.starts_at_first(whole.start(), whole.clip.first(), whole.clip.speed.value())
    line.restarts(whole.start(), whole.clip.first(), whole.clip.speed.value(), at, time)
    if covering(before, time, side) is some(i) {
      j = if i < index or (i == index and not is_past(at, time, side)) { i } else { i + 1 }
      prove after[j].covers(time, side) and after[j].playback(time) == before[i].playback(time)
    }
  }
}

proof fn dropping_clears_a_span(
  before: [PlacedClip],
  after: [PlacedClip],
  first: Int,
  kept: Int,
  start: Fraction,
  end: Fraction,
) {
  require is_in_order(before), 0 <= first <= kept <= before.size, start.below(end)
  require identical(after, before[..first] + before[kept..])
  require every i in 0..first { before[i].end().at_most(start) }
  require every i in first..kept {
    start.at_most(before[i].start()) and before[i].end().at_most(end)
  }

  require every i in kept..before.size { end.at_most(before[i].start()) }
  claim is_in_order(after) and is_clear(after, start, end)
  claim every time: Fraction, side: Side {
    played_by(after, time, side)
      == if is_within(start, end, time, side) { none } else { played_by(before, time, side) }
  }
}

// Whether what played from one time on now plays from another, and what's before both is as it was.
spec fn is_shifted(
  before: [PlacedClip],
  after: [PlacedClip],
  from: Fraction,
  to: Fraction,
) -> Bool {
  every time: Fraction, side: Side {
    played_by(after, time, side)
      == if is_past(to, time, side) {
        played_by(before, time.minus(to.minus(from)), side)
      } else if is_past(from, time, side) {
        none
      } else {
        played_by(before, time, side)
      }
  }
}

proof fn moving_shifts_what_plays(
  before: [PlacedClip],
  after: [PlacedClip],
  first: Int,
  from: Fraction,
  to: Fraction,
) {
  require is_in_order(before),
    is_in_order(after),
    after.size == before.size,
    0 <= first <= before.size
  require every i in 0..first {
    identical(after[i], before[i]) and before[i].end().at_most(to) and before[i].end().at_most(from)
  }

  require every i in first..before.size {
    from.at_most(before[i].start())
      and to.at_most(after[i].start())
      and after[i].is_moved(before[i], to.minus(from))
  }

  claim every time: Fraction, side: Side {
    played_by(after, time, side)
      == if is_past(to, time, side) {
        played_by(before, time.minus(to.minus(from)), side)
      } else if is_past(from, time, side) {
        none
      } else {
        played_by(before, time, side)
      }
  } by {
    offset = to.minus(from)
    algebra.adding_a_difference(from, to)
    moving_keeps_sides(from, offset, time, side)
    then = if is_past(to, time, side) { time.minus(offset) } else { time }
    just_one_plays(before, then, side)
    just_one_plays(after, time, side)
    prove every i, placed in before {
      after[i].covers(time, side)
          == (placed.covers(then, side) and not is_within(from, to, time, side))
        and (not after[i].covers(time, side) or after[i].playback(time) == placed.playback(then))
    } by {
      moving_keeps_sides(placed.start(), offset, time, side)
      moving_keeps_sides(placed.end(), offset, time, side)
      line.moves(placed.start(), placed.clip.first(), placed.clip.speed.value(), offset, time)
    }
  }
}

proof fn removing_regroups(span: Span, time: Fraction, side: Side) {
  spec start = span.start.value()
  spec end = span.end.value()

  claim time.minus(start.minus(end)) == time.plus(span.duration())
  claim is_past(end, time.plus(span.duration()), side) == is_past(start, time, side)
  claim if start.order(end) == 0 { time.plus(span.duration()) == time }

  agree(raw(time).minus(raw(start).minus(raw(end))), raw(time).plus(raw(end).minus(raw(start))))
  algebra.adding_a_difference(end, start)
  moving_keeps_sides(end, start.minus(end), time, side)
  fraction.lowest_terms_are_unique(start, end)
  agree(raw(time).plus(raw(end).minus(raw(end))), raw(time))
}

// A clip gets a tick just when it plays just before the tick's middle, and a gap gets none of
// those.
pub proof fn Track.ticks_follow_snapping(self, clock: TickClock, index: Int, tick: Int) {
  require 0 <= index < @clips.size

  spec found = covering(@clips, clock.middle_of(tick), :just_before)
  spec start = clock.tick_for(@clips[index].span.start, :nearest)
  spec end = clock.tick_for(@clips[index].span.end, :nearest)

  claim (start <= tick < end) == (found == some(index))
  claim if found is some(i) and identical(@clips[i], @clips[index]) { i == index }
  claim if index > 0 and clock.tick_for(@clips[index - 1].span.end, :nearest) <= tick < start {
    found is none
  }

  middle = clock.middle_of(tick)
  prove every placed in @clips {
    (clock.tick_for(placed.span.start, :nearest) <= tick)
        == is_past(placed.start(), middle, :just_before)
      and (clock.tick_for(placed.span.end, :nearest) <= tick)
        == is_past(placed.end(), middle, :just_before)
  } by {
    clock.middles_decide_nearest(placed.start(), tick)
    clock.middles_decide_nearest(placed.end(), tick)  // The end snaps just as the start does.
  }
}
