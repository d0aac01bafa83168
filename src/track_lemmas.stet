// Why a track's searches find the right clip, and its edits keep the clips in order.

part of track

// The clips that have started, or ended, come before those that haven't.
proof fn earlier_clips_are_over(clips: [PlacedClip], time: Fraction, side: Side) {
  require is_in_order(clips)
  claim every j in 0..clips.size {
    every i in 0..j {
      if is_past(clips[j].start(), time, side) { is_past(clips[i].end(), time, side) }
    }
  }

  claim every placed in clips {
    if is_past(placed.end(), time, side) { is_past(placed.start(), time, side) }
  }
}

// Moving the last clips keeps them in order, so long as they stay after the others.
proof fn moving_keeps_order(
  before: [PlacedClip],
  after: [PlacedClip],
  first: Int,
  from: Fraction,
  to: Fraction,
) {
  require is_in_order(before), after.size == before.size, 0 <= first <= before.size
  require every i in 0..first {
    identical(after[i], before[i]) and before[i].end().at_most(to)
  }

  require every i in first..before.size {
    from.at_most(before[i].start()) and after[i].is_moved(before[i], to.minus(from))
  }

  claim every i in first..after.size { to.at_most(after[i].start()) }
  claim is_in_order(after)

  offset = to.minus(from)
  agree(raw(from).plus(raw(to).minus(raw(from))), raw(to))
  prove every i in first..after.size { to.at_most(after[i].start()) } by {
    algebra.adding_keeps_order(from, before[i].start(), offset)
  }

  prove every j in first..after.size {
    every i in first..j { after[i].end().at_most(after[j].start()) }
  } by {
    algebra.adding_keeps_order(before[i].end(), before[j].start(), offset)
  }

  prove every j in first..after.size {
    every i in 0..first { after[i].end().at_most(after[j].start()) }
  } by {
    algebra.order_is_transitive(after[i].end(), to)
  }
}

// Whether one clip has been cut in two at a time, and the others are as they were.
spec fn is_split(before: [PlacedClip], after: [PlacedClip], index: Int, at: Fraction) -> Bool {
  0 <= index < before.size
    and after.size == before.size + 1
    and after[index].is_piece(before[index], before[index].start(), at)
    and after[index + 1].is_piece(before[index], at, before[index].end())
    and (every i in 0..index { identical(after[i], before[i]) })
    and (every i in index + 2..after.size { identical(after[i], before[i - 1]) })
}

proof fn splitting_keeps_order(
  before: [PlacedClip],
  after: [PlacedClip],
  index: Int,
  at: Fraction,
) {
  require is_in_order(before), is_split(before, after, index, at)
  claim is_in_order(after) and is_clear(after, at, at)
  claim every time: Fraction {
    if is_clear(before, time, time) { is_clear(after, time, time) }
  } by {
    algebra.order_is_transitive(at, before[index].end())
    algebra.order_is_transitive(before[index].start(), at)
  }

  prove every i in 0..index { after[i].end().at_most(at) } by {
    algebra.order_is_transitive(after[i].end(), before[index].start())
  }

  prove every i in index + 2..after.size { at.at_most(after[i].start()) } by {
    algebra.order_is_transitive(before[index].end(), after[i].start())
  }
}

// Whether one clip has been added, and the others are as they were.
spec fn is_added(before: [PlacedClip], after: [PlacedClip], index: Int) -> Bool {
  0 <= index <= before.size
    and after.size == before.size + 1
    and (every i in 0..index { identical(after[i], before[i]) })
    and (every i in index + 1..after.size { identical(after[i], before[i - 1]) })
}

proof fn filling_keeps_order(before: [PlacedClip], after: [PlacedClip], index: Int) {
  require is_in_order(before), is_added(before, after, index)
  require every i in 0..index { before[i].end().at_most(after[index].start()) }
  require every i in index..before.size { after[index].end().at_most(before[i].start()) }
  claim is_in_order(after)
}
