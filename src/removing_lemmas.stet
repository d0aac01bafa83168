// Why splitting a track into sections, and joining them up again, removes just the spans between
// them. The top of removing.stet says how this fits in.
//
// `remove_apart` takes each section through three states. It's split off (`is_section`), it's moved
// (`is_in_final_place`), and it's joined on to those before it (`is_closed_up`).

part of track

// Whether one track plays what another did before a time, and a second plays the rest.
spec fn are_head_and_tail(
  whole: [PlacedClip],
  head: [PlacedClip],
  tail: [PlacedClip],
  at: Fraction,
) -> Bool {
  (every time: Fraction, side: Side {
    played_by(head, time, side)
      == if is_past(at, time, side) { none } else { played_by(whole, time, side) }
  })
    and every time: Fraction, side: Side {
      played_by(tail, time, side)
        == if is_past(at, time, side) { played_by(whole, time, side) } else { none }
    }
}

spec fn all_precede(head: [PlacedClip], tail: [PlacedClip]) -> Bool {
  every a in head {
    every b in tail { a.end().at_most(b.start()) }
  }
}

spec fn is_joined(head: [PlacedClip], tail: [PlacedClip], whole: [PlacedClip]) -> Bool {
  every time: Fraction, side: Side {
    played_by(whole, time, side) == (played_by(head, time, side) else played_by(tail, time, side))
  }
}

proof fn head_and_tail_share_what_plays(
  whole: [PlacedClip],
  head: [PlacedClip],
  tail: [PlacedClip],
  at: Fraction,
) {
  require is_in_order(whole), head.size <= whole.size
  require identical(head, whole[..head.size]), identical(tail, whole[head.size..])
  require every placed in head { placed.end().at_most(at) }
  require every placed in tail { at.at_most(placed.start()) }
  claim is_in_order(head) and is_in_order(tail) and are_head_and_tail(whole, head, tail, at)
}

// Whether `section` plays just what `before` did after so many spans, and before the next.
spec fn is_section(before: [PlacedClip], section: [PlacedClip], spans: [Span], count: Int) -> Bool {
  opaque

  every time: Fraction, side: Side {
    played_by(section, time, side)
      == if is_kept_after(spans, count, time, side) { played_by(before, time, side) } else { none }
  }
}

// Whether `section` plays the same, but earlier by the total length of those spans.
spec fn is_in_final_place(
  before: [PlacedClip],
  section: [PlacedClip],
  spans: [Span],
  count: Int,
) -> Bool {
  opaque

  require 0 <= count <= spans.size

  every time: Fraction, side: Side {
    played_by(section, time, side)
      == if is_kept_after(spans, count, time.plus(total_length(spans, count)), side) {
        played_by(before, time.plus(total_length(spans, count)), side)
      } else {
        none
      }
  }
}

// Whether so many spans have been removed, and nothing plays yet from the next one on.
spec fn is_closed_up(before: [PlacedClip], after: [PlacedClip], spans: [Span], count: Int) -> Bool {
  opaque

  require 0 <= count <= spans.size

  every time: Fraction, side: Side {
    played_by(after, time, side)
      == if has_started(spans, count, time.plus(total_length(spans, count)), side) {
        none
      } else {
        played_by(before, time_before(spans, count, time, side), side)
      }
  }
}

proof fn nothing_is_closed_up_yet(before: [PlacedClip], section: [PlacedClip], spans: [Span]) {
  require is_section(before, section, spans, 0)
  claim is_closed_up(before, section, spans, 0)

  prove every time: Fraction { time.plus(total_length(spans, 0)) == time }
}

// So a track that plays nothing during some time has no clip there.
proof fn clips_play_at_their_edges(clips: [PlacedClip], index: Int) {
  require is_in_order(clips), 0 <= index < clips.size
  claim played_by(clips, clips[index].start(), :just_after) is not none
  claim played_by(clips, clips[index].end(), :just_before) is not none

  placed = clips[index]
  prove placed.covers(placed.start(), :just_after) and placed.covers(placed.end(), :just_before)
}

proof fn section_starts_after_its_span(
  before: [PlacedClip],
  section: [PlacedClip],
  spans: [Span],
  index: Int,
) {
  require is_in_order(section),
    0 <= index < spans.size,
    is_section(before, section, spans, index + 1)
  claim every i, placed in section { spans[index].end.value().at_most(placed.start()) } by {
    clips_play_at_their_edges(section, i)
  }
}

proof fn moving_puts_it_in_place(
  before: [PlacedClip],
  section: [PlacedClip],
  moved: [PlacedClip],
  spans: [Span],
  index: Int,
) {
  require 0 <= index < spans.size, is_section(before, section, spans, index + 1)

  spec from = spans[index].end.value()
  spec total = total_length(spans, index + 1)
  spec offset = integer(0).minus(total)

  require is_shifted(section, moved, from, from.plus(offset))

  claim is_in_final_place(before, moved, spans, index + 1)

  algebra.subtracting_from_a_sum(from, offset)
  prove every time: Fraction, side: Side {
    played_by(moved, time, side) == played_by(section, time.plus(total), side)
  } by {
    agree(raw(time).minus(raw(integer(0)).minus(raw(total))), raw(time).plus(raw(total)))
    moving_keeps_sides(from, offset, time, side)
  }
}

proof fn section_follows_the_others(
  before: [PlacedClip],
  done: [PlacedClip],
  moved: [PlacedClip],
  spans: [Span],
  index: Int,
) {
  require is_in_order(done), is_in_order(moved), 0 <= index < spans.size
  require is_closed_up(before, done, spans, index),
    is_in_final_place(before, moved, spans, index + 1)
  claim all_precede(done, moved)

  (start, total) = (spans[index].start.value(), total_length(spans, index))
  prove every i, placed in done { placed.end().plus(total).at_most(start) } by {
    clips_play_at_their_edges(done, i)
  }

  prove every i, placed in moved { start.at_most(placed.start().plus(total)) } by {
    clips_play_at_their_edges(moved, i)
    one_more_span(spans, index, placed.start(), :just_after)
  }

  prove every a in done {
    every b in moved { a.end().at_most(b.start()) }
  } by {
    algebra.order_is_transitive(a.end().plus(total), start)
    algebra.adding_keeps_order(a.end(), b.start(), total)
  }
}

proof fn joining_closes_up(
  before: [PlacedClip],
  done: [PlacedClip],
  moved: [PlacedClip],
  after: [PlacedClip],
  spans: [Span],
  index: Int,
) {
  require are_apart(spans), 0 <= index < spans.size, is_joined(done, moved, after)
  require is_closed_up(before, done, spans, index),
    is_in_final_place(before, moved, spans, index + 1)
  claim is_closed_up(before, after, spans, index + 1)

  prove every time: Fraction, side: Side {
    played_by(after, time, side)
      == if has_started(spans, index + 1, time.plus(total_length(spans, index + 1)), side) {
        none
      } else {
        played_by(before, time_before(spans, index + 1, time, side), side)
      }
  } by {
    moves_by_all_or_is_earlier(spans, index, time, side)
    one_more_span(spans, index, time, side)
    edges_pass_in_order(spans, index)
  }
}
