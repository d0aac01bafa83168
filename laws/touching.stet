// Rule 3: spans that touched still touch once they're snapped, even if they were retimed first.

part of proved

pub fn touching_spans_still_touch(clock: TickClock, a: Span, b: Span) -> Bool {
  proved require a.end.value() == b.start.value()
  claim if succeeds { result }

  follows(clock.snap_nearest(a), clock.snap_nearest(b))
}

// `touches` alone would let the two have changed places.
fn follows(before: Snapped, after: Snapped) -> Bool {
  before.span.touches(after.span) and before.end.count == after.start.count
}

// Cutting a span in two gives each of its ticks to exactly one half, and no other tick to either.
pub fn no_tick_is_lost_or_counted_twice(
  clock: TickClock,
  whole: Span,
  cut: Instant,
  tick: Int,
) -> Bool {
  claim if succeeds { result }

  before = clock.snap_nearest(Span(whole.start, cut))
  after = clock.snap_nearest(Span(cut, whole.end))
  times_counted(tick, before) + times_counted(tick, after)
    == times_counted(tick, clock.snap_nearest(whole))
}

fn times_counted(tick: Int, snapped: Snapped) -> Int {
  Int(snapped.start.count <= tick < snapped.end.count)
}

pub fn retimed_spans_still_touch(retiming: Retiming, a: Span, b: Span) -> Bool {
  proved require a.touches(b)
  claim result

  retiming.span(a).touches(retiming.span(b))
}

// In reverse they change places, and still share their edge.
pub fn retimed_spans_still_touch_once_snapped(
  retiming: Retiming,
  clock: TickClock,
  a: Span,
  b: Span,
) -> Bool {
  proved require a.end.value() == b.start.value()
  claim if succeeds { result }

  (from_a, from_b) = (clock.snap_nearest(retiming.span(a)), clock.snap_nearest(retiming.span(b)))
  if retiming.speed.sign() > 0 { follows(from_a, from_b) } else { follows(from_b, from_a) }
}

// Cutting the source in two doesn't change which ticks are played, or play any twice.
pub fn no_retimed_tick_is_lost_or_counted_twice(
  retiming: Retiming,
  clock: TickClock,
  whole: Span,
  cut: Instant,
  tick: Int,
) -> Bool {
  claim if succeeds { result }

  before = clock.snap_nearest(retiming.span(Span(whole.start, cut)))
  after = clock.snap_nearest(retiming.span(Span(cut, whole.end)))
  times_counted(tick, before) + times_counted(tick, after)
    == times_counted(tick, clock.snap_nearest(retiming.span(whole)))
}

// If `Retiming.place` puts a span's first instant to be shown where another span ends, they touch.
pub fn a_span_placed_at_the_end_of_another_follows_it(
  clock: TickClock,
  last: Span,
  source: Span,
  speed: Ratio,
) -> Bool {
  claim if succeeds { result }

  first_shown = if speed.sign() > 0 { source.start } else { source.end }
  played = Retiming.place(first_shown, last.end, speed).span(source)
  follows(clock.snap_nearest(last), clock.snap_nearest(played))
}
