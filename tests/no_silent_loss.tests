// A call that gives two different times the same answer has lost the difference without saying so.
// Each call that puts a time on a tick belongs here.

import timebase { Clip, Instant, Rate, Ratio, Rounding, Span, TickClock, Track }
import ./helpers { ntsc }

// Two different instants in one frame, in 256ths of it.
data Pair { origin: i32, frame: i32, first: u8, second: u8 } where first != second

fn Pair.drawn(self) -> (TickClock, Instant, Instant) {
  clock = TickClock(ntsc, Instant(@origin, Rate(48_000)))
  start = 256 * Int(@frame)
  (
    clock,
    clock.instant_at(Ratio(start + @first, 256)),
    clock.instant_at(Ratio(start + @second, 256)),
  )
}

test "rounding hides nothing" (pair: Pair, rounding: Rounding) {
  (clock, a, b) = pair.drawn()
  expect a.round(ntsc, rounding) != b.round(ntsc, rounding)
  expect a.since_zero.round(ntsc, rounding) != b.since_zero.round(ntsc, rounding)
  expect clock.round(a, rounding) != clock.round(b, rounding)
}

test "snapping hides nothing" (pair: Pair) {
  (clock, a, b) = pair.drawn()
  edge = clock.instant(Int(pair.frame) + each(-2, 2))
  (one, other) = (Span.between(a, edge), Span.between(b, edge))
  expect clock.snap_nearest(one) != clock.snap_nearest(other)
  expect clock.snap_inward(one) != clock.snap_inward(other)
  expect clock.snap_outward(one) != clock.snap_outward(other)
}

test "a track's lookups hide nothing" (pair: Pair) {
  (clock, a, b) = pair.drawn()
  source = clock.span(pair.frame, Int(pair.frame) + 2)
  var track = Track()
  track.overwrite(Clip("A", clock, source), at: source.start)
  expect track.at(a) != track.at(b)
  expect track.at_tick(TickClock(ntsc, a), 0) != track.at_tick(TickClock(ntsc, b), 0)
}

test "a timecode hides nothing" (pair: Pair, drop_frame: Bool) {
  (clock, a, b) = pair.drawn()
  expect clock.timecode(a, drop_frame) != clock.timecode(b, drop_frame)
}
