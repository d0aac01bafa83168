import ../tests/helpers { audio, film_clock }

// A 25 fps camera that was started 100 samples after the recorder.
const camera = TickClock(Rate(25), Instant(100, audio))

test "a clock counts from its origin, in both directions" {
  expect camera.instant(2) == Instant(3940, audio)
  expect camera.instant(-1) == Instant(-1820, audio)
  expect camera.count(Instant(-1820, audio)) == -1
  expect camera.span(0, 2) == Span.from_counts(100, 3940, audio)
  expect camera.span(2, 0) fails EndsBeforeStart {}
  expect TickClock(audio).instant(7) == Instant(7, audio)
  expect "{camera}" == "25 a second from 1/480s"
}

test "an instant between a clock's ticks says so" {
  halfway = Instant(1060, audio)
  expect camera.ticks(halfway) == Ratio(1, 2) and camera.instant_at(Ratio(1, 2)) == halfway
  expect camera.count(halfway) fails Inexact { ticks: Ratio(1, 2) }
  expect camera.round(halfway, :nearest) == Rounded { count: 1, error: Length(960, audio) }
  expect camera.round(Instant(1059, audio), :nearest).count == 0
  expect camera.round(Instant.zero(), :floor) == Rounded { count: -1, error: Length(-1820, audio) }
  expect camera.round(Instant.zero(), :ceiling) == Rounded { count: 0, error: Length(100, audio) }
}

fn samples(start: Int, end: Int) -> Span { Span.from_counts(start, end, audio) }
fn counts(snapped: Snapped) -> (Int, Int) { (snapped.start.count, snapped.end.count) }

test "a span snaps inward, outward or to the nearest ticks, and says how far it moved" {
  span = samples(200, 5000)
  expect camera.snap_inward(span).map(counts) == (1, 2)
  expect counts(camera.snap_outward(span)) == (0, 3)

  nearest = camera.snap_nearest(span)
  expect nearest.span == samples(100, 5860) and nearest.count() == 3 and not nearest.is_exact()
  expect nearest.start.error == Length(-100, audio) and nearest.end.error == Length(860, audio)
}

test "a span that's already on ticks doesn't move" {
  span = camera.span(-2, each(-2, 3))
  exact = camera.snap_nearest(span)
  expect exact.span == span and exact.is_exact()
  expect camera.snap_outward(span) == exact and camera.snap_inward(span) == exact
}

test "moving either edge is inexact" {
  expect not camera.snap_nearest(each(samples(100, 2021), samples(101, 2020))).is_exact()
}

test "a span that's shorter than a tick" {
  expect camera.snap_inward(samples(200, 300)) is none
  expect camera.snap_inward(samples(50, 300))?.span == samples(100, 100)
  expect counts(camera.snap_nearest(samples(200, 300))) == (0, 0)
  expect counts(camera.snap_outward(samples(200, each(200, 300)))) == (0, 1)
}

test "frames share out the samples, with none lost or counted twice" {
  var shares = List<Int>(), next = -8008
  for frame in -5..5 {
    snapped = TickClock(audio).snap_nearest(Span.from_counts(frame, frame + 1, Rate(30_000, 1001)))
    expect snapped.start.count == next
    next = snapped.end.count
    shares.push(snapped.count())
  }

  expect shares == [1602, 1601, 1602, 1601, 1602, 1602, 1601, 1602, 1601, 1602]
}

test "a snap that's too large for an Int is refused" {
  everything = samples(Int.min_value(), Int.max_value())
  expect TickClock(audio).snap_nearest(everything).count() fails TooLarge { .. }
  expect TickClock(Rate(96_000)).snap_nearest(everything) fails TooLarge { .. }
  expect TickClock(Rate(96_000)).snap_inward(everything) fails TooLarge { .. }
  expect TickClock(Rate(96_000)).snap_outward(everything) fails TooLarge { .. }
}

test "a snap that's too large reports the first edge that doesn't fit" {
  doubled = TickClock(Rate(96_000))
  expect doubled.snap_nearest(samples(Int.min_value(), Int.max_value())) fails TooLarge(e)
    and "{e.count}" == "-18446744073709551616"
  expect doubled.snap_nearest(samples(0, Int.max_value())) fails TooLarge(e)
    and "{e.count}" == "18446744073709551614"
}

test "a span between two ticks has no inward snap, even if an Int can't number those ticks" {
  last = Instant(Int.max_value(), audio)
  between = Span(last.plus(Length(1, Rate(192_000))), last.plus(Length(3, Rate(192_000))))
  expect TickClock(audio).snap_inward(between) is none
}

test "the next tick is strictly later" {
  expect camera.next_tick(Instant(99, audio)) == Instant(100, audio)
  expect camera.next_tick(Instant(100, audio)) == Instant(2020, audio)
  expect camera.next_tick(Instant(-2000, audio)) == Instant(-1820, audio)
}

test "NTSC video and 48 kHz audio tick together every five frames" {
  (video, sound) = (TickClock(Rate(30_000, 1001)), TickClock(audio))
  expect video.next_tick_with(sound, Instant.zero()) == video.instant(5)
  expect sound.next_tick_with(video, video.instant(5)) == sound.instant(16_016)
  expect video.next_tick_with(sound, video.instant(-1)) == Instant.zero()
  expect video.shared_with(sound) == TickClock(Rate(6000, 1001))
}

test "clocks that started apart may tick together later, or never" {
  expect film_clock.next_tick_with(TickClock(Rate(25), Instant(1, Rate(600))), Instant.zero())
    == film_clock.instant(1)
  expect film_clock.shared_with(TickClock(Rate(25), Instant(-1, Rate(600))))
    == TickClock(Rate(1), film_clock.instant(23))
  expect film_clock.next_tick_with(camera, Instant.zero()) is none
  expect camera.shared_with(TickClock(Rate(25))) is none
  expect camera.shared_with(camera) == camera
}

test "clocks that first meet after more ticks than an Int can count" {
  (a, b) = (Int.max_value(), Int.max_value() - 1)
  slow = TickClock(Rate(1, a))
  next = slow.next_tick_with(TickClock(Rate(1, b), Instant(-1, Rate(1))), slow.instant(b - 1))
  expect "{next else panic("they meet")}" == "{i128(a) * (2 * i128(b) - 1)}s"
}
