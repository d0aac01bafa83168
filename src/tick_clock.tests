const audio = Rate(48_000)

// A 25 fps camera that was started 100 samples after the recorder.
const camera = TickClock(Rate(25), Instant(100, audio))

test "a clock counts from its origin, in both directions" {
  expect camera.instant(2) == Instant(3940, audio)
  expect camera.instant(-1) == Instant(-1820, audio)
  expect camera.count(Instant(-1820, audio)) == -1
  expect camera.span(0, 2) == Span.from_counts(100, 3940, audio)
  expect camera.span(2, 0) fails EndsBeforeStart {}
  expect TickClock(audio).instant(7) == Instant(7, audio)
}

test "an instant between a clock's ticks says so" {
  halfway = Instant(1060, audio)
  expect camera.ticks(halfway) == Ratio(1, 2) and camera.instant_at(Ratio(1, 2)) == halfway
  expect camera.count(halfway) fails Inexact { ticks: Ratio(1, 2) }
  expect camera.round(halfway, :nearest) == Rounded { count: 1, error: Length(960, audio) }
  expect camera.round(Instant(1059, audio), :nearest).count == 0
  expect camera.round(Instant.zero(), :floor) == Rounded { count: -1, error: Length(-1820, audio) }
  expect camera.round(Instant.zero(), :ceiling) == Rounded { count: 0, error: Length(100, audio) }
}
