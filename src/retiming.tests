import ../tests/helpers { audio, film, seconds }
import ./rate { Rate }

fn span_of(start: Int, end: Int) -> Span { Span(seconds(start), seconds(end)) }

test "the order of an offset and a speed change matters" {
  later = Retiming.shift(Length(240, film))
  double = Retiming.at_speed(Ratio(2, 1))
  expect later.then(double).instant(seconds(4)) == seconds(7)
  expect double.then(later).instant(seconds(4)) == seconds(12)
  expect "{later.then(double)}" == "speed 2, then offset 5s"
}

test "a clip is placed on a timeline, and the timeline leads back to the source" {
  clip = Retiming.place(seconds(60), seconds(10), Ratio(1, 2))
  expect clip.span(span_of(60, 63)) == span_of(10, 16)
  expect clip.length(Length(1, film)) == Length(2, film)
  expect clip.inverse().instant(seconds(12)) == seconds(61)
  expect Retiming.place(seconds(60), seconds(10)) == Retiming.shift(Length(-50, Rate(1)))
}

test "a pull-down and a pull-up cancel exactly" {
  down = Retiming.at_speed(Ratio(1000, 1001))
  expect down.clock(TickClock(film)) == TickClock(Rate(24_000, 1001))
  expect down.then(Retiming.at_speed(Ratio(1001, 1000))) == Retiming.shift(Length.zero())
}

test "a negative speed plays in reverse" {
  backward = Retiming.place(seconds(5), seconds(0), Ratio(-1, 1))
  expect backward.span(span_of(4, 5)) == span_of(0, 1)
  expect backward.span(span_of(2, 4)) == span_of(1, 3)
  expect backward.length(Length(1, audio)) == Length(-1, audio)
  expect backward.clock(TickClock(film)).instant(-96) == seconds(1)
}

test "in reverse, a cut that's halfway between two ticks still goes to the later one" {
  backward = Retiming.place(seconds(7), seconds(0), Ratio(-2, 1))
  snapped = [span_of(0, 2), span_of(2, 6), span_of(6, 6), span_of(6, 10)].map(
    span => TickClock(Rate(1)).snap_nearest(backward.span(span)).span
  )
  expect snapped == [span_of(3, 4), span_of(1, 3), span_of(1, 1), span_of(-1, 1)]
}

test "in reverse, a frame is found by its span, since its instant leads to the frame after" {
  frames = TickClock(film)
  back = Retiming.place(frames.instant(4), Instant.zero(), Ratio(-1, 1)).inverse()
  played = [0, 1, 2, 3]
  expect played.map(n => back.span(frames.span(n, n + 1)).start.count(film)) == [3, 2, 1, 0]
  expect played.map(n => back.instant(frames.instant(n)).count(film)) == [4, 3, 2, 1]
}

test "a speed can't be zero" {
  expect Retiming.at_speed(Ratio(0, 1)) fails ZeroSpeed {}
  expect Retiming.place(seconds(1), seconds(2), Ratio(0, 1)) fails ZeroSpeed {}
}

test "a long chain can be undone, after its numbers have outgrown an Int" {
  var chain = Retiming.shift(Length.zero()), played = Instant(7, film)
  for n in 1..=40 {
    step = Retiming.place(Instant(n, audio), Instant(n, film), Ratio(1000 + 2 * n, 1001))
    chain = chain.then(step)
    played = step.instant(played)
  }

  expect chain.speed.denominator().to_int() is none
  expect chain.instant(Instant(7, film)) == played
  expect chain.inverse().instant(played) == Instant(7, film)
}
