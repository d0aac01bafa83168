// Uses the public types and calls from outside. The tests in src/ would still pass if one were no
// longer public.

import timebase {
  Clip, DivisionByZero, EmptyClip, EndsBeforeStart, Inexact, Instant, InvalidRate, Length, Rate,
  Ratio, Retiming, Rounded, Rounding, Snapped, Span, TickClock, TooLarge, ZeroSpeed,
}
import bytes { Bytes }
import json { Json }
import ./helpers { film, ntsc }

fn frame(n: Int) -> Instant { Instant(n, film) }
fn lasting(n: Int) -> Length { Length(n, film) }
fn frames(start: Int, end: Int) -> Span { Span.from_counts(start, end, film) }

test "ratios and rates" {
  half = Ratio(1, 2)
  expect half.plus(half).minus(Ratio(1, 4)).times(half).divided_by(Ratio(3, 4)).compare(half) == 0
  expect "{half} and {Rate.from_ratio(half).common(film)}" == "1/2 and 24"
}

test "lengths" {
  length = lasting(5).plus(lasting(2)).minus(lasting(4)).times(Ratio(1, 2))
  expect length.ticks(film) == Ratio(3, 2) and length.compare(lasting(2)) == -1
  expect length.round(film, Rounding.floor) == Rounded { count: 1, error: Length(-1, Rate(48)) }
  expect length.common_rate(lasting(1)) == Rate(48) and length.count(Rate(48)) == 3
  expect "{length}" == "1/16s"
  expect Length(125ms.micros(), Rate(1_000_000)) == lasting(3)
}

test "instants" {
  instant = frame(5).plus(lasting(2)).minus(lasting(1))
  expect instant.compare(frame(6)) == 0 and instant.is_before(frame(7))
  expect instant.since(frame(1)) == lasting(5) and instant.count(film) == 6
  expect instant.round(Rate(1), :ceiling).count == 1 and instant.common_rate(frame(12)) == Rate(4)
  expect "{instant}" == "1/4s"
}

test "spans" {
  span = Span(frame(0), frame(6)).plus(lasting(6))
  expect span.length() == lasting(6) and span.compare(frames(6, 12)) == 0
  expect span.contains(frame(6)) and span.touches(frames(0, 6))
  expect span.overlap(frames(0, 8)) == frames(6, 8) and span.joined(frames(0, 8)) == frames(0, 12)
  expect "{span}" == "1/4s..1/2s"
}

test "clocks" {
  clock = TickClock(Rate(2), frame(1))
  expect clock.instant(1) == frame(13) and clock.count(frame(13)) == 1
  expect clock.round(frame(12), :floor).count == 0 and clock.next_tick(frame(1)) == frame(13)
  expect clock.next_tick_with(TickClock(film), frame(1)) == frame(13)
  expect clock.shared_with(TickClock(film)) == clock

  nearest: Snapped = clock.snap_nearest(frames(0, 14))
  expect nearest.span == clock.span(0, 1) and nearest.count() == 1 and not nearest.is_exact()
  expect clock.snap_inward(frames(0, 14)) == nearest
  expect clock.snap_outward(frames(0, 14)).span == clock.span(-1, 2)
  expect "{clock}" == "2 a second from 1/24s"
}

test "retimings" {
  retiming = Retiming.at_speed(Ratio(2, 1)).then(Retiming.shift(lasting(6)))
  expect retiming == Retiming.place(frame(0), frame(6), Ratio(2, 1))
  expect retiming.inverse().instant(frame(8)) == frame(4)
  expect retiming.length(lasting(4)) == lasting(2) and retiming.span(frames(0, 4)) == frames(6, 8)
  expect retiming.clock(TickClock(film)) == TickClock(Rate(48), frame(6))
  expect "{retiming}" == "speed 2, then offset 1/4s"
}

test "each failure can be caught by its name, and says what's wrong" {
  expect Ratio(1, 0) fails DivisionByZero(e) and "{e}" == "can't divide by zero"
  expect Rate(0) fails InvalidRate(e)
    and "{e}" == "a rate needs more than zero ticks, in more than zero seconds"
  expect frames(1, 0) fails EndsBeforeStart(e) and "{e}" == "a span can't end before it starts"
  expect Retiming.at_speed(Ratio(0, 1)) fails ZeroSpeed(e) and "{e}" == "a speed can't be zero"
  expect Clip("A", TickClock(film), frames(1, 1)) fails EmptyClip(e)
    and "{e}" == "a clip's span can't be empty"
  expect frame(1).count(Rate(1)) fails Inexact(e) and "{e}" == "1/24 isn't a whole number of ticks"
  expect frame(Int.max_value()).count(Rate(48)) fails TooLarge(e)
    and "{e}" == "18446744073709551614 ticks is too many for an Int"
}

data Marker is Json, Bytes { seconds: Ratio, rate: Ratio }

test "a time and a rate are saved by their ratios" {
  marker = Marker { seconds: Instant(-1, ntsc).since_zero.seconds, rate: ntsc.per_second }
  expect json.encode(marker) == `{"seconds":"-1001/30000","rate":"30000/1001"}`
  expect Ratio.parse("-1001/30000") == marker.seconds
  expect bytes.try_decode<Marker>(bytes.encode(marker)) == marker

  read = json.decode<Marker>(json.encode(marker))
  instant = Instant { since_zero: Length { seconds: read.seconds } }
  expect instant.count(Rate.from_ratio(read.rate)) == -1
}

test "a total over 600 measured rates is too long for JSON, and can be saved in the other ways" {
  var total = Length.zero()
  for n in 1..=600 {
    total = total.plus(Length(1000, Rate(48_000_000_000 + 7919 * n, 1_000_000)))
  }

  marker = Marker { seconds: total.seconds, rate: film.per_second }
  expect json.try_decode<Marker>(json.encode(marker)) is none
  expect bytes.try_decode<Marker>(bytes.encode(marker)) == marker
  expect Ratio.parse("{total.seconds}", max_digits: 10_000) == total.seconds
}
