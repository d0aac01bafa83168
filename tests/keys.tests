// Equal values have to be one key in a Map, however they were reached. The proofs take it from std
// that equal keys hash alike, so these use real Maps.

import timebase { Instant, Length, Rate, Ratio, Retiming, Span, TickClock }
import ./helpers { audio, ntsc }

type Positive = Int where it > 0

fn is_one_key<T: Key + Copy + Owned>(a: T, b: T) -> Bool { a == b and Set.of([a, b]).size == 1 }

test "a marker that's set by its frame is found by its sample" {
  var markers = Map<Instant, Text>()
  for frame in -1000..1000 { markers[Instant(frame, ntsc)] = "frame {frame}" }

  expect markers.size == 2000
  expect markers.get(Instant(8008, audio)) == "frame 5"
  expect markers.get(Instant(-8008, audio)) == "frame -5"
  expect markers.get(Instant(each(1601, 1602), audio)) is none
}

test "every kind of value is one key, whatever it was counted in" {
  expect is_one_key(Ratio(-2, -4), Ratio(1, 2))
  expect is_one_key(Rate(60_000, 2002), ntsc)
  expect is_one_key(Length(5, ntsc), Length(8008, audio))
  expect is_one_key(Span.from_counts(0, 5, ntsc), Span.from_counts(0, 8008, audio))
  expect is_one_key(TickClock(ntsc, Instant(5, ntsc)), TickClock(ntsc, Instant(8008, audio)))
  expect is_one_key(
    Retiming.place(Instant(5, ntsc), Instant(16_016, audio)),
    Retiming.shift(Length(5, ntsc)),
  )
}

test "a time is the same key after its numbers have outgrown an Int" (
  count: Int,
  ticks: Positive,
  seconds: Positive,
) {
  instant = Instant(count, Rate(ticks, seconds))
  far = Length(Int.max_value(), Rate(Int.max_value() - 1, Int.max_value()))
  expect is_one_key(instant.plus(far).minus(far), instant)
  expect is_one_key(instant.plus(far), Instant { since_zero: far }.plus(instant.since_zero))
  expect is_one_key(instant.minus(instant.since_zero), Instant.zero())
}

type Small = Int where 1 <= it <= 10

test "a Map keeps just the distinct times apart" (counted: List<(i8, Small, Small)>) {
  var by_instant = Map<Instant, Int>(), by_units = Map<Int, Int>()
  for (count, ticks, seconds) in counted {
    by_instant.increment(Instant(count, Rate(ticks, seconds)))
    by_units.increment(Int(count) * seconds * 2520 / ticks)  // Every Small divides 2,520.
  }

  expect by_instant.values() == by_units.values()
  expect by_instant.keys() == by_units.keys().map(units => Instant(units, Rate(2520)))
}
