import ../proofs/algebra
import ../proofs/fraction { Fraction, integer }
import ../proofs/unreduced { agree, raw }
import ./instant { Instant }
import ./length { Length }
import ./ratio { Ratio }
import ./span { Span }
import ./tick_clock { TickClock }

// Any chain of offsets and speed changes, as one step. It takes a source's time t to
// t / speed + offset. So a speed of 2 makes things half as long, and a negative one reverses them.
pub type Retiming { pub readonly speed: Ratio, pub readonly offset: Length }
  claim @speed.value().top != 0

Retiming is Equal

pub Retiming is Shown {
  fn text(self) -> Text { "speed {@speed}, then offset {@offset}" }
}

// At a speed of zero, the source would never get past its first instant.
pub data ZeroSpeed {}

pub ZeroSpeed is Shown {
  fn text(self) -> Text { "a speed can't be zero" }
}

pub spec fn Retiming.maps(self, time: Fraction) -> Fraction {
  time.over(@speed.value()).plus(@offset.value())
}

pub spec fn Retiming.is_reversed(self) -> Bool { @speed.value().top < 0 }

// Makes everything later by this much.
pub fn Retiming.shift(take offset: Length) -> Retiming {
  claim every time: Fraction { result.maps(time) == time.plus(offset.value()) }

  prove every time: Fraction { time.over(integer(1)) == time }

  Retiming { speed: Ratio.from_int(1), offset }
}

// Plays everything this many times as fast, and leaves zero where it is.
pub fn Retiming.at_speed(take speed: Ratio) -> Retiming fails ZeroSpeed {
  claim fails == (speed.value().top == 0)
  claim if succeeds {
    every time: Fraction { result.maps(time) == time.over(speed.value()) }
  }

  if speed.sign() == 0 { fail ZeroSpeed {} }

  Retiming { speed, offset: Length.zero() }
}

// Places a clip: the source's instant `from` is played at `to`, and the rest follows at this speed.
pub fn Retiming.place(from: Instant, to: Instant, take speed: Ratio = Ratio.from_int(1)) -> Retiming
    fails ZeroSpeed {
  claim fails == (speed.value().top == 0)
  claim if succeeds {
    result.maps(from.value()) == to.value() and result.speed.value() == speed.value()
  }

  claim if succeeds {
    every time: Fraction {
      result.maps(time) == to.value().plus(time.minus(from.value()).over(speed.value()))
    }
  }

  if speed.sign() == 0 { fail ZeroSpeed {} }
  scaled = Length { seconds: from.since_zero.seconds.over(speed) }
  proof algebra.adding_a_difference(scaled.value(), to.value())
  proof placing_regroups(from.value(), to.value(), speed.value())
  Retiming { speed, offset: to.since_zero.minus(scaled) }
}

// This retiming, followed by another.
pub fn Retiming.then(self, next: Retiming) -> Retiming {
  claim every time: Fraction { result.maps(time) == next.maps(@maps(time)) }
  claim result.speed.value() == @speed.value().times(next.speed.value())

  both = Retiming {
    speed: @speed.times(next.speed),
    offset: next.length(@offset).plus(next.offset),
  }

  prove every time: Fraction { both.maps(time) == next.maps(@maps(time)) } by {
    (first, second) = (@speed.value(), next.speed.value())
    algebra.over_regroups(time, first, second)
    algebra.over_distributes(time.over(first), @offset.value(), second)
    algebra.plus_regroups(
      time.over(first).over(second),
      @offset.value().over(second),
      next.offset.value(),
    )
  }

  both
}

// The way back, from the result's time to the source's.
pub fn Retiming.inverse(self) -> Retiming {
  claim every time: Fraction { result.maps(@maps(time)) == time }

  back = Retiming {
    speed: Ratio.from_int(1).over(@speed),
    offset: Length.zero().minus(@offset.times(@speed)),
  }

  prove every time: Fraction { back.maps(@maps(time)) == time } by {
    (t, speed, offset) = (raw(time), raw(@speed.value()), raw(@offset.value()))
    (zero, one) = (raw(integer(0)), raw(integer(1)))
    agree(t.over(speed).plus(offset).over(one.over(speed)).plus(zero.minus(offset.times(speed))), t)
  }

  back
}

// When one of the source's instants is played.
pub fn Retiming.instant(self, instant: Instant) -> Instant {
  claim result.value() == @maps(instant.value())

  Instant { since_zero: @length(instant.since_zero).plus(@offset) }
}

// What the distance between two instants becomes. In reverse, its sign changes.
pub fn Retiming.length(self, length: Length) -> Length {
  claim result.value() == length.value().over(@speed.value())

  Length { seconds: length.seconds.over(@speed) }
}

// When one of the source's spans is played. In reverse, its end becomes the start.
pub fn Retiming.span(self, span: Span) -> Span {
  spec start = @maps(span.start.value())
  spec end = @maps(span.end.value())

  claim (result.start.value(), result.end.value())
    == if end.below(start) { (end, start) } else { (start, end) }
  claim (result.start.value(), result.end.value())
    == if @is_reversed() { (end, start) } else { (start, end) }

  proof @keeps_or_reverses_order(span.start.value(), span.end.value())
  proof fraction.lowest_terms_are_unique(start, end)
  Span.between(@instant(span.start), @instant(span.end))
}

// When the ticks of one of the source's clocks are played. A clock always counts forward, so in
// reverse, tick n becomes tick -n, and the frame that starts at tick n becomes frame -n - 1.
pub fn Retiming.clock(self, clock: TickClock) -> TickClock {
  spec direction = @speed.value().order(integer(0))

  claim every tick: Int {
    result.time_of(direction * tick) == @maps(clock.time_of(tick))
  }

  claim result.origin.value() == @maps(clock.origin.value())
  claim result.rate.value() == clock.rate.value().times(@speed.value().magnitude())

  pace = @speed.times(Ratio.from_int(@speed.sign()))
  played = TickClock { rate: clock.rate.times(pace), origin: @instant(clock.origin) }
  prove every tick: Int {
    played.time_of(direction * tick) == @maps(clock.time_of(tick))
  } by {
    (speed, rate) = (raw(@speed.value()), raw(clock.rate.value()))
    lead = raw(integer(tick)).over(rate)
    agree(
      raw(integer(direction * tick)).over(rate.times(speed.times(raw(integer(direction))))),
      lead.over(speed),
    )
    algebra.over_distributes(lead.value(), clock.origin.value(), @speed.value())
    algebra.plus_regroups(
      lead.over(speed).value(),
      clock.origin.value().over(@speed.value()),
      @offset.value(),
    )
  }

  played
}

proof fn Retiming.keeps_or_reverses_order(self, a: Fraction, b: Fraction) {
  claim @maps(a).order(@maps(b)) == if @is_reversed() { b.order(a) } else { a.order(b) }

  speed = @speed.value()
  if @is_reversed() {
    algebra.dividing_reverses_order(a, b, speed)
  } else {
    algebra.dividing_keeps_order(a, b, speed)
  }

  algebra.adding_keeps_order(a.over(speed), b.over(speed), @offset.value())
}

proof fn placing_regroups(from: Fraction, to: Fraction, speed: Fraction) {
  require speed.top != 0
  claim every time: Fraction {
    time.over(speed).plus(to.minus(from.over(speed))) == to.plus(time.minus(from).over(speed))
  } by {
    (t, f, s) = (raw(time), raw(from), raw(speed))
    agree(t.minus(f).over(s), t.over(s).minus(f.over(s)))
    (now, start, end) = (raw(time.over(speed)), raw(from.over(speed)), raw(to))
    agree(now.plus(end.minus(start)), end.plus(now.minus(start)))
  }
}
