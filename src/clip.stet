import ../proofs/algebra
import ../proofs/fraction { Fraction }
import ../proofs/line { along }
import ./instant { Instant }
import ./length { Length }
import ./ratio { Ratio }
import ./retiming { ZeroSpeed }
import ./rounding { TooLarge, round, rounded, to_count }
import ./side { Side, is_within }
import ./span { Span }
import ./tick_clock { TickClock }
import ./whole { Whole, fits_int }

// A part of a source, and how fast to play it. `source` is in the time of the source's own clock,
// and may start or end between its ticks. A negative speed plays it backward from its end.
pub type Clip {
  pub readonly name: Text,
  pub readonly clock: TickClock,
  pub readonly source: Span,
  pub readonly speed: Ratio,
}
  claim @source.start.value().below(@source.end.value()) and @speed.value().top != 0

Clip is Equal

pub data EmptyClip {}

pub EmptyClip is Shown {
  fn text(self) -> Text { "a clip's span can't be empty" }
}

pub spec fn Clip.is_reversed(self) -> Bool { @speed.value().top < 0 }

// The source's times at which it starts and stops playing.
pub spec fn Clip.first(self) -> Fraction {
  if @is_reversed() { @source.end.value() } else { @source.start.value() }
}

pub spec fn Clip.last(self) -> Fraction {
  if @is_reversed() { @source.start.value() } else { @source.end.value() }
}

pub spec fn Clip.duration(self) -> Fraction { @last().minus(@first()).over(@speed.value()) }

// All that there is to know about what plays at one time. Trimming a clip doesn't change it.
pub spec data Playback { name: Text, clock: TickClock, speed: Fraction, source_time: Fraction }

// In reverse, what plays just after a time comes from just before the source's.
pub spec fn Playback.source_side(self, side: Side) -> Side {
  if (@speed.top > 0) == (side == :just_after) { :just_after } else { :just_before }
}

// Which of the source's ticks is playing. The claim is its definition: each lasts until the next.
pub spec fn Playback.tick(self, side: Side) -> Int {
  opaque

  claim is_within(
    @clock.time_of(result),
    @clock.time_of(result + 1),
    @source_time,
    @source_side(side),
  )

  @clock.rounding_in_time(@source_time, :floor)
  @clock.rounding_in_time(@source_time, :ceiling)
  position = @clock.position(@source_time)
  if @source_side(side) == :just_after {
    rounded(position, :floor)
  } else {
    rounded(position, :ceiling) - 1
  }
}

// The source's time at which one of its ticks begins to play.
pub spec fn Playback.edge_of(self, tick: Int) -> Fraction {
  @clock.time_of(if @speed.top < 0 { tick + 1 } else { tick })
}

// Whether any of a source tick is in the part that the clip uses.
pub spec fn Clip.reaches(self, tick: Int) -> Bool {
  @clock.time_of(tick).below(@source.end.value())
    and @source.start.value().below(@clock.time_of(tick + 1))
}

pub spec fn Clip.playback_at(self, source_time: Fraction) -> Playback {
  Playback { name: @name, clock: @clock, speed: @speed.value(), source_time }
}

// What it plays if it starts at `start`, and goes on forever both ways.
pub spec fn Clip.playback(self, start: Fraction, time: Fraction) -> Playback {
  @playback_at(along(start, @first(), @speed.value(), time))
}

pub fn Clip.new(
  take name: Text,
  take clock: TickClock,
  take source: Span,
  take speed: Ratio = Ratio.from_int(1),
) -> Clip fails EmptyClip | ZeroSpeed {
  claim (fails EmptyClip) == source.is_empty()
  claim fails == (source.is_empty() or speed.value().top == 0)
  claim if succeeds {
    result.name == name
      and identical(result.clock, clock)
      and identical(result.source, source)
      and identical(result.speed, speed)
  }

  if source.is_empty() { fail EmptyClip {} }
  if speed.sign() == 0 { fail ZeroSpeed {} }
  Clip { name, clock, source, speed }
}

// The source's instant that's played first.
internal fn Clip.first_instant(self) -> Instant {
  claim result.value() == @first()

  if @speed.sign() > 0 { @source.start } else { @source.end }
}

// The source's instant at which it stops.
internal fn Clip.last_instant(self) -> Instant {
  claim result.value() == @last()

  if @speed.sign() > 0 { @source.end } else { @source.start }
}

// How long it plays before it reaches one of the source's instants.
internal fn Clip.time_until(self, instant: Instant) -> Length {
  claim result.value() == instant.value().minus(@first()).over(@speed.value())

  Length { seconds: instant.since(@first_instant()).seconds.over(@speed) }
}

// How long it takes to play.
pub fn Clip.length(self) -> Length {
  claim result.value() == @duration()

  @time_until(@last_instant())
}

// The source's tick that's playing as the clip passes one of the source's instants.
internal fn Clip.tick_at(self, instant: Instant, side: Side) -> Int fails TooLarge {
  spec tick = @playback_at(instant.value()).tick(side)

  claim succeeds == fits_int(tick)
  claim if fails TooLarge(e) { e.count.value() == tick }
  claim if succeeds { result == tick }

  position = @clock.ticks(instant)
  is_above = (@speed.sign() > 0) == (side == :just_after)
  to_count(
    if is_above { round(position, :floor) } else { round(position, :ceiling).minus(Whole(1)) }
  )
}

// The source's instant at which one of its ticks begins to play. A tick lasts until the next, so in
// reverse it begins at the next.
internal fn Clip.first_instant_of(self, tick: Int) -> Instant {
  claim result.value() == @clock.time_of(if @is_reversed() { tick + 1 } else { tick })

  proof algebra.integers_add(tick, Int(@is_reversed()))
  @clock.instant_at(Ratio.from_int(tick).plus(Ratio.from_int(Int(@speed.sign() < 0))))
}

// The same clip, using just the source between two of its instants.
internal fn Clip.trimmed(self, take from: Instant, take to: Instant) -> Clip {
  proved require from.value().order(to.value()) == if @is_reversed() { 1 } else { -1 }
  claim result.first() == from.value() and result.last() == to.value()
  claim result.name == @name and identical(result.clock, @clock) and identical(result.speed, @speed)

  Clip { ..self, source: Span.between(from, to) }
}
