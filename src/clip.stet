import ./instant { Instant }
import ./length { Length }
import ./ratio { Ratio }
import ./retiming { ZeroSpeed }
import ./rounding { TooLarge, round, to_count }
import ./span { Span }
import ./tick_clock { TickClock }
import ./whole { Whole }

// A part of a source, and how fast to play it. `source` is in the time of the source's own clock,
// and may start or end between its ticks. A negative speed plays it backward from its end.
pub type Clip {
  pub readonly name: Text,
  pub readonly clock: TickClock,
  pub readonly source: Span,
  pub readonly speed: Ratio,
}
  claim @source.start.value().below(@source.end.value()) and @speed.value().top != 0

Clip is Equal

pub data EmptyClip {}

pub EmptyClip is Shown {
  fn text(self) -> Text { "a clip's span can't be empty" }
}

pub fn Clip.new(
  take name: Text,
  take clock: TickClock,
  take source: Span,
  take speed: Ratio = Ratio.from_int(1),
) -> Clip fails EmptyClip | ZeroSpeed {
  if source.is_empty() { fail EmptyClip {} }
  if speed.sign() == 0 { fail ZeroSpeed {} }
  Clip { name, clock, source, speed }
}

// The source's instant that's played first.
internal fn Clip.first_instant(self) -> Instant {
  if @speed.sign() > 0 { @source.start } else { @source.end }
}

// The source's instant at which it stops.
internal fn Clip.last_instant(self) -> Instant {
  if @speed.sign() > 0 { @source.end } else { @source.start }
}

// How long it plays before it reaches one of the source's instants.
internal fn Clip.time_until(self, instant: Instant) -> Length {
  Length { seconds: instant.since(@first_instant()).seconds.over(@speed) }
}

// How long it takes to play.
pub fn Clip.length(self) -> Length { @time_until(@last_instant()) }

// Which side of an instant to look at. That only matters where one clip or tick gives way to the
// next, and then the one that starts there is `just_after`.
internal type Side = just_before | just_after

// The source's tick that's playing as the clip passes one of the source's instants.
internal fn Clip.tick_at(self, instant: Instant, side: Side) -> Int fails TooLarge {
  position = @clock.ticks(instant)
  is_above = (@speed.sign() > 0) == (side == :just_after)
  to_count(
    if is_above { round(position, :floor) } else { round(position, :ceiling).minus(Whole(1)) }
  )
}

// The source's instant at which one of its ticks begins to play. A tick lasts until the next, so in
// reverse it begins at the next.
internal fn Clip.first_instant_of(self, tick: Int) -> Instant {
  @clock.instant_at(Ratio.from_int(tick).plus(Ratio.from_int(Int(@speed.sign() < 0))))
}

// The same clip, using just the source between two of its instants.
internal fn Clip.trimmed(self, take from: Instant, take to: Instant) -> Clip {
  Clip { ..self, source: Span.between(from, to) }
}
