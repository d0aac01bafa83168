import ../proofs/algebra
import ../proofs/fraction { Fraction }
import ../proofs/line { along }
import ./clip { Clip, Playback }
import ./instant { Instant }
import ./shift { Shift }
import ./side { Side }
import ./span { Span }

// A clip on a track, and the span of the track in which it plays.
pub type PlacedClip { pub readonly clip: Clip, pub readonly span: Span }
  // It isn't empty, and it lasts just long enough to play the part of the source that it uses.
  claim @start().below(@end()) and @source_at(@end()) == @clip.last()

PlacedClip is Equal

pub spec fn PlacedClip.start(self) -> Fraction { @span.start.value() }
pub spec fn PlacedClip.end(self) -> Fraction { @span.end.value() }

// The source's time at any of the track's, as if the clip were untrimmed.
pub spec fn PlacedClip.source_at(self, time: Fraction) -> Fraction {
  along(@start(), @clip.first(), @clip.speed.value(), time)
}

pub spec fn PlacedClip.covers(self, time: Fraction, side: Side) -> Bool { @span.covers(time, side) }

pub spec fn PlacedClip.playback(self, time: Fraction) -> Playback { @clip.playback(@start(), time) }

pub spec fn PlacedClip.is_moved(self, before: PlacedClip, offset: Fraction) -> Bool {
  identical(@clip, before.clip)
    and @start() == before.start().plus(offset)
    and @end() == before.end().plus(offset)
}

pub spec fn PlacedClip.is_piece(self, whole: PlacedClip, start: Fraction, end: Fraction) -> Bool {
  @start() == start
    and @end() == end
    and @clip.first() == whole.source_at(start)
    and @clip.name == whole.clip.name
    and identical(@clip.clock, whole.clip.clock)
    and identical(@clip.speed, whole.clip.speed)
}

internal fn PlacedClip.new(take clip: Clip, start: Instant) -> PlacedClip {
  claim identical(result.clip, clip) and result.start() == start.value()
  claim result.end() == start.value().plus(clip.duration())

  proof {
    (from, first, speed) = (start.value(), clip.first(), clip.speed.value())
    line.reaches(from, first, speed, clip.last())
    line.starts_at_first(from, first, speed)
    line.keeps_or_reverses_order(from, first, speed, from, from.plus(clip.duration()))
  }

  span = Span.between(start, start.plus(clip.length()))
  PlacedClip { clip, span }
}

// Where the source has got to at one of the track's instants.
internal fn PlacedClip.source_instant(self, instant: Instant) -> Instant {
  claim result.value() == @source_at(instant.value())

  @clip.first_instant().plus(instant.since(@span.start).times(@clip.speed))
}

// When one of the source's ticks would begin to play, if the clip were untrimmed.
internal fn PlacedClip.start_of(self, source_tick: Int) -> Instant {
  spec edge = @playback(@start()).edge_of(source_tick)

  claim @source_at(result.value()) == edge

  proof line.reaches(@start(), @clip.first(), @clip.speed.value(), edge)
  @span.start.plus(@clip.time_until(@clip.first_instant_of(source_tick)))
}

// The piece that plays between two of the track's instants.
internal fn PlacedClip.piece(self, start: Instant, end: Instant) -> PlacedClip {
  proved require start.value().below(end.value())
  claim result.is_piece(self, start.value(), end.value())

  proof line.keeps_or_reverses_order(
    @start(),
    @clip.first(),
    @clip.speed.value(),
    start.value(),
    end.value(),
  )
  proof line.restarts(@start(), @clip.first(), @clip.speed.value(), start.value(), end.value())
  clip = @clip.trimmed(@source_instant(start), @source_instant(end))
  PlacedClip { clip, span: Span.between(start, end) }
}

// Makes it play later by the shift's offset.
internal fn PlacedClip.move(edit self, edit shift: Shift) {
  spec offset = (old shift).offset.value()

  claim @is_moved(old self, offset) and identical(shift.offset, old shift.offset)

  proof algebra.adding_keeps_order(@start(), @end(), offset)
  proof algebra.adding_is_undone(@end(), offset)
  proof line.moves(@start(), @clip.first(), @clip.speed.value(), offset, @end().plus(offset))
  @span = shift.span(@span)
}

internal proof fn PlacedClip.plays_just_its_part(self, time: Fraction, side: Side) {
  require @covers(time, side)
  claim @clip.reaches(@playback(time).tick(side))

  (first, speed) = (@clip.first(), @clip.speed.value())
  line.starts_at_first(@start(), first, speed)
  line.keeps_or_reverses_order(@start(), first, speed, @start(), time)
  line.keeps_or_reverses_order(@start(), first, speed, time, @end())
  prove @clip.source.covers(@source_at(time), @playback(time).source_side(side))
}

// Two pieces that play the same at one time reach each of the source's times together.
pub proof fn PlacedClip.keeps_pace_with(
  self,
  other: PlacedClip,
  time: Fraction,
  a: Fraction,
  b: Fraction,
) {
  require @playback(time) == other.playback(time), @source_at(a) == other.source_at(b)
  claim a == b

  (first, speed) = (@clip.first(), @clip.speed.value())
  line.restarts(@start(), first, speed, time, b)
  line.restarts(other.start(), other.clip.first(), speed, time, b)
  line.keeps_or_reverses_order(@start(), first, speed, a, b)
  fraction.lowest_terms_are_unique(a, b)
}
