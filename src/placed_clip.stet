import ./clip { Clip }
import ./instant { Instant }
import ./length { Length }
import ./span { Span }

// A clip on a track, and the span of the track in which it plays.
pub type PlacedClip { pub readonly clip: Clip, pub readonly span: Span }

PlacedClip is Equal

internal fn PlacedClip.new(take clip: Clip, start: Instant) -> PlacedClip {
  span = Span.between(start, start.plus(clip.length()))
  PlacedClip { clip, span }
}

// Where the source has got to at one of the track's instants.
internal fn PlacedClip.source_instant(self, instant: Instant) -> Instant {
  @clip.first_instant().plus(instant.since(@span.start).times(@clip.speed))
}

// When one of the source's ticks would begin to play, if the clip were untrimmed.
internal fn PlacedClip.start_of(self, source_tick: Int) -> Instant {
  @span.start.plus(@clip.time_until(@clip.first_instant_of(source_tick)))
}

// The piece that plays between two of the track's instants.
internal fn PlacedClip.piece(self, start: Instant, end: Instant) -> PlacedClip {
  clip = @clip.trimmed(@source_instant(start), @source_instant(end))
  PlacedClip { clip, span: Span.between(start, end) }
}

// Makes it play later by this much.
internal fn PlacedClip.move(edit self, offset: Length) { @span = @span.plus(offset) }
