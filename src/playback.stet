// Finds what a track plays.

part of track

// What's playing at an instant, and exactly where its source has got to.
pub data Playing { placed: PlacedClip, source_instant: Instant, source_tick: Int }

// What's playing at this instant, or none if no clip is. Exactly between two of the source's ticks,
// it gives the one that's about to play.
pub fn Track.at(self, instant: Instant) -> Playing? fails TooLarge {
  placed = try @clips.get(@clips.partition_point(each => not instant.is_before(each.span.end)))
  if instant.is_before(placed.span.start) { return none }

  source_instant = placed.source_instant(instant)
  Playing { placed, source_instant, source_tick: placed.clip.tick_at(source_instant) }
}
