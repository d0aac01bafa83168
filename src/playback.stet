// Finds what a track plays.

part of track

// What's playing at an instant, and exactly where its source has got to.
pub data Playing { placed: PlacedClip, source_instant: Instant, source_tick: Int }

// What's playing at this instant, or none if no clip is. Exactly between two of the source's ticks,
// it gives the one that's about to play.
pub fn Track.at(self, instant: Instant) -> Playing? fails TooLarge {
  placed = try @clips.get(@clips.partition_point(each => not instant.is_before(each.span.end)))
  if instant.is_before(placed.span.start) { return none }

  source_instant = placed.source_instant(instant)
  Playing { placed, source_instant, source_tick: placed.clip.tick_at(source_instant) }
}

// A clip, or a gap between two clips if `placed` is none, and the ticks that it gets.
pub data Segment { placed: PlacedClip?, ticks: Snapped }

// Each clip and each gap between clips, in order, snapped to the clock's nearest ticks. One that's
// too short to get a tick is still listed.
pub fn Track.play_out(self, clock: TickClock) -> List<Segment> fails TooLarge {
  var segments = List<Segment>()
  for i, placed in @clips {
    if i > 0 {
      gap = Span.between(@clips[i - 1].span.end, placed.span.start)
      if not gap.is_empty() {
        segments.push(Segment { placed: none, ticks: clock.snap_nearest(gap) })
      }
    }

    segments.push(Segment { placed, ticks: clock.snap_nearest(placed.span) })
  }

  segments
}
