// Finds what a track plays.

part of track

// What's playing at an instant, and exactly where its source has got to.
pub data Playing { placed: PlacedClip, source_instant: Instant, source_tick: Int }

// What's playing at this instant, or none if no clip is. Exactly between two of the source's ticks,
// it gives the one that's about to play. To fill the ticks of a clock, use `at_tick`.
pub fn Track.at(self, instant: Instant) -> Playing? fails TooLarge {
  @playing(instant, :just_after)
}

// What one tick of a clock shows. The error is the tick's instant, less the instant at which that
// source tick would begin to play if the clip were untrimmed, so it may be negative.
pub data Showing { placed: PlacedClip, source_tick: Int, error: Length }

// What's playing just before the middle of this tick, or none if no clip is. That's where snapping
// decides which clip gets the tick, so this always agrees with `play_out`.
pub fn Track.at_tick(self, clock: TickClock, tick: Int) -> Showing? fails TooLarge {
  middle = clock.instant_at(Ratio.from_int(tick).plus(half))
  Playing { placed, source_tick, .. } = try @playing(middle, :just_before)
  error = clock.instant(tick).since(placed.start_of(source_tick))
  Showing { placed, source_tick, error }
}

const half = Ratio(1, 2)

fn Track.playing(self, instant: Instant, side: Side) -> Playing? fails TooLarge {
  placed = try @clips.get(@count_ended(instant, side))
  if not has_passed(placed.span.start, instant, side) { return none }

  source_instant = placed.source_instant(instant)
  Playing { placed, source_instant, source_tick: placed.clip.tick_at(source_instant, side) }
}

// A clip, or a gap between two clips if `placed` is none, and the ticks that it gets.
pub data Segment { placed: PlacedClip?, ticks: Snapped }

// Each clip and each gap between clips, in order, snapped to the clock's nearest ticks. One that's
// too short to get a tick is still listed.
pub fn Track.play_out(self, clock: TickClock) -> List<Segment> fails TooLarge {
  var segments = List<Segment>()
  for i, placed in @clips {
    if i > 0 {
      gap = Span.between(@clips[i - 1].span.end, placed.span.start)
      if not gap.is_empty() {
        segments.push(Segment { placed: none, ticks: clock.snap_nearest(gap) })
      }
    }

    segments.push(Segment { placed, ticks: clock.snap_nearest(placed.span) })
  }

  segments
}
