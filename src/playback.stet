// Finds what a track plays.

part of track

// What's playing at an instant, and exactly where its source has got to.
pub data Playing { placed: PlacedClip, source_instant: Instant, source_tick: Int }

// Whether a lookup found the clip that plays on one side of a time, and the source's tick there.
pub spec fn Track.is_found(
  self,
  time: Fraction,
  side: Side,
  placed: PlacedClip,
  tick: Int,
) -> Bool {
  covering(@clips, time, side) is some(i)
    and identical(placed, @clips[i])
    and @plays(time, side) == some(placed.playback(time))
    and tick == placed.playback(time).tick(side)
}

// Whether an answer is what plays on one side of a time. It's none just when no clip plays there,
// and its source tick is never wholly outside the part that the clip uses.
pub spec fn Track.is_playing(self, time: Fraction, side: Side, answer: Playing?) -> Bool {
  found = answer else return covering(@clips, time, side) is none
  @is_found(time, side, found.placed, found.source_tick)
    and found.source_instant.value() == found.placed.source_at(time)
    and found.placed.clip.reaches(found.source_tick)
}

// Whether this source tick is the one that's playing, and an Int can't hold it.
pub spec fn Track.is_too_large(self, time: Fraction, side: Side, tick: Int) -> Bool {
  @plays(time, side) is some(playback) and tick == playback.tick(side) and not fits_int(tick)
}

// What's playing at this instant, or none if no clip is. Exactly between two of the source's ticks,
// it gives the one that's about to play. To fill the ticks of a clock, use `at_tick`.
pub fn Track.at(self, instant: Instant) -> Playing? fails TooLarge {
  spec time = instant.value()

  claim if fails TooLarge(e) { @is_too_large(time, :just_after, e.count.value()) }
  claim if succeeds { @is_playing(time, :just_after, result) }

  @playing(instant, :just_after)
}

// What one tick of a clock shows. The error is the tick's instant, less the instant at which that
// source tick would begin to play if the clip were untrimmed, so it may be negative.
pub data Showing { placed: PlacedClip, source_tick: Int, error: Length }

// What's playing just before the middle of this tick, or none if no clip is. That's where snapping
// decides which clip gets the tick, so this always agrees with `play_out`.
pub fn Track.at_tick(self, clock: TickClock, tick: Int) -> Showing? fails TooLarge {
  spec time = clock.middle_of(tick)

  claim if fails TooLarge(e) { @is_too_large(time, :just_before, e.count.value()) }
  claim if succeeds {
    (result is none) == (covering(@clips, time, :just_before) is none)
  }

  claim if succeeds and result is some(found) {
    @is_found(time, :just_before, found.placed, found.source_tick)
      and found.placed.source_at(clock.time_of(tick).minus(found.error.value()))
        == found.placed.playback(time).edge_of(found.source_tick)
  }

  // It never shows a source tick that's wholly outside the part that the clip uses.
  claim if succeeds and result is some(found) { found.placed.clip.reaches(found.source_tick) }

  middle = clock.instant_at(Ratio.from_int(tick).plus(half))
  Playing { placed, source_tick, .. } = try @playing(middle, :just_before)
  (now, begins) = (clock.instant(tick), placed.start_of(source_tick))
  proof algebra.subtracting_twice(now.value(), begins.value())
  Showing { placed, source_tick, error: now.since(begins) }
}

const half = Ratio(1, 2)

fn Track.playing(self, instant: Instant, side: Side) -> Playing? fails TooLarge {
  spec time = instant.value()

  claim if fails TooLarge(e) { @is_too_large(time, side, e.count.value()) }
  claim if succeeds { @is_playing(time, side, result) }

  proof just_one_plays(@clips, time, side)
  placed = try @clips.get(@count_ended(instant, side))
  if not has_passed(placed.span.start, instant, side) { return none }

  proof placed.plays_just_its_part(time, side)
  source_instant = placed.source_instant(instant)
  Playing { placed, source_instant, source_tick: placed.clip.tick_at(source_instant, side) }
}

// A clip, or a gap between two clips if `placed` is none, and the ticks that it gets.
pub data Segment { placed: PlacedClip?, ticks: Snapped }

// One of a track's clips, or the gap before it.
pub spec data Stretch { index: Int, is_gap: Bool }

// The first so many clips, and the gaps between them.
pub spec fn Track.stretches(self, count: Int) -> [Stretch] {
  require 0 <= count <= @clips.size
  claim every stretch in result { Int(stretch.is_gap) <= stretch.index < count }
  decreases count

  if count == 0 { return [] }
  index = count - 1
  has_gap = index > 0 and @clips[index - 1].end().below(@clips[index].start())
  gaps = if has_gap { [Stretch { index, is_gap: true }] } else { [] }
  @stretches(index) + gaps + [Stretch { index, is_gap: false }]
}

pub spec fn Track.is_listed(self, clock: TickClock, stretch: Stretch, segment: Segment) -> Bool {
  opaque

  require Int(stretch.is_gap) <= stretch.index < @clips.size

  placed = @clips[stretch.index]
  if stretch.is_gap {
    segment.placed is none
      and clock.is_nearest(@clips[stretch.index - 1].end(), placed.start(), segment.ticks)
  } else {
    identical(segment.placed, some(placed))
      and clock.is_nearest(placed.start(), placed.end(), segment.ticks)
  }
}

pub spec fn edges_fit(clock: TickClock, span: Span) -> Bool {
  fits_int(clock.tick_for(span.start, :nearest)) and fits_int(clock.tick_for(span.end, :nearest))
}

// Each clip and each gap between clips, in order, snapped to the clock's nearest ticks. One that's
// too short to get a tick is still listed.
pub fn Track.play_out(self, clock: TickClock) -> List<Segment> fails TooLarge {
  spec stretches = @stretches(@clips.size)

  claim succeeds == every placed in @clips { edges_fit(clock, placed.span) }

  claim if succeeds {
    result.size == stretches.size
      and every i, segment in result { @is_listed(clock, stretches[i], segment) }
  }

  var segments = List<Segment>()
  for i, placed in @clips {
    invariant segments.size == @stretches(i).size
    invariant every j, segment in segments { @is_listed(clock, @stretches(i)[j], segment) }

    if i > 0 {
      gap = Span.between(@clips[i - 1].span.end, placed.span.start)
      if not gap.is_empty() {
        segments.push(Segment { placed: none, ticks: clock.snap_nearest(gap) })
      }
    }

    segments.push(Segment { placed, ticks: clock.snap_nearest(placed.span) })
    prove segments.size == @stretches(i + 1).size
  }

  segments
}
