// Rule 9: a clip shows on just its own ticks. Rule 10: what an edit doesn't clear plays as it did.

part of proved

// Every tick in a clip's snapped span shows that clip, and no other tick does.
pub fn a_clip_shows_on_just_its_ticks(
  track: Track,
  index: Size,
  clock: TickClock,
  tick: Int,
) -> ProofOnly<Bool> {
  proved require index < track.clips.size
  claim if succeeds { result }

  placed = track.clips[index]
  (ticks, showing) = (clock.snap_nearest(placed.span), track.at_tick(clock, tick))
  proof track.ticks_follow_snapping(clock, index, tick)
  proof_only(
    (ticks.start.count <= tick < ticks.end.count)
      == (showing is some(found) and identical(found.placed, placed))
  )
}

// So the two ways to play a track agree, and a gap's ticks show nothing.
pub fn a_segment_lists_what_its_ticks_show(
  track: Track,
  index: Size,
  clock: TickClock,
  tick: Int,
) -> ProofOnly<Bool> {
  claim if succeeds { result }

  (segments, showing) = (track.play_out(clock), track.at_tick(clock, tick))
  segment = segments.get(index) else return proof_only(true)
  proof track.ticks_follow_snapping(clock, track.stretches(track.clips.size)[index].index, tick)
  proof_only(
    not (segment.ticks.start.count <= tick < segment.ticks.end.count)
      or identical(showing?.placed, segment.placed)
  )
}

// What played after so many of the removed stretches, and before the next, plays just as it did,
// earlier by their total length.
pub fn what_is_kept_moves_by_the_time_removed_before_it(
  track: Track,
  spans: [Span],
  count: Size,
  instant: Instant,
  side: Side,
) -> ProofOnly<Bool> {
  claim result

  var edited = copy track
  edited.remove_all(spans)
  removed = union(spans)
  spec time = instant.value()
  proof if is_kept_after(removed, count, time, side) {
    closing_up.moves_by_what_is_before_it(removed, removed.size, count, time, side)
  }

  proof_only(
    not is_kept_after(removed, count, time, side)
      or edited.plays(time.minus(total_length(removed, count)), side) == track.plays(time, side)
  )
}

pub fn a_cut_changes_nothing_that_a_tick_shows(
  track: Track,
  at: Instant,
  clock: TickClock,
  tick: Int,
) -> Bool {
  claim if succeeds { result }

  var cut = copy track
  cut.cut(at)
  match (track.at_tick(clock, tick), cut.at_tick(clock, tick)) {
    (none, none) => true
    (some(before), some(after)) => {
      proof {
        (now, middle) = (clock.time_of(tick), clock.middle_of(tick))
        before.placed.keeps_pace_with(
          after.placed,
          middle,
          now.minus(before.error.value()),
          now.minus(after.error.value()),
        )
        algebra.subtracting_twice(now, before.error.value())
        algebra.subtracting_twice(now, after.error.value())
      }

      before.placed.clip.name == after.placed.clip.name
        and before.source_tick == after.source_tick
        and before.error.compare(after.error) == 0
    }
    else => false
  }
}
