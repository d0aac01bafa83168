part editing, playback, removing, removing_lemmas, track_lemmas

import ../proofs/algebra
import ../proofs/fraction { Fraction, integer }
import ../proofs/line
import ../proofs/unreduced { agree, raw }
import ./clip { Clip, Playback }
import ./closing_up {
  edges_pass_in_order, has_started, is_kept_after, moves_by_all_or_is_earlier, offset_grows,
  one_more_span, time_before, total_length,
}
import ./instant { Instant }
import ./length { Length }
import ./placed_clip { PlacedClip }
import ./ratio { Ratio }
import ./rounding { TooLarge }
import ./shift { Shift }
import ./side { Side, has_passed, is_past, is_within, moving_keeps_sides }
import ./span { Span }
import ./span_union { are_apart, union }
import ./tick_clock { Snapped, TickClock }
import ./whole { fits_int }

// Clips at exact instants, in order, and perhaps with gaps between them.
pub type Track { pub readonly clips: List<PlacedClip> }
  claim is_in_order(@clips)

Track is Equal

// Each clip ends before any later one starts, so none overlap.
pub spec fn is_in_order(clips: [PlacedClip]) -> Bool {
  every j in 0..clips.size {
    every i in 0..j { clips[i].end().at_most(clips[j].start()) }
  }
}

// Whether no clip plays between two times. If they're the same, no clip plays across it.
pub spec fn is_clear(clips: [PlacedClip], start: Fraction, end: Fraction) -> Bool {
  every placed in clips { placed.end().at_most(start) or end.at_most(placed.start()) }
}

// What plays on one side of a time. The edits' claims say how each of them changes this.
pub spec fn Track.plays(self, time: Fraction, side: Side) -> Playback? {
  played_by(@clips, time, side)
}

pub spec fn played_by(clips: [PlacedClip], time: Fraction, side: Side) -> Playback? {
  opaque

  index = try covering(clips, time, side)
  clips[index].playback(time)
}

// Which clip plays on one side of a time.
pub spec fn covering(clips: [PlacedClip], time: Fraction, side: Side) -> Int? {
  opaque

  claim if result is some(i) {
    0 <= i < clips.size and clips[i].covers(time, side)
  } else {
    every placed in clips { not placed.covers(time, side) }
  }

  clips.find_where(placed => placed.covers(time, side))
}

pub fn Track.new() -> Track {
  claim result.clips.is_empty()

  Track { clips: [] }
}

// Puts a clip where the last one ends, or at zero if there isn't one.
pub fn Track.append(edit self, take clip: Clip) {
  spec before = old @clips

  claim @clips.size == before.size + 1 and identical(@clips[..before.size], before)
  claim identical(@clips[before.size].clip, clip)
  claim @clips[before.size].start()
    == if before.last() is some(last) { last.end() } else { integer(0) }

  start = if @clips.last() is some(last) { last.span.end } else { Instant.zero() }
  proof earlier_clips_are_over(@clips, start.value(), :just_after)
  prove every placed in @clips { is_past(placed.end(), start.value(), :just_after) }
  @clips.push(PlacedClip(clip, start))
}

// How many clips are over by this side of an instant.
fn Track.count_ended(self, instant: Instant, side: Side) -> Int {
  claim 0 <= result <= @clips.size
  claim every i, placed in @clips { (i < result) == is_past(placed.end(), instant.value(), side) }

  // `partition_point` would do, but its claims need a comparison that can't run out of memory.
  var low = 0, high = @clips.size
  while low < high {
    invariant low == 0 or is_past(@clips[low - 1].end(), instant.value(), side)
    invariant high == @clips.size or not is_past(@clips[high].end(), instant.value(), side)
    decreases high - low

    middle = (low + high) / 2
    if has_passed(@clips[middle].span.end, instant, side) {
      low = middle + 1
    } else {
      high = middle
    }
  }

  proof earlier_clips_are_over(@clips, instant.value(), side)
  low
}
