part editing, playback

import ./clip { Clip, Side }
import ./instant { Instant }
import ./length { Length }
import ./placed_clip { PlacedClip }
import ./ratio { Ratio }
import ./rounding { TooLarge }
import ./span { Span }
import ./tick_clock { Snapped, TickClock }

// Clips at exact instants, in order, and perhaps with gaps between them.
pub type Track { pub readonly clips: List<PlacedClip> }

Track is Equal

pub fn Track.new() -> Track { Track { clips: [] } }

// Puts a clip where the last one ends, or at zero if there isn't one.
pub fn Track.append(edit self, take clip: Clip) {
  start = if @clips.last() is some(last) { last.span.end } else { Instant.zero() }
  @clips.push(PlacedClip(clip, start))
}

// How many clips are over by this side of an instant.
fn Track.count_ended(self, instant: Instant, side: Side) -> Int {
  @clips.partition_point(placed => has_passed(placed.span.end, instant, side))
}

fn has_passed(edge: Instant, now: Instant, side: Side) -> Bool {
  match side {
    :just_before => edge.is_before(now)
    :just_after => not now.is_before(edge)
  }
}
