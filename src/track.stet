part playback

import ./clip { Clip }
import ./instant { Instant }
import ./placed_clip { PlacedClip }
import ./rounding { TooLarge }
import ./span { Span }
import ./tick_clock { Snapped, TickClock }

// Clips at exact instants, in order, and perhaps with gaps between them.
pub type Track { pub readonly clips: List<PlacedClip> }

Track is Equal

pub fn Track.new() -> Track { Track { clips: [] } }

// Puts a clip where the last one ends, or at zero if there isn't one.
pub fn Track.append(edit self, take clip: Clip) {
  start = if @clips.last() is some(last) { last.span.end } else { Instant.zero() }
  @clips.push(PlacedClip(clip, start))
}
