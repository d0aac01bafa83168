// Times a track of 100,000 clips at one rate, each a frame long. Going through the whole track to
// append or to look up would take far longer than the 10 seconds that are allowed.

import timebase { Clip, Track }
import ./helpers { audio_clock, check, ntsc_clock, within_ten_seconds }

const frames = 100_000

fn append_and_play() {
  var track = Track()
  for frame in 0..frames {
    track.append(Clip("log", ntsc_clock, ntsc_clock.span(frame, frame + 1)))
  }

  segments = track.play_out(audio_clock)
  check(segments.size == frames, "the number of segments")

  last = segments[frames - 1].ticks
  check((last.start.count, last.end.count) == (160_158_398, 160_160_000), "the last clip's ticks")

  for frame, segment in segments {
    showing = track.at_tick(audio_clock, segment.ticks.start.count)
    is_shown = showing?.placed == segment.placed and showing?.source_tick == frame
    check(is_shown, "the first tick of clip {frame}")
  }
}

fn main() {
  within_ten_seconds("append, play out and look up", () => append_and_play())
}
