// Worked examples of tracks, through the public calls. A3 stands for tick 3 of source A.

import timebase { Clip, Instant, PlacedClip, Rate, Ratio, Span, TickClock, Track }

const film = TickClock(Rate(24))
const pal = TickClock(Rate(25))

fn seconds(top: Int, bottom: Int = 1) -> Instant { Instant(top, Rate(bottom)) }

fn clip(name: Str, clock: TickClock, start: Int, end: Int, speed: Int = 1) -> Clip {
  Clip(name, clock, clock.span(start, end), Ratio(speed, 1))
}

fn track_of(clips: [Clip]) -> Track {
  var track = Track()
  for next in clips { track.append(next) }
  track
}

fn spans(track: Track) -> List<Text> { track.clips.map(placed => "{placed.span}") }

test "appended clips play one after another from zero" {
  expect Track().clips.is_empty()

  clips = [clip("A", film, 100, 124), clip("B", pal, 0, 25, speed: -2), clip("A", film, 0, 1)]
  track = track_of(clips)
  expect track.clips.map(placed => placed.clip) == clips
  expect spans(track) == ["0s..1s", "1s..3/2s", "3/2s..37/24s"]

  first: PlacedClip = track.clips[0]
  expect first.span == Span(seconds(0), seconds(1))
}
