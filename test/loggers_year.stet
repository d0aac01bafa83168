// A logger's year is 100,000 clips. Going through the whole track to append or to look up would
// take far longer than the 10 seconds that are allowed here.

import timebase { Clip, Rate, TickClock, Track }

const ntsc = TickClock(Rate(30_000, 1001))
const audio = TickClock(Rate(48_000))
const frames = 100_000

data Wrong { what: Text }

fn main() {
  start = Clock.monotonic()
  var track = Track()
  for frame in 0..frames { track.append(Clip("log", ntsc, ntsc.span(frame, frame + 1))) }

  segments = track.play_out(audio)
  if segments.size != frames { fail Wrong { what: "the number of segments" } }

  last = segments[frames - 1].ticks
  if (last.start.count, last.end.count) != (160_158_398, 160_160_000) {
    fail Wrong { what: "the last clip's ticks" }
  }

  for frame, segment in segments {
    showing = track.at_tick(audio, segment.ticks.start.count)
    if showing?.placed != segment.placed or showing?.source_tick != frame {
      fail Wrong { what: "the first tick of clip {frame}" }
    }
  }

  elapsed = Clock.monotonic() - start
  Console.print("appended, played out and looked up in {elapsed}")
  if elapsed >= 10s { fail Wrong { what: "the time that it took" } }
}
