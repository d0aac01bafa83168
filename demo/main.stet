// Cuts three clips of NTSC video together, and works out which 48 kHz samples go with each.

import timebase { Instant, Rate, Ratio, Retiming, Span, TickClock }

const ntsc = Rate(30_000, 1001)
const audio = Rate(48_000)
const sound = TickClock(audio)

data Clip { name: Text, source: Span, speed: Ratio }

fn main() {
  clips = [
    Clip { name: "arrival", source: Span.from_counts(100, 151, ntsc), speed: Ratio(1, 1) },
    Clip { name: "slow motion", source: Span.from_counts(400, 423, ntsc), speed: Ratio(1, 3) },
    Clip { name: "rewind", source: Span.from_counts(0, 100, ntsc), speed: Ratio(-4, 1) },
  ]

  var playhead = Instant.zero()
  for clip in clips {
    first_shown = if clip.speed.sign() > 0 { clip.source.start } else { clip.source.end }
    played = Retiming.place(first_shown, playhead, clip.speed).span(clip.source)
    samples = sound.snap_nearest(played)
    note = if samples.is_exact() { "exact" } else { "rounded" }
    Console.print("{clip.name}: samples {samples.start.count}..{samples.end.count} ({note})")

    // The playhead follows the exact time and not the snapped one, so errors can't add up.
    playhead = played.end
  }

  Console.print("The cut lasts {playhead.count(ntsc)} frames, or {playhead}.")
  Console.print("Frames and samples are both whole at {ntsc.common(audio)} ticks a second.")
  if TickClock(ntsc).next_tick_with(sound, after: playhead) is some(next) {
    Console.print("They next line up at frame {next.count(ntsc)}, sample {next.count(audio)}.")
  }
}
