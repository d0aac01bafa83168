// Cuts three clips of NTSC video together, and works out the timecode at which each starts, and
// which 48 kHz samples go with it.

import timebase { Clip, Rate, Ratio, TickClock, Track }

const ntsc = Rate(30_000, 1001)
const audio = Rate(48_000)
const video = TickClock(ntsc)
const sound = TickClock(audio)

fn main() {
  var track = Track()
  track.append(Clip("arrival", video, video.span(100, 151)))
  track.append(Clip("slow motion", video, video.span(400, 423), speed: Ratio(2, 5)))
  track.append(Clip("rewind", video, video.span(0, 146), speed: Ratio(-4, 1)))

  for segment in track.play_out(sound) {
    (name, samples) = (segment.placed?.clip.name else "gap", segment.ticks)
    note = if samples.is_exact() { "exact" } else { "rounded" }
    Console.print("{name}: samples {samples.start.count}..{samples.end.count} ({note})")
    if segment.placed is some(placed) {
      start = video.timecode(placed.span.start, drop_frame: true)
      accuracy = if start.is_exact() { "exact" } else { "rounded by {start.error}" }
      Console.print("  It starts at {start.text} ({accuracy}).")
    }

    if track.at_tick(sound, samples.start.count) is some(first) {
      Console.print("  Its first sample goes with its frame {first.source_tick}.")
    }
  }

  end = track.clips[track.clips.size - 1].span.end
  Console.print("The cut lasts {end.count(ntsc)} frames, or {end}.")
  Console.print("Frames and samples are both whole at {ntsc.common(audio)} ticks a second.")
  if video.next_tick_with(sound, after: end) is some(next) {
    Console.print("They next line up at frame {next.count(ntsc)}, sample {next.count(audio)}.")
  }
}
