// Times whole jobs at their real size: an editor's pauses, and a logger's year of measured rates.
// Each is allowed 10 seconds, with its appends.

import timebase { Clip, Instant, Rate, Span, Track }
import ./helpers { audio_clock, check, ntsc_clock, recording, within_ten_seconds }

const hours = 8760

// Each hour has its own rate, so the times late in the year have some 40,000 digits.
fn hour(n: Int) -> Clip { recording(172_800_000, Rate(48_000_000 + n, 1000)) }

// A second at a rate that's measured a thousand times as finely, so the times grow faster still.
fn finer_second(n: Int) -> Clip {
  recording(48_000, Rate(48_000_000_000 + 7919 * n, 1_000_000))
}

fn logged<E>(from: Int, to: Int, clip: fn(Int) -> Clip fails E) -> Track fails E {
  var track = Track()
  for n in from..to { track.append(clip(n)) }
  track
}

// The track has to play out as so many clips with no gaps, and give the first and last these ticks.
fn check_ticks(track: Track, clips: Int, first: Str, last: Str) {
  ticks = track.play_out(audio_clock).map(it => "{it.ticks.start.count}..{it.ticks.end.count}")
  check(track.clips.size == clips and ticks.size == clips, "the number of clips and gaps")
  check(ticks[0] == first and ticks[clips - 1] == last, "the first and last clips' ticks")
}

fn remove_half_the_year() {
  var track = logged(0, hours, hour)
  track.remove(Span(Instant.zero(), track.clips[4380].span.start))
  check(track == logged(4380, hours, hour), "the half that's left")
  check_ticks(track, 4380, "0..172784233", "756587658351..756760426825")
}

fn take_out_pauses() {
  var track = Track()
  track.append(Clip("talk", ntsc_clock, ntsc_clock.span(0, 3_000_000)))
  pauses = List.filled_by(30_000, i => ntsc_clock.span(100 * i, 100 * i + 10)).reversed()
  track.remove_all(pauses)

  check_ticks(track, 30_000, "0..144144", "4324175856..4324320000")
  for i, placed in track.clips {
    check(
      placed.clip.source == ntsc_clock.span(100 * i + 10, 100 * i + 100),
      "the source of clip {i}",
    )
  }
}

fn keep_the_last_day() {
  var track = Track()
  for n in 0..hours {
    track.append(hour(n))
    if track.clips.size > 24 { track.lift(track.clips[0].span) }
  }

  check_ticks(track, 24, "1509443460535..1509616229091", "1513417136415..1513589904888")
}

fn play_out_the_year() {
  check_ticks(logged(0, hours, hour), hours, "0..172800000", "1513417136415..1513589904888")
}

fn play_out_finer_rates() {
  check_ticks(logged(0, 8760, finer_second), 8760, "0..48000", "420128554..420176485")
}

fn main() {
  within_ten_seconds("remove half the year", () => remove_half_the_year())
  within_ten_seconds("take out pauses", () => take_out_pauses())
  within_ten_seconds("keep the last day for a year", () => keep_the_last_day())
  within_ten_seconds("play out the year", () => play_out_the_year())
  within_ten_seconds("play out finer rates", () => play_out_finer_rates())
}
