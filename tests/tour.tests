// One worked example of each of the package's jobs.

import timebase {
  Clip, Inexact, Instant, InvalidTimecode, Length, Rate, Ratio, Retiming, Span, TickClock, Track,
}
import ./helpers { audio, ntsc }

test "mixing rates" {
  expect Length(5, ntsc) == Length(8008, audio)
  expect ntsc.common(audio) == Rate(240_000)
  expect Length(1, ntsc).plus(Length(1, audio)).count(ntsc.common(audio)) == 8013
}

test "converting" {
  // Frame 5 starts on a sample, and frame 1 starts between two.
  expect Instant(5, ntsc).count(audio) == 8008
  expect Instant(1, ntsc).count(audio) fails Inexact { .. }

  sample = Instant(1, ntsc).round(audio, :nearest)
  expect sample.count == 1602 and sample.error.ticks(audio) == Ratio(2, 5)
}

test "snapping frames to samples" {
  first = TickClock(audio).snap_nearest(Span.from_counts(0, 1, ntsc))
  second = TickClock(audio).snap_nearest(Span.from_counts(1, 2, ntsc))
  expect first.count() == 1602 and second.count() == 1601
  expect first.span.touches(second.span) and not first.is_exact()
}

test "offsets and speed changes" {
  // The source's frame 100 is played at frame 10, at half speed, and then it's all delayed.
  clip = Retiming.place(from: Instant(100, ntsc), to: Instant(10, ntsc), speed: Ratio(1, 2))
  delayed = clip.then(Retiming.shift(Length(8008, audio)))
  expect delayed.instant(Instant(103, ntsc)).count(ntsc) == 21
}

test "when two clocks next tick together" {
  camera = TickClock(ntsc, origin: Instant(100, audio))
  expect camera.next_tick_with(TickClock(audio), after: Instant(200, audio)) == Instant(8108, audio)
}

test "a track of clips" {
  (frames, samples) = (TickClock(ntsc), TickClock(audio))
  var track = Track()
  track.append(Clip("rewind", frames, frames.span(100, 110), speed: Ratio(-1, 1)))
  track.overwrite(Clip("title", frames, frames.span(0, 2)), at: frames.instant(4))
  expect track.clips.map(placed => placed.clip.name) == ["rewind", "title", "rewind"]
  expect track.at(frames.instant(6))?.source_tick == 103

  // The title gets these samples, and the first of them goes with its frame 0.
  title = track.play_out(samples)[1].ticks
  expect (title.start.count, title.end.count) == (6406, 9610)
  expect track.at_tick(samples, 6406)?.source_tick == 0
}

test "timecode" {
  camera = TickClock(ntsc)
  expect camera.timecode(Instant(1800, ntsc)).text == "00:01:00:00"
  expect camera.timecode(Instant(1800, ntsc), drop_frame: true).text == "00:01:00;02"
  expect camera.read_timecode("00:01:00;02").count(audio) == 2_882_880
  expect camera.read_timecode("00:01:00;00") fails InvalidTimecode {}  // That label is skipped.

  // No frame starts at 60 s, so this names the one that started just before.
  minute = camera.timecode(Instant(60, Rate(1)))
  expect minute.text == "00:00:59:28" and not minute.is_exact()
  expect minute.error.seconds == Ratio(-101, 15_000)
}
