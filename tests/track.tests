// Worked examples of tracks, through the public calls. A3 stands for tick 3 of source A.

import timebase {
  Clip, Instant, Length, PlacedClip, Playing, Rate, Ratio, Segment, Showing, Span, TickClock,
  TooLarge, Track,
}
import ./helpers { audio_clock, film_clock, ntsc_clock, pal_clock, seconds }

fn clip(name: Str, clock: TickClock, start: Int, end: Int, speed: Int = 1) -> Clip {
  Clip(name, clock, clock.span(start, end), Ratio(speed, 1))
}

fn track_of(clips: [Clip]) -> Track {
  var track = Track()
  for next in clips { track.append(next) }
  track
}

fn spans(track: Track) -> List<Text> { track.clips.map(placed => "{placed.span}") }

test "appended clips play one after another from zero" {
  expect Track().clips.is_empty()

  clips = [
    clip("A", film_clock, 100, 124),
    clip("B", pal_clock, 0, 25, speed: -2),
    clip("A", film_clock, 0, 1),
  ]
  track = track_of(clips)
  expect track.clips.map(placed => placed.clip) == clips
  expect spans(track) == ["0s..1s", "1s..3/2s", "3/2s..37/24s"]

  first: PlacedClip = track.clips[0]
  expect first.span == Span(seconds(0), seconds(1))
}

fn playing_at(track: Track, instant: Instant) -> Text {
  playing = track.at(instant) else return "-"
  "{playing.placed.clip.name}{playing.source_tick}"
}

test "a clip plays from its start up to, but not including, its end" {
  track = track_of([clip("A", film_clock, 10, 12), clip("B", film_clock, 0, 1)])
  expect [-1, 0, 1, 2, 3, 4, 5, 6].map(n => playing_at(track, seconds(n, 48))).join(" ")
    == "- A10 A10 A11 A11 B0 B0 -"
  expect Track().at(seconds(0)) is none
}

test "a reversed clip starts at its end, with the tick below it" {
  track = track_of([clip("A", film_clock, 0, 4, speed: -1)])
  expect track.at(seconds(0))
    == Playing { placed: track.clips[0], source_instant: seconds(1, 6), source_tick: 3 }
  expect playing_at(track, seconds(3, 24)) == "A0"
  expect track.at(seconds(1, 6)) is none
}

// Two ticks of a source, the lower of which is `first`.
fn far_clip(first: Ratio, speed: Int) -> Clip {
  source = Span(film_clock.instant_at(first), film_clock.instant_at(first.plus(Ratio(2, 1))))
  Clip("A", film_clock, source, Ratio(speed, 1))
}

const highest = Ratio(Int.max_value(), 1)
const below_lowest = Ratio(Int.min_value(), 1).minus(Ratio(1, 1))

test "a lookup fails just when the source's tick doesn't fit an Int" {
  high = track_of([far_clip(highest, -1)])
  expect high.at(film_clock.instant(0)) fails TooLarge(e) and "{e.count}" == "9223372036854775808"
  expect high.at(film_clock.instant(1))?.source_tick == Int.max_value()

  low = track_of([far_clip(below_lowest, -1)])
  expect low.at(film_clock.instant(0))?.source_tick == Int.min_value()
  expect low.at(film_clock.instant(1)) fails TooLarge(e) and "{e.count}" == "-9223372036854775809"
}

fn described(segment: Segment) -> Text {
  name = segment.placed?.clip.name else "gap"
  "{name} {segment.ticks.start.count}..{segment.ticks.end.count}"
}

fn listed(track: Track, clock: TickClock) -> Text {
  track.play_out(clock).map(segment => described(segment)).join(", ")
}

test "frames share out the samples, and each edge says how far it moved" {
  track = track_of(["A", "B", "C"].map(name => clip(name, ntsc_clock, 0, 1)))
  expect listed(track, audio_clock) == "A 0..1602, B 1602..3203, C 3203..4805"

  middle = track.play_out(audio_clock)[1]
  expect middle.placed == track.clips[1]
  expect middle.ticks.start.error == Length(2, Rate(240_000))
  expect middle.ticks.end.error == Length(-1, Rate(240_000))
  expect Track().play_out(audio_clock).is_empty()
}

test "playing out fails with the first edge that doesn't fit an Int" {
  track = track_of([clip("A", film_clock, 0, Int.max_value()), clip("B", film_clock, 0, 1)])
  expect track.play_out(film_clock) fails TooLarge(e) and "{e.count}" == "9223372036854775808"
  expect track.play_out(TickClock(Rate(48))) fails TooLarge(e)
    and "{e.count}" == "18446744073709551614"
}

// A word for each tick from `first` to `last`, which is "-" if the tick shows nothing.
fn for_ticks(
  track: Track,
  clock: TickClock,
  first: Int,
  last: Int,
  word: fn(Showing) -> Text,
) -> Text {
  List
    .filled_by(last - first + 1, n => track.at_tick(clock, first + n).map(word) else "-")
    .join(" ")
}

fn shown(track: Track, clock: TickClock, first: Int, last: Int) -> Text {
  for_ticks(track, clock, first, last, it => "{it.placed.clip.name}{it.source_tick}")
}

fn errors(track: Track, clock: TickClock, first: Int, last: Int) -> Text {
  for_ticks(track, clock, first, last, it => "{it.error}")
}

test "a reversed clip shows just its own frames" {
  track = track_of([clip("A", film_clock, 0, 4, speed: -1)])
  expect shown(track, film_clock, -1, 4) == "- A3 A2 A1 A0 -"
  expect errors(track, film_clock, 0, 3) == "0s 0s 0s 0s"
  expect shown(track_of([clip("A", film_clock, 0, 8, speed: -2)]), film_clock, 0, 3)
    == "A7 A5 A3 A1"
}

test "a reversed clip at half speed shows each frame twice" {
  track = track_of([Clip("A", pal_clock, pal_clock.span(0, 3), Ratio(-1, 2))])
  expect shown(track, pal_clock, 0, 6) == "A2 A2 A1 A1 A0 A0 -"
  expect errors(track, pal_clock, 0, 5) == "0s 1/25s 0s 1/25s 0s 1/25s"
}

test "edges that are halfway between ticks go to the later ones, and so do the frames" {
  (track, screen) = (track_of([clip("A", pal_clock, 0, 3)]), TickClock(Rate(25), seconds(1, 50)))
  expect listed(track, screen) == "A 0..3"

  ticks = track.play_out(screen)[0].ticks
  expect ticks.start.error == Length(1, Rate(50)) and ticks.end.error == Length(1, Rate(50))
  expect shown(track, screen, -1, 3) == "- A0 A1 A2 -"
  expect errors(track, screen, 0, 2) == "1/50s 1/50s 1/50s"
}

test "film is pulled down to 60 ticks a second" {
  (track, screen) = (track_of([clip("A", film_clock, 0, 4)]), TickClock(Rate(60)))
  expect shown(track, screen, 0, 9) == "A0 A0 A0 A1 A1 A2 A2 A2 A3 A3"
  expect errors(track, screen, 3, 5) == "1/120s 1/40s 0s"
}

test "a clip's first tick shows it, even if the one before is playing at that tick's instant" {
  track = track_of(["A", "B", "C"].map(name => clip(name, ntsc_clock, 0, 1)))
  expect track.at_tick(audio_clock, 3203)
    == Showing { placed: track.clips[2], source_tick: 0, error: Length(-1, Rate(240_000)) }
  expect playing_at(track, audio_clock.instant(3203)) == "B0"
}

test "a tick fails just when the source's tick doesn't fit an Int" {
  high = track_of([far_clip(highest, -1)])
  expect high.at_tick(film_clock, 0) fails TooLarge(e) and "{e.count}" == "9223372036854775808"
  expect shown(high, film_clock, 1, 2) == "A9223372036854775807 -"
    and errors(high, film_clock, 1, 1) == "0s"

  low = track_of([far_clip(below_lowest, 1)])
  expect low.at_tick(film_clock, 0) fails TooLarge(e) and "{e.count}" == "-9223372036854775809"
  expect shown(low, film_clock, 1, 1) == "A-9223372036854775808"

  // This track can't be played out, since its end doesn't fit.
  long = track_of([clip("A", film_clock, 0, Int.max_value()), clip("B", film_clock, 0, 5)])
  expect shown(long, film_clock, Int.max_value() - 1, Int.max_value()) == "A9223372036854775806 B0"
  expect long.at_tick(film_clock, Int.min_value()) is none
}

test "a cut between two frames changes no frame or error" {
  (whole, screen) = (track_of([clip("A", film_clock, 0, 4)]), TickClock(Rate(60)))
  var track = copy whole
  track.cut(seconds(1, 16))
  expect listed(track, screen) == "A 0..4, A 4..10"
  expect shown(track, screen, 0, 9) == "A0 A0 A0 A1 A1 A2 A2 A2 A3 A3"
  expect errors(track, screen, 0, 9) == errors(whole, screen, 0, 9)
}

test "a reversed clip's pieces keep its name, clock and speed, and the first has its end" {
  var track = track_of([clip("A", film_clock, 0, 8, speed: -2)])
  track.cut(film_clock.instant(1))
  expect track.clips.map(placed => placed.clip)
    == [clip("A", film_clock, 6, 8, speed: -2), clip("A", film_clock, 0, 6, speed: -2)]
}

test "a cut at an edge, or where nothing plays, changes nothing" {
  whole = track_of([clip("A", film_clock, 0, 4), clip("B", film_clock, 0, 4)])
  var track = copy whole
  track.cut(film_clock.instant(each(-1, 0, 4, 8, 9)))
  expect track == whole
}

test "removing a span closes it up, by its exact length" {
  var track = track_of([clip("A", pal_clock, 0, 10)])
  track.remove(Span(seconds(1, 10), seconds(1, 5)))
  expect listed(track, pal_clock) == "A 0..3, A 3..8"
  expect shown(track, pal_clock, 0, 8) == "A0 A1 A2 A5 A6 A7 A8 A9 -"
  expect errors(track, pal_clock, 0, 7) == "0s 0s 0s 1/50s 1/50s 1/50s 1/50s 1/50s"
}

test "many spans are removed once, in any order, by where they were" {
  var track = track_of([clip("A", pal_clock, 0, 20)])
  frames = [(12, 14), (2, 5), (4, 6), (6, 7), (9, 9), (12, 14)]
  track.remove_all(frames.map(((start, end)) => pal_clock.span(start, end)))
  expect track == track_of([
    clip("A", pal_clock, 0, 2),
    clip("A", pal_clock, 7, 12),
    clip("A", pal_clock, 14, 20),
  ])
}

test "spans past the end, in a gap and before zero are removed like any others" {
  var track = track_of([clip("A", pal_clock, 0, 4)])
  track.overwrite(clip("B", pal_clock, 0, 4), at: pal_clock.instant(10))
  track.remove_all([pal_clock.span(20, 30), pal_clock.span(5, 7), pal_clock.span(-3, -1)])
  expect listed(track, pal_clock) == "A -2..2, gap 2..6, B 6..10"
}

test "removing spans from a reversed clip leaves its pieces in reverse" {
  var track = track_of([clip("A", pal_clock, 100, 110, speed: -1)])
  track.remove_all([pal_clock.span(6, 8), pal_clock.span(1, 3)])
  expect track.clips.map(placed => placed.clip.source)
    == [pal_clock.span(109, 110), pal_clock.span(104, 107), pal_clock.span(100, 102)]
  expect shown(track, pal_clock, -1, 6) == "- A109 A106 A105 A104 A101 A100 -"
  expect errors(track, pal_clock, 0, 5) == "0s 0s 0s 0s 0s 0s"
}

test "once spans have removed every clip, appending starts at zero" {
  var track = Track()
  track.overwrite(clip("A", pal_clock, 0, 10), at: pal_clock.instant(5))
  track.remove_all([pal_clock.span(9, 15), pal_clock.span(5, 9)])
  expect track.clips.is_empty()

  track.append(clip("B", pal_clock, 0, 2))
  expect listed(track, pal_clock) == "B 0..2"
}

test "removing two half frames moves the rest by one whole frame" {
  var track = track_of([clip("A", pal_clock, 0, 10)])
  track.remove_all([Span(seconds(1, 50), seconds(1, 25)), Span(seconds(9, 50), seconds(1, 5))])
  expect listed(track, pal_clock) == "A 0..1, A 1..4, A 4..9"
  expect shown(track, pal_clock, 0, 8) == "A0 A1 A2 A3 A5 A6 A7 A8 A9"
  expect errors(track, pal_clock, 0, 8) == "0s 1/50s 1/50s 1/50s 0s 0s 0s 0s 0s"
}

test "removing no spans, or just empty ones, changes nothing" {
  var track = track_of([clip("A", pal_clock, 0, 20)])
  track.remove_all([])
  track.remove_all([pal_clock.span(9, 9), pal_clock.span(3, 3)])
  expect track == track_of([clip("A", pal_clock, 0, 20)])
}

test "lifting a span leaves a gap" {
  var track = track_of([clip("A", pal_clock, 0, 10)])
  track.lift(Span(seconds(1, 10), seconds(1, 5)))
  expect listed(track, pal_clock) == "A 0..3, gap 3..5, A 5..10"
  expect shown(track, pal_clock, 2, 5) == "A2 - - A5"
}

test "a gap that's too short for a tick is listed, and its pieces don't rejoin once it's removed" {
  var track = track_of([clip("A", pal_clock, 0, 10)])
  gap = Span(seconds(8, 100), seconds(9, 100))
  track.lift(gap)
  expect listed(track, pal_clock) == "A 0..2, gap 2..2, A 2..10"

  track.remove(gap)
  expect spans(track) == ["0s..2/25s", "2/25s..39/100s"]
}

test "clearing an empty span doesn't even cut" {
  whole = track_of([clip("A", pal_clock, 0, 10)])
  var track = copy whole
  track.lift(pal_clock.span(3, 3))
  track.remove(pal_clock.span(3, 3))
  expect track == whole
}

test "appending follows what's left of the track" {
  var track = track_of([clip("A", pal_clock, 0, 10)])
  track.lift(pal_clock.span(6, 20))
  track.append(clip("B", pal_clock, 0, 1))
  expect listed(track, pal_clock) == "A 0..6, B 6..7"

  track.remove(pal_clock.span(-9, -1))
  track.append(clip("C", pal_clock, 0, 1))
  expect listed(track, pal_clock) == "A -8..-2, B -2..-1, C -1..0"

  track.lift(pal_clock.span(-8, 0))
  track.append(clip("D", pal_clock, 0, 1))
  expect listed(track, pal_clock) == "D 0..1"
}

test "overwriting the middle of a reversed clip leaves its two ends" {
  var track = track_of([clip("A", pal_clock, 100, 110, speed: -1)])
  track.overwrite(clip("B", pal_clock, 0, 2), at: seconds(4, 25))
  expect track.clips.map(placed => placed.clip) == [
    clip("A", pal_clock, 106, 110, speed: -1),
    clip("B", pal_clock, 0, 2),
    clip("A", pal_clock, 100, 104, speed: -1),
  ]
  expect shown(track, pal_clock, 0, 9) == "A109 A108 A107 A106 B0 B1 A103 A102 A101 A100"
}

test "inserting less than a tick moves the rest by just that" {
  var track = track_of([clip("A", pal_clock, 0, 4)])
  track.insert(clip("B", audio_clock, 0, 480), at: seconds(2, 25))
  expect track.clips[2].span.start == seconds(9, 100)
  expect listed(track, pal_clock) == "A 0..2, B 2..2, A 2..4"
  expect shown(track, pal_clock, 2, 2) == "A2" and errors(track, pal_clock, 2, 2) == "-1/100s"
}

test "a logger puts each recording at its own time" {
  var track = Track()
  track.overwrite(clip("A", TickClock(Rate(10), seconds(100)), 0, 50), at: seconds(100))
  track.overwrite(clip("B", TickClock(Rate(10), seconds(107)), 0, 30), at: seconds(107))
  expect playing_at(track, seconds(106)) == "-" and playing_at(track, seconds(433, 4)) == "B12"

  wall = TickClock(Rate(1))
  expect listed(track, wall) == "A 100..105, gap 105..107, B 107..110"
  expect shown(track, wall, 107, 107) == "B4" and errors(track, wall, 107, 107) == "-2/5s"
}

test "a clip can be inserted in a gap, past the end or before zero" {
  var track = track_of([clip("A", pal_clock, 0, 2)])
  track.insert(clip("B", pal_clock, 0, 2), at: pal_clock.instant(6))
  track.insert(clip("C", pal_clock, 0, 1), at: pal_clock.instant(3))
  track.insert(clip("D", pal_clock, 0, 1), at: pal_clock.instant(-2))
  expect listed(track, pal_clock)
    == "D -2..-1, gap -1..1, A 1..3, gap 3..4, C 4..5, gap 5..8, B 8..10"
}

test "pieces don't rejoin, even when what was lifted is put back" {
  var track = track_of([clip("A", pal_clock, 0, 10)])
  track.lift(pal_clock.span(3, 5))
  track.overwrite(clip("A", pal_clock, 3, 5), at: pal_clock.instant(3))
  expect listed(track, pal_clock) == "A 0..3, A 3..5, A 5..10"
}
