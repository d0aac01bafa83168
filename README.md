# timebase
Instants, durations and spans counted in frames, samples or any rational rate, for editors, recorders
and data loggers. Counts go in with their rates and become exact times, which compare and add
whatever the rates were. Nothing is rounded until you ask for a count, and then you're told.

Add it to a Stet project with `stet add PATH/TO/THIS/FOLDER local/timebase`.

```stet
import local/timebase {
  Clip, Inexact, Instant, InvalidTimecode, Length, Rate, Ratio, Retiming, Span, TickClock, Track,
}

const video = Rate(30_000, 1001)  // 30,000 ticks in 1,001 seconds
const audio = Rate(48_000)

test "mixing rates" {
  expect Length(5, video) == Length(8008, audio)
  expect video.common(audio) == Rate(240_000)
  expect Length(1, video).plus(Length(1, audio)).count(video.common(audio)) == 8013
}

test "converting" {
  // Frame 5 starts on a sample, and frame 1 starts between two.
  expect Instant(5, video).count(audio) == 8008
  expect Instant(1, video).count(audio) fails Inexact { .. }

  sample = Instant(1, video).round(audio, :nearest)
  expect sample.count == 1602 and sample.error.ticks(audio) == Ratio(2, 5)
}

test "snapping frames to samples" {
  first = TickClock(audio).snap_nearest(Span.from_counts(0, 1, video))
  second = TickClock(audio).snap_nearest(Span.from_counts(1, 2, video))
  expect first.count() == 1602 and second.count() == 1601
  expect first.span.touches(second.span) and not first.is_exact()
}

test "offsets and speed changes" {
  // The source's frame 100 is played at frame 10, at half speed, and then it's all delayed.
  clip = Retiming.place(from: Instant(100, video), to: Instant(10, video), speed: Ratio(1, 2))
  delayed = clip.then(Retiming.shift(Length(8008, audio)))
  expect delayed.instant(Instant(103, video)).count(video) == 21
}

test "when two clocks next tick together" {
  camera = TickClock(video, origin: Instant(100, audio))
  expect camera.next_tick_with(TickClock(audio), after: Instant(200, audio)) == Instant(8108, audio)
}

test "a track of clips" {
  (frames, samples) = (TickClock(video), TickClock(audio))
  var track = Track()
  track.append(Clip("rewind", frames, frames.span(100, 110), speed: Ratio(-1, 1)))
  track.overwrite(Clip("title", frames, frames.span(0, 2)), at: frames.instant(4))
  expect track.clips.map(placed => placed.clip.name) == ["rewind", "title", "rewind"]
  expect track.at(frames.instant(6))?.source_tick == 103

  // The title gets these samples, and the first of them goes with its frame 0.
  title = track.play_out(samples)[1].ticks
  expect (title.start.count, title.end.count) == (6406, 9610)
  expect track.at_tick(samples, 6406)?.source_tick == 0
}

test "timecode" {
  camera = TickClock(video)
  expect camera.timecode(Instant(1800, video)).text == "00:01:00:00"
  expect camera.timecode(Instant(1800, video), drop_frame: true).text == "00:01:00;02"
  expect camera.read_timecode("00:01:00;02").count(audio) == 2_882_880
  expect camera.read_timecode("00:01:00;00") fails InvalidTimecode {}  // That label is skipped.

  // No frame starts at 60 s, so this names the one that started just before.
  minute = camera.timecode(Instant(60, Rate(1)))
  expect minute.text == "00:00:59:28" and not minute.is_exact()
  expect minute.error.seconds == Ratio(-101, 15_000)
}
```

demo/main.stet is a whole program, which lays three clips on a track and finds the samples and the
starting timecode for each, and says which of those were rounded.

## What's in it
| Type | What it is | Main calls |
|-|-|-|
| `Rate` | So many ticks in so many seconds | `Rate(ticks, seconds)`, `from_ratio`, `common` |
| `Length` | A duration, which may be negative | `Length(count, rate)`, `compare`, `plus`, `minus`, `times`, `count`, `round`, `ticks`, `common_rate` |
| `Instant` | A point in time, from a zero that you choose | `Instant(count, rate)`, `compare`, `is_before`, `plus`, `minus`, `since`, `count`, `round`, `common_rate` |
| `Span` | From a start up to, but not including, an end | `Span(start, end)`, `from_counts`, `length`, `compare`, `contains`, `touches`, `overlap`, `joined`, `plus` |
| `TickClock` | A rate, and the instant of its tick 0 | `TickClock(rate, origin)`, `instant`, `span`, `count`, `round`, `snap_nearest`, `snap_inward`, `snap_outward`, `next_tick`, `next_tick_with`, `shared_with`, `timecode`, `read_timecode` |
| `Retiming` | Any chain of offsets and speed changes, including reverse | `shift`, `at_speed`, `place`, `then`, `inverse`, `instant`, `length`, `span`, `clock` |
| `Clip` | A span of a named source, at a speed | `Clip(name, clock, source, speed)`, `length` |
| `Track` | Clips at exact instants, perhaps with gaps | `Track()`, `clips`, `append`, `overwrite`, `insert`, `cut`, `lift`, `remove`, `remove_all`, `at`, `play_out`, `at_tick` |
| `Ratio` | A fraction of any size | `Ratio(numerator, denominator)`, `parse`, `compare`, `plus`, `minus`, `times`, `divided_by` |

- **A time doesn't remember its rate.** Equal times are `==`, and are the same key in a Map.
- **`count` is exact, or fails** with `Inexact`. `round`, the snaps and `timecode` carry on, and
  return each error beside its answer. `:nearest` sends a time that's exactly halfway to the later
  tick.
- **Add first and round last.** Rounded lengths drift if you add them up. To share ticks out among
  clips, snap their spans.
- **In reverse, retime a frame's span and not its instant.** A frame's start becomes its end, so
  going by instants plays frames 4, 3, 2, 1 of the clip `0..4`, and going by spans plays 3, 2, 1, 0.
  A track does that for you.
- **Times never overflow,** since they grow as they need to. A count that doesn't fit an Int fails
  with `TooLarge`, which holds it as a `big.Integer`.
- **To save a time exactly,** save its Ratio, such as `length.seconds`, which prints and reads back
  as `1001/30000`. Text and JSON are read up to 5,000 digits on each side of the slash, though
  longer ones are written. A sum over 600 measured rates, such as 48,000.007919 Hz, is already too
  long. For more, save it with `bytes.encode`, or pass `Ratio.parse` a larger `max_digits`.
- **Limit the size of bytes from outside.** Their reader has no limit on digits, and its time grows
  with their square. A Ratio of 10 KB takes 2 ms to read, and one of 320 KB takes 2 s.
- **To come from a `Duration`,** write `Length(duration.micros(), Rate(1_000_000))`.

The calls in bench/main.stet take 0.5 to 2 µs each on one server core. They get slower as a time's
denominator grows, and a sum over 3,000 unrelated rates takes 13 ms in all.

## Tracks
`track.clips` lists each `PlacedClip` in order, as its `clip` and the `span` in which it plays. A
clip with a negative speed plays backward from its end. Edits round nothing and can't fail.

| Edit | What it does |
|-|-|
| `append(clip)` | Puts a clip where the last one ends, or at zero on an empty track |
| `overwrite(clip, at)` | Puts a clip at any instant, in place of whatever played during it |
| `insert(clip, at)` | Puts a clip at any instant, and moves everything from then on later by its length |
| `cut(at)` | Splits a clip in two. At an edge, or where nothing plays, it changes nothing |
| `lift(span)` | Clears a span, and moves nothing. An empty span changes nothing |
| `remove(span)` | Lifts a span, and moves everything after it earlier by its length |
| `remove_all(spans)` | Removes, once, the time that any of the spans covers. They come in any order, at their positions before the edit |

A clip that an edit covers in part is trimmed or split, and its pieces keep its name, clock and
speed. Pieces never rejoin, and none is empty.

- **`at(instant)`** gives the clip that's `Playing`, with the exact source instant and the source
  tick, or none. A source tick lasts until the next. Exactly between two, it's the one about to
  play, so in reverse the lower.
- **`play_out(clock)`** gives a `Segment` for each clip and each gap between clips, snapped to the
  nearest ticks. A gap's `placed` is none. One that's too short to get a tick is still listed.
- **`at_tick(clock, tick)`** gives the clip and source tick that are `Showing` just before the
  tick's middle, or none. Its `error` is the tick's instant, less the instant at which that source
  tick would begin to play if the clip were untrimmed, so it may be negative.
- **To fill a clock's ticks, use `at_tick` and not `at`.** A clip's first tick may be just before it
  starts, where `at` finds the clip before.

Appending doesn't search, and a lookup is a binary search. On a track of 100,000 clips, each takes
about 1 µs. Other edits take longer the more clips come after them: at the start of that track, a
cut or an overwrite takes 1 to 4 ms, and an insert or a remove 25 ms.

- **To take out many spans, use `remove_all`.** It moves each clip once, so 30,000 pauses take
  0.1 s. Removing them one at a time from last to first takes minutes.
- **Load a long track oldest first.** Loading 100,000 clips newest first took 81 s.
- **Each measured rate makes the times after it longer,** and calls take longer in proportion. A
  year of hourly clips with a rate each takes under 2 s to append and play out, or to append and
  remove half. But each removed span that runs from such a time to a round one has a long length
  too, and may add a second.

## Timecode
`clock.timecode(instant)` names the frame in which an instant falls, and `clock.read_timecode(text)`
gives the instant at which that frame starts. A frame is one tick, and lasts until the next.

- **A `Timecode` has its `text` and its `error`,** which is the start of the frame less the instant,
  so it's zero or negative. `is_exact()` is true just when the instant is the start of its frame.
- **A clock has timecode** if its rate is a whole number from 1 to 100, or 1000/1001 of one. That
  whole number is how many frames a timecode second has, so 30 at 30000/1001.
- **Tick 0 is 00:00:00:00,** as hours, minutes, seconds and frames. To start at 10:00:00:00, give
  the clock an origin of -36,000 s. Each field has two digits, except that hours never wrap, and
  take more from 100 on. Frame -n is a minus sign and then the timecode of frame n.
- **`drop_frame: true`** skips labels, and never frames, and puts a semicolon before the frames. At
  30000/1001 it skips 00 and 01 in the first second of each minute, except minutes 00, 10, 20, 30,
  40 and 50. At 60000/1001 it skips 00 to 03. No other rate has it.
- **Reading takes text with a semicolon anywhere as drop-frame.** It accepts only what could be
  written for that clock, so not a skipped label, "1:00:00:00" or "-00:00:00:00".

| Failure | What's at fault, if nothing above it is |
|-|-|
| `NoTimecode` | The clock, whose rate has no timecode of that kind |
| `InvalidTimecode` | The text, which isn't the timecode of any frame |
| `TooLarge` | The frame's number, which doesn't fit an Int |

Each call takes about 1 µs. Hours may have any number of digits, and it takes 0.1 s to find that a
million are too large. The failure's message then has them all.

## What's proved
These hold for all counts and rates, of any size. The claims are written in the school arithmetic of
proofs/fraction.stet, and the laws about several calls are in proved.stet.
- Instants and lengths compare, add and subtract exactly, and spans compare, move, overlap and join
  exactly. Adding two converted counts gives the same length as converting their total.
- Two instants, lengths, spans, rates or ratios are `==`, and the same key in a Map, just when their
  values are equal. So are two clocks, by rate and origin, and two retimings, by speed and offset.
- `count` fails as inexact just when the time is between two ticks, and otherwise gives the exact
  count if it fits an Int. `round` and the snaps pick the right tick and report the true error, and
  `is_exact` is true just when that's zero. `Inexact` and `TooLarge` hold the true number of ticks.
- Spans that touched still touch after `snap_nearest`. If a span is cut in two, each of its ticks
  goes to exactly one half. Both hold if the spans are retimed first, at any speed or in reverse.
- `snap_inward` never reaches outside the span, and `snap_outward` always covers it. `snap_inward`
  runs from the first tick in the span to the last, counting any at its edges, and is none just when
  there's no such tick.
- A common rate counts both operands exactly, and no slower rate does.
- Composed retimings move every instant, length, span and clock as they would one after the other,
  and `inverse` moves an instant or a span back. A retimed tick is a tick of the retimed clock.
- `place` plays `from` at `to`, and everything else at the given speed from there. A clip that's
  placed to start where another ends still touches it after `snap_nearest`.
- `next_tick_with` gives the first instant, strictly later than `after`, at which both clocks tick.
  It's none only if they never tick together. The clock from `shared_with` ticks just when both do,
  and its origin is the first such tick at or after the first clock's origin.
- By default, a rate is per second, a clock starts at zero, and `place` and a clip have speed 1.
- `Ratio.parse` reads back what a Ratio prints, unless a half has more than `max_digits` digits, and
  then it gives none. It accepts only a whole number or a fraction, and gives its exact value.
  A Ratio of any size reads back from `bytes.encode`.

And of tracks:
- A clip is refused just when its span is empty or its speed is zero, and as empty if it's both. A
  track's clips are in order and never overlap. None is empty, and each lasts just long enough to
  play its part of the source.
- Each edit leaves the right name, clock, speed and source instant playing, both at and just before
  every instant. What it doesn't clear plays as it did, moved by exactly the time that was inserted
  or removed before it. A cut adds one clip if it's inside one, and otherwise changes nothing.
- `remove_all` removes just the time that any of its spans covers. Whatever else played still does,
  earlier by exactly the time that was removed before it. That its sort put the spans in order is
  checked on every call.
- `at` gives the clip, source tick and source instant that are playing at an instant. `at_tick`
  gives the clip and source tick just before a tick's middle, with the true error. Each is none just
  when no clip is playing then, and fails just when the source tick doesn't fit an Int.
- `play_out` lists each clip and each gap in order, with the nearest ticks and the true errors. It
  fails just when one of those ticks doesn't fit an Int.
- Every tick in a clip's snapped span shows that clip, no other tick does, and a gap's ticks show
  nothing. No lookup gives a source tick that's wholly outside the part that the clip uses.
- A cut never changes the source tick that any tick shows, or its error.

And of timecode, whose labels proofs/counting.stet defines by counting up from 00:00:00:00:
- `timecode` gives the right text for the frame in which the instant falls, on both sides of the
  origin. It's drop-frame only on request. It refuses a clock just when its rate has no timecode of
  that kind, and otherwise fails just when the frame doesn't fit an Int.
- A timecode is called exact just when the instant is the start of its frame, and the instant plus
  its error is what it reads back as. So no two instants get the same text and error.
- No two frames of a clock share a timecode, even if just one is drop-frame, and each timecode
  reads back as the start of its frame.
- `read_timecode` accepts only text that `timecode` writes for that clock. It blames the clock just
  when its rate has no timecode of the text's kind. Otherwise it blames the text just when that
  isn't any frame's timecode.
- In both calls, `TooLarge` holds the frame's true number.

The proofs rely on the claims of std, including its Maps, and of Stet's `big` package. They cover
the calls that return, so not one that runs out of memory, and they say nothing about speed. A call
that fails with `TooLarge` has no result, so the rules about snapped spans, what a tick shows and
reading a timecode back cover just the ticks that fit an Int.

## What's only tested
- A Ratio's trip through JSON. Its text and the reader of that text are proved, but not the two
  together with JSON around them.
- That the edits other than `cut` split clips only where they have to, and that pieces never
  rejoin. What plays after them is proved, but not how it's divided into clips.
- Which edge `play_out` names when it fails.
- That tracks are quick. test/many_clips.stet times appending, `play_out` and `at_tick` on 100,000
  clips at one rate, and test/full_size_jobs.stet times the pauses and the year of measured rates.
  test/drawn_tracks.stet times inserts and removes on drawn tracks of measured rates, and
  test/old_track.stet times each call on a short track whose times have a million digits.
- How the other types print, and the failures' messages, including the limit that JSON's gives.
- That the package works inside another project. test/importer.sh adds it to a new one, and runs the
  example above, the demo and tests/ there. slow/importer_proofs.sh proves the package's claims
  again in one.

timebase.tests also compares the package with a plain model that counts in whole numbers, which
would catch a mistake in the claims' own arithmetic, and tests/track_model.tests and
tests/timecode_model.tests do the same for tracks and timecode. `stet prove --thorough` and then
`stet test --thorough --scripts` check everything but slow/, which you run by hand.
