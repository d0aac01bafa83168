# timebase
This Stet package is for editors, recorders and data loggers, which combine streams that tick at
different rates. You give it counts of frames or samples with their rates, and it gives you exact
times that compare and add without drift. It rounds only when you ask it to, and then it tells you
by how much.

## A first program
Add the package to your project with `stet add PATH/TO/THIS/FOLDER local/timebase`. This program
finds the audio samples that go with each of three video frames.

```stet
import local/timebase { Length, Rate, Span, TickClock }

const video = Rate(30_000, 1001)  // This is 30,000 frames in 1,001 seconds.
const audio = Rate(48_000)

fn main() {
  Console.print("5 frames last {Length(5, video).count(audio)} samples.")

  for frame in 0..3 {
    samples = TickClock(audio).snap_nearest(Span.from_counts(frame, frame + 1, video))
    (start, end) = (samples.start, samples.end)
    error = end.error.ticks(audio)
    Console.print("Frame {frame} gets {start.count}..{end.count}, and its end moved by {error}.")
  }
}
```

It prints:

```text
5 frames last 8008 samples.
Frame 0 gets 0..1602, and its end moved by 2/5.
Frame 1 gets 1602..3203, and its end moved by -1/5.
Frame 2 gets 3203..4805, and its end moved by 1/5.
```

Five frames are a whole number of samples, so `count` can give it. One frame isn't, so `count` would
fail with `Inexact`. Snapping moves each edge to the nearest sample instead, and says how far. Each
frame starts where the last one ended, so no sample is lost or counted twice. To stay inside a span
or to cover it, use `snap_inward` or `snap_outward`.

## The main types
| Type | What it is | What it's for |
|-|-|-|
| `Rate` | So many ticks in so many seconds | Finding the `common` rate of two streams |
| `Length` | A duration, which may be negative | Adding, scaling, and converting by `count` or `round` |
| `Instant` | A point in time, from a zero that you choose | Comparing, moving, and converting in the same ways |
| `Span` | The time from a start up to, but not including, an end | Asking whether times touch, overlap or join |
| `TickClock` | A rate, and the instant of its tick 0 | Snapping spans, timecode, and finding when two clocks next tick together |
| `Retiming` | A chain of offsets and speed changes | Moving times from a source to a timeline, and back |
| `Clip` | A span of a named source, at a speed | Putting on a track |
| `Track` | Clips at exact instants, perhaps with gaps | Editing, and playing out on any clock |
| `Ratio` | A fraction of any size | Giving speeds, and saving times |

In this folder, `stet doc timebase.stet -v` describes every call, and tests/tour.tests has an
example of each main job. NOTES.md gives the finer rules, such as what happens at edges.

## Getting the right answer
- **Add first and round last.** Rounded lengths drift if you add them up. To share ticks out among
  clips, snap their spans. `:nearest` sends a time that's exactly halfway to the later tick.
- **In reverse, retime a frame's span and not its instant.** A frame's start becomes its end, so
  going by instants plays frames 4, 3, 2, 1 of the clip `0..4`, and going by spans plays 3, 2, 1, 0.
  A track does that for you.
- **A time doesn't remember its rate.** Equal times are `==`, and are the same key in a Map. To come
  from a `Duration`, write `Length(duration.micros(), Rate(1_000_000))`.
- **Times never overflow, but counts can.** A count that doesn't fit an Int fails with `TooLarge`,
  which holds it as a `big.Integer`.
- **To save a time exactly, save its Ratio,** such as `length.seconds`, which prints as
  `1001/30000`. Text and JSON are read up to 5,000 digits on each side of the slash, though longer
  ones are written. A sum over 600 measured rates, such as 48,000.007919 Hz, is already too long.
  For more, save it with `bytes.encode`, or pass `Ratio.parse` a larger `max_digits`.

## Tracks and timecode
A track holds clips in order. You edit it in exact time, and then play it out on any clock. This
program puts a title over the middle of a clip that plays backward.

```stet
import local/timebase { Clip, Rate, Ratio, TickClock, Track }

const video = TickClock(Rate(30_000, 1001))
const audio = TickClock(Rate(48_000))

fn main() {
  var track = Track()
  track.append(Clip("rewind", video, video.span(100, 110), speed: Ratio(-1, 1)))
  track.overwrite(Clip("title", video, video.span(0, 2)), at: video.instant(4))

  for segment in track.play_out(audio) {
    sample = segment.ticks.start.count
    showing = track.at_tick(audio, sample) else continue
    timecode = video.timecode(showing.placed.span.start)
    name = showing.placed.clip.name
    Console.print("{timecode.text}: sample {sample} shows frame {showing.source_tick} of {name}.")
  }
}
```

It prints:

```text
00:00:00:00: sample 0 shows frame 109 of rewind.
00:00:00:04: sample 6406 shows frame 0 of title.
00:00:00:06: sample 9610 shows frame 103 of rewind.
```

A clip is refused if its span is empty or its speed is zero. After that, edits round nothing and
can't fail. They trim or split any clip that they cover in part.

| Edit | What it does |
|-|-|
| `append(clip)` | It puts a clip where the last one ends, or at zero on an empty track. |
| `overwrite(clip, at)` | It puts a clip in place of whatever played during it. |
| `insert(clip, at)` | It puts a clip in, and moves everything from then on later by its length. |
| `cut(at)` | It splits a clip in two. |
| `lift(span)` | It clears a span, and moves nothing. |
| `remove(span)` | It clears a span, and moves everything after it earlier by its length. |
| `remove_all(spans)` | It removes, once, the time that any of the spans covers. Give them in any order, at their positions before the edit. |

`play_out` lists the clips and the gaps between them, snapped to a clock's nearest ticks. `at` finds
what plays at an instant, and `at_tick` finds what a tick shows. **To fill a clock's ticks, use
`at_tick`.** A clip's first tick may be just before it starts, where `at` finds the clip before.

`clock.timecode(instant)` names the frame in which an instant falls, and `clock.read_timecode(text)`
gives the instant at which that frame starts. **The text alone loses any part of a frame,** so look
at the timecode's `is_exact()` or its `error`. A clock has timecode if its rate is a whole number
from 1 to 100, or 1000/1001 of one. At 30000/1001 and 60000/1001 you can pass `drop_frame: true`.
Tick 0 is 00:00:00:00, so to start at 10:00:00:00, give the clock an origin of -36,000 s.

demo/main.stet is a longer program, with slow motion and drop-frame timecode.

## How long things take
These times are for a built program on one server core, and will vary with your machine. Each
measured rate gives the times after it more digits, and calls slow down as those grow. The logger's
year below is 8,760 hourly clips, each with its own measured rate.

| Job | Time |
|-|-|
| Adding, rounding, snapping, retiming or a timecode | 0.5 to 2 µs |
| A sum over 3,000 unrelated rates | 13 ms |
| An append or a lookup, on a track of 100,000 clips | 1 µs |
| A cut or an overwrite at the start of that track | 1 to 4 ms |
| An insert or a remove there | 25 ms |
| Loading 100,000 clips newest first | 81 s |
| Appending the logger's year, and playing it out or removing half | 2 s |
| `remove_all` of 30,000 pauses, at one rate | 0.1 s |
| `remove_all` of 30,000 pauses at round times, on the logger's year | 14 s |
| Reading a Ratio from 10 KB of bytes, and from 320 KB | 2 ms, and 2 s |
| Refusing a timecode whose hours have a million digits | 0.1 s |

- **Load a long track oldest first.** An edit takes longer the more clips come after it.
- **To take out many spans, use `remove_all`.** It moves each clip once. Removing those 30,000
  pauses one at a time, from last to first, takes minutes.
- **On a track of measured rates, removing at round times is slower.** Besides the 14 s above, each
  span that runs from a clip's edge to a round time may add a second.
- **Limit the size of bytes and timecodes from outside.** Their readers have no limit on digits, and
  the time to read bytes grows with the square of their size.

## What's proved
Stet proves these for all counts and rates, of any size.

**Times**
- Instants and lengths compare, add and subtract exactly, and spans compare, move, overlap and join
  exactly. Equal times, rates, ratios, clocks and retimings are `==` and the same key, and no others
  are.
- `count` fails as inexact just when the time is between two ticks, and otherwise gives the exact
  count if it fits an Int. `round` and the snaps pick the right tick and report the true error.
- Spans that touched still touch after `snap_nearest`, so no tick is lost or counted twice, even if
  they were retimed first. `snap_inward` never reaches outside a span, and `snap_outward` always
  covers it.
- A common rate counts both operands exactly, and no slower rate does.
- Composed retimings move every instant, length, span and clock as they would one after the other,
  and `inverse` moves an instant or a span back. `place` plays `from` at `to`, at the given speed.
- `next_tick_with` gives the first instant, strictly later than the one that you pass, at which both
  clocks tick. It's none only if they never tick together.
- A Ratio reads back from its bytes, and from its text unless that's over the limit and is refused.

**Tracks**
- A track's clips are in order, never overlap and are never empty.
- Each edit leaves the right part of the right source playing at every instant. What it doesn't
  clear plays as it did, moved by exactly the time that was inserted or removed before it. That
  `remove_all` has sorted its spans is checked on every call.
- `at` and `at_tick` give the right clip and source tick, and never one that's wholly outside the
  part that the clip uses. `play_out` lists each clip and gap in order, with the true errors.
- Every tick in a clip's snapped span shows that clip, and no other tick does. A cut never changes
  the source tick that any tick shows, or its error.

**Timecode**
- `timecode` gives the label that counting frames from 00:00:00:00 would. It's called exact just
  when the instant is the start of its frame, and the instant plus its error is that start.
- No two frames of a clock share a timecode, and each timecode reads back as the start of its frame.
  `read_timecode` accepts no other text.

The proofs rely on the claims of std and of Stet's `big` package. They cover the calls that return,
so not one that runs out of memory. The rules about ticks and frames cover those that fit an Int,
since a call fails with `TooLarge` for any other.

proved.stet says where each rule's claims are. `Fraction`, `Playback`, `Side` and `Stretch` are the
terms that they're written in, and are exported so that you can use them in your own proofs.

## What's only tested
- A Ratio reads back from JSON. Its text is proved to, but not with JSON around it.
- Edits other than `cut` split clips only where they have to, and pieces never rejoin. What plays
  after them is proved, but not how it's divided into clips.
- When `play_out` fails, it names the first edge that's too large.
- The other types print as they should, and so do the failures' messages.
- Tracks are quick. Scripts time 100,000 clips, the pauses at one rate, the logger's year and other
  tracks of measured rates. The rest of the times above were measured by hand.
- The package works inside another project, where the programs above print what's shown.

## Working on the package
Run `stet prove --thorough` and then `stet test --thorough --scripts`, which check all but slow/.

| Place | What belongs there |
|-|-|
| src/ | The code, with the claims and tests of each module |
| proofs/ | The plain arithmetic that the claims are written in, and its lemmas |
| laws/ | Claims about several calls together, which are the parts of proved.stet |
| tests/ and timebase.tests | Tests of the public calls' answers, including comparisons with plain models |
| test/ | Scripts that time a built program, or use the package from another project |
| slow/ and bench/ | A slow check and a benchmark, which you run by hand |
