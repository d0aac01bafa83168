# Reviews

## 2027-01-06, at bb2a6d2
There's one bug, which is about time. No answer was wrong, and nothing panicked.

### Bug: one `remove` takes over a minute on a track of measured rates
**Input.** A logger keeps a year of hourly recordings, each with its rate measured to 0.001 Hz, and
then drops the first half of the year.

```stet
fn hour(n: Int) -> Clip {
  clock = TickClock(Rate(48_000_000 + n, 1000))
  Clip("log", clock, clock.span(0, 172_800_000))
}

fn main() {
  var track = Track()
  for n in 0..8760 { track.append(hour(n)) }
  track.remove(Span(Instant.zero(), track.clips[4380].span.start))
}
```

**The right answer** is the last 4,380 clips, starting at zero, in a few seconds at most. Appending
those clips to an empty track gives a track that's `==` to it in 1.1 s. Removing up to the round
time of 4,380 hours takes 0.3 s. README.md offers tracks of measured rates, and the only time that
it gives for a remove is 25 ms, on 100,000 clips.

**What it did.** It gave the right track, but the `remove` alone took 76 s, after 5 s for all the
appends. With one-second clips at `Rate(48_000_000_000 + 7919 * n, 1_000_000)`, it took 0.4 s for
1,000 clips, 7 s for 3,000, 58 s for 6,000 and 156 s for 8,760. All are from `stet build`.

### For the owner to decide
README.md warns of each of these in general, so they aren't counted as bugs.
- **Should a track of measured rates be quick at all?** The times for 100,000 clips hold at one
  rate. On those 8,760 one-second clips, the appends take 9 s and one `play_out` takes 24 s. Both
  grow at least with the square of the clips, and README.md gives no time for `play_out`.
- **Should loading a track newest first be quick?** Overwriting 30,000 clips, each before the last,
  takes 6 s. Overwriting 100,000 in order takes 0.3 s.
- **Should bytes have a limit on digits?** One Ratio of 1 MB keeps their reader busy for 28 s.
- **Should a timecode have a limit on its length?** Four million digits of hours are refused in
  0.2 s, but the `TooLarge` then prints as a message of 4 MB, which a caller may well log.

JSON still writes a Ratio of 5,001 digits that it can't read. The owner has already settled that.

### What was tried
A caller in another project was compared with a separate model in Python, which agreed on all of
about 2.5 million calls.
- **Timecode:** every drop-frame label of the first 71 minutes at both rates, with both signs, and
  every skipped one. All 200 rates that have timecode and some near misses, with odd origins, both
  ends of Int, and text with a character added, dropped or changed, including NUL and non-ASCII.
- **Times:** counts, rounding, ties, the three snaps, common rates and chains of retimings, with
  numbers of up to 200 bits. Shared ticks were built from a known meeting, or made never to meet.
- **Tracks:** 1,500 runs of 25 edits, often at a clip's edge, forward and in reverse. After each
  edit the list of clips, `at`, `at_tick` and `play_out` were compared. That covers two things that
  aren't proved: where clips are split, and which edge `play_out` names when it fails.

Checked by hand: odd fractions as text and JSON, 5,000 and 5,001 digits, bytes that are cut short or
hold an unreduced fraction or a zero denominator, the demo, and the times above.
