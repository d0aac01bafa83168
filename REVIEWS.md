# Reviews

## 2027-01-06, at bb2a6d2
There's one bug, which is about time. No answer was wrong, and nothing panicked.

### Bug: one `remove` takes over a minute on a track of measured rates
**Input.** A logger keeps a year of hourly recordings, each with its rate measured to 0.001 Hz, and
then drops the first half of the year.

```stet
fn hour(n: Int) -> Clip {
  clock = TickClock(Rate(48_000_000 + n, 1000))
  Clip("log", clock, clock.span(0, 172_800_000))
}

fn main() {
  var track = Track()
  for n in 0..8760 { track.append(hour(n)) }
  track.remove(Span(Instant.zero(), track.clips[4380].span.start))
}
```

**The right answer** is the last 4,380 clips, starting at zero, in a few seconds at most. Appending
those clips to an empty track gives a track that's `==` to it in 1.1 s. Removing up to the round
time of 4,380 hours takes 0.3 s. README.md offers tracks of measured rates, and the only time that
it gives for a remove is 25 ms, on 100,000 clips.

**What it did.** It gave the right track, but the `remove` alone took 76 s, after 5 s for all the
appends. With one-second clips at `Rate(48_000_000_000 + 7919 * n, 1_000_000)`, it took 0.4 s for
1,000 clips, 7 s for 3,000, 58 s for 6,000 and 156 s for 8,760. All are from `stet build`.

### For the owner to decide
README.md warns of each of these in general, so they aren't counted as bugs.
- **Should a track of measured rates be quick at all?** The times for 100,000 clips hold at one
  rate. On those 8,760 one-second clips, the appends take 9 s and one `play_out` takes 24 s. Both
  grow at least with the square of the clips, and README.md gives no time for `play_out`.
- **Should loading a track newest first be quick?** Overwriting 30,000 clips, each before the last,
  takes 6 s. Overwriting 100,000 in order takes 0.3 s.
- **Should bytes have a limit on digits?** One Ratio of 1 MB keeps their reader busy for 28 s.
- **Should a timecode have a limit on its length?** Four million digits of hours are refused in
  0.2 s, but the `TooLarge` then prints as a message of 4 MB, which a caller may well log.

JSON still writes a Ratio of 5,001 digits that it can't read. The owner has already settled that.

### What was tried
A caller in another project was compared with a separate model in Python, which agreed on all of
about 2.5 million calls.
- **Timecode:** every drop-frame label of the first 71 minutes at both rates, with both signs, and
  every skipped one. All 200 rates that have timecode and some near misses, with odd origins, both
  ends of Int, and text with a character added, dropped or changed, including NUL and non-ASCII.
- **Times:** counts, rounding, ties, the three snaps, common rates and chains of retimings, with
  numbers of up to 200 bits. Shared ticks were built from a known meeting, or made never to meet.
- **Tracks:** 1,500 runs of 25 edits, often at a clip's edge, forward and in reverse. After each
  edit the list of clips, `at`, `at_tick` and `play_out` were compared. That covers two things that
  aren't proved: where clips are split, and which edge `play_out` names when it fails.

Checked by hand: odd fractions as text and JSON, 5,000 and 5,001 digits, bytes that are cut short or
hold an unreduced fraction or a zero denominator, the demo, and the times above.

## 2027-01-06, second review, at 86e31a2
No new bug was found. No answer was wrong, and nothing panicked. The code hasn't changed since the
review above, so its bug is still open.

### For the owner to decide
Both of these take minutes where seconds would do. They aren't counted as bugs, since README.md
warns of each in general, and the time is spread over thousands of calls. Times are from
`stet build`.
- **Should many removes from one track be quick in either order?** An editor takes 30,000 pauses out
  of one 28-hour clip, `video.span(0, 3_000_000)` at 30000/1001. Going from last to first, so that
  the positions don't shift, takes 148 s. Going from first to last gives an `==` track in 0.16 s.
  Every time is a whole frame, so this isn't about measured rates.

  ```stet
  for i in reverse 0..30_000 { track.remove(video.span(100 * i, 100 * i + 10)) }  // 148 s
  for i in 0..30_000 { track.remove(video.span(90 * i, 90 * i + 10)) }  // 0.16 s
  ```
- **Should a short track of measured rates stay quick as it ages?** A logger keeps just its last 24
  hours, with `hour` from the bug above. The year takes 105 s, and one `lift` grows from 1 ms after
  1,000 hours to 23 ms at the end, though the track never has more than 25 clips. Appending them all
  and lifting once leaves the same clips in 4.4 s. With `remove` in place of `lift`, it takes 0.3 s.

  ```stet
  for n in 0..8760 {
    track.append(hour(n))
    if track.clips.size > 24 { track.lift(track.clips[0].span) }
  }
  ```

For the earlier question about measured rates: if each of those 8,760 clips is put at its wall-clock
hour with `overwrite`, building takes 0.1 s, `play_out` 40 ms, and removing the first half 2 ms.

### What was tried
All of it was from callers in other projects, and on what the first review left out.
- **Long numbers:** 58,646 cases agreed with Python's fractions, with numbers of up to 19,200 bits,
  many at the edges of 64-bit words or of powers of ten. They cover arithmetic, common rates, next
  and shared ticks, ties, Set keys, and trips through text, JSON and bytes.
- **JavaScript and Wasm builds** gave the native answers on a tenth of those cases, and the right
  drop-frame timecode past 2^53 and at both ends of Int.
- **A track given its own parts,** as in `track.remove(track.clips[i].span)`, over 24,000 edits.
  Before each, the track was saved as Ratios and rebuilt `==`, and a copy kept for undo never
  changed. Optimized and development builds agreed, and so did running them as tasks.
- **Breaking a type from outside:** 15 tries were all refused by the compiler, such as reordering
  `clips`, swapping a span's ends, forging a zero rate and using `<` on instants. Nor can a rate, a
  span, a retiming, a clip or a track be forged by reading one from JSON.
- **Ratios in other places:** in CSV cells, and as JSON keys, where "1/2" beside "2/4" is refused.
- **Times:** a million Map keys, nanosecond dates at 44,100 Hz, speed ramps of 1,000 steps, a chain
  of 1,000 retimings, and 300,000 random edits at fit-to-fill speeds, at 0.25 ms each.
- `stet release` and slow/importer_proofs.sh both pass.
