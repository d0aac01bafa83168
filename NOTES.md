# Notes

## Open questions about the spec
None.

## Rules that must always hold
1. Times compare, add and subtract exactly, whatever rates they were counted in, so nothing drifts.
   Equal times are `==`, and are the same key in a Map.
2. A conversion that isn't exact always says so, and one that is exact is never called inexact. So
   no call gives a timecode without its error. It's called exact just when the instant is the start
   of its frame, and the instant plus the error is what it reads back as.
3. Spans that touched before snapping to the nearest tick still touch, so no tick is lost or
   counted twice. That's so even if they were retimed in between, forward or in reverse.
4. Snapping inward never takes in time from outside the span, and snapping outward never drops any.
5. The common rate is the slowest that represents both operands exactly.
6. A chain of offsets and speed changes gives the same answer composed as it does step by step, for
   instants, lengths, spans and clocks.
7. When two clocks are said to tick together next, both tick then, and no earlier time was missed.
8. A saved Ratio reads back as the same value. Text that's over the limit on digits is refused, and
   never read as another value.
9. Every tick in a clip's snapped span shows that clip, and no other tick does. It never shows a
   source tick wholly outside the part that the clip uses, at any speed, forward or in reverse.
10. A track's clips never overlap. Whatever an edit doesn't clear plays just as it did, moved by
    exactly the time inserted or removed before it. So a cut never changes the source tick that any
    tick shows, or its error.
11. No two frames of a clock share a timecode, and each timecode reads back as the start of its
    frame. Reading accepts no other text.

## Other rules
- A rate's ticks and seconds both have to be positive. A speed may be negative, but not zero.
- By default, a rate is per second, a clock starts at zero, and `place` and a clip have speed 1.
- A span may be empty, but can't end before it starts.
- There's a common rate for rates, `Rate.common`, and one for values, `common_rate`. One second of
  24 fps and one of 25 fps need 600 ticks a second as rates, and 1 as values. Two zeros have none,
  since no rate is the slowest.
- A clock's ticks go on forever both ways, so two clocks may tick together before either's origin.
- `snap_inward` gives an empty span for one that reaches just one tick, and none for one that lies
  between two, even if an Int can't number them. `snap_outward` gives an empty span between two
  ticks the whole tick around it.
- If several edges of a snap or of `play_out` don't fit an Int, `TooLarge` holds the first's count.
- The clock from `shared_with` ticks just when both do, and its origin is the first such tick at or
  after the first clock's origin.
- A retimed tick is a point. In reverse, a span's end becomes its start, and a clock's tick n
  becomes tick -n.
- `Ratio.parse` refuses decimals such as "29.97", which nearly always stands for 30000/1001. Either
  half may have leading zeros or a sign, as in "1/-2", and a sign doesn't count as a digit.
- In JSON a Ratio is a string, even if it's whole, so `"25"` is read and `25` is refused.
- A clip's span may start or end between ticks, and names may repeat. With a negative speed, it
  plays backward from its end. One with both an empty span and a zero speed is refused as empty.
- A track's edits take any instant or span, even one before zero, in a gap or past the end. `remove`
  and `remove_all` move what follows by a span's whole length, whether or not anything played there.
- A cut at an edge or where nothing plays changes nothing, and nor does clearing an empty span. A
  clip's pieces keep its name, clock and speed.
- The time before a track's first clip and after its last isn't a gap, even if it starts after zero.
  `play_out` lists a clip or a gap even if it's too short to get a tick.
- A source tick lasts until the next. Exactly between two, `at` gives the one that's about to play,
  so in reverse the lower.
- `at_tick` gives what plays just before the tick's middle. Its `error` is the tick's instant, less
  the instant at which that source tick would begin to play if the clip were untrimmed.
- A lookup is none where no clip plays, and fails only if its source tick doesn't fit an Int.
- A timecode is hours, minutes, seconds and frames, and at 1000/1001 of a whole rate, its second has
  that whole number of frames. Each field has two digits, except that hours never wrap, and take
  more from 100 on. Frame -n is a minus sign and then the timecode of frame n.
- Drop-frame skips labels, and never frames, and puts a semicolon before the frames. It skips the
  first 2 labels of each minute but every tenth at 30000/1001, and the first 4 at 60000/1001.
  Reading takes text with a semicolon anywhere as drop-frame.
- A refused timecode blames the clock first (`NoTimecode`), then the text (`InvalidTimecode`), and
  last a frame that doesn't fit an Int (`TooLarge`, whose message has all of the frame's digits).
