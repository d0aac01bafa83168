# Notes

## Open questions about the spec
None.

## Rules that must always hold
1. Times compare, add and subtract exactly, whatever rates they were counted in, so nothing drifts.
2. A conversion that isn't exact always says so, and one that is exact is never refused as inexact.
3. Spans that touched before snapping to the nearest tick still touch, so no tick is lost or
   counted twice. That's so even if they were retimed in between, forward or in reverse.
4. Snapping inward never takes in time from outside the span, and snapping outward never drops any.
5. The common rate is the slowest that represents both operands exactly.
6. A chain of offsets and speed changes gives the same answer composed as it does step by step, for
   instants, lengths, spans and clocks.
7. When two clocks are said to tick together next, both tick then, and no earlier time was missed.
8. Equal times are `==`, and are the same key in a Map.
9. A saved Ratio reads back as the same value. Text that's over the limit on digits is refused, and
   never read as another value.
10. Every tick in a clip's snapped span shows that clip, and no other tick does. It never shows a
    source tick wholly outside the part that the clip uses, at any speed, forward or in reverse.
11. A track's clips never overlap. Whatever an edit doesn't clear plays just as it did, moved by
    exactly the time inserted or removed before it. So a cut never changes the source tick that any
    tick shows, or its error.
12. No two frames of a clock share a timecode, and each timecode reads back as the start of its
    frame. Reading accepts no other text.
13. A timecode is called exact just when the instant is the start of its frame, and the instant plus
    its error is what it reads back as. No call gives a timecode without that error.

## Other rules
- There's a common rate for rates, `Rate.common`, and one for values, `common_rate`. One second of
  24 fps and one of 25 fps need 600 ticks a second as rates, and 1 as values.
- "Next" is strictly later, so passing an answer back in gives the one after.
- JSON keeps its limit of 5,000 digits a side, since it may come from outside and reducing a long
  fraction is slow. A document with a longer Ratio is written, but can't be read as its type.
- Bytes have no limit on digits. A timecode has none on its length, or on its failure's message.
- A rate's ticks and seconds both have to be positive. A speed may be negative, but not zero.
- A span may be empty, but can't end before it starts.
- `snap_inward` gives none for a span that lies between two ticks, and an empty span for one that
  reaches just one. `snap_outward` gives an empty span between two ticks the whole tick around it.
- A clock's ticks go on forever both ways, so two clocks may tick together before either's origin.
- The `common_rate` of two zeros is none, since no rate is the slowest.
- A retimed tick is a point. In reverse, a span's end becomes its start, and a clock's tick n
  becomes tick -n.
- `Ratio.parse` refuses decimals such as "29.97", which nearly always stands for 30000/1001. Either
  half may have a sign or leading zeros, as in "1/-2". It reads up to 5,000 digits on each side of
  the slash, not counting the sign, unless it's given another limit.
- In JSON a Ratio is a string, even if it's whole, so `"25"` is read and `25` is refused.
- If neither edge of a snap fits an Int, `TooLarge` holds the start's count. A span between two
  ticks has no inward edges, so there `snap_inward` gives none however far out it is.
- A clip's span may start or end between ticks, and names may repeat. An empty span or a zero speed
  is refused, and a clip with both is refused as empty.
- A track's edits take any instant or span, even one before zero, in a gap or past the end. Remove
  moves what follows by the span's whole length, whether or not anything played there.
  So does `remove_all`.
- The time before a track's first clip and after its last isn't a gap, even if it starts after zero.
- A lookup on a track fails with `TooLarge` only if the source tick that it would give doesn't fit
  an Int. Playing out fails with the first edge that doesn't.
- A semicolon anywhere in a text asks for drop-frame. So "00;00;01;00" is refused for its clock at
  25 a second, and for its text at 30000/1001.
