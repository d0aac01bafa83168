# Notes

## Open questions about the spec
- **What are the "operands" of a common rate?** They could be two rates or two values. One second
  of 24 fps and one second of 25 fps need 600 ticks a second as rates, and 1 as values. The package
  answers both: `Rate.common` for rates, and `common_rate` on lengths and instants for values.
  Arithmetic never has to pick, because a value is an exact time and doesn't remember its rate.
- **Does "next tick together" include now?** Here it doesn't. The answer is strictly later, so
  passing it back in gives the one after.
- **In reverse, is a tick a point or a frame?** Here it's a point, so `Retiming.clock` takes tick n
  to -n, and a reversed span holds what was its end and not its start. Someone who looks frames up
  by their instants is then one frame out, and has to go by spans. The other choice is a call that
  takes a frame's number to a frame's number.
- **Should JSON read back a time of any size?** Here it doesn't. JSON may come from outside, and
  reducing a long fraction is slow, so its reader stops at 5,000 digits. `json.encode` still writes
  a longer one, such as a sum over 600 measured rates, and that whole document then can't be read
  as its type. The other choice is no limit, as with bytes, where 320 KB of input costs 2 s.

## Rules that must always hold
1. Times compare, add and subtract exactly, whatever rates they were counted in, so nothing drifts.
2. A conversion that isn't exact always says so, and one that is exact is never refused as inexact.
3. Spans that touched before snapping to the nearest tick still touch, so no tick is lost or
   counted twice. That's so even if they were retimed in between, forward or in reverse.
4. Snapping inward never takes in time from outside the span, and snapping outward never drops any.
5. The common rate is the slowest that represents both operands exactly.
6. A chain of offsets and speed changes gives the same answer composed as it does step by step, for
   instants, lengths, spans and clocks.
7. When two clocks are said to tick together next, both tick then, and no earlier time was missed.
8. Equal times are `==`, and are the same key in a Map.
9. A saved Ratio reads back as the same value. Text that's over the limit on digits is refused, and
   never read as another value.

## Other rules
- A rate's ticks and seconds both have to be positive. A speed may be negative, but not zero.
- A span may be empty, but can't end before it starts.
- `snap_inward` gives none for a span that lies between two ticks, and an empty span for one that
  reaches just one. `snap_outward` gives an empty span between two ticks the whole tick around it.
- A clock's ticks go on forever both ways, so two clocks may tick together before either's origin.
- The `common_rate` of two zeros is none, since no rate is the slowest.
- In reverse, a span's end becomes its start, and a clock's tick n becomes tick -n.
- `Ratio.parse` refuses decimals such as "29.97", which nearly always stands for 30000/1001. Either
  half may have a sign or leading zeros, as in "1/-2". It reads up to 5,000 digits on each side of
  the slash, not counting the sign, unless it's given another limit.
- In JSON a Ratio is a string, even if it's whole, so `"25"` is read and `25` is refused.
- If neither edge of a snap fits an Int, `TooLarge` holds the start's count. A span between two
  ticks has no inward edges, so there `snap_inward` gives none however far out it is.
