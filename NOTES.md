# Notes

## Open questions about the spec
- **What are the "operands" of a common rate?** They could be two rates or two values. One second
  of 24 fps and one second of 25 fps need 600 ticks a second as rates, and 1 as values. The package
  answers both: `Rate.common` for rates, and `common_rate` on lengths and instants for values.
  Arithmetic never has to pick, because a value is an exact time and doesn't remember its rate.
- **Does "next tick together" include now?** Here it doesn't. The answer is strictly later, so
  passing it back in gives the one after.

## Rules that must always hold
1. Times compare, add and subtract exactly, whatever rates they were counted in, so nothing drifts.
2. A conversion that isn't exact always says so, and one that is exact is never refused as inexact.
3. Spans that touched before snapping to the nearest tick still touch, so no tick is lost or
   counted twice.
4. Snapping inward never takes in time from outside the span, and snapping outward never drops any.
5. The common rate is the slowest that represents both operands exactly.
6. A chain of offsets and speed changes gives the same answer composed as it does step by step.
7. When two clocks are said to tick together next, both tick then, and no earlier time was missed.
