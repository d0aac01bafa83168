// Laws about several calls together. Each function in laws/ makes the calls, and is proved to
// return true. They're only here for their proofs, and the package's users can't import them.
//
// What holds of a single call is claimed on that call, in src/. This is where to find the laws and
// the claims behind each rule that NOTES.md numbers.
//
//   Rule                          Laws, in laws/     Claims, in src/
//   1. Exact arithmetic and keys  arithmetic         length, instant, span
//   2. Inexact always says so     counts, timecodes  length, instant, tick_clock, timecode
//   3. Spans still touch          touching           snapping
//   4. Inward and outward                            snapping
//   5. The slowest common rate    counts             rate, length, instant
//   6. Chains of retimings        chains             retiming
//   7. The next shared tick                          shared_ticks
//   8. Saved ratios read back     saving             ratio
//   9. What a tick shows          tracks             playback
//   10. What an edit keeps        tracks             track, editing, removing
//   11. Timecodes read back       timecodes          timecode

part laws/arithmetic
part laws/chains
part laws/counts
part laws/defaults
part laws/saving
part laws/timecodes
part laws/touching
part laws/tracks

import bytes
import ./proofs/algebra
import ./proofs/fraction { integer }
import ./proofs/spelling { longest_half }
import ./src/clip { Clip }
import ./src/closing_up { is_kept_after, total_length }
import ./src/instant { Instant }
import ./src/length { Length }
import ./src/rate { Rate }
import ./src/ratio { Ratio }
import ./src/retiming { Retiming }
import ./src/rounding { Rounding }
import ./src/side { Side }
import ./src/span { Span }
import ./src/span_union { union }
import ./src/tick_clock { Snapped, TickClock }
import ./src/track { Track, covering }
import ./src/whole { fits_int }
