// What the tests share, here and in src/. A bare name is a Rate, and its clock ticks from zero.
//
// tests/ is for tests that use just the public calls, so test/importer.sh can run them again from
// another project. A test of one module goes beside it in src/, and a timed script goes in test/.

import timebase { Instant, Rate, TickClock }

pub const film = Rate(24)
pub const slowed_film = Rate(24_000, 1001)
pub const pal = Rate(25)
pub const ntsc = Rate(30_000, 1001)
pub const fast_ntsc = Rate(60_000, 1001)
pub const audio = Rate(48_000)

pub const film_clock = TickClock(film)
pub const slowed_film_clock = TickClock(slowed_film)
pub const pal_clock = TickClock(pal)
pub const ntsc_clock = TickClock(ntsc)
pub const fast_ntsc_clock = TickClock(fast_ntsc)
pub const audio_clock = TickClock(audio)

// The instant that's top / bottom seconds after zero.
pub fn seconds(top: Int, bottom: Int = 1) -> Instant { Instant(top, Rate(bottom)) }
