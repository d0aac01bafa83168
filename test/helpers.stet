// What the timed scripts in this folder share.
//
// test/ is for scripts, which `stet test --scripts` runs. They check what an ordinary test can't,
// such as how long a built program takes. Tests of the public calls' answers go in tests/.

import timebase { Clip, Rate, TickClock }

pub const audio_clock = TickClock(Rate(48_000))
pub const ntsc_clock = TickClock(Rate(30_000, 1001))

pub data Wrong { what: Text }

pub fn check(is_right: Bool, what: Str) {
  if not is_right { fail Wrong { what } }
}

pub fn within_ten_seconds<E>(name: Str, job: fn() fails E) fails E | Wrong {
  start = Clock.monotonic()
  job()
  elapsed = Clock.monotonic() - start
  Console.print("{name}: {elapsed}")
  check(elapsed < 10s, "the time to {name}")
}

// So many samples at a measured rate.
pub fn recording(samples: Int, rate: Rate) -> Clip {
  clock = TickClock(rate)
  Clip("log", clock, clock.span(0, samples))
}
