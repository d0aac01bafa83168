// Times the calls that an editor or a logger makes for every frame or sample.

import timebase { Instant, Length, Rate, Ratio, Retiming, Span, TickClock }

const ntsc = Rate(30_000, 1001)
const audio = Rate(48_000)
const nanoseconds = Rate(1_000_000_000)
const calls = 1_000_000

// The results are added up and printed, so that the compiler can't drop the work.
fn time_calls<E>(name: Str, call: fn(Int) -> Int fails E) fails E {
  start = Clock.monotonic()
  var checksum = 0
  for n in 0..calls { checksum = checksum +% call(n) }
  each_ns = (Clock.monotonic() - start).micros() * 1000 / calls
  Console.print("{name.pad_end(36)} {each_ns} ns a call (checksum {checksum})")
}

fn main() {
  time_calls(
    "add and compare",
    n => Length(n, ntsc).plus(Length(n, audio)).compare(Length(n, audio)),
  )
  time_calls("round a frame to a sample", n => Instant(n, ntsc).round(audio, :nearest).count)

  samples = TickClock(audio)
  time_calls(
    "snap a frame to samples",
    n => samples.snap_nearest(Span.from_counts(n, n + 1, ntsc)).count(),
  )

  clip = Retiming.place(Instant(100, ntsc), Instant(7, audio), Ratio(1000, 1001))
  time_calls("retime and round", n => clip.instant(Instant(n, ntsc)).round(audio, :floor).count)

  video = TickClock(ntsc)
  time_calls("next shared tick", n => {
    next = video.next_tick_with(samples, Instant(n, audio)) else panic("they share an origin")
    next.count(audio)
  })

  // These numbers outgrow an Int along the way.
  logger = TickClock(Rate(44_100), Instant(1_799_193_600_000_000_001, nanoseconds))
  time_calls(
    "date a sample in nanoseconds",
    n => logger.instant(n).round(nanoseconds, :nearest).count,
  )

  // Each new rate makes the total's denominator longer.
  start = Clock.monotonic()
  var total = Length.zero()
  for n in 1..=3000 { total = total.plus(Length(1, Rate(40_000 + n))) }
  count = total.round(audio, :nearest).count
  Console.print("a sum over 3,000 rates: {(Clock.monotonic() - start).ms()} ms ({count} samples)")
}
