// What a call does if an argument is left out. A function's own claims take its arguments as given,
// so they'd hold with any defaults.

part of proved

pub fn a_rate_is_per_second_by_default(ticks: Int) -> Bool {
  proved require ticks > 0
  claim succeeds and result

  Rate(ticks).per_second.compare(Ratio.from_int(ticks)) == 0
}

pub fn a_clock_starts_at_zero_by_default(rate: Rate) -> Bool {
  claim result

  TickClock(rate).origin.compare(Instant.zero()) == 0
}

pub fn placing_has_a_speed_of_one_by_default(from: Instant, to: Instant) -> Bool {
  claim succeeds and result

  Retiming.place(from, to).speed.compare(Ratio.from_int(1)) == 0
}

pub fn a_clip_has_a_speed_of_one_by_default(name: Text, clock: TickClock, source: Span) -> Bool {
  claim if succeeds { result }

  Clip(name, clock, source).speed.compare(Ratio.from_int(1)) == 0
}

pub fn timecode_is_not_drop_frame_by_default(clock: TickClock, instant: Instant) -> Bool {
  claim if succeeds { result }

  clock.timecode(instant) == clock.timecode(instant, drop_frame: false)
}
