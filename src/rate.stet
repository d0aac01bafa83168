import ../proofs/fraction { Fraction, integer, quotient }
import ./common_rate { is_slowest, slowest_rate }
import ./ratio { Ratio }
import ./whole { Whole }

// How fast something ticks. Equal rates are == however they were written.
pub type Rate { pub readonly per_second: Ratio }
  claim @per_second.value().top > 0

Rate is Equal

pub Rate is Shown {
  fn text(self) -> Text { "{@per_second}" }
}

pub data InvalidRate {}

pub InvalidRate is Shown {
  fn text(self) -> Text {
    "a rate needs more than zero ticks, in more than zero seconds"
  }
}

// Ticks per second.
pub spec fn Rate.value(self) -> Fraction {
  claim result.top > 0

  @per_second.value()
}

// So many ticks in so many seconds, as in Rate(48_000) or Rate(30_000, 1001).
pub fn Rate.new(ticks: Int, seconds: Int = 1) -> Rate fails InvalidRate {
  claim fails == (ticks <= 0 or seconds <= 0)
  claim if succeeds { result.value() == quotient(ticks, seconds) }

  if ticks <= 0 or seconds <= 0 { fail InvalidRate {} }
  Rate { per_second: Ratio.from_int(ticks).over(Ratio.from_int(seconds)) }
}

pub fn Rate.from_ratio(take per_second: Ratio) -> Rate fails InvalidRate {
  claim fails == (per_second.value().top <= 0)
  claim if succeeds { result.value() == per_second.value() }

  if per_second.sign() <= 0 { fail InvalidRate {} }
  Rate { per_second }
}

// How many seconds one tick lasts.
pub spec fn Rate.period(self) -> Fraction {
  claim result.top > 0

  integer(1).over(@value())
}

internal fn Rate.tick_seconds(self) -> Ratio {
  claim result.value() == @period()

  Ratio.from_int(1).over(@per_second)
}

// The slowest rate at which any count at either rate is a whole number of ticks.
pub fn Rate.common(self, other: Rate) -> Rate {
  claim is_slowest(result.value(), @period(), other.period())

  Rate.counting(@tick_seconds(), other.tick_seconds())
}

// The slowest rate that counts both of these numbers of seconds exactly.
internal fn Rate.counting(a: Ratio, b: Ratio) -> Rate {
  proved require a.value().top != 0 or b.value().top != 0
  claim is_slowest(result.value(), a.value(), b.value())

  Rate { per_second: slowest_rate(a, b) }
}

// The rate of every nth tick.
internal fn Rate.divided(self, n: Whole) -> Rate {
  proved require n.value() > 0
  claim result.value() == @value().over(integer(n.value()))

  Rate { per_second: @per_second.over(Ratio.from_whole(n)) }
}

internal fn Rate.times(self, factor: Ratio) -> Rate {
  proved require factor.value().top > 0
  claim result.value() == @value().times(factor.value())

  Rate { per_second: @per_second.times(factor) }
}
