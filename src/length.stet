import /proofs/fraction { Fraction, integer }
import ./rate { Rate }
import ./ratio { Ratio }

// An exact duration, which may be negative. It doesn't remember the rate that it was counted in, so
// 24 frames at 24 fps == 48,000 samples at 48 kHz.
pub data Length { seconds: Ratio }

pub Length is Shown {
  fn text(self) -> Text { "{@seconds}s" }
}

// In seconds.
pub spec fn Length.value(self) -> Fraction { @seconds.value() }

// How long so many ticks last.
pub fn Length.new(count: Int, rate: Rate) -> Length {
  claim result.value() == integer(count).over(rate.value())

  Length.from_ticks(Ratio.from_int(count), rate)
}

// The same, for a count that has a fraction or is too large for an Int.
pub fn Length.from_ticks(ticks: Ratio, rate: Rate) -> Length {
  claim result.value() == ticks.value().over(rate.value())

  Length { seconds: ticks.over(rate.per_second) }
}

pub fn Length.zero() -> Length {
  claim result.value() == integer(0)

  Length { seconds: Ratio.from_int(0) }
}

// Returns -1, 0 or 1, as this is less than, equal to or greater than the other.
pub fn Length.compare(self, other: Length) -> Int {
  claim result == @value().order(other.value())

  @seconds.compare(other.seconds)
}

pub fn Length.plus(self, other: Length) -> Length {
  claim result.value() == @value().plus(other.value())

  Length { seconds: @seconds.plus(other.seconds) }
}

pub fn Length.minus(self, other: Length) -> Length {
  claim result.value() == @value().minus(other.value())

  Length { seconds: @seconds.minus(other.seconds) }
}

pub fn Length.times(self, factor: Ratio) -> Length {
  claim result.value() == @value().times(factor.value())

  Length { seconds: @seconds.times(factor) }
}
