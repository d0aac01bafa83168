import ../proofs/fraction { Fraction, integer }
import ./common_rate { is_slowest }
import ./rate { Rate }
import ./ratio { Ratio }
import ./rounding { Inexact, Rounding, TooLarge, exact_count, round, rounded, to_count }
import ./whole { fits_int }

// An exact duration, which may be negative. It doesn't remember the rate that it was counted in, so
// 24 frames at 24 fps == 48,000 samples at 48 kHz.
pub data Length { seconds: Ratio }

pub Length is Shown {
  fn text(self) -> Text { "{@seconds}s" }
}

// In seconds.
pub spec fn Length.value(self) -> Fraction { @seconds.value() }

// How long so many ticks last.
pub fn Length.new(count: Int, rate: Rate) -> Length {
  claim result.value() == integer(count).over(rate.value())

  Length.from_ticks(Ratio.from_int(count), rate)
}

// The same, for a count that has a fraction or is too large for an Int.
pub fn Length.from_ticks(ticks: Ratio, rate: Rate) -> Length {
  claim result.value() == ticks.value().over(rate.value())

  Length { seconds: ticks.over(rate.per_second) }
}

pub fn Length.zero() -> Length {
  claim result.value() == integer(0)

  Length { seconds: Ratio.from_int(0) }
}

// Returns -1, 0 or 1, as this is less than, equal to or greater than the other.
pub fn Length.compare(self, other: Length) -> Int {
  claim result == @value().order(other.value())

  @seconds.compare(other.seconds)
}

pub fn Length.plus(self, other: Length) -> Length {
  claim result.value() == @value().plus(other.value())

  Length { seconds: @seconds.plus(other.seconds) }
}

pub fn Length.minus(self, other: Length) -> Length {
  claim result.value() == @value().minus(other.value())

  Length { seconds: @seconds.minus(other.seconds) }
}

pub fn Length.times(self, factor: Ratio) -> Length {
  claim result.value() == @value().times(factor.value())

  Length { seconds: @seconds.times(factor) }
}

// Exactly how many ticks this lasts, with any fraction of a tick.
pub fn Length.ticks(self, rate: Rate) -> Ratio {
  claim result.value() == @value().times(rate.value())

  @seconds.times(rate.per_second)
}

// How many ticks this lasts, if that's a whole number.
pub fn Length.count(self, rate: Rate) -> Int fails Inexact | TooLarge {
  spec ticks = @value().times(rate.value())

  claim (fails Inexact) == not ticks.is_integer()
  claim succeeds == (ticks.is_integer() and fits_int(ticks.top))
  claim if succeeds { integer(result) == ticks }
  claim if fails Inexact(e) { e.ticks.value() == ticks }
  claim if fails TooLarge(e) { e.count.value() == ticks.top }

  exact_count(@ticks(rate))
}

// A whole count, and how far rounding moved the time to get it. The error is the rounded time minus
// the true one, so it's positive if the count was rounded up.
pub data Rounded { count: Int, error: Length }

pub fn Rounded.is_exact(self) -> Bool {
  claim result == (@error.value() == integer(0))

  @error.seconds.sign() == 0
}

// How many ticks this lasts, rounded to a whole number. Adding up rounded lengths drifts, so add
// first and round last, or snap spans.
pub fn Length.round(self, rate: Rate, rounding: Rounding) -> Rounded fails TooLarge {
  spec ticks = @value().times(rate.value())

  claim succeeds == fits_int(rounded(ticks, rounding))
  claim if fails TooLarge(e) { e.count.value() == rounded(ticks, rounding) }
  claim if succeeds {
    result.count == rounded(ticks, rounding)
      and result.error.value() == integer(result.count).over(rate.value()).minus(@value())
  }

  count = to_count(round(@ticks(rate), rounding))
  Rounded { count, error: Length(count, rate).minus(self) }
}

// The slowest rate at which these two lengths are whole numbers of ticks. It's none only if both
// are zero, since then every rate would do, and none is the slowest.
pub fn Length.common_rate(self, other: Length) -> Rate? {
  claim (result is none) == (@value().top == 0 and other.value().top == 0)
  claim if result is some(rate) { is_slowest(rate.value(), @value(), other.value()) }

  if @seconds.sign() == 0 and other.seconds.sign() == 0 { return none }
  Rate.counting(@seconds, other.seconds)
}
