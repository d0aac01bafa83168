import ../proofs/fraction { Fraction, integer }
import ./common_rate { is_slowest }
import ./length { Length, Rounded }
import ./rate { Rate }
import ./rounding { Inexact, Rounding, TooLarge, rounded }
import ./whole { fits_int }

// An exact point in time. What zero stands for is up to you, such as the start of a recording, and
// an instant may be before it.
pub data Instant { since_zero: Length }

pub Instant is Shown {
  fn text(self) -> Text { "{@since_zero}" }
}

// In seconds from zero.
pub spec fn Instant.value(self) -> Fraction { @since_zero.value() }

// When this tick happens, if tick 0 is at zero. For a stream that starts elsewhere, use a
// TickClock.
pub fn Instant.new(count: Int, rate: Rate) -> Instant {
  claim result.value() == integer(count).over(rate.value())

  Instant { since_zero: Length(count, rate) }
}

pub fn Instant.zero() -> Instant {
  claim result.value() == integer(0)

  Instant { since_zero: Length.zero() }
}

// Returns -1, 0 or 1, as this is before, at or after the other.
pub fn Instant.compare(self, other: Instant) -> Int {
  claim result == @value().order(other.value())

  @since_zero.compare(other.since_zero)
}

pub fn Instant.is_before(self, other: Instant) -> Bool {
  claim result == @value().below(other.value())

  @compare(other) < 0
}

pub fn Instant.plus(self, length: Length) -> Instant {
  claim result.value() == @value().plus(length.value())

  Instant { since_zero: @since_zero.plus(length) }
}

pub fn Instant.minus(self, length: Length) -> Instant {
  claim result.value() == @value().minus(length.value())

  Instant { since_zero: @since_zero.minus(length) }
}

// How long after the other this is, which is negative if it's before.
pub fn Instant.since(self, other: Instant) -> Length {
  claim result.value() == @value().minus(other.value())

  @since_zero.minus(other.since_zero)
}

// The number of the tick that happens at this instant, if one does.
pub fn Instant.count(self, rate: Rate) -> Int fails Inexact | TooLarge {
  spec ticks = @value().times(rate.value())

  claim (fails Inexact) == not ticks.is_integer()
  claim succeeds == (ticks.is_integer() and fits_int(ticks.top))
  claim if succeeds { integer(result) == ticks }
  claim if fails Inexact(e) { e.ticks.value() == ticks }
  claim if fails TooLarge(e) { e.count.value() == ticks.top }

  @since_zero.count(rate)
}

// The number of a tick at or beside this instant, and how far away that tick is.
pub fn Instant.round(self, rate: Rate, rounding: Rounding) -> Rounded fails TooLarge {
  spec ticks = @value().times(rate.value())

  claim succeeds == fits_int(rounded(ticks, rounding))
  claim if fails TooLarge(e) { e.count.value() == rounded(ticks, rounding) }
  claim if succeeds {
    result.count == rounded(ticks, rounding)
      and result.error.value() == integer(result.count).over(rate.value()).minus(@value())
  }

  @since_zero.round(rate, rounding)
}

// The slowest rate that ticks at both instants, and at zero. It's none only if both are zero.
pub fn Instant.common_rate(self, other: Instant) -> Rate? {
  claim (result is none) == (@value().top == 0 and other.value().top == 0)
  claim if result is some(rate) { is_slowest(rate.value(), @value(), other.value()) }

  @since_zero.common_rate(other.since_zero)
}
