// Turns an exact number of ticks into a whole count. Every conversion goes through here.

import big
import ../proofs/fraction { Fraction, integer }
import ./ratio { Ratio }
import ./whole { Division, Whole, fits_int }

// Which tick to choose for a time that's between two. For `nearest`, a time that's exactly halfway
// goes to the later one. That's so on both sides of zero, so moving a time by whole ticks never
// changes which way it goes.
pub type Rounding = floor | ceiling | nearest

// The time is between two ticks. `ticks` says exactly where.
pub data Inexact { ticks: Ratio }

pub Inexact is Shown {
  fn text(self) -> Text { "{@ticks} isn't a whole number of ticks" }
}

// The count is known, but an Int can't hold it.
pub data TooLarge { count: big.Integer }

pub TooLarge is Shown {
  fn text(self) -> Text { "{@count} ticks is too many for an Int" }
}

// The count that a rounding has to choose. The claim is its definition, and the body shows that
// there always is one.
pub spec fn rounded(ticks: Fraction, rounding: Rounding) -> Int {
  opaque

  claim match rounding {
    :floor => -ticks.bottom < result * ticks.bottom - ticks.top <= 0
    :ceiling => 0 <= result * ticks.bottom - ticks.top < ticks.bottom
    :nearest => -ticks.bottom < 2 * (result * ticks.bottom - ticks.top) <= ticks.bottom
  }

  match rounding {
    :floor => floor_of(ticks.top, ticks.bottom)
    :ceiling => -floor_of(-ticks.top, ticks.bottom)
    :nearest => floor_of(2 * ticks.top + ticks.bottom, 2 * ticks.bottom)
  }
}

spec fn floor_of(top: Int, bottom: Int) -> Int {
  require bottom > 0
  claim result * bottom <= top < result * bottom + bottom

  if top % bottom < 0 { top / bottom - 1 } else { top / bottom }
}

internal fn round(ticks: Ratio, rounding: Rounding) -> Whole {
  claim result.value() == rounded(ticks.value(), rounding)

  Division { quotient, remainder } = ticks.top.divide(ticks.bottom)
  goes_up = match rounding {
    :floor => false
    :ceiling => remainder.sign() > 0
    :nearest => remainder.plus(remainder).minus(ticks.bottom).sign() >= 0
  }

  if goes_up { quotient.plus(Whole(1)) } else { quotient }
}

internal fn exact_count(ticks: Ratio) -> Int fails Inexact | TooLarge {
  claim (fails Inexact) == not ticks.value().is_integer()
  claim succeeds == (ticks.value().is_integer() and fits_int(ticks.value().top))
  claim if succeeds { integer(result) == ticks.value() }

  if not ticks.is_whole() { fail Inexact { ticks } }
  to_count(ticks.top)
}

internal fn to_count(count: Whole) -> Int fails TooLarge {
  claim succeeds == fits_int(count.value())
  claim if succeeds { result == count.value() }

  count.to_int() else fail TooLarge { count: count.to_big() }
}
