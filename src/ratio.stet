// Exact fractions, which every time, rate and speed is made of.

part long_ratios

import big
import ../proofs/divisors
import ../proofs/fraction { Fraction, integer, quotient }
import ../proofs/spelling { fraction_in, written }
import ./whole { Whole }

// A fraction of any size. It's kept in lowest terms, so == compares values.
pub type Ratio { internal readonly top: Whole, internal readonly bottom: Whole }
  claim @bottom.value() > 0 and divisors.gcd(@top.value(), @bottom.value()) == 1

Ratio is Equal

// It's written as "30000/1001" or "25". Decimals aren't read, since "29.97" nearly always stands
// for 30000/1001, and taking it at its word would drift.
pub Ratio is Shown, FromText {
  misfit = "must be a whole number or a fraction, such as 30000/1001, of up to 5,000 digits a side"

  fn text(self) -> Text {
    claim result == written(@value())

    if @is_whole() { "{@top}" } else { "{@top}/{@bottom}" }
  }

  fn read(text: Str) -> Ratio? {
    claim fraction_in(text, 5000) == if result is some(ratio) { some(ratio.value()) } else { none }

    Ratio.parse(text)
  }

  fn read_saved(text: Str) -> Ratio? {
    claim every saved: Ratio {
      if text == written(saved.value()) { result == some(saved) }
    } by {
      spelling.reads_back(saved.value(), text.size)
      if result is some(read) { read.equals_by_value(saved) }
    }

    Ratio.parse(text, max_digits: text.size)
  }

  // The proof that saved bytes read back goes by this.
  spec fn printed(self) -> List<u8> {
    claim is_utf8(result)

    written(@value())
  }
}

pub data DivisionByZero {}

pub DivisionByZero is Shown {
  fn text(self) -> Text { "can't divide by zero" }
}

pub spec fn Ratio.value(self) -> Fraction {
  Fraction { top: @top.value(), bottom: @bottom.value() }
}

pub proof fn Ratio.equals_by_value(self, other: Ratio) {
  claim (self == other) == (@value() == other.value())

  @top.equals_by_value(other.top)
  @bottom.equals_by_value(other.bottom)
}

pub fn Ratio.new(numerator: Int, denominator: Int) -> Ratio fails DivisionByZero {
  claim fails == (denominator == 0)
  claim if succeeds { result.value() == quotient(numerator, denominator) }

  if denominator == 0 { fail DivisionByZero {} }
  Ratio.from_int(numerator).over(Ratio.from_int(denominator))
}

pub fn Ratio.from_int(n: Int) -> Ratio {
  claim result.value() == integer(n)

  Ratio.from_whole(Whole(n))
}

pub fn Ratio.from_big(take n: big.Integer) -> Ratio {
  claim result.value() == integer(n.value())

  Ratio.from_whole(Whole.from_big(n))
}

// Reads what a Ratio prints. Reducing takes time that grows with the square of the digits, so each
// half may have only `max_digits` of them.
pub fn Ratio.parse(text: Str, max_digits: Size = big.max_decimal_digits) -> Ratio? {
  claim fraction_in(text, max_digits)
    == if result is some(ratio) { some(ratio.value()) } else { none }

  (above, below) = text.cut('/')
  top = try Whole.parse(above, max_digits)
  bottom = try Whole.parse(below else "1", max_digits)
  if bottom.sign() == 0 { none } else { Ratio.from_whole(top).over(Ratio.from_whole(bottom)) }
}

internal fn Ratio.from_whole(take n: Whole) -> Ratio {
  claim result.value() == integer(n.value())

  Ratio { top: n, bottom: Whole(1) }
}

// Two numbers with their greatest common factor taken out.
data Canceled { top: Whole, bottom: Whole, factor: Whole }

fn cancel(top: Whole, bottom: Whole) -> Canceled {
  proved require bottom.value() > 0
  claim result.top.value() * result.factor.value() == top.value()
  claim result.bottom.value() * result.factor.value() == bottom.value()
  claim result.factor.value() > 0 and result.bottom.value() > 0
  claim divisors.gcd(result.top.value(), result.bottom.value()) == 1

  // Every count has a bottom of 1, and `gcd` would spend a division on finding that nothing
  // cancels.
  factor = if bottom.to_int() == 1 { Whole(1) } else { top.gcd(bottom) }
  if factor.to_int() == 1 {
    return Canceled { top: copy top, bottom: copy bottom, factor }
  }

  above = top.divide(factor)
  below = bottom.divide(factor)
  proof { divisors.cofactors_are_coprime(top.value(), bottom.value()) }

  Canceled { top: above.quotient, bottom: below.quotient, factor }
}

// The numerator in lowest terms, which has the sign.
pub fn Ratio.numerator(self) -> big.Integer {
  claim result.value() == @value().top

  @top.to_big()
}

// The denominator in lowest terms, which is positive.
pub fn Ratio.denominator(self) -> big.Integer {
  claim result.value() == @value().bottom

  @bottom.to_big()
}

internal fn Ratio.is_whole(self) -> Bool {
  claim result == @value().is_integer()

  @bottom.to_int() == 1
}

// Returns -1, 0 or 1.
pub fn Ratio.sign(self) -> Int {
  claim result == @value().order(integer(0))

  @top.sign()
}

// Returns -1, 0 or 1, as this is less than, equal to or greater than the other.
pub fn Ratio.compare(self, other: Ratio) -> Int {
  claim result == @value().order(other.value())

  // The first two are only for speed, and each gives none for ratios that it can't settle. Chaining
  // them with `else` made comparing small ratios a fifth slower.
  if @compare_small(other) is some(order) { return order }
  if @compare_long(other) is some(order) { return order }
  @compare_cross_products(other)
}

fn Ratio.compare_cross_products(self, other: Ratio) -> Int {
  claim result == @value().order(other.value())

  @top.times(other.bottom).minus(other.top.times(@bottom)).sign()
}

// Compares ratios of Ints, which most are. Their cross products always fit an i128, so this doesn't
// have to test for overflow or allocate, as arithmetic on Wholes would.
fn Ratio.compare_small(self, other: Ratio) -> Int? {
  claim if result is some(order) { order == @value().order(other.value()) }

  (a, b) = (try @top.to_int(), try @bottom.to_int())
  (c, d) = (try other.top.to_int(), try other.bottom.to_int())
  Int((i128(a) * d - i128(c) * b).sign())
}

pub fn Ratio.plus(self, other: Ratio) -> Ratio {
  claim result.value() == @value().plus(other.value())

  // Most clocks start at zero.
  if other.sign() == 0 {
    proof fraction.is_quotient(
      @value(),
      @top.value() * other.bottom.value(),
      @bottom.value() * other.bottom.value(),
    )
    return self
  }

  // Only a factor that the denominators share can cancel, so no gcd of two long numbers is needed
  // when a short ratio is added to a long running total (Knuth, 4.5.1).
  bottoms = cancel(@bottom, other.bottom)
  sum = cancel(@top.times(bottoms.bottom).plus(other.top.times(bottoms.top)), bottoms.factor)
  bottom = sum.bottom.times(bottoms.top).times(bottoms.bottom)
  proof {
    (b, d, g) = (bottoms.top.value(), bottoms.bottom.value(), bottoms.factor.value())
    divisors.sum_is_reduced(
      @top.value(),
      b,
      other.top.value(),
      d,
      g,
      sum.top.value(),
      sum.bottom.value(),
      sum.factor.value(),
    )
    fraction.is_quotient(
      Fraction { top: sum.top.value(), bottom: bottom.value() },
      @top.value() * other.bottom.value() + other.top.value() * @bottom.value(),
      @bottom.value() * other.bottom.value(),
    )
  }

  Ratio { top: sum.top, bottom }
}

pub fn Ratio.minus(self, other: Ratio) -> Ratio {
  claim result.value() == @value().minus(other.value())

  @plus(Ratio { top: other.top.negated(), bottom: other.bottom })
}

pub fn Ratio.times(self, other: Ratio) -> Ratio {
  claim result.value() == @value().times(other.value())

  // Canceling first keeps the gcds short, as in `plus`.
  left = cancel(@top, other.bottom)
  right = cancel(other.top, @bottom)
  (top, bottom) = (left.top.times(right.top), left.bottom.times(right.bottom))
  proof {
    (a, d, g) = (left.top.value(), left.bottom.value(), left.factor.value())
    (c, b, h) = (right.top.value(), right.bottom.value(), right.factor.value())
    divisors.coprime_factors(@top.value(), @bottom.value(), a, g, b, h)
    divisors.coprime_factors(other.top.value(), other.bottom.value(), c, h, d, g)
    divisors.product_is_reduced(a, c, d, b)
    fraction.is_quotient(
      Fraction { top: a * c, bottom: d * b },
      @top.value() * other.top.value(),
      @bottom.value() * other.bottom.value(),
    )
  }

  Ratio { top, bottom }
}

pub fn Ratio.divided_by(self, other: Ratio) -> Ratio fails DivisionByZero {
  claim fails == (other.value().top == 0)
  claim if succeeds { result.value() == @value().over(other.value()) }

  if other.sign() == 0 { fail DivisionByZero {} }
  @over(other)
}

// Divides by something that can't be zero, such as a rate.
internal fn Ratio.over(self, other: Ratio) -> Ratio {
  proved require other.value().top != 0
  claim result.value() == @value().over(other.value())

  sign = Whole(other.sign())
  (top, bottom) = (other.bottom.times(sign), other.top.times(sign))
  proof fraction.over_flips(@value(), other.value(), top.value(), bottom.value())
  @times(Ratio { top, bottom })
}
