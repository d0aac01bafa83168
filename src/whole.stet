// Whole numbers of any size. Mixing rates soon outgrows 64 bits: today's date in nanoseconds,
// counted at a rate that also suits 44,100 Hz audio, already does. Most numbers are small though,
// and those are handled without allocating.

import big
import ../proofs/divisors
import ../proofs/spelling { number_in }

type Form = small(Int) | large(Box<big.Integer>)

pub type Whole { form: Form }
  // Each number has just one form, so that == compares values.
  claim if @form is :large(n) { not fits_int(n.value()) }

Whole is Equal

pub Whole is Shown {
  fn text(self) -> Text {
    claim result == signed_decimal(@value())

    match @form {
      :small(n) => "{n}"
      :large(n) => "{n}"
    }
  }
}

pub spec fn fits_int(n: Int) -> Bool { Int.min_value() <= n <= Int.max_value() }

pub spec fn Whole.value(self) -> Int {
  match @form {
    :small(n) => n
    :large(n) => n.value()
  }
}

pub proof fn Whole.equals_by_value(self, other: Whole) {
  claim (self == other) == (@value() == other.value())

  if @form is :large(a) and other.form is :large(b) { a.equals_by_value(b) }
}

pub fn Whole.new(n: Int) -> Whole {
  claim result.value() == n

  Whole { form: :small(n) }
}

pub fn Whole.from_big(take n: big.Integer) -> Whole {
  claim result.value() == n.value()

  if n.to_int() is some(small) { Whole(small) } else { Whole { form: :large(Box.of(n)) } }
}

pub fn Whole.parse(text: Str, max_digits: Size) -> Whole? {
  claim number_in(text, max_digits) == if result is some(n) { some(n.value()) } else { none }

  Whole.from_big(try big.Integer.parse_decimal(text, max_digits))
}

pub fn Whole.to_int(self) -> Int? {
  claim if result is some(n) { n == @value() } else { not fits_int(@value()) }

  if @form is :small(n) { n } else { none }
}

pub fn Whole.to_big(self) -> big.Integer {
  claim result.value() == @value()

  match @form {
    :small(n) => big.Integer.from_int(n)
    :large(n) => n
  }
}

// Returns -1, 0 or 1.
pub fn Whole.sign(self) -> Int {
  claim result == if @value() < 0 { -1 } else if @value() == 0 { 0 } else { 1 }

  match @form {
    :small(n) => n.sign()
    :large(n) => n.sign()
  }
}

// How many bits it takes, or none if it fits an Int.
pub fn Whole.large_bits(self) -> Size? {
  if @form is :large(n) { n.magnitude.bit_length() } else { none }
}

// Drops its lowest bits, which rounds toward negative infinity.
pub fn Whole.shifted_down(self, bits: Size) -> Whole {
  claim 0 <= @value() - result.value() * big.power(2, bits) < big.power(2, bits)

  match @form {
    :small(n) => Whole.from_big(big.Integer.from_int(n).shr(bits))
    :large(n) => Whole.from_big(n.shr(bits))
  }
}

pub fn Whole.plus(self, other: Whole) -> Whole {
  claim result.value() == @value() + other.value()

  if @form is :small(a) and other.form is :small(b) and a.checked_add(b) is some(sum) {
    return Whole(sum)
  }

  Whole.from_big(@to_big().add(other.to_big()))
}

pub fn Whole.minus(self, other: Whole) -> Whole {
  claim result.value() == @value() - other.value()

  if @form is :small(a) and other.form is :small(b) and a.checked_sub(b) is some(difference) {
    return Whole(difference)
  }

  Whole.from_big(@to_big().sub(other.to_big()))
}

pub fn Whole.negated(self) -> Whole {
  claim result.value() == -@value()

  Whole(0).minus(self)
}

pub fn Whole.abs(self) -> Whole {
  claim result.value() == max(@value(), -@value())

  if @sign() < 0 { @negated() } else { self }
}

pub fn Whole.times(self, other: Whole) -> Whole {
  claim result.value() == @value() * other.value()

  if @form is :small(a) and other.form is :small(b) and a.checked_mul(b) is some(product) {
    return Whole(product)
  }

  Whole.from_big(@to_big().mul(other.to_big()))
}

pub data Division { quotient: Whole, remainder: Whole }

// Rounds toward negative infinity, so the remainder is never negative.
pub fn Whole.divide(self, divisor: Whole) -> Division {
  proved require divisor.value() > 0
  claim result.quotient.value() * divisor.value() + result.remainder.value() == @value()
  claim 0 <= result.remainder.value() < divisor.value()

  if @form is :small(a) and divisor.form is :small(b) {
    return Division { quotient: Whole(a.floor_div(b)), remainder: Whole(a.floor_mod(b)) }
  }

  answer = @to_big().div_rem_floor(divisor.to_big())
  prove answer is not none  // No claim covers a call that panics, so this rules the panic out.
  division = answer else panic("the divisor is positive")
  Division {
    quotient: Whole.from_big(division.quotient),
    remainder: Whole.from_big(division.remainder),
  }
}

pub fn Whole.gcd(self, other: Whole) -> Whole {
  proved require other.value() >= 0
  claim result.value() == divisors.gcd(@value(), other.value())
  claim terminates

  var a = @abs(), b = copy other
  while b.sign() > 0 {
    invariant a.value() >= 0 and b.value() >= 0
    invariant divisors.gcd(a.value(), b.value()) == divisors.gcd(@value(), other.value())
    decreases b.value()

    if a.form is :small(x) and b.form is :small(y) { return Whole(small_gcd(x, y)) }
    division = a.divide(b)
    (a, b) = (b, division.remainder)
  }

  a
}

fn small_gcd(first: Int, second: Int) -> Int {
  proved require first >= 0 and second >= 0
  claim result == divisors.gcd(first, second)

  var a = first, b = second
  while b > 0 {
    // Each step keeps the common divisors.
    invariant a >= 0 and b >= 0 and divisors.gcd(a, b) == divisors.gcd(first, second)
    decreases b

    (a, b) = (b, a % b)
  }

  a
}
