import bytes
import json

test "a ratio is kept in lowest terms, with its sign on top" {
  expect "{Ratio(6, -4)}" == "-3/2"
  expect "{Ratio(-6, -3)}" == "2"
  expect Ratio(0, -5) == Ratio.from_int(0)
  expect Ratio(6, -4).numerator().to_int() == -3 and Ratio(6, -4).denominator().to_int() == 2
  expect "{Ratio(Int.min_value(), -1)}" == "9223372036854775808"
}

test "nothing can be divided by zero" {
  expect Ratio(1, 0) fails DivisionByZero {}
  expect Ratio(1, 2).divided_by(Ratio(0, 3)) fails DivisionByZero {}
}

test "a half and a third" {
  (half, third) = (Ratio(1, 2), Ratio(1, 3))
  expect half.plus(third) == Ratio(5, 6)
  expect third.minus(half) == Ratio(-1, 6)
  expect half.times(third) == Ratio(1, 6)
  expect half.divided_by(Ratio(-1, 3)) == Ratio(-3, 2)
  expect half.compare(third) == 1 and third.compare(half) == -1 and half.compare(Ratio(2, 4)) == 0
}

type Nonzero = Int where it != 0

test "each operation can be undone, however large it gets" (
  a: Int,
  b: Nonzero,
  c: Nonzero,
  d: Nonzero,
) {
  (x, y) = (Ratio(a, b), Ratio(c, d))
  expect x.plus(y).minus(y) == x
  expect x.times(y).divided_by(y) == x
  expect x.plus(y).compare(x) == y.sign()
  expect x.times(Ratio.from_big(x.denominator())) == Ratio.from_big(x.numerator())
}

test "a ratio is read from text" {
  expect Ratio.parse("30000/1001") == Ratio(30_000, 1001)
  expect Ratio.parse("-50/2") == Ratio(-25, 1) and Ratio.parse("25") == Ratio(25, 1)
  expect Ratio.parse(each("", "/", "1/", "/2", "0/0", "1/2/3", "29.97", " 25", "ten")) is none
  expect Ratio.parse("1/1000", max_digits: 3) is none
}

test "a ratio reads back from its text and from JSON" (a: Int, b: Nonzero) {
  square = Ratio(a, b).times(Ratio(a, b)).minus(Ratio(1, 3))
  expect Ratio.parse("{square}") == square
  expect json.decode<Ratio>(json.encode(square)) == square
}

test "a ratio that's too long for outside text still reads back from saved bytes" {
  huge = Ratio.from_big(big.Integer.from_int(10).pow(5000))
  expect Ratio.parse("{huge}") is none
  expect bytes.try_decode<Ratio>(bytes.encode(huge)) == huge
}

test "either half may have a sign or leading zeros" {
  expect Ratio.parse(each("+1/+2", "-1/-2", "007/0014")) == Ratio(1, 2)
  expect Ratio.parse("1/-2") == Ratio(-1, 2) and Ratio.parse("-0") == Ratio(0, 1)
  expect Ratio.parse(each("-", "--1", "1/+", "1/-0", "1/ 2", "1e3", "1001/30000s")) is none
}

fn nines(digits: Size) -> Ratio {
  Ratio.from_big(big.Integer.from_int(10).pow(digits).sub_int(1))
}

test "text and JSON read back 5,000 digits on either side of the slash, and refuse more" {
  (longest, too_long) = each(
    (nines(5000), nines(5001)),
    (Ratio(-1, 2).times(nines(5000)), Ratio(-1, 2).times(nines(5001))),
    (Ratio(1, 1).divided_by(nines(5000)), Ratio(1, 1).divided_by(nines(5001))),
  )

  expect Ratio.parse("{longest}") == longest
  expect json.try_decode<Ratio>(json.encode(longest)) == longest
  expect Ratio.parse("{too_long}") is none
  expect json.try_decode<Ratio>(json.encode(too_long)) is none
  expect Ratio.parse("{too_long}", max_digits: 5001) == too_long
}

// What the JSON reader says is wrong with this text, or none if it reads it.
fn refusal_of(text: Str) -> Text? {
  _ = json.decode<Ratio>(json.encode(text)) catch e { return "{e}" }
  none
}

test "JSON says that a fraction was refused for its length" {
  expect refusal_of("1/{nines(5001)}") is some(refusal) and refusal.contains("5,000 digits")
}

// The most digits that a refusal says a half may have, or none if it gives no limit.
fn limit_in(refusal: Str) -> Int? {
  words = refusal.words().list()
  at = try words.find("digits")
  (try words.get(at - 1)).replace(",", "").to_int()
}

type Digits = Int where 1 <= it <= 10_000

test "JSON reads every fraction that meets the rule in its refusals, and no other" (
  above: Digits,
  below: Digits,
  is_negative: Bool,
) {
  limit = limit_in(refusal_of("not a fraction") else panic("it's refused"))
  top = Ratio(if is_negative { -1 } else { 1 }, 1).times(nines(above))
  bottom = Ratio.from_big(big.Integer.from_int(10).pow(below - 1))
  ratio = top.divided_by(bottom)
  is_allowed = if limit is some(most) { above <= most and below <= most } else { true }
  expect json.try_decode<Ratio>(json.encode(ratio)) == if is_allowed { some(ratio) } else { none }
}

type Exponent = Int where 0 <= it <= 1500

fn power_of(base: Int, exponent: Exponent) -> Ratio {
  Ratio.from_big(big.Integer.from_int(base).pow(exponent))
}

test "long ratios compare rightly, however close they are" (whole: Int, gap: i8, is_tiny: Bool) {
  speck = Ratio(1, 1).over(power_of(7, 800))
  x = Ratio(whole, 1).times(if is_tiny { speck } else { speck.times(power_of(5, 967)) })

  // The gap shrinks until the leading bits can't see it.
  for closeness in 0..200 {
    y = x.plus(Ratio(gap, 3).over(power_of(2, closeness)))
    expect y.compare(x) == gap.sign() and x.compare(y) == -gap.sign()
  }
}

test "ratios of any lengths compare as their cross products do" (
  a: i8,
  b: i8,
  sizes: [Exponent; 4],
) {
  x = Ratio(a, 1).times(power_of(3, sizes[0])).over(power_of(49, sizes[1]))
  y = Ratio(b, 1).times(power_of(5, sizes[2])).over(power_of(64, sizes[3]))
  expect x.compare(y)
    == x.numerator().mul(y.denominator()).compare(y.numerator().mul(x.denominator()))
}
