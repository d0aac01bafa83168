import ../tests/helpers { audio, film, ntsc }

test "lengths compare across rates" {
  expect Length(24, film) == Length(48_000, audio)
  expect Length(5, ntsc) == Length(8008, audio)
  expect Length(1, ntsc).compare(Length(1601, audio)) == 1
  expect Length(1, ntsc).compare(Length(1602, audio)) == -1
  expect Length(-1, film).compare(Length.zero()) == -1
  expect Set.of([Length(12, film), Length(24_000, audio)]).size == 1
}

test "lengths add, subtract and scale across rates" {
  expect "{Length(1, ntsc).plus(Length(1, film))}" == "2251/30000s"
  expect Length(1, ntsc).minus(Length(1601, audio)) == Length.from_ticks(Ratio(3, 5), audio)
  expect Length(3, film).times(Ratio(-2, 3)) == Length(-2, film)
}

test "adding a frame at a time doesn't drift" {
  var total = Length.zero()
  for _ in 0..30_000 { total = total.plus(Length(1, ntsc)) }
  expect total == Length(1001, Rate(1))
}

test "a count is given only when it's exact" {
  expect Length(5, ntsc).count(audio) == 8008
  expect Length(-2000, audio).count(film) == -1
  expect Length(1, ntsc).count(audio) fails Inexact { ticks: Ratio(8008, 5) }
  expect "{Inexact { ticks: Ratio(8008, 5) }}" == "8008/5 isn't a whole number of ticks"
}

test "rounding says how far it moved" {
  frame = Length(1, ntsc)
  expect frame.round(audio, :floor) == Rounded { count: 1601, error: Length(-1, Rate(80_000)) }
  expect frame.round(audio, :ceiling) == Rounded { count: 1602, error: Length(1, Rate(120_000)) }
  expect frame.round(audio, :nearest).count == 1602
  expect not frame.round(audio, each(Rounding.all)).is_exact()
  expect Length(5, ntsc).round(audio, each(Rounding.all)).is_exact()
}

fn quarters_rounded(quarters: Int, rounding: Rounding) -> Int {
  Length(quarters, Rate(4)).round(Rate(1), rounding).count
}

test "rounding goes the same way on both sides of zero" {
  quarters = [-4, -3, -2, -1, 0, 1, 2, 3, 4]
  expect quarters.map(n => quarters_rounded(n, :floor)) == [-1, -1, -1, -1, 0, 0, 0, 0, 1]
  expect quarters.map(n => quarters_rounded(n, :ceiling)) == [-1, 0, 0, 0, 0, 1, 1, 1, 1]
  expect quarters.map(n => quarters_rounded(n, :nearest)) == [-1, -1, 0, 0, 0, 0, 1, 1, 1]
}

test "a count that's too large for an Int is refused, and still reported" {
  longest = Length(Int.max_value(), ntsc)
  expect longest.count(ntsc) == Int.max_value()
  expect Length(Int.min_value(), ntsc).count(ntsc) == Int.min_value()

  too_large = TooLarge { count: Ratio(Int.min_value(), -1).numerator() }
  expect longest.plus(Length(1, ntsc)).count(ntsc) fails TooLarge(e) and e == too_large
  expect longest.plus(Length(1, audio)).round(ntsc, :floor).count == Int.max_value()
  expect longest.plus(Length(1, audio)).round(ntsc, :ceiling) fails TooLarge(e) and e == too_large
  expect "{too_large}" == "9223372036854775808 ticks is too many for an Int"
}

test "two lengths may need a slower rate than their rates do" {
  expect Length(24, film).common_rate(Length(25, Rate(25))) == Rate(1)
  expect Length(1, film).common_rate(Length(1, Rate(25))) == Rate(600)
  expect Length(-96, film).common_rate(Length(-6, Rate(1))) == Rate(1, 2)
  expect Length.zero().common_rate(Length(2, ntsc)) == Rate(15_000, 1001)
  expect Length(2, ntsc).common_rate(Length.zero()) == Rate(15_000, 1001)
  expect Length.zero().common_rate(Length.zero()) is none
}
