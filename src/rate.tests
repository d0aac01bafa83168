test "a rate is the same however it's written" {
  expect Rate(60_000, 2002) == Rate(30_000, 1001)
  expect Rate(50, 2) == Rate(25) and Rate(25) == Rate.from_ratio(Ratio(25, 1))
  expect Rate(2997, 100) != Rate(30_000, 1001)
  expect "{Rate(60_000, 2002)} and {Rate(48_000)}" == "30000/1001 and 48000"
}

test "a rate has to be positive" {
  (ticks, seconds) = each((0, 1), (1, 0), (0, 0), (-25, 1), (25, -1), (-25, -1))
  expect Rate(ticks, seconds) fails InvalidRate {}
  expect Rate.from_ratio(Ratio(each(0, -1), 2)) fails InvalidRate {}
}

test "the common rate of some familiar pairs" {
  expect Rate(24).common(Rate(25)) == Rate(600)
  expect Rate(44_100).common(Rate(48_000)) == Rate(7_056_000)
  expect Rate(30_000, 1001).common(Rate(48_000)) == Rate(240_000)
  expect Rate(30_000, 1001).common(Rate(24_000, 1001)) == Rate(120_000, 1001)
  expect Rate(1, 60).common(Rate(1, 90)) == Rate(1, 30)
  expect Rate(25).common(Rate(25)) == Rate(25)
}

test "a common rate may be too large for an Int" {
  common = Rate(Int.max_value()).common(Rate(Int.max_value() - 1))
  expect "{common}" == "{i128(Int.max_value()) * (Int.max_value() - 1)}"
}

type Small = Int where 1 <= it <= 40

test "the common rate is the first multiple of one rate that suits the other" (
  a: Small,
  b: Small,
  c: Small,
  d: Small,
) {
  var multiple = 1
  while multiple * a * d % (b * c) != 0 { multiple += 1 }
  expect Rate(a, b).common(Rate(c, d)) == Rate(multiple * a, b)
}
