test "a rate is the same however it's written" {
  expect Rate(60_000, 2002) == Rate(30_000, 1001)
  expect Rate(50, 2) == Rate(25) and Rate(25) == Rate.from_ratio(Ratio(25, 1))
  expect Rate(2997, 100) != Rate(30_000, 1001)
  expect "{Rate(60_000, 2002)} and {Rate(48_000)}" == "30000/1001 and 48000"
}

test "a rate has to be positive" {
  (ticks, seconds) = each((0, 1), (1, 0), (0, 0), (-25, 1), (25, -1), (-25, -1))
  expect Rate(ticks, seconds) fails InvalidRate {}
  expect Rate.from_ratio(Ratio(each(0, -1), 2)) fails InvalidRate {}
}
