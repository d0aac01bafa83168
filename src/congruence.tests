type Small = Int where 1 <= it <= 12

test "the first whole term is the one that a search finds" (
  top: i8,
  bottom: Small,
  m: Small,
  n: Small,
) {
  var found: Whole? = none
  for i in reverse 0..n {
    if (top * n + i * m * bottom) % (bottom * n) == 0 { found = Whole(i) }
  }

  expect first_whole(Ratio(top, bottom), Ratio(m, n)) == found
}

test "an inverse is found for numbers that outgrow an Int" {
  m = Whole(3).times(Whole(Int.max_value()))
  n = Whole(1 << 62).times(Whole(1 << 62))
  expect inverse(m, n).times(m).divide(n).remainder == Whole(1)
}
