const film = Rate(24)
const ntsc = Rate(30_000, 1001)
const audio = Rate(48_000)

test "lengths compare across rates" {
  expect Length(24, film) == Length(48_000, audio)
  expect Length(5, ntsc) == Length(8008, audio)
  expect Length(1, ntsc).compare(Length(1601, audio)) == 1
  expect Length(1, ntsc).compare(Length(1602, audio)) == -1
  expect Length(-1, film).compare(Length.zero()) == -1
  expect Set.of([Length(12, film), Length(24_000, audio)]).size == 1
}

test "lengths add, subtract and scale across rates" {
  expect "{Length(1, ntsc).plus(Length(1, film))}" == "2251/30000s"
  expect Length(1, ntsc).minus(Length(1601, audio)) == Length.from_ticks(Ratio(3, 5), audio)
  expect Length(3, film).times(Ratio(-2, 3)) == Length(-2, film)
}

test "adding a frame at a time doesn't drift" {
  var total = Length.zero()
  for _ in 0..30_000 { total = total.plus(Length(1, ntsc)) }
  expect total == Length(1001, Rate(1))
}
