import ../tests/helpers { film, film_clock }
import ./rate { Rate }

test "a clip takes as long in reverse as it does forward" {
  expect Clip("A", film_clock, film_clock.span(2, 10)).length() == Length(8, film)
  expect Clip("A", film_clock, film_clock.span(2, 10), Ratio(each(2, -2), 1)).length()
    == Length(4, film)
}

test "a clip may start and end between ticks" {
  clip = Clip("A", film_clock, Span.from_counts(1, 2, Rate(100)), Ratio(1, 3))
  expect clip.length() == Length(3, Rate(100))
}

test "an empty span or a zero speed is refused" {
  expect Clip("A", film_clock, film_clock.span(3, 3), Ratio(each(1, -1, 0), 1)) fails EmptyClip {}
  expect Clip("A", film_clock, film_clock.span(3, 4), Ratio(0, 1)) fails ZeroSpeed {}
}
