import big
import ./rate { Rate }
import ./ratio { Ratio }

// So many frames, and so many specks of time that are too fine for a short denominator.
data Time { frames: i8, specks: i8 }

fn Time.instant(self) -> Instant {
  speck = Ratio(1, 1).over(Ratio.from_big(big.Integer.from_int(7).pow(60)))
  Instant(@frames, Rate(25)).plus(Length { seconds: speck.times(Ratio(@specks % 3, 1)) })
}

test "a shift moves any run of long and short spans as adding its offset would" (
  from: Time,
  to: Time,
  edges: List<Time>,
) {
  var shift = Shift(from.instant(), to.instant()), last = from
  for edge in edges {
    span = Span.between(last.instant(), edge.instant())
    expect shift.span(span) == span.plus(to.instant().since(from.instant()))
    last = edge
  }
}
