import ./instant { Instant }
import ./rate { Rate }

type Frame = Int where -10 <= it <= 30

fn at(frame: Int) -> Instant { Instant(frame, Rate(25)) }

test "a union has one span for each run of covered frames" (edges: List<(Frame, Frame)>) {
  spans = edges.map(((a, b)) => Span.between(at(a), at(b)))
  var runs = List<Span>(), start = -10
  for frame in -10..=30 {
    if spans.any(span => span.contains(at(frame))) { continue }
    if start < frame { runs.push(Span(at(start), at(frame))) }
    start = frame + 1
  }

  expect union(spans) == runs
}
