// The time that any of a list of spans covers. Finding it is the first step in removing.stet.

import ../proofs/fraction { Fraction }
import ./side { Side }
import ./span { Span }

pub spec fn is_covered(spans: [Span], time: Fraction, side: Side) -> Bool {
  opaque

  any span in spans { span.covers(time, side) }
}

// Whether none is empty, and each ends before any later one starts.
pub spec fn are_apart(spans: [Span]) -> Bool {
  every j in 0..spans.size {
    spans[j].start.value().below(spans[j].end.value())
      and every i in 0..j { spans[i].end.value().below(spans[j].start.value()) }
  }
}

// The fewest spans that cover just the same time, in order.
pub fn union(spans: [Span]) -> List<Span> {
  claim are_apart(result)
  claim every time: Fraction, side: Side {
    is_covered(result, time, side) == is_covered(spans, time, side)
  }

  var sorted = copy spans
  sorted.sort_with((a, b) => a.start.is_before(b.start))

  var apart = List<Span>()
  for i, span in sorted {
    invariant every time: Fraction, side: Side {
      is_covered(apart, time, side) == is_covered(sorted[..i], time, side)
    }

    add_latest(edit apart, span)
  }

  apart
}

// Adds a span that starts no earlier than any of the others.
fn add_latest(edit apart: List<Span>, span: Span) {
  proved require are_apart(apart)
  claim are_apart(apart)
  claim every time: Fraction, side: Side {
    is_covered(apart, time, side) == (is_covered(old apart, time, side) or span.covers(time, side))
  }

  if span.is_empty() { return }
  last = apart.last() else return apart.push(span)

  // The claims of `sort_with` need a comparison that can't run out of memory, so this is checked.
  if span.start.is_before(last.start) { panic("the spans are sorted") }

  if last.end.is_before(span.start) {
    apart.push(span)
  } else if last.end.is_before(span.end) {
    spec before = apart
    apart[apart.size - 1] = Span.between(last.start, span.end)
    prove every time: Fraction, side: Side {
      is_covered(apart, time, side) == (is_covered(before, time, side) or span.covers(time, side))
    } by {
      prove identical(apart[..apart.size - 1], before[..before.size - 1])
      last_or_others_cover(before, time, side)
      last_or_others_cover(apart, time, side)
    }
  }
}

proof fn last_or_others_cover(spans: [Span], time: Fraction, side: Side) {
  require spans.size > 0
  claim is_covered(spans, time, side)
    == (is_covered(spans[..spans.size - 1], time, side) or spans[spans.size - 1].covers(time, side))
}
