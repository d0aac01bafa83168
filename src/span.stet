import ../proofs/algebra
import ../proofs/fraction { Fraction, integer }
import ./instant { Instant }
import ./length { Length }
import ./rate { Rate }
import ./side { Side, is_within }

// The time from `start` up to `end`. It doesn't include `end`, so spans that touch share nothing.
pub type Span { pub readonly start: Instant, pub readonly end: Instant }
  claim @start.value().at_most(@end.value())

Span is Equal

pub Span is Shown {
  fn text(self) -> Text { "{@start}..{@end}" }
}

pub data EndsBeforeStart {}

pub EndsBeforeStart is Shown {
  fn text(self) -> Text { "a span can't end before it starts" }
}

// Whether it includes one side of a time.
pub spec fn Span.covers(self, time: Fraction, side: Side) -> Bool {
  is_within(@start.value(), @end.value(), time, side)
}

// A span has its start and not its end, so it holds a time if it covers what's just after.
pub spec fn Span.holds(self, time: Fraction) -> Bool { @covers(time, :just_after) }

pub spec fn Span.duration(self) -> Fraction { @end.value().minus(@start.value()) }

pub fn Span.new(take start: Instant, take end: Instant) -> Span fails EndsBeforeStart {
  claim fails == end.value().below(start.value())
  claim if succeeds {
    result.start.value() == start.value() and result.end.value() == end.value()
  }

  if end.is_before(start) { fail EndsBeforeStart {} }
  Span { start, end }
}

// The ticks from `start` up to, but not including, `end`.
pub fn Span.from_counts(start: Int, end: Int, rate: Rate) -> Span fails EndsBeforeStart {
  claim fails == (end < start)
  claim if succeeds {
    result.start.value() == integer(start).over(rate.value())
      and result.end.value() == integer(end).over(rate.value())
  }

  proof algebra.dividing_keeps_order(integer(start), integer(end), rate.value())
  Span(Instant(start, rate), Instant(end, rate))
}

// The time between two instants, whichever comes first.
pub fn Span.between(take a: Instant, take b: Instant) -> Span {
  claim (result.start.value(), result.end.value())
    == if b.value().below(a.value()) { (b.value(), a.value()) } else { (a.value(), b.value()) }

  if b.is_before(a) { Span { start: b, end: a } } else { Span { start: a, end: b } }
}

pub fn Span.length(self) -> Length {
  claim result.value() == @duration()

  @end.since(@start)
}

pub fn Span.is_empty(self) -> Bool {
  claim result == not @start.value().below(@end.value())

  not @start.is_before(@end)
}

pub fn Span.contains(self, instant: Instant) -> Bool {
  claim result == @holds(instant.value())

  not instant.is_before(@start) and instant.is_before(@end)
}

// Returns -1, 0 or 1. Spans are ordered by their starts, and then by their ends.
pub fn Span.compare(self, other: Span) -> Int {
  spec by_start = @start.value().order(other.start.value())

  claim result == if by_start != 0 { by_start } else { @end.value().order(other.end.value()) }

  order = @start.compare(other.start)
  if order != 0 { order } else { @end.compare(other.end) }
}

// Whether one ends exactly where the other starts.
pub fn Span.touches(self, other: Span) -> Bool {
  claim result == (@end.value() == other.start.value() or other.end.value() == @start.value())

  proof fraction.lowest_terms_are_unique(@end.value(), other.start.value())
  proof fraction.lowest_terms_are_unique(other.end.value(), @start.value())
  @end.compare(other.start) == 0 or other.end.compare(@start) == 0
}

// The time that's in both, or none if there isn't any.
pub fn Span.overlap(self, other: Span) -> Span? {
  claim every time: Fraction {
    (result is some(both) and both.holds(time)) == (@holds(time) and other.holds(time))
  }

  claim if result is some(both) { both.holds(both.start.value()) }

  start = later(@start, other.start)
  end = earlier(@end, other.end)
  if start.is_before(end) { Span { start, end } } else { none }
}

// The two as one span, or none if there's a gap between them.
pub fn Span.joined(self, other: Span) -> Span? {
  claim (result is none)
    == (@end.value().below(other.start.value()) or other.end.value().below(@start.value()))
  claim if result is some(whole) {
    every time: Fraction { whole.holds(time) == (@holds(time) or other.holds(time)) }
  }

  // An empty span holds no time, so the claim above doesn't say where it is.
  claim if result is some(whole) {
    (whole.start.value() == @start.value() or whole.start.value() == other.start.value())
      and (whole.end.value() == @end.value() or whole.end.value() == other.end.value())
  }

  if @end.is_before(other.start) or other.end.is_before(@start) { return none }
  Span { start: earlier(@start, other.start), end: later(@end, other.end) }
}

// The same span, later by this much.
pub fn Span.plus(self, offset: Length) -> Span {
  claim result.start.value() == @start.value().plus(offset.value())
  claim result.end.value() == @end.value().plus(offset.value())

  proof algebra.adding_keeps_order(@start.value(), @end.value(), offset.value())
  Span { start: @start.plus(offset), end: @end.plus(offset) }
}

fn earlier(a: Instant, b: Instant) -> Instant {
  claim result.value() == a.value() or result.value() == b.value()
  claim every time: Fraction {
    time.below(result.value()) == (time.below(a.value()) and time.below(b.value()))
  }

  if b.is_before(a) { b } else { a }
}

fn later(a: Instant, b: Instant) -> Instant {
  claim result.value() == a.value() or result.value() == b.value()
  claim every time: Fraction {
    time.below(result.value()) == (time.below(a.value()) or time.below(b.value()))
  }

  if a.is_before(b) { b } else { a }
}
