// Moves a span's edges onto a clock's ticks. Each edge is rounded by itself, and the length never
// is, so two spans that share an edge can't disagree about where it goes.

part of tick_clock

// A span of whole ticks. It has those from `start.count` up to, but not including, `end.count`, and
// each edge says how far it moved.
pub data Snapped { span: Span, start: Rounded, end: Rounded }

pub fn Snapped.is_exact(self) -> Bool {
  claim result == (@start.error.value() == integer(0) and @end.error.value() == integer(0))

  @start.is_exact() and @end.is_exact()
}

// How many ticks it has.
pub fn Snapped.count(self) -> Int fails TooLarge {
  claim succeeds == fits_int(@end.count - @start.count)
  claim if fails TooLarge(e) { e.count.value() == @end.count - @start.count }
  claim if succeeds { result == @end.count - @start.count }

  to_count(Whole(@end.count).minus(Whole(@start.count)))
}

// The tick that an instant is rounded to.
pub spec fn TickClock.tick_for(self, instant: Instant, rounding: Rounding) -> Int {
  rounded(@position(instant.value()), rounding)
}

// Halfway from a tick to the next.
pub spec fn TickClock.middle_of(self, tick: Int) -> Fraction {
  @time_at(integer(tick).plus(quotient(1, 2)))
}

// Whether `snapped` runs from tick `first` to tick `last`, and tells the truth about how far its
// edges moved from `start` and `end`.
spec fn TickClock.is_on_ticks(
  self,
  snapped: Snapped,
  first: Int,
  last: Int,
  start: Fraction,
  end: Fraction,
) -> Bool {
  snapped.start.count == first
    and snapped.end.count == last
    and snapped.span.start.value() == @time_of(first)
    and snapped.span.end.value() == @time_of(last)
    and snapped.start.error.value() == @time_of(first).minus(start)
    and snapped.end.error.value() == @time_of(last).minus(end)
}

// Whether `snapped` is `span`, moved to these two ticks.
pub spec fn TickClock.is_snapped(self, span: Span, snapped: Snapped, start: Int, end: Int) -> Bool {
  @is_on_ticks(snapped, start, end, span.start.value(), span.end.value())
}

// Whether `snapped` is the time from `start` to `end`, moved to the nearest ticks.
pub spec fn TickClock.is_nearest(self, start: Fraction, end: Fraction, snapped: Snapped) -> Bool {
  (first, last) = (rounded(@position(start), :nearest), rounded(@position(end), :nearest))
  @is_on_ticks(snapped, first, last, start, end)
}

// Moves each edge to its nearest tick. Spans that touched still touch, and one that's shorter than
// a tick may become empty.
pub fn TickClock.snap_nearest(self, span: Span) -> Snapped fails TooLarge {
  spec start = @tick_for(span.start, :nearest)
  spec end = @tick_for(span.end, :nearest)

  claim succeeds == (fits_int(start) and fits_int(end))
  claim if fails TooLarge(e) {
    e.count.value() == if fits_int(start) { end } else { start }
  }

  claim if succeeds { @is_snapped(span, result, start, end) and start <= end }

  proof @nearest_keeps_order(span.start.value(), span.end.value())
  @between(@round(span.start, :nearest), @round(span.end, :nearest))
}

// The shortest span of whole ticks that covers this one.
pub fn TickClock.snap_outward(self, span: Span) -> Snapped fails TooLarge {
  spec start = @tick_for(span.start, :floor)
  spec end = @tick_for(span.end, :ceiling)

  claim succeeds == (fits_int(start) and fits_int(end))
  claim if fails TooLarge(e) {
    e.count.value() == if fits_int(start) { end } else { start }
  }

  claim if succeeds { @is_snapped(span, result, start, end) }
  claim if succeeds {
    result.span.start.value().at_most(span.start.value())
      and span.end.value().at_most(result.span.end.value())
  }

  proof {
    @rounding_in_time(span.start.value(), :floor)
    @rounding_in_time(span.end.value(), :ceiling)
    algebra.order_is_transitive(span.start.value(), span.end.value())
    algebra.order_is_transitive(@time_of(start), span.start.value())
    @keeps_order(integer(start), integer(end))
  }

  @between(@round(span.start, :floor), @round(span.end, :ceiling))
}

// Whether a tick happens inside a span, or at either of its edges.
pub spec fn TickClock.is_reached(self, span: Span, tick: Int) -> Bool {
  span.start.value().at_most(@time_of(tick)) and @time_of(tick).at_most(span.end.value())
}

// The longest span of whole ticks inside this one. It's empty if the span reaches just one tick,
// and none if it lies between two, since even an empty answer would then be outside it.
pub fn TickClock.snap_inward(self, span: Span) -> Snapped? fails TooLarge {
  spec start = @tick_for(span.start, :ceiling)
  spec end = @tick_for(span.end, :floor)

  claim succeeds == (end < start or (fits_int(start) and fits_int(end)))
  claim if fails TooLarge(e) {
    e.count.value() == if fits_int(start) { end } else { start }
  }

  claim if succeeds { (result is none) == (end < start) }
  claim if succeeds and result is some(snapped) { @is_snapped(span, snapped, start, end) }
  claim if succeeds and result is some(snapped) {
    span.start.value().at_most(snapped.span.start.value())
      and snapped.span.end.value().at_most(span.end.value())
  }

  // It answers with all of the ticks that the span reaches, and names no other, even in a failure.
  claim if fails TooLarge(e) { @is_reached(span, e.count.value()) }
  claim if succeeds {
    every tick: Int {
      @is_reached(span, tick)
        == (result is some(snapped) and snapped.start.count <= tick <= snapped.end.count)
    }
  } by {
    @reaches_between_roundings(span, tick)
  }

  // This is settled first, since ticks that are outside the span don't have to fit an Int.
  (first, last) = (round(@ticks(span.start), :ceiling), round(@ticks(span.end), :floor))
  if last.minus(first).sign() < 0 { return none }
  proof {
    // Both edges are now ticks that the span reaches, so a failure can only name one of those.
    @reaches_between_roundings(span, start)
    @reaches_between_roundings(span, end)  // The argument is the same at the end.
  }

  @between(@round(span.start, :ceiling), @round(span.end, :floor))
}

fn TickClock.between(self, take start: Rounded, take end: Rounded) -> Snapped {
  proved require start.count <= end.count
  claim identical(result.start, start) and identical(result.end, end)
  claim result.span.start.value() == @time_of(start.count)
  claim result.span.end.value() == @time_of(end.count)

  proof @keeps_order(integer(start.count), integer(end.count))
  Snapped { span: Span.between(@instant(start.count), @instant(end.count)), start, end }
}

proof fn TickClock.nearest_keeps_order(self, a: Fraction, b: Fraction) {
  require a.at_most(b)
  claim rounded(@position(a), :nearest) <= rounded(@position(b), :nearest)

  (x, y) = (@position(a), @position(b))
  @position_is_undone(a)
  @keeps_order(x, y)
  (m, n) = (rounded(x, :nearest), rounded(y, :nearest))
  scaling_keeps_order(2 * m - 1, 2 * n + 1, x.bottom * y.bottom)
}

// An edge is snapped to a tick, or to an earlier one, just when it's before that tick's middle.
pub proof fn TickClock.middles_decide_nearest(self, edge: Fraction, tick: Int) {
  claim (rounded(@position(edge), :nearest) <= tick) == edge.below(@middle_of(tick))

  (position, middle) = (@position(edge), quotient(2 * tick + 1, 2))

  @position_is_undone(edge)
  @keeps_order(position, middle)
  algebra.compare_with_quotient(position, 2 * tick + 1, 2)
  scaling_keeps_order(rounded(position, :nearest), tick, position.bottom)
}

proof fn TickClock.reaches_between_roundings(self, span: Span, tick: Int) {
  claim @is_reached(span, tick)
    == (@tick_for(span.start, :ceiling) <= tick <= @tick_for(span.end, :floor))

  (start, end) = (@position(span.start.value()), @position(span.end.value()))
  @position_is_undone(span.start.value())
  @keeps_order(start, integer(tick))
  @keeps_order(integer(tick), end)
  rounding_keeps_sides(start, tick)
  rounding_keeps_sides(end, tick)
}

// Rounding up or down never takes a position past a tick.
proof fn rounding_keeps_sides(position: Fraction, tick: Int) {
  claim position.at_most(integer(tick)) == (rounded(position, :ceiling) <= tick)
  claim integer(tick).at_most(position) == (tick <= rounded(position, :floor))
}
