part shared_ticks, snapping, timecode

import ../proofs/algebra
import ../proofs/counting { scheme_for }
import ../proofs/fraction { Fraction, integer, quotient }
import ../proofs/timecode_text { frame_in, timecode_of }
import ../proofs/unreduced { agree, raw }
import ./congruence { cycle_is, first_whole, is_in_cycle }
import ./instant { Instant }
import ./length { Length, Rounded }
import ./numbering { Numbering }
import ./rate { Rate }
import ./ratio { Ratio }
import ./rounding { Inexact, Rounding, TooLarge, round, rounded, to_count }
import ./span { EndsBeforeStart, Span }
import ./whole { Whole, fits_int }

// A stream's ticks, laid out in time. Tick 0 is at `origin`, and the ticks go on forever both ways,
// so those before it have negative numbers.
pub data TickClock { rate: Rate, origin: Instant }

pub TickClock is Shown {
  fn text(self) -> Text { "{@rate} a second from {@origin}" }
}

// When the clock reaches a position, which is counted in ticks.
pub spec fn TickClock.time_at(self, position: Fraction) -> Fraction {
  position.over(@rate.value()).plus(@origin.value())
}

pub spec fn TickClock.time_of(self, tick: Int) -> Fraction { @time_at(integer(tick)) }

pub spec fn TickClock.position(self, time: Fraction) -> Fraction {
  time.minus(@origin.value()).times(@rate.value())
}

// What each rounding means, in time and not in ticks.
pub spec fn TickClock.is_rounded(self, time: Fraction, rounding: Rounding, tick: Int) -> Bool {
  match rounding {
    :floor => @time_of(tick).at_most(time) and time.below(@time_of(tick + 1))
    :ceiling => @time_of(tick - 1).below(time) and time.at_most(@time_of(tick))
    :nearest => @time_at(quotient(2 * tick - 1, 2)).at_most(time)
      and time.below(@time_at(quotient(2 * tick + 1, 2)))
  }
}

pub fn TickClock.new(take rate: Rate, take origin: Instant = Instant.zero()) -> TickClock {
  claim result.rate.value() == rate.value() and result.origin.value() == origin.value()

  TickClock { rate, origin }
}

// When this tick happens.
pub fn TickClock.instant(self, tick: Int) -> Instant {
  claim result.value() == @time_of(tick)

  @instant_at(Ratio.from_int(tick))
}

// The same, for a position that has a fraction or is too large for an Int.
pub fn TickClock.instant_at(self, position: Ratio) -> Instant {
  claim result.value() == @time_at(position.value())

  Instant { since_zero: Length.from_ticks(position, @rate).plus(@origin.since_zero) }
}

// The ticks from `start` up to, but not including, `end`.
pub fn TickClock.span(self, start: Int, end: Int) -> Span fails EndsBeforeStart {
  claim fails == (end < start)
  claim if succeeds {
    result.start.value() == @time_of(start) and result.end.value() == @time_of(end)
  }

  proof @keeps_order(integer(start), integer(end))
  Span(@instant(start), @instant(end))
}

// Exactly where an instant falls on this clock, with any fraction of a tick.
pub fn TickClock.ticks(self, instant: Instant) -> Ratio {
  claim result.value() == @position(instant.value())
  claim @time_at(result.value()) == instant.value()

  proof @position_is_undone(instant.value())
  instant.since(@origin).ticks(@rate)
}

// The number of the tick that happens at this instant, if one does.
pub fn TickClock.count(self, instant: Instant) -> Int fails Inexact | TooLarge {
  spec ticks = @position(instant.value())

  claim (fails Inexact) == not ticks.is_integer()
  claim succeeds == (ticks.is_integer() and fits_int(ticks.top))
  claim if succeeds { @time_of(result) == instant.value() }
  claim if fails Inexact(e) { e.ticks.value() == ticks }
  claim if fails TooLarge(e) { e.count.value() == ticks.top }

  proof @position_is_undone(instant.value())
  instant.since(@origin).count(@rate)
}

// The number of a tick at or beside this instant, and how far away that tick is.
pub fn TickClock.round(self, instant: Instant, rounding: Rounding) -> Rounded fails TooLarge {
  spec tick = rounded(@position(instant.value()), rounding)

  claim succeeds == fits_int(tick)
  claim if fails TooLarge(e) { e.count.value() == tick }
  claim if succeeds {
    result.count == tick and result.error.value() == @time_of(tick).minus(instant.value())
  }

  claim if succeeds { @is_rounded(instant.value(), rounding, result.count) }

  proof @rounding_in_time(instant.value(), rounding)
  proof algebra.minus_regroups(integer(tick).over(@rate.value()), instant.value(), @origin.value())
  instant.since(@origin).round(@rate, rounding)
}

pub proof fn TickClock.position_is_undone(self, x: Fraction) {
  claim @time_at(@position(x)) == x and @position(@time_at(x)) == x

  algebra.scaling_is_undone(x.minus(@origin.value()), @rate.value())
  algebra.adding_is_undone(x, @origin.value())
}

proof fn TickClock.time_between(self, a: Fraction, b: Fraction) {
  claim @time_at(a).minus(@time_at(b)) == a.minus(b).over(@rate.value())

  (rate, origin) = (raw(@rate.value()), raw(@origin.value()))
  (x, y) = (raw(a.over(@rate.value())), raw(b.over(@rate.value())))
  agree(x.plus(origin).minus(y.plus(origin)), x.minus(y))
  agree(raw(a).over(rate).minus(raw(b).over(rate)), raw(a).minus(raw(b)).over(rate))
}

internal proof fn TickClock.keeps_order(self, a: Fraction, b: Fraction) {
  claim @time_at(a).order(@time_at(b)) == a.order(b)

  algebra.dividing_keeps_order(a, b, @rate.value())
  algebra.adding_keeps_order(a.over(@rate.value()), b.over(@rate.value()), @origin.value())
}

internal proof fn TickClock.rounding_in_time(self, time: Fraction, rounding: Rounding) {
  claim @is_rounded(time, rounding, rounded(@position(time), rounding))

  position = @position(time)
  tick = rounded(position, rounding)
  @position_is_undone(time)
  @keeps_order(integer(tick - 1), position)
  @keeps_order(integer(tick), position)
  @keeps_order(integer(tick + 1), position)
  @keeps_order(quotient(2 * tick - 1, 2), position)
  @keeps_order(quotient(2 * tick + 1, 2), position)
  algebra.compare_with_quotient(position, 2 * tick - 1, 2)
  algebra.compare_with_quotient(position, 2 * tick + 1, 2)
}
