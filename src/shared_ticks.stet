// Finds when two clocks tick together, by solving a congruence. It never searches, so it's as quick
// for clocks that meet once in a million years.

part of tick_clock

pub spec fn TickClock.ticks_at(self, time: Fraction) -> Bool { @position(time).is_integer() }

// The first tick that's strictly later than an instant.
pub fn TickClock.next_tick(self, after: Instant) -> Instant {
  claim @ticks_at(result.value()) and after.value().below(result.value())
  claim every time: Fraction {
    if @ticks_at(time) and after.value().below(time) { result.value().at_most(time) }
  }

  next = round(@ticks(after), :floor).plus(Whole(1))
  proof @follows_floor(after.value(), next.value())
  @instant_at(Ratio.from_whole(next))
}

// The first instant, strictly later than `after`, at which both clocks tick. It's none if they're
// out of step and never do.
pub fn TickClock.next_tick_with(self, other: TickClock, after: Instant) -> Instant? {
  claim if result is some(next) {
    @ticks_at(next.value()) and other.ticks_at(next.value()) and after.value().below(next.value())
  }

  claim every time: Fraction {
    if @ticks_at(time) and other.ticks_at(time) {
      result is some(next) and (time.at_most(after.value()) or next.value().at_most(time))
    }
  }

  both = try @shared_with(other)
  both.next_tick(after)
}

// Whether this is the first time, from this clock's origin on, at which both clocks tick.
pub spec fn TickClock.is_first_shared(self, other: TickClock, first: Fraction) -> Bool {
  @ticks_at(first)
    and other.ticks_at(first)
    and @origin.value().at_most(first)
    and every time: Fraction {
      if @ticks_at(time) and other.ticks_at(time) and @origin.value().at_most(time) {
        first.at_most(time)
      }
    }
}

// A clock that ticks exactly when both of these do, or none if they never do. Its origin is the
// first such tick at or after this clock's origin.
pub fn TickClock.shared_with(self, other: TickClock) -> TickClock? {
  claim every time: Fraction {
    (result is some(both) and both.ticks_at(time)) == (@ticks_at(time) and other.ticks_at(time))
  }

  claim if result is some(both) { @is_first_shared(other, both.origin.value()) }

  // At this clock's tick i, the other's position is start + i * step.
  start = other.ticks(@origin)
  step = other.rate.per_second.over(@rate.per_second)
  prove every time: Fraction {
    other.position(time) == start.value().plus(@position(time).times(step.value()))
  } by {
    @position_on(other, time)
  }

  first = try first_whole(start, step)
  proof @first_in_cycle(first.value(), step.value().bottom)
  @thinned(first, step.bottom)
}

// A clock with this one's tick `first`, and every nth before and after it.
fn TickClock.thinned(self, first: Whole, n: Whole) -> TickClock {
  proved require n.value() > 0
  claim result.origin.value() == @time_of(first.value())
  claim every time: Fraction {
    result.ticks_at(time) == is_in_cycle(first.value(), n.value(), @position(time))
  }

  thinned = TickClock { rate: @rate.divided(n), origin: @instant_at(Ratio.from_whole(first)) }
  prove every time: Fraction {
    thinned.position(time) == @position(time).minus(integer(first.value())).over(integer(n.value()))
  } by {
    @position_on_thinned(thinned, first.value(), n.value(), time)
  }

  thinned
}

proof fn TickClock.follows_floor(self, after: Fraction, next: Int) {
  require next == rounded(@position(after), :floor) + 1
  claim @ticks_at(@time_of(next)) and after.below(@time_of(next))
  claim every time: Fraction {
    if @ticks_at(time) and after.below(time) { @time_of(next).at_most(time) }
  } by {
    @position_is_undone(time)
    @position_is_undone(after)
    @keeps_order(@position(after), @position(time))
    @keeps_order(integer(next), @position(time))
  }

  @rounding_in_time(after, :floor)
}

// Of tick `first` and every nth before and after it, `first` is the earliest from the origin on.
proof fn TickClock.first_in_cycle(self, first: Int, n: Int) {
  require 0 <= first < n
  claim is_in_cycle(first, n, @position(@time_of(first)))
  claim @origin.value().at_most(@time_of(first))
  claim every time: Fraction {
    if is_in_cycle(first, n, @position(time)) and @origin.value().at_most(time) {
      @time_of(first).at_most(time)
    }
  } by {
    position = @position(time)
    cycle_is(first, n, position, position.minus(integer(first)).over(integer(n)).top)
    @position_is_undone(time)
    @keeps_order(integer(0), position)
    @keeps_order(integer(first), position)
  }

  agree(raw(integer(0)).over(raw(@rate.value())).plus(raw(@origin.value())), raw(@origin.value()))
  cycle_is(first, n, integer(first), 0)
  @keeps_order(integer(0), integer(first))
}

proof fn TickClock.position_on(self, other: TickClock, time: Fraction) {
  claim other.position(time) == other.position(@origin.value())
    .plus(@position(time).times(other.rate.value().over(@rate.value())))

  (t, origin, other_origin) = (raw(time), raw(@origin.value()), raw(other.origin.value()))
  agree(t.minus(other_origin), origin.minus(other_origin).plus(t.minus(origin)))
  (lead, elapsed) = (@origin.value().minus(other.origin.value()), time.minus(@origin.value()))
  algebra.times_distributes(lead, elapsed, other.rate.value())
  (rate, other_rate) = (raw(@rate.value()), raw(other.rate.value()))
  agree(raw(elapsed).times(other_rate), raw(elapsed).times(rate).times(other_rate.over(rate)))
}

proof fn TickClock.position_on_thinned(
  self,
  slow: TickClock,
  first: Int,
  every_nth: Int,
  time: Fraction,
) {
  require every_nth > 0, slow.origin.value() == @time_of(first)
  require slow.rate.value() == @rate.value().over(integer(every_nth))
  claim slow.position(time) == @position(time).minus(integer(first)).over(integer(every_nth))

  (t, origin, lead) = (raw(time), raw(@origin.value()), raw(integer(first).over(@rate.value())))
  agree(t.minus(lead.plus(origin)), t.minus(origin).minus(lead))
  (elapsed, rate) = (raw(time.minus(@origin.value())), raw(@rate.value()))
  (i, n) = (raw(integer(first)), raw(integer(every_nth)))
  agree(elapsed.minus(i.over(rate)).times(rate.over(n)), elapsed.times(rate).minus(i).over(n))
}
