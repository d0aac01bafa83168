// Rule 6: a chain of retimings gives the same answer composed as it does step by step.

part of proved

// What `then` gives is a Retiming too, so these laws about two steps cover a chain of any length.
pub fn a_chain_moves_an_instant_in_steps(
  first: Retiming,
  next: Retiming,
  instant: Instant,
) -> Bool {
  claim result

  (composed, stepped) = (first.then(next).instant(instant), next.instant(first.instant(instant)))
  proof instant_equality(composed, stepped)
  composed == stepped
}

pub fn a_chain_moves_a_length_in_steps(first: Retiming, next: Retiming, length: Length) -> Bool {
  claim result

  (composed, stepped) = (first.then(next).length(length), next.length(first.length(length)))
  proof algebra.over_regroups(length.value(), first.speed.value(), next.speed.value())
  proof ratio_equality(composed.seconds, stepped.seconds)
  composed == stepped
}

pub fn a_chain_moves_a_span_in_steps(first: Retiming, next: Retiming, span: Span) -> Bool {
  claim result

  (composed, stepped) = (first.then(next).span(span), next.span(first.span(span)))
  proof instant_equality(composed.start, stepped.start)
  proof instant_equality(composed.end, stepped.end)
  composed == stepped
}

pub fn a_chain_moves_a_clock_in_steps(first: Retiming, next: Retiming, clock: TickClock) -> Bool {
  claim result

  (composed, stepped) = (first.then(next).clock(clock), next.clock(first.clock(clock)))
  proof {
    (a, b) = (first.speed.value(), next.speed.value())
    algebra.magnitudes_multiply(a, b)
    algebra.times_regroups(clock.rate.value(), a.magnitude(), b.magnitude())
    ratio_equality(composed.rate.per_second, stepped.rate.per_second)
    instant_equality(composed.origin, stepped.origin)
  }

  composed == stepped
}

pub fn the_inverse_brings_a_span_back(retiming: Retiming, span: Span) -> Bool {
  claim result

  back = retiming.inverse().span(retiming.span(span))
  proof instant_equality(back.start, span.start)
  proof instant_equality(back.end, span.end)
  back == span
}

// Retiming a clock along with its ticks keeps them on it, so no rounding is needed.
pub fn retimed_ticks_are_on_the_retimed_clock(
  retiming: Retiming,
  clock: TickClock,
  tick: Int,
) -> Bool {
  proved require tick != Int.min_value()
  claim succeeds and result

  played = retiming.clock(clock)
  number = retiming.speed.sign() * tick
  proof played.position_is_undone(integer(number))
  played.count(retiming.instant(clock.instant(tick))) == number
}
