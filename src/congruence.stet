// Finds where the sequence start, start + step, start + 2 * step, … lands on whole numbers.

import ../proofs/divisors
import ../proofs/fraction { Fraction, integer, is_quotient, quotient }
import ../proofs/unreduced { Unreduced, agree, raw }
import ./ratio { Ratio }
import ./whole { Whole }

pub spec fn is_whole_at(start: Fraction, step: Fraction, i: Fraction) -> Bool {
  i.is_integer() and start.plus(i.times(step)).is_integer()
}

pub spec fn is_in_cycle(first: Int, period: Int, i: Fraction) -> Bool {
  period > 0 and i.minus(integer(first)).over(integer(period)).is_integer()
}

// The least i >= 0 for which start + i * step is whole, if there is one. The others are then spaced
// by the step's denominator.
internal fn first_whole(start: Ratio, step: Ratio) -> Whole? {
  proved require step.value().top > 0
  claim if result is some(first) { 0 <= first.value() < step.value().bottom }
  claim every i: Fraction {
    is_whole_at(start.value(), step.value(), i)
      == (result is some(first) and is_in_cycle(first.value(), step.value().bottom, i))
  }

  // With a step of m/n, the sequence moves by nths, so it has to start on one.
  (m, n) = (step.top, step.bottom)
  nths = start.top.times(n).divide(start.bottom)
  if nths.remainder.sign() != 0 {
    proof never_whole(start.value(), step.value(), nths.quotient.value(), nths.remainder.value())
    return none
  }

  // Now nths + i * m has to be a multiple of n.
  undo = inverse(m, n)
  first = nths.quotient.negated().times(undo).divide(n)
  proof {
    spare = (1 - undo.value() * m.value()) / n.value()
    lands_on = nths.quotient.value() * spare - first.quotient.value() * m.value()

    // So at `first`, the sequence is on the whole number `lands_on`.
    prove nths.quotient.value() + first.remainder.value() * m.value() == lands_on * n.value()
    whole_in_cycle(
      start.value(),
      step.value(),
      nths.quotient.value(),
      first.remainder.value(),
      lands_on,
    )
  }

  first.remainder
}

// What m has to be multiplied by to leave 1, modulo n. This is the extended Euclidean algorithm.
fn inverse(m: Whole, n: Whole) -> Whole {
  proved require m.value() > 0 and n.value() > 0 and divisors.gcd(m.value(), n.value()) == 1
  claim (1 - result.value() * m.value()) % n.value() == 0
  claim terminates

  var a = copy m, b = copy n, ms_in_a = Whole(1), ms_in_b = Whole(0)
  spec var ns_in_a = 0
  spec var ns_in_b = 1
  while b.sign() > 0 {
    invariant a.value() >= 0 and b.value() >= 0 and divisors.gcd(a.value(), b.value()) == 1
    invariant a.value() == ms_in_a.value() * m.value() + ns_in_a * n.value()
    invariant b.value() == ms_in_b.value() * m.value() + ns_in_b * n.value()
    decreases b.value()

    division = a.divide(b)
    spec ns_left = ns_in_a - division.quotient.value() * ns_in_b
    spec ns_in_a = ns_in_b
    spec ns_in_b = ns_left
    (ms_in_a, ms_in_b) = (ms_in_b, ms_in_a.minus(division.quotient.times(ms_in_b)))
    (a, b) = (b, division.remainder)
  }

  ms_in_a
}

proof fn term_is(start: Fraction, step: Fraction, i: Int, j: Int) {
  claim (start.plus(integer(i).times(step)) == integer(j))
    == (start.top * step.bottom == (j * step.bottom - i * step.top) * start.bottom)

  term = raw(start).plus(raw(integer(i)).times(raw(step)))
  if term.top == j * term.bottom { agree(term, raw(integer(j))) }
}

internal proof fn cycle_is(first: Int, period: Int, i: Fraction, laps: Int) {
  require period > 0
  claim (i.minus(integer(first)).over(integer(period)) == integer(laps))
    == (i == integer(first + laps * period))

  count = raw(i).minus(raw(integer(first))).over(raw(integer(period)))
  fraction.lowest_terms_are_unique(i, integer(first + laps * period))
  if count.top == laps * count.bottom { agree(count, raw(integer(laps))) }
}

proof fn never_whole(start: Fraction, step: Fraction, nths: Int, left: Int) {
  require 0 < left < start.bottom, nths * start.bottom + left == start.top * step.bottom
  claim every i: Fraction { not is_whole_at(start, step, i) } by {
    j = start.plus(i.times(step)).top
    term_is(start, step, i.top, j)  // This turns "the term is j" into an equation of whole numbers.

    // A whole term would mean that the division left nothing over.
    divisors.one_quotient(start.bottom, nths, left, j * step.bottom - i.top * step.top, 0)
  }
}

proof fn whole_in_cycle(start: Fraction, step: Fraction, nths: Int, first: Int, lands_on: Int) {
  require nths * start.bottom == start.top * step.bottom
  require nths + first * step.top == lands_on * step.bottom
  claim every i: Fraction {
    if is_in_cycle(first, step.bottom, i) { is_whole_at(start, step, i) }
  } by {
    laps = i.minus(integer(first)).over(integer(step.bottom)).top
    cycle_is(first, step.bottom, i, laps)
    term_is(start, step, i.top, lands_on + laps * step.top)
  }

  claim every i: Fraction {
    if is_whole_at(start, step, i) { is_in_cycle(first, step.bottom, i) }
  } by {
    j = start.plus(i.times(step)).top
    divisors.cancel(nths, j * step.bottom - i.top * step.top, start.bottom)
    laps = divisors.scale_from_lowest(step.top, step.bottom, j - lands_on, i.top - first)
    cycle_is(first, step.bottom, i, laps)
  }
}
