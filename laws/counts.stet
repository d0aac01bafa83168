// Rule 2: a conversion says just when it isn't exact. Rule 5: a common rate counts both operands.

part of proved

// An exact count is never refused.
pub fn a_count_comes_back(count: Int, rate: Rate) -> Bool {
  claim succeeds and result

  proof algebra.scaling_is_undone(integer(count), rate.value())
  Length(count, rate).count(rate) == count
}

pub fn a_count_loses_nothing(length: Length, rate: Rate) -> Bool {
  claim if succeeds { result }

  proof algebra.scaling_is_undone(length.value(), rate.value())
  Length(length.count(rate), rate).compare(length) == 0
}

pub fn rounding_says_when_it_moved(length: Length, rate: Rate, rounding: Rounding) -> Bool {
  claim if succeeds { result }

  answer = length.round(rate, rounding)
  moved = Length(answer.count, rate)
  proof algebra.difference_has_the_order(moved.value(), length.value())
  answer.is_exact() == (moved.compare(length) == 0)
}

// The claim on Rate.common is about one tick of each rate, and so it covers every count.
pub fn a_common_rate_counts_both(count: Int, a: Rate, b: Rate) -> Bool {
  claim result

  common = a.common(b)
  proof algebra.whole_ticks_stay_whole(count, a.value(), common.value())
  proof algebra.whole_ticks_stay_whole(count, b.value(), common.value())
  [a, b].all(rate => Length(count, rate).ticks(common).denominator().to_int() == 1)
}
