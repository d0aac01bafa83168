// Rule 1: times add and subtract exactly, and equal times are the same key.

part of proved

// Converting the parts and adding them is the same as converting the total.
pub fn adding_never_drifts(a: Int, b: Int, total: Int, rate: Rate) -> Bool {
  proved require total == a + b
  claim result

  proof algebra.integers_add(a, b)
  proof algebra.over_distributes(integer(a), integer(b), rate.value())
  Length(a, rate).plus(Length(b, rate)).compare(Length(total, rate)) == 0
}

pub fn subtracting_undoes_adding(a: Length, b: Length) -> Bool {
  claim result

  proof algebra.adding_is_undone(a.value(), b.value())
  a.plus(b).minus(b).compare(a) == 0
}

// Equal values are ==, however they were reached, and so each is one key in a Map.
pub fn ratios_are_equal_by_value(a: Ratio, b: Ratio) -> Bool {
  claim result

  proof ratio_equality(a, b)
  is_same_just_when(a.compare(b) == 0, a, b)
}

pub fn lengths_are_equal_by_value(a: Length, b: Length) -> Bool {
  claim result

  proof ratio_equality(a.seconds, b.seconds)
  is_same_just_when(a.compare(b) == 0, a, b)
}

pub fn instants_are_equal_by_value(a: Instant, b: Instant) -> Bool {
  claim result

  proof instant_equality(a, b)
  is_same_just_when(a.compare(b) == 0, a, b)
}

pub fn spans_are_equal_by_value(a: Span, b: Span) -> Bool {
  claim result

  proof instant_equality(a.start, b.start)
  proof instant_equality(a.end, b.end)
  is_same_just_when(a.compare(b) == 0, a, b)
}

pub fn rates_are_equal_by_value(a: Rate, b: Rate) -> Bool {
  claim result

  proof ratio_equality(a.per_second, b.per_second)
  is_same_just_when(a.per_second.compare(b.per_second) == 0, a, b)
}

pub fn clocks_are_equal_by_value(a: TickClock, b: TickClock) -> Bool {
  claim result

  proof ratio_equality(a.rate.per_second, b.rate.per_second)
  proof instant_equality(a.origin, b.origin)
  has_same_rate = a.rate.per_second.compare(b.rate.per_second) == 0
  is_same_just_when(has_same_rate and a.origin.compare(b.origin) == 0, a, b)
}

pub fn retimings_are_equal_by_value(a: Retiming, b: Retiming) -> Bool {
  claim result

  proof ratio_equality(a.speed, b.speed)
  proof ratio_equality(a.offset.seconds, b.offset.seconds)
  is_same_just_when(a.speed.compare(b.speed) == 0 and a.offset.compare(b.offset) == 0, a, b)
}

fn is_same_just_when<T: Key + Copy + Owned>(is_equal: Bool, a: T, b: T) -> Bool {
  var map = Map<T, Int>()
  map[a] = 1
  (a == b) == is_equal and map.has(b) == is_equal
}

proof fn ratio_equality(a: Ratio, b: Ratio) {
  claim (a == b) == (a.value() == b.value())
  claim (a == b) == (a.value().order(b.value()) == 0)

  a.equals_by_value(b)
  fraction.lowest_terms_are_unique(a.value(), b.value())
}

proof fn instant_equality(a: Instant, b: Instant) {
  claim (a == b) == (a.value() == b.value())
  claim (a == b) == (a.value().order(b.value()) == 0)

  ratio_equality(a.since_zero.seconds, b.since_zero.seconds)
}
