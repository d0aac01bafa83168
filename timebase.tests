// Compares the package with a plain model that's written from the spec. The model counts time in
// units of 1/5040 of a second, which every rate here divides evenly, and finds ticks by walking.

const units_per_second = 5040

type Small = Int where 1 <= it <= 10
type Units = Int where -20_000 <= it <= 20_000

// The origin is a multiple of 14 units, so that two of these often tick together, and often don't.
data Stream { ticks: Small, seconds: Small, phase: i8 }

fn Stream.period(self) -> Int { units_per_second * @seconds / @ticks }
fn Stream.time_of(self, tick: Int) -> Int { 14 * Int(@phase) + tick * @period() }
fn Stream.ticks_at(self, time: Int) -> Bool { (time - @time_of(0)) % @period() == 0 }
fn Stream.rate(self) -> Rate { Rate(@ticks, @seconds) }
fn Stream.clock(self) -> TickClock { TickClock(@rate(), at(@time_of(0))) }

fn Stream.tick_before(self, time: Int) -> Int {
  var tick = 0
  while @time_of(tick) > time { tick -= 1 }
  while @time_of(tick + 1) <= time { tick += 1 }
  tick
}

fn Stream.tick_after(self, time: Int) -> Int { @tick_before(time - 1) + 1 }

fn Stream.nearest_tick(self, time: Int) -> Int {
  tick = @tick_before(time)
  if time - @time_of(tick) < @time_of(tick + 1) - time { tick } else { tick + 1 }
}

fn Stream.snapped(self, start: Int, end: Int, first: Int, last: Int) -> Snapped {
  Snapped {
    span: Span(at(@time_of(first)), at(@time_of(last))),
    start: Rounded { count: first, error: lasting(@time_of(first) - start) },
    end: Rounded { count: last, error: lasting(@time_of(last) - end) },
  }
}

fn at(units: Int) -> Instant { Instant(units, Rate(units_per_second)) }
fn lasting(units: Int) -> Length { Length(units, Rate(units_per_second)) }

// A time on a tick, halfway between two, or a little to one side of those.
data Edge { half_ticks: i8, nudge: i8 }

fn Stream.time_at(self, edge: Edge) -> Int {
  @time_of(0) + edge.half_ticks * @period() / 2 + edge.nudge
}

test "a sum across rates agrees with the model" (parts: List<(i16, Stream)>) {
  var total = Length.zero(), units = 0
  for (count, stream) in parts {
    part = Length(count, stream.rate())
    expect total.compare(part) == (units - count * stream.period()).sign()
    total = total.plus(part)
    units += count * stream.period()
  }

  expect total == lasting(units)
}

// So few that spans often share an edge, or are empty.
type Few = Int where -2 <= it <= 2

test "spans touch, overlap and join as the model's do" (a: Few, b: Few, c: Few, d: Few) {
  (one, other) = (Span.between(at(a), at(b)), Span.between(at(c), at(d)))
  (last_start, first_end) = (max(min(a, b), min(c, d)), min(max(a, b), max(c, d)))
  around_both = Span(at(min(min(a, b), min(c, d))), at(max(max(a, b), max(c, d))))
  expect one.touches(other) == (max(a, b) == min(c, d) or max(c, d) == min(a, b))
  expect one.overlap(other)
    == if last_start < first_end { some(Span(at(last_start), at(first_end))) } else { none }
  expect one.joined(other) == if last_start <= first_end { some(around_both) } else { none }
}

test "a conversion is exact just when the model lands on a tick" (stream: Stream, edge: Edge) {
  time = stream.time_at(edge)
  expect stream.clock().round(at(time), each(Rounding.all)).is_exact() == stream.ticks_at(time)
  if stream.ticks_at(time) {
    expect stream.clock().count(at(time)) == stream.tick_before(time)
  } else {
    expect stream.clock().count(at(time)) fails Inexact { .. }
  }
}

test "snapping agrees with the model" (stream: Stream, a: Edge, b: Edge) {
  start = min(stream.time_at(a), stream.time_at(b))
  end = max(stream.time_at(a), stream.time_at(b))
  (clock, span) = (stream.clock(), Span(at(start), at(end)))
  expect clock.snap_nearest(span)
    == stream.snapped(start, end, stream.nearest_tick(start), stream.nearest_tick(end))
  expect clock.snap_outward(span)
    == stream.snapped(start, end, stream.tick_before(start), stream.tick_after(end))

  (first, last) = (stream.tick_after(start), stream.tick_before(end))
  expect clock.snap_inward(span)
    == if first <= last { some(stream.snapped(start, end, first, last)) } else { none }
}

// Which ticks an answer runs between, or which one was too large.
type Outcome = ticks(i128, i128) | no_ticks | too_large(i128?)

fn outcome_of(snap: fn() -> Snapped? fails TooLarge) -> Outcome {
  answer = snap() catch e { return :too_large(e.count.to_i128()) }
  snapped = answer else return :no_ticks
  :ticks(snapped.start.count, snapped.end.count)
}

fn expected_outcome(first: i128, last: i128) -> Outcome {
  if last < first { return :no_ticks }
  if Int.of(first) is none { return :too_large(first) }
  if Int.of(last) is none { :too_large(last) } else { :ticks(first, last) }
}

type Quarters = Int where -8 <= it <= 8

test "snapping agrees with the model where the counts outgrow an Int" (
  stream: Stream,
  a: Quarters,
  b: Quarters,
) {
  start = stream.time_of(0) + min(a, b) * stream.period() / 4
  end = stream.time_of(0) + max(a, b) * stream.period() / 4

  // Moving a span by whole ticks adds that many to each count.
  far = each(Int.min_value(), Int.max_value())
  span = Span(at(start), at(end)).plus(Length(far, stream.rate()))
  (clock, moved) = (stream.clock(), i128(far))
  expect outcome_of(() => clock.snap_nearest(span))
    == expected_outcome(moved + stream.nearest_tick(start), moved + stream.nearest_tick(end))
  expect outcome_of(() => clock.snap_outward(span))
    == expected_outcome(moved + stream.tick_before(start), moved + stream.tick_after(end))
  expect outcome_of(() => clock.snap_inward(span))
    == expected_outcome(moved + stream.tick_after(start), moved + stream.tick_before(end))
}

test "the common rate of two lengths has the longest tick that goes into both" (
  a: Units,
  b: Units,
) {
  var tick = max(a.abs(), b.abs())
  while tick > 0 and (a % tick != 0 or b % tick != 0) { tick -= 1 }
  expect lasting(a).common_rate(lasting(b))
    == if tick > 0 { some(Rate(units_per_second, tick)) } else { none }
}

test "the next shared tick is the one that the model walks to" (
  a: Stream,
  b: Stream,
  after: Units,
) {
  // The pattern has repeated by the time that `a` has ticked 100 times.
  upcoming = List.filled_by(100, n => a.time_of(a.tick_before(after) + 1 + n))
  expected = upcoming.first_where(time => b.ticks_at(time)).map(time => at(time))
  expect a.clock().next_tick_with(b.clock(), at(after)) == expected
  expect b.clock().next_tick_with(a.clock(), at(after)) == expected
}

test "a shared clock starts at the first shared tick that the model walks to" (
  a: Stream,
  b: Stream,
) {
  // Two rounds of the pattern fit in 200 ticks.
  met = List.filled_by(200, n => a.time_of(n)).filter(time => b.ticks_at(time))
  if met is [first, second, ..] {
    expect a.clock().shared_with(b.clock())
      == TickClock(Rate(units_per_second, second - first), at(first))
  } else {
    expect a.clock().shared_with(b.clock()) is none
  }
}

type Change = shift(i16) | slow_down(Small) | reverse_it
type Changes = List<Change> where it.size <= 10

test "a composed retiming agrees with the model's steps" (start: Units, changes: Changes) {
  var chain = Retiming.shift(Length.zero()), time: Int = start
  for change in changes {
    (step, next) = match change {
      :shift(units) => (Retiming.shift(lasting(units)), time + units)
      :slow_down(factor) => (Retiming.at_speed(Ratio(1, factor)), time * factor)
      :reverse_it => (Retiming.at_speed(Ratio(-1, 1)), -time)
    }

    chain = chain.then(step)
    time = next
  }

  expect chain.instant(at(start)) == at(time)
  expect chain.inverse().instant(at(time)) == at(start)
}

// The source's time `from` is played at `to`, and the rest at a speed of `up` / `down`.
data Placing { from: Units, to: Units, up: Small, down: Small, is_reversed: Bool }
type Placings = List<Placing> where it.size <= 5

fn Placing.direction(self) -> Int {
  if @is_reversed { -1 } else { 1 }
}

fn Placing.retiming(self) -> Retiming {
  Retiming.place(at(@from), at(@to), Ratio(@direction() * @up, @down))
}

fn composed(placings: Placings) -> Retiming {
  var chain = Retiming.shift(Length.zero())
  for placing in placings { chain = chain.then(placing.retiming()) }
  chain
}

// Speeding up can put a time between two units, so this counts in smaller parts of one.
data Played { parts: Int, parts_per_unit: Int }

fn played(units: Int, placings: Placings) -> Played {
  var parts = units, parts_per_unit = 1
  for placing in placings {
    elapsed = parts - placing.from * parts_per_unit
    parts_per_unit *= placing.up
    parts = placing.to * parts_per_unit + placing.direction() * elapsed * placing.down
  }

  Played { parts, parts_per_unit }
}

fn Played.instant(self) -> Instant { Instant(@parts, Rate(units_per_second * @parts_per_unit)) }

// These times are too far out to walk to.
fn Played.nearest_tick(self, stream: Stream) -> Int {
  period = stream.period() * @parts_per_unit
  (2 * (@parts - stream.time_of(0) * @parts_per_unit) + period).floor_div(2 * period)
}

fn ends_up_reversed(placings: Placings) -> Bool {
  placings.count(placing => placing.is_reversed) % 2 == 1
}

test "a chain of placings moves a span and its length as the model does" (
  a: Units,
  b: Units,
  placings: Placings,
) {
  (chain, source) = (composed(placings), Span.between(at(a), at(b)))
  (from_a, from_b) = (played(a, placings).instant(), played(b, placings).instant())
  expect chain.span(source) == Span.between(from_a, from_b)
  expect chain.length(lasting(b - a)) == from_b.since(from_a)
  expect chain.inverse().span(chain.span(source)) == source

  var stepped = source
  for placing in placings { stepped = placing.retiming().span(stepped) }
  expect stepped == chain.span(source)
}

test "a chain of placings moves a clock's ticks as the model does" (
  stream: Stream,
  tick: i8,
  placings: Placings,
) {
  clock = composed(placings).clock(stream.clock())
  number = if ends_up_reversed(placings) { -Int(tick) } else { Int(tick) }
  expect clock.instant(number) == played(stream.time_of(tick), placings).instant()

  var stepped = stream.clock()
  for placing in placings { stepped = placing.retiming().clock(stepped) }
  expect stepped == clock
}

test "spans that touched still touch once they're retimed and snapped" (
  cuts: List<Units>,
  placings: Placings,
  stream: Stream,
) {
  (chain, edges) = (composed(placings), cuts.sorted())
  var pieces = List<Snapped>()
  for i in 1..edges.size {
    pieces.push(stream.clock().snap_nearest(chain.span(Span(at(edges[i - 1]), at(edges[i])))))
  }

  var ticks = edges.map(edge => played(edge, placings).nearest_tick(stream))
  if ends_up_reversed(placings) {
    pieces.reverse()
    ticks.reverse()
  }

  for i, piece in pieces {
    expect (piece.start.count, piece.end.count) == (ticks[i], ticks[i + 1])
    if i > 0 { expect pieces[i - 1].span.end == piece.span.start }
  }
}
