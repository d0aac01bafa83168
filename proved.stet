// Laws about several calls together. Each function makes the calls, and is proved to return true.
// This file is only here for its proofs, and the package's users can't import it.

import bytes
import ./proofs/algebra
import ./proofs/fraction { integer }
import ./proofs/spelling { longest_half }
import ./src/clip { Clip }
import ./src/closing_up { is_kept_after, total_length }
import ./src/instant { Instant }
import ./src/length { Length }
import ./src/rate { Rate }
import ./src/ratio { Ratio }
import ./src/retiming { Retiming }
import ./src/rounding { Rounding }
import ./src/side { Side }
import ./src/span { Span }
import ./src/span_union { union }
import ./src/tick_clock { Snapped, TickClock }
import ./src/track { Track, covering }
import ./src/whole { fits_int }

// Equal values are ==, however they were reached, and so each is one key in a Map.
pub fn ratios_are_equal_by_value(a: Ratio, b: Ratio) -> Bool {
  claim result

  proof ratio_equality(a, b)
  is_same_just_when(a.compare(b) == 0, a, b)
}

pub fn lengths_are_equal_by_value(a: Length, b: Length) -> Bool {
  claim result

  proof ratio_equality(a.seconds, b.seconds)
  is_same_just_when(a.compare(b) == 0, a, b)
}

pub fn instants_are_equal_by_value(a: Instant, b: Instant) -> Bool {
  claim result

  proof instant_equality(a, b)
  is_same_just_when(a.compare(b) == 0, a, b)
}

pub fn spans_are_equal_by_value(a: Span, b: Span) -> Bool {
  claim result

  proof instant_equality(a.start, b.start)
  proof instant_equality(a.end, b.end)
  is_same_just_when(a.compare(b) == 0, a, b)
}

pub fn rates_are_equal_by_value(a: Rate, b: Rate) -> Bool {
  claim result

  proof ratio_equality(a.per_second, b.per_second)
  is_same_just_when(a.per_second.compare(b.per_second) == 0, a, b)
}

pub fn clocks_are_equal_by_value(a: TickClock, b: TickClock) -> Bool {
  claim result

  proof ratio_equality(a.rate.per_second, b.rate.per_second)
  proof instant_equality(a.origin, b.origin)
  has_same_rate = a.rate.per_second.compare(b.rate.per_second) == 0
  is_same_just_when(has_same_rate and a.origin.compare(b.origin) == 0, a, b)
}

pub fn retimings_are_equal_by_value(a: Retiming, b: Retiming) -> Bool {
  claim result

  proof ratio_equality(a.speed, b.speed)
  proof ratio_equality(a.offset.seconds, b.offset.seconds)
  is_same_just_when(a.speed.compare(b.speed) == 0 and a.offset.compare(b.offset) == 0, a, b)
}

fn is_same_just_when<T: Key + Copy + Owned>(is_equal: Bool, a: T, b: T) -> Bool {
  var map = Map<T, Int>()
  map[a] = 1
  (a == b) == is_equal and map.has(b) == is_equal
}

proof fn ratio_equality(a: Ratio, b: Ratio) {
  claim (a == b) == (a.value() == b.value())
  claim (a == b) == (a.value().order(b.value()) == 0)

  a.equals_by_value(b)
  fraction.lowest_terms_are_unique(a.value(), b.value())
}

proof fn instant_equality(a: Instant, b: Instant) {
  claim (a == b) == (a.value() == b.value())
  claim (a == b) == (a.value().order(b.value()) == 0)

  ratio_equality(a.since_zero.seconds, b.since_zero.seconds)
}

// Text that's over the limit is refused, and never read as another value.
pub fn a_ratio_reads_back(ratio: Ratio, max_digits: Size) -> ProofOnly<Bool> {
  claim result

  read = Ratio.parse("{ratio}", max_digits)
  proof spelling.reads_back(ratio.value(), max_digits)
  proof if read is some(same) { same.equals_by_value(ratio) }
  proof_only(read == if longest_half(ratio.value()) <= max_digits { some(ratio) } else { none })
}

// JSON has no such law, since its reader keeps to the limit on digits.
pub proof fn a_ratio_reads_back_from_bytes(ratio: Ratio) {
  claim bytes.try_decode<Ratio>(bytes.encode(ratio)) == ratio
}

// A function's own claims take its arguments as given, so they'd hold with any defaults.
pub fn a_rate_is_per_second_by_default(ticks: Int) -> Bool {
  proved require ticks > 0
  claim succeeds and result

  Rate(ticks).per_second.compare(Ratio.from_int(ticks)) == 0
}

pub fn a_clock_starts_at_zero_by_default(rate: Rate) -> Bool {
  claim result

  TickClock(rate).origin.compare(Instant.zero()) == 0
}

pub fn placing_has_a_speed_of_one_by_default(from: Instant, to: Instant) -> Bool {
  claim succeeds and result

  Retiming.place(from, to).speed.compare(Ratio.from_int(1)) == 0
}

pub fn a_clip_has_a_speed_of_one_by_default(name: Text, clock: TickClock, source: Span) -> Bool {
  claim if succeeds { result }

  Clip(name, clock, source).speed.compare(Ratio.from_int(1)) == 0
}

pub fn timecode_is_not_drop_frame_by_default(clock: TickClock, instant: Instant) -> Bool {
  claim if succeeds { result }

  clock.timecode(instant) == clock.timecode(instant, drop_frame: false)
}

// Converting the parts and adding them is the same as converting the total.
pub fn adding_never_drifts(a: Int, b: Int, total: Int, rate: Rate) -> Bool {
  proved require total == a + b
  claim result

  proof algebra.integers_add(a, b)
  proof algebra.over_distributes(integer(a), integer(b), rate.value())
  Length(a, rate).plus(Length(b, rate)).compare(Length(total, rate)) == 0
}

pub fn subtracting_undoes_adding(a: Length, b: Length) -> Bool {
  claim result

  proof algebra.adding_is_undone(a.value(), b.value())
  a.plus(b).minus(b).compare(a) == 0
}

// An exact count is never refused.
pub fn a_count_comes_back(count: Int, rate: Rate) -> Bool {
  claim succeeds and result

  proof algebra.scaling_is_undone(integer(count), rate.value())
  Length(count, rate).count(rate) == count
}

pub fn a_count_loses_nothing(length: Length, rate: Rate) -> Bool {
  claim if succeeds { result }

  proof algebra.scaling_is_undone(length.value(), rate.value())
  Length(length.count(rate), rate).compare(length) == 0
}

pub fn rounding_says_when_it_moved(length: Length, rate: Rate, rounding: Rounding) -> Bool {
  claim if succeeds { result }

  answer = length.round(rate, rounding)
  moved = Length(answer.count, rate)
  proof algebra.difference_has_the_order(moved.value(), length.value())
  answer.is_exact() == (moved.compare(length) == 0)
}

// The claim on Rate.common is about one tick of each rate, and so it covers every count.
pub fn a_common_rate_counts_both(count: Int, a: Rate, b: Rate) -> Bool {
  claim result

  common = a.common(b)
  proof algebra.whole_ticks_stay_whole(count, a.value(), common.value())
  proof algebra.whole_ticks_stay_whole(count, b.value(), common.value())
  [a, b].all(rate => Length(count, rate).ticks(common).denominator().to_int() == 1)
}

pub fn touching_spans_still_touch(clock: TickClock, a: Span, b: Span) -> Bool {
  proved require a.end.value() == b.start.value()
  claim if succeeds { result }

  follows(clock.snap_nearest(a), clock.snap_nearest(b))
}

// `touches` alone would let the two have changed places.
fn follows(before: Snapped, after: Snapped) -> Bool {
  before.span.touches(after.span) and before.end.count == after.start.count
}

// Cutting a span in two gives each of its ticks to exactly one half, and no other tick to either.
pub fn no_tick_is_lost_or_counted_twice(
  clock: TickClock,
  whole: Span,
  cut: Instant,
  tick: Int,
) -> Bool {
  claim if succeeds { result }

  before = clock.snap_nearest(Span(whole.start, cut))
  after = clock.snap_nearest(Span(cut, whole.end))
  times_counted(tick, before) + times_counted(tick, after)
    == times_counted(tick, clock.snap_nearest(whole))
}

fn times_counted(tick: Int, snapped: Snapped) -> Int {
  Int(snapped.start.count <= tick < snapped.end.count)
}

// What `then` gives is a Retiming too, so these laws about two steps cover a chain of any length.
pub fn a_chain_moves_an_instant_in_steps(
  first: Retiming,
  next: Retiming,
  instant: Instant,
) -> Bool {
  claim result

  (composed, stepped) = (first.then(next).instant(instant), next.instant(first.instant(instant)))
  proof instant_equality(composed, stepped)
  composed == stepped
}

pub fn a_chain_moves_a_length_in_steps(first: Retiming, next: Retiming, length: Length) -> Bool {
  claim result

  (composed, stepped) = (first.then(next).length(length), next.length(first.length(length)))
  proof algebra.over_regroups(length.value(), first.speed.value(), next.speed.value())
  proof ratio_equality(composed.seconds, stepped.seconds)
  composed == stepped
}

pub fn a_chain_moves_a_span_in_steps(first: Retiming, next: Retiming, span: Span) -> Bool {
  claim result

  (composed, stepped) = (first.then(next).span(span), next.span(first.span(span)))
  proof instant_equality(composed.start, stepped.start)
  proof instant_equality(composed.end, stepped.end)
  composed == stepped
}

pub fn a_chain_moves_a_clock_in_steps(first: Retiming, next: Retiming, clock: TickClock) -> Bool {
  claim result

  (composed, stepped) = (first.then(next).clock(clock), next.clock(first.clock(clock)))
  proof {
    (a, b) = (first.speed.value(), next.speed.value())
    algebra.magnitudes_multiply(a, b)
    algebra.times_regroups(clock.rate.value(), a.magnitude(), b.magnitude())
    ratio_equality(composed.rate.per_second, stepped.rate.per_second)
    instant_equality(composed.origin, stepped.origin)
  }

  composed == stepped
}

pub fn the_inverse_brings_a_span_back(retiming: Retiming, span: Span) -> Bool {
  claim result

  back = retiming.inverse().span(retiming.span(span))
  proof instant_equality(back.start, span.start)
  proof instant_equality(back.end, span.end)
  back == span
}

pub fn retimed_spans_still_touch(retiming: Retiming, a: Span, b: Span) -> Bool {
  proved require a.touches(b)
  claim result

  retiming.span(a).touches(retiming.span(b))
}

// In reverse they change places, and still share their edge.
pub fn retimed_spans_still_touch_once_snapped(
  retiming: Retiming,
  clock: TickClock,
  a: Span,
  b: Span,
) -> Bool {
  proved require a.end.value() == b.start.value()
  claim if succeeds { result }

  (from_a, from_b) = (clock.snap_nearest(retiming.span(a)), clock.snap_nearest(retiming.span(b)))
  if retiming.speed.sign() > 0 { follows(from_a, from_b) } else { follows(from_b, from_a) }
}

// Cutting the source in two doesn't change which ticks are played, or play any twice.
pub fn no_retimed_tick_is_lost_or_counted_twice(
  retiming: Retiming,
  clock: TickClock,
  whole: Span,
  cut: Instant,
  tick: Int,
) -> Bool {
  claim if succeeds { result }

  before = clock.snap_nearest(retiming.span(Span(whole.start, cut)))
  after = clock.snap_nearest(retiming.span(Span(cut, whole.end)))
  times_counted(tick, before) + times_counted(tick, after)
    == times_counted(tick, clock.snap_nearest(retiming.span(whole)))
}

// If `Retiming.place` puts a span's first instant to be shown where another span ends, they touch.
pub fn a_span_placed_at_the_end_of_another_follows_it(
  clock: TickClock,
  last: Span,
  source: Span,
  speed: Ratio,
) -> Bool {
  claim if succeeds { result }

  first_shown = if speed.sign() > 0 { source.start } else { source.end }
  played = Retiming.place(first_shown, last.end, speed).span(source)
  follows(clock.snap_nearest(last), clock.snap_nearest(played))
}

// Retiming a clock along with its ticks keeps them on it, so no rounding is needed.
pub fn retimed_ticks_are_on_the_retimed_clock(
  retiming: Retiming,
  clock: TickClock,
  tick: Int,
) -> Bool {
  proved require tick != Int.min_value()
  claim succeeds and result

  played = retiming.clock(clock)
  number = retiming.speed.sign() * tick
  proof played.position_is_undone(integer(number))
  played.count(retiming.instant(clock.instant(tick))) == number
}

// Every tick in a clip's snapped span shows that clip, and no other tick does.
pub fn a_clip_shows_on_just_its_ticks(
  track: Track,
  index: Size,
  clock: TickClock,
  tick: Int,
) -> ProofOnly<Bool> {
  proved require index < track.clips.size
  claim if succeeds { result }

  placed = track.clips[index]
  (ticks, showing) = (clock.snap_nearest(placed.span), track.at_tick(clock, tick))
  proof track.ticks_follow_snapping(clock, index, tick)
  proof_only(
    (ticks.start.count <= tick < ticks.end.count)
      == (showing is some(found) and identical(found.placed, placed))
  )
}

// So the two ways to play a track agree, and a gap's ticks show nothing.
pub fn a_segment_lists_what_its_ticks_show(
  track: Track,
  index: Size,
  clock: TickClock,
  tick: Int,
) -> ProofOnly<Bool> {
  claim if succeeds { result }

  (segments, showing) = (track.play_out(clock), track.at_tick(clock, tick))
  segment = segments.get(index) else return proof_only(true)
  proof track.ticks_follow_snapping(clock, track.stretches(track.clips.size)[index].index, tick)
  proof_only(
    not (segment.ticks.start.count <= tick < segment.ticks.end.count)
      or identical(showing?.placed, segment.placed)
  )
}

// What played after so many of the removed stretches, and before the next, plays just as it did,
// earlier by their total length.
pub fn what_is_kept_moves_by_the_time_removed_before_it(
  track: Track,
  spans: [Span],
  count: Size,
  instant: Instant,
  side: Side,
) -> ProofOnly<Bool> {
  claim result

  var edited = copy track
  edited.remove_all(spans)
  removed = union(spans)
  spec time = instant.value()
  proof if is_kept_after(removed, count, time, side) {
    closing_up.moves_by_what_is_before_it(removed, removed.size, count, time, side)
  }

  proof_only(
    not is_kept_after(removed, count, time, side)
      or edited.plays(time.minus(total_length(removed, count)), side) == track.plays(time, side)
  )
}

pub fn a_cut_changes_nothing_that_a_tick_shows(
  track: Track,
  at: Instant,
  clock: TickClock,
  tick: Int,
) -> Bool {
  claim if succeeds { result }

  var cut = copy track
  cut.cut(at)
  match (track.at_tick(clock, tick), cut.at_tick(clock, tick)) {
    (none, none) => true
    (some(before), some(after)) => {
      proof {
        (now, middle) = (clock.time_of(tick), clock.middle_of(tick))
        before.placed.keeps_pace_with(
          after.placed,
          middle,
          now.minus(before.error.value()),
          now.minus(after.error.value()),
        )
        algebra.subtracting_twice(now, before.error.value())
        algebra.subtracting_twice(now, after.error.value())
      }

      before.placed.clip.name == after.placed.clip.name
        and before.source_tick == after.source_tick
        and before.error.compare(after.error) == 0
    }
    else => false
  }
}

// That's so even if one is drop-frame and the other isn't.
pub fn no_two_frames_share_a_timecode(
  clock: TickClock,
  a: Int,
  b: Int,
  a_drops: Bool,
  b_drops: Bool,
) -> Bool {
  proved require clock.has_timecode(a_drops) and clock.has_timecode(b_drops)
  claim succeeds and result

  proof clock.position_is_undone(integer(a))
  proof clock.position_is_undone(integer(b))
  (first, second) =
    (clock.timecode(clock.instant(a), a_drops).text, clock.timecode(clock.instant(b), b_drops).text)
  proof clock.timecode_names_its_frame(first, a, a_drops)
  proof clock.timecode_names_its_frame(second, b, b_drops)
  (first == second) == (a == b and a_drops == b_drops)
}

pub fn a_timecode_reads_back_as_the_start_of_its_frame(
  clock: TickClock,
  instant: Instant,
  drop_frame: Bool,
) -> Bool {
  proved require clock.has_timecode(drop_frame) and fits_int(clock.tick_for(instant, :floor))
  claim succeeds and result

  text = clock.timecode(instant, drop_frame).text
  frame = clock.round(instant, :floor).count
  proof clock.timecode_names_its_frame(text, frame, drop_frame)
  clock.read_timecode(text).compare(clock.instant(frame)) == 0
}

// The text and the error lead back to the instant, so no two instants get the same answer.
pub fn a_timecode_says_how_far_it_moved(
  clock: TickClock,
  instant: Instant,
  drop_frame: Bool,
) -> Bool {
  proved require clock.has_timecode(drop_frame) and fits_int(clock.tick_for(instant, :floor))
  claim succeeds and result

  timecode = clock.timecode(instant, drop_frame)
  proof clock.timecode_names_its_frame(timecode.text, clock.tick_for(instant, :floor), drop_frame)
  start = clock.read_timecode(timecode.text)
  proof algebra.difference_has_the_order(start.value(), instant.value())
  proof algebra.adding_a_difference(instant.value(), start.value())
  timecode.is_exact() == (start.compare(instant) == 0)
    and instant.plus(timecode.error).compare(start) == 0
}

pub fn only_text_that_could_be_written_is_read(clock: TickClock, text: Str) -> Bool {
  claim succeeds and result

  start = clock.read_timecode(text) catch _ { return true }
  proof if clock.frame_named(text) is some(frame) { clock.position_is_undone(integer(frame)) }
  clock.timecode(start, drop_frame: text.has(';')).text == text
}
