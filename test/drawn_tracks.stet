// Times edits that move clips by a time with as many digits as their own. The tracks are drawn with
// the things that could each make that slow again: gaps, changes of speed, and cuts at round times.

import random
import timebase { Clip, Instant, Length, Rate, Ratio, Span, Track }
import ./helpers { audio_clock, check, recording, within_ten_seconds }

table Shape          | clips: Int | rates: Int {
  end_to_end         | 4000       | 1_000_000
  with_gaps          | 4000       | 1_000_000
  retimed            | 4000       | 1_000_000
  cut_at_round_times | 4000       | 1_000_000
  few_rates          | 100_000    | 60
}

type Move = remove_the_start | remove_the_middle | remove_from_a_round_time | insert

fn whole_second(count: Int) -> Instant { Instant(count, Rate(1)) }

fn drawn_track(shape: Shape, edit rng: random.Rng) -> Track {
  var track = Track(), end = Instant.zero()
  for _ in 0..shape.clips {
    plain = recording(48_000, Rate(48_000_000_000 + rng.below(shape.rates), 1_000_000))
    speed = if shape is :retimed { Ratio(2 * rng.below(4) - 3, 2) } else { Ratio(1, 1) }
    clip = Clip(plain.name, plain.clock, plain.source, speed)
    start = end.plus(Length(if shape is :with_gaps { rng.below(3) } else { 0 }, Rate(25)))
    if start == end { track.append(clip) } else { track.overwrite(clip, start) }
    end = start.plus(clip.length())
    if shape is :cut_at_round_times and rng.below(4) == 0 {
      track.cut(whole_second(end.round(Rate(1), :floor).count))
    }
  }

  track
}

// The last clip has to end up just so much later.
fn check_move(before: Track, move: Move, edit rng: random.Rng) {
  first = before.clips[10 + rng.below(100)].span.start
  last = before.clips[before.clips.size / 3 + rng.below(100)].span.end
  span = match move {
    :remove_the_start => Span(Instant.zero(), last)
    :remove_from_a_round_time => Span(whole_second(5), last)
    :remove_the_middle | :insert => Span(first, last)
  }

  var track = copy before
  if move is :insert {
    track.insert(Clip("new", audio_clock, span), first)
  } else {
    track.remove(span)
  }

  (shorter, longer) = if move is :insert {
    (end_of(before), end_of(track))
  } else {
    (end_of(track), end_of(before))
  }

  check(longer.since(span.end) == shorter.since(span.start), "the end after {move}")
}

// Takes out all or part of about half of the first 5,000 clips, in no order, by where they are now.
fn check_thinning(before: Track, edit rng: random.Rng) {
  var spans = List<Span>(), end = end_of(before)
  for placed in before.clips[..before.clips.size - 1].first_items(5000) {
    // A piece that was cut at a round time has a length of many digits, which is slow to add.
    is_whole = placed.clip.source == placed.clip.clock.span(0, 48_000)
    if not is_whole or rng.below(2) == 0 { continue }

    length = placed.clip.length().times(Ratio(1 + rng.below(2), 2))
    spans.push(Span(placed.span.start, placed.span.start.plus(length)))
    end = end.minus(length)
  }

  rng.shuffle(edit spans)
  var track = copy before
  track.remove_all(spans)
  check(end_of(track) == end, "the end after thinning")
}

fn end_of(track: Track) -> Instant { track.clips[track.clips.size - 1].span.end }

fn main() {
  var rng = random.new(1)
  for shape in Shape.all {
    track = drawn_track(shape, edit rng)
    for move in Move.all {
      within_ten_seconds("{move}, {shape}", () => check_move(track, move, edit rng))
    }

    within_ten_seconds("thin out, {shape}", () => check_thinning(track, edit rng))
  }
}
