// Removes many spans from a track, and moves each clip just once.

part of track

// Whether each time plays what it did before these spans, which are apart, were removed.
pub spec fn is_removed(before: [PlacedClip], after: [PlacedClip], spans: [Span]) -> Bool {
  every time: Fraction, side: Side {
    played_by(after, time, side)
      == played_by(before, time_before(spans, spans.size, time, side), side)
  }
}

// Removes the time that any of these spans covers. They may come in any order and may overlap, and
// each is given by where it is before the edit.
pub fn Track.remove_all(edit self, spans: [Span]) {
  claim if union(spans) returns removed { is_removed(old @clips, @clips, removed) }
  claim if union(spans) returns removed and removed.is_empty() { identical(@clips, old @clips) }

  @remove_apart(union(spans))
}

fn Track.remove_apart(edit self, spans: [Span]) {
  spec before = old @clips

  proved require are_apart(spans)
  claim is_removed(before, @clips, spans)
  claim if spans.is_empty() { identical(@clips, before) }

  var parts = @split_around(spans)
  var shift = Shift(Instant.zero(), Instant.zero())
  proof nothing_is_closed_up_yet(before, @clips, spans)
  for i, span in spans {
    // The parts that are still waiting haven't moved.
    invariant every j, part in parts { is_part(before, part.clips, spans, spans.size - j) }
    invariant shift.offset.value() == integer(0).minus(total_length(spans, i))
    invariant is_closed_up(before, @clips, spans, i)

    var next = parts.pop() else panic("a part follows each span")
    spec done = @clips
    spec unmoved = next.clips
    shift.take_off(span.length())
    proof offset_grows(spans, i)
    proof part_is_clear(before, unmoved, spans, i)
    next.move_by(edit shift, from: span.end)
    proof part_has_moved(before, unmoved, next.clips, spans, i)
    proof part_comes_later(before, done, next.clips, spans, i)
    spec moved = next.clips
    @join(next)
    proof joining_closes_up(before, done, moved, @clips, spans, i)
  }
}

// Keeps what's before the first span. Returns what's between each span and the next, last first.
fn Track.split_around(edit self, spans: [Span]) -> List<Track> {
  spec before = old @clips

  proved require are_apart(spans)
  claim result.size == spans.size and is_part(before, @clips, spans, 0)
  claim every j, part in result { is_part(before, part.clips, spans, spans.size - j) }
  claim if spans.is_empty() { identical(@clips, before) }

  var parts = List<Track>()
  for i in reverse 0..spans.size {
    invariant parts.size == spans.size - i
    invariant every j, part in parts { is_part(before, part.clips, spans, spans.size - j) }
    invariant every time: Fraction, side: Side {
      @plays(time, side)
        == if has_started(spans, i, time, side) { none } else { played_by(before, time, side) }
    }

    invariant if spans.is_empty() { identical(@clips, before) }

    next = @split_off(spans[i].end)
    prove is_part(before, next.clips, spans, i + 1)
    parts.push(next)
    _ = @split_off(spans[i].start)
  }

  parts
}

// Takes away everything from an instant on, and returns it.
fn Track.split_off(edit self, at: Instant) -> Track {
  claim is_parted(old @clips, @clips, result.clips, at.value())

  @cut(at)
  first = @count_ended(at, :just_after)
  spec whole = @clips
  later = @clips.split_off(first)
  proof parting_shares_what_plays(whole, @clips, later, at.value())
  Track { clips: later }
}

// Adds the clips of a track that starts no earlier than this one ends.
fn Track.join(edit self, take later: Track) {
  proved require all_precede(@clips, later.clips)
  claim is_joined(old @clips, old later.clips, @clips)

  @clips.append(take later.clips)
}
