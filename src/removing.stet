// Removes many spans from a track, and moves each clip just once.
//
// `remove_all` takes three steps:
// 1. `union`, in span_union.stet, sorts and merges the spans, so that they're apart.
// 2. `split_into_sections` drops what they cover. What's kept between one span and the next is a
//    section. Section 0 is before the first span, and section n is just after the nth.
// 3. `remove_apart` moves each section earlier by the total length of the spans before it, and
//    joins it on to the others. That closes the track up.
//
// Two more files are just for the proof. closing_up.stet says where each time has to go, with no
// mention of clips, and removing_lemmas.stet shows that steps 2 and 3 take the clips there.

part of track

// Whether each time plays what it did before these spans, which are apart, were removed.
pub spec fn is_removed(before: [PlacedClip], after: [PlacedClip], spans: [Span]) -> Bool {
  every time: Fraction, side: Side {
    played_by(after, time, side)
      == played_by(before, time_before(spans, spans.size, time, side), side)
  }
}

// Removes the time that any of these spans covers. They may come in any order and may overlap, and
// each is given by where it is before the edit.
pub fn Track.remove_all(edit self, spans: [Span]) {
  claim if union(spans) returns removed { is_removed(old @clips, @clips, removed) }
  claim if union(spans) returns removed and removed.is_empty() { identical(@clips, old @clips) }

  @remove_apart(union(spans))
}

fn Track.remove_apart(edit self, spans: [Span]) {
  spec before = old @clips

  proved require are_apart(spans)
  claim is_removed(before, @clips, spans)
  claim if spans.is_empty() { identical(@clips, before) }

  sections = @split_into_sections(spans)

  // Nothing has been removed yet, so the offset starts at zero. All the sections share this shift,
  // since it's only quick on long times if it remembers an edge that's near the next.
  var shift = Shift.zero()
  proof nothing_is_closed_up_yet(before, @clips, spans)
  for i, section in take sections {
    invariant shift.offset.value() == integer(0).minus(total_length(spans, i))
    invariant is_closed_up(before, @clips, spans, i)

    span = spans[i]
    var next = section
    spec done = @clips
    spec unmoved = next.clips
    shift.take_off(span.length())
    proof offset_grows(spans, i)
    proof section_starts_after_its_span(before, unmoved, spans, i)
    next.move_by(edit shift, from: span.end)
    proof moving_puts_it_in_place(before, unmoved, next.clips, spans, i)
    proof section_follows_the_others(before, done, next.clips, spans, i)
    spec moved = next.clips
    @join(next)
    proof joining_closes_up(before, done, moved, @clips, spans, i)
  }
}

// Keeps section 0, and returns the section that follows each span.
fn Track.split_into_sections(edit self, spans: [Span]) -> List<Track> {
  spec before = old @clips

  proved require are_apart(spans)
  claim result.size == spans.size and is_section(before, @clips, spans, 0)
  claim every i, section in result { is_section(before, section.clips, spans, i + 1) }
  claim if spans.is_empty() { identical(@clips, before) }

  // This works from the end, so that no cut has the later sections' clips to move along the list.
  var sections = List<Track>()
  for i in reverse 0..spans.size {
    invariant sections.size == spans.size - i
    invariant every j, section in sections {
      is_section(before, section.clips, spans, spans.size - j)
    }

    invariant every time: Fraction, side: Side {
      @plays(time, side)
        == if has_started(spans, i, time, side) { none } else { played_by(before, time, side) }
    }

    invariant if spans.is_empty() { identical(@clips, before) }

    next = @split_off(spans[i].end)
    prove is_section(before, next.clips, spans, i + 1)
    sections.push(next)
    _ = @split_off(spans[i].start)
  }

  sections.reverse()
  sections
}

// Takes away everything from an instant on, and returns it.
fn Track.split_off(edit self, at: Instant) -> Track {
  claim are_head_and_tail(old @clips, @clips, result.clips, at.value())

  @cut(at)
  first = @count_ended(at, :just_after)
  spec whole = @clips
  later = @clips.split_off(first)
  proof head_and_tail_share_what_plays(whole, @clips, later, at.value())
  Track { clips: later }
}

// Adds the clips of a track that starts no earlier than this one ends.
fn Track.join(edit self, take later: Track) {
  proved require all_precede(@clips, later.clips)
  claim is_joined(old @clips, old later.clips, @clips)

  @clips.append(take later.clips)
}
