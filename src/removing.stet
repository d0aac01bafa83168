// Removes many spans from a track, and moves each clip just once.

part of track

// Removes the time that any of these spans covers. They may come in any order and may overlap, and
// each is given by where it is before the edit.
pub fn Track.remove_all(edit self, spans: [Span]) {
  cleared = union(spans)
  var parts = @split_around(cleared)
  var shift = Shift(Instant.zero(), Instant.zero())
  for span in cleared {
    var next = parts.pop() else panic("a part follows each span")
    shift.take_off(span.length())
    next.move_by(edit shift, from: span.end)
    @join(next)
  }
}

// Keeps what's before the first span. Returns what's between each span and the next, last first.
fn Track.split_around(edit self, spans: [Span]) -> List<Track> {
  var parts = List<Track>()
  for i in reverse 0..spans.size {
    parts.push(@split_off(spans[i].end))
    _ = @split_off(spans[i].start)
  }

  parts
}

// Takes away everything from an instant on, and returns it.
fn Track.split_off(edit self, at: Instant) -> Track {
  @cut(at)
  first = @count_ended(at, :just_after)
  Track { clips: @clips.split_off(first) }
}

// Adds the clips of a track that starts no earlier than this one ends.
fn Track.join(edit self, take later: Track) { @clips.append(take later.clips) }
