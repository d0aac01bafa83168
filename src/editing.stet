// Changes a track. Nothing here rounds, so no edit can fail.

part of track

// Splits the clip at this instant in two. At an edge, or where nothing plays, it changes nothing.
pub fn Track.cut(edit self, at: Instant) {
  index = @count_ended(at, :just_after)
  placed = @clips.get(index) else return
  if not placed.span.start.is_before(at) { return }

  (head, tail) = (placed.piece(placed.span.start, at), placed.piece(at, placed.span.end))
  @clips[index] = head
  @clips.insert(index + 1, tail)
}
