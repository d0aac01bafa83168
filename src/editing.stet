// Changes a track. Nothing here rounds, so no edit can fail.

part of track

// Splits the clip at this instant in two. At an edge, or where nothing plays, it changes nothing.
pub fn Track.cut(edit self, at: Instant) {
  index = @count_ended(at, :just_after)
  placed = @clips.get(index) else return
  if not placed.span.start.is_before(at) { return }

  (head, tail) = (placed.piece(placed.span.start, at), placed.piece(at, placed.span.end))
  @clips[index] = head
  @clips.insert(index + 1, tail)
}

// Clears a span, and moves nothing.
pub fn Track.lift(edit self, span: Span) {
  if span.is_empty() { return }

  @cut(span.start)
  @cut(span.end)
  @clips.remove_range(@count_ended(span.start, :just_after), @count_ended(span.end, :just_after))
}

// Clears a span, and moves everything after it earlier by its length.
pub fn Track.remove(edit self, span: Span) {
  if span.is_empty() { return }

  @lift(span)
  @move_from(span.end, span.start.since(span.end))
}

// Puts a clip at an instant, in place of whatever played during it.
pub fn Track.overwrite(edit self, take clip: Clip, at: Instant) {
  placed = PlacedClip(clip, at)
  @lift(placed.span)
  @fill(placed)
}

// Puts a clip at an instant, and moves everything from then on later by the time that it takes.
pub fn Track.insert(edit self, take clip: Clip, at: Instant) {
  placed = PlacedClip(clip, at)
  @cut(at)
  @move_from(at, placed.span.length())
  @fill(placed)
}

// Adds a clip where nothing plays.
fn Track.fill(edit self, take placed: PlacedClip) {
  @clips.insert(@count_ended(placed.span.start, :just_after), placed)
}

// Moves each clip that starts at or after an instant.
fn Track.move_from(edit self, from: Instant, offset: Length) {
  for i in @count_ended(from, :just_after)..@clips.size { @clips[i].move(offset) }
}
