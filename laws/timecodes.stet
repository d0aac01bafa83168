// Rule 11: each frame has its own timecode, which reads back. Rule 2: a timecode gives its error.

part of proved

// That's so even if one is drop-frame and the other isn't.
pub fn no_two_frames_share_a_timecode(
  clock: TickClock,
  a: Int,
  b: Int,
  a_drops: Bool,
  b_drops: Bool,
) -> Bool {
  proved require clock.has_timecode(a_drops) and clock.has_timecode(b_drops)
  claim succeeds and result

  proof clock.position_is_undone(integer(a))
  proof clock.position_is_undone(integer(b))
  (first, second) =
    (clock.timecode(clock.instant(a), a_drops).text, clock.timecode(clock.instant(b), b_drops).text)
  proof clock.timecode_names_its_frame(first, a, a_drops)
  proof clock.timecode_names_its_frame(second, b, b_drops)
  (first == second) == (a == b and a_drops == b_drops)
}

pub fn a_timecode_reads_back_as_the_start_of_its_frame(
  clock: TickClock,
  instant: Instant,
  drop_frame: Bool,
) -> Bool {
  proved require clock.has_timecode(drop_frame) and fits_int(clock.tick_for(instant, :floor))
  claim succeeds and result

  text = clock.timecode(instant, drop_frame).text
  frame = clock.round(instant, :floor).count
  proof clock.timecode_names_its_frame(text, frame, drop_frame)
  clock.read_timecode(text).compare(clock.instant(frame)) == 0
}

// The text and the error lead back to the instant, so no two instants get the same answer.
pub fn a_timecode_says_how_far_it_moved(
  clock: TickClock,
  instant: Instant,
  drop_frame: Bool,
) -> Bool {
  proved require clock.has_timecode(drop_frame) and fits_int(clock.tick_for(instant, :floor))
  claim succeeds and result

  timecode = clock.timecode(instant, drop_frame)
  proof clock.timecode_names_its_frame(timecode.text, clock.tick_for(instant, :floor), drop_frame)
  start = clock.read_timecode(timecode.text)
  proof algebra.difference_has_the_order(start.value(), instant.value())
  proof algebra.adding_a_difference(instant.value(), start.value())
  timecode.is_exact() == (start.compare(instant) == 0)
    and instant.plus(timecode.error).compare(start) == 0
}

pub fn only_text_that_could_be_written_is_read(clock: TickClock, text: Str) -> Bool {
  claim succeeds and result

  start = clock.read_timecode(text) catch _ { return true }
  proof if clock.frame_named(text) is some(frame) { clock.position_is_undone(integer(frame)) }
  clock.timecode(start, drop_frame: text.has(';')).text == text
}
