// How a frame's timecode is written, and the proof that reading undoes writing.

import ./counting { Fields, Scheme }

pub spec fn timecode_of(scheme: Scheme, frame: Int) -> [u8] {
  if frame < 0 {
    "-" + spelled(scheme, scheme.label_of(-frame))
  } else {
    spelled(scheme, scheme.label_of(frame))
  }
}

pub spec fn spelled(scheme: Scheme, label: Fields) -> [u8] {
  zero_padded(label.hours, 2) + ":" + after_hours(scheme, label)
}

pub spec fn after_hours(scheme: Scheme, label: Fields) -> [u8] {
  (minutes, seconds) = (zero_padded(label.minutes, 2), zero_padded(label.seconds, 2))
  minutes + ":" + seconds + [mark_of(scheme)] + zero_padded(label.frames, 2)
}

pub spec fn mark_of(scheme: Scheme) -> u8 {
  if scheme.skipped > 0 { ';' } else { ':' }
}

// The frame that has this timecode. It's defined by its claim and `reads_back`, and the body shows
// how to find it.
pub spec fn frame_in(scheme: Scheme, text: [u8]) -> Int? {
  claim if result is some(frame) { text == timecode_of(scheme, frame) }

  if not text.starts_with("-") { return unsigned_in(scheme, text) }
  frame = try unsigned_in(scheme, text[1..])
  if frame == 0 { none } else { -frame }
}

pub spec fn unsigned_in(scheme: Scheme, text: [u8]) -> Int? {
  opaque

  claim if result is some(frame) {
    frame >= 0 and text == spelled(scheme, scheme.label_of(frame))
  }

  (before, after) = text.cut(':')
  rest = try after
  in_hour = try label_in(scheme, rest)
  label = Fields { ..in_hour, hours: try hours_in(before) }
  if not scheme.uses(label) { return none }
  cut_is(text, ':')
  scheme.is_counted(label)
  scheme.frame_of(label)
}

pub spec fn hours_in(text: [u8]) -> Int? {
  opaque

  claim if result is some(hours) { hours >= 0 and text == zero_padded(hours, 2) }

  if text.size < 2 or (text.size > 2 and text[0] == '0') { return none }
  if not every c in text { '0' <= c <= '9' } { return none }
  if text.size == 2 { pair_is_padded(text[0], text[1]) } else { one_decimal(text) }
  value_of_digits(text, 10)
}

// The label in hour 0 whose minutes, seconds and frames are in this text.
pub spec fn label_in(scheme: Scheme, text: [u8]) -> Fields? {
  opaque

  claim if result is some(label) { label.hours == 0 and text == after_hours(scheme, label) }

  if text.size != 8 or text[2] != ':' or text[5] != mark_of(scheme) { return none }
  Fields {
    hours: 0,
    minutes: try pair_in(text[0], text[1]),
    seconds: try pair_in(text[3], text[4]),
    frames: try pair_in(text[6], text[7]),
  }
}

pub spec fn pair_in(tens: u8, units: u8) -> Int? {
  claim if result is some(n) { zero_padded(n, 2) == [tens, units] }

  if not ('0' <= tens <= '9' and '0' <= units <= '9') { return none }
  pair_is_padded(tens, units)
  10 * digit_of(tens) + digit_of(units)
}

proof fn pair_is_padded(tens: u8, units: u8) {
  require '0' <= tens <= '9', '0' <= units <= '9'
  claim zero_padded(10 * digit_of(tens) + digit_of(units), 2) == [tens, units]
  claim value_of_digits([tens, units], 10) == 10 * digit_of(tens) + digit_of(units)
}

pub proof fn reads_back(scheme: Scheme, frame: Int) {
  claim frame_in(scheme, timecode_of(scheme, frame)) == frame
  claim timecode_of(scheme, frame).has(';') == (scheme.skipped > 0)

  label = scheme.label_of(max(frame, -frame))
  label_reads_back(scheme, label)
}

proof fn label_reads_back(scheme: Scheme, label: Fields) {
  require scheme.uses(label)
  claim unsigned_in(scheme, spelled(scheme, label)) == scheme.frame_of(label)
  claim not spelled(scheme, label).starts_with("-")
  claim spelled(scheme, label).has(';') == (scheme.skipped > 0)

  (minutes, seconds, frames) =
    (pair_of(label.minutes), pair_of(label.seconds), pair_of(label.frames))
  hours = zero_padded(label.hours, 2)
  rest = [minutes.0, minutes.1, ':', seconds.0, seconds.1, mark_of(scheme), frames.0, frames.1]
  prove spelled(scheme, label) == hours + [':'] + rest
  prove label_in(scheme, rest) == Fields { ..label, hours: 0 }
  hours_read_back(label.hours)
  cut_join(hours, ':', rest)
}

spec fn pair_of(n: Int) -> (u8, u8) {
  require 0 <= n <= 99
  claim pair_in(result.0, result.1) == n and zero_padded(n, 2) == [result.0, result.1]

  (u8('0' + n / 10), u8('0' + n % 10))
}

proof fn hours_read_back(hours: Int) {
  require hours >= 0
  claim hours_in(zero_padded(hours, 2)) == hours
  claim every c in zero_padded(hours, 2) { '0' <= c <= '9' }
}
