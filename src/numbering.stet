// How timecode labels a clock's frames.

import ../proofs/counting { Fields, Scheme, scheme_for }
import ../proofs/fraction { integer }
import ../proofs/timecode_text { frame_in, hours_in, label_in, pair_in, timecode_of, unsigned_in }
import ./rate { Rate }
import ./ratio { Ratio }
import ./whole { Whole }

type FramesPerSecond = Int where 1 <= it <= 100
type TwoDigits = Int where 0 <= it <= 99

// `skipped` is how many labels drop-frame leaves out at the start of each minute but every tenth.
pub type Numbering { per_second: FramesPerSecond, skipped: Int }
  where skipped == 0 or (per_second == 30 and skipped == 2) or (per_second == 60 and skipped == 4)

pub spec fn Numbering.value(self) -> Scheme {
  Scheme { per_second: @per_second, skipped: @skipped }
}

// A frame's place within its hour.
data Label { minutes: TwoDigits, seconds: TwoDigits, frames: TwoDigits }

spec fn Label.at(self, hours: Int) -> Fields {
  Fields { hours, minutes: @minutes, seconds: @seconds, frames: @frames }
}

// It's none if this rate has no timecode of that kind.
pub fn Numbering.of_rate(rate: Rate, drop_frame: Bool) -> Numbering? {
  claim scheme_for(rate.value(), drop_frame)
    == if result is some(numbering) { some(numbering.value()) } else { none }

  // The denominator won't tell which rates are slowed, since 7000/1001 is kept as 1000/143.
  unslowed = rate.per_second.times(speedup)
  proof counting.unslowing(rate.value(), unslowed.value())
  if not drop_frame {
    per_second = try (whole_frames(rate.per_second) else whole_frames(unslowed))
    return Numbering { per_second, skipped: 0 }
  }

  match try whole_frames(unslowed) {
    30 => Numbering { per_second: 30, skipped: 2 }
    60 => Numbering { per_second: 60, skipped: 4 }
    else => none
  }
}

const speedup = Ratio(1001, 1000)

fn whole_frames(rate: Ratio) -> FramesPerSecond? {
  if rate.is_whole() { FramesPerSecond.of(try rate.top.to_int()) } else { none }
}

// How many frames there are in a minute that skips labels, in ten minutes and in an hour.
fn Numbering.per_short_minute(self) -> Int { 60 * @per_second - @skipped }
fn Numbering.per_ten_minutes(self) -> Int { 10 * @per_short_minute() + @skipped }
fn Numbering.per_hour(self) -> Int { 6 * @per_ten_minutes() }

// What comes before the frames.
fn Numbering.mark(self) -> u8 {
  if @skipped > 0 { ';' } else { ':' }
}

pub fn Numbering.write(self, frame: Int) -> Text {
  claim result == timecode_of(@value(), frame)

  // Dividing comes first, since the lowest Int can't be negated.
  hours = (frame / @per_hour()).abs()
  label = @label_in_hour((frame % @per_hour()).abs())
  proof @value().is_counted(label.at(hours))
  prove @value().frame_of(label.at(hours)) == max(frame, -frame)

  Label { minutes, seconds, frames } = label
  sign = if frame < 0 { "-" } else { "" }
  mark = Char(@mark())
  "{sign}{hours.zero_pad(2)}:{minutes.zero_pad(2)}:{seconds.zero_pad(2)}{mark}{frames.zero_pad(2)}"
}

fn Numbering.label_in_hour(self, frame: Int) -> Label {
  proved require 0 <= frame < @per_hour()
  claim @value().uses(result.at(0)) and @value().frame_of(result.at(0)) == frame

  (tens, rest) = (frame / @per_ten_minutes(), frame % @per_ten_minutes())

  // The first minute of the ten is longer than the others, by the labels that they skip.
  units = if rest < @skipped { 0 } else { (rest - @skipped) / @per_short_minute() }
  in_minute = rest - units * @per_short_minute()
  Label {
    minutes: 10 * tens + units,
    seconds: in_minute / @per_second,
    frames: in_minute % @per_second,
  }
}

pub spec fn value_of(number: Whole?) -> Int? {
  if number is some(n) { n.value() } else { none }
}

// The frame that has this timecode, however large it is. It's none for text that no frame has.
pub fn Numbering.read(self, text: Str) -> Whole? {
  claim frame_in(@value(), text) == value_of(result)

  unsigned = text.strip_prefix("-") else return @read_unsigned(text)
  frame = try @read_unsigned(unsigned)
  if frame.sign() == 0 { none } else { frame.negated() }
}

fn Numbering.read_unsigned(self, text: Str) -> Whole? {
  claim unsigned_in(@value(), text) == value_of(result)

  (before, after) = text.cut(':')
  label = try @read_label(try after)
  in_hour = try @frame_in_hour(label)
  hours = try read_hours(before)

  // Every hour has the same number of frames.
  prove @value().frame_of(label.at(hours.value())) == hours.value() * @per_hour() + in_hour
  hours.times(Whole(@per_hour())).plus(Whole(in_hour))
}

// Two digits, or more with no leading zero.
fn read_hours(text: Str) -> Whole? {
  claim hours_in(text) == value_of(result)

  if text.size < 2 or not text[0].is_digit() or (text.size > 2 and text[0] == '0') { return none }
  Whole.parse(text, max_digits: text.size)
}

fn Numbering.read_label(self, text: Str) -> Label? {
  claim label_in(@value(), text) == if result is some(label) { some(label.at(0)) } else { none }

  if text.size != 8 or text[2] != ':' or text[5] != @mark() { return none }
  Label {
    minutes: try two_digits(text[0], text[1]),
    seconds: try two_digits(text[3], text[4]),
    frames: try two_digits(text[6], text[7]),
  }
}

fn two_digits(tens: u8, units: u8) -> TwoDigits? {
  claim result == pair_in(tens, units)

  10 * Int(try tens.to_digit(10)) + Int(try units.to_digit(10))
}

// It's none if a field is too large, or the label is skipped.
fn Numbering.frame_in_hour(self, label: Label) -> Int? {
  claim (result is not none) == @value().uses(label.at(0))
  claim if result is some(frame) { frame == @value().frame_of(label.at(0)) }

  if label.minutes >= 60 or label.seconds >= 60 or label.frames >= @per_second { return none }
  (tens, units) = (label.minutes / 10, label.minutes % 10)
  in_minute = label.seconds * @per_second + label.frames
  if units > 0 and in_minute < @skipped { return none }
  tens * @per_ten_minutes() + units * @per_short_minute() + in_minute
}
