// How timecode labels a clock's frames.

import ./rate { Rate }
import ./ratio { Ratio }
import ./whole { Whole }

type FramesPerSecond = Int where 1 <= it <= 100

// `skipped` is how many labels drop-frame leaves out at the start of each minute but every tenth.
pub type Numbering { per_second: FramesPerSecond, skipped: Int }
  where skipped == 0 or (per_second == 30 and skipped == 2) or (per_second == 60 and skipped == 4)

// A frame's place within its hour.
data Label { minutes: Int, seconds: Int, frames: Int }

// It's none if this rate has no timecode of that kind.
pub fn Numbering.of_rate(rate: Rate, drop_frame: Bool) -> Numbering? {
  // The denominator won't tell which rates are slowed, since 7000/1001 is kept as 1000/143.
  unslowed = rate.per_second.times(Ratio.from_int(1001)).over(Ratio.from_int(1000))
  if not drop_frame {
    per_second = try (whole_frames(rate.per_second) else whole_frames(unslowed))
    return Numbering { per_second, skipped: 0 }
  }

  match try whole_frames(unslowed) {
    30 => Numbering { per_second: 30, skipped: 2 }
    60 => Numbering { per_second: 60, skipped: 4 }
    else => none
  }
}

fn whole_frames(rate: Ratio) -> FramesPerSecond? {
  if rate.bottom.to_int() == 1 { FramesPerSecond.of(try rate.top.to_int()) } else { none }
}

// How many frames there are in a minute that skips labels, in ten minutes and in an hour.
fn Numbering.per_short_minute(self) -> Int { 60 * @per_second - @skipped }
fn Numbering.per_ten_minutes(self) -> Int { 10 * @per_short_minute() + @skipped }
fn Numbering.per_hour(self) -> Int { 6 * @per_ten_minutes() }

pub fn Numbering.write(self, frame: Int) -> Text {
  // Dividing comes first, since the lowest Int can't be negated.
  hours = (frame / @per_hour()).abs()
  Label { minutes, seconds, frames } = @label_in_hour((frame % @per_hour()).abs())
  sign = if frame < 0 { "-" } else { "" }
  mark = if @skipped > 0 { ";" } else { ":" }
  "{sign}{hours.zero_pad(2)}:{minutes.zero_pad(2)}:{seconds.zero_pad(2)}{mark}{frames.zero_pad(2)}"
}

fn Numbering.label_in_hour(self, frame: Int) -> Label {
  (tens, rest) = (frame / @per_ten_minutes(), frame % @per_ten_minutes())

  // The first minute of the ten is longer than the others, by the labels that they skip.
  units = if rest < @skipped { 0 } else { (rest - @skipped) / @per_short_minute() }
  in_minute = rest - units * @per_short_minute()
  Label {
    minutes: 10 * tens + units,
    seconds: in_minute / @per_second,
    frames: in_minute % @per_second,
  }
}
