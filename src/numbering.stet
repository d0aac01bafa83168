// How timecode labels a clock's frames.

import ./rate { Rate }
import ./ratio { Ratio }
import ./whole { Whole }

type FramesPerSecond = Int where 1 <= it <= 100

pub type Numbering { per_second: FramesPerSecond }

// A frame's place within its hour.
data Label { minutes: Int, seconds: Int, frames: Int }

// It's none if this rate has no timecode.
pub fn Numbering.of_rate(rate: Rate) -> Numbering? {
  // The denominator won't tell which rates are slowed, since 7000/1001 is kept as 1000/143.
  unslowed = rate.per_second.times(Ratio.from_int(1001)).over(Ratio.from_int(1000))
  per_second = try (whole_frames(rate.per_second) else whole_frames(unslowed))
  Numbering { per_second }
}

fn whole_frames(rate: Ratio) -> FramesPerSecond? {
  if rate.bottom.to_int() == 1 { FramesPerSecond.of(try rate.top.to_int()) } else { none }
}

fn Numbering.per_minute(self) -> Int { 60 * @per_second }
fn Numbering.per_hour(self) -> Int { 60 * @per_minute() }

pub fn Numbering.write(self, frame: Int) -> Text {
  // Dividing comes first, since the lowest Int can't be negated.
  hours = (frame / @per_hour()).abs()
  Label { minutes, seconds, frames } = @label_in_hour((frame % @per_hour()).abs())
  sign = if frame < 0 { "-" } else { "" }
  "{sign}{hours.zero_pad(2)}:{minutes.zero_pad(2)}:{seconds.zero_pad(2)}:{frames.zero_pad(2)}"
}

fn Numbering.label_in_hour(self, frame: Int) -> Label {
  seconds = frame / @per_second
  Label { minutes: seconds / 60, seconds: seconds % 60, frames: frame % @per_second }
}
