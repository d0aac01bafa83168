// Timecode, which names a clock's ticks in hours, minutes, seconds and frames.

part of tick_clock

// The clock is at fault, since its rate has no timecode.
pub data NoTimecode { rate: Rate }

pub NoTimecode is Shown {
  fn text(self) -> Text { "a clock of {@rate} a second has no timecode" }
}

// The timecode of the frame in which this instant falls, such as "01:00:05:12". A frame is one
// tick, and lasts until the next.
pub fn TickClock.timecode(self, instant: Instant) -> Text fails NoTimecode | TooLarge {
  numbering = Numbering.of_rate(@rate) else fail NoTimecode { rate: @rate }
  numbering.write(to_count(round(@ticks(instant), :floor)))
}
