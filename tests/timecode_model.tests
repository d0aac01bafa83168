// Compares timecode with a plain model, which follows the rules for timecode in README.md and
// NOTES.md, and shares no code with Numbering. The model goes through the labels in order, and
// gives each one that isn't skipped to the next frame.

import timebase { Instant, InvalidTimecode, Length, Rate, Ratio, TickClock, TooLarge }

table Format     | ticks: Int | seconds: Int | labels: Int | skipped: Int {
  slowest        | 1          | 1            | 1           | 0
  slowed_seven   | 7000       | 1001         | 7           | 0
  pal            | 25         | 1            | 25          | 0
  ntsc           | 30_000     | 1001         | 30          | 0
  ntsc_drop      | 30_000     | 1001         | 30          | 2
  fast_ntsc_drop | 60_000     | 1001         | 60          | 4
}

fn Format.clock(self, origin: Int = 0) -> TickClock {
  TickClock(Rate(@ticks, @seconds), Instant(origin, Rate(48_000)))
}

fn Format.is_drop_frame(self) -> Bool { @skipped > 0 }

fn Format.label(self, second: Int, frames: Int) -> Text {
  fields = [second / 3600, second / 60 % 60, second % 60].map(field => field.zero_pad(2))
  fields.join(":") + (if @is_drop_frame() { ";" } else { ":" }) + frames.zero_pad(2)
}

fn Format.skips(self, second: Int, frames: Int) -> Bool {
  second % 60 == 0 and not [0, 10, 20, 30, 40, 50].has(second / 60 % 60) and frames < @skipped
}

test "each label is the next frame's or is skipped, until past the first hour" {
  format = each(Format.all)
  clock = format.clock(origin: 7)
  var frame = 0
  for second in 0..62 * 60 {
    for frames in 0..format.labels {
      text = format.label(second, frames)
      if format.skips(second, frames) {
        expect clock.read_timecode(text) fails InvalidTimecode {}
        continue
      }

      // Every label is counted, and those on each side of a minute's start are tried.
      if second % 60 is 0 | 59 {
        expect clock.timecode(clock.instant(frame), format.is_drop_frame()).text == text
        expect clock.read_timecode(text) == clock.instant(frame)
      }

      frame += 1
    }
  }
}

test "any instant's timecode reads back as its frame's start, and says how far that is" (
  format: Format,
  origin: i32,
  frame: Int,
  part: u8,
) {
  clock = format.clock(origin)
  instant = clock.instant(frame).plus(Length.from_ticks(Ratio(part, 256), clock.rate))
  timecode = clock.timecode(instant, format.is_drop_frame())
  expect clock.read_timecode(timecode.text) == clock.instant(frame)
  expect timecode.error == Length.from_ticks(Ratio(-Int(part), 256), clock.rate)
  expect timecode.is_exact() == (part == 0)
}

test "a text that's one character off is refused, or is another frame's timecode" (
  frame: i32,
  drop_frame: Bool,
) {
  clock = Format.ntsc.clock()
  text = clock.timecode(clock.instant(frame), drop_frame).text
  for at in 0..text.size {
    for put in ["", "0", "1", "3", "6", "9", "-", "+", ":", ";", " "] {
      for changed in [text[..at] + put + text[at..], text[..at] + put + text[at + 1..]] {
        instant = clock.read_timecode(changed) catch InvalidTimecode(_) { continue }
        expect clock.timecode(instant, drop_frame: changed.has(';')).text == changed
      }
    }
  }
}
