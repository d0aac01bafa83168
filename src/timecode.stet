// Timecode, which names a clock's ticks in hours, minutes, seconds and frames.

part of tick_clock

// The clock is at fault, since its rate has no timecode of the kind that was asked for.
pub data NoTimecode { rate: Rate, drop_frame: Bool }

pub NoTimecode is Shown {
  fn text(self) -> Text {
    kind = if @drop_frame { "drop-frame timecode" } else { "timecode" }
    "a clock of {@rate} a second has no {kind}"
  }
}

// The text is at fault, since no frame of the clock has it as its timecode.
pub data InvalidTimecode {}

pub InvalidTimecode is Shown {
  fn text(self) -> Text { "that isn't the timecode of any frame of this clock" }
}

pub spec fn TickClock.has_timecode(self, drop_frame: Bool) -> Bool {
  scheme_for(@rate.value(), drop_frame) is not none
}

pub spec fn TickClock.is_timecode(self, text: [u8], frame: Int, drop_frame: Bool) -> Bool {
  scheme_for(@rate.value(), drop_frame) is some(scheme) and text == timecode_of(scheme, frame)
}

// The frame that has this timecode, of either kind, if any does.
pub spec fn TickClock.frame_named(self, text: [u8]) -> Int? {
  claim if result is some(frame) { @is_timecode(text, frame, text.has(';')) }

  frame_in(try scheme_for(@rate.value(), text.has(';')), text)
}

pub proof fn TickClock.timecode_names_its_frame(self, text: [u8], frame: Int, drop_frame: Bool) {
  require @is_timecode(text, frame, drop_frame)
  claim @frame_named(text) == frame and text.has(';') == drop_frame

  if scheme_for(@rate.value(), drop_frame) is some(scheme) {
    timecode_text.reads_back(scheme, frame)
  }
}

// A frame's timecode, such as "01:00:05:12", and how far an instant moved to get it. The error is
// the start of the frame minus the instant, so it's never positive. This isn't `Shown` as its text,
// since printing it would then hide the error.
pub data Timecode { text: Text, error: Length }

pub fn Timecode.is_exact(self) -> Bool {
  claim result == (@error.value() == integer(0))

  @error.seconds.sign() == 0
}

// The timecode of the frame in which this instant falls. A frame is one tick, and lasts until the
// next. Drop-frame has a semicolon before the frames.
pub fn TickClock.timecode(self, instant: Instant, drop_frame: Bool = false) -> Timecode
    fails NoTimecode | TooLarge {
  spec frame = @tick_for(instant, :floor)

  claim (fails NoTimecode) == not @has_timecode(drop_frame)
  claim succeeds == (@has_timecode(drop_frame) and fits_int(frame))
  claim if succeeds { @is_timecode(result.text, frame, drop_frame) }
  claim if succeeds {
    result.error.value() == @time_of(frame).minus(instant.value())
  }

  claim if fails NoTimecode(e) { e == NoTimecode { rate: @rate, drop_frame } }
  claim if fails TooLarge(e) { e.count.value() == frame }

  numbering = @numbering(drop_frame)
  ticks = @ticks(instant)
  count = to_count(round(ticks, :floor))

  // `@round` gives the same error, but takes longer to work it out from the two instants.
  proof @position_is_undone(instant.value())
  proof @time_between(integer(count), ticks.value())
  error = Length.from_ticks(Ratio.from_int(count).minus(ticks), @rate)
  Timecode { text: numbering.write(count), error }
}

// When the frame that has this timecode starts. Text with a semicolon is taken as drop-frame, and
// only text that could have been written for this clock is accepted.
pub fn TickClock.read_timecode(self, text: Str) -> Instant
    fails NoTimecode | InvalidTimecode | TooLarge {
  spec drop_frame = text.has(';')
  spec named = @frame_named(text)

  claim (fails NoTimecode) == not @has_timecode(drop_frame)
  claim (fails InvalidTimecode) == (@has_timecode(drop_frame) and named is none)
  claim succeeds == (named is some(number) and fits_int(number))
  claim if succeeds { named is some(number) and result.value() == @time_of(number) }
  claim if fails NoTimecode(e) { e == NoTimecode { rate: @rate, drop_frame } }
  claim if fails TooLarge(e) { named == e.count.value() }

  frame = @numbering(drop_frame: text.has(';')).read(text) else fail InvalidTimecode {}
  @instant(to_count(frame))
}

fn TickClock.numbering(self, drop_frame: Bool) -> Numbering fails NoTimecode {
  Numbering.of_rate(@rate, drop_frame) else fail NoTimecode { rate: @rate, drop_frame }
}
