// Which label timecode gives each frame. It's defined by counting up from 00:00:00:00, so that it
// shares no formula with the code.

import ./fraction { Fraction, integer, quotient }

// How many frames a timecode second has, and how many labels drop-frame skips in a minute.
pub spec data Scheme { per_second: Int, skipped: Int }
  where 1 <= per_second <= 100
    and (skipped == 0 or (per_second == 30 and skipped == 2) or (per_second == 60 and skipped == 4))

// It's none if this rate has no timecode of that kind.
pub spec fn scheme_for(rate: Fraction, drop_frame: Bool) -> Scheme? {
  if drop_frame {
    if is_slowed(rate, 30) { return Scheme { per_second: 30, skipped: 2 } }
    if is_slowed(rate, 60) { return Scheme { per_second: 60, skipped: 4 } }
    return none
  }

  whole = if rate.is_integer() { rate.top } else { 1001 * rate.top / (1000 * rate.bottom) }
  if not (1 <= whole <= 100 and (rate.is_integer() or is_slowed(rate, whole))) { return none }
  Scheme { per_second: whole, skipped: 0 }
}

// Whether a rate is 1000/1001 of a whole number.
pub spec fn is_slowed(rate: Fraction, whole: Int) -> Bool {
  1001 * rate.top == 1000 * whole * rate.bottom
}

pub proof fn unslowing(rate: Fraction, unslowed: Fraction) {
  require unslowed == rate.times(quotient(1001, 1000))
  claim if unslowed.is_integer() {
    is_slowed(rate, unslowed.top) and unslowed.top == 1001 * rate.top / (1000 * rate.bottom)
  }

  claim every whole in 1..=100 {
    if is_slowed(rate, whole) { unslowed == integer(whole) }
  } by {
    if is_slowed(rate, whole) {
      fraction.is_quotient(integer(whole), 1001 * rate.top, 1000 * rate.bottom)
    }
  }
}

pub spec data Fields { hours: Int, minutes: Int, seconds: Int, frames: Int }

// Whether each field is in range, and the label isn't skipped.
pub spec fn Scheme.uses(self, label: Fields) -> Bool {
  label.hours >= 0
    and 0 <= label.minutes < 60
    and 0 <= label.seconds < 60
    and 0 <= label.frames < @per_second
    and not (label.minutes % 10 != 0 and label.seconds == 0 and label.frames < @skipped)
}

spec fn Scheme.next(self, label: Fields) -> Fields {
  if label.frames + 1 < @per_second { return Fields { ..label, frames: label.frames + 1 } }
  if label.seconds < 59 {
    return Fields { ..label, seconds: label.seconds + 1, frames: 0 }
  }

  if label.minutes == 59 {
    return Fields { hours: label.hours + 1, minutes: 0, seconds: 0, frames: 0 }
  }

  minutes = label.minutes + 1
  Fields {
    hours: label.hours,
    minutes,
    seconds: 0,
    frames: if minutes % 10 == 0 { 0 } else { @skipped },
  }
}

pub spec fn Scheme.label_of(self, frame: Int) -> Fields {
  opaque

  require frame >= 0
  decreases frame
  claim @uses(result) and @frame_of(result) == frame

  if frame == 0 {
    return Fields { hours: 0, minutes: 0, seconds: 0, frames: 0 }
  }

  before = @label_of(frame - 1)
  @next_is_one_later(before)
  @next(before)
}

// How many labels come before this one, less those that are skipped.
pub spec fn Scheme.frame_of(self, label: Fields) -> Int {
  (3600 * label.hours + 60 * label.minutes + label.seconds) * @per_second
    + label.frames
    - (54 * label.hours + label.minutes - label.minutes / 10) * @skipped
}

proof fn Scheme.next_is_one_later(self, label: Fields) {
  require @uses(label)
  claim @uses(@next(label)) and @frame_of(@next(label)) == @frame_of(label) + 1
}

// Counting reaches every label that's in use.
pub proof fn Scheme.is_counted(self, label: Fields) {
  require @uses(label)
  claim @frame_of(label) >= 0 and @label_of(@frame_of(label)) == label

  @labels_differ(label, @label_of(@frame_of(label)))
}

proof fn Scheme.labels_differ(self, a: Fields, b: Fields) {
  require @uses(a), @uses(b), @frame_of(a) == @frame_of(b)
  claim a == b
}
