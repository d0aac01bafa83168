// How a frame's timecode is written.

import ./counting { Fields, Scheme }

pub spec fn timecode_of(scheme: Scheme, frame: Int) -> [u8] {
  if frame < 0 {
    "-" + spelled(scheme, scheme.label_of(-frame))
  } else {
    spelled(scheme, scheme.label_of(frame))
  }
}

pub spec fn spelled(scheme: Scheme, label: Fields) -> [u8] {
  zero_padded(label.hours, 2)
    + ":"
    + zero_padded(label.minutes, 2)
    + ":"
    + zero_padded(label.seconds, 2)
    + [mark_of(scheme)]
    + zero_padded(label.frames, 2)
}

pub spec fn mark_of(scheme: Scheme) -> u8 {
  if scheme.skipped > 0 { ';' } else { ':' }
}
