import ../tests/helpers { audio, ntsc }

fn frames(start: Int, end: Int) -> Span { Span.from_counts(start, end, ntsc) }
fn samples(start: Int, end: Int) -> Span { Span.from_counts(start, end, audio) }

test "a span can be empty, but can't run backward" {
  expect frames(3, 3).is_empty() and not frames(3, 4).is_empty()
  expect frames(4, 3) fails EndsBeforeStart {}
  expect Span(Instant(1602, audio), Instant(1, ntsc)) fails EndsBeforeStart {}
  expect Span.between(Instant(4, ntsc), Instant(3, ntsc)) == frames(3, 4)
}

test "a span has its start and not its end" {
  expect frames(0, 5).contains(Instant.zero()) and frames(0, 5).contains(Instant(8007, audio))
  expect not frames(0, 5).contains(Instant(each(-1, 8008), audio))
  expect "{frames(0, 30)}" == "0s..1001/1000s"
}

test "spans compare and move across rates" {
  expect frames(5, 10) == samples(8008, 16_016)
  expect frames(5, 10).length() == Length(8008, audio)
  expect frames(5, 10).plus(Length(-8008, audio)) == frames(0, 5)
  expect frames(1, 2).compare(samples(1602, 1603)) == -1
  expect frames(0, 1).compare(samples(0, 1601)) == 1
  expect frames(0, 5).compare(samples(0, 8008)) == 0
}

test "spans that touch can be joined, and don't overlap" {
  (video, sound) = (frames(0, 5), samples(8008, 9000))
  expect video.touches(sound) and sound.touches(video)
  expect video.overlap(sound) is none
  expect video.joined(sound) == samples(0, 9000) and sound.joined(video) == samples(0, 9000)
}

test "joining empty spans leaves them where they were" {
  expect frames(5, 5).joined(samples(8008, 8008)) == frames(5, 5)
  expect frames(5, 5).joined(frames(0, 5)) == frames(0, 5)
  expect frames(5, 5).joined(frames(6, 6)) is none
}

test "a fraction of a sample is still a gap, or an overlap" {
  expect not frames(0, 1).touches(samples(each(1601, 1602), 2000))
  expect frames(0, 1).joined(samples(1602, 2000)) is none
  expect frames(0, 1).overlap(samples(1601, 2000)) == Span(Instant(1601, audio), Instant(1, ntsc))
  expect frames(0, 5).overlap(samples(1, 2)) == samples(1, 2)
  expect frames(0, 5).joined(samples(1, 2)) == frames(0, 5)
}
