import ../tests/helpers { audio, ntsc }
import ./ratio { Ratio }

test "instants compare and move across rates" {
  expect Instant(5, ntsc) == Instant(8008, audio)
  expect Instant(1601, audio).is_before(Instant(1, ntsc))
  expect not Instant(5, ntsc).is_before(Instant(8008, audio))
  expect Instant(1602, audio).compare(Instant(1, ntsc)) == 1
  expect Instant(2, ntsc).plus(Length(8008, audio)) == Instant(7, ntsc)
  expect Instant(5, ntsc).minus(Length(8008, audio)) == Instant.zero()
  expect Instant(2, ntsc).since(Instant(8008, audio)) == Length(-3, ntsc)
  expect "{Instant(-1, ntsc)}" == "-1001/30000s"
}

test "an instant between two ticks says so" {
  expect Instant(10, ntsc).count(audio) == 16_016
  expect Instant(1, ntsc).count(audio) fails Inexact { ticks: Ratio(8008, 5) }
  expect Instant(-1, audio).round(ntsc, :floor)
    == Rounded { count: -1, error: Length(1, audio).minus(Length(1, ntsc)) }
  expect Instant(1, ntsc).common_rate(Instant(1, audio)) == Rate(240_000)
}

test "a date in nanoseconds mixes with CD audio, though their common count needs 70 bits" {
  (nanoseconds, cd) = (Rate(1_000_000_000), Rate(44_100))
  start = Instant(1_799_193_600_000_000_001, nanoseconds)
  later = start.plus(Length(1, cd))
  expect later.since(start).count(cd) == 1
  expect later.round(nanoseconds, :nearest).count == 1_799_193_600_000_022_677
  expect later.count(nanoseconds.common(cd)) fails TooLarge(e)
    and "{e.count}" == "793444377600010000441"
}
