// Worked examples of timecode, through the public calls.

import timebase {
  Instant, InvalidTimecode, Length, NoTimecode, Rate, Ratio, TickClock, Timecode, TooLarge,
}
import ./helpers {
  audio, audio_clock, fast_ntsc_clock, ntsc_clock, pal, pal_clock, seconds, slowed_film,
  slowed_film_clock,
}

fn expect_timecode(clock: TickClock, frame: Int, text: Str) {
  expect clock.timecode(clock.instant(frame), drop_frame: text.has(';'))
    == Timecode { text, error: Length.zero() }
  expect clock.read_timecode(text) == clock.instant(frame)
}

test "frames are counted in hours, minutes, seconds and frames" {
  expect_timecode(pal_clock, 0, "00:00:00:00")
  expect_timecode(pal_clock, 24, "00:00:00:24")
  expect_timecode(pal_clock, 25, "00:00:01:00")
  expect_timecode(pal_clock, 90_137, "01:00:05:12")
  expect_timecode(TickClock(Rate(1)), 61, "00:01:01:00")
  expect_timecode(TickClock(Rate(100)), 199, "00:00:01:99")
}

test "hours never wrap, and frames before the origin have a minus sign" {
  expect_timecode(pal_clock, 2_160_000, "24:00:00:00")
  expect_timecode(pal_clock, 9_000_000, "100:00:00:00")
  expect_timecode(pal_clock, -1, "-00:00:00:01")
  expect_timecode(pal_clock, -90_137, "-01:00:05:12")
}

test "a slowed rate has the frames a second of its whole number" {
  expect slowed_film_clock.instant(86_400) == Instant(18_018, Rate(5))
  expect_timecode(slowed_film_clock, 86_400, "01:00:00:00")
  expect_timecode(ntsc_clock, 1800, "00:01:00:00")
  expect_timecode(ntsc_clock, 107_892, "00:59:56:12")
}

test "each whole rate up to 100 has timecode, slowed or not" {
  whole = each(1..=100)
  clock = TickClock(each(Rate(whole), Rate(1000 * whole, 1001)))
  expect_timecode(clock, whole, "00:00:01:00")
}

test "drop-frame skips two labels at 30,000 in 1,001 seconds, except in every tenth minute" {
  expect_timecode(ntsc_clock, 0, "00:00:00;00")
  expect_timecode(ntsc_clock, 1799, "00:00:59;29")
  expect_timecode(ntsc_clock, 1800, "00:01:00;02")
  expect_timecode(ntsc_clock, 17_981, "00:09:59;29")
  expect_timecode(ntsc_clock, 17_982, "00:10:00;00")
  expect_timecode(ntsc_clock, 107_892, "01:00:00;00")
  expect_timecode(ntsc_clock, -1800, "-00:01:00;02")
}

test "drop-frame skips four labels at 60,000 in 1,001 seconds" {
  expect_timecode(fast_ntsc_clock, 3599, "00:00:59;59")
  expect_timecode(fast_ntsc_clock, 3600, "00:01:00;04")
  expect_timecode(fast_ntsc_clock, 35_964, "00:10:00;00")
}

test "drop-frame is only given on request" {
  expect ntsc_clock.timecode(ntsc_clock.instant(1800)).text == "00:01:00:00"
}

test "a frame lasts until the next, on both sides of the origin" {
  sample = Length(1, audio)
  expect pal_clock.timecode(pal_clock.instant(1).minus(sample)).text == "00:00:00:00"
  expect pal_clock.timecode(pal_clock.instant(1).plus(sample)).text == "00:00:00:01"
  expect pal_clock.timecode(pal_clock.instant(0).minus(sample)).text == "-00:00:00:01"
  expect pal_clock.timecode(pal_clock.instant(-1).minus(sample)).text == "-00:00:00:02"
}

fn described(timecode: Timecode) -> Text {
  "{timecode.text} {if timecode.is_exact() { "exact" } else { "inexact" }} {timecode.error}"
}

test "a timecode says whether it's exact, and gives its frame's start less the instant" {
  expect described(pal_clock.timecode(seconds(1))) == "00:00:01:00 exact 0s"
  expect described(pal_clock.timecode(seconds(-1, 25))) == "-00:00:00:01 exact 0s"
  expect described(pal_clock.timecode(seconds(103, 100))) == "00:00:01:00 inexact -3/100s"
  expect described(pal_clock.timecode(seconds(-1, 100))) == "-00:00:00:01 inexact -3/100s"

  tape = TickClock(Rate(25), origin: seconds(-36_000))
  expect described(tape.timecode(seconds(1, 48_000))) == "10:00:00:00 inexact -1/48000s"
}

test "drop-frame changes the label, and not the error" {
  expect described(ntsc_clock.timecode(seconds(60), drop_frame: true))
    == "00:00:59;28 inexact -101/15000s"
  expect described(ntsc_clock.timecode(seconds(60))) == "00:00:59:28 inexact -101/15000s"
  expect described(ntsc_clock.timecode(seconds(3003, 50), drop_frame: true))
    == "00:01:00;02 exact 0s"
}

test "a whole number of seconds is inexact at a slowed rate, on both sides of the origin" {
  expect described(slowed_film_clock.timecode(seconds(3600))) == "00:59:56:09 inexact -229/8000s"
  expect described(fast_ntsc_clock.timecode(seconds(-60), drop_frame: true))
    == "-00:00:59;57 inexact -199/20000s"
}

test "timecode counts from the clock's origin" {
  tape = TickClock(Rate(25), origin: Instant(-36_000, Rate(1)))
  expect tape.timecode(Instant.zero()).text == "10:00:00:00"
  expect tape.timecode(Instant(96_000, audio)).text == "10:00:02:00"
  expect tape.read_timecode("10:00:00:00") == Instant.zero()
  expect tape.read_timecode("10:00:02:00") == Instant(96_000, audio)
}

test "any other clock is refused" {
  rate = each(audio, Rate(2997, 100), Rate(101), Rate(101_000, 1001), Rate(1, 2), Rate(25, 2))
  drop_frame = each(false, true)
  expect TickClock(rate).timecode(Instant.zero(), drop_frame) fails NoTimecode(e)
    and e == NoTimecode { rate, drop_frame }
  expect TickClock(rate).read_timecode("00:00:00:00") fails NoTimecode { .. }
}

test "drop-frame is refused at any other rate" {
  clock = TickClock(each(Rate(30), Rate(60), slowed_film, Rate(90_000, 1001)))
  expect clock.timecode(Instant.zero(), drop_frame: true) fails NoTimecode { drop_frame: true, .. }
  expect clock.read_timecode("00:00:00;00") fails NoTimecode { drop_frame: true, .. }
}

test "a refusal says what's wrong" {
  expect audio_clock.timecode(Instant.zero()) fails NoTimecode(e)
    and "{e}" == "a clock of 48000 a second has no timecode"
  expect slowed_film_clock.timecode(Instant.zero(), drop_frame: true) fails NoTimecode(e)
    and "{e}" == "a clock of 24000/1001 a second has no drop-frame timecode"
  expect pal_clock.read_timecode("") fails InvalidTimecode(e)
    and "{e}" == "that isn't the timecode of any frame of this clock"
}

test "each frame that fits an Int has a timecode, and the next is too large" {
  expect_timecode(pal_clock, Int.max_value(), "102481911520608:37:12:07")
  expect_timecode(pal_clock, Int.min_value(), "-102481911520608:37:12:08")

  frame = Length(1, pal)
  (late, early) = (
    pal_clock.instant(Int.max_value()).plus(frame),
    pal_clock.instant(Int.min_value()).minus(frame),
  )
  expect pal_clock.timecode(late) fails TooLarge(e) and "{e.count}" == "9223372036854775808"
  expect pal_clock.timecode(early) fails TooLarge(e) and "{e.count}" == "-9223372036854775809"
  expect audio_clock.timecode(late) fails NoTimecode { .. }
}

test "the highest frame lasts until the next, and just before the lowest is too large" {
  half_a_frame = Length(1, Rate(50))
  expect described(pal_clock.timecode(pal_clock.instant(Int.max_value()).plus(half_a_frame)))
    == "102481911520608:37:12:07 inexact -1/50s"
  expect pal_clock.timecode(pal_clock.instant(Int.min_value()).minus(half_a_frame)) fails TooLarge(
    e
  ) and "{e.count}" == "-9223372036854775809"
}

test "a timecode that's read can be counted at another rate" {
  expect ntsc_clock.read_timecode("00:01:00;02").count(audio) == 2_882_880
}

test "a skipped label is refused for its text" {
  text = each("00:01:00;00", "00:01:00;01", "-01:59:00;01")
  expect ntsc_clock.read_timecode(text) fails InvalidTimecode {}
  expect fast_ntsc_clock.read_timecode("00:01:00;03") fails InvalidTimecode {}
}

test "text that couldn't have been written is refused" {
  text = each(
    "00:00:00:25",
    "00:60:00:00",
    "1:00:00:00",
    "001:00:00:00",
    "-00:00:00:00",
    "00:00:01",
    "",
    "00:00:60:00",
    "00:00:00:001",
    "00:00:00:1",
    "00:00:00:00:00",
    "00:00:00.00",
    "-",
    "+01:00:00:00",
    "+1:00:00:00",
    "--01:00:00:00",
    "--1:00:00:00",
    "00:-1:00:00",
    "00:00:00:+1",
    " 00:00:00:00",
    "00:00:00:00\n",
    "1_0:00:00:00",
    "0a:00:00:00",
    "00:00:00:0a",
    "00:00:00:é",
    "٠١:00:00:00",
  )
  expect pal_clock.read_timecode(text) fails InvalidTimecode {}
}

test "drop-frame has just one semicolon, before the frames" {
  text = each("00;00;01;00", "00:00;01:00", "00:00;01;00", "00:00:01:00;", "-00:00:00;00", ";")
  expect ntsc_clock.read_timecode(text) fails InvalidTimecode {}
}

test "reading blames the clock, even if the text is wrong too" {
  expect audio_clock.read_timecode("") fails NoTimecode { drop_frame: false, .. }

  text = each("00:00:01;00", "00:00:00;99", "00;00;01;00")
  expect pal_clock.read_timecode(text) fails NoTimecode { drop_frame: true, .. }
}

test "a timecode whose frame doesn't fit an Int is too large, unless its text is wrong" {
  expect pal_clock.read_timecode("102481911520608:37:12:08") fails TooLarge(e)
    and "{e.count}" == "9223372036854775808"
  expect pal_clock.read_timecode("-102481911520608:37:12:09") fails TooLarge(e)
    and "{e.count}" == "-9223372036854775809"

  // These hours have more digits than `Ratio.parse` takes by default.
  zeros = "0".repeat(6000)
  expect pal_clock.read_timecode("1{zeros}:00:00:00") fails TooLarge(e)
    and "{e.count}" == "90000{zeros}"
  expect pal_clock.read_timecode("1{zeros}:00:00:25") fails InvalidTimecode {}
}
