// A track's times get longer with each measured rate that it has ever held. No call may then cost
// much more than adding to one of those times, which takes a few passes over its digits.
// Multiplying two of them together costs far more, and so does finding their common factor.

import big
import timebase { Instant, Length, Rate, Ratio, Track }
import ./helpers { audio_clock, check, recording }

type Call = append | overwrite | insert | cut | lift | remove | remove_all | at | at_tick | play_out

const most_additions = 100

// The best of a few tries, so that a busy machine doesn't fail the test.
fn best_time<E>(work: fn() fails E) -> Duration fails E {
  var best = 24h
  for _ in 0..5 {
    start = Clock.monotonic()
    work()
    best = min(best, Clock.monotonic() - start)
  }

  best
}

fn main() {
  // This is just after 1 s, and has a million digits on each side of the slash.
  bottom = Ratio.from_big(big.Integer.from_int(7).pow(1_200_000))
  start = Instant {
    since_zero: Length { seconds: Ratio(1, 1).divided_by(bottom).plus(Ratio(1, 1)) },
  }

  clip = recording(48_000, Rate(48_000_007, 1000))
  var aged = Track()
  aged.overwrite(clip, at: start)
  for _ in 0..3 { aged.append(clip) }

  inside = start.plus(Length(1, Rate(2)))
  addition = best_time(() => check(start.plus(clip.length()) != start, "a sum"))
  for call in Call.all {
    elapsed = best_time(() => {
      var track = copy aged
      match call {
        :append => track.append(clip)
        :overwrite => track.overwrite(clip, inside)
        :insert => track.insert(clip, inside)
        :cut => track.cut(inside)
        :lift => track.lift(aged.clips[0].span)
        :remove => track.remove(aged.clips[0].span)
        :remove_all => track.remove_all([aged.clips[2].span, aged.clips[0].span])
        :at => return check(track.at(inside) is not none, "what's playing")
        :at_tick => return check(track.at_tick(audio_clock, 72_000) is not none, "what's showing")
        :play_out => return check(track.play_out(audio_clock).size == 4, "the number of segments")
      }

      check(track != aged, "the track after {call}")
    })

    Console.print("{call}: {elapsed}, where an addition takes {addition}")
    check(elapsed < addition * most_additions, "the time to {call}")
  }
}
