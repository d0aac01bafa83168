// Instants, durations and spans counted in frames, samples or any rational rate, with tracks of
// clips and timecode built on them.
//
// Counts go in with their rates, and become exact times that compare and add whatever the rates
// were. Nothing is rounded until a count is asked for, and then `count` fails if it wouldn't be
// exact, and `round` and the snaps say how far they moved.
//
// A Track is edited without rounding, and played out on any clock. A TickClock writes and reads
// timecode, and gives each one with its error.

pub module

must only panic explicitly

import ./proofs/fraction
import ./src/clip
import ./src/instant
import ./src/length
import ./src/placed_clip
import ./src/rate
import ./src/ratio
import ./src/retiming
import ./src/rounding
import ./src/side
import ./src/span
import ./src/tick_clock
import ./src/track

pub type Rate = rate.Rate
pub type Instant = instant.Instant
pub type Length = length.Length
pub type Span = span.Span
pub type TickClock = tick_clock.TickClock
pub type Retiming = retiming.Retiming
pub type Ratio = ratio.Ratio

// A track of clips, and what it reports.
pub type Clip = clip.Clip
pub type Track = track.Track
pub type PlacedClip = placed_clip.PlacedClip
pub type Playing = track.Playing
pub type Showing = track.Showing
pub type Segment = track.Segment

// How to round, and what rounding reports.
pub type Rounding = rounding.Rounding
pub type Rounded = length.Rounded
pub type Snapped = tick_clock.Snapped
pub type Timecode = tick_clock.Timecode

// Why a count can't be given.
pub type Inexact = rounding.Inexact
pub type TooLarge = rounding.TooLarge

// Why a timecode is refused.
pub type NoTimecode = tick_clock.NoTimecode
pub type InvalidTimecode = tick_clock.InvalidTimecode

// Why a value can't be made.
pub type InvalidRate = rate.InvalidRate
pub type EndsBeforeStart = span.EndsBeforeStart
pub type ZeroSpeed = retiming.ZeroSpeed
pub type EmptyClip = clip.EmptyClip
pub type DivisionByZero = ratio.DivisionByZero

// The terms that the claims are written in, for your own proofs.
pub type Fraction = fraction.Fraction
pub type Playback = clip.Playback
pub type Side = side.Side
pub type Stretch = track.Stretch
