// Instants, durations and spans counted in frames, samples or any rational rate.

pub module

import ./src/instant
import ./src/length
import ./src/rate
import ./src/ratio
import ./src/retiming
import ./src/rounding
import ./src/span
import ./src/tick_clock
import ./proofs/fraction

pub type Fraction = fraction.Fraction

pub type Ratio = ratio.Ratio
pub type DivisionByZero = ratio.DivisionByZero

pub type Rate = rate.Rate
pub type InvalidRate = rate.InvalidRate
pub type Length = length.Length
pub type Instant = instant.Instant
pub type Span = span.Span
pub type EndsBeforeStart = span.EndsBeforeStart

pub type Rounding = rounding.Rounding
pub type Rounded = length.Rounded
pub type Inexact = rounding.Inexact
pub type TooLarge = rounding.TooLarge

pub type TickClock = tick_clock.TickClock
pub type Snapped = tick_clock.Snapped

pub type Retiming = retiming.Retiming
pub type ZeroSpeed = retiming.ZeroSpeed
