# timebase
Instants, durations and spans counted in frames, samples or any rational rate, with exact mixing of
rates and conversions that never drift.
