// Instants, durations and spans counted in frames, samples or any rational rate.

pub module

import ./src/whole
