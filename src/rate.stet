import /proofs/fraction { Fraction, integer, quotient }
import ./ratio { Ratio }

// How fast something ticks. Equal rates are == however they were written.
pub type Rate { pub readonly per_second: Ratio }
  claim @per_second.value().top > 0

Rate is Equal

pub Rate is Shown {
  fn text(self) -> Text { "{@per_second}" }
}

pub data InvalidRate {}

pub InvalidRate is Shown {
  fn text(self) -> Text {
    "a rate needs more than zero ticks, in more than zero seconds"
  }
}

// Ticks per second.
pub spec fn Rate.value(self) -> Fraction {
  claim result.top > 0

  @per_second.value()
}

// So many ticks in so many seconds, as in Rate(48_000) or Rate(30_000, 1001).
pub fn Rate.new(ticks: Int, seconds: Int = 1) -> Rate fails InvalidRate {
  claim fails == (ticks <= 0 or seconds <= 0)
  claim if succeeds { result.value() == quotient(ticks, seconds) }

  if ticks <= 0 or seconds <= 0 { fail InvalidRate {} }
  Rate { per_second: Ratio.from_int(ticks).over(Ratio.from_int(seconds)) }
}

pub fn Rate.from_ratio(take per_second: Ratio) -> Rate fails InvalidRate {
  claim fails == (per_second.value().top <= 0)
  claim if succeeds { result.value() == per_second.value() }

  if per_second.sign() <= 0 { fail InvalidRate {} }
  Rate { per_second }
}
