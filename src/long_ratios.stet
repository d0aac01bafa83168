// Compares long ratios by their leading bits. A sum over many measured rates has thousands of
// digits, but the first few nearly always show which of two is the larger.

part of ratio

// Up to this many bits in a denominator, it's quicker just to compare the cross products.
const max_bits_to_multiply = 2048

// How many of a longer denominator's bits are compared.
const leading_bits = 128

// Compares two long ratios without multiplying them, which takes far longer than reading them. It's
// none if either is short, or if they differ by too little for their leading bits to show.
fn Ratio.compare_long(self, other: Ratio) -> Int? {
  claim if result is some(order) { order == @value().order(other.value()) }

  are_long = @is_longer_than(max_bits_to_multiply) and other.is_longer_than(max_bits_to_multiply)
  if not are_long { return none }
  if self == other { 0 } else { @compare_roughly(other) }
}

// Whether the denominator is too large for an Int, and for so many bits.
internal fn Ratio.is_longer_than(self, bits: Size) -> Bool {
  @bottom.large_bits() is some(length) and length > bits
}

// How many low bits to drop from both the top and the bottom.
fn Ratio.dropped_bits(self) -> Size {
  if @bottom.large_bits() is some(bits) and bits > leading_bits { bits - leading_bits } else { 0 }
}

// Returns -1 or 1, or none if the bits that were dropped could change the answer.
fn Ratio.compare_roughly(self, other: Ratio) -> Int? {
  claim if result is some(order) { order == @value().order(other.value()) }

  (m, n) = (@dropped_bits(), other.dropped_bits())
  left = product_bounds(@top, m, other.bottom, n)
  right = product_bounds(other.top, n, @bottom, m)
  spec unit = big.power(2, m) * big.power(2, n)
  proof scaling_keeps_order(left.high.value(), right.low.value(), unit)
  proof scaling_keeps_order(right.high.value(), left.low.value(), unit)
  if left.high.minus(right.low).sign() < 0 { return -1 }
  if right.high.minus(left.low).sign() < 0 { return 1 }
  none
}

data Bounds { low: Whole, high: Whole }

// Bounds on x * y / 2^(m + n), from all but the lowest m bits of x and the lowest n of y.
fn product_bounds(x: Whole, m: Size, y: Whole, n: Size) -> Bounds {
  spec unit = big.power(2, m) * big.power(2, n)

  proved require y.value() > 0
  claim result.low.value() * unit <= x.value() * y.value() <= result.high.value() * unit

  (a, b) = (x.shifted_down(m), y.shifted_down(n))
  (product, doubt) = (a.times(b), a.abs().plus(b).plus(Whole(1)))
  proof product_is_near(
    x.value(),
    a.value(),
    big.power(2, m),
    y.value(),
    b.value(),
    big.power(2, n),
  )
  Bounds { low: product.minus(doubt), high: product.plus(doubt) }
}

// If x is a units of p and y is b units of q, each rounded down, then x * y is about a * b units of
// p * q.
proof fn product_is_near(x: Int, a: Int, p: Int, y: Int, b: Int, q: Int) {
  spec doubt = max(a, -a) + b + 1

  require 0 <= x - a * p < p, 0 <= y - b * q < q, y > 0

  claim (a * b - doubt) * (p * q) <= x * y <= (a * b + doubt) * (p * q)

  // x / p is from a to a + 1, and y / q from b to b + 1, so the product is between the corners'.
  prove (a * b + min(a, 0)) * p * q <= x * y <= (a * b + max(a, 0) + b + 1) * p * q
}
