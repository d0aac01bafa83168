// Numbers on both sides of each point where the form changes.
const edges: List<i128> = [
  0,
  1,
  -1,
  7,
  -7,
  1 << 32,
  (1 << 63) - 1,
  1 << 63,
  -(1 << 63),
  -(1 << 63) - 1,
  3 << 62,
]

fn wide(n: i128) -> Whole { Whole.from_big(big.Integer.from_i128(n)) }

test "arithmetic agrees with i128 where a number outgrows an Int" {
  a = each(edges)
  b = each(edges)
  expect wide(a).plus(wide(b)) == wide(a + b)
  expect wide(a).minus(wide(b)) == wide(a - b)
  expect wide(a).negated() == wide(-a)
  expect wide(a).sign() == a.sign()
  expect wide(a).to_int() == Int.of(a)
  expect "{wide(a)}" == "{a}"
  if a.checked_mul(b) is some(product) { expect wide(a).times(wide(b)) == wide(product) }
  if b > 0 {
    expect wide(a).divide(wide(b))
      == Division { quotient: wide(a.floor_div(b)), remainder: wide(a.floor_mod(b)) }
  }
}

test "a product can be divided back" (a: Int, b: Int) {
  product = Whole(a).times(Whole(b))
  expect product == wide(i128(a) * b)
  if b > 0 {
    expect product.divide(Whole(b)) == Division { quotient: Whole(a), remainder: Whole(0) }
  }
}

test "the gcd agrees with std's, whatever factor the two numbers share" (a: i32, b: u32) {
  factor = wide(each(edges).abs())
  expect Whole(a).times(factor).gcd(Whole(b).times(factor)) == Whole(Int(a).gcd(b)).times(factor)
}
