import ./ball { Ball }
import ./exact { Sample, holds, is_good_to, value_of, whole }
import ./float { Float, max_scale }
import ./series

fn check_ln(x: Float, width: Int) {
  bound = Ball.exact(x).ln(width)
  expect holds(bound, series.ln(value_of(x)))
  expect width < 20 or is_good_to(bound, width - 12)
}

test "a logarithm is within its bound, and the bound is tight" (sample: Sample, bits: u8) {
  if not sample.float().is_zero() { check_ln(sample.float().abs(), Int(bits) + 1) }
}

test "that holds next to 1, where the terms cancel" (n: i8, depth: u8, bits: u8) {
  offset = Float.from_int(n).shift(-8 - Int(depth))
  check_ln(Float.from_int(1).add(offset, 300), Int(bits) + 1)
}

test "it holds for every x in a ball" (n: u16, depth: u8, bits: u8) {
  center = Float.from_int(Int(n) + 1).shift(-8)
  error = center.shift(-1 - Int(depth % 32))
  bound = Ball.around(center, error).ln(Int(bits) + 1)
  for x in [center.sub(error, 99), center.add(error, 99)] {
    expect holds(bound, series.ln(value_of(x))) and bound.error() is not none
  }
}

test "the largest and smallest floats have logarithms" {
  power = each(max_scale - 1, -max_scale - 1)
  bound = Ball.from_int(1).shift(power).ln(100)
  expect holds(bound, series.ln(value_of(Float.from_int(2))).mul(whole(power)))
  expect is_good_to(bound, 88)
}

test "ln 1 is exactly 0, and x has to be positive" {
  expect Ball.from_int(1).ln(50) == Ball.from_int(0)
  expect Ball.from_int(each(0, -1)).ln(50) fails :outside_domain
  expect Ball.around(Float.from_int(1), Float.from_int(2)).ln(50).error() is none
}

// In use, s is so large that rounding errors would hide a wrong bound on the estimate's own error.
test "the estimate's error is covered when s is small" (n: u32) {
  s = Float.from_int(8 + Int(n))
  expect holds(ln_of_large(s, Ball.pi(300), 300), series.ln(value_of(s)))
}
