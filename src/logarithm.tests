import random
import ./ball { Ball }
import ./exact { Sample, holds, is_good_to, value_of, whole }
import ./fixed
import ./float { Float, all_bits, max_scale }
import ./samples { long_natural }
import ./series

fn check_ln(x: Float, width: Int) {
  bound = Ball.exact(x).ln(width)
  expect holds(bound, series.ln(value_of(x)))
  expect width < 20 or is_good_to(bound, width - 12)
}

test "a logarithm is within its bound, and the bound is tight" (sample: Sample, bits: u8) {
  if not sample.float().is_zero() { check_ln(sample.float().abs(), Int(bits) + 1) }
}

test "that holds next to 1, where the terms cancel" (n: i8, depth: u8, bits: u8) {
  offset = Float.from_int(n).shift(-8 - Int(depth))
  check_ln(Float.from_int(1).add(offset, 300), Int(bits) + 1)
}

test "it holds for every x in a ball" (n: u16, depth: u8, bits: u8) {
  center = Float.from_int(Int(n) + 1).shift(-8)
  error = center.shift(-1 - Int(depth % 32))
  bound = Ball.around(center, error).ln(Int(bits) + 1)
  for x in [center.sub(error, 99), center.add(error, 99)] {
    expect holds(bound, series.ln(value_of(x))) and bound.error() is not none
  }
}

test "the largest and smallest floats have logarithms" {
  power = each(max_scale - 1, -max_scale - 1)
  bound = Ball.from_int(1).shift(power).ln(100)
  expect holds(bound, series.ln(value_of(Float.from_int(2))).mul(whole(power)))
  expect is_good_to(bound, 88)
}

test "ln 1 is exactly 0, and x has to be positive" {
  expect Ball.from_int(1).ln(50) == Ball.from_int(0)
  expect Ball.from_int(each(0, -1)).ln(50) fails :outside_domain
  expect Ball.around(Float.from_int(1), Float.from_int(2)).ln(50).error() is none
}

// In use, s is so large that rounding errors would hide a wrong bound on the estimate's own error.
test "the estimate's error is covered when s is small" (n: u32) {
  s = Float.from_int(8 + Int(n))
  expect holds(ln_of_large(s, Ball.pi(300), 300), series.ln(value_of(s)))
}

// The answer isn't rounded to anything near the accuracy, so that can't hide a wrong bound.
test "the theta series and the mean are within their bound" (sample: Sample, spare: u8) {
  x = sample.float().abs()
  if x.is_zero() { return }
  q = x.shift(-x.scale() - nome_zeros)
  accuracy = fixed.precision_of(9) - nome_zeros - 9 - each(0, Int(spare))
  plan = Plan.for_accuracy(accuracy, nome_zeros + 5) else panic("the width is in range")
  expect holds(ln_of_inverse(q, plan, 1000).neg(), series.ln(value_of(q)))
}

test "it agrees with Salamin's method, on each side of the stored width" {
  width = each(2000, stored_width - 13, stored_width - 12)
  wider = width + 100
  s = Float.from_int(7).sqrt(wider).shift(wider / 2)
  bound = Ball.exact(s).ln(width)
  expect holds(bound, value_of(ln_of_large(s, Ball.pi(wider), wider).center))
  expect is_good_to(bound, width - 4)
}

fn plain_theta_power(q: Float, width: Int) -> Float {
  var theta = Float.from_int(1), term = copy q, ratio = copy q
  while term.scale() > -width {
    theta = theta.add(term.shift(1), width)
    ratio = ratio.mul(q, width).mul(q, width)
    term = term.mul(ratio, width)
  }

  squared = theta.mul(theta, width)
  squared.mul(squared, width).shift(-4)
}

// The mean's own bound has so much to spare that it would hide a theta series that was too rough.
test "the theta functions are within the 64 units that leave their difference within 128" (
  seed: u32,
) {
  var rng = random.new(seed)
  precision = fixed.precision_of([9, 17, 41, 81][rng.below(4)]) - rng.below(2) * rng.below(300)
  plan = Plan.for_accuracy(precision - nome_zeros - 9, nome_zeros + 5) else panic("it's in range")
  mantissa = long_natural(edit rng, 1 + rng.below(plan.size))
  q = Float.from_parts(false, mantissa, -mantissa.bit_length() - nome_zeros)
  (third, fourth) = theta_powers(q, plan)
  for (found, nome) in [(third, q), (fourth, q.neg())] {
    truth =
      Ball.around(plain_theta_power(nome, precision + 100), Float.from_int(64).shift(-precision))
    expect truth.contains(found.to_unrounded(0).round(all_bits, :down))
  }
}

test "it holds on each side of the greatest width that fixed point takes" {
  set_time_limit(120s)
  x = Float.from_int(257).shift(-8)
  truth = series.ln(value_of(x), 98_200)
  for width in [97_800, 98_000] {
    bound = Ball.exact(x).ln(width)
    expect holds(bound, truth) and is_good_to(bound, width - 12)
  }
}
