import ./agm
import ./exact { Sample, holds, is_good_to, value_of }

// The answers aren't rounded to anything near the accuracy, so that can't hide a wrong bound. Those
// of the plain mean, on balls, have 200 more bits.
fn check(a: Float, b: Float, accuracy: Int) {
  mean = Mean.of_squares(a, b, accuracy) else panic("the start is in range")
  expect mean.steps <= most_steps(accuracy)

  width = accuracy + 200
  (first, second) = (Ball.exact(a), Ball.exact(b))
  plain = agm.converge(first.sqrt(width), second, first.sub(second, width), width)
  pi_over = Ball.pi(width).div(plain.mean, width)
  rest = first.add(second, width).shift(-1).sub(plain.sum, width)
  expect is_good_to(mean.pi_over(width), accuracy - 8)

  // What the derivation says of the mean and its sum, before anything is divided by them.
  true_value = plain.mean.center.shift(-mean.power)
  true_sum = plain.sum.center.shift(-2 * mean.power - mean.steps - 1)
  delta = Float.from_int(1).shift(-mean.plan.accuracy)
  expect Ball.around(true_value, true_value.mul(delta, 30).shift(5)).contains(exactly(mean.value))
  expect Ball.around(true_sum, delta.shift(1)).contains(exactly(mean.sum))
  expect true_value.scale() > -mean_zeros

  // The answers have to hold for those, and for any that are out by nearly as much as it allows.
  var means = List.filled(1, mean)
  for (value_error, sum_error) in [(31, -31), (-31, 31)] {
    (up, over) =
      (delta.mul(Float.from_int(value_error), 9), delta.mul(Float.from_int(sum_error), 9))
    means.push(Mean {
      ..mean,
      value: Fixed.from_float(true_value.add(true_value.mul(up, width), width), 0, mean.plan.size),
      sum: Fixed.from_float(true_sum.add(over.shift(-4), width), 0, mean.plan.size),
    })
  }

  for found in means {
    expect holds(found.pi_over(2 * width), value_of(pi_over.center))
    expect holds(found.sum_over(2 * width), value_of(plain.sum.div(plain.mean, width).center))
    expect holds(found.pi_times_rest_over(2 * width), value_of(pi_over.mul(rest, width).center))
  }
}

fn exactly(x: Fixed) -> Float { x.to_unrounded(0).round(float.all_bits, :down) }

test "the bounds hold, for squares of any ratio" (x: Sample, y: Sample, apart: u8, bits: u8) {
  (a, b) = (x.float().abs(), y.float().abs())
  if a.is_zero() or b.is_zero() { return }
  check(a, b.shift(a.scale() - b.scale() + Int(apart % 113) - 56), 3 * Int(bits) + 1)
}

test "they hold for squares that are nearly equal" (x: Sample, depth: u8, bits: u8) {
  a = x.float().abs()
  if not a.is_zero() {
    check(a, a.add(a.shift(-2 * Int(depth)), 900), 3 * Int(bits) + 1)
  }
}

// Only then is the arithmetic's own error as large as the bound allows for.
test "they hold when the size has no bits to spare" {
  (size, zeros) = (each(9, 17, 41), each(0, 1, 20, 56))
  for n in [2, 3, 1001, 65_535] {
    a = Float.from_int(n).sqrt(2000)
    b = Float.from_int(n + 7).sqrt(2000)
    scaled = b.shift(a.scale() - b.scale() - zeros)
    plan = Mean.of_squares(a, scaled, 32)?.plan else panic("the start is in range")
    check(a, scaled, 32 + fixed.precision_of(size) - plan.precision)
  }
}

// These have the smallest means and the smallest P₀, and take the most steps.
test "they hold for the most extreme starts that are accepted" {
  larger = each(1, 255)
  a = Float.from_int(larger).shift(each(0, 1))
  var b = Float.from_int(1).shift(a.scale() - 40)
  while Mean.of_squares(a, b.shift(-1), 32) is not none { b = b.shift(-1) }
  for accuracy in [1, 32, fixed.precision_of(9) - max_zeros - 4, 3400] {
    check(a, b, accuracy)
    check(b, a, accuracy)
  }
}

test "a start that's out of range is left to the balls" {
  one = Float.from_int(1)
  expect Mean.of_squares(one, one.shift(each(-63, 63, -1 << 59)), 100) is none
  expect Mean.of_squares(one, one, 100_000) is none
}
