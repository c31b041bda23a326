import ./agm
import ./exact { Sample, holds, is_good_to, value_of }

// The answers aren't rounded to anything near the accuracy, so that can't hide a wrong bound. Those
// of the plain mean, on balls, have 200 more bits.
fn check(a: Float, b: Float, accuracy: Int) {
  mean = Mean.of_squares(a, b, accuracy) else panic("the start is in range")
  expect mean.steps <= most_steps(accuracy)

  width = accuracy + 200
  (first, second) = (Ball.exact(a), Ball.exact(b))
  plain = agm.converge(first.sqrt(width), second, first.sub(second, width), width)
  pi_over = Ball.pi(width).div(plain.mean, width)
  rest = first.add(second, width).shift(-1).sub(plain.sum, width)
  expect holds(mean.pi_over(2 * width), value_of(pi_over.center))
  expect holds(mean.sum_over(2 * width), value_of(plain.sum.div(plain.mean, width).center))
  expect holds(mean.pi_times_rest_over(2 * width), value_of(pi_over.mul(rest, width).center))
  expect is_good_to(mean.pi_over(width), accuracy - 8)
}

test "the bounds hold, for squares of any ratio" (x: Sample, y: Sample, apart: u8, bits: u8) {
  (a, b) = (x.float().abs(), y.float().abs())
  if a.is_zero() or b.is_zero() { return }
  check(a, b.shift(a.scale() - b.scale() + Int(apart % 113) - 56), 3 * Int(bits) + 1)
}

test "they hold for squares that are nearly equal" (x: Sample, depth: u8, bits: u8) {
  a = x.float().abs()
  if not a.is_zero() {
    check(a, a.add(a.shift(-2 * Int(depth)), 900), 3 * Int(bits) + 1)
  }
}

// Only then is the arithmetic's own error as large as the bound allows for.
test "they hold when the size has no bits to spare" {
  (size, zeros) = (each(9, 17, 41), each(0, 1, 20, 56))
  for n in [2, 3, 1001, 65_535] {
    a = Float.from_int(n).sqrt(2000)
    b = Float.from_int(n + 7).sqrt(2000)
    scaled = b.shift(a.scale() - b.scale() - zeros)
    plan = Mean.of_squares(a, scaled, 32)?.plan else panic("the start is in range")
    check(a, scaled, 32 + fixed.precision_of(size) - plan.precision)
  }
}

test "a start that's out of range is left to the balls" {
  one = Float.from_int(1)
  expect Mean.of_squares(one, one.shift(each(-63, 63, -1 << 59)), 100) is none
  expect Mean.of_squares(one, one, 100_000) is none
}
