import ./ball { Ball }
import ./exact { holds, is_good_to, value_of }
import ./float { Float }
import ./series

test "pi is within its bound at every width" {
  truth = series.pi()
  for width in 1..=400 {
    expect holds(Ball.pi(width), truth)
    expect width < 20 or is_good_to(Ball.pi(width), width - 12)
  }
}

test "K and E are within their bounds, for every m in a ball" (n: i16, depth: u8, bits: u8) {
  (center, width) = (Float.from_int(n).shift(-17 - Int(depth % 4).pow(4)), Int(bits) + 1)
  error = each(Float.zero(), center.shift(-Int(depth % 32)))
  ball = Ball.around(center, error)
  for m in [center.sub(error, 200), center.add(error, 200)] {
    expect holds(ball.elliptic_k(width), series.elliptic_k(value_of(m)))
    expect holds(ball.elliptic_e(width), series.elliptic_e(value_of(m)))
  }
}

test "Legendre's relation holds, with m near 1 too" (n: u16, depth: u8, bits: u8) {
  width = Int(bits) + 40
  m = Float.from_int(Int(n) + 1).shift(-17 - 4 * Int(depth))
  (near, far) = (Ball.exact(m), Ball.exact(Float.from_int(1).sub(m, 2000)))
  (k, e) = (near.elliptic_k(width), near.elliptic_e(width))
  (far_k, far_e) = (far.elliptic_k(width), far.elliptic_e(width))
  half_pi = e.mul(far_k, width).add(far_e.mul(k, width), width).sub(k.mul(far_k, width), width)
  expect holds(half_pi.shift(1), series.pi())
  expect is_good_to(half_pi, width - 24)
}

test "m has to be below 1, though E(1) is 1" {
  (one, two) = (Ball.from_int(1), Ball.from_int(2))
  near_one = Ball.around(Float.from_int(1), Float.from_int(1).shift(-9))
  expect each(one, two).elliptic_k(50) fails :outside_domain
  expect two.elliptic_e(50) fails :outside_domain
  expect one.elliptic_e(50) == one
  expect near_one.elliptic_k(50).error() is none and near_one.elliptic_e(50).error() is none
}

test "the stored pi agrees with one that's worked out, on each side of its width" {
  truth = value_of(Ball.pi(8400).center)
  for width in [8191, 8192, 8193] {
    expect holds(Ball.pi(width), truth) and is_good_to(Ball.pi(width), width - 12)
  }
}

test "K and E hold on each side of the greatest width that fixed point takes" {
  set_time_limit(120s)
  m = Ball.from_int(-3).shift(-12)
  (k, e) =
    (series.elliptic_k(value_of(m.center), 98_200), series.elliptic_e(value_of(m.center), 98_200))
  for width in [97_800, 98_000] {
    for (bound, truth) in [(m.elliptic_k(width), k), (m.elliptic_e(width), e)] {
      expect holds(bound, truth) and is_good_to(bound, width - 12)
    }
  }
}

test "pi² holds on each side of the stored width" {
  pi = series.pi(8400)
  for width in [8192, 8193] { expect holds(Ball.pi_squared(width), pi.mul(pi)) }
}

test "Π is within its bound, for every n and m in two balls" (i: i16, j: i16, depth: u8, bits: u8) {
  (n, m) = (Float.from_int(i).shift(-17), Float.from_int(j).shift(-17 - Int(depth % 4).pow(4)))
  error = each(Float.zero(), Float.from_int(1).shift(-2 - Int(depth % 32)))
  bound = Ball.around(n, error).elliptic_pi(Ball.around(m, error), Int(bits) + 1)

  // It grows with both, so these are its extremes.
  for step in [value_of(error), value_of(error.neg())] {
    expect holds(bound, series.elliptic_pi(value_of(n).add(step), value_of(m).add(step)))
  }

  expect not error.is_zero() or is_good_to(bound, Int(bits) - 1)
}

test "Π(m, m) is E(m) / (1 - m), from far below 0 to just below 1" (n: u16, power: i16, bits: u8) {
  (complement, width) = (Float.from_int(Int(n) + 1).shift(power / 8), Int(bits) + 1)
  m = Ball.exact(Float.from_int(1).sub(complement, 5000))
  bound = m.elliptic_pi(m, width)
  expect holds(bound, value_of(m.elliptic_e(600).center).div(value_of(complement)))
  expect is_good_to(bound, width - 2)
}

test "Π needs both n and m to be below 1" {
  (inside, outside) = (Ball.from_int(0), Ball.from_int(each(1, 2)))
  unsure = each(Ball.around(Float.from_int(1), Float.from_int(1).shift(-9)), Ball.unbounded())
  for other in [inside, unsure, outside] {
    expect outside.elliptic_pi(other, 50) fails :outside_domain
    expect other.elliptic_pi(outside, 50) fails :outside_domain
  }

  expect unsure.elliptic_pi(inside, 50).error() is none
  expect inside.elliptic_pi(unsure, 50).error() is none
}
