import ./exact { Exact, Sample, holds, is_good_to, value_of, whole }

// A generated ball, whose error is anything from none to a few times its center.
data Blurred { center: Sample, error: u32, below: u8, is_tight: Bool }

fn Blurred.ball(self) -> Ball {
  center = @center.float()
  error = Float.from_int(@error)
  below = if @is_tight { Int(@below) } else { Int(@below % 6) - 2 }
  Ball.around(center, error.shift(center.scale() - error.scale() - below))
}

// The four operations are monotonic in each input, so their extremes are at the ends.
fn points_of(ball: Ball) -> List<Exact> {
  center = value_of(ball.center)
  error = value_of(ball.error() else panic("a generated ball is bounded"))
  [center.sub(error), center, center.add(error)]
}

test "arithmetic holds the answer for every value of its inputs" (
  x: Blurred,
  y: Blurred,
  bits: u8,
) {
  (a, b, width) = (x.ball(), y.ball(), Int(bits) + 1)
  for p in points_of(a) {
    expect holds(a.round(width), p) and holds(a.square(width), p.mul(p))
    expect holds(a.neg().shift(3), p.mul(whole(-8)))
    for q in points_of(b) {
      expect holds(a.add(b, width), p.add(q))
      expect holds(a.sub(b, width), p.sub(q))
      expect holds(a.mul(b, width), p.mul(q))
      if not q.over.is_zero() { expect holds(a.div(b, width), p.div(q)) }
    }
  }
}

test "a center is the nearest number of its width" (x: Blurred, y: Blurred, bits: u8) {
  (a, b, width) = (x.ball(), y.ball(), Int(bits) + 1)
  expect a.round(width).center == a.center.round(width)
  expect a.add(b, width).center == a.center.add(b.center, width)
  expect a.sub(b, width).center == a.center.sub(b.center, width)
  expect a.mul(b, width).center == a.center.mul(b.center, width)
  if b.sign() == 1 {
    expect a.div(b, width).center == a.center.div(b.center, width)
    expect b.sqrt(width).center == b.center.sqrt(width)
  }
}

test "a root holds the answer for every value of its input" (x: Blurred, bits: u8) {
  ball = if x.ball().center.is_negative { x.ball().neg() } else { x.ball() }
  root = ball.sqrt(Int(bits) + 1)
  if root.error() is none {
    expect not is_good_to(ball, 1)
    return
  }

  [low, _, high] = points_of(root) else panic("there are three points")
  for p in points_of(ball) {
    expect p.over.sign() >= 0 and high.mul(high).compare(p) >= 0
    expect low.over.sign() < 0 or low.mul(low).compare(p) <= 0
  }
}

test "a ball's ends, sign and contents agree with its center and error" (
  x: Blurred,
  other: Sample,
  bits: u8,
) {
  ball = x.ball()
  ends = ball.ends(Int(bits) + 1) else panic("a generated ball is bounded")
  for p in points_of(ball) {
    expect value_of(ends.low).compare(p) <= 0 and value_of(ends.high).compare(p) >= 0
    if ball.sign() is some(sign) { expect p.over.sign() == sign }
  }

  for point in [ends.low, ends.high, other.float()] {
    expect ball.contains(point) == holds(ball, value_of(point))
  }
}

type Operation = add | sub | mul | div | cancel

test "the true value stays in the bound through a chain of steps" (
  steps: List<(Operation, i16)>,
  bits: u8,
) {
  width = Int(bits) + 1
  var ball = Ball.from_int(1).div(Ball.from_int(3), width), truth = whole(1).div(whole(3))
  for (operation, n) in steps {
    odd = Int(n) | 1
    (step, exact) = (Ball.from_int(odd).div(Ball.from_int(7), width), whole(odd).div(whole(7)))
    (ball, truth) = match operation {
      :add => (ball.add(step, width), truth.add(exact))
      :sub => (ball.sub(step, width), truth.sub(exact))
      :mul => (ball.mul(step, width), truth.mul(exact))
      :div => (ball.div(step, width), truth.div(exact))
      :cancel => (ball.sub(Ball.exact(ball.center), width), truth.sub(value_of(ball.center)))
    }

    expect holds(ball, truth)
  }
}

test "a step loses only a few bits, and an exact one loses none" {
  third = Ball.from_int(1).div(Ball.from_int(3), 200)
  for ball in [third.add(third, 200), third.square(200), third.div(third, 200), third.sqrt(200)] {
    expect is_good_to(ball, 196)
  }

  expect Ball.from_int(81).sqrt(4).div(Ball.from_int(-3), 4) == Ball.from_int(-3)
}

test "a certain error fails, and a possible one is unbounded" {
  (one, zero) = (Ball.from_int(1), Ball.from_int(0))
  near_zero = Ball.around(Float.from_int(1), Float.from_int(1))
  expect one.div(zero, 9) fails :division_by_zero
  expect one.neg().sqrt(9) fails :outside_domain
  expect zero.sqrt(9) == zero
  expect one.div(near_zero, 9).error() is none and near_zero.neg().sqrt(9).error() is none
  expect zero.mul(Ball.unbounded(), 9).ends(9) is none
  expect Ball.unbounded().contains(Float.from_int(7))
}
