import random
import ./agm
import ./batches { Batches }
import ./exact { holds, is_good_to, value_of }
import ./grid { Point }
import ./samples { any_length }
import ./spacing { Spacing }

fn plain_sum(pairs: Pairs) -> Float {
  var total = Ball.from_int(0)
  for term in pairs.terms(0, pairs.size) {
    lengths = [term.radius, term.other_radius, term.distance].map(x => Float.from_i128(x.whole()))
    linkage = Spacing.of(lengths[0], lengths[1], lengths[2]).linkage(200)
    total = total.add(linkage.mul(Ball.exact(exactly(term.weight)), 200), 200)
  }

  total.center
}

// The total isn't rounded, so that can't hide a wrong bound.
fn check(pairs: Pairs) {
  expect holds(total_of(pairs).ball(300), value_of(plain_sum(pairs)))
}

// Loops of any size, from nearly touching to very far apart.
test "one pair is within its bound" (seed: u32) {
  var rng = random.new(seed)
  for _ in 0..20 {
    bits = 1 + rng.below(98)
    (radius, apart) = (any_length(edit rng, bits), any_length(edit rng, 1 + rng.below(bits)))
    other = [radius, radius + apart, any_length(edit rng, 1 + rng.below(99))][rng.below(3)]
    distance = [apart, any_length(edit rng, min(bits + rng.below(12), 99))][rng.below(2)]
    start = any_length(edit rng, 99)
    first = Point { radius, position: start, turns: 1 + rng.below(1 << 25) }
    check(Pairs.between([first], [Point { radius: other, position: start - distance, turns: -3 }]))
  }
}

fn solenoid(size: Size) -> Pairs {
  var rng = random.new(size)
  Pairs.within(List.filled_by(size, i => Point {
    radius: 100_000 + i,
    position: 1000 * i + rng.below(99),
    turns: 1,
  }))
}

test "sums that end anywhere in a vector, or take several parts, are within their bounds" {
  pairs = solenoid(each(2, 32, 33, 34, 92))
  check(pairs)
  bound = sum(Batches.stored(pairs), 80) else panic("loops this near give a tight bound")
  expect is_good_to(bound, 78)
}

// Seventeen digits are first tried at this width. A sum that misses it takes many times as long.
const solver_width = 75

test "loops of any sizes, at any distances, have a bound that's tight enough for 17 digits" (
  seed: u32,
) {
  var rng = random.new(seed)
  for _ in 0..10 {
    (bits, spread) = (1 + rng.below(80), 1 + rng.below(20))
    first = Point { radius: any_length(edit rng, bits), position: 0, turns: 1 }
    others = List.filled_by([1, 2, 40][rng.below(3)], _ => Point {
      radius: any_length(edit rng, max(bits - rng.below(spread), 1)),
      position: any_length(edit rng, bits + rng.below(spread)),
      turns: 1,
    })

    terms = Pairs.between([first], grid.sorted(others))
    expect sum(Batches.stored(terms), solver_width) is not none
    check(terms)
  }
}

test "a bound that isn't as tight as the width is left to others" {
  (near, far) =
    (Point { radius: 1, position: 0, turns: 1 }, Point { radius: 2, position: 15, turns: 1 })
  expect sum(Batches.between([near], [far]), max_width) is none
  expect sum(Batches.stored(solenoid(3)), max_width + 1) is none
}

test "the series is within its share of the bound, up to the nearest loops that it takes" (
  seed: u32,
) {
  var rng = random.new(seed)
  for _ in 0..20 {
    (a, b) = (any_length(edit rng, 45), any_length(edit rng, 45))
    nearest = (2.0 * F64(Int(a)) * F64(Int(b)) / farness).sqrt().to_int_clamped()
    z = nearest + any_length(edit rng, 1 + rng.below(50))
    (product, arithmetic) = (Length.of(a * b).rounded(), Length.of(a * a + b * b + z * z).rounded())
    found = far_linkage(product, arithmetic)
    truth = Spacing.of(Float.from_i128(a), Float.from_i128(b), Float.from_i128(z)).linkage(200)
    expect Ball.around(truth.center, exactly(0.3 * relative_error * found.high))
      .contains(ball_of(found).center)
  }
}

test "the nearest loops on the largest grid converge" {
  near = Point { radius: (1 << 100) - 1, position: 0, turns: 1 }
  check(Pairs.between([near], [Point { ..near, position: 1 }]))
}

fn check_rings(rings: [Ring], wire_radius: i128) {
  wire = Float.from_i128(wire_radius)
  var plain = Ball.from_int(0)
  for ring in rings {
    ratio = Ball.exact(ring.radius).shift(3).div(Ball.exact(wire), 200)
    length = Ball.exact(ring.radius).mul(Ball.exact(ring.weight), 200)
    plain = plain.add(ratio.ln(200).sub(Ball.from_int(2), 200).mul(length, 200), 200)
  }

  bound = bound_of_rings(rings, wire, 8, 300) else panic("the numbers are a grid's")
  expect holds(bound, value_of(plain.center)) and is_good_to(bound, 76)
}

test "rings are within their bound, however thick or thin their wire" (seed: u32) {
  var rng = random.new(seed)
  wire_radius = any_length(edit rng, 1 + rng.below(98))
  rings = List.filled_by([1, 1, 2, 33][rng.below(4)], _ => Ring {
    radius: Float.from_i128(wire_radius + any_length(edit rng, 1 + rng.below(98))),
    weight: Float.from_int(1 + rng.below(1 << (1 + rng.below(52)))),
  })

  check_rings(rings, wire_radius)
}

test "the thinnest wire on the largest grid converges, and other numbers are left to others" {
  one = Float.from_int(1)
  check_rings([Ring { radius: Float.from_i128((1 << 100) - 1), weight: one }], 1)
  expect sum_of_rings([Ring { radius: one.shift(100), weight: one }], one, 7, 60) is none
  expect sum_of_rings([Ring { radius: one, weight: one }], one.shift(-9), 7, 60) is none
  expect sum_of_rings([], one, 7, 60) == Ball.from_int(0)
}

// The steps' own errors are usually the larger, so this starts where they've just stopped.
test "what's left out after the last step is within its share of the bound" (seed: u32) {
  var rng = random.new(seed)
  var means = Means { a: Twofolds {}, b: Twofolds {}, steps: 1, times: 2.0 }
  for k in 0..lanes {
    low = 1.0 + 3.0 * rng.float()
    means.gaps[k] = low * closeness * (1.0 - rng.float().powi(4))
    means.a.set(k, Twofold.sum(low, means.gaps[k]))
    means.b.set(k, Twofold { high: low, low: 0.0 })
  }

  for k in 0..lanes {
    (a, b, limits) = (ball_of(means.a.get(k)), ball_of(means.b.get(k)), means.limits(k))
    truth = agm.converge(a.sqrt(300), b, a.sub(b, 300), 300)
    mean_error = exactly(0.4 * relative_error * limits.mean.high)
    expect Ball.around(truth.mean.center, mean_error).contains(ball_of(limits.mean).center)
    expect Ball.around(truth.sum.center.shift(1), exactly(limits.tail_error))
      .contains(ball_of(limits.sum).center)
  }
}

fn ball_of(x: Twofold) -> Ball { Ball.exact(exactly(x.high).add(exactly(x.low), 300)) }

test "each step is within the error that the comment gives" (seed: u32) {
  var rng = random.new(seed)
  var means = Means { a: Twofolds {}, b: Twofolds {} }
  apart = rng.below(200)
  for k in 0..lanes {
    (a, b) = (2.0 + rng.float(), (1.0 + rng.float()).ldexp(-apart))
    means.a.set(k, Twofold { high: a, low: a.ldexp(-51) * F64(rng.below(3) - 1) })
    means.b.set(k, Twofold { high: b, low: b.ldexp(-51) * F64(rng.below(3) - 1) })
  }

  start = means
  means.converge()
  delta = F64((3 * means.steps + 9).pow(2)) * u_squared
  for k in 0..lanes by 4 {
    var a = ball_of(start.a.get(k)), b = ball_of(start.b.get(k))
    for _ in 0..means.steps {
      root = a.mul(b, 300).sqrt(300)
      (a, b) = (a.add(b, 300).shift(-1).add(root, 300).shift(-1), root)
    }

    for (found, truth) in [(means.a.get(k), a), (means.b.get(k), b)] {
      expect Ball.around(truth.center, exactly(F64(means.steps) * delta * found.high))
        .contains(ball_of(found).center)
      expect found.low.abs() <= F64(3 * means.steps + 4) * found.high.ldexp(-53)
    }
  }
}

// Each of these pairs is a row of its own, so they're all added to one lane.
test "a lane that's added to thousands of times stays within its bound" {
  signs = each(1, -1)
  first = List.filled_by(part_size, i => Point {
    radius: 100_000 + i,
    position: 7 * i,
    turns: if i == 0 { 1 << 25 } else { signs.pow(i) },
  })

  check(Pairs.between(first, [Point { radius: 90_000, position: -50_000, turns: 1 }]))
}
