import random
import ./batches { Batches }
import ./exact { holds, is_good_to, value_of }
import ./grid { Point }
import ./samples { any_length }
import ./short_totals { exactly }
import ./spacing { Spacing }

fn plain_sum(pairs: Pairs) -> Float {
  var total = Ball.from_int(0)
  for term in pairs.terms(0, pairs.size) {
    lengths = [term.radius, term.other_radius, term.distance].map(x => Float.from_i128(x.whole()))
    linkage = Spacing.of(lengths[0], lengths[1], lengths[2]).linkage(200)
    total = total.add(linkage.mul(Ball.exact(exactly(term.weight)), 200), 200)
  }

  total.center
}

// The total isn't rounded, so that can't hide a wrong bound.
fn check(pairs: Pairs) {
  expect holds(total_of(pairs).ball(300), value_of(plain_sum(pairs)))
}

// Loops of any size, from nearly touching to very far apart.
test "one pair is within its bound" (seed: u32) {
  var rng = random.new(seed)
  for _ in 0..20 {
    bits = 1 + rng.below(98)
    (radius, apart) = (any_length(edit rng, bits), any_length(edit rng, 1 + rng.below(bits)))
    other = [radius, radius + apart, any_length(edit rng, 1 + rng.below(99))][rng.below(3)]
    distance = [apart, any_length(edit rng, min(bits + rng.below(12), 99))][rng.below(2)]
    start = any_length(edit rng, 99)
    first = Point { radius, position: start, turns: 1 + rng.below(1 << 25) }
    check(Pairs.between([first], [Point { radius: other, position: start - distance, turns: -3 }]))
  }
}

fn solenoid(size: Size) -> Pairs {
  var rng = random.new(size)
  Pairs.within(List.filled_by(size, i => Point {
    radius: 100_000 + i,
    position: 1000 * i + rng.below(99),
    turns: 1,
  }))
}

test "sums that end anywhere in a vector, or take several parts, are within their bounds" {
  pairs = solenoid(each(2, 32, 33, 34, 92))
  check(pairs)
  bound = sum(Batches.stored(pairs), 80) else panic("loops this near give a tight bound")
  expect is_good_to(bound, 78)
}

// Seventeen digits are first tried at this width. A sum that misses it takes many times as long.
const solver_width = 75

test "loops of any sizes, at any distances, have a bound that's tight enough for 17 digits" (
  seed: u32,
) {
  var rng = random.new(seed)
  for _ in 0..10 {
    (bits, spread) = (1 + rng.below(80), 1 + rng.below(20))
    first = Point { radius: any_length(edit rng, bits), position: 0, turns: 1 }
    others = List.filled_by([1, 2, 40][rng.below(3)], _ => Point {
      radius: any_length(edit rng, max(bits - rng.below(spread), 1)),
      position: any_length(edit rng, bits + rng.below(spread)),
      turns: 1,
    })

    terms = Pairs.between([first], grid.sorted(others))
    expect sum(Batches.stored(terms), solver_width) is not none
    check(terms)
  }
}

test "a bound that isn't as tight as the width is left to others" {
  (near, far) =
    (Point { radius: 1, position: 0, turns: 1 }, Point { radius: 2, position: 15, turns: 1 })
  expect sum(Batches.between([near], [far]), max_width) is none
  expect sum(Batches.stored(solenoid(3)), max_width + 1) is none
}

test "the nearest loops on the largest grid converge" {
  near = Point { radius: (1 << 100) - 1, position: 0, turns: 1 }
  check(Pairs.between([near], [Point { ..near, position: 1 }]))
}

// Each of these pairs is a row of its own, so they're all added to one lane.
test "a lane that's added to thousands of times stays within its bound" {
  signs = each(1, -1)
  first = List.filled_by(part_size, i => Point {
    radius: 100_000 + i,
    position: 7 * i,
    turns: if i == 0 { 1 << 25 } else { signs.pow(i) },
  })

  check(Pairs.between(first, [Point { radius: 90_000, position: -50_000, turns: 1 }]))
}
