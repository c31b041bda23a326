// Every way of running the mean, against a series that has nothing to do with it.

import random
import ./batches { Batches }
import ./errors { MathError }
import ./exact { Exact, holds, is_good_to, power, value_of, whole }
import ./fraction { Fraction }
import ./grid { Point }
import ./length { Length }
import ./merging { Cost }
import ./pairs { Pairs }
import ./series

const center = Point { radius: 30, position: 0, turns: 1 }

// The series is short for these loops, which are further from the center one than its radius.
fn far_points(seed: u32, size: Size) -> List<Point> {
  var rng = random.new(seed)
  List.filled_by(size, i => Point {
    radius: 1 + i,
    position: 40 + rng.below(1 << rng.below(12)),
    turns: 1 + rng.below(9),
  })
}

fn plain_sum(points: [Point], width: Int) -> Exact {
  places = width + 200
  var total = Exact { ..whole(0), under: power(2, places).over }
  for point in points {
    linkage = series.linkage(Int(center.radius), Int(point.radius), Int(point.position), places)
    term = linkage.mul(whole(point.turns)).mul(power(2, places))
    total.over = total.over.add(term.over.div_rounded(term.under, :down) else panic("it isn't 0"))
  }

  total
}

fn check(points: [Point], width: Int) {
  bound = of_pairs(Batches.stored(Pairs.between([center], points)), width)
  expect holds(bound, plain_sum(points, width)) and (width < 20 or is_good_to(bound, width - 8))
}

test "a sum holds the series' value, however many terms it has" (seed: u32, size: u8, bits: u8) {
  check(far_points(seed, 1 + Int(size % 40)), 1 + Int(bits))
}

fn starts_of(points: [Point]) -> List<Start> {
  Pairs.between([center], points).terms(0, points.size).filter_map(term => Start.of(term))
}

// The larger base runs out between the first two widths, and the smaller between the last two.
test "it does at the greatest widths that lanes take, and beyond" {
  points = far_points(1, fewest_in_lanes)
  width = each(4500, 4600, 19_750, 19_900)
  expect (Adder.new(starts_of(points), width) is none) == (width > 19_800)
  check(points, width)
}

test "it does at the greatest width that fixed point takes, and beyond" {
  set_time_limit(120s)
  check([Point { radius: 1, position: 900, turns: 1 }], each(97_800, 98_000))
}

// Digits that are too large for lanes are far too rare to meet by chance, so this spoils some.
test "terms that lanes refuse are added one by one" {
  points = far_points(2, 2 * lanes.count)
  var starts = starts_of(points)
  starts[3].lengths[0].low = F64.nan()
  expect holds(with_starts(Ball.from_int(0), starts, 200), plain_sum(points, 200))
}

data Moved { pairs: Pairs, offset: Offset }

Moved is Batched {
  fn each<E>(self, _share: Size, _cost: Cost, visit: fn(Pairs, Offset?) fails E | MathError)
      fails E | MathError {
    visit(@pairs, @offset)
  }
}

// A row of loops is moved past one of about their radius, so that one pair is only `rest` apart.
fn check_offset(rest: Fraction, radius: i128, across: Int, step: i128, width: Int) {
  points =
    List.filled_by(9, i => Point { radius: radius + across, position: step * i, turns: 1 + i })
  scale = Float.from_natural(rest.denominator)
  var truth = Ball.from_int(0)
  for point in points {
    [a, b, z] = [radius, point.radius, point.position - 3 * step].map(
      n => Float.from_i128(n).exact_mul(scale)
    ) else panic("three")
    add_linkage(
      edit truth,
      Spacing.of(a, b, z.add(rest.numerator, all_bits)),
      Float.from_int(point.turns),
      width + 200,
    )
  }

  pairs = Pairs.between([Point { radius, position: 0, turns: 1 }], points)
  bound = of_pairs(Moved { pairs, offset: Offset { whole: Length.of(-3 * step), rest } }, width)
  expect holds(bound, value_of(truth.center).div(value_of(scale)))
  expect width < 20 or is_good_to(bound, width - 8)
}

test "an offset counts exactly, however small or large it is" (seed: u32, over: i16, bits: u8) {
  var rng = random.new(seed)
  power = [0, 0, 0, -30, -190, -205, -1100, 1, 150][rng.below(9)]
  rest = Fraction.from_float(Float.from_int(2 * Int(over) + 1).shift(power))
    .div(Fraction.from_int(131_071))
  step = (i128(1) << [0, 0, 20, 52, 90][rng.below(5)]) + rng.below(2)
  check_offset(rest, step * (1 + rng.below(50)), rng.below(2), step, each(75, 1 + 3 * Int(bits)))
}

test "it does in both of the lanes' bases, and if its digits are all as large as can be" {
  rest = Fraction.from_int(each(1, 3_000_001, -(1 << 23) + 1)).div(Fraction.from_int((1 << 24) - 1))
  check_offset(rest, 7, 1, 1, each(4400, 5200))
}

test "it does at every width, whatever bits the lanes have to spare" {
  for width in 170..340 { check_offset(Fraction.parse("-0.4999"), 7, 0, 1, width) }
}
