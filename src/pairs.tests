// The terms are compared with a plain count over every pair, in whole numbers. A wrong weight on a
// distant pair could hide in an inductance's error bound, but not here.

import random
import ./distances { strands_of }
import ./grid { length_bits }
import ./plain { Counts, count, plain_counts }

// Reads the terms in parts of this size, as threads do.
fn counts_of(pairs: Pairs, part: Size) -> Counts {
  var counts = Counts()
  for start in 0..pairs.size.ceil_div(part) {
    for term in pairs.terms(start * part, min((start + 1) * part, pairs.size)) {
      (a, b, z) = (term.radius.whole(), term.other_radius.whole(), term.distance.whole())
      count(edit counts, a, b, z, term.weight.to_int_clamped())
    }
  }

  counts
}

fn check(pairs: Pairs, expected: Counts, part: Size) {
  // So no two terms have the same spacing, and none has a weight of zero.
  expect counts_of(pairs, part) == expected and pairs.size == expected.size
}

fn check_coils(first: [Point], second: [Point], part: Size) {
  check(Pairs.between(first, second), plain_counts(first, second, false), part)
  check(Pairs.within(first), plain_counts(first, first, true), part)
}

// Each digit of the code is the turns at one of two positions, on one of two radii.
fn small_coil(code: Int, gap: i128) -> List<Point> {
  var points = List<Point>()
  for i in 0..4 {
    turns = code / 3.pow(i) % 3 - 1
    if turns != 0 {
      points.push(Point { radius: 1 + i / 2, position: gap * (i % 2), turns })
    }
  }

  points
}

test "every two coils of up to four loops have each pair counted once" {
  gap: i128 = each(1, 3)
  for first in 0..81 {
    for second in 0..81 {
      check_coils(small_coil(first, 1), small_coil(second, gap), 3)
    }
  }
}

// A coil's layers come from a few profiles, which differ only a little, so that tallies are often
// shared and a mix-up between two shows.
data Maker { rng: random.Rng, unit: i128, origin: i128, profiles: List<List<(Int, Int)>> }

fn Maker.new(seed: u32) -> Maker {
  var rng = random.new(seed)
  (step, size) = (1 + rng.below(3), 1 + rng.below(7))
  even = List.filled_by(size, i => (step * i, 1))
  var profiles: List<List<(Int, Int)>> = [even, [(1, 1)], [(1, -1)], [(2, 1)]]
  for _ in 0..3 {
    var other = copy even
    other[rng.below(size)].1 = [-1, 2, 1][rng.below(3)]
    other[size - 1].0 += [0, 0, 1, step, 40][rng.below(5)]
    profiles.push(other)
  }

  // The largest of these reach both ends of a grid.
  unit = [i128(1), (1 << 50) - 1, (1 << 94) + 12_345][rng.below(3)]
  origin = [i128(0), 1 - (1 << length_bits), (1 << length_bits) - 1 - 58 * unit][rng.below(3)]
  Maker { rng, unit, origin, profiles }
}

fn Maker.coil(edit self) -> List<Point> {
  var points = List<Point>()
  times = [1, 1, 1_000_003][@rng.below(3)]
  for layer in 0..6 {
    if @rng.below(4) == 0 { continue }
    for (at, turns) in @profiles[@rng.below(@profiles.size)] {
      radius = (1 << length_bits) - 1 - @unit * (5 - layer)
      points.push(Point { radius, position: @origin + @unit * at, turns: times * turns })
    }
  }

  points
}

test "so do coils whose layers are alike, or nearly" (seed: u32, part: u8) {
  var maker = Maker.new(seed)
  for _ in 0..5 { check_coils(maker.coil(), maker.coil(), Int(part) + 1) }
}

// No two layers of a Maker's coils have more distances than this.
const longest_tally = 100

// The batches have each pair once between them, and none holds much more than its room.
fn check_batches(expected: Counts, room: Size, batches: [Pairs]) {
  var counts = Counts()
  for batch in batches {
    for key, weight in counts_of(batch, 5) { counts.get_or_insert(key, 0) += weight }
    expect batch.spots.weights.size <= room + longest_tally and batch.rows.size <= room + 14
  }

  counts.retain((_, weight) => weight != 0)
  expect counts == expected
  expect room < longest_tally or batches.sum(batch => batch.size) == expected.size
}

test "so do coils whose terms come in batches, however small" (seed: u32, room: u8) {
  var maker = Maker.new(seed), batches = List<Pairs>()
  (first, second) = (maker.coil(), maker.coil())
  between = Pairs.batches_between(first, second, room, batch => batches.push(batch))
  check_batches(plain_counts(first, second, false), room, batches + [between])
  batches.clear()
  within = Pairs.batches_within(first, room, batch => batches.push(batch))
  check_batches(plain_counts(first, first, true), room, batches + [within])
}

test "and those with the longest distances and the most turns that a grid has" {
  (far, most) = ((i128(1) << length_bits) - 1, (1 << 26) - 1)
  (low, high) = (
    Point { radius: far, position: -far, turns: most },
    Point { radius: each(far, 1), position: far, turns: -most },
  )
  check_coils([low], [high], 1)
  halves = grid.sorted([Point { ..low, turns: most / 2 }, Point { ..high, turns: most / 2 + 1 }])
  check_coils(halves, halves, 1)
}

// A solenoid as it was measured: its turns are about evenly spaced, and its radii often repeat.
fn measured(edit rng: random.Rng, size: Size, radii: Size) -> List<Point> {
  grid.sorted(List.filled_by(size, i => Point {
    radius: 1_000_000 + rng.below(radii),
    position: 12_000 * i + rng.below(2000),
    turns: 1,
  }))
}

fn Pairs.stored(self) -> Int { @spots.weights.size + @rows.size }

test "a measured coil's memory grows with its loops, though its radii repeat" {
  var rng = random.new(1)
  expect Pairs.within(measured(edit rng, 600, 300)).stored() <= 2 * 600
}

test "that holds however many radii there are, for two coils, and with opposed turns" {
  (radii, is_opposed) = (each(1, 2, 30, 300, 5000), each(false, true))
  var rng = random.new(radii)
  (first, second) = (measured(edit rng, 600, radii), measured(edit rng, 500, radii))
  coil = first.map(point => Point {
    ..point,
    turns: if is_opposed and point.position < 300 * 12_000 { -1 } else { 1 },
  })

  expect Pairs.between(coil, second).stored() <= 600 + 500
  expect Pairs.within(coil).stored() <= 2 * 600
}

test "coils whose pairs aren't merged have each counted once" {
  set_time_limit(120s)
  var rng = random.new(2)
  (first, second) = (measured(edit rng, 520, 30), measured(edit rng, 510, 30))
  is_one_coil = each(false, true)
  pairs = if is_one_coil { Pairs.within(first) } else { Pairs.between(first, second) }
  expect pairs.size == if is_one_coil { 520 * 519 / 2 } else { 520 * 510 }
  expect counts_of(pairs, 4096)
    == plain_counts(first, if is_one_coil { first } else { second }, is_one_coil)
}

fn with_mirror_image(points: [Point], turns: Int) -> List<Point> {
  grid.sorted(points + points.map(point => Point { ..point, position: -1 - point.position, turns }))
}

fn scaled(points: [Point], unit: i128) -> List<Point> {
  points.map(point => Point {
    ..point,
    radius: unit * point.radius,
    position: unit * point.position,
  })
}

test "large measured coils that cancel by symmetry have no terms" {
  var rng = random.new(3)
  unit: i128 = each(1, (1 << 77) + 12_345)
  opposed = scaled(with_mirror_image(measured(edit rng, 260, 5), -1), unit)
  symmetric = scaled(with_mirror_image(measured(edit rng, 260, 5), 1), unit)
  expect Pairs.between(opposed, symmetric).size == 0
  expect Pairs.between(symmetric, opposed).size == 0
}

test "a large winding's pairs are merged, whether its layers are long or many" {
  (layers, turns) = each((1, 600), (20, 30), (300, 2))
  coil = List.filled_by(600, i => Point { radius: 9 + i / turns, position: i % turns, turns: 1 })
  moved = coil.map(point => Point { ..point, radius: point.radius + 1000 })
  expect Pairs.within(coil).size == layers * (layers + 1) / 2 * turns - layers
  expect Pairs.between(coil, moved).size == layers * layers * turns
}

test "coils that cancel by symmetry have no terms, however little room there is" (
  seed: u32,
  room: u8,
) {
  var rng = random.new(seed)
  opposed = with_mirror_image(measured(edit rng, 9, 2), -1)
  symmetric = with_mirror_image(measured(edit rng, 9, 2), 1)
  last = Pairs.batches_between(opposed, symmetric, room, batch => { expect batch.size == 0 })
  expect last.size == 0
}

test "layers that hold several windings have each pair counted once" {
  (windings, gap) = (each(2, 3), each(1_000_001, 500_000_007))
  layer = grid.sorted(List.filled_by(35 * windings, i => Point {
    radius: 1,
    position: 4_000_000 * (i % 35) + gap * (i / 35),
    turns: 1 + i % 3,
  }))

  expect strands_of(layer)[0].size == 35
  check_coils(layer, layer[3..].map(point => Point { ..point, radius: 2 }), 100)
}
