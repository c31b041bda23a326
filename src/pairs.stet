// The pairs of a coil's loops, on a grid, without a list of them all.
//
// Pairs with the same radii and distance are one term, whose weight is the sum of their products of
// turns. Layers of a winding have the same positions, so their distances are counted only once.

part proofs/distances, proofs/layers

import ./grid { Point, is_in_order, length_bits }
import ./twofold { Twofold }

// A whole number, as the exact sum of two F64s. The high one is a multiple of 2^50.
pub data Length { high: F64, low: F64 }

const low_bits = length_bits / 2

pub fn Length.of(n: i128) -> Length {
  high = F64(Int(n >> low_bits)) * F64(1 << low_bits)
  Length { high, low: F64(Int(n & ((1 << low_bits) - 1))) }
}

pub inline fn Length.add(self, other: Length) -> Length {
  Length { high: @high + other.high, low: @low + other.low }
}

pub inline fn Length.sub(self, other: Length) -> Length {
  Length { high: @high - other.high, low: @low - other.low }
}

// Returns the same number, as the nearest F64 and what that leaves out.
pub inline fn Length.rounded(self) -> Twofold { Twofold.sum(@high, @low) }

pub fn Length.whole(self) -> i128 {
  (i128((@high / F64(1 << low_bits)).to_int_clamped()) << low_bits) + @low.to_int_clamped()
}

// The distance may be negative.
pub data Term { radius: Length, other_radius: Length, distance: Length, weight: F64 }

// The far ends of pairs, with a list for each field so that vectors can read them.
pub data Spots {
  radius_highs: List<F64> = [],
  radius_lows: List<F64> = [],
  position_highs: List<F64> = [],
  position_lows: List<F64> = [],
  weights: List<F64> = [],
}

fn Spots.push(edit self, radius: i128, position: i128, weight: Int) {
  (across, along) = (Length.of(radius), Length.of(position))
  @radius_highs.push(across.high)
  @radius_lows.push(across.low)
  @position_highs.push(along.high)
  @position_lows.push(along.low)
  @weights.push(F64(weight))
}

fn Spots.reserve(edit self, count: Size) {
  @radius_highs.reserve(count)
  @radius_lows.reserve(count)
  @position_highs.reserve(count)
  @position_lows.reserve(count)
  @weights.reserve(count)
}

// A range of the spots.
data Span { start: Size, end: Size }

// One loop's pairs with a range of spots, whose radii are measured from `base`.
pub data Row {
  radius: Length,
  base: Length,
  position: Length,
  weight: F64,
  spots: Span,
  terms_before: Size,
}

// No term has a weight of zero, and no two have the same radii and distance.
pub type Pairs {
  pub readonly spots: Spots = Spots {},
  rows: List<Row> = [],
  pub readonly size: Size = 0,
}

// Visits the terms from start to end, as rows with ranges of the spots.
pub inline fn Pairs.each_row(self, start: Size, end: Size, visit: fn(Row, Size, Size)) {
  first = @rows.partition_point(row => row.terms_before <= start) - 1
  for row in @rows[max(first, 0)..] {
    if row.terms_before >= end { break }
    offset = row.spots.start - row.terms_before
    visit(row, max(row.spots.start, start + offset), min(row.spots.end, end + offset))
  }
}

pub fn Pairs.terms(self, start: Size, end: Size) -> List<Term> {
  var terms = List<Term>()
  @each_row(start, end, (row, from, to) => {
    for i in from..to {
      radius = Length { high: @spots.radius_highs[i], low: @spots.radius_lows[i] }
      position = Length { high: @spots.position_highs[i], low: @spots.position_lows[i] }
      terms.push(Term {
        radius: row.radius,
        other_radius: row.base.add(radius),
        distance: position.sub(row.position),
        weight: row.weight * @spots.weights[i],
      })
    }
  })

  terms
}

fn Pairs.push_row(edit self, near: Point, base: i128, spots: Span) {
  if spots.start == spots.end { return }
  @rows.push(Row {
    radius: Length.of(near.radius),
    base: Length.of(base),
    position: Length.of(near.position),
    weight: F64(near.turns),
    spots,
    terms_before: @size,
  })

  @size += spots.end - spots.start
}

// The loops of a coil that have one radius.
data Layer { radius: i128, points: [Point], profile: Profile }

// Two layers of a coil have the same profile if their positions and turns are the same.
type Profile = one(i128, Int) | several(Int)

// A loop is lone if no other, in either coil, has its radius. A pair of lone loops can't share its
// term, so they need no tally.
data Layers { lone: List<Layer>, shared: List<Layer>, samples: ProofOnly<List<List<Point>>> }

fn Layers.of(points: [Point], other: [Point]) -> Layers {
  proved require is_in_order(points)
  claim result.are_sound(), is_permutation(points_in(result.lone + result.shared), points)

  var lone = List<Layer>(), shared = List<Layer>(), profiles = Map<List<(i128, Int)>, Int>()
  spec var samples: List<List<Point>> = []
  runs = points.chunks_by(point => point.radius)
  proof runs_by_radius(points)
  for done, run in runs {
    invariant samples.size == profiles.size
    invariant every key, number in profiles {
      0 <= number < samples.size and has_profile(samples[number], key)
    }

    invariant every layer in lone { layer.fits(samples) and layer.points.size == 1 }
    invariant every layer in shared {
      layer.fits(samples) and layer.radius <= runs[done - 1][0].radius
    }

    invariant is_rising(shared), done > 0 or shared.size == 0
    invariant every point: Point {
      times_in(lone, point) + times_in(shared, point)
        == runs[..done].sum(run => run.count_of(point))
    }

    radius = run[0].radius
    profile: Profile = if run is [only] {
      :one(only.position, only.turns)
    } else {
      count = profiles.size
      number = profiles.get_or_insert(run.map(point => (point.position, point.turns)), count)
      spec samples = if number == count { samples + [run] } else { samples }
      :several(number)
    }

    twin = other.get(other.partition_point(point => point.radius < radius))
    layer = Layer { radius, points: run, profile }
    prove layer.fits(samples)
    if run.size == 1 and twin?.radius != radius { lone.push(layer) } else { shared.push(layer) }
  }

  // Neighbors then need about as many steps of the mean, which suits vectors.
  spec unsorted = lone
  lone.sort_with((a, b) => a.points[0].position < b.points[0].position)
  prove every point: Point {
    points_in(lone + shared).count_of(point) == points.count_of(point)
  } by {
    permutation_sum(lone, unsorted, layer => layer.points.count_of(point))
    times_in_points(lone + shared, point)
  }

  Layers { lone, shared, samples: proof_only(samples) }
}

fn Layers.shared_at(self, radius: i128) -> read Layer? {
  proved require is_rising(@shared)
  claim if result is some(layer) {
    @shared.has(layer) and layer.radius == radius
  } else {
    every layer in @shared { layer.radius != radius }
  }

  layer = try @shared.get(@shared.partition_point(layer => layer.radius < radius))
  if layer.radius == radius { layer } else { none }
}

// The two layers' profiles, and those of the layers with the same radii in the opposite coils.
type Tallies = Map<(Profile, Profile, (Profile, Profile)?), Span>

// Returns each pair of different loops twice, since each links the other. The points are sorted,
// and all have turns.
pub fn Pairs.within(points: [Point]) -> Pairs {
  proved require is_in_order(points)

  layers = Layers.of(points, [])
  var pairs = Pairs {}, tallies = Tallies()
  pairs.push_lone_spots(layers.lone)
  for i, a in layers.lone {
    near = a.points[0]
    pairs.push_row(Point { ..near, turns: 2 * near.turns }, 0, Span { start: 0, end: i })
  }

  for i, a in layers.shared {
    // A layer's tally with itself has each pair twice already, and starts with each loop's own.
    own = pairs.tally(edit tallies, a, a, none)
    pairs.push_layer_row(a, a, 1, Span { ..own, start: own.start + 1 })
    for others in [layers.shared[..i], layers.lone[..]] {
      for b in others {
        pairs.push_layer_row(a, b, 2, pairs.tally(edit tallies, a, b, none))
      }
    }
  }

  pairs
}

// Returns each pair of a loop from the first coil and one from the second. The points are sorted,
// and all have turns.
pub fn Pairs.between(first: [Point], second: [Point]) -> Pairs {
  proved require is_in_order(first), is_in_order(second)

  (these, those) = (Layers.of(first, second), Layers.of(second, first))
  var pairs = Pairs {}, tallies = Tallies()
  pairs.push_lone_spots(those.lone)
  for a in these.lone {
    pairs.push_row(a.points[0], 0, Span { start: 0, end: those.lone.size })
    for b in those.shared {
      pairs.push_layer_row(a, b, 1, pairs.tally(edit tallies, a, b, none))
    }
  }

  for a in these.shared {
    for b in those.lone {
      pairs.push_layer_row(a, b, 1, pairs.tally(edit tallies, a, b, none))
    }

    for b in those.shared {
      // If both coils have both radii, the pairs that have them the other way around share terms.
      if a.radius != b.radius
          and these.shared_at(b.radius) is some(c)
          and those.shared_at(a.radius) is some(d) {
        if a.radius < b.radius {
          pairs.push_layer_row(a, b, 1, pairs.tally(edit tallies, a, b, (c, d)))
        }
      } else {
        pairs.push_layer_row(a, b, 1, pairs.tally(edit tallies, a, b, none))
      }
    }
  }

  pairs
}

fn Pairs.push_lone_spots(edit self, lone: [Layer]) {
  @spots.reserve(lone.size)
  for layer in lone {
    @spots.push(layer.radius, layer.points[0].position, layer.points[0].turns)
  }
}

fn Pairs.push_layer_row(edit self, a: Layer, b: Layer, times: Int, distances: Span) {
  @push_row(Point { radius: a.radius, position: 0, turns: times }, b.radius, distances)
}

// Returns spots for the distances between two layers' loops, and maybe between two more layers'.
fn Pairs.tally(edit self, edit known: Tallies, a: Layer, b: Layer, more: (Layer, Layer)?) -> Span {
  key = (a.profile, b.profile, more.map(((c, d)) => (c.profile, d.profile)))
  if known.get(key) is some(span) { return span }

  var weights = Map<i128, Int>()
  weights[0] = 0
  add_distances(edit weights, a.points, b.points)
  if more is some((c, d)) { add_distances(edit weights, c.points, d.points) }
  start = @spots.weights.size
  @spots.reserve(weights.size)
  for distance, weight in weights {
    if weight != 0 { @spots.push(0, distance, weight) }
  }

  span = Span { start, end: @spots.weights.size }
  known[key] = span
  span
}

// Adds each pair's product of turns to the weight of its distance. The positions are in order.
fn add_distances(edit weights: Map<i128, Int>, first: [Point], second: [Point]) {
  require first.size > 0, second.size > 0
  claim every d: i128 {
    weight_in(weights, d) == weight_in(old weights, d) + at_distance(first, second, d)
  }

  // Where the pairs far outnumber their distances, a table is quicker to count them in.
  first_step = common_step(first, 0)
  step = common_step(second, first_step)
  (lowest, highest) = (first[0].position, second[second.size - 1].position)
  span = first[first.size - 1].position - lowest + highest - second[0].position
  if step == 0 or span / step > i128(first.size) * second.size {
    return add_each_distance(edit weights, first, second)
  }

  prove every a in first { is_multiple(a.position - lowest, step) } by {
    multiple_of_multiple(a.position - lowest, first_step, step)
  }

  counts = count_offsets(first, second, step, Int(span / step) + 1)
  spec table = Table { least: lowest - highest, step }
  prove every d: i128 {
    table.count_before(first, second, 0, d) == 0
      and table.count_before(first, second, counts.size, d) == at_distance(first, second, d)
  } by {
    table.count_grows(first, second, counts.size, 0, d)
  }

  for i, count in counts {
    invariant every d: i128 {
      weight_in(weights, d) == weight_in(old weights, d) + table.count_before(first, second, i, d)
    }

    if count != 0 {
      weights.get_or_insert((lowest - highest + step * i).abs(), 0) += count
    }

    prove every d: i128 {
      weight_in(weights, d)
        == weight_in(old weights, d) + table.count_before(first, second, i + 1, d)
    } by {
      table.count_grows(first, second, counts.size, i, d)
    }
  }
}

fn add_each_distance(edit weights: Map<i128, Int>, first: [Point], second: [Point]) {
  claim every d: i128 {
    weight_in(weights, d) == weight_in(old weights, d) + at_distance(first, second, d)
  }

  for i, a in first {
    invariant every d: i128 {
      weight_in(weights, d) == weight_in(old weights, d) + at_distance(first[..i], second, d)
    }

    spec before = weights
    for j, b in second {
      invariant every d: i128 {
        weight_in(weights, d) == weight_in(before, d) + from_point(a, second[..j], d)
      }

      weights.get_or_insert((a.position - b.position).abs(), 0) += a.turns * b.turns
    }
  }
}

// Returns the weight of each offset from a second point to a first, from the least on, a step
// apart.
fn count_offsets(first: [Point], second: [Point], step: i128, size: Size) -> List<Int> {
  require first.size > 0, second.size > 0, step != 0
  proved require is_stepped(first, step), is_stepped(second, step)
  spec table = Table { least: first[0].position - second[second.size - 1].position, step }
  claim result.size == size, table.holds_all(first, second, size)
  claim every place in 0..size { result[place] == table.count_at(first, second, place) }

  (lowest, highest) = (first[0].position, second[second.size - 1].position)
  var counts = List.filled(size, 0)
  places = second.map(b => (Int((highest - b.position) / step), b.turns))
  for i, a in first {
    invariant table.holds_all(first[..i], second, size)
    invariant every place in 0..size { counts[place] == table.count_at(first[..i], second, place) }

    start = Int((a.position - lowest) / step)
    spec before = counts
    for j, (place, turns) in places {
      invariant every b in second[..j] { table.holds(a, b, size) }
      invariant every k in 0..size { counts[k] == before[k] + table.row_at(a, second[..j], k) }

      proof table.places_pair(a, second[j], first, second)
      prove table.place_of(a, second[j]) == start + place and turns == second[j].turns
      counts[start + place] += a.turns * turns
    }
  }

  counts
}

// Returns the greatest common divisor of `step` and the gaps between the points.
fn common_step(points: [Point], step: i128) -> i128 {
  require points.size > 0
  claim is_multiple(step, result), is_stepped(points, result)

  var divisor = step
  proof {
    multiple_of(step, step, 1)
    multiple_of(0, step, 0)
  }

  for i in 1..points.size {
    invariant is_multiple(step, divisor), is_stepped(points[..i], divisor)

    gap = points[i].position - points[i - 1].position
    spec before = divisor
    divisor = common_divisor(divisor, gap)
    proof {
      multiple_of_multiple(step, before, divisor)
      prove every k in 0..i {
        is_multiple(points[k].position - points[0].position, divisor)
      } by {
        multiple_of_multiple(points[k].position - points[0].position, before, divisor)
      }

      combined(gap, points[i - 1].position - points[0].position, 1, divisor)
    }
  }

  divisor
}

inline fn common_divisor(a: i128, b: i128) -> i128 {
  claim is_multiple(a, result), is_multiple(b, result)

  var divisor = a, gap = b
  while gap != 0 and gap != divisor {
    invariant every n: i128 {
      if is_multiple(divisor, n) and is_multiple(gap, n) { is_multiple(a, n) and is_multiple(b, n) }
    }

    prove every n: i128 {
      if is_multiple(gap, n) and is_multiple(divisor % gap, n) { is_multiple(divisor, n) }
    } by {
      combined(gap, divisor % gap, divisor / gap, n)
    }

    (divisor, gap) = (gap, divisor % gap)
  }

  proof {
    multiple_of(divisor, divisor, 1)
    multiple_of(0, divisor, 0)
  }

  divisor
}
