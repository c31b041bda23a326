// The distances between the loops of two layers on a grid, each with the sum of its pairs' products
// of turns.
//
// Where the positions have a common step, the pairs are counted in a table. Otherwise a layer is
// split into strands that do, and whatever is left is counted a pair at a time.

part cancellation, proofs/distances

import ./grid { Point, is_along }
import ./room { NoRoom }

// Returns the weight of each distance from a to b and from c to d, unless there's no room.
pub fn distances_of(a: [Point], b: [Point], c: [Point], d: [Point], room: Size) -> Map<i128, Int>? {
  claim if result is some(weights) {
    every distance: i128 {
      weight_in(weights, distance) == at_distance(a, b, distance) + at_distance(c, d, distance)
    }
  }

  var weights = Map<i128, Int>()
  {
    add_distances(edit weights, a, b, room)
    if not c.is_empty() { add_distances(edit weights, c, d, room) }
  } catch NoRoom(_) {
    // Small bands stay in the processor's cache.
    return if all_cancel(a, b, c, d, room / 8 + 1) { Map() } else { none }
  }

  weights
}

// Adds each pair's product of turns to the weight of its distance. The positions are in order.
fn add_distances(edit weights: Map<i128, Int>, first: [Point], second: [Point], room: Size) {
  decreases 2 * (first.size + second.size) + 1
  require first.size > 0, second.size > 0
  claim fails or every d: i128 {
    weight_in(weights, d) == weight_in(old weights, d) + at_distance(first, second, d)
  }

  first_step = common_step(first, 0)
  step = common_step(second, first_step)
  (lowest, highest) = (first[0].position, second[second.size - 1].position)
  span = first[first.size - 1].position - lowest + highest - second[0].position
  if not suits_table(span, step, i128(first.size) * second.size) {
    // allow(deep-input): a layer is split into all its strands at once.
    return add_by_strands(edit weights, first, second, room)
  }

  // A table that would take too much memory is halved, by halving the longer layer.
  if span / step > 2 * room {
    if 2 * (first[first.size - 1].position - lowest) > span and first.size > 1 {
      half = first.size / 2
      add_distances(edit weights, first[..half], second, room)
      return add_distances(edit weights, first[half..], second, room)
    }

    if second.size > 1 {
      half = second.size / 2
      prove every d: i128 {
        at_distance(first, second, d)
          == at_distance(first, second[..half], d) + at_distance(first, second[half..], d)
      } by {
        splits_second(first, second, second[..half], second[half..], d)
      }

      add_distances(edit weights, first, second[..half], room)
      return add_distances(edit weights, first, second[half..], room)
    }
  }

  counts = count_offsets(first, second, step, Int(span / step) + 1)
  spec table = Table { least: lowest - highest, step }
  prove every d: i128 {
    table.count_before(first, second, 0, d) == 0
      and table.count_before(first, second, counts.size, d) == at_distance(first, second, d)
  } by {
    table.count_grows(first, second, counts.size, 0, d)
  }

  for i, count in counts {
    invariant every d: i128 {
      weight_in(weights, d) == weight_in(old weights, d) + table.count_before(first, second, i, d)
    }

    if count != 0 {
      weights.get_or_insert((lowest - highest + step * i).abs(), 0) += count
      if weights.size > room { fail NoRoom {} }
    }

    prove every d: i128 {
      weight_in(weights, d)
        == weight_in(old weights, d) + table.count_before(first, second, i + 1, d)
    } by {
      table.count_grows(first, second, counts.size, i, d)
    }
  }
}

// Where the pairs far outnumber their distances, a table is quicker to count them in.
pub fn suits_table(span: i128, step: i128, pair_count: i128) -> Bool {
  step != 0 and span / step <= pair_count
}

// A layer with fewer loops than this isn't split into strands.
pub const fewest_to_split = 64

// A layer may hold several windings, which have no common step only because of where they start.
fn add_by_strands(edit weights: Map<i128, Int>, first: [Point], second: [Point], room: Size) {
  decreases 2 * (first.size + second.size)
  require first.size > 0, second.size > 0
  claim fails or every d: i128 {
    weight_in(weights, d) == weight_in(old weights, d) + at_distance(first, second, d)
  }

  if min(first.size, second.size) < fewest_to_split {
    return add_each_distance(edit weights, first, second, room)
  }

  (these, those) = (strands_of(first), strands_of(second))
  if these.size == 1 and those.size == 1 {
    return add_each_distance(edit weights, first, second, room)
  }

  for i, a in these {
    invariant every d: i128 {
      weight_in(weights, d)
        == weight_in(old weights, d) + at_distance(joined(these[..i]), joined(those), d)
    }

    spec before = weights
    for j, b in those {
      invariant every d: i128 {
        weight_in(weights, d) == weight_in(before, d) + at_distance(a, joined(those[..j]), d)
      }

      add_distances(edit weights, a, b, room)
      prove every d: i128 {
        at_distance(a, joined(those[..j + 1]), d)
          == at_distance(a, joined(those[..j]), d) + at_distance(a, b, d)
      } by {
        splits_second(a, joined(those[..j + 1]), joined(those[..j]), b, d)
      }
    }
  }

  prove every d: i128 {
    at_distance(joined(these), joined(those), d) == at_distance(first, second, d)
  } by {
    splits_second(first, second, joined(those), [], d)
  }
}

// Returns the points of each long winding in a layer, and last any that are left.
pub fn strands_of(layer: [Point]) -> List<List<Point>> {
  require layer.size > 0
  claim is_permutation(joined(result), layer)
  claim result.size > 0,
    every strand in result {
      strand.size > 0 and strand.size + result.size <= layer.size + 1
    }

  var strands = List<List<Point>>(), left = copy layer
  while left.size > 16 and split_strand(left) is some((strand, rest)) {
    decreases left.size
    invariant left.size > 0, is_permutation(joined(strands) + left, layer)
    invariant every each in strands {
      each.size > 0 and each.size + left.size + strands.size <= layer.size + 1
    }

    strands.push(strand)
    left = rest
  }

  strands.push(left)
  strands
}

// Returns the points that are whole pitches from the first, and the others, if there are many of
// the former and any of the latter. Up to four windings may be interleaved.
fn split_strand(points: [Point]) -> (List<Point>, List<Point>)? {
  require points.size > 4
  claim if result is some((strand, rest)) { is_permutation(strand + rest, points) }
  claim if result is some((strand, rest)) {
    strand.size > 0 and rest.size > 0 and strand.size + rest.size == points.size
  }

  for next in points[1..=4] {
    pitch = next.position - points[0].position
    if pitch == 0 { continue }
    var strand = List<Point>(), rest = List<Point>()
    for i, point in points {
      invariant every each: Point {
        strand.count_of(each) + rest.count_of(each) == points[..i].count_of(each)
      }

      if (point.position - points[0].position) % pitch == 0 {
        strand.push(point)
      } else {
        rest.push(point)
      }
    }

    if rest.is_empty() { return none }
    if strand.size >= max(16, points.size / 256) { return (strand, rest) }
  }

  none
}

fn add_each_distance(edit weights: Map<i128, Int>, first: [Point], second: [Point], room: Size) {
  claim fails or every d: i128 {
    weight_in(weights, d) == weight_in(old weights, d) + at_distance(first, second, d)
  }

  for i, a in first {
    invariant every d: i128 {
      weight_in(weights, d) == weight_in(old weights, d) + at_distance(first[..i], second, d)
    }

    spec before = weights
    for j, b in second {
      invariant every d: i128 {
        weight_in(weights, d) == weight_in(before, d) + from_point(a, second[..j], d)
      }

      weights.get_or_insert((a.position - b.position).abs(), 0) += a.turns * b.turns
    }

    if weights.size > room { fail NoRoom {} }
  }
}

// Returns the weight of each offset from a second point to a first, from the least on, a step
// apart.
fn count_offsets(first: [Point], second: [Point], step: i128, size: Size) -> List<Int> {
  require first.size > 0, second.size > 0, step != 0
  proved require is_stepped(first, step), is_stepped(second, step)
  spec table = Table { least: first[0].position - second[second.size - 1].position, step }
  claim result.size == size, table.holds_all(first, second, size)
  claim every place in 0..size { result[place] == table.count_at(first, second, place) }

  (lowest, highest) = (first[0].position, second[second.size - 1].position)
  var counts = List.filled(size, 0)
  places = second.map(b => (Int((highest - b.position) / step), b.turns))
  for i, a in first {
    invariant every place in 0..size { counts[place] == table.count_at(first[..i], second, place) }

    start = Int((a.position - lowest) / step)
    spec before = counts
    for j, (place, turns) in places {
      invariant every b in second[..j] { table.holds(a, b, size) }
      invariant every k in 0..size { counts[k] == before[k] + table.row_at(a, second[..j], k) }

      proof table.places_pair(a, second[j], first, second)
      counts[start + place] += a.turns * turns
    }
  }

  counts
}

// Returns the greatest common divisor of `step` and the gaps between the points.
pub fn common_step(points: [Point], step: i128) -> i128 {
  require points.size > 0
  claim is_multiple(step, result), is_stepped(points, result)

  var divisor = step
  for i in 1..points.size {
    // Each new divisor divides the one before, and so all that it did.
    invariant is_multiple(step, divisor), is_stepped(points[..i], divisor)

    gap = points[i].position - points[i - 1].position
    divisor = common_divisor(divisor, gap)
  }

  divisor
}

pub inline fn common_divisor(a: i128, b: i128) -> i128 {
  claim is_multiple(a, result), is_multiple(b, result)

  var divisor = a, gap = b
  while gap != 0 and gap != divisor {
    invariant every n: i128 {
      if is_multiple(divisor, n) and is_multiple(gap, n) { is_multiple(a, n) and is_multiple(b, n) }
    }

    (divisor, gap) = (gap, divisor % gap)
  }

  divisor
}
