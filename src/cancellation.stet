// Whether the pairs between layers cancel exactly, where their distances are too many to store. An
// inductance that's zero by symmetry settles only if such terms are left out.

part of pairs

// Whether the pairs from a to b, with those from c to d, give every distance a weight of zero. It
// counts one band of distances at a time.
fn all_cancel(a: [Point], b: [Point], c: [Point], d: [Point], room: Size) -> Bool {
  require room > 0, rises(b), rises(d)
  claim if result {
    every distance: i128 {
      at_distance(a, b, distance) + at_distance(c, d, distance) == 0
    }
  }

  end = extent(a) + extent(b) + extent(c) + extent(d)
  var weights = Map<i128, Int>(), low: i128 = 0, width: i128 = 1
  while low <= end {
    invariant low >= 0, width > 0
    invariant every distance: i128 {
      distance >= low or at_distance(a, b, distance) + at_distance(c, d, distance) == 0
    }

    weights.clear()
    {
      add_band(edit weights, a, b, low, low + width, room)
      add_band(edit weights, c, d, low, low + width, room)
    } catch NoRoom(_) {
      width = (width + 3) / 4
      continue
    }

    if weights.any((_, weight) => weight != 0) { return false }
    low += width
    if 4 * weights.size < room { width *= 2 }
  }

  true
}

fn rises(points: [Point]) -> Bool {
  claim if result { is_along(points) }

  for i in 1..points.size {
    invariant is_along(points[..i])

    if points[i].position < points[i - 1].position { return false }
  }

  true
}

spec fn is_along(points: [Point]) -> Bool {
  every j in 0..points.size {
    every i in 0..j { points[i].position <= points[j].position }
  }
}

// Returns how far from 0 the positions reach.
fn extent(points: [Point]) -> i128 {
  claim result >= 0, every point in points { -result <= point.position <= result }

  var most: i128 = 0
  for point in points { most = max(most, point.position.abs()) }
  most
}

// Adds the pairs whose distance is from `low` up to, but not including, `high`.
fn add_band(
  edit weights: Map<i128, Int>,
  first: [Point],
  second: [Point],
  low: i128,
  high: i128,
  room: Size,
) {
  for a in first {
    behind = placed_in(second, a.position - high + 1, a.position - max(low, 1) + 1)
    ahead = placed_in(second, a.position + low, a.position + high)
    add_each_distance(edit weights, [a], behind, room)
    add_each_distance(edit weights, [a], ahead, room)
  }
}

fn placed_in(points: [Point], low: i128, high: i128) -> [Point] {
  start = points.partition_point(point => point.position < low)
  end = points.partition_point(point => point.position < high)
  points[start..end]
}
