// Whether the pairs between layers cancel exactly, where their distances are too many to store. An
// inductance that's zero by symmetry settles only if such terms are left out.

part of distances

// Whether the pairs from a to b, with those from c to d, give every distance a weight of zero. It
// counts one band of distances at a time.
fn all_cancel(a: [Point], b: [Point], c: [Point], d: [Point], room: Size) -> Bool {
  require room > 0, rises(b), rises(d)
  claim if result {
    every distance: i128 {
      at_distance(a, b, distance) + at_distance(c, d, distance) == 0
    }
  }

  end = extent(a) + extent(b) + extent(c) + extent(d)
  var weights = Map<i128, Int>(), low: i128 = 0, width: i128 = 1
  while low <= end {
    invariant every distance: i128 {
      distance >= low or at_distance(a, b, distance) + at_distance(c, d, distance) == 0
    }

    weights.clear()
    {
      add_band(edit weights, a, b, low, low + width, room)
      add_band(edit weights, c, d, low, low + width, room)
    } catch NoRoom(_) {
      width = (width + 3) / 4
      continue
    }

    if weights.any((_, weight) => weight != 0) { return false }
    low += width
    if 4 * weights.size < room { width *= 2 }
  }

  true
}

fn rises(points: [Point]) -> Bool {
  claim if result { is_along(points) }

  for i, point in points {
    if i > 0 and point.position < points[i - 1].position { return false }
  }

  true
}

// Returns how far from 0 the positions reach.
fn extent(points: [Point]) -> i128 {
  claim result >= 0, every point in points { -result <= point.position <= result }

  var most: i128 = 0
  for point in points { most = max(most, point.position.abs()) }
  most
}

// Adds the pairs whose distance is from `low` up to, but not including, `high`.
fn add_band(
  edit weights: Map<i128, Int>,
  first: [Point],
  second: [Point],
  low: i128,
  high: i128,
  room: Size,
) {
  require 0 <= low < high
  proved require is_along(second)
  claim fails or every d: i128 {
    if low <= d < high {
      weight_in(weights, d) == weight_in(old weights, d) + at_distance(first, second, d)
    }
  }

  for a in first {
    (behind, ahead) = in_band(a, second, low, high)
    add_each_distance(edit weights, [a], behind, room)
    add_each_distance(edit weights, [a], ahead, room)
  }
}

// Returns the points on each side of `a` whose distance from it is in the band.
fn in_band(a: Point, points: [Point], low: i128, high: i128) -> ([Point], [Point]) {
  require 0 <= low < high
  proved require is_along(points)
  claim every d: i128 {
    if low <= d < high {
      from_point(a, points, d) == from_point(a, result.0, d) + from_point(a, result.1, d)
    }
  }

  (start, gap) = (
    count_before(points, a.position - high + 1),
    count_before(points, a.position - max(low, 1) + 1),
  )
  (resume, end) = (count_before(points, a.position + low), count_before(points, a.position + high))
  prove every d: i128 {
    if low <= d < high {
      from_point(a, points, d)
        == from_point(a, points[start..gap], d) + from_point(a, points[resume..end], d)
    }
  } by {
    only_in_range(a, points[..gap], start, gap, d)
    only_in_range(a, points[gap..], resume - gap, end - gap, d)
  }

  (points[start..gap], points[resume..end])
}

fn count_before(points: [Point], position: i128) -> Size {
  proved require is_along(points)
  claim result <= points.size,
    every i, point in points { (i < result) == (point.position < position) }

  points.partition_point(point => point.position < position)
}
