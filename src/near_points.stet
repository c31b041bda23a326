// Searches for loops on a grid that coincide, or are near each other.

part proofs/near_points

import ./grid { Point, comes_before, is_along, is_in_order }
import ./natural { Natural }
import ./products { vectors_are_exact }

pub spec fn share_a_place(first: [Point], second: [Point]) -> Bool {
  any a in first {
    any b in second { a.radius == b.radius and a.position == b.position }
  }
}

// Whether any point is in both lists, which are sorted.
pub fn any_coincide(first: [Point], second: [Point]) -> Bool {
  proved require is_in_order(first), is_in_order(second)
  claim result == share_a_place(first, second)

  var at: Size = 0
  for i, a in first {
    // No point so far has a twin, and those that were passed come before every later one.
    invariant not share_a_place(first[..i], second)
    invariant at == 0 or (i > 0 and comes_before(second[at - 1], first[i - 1]))

    while second.get(at) is some(b) and not comes_before(a, b) {
      if coincide(a, b) { return true }
      at += 1
    }
  }

  false
}

fn coincide(a: Point, b: Point) -> Bool { a.radius == b.radius and a.position == b.position }

pub spec fn are_near(a: Point, b: Point, distance: Int) -> Bool {
  (across, along) = (a.radius - b.radius, a.position - b.position)
  across * across + along * along < distance * distance
}

// Whether no two of the points are less than this distance apart.
pub spec fn are_apart(points: [Point], distance: Int) -> Bool {
  every j in 0..points.size {
    every i in 0..j { not are_near(points[i], points[j], distance) }
  }
}

// Whether any two of the sorted points are less than this distance apart.
//
// It takes a strip of radii at a time, along with those that are near enough beyond it, and
// compares each point with the next few along the axis. Only a few can be that near without being
// too near.
pub fn any_within(points: [Point], distance: i128) -> Bool {
  require distance > 0
  proved require is_in_order(points)
  claim if vectors_are_exact() { result == not are_apart(points, distance) }

  var rest = points, strip = List<Point>()
  while rest.first() is some(first) {
    spec done = points.size - rest.size

    invariant done >= 0, rest == points[done..]
    invariant if vectors_are_exact() { are_apart_up_to(points, done, distance) }

    size = rest.partition_point(point => point.radius < first.radius + distance)
    reach = rest[size - 1].radius + distance
    strip.clear()
    strip.extend(rest[..rest.partition_point(point => point.radius < reach)])
    spec end = done + strip.size
    prove strip == points[done..end] and (end == points.size or points[end].radius >= reach)
    strip.sort_with((a, b) => a.position < b.position)
    proof apart_in_any_order(strip, points[done..end], distance)
    if any_along_within(strip, distance) { return true }
    proof if vectors_are_exact() { past_strip(points, done, done + size, end, distance) }
    rest = rest[size..]
  }

  false
}

// The same, for points that are in order of position.
fn any_along_within(points: [Point], distance: i128) -> Bool {
  require distance > 0
  proved require is_along(points)
  claim if vectors_are_exact() { result == not are_apart(points, distance) }

  for i, a in points {
    invariant if vectors_are_exact() { are_apart_up_to(points, i, distance) }

    for j in i + 1..points.size {
      invariant if vectors_are_exact() {
        every k in i + 1..j { not are_near(a, points[k], distance) }
      }

      b = points[j]
      if b.position - a.position >= distance { break }

      if are_within(a, b, distance) { return true }
    }
  }

  false
}

// Whether every point of one list is at least this distance from every point of the other.
pub spec fn are_clear_of(first: [Point], second: [Point], distance: Int) -> Bool {
  every a in first { is_clear_of(a, second, distance) }
}

spec fn is_clear_of(a: Point, points: [Point], distance: Int) -> Bool {
  every b in points { not are_near(a, b, distance) }
}

// Returns a point from each sorted list, which are less than this distance apart.
//
// It takes the first list a band of radii at a time, and looks along the strip of the second that's
// near enough to that band.
pub fn find_near_points(first: [Point], second: [Point], distance: i128) -> (Point, Point)? {
  require distance > 0
  proved require is_in_order(second)
  claim if vectors_are_exact() { (result is none) == are_clear_of(first, second, distance) }

  var strip = List<Point>(), low: i128 = 0, high: i128 = 0
  for i, a in first {
    invariant is_along(strip), every b in strip { second.has(b) }
    invariant low == high or every b in second {
      if low - distance <= b.radius < high + distance { strip.has(b) }
    }

    invariant if vectors_are_exact() { are_clear_of(first[..i], second, distance) }

    if not (low <= a.radius < high) {
      (low, high) = (a.radius, a.radius + distance)
      strip = strip_of(second, low - distance, high + distance)
    }

    if find_along(a, strip, distance) is some(b) { return (a, b) }
  }

  none
}

// Returns the points with radii from `low` up to, but not including, `high`, in order of position.
fn strip_of(points: [Point], low: i128, high: i128) -> List<Point> {
  proved require is_in_order(points), low <= high
  claim is_along(result), every b in result { points.has(b) }
  claim every b in points {
    if low <= b.radius < high { result.has(b) }
  }

  start = points.partition_point(point => point.radius < low)
  var strip = copy points[start..points.partition_point(point => point.radius < high)]
  strip.sort_with((a, b) => a.position < b.position)
  strip
}

// Returns a point of the strip that's less than this distance from `a`.
fn find_along(a: Point, strip: [Point], distance: i128) -> Point? {
  require distance > 0
  proved require is_along(strip)
  claim if vectors_are_exact() {
    match result {
      none => is_clear_of(a, strip, distance)
      some(b) => strip.has(b) and are_near(a, b, distance)
    }
  }

  for j in strip.partition_point(b => b.position <= a.position - distance)..strip.size {
    b = strip[j]
    if b.position - a.position >= distance { break }
    if are_within(a, b, distance) { return b }
  }

  none
}

pub fn are_within(a: Point, b: Point, distance: i128) -> Bool {
  require distance > 0
  claim if vectors_are_exact() { result == are_near(a, b, distance) }

  (across, along) = ((a.radius - b.radius).abs(), (a.position - b.position).abs())
  if across >= distance or along >= distance { return false }
  if distance < 1 << 62 { return across * across + along * along < distance * distance }
  squared = Natural.from_i128(across).square().add(Natural.from_i128(along).square())
  squared.compare(Natural.from_i128(distance).square()) < 0
}
