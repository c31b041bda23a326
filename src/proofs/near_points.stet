// Why the sweep for overlapping wires misses none.

part of near_points

// Whether each of the first `count` points is far from all that come after it.
spec fn are_apart_up_to(points: [Point], count: Int, distance: Int) -> Bool {
  every j in 0..points.size {
    every i in 0..min(j, count) { not are_near(points[i], points[j], distance) }
  }
}

pub proof fn apart_in_any_order(a: [Point], b: [Point], distance: Int) {
  require is_permutation(a, b)
  claim are_apart(a, distance) == are_apart(b, distance)
}

pub proof fn clear_in_any_order(a: [Point], b: [Point], c: [Point], d: [Point], distance: Int) {
  require is_permutation(a, c), is_permutation(b, d)
  claim are_clear_of(a, b, distance) == are_clear_of(c, d, distance)
}

// The points from `start` to `next` are far from each other and the rest of their strip, which ends
// at `end`. Those beyond it are further out than any of them can reach.
proof fn past_strip(points: [Point], start: Int, next: Int, end: Int, distance: Int) {
  require 0 <= start < next <= points.size,
    start <= end <= points.size,
    distance > 0,
    is_in_order(points)
  require are_apart_up_to(points, start, distance), are_apart(points[start..end], distance)
  require end == points.size or points[end].radius >= points[next - 1].radius + distance
  claim are_apart_up_to(points, next, distance)
}
