// Quick signs that many of a job's pairs of loops have the same spacing, or that they all cancel.

import ./grid { Point }

// If every term's weight is zero, so is the sum of weight × squared distance over all the pairs.
// That sum expands into each coil's moments. It may wrap, since a zero stays zero.
pub fn may_cancel(first: [Point], second: [Point]) -> Bool {
  (a, b) = (Moments.of(first), Moments.of(second))
  a.squares *% b.turns +% a.turns *% b.squares
    == (a.radii *% b.radii +% a.positions *% b.positions) *% 2
}

// Sums over a coil's turns, modulo 2^128.
data Moments { turns: i128 = 0, radii: i128 = 0, positions: i128 = 0, squares: i128 = 0 }

fn Moments.of(points: [Point]) -> Moments {
  var sums = Moments {}
  for point in points {
    (radius, position, turns) = (point.radius, point.position, i128(point.turns))
    sums = Moments {
      turns: sums.turns +% turns,
      radii: sums.radii +% turns *% radius,
      positions: sums.positions +% turns *% position,
      squares: sums.squares +% turns *% (radius *% radius +% position *% position),
    }
  }

  sums
}

// Whether a quarter of the loops are in layers that repeat an earlier one, or their own gaps.
pub fn is_regular(points: [Point]) -> Bool {
  var seen = Set<List<i128>>(), regular = 0
  for layer in points.chunks_by(point => point.radius) {
    if layer.size == 1 { continue }
    positions = layer.map(point => point.position)
    if seen.has(positions) or repeats_gaps(positions) { regular += layer.size }
    if 4 * regular >= points.size { return true }
    seen.add(positions)
  }

  false
}

pub fn repeats_gaps(positions: [i128]) -> Bool {
  var gaps = Set<i128>()
  for i in 1..positions.size { gaps.add(positions[i] - positions[i - 1]) }
  2 * gaps.size < positions.size
}
