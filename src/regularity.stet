// Whether to merge the pairs of loops that have the same spacing. That saves a winding nearly all
// of its terms, but each merged term has to be stored. A measured coil has hardly any pairs alike,
// so it would store one for every pair. The choice never changes an inductance's value.

import ./grid { Point }
import ./workload

// What a term costs to work out. Those of short_agm.stet are cheap, and all others are dear.
pub type Cost = cheap | dear

// Storing fewer terms than this takes only megabytes.
const many_pairs = 1 << 18

// Merging fewer than this is quicker than estimating how long it would take.
const few_pairs = 256

pub fn is_worth_merging_within(points: [Point], cost: Cost) -> Bool {
  count = i128(points.size) * points.size
  (count < many_pairs or is_regular(points))
    and (cost is :dear or count < few_pairs or not workload.is_slow_to_merge_within(points))
}

// An inductance that's zero by symmetry settles only if its terms are merged, and so vanish.
pub fn is_worth_merging_between(first: [Point], second: [Point], cost: Cost) -> Bool {
  count = i128(first.size) * second.size
  if count < few_pairs or may_cancel(first, second) { return true }
  (count < many_pairs or is_regular(first) or is_regular(second))
    and (cost is :dear or not workload.is_slow_to_merge_between(first, second))
}

// Terms are stored as dear ones would have them, unless that's a long wait that cheap ones can
// skip.
pub fn is_worth_storing_within(points: [Point]) -> Bool {
  i128(points.size) * points.size < many_pairs
    or is_worth_merging_within(points, :cheap)
    or not is_worth_merging_within(points, :dear)
}

pub fn is_worth_storing_between(first: [Point], second: [Point]) -> Bool {
  i128(first.size) * second.size < many_pairs
    or is_worth_merging_between(first, second, :cheap)
    or not is_worth_merging_between(first, second, :dear)
}

// If every term's weight is zero, so is the sum of weight × squared distance over all the pairs.
// That sum expands into each coil's moments. It may wrap, since a zero stays zero.
fn may_cancel(first: [Point], second: [Point]) -> Bool {
  (a, b) = (Moments.of(first), Moments.of(second))
  a.squares *% b.turns +% a.turns *% b.squares
    == (a.radii *% b.radii +% a.positions *% b.positions) *% 2
}

// Sums over a coil's turns, modulo 2^128.
data Moments { turns: i128 = 0, radii: i128 = 0, positions: i128 = 0, squares: i128 = 0 }

fn Moments.of(points: [Point]) -> Moments {
  var sums = Moments {}
  for point in points {
    (radius, position, turns) = (point.radius, point.position, i128(point.turns))
    sums = Moments {
      turns: sums.turns +% turns,
      radii: sums.radii +% turns *% radius,
      positions: sums.positions +% turns *% position,
      squares: sums.squares +% turns *% (radius *% radius +% position *% position),
    }
  }

  sums
}

// Whether a quarter of the loops are in layers that repeat an earlier one, or their own gaps.
fn is_regular(points: [Point]) -> Bool {
  var seen = Set<List<i128>>(), regular = 0
  for layer in points.chunks_by(point => point.radius) {
    if layer.size == 1 { continue }
    positions = layer.map(point => point.position)
    if seen.has(positions) or repeats_gaps(positions) { regular += layer.size }
    if 4 * regular >= points.size { return true }
    seen.add(positions)
  }

  false
}

pub fn repeats_gaps(positions: [i128]) -> Bool {
  var gaps = Set<i128>()
  for i in 1..positions.size { gaps.add(positions[i] - positions[i - 1]) }
  2 * gaps.size < positions.size
}
