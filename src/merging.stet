// Whether to merge the pairs of loops that have the same spacing. That saves a winding nearly all
// of its terms, but each merged term has to be stored. A measured coil has hardly any pairs alike,
// so it would store one for every pair. The choice never changes an inductance's value.

import ./grid { Point }
import ./regularity { is_regular, may_cancel }
import ./workload

// What a term costs to work out. Those of short_agm.stet are cheap, and all others are dear.
pub type Cost = cheap | dear

// Storing fewer terms than this takes only megabytes.
const many_pairs = 1 << 18

// Merging fewer than this is quicker than estimating how long it would take.
const few_pairs = 256

pub fn is_worth_merging_within(points: [Point], cost: Cost) -> Bool {
  count = i128(points.size) * points.size
  (count < many_pairs or is_regular(points))
    and (cost is :dear or count < few_pairs or not workload.is_slow_to_merge_within(points))
}

// An inductance that's zero by symmetry settles only if its terms are merged, and so vanish.
pub fn is_worth_merging_between(first: [Point], second: [Point], cost: Cost) -> Bool {
  count = i128(first.size) * second.size
  if count < few_pairs or may_cancel(first, second) { return true }
  (count < many_pairs or is_regular(first) or is_regular(second))
    and (cost is :dear or not workload.is_slow_to_merge_between(first, second))
}

// Stored terms have to suit a dear sum, so a regular coil's are merged. If the coil is large and
// slow to merge, a cheap sum would be over long before they were stored.
pub fn is_slow_to_store_within(points: [Point]) -> Bool {
  i128(points.size) * points.size >= many_pairs
    and is_regular(points)
    and workload.is_slow_to_merge_within(points)
}

// Terms that may cancel are merged for every sum, so storing those costs nothing more.
pub fn is_slow_to_store_between(first: [Point], second: [Point]) -> Bool {
  i128(first.size) * second.size >= many_pairs
    and not may_cancel(first, second)
    and (is_regular(first) or is_regular(second))
    and workload.is_slow_to_merge_between(first, second)
}
