// The distances between layers whose positions may have any number of bits. Pairs that are equally
// far apart are merged, in memory that grows only with the loops.

import ./errors { MathError }
import ./float { Float, all_bits }

// A loop of a layer. A layer's sites are in order of position.
pub data Site { position: Float, turns: Float }

// Every pair of a site from one layer and a site from another.
pub data Facing { first: [Site], second: [Site] }

// The sum of the products of turns, for each distance.
type Weights = Map<Float, Float>

// This many pairs are simply counted all at once.
const few_pairs = 1024

// A cursor counts this many pairs at a time.
const stride = 16

// Visits each distance once, with its weight over all the facings, unless that's zero.
pub fn each_distance<E>(facings: [Facing], visit: fn(Float, Float) fails E | MathError) {
  var weights = Weights()
  if facings.all(facing => facing.first.size * facing.second.size <= few_pairs) {
    for facing in facings {
      for a in facing.first { add_pairs(edit weights, a, facing.second) }
    }
  } else {
    var cursors = cursors_of(facings), steps = 0
    while cursors.pop(is_nearer) is some(cursor) {
      // This is the nearest pair that's left, so the weights of lesser distances are complete.
      steps += 1
      if steps > cursors.size and steps * stride > weights.size / 2 {
        steps = 0
        weights.retain((distance, weight) => {
          is_complete = distance.compare(cursor.distance) < 0
          if is_complete and not weight.is_zero() { visit(distance, weight) }
          not is_complete
        })
      }

      if cursor.advance(edit weights) is some(next) { cursors.push(next, is_nearer) }
    }
  }

  for distance, weight in weights {
    if not weight.is_zero() { visit(distance, weight) }
  }
}

fn Site.distance_to(self, other: Site) -> Float { @position.sub(other.position, all_bits).abs() }

fn add_pairs(edit weights: Weights, a: Site, others: [Site]) {
  for b in others {
    edit weight = weights.get_or_insert(a.distance_to(b), Float.zero())
    weight = weight.add(a.turns.exact_mul(b.turns), all_bits)
  }
}

// The pairs that are left between one site and those on one side of it, and their least distance.
data Cursor { site: Site, others: [Site], is_ahead: Bool, distance: Float }

fn Cursor.of(take site: Site, others: [Site], is_ahead: Bool) -> Cursor? {
  nearest = try others.get(if is_ahead { 0 } else { others.size - 1 })
  Cursor { site, others, is_ahead, distance: site.distance_to(nearest) }
}

fn is_nearer(a: Cursor, b: Cursor) -> Bool { a.distance.compare(b.distance) < 0 }

fn cursors_of(facings: [Facing]) -> Heap<Cursor> {
  var cursors = Heap<Cursor>()
  for facing in facings {
    if facing.cancels_by_symmetry() { continue }
    (fewer, more) = if facing.first.size <= facing.second.size {
      (facing.first, facing.second)
    } else {
      (facing.second, facing.first)
    }

    // Between equal layers, the pairs behind repeat those ahead.
    are_equal = fewer == more
    for i, site in fewer {
      sides = if are_equal {
        doubled = Site { ..site, turns: site.turns.shift(1) }
        [Cursor.of(site, more[i..=i], false), Cursor.of(doubled, more[i + 1..], true)]
      } else {
        behind = more.partition_point(other => other.position.compare(site.position) < 0)
        [Cursor.of(site, more[..behind], false), Cursor.of(site, more[behind..], true)]
      }

      for side in sides {
        if side is some(cursor) { cursors.push(cursor, is_nearer) }
      }
    }
  }

  cursors
}

// Counts the nearest few pairs, and returns a cursor for any others.
fn Cursor.advance(take self, edit weights: Weights) -> Cursor? {
  (count, left) = (min(stride, @others.size), max(@others.size - stride, 0))
  (near, rest) = if @is_ahead {
    (@others[..count], @others[count..])
  } else {
    (@others[left..], @others[..left])
  }

  add_pairs(edit weights, @site, near)
  Cursor.of(@site, rest, @is_ahead)
}

// Whether one layer is its own mirror image and the other is opposed to its own, about the same
// plane. That's the usual reason for an exact zero, and it saves visiting the pairs.
fn Facing.cancels_by_symmetry(self) -> Bool {
  if @first.is_empty() { return true }
  ends = @first[0].position.add(@first[@first.size - 1].position, all_bits)
  [1, -1].any(sign => mirrors(@first, ends, sign) and mirrors(@second, ends, -sign))
}

// Whether each site has an image with `sign` times its turns, whose position adds to its own to
// make `ends`.
fn mirrors(sites: [Site], ends: Float, sign: Int) -> Bool {
  for i, site in sites {
    image = sites[sites.size - 1 - i]
    if site.position.add(image.position, all_bits) != ends { return false }
    if site.turns.exact_mul(Float.from_int(sign)) != image.turns { return false }
  }

  true
}
