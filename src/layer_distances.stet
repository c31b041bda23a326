// The distances between layers of loops that don't fit a grid, each with the sum of its pairs'
// products of turns.

import ./errors { MathError }
import ./float { Float, all_bits }
import ./sweep { Mark, Pairing, Sweep, split_at }

// A loop of a layer, whose weight is its turns.
pub type Site = Mark<Float>

// The weight of each distance.
type Weights = Map<Float, Float>

// This many pairs are simply counted all at once.
const few_pairs = 1024

// The sweep gives this many pairs at a time.
const stride = 16

// Visits each distance once, with its weight over all the pairings, unless that's zero.
pub fn each_between_layers<E>(
  pairings: [Pairing<Float>],
  visit: fn(Float, Float) fails E | MathError,
) {
  var weights = Weights()
  if pairings.all(pairing => pairing.first.size * pairing.second.size <= few_pairs) {
    for pairing in pairings {
      for a in pairing.first { add_pairs(edit weights, a, pairing.second) }
    }
  } else {
    var pairs = Sweep<Float>.new(), steps = 0
    for pairing in pairings { add_pairing(edit pairs, pairing) }
    while pairs.nearest() is some(nearest) {
      // This is the nearest pair that's left, so the weights of lesser distances are complete.
      steps += 1
      if steps >= pairs.size() and steps * stride > weights.size / 2 {
        steps = 0
        weights.retain((distance, weight) => {
          is_complete = distance.compare(nearest) < 0
          if is_complete and not weight.is_zero() { visit(distance, weight) }
          not is_complete
        })
      }

      pairs.advance(stride, (a, others) => add_pairs(edit weights, a, others))
    }
  }

  for distance, weight in weights {
    if not weight.is_zero() { visit(distance, weight) }
  }
}

fn add_pairs(edit weights: Weights, a: Site, others: [Site]) {
  for b in others {
    edit weight = weights.get_or_insert(a.distance_to(b), Float.zero())
    weight = weight.add(a.weight.exact_mul(b.weight), all_bits)
  }
}

fn add_pairing(edit pairs: Sweep<Float>, pairing: Pairing<Float>) {
  from pairing

  if cancels_by_symmetry(pairing.first, pairing.second) { return }
  (fewer, more) = if pairing.first.size <= pairing.second.size {
    (pairing.first, pairing.second)
  } else {
    (pairing.second, pairing.first)
  }

  // Between equal layers, the pairs behind repeat those ahead.
  are_equal = fewer == more
  for i, site in fewer {
    if are_equal {
      pairs.add(site, more[i..=i], :behind)
      pairs.add(Mark { ..site, weight: site.weight.shift(1) }, more[i + 1..], :ahead)
    } else {
      (behind, ahead) = split_at(more, site.position)
      pairs.add(site, behind, :behind)
      pairs.add(site, ahead, :ahead)
    }
  }
}

// Whether one layer is its own mirror image and the other is opposed to its own, about the same
// plane. That's the usual reason for an exact zero, and it saves visiting the pairs.
fn cancels_by_symmetry(first: [Site], second: [Site]) -> Bool {
  if first.is_empty() { return true }
  ends = first[0].position.add(first[first.size - 1].position, all_bits)
  [1, -1].any(sign => mirrors(first, ends, sign) and mirrors(second, ends, -sign))
}

// Whether each site has an image with `sign` times its turns, whose position adds to its own to
// make `ends`.
fn mirrors(sites: [Site], ends: Float, sign: Int) -> Bool {
  for i, site in sites {
    image = sites[sites.size - 1 - i]
    if site.position.add(image.position, all_bits) != ends { return false }
    if site.weight.exact_mul(Float.from_int(sign)) != image.weight { return false }
  }

  true
}
