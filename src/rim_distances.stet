// The distances between sheets' rims, or from rims to loops, each with the sum of its pairs'
// products of weights.

import ./errors { MathError }
import ./float { Float }
import ./fraction { Fraction }
import ./sweep { Mark, Pairing, Sweep, split_at }

// How a pair's term depends on the second's position less the first's.
pub type Parity = even | odd

// Visits each distance once, with its weight over all the pairings, unless that's zero. For an odd
// term, a pair is subtracted if its second mark is behind its first.
pub fn each_from_rims<E>(
  pairings: [Pairing<Fraction>],
  parity: Parity,
  visit: fn(Float, Fraction) fails E | MathError,
) {
  var pairs = Sweep<Fraction>.new()
  for Pairing { first, second } in pairings {
    for mark in first {
      (behind, ahead) = split_at(second, mark.position)
      backward = if parity is :odd { mark.weight.neg() } else { mark.weight }
      pairs.add(Mark { position: mark.position, weight: backward }, behind, :behind)
      pairs.add(mark, ahead, :ahead)
    }
  }

  while pairs.nearest() is some(nearest) {
    distance = copy nearest
    var weight = take_nearest(edit pairs)
    while pairs.nearest() is some(next) and next == distance {
      weight = weight.add(take_nearest(edit pairs))
    }

    if weight.sign() != 0 { visit(distance, weight) }
  }
}

// Removes the nearest pair, and returns its weight.
fn take_nearest(edit pairs: Sweep<Fraction>) -> Fraction {
  pairs.advance(1, (mark, others) => mark.weight.mul(others[0].weight))
}
