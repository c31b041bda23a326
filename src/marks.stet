// The distances between sheets' rims, or from rims to loops. As in facings.stet, pairs that are
// equally far apart are merged without being stored. But here weights are fractions, and a pair's
// direction can matter.

import ./errors { MathError }
import ./float { Float, all_bits }
import ./fraction { Fraction }

// A rim or a loop.
pub data Mark { position: Float, weight: Fraction }

// Puts the marks in order, adds up those in one place, and drops any with no weight.
pub fn merge(edit marks: List<Mark>) {
  marks.sort_with((a, b) => a.position.compare(b.position) < 0)
  for i in 1..marks.size {
    if marks[i].position == marks[i - 1].position {
      earlier = replace(edit marks[i - 1].weight, Fraction.from_int(0))
      marks[i].weight = marks[i].weight.add(earlier)
    }
  }

  marks.retain(mark => mark.weight.sign() != 0)
}

// Every pair of a mark from each list. The second is in order of position.
pub data Pairing { first: [Mark], second: [Mark] }

// How a pair's term depends on the second's position less the first's.
pub type Parity = even | odd

// Visits each distance once, with the sum of its pairs' products of weights, unless that's zero.
// For an odd term, a pair is subtracted if its second mark is behind its first.
pub fn each_distance<E>(
  pairings: [Pairing],
  parity: Parity,
  visit: fn(Float, Fraction) fails E | MathError,
) {
  var cursors = cursors_of(pairings, parity)
  while cursors.peek() is some(nearest) {
    distance = copy nearest.distance
    var weight = take_nearest(edit cursors)
    while cursors.peek() is some(next) and next.distance == distance {
      weight = weight.add(take_nearest(edit cursors))
    }

    if weight.sign() != 0 { visit(distance, weight) }
  }
}

// The pairs that are left between one mark and those on one side of it. The nearest is with
// others[at], and adding the step leads away.
data Cursor { mark: Mark, others: [Mark], at: Int, step: Int, distance: Float }

fn add_cursor(edit cursors: Heap<Cursor>, take mark: Mark, others: [Mark], at: Int, step: Int) {
  from others

  other = others.get(at) else return
  distance = other.position.sub(mark.position, all_bits).abs()
  cursors.push(Cursor { mark, others, at, step, distance }, is_nearer)
}

fn is_nearer(a: Cursor, b: Cursor) -> Bool { a.distance.compare(b.distance) < 0 }

fn cursors_of(pairings: [Pairing], parity: Parity) -> Heap<Cursor> {
  var cursors = Heap<Cursor>()
  for Pairing { first, second } in pairings {
    for mark in first {
      behind = second.partition_point(other => other.position.compare(mark.position) < 0)
      backward = if parity is :odd { Mark { ..mark, weight: mark.weight.neg() } } else { mark }
      add_cursor(edit cursors, backward, second, behind - 1, -1)
      add_cursor(edit cursors, mark, second, behind, 1)
    }
  }

  cursors
}

// Removes the nearest pair, and returns its weight.
fn take_nearest(edit cursors: Heap<Cursor>) -> Fraction {
  cursor = cursors.pop(is_nearer) else panic("a pair is left")
  weight = cursor.mark.weight.mul(cursor.others[cursor.at].weight)
  add_cursor(edit cursors, cursor.mark, cursor.others, cursor.at + cursor.step, cursor.step)
  weight
}
