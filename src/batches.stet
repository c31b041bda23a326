// All the terms of a job on a grid. At first only the loops are kept, and the terms are counted
// again for each sum, a batch at a time. If they fit one batch, they can be stored instead.

import ./errors { MathError }
import ./grid { Point, is_in_order }
import ./merging { Cost, is_slow_to_store_between, is_slow_to_store_within }
import ./offset { Offset }
import ./pairs { Pairs, Separation }
import ./room { NoRoom, room_for }

pub trait Batched {
  // How many shares the terms are in. Cheap ones may be counted on as many threads.
  pure shares(self) -> Size { 1 }

  // Visits each batch of a share's terms, with any offset that's to be added to their distances.
  pure each<E>(self, share: Size, cost: Cost, visit: fn(Pairs, Offset?) fails E | MathError)
    fails E | MathError
}

pub Batches is Batched {
  fn each<E>(self, _share: Size, cost: Cost, visit: fn(Pairs, Offset?) fails E | MathError)
      fails E | MathError {
    // This saves copying them.
    if self is :stored(all) { return visit(all, none) }
    visit(@count(cost, batch => visit(batch, none)), none)
  }
}

// The terms themselves, or the loops of the one coil or the two that they're counted from.
pub type Batches = stored(Pairs) | of_coil(Sorted) | of_coils(Sorted, Sorted)

pub type Sorted { points: List<Point> }
  claim is_in_order(@points)

// The points are sorted, and all have turns.
pub fn Batches.within(take points: List<Point>) -> Batches {
  proved require is_in_order(points)
  claim every at: Separation {
    result.weight_at(at) == at.weight_between(old points, old points)
  }

  :of_coil(Sorted { points })
}

pub fn Batches.between(take first: List<Point>, take second: List<Point>) -> Batches {
  proved require is_in_order(first), is_in_order(second)
  claim result is not :of_coil(_)
  claim every at: Separation {
    result.weight_at(at) == at.weight_between(old first, old second)
  }

  :of_coils(Sorted { points: first }, Sorted { points: second })
}

// Counts the terms once for all the sums, unless that's slow or there's no room for them.
pub fn Batches.store(edit self) {
  claim @has_terms_of(old self)

  all = match self {
    :stored(_) => return
    :of_coil(coil) => {
      if is_slow_to_store_within(coil.points) { return }
      Pairs.within(coil.points) catch NoRoom(_) { return }
    }
    :of_coils(first, second) => {
      if is_slow_to_store_between(first.points, second.points) { return }
      Pairs.between(first.points, second.points) catch NoRoom(_) { return }
    }
  }

  self = :stored(all)
}

// Whether every term has the same weight in both. A loop has no term with itself.
pub spec fn Batches.has_terms_of(self, other: Batches) -> Bool {
  (other is :of_coil(_) or self is not :of_coil(_)) and every at: Separation {
    (other is :of_coil(_) and at.is_own()) or @weight_at(at) == other.weight_at(at)
  }
}

pub spec fn Batches.weight_at(self, at: Separation) -> Int {
  match self {
    :stored(all) => all.weight_at(at)
    :of_coil(coil) => at.weight_between(coil.points, coil.points)
    :of_coils(first, second) => at.weight_between(first.points, second.points)
  }
}

// Gives each batch to `spill`, except that it returns the last.
fn Batches.count<E>(self, cost: Cost, spill: fn(Pairs) fails E) -> Pairs {
  claim fails or every at: Separation {
    (self is :of_coil(_) and at.is_own()) or result.weight_at(at) == @weight_at(at)
  }

  match self {
    :stored(all) => all
    :of_coil(coil) => Pairs.batches_within(coil.points, room_for(coil.points.size), cost, spill)
    :of_coils(first, second) => {
      room = room_for(max(first.points.size, second.points.size))
      Pairs.batches_between(first.points, second.points, room, cost, spill)
    }
  }
}
