// The terms for the pairs of loops on a grid, stored without a list of them all.
//
// A term is two radii and a distance, with a weight that's the sum of its pairs' products of turns.
// A row stands for the terms between one loop or layer and a range of spots, which rows can share.
// Terms that would take too much memory together are handed over in batches.
//
// This file has the store. pairing.stet fills it, with the help of tallies.stet.

part pairing, tallies, proofs/coils, proofs/tallies, proofs/terms

import ./distances {
  at_distance, distances_of, from_point, is_apart, no_negative_distance, weight_in,
}
import ./grid { Point, is_in_order }
import ./layers { Layer, Layers, Profile, are_alike, is_rising, layer_at, points_in, sample_of }
import ./length { Length }
import ./merging { Cost }
import ./room { NoRoom, room_for }

// The distance may be negative.
pub data Term { radius: Length, other_radius: Length, distance: Length, weight: F64 }

// The far ends of pairs, with a list for each field so that vectors can read them.
pub data Spots {
  radius_highs: List<F64> = [],
  radius_lows: List<F64> = [],
  position_highs: List<F64> = [],
  position_lows: List<F64> = [],
  weights: List<F64> = [],
}

fn Spots.push(edit self, radius: i128, position: i128, weight: Int) {
  (across, along) = (Length.of(radius), Length.of(position))
  @radius_highs.push(across.high)
  @radius_lows.push(across.low)
  @position_highs.push(along.high)
  @position_lows.push(along.low)
  @weights.push(F64(weight))
}

fn Spots.reserve(edit self, count: Size) {
  @radius_highs.reserve(count)
  @radius_lows.reserve(count)
  @position_highs.reserve(count)
  @position_lows.reserve(count)
  @weights.reserve(count)
}

fn Spots.clear(edit self) {
  @radius_highs.clear()
  @radius_lows.clear()
  @position_highs.clear()
  @position_lows.clear()
  @weights.clear()
}

// A range of the spots.
data Span { start: Size, end: Size }

// One loop's pairs with a range of spots, whose radii are measured from `base`.
pub data Row {
  radius: Length,
  base: Length,
  position: Length,
  weight: F64,
  spots: Span,
  terms_before: Size,
}

// No term has a weight of zero, and where pairs are merged, no two have the same radii and
// distance. It holds only the latest batch of terms.
pub type Pairs {
  pub readonly spots: Spots = Spots {},
  rows: List<Row> = [],
  pub readonly size: Size = 0,
  // A batch ends when it has about this many spots.
  room: Size,
  // A row's span counts from the first spot that's still here, and any other from the first of all.
  dropped_spots: Size = 0,
  // The spots and rows of every batch so far, before their numbers were put in F64s.
  exact_spots: ProofOnly<List<Point>>,
  exact_rows: ProofOnly<List<ExactRow>>,
}
  claim @exact_spots.size == @dropped_spots + @spots.weights.size,
    every row in @exact_rows { row.spots.end <= @exact_spots.size }

// All that a pair's term depends on. The claims are about the weight that each of these gets.
pub data Separation { inner: i128, outer: i128, distance: i128 }

pub spec fn Pairs.weight_at(self, at: Separation) -> Int { at.in_rows(@exact_rows, @exact_spots) }

// Whether each loop is counted once with each of the others.
pub spec fn Pairs.are_within(self, points: [Point]) -> Bool {
  every at: Separation {
    at.is_own() or @weight_at(at) == at.weight_between(points, points)
  }
}

pub spec fn Pairs.are_between(self, first: [Point], second: [Point]) -> Bool {
  every at: Separation { @weight_at(at) == at.weight_between(first, second) }
}

// The plain count, over every pair of a point from the first list and one from the second.
pub spec fn Separation.weight_between(self, first: [Point], second: [Point]) -> Int {
  first.sum(a => @weight_from(a, second))
}

spec fn Separation.weight_from(self, a: Point, second: [Point]) -> Int {
  second.sum(b => @weight_of(a, b))
}

spec fn Separation.weight_of(self, a: Point, b: Point) -> Int {
  if @joins(a.radius, b.radius) and is_apart(a.position - b.position, @distance) {
    a.turns * b.turns
  } else {
    0
  }
}

spec fn Separation.joins(self, radius: Int, other: Int) -> Bool {
  min(radius, other) == @inner and max(radius, other) == @outer
}

// Whether it is the separation of a loop from itself.
pub spec fn Separation.is_own(self) -> Bool { @inner == @outer and @distance == 0 }

// Visits the terms from start to end, as rows with ranges of the spots.
pub inline fn Pairs.each_row<E>(self, start: Size, end: Size, visit: fn(Row, Size, Size) fails E) {
  first = @rows.partition_point(row => row.terms_before <= start) - 1
  for row in @rows[max(first, 0)..] {
    if row.terms_before >= end { break }
    offset = row.spots.start - row.terms_before
    visit(row, max(row.spots.start, start + offset), min(row.spots.end, end + offset))
  }
}

pub fn Pairs.terms(self, start: Size, end: Size) -> List<Term> {
  var terms = List<Term>()
  @each_row(start, end, (row, from, to) => {
    for i in from..to {
      radius = Length { high: @spots.radius_highs[i], low: @spots.radius_lows[i] }
      position = Length { high: @spots.position_highs[i], low: @spots.position_lows[i] }
      terms.push(Term {
        radius: row.radius,
        other_radius: row.base.add(radius),
        distance: position.sub(row.position),
        weight: row.weight * @spots.weights[i],
      })
    }
  })

  terms
}

fn Pairs.push_spot(edit self, spot: Point) {
  claim @exact_spots == (old self).exact_spots + [spot], @exact_rows == (old self).exact_rows

  @spots.push(spot.radius, spot.position, spot.turns)
  @exact_spots = proof_only(@exact_spots + [spot])
}

fn Pairs.push_row(edit self, near: Point, base: i128, spots: Span) {
  proved require spots.end <= @exact_spots.size
  claim @exact_spots == (old self).exact_spots
  claim every at: Separation {
    @weight_at(at) == (old self).weight_at(at) + at.in_row(near, base, spots.of(@exact_spots))
  }

  if spots.start == spots.end { return }
  @rows.push(Row {
    radius: Length.of(near.radius),
    base: Length.of(base),
    position: Length.of(near.position),
    weight: F64(near.turns),
    spots: Span { start: spots.start - @dropped_spots, end: spots.end - @dropped_spots },
    terms_before: @size,
  })

  @exact_rows = proof_only(@exact_rows + [ExactRow { near, base, spots }])
  @size += spots.end - spots.start
}

fn Pairs.end_batch<E>(edit self, spill: fn(Pairs) fails E) {
  claim @exact_spots == (old self).exact_spots, @exact_rows == (old self).exact_rows

  spill(self)
  @rows.clear()
  @size = 0
}

fn Pairs.drop_spots(edit self) {
  require @rows.is_empty()
  claim @exact_spots == (old self).exact_spots, @exact_rows == (old self).exact_rows

  @dropped_spots += @spots.weights.size
  @spots.clear()
}

fn Pairs.spots_so_far(self) -> Size { @dropped_spots + @spots.weights.size }

// Adds a loop's pairs with a range of spots.
fn Pairs.push_point_row(edit self, a: Point, times: Int, spots: Span) {
  proved require spots.end <= @exact_spots.size
  claim @exact_spots == (old self).exact_spots
  claim every at: Separation {
    @weight_at(at) == (old self).weight_at(at) + times * at.weight_from(a, spots.of(@exact_spots))
  }

  near = Point { ..a, turns: times * a.turns }
  prove every at: Separation {
    at.in_row(near, 0, spots.of(@exact_spots)) == times * at.weight_from(a, spots.of(@exact_spots))
  } by {
    at.in_point_row(a, near, times, spots.of(@exact_spots))
  }

  @push_row(near, 0, spots)
}

fn Pairs.push_spots(edit self, points: [Point]) -> Span {
  claim @exact_spots == (old self).exact_spots + points
  claim result.start == (old self).exact_spots.size, result.end == @exact_spots.size
  claim every at: Separation { @weight_at(at) == (old self).weight_at(at) } by {
    at.ignores_new_spots(@exact_rows, (old self).exact_spots, @exact_spots)
  }

  start = @spots_so_far()
  for point in points { @push_spot(point) }

  Span { start, end: @spots_so_far() }
}
