// The pairs of a coil's loops, on a grid, without a list of them all.
//
// Pairs with the same radii and distance are one term, whose weight is the sum of their products of
// turns. Layers of a winding have the same positions, so their distances are counted only once.
// Large, irregular coils have a term for each pair instead, which needs no memory of its own. So
// do layers with too many distances to store, and coils whose terms are quicker to work out than to
// count. Terms that would take too much memory together are handed over in batches.

part proofs/coils, proofs/terms

import ./distances {
  at_distance, distances_of, from_point, is_apart, no_negative_distance, weight_in,
}
import ./grid { Point, is_in_order }
import ./layers { Layer, Layers, Profile, are_alike, is_rising, layer_at, points_in, sample_of }
import ./length { Length }
import ./regularity { Cost }
import ./room { NoRoom, room_for }

// The distance may be negative.
pub data Term { radius: Length, other_radius: Length, distance: Length, weight: F64 }

// The far ends of pairs, with a list for each field so that vectors can read them.
pub data Spots {
  radius_highs: List<F64> = [],
  radius_lows: List<F64> = [],
  position_highs: List<F64> = [],
  position_lows: List<F64> = [],
  weights: List<F64> = [],
}

fn Spots.push(edit self, radius: i128, position: i128, weight: Int) {
  (across, along) = (Length.of(radius), Length.of(position))
  @radius_highs.push(across.high)
  @radius_lows.push(across.low)
  @position_highs.push(along.high)
  @position_lows.push(along.low)
  @weights.push(F64(weight))
}

fn Spots.reserve(edit self, count: Size) {
  @radius_highs.reserve(count)
  @radius_lows.reserve(count)
  @position_highs.reserve(count)
  @position_lows.reserve(count)
  @weights.reserve(count)
}

fn Spots.clear(edit self) {
  @radius_highs.clear()
  @radius_lows.clear()
  @position_highs.clear()
  @position_lows.clear()
  @weights.clear()
}

// A range of the spots.
data Span { start: Size, end: Size }

// One loop's pairs with a range of spots, whose radii are measured from `base`.
pub data Row {
  radius: Length,
  base: Length,
  position: Length,
  weight: F64,
  spots: Span,
  terms_before: Size,
}

// No term has a weight of zero, and where pairs are merged, no two have the same radii and
// distance. It holds only the latest batch of terms.
pub type Pairs {
  pub readonly spots: Spots = Spots {},
  rows: List<Row> = [],
  pub readonly size: Size = 0,
  // A batch ends when it has about this many spots.
  room: Size,
  // A row's span counts from the first spot that's still here, and any other from the first of all.
  dropped_spots: Size = 0,
  // The spots and rows of every batch so far, before their numbers were put in F64s.
  exact_spots: ProofOnly<List<Point>>,
  exact_rows: ProofOnly<List<ExactRow>>,
}
  claim @exact_spots.size == @dropped_spots + @spots.weights.size,
    every row in @exact_rows { row.spots.end <= @exact_spots.size }

// All that a pair's term depends on. The claims are about the weight that each of these gets.
pub data Separation { inner: i128, outer: i128, distance: i128 }

pub spec fn Pairs.weight_at(self, at: Separation) -> Int { at.in_rows(@exact_rows, @exact_spots) }

// Whether each loop is counted once with each of the others.
pub spec fn Pairs.are_within(self, points: [Point]) -> Bool {
  every at: Separation {
    at.is_own() or @weight_at(at) == at.weight_between(points, points)
  }
}

pub spec fn Pairs.are_between(self, first: [Point], second: [Point]) -> Bool {
  every at: Separation { @weight_at(at) == at.weight_between(first, second) }
}

// The plain count, over every pair of a point from the first list and one from the second.
pub spec fn Separation.weight_between(self, first: [Point], second: [Point]) -> Int {
  first.sum(a => @weight_from(a, second))
}

spec fn Separation.weight_from(self, a: Point, second: [Point]) -> Int {
  second.sum(b => @weight_of(a, b))
}

spec fn Separation.weight_of(self, a: Point, b: Point) -> Int {
  if @joins(a.radius, b.radius) and is_apart(a.position - b.position, @distance) {
    a.turns * b.turns
  } else {
    0
  }
}

spec fn Separation.joins(self, radius: Int, other: Int) -> Bool {
  min(radius, other) == @inner and max(radius, other) == @outer
}

// Whether it is the separation of a loop from itself.
pub spec fn Separation.is_own(self) -> Bool { @inner == @outer and @distance == 0 }

// Visits the terms from start to end, as rows with ranges of the spots.
pub inline fn Pairs.each_row(self, start: Size, end: Size, visit: fn(Row, Size, Size)) {
  first = @rows.partition_point(row => row.terms_before <= start) - 1
  for row in @rows[max(first, 0)..] {
    if row.terms_before >= end { break }
    offset = row.spots.start - row.terms_before
    visit(row, max(row.spots.start, start + offset), min(row.spots.end, end + offset))
  }
}

pub fn Pairs.terms(self, start: Size, end: Size) -> List<Term> {
  var terms = List<Term>()
  @each_row(start, end, (row, from, to) => {
    for i in from..to {
      radius = Length { high: @spots.radius_highs[i], low: @spots.radius_lows[i] }
      position = Length { high: @spots.position_highs[i], low: @spots.position_lows[i] }
      terms.push(Term {
        radius: row.radius,
        other_radius: row.base.add(radius),
        distance: position.sub(row.position),
        weight: row.weight * @spots.weights[i],
      })
    }
  })

  terms
}

fn Pairs.push_spot(edit self, spot: Point) {
  claim @exact_spots == (old self).exact_spots + [spot], @exact_rows == (old self).exact_rows

  @spots.push(spot.radius, spot.position, spot.turns)
  @exact_spots = proof_only(@exact_spots + [spot])
}

fn Pairs.push_row(edit self, near: Point, base: i128, spots: Span) {
  proved require spots.end <= @exact_spots.size
  claim @exact_spots == (old self).exact_spots
  claim every at: Separation {
    @weight_at(at) == (old self).weight_at(at) + at.in_row(near, base, spots.of(@exact_spots))
  }

  if spots.start == spots.end { return }
  @rows.push(Row {
    radius: Length.of(near.radius),
    base: Length.of(base),
    position: Length.of(near.position),
    weight: F64(near.turns),
    spots: Span { start: spots.start - @dropped_spots, end: spots.end - @dropped_spots },
    terms_before: @size,
  })

  @exact_rows = proof_only(@exact_rows + [ExactRow { near, base, spots }])
  @size += spots.end - spots.start
}

fn Pairs.end_batch<E>(edit self, spill: fn(Pairs) fails E) {
  claim @exact_spots == (old self).exact_spots, @exact_rows == (old self).exact_rows

  spill(self)
  @rows.clear()
  @size = 0
}

fn Pairs.drop_spots(edit self) {
  require @rows.is_empty()
  claim @exact_spots == (old self).exact_spots, @exact_rows == (old self).exact_rows

  @dropped_spots += @spots.weights.size
  @spots.clear()
}

fn Pairs.spots_so_far(self) -> Size { @dropped_spots + @spots.weights.size }

// Two layers' profiles, and those of the layers with the same radii in the opposite coils.
type TallyKey = (Profile, Profile, (Profile, Profile)?)

// The spots for the distances between two layers' loops, and those of them that aren't 0.
data Tally { all: Span, apart: Span }

// The tallies so far, and the samples of the two coils' profiles.
data Tallies {
  known: Map<TallyKey, Tally> = Map(),
  too_long: Set<TallyKey> = Set(),
  first: ProofOnly<List<List<Point>>>,
  second: ProofOnly<List<List<Point>>>,
}

// Returns each pair of different loops twice, since each links the other. The points are sorted,
// and all have turns.
pub fn Pairs.within(points: [Point]) -> Pairs fails NoRoom {
  proved require is_in_order(points)
  claim if succeeds { result.are_within(points) }

  Pairs.batches_within(points, room_for(points.size), :dear, refuse_batch)
}

fn refuse_batch(_batch: Pairs) { fail NoRoom {} }

// The same, in as many batches as it takes. It gives each to `spill`, except that it returns the
// last.
pub fn Pairs.batches_within<E>(
  points: [Point],
  room: Size,
  cost: Cost = :dear,
  spill: fn(Pairs) fails E,
) -> Pairs {
  proved require is_in_order(points)
  claim if succeeds { result.are_within(points) }

  merges = regularity.is_worth_merging_within(points, cost)
  layers = if merges { Layers.of(points, []) } else { Layers.of_each(points) }
  (lone, shared) = (layers.lone[..], layers.shared[..])
  var pairs = Pairs.of_lone(lone, room)
  var tallies = Tallies { first: layers.samples, second: layers.samples }
  for i, a in lone {
    // The lone loops so far have all their pairs with each other.
    invariant every at: Separation {
      at.is_own() or pairs.weight_at(at) == at.of_layers(lone[..i], lone[..i])
    }

    pairs.push_lone_row(a, 2, lone[..i])
    prove every at: Separation {
      at.is_own() or pairs.weight_at(at) == at.of_layers(lone[..i + 1], lone[..i + 1])
    } by {
      at.grows_by_layer(lone, i)
    }
  }

  for i, a in shared {
    invariant every at: Separation {
      at.is_own() or pairs.weight_at(at) == at.of_shared(lone, shared[..i])
    }

    pairs.push_own_rows(edit tallies, a, spill)
    pairs.push_layer_rows(edit tallies, a, 2, shared[..i], spill)
    pairs.push_layer_rows(edit tallies, a, 2, lone, spill)
    prove every at: Separation {
      at.is_own() or pairs.weight_at(at) == at.of_shared(lone, shared[..i + 1])
    } by {
      at.grows_by_layer(shared, i)
    }
  }

  prove every at: Separation {
    at.weight_between(points, points) == at.of_shared(lone, shared)
  } by {
    at.covers_coils(layers, layers, points, points)
    at.layers_are_symmetric(lone, shared)
  }

  pairs
}

// Returns each pair of a loop from the first coil and one from the second. The points are sorted,
// and all have turns.
pub fn Pairs.between(first: [Point], second: [Point]) -> Pairs fails NoRoom {
  proved require is_in_order(first), is_in_order(second)
  claim if succeeds { result.are_between(first, second) }

  Pairs.batches_between(first, second, room_for(max(first.size, second.size)), :dear, refuse_batch)
}

// The same, in as many batches as it takes. It gives each to `spill`, except that it returns the
// last.
pub fn Pairs.batches_between<E>(
  first: [Point],
  second: [Point],
  room: Size,
  cost: Cost = :dear,
  spill: fn(Pairs) fails E,
) -> Pairs {
  proved require is_in_order(first), is_in_order(second)
  claim if succeeds { result.are_between(first, second) }

  (these, those) = if regularity.is_worth_merging_between(first, second, cost) {
    (Layers.of(first, second), Layers.of(second, first))
  } else {
    (Layers.of_each(first), Layers.of_each(second))
  }

  var pairs = Pairs.of_lone(those.lone, room)
  var tallies = Tallies { first: these.samples, second: those.samples }

  // These rows come first, since a tally may drop their spots.
  for i, a in these.lone {
    invariant every at: Separation {
      pairs.weight_at(at) == at.of_layers(these.lone[..i], those.lone)
    }

    pairs.push_lone_row(a, 1, those.lone)
  }

  for i, a in these.lone {
    invariant every at: Separation {
      pairs.weight_at(at)
        == at.of_layers(these.lone, those.lone) + at.of_layers(these.lone[..i], those.shared)
    }

    pairs.push_layer_rows(edit tallies, a, 1, those.shared, spill)
  }

  spec from_lone = pairs
  for i, a in these.shared {
    invariant every at: Separation {
      pairs.weight_at(at)
        == from_lone.weight_at(at)
          + at.of_layers(these.shared[..i], those.lone)
          + at.of_all_twins(these.shared[..i], these.shared, those.shared)
    }

    pairs.push_layer_rows(edit tallies, a, 1, those.lone, spill)
    pairs.push_shared_rows(edit tallies, a, these, those, spill)
  }

  prove every at: Separation { pairs.weight_at(at) == at.weight_between(first, second) } by {
    at.covers_coils(these, those, first, second)
    at.twins_add_up(these.shared.size, these.shared, those.shared)
    prove at.moved(these.shared, those.shared) == 0
      or (has_radius(these.shared, at.inner) and has_radius(these.shared, at.outer))
  }

  pairs
}

// Starts with a spot for each lone loop, and no rows.
fn Pairs.of_lone(lone: [Layer], room: Size) -> Pairs {
  proved require every layer in lone { layer.is_flat() and layer.points.size == 1 }
  claim start_with(result.exact_spots, lone), result.exact_rows.size == 0

  var pairs = Pairs { room, exact_spots: proof_only([]), exact_rows: proof_only([]) }
  pairs.spots.reserve(lone.size)
  for layer in lone { pairs.push_spot(layer.points[0]) }
  pairs
}

// Adds a lone loop's pairs with the first few lone spots.
fn Pairs.push_lone_row(edit self, a: Layer, times: Int, lone: [Layer]) {
  proved require a.is_flat(), a.points.size == 1, start_with(@exact_spots, lone)
  claim @exact_spots == (old self).exact_spots
  claim every at: Separation {
    @weight_at(at) == (old self).weight_at(at) + times * at.from_layer(a, lone)
  }

  near = Point { ..a.points[0], turns: times * a.points[0].turns }
  prove every at: Separation {
    at.in_row(near, 0, @exact_spots[..lone.size]) == times * at.from_layer(a, lone)
  } by {
    at.in_lone_row(a, near, times, lone, @exact_spots)
  }

  @push_row(near, 0, Span { start: 0, end: lone.size })
}

// Adds the pairs of different loops within a layer.
fn Pairs.push_own_rows<E>(edit self, edit tallies: Tallies, a: Layer, spill: fn(Pairs) fails E) {
  proved require tallies.are_right(@exact_spots), a.fits(tallies.first), a.fits(tallies.second)
  claim fails or tallies.follows(old tallies, @exact_spots, (old self).exact_spots)
  claim fails or every at: Separation {
    at.is_own() or @weight_at(at) == (old self).weight_at(at) + at.of_pair(a, a)
  }

  // A layer's tally with itself has each pair twice already, and each loop's own at distance 0.
  if @tally(edit tallies, a, a, none, spill) is some(own) {
    @push_layer_row(a, a, 1, own.apart)
  } else {
    @push_each_within(a.points)
    prove every at: Separation { at.weight_between(a.points, a.points) == at.of_pair(a, a) } by {
      at.between_flat(a.points, a.radius, a)
    }
  }
}

// Adds the pairs between two layers, and maybe between two more that have the same radii.
fn Pairs.push_layer_pair<E>(
  edit self,
  edit tallies: Tallies,
  a: Layer,
  b: Layer,
  more: (Layer, Layer)?,
  times: Int,
  spill: fn(Pairs) fails E,
) {
  proved require tallies.are_right(@exact_spots), a.fits(tallies.first), b.fits(tallies.second)
  proved require if more is some((c, d)) {
    c.fits(tallies.first)
      and d.fits(tallies.second)
      and c.radius == b.radius
      and d.radius == a.radius
  }

  claim fails or tallies.follows(old tallies, @exact_spots, (old self).exact_spots)
  claim fails or every at: Separation {
    @weight_at(at)
      == (old self).weight_at(at)
        + times * at.of_pair(a, b)
        + if more is some((c, d)) { times * at.of_pair(c, d) } else { 0 }
  }

  if @tally(edit tallies, a, b, more, spill) is some(tally) {
    @push_layer_row(a, b, times, tally.all)
  } else {
    @push_each_between(a, b, times)
    if more is some((c, d)) { @push_each_between(c, d, times) }
  }
}

// Gives each pair a term of its own.
fn Pairs.push_each_between(edit self, a: Layer, b: Layer, times: Int) {
  proved require a.is_flat(), b.is_flat()
  claim (old self).exact_spots.is_prefix_of(@exact_spots)
  claim every at: Separation {
    @weight_at(at) == (old self).weight_at(at) + times * at.of_pair(a, b)
  }

  spots = @push_spots(b.points)
  for i, point in a.points {
    invariant every at: Separation {
      @weight_at(at)
        == (old self).weight_at(at) + times * at.weight_between(a.points[..i], b.points)
    }

    @push_point_row(point, times, spots)
  }

  prove every at: Separation { at.weight_between(a.points, b.points) == at.of_pair(a, b) } by {
    at.between_flat(a.points, a.radius, b)
  }
}

fn Pairs.push_each_within(edit self, points: [Point]) {
  claim (old self).exact_spots.is_prefix_of(@exact_spots)
  claim every at: Separation {
    at.is_own() or @weight_at(at) == (old self).weight_at(at) + at.weight_between(points, points)
  }

  start = @push_spots(points).start
  for i, point in points {
    invariant every at: Separation {
      at.is_own()
        or @weight_at(at) == (old self).weight_at(at) + at.weight_between(points[..i], points[..i])
    }

    earlier = Span { start, end: start + i }
    @push_point_row(point, 2, earlier)
    prove every at: Separation {
      at.is_own()
        or @weight_at(at)
          == (old self).weight_at(at) + at.weight_between(points[..i + 1], points[..i + 1])
    } by {
      at.grows_by_point(points, i)
    }
  }
}

fn Pairs.push_point_row(edit self, a: Point, times: Int, spots: Span) {
  proved require spots.end <= @exact_spots.size
  claim @exact_spots == (old self).exact_spots
  claim every at: Separation {
    @weight_at(at) == (old self).weight_at(at) + times * at.weight_from(a, spots.of(@exact_spots))
  }

  near = Point { ..a, turns: times * a.turns }
  prove every at: Separation {
    at.in_row(near, 0, spots.of(@exact_spots)) == times * at.weight_from(a, spots.of(@exact_spots))
  } by {
    at.in_point_row(a, near, times, spots.of(@exact_spots))
  }

  @push_row(near, 0, spots)
}

fn Pairs.push_spots(edit self, points: [Point]) -> Span {
  claim @exact_spots == (old self).exact_spots + points
  claim result.start == (old self).exact_spots.size, result.end == @exact_spots.size
  claim every at: Separation { @weight_at(at) == (old self).weight_at(at) } by {
    at.ignores_new_spots(@exact_rows, (old self).exact_spots, @exact_spots)
  }

  start = @spots_so_far()
  for point in points { @push_spot(point) }

  Span { start, end: @spots_so_far() }
}

// Adds a layer's pairs with each of the others.
fn Pairs.push_layer_rows<E>(
  edit self,
  edit tallies: Tallies,
  a: Layer,
  times: Int,
  others: [Layer],
  spill: fn(Pairs) fails E,
) {
  proved require tallies.are_right(@exact_spots),
    a.fits(tallies.first),
    every b in others { b.fits(tallies.second) }
  claim fails or tallies.follows(old tallies, @exact_spots, (old self).exact_spots)
  claim fails or every at: Separation {
    @weight_at(at) == (old self).weight_at(at) + times * at.from_layer(a, others)
  }

  for b in others { @push_layer_pair(edit tallies, a, b, none, times, spill) }
}

// Adds a shared layer's pairs with the second coil's shared ones.
fn Pairs.push_shared_rows<E>(
  edit self,
  edit tallies: Tallies,
  a: Layer,
  these: Layers,
  those: Layers,
  spill: fn(Pairs) fails E,
) {
  proved require tallies.are_right(@exact_spots),
    tallies.is_for(these, those),
    these.are_sound(),
    those.are_sound(),
    a.fits(these.samples)
  claim fails or tallies.follows(old tallies, @exact_spots, (old self).exact_spots)
  claim fails or every at: Separation {
    @weight_at(at)
      == (old self).weight_at(at) + at.from_twins(a, those.shared, these.shared, those.shared)
  }

  for i, b in those.shared {
    invariant every at: Separation {
      @weight_at(at)
        == (old self).weight_at(at)
          + at.from_twins(a, those.shared[..i], these.shared, those.shared)
    }

    // If both coils have both radii, the pairs that have them the other way around share terms.
    if a.radius != b.radius
        and these.shared_at(b.radius) is some(c)
        and those.shared_at(a.radius) is some(d) {
      if a.radius < b.radius { @push_layer_pair(edit tallies, a, b, (c, d), 1, spill) }
    } else {
      @push_layer_pair(edit tallies, a, b, none, 1, spill)
    }
  }
}

fn Pairs.push_layer_row(edit self, a: Layer, b: Layer, times: Int, distances: Span) {
  spec spots = distances.of((old self).exact_spots)
  proved require distances.end <= @exact_spots.size, every spot in spots { spot.radius == 0 }
  claim @exact_spots == (old self).exact_spots
  claim every at: Separation {
    @weight_at(at)
      == (old self).weight_at(at)
        + if at.joins(a.radius, b.radius) { times * tallied(spots, at.distance) } else { 0 }
  }

  near = Point { radius: a.radius, position: 0, turns: times }
  prove every at: Separation {
    at.in_row(near, b.radius, spots)
      == if at.joins(a.radius, b.radius) { times * tallied(spots, at.distance) } else { 0 }
  } by {
    at.in_tallied_row(near, b.radius, spots)
  }

  @push_row(near, b.radius, distances)
}

// Returns spots for the distances between two layers' loops, and maybe between two more layers'.
// It returns none if there are too many.
fn Pairs.tally<E>(
  edit self,
  edit tallies: Tallies,
  a: Layer,
  b: Layer,
  more: (Layer, Layer)?,
  spill: fn(Pairs) fails E,
) -> Tally? {
  spec third = if more is some((c, _)) { c.points } else { [] }
  spec fourth = if more is some((_, d)) { d.points } else { [] }
  proved require tallies.are_right(@exact_spots), a.fits(tallies.first), b.fits(tallies.second)
  proved require if more is some((c, d)) { c.fits(tallies.first) and d.fits(tallies.second) }
  claim fails or tallies.follows(old tallies, @exact_spots, (old self).exact_spots)
  claim if succeeds and result is some(found) {
    found.counts(@exact_spots, a.points, b.points, third, fourth)
  }

  claim fails or every at: Separation { @weight_at(at) == (old self).weight_at(at) }

  // Spots get most of the memory, since they take the longest to count again.
  if 8 * @rows.size >= @room { @end_batch(spill) }
  key = (a.profile, b.profile, more.map(((c, d)) => (c.profile, d.profile)))
  if tallies.known.get(key) is some(tally) {
    proof tallies.serves(key, tally, @exact_spots, a, b, more)
    return tally
  }

  if @spots.weights.size + 32 * tallies.known.size >= @room {
    @end_batch(spill)
    @drop_spots()
    tallies.known.clear()
  }

  if tallies.too_long.has(key) { return none }
  (c, d) = if more is some(both) {
    (both.0.points, both.1.points)
  } else {
    (a.points[..0], b.points[..0])
  }

  weights = distances_of(a.points, b.points, c, d, @room) else {
    tallies.too_long.add(key)
    return none
  }

  prove every distance: i128 { distance >= 0 or weight_in(weights, distance) == 0 } by {
    no_negative_distance(a.points, b.points, distance)
  }

  tally = @push_distances(weights)
  prove tally.counts(@exact_spots, a.points, b.points, third, fourth)
  proof tallies.serves(key, tally, @exact_spots, a, b, more)
  prove every other, known in tallies.known { tallies.has_right(other, known, @exact_spots) } by {
    tallies.stays_right(other, known, (old self).exact_spots, @exact_spots)
  }

  prove every at: Separation { @weight_at(at) == (old self).weight_at(at) } by {
    at.ignores_new_spots(@exact_rows, (old self).exact_spots, @exact_spots)
  }

  tallies.known[key] = tally
  tally
}

// Adds a spot for each distance that has a weight, with any for distance 0 first.
fn Pairs.push_distances(edit self, weights: Map<i128, Int>) -> Tally {
  proved require every d: i128 { d >= 0 or weight_in(weights, d) == 0 }
  claim (old self).exact_spots.is_prefix_of(@exact_spots), @exact_rows == (old self).exact_rows
  claim result.is_within(@exact_spots)
  claim every d: i128 { result.gives(@exact_spots, d, weight_in(weights, d)) }

  start = @spots_so_far()
  @spots.reserve(weights.size)
  if weights.get(0) is some(weight) and weight != 0 {
    @push_spot(Point { radius: 0, position: 0, turns: weight })
  }

  apart = @spots_so_far()
  spec with_zero = @exact_spots
  for distance, weight in weights {
    invariant every spot in @exact_spots[start..] { spot.radius == 0 }
    invariant every d: i128 {
      tallied(@exact_spots[apart..], d)
        == if d == 0 or _rest.has(d) { 0 } else { weight_in(weights, d) }
    }

    if distance != 0 and weight != 0 {
      spec before = @exact_spots
      spot = Point { radius: 0, position: distance, turns: weight }
      @push_spot(spot)
      prove distance > 0 and @exact_spots[apart..] == before[apart..] + [spot]
    }
  }

  end = @spots_so_far()
  prove @exact_spots[start..end] == with_zero[start..] + @exact_spots[apart..]
  Tally { all: Span { start, end }, apart: Span { start: apart, end } }
}
