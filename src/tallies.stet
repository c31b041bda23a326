// The distances between two layers, kept as spots. Layers of a winding have the same positions, so
// their distances are counted only once, and a row for each two of them points to that tally.

part of pairs

// Two layers' profiles, and those of the layers with the same radii in the opposite coils.
type TallyKey = (Profile, Profile, (Profile, Profile)?)

// The spots for the distances between two layers' loops, and those of them that aren't 0.
data Tally { all: Span, apart: Span }

// The tallies so far, and the samples of the two coils' profiles.
data Tallies {
  known: Map<TallyKey, Tally> = Map(),
  too_long: Set<TallyKey> = Set(),
  first: ProofOnly<List<List<Point>>>,
  second: ProofOnly<List<List<Point>>>,
}

// Returns spots for the distances between two layers' loops, and maybe between two more layers'.
// It returns none if there are too many.
fn Pairs.tally<E>(
  edit self,
  edit tallies: Tallies,
  a: Layer,
  b: Layer,
  more: (Layer, Layer)?,
  spill: fn(Pairs) fails E,
) -> Tally? {
  spec third = if more is some((c, _)) { c.points } else { [] }
  spec fourth = if more is some((_, d)) { d.points } else { [] }
  proved require tallies.are_right(@exact_spots), a.fits(tallies.first), b.fits(tallies.second)
  proved require if more is some((c, d)) { c.fits(tallies.first) and d.fits(tallies.second) }
  claim fails or tallies.follows(old tallies, @exact_spots, (old self).exact_spots)
  claim if succeeds and result is some(found) {
    found.counts(@exact_spots, a.points, b.points, third, fourth)
  }

  claim fails or every at: Separation { @weight_at(at) == (old self).weight_at(at) }

  // Spots get most of the memory, since they take the longest to count again.
  if 8 * @rows.size >= @room { @end_batch(spill) }
  key = (a.profile, b.profile, more.map(((c, d)) => (c.profile, d.profile)))
  if tallies.known.get(key) is some(tally) {
    proof tallies.serves(key, tally, @exact_spots, a, b, more)
    return tally
  }

  if @spots.weights.size + 32 * tallies.known.size >= @room {
    @end_batch(spill)
    @drop_spots()
    tallies.known.clear()
  }

  if tallies.too_long.has(key) { return none }
  (c, d) = if more is some(both) {
    (both.0.points, both.1.points)
  } else {
    (a.points[..0], b.points[..0])
  }

  weights = distances_of(a.points, b.points, c, d, @room) else {
    tallies.too_long.add(key)
    return none
  }

  prove every distance: i128 { distance >= 0 or weight_in(weights, distance) == 0 } by {
    no_negative_distance(a.points, b.points, distance)
  }

  tally = @push_distances(weights)
  prove tally.counts(@exact_spots, a.points, b.points, third, fourth)
  proof tallies.serves(key, tally, @exact_spots, a, b, more)
  prove every other, known in tallies.known { tallies.has_right(other, known, @exact_spots) } by {
    tallies.stays_right(other, known, (old self).exact_spots, @exact_spots)
  }

  prove every at: Separation { @weight_at(at) == (old self).weight_at(at) } by {
    at.ignores_new_spots(@exact_rows, (old self).exact_spots, @exact_spots)
  }

  tallies.known[key] = tally
  tally
}

// Adds a spot for each distance that has a weight, with any for distance 0 first.
fn Pairs.push_distances(edit self, weights: Map<i128, Int>) -> Tally {
  proved require every d: i128 { d >= 0 or weight_in(weights, d) == 0 }
  claim (old self).exact_spots.is_prefix_of(@exact_spots), @exact_rows == (old self).exact_rows
  claim result.is_within(@exact_spots)
  claim every d: i128 { result.gives(@exact_spots, d, weight_in(weights, d)) }

  start = @spots_so_far()
  @spots.reserve(weights.size)
  if weights.get(0) is some(weight) and weight != 0 {
    @push_spot(Point { radius: 0, position: 0, turns: weight })
  }

  apart = @spots_so_far()
  spec with_zero = @exact_spots
  for distance, weight in weights {
    invariant every spot in @exact_spots[start..] { spot.radius == 0 }
    invariant every d: i128 {
      tallied(@exact_spots[apart..], d)
        == if d == 0 or _rest.has(d) { 0 } else { weight_in(weights, d) }
    }

    if distance != 0 and weight != 0 {
      spec before = @exact_spots
      spot = Point { radius: 0, position: distance, turns: weight }
      @push_spot(spot)
      prove distance > 0 and @exact_spots[apart..] == before[apart..] + [spot]
    }
  }

  end = @spots_so_far()
  prove @exact_spots[start..end] == with_zero[start..] + @exact_spots[apart..]
  Tally { all: Span { start, end }, apart: Span { start: apart, end } }
}

// Adds the pairs between two layers, as a row that points to their tally.
fn Pairs.push_layer_row(edit self, a: Layer, b: Layer, times: Int, distances: Span) {
  spec spots = distances.of((old self).exact_spots)
  proved require distances.end <= @exact_spots.size, every spot in spots { spot.radius == 0 }
  claim @exact_spots == (old self).exact_spots
  claim every at: Separation {
    @weight_at(at)
      == (old self).weight_at(at)
        + if at.joins(a.radius, b.radius) { times * tallied(spots, at.distance) } else { 0 }
  }

  near = Point { radius: a.radius, position: 0, turns: times }
  prove every at: Separation {
    at.in_row(near, b.radius, spots)
      == if at.joins(a.radius, b.radius) { times * tallied(spots, at.distance) } else { 0 }
  } by {
    at.in_tallied_row(near, b.radius, spots)
  }

  @push_row(near, b.radius, distances)
}
