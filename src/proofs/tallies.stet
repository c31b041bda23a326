// Why a tally has the distances of any two layers that have its profiles.

part of pairs

// The weight that a tally's spots give a distance.
spec fn tallied(spots: [Point], distance: Int) -> Int {
  spots.sum(spot => if is_apart(spot.position, distance) { spot.turns } else { 0 })
}

spec fn Tally.is_within(self, spots: [Point]) -> Bool {
  @all.end <= spots.size
    and @apart.end <= spots.size
    and (every spot in @all.of(spots) { spot.radius == 0 })
    and every spot in @apart.of(spots) { spot.radius == 0 }
}

spec fn Tally.gives(self, spots: [Point], distance: Int, weight: Int) -> Bool {
  tallied(@all.of(spots), distance) == weight
    and tallied(@apart.of(spots), distance) == if distance == 0 { 0 } else { weight }
}

// Whether a tally has the distances from a's points to b's, and from c's to d's.
spec fn Tally.counts(self, spots: [Point], a: [Point], b: [Point], c: [Point], d: [Point]) -> Bool {
  @is_within(spots) and every distance: i128 {
    @gives(spots, distance, at_distance(a, b, distance) + at_distance(c, d, distance))
  }
}

spec fn Tallies.has_right(self, key: TallyKey, tally: Tally, spots: [Point]) -> Bool {
  (a, b) = (sample_of(key.0, @first), sample_of(key.1, @second))
  if key.2 is some((c, d)) {
    tally.counts(spots, a, b, sample_of(c, @first), sample_of(d, @second))
  } else {
    tally.counts(spots, a, b, [], [])
  }
}

spec fn Tallies.are_right(self, spots: [Point]) -> Bool {
  every key, tally in @known { @has_right(key, tally, spots) }
}

proof fn Tallies.stays_right(self, key: TallyKey, tally: Tally, spots: [Point], longer: [Point]) {
  require @has_right(key, tally, spots), spots.is_prefix_of(longer)
  claim @has_right(key, tally, longer)
}

proof fn alike_from_point(
  a: Point,
  second: [Point],
  like_a: Point,
  like_second: [Point],
  distance: Int,
) {
  require a.position == like_a.position, a.turns == like_a.turns, are_alike(second, like_second)
  decreases second.size
  claim from_point(a, second, distance) == from_point(like_a, like_second, distance)

  if second.size > 0 {
    alike_from_point(a, second[..second.size - 1], like_a, like_second[..second.size - 1], distance)
  }
}

proof fn alike_at_distance(
  first: [Point],
  second: [Point],
  like_first: [Point],
  like_second: [Point],
  distance: Int,
) {
  require are_alike(first, like_first), are_alike(second, like_second)
  decreases first.size
  claim at_distance(first, second, distance) == at_distance(like_first, like_second, distance)

  if first.size > 0 {
    spec last = first.size - 1
    alike_at_distance(first[..last], second, like_first[..last], like_second, distance)
    alike_from_point(first[last], second, like_first[last], like_second, distance)
  }
}

proof fn Separation.in_tallied_row(self, near: Point, base: Int, spots: [Point]) {
  require near.position == 0, every spot in spots { spot.radius == 0 }
  decreases spots.size
  claim @in_row(near, base, spots)
    == if @joins(near.radius, base) { near.turns * tallied(spots, @distance) } else { 0 }

  if spots.size > 0 { @in_tallied_row(near, base, spots[..spots.size - 1]) }
}

spec fn Tallies.is_for(self, these: Layers, those: Layers) -> Bool {
  @first == these.samples and @second == those.samples
}

// Whether the tallies are still right, now that there may be more spots.
spec fn Tallies.follows(self, earlier: Tallies, spots: [Point], earlier_spots: [Point]) -> Bool {
  @are_right(spots)
    and @first == earlier.first
    and @second == earlier.second
    and earlier_spots.is_prefix_of(spots)
}

// A tally is right for its profiles just when it's right for any layers that have them.
proof fn Tallies.serves(
  self,
  key: TallyKey,
  tally: Tally,
  spots: [Point],
  a: Layer,
  b: Layer,
  more: (Layer, Layer)?,
) {
  spec third = if more is some((c, _)) { c.points } else { [] }
  spec fourth = if more is some((_, d)) { d.points } else { [] }

  require key.0 == a.profile, key.1 == b.profile, a.fits(@first), b.fits(@second)
  require if more is some((c, d)) {
    key.2 == (c.profile, d.profile) and c.fits(@first) and d.fits(@second)
  } else {
    key.2 is none
  }

  claim @has_right(key, tally, spots) == tally.counts(spots, a.points, b.points, third, fourth)

  if more is some((c, d)) { @same_distances(c, d) }
}

proof fn Tallies.same_distances(self, a: Layer, b: Layer) {
  require a.fits(@first), b.fits(@second)

  spec like_a = sample_of(a.profile, @first)
  spec like_b = sample_of(b.profile, @second)
  claim every d: i128 {
    at_distance(a.points, b.points, d) == at_distance(like_a, like_b, d)
  } by {
    alike_at_distance(a.points, b.points, like_a, like_b, d)
  }
}
