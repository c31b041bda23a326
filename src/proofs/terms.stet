// Why the terms' weights are those of all the pairs of loops.

part of pairs

// A row before its numbers are put in F64s.
data ExactRow { near: Point, base: i128, spots: Span }

spec fn Span.of(self, spots: [Point]) -> [Point] {
  if @start <= @end <= spots.size { spots[@start..@end] } else { [] }
}

spec fn Separation.in_row(self, near: Point, base: Int, spots: [Point]) -> Int {
  spots.sum(spot => {
    if @joins(near.radius, base + spot.radius)
        and is_apart(spot.position - near.position, @distance) {
      near.turns * spot.turns
    } else {
      0
    }
  })
}

spec fn Separation.in_rows(self, rows: [ExactRow], spots: [Point]) -> Int {
  rows.sum(row => @in_row(row.near, row.base, row.spots.of(spots)))
}

proof fn Separation.ignores_new_spots(self, rows: [ExactRow], spots: [Point], longer: [Point]) {
  require spots.is_prefix_of(longer), every row in rows { row.spots.end <= spots.size }
  decreases rows.size
  claim @in_rows(rows, longer) == @in_rows(rows, spots)

  if rows.size > 0 { @ignores_new_spots(rows[..rows.size - 1], spots, longer) }
}

// The weight of the pairs between two layers, between one and several, and between two lists of
// them.
spec fn Separation.of_pair(self, a: Layer, b: Layer) -> Int {
  if @joins(a.radius, b.radius) { at_distance(a.points, b.points, @distance) } else { 0 }
}

spec fn Separation.from_layer(self, a: Layer, second: [Layer]) -> Int {
  second.sum(b => @of_pair(a, b))
}

spec fn Separation.of_layers(self, first: [Layer], second: [Layer]) -> Int {
  first.sum(a => @from_layer(a, second))
}

// The weight that a tally's spots give a distance.
spec fn tallied(spots: [Point], distance: Int) -> Int {
  spots.sum(spot => if is_apart(spot.position, distance) { spot.turns } else { 0 })
}

spec fn Tally.is_within(self, spots: [Point]) -> Bool {
  @all.end <= spots.size
    and @apart.end <= spots.size
    and (every spot in @all.of(spots) { spot.radius == 0 })
    and every spot in @apart.of(spots) { spot.radius == 0 }
}

spec fn Tally.gives(self, spots: [Point], distance: Int, weight: Int) -> Bool {
  tallied(@all.of(spots), distance) == weight
    and tallied(@apart.of(spots), distance) == if distance == 0 { 0 } else { weight }
}

// Whether a tally has the distances from a's points to b's, and from c's to d's.
spec fn Tally.counts(self, spots: [Point], a: [Point], b: [Point], c: [Point], d: [Point]) -> Bool {
  @is_within(spots) and every distance: i128 {
    @gives(spots, distance, at_distance(a, b, distance) + at_distance(c, d, distance))
  }
}

spec fn Tallies.has_right(self, key: TallyKey, tally: Tally, spots: [Point]) -> Bool {
  (a, b) = (sample_of(key.0, @first), sample_of(key.1, @second))
  if key.2 is some((c, d)) {
    tally.counts(spots, a, b, sample_of(c, @first), sample_of(d, @second))
  } else {
    tally.counts(spots, a, b, [], [])
  }
}

spec fn Tallies.are_right(self, spots: [Point]) -> Bool {
  every key, tally in @known { @has_right(key, tally, spots) }
}

proof fn Tallies.stays_right(self, key: TallyKey, tally: Tally, spots: [Point], longer: [Point]) {
  require @has_right(key, tally, spots), spots.is_prefix_of(longer)
  claim @has_right(key, tally, longer)
}

proof fn alike_from_point(
  a: Point,
  second: [Point],
  like_a: Point,
  like_second: [Point],
  distance: Int,
) {
  require a.position == like_a.position, a.turns == like_a.turns, are_alike(second, like_second)
  decreases second.size
  claim from_point(a, second, distance) == from_point(like_a, like_second, distance)

  if second.size > 0 {
    alike_from_point(a, second[..second.size - 1], like_a, like_second[..second.size - 1], distance)
  }
}

proof fn alike_at_distance(
  first: [Point],
  second: [Point],
  like_first: [Point],
  like_second: [Point],
  distance: Int,
) {
  require are_alike(first, like_first), are_alike(second, like_second)
  decreases first.size
  claim at_distance(first, second, distance) == at_distance(like_first, like_second, distance)

  if first.size > 0 {
    spec last = first.size - 1
    alike_at_distance(first[..last], second, like_first[..last], like_second, distance)
    alike_from_point(first[last], second, like_first[last], like_second, distance)
  }
}

proof fn Separation.in_tallied_row(self, near: Point, base: Int, spots: [Point]) {
  require near.position == 0, every spot in spots { spot.radius == 0 }
  decreases spots.size
  claim @in_row(near, base, spots)
    == if @joins(near.radius, base) { near.turns * tallied(spots, @distance) } else { 0 }

  if spots.size > 0 { @in_tallied_row(near, base, spots[..spots.size - 1]) }
}

proof fn Separation.in_point_row(self, a: Point, near: Point, times: Int, spots: [Point]) {
  require near.radius == a.radius, near.position == a.position, near.turns == times * a.turns
  decreases spots.size
  claim @in_row(near, 0, spots) == times * @weight_from(a, spots)

  if spots.size > 0 { @in_point_row(a, near, times, spots[..spots.size - 1]) }
}

spec fn start_with(spots: [Point], lone: [Layer]) -> Bool {
  lone.size <= spots.size and every i in 0..lone.size { lone[i].is_spot(spots[i]) }
}

proof fn Separation.in_lone_row(
  self,
  a: Layer,
  near: Point,
  times: Int,
  lone: [Layer],
  spots: [Point],
) {
  require a.points.size == 1,
    near.radius == a.radius,
    near.position == a.points[0].position,
    near.turns == times * a.points[0].turns
  require start_with(spots, lone)
  decreases lone.size
  claim @in_row(near, 0, spots[..lone.size]) == times * @from_layer(a, lone)

  if lone.size > 0 {
    spec last = lone.size - 1
    @in_lone_row(a, near, times, lone[..last], spots)
    prove @in_row(near, 0, [spots[last]]) == times * @of_pair(a, lone[last])
  }
}

spec fn Tallies.is_for(self, these: Layers, those: Layers) -> Bool {
  @first == these.samples and @second == those.samples
}

// Whether the tallies are still right, now that there may be more spots.
spec fn Tallies.follows(self, earlier: Tallies, spots: [Point], earlier_spots: [Point]) -> Bool {
  @are_right(spots)
    and @first == earlier.first
    and @second == earlier.second
    and earlier_spots.is_prefix_of(spots)
}

// A tally is right for its profiles just when it's right for any layers that have them.
proof fn Tallies.serves(
  self,
  key: TallyKey,
  tally: Tally,
  spots: [Point],
  a: Layer,
  b: Layer,
  more: (Layer, Layer)?,
) {
  spec third = if more is some((c, _)) { c.points } else { [] }
  spec fourth = if more is some((_, d)) { d.points } else { [] }

  require key.0 == a.profile, key.1 == b.profile, a.fits(@first), b.fits(@second)
  require if more is some((c, d)) {
    key.2 == (c.profile, d.profile) and c.fits(@first) and d.fits(@second)
  } else {
    key.2 is none
  }

  claim @has_right(key, tally, spots) == tally.counts(spots, a.points, b.points, third, fourth)

  if more is some((c, d)) { @same_distances(c, d) }
}

proof fn Tallies.same_distances(self, a: Layer, b: Layer) {
  require a.fits(@first), b.fits(@second)

  spec like_a = sample_of(a.profile, @first)
  spec like_b = sample_of(b.profile, @second)
  claim every d: i128 {
    at_distance(a.points, b.points, d) == at_distance(like_a, like_b, d)
  } by {
    alike_at_distance(a.points, b.points, like_a, like_b, d)
  }
}
