// Why the terms' weights are those of all the pairs of loops.

part of pairs

// A row before its numbers are put in F64s.
data ExactRow { near: Point, base: i128, spots: Span }

spec fn Span.of(self, spots: [Point]) -> [Point] {
  if @start <= @end <= spots.size { spots[@start..@end] } else { [] }
}

spec fn Separation.in_row(self, near: Point, base: Int, spots: [Point]) -> Int {
  spots.sum(spot => {
    if @joins(near.radius, base + spot.radius)
        and is_apart(spot.position - near.position, @distance) {
      near.turns * spot.turns
    } else {
      0
    }
  })
}

spec fn Separation.in_rows(self, rows: [ExactRow], spots: [Point]) -> Int {
  rows.sum(row => @in_row(row.near, row.base, row.spots.of(spots)))
}

proof fn Separation.ignores_new_spots(self, rows: [ExactRow], spots: [Point], longer: [Point]) {
  require spots.is_prefix_of(longer), every row in rows { row.spots.end <= spots.size }
  decreases rows.size
  claim @in_rows(rows, longer) == @in_rows(rows, spots)

  if rows.size > 0 { @ignores_new_spots(rows[..rows.size - 1], spots, longer) }
}

// The weight of the pairs between two layers, between one and several, and between two lists of
// them.
spec fn Separation.of_pair(self, a: Layer, b: Layer) -> Int {
  if @joins(a.radius, b.radius) { at_distance(a.points, b.points, @distance) } else { 0 }
}

spec fn Separation.from_layer(self, a: Layer, second: [Layer]) -> Int {
  second.sum(b => @of_pair(a, b))
}

spec fn Separation.of_layers(self, first: [Layer], second: [Layer]) -> Int {
  first.sum(a => @from_layer(a, second))
}

proof fn Separation.in_point_row(self, a: Point, near: Point, times: Int, spots: [Point]) {
  require near.radius == a.radius, near.position == a.position, near.turns == times * a.turns
  decreases spots.size
  claim @in_row(near, 0, spots) == times * @weight_from(a, spots)

  if spots.size > 0 { @in_point_row(a, near, times, spots[..spots.size - 1]) }
}

spec fn start_with(spots: [Point], lone: [Layer]) -> Bool {
  lone.size <= spots.size and every i in 0..lone.size { lone[i].is_spot(spots[i]) }
}

proof fn Separation.in_lone_row(
  self,
  a: Layer,
  near: Point,
  times: Int,
  lone: [Layer],
  spots: [Point],
) {
  require a.points.size == 1,
    near.radius == a.radius,
    near.position == a.points[0].position,
    near.turns == times * a.points[0].turns
  require start_with(spots, lone)
  decreases lone.size
  claim @in_row(near, 0, spots[..lone.size]) == times * @from_layer(a, lone)

  if lone.size > 0 {
    spec last = lone.size - 1
    @in_lone_row(a, near, times, lone[..last], spots)
    prove @in_row(near, 0, [spots[last]]) == times * @of_pair(a, lone[last])
  }
}
