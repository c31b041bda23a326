// Why counting distances in a table gives what visiting every pair would.

part of distances

pub spec fn weight_in(weights: Map<i128, Int>, distance: i128) -> Int {
  weights.get(distance) else 0
}

// The sum of the products of turns, over the pairs that are this far apart along the axis.
pub spec fn at_distance(first: [Point], second: [Point], distance: Int) -> Int {
  first.sum(a => from_point(a, second, distance))
}

pub spec fn from_point(a: Point, second: [Point], distance: Int) -> Int {
  second.sum(b => if is_apart(a.position - b.position, distance) { a.turns * b.turns } else { 0 })
}

pub spec fn is_apart(offset: Int, distance: Int) -> Bool { max(offset, -offset) == distance }

pub proof fn no_negative_distance(first: [Point], second: [Point], distance: Int) {
  claim if distance < 0 { at_distance(first, second, distance) == 0 }
}

// Whether every point is a whole number of steps from the first.
spec fn is_stepped(points: [Point], step: Int) -> Bool {
  every point in points { is_multiple(point.position - points[0].position, step) }
}

spec fn is_multiple(n: Int, step: Int) -> Bool {
  opaque

  if step == 0 { n == 0 } else { n % step == 0 }
}

proof fn combined(m: Int, n: Int, times: Int, step: Int) {
  require is_multiple(m, step), is_multiple(n, step)
  claim is_multiple(times * m + n, step)
}

// The table has a place for each offset between two points, from `least` on.
spec data Table { least: Int, step: Int } where step != 0

spec fn Table.place_of(self, a: Point, b: Point) -> Int {
  (a.position - b.position - @least) / @step
}

spec fn Table.holds(self, a: Point, b: Point, size: Int) -> Bool {
  0 <= @place_of(a, b) < size and a.position - b.position == @least + @step * @place_of(a, b)
}

spec fn Table.holds_all(self, first: [Point], second: [Point], size: Int) -> Bool {
  every a in first {
    every b in second { @holds(a, b, size) }
  }
}

spec fn Table.row_at(self, a: Point, second: [Point], place: Int) -> Int {
  second.sum(b => if @place_of(a, b) == place { a.turns * b.turns } else { 0 })
}

spec fn Table.count_at(self, first: [Point], second: [Point], place: Int) -> Int {
  first.sum(a => @row_at(a, second, place))
}

// The part of `from_point` and `at_distance` that's in the places before `end`.
spec fn Table.row_before(self, a: Point, second: [Point], end: Int, distance: Int) -> Int {
  second.sum(b => if @place_of(a, b) < end and is_apart(a.position - b.position, distance) {
    a.turns * b.turns
  } else {
    0
  })
}

spec fn Table.count_before(self, first: [Point], second: [Point], end: Int, distance: Int) -> Int {
  first.sum(a => @row_before(a, second, end, distance))
}

proof fn Table.places_pair(self, a: Point, b: Point, first: [Point], second: [Point]) {
  require first.has(a), second.has(b), is_stepped(first, @step), is_stepped(second, @step)

  spec highest = second[second.size - 1].position

  require @least == first[0].position - highest

  spec place = (a.position - first[0].position) / @step + (highest - b.position) / @step
  claim @place_of(a, b) == place, a.position - b.position == @least + @step * place

  combined(b.position - second[0].position, highest - second[0].position, -1, @step)
}

proof fn Table.row_grows(self, a: Point, second: [Point], size: Int, place: Int, distance: Int) {
  require every b in second { @holds(a, b, size) }
  decreases second.size

  spec added = if is_apart(@least + @step * place, distance) {
    @row_at(a, second, place)
  } else {
    0
  }

  claim @row_before(a, second, place + 1, distance)
    == @row_before(a, second, place, distance) + added
  claim @row_before(a, second, 0, distance) == 0,
    @row_before(a, second, size, distance) == from_point(a, second, distance)

  if second.size > 0 {
    @row_grows(a, second[..second.size - 1], size, place, distance)
  }
}

proof fn Table.count_grows(
  self,
  first: [Point],
  second: [Point],
  size: Int,
  place: Int,
  distance: Int,
) {
  require @holds_all(first, second, size)
  decreases first.size

  spec added = if is_apart(@least + @step * place, distance) {
    @count_at(first, second, place)
  } else {
    0
  }

  claim @count_before(first, second, place + 1, distance)
    == @count_before(first, second, place, distance) + added
  claim @count_before(first, second, 0, distance) == 0,
    @count_before(first, second, size, distance) == at_distance(first, second, distance)

  if first.size > 0 {
    @count_grows(first[..first.size - 1], second, size, place, distance)
    @row_grows(first[first.size - 1], second, size, place, distance)
  }
}

spec fn joined(strands: [List<Point>]) -> [Point] {
  last = strands.last() else return []
  joined(strands[..strands.size - 1]) + last
}

proof fn splits_second(
  first: [Point],
  second: [Point],
  strand: [Point],
  rest: [Point],
  distance: Int,
) {
  require is_permutation(strand + rest, second)
  decreases first.size
  claim at_distance(first, second, distance)
    == at_distance(first, strand, distance) + at_distance(first, rest, distance)

  if first.size > 0 {
    splits_second(first[..first.size - 1], second, strand, rest, distance)
  }
}

proof fn only_in_range(a: Point, points: [Point], start: Int, end: Int, distance: Int) {
  require 0 <= start <= end <= points.size
  require every i, b in points {
    start <= i < end or not is_apart(a.position - b.position, distance)
  }

  claim from_point(a, points, distance) == from_point(a, points[start..end], distance)

  prove from_point(a, points[..start], distance) == 0
}
