// Loops whose lengths are whole numbers of one small unit. Nearly every real coil fits, and its
// geometry can then be worked out in machine integers.

part proofs/grid

import ./coil { CoilError, Loop }
import ./float { Float }
import ./fraction { Fraction }
import ./natural { Natural }
import ./products { vectors_are_exact }
import ./units { amount, lowest_exponent, rescale }

// A length has at most this many bits, so two F64s can hold it with room for a few sums.
pub const length_bits = 100

// A coil's turns add up to less than this, whatever their signs, so that any sum of their products
// is exact in an F64.
pub const max_turns = 1 << 26

// The unit is 2^exponent / scale metres.
pub data Grid { scale: Natural, exponent: Int } where exponent >= lowest_exponent

pub data Point { radius: i128, position: i128, turns: Int }

// Returns the unit that every length of these loops, and the other one, is a multiple of. It checks
// the radii on the way.
pub fn Grid.of(first: [Loop], second: [Loop], other: Fraction?) -> Grid {
  var grid = Grid { scale: Natural.from_u64(1), exponent: float.max_scale }
  for loops in [first, second] {
    for each in loops {
      if each.radius.sign() <= 0 { fail CoilError.radius_not_positive }
      grid.refine(each.radius)
      grid.refine(each.position)
    }
  }

  if other is some(length) { grid.refine(length) }
  grid
}

inline fn Grid.refine(edit self, length: Fraction) {
  if length.sign() == 0 { return }
  @scale.make_multiple_of(length.denominator)
  @exponent = min(@exponent, length.numerator.exponent)
}

// Whether the length is exactly n of this grid's units, and n is short enough.
pub spec fn Grid.measures(self, length: Fraction, n: Int) -> Bool {
  amount(n, @exponent) * length.denominator.value() == length.numerator.value() * @scale.value()
    and n.abs() < 1 << length_bits
}

// Returns the length in units, or none if that has too many bits.
pub inline fn Grid.measure(self, length: Fraction) -> i128? {
  claim if vectors_are_exact() and result is some(n) { @measures(length, n) }

  if length.sign() == 0 { return 0 }
  odd = try @odd_part(length)
  twos = length.numerator.exponent - @exponent
  if twos > length_bits or odd >> (length_bits - twos) != 0 { return none }
  size = odd << twos
  proof if vectors_are_exact() {
    rescale(odd, @exponent, twos)
    prove size == odd * pow2(twos)
    prove size < 1 << length_bits
    prove amount(size, @exponent) * length.denominator.value()
      == length.numerator.magnitude() * @scale.value()
  }

  if length.sign() < 0 { -size } else { size }
}

inline fn Grid.odd_part(self, length: Fraction) -> i128? {
  claim if vectors_are_exact() and result is some(odd) {
    odd >= 0
      and odd * length.denominator.value() == length.numerator.mantissa.value() * @scale.value()
  }

  if @scale.limbs is [scale]
      and length.denominator.limbs is [denominator]
      and length.numerator.mantissa.limbs is [mantissa]
      and mantissa < 1 << 63
      and scale % denominator == 0 {
    return i128(mantissa) * (scale / denominator)
  }

  (factor, remainder) = @scale.div_rem(length.denominator)
  if not remainder.is_zero() { panic("the scale is a multiple of the denominator") }
  length.numerator.mantissa.mul(factor).to_i128()
}

pub spec fn Grid.places(self, given: Loop, point: Point) -> Bool {
  @measures(given.radius, point.radius)
    and @measures(given.position, point.position)
    and point.turns == given.turns
}

// Returns none if the loops don't fit.
pub fn Grid.points(self, loops: [Loop]) -> List<Point>? {
  claim if result is some(found) {
    found.size == loops.size
      and found.sum(point => max(point.turns, -point.turns)) < max_turns
      and if vectors_are_exact() {
        every i, point in found { @places(loops[i], point) }
      } else {
        true
      }
  }

  var points = List<Point>(), turns: i128 = 0
  points.reserve(loops.size)
  for done, each in loops {
    invariant points.size == done, turns == points.sum(point => max(point.turns, -point.turns))

    (radius, position) = (try @measure(each.radius), try @measure(each.position))
    points.push(Point { radius, position, turns: each.turns })
    turns += i128(each.turns).abs()
  }

  if turns < max_turns { points } else { none }
}

pub spec fn is_in_order(points: [Point]) -> Bool {
  every j in 0..points.size {
    every i in 0..j { not comes_before(points[j], points[i]) }
  }
}

// Orders points by radius, and then by position.
pub fn sorted(take points: List<Point>) -> List<Point> {
  claim is_in_order(result), is_permutation(result, old points)

  // A winding's already are, and sorting would take as much memory again.
  for i in 1..points.size {
    if comes_before(points[i], points[i - 1]) {
      points.sort_with(comes_before)
      break
    }
  }

  points
}

fn comes_before(a: Point, b: Point) -> Bool { (a.radius, a.position) < (b.radius, b.position) }

pub spec fn share_a_place(first: [Point], second: [Point]) -> Bool {
  any a in first {
    any b in second { a.radius == b.radius and a.position == b.position }
  }
}

// Whether any point is in both lists, which are sorted.
pub fn any_coincide(first: [Point], second: [Point]) -> Bool {
  proved require is_in_order(first), is_in_order(second)
  claim result == share_a_place(first, second)

  var at: Size = 0
  for i, a in first {
    // No point so far has a twin, and those that were passed come before every later one.
    invariant not share_a_place(first[..i], second)
    invariant at == 0 or (i > 0 and comes_before(second[at - 1], first[i - 1]))

    while second.get(at) is some(b) and not comes_before(a, b) {
      if coincide(a, b) { return true }
      at += 1
    }
  }

  false
}

fn coincide(a: Point, b: Point) -> Bool { a.radius == b.radius and a.position == b.position }

pub spec fn are_near(a: Point, b: Point, distance: Int) -> Bool {
  (across, along) = (a.radius - b.radius, a.position - b.position)
  across * across + along * along < distance * distance
}

// Whether no two of the points are less than this distance apart.
pub spec fn are_apart(points: [Point], distance: Int) -> Bool {
  every j in 0..points.size {
    every i in 0..j { not are_near(points[i], points[j], distance) }
  }
}

// Whether any two of the sorted points are less than this distance apart.
//
// It takes a strip of radii at a time, along with those that are near enough beyond it, and
// compares each point with the next few along the axis. Only a few can be that near without being
// too near.
pub fn any_within(points: [Point], distance: i128) -> Bool {
  require distance > 0
  proved require is_in_order(points)
  claim if vectors_are_exact() { result == not are_apart(points, distance) }

  var rest = points, strip = List<Point>()
  while rest.first() is some(first) {
    spec done = points.size - rest.size

    invariant done >= 0, rest == points[done..]
    invariant if vectors_are_exact() { are_apart_up_to(points, done, distance) }

    size = rest.partition_point(point => point.radius < first.radius + distance)
    reach = rest[size - 1].radius + distance
    strip.clear()
    strip.extend(rest[..rest.partition_point(point => point.radius < reach)])
    spec end = done + strip.size
    prove strip == points[done..end] and (end == points.size or points[end].radius >= reach)
    strip.sort_with((a, b) => a.position < b.position)
    proof apart_in_any_order(strip, points[done..end], distance)
    if any_along_within(strip, distance) { return true }
    proof if vectors_are_exact() { past_strip(points, done, done + size, end, distance) }
    rest = rest[size..]
  }

  false
}

// The same, for points that are in order of position.
fn any_along_within(points: [Point], distance: i128) -> Bool {
  require distance > 0
  proved require is_along(points)
  claim if vectors_are_exact() { result == not are_apart(points, distance) }

  for i, a in points {
    invariant if vectors_are_exact() { are_apart_up_to(points, i, distance) }

    for j in i + 1..points.size {
      invariant if vectors_are_exact() {
        every k in i + 1..j { not are_near(a, points[k], distance) }
      }

      b = points[j]
      if b.position - a.position >= distance { break }

      if are_within(a, b, distance) { return true }
    }
  }

  false
}

// Whether every point of one list is at least this distance from every point of the other.
pub spec fn are_clear_of(first: [Point], second: [Point], distance: Int) -> Bool {
  every a in first { is_clear_of(a, second, distance) }
}

spec fn is_clear_of(a: Point, points: [Point], distance: Int) -> Bool {
  every b in points { not are_near(a, b, distance) }
}

// Returns a point from each sorted list, which are less than this distance apart.
//
// It takes the first list a band of radii at a time, and looks along the strip of the second that's
// near enough to that band.
pub fn find_near(first: [Point], second: [Point], distance: i128) -> (Point, Point)? {
  require distance > 0
  proved require is_in_order(second)
  claim if vectors_are_exact() { (result is none) == are_clear_of(first, second, distance) }

  var strip = List<Point>(), low: i128 = 0, high: i128 = 0
  for i, a in first {
    invariant is_along(strip), every b in strip { second.has(b) }
    invariant low == high or every b in second {
      if low - distance <= b.radius < high + distance { strip.has(b) }
    }

    invariant if vectors_are_exact() { are_clear_of(first[..i], second, distance) }

    if not (low <= a.radius < high) {
      (low, high) = (a.radius, a.radius + distance)
      strip = strip_of(second, low - distance, high + distance)
    }

    if find_along(a, strip, distance) is some(b) { return (a, b) }
  }

  none
}

pub spec fn is_along(points: [Point]) -> Bool {
  every j in 0..points.size {
    every i in 0..j { points[i].position <= points[j].position }
  }
}

// Returns the points with radii from `low` up to, but not including, `high`, in order of position.
fn strip_of(points: [Point], low: i128, high: i128) -> List<Point> {
  proved require is_in_order(points), low <= high
  claim is_along(result), every b in result { points.has(b) }
  claim every b in points {
    if low <= b.radius < high { result.has(b) }
  }

  start = points.partition_point(point => point.radius < low)
  var strip = copy points[start..points.partition_point(point => point.radius < high)]
  strip.sort_with((a, b) => a.position < b.position)
  strip
}

// Returns a point of the strip that's less than this distance from `a`.
fn find_along(a: Point, strip: [Point], distance: i128) -> Point? {
  require distance > 0
  proved require is_along(strip)
  claim if vectors_are_exact() {
    match result {
      none => is_clear_of(a, strip, distance)
      some(b) => strip.has(b) and are_near(a, b, distance)
    }
  }

  for j in strip.partition_point(b => b.position <= a.position - distance)..strip.size {
    b = strip[j]
    if b.position - a.position >= distance { break }
    if are_within(a, b, distance) { return b }
  }

  none
}

pub fn are_within(a: Point, b: Point, distance: i128) -> Bool {
  require distance > 0
  claim if vectors_are_exact() { result == are_near(a, b, distance) }

  (across, along) = ((a.radius - b.radius).abs(), (a.position - b.position).abs())
  if across >= distance or along >= distance { return false }
  if distance < 1 << 62 { return across * across + along * along < distance * distance }
  squared = Natural.from_i128(across).square().add(Natural.from_i128(along).square())
  squared.compare(Natural.from_i128(distance).square()) < 0
}
