// Loops whose lengths are whole numbers of one small unit. Nearly every real coil fits, and its
// geometry can then be worked out in machine integers.

import ./coil { CoilError, Loop }
import ./float { Float }
import ./fraction { Fraction }
import ./natural { Natural }

// A length has at most this many bits, so two F64s can hold it with room for a few sums.
pub const length_bits = 100

// A coil's turns add up to less than this, whatever their signs, so that any sum of their products
// is exact in an F64.
const max_turns = 1 << 26

// The unit is 2^exponent / scale metres.
pub data Grid { scale: Natural, exponent: Int }

pub data Point { radius: i128, position: i128, turns: Int }

// Returns the unit that every length of these loops, and the other one, is a multiple of. It checks
// the radii on the way.
pub fn Grid.of(first: [Loop], second: [Loop], other: Fraction?) -> Grid {
  var grid = Grid { scale: Natural.from_u64(1), exponent: float.max_scale }
  for loops in [first, second] {
    for each in loops {
      if each.radius.sign() <= 0 { fail CoilError.radius_not_positive }
      grid.refine(each.radius)
      grid.refine(each.position)
    }
  }

  if other is some(length) { grid.refine(length) }
  grid
}

inline fn Grid.refine(edit self, length: Fraction) {
  if length.sign() == 0 { return }
  @scale.make_multiple_of(length.denominator)
  @exponent = min(@exponent, length.numerator.exponent)
}

// Returns the length in units, or none if that has too many bits.
pub inline fn Grid.measure(self, length: Fraction) -> i128? {
  if length.sign() == 0 { return 0 }
  odd = try @odd_part(length)
  twos = length.numerator.exponent - @exponent
  if twos > length_bits or odd >> (length_bits - twos) != 0 { return none }
  if length.sign() < 0 { -(odd << twos) } else { odd << twos }
}

inline fn Grid.odd_part(self, length: Fraction) -> i128? {
  if @scale.limbs is [scale]
      and length.denominator.limbs is [denominator]
      and length.numerator.mantissa.limbs is [mantissa]
      and mantissa < 1 << 63 {
    return i128(mantissa) * (scale / denominator)
  }

  length.numerator.mantissa.mul(@scale.div_rem(length.denominator).0).to_i128()
}

// Returns none if the loops don't fit.
pub fn Grid.points(self, loops: [Loop]) -> List<Point>? {
  var points = List<Point>(), turns: i128 = 0
  points.reserve(loops.size)
  for each in loops {
    (radius, position) = (try @measure(each.radius), try @measure(each.position))
    points.push(Point { radius, position, turns: each.turns })
    turns += i128(each.turns).abs()
  }

  if turns < max_turns { points } else { none }
}

// Orders points by radius, and then by position.
pub fn sorted(take points: List<Point>) -> List<Point> {
  // A winding's already are, and sorting would take as much memory again.
  for i in 1..points.size {
    if comes_before(points[i], points[i - 1]) {
      points.sort_with(comes_before)
      break
    }
  }

  points
}

fn comes_before(a: Point, b: Point) -> Bool { (a.radius, a.position) < (b.radius, b.position) }

// Whether any point is in both lists, which are sorted.
pub fn any_coincide(first: [Point], second: [Point]) -> Bool {
  var at: Size = 0
  for a in first {
    while second.get(at) is some(b) and not comes_before(a, b) {
      if coincide(a, b) { return true }
      at += 1
    }
  }

  false
}

pub fn coincide(a: Point, b: Point) -> Bool { a.radius == b.radius and a.position == b.position }

// Whether any two of the sorted points are less than this distance apart.
//
// It takes a strip of radii at a time, along with those that are near enough beyond it, and
// compares each point with the next few along the axis. Only a few can be that near without being
// too near.
pub fn any_within(points: [Point], distance: i128) -> Bool {
  require distance > 0

  var rest = points, strip = List<Point>()
  while rest.first() is some(first) {
    size = rest.partition_point(point => point.radius < first.radius + distance)
    reach = rest[size - 1].radius + distance
    strip.clear()
    strip.extend(rest[..rest.partition_point(point => point.radius < reach)])
    strip.sort_with((a, b) => a.position < b.position)
    for i, a in strip {
      for b in strip[i + 1..] {
        if b.position - a.position >= distance { break }
        if are_within(a, b, distance) { return true }
      }
    }

    rest = rest[size..]
  }

  false
}

pub fn are_within(a: Point, b: Point, distance: i128) -> Bool {
  (across, along) = ((a.radius - b.radius).abs(), (a.position - b.position).abs())
  if across >= distance or along >= distance { return false }
  if distance < 1 << 62 { return across * across + along * along < distance * distance }
  squared = Natural.from_i128(across).square().add(Natural.from_i128(along).square())
  squared.compare(Natural.from_i128(distance).square()) < 0
}
