// Loops whose lengths are whole numbers of one small unit. Nearly every real coil fits, and its
// geometry can then be worked out in machine integers.

import ./coil { CoilError, Loop }
import ./float { Float }
import ./fraction { Fraction }
import ./natural { Natural }
import ./products { vectors_are_exact }
import ./units { amount, lowest_exponent, rescale }

// A length has at most this many bits, so two F64s can hold it with room for a few sums.
pub const length_bits = 100

// A coil's turns add up to less than this, whatever their signs, so that any sum of their products
// is exact in an F64.
pub const max_turns = 1 << 26

// The unit is 2^exponent / scale metres.
pub data Grid { scale: Natural, exponent: Int } where exponent >= lowest_exponent

pub data Point { radius: i128, position: i128, turns: Int }

// Returns the unit that every length of these loops, and the other one, is a multiple of. It checks
// the radii on the way.
pub fn Grid.of(first: [Loop], second: [Loop], other: Fraction?) -> Grid {
  var grid = Grid { scale: Natural.from_u64(1), exponent: float.max_scale }
  for loops in [first, second] {
    for each in loops {
      if each.radius.sign() <= 0 { fail CoilError.radius_not_positive }
      grid.refine(each.radius)
      grid.refine(each.position)
    }
  }

  if other is some(length) { grid.refine(length) }
  grid
}

inline fn Grid.refine(edit self, length: Fraction) {
  if length.sign() == 0 { return }
  @scale.make_multiple_of(length.denominator)
  @exponent = min(@exponent, length.numerator.exponent)
}

// Whether the length is exactly n of this grid's units, and n is short enough.
pub spec fn Grid.measures(self, length: Fraction, n: Int) -> Bool {
  amount(n, @exponent) * length.denominator.value() == length.numerator.value() * @scale.value()
    and n.abs() < 1 << length_bits
}

// Returns the length in units, or none if that has too many bits.
pub inline fn Grid.measure(self, length: Fraction) -> i128? {
  claim if vectors_are_exact() and result is some(n) { @measures(length, n) }

  if length.sign() == 0 { return 0 }
  odd = try @odd_part(length)
  twos = length.numerator.exponent - @exponent
  if twos > length_bits or odd >> (length_bits - twos) != 0 { return none }
  size = odd << twos
  proof if vectors_are_exact() {
    rescale(odd, @exponent, twos)
    prove size == odd * pow2(twos)
    prove size < 1 << length_bits
    prove amount(size, @exponent) * length.denominator.value()
      == length.numerator.magnitude() * @scale.value()
  }

  if length.sign() < 0 { -size } else { size }
}

inline fn Grid.odd_part(self, length: Fraction) -> i128? {
  claim if vectors_are_exact() and result is some(odd) {
    odd >= 0
      and odd * length.denominator.value() == length.numerator.mantissa.value() * @scale.value()
  }

  if @scale.limbs is [scale]
      and length.denominator.limbs is [denominator]
      and length.numerator.mantissa.limbs is [mantissa]
      and mantissa < 1 << 63
      and scale % denominator == 0 {
    return i128(mantissa) * (scale / denominator)
  }

  (factor, remainder) = @scale.div_rem(length.denominator)
  if not remainder.is_zero() { panic("the scale is a multiple of the denominator") }
  length.numerator.mantissa.mul(factor).to_i128()
}

pub spec fn Grid.places(self, given: Loop, point: Point) -> Bool {
  @measures(given.radius, point.radius)
    and @measures(given.position, point.position)
    and point.turns == given.turns
}

// Returns none if the loops don't fit.
pub fn Grid.points(self, loops: [Loop]) -> List<Point>? {
  claim if result is some(found) {
    found.size == loops.size
      and found.sum(point => max(point.turns, -point.turns)) < max_turns
      and if vectors_are_exact() {
        every i, point in found { @places(loops[i], point) }
      } else {
        true
      }
  }

  var points = List<Point>(), turns: i128 = 0
  points.reserve(loops.size)
  for done, each in loops {
    invariant points.size == done, turns == points.sum(point => max(point.turns, -point.turns))

    (radius, position) = (try @measure(each.radius), try @measure(each.position))
    points.push(Point { radius, position, turns: each.turns })
    turns += i128(each.turns).abs()
  }

  if turns < max_turns { points } else { none }
}

pub spec fn is_in_order(points: [Point]) -> Bool {
  every j in 0..points.size {
    every i in 0..j { not comes_before(points[j], points[i]) }
  }
}

pub spec fn is_along(points: [Point]) -> Bool {
  every j in 0..points.size {
    every i in 0..j { points[i].position <= points[j].position }
  }
}

// Orders points by radius, and then by position.
pub fn sorted(take points: List<Point>) -> List<Point> {
  claim is_in_order(result), is_permutation(result, old points)

  // A winding's already are, and sorting would take as much memory again.
  for i in 1..points.size {
    if comes_before(points[i], points[i - 1]) {
      points.sort_with(comes_before)
      break
    }
  }

  points
}

pub fn comes_before(a: Point, b: Point) -> Bool { (a.radius, a.position) < (b.radius, b.position) }
