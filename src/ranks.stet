// Loops that don't fit a grid. Every length is multiplied by a common denominator to make it a
// Float. A large coil has few different lengths, so each is worked out once, and a loop has only
// their ranks.

import ./coil { Loop }
import ./float { Float }
import ./fraction { Fraction }
import ./grid { length_bits, max_turns }
import ./natural { Natural }
import ./offset { units_in }

// The radius and the position are indexes into the lists of lengths.
pub data RankedLoop { radius: Size, position: Size, turns: Int }

// Two coils, of which the second is empty for a self-inductance. The lengths are in order, and
// have been multiplied by the scale.
pub data Ranked {
  scale: Natural,
  radii: List<Float>,
  positions: List<Float>,
  first: List<RankedLoop>,
  second: List<RankedLoop>,
}

pub fn Ranked.of(first: [Loop], second: [Loop], scale: Natural) -> Ranked {
  var seen_radii = Map<Fraction, Size>(), seen_positions = Map<Fraction, Size>()
  var loops = List<RankedLoop>()
  for given in [first, second] {
    for each in given {
      radius = seen_radii.get_or_insert(each.radius, seen_radii.size)
      position = seen_positions.get_or_insert(each.position, seen_positions.size)
      loops.push(RankedLoop { radius, position, turns: each.turns })
    }
  }

  (radii, radius_ranks) = in_order(seen_radii, scale)
  (positions, position_ranks) = in_order(seen_positions, scale)
  for edit each in loops {
    (each.radius, each.position) = (radius_ranks[each.radius], position_ranks[each.position])
  }

  rest = loops.split_off(first.size)
  Ranked { scale, radii, positions, first: loops, second: rest }
}

// Returns the scaled lengths in order, and the rank for each length's number.
fn in_order(numbers: Map<Fraction, Size>, scale: Natural) -> (List<Float>, List<Size>) {
  var lengths = numbers.map((length, number) => (length.scaled_by(scale), number))
  lengths.sort_with((a, b) => a.0.compare(b.0) < 0)
  var ranks = List<Size>.filled(lengths.size, 0)
  for rank, (_, number) in lengths { ranks[number] = rank }
  (lengths.map(entry => entry.0), ranks)
}

// Lengths of this many bits fit a grid two at a time, end to end.
pub const section_bits = length_bits - 2

// Returns a unit that divides every radius, unless the radii or the turns don't fit a grid.
pub fn Ranked.unit(self) -> Float? {
  for loops in [@first[..], @second[..]] {
    if loops.sum(each => i128(each.turns).abs()) >= max_turns { return none }
  }

  longest = try @radii.last()
  var unit = copy longest
  for radius in @radii { unit = try refined(unit, radius, longest) }
  unit
}

// Returns the greatest common divisor of two lengths, unless `longest` would be too many of it.
pub fn refined(unit: Float, length: Float, longest: Float) -> Float? {
  common =
    Float.from_parts(false, length.mantissa.gcd(unit.mantissa), min(unit.exponent, length.exponent))
  if longest.scale() - common.scale() < section_bits { common } else { none }
}

// Returns the radii as whole numbers of a unit that suits them.
pub fn Ranked.radii_in(self, unit: Float) -> List<i128> {
  @radii.map(radius => units_in(radius, unit, section_bits) else panic("the unit suits the radii"))
}
