// Coils that would fit a grid, but for where their windings start. Their loops are split into
// sections, in each of which they're whole units apart. Any two sections are then a job on a grid,
// with an exact offset between their origins.

import ./batches { Batched }
import ./errors { MathError }
import ./float { Float, all_bits }
import ./fraction { Fraction }
import ./grid { Point, length_bits, max_turns }
import ./offset { Offset }
import ./pairs { Length, Pairs, room_for }
import ./ranks { Ranked, RankedLoop }
import ./regularity { Cost }

// The terms' lengths are multiples of the unit.
pub type Sections { pub readonly unit: Float, sections: List<Section>, is_one_coil: Bool }

// Each coil's points, whose positions count up from the origin.
data Section { origin: Float, first: List<Point> = [], second: List<Point> = [] }

// Two sections of this many bits fit a grid end to end.
const section_bits = length_bits - 2

// Terms of different sections aren't merged, so what would have cancelled takes width instead.
// Within 2^2000 units, that's well inside the default limit.
const max_span_bits = 2000

// Returns none if the loops have no unit, or would need too many sections to gain anything.
pub fn Sections.of(coils: Ranked, is_one_coil: Bool) -> Sections? {
  for loops in [coils.first[..], coils.second[..]] {
    if loops.sum(each => i128(each.turns).abs()) >= max_turns { return none }
  }

  unit = try unit_for(coils)
  lowest = try coils.positions.first()
  if (try coils.positions.last()).sub(lowest, 1).scale() - unit.scale() > max_span_bits {
    return none
  }

  // Positions are whole units apart just if they leave the same remainder.
  var sections = List<Section>(), latest = Map<Float, Size>(), places = List<(Size, i128)>()
  for position in coils.positions {
    (_, remainder) = divided(position.sub(lowest, all_bits), unit)
    if latest.get(remainder) is some(i)
        and units_in(position.sub(sections[i].origin, all_bits), unit) is some(along) {
      places.push((i, along))
    } else {
      if sections.size >= max(8, coils.positions.size / 8) { return none }
      latest[remainder] = sections.size
      places.push((sections.size, 0))
      sections.push(Section { origin: position })
    }
  }

  radii = coils.radii.map(radius => units_in(radius, unit) else panic("the unit suits the radii"))
  for each in coils.first {
    sections[places[each.position].0].first.push(point_of(each, radii, places))
  }

  for each in coils.second {
    sections[places[each.position].0].second.push(point_of(each, radii, places))
  }

  for edit section in sections {
    section.first = grid.sorted(section.first.filter(point => point.turns != 0))
    section.second = grid.sorted(section.second.filter(point => point.turns != 0))
  }

  Sections { unit, sections, is_one_coil }
}

fn point_of(given: RankedLoop, radii: [i128], places: [(Size, i128)]) -> Point {
  Point { radius: radii[given.radius], position: places[given.position].1, turns: given.turns }
}

// Returns a unit that divides every radius, and as many gaps between loops as it can.
fn unit_for(coils: Ranked) -> Float? {
  var unit = copy try coils.radii.last()
  var longest = copy unit
  for radius in coils.radii { unit = try refined(unit, radius, longest) }
  for (gap, count) in commonest_gaps(coils) {
    reach = longest.add(gap.exact_mul(Float.from_int(min(count, coils.positions.size))), 32, :up)
    if refined(unit, gap, reach) is some(finer) { (unit, longest) = (finer, reach) }
  }

  unit
}

// Returns the greatest common divisor of two lengths, unless `longest` would be too many of it.
fn refined(unit: Float, length: Float, longest: Float) -> Float? {
  common =
    Float.from_parts(false, length.mantissa.gcd(unit.mantissa), min(unit.exponent, length.exponent))
  if longest.scale() - common.scale() < section_bits { common } else { none }
}

// Returns the gaps from each loop to the next, and how often each occurs. A winding's pitch then
// comes before the gap to another's start.
fn commonest_gaps(coils: Ranked) -> List<(Float, Int)> {
  var steps = Map<(Size, Size), Int>(), counts = Map<Float, Int>()
  loops = coils.first + coils.second
  for i in 1..loops.size {
    (a, b) = (loops[i - 1].position, loops[i].position)
    if a != b { steps.increment((min(a, b), max(a, b))) }
  }

  for (low, high), count in steps {
    counts.get_or_insert(coils.positions[high].sub(coils.positions[low], all_bits), 0) += count
  }

  var gaps = counts.into_list()
  gaps.sort_by(((gap, count)) => (-count, gap.scale()))
  gaps
}

// Returns how many whole units a length has, and what's left.
fn divided(length: Float, unit: Float) -> (Float, Float) {
  require length.sign() >= 0

  if length.compare(unit) < 0 { return (Float.zero(), length) }
  lowest = min(length.exponent, unit.exponent)
  (quotient, remainder) = length.in_units_of(lowest).div_rem(unit.in_units_of(lowest))
  (Float.from_natural(quotient), Float.from_parts(false, remainder, lowest))
}

// Returns none if there are more whole units than a section can have.
fn units_in(length: Float, unit: Float) -> i128? {
  (whole, _) = divided(length, unit)
  if whole.scale() > section_bits { none } else { whole.in_units_of(0).to_i128() }
}

pub Sections is Batched {
  fn each(self, cost: Cost, visit: fn(Pairs, Offset?) fails MathError) fails MathError {
    for i, a in @sections {
      if @is_one_coil {
        last = Pairs.batches_within(
          grid.sorted(a.first),
          room_for(a.first.size),
          cost,
          batch => visit(batch, none),
        )
        visit(last, none)

        // Each of a pair links the other, so the pair counts twice.
        doubled = a.first.map(point => Point { ..point, turns: 2 * point.turns })
        for b in @sections[..i] {
          @each_across(b.first, doubled, a.origin.sub(b.origin, all_bits), cost, visit)
        }
      } else {
        each_between(a.first, a.second, none, cost, visit)
        for b in @sections[..i] {
          gap = a.origin.sub(b.origin, all_bits)
          @each_across(b.first, a.second, gap, cost, visit)
          @each_across(b.second, a.first, gap, cost, visit)
        }
      }
    }
  }
}

// Visits the pairs between two sections, of which the second has its origin `gap` further along.
fn Sections.each_across(
  self,
  behind: [Point],
  ahead: [Point],
  gap: Float,
  cost: Cost,
  visit: fn(Pairs, Offset?) fails MathError,
) {
  // A grid merges a distance with its negative, which the offset makes different. So the points
  // ahead are moved past all those behind, and the offset takes that back.
  lead = behind.max_by(point => point.position)?.position else return
  if ahead.is_empty() { return }
  moved = ahead.map(point => Point { ..point, position: point.position + lead })

  // This is the nearest whole number of units. A gap with too many is left all in the rest.
  is_past_half = divided(gap, @unit).1.shift(1).compare(@unit) > 0
  whole = units_in(gap, @unit).map(below => below + Int(is_past_half)) else 0
  rest = gap.sub(@unit.exact_mul(Float.from_i128(whole)), all_bits)
  offset = Offset {
    whole: Length.of(whole - lead),
    rest: Fraction.from_float(rest).div(Fraction.from_float(@unit)),
  }

  each_between(behind, moved, offset, cost, visit)
}

fn each_between(
  first: [Point],
  second: [Point],
  offset: Offset?,
  cost: Cost,
  visit: fn(Pairs, Offset?) fails MathError,
) {
  room = room_for(max(first.size, second.size))
  last = Pairs.batches_between(
    grid.sorted(first),
    grid.sorted(second),
    room,
    cost,
    batch => visit(batch, offset),
  )
  visit(last, offset)
}
