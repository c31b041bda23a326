// Coils that would fit a grid, but for where their windings start. Their loops are split into
// sections, in each of which they're whole units apart. Any two sections are then a job on a grid,
// with an exact offset between their origins.

import ./batches { Batched }
import ./errors { MathError }
import ./float { Float, all_bits }
import ./grid { Point }
import ./length { Length }
import ./merging { Cost }
import ./natural { Natural }
import ./offset { Offset, divided, units_in }
import ./pairs { Pairs }
import ./ranks { Ranked, RankedLoop, refined, section_bits }
import ./room { room_for }

// The terms' lengths are multiples of the unit, which is a length that's multiplied by the scale.
pub type Sections {
  pub readonly scale: Natural,
  pub readonly unit: Float,
  sections: List<Section>,
  is_one_coil: Bool,
}

pub fn Sections.size(self) -> Size { @sections.size }

// Each coil's points, whose positions count up from the origin.
data Section { origin: Float, first: List<Point> = [], second: List<Point> = [] }

// Terms of different sections aren't merged, so what would have cancelled takes width instead.
// Within 2^2000 units, that's well inside the default limit.
const max_span_bits = 2000

// Where each section starts. For each rank of position, `places` has its section, and how many
// units it is along that.
pub data Split { unit: Float, origins: List<Float>, places: List<(Size, i128)> }

// Returns none if the loops span too much, or need more than `most` sections.
pub fn Split.of(coils: Ranked, unit_of_radii: Float, most: Int) -> Split? {
  unit = finer_unit(unit_of_radii, coils)
  lowest = try coils.positions.first()
  if (try coils.positions.last()).sub(lowest, 1).scale() - unit.scale() > max_span_bits {
    return none
  }

  // Positions are whole units apart just if they leave the same remainder.
  var origins = List<Float>(), latest = Map<Float, Size>(), places = List<(Size, i128)>()
  for position in coils.positions {
    (_, remainder) = divided(position.sub(lowest, all_bits), unit)
    if latest.get(remainder) is some(i)
        and units_in(position.sub(origins[i], all_bits), unit, section_bits) is some(along) {
      places.push((i, along))
    } else {
      if origins.size >= most { return none }
      latest[remainder] = origins.size
      places.push((origins.size, 0))
      origins.push(position)
    }
  }

  Split { unit, origins, places }
}

pub fn Sections.of(coils: Ranked, split: Split, is_one_coil: Bool) -> Sections {
  (radii, places) = (coils.radii_in(split.unit), split.places[..])
  var sections = split.origins.map(origin => Section { origin })
  for each in coils.first {
    sections[places[each.position].0].first.push(point_of(each, radii, places))
  }

  for each in coils.second {
    sections[places[each.position].0].second.push(point_of(each, radii, places))
  }

  for edit section in sections {
    section.first = grid.sorted(section.first.filter(point => point.turns != 0))
    section.second = grid.sorted(section.second.filter(point => point.turns != 0))
  }

  Sections { scale: coils.scale, unit: split.unit, sections, is_one_coil }
}

fn point_of(given: RankedLoop, radii: [i128], places: [(Size, i128)]) -> Point {
  Point { radius: radii[given.radius], position: places[given.position].1, turns: given.turns }
}

// Refines the radii's unit to divide as many gaps between loops as it can.
fn finer_unit(take unit: Float, coils: Ranked) -> Float {
  var longest = copy coils.radii[coils.radii.size - 1]
  for (gap, count) in commonest_gaps(coils) {
    reach = longest.add(gap.exact_mul(Float.from_int(min(count, coils.positions.size))), 32, :up)
    if refined(unit, gap, reach) is some(finer) { (unit, longest) = (finer, reach) }
  }

  unit
}

// Returns the gaps from each loop to the next, and how often each occurs. A winding's pitch then
// comes before the gap to another's start.
fn commonest_gaps(coils: Ranked) -> List<(Float, Int)> {
  var steps = Map<(Size, Size), Int>(), counts = Map<Float, Int>()
  loops = coils.first + coils.second
  for i in 1..loops.size {
    (a, b) = (loops[i - 1].position, loops[i].position)
    if a != b { steps.increment((min(a, b), max(a, b))) }
  }

  for (low, high), count in steps {
    counts.get_or_insert(coils.positions[high].sub(coils.positions[low], all_bits), 0) += count
  }

  var gaps = counts.into_list()
  gaps.sort_by(((gap, count)) => (-count, gap.scale()))
  gaps
}

pub Sections is Batched {
  // Threads count their shares at once, which large sections would take too much memory for.
  fn shares(self) -> Size {
    sizes = @sections.map(section => section.first.size + section.second.size)
    if 8 * (sizes.max() else 0) <= sizes.sum() { sizes.size } else { 1 }
  }

  fn each<E>(self, share: Size, cost: Cost, visit: fn(Pairs, Offset?) fails E | MathError)
      fails E | MathError {
    for i in share..@sections.size by @shares() { @each_with_earlier(i, cost, visit) }
  }
}

// Visits the pairs within a section, and between it and those before it.
fn Sections.each_with_earlier<E>(
  self,
  i: Size,
  cost: Cost,
  visit: fn(Pairs, Offset?) fails E | MathError,
) {
  a = @sections[i]
  if @is_one_coil {
    last = Pairs.batches_within(
      grid.sorted(a.first),
      room_for(a.first.size),
      cost,
      batch => visit(batch, none),
    )
    visit(last, none)

    // Each of a pair links the other, so the pair counts twice.
    doubled = a.first.map(point => Point { ..point, turns: 2 * point.turns })
    for b in @sections[..i] {
      @each_across(b.first, doubled, a.origin.sub(b.origin, all_bits), cost, visit)
    }
  } else {
    each_between(a.first, a.second, none, cost, visit)
    for b in @sections[..i] {
      gap = a.origin.sub(b.origin, all_bits)
      @each_across(b.first, a.second, gap, cost, visit)
      @each_across(b.second, a.first, gap, cost, visit)
    }
  }
}

// Visits the pairs between two sections, of which the second has its origin `gap` further along.
fn Sections.each_across<E>(
  self,
  behind: [Point],
  ahead: [Point],
  gap: Float,
  cost: Cost,
  visit: fn(Pairs, Offset?) fails E | MathError,
) {
  // A grid merges a distance with its negative, which the offset makes different. So the points
  // ahead are moved past all those behind, and the offset takes that back.
  lead = behind.max_by(point => point.position)?.position else return
  if ahead.is_empty() { return }
  moved = ahead.map(point => Point { ..point, position: point.position + lead })
  offset = Offset.of(gap, @unit)
  whole = offset.whole.sub(Length.of(lead))
  each_between(behind, moved, Offset { ..offset, whole }, cost, visit)
}

fn each_between<E>(
  first: [Point],
  second: [Point],
  offset: Offset?,
  cost: Cost,
  visit: fn(Pairs, Offset?) fails E | MathError,
) {
  room = room_for(max(first.size, second.size))
  last = Pairs.batches_between(
    grid.sorted(first),
    grid.sorted(second),
    room,
    cost,
    batch => visit(batch, offset),
  )
  visit(last, offset)
}
