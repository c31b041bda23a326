// Loops that don't fit a grid. Every length is multiplied by a common denominator to make it a
// Float. A large coil has few different lengths, so each is worked out once, and a loop has only
// their ranks.

import ./coil { CoilError, Loop }
import ./float { Float, all_bits }
import ./fraction { Fraction }
import ./grid { length_bits, max_turns }
import ./natural { Natural }
import ./offset { units_in }

// The radius and the position are indexes into the lists of lengths.
pub data RankedLoop { radius: Size, position: Size, turns: Int }

// Two coils, of which the second is empty for a self-inductance. The lengths are in order.
pub data Ranked {
  radii: List<Float>,
  positions: List<Float>,
  first: List<RankedLoop>,
  second: List<RankedLoop>,
}

pub fn Ranked.of(first: [Loop], second: [Loop], scale: Natural) -> Ranked {
  var seen_radii = Map<Fraction, Size>(), seen_positions = Map<Fraction, Size>()
  var loops = List<RankedLoop>()
  for given in [first, second] {
    for each in given {
      radius = seen_radii.get_or_insert(each.radius, seen_radii.size)
      position = seen_positions.get_or_insert(each.position, seen_positions.size)
      loops.push(RankedLoop { radius, position, turns: each.turns })
    }
  }

  (radii, radius_ranks) = in_order(seen_radii, scale)
  (positions, position_ranks) = in_order(seen_positions, scale)
  for edit each in loops {
    (each.radius, each.position) = (radius_ranks[each.radius], position_ranks[each.position])
  }

  rest = loops.split_off(first.size)
  Ranked { radii, positions, first: loops, second: rest }
}

// Returns the scaled lengths in order, and the rank for each length's number.
fn in_order(numbers: Map<Fraction, Size>, scale: Natural) -> (List<Float>, List<Size>) {
  var lengths = numbers.map((length, number) => (length.scaled_by(scale), number))
  lengths.sort_with((a, b) => a.0.compare(b.0) < 0)
  var ranks = List<Size>.filled(lengths.size, 0)
  for rank, (_, number) in lengths { ranks[number] = rank }
  (lengths.map(entry => entry.0), ranks)
}

// Lengths of this many bits fit a grid two at a time, end to end.
pub const section_bits = length_bits - 2

// Returns a unit that divides every radius, unless the radii or the turns don't fit a grid.
pub fn Ranked.unit(self) -> Float? {
  for loops in [@first[..], @second[..]] {
    if loops.sum(each => i128(each.turns).abs()) >= max_turns { return none }
  }

  longest = try @radii.last()
  var unit = copy longest
  for radius in @radii { unit = try refined(unit, radius, longest) }
  unit
}

// Returns the greatest common divisor of two lengths, unless `longest` would be too many of it.
pub fn refined(unit: Float, length: Float, longest: Float) -> Float? {
  common =
    Float.from_parts(false, length.mantissa.gcd(unit.mantissa), min(unit.exponent, length.exponent))
  if longest.scale() - common.scale() < section_bits { common } else { none }
}

// Returns the radii as whole numbers of a unit that suits them.
pub fn Ranked.radii_in(self, unit: Float) -> List<i128> {
  @radii.map(radius => units_in(radius, unit, section_bits) else panic("the unit suits the radii"))
}

pub fn Ranked.check_none_coincide(self) {
  var places = Map<(Size, Size), Int>()
  for j, b in reverse @second { places[(b.radius, b.position)] = j }
  for i, a in @first {
    if places.get((a.radius, a.position)) is some(j) { fail CoilError.loops_coincide(i, j) }
  }
}

// Refuses the first coil if the wire is too thick for it, or would overlap itself.
pub fn Ranked.check_wire(self, wire_radius: Float) {
  diameter = wire_radius.shift(1)
  too_small = @radii.partition_point(radius => radius.compare(diameter) < 0)
  if @first.find_where(each => each.radius < too_small) is some(i) {
    fail CoilError.wire_too_thick(i)
  }

  var cells = Cells.of(self, diameter)
  for j, b in @first {
    if @first_near(b, cells) is some(i) { fail CoilError.wires_overlap(i, j) }
    cells.add(j, b)
  }
}

// Returns a loop of each coil, whose filaments are less than this distance apart.
pub fn Ranked.find_near(self, distance: Float) -> (Int, Int)? {
  var cells = Cells.of(self, distance)
  for i, a in @first { cells.add(i, a) }
  for j, b in @second {
    if @first_near(b, cells) is some(i) { return (i, j) }
  }

  none
}

// The places of some of the first coil's loops. A loop can only be within the distance of those in
// the cells around it.
data Cells { distance: Float, across: Axis, along: Axis, loops: Map<(Int, Int), List<Size>> }

fn Cells.of(coils: Ranked, distance: Float) -> Cells {
  (across, along) = (Axis.of(coils.radii, distance), Axis.of(coils.positions, distance))
  Cells { distance, across, along, loops: Map() }
}

fn Cells.cell_of(self, a: RankedLoop) -> (Int, Int) {
  (@across.cells[a.radius], @along.cells[a.position])
}

fn Cells.add(edit self, place: Size, a: RankedLoop) {
  @loops.get_or_insert(@cell_of(a), []).push(place)
}

// Returns the first loop in the cells that's within their distance of b.
fn Ranked.first_near(self, b: RankedLoop, cells: Cells) -> Size? {
  (column, row) = cells.cell_of(b)
  var found = List<Size>()
  for around in 0..9 {
    places = cells.loops.get((column + around / 3 - 1, row + around % 3 - 1)) else continue
    for i in places {
      a = @first[i]
      if cells.across.are_near(a.radius, b.radius)
          and cells.along.are_near(a.position, b.position)
          and @are_within(a, b, cells.distance) {
        found.push(i)
      }
    }
  }

  found.min()
}

fn Ranked.are_within(self, a: RankedLoop, b: RankedLoop, distance: Float) -> Bool {
  across = @radii[a.radius].sub(@radii[b.radius], all_bits)
  along = @positions[a.position].sub(@positions[b.position], all_bits)
  squared = across.exact_mul(across).add(along.exact_mul(along), all_bits)
  squared.compare(distance.exact_mul(distance)) < 0
}

// For each rank, the first that's at least a diameter beyond it, and its cell. Lengths that are
// less than a diameter apart are in the same cell or neighboring ones.
data Axis { reaches: List<Size>, cells: List<Int> }

fn Axis.of(lengths: [Float], diameter: Float) -> Axis {
  var axis = Axis { reaches: [], cells: [] }, reach: Size = 0, cell = 0, cell_end: Size = 0
  for rank, length in lengths {
    while lengths.get(reach) is some(next) and next.sub(length, all_bits).compare(diameter) < 0 {
      reach += 1
    }

    if rank == cell_end { (cell, cell_end) = (cell + 1, reach) }
    axis.reaches.push(reach)
    axis.cells.push(cell)
  }

  axis
}

fn Axis.are_near(self, rank: Size, other: Size) -> Bool {
  max(rank, other) < @reaches[min(rank, other)]
}
