// Searches for loops that are near each other, where they don't fit a grid.

import ./float { Float, all_bits }
import ./ranks { Ranked, RankedLoop }

// Returns the first coil's first loop that's less than this distance from an earlier one, after the
// first such earlier one.
pub fn first_crowded_rank(coil: Ranked, distance: Float) -> (Int, Int)? {
  var cells = Cells.of(coil, distance)
  for j, b in coil.first {
    if first_near(coil, b, cells) is some(i) { return (i, j) }
    cells.add(j, b)
  }

  none
}

// Returns a loop of each coil, whose filaments are less than this distance apart.
pub fn find_near_ranks(coils: Ranked, distance: Float) -> (Int, Int)? {
  var cells = Cells.of(coils, distance)
  for i, a in coils.first { cells.add(i, a) }
  for j, b in coils.second {
    if first_near(coils, b, cells) is some(i) { return (i, j) }
  }

  none
}

// The places of some of the first coil's loops. A loop can only be within the distance of those in
// the cells around it.
data Cells { distance: Float, across: Axis, along: Axis, loops: Map<(Int, Int), List<Size>> }

fn Cells.of(coils: Ranked, distance: Float) -> Cells {
  (across, along) = (Axis.of(coils.radii, distance), Axis.of(coils.positions, distance))
  Cells { distance, across, along, loops: Map() }
}

fn Cells.cell_of(self, a: RankedLoop) -> (Int, Int) {
  (@across.cells[a.radius], @along.cells[a.position])
}

fn Cells.add(edit self, place: Size, a: RankedLoop) {
  @loops.get_or_insert(@cell_of(a), []).push(place)
}

// Returns the first loop in the cells that's within their distance of b.
fn first_near(coils: Ranked, b: RankedLoop, cells: Cells) -> Size? {
  (column, row) = cells.cell_of(b)
  var found = List<Size>()
  for around in 0..9 {
    places = cells.loops.get((column + around / 3 - 1, row + around % 3 - 1)) else continue
    for i in places {
      a = coils.first[i]
      if cells.across.are_near(a.radius, b.radius)
          and cells.along.are_near(a.position, b.position)
          and are_within(coils, a, b, cells.distance) {
        found.push(i)
      }
    }
  }

  found.min()
}

fn are_within(coils: Ranked, a: RankedLoop, b: RankedLoop, distance: Float) -> Bool {
  across = coils.radii[a.radius].sub(coils.radii[b.radius], all_bits)
  along = coils.positions[a.position].sub(coils.positions[b.position], all_bits)
  squared = across.exact_mul(across).add(along.exact_mul(along), all_bits)
  squared.compare(distance.exact_mul(distance)) < 0
}

// For each rank, the first that's at least the distance beyond it, and its cell. Lengths that are
// less than the distance apart are in the same cell or neighboring ones.
data Axis { reaches: List<Size>, cells: List<Int> }

fn Axis.of(lengths: [Float], distance: Float) -> Axis {
  var axis = Axis { reaches: [], cells: [] }, reach: Size = 0, cell = 0, cell_end: Size = 0
  for rank, length in lengths {
    while lengths.get(reach) is some(next) and next.sub(length, all_bits).compare(distance) < 0 {
      reach += 1
    }

    if rank == cell_end { (cell, cell_end) = (cell + 1, reach) }
    axis.reaches.push(reach)
    axis.cells.push(cell)
  }

  axis
}

fn Axis.are_near(self, rank: Size, other: Size) -> Bool {
  max(rank, other) < @reaches[min(rank, other)]
}
