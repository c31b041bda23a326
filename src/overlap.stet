// Two coils that both have wires can't be in the same place. If they were, the formulas would
// couple them more tightly than any real coils can be.

import ./coil { Coil, Loop, Wire }
import ./fraction { Fraction }
import ./grid { Grid, Point }
import ./near_points { are_clear_of, clear_in_any_order, find_near_points }
import ./near_ranks { find_near_ranks }
import ./near_sheets { find_near_sheet }
import ./products { vectors_are_exact }
import ./ranks { Ranked }

// A part of each coil that overlaps the other. The numbers are places in the coils' lists, with the
// first coil's first.
pub type OverlapError = two_loops(Int, Int) | loop_and_sheet(Int, Int) | sheet_and_loop(Int, Int)

OverlapError is Shown {
  fn text(self) -> Text {
    (ours, theirs) = match self {
      :two_loops(i, j) => ("loop {i}", "loop {j}")
      :loop_and_sheet(i, j) => ("loop {i}", "sheet {j}")
      :sheet_and_loop(i, j) => ("sheet {i}", "loop {j}")
    }

    "{ours} of the first coil overlaps {theirs} of the second"
  }
}

// Each coil has a self-inductance, so one with no wire has no loops.
pub fn check(first: Coil, second: Coil, first_wire: Wire?, second_wire: Wire?) {
  // Coils are accepted only if each wire was searched for, and found clear of the other coil.
  claim if succeeds and first_wire is some(a) and second_wire is some(b) {
    a.radius.add(b.radius) returns reach
      and find_loops(first.loops, second.loops, reach) returned none
  }

  claim if succeeds and first_wire is some(wire) {
    find_near_sheet(second.sheets, first.loops, wire.radius) returned none
  }

  claim if succeeds and second_wire is some(wire) {
    find_near_sheet(first.sheets, second.loops, wire.radius) returned none
  }

  if first_wire is some(a)
      and second_wire is some(b)
      and find_loops(first.loops, second.loops, a.radius.add(b.radius)) is some((i, j)) {
    fail OverlapError.two_loops(i, j)
  }

  if first_wire is some(wire)
      and find_near_sheet(second.sheets, first.loops, wire.radius) is some((j, i)) {
    fail OverlapError.loop_and_sheet(i, j)
  }

  if second_wire is some(wire)
      and find_near_sheet(first.sheets, second.loops, wire.radius) is some((i, j)) {
    fail OverlapError.sheet_and_loop(i, j)
  }
}

// Returns a loop from each list, whose filaments are less than this distance apart.
fn find_loops(first: [Loop], second: [Loop], distance: Fraction) -> (Int, Int)? {
  // On a grid, two are found just when there are any.
  claim if succeeds
      and vectors_are_exact()
      and Grid.of(first, second, distance) returns unit
      and unit.measure(distance) returns some(reach)
      and unit.points(first) returns some(these)
      and unit.points(second) returns some(those) {
    (result is none) == are_clear_of(these, those, reach)
  }

  if first.is_empty() or second.is_empty() { return none }
  unit = Grid.of(first, second, distance)
  if unit.measure(distance) is some(reach)
      and unit.points(first) is some(these)
      and unit.points(second) is some(those) {
    spec (given_first, given_second) = (these, those)
    (ours, theirs) = (grid.sorted(these), grid.sorted(those))
    proof clear_in_any_order(ours, theirs, given_first, given_second, reach)
    (a, b) = try find_near_points(ours, theirs, reach)
    return (place_of(a, unit, first), place_of(b, unit, second))
  }

  find_near_ranks(Ranked.of(first, second, unit.scale), distance.scaled_by(unit.scale))
}

// A refusal names loops by their places, which sorting has lost.
fn place_of(point: Point, unit: Grid, loops: [Loop]) -> Int {
  unit.points(loops)?.find(point) else panic("it's one of them")
}
