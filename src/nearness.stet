// Every refusal of parts that are too near each other. The searches are in near_points.stet for
// loops on a grid, near_ranks.stet for other loops, and near_sheets.stet for sheets.

import ./coil { Coil, CoilError, Loop, OverlapError, SheetError, Wire }
import ./float { Float }
import ./fraction { Fraction }
import ./grid { Grid, Point, is_in_order }
import ./near_points {
  any_coincide, any_within, are_apart, are_clear_of, are_within, clear_in_any_order,
  find_near_points, share_a_place,
}
import ./near_ranks { find_near_ranks, first_crowded_rank }
import ./near_sheets { find_near_sheet }
import ./products { vectors_are_exact }
import ./ranks { Ranked }

// A coil on a grid. The searches need its points sorted, but a refusal names loops by their places
// in the caller's list. Refusals are rare, so that order isn't kept, and is measured again for one.
pub data Placed { unit: read Grid, loops: [Loop], sorted: List<Point> }

fn Placed.as_given(self) -> List<Point> { @unit.points(@loops) else panic("they fitted before") }

fn Placed.place_of(self, point: Point) -> Int {
  @as_given().find(point) else panic("it's one of them")
}

// Loops of two coils mustn't coincide, since their mutual inductance would be infinite.
pub fn check_coupling_on_grid(first: Placed, second: Placed) {
  proved require is_in_order(first.sorted), is_in_order(second.sorted)
  claim fails == share_a_place(first.sorted, second.sorted)

  if not any_coincide(first.sorted, second.sorted) { return }
  check_none_coincide(first.as_given(), second.as_given(), point => (point.radius, point.position))
  panic("two loops coincide")
}

pub fn check_coupling_off_grid(coils: Ranked) {
  check_none_coincide(coils.first, coils.second, each => (each.radius, each.position))
}

fn check_none_coincide<T, Spot: Key + Plain>(first: [T], second: [T], spot_of: fn(T) -> Spot) {
  var places = Map<Spot, Int>()
  for j, b in reverse second { places[spot_of(b)] = j }
  for i, a in first {
    if places.get(spot_of(a)) is some(j) { fail CoilError.loops_coincide(i, j) }
  }
}

// A thin ring's formula is too small for thick wire, and could make the inductance negative. The
// points are in the caller's order.
pub fn check_thickness_on_grid(points: [Point], diameter: i128) {
  claim succeeds == points.all(point => point.radius >= diameter)

  if points.find_where(point => point.radius < diameter) is some(i) {
    fail CoilError.wire_too_thick(i)
  }
}

pub fn check_thickness_off_grid(coil: Ranked, diameter: Float) {
  too_small = coil.radii.partition_point(radius => radius.compare(diameter) < 0)
  if coil.first.find_where(each => each.radius < too_small) is some(i) {
    fail CoilError.wire_too_thick(i)
  }
}

// A coil's wires may touch. If they overlapped, the formulas could even give a negative inductance.
pub fn check_wires_on_grid(coil: Placed, diameter: i128) {
  require diameter > 0
  proved require is_in_order(coil.sorted)
  claim if vectors_are_exact() { succeeds == are_apart(coil.sorted, diameter) }

  if not any_within(coil.sorted, diameter) { return }

  // The first loop that overlaps an earlier one is found by halving.
  points = coil.as_given()
  j = points.size.partition_point(
    last => not any_within(grid.sorted(copy points[..=last]), diameter)
  )
  earlier = points[..j].find_where(a => are_within(a, points[j], diameter))
  fail CoilError.wires_overlap(earlier else panic("two wires overlap"), j)
}

pub fn check_wires_off_grid(coil: Ranked, diameter: Float) {
  if first_crowded_rank(coil, diameter) is some((i, j)) { fail CoilError.wires_overlap(i, j) }
}

// Within one coil, a sheet has to keep as far from a loop as another loop does. If it came nearer,
// the formulas could give a negative inductance.
pub fn check_sheets(coil: Coil, wire: Wire) {
  claim if succeeds { find_near_sheet(coil.sheets, coil.loops, _) returned none }

  if find_near_sheet(coil.sheets, coil.loops, wire.radius.add(wire.radius)) is some((i, j)) {
    fail SheetError.too_near(i, j)
  }
}

// Two coils that both have wires can't be in the same place. If they were, the formulas would
// couple them more tightly than any real coils can be.
//
// Each coil has a self-inductance, so one with no wire has no loops.
pub fn check_two_coils(first: Coil, second: Coil, first_wire: Wire?, second_wire: Wire?) {
  // Coils are accepted only if each wire was searched for, and found clear of the other coil.
  claim if succeeds and first_wire is some(a) and second_wire is some(b) {
    a.radius.add(b.radius) returns reach
      and find_near_loops(first.loops, second.loops, reach) returned none
  }

  claim if succeeds and first_wire is some(wire) {
    find_near_sheet(second.sheets, first.loops, wire.radius) returned none
  }

  claim if succeeds and second_wire is some(wire) {
    find_near_sheet(first.sheets, second.loops, wire.radius) returned none
  }

  if first_wire is some(a)
      and second_wire is some(b)
      and find_near_loops(first.loops, second.loops, a.radius.add(b.radius)) is some((i, j)) {
    fail OverlapError.two_loops(i, j)
  }

  if first_wire is some(wire)
      and find_near_sheet(second.sheets, first.loops, wire.radius) is some((j, i)) {
    fail OverlapError.loop_and_sheet(i, j)
  }

  if second_wire is some(wire)
      and find_near_sheet(first.sheets, second.loops, wire.radius) is some((i, j)) {
    fail OverlapError.sheet_and_loop(i, j)
  }
}

// Returns a loop from each list, whose filaments are less than this distance apart.
fn find_near_loops(first: [Loop], second: [Loop], distance: Fraction) -> (Int, Int)? {
  // On a grid, two are found just when there are any.
  claim if succeeds
      and vectors_are_exact()
      and Grid.of(first, second, distance) returns unit
      and unit.measure(distance) returns some(reach)
      and unit.points(first) returns some(these)
      and unit.points(second) returns some(those) {
    (result is none) == are_clear_of(these, those, reach)
  }

  if first.is_empty() or second.is_empty() { return none }
  unit = Grid.of(first, second, distance)
  if unit.measure(distance) is some(reach)
      and unit.points(first) is some(these)
      and unit.points(second) is some(those) {
    spec (given_first, given_second) = (these, those)
    ours = Placed { unit, loops: first, sorted: grid.sorted(these) }
    theirs = Placed { unit, loops: second, sorted: grid.sorted(those) }
    proof clear_in_any_order(ours.sorted, theirs.sorted, given_first, given_second, reach)
    (a, b) = try find_near_points(ours.sorted, theirs.sorted, reach)
    return (ours.place_of(a), theirs.place_of(b))
  }

  find_near_ranks(Ranked.of(first, second, unit.scale), distance.scaled_by(unit.scale))
}
