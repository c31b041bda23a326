// The terms of a job's loops, and the choice of how they're arranged.
//
// The geometry is worked out exactly, once, and pairs of loops with the same spacing become one
// term. A winding of n turns then needs about n elliptic integrals and not n², and terms that
// cancel by symmetry vanish. The arrangement never changes an inductance's value. How its terms are
// then added up is for linkages.stet to choose.

import ./batches { Batches }
import ./coil { CoilError, Loop, Wire }
import ./couplings { Couplings }
import ./float { Float }
import ./grid { Grid, Point, is_in_order }
import ./near_points { apart_in_any_order, are_apart, share_a_place }
import ./nearness { Placed }
import ./pairs { Separation }
import ./products { vectors_are_exact }
import ./ranks { Ranked }
import ./rings { Rings, rings_of }
import ./sections { Sections, Split }

pub type Arrangement =
  // Every length is a whole number of the grid's units. Nearly every real coil is like this.
  | on_grid(Grid, Batches)
  // The loops would fit a grid, but for where a few windings start.
  | in_sections(Sections)
  // Any loops at all can be arranged by the exact distances between their layers.
  | in_couplings(Couplings)

pub data LoopTerms {
  arrangement: Arrangement,
  // The same pairs, for a sum to try first if its terms are cheap.
  shortcut: Sections? = none,
  // Only a self-inductance has these. Their lengths are in the arrangement's units.
  rings: Rings? = none,
}

pub fn LoopTerms.between(first: [Loop], second: [Loop]) -> LoopTerms {
  // On a grid, coils are refused just when two loops coincide. Otherwise each pair is counted once.
  claim if Grid.of(first, second, none) returns unit
      and unit.points(first) returns some(these)
      and unit.points(second) returns some(those) {
    fails == share_a_place(these, those)
      and (fails
        or (result.arrangement is :on_grid(used, pairs)
          and used == unit
          and pairs is not :of_coil(_)
          and every at: Separation { pairs.weight_at(at) == at.weight_between(these, those) }))
  }

  unit = Grid.of(first, second, none)
  if unit.points(first) is some(these) and unit.points(second) is some(those) {
    spec (given_first, given_second) = (these, those)
    a = Placed { unit, loops: first, sorted: grid.sorted(these) }
    b = Placed { unit, loops: second, sorted: grid.sorted(those) }
    nearness.check_coupling_on_grid(a, b)
    prove every at: Separation {
      at.weight_between(wound(a.sorted), wound(b.sorted))
        == at.weight_between(given_first, given_second)
    } by {
      at.ignores_unwound(a.sorted, b.sorted)
      at.ignores_order(a.sorted, b.sorted, given_first, given_second)
    }

    pairs = Batches.between(wound(a.sorted), wound(b.sorted))
    return LoopTerms { arrangement: :on_grid(unit, pairs) }
  }

  coils = Ranked.of(first, second, unit.scale)
  nearness.check_coupling_off_grid(coils)
  off_grid(coils, Couplings.of(coils, is_one_coil: false))
}

pub fn LoopTerms.within(loops: [Loop], wire: Wire) -> LoopTerms {
  // On a grid, a coil is refused just when its wires overlap, or a wire's radius is over half of
  // its loop's. Otherwise each loop is counted once with each of the others.
  claim if vectors_are_exact()
      and wire.radius.sign() > 0
      and Grid.of(loops, [], wire.radius) returns unit
      and unit.measure(wire.radius) returns some(thickness)
      and unit.points(loops) returns some(points) {
    succeeds
        == (points.all(point => point.radius >= 2 * thickness) and are_apart(points, 2 * thickness))
      and (fails
        or (result.arrangement is :on_grid(used, pairs) and used == unit and every at: Separation {
          at.is_own() or pairs.weight_at(at) == at.weight_between(points, points)
        }))
  }

  if wire.radius.sign() <= 0 { fail CoilError.radius_not_positive }
  unit = Grid.of(loops, [], wire.radius)
  if unit.measure(wire.radius) is some(wire_radius) and unit.points(loops) is some(points) {
    nearness.check_thickness_on_grid(points, 2 * wire_radius)
    spec given = points
    coil = Placed { unit, loops, sorted: grid.sorted(points) }
    proof apart_in_any_order(coil.sorted, given, 2 * wire_radius)
    nearness.check_wires_on_grid(coil, 2 * wire_radius)
    prove every at: Separation {
      at.weight_between(wound(coil.sorted), wound(coil.sorted)) == at.weight_between(given, given)
    } by {
      at.ignores_unwound(coil.sorted, coil.sorted)
      at.ignores_order(coil.sorted, coil.sorted, given, given)
    }

    kept = wound(coil.sorted)
    rings = Rings {
      each: rings_of(kept),
      wire_radius: Float.from_i128(wire_radius),
      current: wire.current,
    }

    return LoopTerms { arrangement: :on_grid(unit, Batches.within(kept)), rings }
  }

  wire_radius = wire.radius.scaled_by(unit.scale)
  coil = Ranked.of(loops, [], unit.scale)
  diameter = wire_radius.shift(1)
  nearness.check_thickness_off_grid(coil, diameter)
  nearness.check_wires_off_grid(coil, diameter)
  all = Couplings.of(coil, is_one_coil: true)
  rings = Rings { each: all.rings(), wire_radius, current: wire.current }
  LoopTerms { ..off_grid(coil, all), rings }
}

// Leaves out the loops that have no turns.
fn wound(take points: List<Point>) -> List<Point> {
  claim if is_in_order(old points) { is_in_order(result) }
  claim result == (old points).filter(point => point.turns != 0)

  points.retain(point => point.turns != 0)
  points
}

// Sections gain nothing for this many.
const few_couplings = 6

// Returns the most sections that are worth having, for this many positions or sites.
fn most_sections(count: Int) -> Int { max(8, count / 8) }

// Chooses between sections and couplings, for loops that don't fit a grid.
fn off_grid(coils: Ranked, take all: Couplings) -> LoopTerms {
  // Sections would miss an exact zero, whose terms may cancel from one section to another.
  if not all.is_one_coil and all.store(few_couplings) {
    return LoopTerms { arrangement: :in_couplings(all) }
  }

  found = sections_worth_having(coils, all) else {
    _ = all.store(couplings.batch_size)
    return LoopTerms { arrangement: :in_couplings(all) }
  }

  // If each section has only a few positions, couplings may have far fewer terms. The sections are
  // then quicker only while terms are cheap.
  if found.size() > most_sections(coils.positions.size) {
    LoopTerms { arrangement: :in_couplings(all), shortcut: found }
  } else {
    LoopTerms { arrangement: :in_sections(found) }
  }
}

// Returns none if the loops can't be split, or their couplings are quicker. Those take a while for
// each two sites, where sections take a while for each two of themselves, and each two layers.
fn sections_worth_having(coils: Ranked, all: Couplings) -> Sections? {
  sites = max(all.sites(), coils.positions.size)
  split = try Split.of(coils, (try all.measured).unit, most_sections(sites))

  // These are the turns in a section's layer, and the layers that share a site.
  turns = coils.positions.size / split.origins.size
  layers = (coils.first.size + coils.second.size) / sites
  if split.origins.size > 2 and layers >= max(8, 2 * turns) { return none }
  Sections.of(coils, split, all.is_one_coil)
}
