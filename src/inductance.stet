// Inductances of coaxial loops and sheets.
//
// The geometry is worked out exactly, once, and pairs of loops with the same spacing become one
// term. A winding of n turns then needs about n elliptic integrals and not n², and terms that
// cancel by symmetry vanish.

import ./ball { Ball }
import ./batches { Batches }
import ./coil { Coil, CoilError, Current, Loop, SheetError, Wire }
import ./couplings { Couplings }
import ./errors { MathError }
import ./float { Float, Precision, all_bits }
import ./grid { Grid, Point, is_in_order }
import ./linkages
import ./natural { Natural }
import ./near_points { apart_in_any_order, are_apart, share_a_place }
import ./nearness { Placed }
import ./pairs { Separation }
import ./products { vectors_are_exact }
import ./ranks { Ranked }
import ./rings { Rings, rings_of }
import ./scientific { Scientific }
import ./sections { Sections }
import ./settle { Unsettled }
import ./sheets { SheetTerms }
import ./short_agm

// An inductance in henries, which can be worked out to any precision. Its loops' lengths are in
// units of the grid, though they're whole numbers only if they fit it. Sheets are kept apart, so
// that they can't push the loops off their grid.
pub type Inductance { grid: Grid, terms: Terms, rings: Rings? = none, sheets: SheetTerms? = none }

type Terms =
  | on_grid(Batches)
  | in_sections(Sections)
  | off_grid(Couplings)
  // The sections are quicker only while terms are cheap.
  | either(Sections, Couplings)

pub fn between(first: [Loop], second: [Loop]) -> Inductance {
  // On a grid, coils are refused just when two loops coincide. Otherwise each pair is counted once.
  claim if Grid.of(first, second, none) returns unit
      and unit.points(first) returns some(these)
      and unit.points(second) returns some(those) {
    fails == share_a_place(these, those)
      and (fails
        or (result.grid == unit
          and result.terms is :on_grid(pairs)
          and pairs is not :of_coil(_)
          and every at: Separation { pairs.weight_at(at) == at.weight_between(these, those) }))
  }

  unit = Grid.of(first, second, none)
  if unit.points(first) is some(these) and unit.points(second) is some(those) {
    spec (given_first, given_second) = (these, those)
    a = Placed { unit, loops: first, sorted: grid.sorted(these) }
    b = Placed { unit, loops: second, sorted: grid.sorted(those) }
    nearness.check_coupling_on_grid(a, b)
    prove every at: Separation {
      at.weight_between(wound(a.sorted), wound(b.sorted))
        == at.weight_between(given_first, given_second)
    } by {
      at.ignores_unwound(a.sorted, b.sorted)
      at.ignores_order(a.sorted, b.sorted, given_first, given_second)
    }

    pairs = Batches.between(wound(a.sorted), wound(b.sorted))
    return Inductance { grid: unit, terms: :on_grid(pairs) }
  }

  coils = Ranked.of(first, second, unit.scale)
  nearness.check_coupling_off_grid(coils)
  var all = Couplings.of(coils, is_one_coil: false)

  // Sections would miss an exact zero, whose terms may cancel from one section to another.
  terms: Terms = if all.store(few_couplings) { :off_grid(all) } else { terms_of(coils, all) }
  Inductance { grid: Grid { ..unit, exponent: 0 }, terms }
}

pub fn of_coil(loops: [Loop], wire: Wire) -> Inductance {
  // On a grid, a coil is refused just when its wires overlap, or a wire's radius is over half of
  // its loop's. Otherwise each loop is counted once with each of the others.
  claim if vectors_are_exact()
      and wire.radius.sign() > 0
      and Grid.of(loops, [], wire.radius) returns unit
      and unit.measure(wire.radius) returns some(thickness)
      and unit.points(loops) returns some(points) {
    succeeds
        == (points.all(point => point.radius >= 2 * thickness) and are_apart(points, 2 * thickness))
      and (fails
        or (result.grid == unit and result.terms is :on_grid(pairs) and every at: Separation {
          at.is_own() or pairs.weight_at(at) == at.weight_between(points, points)
        }))
  }

  if wire.radius.sign() <= 0 { fail CoilError.radius_not_positive }
  unit = Grid.of(loops, [], wire.radius)
  if unit.measure(wire.radius) is some(wire_radius) and unit.points(loops) is some(points) {
    nearness.check_thickness_on_grid(points, 2 * wire_radius)
    spec given = points
    coil = Placed { unit, loops, sorted: grid.sorted(points) }
    proof apart_in_any_order(coil.sorted, given, 2 * wire_radius)
    nearness.check_wires_on_grid(coil, 2 * wire_radius)
    prove every at: Separation {
      at.weight_between(wound(coil.sorted), wound(coil.sorted)) == at.weight_between(given, given)
    } by {
      at.ignores_unwound(coil.sorted, coil.sorted)
      at.ignores_order(coil.sorted, coil.sorted, given, given)
    }

    kept = wound(coil.sorted)
    rings = Rings {
      each: rings_of(kept),
      wire_radius: Float.from_i128(wire_radius),
      current: wire.current,
    }

    return Inductance { grid: unit, terms: :on_grid(Batches.within(kept)), rings }
  }

  wire_radius = wire.radius.scaled_by(unit.scale)
  coil = Ranked.of(loops, [], unit.scale)
  diameter = wire_radius.shift(1)
  nearness.check_thickness_off_grid(coil, diameter)
  nearness.check_wires_off_grid(coil, diameter)
  all = Couplings.of(coil, is_one_coil: true)
  rings = Rings { each: all.rings(), wire_radius, current: wire.current }
  Inductance { grid: Grid { ..unit, exponent: 0 }, terms: terms_of(coil, all), rings }
}

pub fn between_coils(first: Coil, second: Coil) -> Inductance {
  claim if succeeds { has_sizes(first) and has_sizes(second) }

  if not (first.has_positive_radii() and second.has_positive_radii()) {
    fail CoilError.radius_not_positive
  }

  if first.find_equal_ends() is some(i) { fail SheetError.equal_ends(i) }
  if second.find_equal_ends() is some(i) { fail SheetError.equal_ends_in_second_coil(i) }

  // This saves arranging a large coil's loops when there are none to pair them with.
  has_pairs = not (first.loops.is_empty() or second.loops.is_empty())
  of_loops = if has_pairs { between(first.loops, second.loops) } else { between([], []) }
  Inductance { ..of_loops, sheets: SheetTerms.between(first, second) }
}

pub fn within_coil(coil: Coil, wire: Wire?) -> Inductance {
  claim if succeeds { has_sizes(coil) }
  claim if succeeds and not coil.loops.is_empty() {
    wire is some(used) and nearness.check_sheets(coil, used) returned _
  }

  // Being too near is the last refusal.
  claim before nearness.check_sheets(_, _) { has_sizes(coil) and of_coil returned _ }

  if not coil.has_positive_radii() or (wire is some(thin) and thin.radius.sign() <= 0) {
    fail CoilError.radius_not_positive
  }

  if coil.find_equal_ends() is some(i) { fail SheetError.equal_ends(i) }
  given = wire else {
    if not coil.loops.is_empty() { fail SheetError.wire_missing }
    return Inductance { ..between([], []), sheets: SheetTerms.within(coil) }
  }

  of_loops = of_coil(coil.loops, given)
  nearness.check_sheets(coil, given)
  Inductance { ..of_loops, sheets: SheetTerms.within(coil) }
}

// Whether every radius is positive, and every sheet has a length.
spec fn has_sizes(coil: Coil) -> Bool {
  (every each in coil.loops { each.radius.numerator.value() > 0 }) and every sheet in coil.sheets {
    sheet.radius.numerator.value() > 0 and sheet.start != sheet.end
  }
}

// Keeps the terms on a grid, which are otherwise counted again for each sum. That's quicker, but
// may take most of the memory that a job is allowed.
pub fn stored(take job: Inductance) -> Inductance {
  if edit job.terms is :on_grid(pairs) { pairs.store() }
  job
}

// Whether the two coils of a mutual inductance are sheets with just the same field, but for its
// strength. Then M² is exactly L₁ L₂.
internal fn Inductance.is_perfect_coupling(self) -> Bool {
  @sheets is some(terms) and terms.are_in_proportion()
}

// Sections gain nothing for this many.
const few_couplings = 6

fn terms_of(coils: Ranked, take all: Couplings) -> Terms {
  if Sections.of(coils, all) is some(found) {
    return if found.are_flat { :either(found, all) } else { :in_sections(found) }
  }

  _ = all.store(couplings.batch_size)
  :off_grid(all)
}

// Leaves out the loops that have no turns.
fn wound(take points: List<Point>) -> List<Point> {
  claim if is_in_order(old points) { is_in_order(result) }
  claim result == (old points).filter(point => point.turns != 0)

  points.retain(point => point.turns != 0)
  points
}

// Returns a ball that holds the inductance.
pub fn Inductance.bound(self, width: Precision) -> Ball fails MathError {
  of_loops = @bound_of_loops(width)
  terms = @sheets else return of_loops
  scaled = terms.linkage(width).mul(Ball.pi_squared(width), width).shift(1)
  of_loops.add(in_henries(scaled, terms.scale, width), width)
}

fn Inductance.bound_of_loops(self, width: Precision) -> Ball {
  linked = match @terms {
    :on_grid(pairs) => linkages.of_pairs(pairs, width)
    :in_sections(found) => linkages.of_pairs(found, width).mul(Ball.exact(found.unit), width)
    :off_grid(all) => linkages.of_couplings(all, width)
    :either(found, all) => if short_agm.sum(found, width) is some(total) {
      total.mul(Ball.exact(found.unit), width)
    } else {
      linkages.of_couplings(all, width)
    }
  }

  var scaled = linked.mul(Ball.pi_squared(width), width).shift(1)
  if @rings is some(rings) {
    scaled = scaled.add(rings.length(width).mul(Ball.pi(width), width).shift(2), width)
  }

  in_henries(scaled, @grid.scale, width).shift(@grid.exponent)
}

// μ0 is 4π / 10^7 henries per metre, and `scaled` already has the 4π.
fn in_henries(scaled: Ball, scale: Natural, width: Precision) -> Ball {
  divisor = Float.from_natural(scale.mul(Natural.from_u64(10_000_000)))
  scaled.div(Ball.exact(divisor), width)
}

// A bound loses only a few bits unless loops are opposed, so this many spare ones settle all but
// one in thousands at the first try. They keep a solver's 17 digits within reach of short_agm.stet.
pub const spare_bits = 18

// Returns the inductance, correctly rounded to a number of significant decimal digits.
pub fn Inductance.to_digits(
  self,
  digits: Precision,
  rounding: Round = :half_even,
  width_limit: Precision? = none,
) -> Scientific fails MathError | Unsettled {
  settle.to_digits(digits, rounding, width_limit, spare_bits, width => @bound(width))
}

// Returns the inductance, correctly rounded to a number of bits.
pub fn Inductance.to_bits(
  self,
  precision: Precision,
  rounding: Round = :half_even,
  width_limit: Precision? = none,
) -> Float fails MathError | Unsettled {
  settle.to_bits(precision, rounding, width_limit, spare_bits, width => @bound(width))
}
