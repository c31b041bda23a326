// Inductances of coaxial loops and sheets.
//
// Building one checks the coils and arranges their terms, which loop_terms.stet does for the loops
// and sheets.stet for the sheets. Each bound then adds those terms up, at the width that it's
// given.

import ./ball { Ball }
import ./coil { Coil, CoilError, Loop, SheetError, Wire }
import ./errors { MathError }
import ./float { Float, Precision }
import ./linkages
import ./loop_terms { LoopTerms }
import ./natural { Natural }
import ./nearness
import ./scientific { Scientific }
import ./settle { Unsettled }
import ./sheets { SheetTerms }

// An inductance in henries, which can be worked out to any precision. Sheets are kept apart, so
// that they can't push the loops off their grid.
pub type Inductance { loops: LoopTerms? = none, sheets: SheetTerms? = none }

pub fn between(first: [Loop], second: [Loop]) -> Inductance {
  claim if last LoopTerms.between(first, second) returned terms {
    succeeds and identical(result.loops, terms)
  } else {
    fails
  }

  Inductance { loops: LoopTerms.between(first, second) }
}

pub fn of_coil(loops: [Loop], wire: Wire) -> Inductance {
  claim if last LoopTerms.within(loops, wire) returned terms {
    succeeds and identical(result.loops, terms)
  } else {
    fails
  }

  Inductance { loops: LoopTerms.within(loops, wire) }
}

pub fn between_coils(first: Coil, second: Coil) -> Inductance {
  claim if succeeds { has_sizes(first) and has_sizes(second) }

  if not (first.has_positive_radii() and second.has_positive_radii()) {
    fail CoilError.radius_not_positive
  }

  if first.find_equal_ends() is some(i) { fail SheetError.equal_ends(i) }
  if second.find_equal_ends() is some(i) { fail SheetError.equal_ends_in_second_coil(i) }

  // This saves arranging a large coil's loops when there are none to pair them with.
  has_pairs = not (first.loops.is_empty() or second.loops.is_empty())
  loops = if has_pairs { LoopTerms.between(first.loops, second.loops) } else { none }
  Inductance { loops, sheets: SheetTerms.between(first, second) }
}

pub fn within_coil(coil: Coil, wire: Wire?) -> Inductance {
  claim if succeeds { has_sizes(coil) }
  claim if succeeds and not coil.loops.is_empty() {
    wire is some(used) and nearness.check_sheets(coil, used) returned _
  }

  // Being too near is the last refusal.
  claim before nearness.check_sheets(_, _) { has_sizes(coil) and LoopTerms.within returned _ }

  if not coil.has_positive_radii() or (wire is some(thin) and thin.radius.sign() <= 0) {
    fail CoilError.radius_not_positive
  }

  if coil.find_equal_ends() is some(i) { fail SheetError.equal_ends(i) }
  given = wire else {
    if not coil.loops.is_empty() { fail SheetError.wire_missing }
    return Inductance { sheets: SheetTerms.within(coil) }
  }

  loops = LoopTerms.within(coil.loops, given)
  nearness.check_sheets(coil, given)
  Inductance { loops, sheets: SheetTerms.within(coil) }
}

// Whether every radius is positive, and every sheet has a length.
spec fn has_sizes(coil: Coil) -> Bool {
  (every each in coil.loops { each.radius.numerator.value() > 0 }) and every sheet in coil.sheets {
    sheet.radius.numerator.value() > 0 and sheet.start != sheet.end
  }
}

// Stores the terms on a grid, which saves counting them again for each sum. They may take most of
// the memory that a job is allowed.
pub fn stored(take job: Inductance) -> Inductance {
  claim if (old job).loops is some(given) and given.arrangement is :on_grid(unit, counted) {
    result.loops is some(terms)
      and terms.arrangement is :on_grid(used, pairs)
      and used == unit
      and pairs.has_terms_of(counted)
  }

  if edit job.loops is some(terms) and edit terms.arrangement is :on_grid(_, pairs) {
    pairs.store()
  }

  job
}

// Whether the two coils of a mutual inductance are sheets with just the same field, but for its
// strength. Then M² is exactly L₁ L₂.
internal fn Inductance.is_perfect_coupling(self) -> Bool {
  @sheets is some(terms) and terms.are_in_proportion()
}

// Returns a ball that holds the inductance.
pub fn Inductance.bound(self, width: Precision) -> Ball fails MathError {
  of_loops = if @loops is some(terms) { bound_of_loops(terms, width) } else { Ball.from_int(0) }
  if @sheets is some(terms) { of_loops.add(bound_of_sheets(terms, width), width) } else { of_loops }
}

fn bound_of_loops(terms: LoopTerms, width: Precision) -> Ball {
  var scaled = linkages.of_loops(terms, width).mul(Ball.pi_squared(width), width).shift(1)
  if terms.rings is some(rings) {
    scaled = scaled.add(rings.length(width).mul(Ball.pi(width), width).shift(2), width)
  }

  match terms.arrangement {
    :on_grid(unit, _) => in_henries(scaled, unit.scale, width).shift(unit.exponent)
    :in_sections(found) => in_henries(scaled, found.scale, width)
    :in_couplings(all) => in_henries(scaled, all.scale, width)
  }
}

fn bound_of_sheets(terms: SheetTerms, width: Precision) -> Ball {
  in_henries(terms.linkage(width).mul(Ball.pi_squared(width), width).shift(1), terms.scale, width)
}

// μ0 is 4π / 10^7 henries per metre, and `scaled` already has the 4π.
fn in_henries(scaled: Ball, scale: Natural, width: Precision) -> Ball {
  divisor = Float.from_natural(scale.mul(Natural.from_u64(10_000_000)))
  scaled.div(Ball.exact(divisor), width)
}

// A bound loses only a few bits unless loops are opposed, so this many spare ones settle all but
// one in thousands at the first try. They keep a solver's 17 digits within reach of short_agm.stet.
pub const spare_bits = 18

// Returns the inductance, correctly rounded to a number of significant decimal digits.
pub fn Inductance.to_digits(
  self,
  digits: Precision,
  rounding: Round = :half_even,
  width_limit: Precision? = none,
) -> Scientific fails MathError | Unsettled {
  settle.to_digits(digits, rounding, width_limit, spare_bits, width => @bound(width))
}

// Returns the inductance, correctly rounded to a number of bits.
pub fn Inductance.to_bits(
  self,
  precision: Precision,
  rounding: Round = :half_even,
  width_limit: Precision? = none,
) -> Float fails MathError | Unsettled {
  settle.to_bits(precision, rounding, width_limit, spare_bits, width => @bound(width))
}
