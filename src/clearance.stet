// Within one coil, a sheet has to keep as far from a loop as another loop does. If it came nearer,
// the formulas could give a negative inductance.

import ./coil { Coil, SheetError, Wire }
import ./float { Float, all_bits }

// A sheet and a loop, with their lengths multiplied by a common denominator.
data Band { radius: Float, start: Float, end: Float }
data Filament { radius: Float, position: Float }

pub fn check(coil: Coil, wire: Wire) {
  if coil.sheets.is_empty() { return }
  var scale = coil.common_denominator()
  scale.make_multiple_of(wire.radius.denominator)
  bands = coil.sheets.map(sheet => Band {
    radius: sheet.radius.scaled_by(scale),
    start: sheet.start.scaled_by(scale),
    end: sheet.end.scaled_by(scale),
  })

  filaments = coil.loops.map(each => Filament {
    radius: each.radius.scaled_by(scale),
    position: each.position.scaled_by(scale),
  })

  diameter = wire.radius.scaled_by(scale).shift(1)
  if first_within(bands, filaments, diameter) is some((i, j)) { fail SheetError.too_near(i, j) }
}

// Returns the first band that's less than this distance from a filament, and the first such one.
fn first_within(bands: [Band], filaments: [Filament], distance: Float) -> (Int, Int)? {
  for i, band in bands {
    for j, filament in filaments {
      if band.is_within(filament, distance) { return (i, j) }
    }
  }

  none
}

fn Band.is_within(self, filament: Filament, distance: Float) -> Bool {
  across = @radius.sub(filament.radius, all_bits).abs()
  if across.compare(distance) >= 0 { return false }
  along = @nearest_to(filament.position).sub(filament.position, all_bits)
  squared = across.exact_mul(across).add(along.exact_mul(along), all_bits)
  squared.compare(distance.exact_mul(distance)) < 0
}

fn Band.nearest_to(self, position: Float) -> Float {
  (low, high) = if @start.compare(@end) < 0 { (@start, @end) } else { (@end, @start) }
  if position.compare(low) < 0 { low } else if position.compare(high) > 0 { high } else { position }
}
