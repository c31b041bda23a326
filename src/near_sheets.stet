// The search for a sheet that's near a loop.

import ./coil { Loop, Sheet, common_denominator }
import ./float { Float }
import ./fraction { Fraction }
import ./products { vectors_are_exact }
import ./units { unity }

// A sheet and a loop, with their lengths multiplied by a common denominator.
data Band { radius: Float, start: Float, end: Float }
data Filament { radius: Float, position: Float }

// Returns the first sheet that's less than this distance from a loop, and the first such loop.
pub fn find_near_sheet(sheets: [Sheet], loops: [Loop], distance: Fraction) -> (Int, Int)? {
  // Sheets are clear only after a search that found none too near.
  claim if succeeds and result is none and not sheets.is_empty() { first_within returned none }

  if sheets.is_empty() { return none }
  var scale = common_denominator(sheets, loops)
  scale.make_multiple_of(distance.denominator)
  bands = sheets.map(sheet => Band {
    radius: sheet.radius.scaled_by(scale),
    start: sheet.start.scaled_by(scale),
    end: sheet.end.scaled_by(scale),
  })

  filaments = loops.map(each => Filament {
    radius: each.radius.scaled_by(scale),
    position: each.position.scaled_by(scale),
  })

  first_within(bands, filaments, distance.scaled_by(scale))
}

// Returns the first band that's less than this distance from a filament, and the first such one.
fn first_within(bands: [Band], filaments: [Filament], distance: Float) -> (Int, Int)? {
  require distance.sign() > 0
  claim if succeeds and vectors_are_exact() {
    match result {
      none => every band in bands { band.clears_all(filaments, distance) }
      some((i, j)) => 0 <= i < bands.size
        and 0 <= j < filaments.size
        and not bands[i].clears(filaments[j], distance)
        and bands[i].clears_all(filaments[..j], distance)
        and every band in bands[..i] { band.clears_all(filaments, distance) }
    }
  }

  for i, band in bands {
    // No earlier band is too near, so the one that's returned is the first.
    invariant if vectors_are_exact() {
      every earlier in bands[..i] { earlier.clears_all(filaments, distance) }
    }

    for j, filament in filaments {
      invariant if vectors_are_exact() { band.clears_all(filaments[..j], distance) }

      if band.is_within(filament, distance) { return (i, j) }
    }
  }

  none
}

// Whether every point of the band is at least this far from the filament.
spec fn Band.clears(self, filament: Filament, distance: Float) -> Bool {
  every z: Float { not @is_near_at(z, filament, distance) }
}

spec fn Band.is_near_at(self, z: Float, filament: Filament, distance: Float) -> Bool {
  @covers(z) and @squared_distance(z, filament) < distance.value() * distance.value()
}

spec fn Band.clears_all(self, filaments: [Filament], distance: Float) -> Bool {
  every filament in filaments { @clears(filament, distance) }
}

spec fn Band.covers(self, z: Float) -> Bool {
  @start.value() <= z.value() <= @end.value() or @end.value() <= z.value() <= @start.value()
}

spec fn Band.squared_distance(self, z: Float, filament: Filament) -> Int {
  (across, along) =
    (@radius.value() - filament.radius.value(), z.value() - filament.position.value())
  across * across + along * along
}

fn Band.is_within(self, filament: Filament, distance: Float) -> Bool {
  require distance.sign() > 0
  claim if succeeds and vectors_are_exact() { result != @clears(filament, distance) }

  across = @radius.exact_add(filament.radius.neg())
  if across.abs().compare(distance) >= 0 {
    prove every z: Float {
      @squared_distance(z, filament) >= distance.value() * distance.value()
    } by {
      squares_keep_order(distance.value(), @radius.value() - filament.radius.value())
    }

    return false
  }

  nearest = @nearest_to(filament.position)
  along = nearest.exact_add(filament.position.neg())
  squared = across.exact_mul(across).exact_add(along.exact_mul(along))

  spec least = @squared_distance(nearest, filament)
  proof @nearest_decides(nearest, filament, distance)

  limit = distance.exact_mul(distance)
  proof scaled_squares(squared.value(), limit.value(), least, distance.value(), unity())

  squared.compare(limit) < 0
}

// Returns the position of the band's nearest point.
fn Band.nearest_to(self, position: Float) -> Float {
  claim @covers(result)
  claim every z: Float {
    if @covers(z) {
      (result.value() - position.value()).abs() <= (z.value() - position.value()).abs()
    }
  }

  (low, high) = if @start.compare(@end) < 0 { (@start, @end) } else { (@end, @start) }
  if position.compare(low) < 0 { low } else if position.compare(high) > 0 { high } else { position }
}

proof fn Band.nearest_decides(self, nearest: Float, filament: Filament, distance: Float) {
  require @covers(nearest),
    every z: Float {
      if @covers(z) {
        (nearest.value() - filament.position.value()).abs()
          <= (z.value() - filament.position.value()).abs()
      }
    }

  spec least = @squared_distance(nearest, filament)
  claim @clears(filament, distance) == (least >= distance.value() * distance.value())

  prove every z: Float {
    if @covers(z) { @squared_distance(z, filament) >= least }
  } by {
    squares_keep_order(
      nearest.value() - filament.position.value(),
      z.value() - filament.position.value(),
    )
  }
}

proof fn squares_keep_order(a: Int, b: Int) {
  claim if a.abs() <= b.abs() { a * a <= b * b }
}

proof fn scaled_squares(a: Int, b: Int, square: Int, root: Int, unit: Int) {
  claim if unit > 0 and a * unit == square and b * unit == root * root {
    (a < b) == (square < root * root)
  }
}
