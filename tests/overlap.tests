// Which two coils are refused as overlapping, against a plain search of every two parts.

import coilfloat { Coil, Fraction, Loop, OverlapError, Sheet, Wire, shorted_inductance }
import random
import ./coils { ratio }

data Wound { coil: Coil, wire: Wire }

fn is_within(across: Fraction, along: Fraction, distance: Fraction) -> Bool {
  across.mul(across).add(along.mul(along)).sub(distance.mul(distance)).sign() < 0
}

fn meets_loop(a: Loop, b: Loop, reach: Fraction) -> Bool {
  is_within(a.radius.sub(b.radius), a.position.sub(b.position), reach)
}

// The sheet's nearest point is a rim, or else is in the loop's plane.
fn meets_sheet(a: Loop, sheet: Sheet, reach: Fraction) -> Bool {
  (to_start, to_end) = (sheet.start.sub(a.position), sheet.end.sub(a.position))
  beside = if to_start.sign() == to_end.sign() { to_start } else { Fraction.from_int(0) }
  [to_start, to_end, beside].any(along => is_within(sheet.radius.sub(a.radius), along, reach))
}

fn Wound.reaches(self, other: Wound) -> Bool {
  reach = @wire.radius.add(other.wire.radius)
  @coil.loops.any(a => {
    other.coil.loops.any(b => meets_loop(a, b, reach))
      or other.coil.sheets.any(sheet => meets_sheet(a, sheet, @wire.radius))
  })
}

// Lengths are whole numbers, so that parts often just touch, and some are then moved by a speck.
// The smaller speck doesn't fit a grid.
data Maker { rng: random.Rng, speck: Fraction }

fn Maker.length(edit self, least: Int) -> Fraction {
  specks = Fraction.from_int([0, 0, 1, -1][@rng.below(4)])
  Fraction.from_int(least + @rng.below(20)).add(@speck.mul(specks))
}

// Returns a coil that has a self-inductance. No loop of it coincides with one of the other's.
fn Maker.coil(edit self, other: Coil) -> Wound {
  wire = Wire { radius: ratio([1, 2, 4, 5, 8, 10][@rng.below(6)], 2) }
  diameter = wire.radius.add(wire.radius)
  var coil = Coil {}
  for _ in 0..@rng.below(3) {
    (radius, start, end) = (@length(10), @length(-10), @length(-10))
    if start != end {
      coil.sheets.push(Sheet { radius, start, end, turns: ratio(@rng.below(2), 1) })
    }
  }

  for _ in 0..@rng.below(8) {
    a = Loop { radius: @length(11), position: @length(-10), turns: @rng.below(3) - 1 }
    if coil.loops.any(b => meets_loop(a, b, diameter))
        or coil.sheets.any(sheet => meets_sheet(a, sheet, diameter))
        or other.loops.any(b => b.radius == a.radius and b.position == a.position) {
      continue
    }

    coil.loops.push(a)
  }

  Wound { coil, wire }
}

fn is_true_of(named: OverlapError, a: Wound, b: Wound) -> Bool {
  match named {
    :two_loops(i, j) =>
      meets_loop(a.coil.loops[i], b.coil.loops[j], a.wire.radius.add(b.wire.radius))
    :loop_and_sheet(i, j) => meets_sheet(a.coil.loops[i], b.coil.sheets[j], a.wire.radius)
    :sheet_and_loop(i, j) => meets_sheet(b.coil.loops[j], a.coil.sheets[i], b.wire.radius)
  }
}

test "two coils are refused just when a wire of one overlaps a part of the other" (seed: u32) {
  var maker = Maker { rng: random.new(seed), speck: Fraction.parse(each("1e-9", "1e-70")) }
  for _ in 0..10 {
    a = maker.coil(Coil {})
    b = maker.coil(a.coil)
    _ = shorted_inductance(a.coil, b.coil, a.wire, b.wire) catch OverlapError(named) {
      expect is_true_of(named, a, b)
      continue
    }

    expect not (a.reaches(b) or b.reaches(a))
  }
}
