// Coils for tests, ways to rearrange them, and a way to compare their inductances.

import coilfloat { Ball, Coil, Float, Fraction, Loop, MathError, Sheet, Wire }

pub fn loop_at(radius: Str, position: Str, turns: Int = 1) -> Loop {
  Loop { radius: Fraction.parse(radius), position: Fraction.parse(position), turns }
}

pub fn sheet_at(radius: Str, start: Str, end: Str, turns: Str = "1") -> Sheet {
  Sheet {
    radius: Fraction.parse(radius),
    start: Fraction.parse(start),
    end: Fraction.parse(end),
    turns: Fraction.parse(turns),
  }
}

pub fn wire_of(radius: Str) -> Wire { Wire { radius: Fraction.parse(radius) } }

pub fn solenoid() -> Sheet { sheet_at("0.05", "0", "0.1", "100") }

// A loop if its ends come out equal, and otherwise a sheet. They're on a small grid, so they often
// touch or overlap, and spacings often repeat.
pub data Piece { radius: u8, start: i8, end: i8, turns: i8 }

pub fn ratio(over: Int, under: Int) -> Fraction {
  Fraction.from_int(over).div(Fraction.from_int(under))
}

// No two of its loops coincide, and none coincides with one of the other coil's.
pub fn coil_of(pieces: [Piece], other: Coil = Coil {}) -> Coil {
  var coil = Coil {}
  for piece in pieces.first_items(5) {
    radius = ratio(1 + Int(piece.radius % 3), 7)
    (start, end) = (ratio(piece.start % 3, 10), ratio(piece.end % 2, 10))
    if start != end {
      coil.sheets.push(Sheet { radius, start, end, turns: ratio(piece.turns, 3) })
    } else if not (coil.loops + other.loops).any(at => at.radius == radius and at.position == end) {
      coil.loops.push(Loop { radius, position: end, turns: piece.turns })
    }
  }

  coil
}

// Moves the loops off the sheets, to leave room for wire of radius 0.025.
pub fn wound_coil_of(pieces: [Piece]) -> Coil {
  var coil = coil_of(pieces)
  for edit each in coil.loops { each.radius = each.radius.add(ratio(1, 20)) }
  coil
}

pub fn in_series(a: Coil, b: Coil) -> Coil {
  Coil { loops: a.loops + b.loops, sheets: a.sheets + b.sheets }
}

pub fn moved(take coil: Coil, place: fn(Fraction) -> Fraction fails MathError) -> Coil {
  for edit each in coil.loops { each.position = place(each.position) }
  for edit sheet in coil.sheets {
    (sheet.start, sheet.end) = (place(sheet.start), place(sheet.end))
  }

  coil
}

pub fn opposite(take coil: Coil) -> Coil {
  for edit each in coil.loops { each.turns = -each.turns }
  for edit sheet in coil.sheets { sheet.turns = sheet.turns.neg() }
  coil
}

// Cuts each sheet in two, and gives the second part's ends the other way around.
pub fn cut(coil: Coil, at: u8) -> Coil {
  share = ratio(Int(at) + 1, 257)
  sheets = coil.sheets.flat_map(sheet => {
    (end, turns) = (sheet.start.add(sheet.end.sub(sheet.start).mul(share)), sheet.turns.mul(share))
    [
      Sheet { ..sheet, end, turns },
      Sheet { ..sheet, start: sheet.end, end, turns: sheet.turns.sub(turns) },
    ]
  })

  Coil { ..coil, sheets }
}

// Whether a ball holds zero, and nothing that's far from it.
pub fn is_about_zero(difference: Ball) -> Bool {
  difference.contains(Float.zero())
    and difference.error() is some(error)
    and error.compare(Float.from_int(1).shift(-80)) < 0
}
