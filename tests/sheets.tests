// Current sheets as a user sees them, against known values and the laws that they obey.

import coilfloat {
  Ball, Coil, CoilError, Float, Fraction, Inductance, Loop, MathError, Sheet, SheetError, Unsettled,
  Winding, Wire, coil_mutual_inductance, coil_self_inductance,
}
import ./coils {
  Piece, coil_of, cut, in_series, is_about_zero, loop_at, moved, opposite, ratio, sheet_at,
  solenoid, wire_of, wound_coil_of,
}

const reference: Str = embed "reference/sheets.txt"

fn with_solenoid(other: Coil, digits: Int = 20) -> Text {
  coil = Coil { sheets: [solenoid()] }
  answer = coil_mutual_inductance(coil, other).to_digits(digits)
  expect coil_mutual_inductance(other, coil).to_digits(digits) == answer
  "{answer}"
}

test "a sheet couples with itself, and with one that's inside it or abuts it" {
  expect with_solenoid(Coil { sheets: [solenoid()] }) == "6.7944587950186010537e-4"
  (inside, abutting) =
    (sheet_at("0.02", "0.03", "0.15", "240"), sheet_at("0.05", "0.1", "0.2", "100"))
  expect with_solenoid(Coil { sheets: [inside] }) == "1.8297058952260367203e-4"
  expect with_solenoid(Coil { sheets: [abutting] }) == "1.2802174229646970361e-4"
}

test "a sheet couples with a loop that's inside it, on it or on its rim" {
  expect with_solenoid(Coil { loops: [loop_at("0.02", "0.03")] }) == "1.0665818177987344749e-6"
  expect with_solenoid(Coil { loops: [loop_at("0.05", "0.05")] }) == "7.5777758500334590123e-6"
  expect with_solenoid(Coil { loops: [loop_at("0.05", "0.1")] }) == "4.4733681904380571431e-6"
}

test "a balanced gradiometer couples with a sheet by exactly zero" {
  loops = [loop_at("0.02", "0.01"), loop_at("0.02", "0.09", turns: -1)]
  expect with_solenoid(Coil { loops }) == "0"
}

test "two coils are refused for a radius, then for equal ends, and then for loops that coincide" {
  flat = sheet_at("1", "0.2", "2e-1", each("0", "3"))
  good = Coil { loops: [loop_at("1", "0")], sheets: [solenoid()] }
  short = Coil { ..good, sheets: [solenoid(), flat, flat] }
  radius = each("0", "-1")
  for thin in [
    Coil { sheets: [sheet_at(radius, "0", "1", "0")] },
    Coil { loops: [loop_at(radius, "0")] },
  ] {
    expect coil_mutual_inductance(short, thin) fails CoilError.radius_not_positive
    expect coil_mutual_inductance(thin, Coil {}) fails CoilError.radius_not_positive
  }

  expect coil_mutual_inductance(short, Coil { sheets: [flat] }) fails SheetError.equal_ends(1)
  expect coil_mutual_inductance(good, short) fails SheetError.equal_ends_in_second_coil(1)
  expect coil_mutual_inductance(good, good) fails CoilError.loops_coincide(0, 0)
}

fn parts_of(coil: Coil) -> List<Coil> {
  coil.loops.map(each => Coil { loops: [each] })
    + coil.sheets.map(sheet => Coil { sheets: [sheet] })
}

fn agree(inductance: Inductance, sum: Ball) -> Bool {
  is_about_zero(inductance.bound(100).sub(sum, 100))
}

test "two coils couple as the sum of their loops and sheets" (a: List<Piece>, b: List<Piece>) {
  first = coil_of(a)
  second = coil_of(b, first)
  var sum = Ball.from_int(0)
  for x in parts_of(first) {
    for y in parts_of(second) { sum = sum.add(coil_mutual_inductance(y, x).bound(100), 100) }
  }

  expect agree(coil_mutual_inductance(first, second), sum)
}

test "cutting sheets or moving both coils changes no digit of a mutual inductance" (
  a: List<Piece>,
  b: List<Piece>,
  at: u8,
  power: i8,
) {
  first = coil_of(a)
  second = coil_of(b, first)
  digits = coil_mutual_inductance(first, second).to_digits(25)
  expect coil_mutual_inductance(cut(first, at), cut(second, at / 2)).to_digits(25) == digits

  distance = Fraction.parse("7e{power}")
  (x, y) = (moved(first, z => z.add(distance)), moved(second, z => z.add(distance)))
  expect coil_mutual_inductance(x, y).to_digits(25) == digits
}

test "what cancels in a mirror is exactly zero, however its sheets are cut" (
  a: List<Piece>,
  b: List<Piece>,
  at: u8,
) {
  first = coil_of(a)
  second = coil_of(b, first)
  first_image = cut(moved(first, z => ratio(1, 3).sub(z)), at)
  second_image = cut(moved(second, z => ratio(1, 3).sub(z)), at / 2)
  (even, odd) = (in_series(first, first_image), in_series(second, opposite(second_image)))
  expect coil_mutual_inductance(even, odd).bound(30) == Ball.from_int(0)
}

test "the sum of two like sets of sheets couples with their difference by exactly zero" (
  pieces: List<Piece>,
) {
  // This needs terms to cancel that have their radii the other way around.
  coil = Coil { sheets: coil_of(pieces).sheets }
  other = moved(coil, z => z.add(ratio(1, 3)))
  expect coil_mutual_inductance(in_series(coil, other), in_series(coil, opposite(other))).bound(30)
    == Ball.from_int(0)
}

fn own_digits(take sheets: List<Sheet>) -> Text {
  "{coil_self_inductance(Coil { sheets }).to_digits(20)}"
}

test "a sheet has Lorenz's inductance, whole or in two parts, and needs no wire" {
  parts = [sheet_at("0.05", "0", "0.0375", "37.5"), sheet_at("0.05", "0.1", "0.0375", "62.5")]
  expect own_digits([solenoid()]) == "6.7944587950186010537e-4"
  expect own_digits(parts) == "6.7944587950186010537e-4"
}

expect own_digits([solenoid(), sheet_at("0.05", "0", "0.1", "-100")]) == "0"
expect own_digits([]) == "0"

test "a loop may be a wire's diameter from a sheet's rim, and no nearer" {
  coil = Coil { sheets: [solenoid()], loops: [loop_at("0.0506", "0.1008", turns: -3)] }
  wire = wire_of("0.0005")
  expect "{coil_self_inductance(coil, wire).to_digits(20)}" == "6.5676626602039179496e-4"
  nearer = Coil { ..coil, loops: [loop_at("0.0506", "0.1007", turns: -3)] }
  expect coil_self_inductance(nearer, wire) fails SheetError.too_near(0, 0)
}

test "the same goes for each side and end of a sheet, even with no turns" {
  sheet = each(sheet_at("50", "0", "100", "0"), sheet_at("50", "100", "0"))
  (radius, position) =
    each(("55", "30"), ("45", "0"), ("50", "-5"), ("50", "105"), ("47", "-4"), ("54", "103"))
  coil = Coil { sheets: [sheet], loops: [loop_at(radius, position, turns: 0)] }
  expect coil_self_inductance(coil, wire_of("2.5")) succeeds
  thicker = Wire { radius: Fraction.parse("2.5").add(Fraction.parse("1e-60")) }
  expect coil_self_inductance(coil, thicker) fails SheetError.too_near(0, 0)
}

test "the first sheet that's too near is named, with the first loop that it's too near" {
  sheets = [sheet_at("9", "0", "9"), sheet_at("5", "0", "9"), sheet_at("2", "0", "9")]
  loops = [loop_at("2", "1"), loop_at("7", "1"), loop_at("5.1", "8"), loop_at("5", "1")]
  expect coil_self_inductance(Coil { loops, sheets }, wire_of("0.1")) fails SheetError.too_near(
    1,
    2,
  )
}

test "a sheet with equal ends or no radius is refused, even with no turns" {
  turns = each("0", "100")
  expect own_digits([
    solenoid(),
    sheet_at("0.05", "0.2", "0.2", turns),
  ]) fails SheetError.equal_ends(1)
  expect own_digits([sheet_at("0", "0", "1", turns)]) fails CoilError.radius_not_positive
}

// Adds to a coil whose loop lies on its sheet.
fn spoiled(extra: Coil, wire: Wire? = wire_of("0.001")) -> Inductance {
  coil = Coil { sheets: [solenoid()], loops: [loop_at("0.05", "0.05")] }
  coil_self_inductance(in_series(coil, extra), wire)
}

test "every other refusal comes before a sheet that's too near" {
  flat = Coil { sheets: [sheet_at("1", "2", "2")] }
  doubled = Coil { loops: [loop_at("1", "0"), loop_at("1", "0")] }
  expect spoiled(Coil {}) fails SheetError.too_near(0, 0)
  expect spoiled(doubled) fails CoilError.wires_overlap(1, 2)
  expect spoiled(Coil { loops: [loop_at("0.001", "0")] }) fails CoilError.wire_too_thick(1)
  expect spoiled(doubled, none) fails SheetError.wire_missing
  expect spoiled(in_series(flat, doubled)) fails SheetError.equal_ends(1)
  expect spoiled(flat, none) fails SheetError.equal_ends(1)
  expect spoiled(flat, wire_of("0")) fails CoilError.radius_not_positive
  expect spoiled(Coil { ..flat, loops: [loop_at("0", "0")] }) fails CoilError.radius_not_positive
}

test "a self-inductance is the sum over every pair of parts, and is never negative" (
  pieces: List<Piece>,
) {
  (coil, wire) = (wound_coil_of(pieces), wire_of("0.025"))
  var sum = Ball.from_int(0)
  for i, x in parts_of(coil) {
    for j, y in parts_of(coil) {
      is_ring = i == j and x.sheets.is_empty()
      part = if is_ring {
        coilfloat.self_inductance(x.loops, wire)
      } else {
        coil_mutual_inductance(x, y)
      }

      sum = sum.add(part.bound(100), 100)
    }
  }

  whole = coil_self_inductance(coil, wire)
  expect agree(whole, sum) and whole.to_bits(20).sign() >= 0
}

test "cutting sheets, or moving or mirroring a coil, changes no digit of its self-inductance" (
  pieces: List<Piece>,
  at: u8,
  power: i8,
) {
  (coil, wire, distance) = (wound_coil_of(pieces), wire_of("0.025"), Fraction.parse("7e{power}"))
  digits = coil_self_inductance(coil, wire).to_digits(25)
  for other in [cut(coil, at), moved(coil, z => z.add(distance)), moved(coil, z => z.neg())] {
    expect coil_self_inductance(other, wire).to_digits(25) == digits
  }
}

test "sheets in series with their opposites are exactly zero, however they're cut" (
  pieces: List<Piece>,
  at: u8,
) {
  coil = Coil { sheets: coil_of(pieces).sheets }
  both = in_series(coil, opposite(cut(coil, at)))
  expect coil_self_inductance(both).bound(30) == Ball.from_int(0)
  expect coil_mutual_inductance(both, coil_of(pieces)).bound(30) == Ball.from_int(0)
}

test "sheets that screen the thickest wire as well as they can leave its inductance positive" {
  wire = Wire { ..wire_of("0.5"), current: :surface }
  var coil = Coil { loops: [loop_at("1", "0")] }
  for _ in 0..3 {
    for (radius, start) in [
      ("2", "0"),
      ("1.6", "0.8"),
      ("1", "1"),
      ("0.4", "0.8"),
      ("0.2", "0.6"),
    ] {
      // The inductance is least if the screen has -M / L turns.
      half = Coil { sheets: [sheet_at(radius, start, "1.1")] }
      var screen = in_series(half, moved(half, z => z.neg()))
      mutual = coil_mutual_inductance(coil, screen).to_bits(20)
      best = mutual.div(coil_self_inductance(screen).to_bits(20), 20).neg()
      for edit sheet in screen.sheets { sheet.turns = Fraction.from_float(best) }
      coil = in_series(coil, screen)
    }
  }

  expect coil_self_inductance(coil, wire).bound(60).sign() == 1
}

fn winding_from(start: Str, pitch: Str) -> Winding {
  Winding {
    radius: Fraction.parse("0.05"),
    pitch: Fraction.parse(pitch),
    turns_per_layer: 100,
    start: Fraction.parse(start),
  }
}

expect winding_from("0.0005", "0.001").sheets() == [solenoid()]
expect winding_from("0.0995", "-0.001").sheets() == [solenoid()]
expect Winding { ..winding_from("0", "1"), layers: 0 }.sheets().is_empty()
expect Winding { ..winding_from("0", "1"), turns_per_layer: 0 }.sheets().is_empty()
expect own_digits(winding_from("0", "0").sheets()) fails SheetError.equal_ends(0)

test "each layer's sheet reaches half a pitch beyond its loops" (
  step: i8,
  layer_step: i8?,
  first: i8,
  size: u8,
) {
  count = 1 + Int(size % 4)
  winding = Winding {
    ..winding_from("{first}", "{step}"),
    turns_per_layer: count,
    layers: 1 + Int(size % 3),
    layer_pitch: layer_step.map(n => Fraction.from_int(n)),
  }

  half = ratio(Int(step).abs(), 2)
  (lowest, highest) = if step < 0 { (count - 1, 0) } else { (0, count - 1) }
  expect winding.sheets() == winding.loops().chunks(count).map(layer => Sheet {
    radius: layer[0].radius,
    start: layer[lowest].position.sub(half),
    end: layer[highest].position.add(half),
    turns: Fraction.from_int(layer.size),
  })
}

fn with_moved_copy(distance: Fraction) -> Text {
  with_solenoid(moved(Coil { sheets: [solenoid()] }, z => z.add(distance)))
}

test "very short, long, distant and close sheets settle" {
  expect own_digits([sheet_at("1", "0", "1e-30")]) == "8.8790197726631941659e-5"
  expect own_digits([sheet_at("1", "0", "1e30")]) == "3.9478417604357434475e-36"
  expect with_moved_copy(Fraction.parse("1e12")) == "1.2337005501361698274e-43"
  close = Sheet { ..solenoid(), radius: solenoid().radius.add(Fraction.parse("1e-30")) }
  expect with_solenoid(Coil { sheets: [close] }, 40)
    == "6.794458795018601053694449208070654433296e-4"
}

// These digits are from the formulas for each limit.
test "so do sheets whose terms cancel more bits than the width limit" {
  set_time_limit(120s)
  expect own_digits([sheet_at("1", "0", "1e-3000")]) == "8.6825260796762041389e-3"
  expect own_digits([sheet_at("1", "0", "1e3000")]) == "3.9478417604357434475e-3006"
  expect with_moved_copy(Fraction.parse("1e2000")) == "1.2337005501361698274e-6007"
  inner = sheet_at("1", "0", "1", "-1")
  outer = Sheet { ..inner, radius: inner.radius.add(Fraction.parse("1e-6000")), turns: ratio(1, 1) }
  expect own_digits([inner, outer]) == "7.8956835208714868951e-6006"
}

test "a thousand digits agree with mpmath, and the bound holds at every width" {
  [a, p, q, b, r, s, digits] = each(reference.lines()).words().list() else panic("seven words")
  other = if r == s {
    Coil { loops: [loop_at(b, r)] }
  } else {
    Coil { sheets: [sheet_at(b, r, s)] }
  }

  inductance = coil_mutual_inductance(Coil { sheets: [sheet_at(a, p, q)] }, other)
  expect "{inductance.to_digits(1000)}" == digits
  truth = Float.parse(digits, 3300)
  for width in 1..=70 { expect inductance.bound(width).contains(truth) }

  // A few spare bits are enough, however much cancels.
  for rounding in Round.all {
    expect inductance.to_bits(53, rounding, width_limit: 75) == truth.round(53, rounding)
    expect inductance.to_digits(17, rounding, width_limit: 75) == truth.to_decimal(17, rounding)
  }

  expect inductance.to_digits(17, width_limit: 9) fails Unsettled { width: 9, .. }
}

test "a zero of sheets that no symmetry shows is unsettled, with a bound around it" {
  // The second pair is the first at half the size, with its radii the other way around.
  sheets = [sheet_at("2", "0", "2"), sheet_at("0.5", "0", "1", "-2")]
  _ = coil_mutual_inductance(Coil { loops: [loop_at("1", "0")] }, Coil { sheets })
      .to_digits(10, width_limit: 500) catch Unsettled(unsettled) {
    expect unsettled.width == 500 and unsettled.bound.contains(Float.zero())
    expect not unsettled.bound.contains(Float.from_int(1).shift(-500))
    return
  }

  panic("digits were given for a zero")
}
