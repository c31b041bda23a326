// A self-inductance with a second coil shorted, against known values and the laws that it obeys.

import coilfloat {
  Ball, Coil, CoilError, Float, Fraction, Loop, NegativeInductance, OverlapError, Sheet, SheetError,
  ShortedInductance, Unsettled, Winding, Wire, coil_mutual_inductance, coil_self_inductance,
  shorted_inductance,
}
import math { tau }
import ./coils {
  Piece, coil_of, cut, in_series, loop_at, moved, opposite, ratio, sheet_at, solenoid, wire_of,
  wound_coil_of,
}

const reference: Str = embed "reference/shorted.txt"

fn primary() -> Coil { Coil { sheets: [solenoid()] } }

fn secondary(turns: Str = "50") -> Coil { Coil { sheets: [sheet_at("0.06", "0", "0.1", turns)] } }

fn digits(first: Coil, second: Coil, first_wire: Wire? = none, second_wire: Wire? = none) -> Text {
  "{shorted_inductance(first, second, first_wire, second_wire).to_digits(20)}"
}

expect digits(primary(), secondary()) == "2.7572687675312804748e-4"
expect digits(primary(), secondary("-1")) == "2.7572687675312804748e-4"
expect digits(secondary(), primary()) == "9.3364983983112970903e-5"

test "digits and bits are rounded the way that's asked" {
  leakage = shorted_inductance(primary(), secondary())
  expect "{leakage.to_digits(5, :floor)}" == "2.7572e-4"
  expect "{leakage.to_digits(5, :ceiling)}" == "2.7573e-4"
  rounding = each(Round.all)
  expect leakage.to_bits(30, rounding) == Float.parse("2.7572687675312804748e-4", 30, rounding)
}

test "each coil has a wire of its own" {
  (first, second) =
    (Coil { loops: [loop_at("0.25", "0")] }, Coil { loops: [loop_at("0.2", "0.1")] })
  second_wire = Wire { ..wire_of("0.002"), current: :surface }
  expect digits(first, second, wire_of("0.001"), second_wire) == "1.7855445911208104127e-6"
}

fn winding(radius: Str, pitch: Str, layers: Size, turns_per_layer: Size) -> Coil {
  (across, along) = (Fraction.parse(radius), Fraction.parse(pitch))
  Coil { loops: Winding { radius: across, pitch: along, turns_per_layer, layers }.loops() }
}

test "a winding is lowered by a shorted winding, or by a shield" {
  (first, wire) = (winding("0.02", "0.001", 2, 10), wire_of("0.0004"))
  expect digits(first, winding("0.025", "0.002", 1, 5), wire, wire_of("0.0008"))
    == "1.2585914569536765814e-5"
  shield = Coil { sheets: [sheet_at("0.03", "-0.01", "0.02")] }
  expect digits(first, shield, wire) == "1.7310535836570105092e-5"
}

test "a shorted loop needs a wire, but a sheet's equal ends are refused first" {
  turn = Coil { loops: [loop_at("0.06", "0.05")] }
  expect digits(primary(), turn, second_wire: wire_of("0.001")) == "5.3745258973044376145e-4"
  expect shorted_inductance(primary(), turn) fails SheetError.wire_missing
  flat = Coil { sheets: [Sheet { ..solenoid(), end: solenoid().start }] }
  expect shorted_inductance(flat, turn) fails SheetError.equal_ends(0)
}

test "a shorted coil that doesn't couple changes nothing" {
  gradiometer = Coil { loops: [loop_at("0.02", "0.01"), loop_at("0.02", "0.09", turns: -1)] }
  expect digits(primary(), Coil {}) == "6.7944587950186010537e-4"
  expect digits(primary(), in_series(secondary(), secondary("-50"))) == "6.7944587950186010537e-4"
  expect digits(primary(), gradiometer, none, wire_of("0.0005")) == "6.7944587950186010537e-4"
}

// The last two positions don't fit a grid.
test "a shorted coil with no net current leaves the first one's very bound" {
  position = each("0.5", "1e-70", "1e-700")
  unwound = Coil { loops: [loop_at("1", position, turns: 0), loop_at("1", "1", turns: 0)] }
  second = in_series(unwound, each(Coil {}, in_series(secondary(), opposite(secondary()))))
  shorted = shorted_inductance(primary(), second, none, wire_of("0.1"))
  for width in [1, 2, 5, 20, 75, 200] {
    expect shorted.bound(width) == coil_self_inductance(primary()).bound(width)
  }
}

fn wider_by(gap: Str) -> Coil {
  Coil { sheets: [Sheet { ..solenoid(), radius: solenoid().radius.add(Fraction.parse(gap)) }] }
}

expect digits(primary(), wider_by("1e-30")) == "3.9478417604357434475e-32"

test "digits that cancel count against the width limit, and the bound still holds" {
  leakage = shorted_inductance(primary(), wider_by("1e-30"))
  expect leakage.to_bits(53, width_limit: 120) fails Unsettled { width: 120, .. }
  _ = leakage.to_digits(20, width_limit: 120) catch Unsettled(unsettled) {
    expect unsettled.width == 120 and unsettled.bound.error() is not none
    expect unsettled.bound.contains(Float.parse("3.9478417604357434475e-32", 70))
    return
  }

  panic("digits were given beyond the limit")
}

test "the first coil's refusal comes before the second's, and that before their coupling's" {
  (a, b, wire) = (loop_at("1", "0"), loop_at("2", "0"), wire_of("0.01"))
  (good, doubled) = (Coil { loops: [a] }, Coil { loops: [b, a, a] })
  thin = Coil { loops: [a, loop_at("0", "0")] }
  expect shorted_inductance(doubled, thin, wire, wire) fails CoilError.wires_overlap(1, 2)
  expect shorted_inductance(good, doubled, none, wire) fails SheetError.wire_missing
  expect shorted_inductance(good, doubled, wire, wire) fails CoilError.wires_overlap(1, 2)
  flat = Coil { ..good, sheets: [sheet_at("3", "1", "1")] }
  expect shorted_inductance(good, flat, wire, wire) fails SheetError.equal_ends(0)

  // A loop with no turns is checked like any other.
  second = Coil { loops: [b, a].map(given => Loop { ..given, turns: each(0, 1) }) }
  expect shorted_inductance(good, second, wire, wire) fails CoilError.loops_coincide(0, 1)
}

test "an overlap is refused after those, even if its parts have no turns" {
  (a, beside, wire) = (loop_at("1", "0", turns: 0), loop_at("1", "0.01", turns: 0), wire_of("0.01"))
  (far, first) = (loop_at("2", "0"), Coil { loops: [loop_at("3", "0"), a] })
  expect shorted_inductance(
    first,
    Coil { loops: [beside, far, far] },
    wire,
    wire,
  ) fails CoilError.wires_overlap(1, 2)
  expect shorted_inductance(
    first,
    Coil { loops: [beside, first.loops[0]] },
    wire,
    wire,
  ) fails CoilError.loops_coincide(0, 1)
  expect shorted_inductance(
    first,
    Coil { loops: [beside, far] },
    wire,
    wire,
  ) fails OverlapError.two_loops(1, 0)
}

// The first coil is a loop of radius 0.25 at 0, in wire of radius 0.001.
fn with_loop_at(position: Str, radius: Str = "0.25", wire: Str = "0.001") -> ShortedInductance {
  (first, second) = (loop_at("0.25", "0"), loop_at(radius, position))
  shorted_inductance(
    Coil { loops: [first] },
    Coil { loops: [second] },
    wire_of("0.001"),
    wire_of(wire),
  )
}

test "the wires of the two coils may touch, but not overlap" {
  expect "{with_loop_at("0.002").to_digits(20)}" == "5.4479289150579465009e-7"
  expect "{with_loop_at("0.0032", "0.2524", "0.003").to_digits(20)}" == "6.6340531433055682946e-7"
  expect with_loop_at(each("0.0007", "0.0009", "0.0019999")) fails OverlapError.two_loops(0, 0)
  expect with_loop_at("0.0031", "0.2524", "0.003") fails OverlapError.two_loops(0, 0)
  expect with_loop_at("0") fails CoilError.loops_coincide(0, 0)
}

fn turn_at(radius: Str, position: Str) -> Coil { Coil { loops: [loop_at(radius, position)] } }

test "a mutual inductance has no wires to overlap" {
  mutual = coil_mutual_inductance(turn_at("0.25", "0"), turn_at("0.25", "0.0009"))
  expect "{mutual.to_digits(20)}" == "1.7926810127749975216e-6"
}

test "a wire may touch the other coil's sheet, but not overlap it" {
  wire = wire_of("0.001")
  expect digits(primary(), turn_at("0.051", "0.05"), none, wire) == "4.7307719064684238807e-4"
  expect digits(turn_at("0.0506", "0.1008"), primary(), wire) == "2.4384973895253175941e-7"
  expect shorted_inductance(
    primary(),
    turn_at("0.0509", "0.05"),
    none,
    wire,
  ) fails OverlapError.sheet_and_loop(0, 0)
  expect shorted_inductance(
    turn_at("0.0506", "0.1007"),
    primary(),
    wire,
  ) fails OverlapError.loop_and_sheet(0, 0)
  expect shorted_inductance(
    turn_at("0.05", "0.05"),
    primary(),
    wire,
  ) fails OverlapError.loop_and_sheet(0, 0)
}

test "an overlap of two loops is named before one of a sheet and a loop" {
  (second, wire) =
    (Coil { loops: [loop_at("0.0509", "0.05"), loop_at("0.25", "0.0009")] }, wire_of("0.001"))
  first = in_series(primary(), turn_at("0.25", "0"))
  expect shorted_inductance(first, second, wire, wire) fails OverlapError.two_loops(0, 1)
  expect shorted_inductance(primary(), second, wire, wire) fails OverlapError.sheet_and_loop(0, 0)
}

test "a wire that has no loops overlaps nothing, but still needs a radius" {
  (turn, wire) = (turn_at("0.051", "0.05"), wire_of("0.001"))
  expect digits(primary(), turn, wire_of("0.01"), wire) == "4.7307719064684238807e-4"
  expect digits(primary(), turn, wire_of("0"), wire) fails CoilError.radius_not_positive
}

test "wires that don't fit a grid may touch too, but not overlap" {
  (first, wire) = (turn_at("0.25", "1e-70"), wire_of("0.001"))
  (nearer, speck) = (turn_at("0.25", "0.002"), Fraction.parse("1e-70"))
  touching = moved(nearer, z => z.add(speck))
  expect digits(first, touching, wire, wire) == "5.4479289150579465009e-7"
  expect shorted_inductance(first, nearer, wire, wire) fails OverlapError.two_loops(0, 0)
}

// The thickest wire, with thin ones all around it.
fn closely_screened() -> ShortedInductance {
  loops = List.filled_by(400, k => {
    angle = tau * F64(k) / 400.0
    loop_at((2.0 + 1.02 * angle.cos()).to_fixed(9), (1.02 * angle.sin()).to_fixed(9))
  })

  (thick, thin) =
    (Wire { ..wire_of("1"), current: :surface }, Wire { ..wire_of("0.0079"), current: :surface })
  shorted_inductance(turn_at("2", "0"), Coil { loops }, thick, thin)
}

test "an answer that would be negative is refused, though nothing overlaps" {
  negative = closely_screened()
  for rounding in Round.all {
    expect negative.to_digits(1, rounding) fails NegativeInductance {}
    expect negative.to_bits(53, rounding) fails NegativeInductance {}
  }

  expect negative.to_digits(20) fails NegativeInductance {}
  expect negative.to_bits(1) fails NegativeInductance {}
  expect negative.bound(30) fails NegativeInductance {}

  // This width can't tell the sign.
  expect negative.bound(4).contains(Float.parse("-5.5803e-8", 70))
  expect negative.to_bits(1, width_limit: 4) fails Unsettled { .. }
}

expect digits(primary(), primary()) == "0"
expect digits(Coil {}, secondary()) == "0"
expect digits(Coil {}, Coil {}) == "0"

fn sheets_times(take coil: Coil, factor: Fraction) -> Coil {
  for edit sheet in coil.sheets { sheet.turns = sheet.turns.mul(factor) }
  coil
}

test "sheets with a copy shorted are exactly zero, however it's cut and its turns are scaled" (
  pieces: List<Piece>,
  at: u8,
  thirds: i8,
) {
  first = Coil { sheets: coil_of(pieces).sheets }
  second = sheets_times(cut(first, at), ratio(2 * Int(thirds) + 1, 3))
  unwound = Coil { loops: [loop_at("1", "0", turns: 0)], sheets: second.sheets.reversed() }
  expect shorted_inductance(first, unwound, none, wire_of("0.1")).bound(30) == Ball.from_int(0)
}

test "a copy that differs in any one way leaves more than zero" {
  first = in_series(primary(), secondary())
  other = each(
    secondary("51"),
    secondary("-50"),
    Coil {},
    Coil { sheets: [sheet_at("0.06", "0.01", "0.11", "50")] },
    Coil { sheets: [sheet_at("0.07", "0", "0.1", "50")] },
    Coil { ..secondary(), loops: [loop_at("0.05", "1")] },
  )

  (second, wire) = (in_series(primary(), other), wire_of("0.001"))
  expect shorted_inductance(first, second, wire, wire).to_bits(10).sign() == 1
  expect shorted_inductance(second, first, wire, wire).to_bits(10).sign() == 1
}

test "a thousand digits agree with mpmath, and the bound holds at every width" {
  [kind, a, b, z, expected] = each(reference.lines()).words().list() else panic("five words")
  (first, second) = if kind == "loops" {
    (Coil { loops: [loop_at(a, "0")] }, Coil { loops: [loop_at(b, z)] })
  } else {
    (Coil { sheets: [sheet_at(a, "0", z)] }, Coil { sheets: [sheet_at(b, "0", z)] })
  }

  shorted = shorted_inductance(first, second, wire_of("0.001"), wire_of("0.002"))
  expect "{shorted.to_digits(1000)}" == expected
  truth = Float.parse(expected, 3300)
  for width in 1..=130 { expect shorted.bound(width).contains(truth) }
}

// Two drawn coils, whose loops keep clear of each other and of every sheet.
fn pair_of(a: [Piece], b: [Piece]) -> (Coil, Coil) {
  var second = wound_coil_of(b)
  for edit each in second.loops { each.position = each.position.add(ratio(1, 20)) }
  (wound_coil_of(a), second)
}

fn drawn_digits(first: Coil, second: Coil) -> Text {
  digits(first, second, wire_of("0.025"), wire_of("0.01"))
}

test "it's what the three inductances give, and is from zero to the first one" (
  a: List<Piece>,
  b: List<Piece>,
) {
  (first, second) = pair_of(a, b)
  (first_wire, second_wire) = (wire_of("0.025"), wire_of("0.01"))
  own = coil_self_inductance(first, first_wire).to_bits(200, :ceiling)
  other = coil_self_inductance(second, second_wire).to_bits(200)
  mutual = coil_mutual_inductance(first, second).bound(200).center
  lost = if other.is_zero() { Float.zero() } else { mutual.mul(mutual, 200).div(other, 200) }

  answer = shorted_inductance(first, second, first_wire, second_wire).to_bits(150, :floor)
  expect answer.add(lost, 200).sub(own, 200).abs().compare(own.shift(-148)) <= 0
  expect answer.sign() >= 0 and answer.compare(own) <= 0
}

// The greater factors take the loops off their grid.
test "multiplying the shorted coil's turns changes no digit" (
  a: List<Piece>,
  b: List<Piece>,
  factor: i32,
) {
  (first, second) = pair_of(a, b)
  expected = drawn_digits(first, second)
  for times in [-1, if factor == 0 { 3 } else { Int(factor) }, (1 << 55) + 1] {
    var scaled = sheets_times(second, Fraction.from_int(times))
    for edit each in scaled.loops { each.turns *= times }
    expect drawn_digits(first, scaled) == expected
  }
}

test "a shorted sheet may have a tiny, huge or fractional number of turns" {
  turns = each("1e-3000", "-7e3000", "0.3")
  expect digits(primary(), secondary(turns)) == "2.7572687675312804748e-4"
}

test "cutting sheets or moving both coils changes no digit" (
  a: List<Piece>,
  b: List<Piece>,
  at: u8,
  power: i8,
) {
  (first, second) = pair_of(a, b)
  expected = drawn_digits(first, second)
  expect drawn_digits(cut(first, at), cut(second, at / 2)) == expected
  distance = Fraction.parse("7e{power}")
  (x, y) = (moved(first, z => z.add(distance)), moved(second, z => z.add(distance)))
  expect drawn_digits(x, y) == expected
}
