// Inductances as a user sees them, against values from mpmath and the laws that they obey.

import coilfloat {
  Ball, Coil, CoilError, Current, Float, Fraction, Inductance, Loop, Unsettled, Winding, Wire,
  coil_self_inductance, mutual_inductance, self_inductance,
}
import ./coils { is_about_zero, loop_at, wire_of }

const loop_pairs: Str = embed "reference/loop_pairs.txt"
const named_coils: Str = embed "reference/coils.txt"

// Checks all thousand digits, and that the bound is true at widths where it's barely any use.
fn check_against(inductance: Inductance, digits: Str) {
  expect "{inductance.to_digits(1000)}" == digits
  truth = Float.parse(digits, 3300)
  expect inductance.to_bits(53) == truth.round(53)
  for width in 1..=70 { expect inductance.bound(width).contains(truth) }
}

test "two loops agree with Maxwell's formula, however near or far they are" {
  [a, b, distance, digits] = each(loop_pairs.lines()).words().list() else panic("four words")
  inductance = mutual_inductance([loop_at(a, "0")], [loop_at(b, distance)])
  check_against(inductance, digits)

  // No terms cancel, so a few spare bits are enough.
  expect inductance.to_digits(30, width_limit: 140) succeeds
}

test "an inductance uses the rounding mode and the width limit that it's given" {
  [a, b, distance, digits] = loop_pairs.lines()[0].words().list() else panic("four words")
  turns = each(1, -1)
  inductance = mutual_inductance([loop_at(a, "0")], [loop_at(b, distance, turns)])
  truth = Float.parse(digits, 3300).mul(Float.from_int(turns), 3300)
  for rounding in Round.all {
    expect inductance.to_bits(53, rounding) == truth.round(53, rounding)
    expect inductance.to_digits(17, rounding) == truth.to_decimal(17, rounding)
  }

  expect inductance.to_bits(53, width_limit: 9) fails Unsettled { width: 9, .. }
  expect inductance.to_digits(17, width_limit: 9) fails Unsettled { width: 9, .. }
}

// A small grid, so that spacings often repeat.
data Spot { radius: u8, position: i8, turns: i8 }

fn coil_of(spots: [Spot], offset: Str) -> List<Loop> {
  spots.first_items(5).map(spot => Loop {
    radius: Fraction.from_int(1 + Int(spot.radius % 3)).div(Fraction.from_int(7)),
    position: Fraction.parse("{spot.position % 3}e-1").add(Fraction.parse(offset)),
    turns: spot.turns,
  })
}

test "two coils couple as the sum of their loops, from either side" (a: List<Spot>, b: List<Spot>) {
  (first, second) = (coil_of(a, "0"), coil_of(b, "0.05"))
  var sum = Ball.from_int(0)
  for x in first {
    for y in second {
      single = mutual_inductance([Loop { ..x, turns: 1 }], [Loop { ..y, turns: 1 }]).bound(100)
      sum = sum.add(single.mul(Ball.from_int(x.turns * y.turns), 100), 100)
    }
  }

  expect is_about_zero(mutual_inductance(first, second).bound(100).sub(sum, 100))
  expect is_about_zero(mutual_inductance(second, first).bound(100).sub(sum, 100))
}

test "a winding is evenly spaced loops" {
  (radius, pitch, start) = (Fraction.parse("1"), Fraction.parse("0.1"), Fraction.parse("-2"))
  winding = Winding { radius, pitch, turns_per_layer: 2, layers: 2, start }
  expect winding.loops()
    == [loop_at("1", "-2"), loop_at("1", "-1.9"), loop_at("1.1", "-2"), loop_at("1.1", "-1.9")]
  expect Winding { ..winding, layer_pitch: radius }.loops()[3] == loop_at("2", "-1.9")
}

test "a balanced gradiometer, or no coil at all, couples by exactly zero" {
  gradiometer = [loop_at("0.1", "-0.3"), loop_at("0.1", "0.3", turns: -1)]
  expect "{mutual_inductance(gradiometer, [loop_at("0.5", "0")]).to_digits(1000, :floor)}" == "0"
  expect mutual_inductance([], gradiometer).to_bits(53) == Float.zero()
}

test "a zero that no symmetry shows is unsettled, with a bound around it" {
  // Radii of 1 and 2 couple twice as strongly as radii of 0.5 and 1.
  others = [loop_at("2", "0", turns: 2), loop_at("0.5", "0", turns: -4)]
  _ = mutual_inductance([loop_at("1", "0")], others)
      .to_digits(10, width_limit: 500) catch Unsettled(unsettled) {
    expect unsettled.width == 500 and is_about_zero(unsettled.bound.shift(400))
    return
  }

  panic("digits were given for a zero")
}

test "so is that of a bucking pair, which cancels by a symmetry of scale" {
  bucking = [loop_at("0.05", "0", turns: 2), loop_at("0.2", "0", turns: -1)]
  _ = mutual_inductance([loop_at("0.1", "0")], bucking).to_digits(17) catch Unsettled(unsettled) {
    expect is_about_zero(unsettled.bound.shift(16_000))
    return
  }

  panic("digits were given for a zero")
}

// Neither coil has a mirror image. The finer distance doesn't fit a grid.
test "a coil couples by exactly zero with its copy ahead and its opposite as far behind" (
  spots: List<Spot>,
) {
  distance = each("0.03", "1e-70")
  behind = coil_of(spots, "-{distance}").map(each => Loop { ..each, turns: -each.turns })
  expect mutual_inductance(coil_of(spots, "0"), coil_of(spots, distance) + behind).bound(30)
    == Ball.from_int(0)
}

test "loops that coincide, or have no size, are refused" {
  coil = [loop_at("1", "0"), loop_at("0.3", "0.1")]
  expect mutual_inductance(coil, [loop_at("0.30", "1e-1")]) fails CoilError.loops_coincide(1, 0)
  expect mutual_inductance(coil, [
    loop_at(each("0", "-1"), "5"),
  ]) fails CoilError.radius_not_positive
}

fn named_coil(name: Str) -> Inductance {
  match name {
    "ring" => self_inductance([loop_at("0.1", "0")], wire_of("0.001"))
    "two_layers" => {
      (radius, pitch) = (Fraction.parse("0.02"), Fraction.parse("0.001"))
      loops = Winding { radius, pitch, turns_per_layer: 4, layers: 2 }.loops()
      self_inductance(loops, wire_of("0.0005"))
    }
    else => {
      first = loop_at("0.15", "0", turns: 130)
      second = Loop {
        ..first,
        position: Fraction.from_int(1).div(Fraction.from_int(60)),
        turns: -120,
      }

      self_inductance([first, second], Wire { ..wire_of("0.005"), current: :surface })
    }
  }
}

test "a coil's self-inductance agrees with the plain sum over its loops" {
  [name, digits] = each(named_coils.lines()).words().list() else panic("two words")
  check_against(named_coil(name), digits)
}

fn without_repeats(loops: [Loop]) -> List<Loop> {
  Map.of(loops, each => ((each.radius, each.position), each)).values()
}

test "coils in series have L1 + L2 + 2M, which is never negative" (a: List<Spot>, b: List<Spot>) {
  (first, second) = (without_repeats(coil_of(a, "0")), without_repeats(coil_of(b, "0.05")))
  wire = wire_of("0.025")
  whole = self_inductance(first + second, wire).bound(100)
  apart = self_inductance(first, wire).bound(100).add(self_inductance(second, wire).bound(100), 100)
  coupled = mutual_inductance(first, second).bound(100).shift(1)
  expect is_about_zero(whole.sub(apart.add(coupled, 100), 100))
  expect whole.sign() == Int((first + second).any(each => each.turns != 0))
}

test "wire that doesn't fit its coil is refused" {
  coil = [loop_at("5", "9"), loop_at("1", "0"), loop_at("1.3", "0.4")]
  expect self_inductance(coil, wire_of("0.25")) succeeds
  expect self_inductance(coil, wire_of("0.2500001")) fails CoilError.wires_overlap(1, 2)
  expect self_inductance(coil[..] + coil, wire_of("0.1")) fails CoilError.wires_overlap(0, 3)
  expect self_inductance(coil, wire_of("1")) fails CoilError.wire_too_thick(1)
  expect self_inductance(coil, wire_of(each("0", "-0.1"))) fails CoilError.radius_not_positive
}

test "a large winding's loops are in the same order" {
  (radius, pitch) = (Fraction.parse("1"), Fraction.parse("0.1"))
  loops = Winding { radius, pitch, turns_per_layer: 100, layers: 81 }.loops()
  expect loops.size == 8100 and loops[2037] == loop_at("3", "3.7")
  expect Winding { radius, pitch, turns_per_layer: each(0, 5), layers: 0 }.loops().is_empty()
  expect Winding { radius, pitch, turns_per_layer: 0 }.loops().is_empty()
}

fn opposed_pair(distance: Str, wire_radius: Str) -> Inductance {
  loops = [loop_at("1", "0"), loop_at("1", distance, turns: -1)]
  self_inductance(loops, Wire { ..wire_of(wire_radius), current: :surface })
}

test "a wire's radius may be half of a loop's, and no more" {
  expect "{opposed_pair("1", "0.5").to_digits(20)}" == "9.5357031706820402169e-7"
  expect opposed_pair("1.98", "0.99") fails CoilError.wire_too_thick(0)
  coil = [loop_at("2", "0"), loop_at("1", "5"), loop_at("0.9", "10")]
  expect self_inductance(coil, wire_of("0.5000001")) fails CoilError.wire_too_thick(1)
}

// Wires that touch, and are wound against their neighbors, cancel the most.
test "no wire that's accepted gives a negative self-inductance" (rows: u8, columns: u8, size: u8) {
  (layers, turns_per_layer) = (1 + Int(rows % 3), 1 + Int(columns % 12))
  (radius, pitch) = (Fraction.from_int(100 + Int(size)), Fraction.from_int(200))
  var loops = Winding { radius, pitch, turns_per_layer, layers }.loops()
  for i, edit each in loops {
    each.turns = (-1).pow(i / turns_per_layer + i % turns_per_layer)
  }

  wire = Wire { ..wire_of("100"), current: each(Current.all) }
  inductance = self_inductance(loops, wire) catch CoilError.wire_too_thick(_) {
    expect size < 100
    return
  }

  expect inductance.bound(60).sign() == 1
}

fn layered(radius: Str, layers: Size, turns_per_layer: Size) -> Winding {
  Winding {
    radius: Fraction.parse(radius),
    pitch: Fraction.parse("0.001"),
    turns_per_layer,
    layers,
  }
}

fn digits_of(loops: [Loop], digits: Int) -> Text {
  "{self_inductance(loops, wire_of("0.0004")).to_digits(digits)}"
}

test "layers go outward whatever the pitch's sign, unless their own pitch is negative" {
  winding = Winding { ..layered("0.05", 20, 50), pitch: Fraction.parse(each("0.001", "-0.001")) }
  expect digits_of(winding.loops(), 20) == "1.1033680007122465914e-1"
  inward = Winding { ..winding, layer_pitch: Fraction.parse("-0.001") }
  expect digits_of(inward.loops(), 20) == "5.8075139476891985061e-2"
}

test "negating the pitch mirrors a winding about its start, and changes no digit" (
  step: i8,
  layer_step: i8?,
  first: i8,
  size: u8,
) {
  (unit, start) = (Fraction.parse("0.001"), Fraction.from_int(first))
  winding = Winding {
    ..layered("1", 1 + Int(size % 3), 1 + Int(size % 4)),
    pitch: unit.mul(Fraction.from_int(2 * Int(step) + 1)),
    layer_pitch: layer_step.map(n => unit.mul(Fraction.from_int(2 * Int(n) + 1))),
    start,
  }

  (loops, negated) = (winding.loops(), Winding { ..winding, pitch: winding.pitch.neg() }.loops())
  expect digits_of(negated, 25) == digits_of(loops, 25)
  expect negated
    == loops.map(each => Loop { ..each, position: start.add(start).sub(each.position) })
}

test "moving every loop along the axis changes no digit" (spots: List<Spot>, size: Int, power: i8) {
  loops = without_repeats(coil_of(spots, "0")) + layered("0.05", 2, 9).loops()
  distance = Fraction.parse("{size}e{power}")
  moved = loops.map(each => Loop { ..each, position: each.position.add(distance) })
  for digits in [17, 40] { expect digits_of(moved, digits) == digits_of(loops, digits) }
}

test "flat windings from odd starts, whose radii only partly overlap, have known digits" {
  var loops = List<Loop>()
  for k in 0..10 {
    start = Fraction.parse("{2 * k}e-3").add(Fraction.parse("{k * k}e-40"))
    loops += Winding { ..layered("{100 + k}e-3", 8, 1), start }.loops()
  }

  expect digits_of(loops, 17) == "2.5040539258972847e-3"
  expect digits_of(loops, 50) == "2.5040539258972847166959593039376101986859059393628e-3"
}

test "layers with a pitch of 0 overlap as loops, but not as sheets" {
  doubled = Winding { ..layered("0.05", 2, 3), layer_pitch: Fraction.from_int(0) }
  expect digits_of(doubled.loops(), 20) fails CoilError.wires_overlap(0, 3)
  sheets = coil_self_inductance(Coil { sheets: doubled.sheets() })
  expect "{sheets.to_digits(20)}" == "9.9377062916050171012e-6"
}

fn exactly(x: F64) -> Fraction {
  Fraction.from_float(Float.from_f64(x) else panic("it's finite"))
}

test "a layer of a solver's F64s has known digits, whether few or many are asked for" {
  loops = List.filled_by(600, k => {
    Loop { radius: exactly(0.05), position: exactly(1.0 + F64(k) * 0.001) }
  })

  inductance = self_inductance(loops, wire_of("0.0002"))
  expect "{inductance.to_digits(17)}" == "5.5242497423200515e-3"
  expect "{inductance.to_digits(30)}" == "5.52424974232005151264514904466e-3"
}

test "two loops have known digits on each side of where a series takes over, and far beyond" {
  (distance, digits) = each(
    ("1.12", "1.3722120883844242e-10"),
    ("1.13", "1.3366522221045715e-10"),
    ("1e700", "1.9739208802178717e-2110"),
  )

  mutual = mutual_inductance([loop_at("0.1", "0")], [loop_at("0.1", distance)])
  expect "{mutual.to_digits(17)}" == digits
}
