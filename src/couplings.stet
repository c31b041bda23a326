// The pairs of a coil's loops, where they don't fit a grid. Every length is multiplied by a common
// denominator to make it a Float, and every pair is visited.

import ./coil { CoilError, Loop }
import ./float { Float, all_bits }
import ./natural { Natural }
import ./spacing { Spacing }

// A Loop whose lengths have been multiplied by the scale.
pub data ScaledLoop { radius: Float, position: Float, turns: Float }

// The sum of the products of turns, over the pairs with one spacing.
pub data Coupling { spacing: Spacing, weight: Float }

// What the loops of one radius contribute by themselves. The weight is the sum of their turns².
pub data Ring { radius: Float, weight: Float }

// Each spacing's weight, and the first pair that has it.
type Tally = Map<Spacing, (Float, (Int, Int))>

pub fn scaled(loops: [Loop], scale: Natural) -> List<ScaledLoop> {
  loops.map(each => ScaledLoop {
    radius: each.radius.scaled_by(scale),
    position: each.position.scaled_by(scale),
    turns: Float.from_int(each.turns),
  })
}

pub fn between(first: [ScaledLoop], second: [ScaledLoop]) -> List<Coupling> {
  var tally = Tally()
  for i, a in first {
    for j, b in second { couple(edit tally, a, b, (i, j)) }
  }

  for spacing, (_, (i, j)) in tally {
    if spacing.nearest_squared().is_zero() { fail CoilError.loops_coincide(i, j) }
  }

  listed(tally)
}

pub fn within(loops: [ScaledLoop], wire_radius: Float) -> (List<Coupling>, List<Ring>) {
  var tally = Tally(), weights = Map<Float, Float>()
  diameter = wire_radius.shift(1)
  for j, b in loops {
    if b.radius.compare(diameter) < 0 { fail CoilError.wire_too_thick(j) }
    add_product(edit weights.get_or_insert(b.radius, Float.zero()), b.turns, b.turns)

    // Each of a pair links the other, so the pair counts twice.
    doubled = ScaledLoop { ..b, turns: b.turns.shift(1) }
    for i, a in loops[..j] { couple(edit tally, a, doubled, (i, j)) }
  }

  squared = wire_radius.mul(wire_radius, all_bits).shift(2)
  for spacing, (_, (i, j)) in tally {
    if spacing.nearest_squared().compare(squared) < 0 { fail CoilError.wires_overlap(i, j) }
  }

  (listed(tally), weights.map((radius, weight) => Ring { radius, weight }))
}

fn couple(edit tally: Tally, a: ScaledLoop, b: ScaledLoop, pair: (Int, Int)) {
  spacing = Spacing.of(a.radius, b.radius, a.position.sub(b.position, all_bits))
  edit entry = tally.get_or_insert(spacing, (Float.zero(), pair))
  add_product(edit entry.0, a.turns, b.turns)
}

fn add_product(edit total: Float, a: Float, b: Float) {
  total = total.add(a.mul(b, all_bits), all_bits)
}

fn listed(tally: Tally) -> List<Coupling> {
  tally.filter_map((spacing, (weight, _)) => {
    if weight.is_zero() { none } else { Coupling { spacing, weight } }
  })
}
