// Inductances of coaxial loops.
//
// The geometry is worked out exactly, once. Every length is multiplied by a common denominator to
// make it a Float, and pairs of loops with the same spacing become one term. A winding of n turns
// then needs about n elliptic integrals and not n², and terms that cancel by symmetry vanish.

import ./agm
import ./ball { Ball }
import ./coil { CoilError, Current, Loop, Wire }
import ./errors { MathError }
import ./fixed_agm { Mean }
import ./float { Float, Precision, all_bits }
import ./fraction
import ./natural { Natural }
import ./scientific { Scientific }
import ./settle { Unsettled }

// An inductance in henries, which can be worked out to any precision.
pub type Inductance { scale: Natural, couplings: Map<Spacing, Coupling>, rings: Rings? = none }

// A Loop whose lengths have been multiplied by the scale.
data ScaledLoop { radius: Float, position: Float, turns: Float }

// All that the mutual inductance of two loops depends on.
data Spacing { inner_radius: Float, outer_radius: Float, distance: Float }

// The sum of the products of turns, over the pairs with one spacing, and the first of those pairs.
data Coupling { weight: Float, pair: (Int, Int) }

// What the loops of one coil contribute by themselves. Each radius has the sum of its loops' turns²
// as its weight.
data Rings { weights: Map<Float, Float>, wire_radius: Float, current: Current }

pub fn between(first: [Loop], second: [Loop]) -> Inductance {
  scale = fraction.common_denominator(lengths_of(first) + lengths_of(second))
  (these, those) = (scaled(first, scale), scaled(second, scale))
  var couplings = Map<Spacing, Coupling>()
  for i, a in these {
    for j, b in those { couple(edit couplings, a, b, (i, j)) }
  }

  for spacing, coupling in couplings {
    if spacing.nearest_squared().is_zero() {
      fail CoilError.loops_coincide(coupling.pair.0, coupling.pair.1)
    }
  }

  Inductance { scale, couplings }
}

pub fn of_coil(loops: [Loop], wire: Wire) -> Inductance {
  if wire.radius.sign() <= 0 { fail CoilError.radius_not_positive }
  scale = fraction.common_denominator(lengths_of(loops) + [wire.radius])
  (these, wire_radius) = (scaled(loops, scale), wire.radius.scaled_by(scale))

  var couplings = Map<Spacing, Coupling>(), weights = Map<Float, Float>()
  for j, b in these {
    if b.radius.compare(wire_radius) <= 0 { fail CoilError.wire_too_thick(j) }
    add_product(edit weights.get_or_insert(b.radius, Float.zero()), b.turns, b.turns)

    // Each of a pair links the other, so the pair counts twice.
    doubled = ScaledLoop { ..b, turns: b.turns.shift(1) }
    for i, a in these[..j] { couple(edit couplings, a, doubled, (i, j)) }
  }

  // Wires may touch. If they overlapped, the formulas could even give a negative inductance.
  if pair_within(couplings, wire_radius.shift(1)) is some((i, j)) {
    fail CoilError.wires_overlap(i, j)
  }

  Inductance { scale, couplings, rings: Rings { weights, wire_radius, current: wire.current } }
}

// Returns two loops that are less than this distance apart, if there are any.
fn pair_within(couplings: Map<Spacing, Coupling>, distance: Float) -> (Int, Int)? {
  squared = distance.mul(distance, all_bits)
  for spacing, coupling in couplings {
    if spacing.nearest_squared().compare(squared) < 0 { return coupling.pair }
  }

  none
}

fn lengths_of(loops: [Loop]) -> List<fraction.Fraction> {
  loops.map(each => each.radius) + loops.map(each => each.position)
}

fn scaled(loops: [Loop], scale: Natural) -> List<ScaledLoop> {
  if loops.any(each => each.radius.sign() <= 0) { fail CoilError.radius_not_positive }
  loops.map(each => ScaledLoop {
    radius: each.radius.scaled_by(scale),
    position: each.position.scaled_by(scale),
    turns: Float.from_int(each.turns),
  })
}

fn couple(edit couplings: Map<Spacing, Coupling>, a: ScaledLoop, b: ScaledLoop, pair: (Int, Int)) {
  (inner, outer) = if a.radius.compare(b.radius) <= 0 { (a, b) } else { (b, a) }
  distance = a.position.sub(b.position, all_bits).abs()
  spacing = Spacing { inner_radius: inner.radius, outer_radius: outer.radius, distance }
  edit coupling = couplings.get_or_insert(spacing, Coupling { weight: Float.zero(), pair })
  add_product(edit coupling.weight, a.turns, b.turns)
}

fn add_product(edit total: Float, a: Float, b: Float) {
  total = total.add(a.mul(b, all_bits), all_bits)
}

// Returns the square of the least distance between the two loops.
fn Spacing.nearest_squared(self) -> Float {
  across = @outer_radius.sub(@inner_radius, all_bits)
  across.mul(across, all_bits).add(@distance.mul(@distance, all_bits), all_bits)
}

// Returns the two loops' mutual inductance, divided by μ0 π / 2.
//
// Maxwell's formula is μ0 sqrt(ab) ((2/k - k) K - (2/k) E), whose terms nearly cancel for distant
// loops. Run the mean from the greatest and least distances between the loops, and K and E are
// both multiples of π / 2 AGM. What cancels then drops out, and leaves the mean's positive sum.
fn Spacing.linkage(self, width: Precision) -> Ball {
  nearest_squared = @nearest_squared()
  gap = @inner_radius.mul(@outer_radius, all_bits).shift(2)

  // The sum is about gap² / 16 of the greater square, and fixed point needs room for its zeros.
  // Where there are very many, the mean takes few steps, and balls are quicker.
  zeros = 2 * max(nearest_squared.scale() - gap.scale(), 0)
  if zeros < width + 256 {
    accuracy = width + zeros + fixed_agm.most_steps(width) + 20
    farthest_squared = nearest_squared.add(gap, accuracy + 128)
    if Mean.of_squares(farthest_squared, nearest_squared, accuracy) is some(mean) {
      return mean.sum_over(width)
    }
  }

  (nearest, exact_gap) = (Ball.exact(nearest_squared), Ball.exact(gap))
  limits = agm.converge(nearest.add(exact_gap, width).sqrt(width), nearest, exact_gap, width)
  limits.sum.div(limits.mean, width)
}

// Returns the rings' own inductance, divided by μ0.
fn Rings.length(self, width: Precision) -> Ball {
  wire_radius = Ball.exact(@wire_radius)
  offset = Ball.from_int(@current.ring_quarters).shift(-2)
  var total = Ball.from_int(0)
  for radius, weight in @weights {
    logarithm = Ball.exact(radius).shift(3).div(wire_radius, width).ln(width)
    factor = Ball.exact(radius.mul(weight, all_bits))
    total = total.add(logarithm.sub(offset, width).mul(factor, width), width)
  }

  total
}

// Returns a ball that holds the inductance.
pub fn Inductance.bound(self, width: Precision) -> Ball fails MathError {
  var linkages = Ball.from_int(0)
  for spacing, coupling in @couplings {
    if coupling.weight.is_zero() { continue }
    linkages = linkages.add(spacing.linkage(width).mul(Ball.exact(coupling.weight), width), width)
  }

  pi = Ball.pi(width)
  var length = linkages.mul(pi, width).shift(-1)
  if @rings is some(rings) { length = length.add(rings.length(width), width) }

  // μ0 is 4π / 10^7 henries per metre.
  divisor = Float.from_natural(@scale.mul(Natural.from_u64(10_000_000)))
  length.mul(pi.shift(2), width).div(Ball.exact(divisor), width)
}

// Returns the inductance, correctly rounded to a number of significant decimal digits.
pub fn Inductance.to_digits(
  self,
  digits: Precision,
  rounding: Round = :half_even,
  width_limit: Precision? = none,
) -> Scientific fails MathError | Unsettled {
  settle.to_digits(digits, rounding, width_limit, width => @bound(width))
}

// Returns the inductance, correctly rounded to a number of bits.
pub fn Inductance.to_bits(
  self,
  precision: Precision,
  rounding: Round = :half_even,
  width_limit: Precision? = none,
) -> Float fails MathError | Unsettled {
  settle.to_bits(precision, rounding, width_limit, width => @bound(width))
}
