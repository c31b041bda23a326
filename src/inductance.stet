// Inductances of coaxial loops.
//
// The geometry is worked out exactly, once. Every length is multiplied by a common denominator to
// make it a Float, and pairs of loops with the same spacing become one term. A winding of n turns
// then needs about n elliptic integrals and not n², and terms that cancel by symmetry vanish.

import ./agm
import ./ball { Ball }
import ./coil { CoilError, Loop }
import ./errors { MathError }
import ./float { Float, Precision, all_bits }
import ./fraction
import ./natural { Natural }
import ./scientific { Scientific }
import ./settle { Unsettled }

// An inductance in henries, which can be worked out to any precision.
pub type Inductance { scale: Natural, couplings: Map<Spacing, Coupling> }

// A Loop whose lengths have been multiplied by the scale.
data ScaledLoop { radius: Float, position: Float, turns: Float }

// All that the mutual inductance of two loops depends on.
data Spacing { inner_radius: Float, outer_radius: Float, distance: Float }

// The sum of the products of turns, over the pairs with one spacing, and the first of those pairs.
data Coupling { weight: Float, pair: (Int, Int) }

pub fn between(first: [Loop], second: [Loop]) -> Inductance {
  scale = fraction.common_denominator(lengths_of(first) + lengths_of(second))
  (these, those) = (scaled(first, scale), scaled(second, scale))
  var couplings = Map<Spacing, Coupling>()
  for i, a in these {
    for j, b in those { couple(edit couplings, a, b, (i, j)) }
  }

  for spacing, coupling in couplings {
    if spacing.nearest_squared().is_zero() {
      fail CoilError.loops_coincide(coupling.pair.0, coupling.pair.1)
    }
  }

  Inductance { scale, couplings }
}

fn lengths_of(loops: [Loop]) -> List<fraction.Fraction> {
  loops.map(each => each.radius) + loops.map(each => each.position)
}

fn scaled(loops: [Loop], scale: Natural) -> List<ScaledLoop> {
  if loops.any(each => each.radius.sign() <= 0) { fail CoilError.radius_not_positive }
  loops.map(each => ScaledLoop {
    radius: each.radius.scaled_by(scale),
    position: each.position.scaled_by(scale),
    turns: Float.from_int(each.turns),
  })
}

fn couple(edit couplings: Map<Spacing, Coupling>, a: ScaledLoop, b: ScaledLoop, pair: (Int, Int)) {
  (inner, outer) = if a.radius.compare(b.radius) <= 0 { (a, b) } else { (b, a) }
  distance = a.position.sub(b.position, all_bits).abs()
  spacing = Spacing { inner_radius: inner.radius, outer_radius: outer.radius, distance }
  edit coupling = couplings.get_or_insert(spacing, Coupling { weight: Float.zero(), pair })
  coupling.weight = coupling.weight.add(a.turns.mul(b.turns, all_bits), all_bits)
}

// Returns the square of the least distance between the two loops.
fn Spacing.nearest_squared(self) -> Float {
  across = @outer_radius.sub(@inner_radius, all_bits)
  across.mul(across, all_bits).add(@distance.mul(@distance, all_bits), all_bits)
}

// Returns the two loops' mutual inductance, divided by μ0 π / 2.
//
// Maxwell's formula is μ0 sqrt(ab) ((2/k - k) K - (2/k) E), whose terms nearly cancel for distant
// loops. Run the mean from the greatest and least distances between the loops, and K and E are
// both multiples of π / 2 AGM. What cancels then drops out, and leaves the mean's positive sum.
fn Spacing.linkage(self, width: Precision) -> Ball {
  nearest_squared = Ball.exact(@nearest_squared())
  gap = Ball.exact(@inner_radius.mul(@outer_radius, all_bits)).shift(2)
  farthest = nearest_squared.add(gap, width).sqrt(width)
  limits = agm.converge(farthest, nearest_squared, gap, width)
  limits.sum.div(limits.mean, width)
}

// Returns a ball that holds the inductance.
pub fn Inductance.bound(self, width: Precision) -> Ball fails MathError {
  var linkages = Ball.from_int(0)
  for spacing, coupling in @couplings {
    if coupling.weight.is_zero() { continue }
    linkages = linkages.add(spacing.linkage(width).mul(Ball.exact(coupling.weight), width), width)
  }

  // μ0 is 4π / 10^7 henries per metre.
  pi = Ball.pi(width)
  length = linkages.mul(pi, width).shift(-1)
  divisor = Float.from_natural(@scale.mul(Natural.from_u64(10_000_000)))
  length.mul(pi.shift(2), width).div(Ball.exact(divisor), width)
}

// Returns the inductance, correctly rounded to a number of significant decimal digits.
pub fn Inductance.to_digits(
  self,
  digits: Precision,
  rounding: Round = :half_even,
  width_limit: Precision? = none,
) -> Scientific fails MathError | Unsettled {
  settle.to_digits(digits, rounding, width_limit, width => @bound(width))
}

// Returns the inductance, correctly rounded to a number of bits.
pub fn Inductance.to_bits(
  self,
  precision: Precision,
  rounding: Round = :half_even,
  width_limit: Precision? = none,
) -> Float fails MathError | Unsettled {
  settle.to_bits(precision, rounding, width_limit, width => @bound(width))
}
