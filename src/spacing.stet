// The mutual inductance of one pair of loops, whose lengths may have any number of bits, and its
// integrals along the axis, from which a sheet's comes.

import ./agm { Factor, Limits }
import ./ball { Ball }
import ./fixed_agm { Mean }
import ./float { Float, Precision, all_bits }

// All that the mutual inductance of two loops depends on.
pub data Spacing { inner_radius: Float, outer_radius: Float, distance: Float }

pub fn Spacing.of(take radius: Float, take other_radius: Float, take distance: Float) -> Spacing {
  if radius.compare(other_radius) <= 0 {
    Spacing { inner_radius: radius, outer_radius: other_radius, distance: distance.abs() }
  } else {
    Spacing { inner_radius: other_radius, outer_radius: radius, distance: distance.abs() }
  }
}

// Returns the square of the least distance between the two loops.
pub fn Spacing.nearest_squared(self) -> Float {
  across = @outer_radius.sub(@inner_radius, all_bits)
  across.mul(across, all_bits).add(@distance.mul(@distance, all_bits), all_bits)
}

// Returns the two loops' mutual inductance, divided by μ0 π / 2.
//
// Maxwell's formula is μ0 sqrt(ab) ((2/k - k) K - (2/k) E), whose terms nearly cancel for distant
// loops. Run the mean from the greatest and least distances between the loops, and K and E are
// both multiples of π / 2 AGM. What cancels then drops out, and leaves the mean's positive sum.
pub fn Spacing.linkage(self, width: Precision) -> Ball {
  nearest_squared = @nearest_squared()
  gap = @inner_radius.mul(@outer_radius, all_bits).shift(2)

  // The sum is about gap² / 16 of the greater square, and fixed point needs room for its zeros.
  // Where there are very many, the mean takes few steps, and balls are quicker.
  zeros = 2 * max(nearest_squared.scale() - gap.scale(), 0)
  if zeros < width + 256 {
    accuracy = width + zeros + fixed_agm.most_steps(width) + 20
    farthest_squared = nearest_squared.add(gap, accuracy + 128)
    if Mean.of_squares(farthest_squared, nearest_squared, accuracy) is some(mean) {
      return mean.sum_over(width)
    }
  }

  (nearest, exact_gap) = (Ball.exact(nearest_squared), Ball.exact(gap))
  limits = agm.converge(nearest.add(exact_gap, width).sqrt(width), nearest, exact_gap, width)
  limits.sum.div(limits.mean, width)
}

// Let R² = (a + b)² cos² θ + (a - b)² sin² θ for radii a and b, and r² = R² + z² for a distance z.
// The linkage is 1/π times the integral of (4ab sin θ cos θ)² / r³, for θ from 0 to π/2.
// Integrating along z turns 1 / r³ into z / R²r, and doing so again turns that into r / R².

// Returns the linkage's integral over the distances from 0 to this one.
pub fn Spacing.linkage_integral(self, width: Precision) -> Ball {
  if @distance.is_zero() { return Ball.from_int(0) }
  Span.of(self, width).integrate(width).1
}

// Returns an integral of that in turn. It isn't 0 at a distance of 0.
pub fn Spacing.linkage_double_integral(self, width: Precision) -> Ball {
  (span, three) = (Span.of(self, width), Ball.from_int(3))

  // Here the mean would be 0, but the integral is elementary.
  if @distance.is_zero() and @inner_radius == @outer_radius {
    return span.gap.mul(span.farthest, width).div(Ball.pi(width).mul(three, width), width)
  }

  // r / R² is z² / R²r + 1 / r. The part from 1 / r is (gap² / 4 - U × sum) / (3 × mean), where U
  // is halfway between the least and greatest r².
  (limits, integral) = span.integrate(width)
  half_gap = span.gap.shift(-1)
  halfway = span.nearest_squared.add(half_gap, width)
  rest = half_gap.square(width).sub(halfway.mul(limits.sum, width), width)
  integral.mul(span.along, width).add(rest.div(limits.mean.mul(three, width), width), width)
}

// A spacing's lengths, rounded. The gap is 4ab, and the ratio is |a - b| / (a + b).
data Span { along: Ball, ratio: Ball, gap: Ball, nearest_squared: Ball, farthest: Ball }

fn Span.of(spacing: Spacing, width: Precision) -> Span {
  (a, b) = (Ball.exact(spacing.inner_radius), Ball.exact(spacing.outer_radius))
  (along, across) = (Ball.exact(spacing.distance).round(width), b.sub(a, width))
  gap = a.mul(b, width).shift(2)
  nearest_squared = across.square(width).add(along.square(width), width)
  farthest = nearest_squared.add(gap, width).sqrt(width)
  Span { along, ratio: across.div(a.add(b, width), width), gap, nearest_squared, farthest }
}

// Returns the mean's limits, and the linkage's integral. That's z / 2 times
// (sum - gap / 2) / mean + gap × T, where T is 2/π times the integral of (a + b)² cos² θ / R²r.
fn Span.integrate(self, width: Precision) -> (Limits, Ball) {
  if @along.sign() == 0 {
    return (agm.converge(@farthest, @nearest_squared, @gap, width), Ball.from_int(0))
  }

  (limits, third_kind) = @third_kind(width)
  rest = limits.sum.sub(@gap.shift(-1), width).div(limits.mean, width)
  (limits, rest.add(third_kind.mul(@gap, width), width).mul(@along, width).shift(-1))
}

// Returns the mean's limits, and T. With x = farthest × cot θ, its factor is x² / (x² + p²), which
// is simply 1 if the radii are equal.
fn Span.third_kind(self, width: Precision) -> (Limits, Ball) {
  one = Ball.from_int(1)
  if @ratio.sign() == 0 {
    limits = agm.converge(@farthest, @nearest_squared, @gap, width)
    return (limits, one.div(limits.mean, width))
  }

  factor = Factor { u: one, w: Ball.from_int(0), p: @farthest.mul(@ratio, width) }
  agm.integrate(factor, @farthest, @nearest_squared, @gap, width)
}
