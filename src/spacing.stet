// The mutual inductance of one pair of loops, whose lengths may have any number of bits.

import ./agm
import ./ball { Ball }
import ./fixed_agm { Mean }
import ./float { Float, Precision, all_bits }

// All that the mutual inductance of two loops depends on.
pub data Spacing { inner_radius: Float, outer_radius: Float, distance: Float }

pub fn Spacing.of(take radius: Float, take other_radius: Float, take distance: Float) -> Spacing {
  if radius.compare(other_radius) <= 0 {
    Spacing { inner_radius: radius, outer_radius: other_radius, distance: distance.abs() }
  } else {
    Spacing { inner_radius: other_radius, outer_radius: radius, distance: distance.abs() }
  }
}

// Returns the square of the least distance between the two loops.
pub fn Spacing.nearest_squared(self) -> Float {
  across = @outer_radius.sub(@inner_radius, all_bits)
  across.mul(across, all_bits).add(@distance.mul(@distance, all_bits), all_bits)
}

// Returns the two loops' mutual inductance, divided by μ0 π / 2.
//
// Maxwell's formula is μ0 sqrt(ab) ((2/k - k) K - (2/k) E), whose terms nearly cancel for distant
// loops. Run the mean from the greatest and least distances between the loops, and K and E are
// both multiples of π / 2 AGM. What cancels then drops out, and leaves the mean's positive sum.
pub fn Spacing.linkage(self, width: Precision) -> Ball {
  nearest_squared = @nearest_squared()
  gap = @inner_radius.mul(@outer_radius, all_bits).shift(2)

  // The sum is about gap² / 16 of the greater square, and fixed point needs room for its zeros.
  // Where there are very many, the mean takes few steps, and balls are quicker.
  zeros = 2 * max(nearest_squared.scale() - gap.scale(), 0)
  if zeros < width + 256 {
    accuracy = width + zeros + fixed_agm.most_steps(width) + 20
    farthest_squared = nearest_squared.add(gap, accuracy + 128)
    if Mean.of_squares(farthest_squared, nearest_squared, accuracy) is some(mean) {
      return mean.sum_over(width)
    }
  }

  (nearest, exact_gap) = (Ball.exact(nearest_squared), Ball.exact(gap))
  limits = agm.converge(nearest.add(exact_gap, width).sqrt(width), nearest, exact_gap, width)
  limits.sum.div(limits.mean, width)
}
