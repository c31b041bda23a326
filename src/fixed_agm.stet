// The arithmetic-geometric mean in fixed point, with an error bound that's known in advance. It's
// several times faster than on balls, for starting values that aren't extremely far apart.
//
// It works on the squares A = a² and B = b². With U = (A + B) / 2, D = (A - B) / 4 and P = AB, a
// step costs one root and one square:
//
//     B' = sqrt(P)    D' = (U - B') / 8    U' = B' + 2D'    P' = P + D² - 16D'²
//
// The error bound. Let ε be Fixed's unit, let P₀ be the first P, and let δ = 16ε / P₀.
// - The defect P - AB is quartered by each step, which adds at most 18ε. So it stays below 24ε.
// - P never shrinks. So a step is an exact one, after which A and B move by at most δ of their
//   values. The last step, which divides, and the steps that aren't taken, each count as one more.
// - The squared mean, and the tail of the sum taken from U, are both means of A and B. They grow
//   with each and scale with the pair, so those moves change them by at most δ of their values too.
// - There are fewer than 24 such moves, so the mean is right to 32δ of its value.
// - The move after step n changes the sum by at most ¾ × 2ⁿ δ, which is under 2δ in all once the
//   sum is divided by 2^(steps + 1).

import ./ball { Ball }
import ./fixed { Fixed }
import ./float { Float, Precision }
import ./radius { Radius }

// How exactly to work. The unit ε is at most 2^-precision, and δ is at most 2^-accuracy.
pub data Plan { accuracy: Int, precision: Int, size: Size }

// P₀ has to be at least 2^-64, which is in the range of a Fixed's root. The mean is then over 2^-6.
const max_zeros = 64
const mean_zeros = 6

// No start needs this many steps, at the greatest size.
pub const max_steps = 21

// Plans for a P₀ of at least 2^-zeros. Returns none if that's too small, or the numbers too long.
pub fn Plan.for_accuracy(wanted: Int, zeros: Int) -> Plan? {
  if zeros > max_zeros { return none }

  // The bound leaves out terms in δ², so δ has to be small whatever is wanted.
  accuracy = max(wanted, 32)
  precision = accuracy + zeros + 4
  Plan { accuracy, precision, size: try fixed.size_for(precision) }
}

// Returns at least as many steps as any start takes to reach this width.
pub fn most_steps(width: Precision) -> Int { u64(width + 256).bit_width() + 2 }

// A mean that has converged, from starting values that were divided by 2^power.
pub type Mean {
  pub readonly plan: Plan,
  pub readonly power: Int,
  steps: Int,
  value: Fixed,
  first_arithmetic: Fixed,
  // The sum of 2^(n - 1) cₙ² for every n from 1 on, divided by 2^(steps + 1).
  sum: Fixed,
}

// Starts from two positive squares, in either order.
pub fn Mean.of_squares(a: Float, b: Float, accuracy: Int) -> Mean? {
  power = (max(a.scale(), b.scale()) + 2).ceil_div(2)
  plan = try Plan.for_accuracy(accuracy, 4 * power + 2 - a.scale() - b.scale())
  (x, y) = (Fixed.from_float(a, -2 * power, plan.size), Fixed.from_float(b, -2 * power, plan.size))
  Mean.of_fixed(x, y, power, plan)
}

// The larger square has to be from 1/16 to 1/4. Each may be out by 16ε divided by the larger,
// which is one more move.
pub fn Mean.of_fixed(a: Fixed, b: Fixed, power: Int, plan: Plan) -> Mean {
  first_arithmetic = a.add(b).shift_right(1)
  var arithmetic = copy first_arithmetic, product = a.mul(b)
  var gap_squared = a.sub(b).shift_right(2).square()
  var sum = Fixed.zero(plan.size), steps = 1

  // Once D⁴ / U³ is below ε, one more step is enough. U is over 2^-12.
  while 2 * gap_squared.leading_zeros() < plan.precision + 6 * mean_zeros {
    decreases max_steps - steps

    if steps >= max_steps { panic("every mean converges") }
    root = product.sqrt()
    gap = arithmetic.sub(root).shift_right(3)
    next_squared = gap.square()
    product = product.add(gap_squared).sub(next_squared, 4)
    (arithmetic, gap_squared) = (root.add(gap, 1), next_squared)
    sum = sum.shift_right(1).add(gap)
    steps += 1
  }

  // D' = D² / 4A', and A' is now as good as U. So is U' as good as the squared mean.
  gap = gap_squared.div(arithmetic).shift_right(2)
  value = arithmetic.sub(gap, 2).sub(gap, 1).sqrt()
  Mean { plan, power, steps, value, first_arithmetic, sum: sum.shift_right(1).add(gap) }
}

// Returns 2^power × dividend / value. The quotient has to be within 1/2 of zero.
fn Mean.divide(self, dividend: Fixed, error: Radius, power: Int, width: Precision) -> Ball {
  quotient = dividend.div(@value)
  largest = Radius.power_of_two(-quotient.leading_zeros())
  from_dividend = error.add(Radius.power_of_two(-@plan.precision)).shift(mean_zeros)
  spread = from_dividend.add(largest.shift(5 - @plan.accuracy))
  Ball.rounded(quotient.to_unrounded(power), spread.shift(power), width)
}

// A number from 2 to 4, such as pi, divided by 2^power.
fn Mean.scaled(self, x: Ball, power: Int) -> (Fixed, Radius) {
  error = x.radius.shift(-power).add(Radius.power_of_two(-@plan.precision))
  (Fixed.from_float(x.center, -power, @plan.size), error)
}

fn Mean.sum_error(self) -> Radius { Radius.power_of_two(1 - @plan.accuracy) }

// Returns pi / mean.
pub fn Mean.pi_over(self, width: Precision) -> Ball {
  (pi, error) = @scaled(Ball.pi(@plan.precision), 3 + mean_zeros)
  @divide(pi, error, 3 + mean_zeros - @power, width)
}

// Returns sum / mean.
pub fn Mean.sum_over(self, width: Precision) -> Ball {
  @divide(@sum, @sum_error(), @steps + 1 + @power, width)
}

// Returns pi × (U₀ - sum) / mean.
pub fn Mean.pi_times_rest_over(self, width: Precision) -> Ball {
  (pi, error) = @scaled(Ball.pi(@plan.precision), 3)
  rest = @first_arithmetic.shift_right(@steps + 1).sub(@sum)

  // Both factors are below 1/2, and what that saves covers the product's own error.
  @divide(rest.mul(pi), @sum_error().add(error), @steps + 4 + @power, width)
}
