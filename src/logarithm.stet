// The natural logarithm, by the arithmetic-geometric mean.

part of ball

// Fails if the value is certainly not positive, and is unbounded if it only may be.
pub fn Ball.ln(self, width: Precision) -> Ball fails MathError {
  sign = @sign() else return Ball.unbounded()
  if sign <= 0 { fail MathError.outside_domain }

  // The slope, 1 / x, is steepest at the ball's lower end.
  ln_of_exact(@center, width).widen(@radius.mul(@largest_reciprocal()))
}

fn ln_of_exact(x: Float, width: Precision) -> Ball {
  offset = Ball.exact(x).sub(Ball.from_int(1), width)
  nearness = max(0, -offset.center.scale())

  // For |d| <= 1/2, ln(1 + d) is within d² of d.
  if offset.center.is_zero() or nearness > width {
    tail = offset.largest().mul(offset.largest())
    return offset.widen(tail)
  }

  // ln x = ln(x 2^lift) - lift ln 2. Those terms cancel down to about x - 1, so the bits that will
  // be lost are added first, with a few for rounding.
  if Plan.for_accuracy(width + nearness + 13, nome_zeros + 5) is some(plan) {
    lift = -x.scale() - nome_zeros
    wider = width + nearness + 12
    two = if plan.accuracy <= stored_width {
      Ball.ln_2(plan.accuracy)
    } else {
      worked_out_ln_2(plan)
    }

    twos = two.mul(Ball.from_int(-lift), wider)
    return twos.sub(ln_of_inverse(x.shift(lift), plan, wider), width)
  }

  // Salamin's method has no limit on its width. Its terms are about as large as that width.
  wider = width + nearness + u64(width).bit_width() + 12
  scale = wider / 2 + 4
  lift = scale - x.scale()
  pi = Ball.pi(wider)
  two = ln_of_large(Float.from_int(1).shift(scale), pi, wider).div(Ball.from_int(scale), wider)
  ln_of_large(x.shift(lift), pi, wider).sub(two.mul(Ball.from_int(lift), wider), width)
}

// A smaller q needs fewer terms of the theta series, but more steps of the mean, and more bits.
const nome_zeros = 36

// Sasaki and Kanada's formula, ln(1 / q) = π / AGM(θ₃², θ₂²), for a q with `nome_zeros` leading
// zeros. Here θ₃ and θ₄ are 1 + 2 Σ (±q)^(n²), and θ₂⁴ = θ₃⁴ - θ₄⁴ is at least 16q.
fn ln_of_inverse(q: Float, plan: Plan, width: Precision) -> Ball {
  (third, fourth) = theta_powers(q, plan)
  Mean.of_fixed(third, third.sub(fourth), 2, plan).pi_over(width)
}

// Returns θ₃⁴ / 16 and θ₄⁴ / 16.
//
// Each term is out by about two units, and a Fixed is too short for 54 terms to count. So the two
// squares are out by less than half of the 256 units that the mean allows.
fn theta_powers(q: Float, plan: Plan) -> (Fixed, Fixed) {
  require q.scale() == -nome_zeros

  var odd = Fixed.from_float(q, 0, plan.size)
  var even = Fixed.from_float(Float.from_int(1), -1, plan.size)
  var term = copy odd, ratio = copy odd, n = 2
  q_squared = odd.square()
  while n * n * nome_zeros <= plan.precision {
    // The ratio, q^(2n - 1), needs only the digits that will reach the term.
    ratio = ratio.mul(q_squared, term.leading_zeros())
    term = term.mul(ratio)
    if n % 2 == 0 { even = even.add(term) } else { odd = odd.add(term) }
    n += 1
  }

  // These are halves of the theta functions, and the first is just over 1/2.
  (even.add(odd).square().square(), even.sub(odd).square().square())
}

fn worked_out_ln_2(plan: Plan) -> Ball {
  count = nome_zeros + 1
  inverse = ln_of_inverse(Float.from_int(1).shift(-count), plan, plan.accuracy)
  inverse.div(Ball.from_int(count), plan.accuracy)
}

const stored_ln_2: Ball = worked_out_ln_2(
  Plan.for_accuracy(stored_width + 64, nome_zeros + 5) else panic("the stored width is in range")
) catch _ {
  panic("ln 2 is in range")
}

internal fn Ball.ln_2(width: Precision) -> Ball {
  require width <= stored_width

  stored_ln_2.round(width)
}

// Salamin's method. With k = 4 / s, the estimate π / 2 AGM(1, k) is the elliptic integral K'(k).
// That's more than ln s by less than k² / 4 of it (DLMF 19.9.2).
fn ln_of_large(s: Float, pi: Ball, width: Precision) -> Ball {
  require s.scale() > 3

  one = Ball.from_int(1)
  k_squared = Ball.from_int(4).div(Ball.exact(s), width).square(width)
  mean = agm.converge(one, k_squared, one.sub(k_squared, width), width).mean
  estimate = pi.shift(-1).div(mean, width)
  excess = estimate.largest().mul(k_squared.largest())
  estimate.widen(excess)
}
