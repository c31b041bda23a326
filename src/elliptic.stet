// Pi and the complete elliptic integrals. Their argument is the parameter m, which is k².

part of ball

// Constants are worked out to this many bits, and a few more, when the package is built.
internal const stored_width = 8192

const stored_pi: Ball = gauss_legendre(stored_width + 64) catch _ { panic("pi is in range") }

pub fn Ball.pi(width: Precision) -> Ball fails MathError {
  if width <= stored_width { stored_pi.round(width) } else { gauss_legendre(width) }
}

const stored_pi_squared: Ball = stored_pi.square(stored_width + 64) catch _ { panic("so is pi²") }

internal fn Ball.pi_squared(width: Precision) -> Ball {
  if width <= stored_width { stored_pi_squared.round(width) } else { Ball.pi(width).square(width) }
}

// The Gauss-Legendre formula, which is Legendre's relation at m = 1/2.
fn gauss_legendre(width: Precision) -> Ball {
  (one, half) = (Ball.from_int(1), Ball.from_int(1).shift(-1))
  limits = agm.converge(one, half, half, width)
  limits.mean.square(width).shift(2).div(one.sub(limits.sum.shift(2), width), width)
}

// K(m), the integral of 1 / sqrt(1 - m sin² θ) from 0 to π/2. It needs m < 1.
pub fn Ball.elliptic_k(self, width: Precision) -> Ball fails MathError {
  one = Ball.from_int(1)
  complement = one.sub(self, width + complement_bits)
  sign = complement.sign() else return Ball.unbounded()
  if sign <= 0 { fail MathError.outside_domain }
  if Mean.of_squares(one.center, complement.center, width + 8) is some(mean) {
    return mean.pi_over(width).shift(-1).for_all_of(complement)
  }

  half_pi_over(agm.converge(one, complement, self, width).mean, width)
}

// E(m), the integral of sqrt(1 - m sin² θ) from 0 to π/2. It needs m <= 1.
pub fn Ball.elliptic_e(self, width: Precision) -> Ball fails MathError {
  one = Ball.from_int(1)
  complement = one.sub(self, width + complement_bits)
  sign = complement.sign() else return Ball.unbounded()
  if sign < 0 { fail MathError.outside_domain }
  if sign == 0 { return one }

  accuracy = width + fixed_agm.most_steps(width) + 14
  if Mean.of_squares(one.center, complement.center, accuracy) is some(mean) {
    return mean.pi_times_rest_over(width).shift(-1).for_all_of(complement)
  }

  limits = agm.converge(one, complement, self, width)
  e_over_k = one.sub(@shift(-1), width).sub(limits.sum, width)
  half_pi_over(limits.mean, width).mul(e_over_k, width)
}

// Π(n, m), the integral of 1 / ((1 - n sin² θ) sqrt(1 - m sin² θ)) from 0 to π/2, where n is this
// ball. It needs n < 1 and m < 1.
pub fn Ball.elliptic_pi(self, m: Ball, width: Precision) -> Ball fails MathError {
  (one, wider) = (Ball.from_int(1), width + 16)
  (n_complement, complement) = (one.sub(self, wider), one.sub(m, wider))
  signs = [n_complement.sign(), complement.sign()]
  if signs.any(sign => sign is some(-1 | 0)) { fail MathError.outside_domain }
  if signs.any(sign => sign is none) { return Ball.unbounded() }

  // With x = cot θ, 1 / (1 - n sin² θ) is (x² + 1) / (x² + 1 - n).
  p = n_complement.sqrt(wider)
  factor = Factor { u: one, w: one.div(p, wider), p }
  (_, integral) = agm.integrate(factor, one, complement, m, wider)
  integral.mul(Ball.pi(wider), width).shift(-1)
}

// 1 - m gets this many more bits than the answer, so that rounding it costs nothing.
const complement_bits = 8

// Widens K or E from the center of 1 - m to its whole ball. Multiplying 1 - m by t changes their
// integrands by a factor of at most sqrt(t).
fn Ball.for_all_of(take self, complement: Ball) -> Ball {
  relative = complement.radius.mul(complement.largest_reciprocal()).shift(-1)
  spread = @largest().mul(relative)
  @widen(spread)
}

fn half_pi_over(mean: Ball, width: Precision) -> Ball { Ball.pi(width).shift(-1).div(mean, width) }
