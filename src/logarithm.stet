// The natural logarithm, by Salamin's method: for a large s, ln s is nearly π / 2 AGM(1, 4 / s).

part of ball

// Fails if the value is certainly not positive, and is unbounded if it only may be.
pub fn Ball.ln(self, width: Precision) -> Ball fails MathError {
  sign = @sign() else return Ball.unbounded()
  if sign <= 0 { fail MathError.outside_domain }

  // The slope, 1 / x, is steepest at the ball's lower end.
  ln_of_exact(@center, width).widen(@radius.mul(@largest_reciprocal()))
}

fn ln_of_exact(x: Float, width: Precision) -> Ball {
  offset = Ball.exact(x).sub(Ball.from_int(1), width)
  nearness = max(0, -offset.center.scale())

  // For |d| <= 1/2, ln(1 + d) is within d² of d.
  if offset.center.is_zero() or nearness > width {
    tail = offset.largest().mul(offset.largest())
    return offset.widen(tail)
  }

  // ln x = ln(x 2^lift) - lift ln 2. Those terms are about as large as the width, and they cancel
  // down to about x - 1, so the bits that will be lost are added first, with a few for rounding.
  wider = width + nearness + u64(width).bit_width() + 12
  scale = wider / 2 + 4
  lift = scale - x.scale()
  pi = Ball.pi(wider)
  ln_2 = ln_of_large(Float.from_int(1).shift(scale), pi, wider).div(Ball.from_int(scale), wider)
  ln_of_large(x.shift(lift), pi, wider).sub(ln_2.mul(Ball.from_int(lift), wider), width)
}

// With k = 4 / s, the estimate π / 2 AGM(1, k) is the elliptic integral K'(k). That's more than
// ln s by less than k² / 4 of it (DLMF 19.9.2).
fn ln_of_large(s: Float, pi: Ball, width: Precision) -> Ball {
  require s.scale() > 3

  one = Ball.from_int(1)
  k_squared = Ball.from_int(4).div(Ball.exact(s), width).square(width)
  mean = agm.converge(one, k_squared, one.sub(k_squared, width), width).mean
  estimate = pi.shift(-1).div(mean, width)
  excess = estimate.largest().mul(k_squared.largest())
  estimate.widen(excess)
}
