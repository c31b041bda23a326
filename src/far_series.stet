// The linkage of loops that are far apart, to about 80 bits. A mean's sum would be a tiny part of
// their greatest distance squared, so they get a series instead.

import ./twofold { Twofold }

// With A and B as their greatest and least distances squared, loops are far apart if
// (A - B) / (A + B) is at most this.
const farness = 1.0 / 64.0

pub inline fn are_far(a: F64, b: F64) -> Bool { a - b <= farness * (a + b) }

// Returns the linkage of far loops, given the product of their radii and U = (A + B) / 2. With
// s = (ab / U)², it's s sqrt(U) F(3/4, 5/4; 2; 4s), in which nothing cancels.
//
// Here 4s is at most about 2^-12, and F's coefficients shrink. So its terms from s⁸ on are below
// 2^-96, and those from s³ on are below 2^-38, which an F64 has to 2^-88. The Twofolds' own errors
// are under 2^-93. That's all within a mean's `relative_error`.
pub inline fn far_linkage(product: Twofold, arithmetic: Twofold) -> Twofold {
  s = product.div(arithmetic, 1.0 / arithmetic.high).square().tidied()
  var tail = far_series[7]
  for n in reverse 3..7 { tail = tail.mul_add(s.high, far_series[n]) }
  second = Twofold.sum(far_series[2], tail * s.high)
  first = Twofold { high: far_series[1], low: 0.0 }.add(second.mul(s))
  s.add(s.square().mul(first)).mul(arithmetic.sqrt()).tidied()
}

// The coefficients of s⁰ to s⁷ in F, which are exact.
const far_series: [F64; 8] = far_coefficients()

fn far_coefficients() -> [F64; 8] {
  var series = [1.0; 8]
  for n in 1..8 {
    series[n] = series[n - 1] * F64((4 * n - 1) * (4 * n + 1)) / F64(4 * n * (n + 1))
  }

  series
}
