// Arithmetic-geometric means to about 80 bits, side by side in vectors of Twofolds.
//
// A step takes the squares A and B to B' = sqrt(AB) and A' = (U + B') / 2, where U = (A + B) / 2.
// They start 4-tidy, and each step adds at most 3 to that. So after n steps, each has moved them by
// at most δ = (3n + 9)² u² of their values. As in fixed_agm.stet, the mean is then right to 32δ of
// its value, and the sum to 2^(n + 3) δ of the first A.

import ./twofold { Twofold, u_squared }

// This many terms go side by side, which keeps the processor busy while each waits for its root.
pub const lanes = 32

// Steps go on until A - B is below 2^-20 of B.
const closeness = 1.0 / F64(1 << 20)

// What's then left out, and the steps' own errors, come to less than this much of a quotient.
pub const relative_error = 1.0 / F64(1 << 43) / F64(1 << 43)

// No lengths on a grid need this many steps.
const max_steps = 14

// A Twofold for each lane.
pub data Twofolds { highs: [F64; lanes] = [0.0; lanes], lows: [F64; lanes] = [0.0; lanes] }

pub inline fn Twofolds.get(self, k: Int) -> Twofold { Twofold { high: @highs[k], low: @lows[k] } }

pub inline fn Twofolds.set(edit self, k: Int, x: Twofold) {
  (@highs[k], @lows[k]) = (x.high, x.low)
}

// A mean for each lane.
pub data Means {
  a: Twofolds,
  b: Twofolds,
  // The last A - B, and the sum of those so far, each times 2^(n - 1).
  gaps: [F64; lanes] = [0.0; lanes],
  sums: Twofolds = Twofolds {},
  steps: Int = 0,
  // This is 2^steps.
  times: F64 = 1.0,
}

pub inline fn Means.converge(edit self) {
  for _ in 0..max_steps {
    var far = 0
    for k in 0..lanes {
      root = @a.get(k).mul(@b.get(k)).sqrt()
      (half_mean, half_root) = (@a.get(k).add(@b.get(k)).scale(0.25), root.scale(0.5))
      gap = half_mean.sub(half_root)
      @a.set(k, half_mean.add(half_root))
      @b.set(k, root)
      @sums.set(k, @sums.get(k).add(gap.scale(@times)))
      @gaps[k] = gap.high + gap.low
      far |= Int(@gaps[k] > closeness * root.high)
    }

    (@steps, @times) = (@steps + 1, 2.0 * @times)
    if far == 0 { return }
  }

  panic("every mean converges")
}

// Returns the most that the steps can have moved the sum, as a part of the first A.
pub inline fn Means.step_error(self) -> F64 {
  8.0 * @times * F64((3 * @steps + 9) * (3 * @steps + 9)) * u_squared
}

pub data Limits { mean: Twofold, reciprocal: F64, sum: Twofold, tail_error: F64 }

// With g = (A - B)² / 16U, which is below 2^-44 of U, the squared mean is U - 3g / 2, to within
// 2g² / U. The rest of the sum is 2^steps × g (1 + 9g / 8U), which an F64 has to 2^-46 of itself.
pub inline fn Means.limits(self, k: Int) -> Limits {
  arithmetic = @a.get(k).add(@b.get(k)).scale(0.5)
  root = arithmetic.high.sqrt()
  reciprocal = 1.0 / root
  quarter = 0.25 * @gaps[k] * reciprocal
  g = quarter * quarter
  rest = @times * g.mul_add(1.125 * g * reciprocal * reciprocal, g)
  left = (-root).mul_add(root, arithmetic.high) + (-1.5).mul_add(g, arithmetic.low)
  Limits {
    mean: Twofold { high: root, low: 0.5 * left * reciprocal },
    reciprocal,
    sum: Twofold.sum(@sums.highs[k], @sums.lows[k] + rest),
    tail_error: rest / F64(1 << 46),
  }
}
