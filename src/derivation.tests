// The comment in fixed_agm.stet derives an error bound from one premise, that no operation is out
// by more than ε. Real roundings are far smaller than that and tend to cancel, so they can't show a
// mistake in it. This takes the same steps in long floats, and puts each one out by all of ε.

import random
import ./agm
import ./ball { Ball }
import ./float { Float }

// Operations are exact to this many bits, but for the errors that are put in.
const width = 900

// The errors all have one sign, or each kind of operation keeps its own, or they're at random.
data Rounder { unit: Float, signs: Int, rng: random.Rng? }

fn Rounder.blur(edit self, kind: Int, x: Float) -> Float {
  is_up = if edit @rng is some(rng) { rng.below(2) == 0 } else { (@signs >> kind) & 1 == 1 }
  if is_up { x.add(@unit, width) } else { x.sub(@unit, width) }
}

data Found { mean: Float, sum: Float, steps: Int }

// Halving is out by far less than ε, so only products, roots and quotients are blurred.
fn blurred_mean(a: Float, b: Float, edit rounder: Rounder) -> Found {
  var arithmetic = a.add(b, width).shift(-1), sum = Float.zero(), steps = 1
  var gap = a.sub(b, width).shift(-2), product = rounder.blur(0, a.mul(b, width))
  var squared = rounder.blur(1, gap.mul(gap, width))

  // This stops as soon as D⁴ / U³ may be below ε, given that U is over 2^-12.
  while not squared.is_zero() and 2 * squared.scale() > rounder.unit.scale() - 1 - 36 {
    root = rounder.blur(2, product).sqrt(width)
    gap = arithmetic.sub(root, width).shift(-3)
    next = rounder.blur(3 + steps % 2, gap.mul(gap, width))
    product = product.add(squared, width).sub(next.shift(4), width)
    (arithmetic, squared) = (root.add(gap.shift(1), width), next)
    sum = sum.add(gap.shift(steps + 1), width)
    steps += 1
  }

  gap = rounder.blur(5, squared).div(arithmetic, width).shift(-2)
  mean = rounder.blur(6, arithmetic.sub(gap.mul(Float.from_int(6), width), width)).sqrt(width)
  Found { mean, sum: sum.add(gap.shift(steps + 1), width), steps }
}

fn check(a: Float, b: Float, accuracy: Int, signs: Int, seed: u32?) {
  // δ = 16ε / P₀, and the squares may each start out by 16ε over the larger.
  delta = Float.from_int(1).shift(-accuracy)
  unit = delta.mul(a.mul(b, width), width).shift(-4)
  var rounder = Rounder { unit, signs, rng: seed.map(n => random.new(n)) }
  var start = Rounder { ..rounder, unit: unit.shift(4).div(a, width) }
  found = blurred_mean(start.blur(7, a), start.blur(8, b), edit rounder)

  (first, second) = (Ball.exact(a), Ball.exact(b))
  truth = agm.converge(first.sqrt(width), second, first.sub(second, width), width)
  expect Ball.around(found.mean, found.mean.mul(delta, 30).shift(5)).contains(truth.mean.center)
  expect Ball.around(found.sum, delta.shift(found.steps + 2)).contains(truth.sum.center)
}

test "the mean is right to 32δ and its sum to 2δ, whichever way each kind of error goes" {
  larger = Float.parse(each("0.0625", "0.2499"), 53)
  for apart in [0, 1, 56] {
    smaller = larger.mul(Float.parse("0.999", 53), 53).shift(-apart)
    for signs in 0..512 { check(larger, smaller, 32, signs, none) }
  }
}

test "and from any start, at any accuracy" (seed: u32, signs: u16, bits: u8) {
  var rng = random.new(seed)
  larger = Float.from_int((1 << 30) + rng.below(3 << 30)).shift(-34)
  ratio = Float.from_int((1 << 30) - rng.below(1 << rng.below(30)))
    .shift(-30 - rng.below(2) * rng.below(56))
  check(larger, larger.mul(ratio, width), 32 + Int(bits), signs, each(none, seed))
}
