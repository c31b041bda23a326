// The arithmetic-geometric mean, from which pi, logarithms and elliptic integrals all come.
//
// From positive a₀ and b₀, each step takes aₙ = (aₙ₋₁ + bₙ₋₁) / 2 and bₙ = sqrt(aₙ₋₁ bₙ₋₁). They
// close in on the mean from both sides, and cₙ² = aₙ² - bₙ² doubles its leading zeros with each
// step.

import ./ball { Ball }
import ./errors { MathError }
import ./float { Precision }

// The mean, and the sum of 2^(n - 1) cₙ² for every n from 1 on. The mean's ball also holds the
// aₙ and bₙ of the last step that was taken.
pub data Limits { mean: Ball, sum: Ball }

// Starts from a₀ and b₀². The caller gives gap = a₀² - b₀² too, since it can usually find that
// without cancellation. The sum then keeps its relative accuracy, however near a₀ and b₀ are.
pub fn converge(take a: Ball, take b_squared: Ball, take gap: Ball, width: Precision) -> Limits {
  run(a, b_squared, gap, width, _ => {})
}

// Gives `follow` the bₙ² of each step but the last.
fn run(
  take a: Ball,
  take b_squared: Ball,
  take gap: Ball,
  width: Precision,
  follow: fn(Ball) fails MathError,
) -> Limits {
  var sum = Ball.from_int(0), step = 1
  loop {
    b = b_squared.sqrt(width)
    mean = a.add(b, width).shift(-1)
    c = if step == 1 { gap.div(mean, width).shift(-2) } else { a.sub(b, width).shift(-1) }
    c_squared = c.square(width)
    term = c_squared.shift(step - 1)
    sum = sum.add(term, width)

    // The bound is true after any step, so this only decides how tight it is.
    closeness = mean.center.scale() - c.center.scale()
    if c.sign() is none | some(0) or 2 * closeness > width { return with_tails(mean, sum, c, term) }

    // Once a and b are near, their product comes from squares that are already known, which is
    // Schönhage's saving. Before that, its terms would cancel.
    b_squared = if closeness > 2 {
      b_squared.add(gap.shift(-1).sub(c_squared.shift(1), width), width)
    } else {
      a.mul(b, width)
    }

    follow(b_squared)
    (a, gap) = (mean, c_squared)
    step += 1
  }
}

// Widens the results of step n to cover the steps that weren't taken. Let t = cₙ² / aₙ².
//
// The mean is between aₙ and bₙ = aₙ sqrt(1 - t), which is at least aₙ (1 - t).
//
// Since cₙ₊₁ = cₙ² / 4aₙ₊₁ and aₙ₊₁ >= aₙ / 2, the sum's next term is at most t / 2 of its last.
// Each later one at least halves, so together they're at most t of it.
fn with_tails(take mean: Ball, take sum: Ball, c: Ball, last_term: Ball) -> Limits {
  ratio = c.largest().mul(mean.largest_reciprocal())
  t = ratio.mul(ratio)
  mean_tail = mean.largest().mul(t)
  Limits { mean: mean.widen(mean_tail), sum: sum.widen(last_term.largest().mul(t)) }
}

// The function (ux² + wp) / (x² + p²), where p is positive, and u and w aren't negative.
pub data Factor { u: Ball, w: Ball, p: Ball }

// Returns the same as `converge`, and then an integral of the third kind: 2/π times that of
// factor / sqrt((x² + a₀²)(x² + b₀²)), for x from 0 up. This is Bulirsch's method. Nothing in it
// cancels, and it takes only as many steps as the mean does, whatever p is.
pub fn integrate(
  take factor: Factor,
  take a: Ball,
  take b_squared: Ball,
  take gap: Ball,
  width: Precision,
) -> (Limits, Ball) {
  limits = run(a, b_squared, gap, width, product => { factor = factor.next(product, width) })
  mean = limits.mean
  Factor { u, w, p } = factor.next(mean.square(width), width)

  // This is the integral if a and b both equal `mean`. It falls as either grows, so the true one
  // is this for some number between aₙ and bₙ, and the ball holds all of those.
  integral = u.mul(mean, width).add(w, width).div(mean.add(p, width).mul(mean, width), width)
  (limits, integral)
}

// Gauss's substitution of (x - ab / x) / 2 for x takes a and b one step on. The integral stays the
// same if the factor becomes the average of its values at x and ab / x.
fn Factor.next(self, ab: Ball, width: Precision) -> Factor {
  image = ab.div(@p, width)
  Factor {
    u: @w.div(@p, width).add(@u, width).shift(-1),
    w: @u.mul(image, width).add(@w, width).shift(-1),
    p: @p.add(image, width).shift(-1),
  }
}
