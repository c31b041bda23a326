import random
import ./agm
import ./ball { Ball }
import ./exact { ball_of }
import ./short_totals { exactly }

// The steps' own errors are usually the larger, so this starts where they've just stopped.
test "what's left out after the last step is within its share of the bound" (seed: u32) {
  var rng = random.new(seed)
  var means = Means { a: Twofolds {}, b: Twofolds {}, steps: 1, times: 2.0 }
  for k in 0..lanes {
    low = 1.0 + 3.0 * rng.float()
    means.gaps[k] = low * closeness * (1.0 - rng.float().powi(4))
    means.a.set(k, Twofold.sum(low, means.gaps[k]))
    means.b.set(k, Twofold { high: low, low: 0.0 })
  }

  for k in 0..lanes {
    (a, b, limits) = (ball_of(means.a.get(k)), ball_of(means.b.get(k)), means.limits(k))
    truth = agm.converge(a.sqrt(300), b, a.sub(b, 300), 300)
    mean_error = exactly(0.4 * relative_error * limits.mean.high)
    expect Ball.around(truth.mean.center, mean_error).contains(ball_of(limits.mean).center)
    expect Ball.around(truth.sum.center.shift(1), exactly(limits.tail_error))
      .contains(ball_of(limits.sum).center)
  }
}

test "each step is within the error that the comment gives" (seed: u32) {
  var rng = random.new(seed)
  var means = Means { a: Twofolds {}, b: Twofolds {} }
  apart = rng.below(200)
  for k in 0..lanes {
    (a, b) = (2.0 + rng.float(), (1.0 + rng.float()).ldexp(-apart))
    means.a.set(k, Twofold { high: a, low: a.ldexp(-51) * F64(rng.below(3) - 1) })
    means.b.set(k, Twofold { high: b, low: b.ldexp(-51) * F64(rng.below(3) - 1) })
  }

  start = means
  means.converge()
  delta = F64((3 * means.steps + 9).pow(2)) * u_squared
  for k in 0..lanes by 4 {
    var a = ball_of(start.a.get(k)), b = ball_of(start.b.get(k))
    for _ in 0..means.steps {
      root = a.mul(b, 300).sqrt(300)
      (a, b) = (a.add(b, 300).shift(-1).add(root, 300).shift(-1), root)
    }

    for (found, truth) in [(means.a.get(k), a), (means.b.get(k), b)] {
      expect Ball.around(truth.center, exactly(F64(means.steps) * delta * found.high))
        .contains(ball_of(found).center)
      expect found.low.abs() <= F64(3 * means.steps + 4) * found.high.ldexp(-53)
    }
  }
}
