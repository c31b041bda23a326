// short_agm.stet adds up the errors that the comments in twofold.stet give. These test each one.

import random
import ./exact { Exact, exact_f64, power, whole }

fn Twofold.exact(self) -> Exact { exact_f64(@high).add(exact_f64(@low)) }

// Returns a c-tidy number. Roundings cost most just above a power of two, and when the low part is
// as large as it may be, so most are like that.
fn any_twofold(edit rng: random.Rng, c: Int) -> Twofold {
  fraction = [rng.below(1 << 52), rng.below(1 << 46), (1 << 52) - 1 - rng.below(99)][rng.below(3)]
  high = F64((1 << 52) + fraction).ldexp([0, 1, rng.below(120) - 60][rng.below(3)])
  part = if rng.below(4) == 0 { rng.float() } else { 1.0 - rng.float() / 64.0 }
  Twofold { high, low: F64(c * (2 * rng.below(2) - 1)) * part * high.ldexp(-53) }
}

// Whether the error is at most eighths / 8 times u² of the size.
fn is_within(error: Exact, eighths: Int, size: Exact) -> Bool {
  error.abs().compare(size.mul(whole(eighths)).mul(power(2, -109))) <= 0
}

fn is_tidy(x: Twofold, c: F64, size: F64) -> Bool { x.low.abs() <= c * size.ldexp(-53) }

// The mean's steps use the first three, and its last quotient has a divisor like the fourth.
const tidiness = [1, 4, 46, 400]

test "a sum of two F64s is exact, and tidy" (a: F64, b: F64) {
  if not (a.abs() < 1e300 and b.abs() < 1e300) { return }
  sum = Twofold.sum(a, b)
  expect sum.exact().equals(exact_f64(a).add(exact_f64(b))) and sum.high == a + b
}

test "sums and differences are within their errors" (seed: u32) {
  var rng = random.new(seed)
  for c in tidiness {
    (a, b) = (any_twofold(edit rng, c), any_twofold(edit rng, c))
    (x, y) = (a.exact(), b.exact())
    for (found, truth) in [(a.add(b), x.add(y)), (a.sub(b), x.sub(y))] {
      expect is_within(found.exact().sub(truth), 8 * (2 * c + 1), x.add(y))
      expect is_tidy(found, F64(c + 1), a.high + b.high)
    }
  }
}

test "products and squares are within theirs" (seed: u32) {
  var rng = random.new(seed)
  for c in tidiness {
    (a, b) = (any_twofold(edit rng, c), any_twofold(edit rng, c))
    (x, y) = (a.exact(), b.exact())
    for (found, truth) in [(a.mul(b), x.mul(y)), (a.square(), x.mul(x))] {
      expect is_within(found.exact().sub(truth), 8 * (c * c + 3 * c + 2), truth)
      expect is_tidy(found, F64(2 * c + 1), found.high)
    }
  }
}

test "so are roots and quotients" (seed: u32) {
  var rng = random.new(seed)
  for c in tidiness {
    (a, b) = (any_twofold(edit rng, c), any_twofold(edit rng, c))
    (x, y) = (a.exact(), b.exact())

    // Squaring a root doubles its relative error.
    root = a.sqrt()
    expect is_within(root.exact().mul(root.exact()).sub(x), 2 * (c * c + 16 * c + 24), x)
    expect is_tidy(root, F64(c) / 2.0 + 1.0, root.high)

    quotient = a.div(b, 1.0 / b.high)
    expect is_within(quotient.exact().mul(y).sub(x), 16 * (c + 3) * (c + 3), x)
    expect is_tidy(quotient, F64(2 * c + 2), quotient.high)
  }
}
