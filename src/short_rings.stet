// Sums of rings' own inductances, to about 80 bits. Each logarithm comes from a mean.

import ./ball { Ball }
import ./float { Float, Precision }
import ./grid { length_bits }
import ./length { Length }
import ./rings { Ring }
import ./short_means { Means, Twofolds, lanes }
import ./short_totals { Total, LaneTotals, max_width }
import ./twofold { Twofold, u_squared }

// Salamin's estimate of ln s is too large by less than 4 / s² of itself, and so by under 2^-92 once
// a ratio of more than 8 has been doubled this many times.
const lift = 44

// Returns the sum of weight × radius × (ln(8 radius / wire_radius) - quarters / 4), or none if the
// numbers aren't a grid's or the bound wouldn't be as tight as the width asks.
pub fn sum_of_rings(rings: [Ring], wire_radius: Float, quarters: Int, width: Precision) -> Ball? {
  if width > max_width { return none }
  total = try bound_of_rings(rings, wire_radius, quarters, width + 16)
  if total.error() is some(error) and error.shift(width).compare(total.center) <= 0 {
    total
  } else {
    none
  }
}

fn bound_of_rings(rings: [Ring], wire_radius: Float, quarters: Int, width: Precision) -> Ball? {
  // The mean from a and this is a × AGM(1, 4 / s), where s is 2^lift × 8a / wire_radius.
  thin = (try twofold_of(wire_radius)).scale(0.5.ldexp(-lift))
  var lengths = Total.zero(), totals = LaneTotals {}
  for batch in rings.chunks(lanes) {
    var radii = Twofolds { highs: [thin.high; lanes] }, factors = Twofolds {}
    for k, ring in batch {
      radius = try twofold_of(ring.radius)
      factor = radius.mul(try twofold_of(ring.weight)).tidied()
      radii.set(k, radius)
      factors.set(k, factor)
      lengths.add(Total {
        value: factor,
        error: 8.0 * u_squared * factor.high,
        magnitude: factor.high,
      })
    }

    add_rings(edit totals, radii, factors, thin.square())
  }

  logarithms = totals.total(min(rings.size, lanes)).ball(width).mul(Ball.pi(width), width).shift(-1)
  lifted = Ball.ln_2(width).mul(Ball.from_int(lift), width)
  offset = lifted.add(Ball.from_int(quarters).shift(-2), width)
  logarithms.sub(offset.mul(lengths.ball(width), width), width)
}

// Returns none unless x is a whole number that would fit a grid.
fn twofold_of(x: Float) -> Twofold? {
  if x.exponent < 0 or x.scale() > length_bits { return none }
  Length.of((try x.mantissa.to_i128()) << x.exponent).rounded()
}

// Adds factor × radius / mean.
simd fn add_rings(
  edit totals: LaneTotals,
  radii: Twofolds,
  factors: Twofolds,
  thin_squared: Twofold,
) {
  b = Twofolds { highs: [thin_squared.high; lanes], lows: [thin_squared.low; lanes] }
  var means = Means { a: radii, b }
  for k in 0..lanes { means.a.set(k, means.a.get(k).square()) }
  means.converge()
  for k in 0..lanes {
    limits = means.limits(k)
    term = radii.get(k).mul(factors.get(k)).div(limits.mean, limits.reciprocal).tidied()
    totals.values.set(k, totals.values.get(k).add(term))
    totals.magnitudes[k] += term.high
  }

  totals.count += 1
}
