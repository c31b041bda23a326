// The true value stays within the bound. Whatever fractions two balls hold, the ball that comes
// from an operation on them holds the exact answer. Here x and y have the denominator `under`.

part of ball

pub proof fn sum_is_held(a: Ball, b: Ball, width: Precision, x: Int, y: Int, under: Int) {
  require under > 0, a.holds(x, under), b.holds(y, under)
  claim if a.add(b, width) returns sum { sum.holds(x + y, under) }
  claim if a.sub(b, width) returns difference { difference.holds(x - y, under) }

  spec spread = size_of(a.radius) + size_of(b.radius)
  if a.add(b, width) returns sum and sum.radius is not :infinite {
    sum.holds_near(a.center.value() + b.center.value(), spread, 1, x + y, under)
  }

  if a.sub(b, width) returns difference and difference.radius is not :infinite {
    difference.holds_near(a.center.value() - b.center.value(), spread, 1, x - y, under)
  }
}

pub proof fn copy_is_held(a: Ball, width: Precision, x: Int, under: Int) {
  require under > 0, a.holds(x, under)
  claim if a.round(width) returns rounded { rounded.holds(x, under) }
  claim if a.neg() returns negated { negated.holds(-x, under) }

  if a.round(width) returns rounded and rounded.radius is not :infinite {
    rounded.holds_near(a.center.value(), size_of(a.radius), 1, x, under)
  }
}

pub proof fn shift_is_held(a: Ball, power: Int, x: Int, under: Int) {
  require under > 0, a.holds(x, under), Int.min_value() <= power <= Int.max_value()
  claim if a.shift(power) returns shifted {
    if power >= 0 {
      shifted.holds(x * pow2(power), under)
    } else {
      shifted.holds(x, under * pow2(-power))
    }
  }

  if a.shift(power) returns shifted and shifted.radius is not :infinite {
    spec (error, r, wider) =
      (x - a.center.value() * under, size_of(a.radius), size_of(shifted.radius))
    if power >= 0 { mul_monotonic(r * pow2(power), wider, under) }
  }
}

pub proof fn product_is_held(a: Ball, b: Ball, width: Precision, x: Int, y: Int, under: Int) {
  require vectors_are_exact(), under > 0, a.holds(x, under), b.holds(y, under)
  claim if a.mul(b, width) returns product { product.holds(x * y, under * under * unity()) }

  if a.mul(b, width) returns product and product.radius is not :infinite {
    spec (c, d, r, s) = (a.center.value(), b.center.value(), size_of(a.radius), size_of(b.radius))
    product_spread(c * under, d * under, x, y, r * under, s * under)
    spec spread = r * (d.abs() + s) + c.abs() * s
    product.holds_near(c * d, spread, unity(), x * y, under * under)
  }
}

// A divisor that may be zero never gives a bounded quotient.
pub proof fn quotient_is_held(a: Ball, b: Ball, width: Precision, x: Int, y: Int, under: Int) {
  require vectors_are_exact(), under > 0, a.holds(x, under), b.holds(y, under)
  claim if a.div(b, width) returns quotient and quotient.radius is not :infinite {
    y != 0 and quotient.holds(signed(y < 0, x) * unity(), y.abs())
  }

  if a.div(b, width) returns quotient and quotient.radius is not :infinite {
    spec flips = b.center.is_negative
    quotient.holds_quotient(
      signed(flips, a.center.value()),
      b.center.magnitude(),
      size_of(a.radius),
      size_of(b.radius),
      signed(flips, x),
      signed(flips, y),
      under,
    )
  }
}
