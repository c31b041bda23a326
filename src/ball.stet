// Numbers that carry an error bound. Each operation takes a width, which is the number of bits to
// keep in the center, and returns a ball that holds the exact answer for every value in its inputs.

part elliptic, enclosure, logarithm, proofs/ball

import ./agm { Factor }
import ./errors { MathError }
import ./fixed { Fixed }
import ./fixed_agm { Mean, Plan }
import ./float { Float, Precision }
import ./places { sign_of }
import ./products { vectors_are_exact }
import ./radius { Radius, reaches, size_of }
import ./units { is_at_least_scaled, lowest_exponent, signed, unity }
import ./unrounded { Unrounded }

// A number that's known only to lie near a center. An unbounded ball says nothing: it comes from an
// input that may or may not have been in a function's domain, and a greater width may mend it.
pub type Ball { pub readonly center: Float, internal readonly radius: Radius }

pub Ball is Equal

// Whether the fraction over / under, in the units of units.stet, is in this ball.
pub spec fn Ball.holds(self, over: Int, under: Int) -> Bool {
  @radius is :infinite or (over - @center.value() * under).abs() <= size_of(@radius) * under
}

// The numbers from low to high, including both.
pub data Interval { low: Float, high: Float }

pub fn Ball.exact(take x: Float) -> Ball { Ball { center: x, radius: :zero } }

pub fn Ball.from_int(n: Int) -> Ball { Ball.exact(Float.from_int(n)) }

// Returns a ball that holds every number within |error| of the center.
pub fn Ball.around(take center: Float, error: Float) -> Ball {
  claim result.center.value() == (old center).value(), reaches(result.radius, error.value().abs())

  Ball { center, radius: Radius.covering(error) }
}

pub fn Ball.unbounded() -> Ball { Ball { center: Float.zero(), radius: :infinite } }

// Rounds an answer to make the center, and adds the rounding error to the radius.
internal fn Ball.rounded(take answer: Unrounded, radius: Radius, width: Precision) -> Ball {
  claim if fails { fails :exponent_out_of_range }
  claim if succeeds and radius is :infinite { result.radius is :infinite }
  claim if succeeds and (old answer).exponent >= lowest_exponent {
    result.covers_answer(old answer, size_of(radius))
  }

  proof if answer.exponent >= lowest_exponent { answer.nearest_is_close(width) }
  is_exact = answer.fits(width)
  center = answer.round(width, :half_even)
  error = if is_exact { Radius.zero } else { Radius.power_of_two(center.scale() - width - 1) }
  Ball { center, radius: radius.add(error) }
}

internal fn Ball.widen(take self, extra: Radius) -> Ball {
  claim result.center.value() == (old self).center.value(),
    reaches(result.radius, size_of((old self).radius) + size_of(extra))
  claim if (old self).radius is :infinite or extra is :infinite { result.radius is :infinite }

  Ball { radius: @radius.add(extra), center: @center }
}

// Returns the furthest that the value can be from the center, or none if the ball is unbounded.
pub fn Ball.error(self) -> Float? { @radius.to_float() }

// Whether all of the ball, multiplied by this factor, is from low to high.
pub spec fn Ball.is_between(self, low: Int, high: Int, factor: Int) -> Bool {
  @radius is not :infinite
    and low <= (@center.value() - size_of(@radius)) * factor
    and (@center.value() + size_of(@radius)) * factor <= high
}

// Returns the ball's ends, rounded outward, or none if it's unbounded.
pub fn Ball.ends(self, precision: Precision) -> Interval? fails MathError {
  claim if succeeds { (result is none) == (@error() is none) }
  claim if succeeds and result is some(ends) { @is_between(ends.low.value(), ends.high.value(), 1) }

  error = try @error()
  Interval {
    low: @center.sub(error, precision, :floor),
    high: @center.add(error, precision, :ceiling),
  }
}

pub fn Ball.contains(self, x: Float) -> Bool fails MathError {
  error = @error() else return true

  // The error has no more bits than this, so rounding up can't take the distance past it.
  x.sub(@center, radius.bits, :up).abs().compare(error) <= 0
}

// Returns at least |x| for every x in the ball.
internal fn Ball.largest(self) -> Radius {
  claim reaches(result, @center.magnitude() + size_of(@radius)),
    if @radius is :infinite { result is :infinite }

  Radius.covering(@center).add(@radius)
}

// Returns at least 1 / |x| for every x in the ball.
internal fn Ball.largest_reciprocal(self) -> Radius { @radius.largest_reciprocal(@center) }

// Returns the sign that every number in the ball has, or none if that isn't certain.
pub fn Ball.sign(self) -> Int? {
  claim if result is some(sign) {
    sign == sign_of(@center.value())
      and @radius is not :infinite
      and (@radius is :zero or size_of(@radius) < @center.magnitude())
  }

  if @radius is :zero or @largest_reciprocal() is not :infinite { @center.sign() } else { none }
}

pub fn Ball.neg(take self) -> Ball {
  claim result.center.value() == -(old self).center.value(), result.radius == (old self).radius

  Ball { radius: @radius, center: @center.neg() }
}

// Multiplies by 2^power.
pub fn Ball.shift(take self, power: Int) -> Ball fails MathError {
  spec center = (old self).center.value()
  claim if succeeds and (old self).radius is :infinite { result.radius is :infinite }
  claim if succeeds {
    (if power >= 0 {
      result.center.value() == center * pow2(power)
    } else {
      result.center.value() * pow2(-power) == center
    })
      and (result.radius is :infinite
        or is_at_least_scaled(size_of(result.radius), size_of((old self).radius), power))
  }

  Ball { radius: @radius.shift(power), center: @center.shift(power) }
}

pub fn Ball.round(take self, width: Precision) -> Ball fails MathError {
  claim if succeeds and (old self).radius is :infinite { result.radius is :infinite }
  claim if succeeds {
    result.covers((old self).center.value(), size_of((old self).radius), 1)
  }

  Ball.rounded(Unrounded.from_float(@center), @radius, width)
}

pub fn Ball.add(self, other: Ball, width: Precision) -> Ball fails MathError {
  claim if succeeds and (@radius is :infinite or other.radius is :infinite) {
    result.radius is :infinite
  }

  claim if succeeds {
    result.covers(
      @center.value() + other.center.value(),
      size_of(@radius) + size_of(other.radius),
      1,
    )
  }

  Ball.rounded(Unrounded.sum(@center, other.center, width), @radius.add(other.radius), width)
}

pub fn Ball.sub(self, other: Ball, width: Precision) -> Ball fails MathError {
  claim if succeeds and (@radius is :infinite or other.radius is :infinite) {
    result.radius is :infinite
  }

  claim if succeeds {
    result.covers(
      @center.value() - other.center.value(),
      size_of(@radius) + size_of(other.radius),
      1,
    )
  }

  Ball.rounded(Unrounded.difference(@center, other.center, width), @radius.add(other.radius), width)
}

// For centers a and b, xy - ab = (x - a) y + a (y - b).
pub fn Ball.mul(self, other: Ball, width: Precision) -> Ball fails MathError {
  spec r = size_of(@radius)
  spec s = size_of(other.radius)
  spec needed = r * (other.center.magnitude() + s) + @center.magnitude() * s
  claim if succeeds and (@radius is :infinite or other.radius is :infinite) {
    result.radius is :infinite
  }

  claim if succeeds and vectors_are_exact() {
    result.covers(@center.value() * other.center.value(), needed, unity())
  }

  (a, y) = (Radius.covering(@center), other.largest())
  (first, second) = (@radius.mul(y), a.mul(other.radius))
  spread = first.add(second)
  proof if spread is not :infinite {
    mul_monotonic(other.center.magnitude() + s, size_of(y), r)
    mul_monotonic(@center.magnitude(), size_of(a), s)
    mul_monotonic(size_of(first) + size_of(second), size_of(spread), unity())
  }

  answer = Unrounded.product(@center, other.center)
  spec exact = answer
  product = Ball.rounded(answer, spread, width)
  proof if vectors_are_exact() {
    product.covers_fraction(exact, size_of(spread), @center.value() * other.center.value(), unity())
  }

  product
}

pub fn Ball.square(self, width: Precision) -> Ball fails MathError { @mul(self, width) }

// Fails if the divisor is exactly zero, and is unbounded if it only may be.
pub fn Ball.div(self, divisor: Ball, width: Precision) -> Ball fails MathError {
  spec a = signed(divisor.center.is_negative, @center.value())
  spec b = divisor.center.magnitude()
  spec gap = b - size_of(divisor.radius)
  spec needed = size_of(@radius) * b + a.abs() * size_of(divisor.radius)
  claim if succeeds and result.radius is not :infinite {
    @radius is not :infinite and divisor.radius is not :infinite and gap > 0
  }

  claim if succeeds and vectors_are_exact() {
    result.covers(a * unity() * gap, needed * unity(), b * gap)
  }

  if divisor.sign() is none { return Ball.unbounded() }

  // For centers a and b, x/y - a/b = ((x - a) - (a/b)(y - b)) / y.
  answer = Unrounded.quotient(@center, divisor.center, width)
  spec exact = answer
  quotient = Ball.rounded(answer, :zero, width)
  (largest, reciprocal) = (quotient.largest(), divisor.largest_reciprocal())
  from_divisor = largest.mul(divisor.radius)
  numerator = @radius.add(from_divisor)
  spread = numerator.mul(reciprocal)
  spec narrow = quotient
  widened = quotient.widen(spread)
  proof if vectors_are_exact() and widened.radius is not :infinite {
    narrow.covers_fraction(exact, 0, a * unity(), b)
    quotient_is_at_most(
      a * unity(),
      b,
      narrow.center.value(),
      size_of(narrow.radius),
      size_of(largest),
    )

    divided_by_gap(size_of(numerator), gap, size_of(reciprocal), size_of(spread))
    widened.covers_quotient(
      a,
      b,
      size_of(@radius),
      size_of(divisor.radius),
      size_of(narrow.radius),
      size_of(largest),
      size_of(spread),
    )
  }

  widened
}

// Whether the square root of every number from low to high is in this ball.
pub spec fn Ball.holds_roots(self, low: Int, high: Int) -> Bool {
  (bottom, top) = (@center.value() - size_of(@radius), @center.value() + size_of(@radius))
  @radius is :infinite
    or ((bottom <= 0 or bottom * bottom <= low) and top >= 0 and high <= top * top)
}

// Fails if the value is certainly negative, and is unbounded if it only may be.
pub fn Ball.sqrt(self, width: Precision) -> Ball fails MathError {
  spec low = @center.value() - size_of(@radius)
  spec high = @center.value() + size_of(@radius)
  claim if fails :outside_domain { @radius is not :infinite and high < 0 }
  claim if succeeds and result.radius is not :infinite { @radius is not :infinite and low >= 0 }
  claim if succeeds and vectors_are_exact() { result.holds_roots(low * unity(), high * unity()) }

  sign = @sign() else return Ball.unbounded()
  if sign < 0 { fail MathError.outside_domain }
  if sign == 0 { return self }

  // The slope, 1 / (2 sqrt(x)), is steepest at the ball's lower end.
  reciprocal = @largest_reciprocal()
  twice_slope = reciprocal.sqrt()
  twice_spread = @radius.mul(twice_slope)
  spread = twice_spread.shift(-1)
  answer = Unrounded.root(@center, width)
  spec exact = answer
  root = Ball.rounded(answer, spread, width)
  proof if vectors_are_exact() and root.radius is not :infinite {
    steep_enough(size_of(@radius), low, size_of(reciprocal), size_of(twice_slope), size_of(spread))
    root.holds_roots_near(
      low * unity(),
      size_of(@radius) * unity(),
      exact.least(),
      exact.most(),
      size_of(spread),
    )
  }

  root
}
