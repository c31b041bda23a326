// Numbers that carry an error bound. Each operation takes a width, which is the number of bits to
// keep in the center, and returns a ball that holds the exact answer for every value in its inputs.

part elliptic, logarithm

import ./agm
import ./errors { MathError }
import ./fixed { Fixed }
import ./fixed_agm { Mean, Plan }
import ./float { Float, Precision }
import ./radius { Radius }
import ./unrounded { Unrounded }

// A number that's known only to lie near a center. An unbounded ball says nothing: it comes from an
// input that may or may not have been in a function's domain, and a greater width may mend it.
pub type Ball { pub readonly center: Float, internal readonly radius: Radius }

pub Ball is Equal

// The numbers from low to high, including both.
pub data Interval { low: Float, high: Float }

pub fn Ball.exact(take x: Float) -> Ball { Ball { center: x, radius: :zero } }

pub fn Ball.from_int(n: Int) -> Ball { Ball.exact(Float.from_int(n)) }

// Returns a ball that holds every number within |error| of the center.
pub fn Ball.around(take center: Float, error: Float) -> Ball {
  Ball { center, radius: Radius.covering(error) }
}

pub fn Ball.unbounded() -> Ball { Ball { center: Float.zero(), radius: :infinite } }

// Rounds an answer to make the center, and adds the rounding error to the radius.
internal fn Ball.rounded(take answer: Unrounded, radius: Radius, width: Precision) -> Ball {
  is_exact = answer.fits(width)
  center = answer.round(width, :half_even)
  error = if is_exact { Radius.zero } else { Radius.power_of_two(center.scale() - width - 1) }
  Ball { center, radius: radius.add(error) }
}

internal fn Ball.widen(take self, extra: Radius) -> Ball {
  Ball { radius: @radius.add(extra), center: @center }
}

// Returns the furthest that the value can be from the center, or none if the ball is unbounded.
pub fn Ball.error(self) -> Float? { @radius.to_float() }

// Returns the ball's ends, rounded outward, or none if it's unbounded.
pub fn Ball.ends(self, precision: Precision) -> Interval? fails MathError {
  error = try @error()
  Interval {
    low: @center.sub(error, precision, :floor),
    high: @center.add(error, precision, :ceiling),
  }
}

pub fn Ball.contains(self, x: Float) -> Bool fails MathError {
  error = @error() else return true

  // The error has no more bits than this, so rounding up can't take the distance past it.
  x.sub(@center, radius.bits, :up).abs().compare(error) <= 0
}

// Returns at least |x| for every x in the ball.
internal fn Ball.largest(self) -> Radius { Radius.covering(@center).add(@radius) }

// Returns at least 1 / |x| for every x in the ball.
internal fn Ball.largest_reciprocal(self) -> Radius { @radius.largest_reciprocal(@center) }

// Returns the sign that every number in the ball has, or none if that isn't certain.
pub fn Ball.sign(self) -> Int? {
  if @radius is :zero or @largest_reciprocal() is not :infinite { @center.sign() } else { none }
}

pub fn Ball.neg(take self) -> Ball { Ball { radius: @radius, center: @center.neg() } }

// Multiplies by 2^power.
pub fn Ball.shift(take self, power: Int) -> Ball fails MathError {
  Ball { radius: @radius.shift(power), center: @center.shift(power) }
}

pub fn Ball.round(take self, width: Precision) -> Ball fails MathError {
  Ball.rounded(Unrounded.from_float(@center), @radius, width)
}

pub fn Ball.add(self, other: Ball, width: Precision) -> Ball fails MathError {
  Ball.rounded(Unrounded.sum(@center, other.center, width), @radius.add(other.radius), width)
}

pub fn Ball.sub(self, other: Ball, width: Precision) -> Ball fails MathError {
  Ball.rounded(Unrounded.difference(@center, other.center, width), @radius.add(other.radius), width)
}

// For centers a and b, xy - ab = (x - a) y + a (y - b).
pub fn Ball.mul(self, other: Ball, width: Precision) -> Ball fails MathError {
  spread = @radius.mul(other.largest()).add(Radius.covering(@center).mul(other.radius))
  Ball.rounded(Unrounded.product(@center, other.center), spread, width)
}

pub fn Ball.square(self, width: Precision) -> Ball fails MathError { @mul(self, width) }

// Fails if the divisor is exactly zero, and is unbounded if it only may be.
pub fn Ball.div(self, divisor: Ball, width: Precision) -> Ball fails MathError {
  if divisor.sign() is none { return Ball.unbounded() }

  // For centers a and b, x/y - a/b = ((x - a) - (a/b)(y - b)) / y.
  quotient = Ball.rounded(Unrounded.quotient(@center, divisor.center, width), :zero, width)
  spread = @radius.add(quotient.largest().mul(divisor.radius)).mul(divisor.largest_reciprocal())
  quotient.widen(spread)
}

// Fails if the value is certainly negative, and is unbounded if it only may be.
pub fn Ball.sqrt(self, width: Precision) -> Ball fails MathError {
  sign = @sign() else return Ball.unbounded()
  if sign < 0 { fail MathError.outside_domain }
  if sign == 0 { return self }

  // The slope, 1 / (2 sqrt(x)), is steepest at the ball's lower end.
  spread = @radius.mul(@largest_reciprocal().sqrt()).shift(-1)
  Ball.rounded(Unrounded.root(@center, width), spread, width)
}
