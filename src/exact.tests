// The plain version that floats and bounds are tested against: exact fractions of lib/big's
// integers, and rounding by its definition.

import big { Integer }
import ./ball { Ball }
import ./float { Float }
import ./fraction { Fraction }
import ./natural { Natural }
import ./samples { Limb, natural_of, to_big }
import ./scientific { Scientific }
import ./short_totals { exactly }
import ./twofold { Twofold }

// The denominator is positive. The fraction needn't be in lowest terms.
pub data Exact { over: Integer, under: Integer }

pub fn whole(n: Int) -> Exact {
  Exact { over: Integer.from_int(n), under: Integer.from_int(1) }
}

pub fn power(base: Int, exponent: Int) -> Exact {
  magnitude = Exact { ..whole(1), over: Integer.from_int(base).pow(exponent.abs()) }
  if exponent < 0 { whole(1).div(magnitude) } else { magnitude }
}

pub fn signed(is_negative: Bool, magnitude: Natural) -> Exact {
  Exact { ..whole(1), over: Integer.from_sign_and_magnitude(is_negative, to_big(magnitude)) }
}

pub fn value_of(x: Float) -> Exact { signed(x.is_negative, x.mantissa).mul(power(2, x.exponent)) }

pub fn exact_f64(x: F64) -> Exact { value_of(Float.from_f64(x) else panic("it's finite")) }

pub fn decimal_value(x: Scientific) -> Exact {
  signed(x.is_negative, x.coefficient).mul(power(10, x.exponent))
}

pub fn fraction_value(x: Fraction) -> Exact {
  value_of(x.numerator).div(signed(false, x.denominator))
}

pub fn Exact.add(self, other: Exact) -> Exact {
  Exact { over: @over.mul(other.under).add(other.over.mul(@under)), under: @under.mul(other.under) }
}

pub fn Exact.sub(self, other: Exact) -> Exact { @add(other.mul(whole(-1))) }

pub fn Exact.mul(self, other: Exact) -> Exact {
  Exact { over: @over.mul(other.over), under: @under.mul(other.under) }
}

pub fn Exact.div(self, other: Exact) -> Exact {
  @mul(Exact { over: other.under.mul_int(other.over.sign()), under: other.over.abs() })
}

pub fn Exact.abs(self) -> Exact { Exact { over: @over.abs(), under: @under } }

pub fn Exact.compare(self, other: Exact) -> Int { @sub(other).over.sign() }

pub fn Exact.equals(self, other: Exact) -> Bool { @compare(other) == 0 }

// Rounds to a number of significant digits in a base.
pub fn Exact.round(self, base: Int, digits: Int, rounding: Round) -> Exact {
  if @over.is_zero() { return self }

  // Any first guess would do, and this one only saves time.
  bits = @over.magnitude.bit_length() - @under.magnitude.bit_length()
  var scale = if base == 10 { bits * 3 / 10 } else { bits }
  while @abs().compare(power(base, scale)) >= 0 { scale += 1 }
  while @abs().compare(power(base, scale - 1)) < 0 { scale -= 1 }

  unit = power(base, scale - digits)
  units = @div(unit)
  count = units.over.div_rounded(units.under, rounding) else panic("a denominator isn't 0")
  Exact { ..whole(1), over: count }.mul(unit)
}

// A generated Float. The shift gives short mantissas, which are the likeliest to tie.
pub data Sample { is_negative: Bool, pattern: List<Limb>, shift: u8, exponent: i8 }

pub fn Sample.float(self) -> Float {
  mantissa = natural_of(@pattern.first_items(5)).shift_right(@shift % 64)
  Float.from_parts(@is_negative, mantissa, 3 * Int(@exponent))
}

// Whether the exact value is in the ball.
pub fn holds(ball: Ball, x: Exact) -> Bool {
  error = ball.error() else return true
  x.sub(value_of(ball.center)).abs().compare(value_of(error)) <= 0
}

// Whether the ball's error is less than a part in 2^bits of its center.
pub fn is_good_to(ball: Ball, bits: Int) -> Bool {
  error = ball.error() else return false
  error.is_zero() or error.shift(bits).compare(ball.center.abs()) < 0
}

pub fn ball_of(x: Twofold) -> Ball { Ball.exact(exactly(x.high).add(exactly(x.low), 300)) }
