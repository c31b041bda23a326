// Binary floats of any precision. A Float is an exact number, and has no precision of its own. Each
// operation is told how many bits to keep, and rounds the exact answer once.

import ./errors { MathError, NotANumber }
import ./natural { Natural }
import ./numerals
import ./scientific { Scientific }
import ./unrounded { Unrounded }

// A number of significant bits or digits.
pub type Precision = Size where it >= 1

// No number that fits in memory has this many bits, so arithmetic at this precision is exact.
pub const all_bits: Precision = 1 << 56

// A Float's `scale` is at most this far from 0, which leaves an Int room to add a few exponents.
pub const max_scale = 1 << 60

// The number ±mantissa × 2^exponent. There are no infinities, no NaN and no negative zero. The
// mantissa is odd, so each number has one form and `==` compares values.
pub type Float {
  pub readonly is_negative: Bool,
  pub readonly mantissa: Natural,
  pub readonly exponent: Int,
} where if mantissa.is_zero() { not is_negative and exponent == 0 } else { mantissa.has_bit(0) }

pub Float is Equal

// Prints the exact value, as in -13*2^-4. For decimal digits, use `to_decimal`.
pub Float is Shown {
  fn text(self) -> Text {
    "{if @is_negative { "-" } else { "" }}{numerals.write(@mantissa)}*2^{@exponent}"
  }
}

pub fn Float.zero() -> Float {
  Float { is_negative: false, mantissa: Natural.zero(), exponent: 0 }
}

pub fn Float.from_int(n: Int) -> Float {
  Float.in_range(n < 0, Natural.from_u64(u64(i128(n).abs())), 0)
}

internal fn Float.from_i128(n: i128) -> Float {
  Float.in_range(n < 0, Natural.from_i128(n.abs()), 0)
}

pub fn Float.from_natural(take n: Natural) -> Float { Float.in_range(false, n, 0) }

// Returns the F64's exact value, or none if it's infinite or NaN.
pub fn Float.from_f64(x: F64) -> Float? {
  if not x.is_finite() { return none }
  field = Int((x.bits() >> 52) & 0x7ff)
  fraction = x.bits() & ((1 << 52) - 1)
  mantissa = if field == 0 { fraction } else { fraction | (1 << 52) }
  Float.in_range(x < 0.0, Natural.from_u64(mantissa), max(field, 1) - 1075)
}

// Reads a decimal number such as -0.5 or 6.02e23, and rounds it once.
pub fn Float.parse(text: Str, precision: Precision, rounding: Round = :half_even) -> Float
    fails MathError | NotANumber {
  Scientific.parse(text).to_float(precision, rounding)
}

// Rounds to a number of significant decimal digits.
pub fn Float.to_decimal(self, digits: Precision, rounding: Round = :half_even) -> Scientific
    fails MathError {
  Scientific.from_float(self, digits, rounding)
}

// Returns exactly ±mantissa × 2^exponent.
pub fn Float.from_parts(is_negative: Bool, take mantissa: Natural, exponent: Int) -> Float
    fails MathError {
  scale = i128(exponent) + mantissa.bit_length()
  if scale.abs() > max_scale and not mantissa.is_zero() { fail MathError.exponent_out_of_range }
  Float.in_range(is_negative, mantissa, exponent)
}

// The same, for a caller that knows the scale to be in range.
internal fn Float.in_range(is_negative: Bool, take mantissa: Natural, exponent: Int) -> Float {
  zeros = mantissa.lowest_bit() else return Float.zero()
  if zeros == 0 { return Float { is_negative, mantissa, exponent } }
  Float { is_negative, mantissa: mantissa.into_shifted_right(zeros), exponent: exponent + zeros }
}

pub fn Float.is_zero(self) -> Bool { @mantissa.is_zero() }

// Returns -1, 0 or 1.
pub fn Float.sign(self) -> Int {
  if @is_negative { -1 } else { Int(not @is_zero()) }
}

// Returns the n for which 2^(n - 1) <= |self| < 2^n, or 0 for zero.
pub fn Float.scale(self) -> Int { @exponent + @mantissa.bit_length() }

pub fn Float.neg(take self) -> Float {
  Float { is_negative: @sign() > 0, exponent: @exponent, mantissa: @mantissa }
}

pub fn Float.abs(take self) -> Float { Float { ..self, is_negative: false } }

// Multiplies by 2^power, exactly.
pub fn Float.shift(take self, power: Int) -> Float fails MathError {
  exponent = @exponent.checked_add(power) else fail MathError.exponent_out_of_range
  Float.from_parts(@is_negative, @mantissa, exponent)
}

// Returns -1, 0 or 1 as this number is less than, equal to or greater than the other.
pub fn Float.compare(self, other: Float) -> Int {
  if @sign() != other.sign() { return (@sign() - other.sign()).sign() }
  if @scale() != other.scale() { return @sign() * (@scale() - other.scale()).sign() }
  lowest = min(@exponent, other.exponent)
  @sign() * @in_units_of(lowest).compare(other.in_units_of(lowest))
}

// Returns |self| / 2^exponent, which has to be a whole number.
internal fn Float.in_units_of(self, exponent: Int) -> Natural {
  @mantissa.shift_left(@exponent - exponent)
}

pub fn Float.round(self, precision: Precision, rounding: Round = :half_even) -> Float
    fails MathError {
  Unrounded.from_float(self).round(precision, rounding)
}

pub fn Float.add(self, other: Float, precision: Precision, rounding: Round = :half_even) -> Float
    fails MathError {
  Unrounded.sum(self, other, precision).round(precision, rounding)
}

pub fn Float.sub(self, other: Float, precision: Precision, rounding: Round = :half_even) -> Float
    fails MathError {
  Unrounded.difference(self, other, precision).round(precision, rounding)
}

pub fn Float.mul(self, other: Float, precision: Precision, rounding: Round = :half_even) -> Float
    fails MathError {
  Unrounded.product(self, other).round(precision, rounding)
}

// Fails with :division_by_zero if the divisor is zero.
pub fn Float.div(self, divisor: Float, precision: Precision, rounding: Round = :half_even) -> Float
    fails MathError {
  Unrounded.quotient(self, divisor, precision).round(precision, rounding)
}

// Fails with :outside_domain if this number is negative.
pub fn Float.sqrt(self, precision: Precision, rounding: Round = :half_even) -> Float
    fails MathError {
  Unrounded.root(self, precision).round(precision, rounding)
}
