// Binary floats of any precision. A Float is an exact number, and has no precision of its own. Each
// operation is told how many bits to keep, and rounds the exact answer once.

import ./bits { length_of, length_of_shifted, ordered_by_length, shifted_is_quotient }
import ./errors { MathError, NotANumber }
import ./monotonic { as_ratio }
import ./natural { Natural }
import ./numerals
import ./places { sign_of }
import ./products { vectors_are_exact }
import ./rounding { doubled_root, rounds_to }
import ./scientific { Scientific }
import ./units { amount, length_of_amount, lowest_exponent, rescale, signed, unity }
import ./unrounded { Unrounded }

// A number of significant bits or digits.
pub type Precision = Size where it >= 1

// No number that fits in memory has this many bits, so arithmetic at this precision is exact.
pub const all_bits: Precision = 1 << 56

// A Float's `scale` is at most this far from 0, which leaves an Int room to add a few exponents.
pub const max_scale = 1 << 60

// The number ±mantissa × 2^exponent. There are no infinities, no NaN and no negative zero. The
// mantissa is odd, so each number has one form and `==` compares values.
pub type Float {
  pub readonly is_negative: Bool,
  pub readonly mantissa: Natural,
  pub readonly exponent: Int,
} where if mantissa.is_zero() { not is_negative and exponent == 0 } else { mantissa.has_bit(0) }
  claim -max_scale <= @exponent + length_of(@mantissa.value()) <= max_scale

// The number itself, for claims. They count in the units of units.stet.
pub spec fn Float.value(self) -> Int {
  claim (result < 0) == @is_negative, (result == 0) == (@mantissa.value() == 0)

  signed(@is_negative, @magnitude())
}

pub spec fn Float.magnitude(self) -> Int {
  claim result >= 0, (result == 0) == (@mantissa.value() == 0)

  amount(@mantissa.value(), @exponent)
}

pub Float is Equal

// Prints the exact value, as in -13*2^-4. For decimal digits, use `to_decimal`.
pub Float is Shown {
  fn text(self) -> Text {
    "{if @is_negative { "-" } else { "" }}{numerals.write(@mantissa)}*2^{@exponent}"
  }
}

pub fn Float.zero() -> Float {
  Float { is_negative: false, mantissa: Natural.zero(), exponent: 0 }
}

pub fn Float.from_int(n: Int) -> Float {
  claim result.value() == n * unity()

  Float.in_range(n < 0, Natural.from_u64(u64(i128(n).abs())), 0)
}

internal fn Float.from_i128(n: i128) -> Float {
  claim result.value() == n * unity()

  Float.in_range(n < 0, Natural.from_i128(n.abs()), 0)
}

pub fn Float.from_natural(take n: Natural) -> Float {
  claim result.value() == (old n).value() * unity()

  Float.in_range(false, n, 0)
}

// Returns the F64's exact value, or none if it's infinite or NaN.
pub fn Float.from_f64(x: F64) -> Float? {
  if not x.is_finite() { return none }
  field = Int((x.bits() >> 52) & 0x7ff)
  fraction = x.bits() & ((1 << 52) - 1)
  mantissa = if field == 0 { fraction } else { fraction | (1 << 52) }
  Float.in_range(x < 0.0, Natural.from_u64(mantissa), max(field, 1) - 1075)
}

// Reads a decimal number such as -0.5 or 6.02e23, and rounds it once.
pub fn Float.parse(text: Str, precision: Precision, rounding: Round = :half_even) -> Float
    fails MathError | NotANumber {
  Scientific.parse(text).to_float(precision, rounding)
}

// Rounds to a number of significant decimal digits.
pub fn Float.to_decimal(self, digits: Precision, rounding: Round = :half_even) -> Scientific
    fails MathError {
  claim if succeeds and vectors_are_exact() { result.is_rounding_of(as_ratio(@value()), rounding) }

  Scientific.from_float(self, digits, rounding)
}

// Returns exactly ±mantissa × 2^exponent.
pub fn Float.from_parts(is_negative: Bool, take mantissa: Natural, exponent: Int) -> Float
    fails MathError {
  spec size = (old mantissa).value()
  claim if fails { fails :exponent_out_of_range }
  claim fails == (size != 0 and (exponent + length_of(size)).abs() > max_scale)
  claim if succeeds {
    result.value() == signed(is_negative, amount(size, exponent))
  }

  scale = i128(exponent) + mantissa.bit_length()
  if scale.abs() > max_scale and not mantissa.is_zero() { fail MathError.exponent_out_of_range }
  Float.in_range(is_negative, mantissa, exponent)
}

// The same, for a caller that knows the scale to be in range.
internal fn Float.in_range(is_negative: Bool, take mantissa: Natural, exponent: Int) -> Float {
  spec size = (old mantissa).value()
  proved require size == 0 or (exponent + length_of(size)).abs() <= max_scale
  claim result.value() == signed(is_negative, amount(size, exponent))

  zeros = mantissa.lowest_bit() else return Float.zero()
  if zeros == 0 { return Float { is_negative, mantissa, exponent } }
  odd = mantissa.into_shifted_right(zeros)
  proof {
    shifted_is_quotient(size, zeros, odd.value())
    length_of_shifted(odd.value(), zeros, size)
    rescale(odd.value(), exponent, zeros)
  }

  Float { is_negative, mantissa: odd, exponent: exponent + zeros }
}

pub fn Float.is_zero(self) -> Bool { @mantissa.is_zero() }

// Returns -1, 0 or 1.
pub fn Float.sign(self) -> Int {
  claim result == sign_of(@value())

  if @is_negative { -1 } else { Int(not @is_zero()) }
}

// Returns the n for which 2^(n - 1) <= |self| < 2^n, or 0 for zero.
pub fn Float.scale(self) -> Int {
  claim result == @exponent + length_of(@mantissa.value())
  claim if @value() != 0 { length_of(@magnitude()) == result - lowest_exponent }

  proof if @value() != 0 { length_of_amount(@mantissa.value(), @exponent) }
  @exponent + @mantissa.bit_length()
}

pub fn Float.neg(take self) -> Float {
  claim result.value() == -(old self).value()

  Float { is_negative: @sign() > 0, exponent: @exponent, mantissa: @mantissa }
}

pub fn Float.abs(take self) -> Float {
  claim result.value() == (old self).value().abs()

  Float { ..self, is_negative: false }
}

// Multiplies by 2^power, exactly.
pub fn Float.shift(take self, power: Int) -> Float fails MathError {
  claim if succeeds and power >= 0 { result.value() == (old self).value() * pow2(power) }
  claim if succeeds and power < 0 { result.value() * pow2(-power) == (old self).value() }
  claim fails == ((old self).value() != 0 and ((old self).scale() + power).abs() > max_scale)

  exponent = @exponent.checked_add(power) else fail MathError.exponent_out_of_range
  proof if exponent >= lowest_exponent {
    rescale(@mantissa.value(), min(@exponent, exponent), power.abs())
  }

  Float.from_parts(@is_negative, @mantissa, exponent)
}

// Returns -1, 0 or 1 as this number is less than, equal to or greater than the other.
pub fn Float.compare(self, other: Float) -> Int {
  claim result == sign_of(@value() - other.value())

  proof {
    ordered_by_length(@magnitude(), other.magnitude())
    ordered_by_length(other.magnitude(), @magnitude())
  }

  if @sign() != other.sign() { return (@sign() - other.sign()).sign() }
  if @scale() != other.scale() { return @sign() * (@scale() - other.scale()).sign() }
  lowest = min(@exponent, other.exponent)
  (these, those) = (@in_units_of(lowest), other.in_units_of(lowest))
  proof scaling_keeps_order(these.value(), those.value(), pow2(lowest - lowest_exponent))
  @sign() * these.compare(those)
}

// Returns |self| / 2^exponent, which has to be a whole number.
internal fn Float.in_units_of(self, exponent: Int) -> Natural {
  require exponent <= @exponent
  claim if exponent >= lowest_exponent { amount(result.value(), exponent) == @magnitude() }

  proof if exponent >= lowest_exponent {
    rescale(@mantissa.value(), exponent, @exponent - exponent)
  }

  @mantissa.shift_left(@exponent - exponent)
}

// Whether the fraction over / under is so large or so small that, rounded, it may not be a Float.
pub spec fn is_extreme(over: Int, under: Int) -> Bool {
  require under > 0

  over != 0 and not -max_scale <= length_of(over.abs() / under) + lowest_exponent < max_scale
}

pub fn Float.round(self, precision: Precision, rounding: Round = :half_even) -> Float
    fails MathError {
  claim if succeeds { rounds_to(@value(), 1, precision, rounding, result.value()) }
  claim if fails { is_extreme(@value(), 1) }

  answer = Unrounded.from_float(self)
  proof answer.rounds_as(@value(), 1, precision, rounding)
  answer.round(precision, rounding)
}

pub fn Float.add(self, other: Float, precision: Precision, rounding: Round = :half_even) -> Float
    fails MathError {
  spec exact = @value() + other.value()
  claim if succeeds { rounds_to(exact, 1, precision, rounding, result.value()) }
  claim if fails { is_extreme(exact, 1) }

  answer = Unrounded.sum(self, other, precision)
  proof answer.rounds_as(exact, 1, precision, rounding)
  answer.round(precision, rounding)
}

pub fn Float.sub(self, other: Float, precision: Precision, rounding: Round = :half_even) -> Float
    fails MathError {
  spec exact = @value() - other.value()
  claim if succeeds { rounds_to(exact, 1, precision, rounding, result.value()) }
  claim if fails { is_extreme(exact, 1) }

  answer = Unrounded.difference(self, other, precision)
  proof answer.rounds_as(exact, 1, precision, rounding)
  answer.round(precision, rounding)
}

pub fn Float.mul(self, other: Float, precision: Precision, rounding: Round = :half_even) -> Float
    fails MathError {
  spec exact = @value() * other.value()
  claim if succeeds and vectors_are_exact() {
    rounds_to(exact, unity(), precision, rounding, result.value())
  }

  claim if fails and vectors_are_exact() { is_extreme(exact, unity()) }

  answer = Unrounded.product(self, other)
  proof if vectors_are_exact() { answer.rounds_as(exact, unity(), precision, rounding) }
  answer.round(precision, rounding)
}

// The same as `add` with all_bits.
internal fn Float.exact_add(self, other: Float) -> Float fails MathError {
  claim if succeeds { result.value() == @value() + other.value() }

  Unrounded { is_negative, mantissa, exponent, .. } = Unrounded.whole_sum(self, other)
  Float.from_parts(is_negative, mantissa, exponent)
}

// The same as `mul` with all_bits.
internal fn Float.exact_mul(self, other: Float) -> Float fails MathError {
  claim if succeeds and vectors_are_exact() { result.value() * unity() == @value() * other.value() }

  Unrounded { is_negative, mantissa, exponent, .. } = Unrounded.product(self, other)
  Float.from_parts(is_negative, mantissa, exponent)
}

// Fails with :division_by_zero if the divisor is zero.
pub fn Float.div(self, divisor: Float, precision: Precision, rounding: Round = :half_even) -> Float
    fails MathError {
  spec exact = signed(divisor.is_negative, @value()) * unity()
  claim (fails :division_by_zero) == (divisor.value() == 0), not fails :outside_domain
  claim if succeeds and vectors_are_exact() {
    rounds_to(exact, divisor.magnitude(), precision, rounding, result.value())
  }

  claim if fails :exponent_out_of_range and vectors_are_exact() {
    is_extreme(exact, divisor.magnitude())
  }

  answer = Unrounded.quotient(self, divisor, precision)
  proof if vectors_are_exact() {
    answer.rounds_as(exact, divisor.magnitude(), precision, rounding)
  }

  answer.round(precision, rounding)
}

// Fails with :outside_domain if this number is negative.
pub fn Float.sqrt(self, precision: Precision, rounding: Round = :half_even) -> Float
    fails MathError {
  spec exact = doubled_root(@value() * unity())
  claim (fails :outside_domain) == (@value() < 0), not fails :division_by_zero
  claim if succeeds and vectors_are_exact() {
    rounds_to(exact, 2, precision, rounding, result.value())
  }

  claim if fails :exponent_out_of_range and vectors_are_exact() { is_extreme(exact, 2) }

  answer = Unrounded.root(self, precision)
  proof if vectors_are_exact() { answer.rounds_as(exact, 2, precision, rounding) }
  answer.round(precision, rounding)
}
