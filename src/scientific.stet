// Decimal numbers, and their conversion to and from Floats.

import ./errors { MathError, NotANumber }
import ./float { Float, Precision }
import ./natural { Natural }
import ./numerals
import ./unrounded { Unrounded }

// Ten to this power is well beyond the range of a Float.
const max_exponent = 1 << 59

// The exact number ±coefficient × 10^exponent. The coefficient's trailing zeros are significant
// digits, so 1.50 and 1.5 aren't `==`. It prints as in -1.50e-7.
pub type Scientific {
  pub readonly is_negative: Bool,
  pub readonly coefficient: Natural,
  pub readonly exponent: Int,
} where -max_exponent <= exponent <= max_exponent

pub Scientific is Equal

pub Scientific is Shown {
  fn text(self) -> Text {
    if @coefficient.is_zero() { return "0" }
    digits = numerals.write(@coefficient)
    sign = if @is_negative { "-" } else { "" }
    point = if digits.size > 1 { "." } else { "" }
    "{sign}{digits[..1]}{point}{digits[1..]}e{@exponent + digits.size - 1}"
  }
}

fn Scientific.zero() -> Scientific {
  Scientific { is_negative: false, coefficient: Natural.zero(), exponent: 0 }
}

// Reads a number such as 12, -0.5, .5 or 6.02e23, with any number of digits.
pub fn Scientific.parse(text: Str) -> Scientific fails MathError | NotANumber {
  (is_negative, unsigned) = split_sign(text)
  (number, written_power) = unsigned.cut(if unsigned.has('E') { 'E' } else { 'e' })
  (whole, after_point) = number.cut('.')
  fraction = after_point else ""
  coefficient = numerals.read(whole + fraction) else fail NotANumber { text }
  (is_small, power_digits) = split_sign(written_power else "0")
  if numerals.read(power_digits) is none { fail NotANumber { text } }
  if coefficient.is_zero() { return Scientific.zero() }

  power = power_digits.to_int() else fail MathError.exponent_out_of_range
  exponent = i128(if is_small { -power } else { power }) - fraction.size
  if exponent.abs() > max_exponent { fail MathError.exponent_out_of_range }
  Scientific { is_negative, coefficient, exponent: Int(exponent) }
}

fn split_sign(text: Str) -> (Bool, Str) {
  if text.strip_prefix("-") is some(rest) { (true, rest) } else { (false, text.trim_prefix("+")) }
}

pub fn Scientific.to_float(self, precision: Precision, rounding: Round = :half_even) -> Float
    fails MathError {
  coefficient = Float.from_parts(@is_negative, @coefficient, 0)
  round_scaled(coefficient, @exponent, precision, scaled => scaled.round(precision, rounding))
}

internal fn Scientific.from_float(x: Float, digits: Precision, rounding: Round) -> Scientific {
  if x.is_zero() { return Scientific.zero() }

  // The first exponent that leaves few enough digits is the right one, even if rounding carried.
  var exponent = decimal_scale_at_most(x) - digits
  loop {
    coefficient = round_scaled(x, -exponent, bits_for(digits + 2), scaled => {
      scaled.round_to_whole(rounding)
    })

    if is_below_power_of_ten(coefficient, digits) {
      return Scientific { is_negative: x.is_negative, coefficient, exponent }
    }

    exponent += 1
  }
}

fn is_below_power_of_ten(n: Natural, power: Int) -> Bool {
  // log2(10) is more than 3.3219.
  i128(n.bit_length()) * 10_000 <= i128(power) * 33_219
    or n.compare(numerals.power_of_ten(power)) < 0
}

// Multiplies by 10^power.
internal fn Scientific.shift(take self, power: Int) -> Scientific {
  if @coefficient.is_zero() { self } else { Scientific { ..self, exponent: @exponent + power } }
}

// Returns enough bits for any whole number of this many digits, since log2(10) is less than 3.322.
pub fn bits_for(digits: Precision) -> Precision { Int(i128(digits) * 3322 / 1000) + 1 }

// Returns the n for which 10^(n - 1) <= |x| < 10^n, or 1 less.
pub fn decimal_scale_at_most(x: Float) -> Int {
  require not x.is_zero()

  // This is log10(2) × 2^64, to within 1. What's taken off covers that, and the F64's error.
  log_of_two: i128 = 0x4d10_4d42_7de7_fbcc
  leading = F64(x.mantissa.top_bits() >> 11) / F64(1 << 52)
  fraction = i128((leading.log10() * F64(1 << 32)).to_int_clamped() - 1) << 32
  Int(((x.scale() - 1) * log_of_two + fraction - (x.scale() - 1).abs()) >> 64) + 1
}

// Returns round(x × 10^power), where `round` is monotonic and keeps at most `precision` bits.
//
// The power of five can be far too long to write out, so it's bracketed, and the bracket narrows
// until both sides give one answer. That has to happen once the power of five is exact.
fn round_scaled<T: Owned + Equal>(
  x: Float,
  power: Int,
  precision: Precision,
  round: fn(take Unrounded) -> T fails MathError,
) -> T {
  if power == 0 { return round(Unrounded.from_float(x)) }

  var width = precision + 128
  loop {
    if 2 * power.abs() < width {
      fives = Float.from_natural(numerals.power_of_five(power.abs()))
      return round(scaled_by(x, fives, power, width))
    }

    (low, high) = (power_of_five(power.abs(), width, :down), power_of_five(power.abs(), width, :up))
    answer = round(scaled_by(x, low, power, width))
    if answer == round(scaled_by(x, high, power, width)) { return answer }
    width *= 2
  }
}

// Returns x × 10^power, given that fives is 5^|power|.
fn scaled_by(x: Float, fives: Float, power: Int, width: Precision) -> Unrounded {
  var scaled = if power < 0 {
    Unrounded.quotient(x, fives, width)
  } else {
    Unrounded.product(x, fives)
  }

  scaled.exponent += power
  scaled
}

// Every step rounds the same way, so :down gives a lower bound and :up an upper one.
fn power_of_five(power: Int, width: Precision, rounding: Round) -> Float {
  var value = Float.from_int(1)
  for bit in reverse 0..u64(power).bit_width() {
    value = value.mul(value, width, rounding)
    if ((power >> bit) & 1) == 1 { value = value.mul(Float.from_int(5), width, rounding) }
  }

  value
}
