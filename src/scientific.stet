// Decimal numbers, and their conversion to and from Floats.

part proofs/scientific

import ./errors { MathError, NotANumber }
import ./float { Float, Precision, max_scale }
import ./monotonic { Ratio, as_ratio, bits_between, is_between, whole_between }
import ./natural { Natural }
import ./numerals
import ./products { vectors_are_exact }
import ./rounding { is_rounding, rounds_to, stays_close }
import ./units { signed, unity }
import ./unrounded { Unrounded }

// Ten to this power is well beyond the range of a Float.
const max_exponent = 1 << 59

// The exact number ±coefficient × 10^exponent. The coefficient's trailing zeros are significant
// digits, so 1.50 and 1.5 aren't `==`. It prints as in -1.50e-7.
pub type Scientific {
  pub readonly is_negative: Bool,
  pub readonly coefficient: Natural,
  pub readonly exponent: Int,
} where -max_exponent <= exponent <= max_exponent

pub Scientific is Equal

pub Scientific is Shown {
  fn text(self) -> Text {
    if @coefficient.is_zero() { return "0" }
    digits = numerals.write(@coefficient)
    sign = if @is_negative { "-" } else { "" }
    point = if digits.size > 1 { "." } else { "" }
    "{sign}{digits[..1]}{point}{digits[1..]}e{@exponent + digits.size - 1}"
  }
}

fn Scientific.zero() -> Scientific {
  Scientific { is_negative: false, coefficient: Natural.zero(), exponent: 0 }
}

// Reads a number such as 12, -0.5, .5 or 6.02e23, with any number of digits.
pub fn Scientific.parse(text: Str) -> Scientific fails MathError | NotANumber {
  (is_negative, unsigned) = split_sign(text)
  (number, written_power) = unsigned.cut(if unsigned.has('E') { 'E' } else { 'e' })
  (whole, after_point) = number.cut('.')
  fraction = after_point else ""
  coefficient = numerals.read(whole + fraction) else fail NotANumber { text }
  (is_small, power_digits) = split_sign(written_power else "0")
  if numerals.read(power_digits) is none { fail NotANumber { text } }
  if coefficient.is_zero() { return Scientific.zero() }

  power = power_digits.to_int() else fail MathError.exponent_out_of_range
  exponent = i128(if is_small { -power } else { power }) - fraction.size
  if exponent.abs() > max_exponent { fail MathError.exponent_out_of_range }
  Scientific { is_negative, coefficient, exponent: Int(exponent) }
}

fn split_sign(text: Str) -> (Bool, Str) {
  if text.strip_prefix("-") is some(rest) { (true, rest) } else { (false, text.trim_prefix("+")) }
}

pub fn Scientific.to_float(self, precision: Precision, rounding: Round = :half_even) -> Float
    fails MathError {
  spec exact =
    times_ten_to(as_ratio(signed(@is_negative, @coefficient.value()) * unity()), @exponent)
  claim if succeeds and vectors_are_exact() {
    rounds_to(exact.over, exact.under, precision, rounding, result.value())
  }

  coefficient = Float.from_parts(@is_negative, @coefficient, 0)
  answer = round_scaled(coefficient, @exponent, precision, :bits(precision), rounding)
  Float.from_parts(answer.is_negative, answer.mantissa, answer.exponent)
}

// Whether this is x, rounded once to a multiple of its own last digit's worth. Zero has no digits,
// and is only the rounding of itself.
internal spec fn Scientific.is_rounding_of(self, x: Ratio, rounding: Round) -> Bool {
  if @coefficient.value() == 0 { return x.over == 0 }
  rounds_to_ones(times_ten_to(x, -@exponent), rounding, signed(@is_negative, @coefficient.value()))
}

internal fn Scientific.from_float(x: Float, digits: Precision, rounding: Round) -> Scientific {
  claim if succeeds and vectors_are_exact() { result.is_rounding_of(as_ratio(x.value()), rounding) }

  if x.is_zero() { return Scientific.zero() }

  // The first exponent that leaves few enough digits is the right one, even if rounding carried.
  var exponent = decimal_scale_at_most(x) - digits
  loop {
    Unrounded { is_negative, mantissa: coefficient, .. } =
      round_scaled(x, -exponent, bits_for(digits + 2), :whole, rounding)
    if coefficient.is_zero() { panic("the decimal scale is never overestimated") }
    if is_below_power_of_ten(coefficient, digits) {
      return Scientific { is_negative, coefficient, exponent }
    }

    exponent += 1
  }
}

// Whether the exponent that it prints with, if any, is at most this far from 0.
internal fn Scientific.prints_within(self, limit: Size) -> Bool {
  @coefficient.is_zero() or (@reaches_power_of_ten(-limit) and not @reaches_power_of_ten(limit + 1))
}

fn Scientific.reaches_power_of_ten(self, power: Int) -> Bool {
  require not @coefficient.is_zero()

  power <= @exponent or not is_below_power_of_ten(@coefficient, power - @exponent)
}

fn is_below_power_of_ten(n: Natural, power: Int) -> Bool {
  // log2(10) is more than 3.3219.
  i128(n.bit_length()) * 10_000 <= i128(power) * 33_219
    or n.compare(numerals.power_of_ten(power)) < 0
}

// Multiplies by 10^power.
internal fn Scientific.shift(take self, power: Int) -> Scientific {
  claim (old self).is_shifted_to(result, power)

  if @coefficient.is_zero() { self } else { Scientific { ..self, exponent: @exponent + power } }
}

// Returns enough bits for any whole number of this many digits, since log2(10) is less than 3.322.
pub fn bits_for(digits: Precision) -> Precision { Int(i128(digits) * 3322 / 1000) + 1 }

// Returns the n for which 10^(n - 1) <= |x| < 10^n, or 1 less.
pub fn decimal_scale_at_most(x: Float) -> Int {
  require not x.is_zero()

  // This is log10(2) × 2^64, to within 1. What's taken off covers that, and the F64's error.
  log_of_two: i128 = 0x4d10_4d42_7de7_fbcc
  leading = F64(x.mantissa.top_bits() >> 11) / F64(1 << 52)
  fraction = i128((leading.log10() * F64(1 << 32)).to_int_clamped() - 1) << 32
  Int(((x.scale() - 1) * log_of_two + fraction - (x.scale() - 1).abs()) >> 64) + 1
}

// What to round to.
type Target = bits(Precision) | whole

// Whether an answer, which has no tail, is x rounded once.
spec fn Target.is_answer(self, x: Ratio, rounding: Round, answer: Unrounded) -> Bool {
  match self {
    :bits(precision) =>
      rounds_to(x.over, x.under, precision, rounding, signed(answer.is_negative, answer.least()))
    :whole => rounds_to_ones(x, rounding, signed(answer.is_negative, answer.mantissa.value()))
  }
}

// `exact` is the number that x stands for.
fn Target.round(self, take x: Unrounded, exact: ProofOnly<Ratio>, rounding: Round) -> Unrounded {
  claim if succeeds and (old x).stands_for(exact.over, exact.under) {
    @is_answer(exact, rounding, result)
  }

  match self {
    :bits(precision) => {
      proof if x.stands_for(exact.over, exact.under) {
        x.rounds_as(exact.over, exact.under, precision, rounding)
      }

      Unrounded.from_float(x.round(precision, rounding))
    }
    :whole => {
      proof if x.stands_for(exact.over, exact.under) {
        x.rounds_to_whole_as(exact.over, exact.under, rounding)
      }

      Unrounded { is_negative: x.is_negative, mantissa: x.round_to_whole(rounding), exponent: 0 }
    }
  }
}

// Returns x × 10^power, rounded to a target that keeps at most `precision` bits.
//
// The power of five can be far too long to write out, so it's bracketed, and the bracket narrows
// until both sides give one answer. That has to happen once the power of five is exact.
fn round_scaled(
  x: Float,
  power: Int,
  precision: Precision,
  target: Target,
  rounding: Round,
) -> Unrounded {
  spec exact = times_ten_to(as_ratio(x.value()), power)
  claim if succeeds and vectors_are_exact() { target.is_answer(exact, rounding, result) }

  if power == 0 {
    return target.round(Unrounded.from_float(x), proof_only(exact), rounding)
  }

  var width = precision + 128
  loop {
    if 2 * power.abs() < width {
      fives = Float.from_natural(numerals.power_of_five(power.abs()))
      answer = round_with(x, fives, power, width, target, rounding)
      proof if vectors_are_exact() {
        target.takes_between(
          times_fives(x.value(), fives.value(), power),
          exact,
          times_fives(x.value(), fives.value(), power),
          rounding,
          answer,
        )
      }

      return answer
    }

    (low, high) =
      (power_of_five(power.abs(), width, :floor), power_of_five(power.abs(), width, :ceiling))
    answer = round_with(x, low, power, width, target, rounding)
    if answer == round_with(x, high, power, width, target, rounding) {
      proof if vectors_are_exact() {
        is_bracketed(x.value(), low.value(), high.value(), power)
        target.takes_between(
          times_fives(x.value(), low.value(), power),
          exact,
          times_fives(x.value(), high.value(), power),
          rounding,
          answer,
        )
      }

      return answer
    }

    width *= 2
  }
}

// Rounds x × 10^power, as if `fives` were 5^|power|.
fn round_with(
  x: Float,
  fives: Float,
  power: Int,
  width: Precision,
  target: Target,
  rounding: Round,
) -> Unrounded {
  require fives.sign() > 0, power.abs() <= max_scale
  spec exact = times_fives(x.value(), fives.value(), power)
  claim if succeeds and vectors_are_exact() { target.is_answer(exact, rounding, result) }

  unshifted = if power < 0 {
    Unrounded.quotient(x, fives, width)
  } else {
    Unrounded.product(x, fives)
  }

  spec before = unshifted
  scaled = unshifted.shift(power)
  proof if vectors_are_exact() {
    if power < 0 {
      before.shifts_as(x.value() * unity(), fives.value(), power, scaled)
    } else {
      before.shifts_as(x.value() * fives.value(), unity(), power, scaled)
    }
  }

  target.round(scaled, proof_only(exact), rounding)
}

// Whether a number is on this side of 5^power.
spec fn is_bound(n: Int, power: Int, side: Round) -> Bool {
  n >= 0
    and if side is :floor { n <= 5.power(power) * unity() } else { n >= 5.power(power) * unity() }
}

// Every step rounds the same way, so :floor gives a lower bound and :ceiling an upper one.
fn power_of_five(power: Int, width: Precision, side: Round) -> Float {
  require power >= 0, side is :floor | :ceiling
  claim if succeeds and vectors_are_exact() { is_bound(result.value(), power, side) }

  var value = Float.from_int(1)
  length = u64(power).bit_width()
  for bit in reverse 0..length {
    invariant if vectors_are_exact() { is_bound(value.value(), power >> bit, side) }

    spec (half, root) = (power >> (bit + 1), value.value())
    prove half >= 0 and power >> bit == 2 * half + ((power >> bit) & 1)
    value = value.mul(value, width, side)
    proof if vectors_are_exact() {
      keeps_side(root, half, root, half, width, side, value.value())
    }

    if ((power >> bit) & 1) == 1 {
      spec even = value.value()
      value = value.mul(Float.from_int(5), width, side)
      proof if vectors_are_exact() {
        keeps_side(even, 2 * half, 5 * unity(), 1, width, side, value.value())
      }
    }
  }

  value
}
