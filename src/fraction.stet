// Exact fractions, for a coil's dimensions. A tenth of a metre isn't a binary float, and rounding
// it to one would spoil every digit of an inductance after the first few.

import ./ball { Ball }
import ./errors { MathError, NotANumber }
import ./float { Float, Precision, all_bits }
import ./natural { Natural }
import ./numerals
import ./scientific { Scientific }

// The numerator's exponent holds every factor of 2, so the denominator is odd. They have no common
// factor, so `==` compares values.
pub type Fraction { pub readonly numerator: Float, pub readonly denominator: Natural }
  where denominator.has_bit(0)

pub Fraction is Equal

pub fn Fraction.from_float(take x: Float) -> Fraction {
  Fraction { numerator: x, denominator: Natural.from_u64(1) }
}

pub fn Fraction.from_int(n: Int) -> Fraction { Fraction.from_float(Float.from_int(n)) }

// An exact number's size grows with its exponent, so a mistyped one could fill the memory.
const max_decimal_exponent = 1_000_000

// Reads a decimal number such as 0.025 or 25e-3, exactly. The fraction is as long as that number
// would be if it were written out without an exponent. It fails with :exponent_out_of_range if the
// exponent is beyond ±1,000,000 when one nonzero digit is before the point.
pub fn Fraction.parse(text: Str) -> Fraction fails MathError | NotANumber {
  decimal = Scientific.parse(text)
  if not decimal.prints_within(max_decimal_exponent) { fail MathError.exponent_out_of_range }
  (is_negative, exponent) = (decimal.is_negative, decimal.exponent)
  twos = Float.from_parts(is_negative, decimal.coefficient, exponent)
  fives = numerals.power_of_five(exponent.abs())
  if exponent < 0 { reduced(twos, fives) } else { Fraction.from_float(times(twos, fives)) }
}

fn reduced(take numerator: Float, take denominator: Natural) -> Fraction {
  common = numerator.mantissa.gcd(denominator)
  if common.to_u64() == 1 { return Fraction { numerator, denominator } }
  mantissa = numerator.mantissa.div_rem(common).0
  Fraction {
    numerator: Float.from_parts(numerator.is_negative, mantissa, numerator.exponent),
    denominator: denominator.div_rem(common).0,
  }
}

fn times(x: Float, n: Natural) -> Float {
  Float.from_parts(x.is_negative, x.mantissa.mul(n), x.exponent)
}

// Returns -1, 0 or 1.
pub fn Fraction.sign(self) -> Int { @numerator.sign() }

pub fn Fraction.neg(self) -> Fraction { Fraction { ..self, numerator: @numerator.neg() } }

// A sum over many sheets of unlike lengths has a long denominator, and the gcd of two long numbers
// is slow. So `add` and `mul` then look for common factors only where they can be, as Knuth does.
fn Fraction.is_long(self) -> Bool { @denominator.limbs.size > 2 }

pub fn Fraction.add(self, other: Fraction) -> Fraction fails MathError {
  if @is_long() or other.is_long() {
    shared = @denominator.gcd(other.denominator)
    (ours, theirs) = (@denominator.div_rem(shared).0, other.denominator.div_rem(shared).0)
    part = reduced(times(@numerator, theirs).add(times(other.numerator, ours), all_bits), shared)
    return Fraction { ..part, denominator: part.denominator.mul(ours).mul(theirs) }
  }

  sum = times(@numerator, other.denominator).add(times(other.numerator, @denominator), all_bits)
  reduced(sum, @denominator.mul(other.denominator))
}

pub fn Fraction.sub(self, other: Fraction) -> Fraction fails MathError { @add(other.neg()) }

pub fn Fraction.mul(self, other: Fraction) -> Fraction fails MathError {
  if @is_long() or other.is_long() {
    (a, b) = (reduced(@numerator, other.denominator), reduced(other.numerator, @denominator))
    numerator = a.numerator.mul(b.numerator, all_bits)
    return Fraction { numerator, denominator: a.denominator.mul(b.denominator) }
  }

  reduced(@numerator.mul(other.numerator, all_bits), @denominator.mul(other.denominator))
}

pub fn Fraction.div(self, divisor: Fraction) -> Fraction fails MathError {
  old_top = divisor.numerator
  if old_top.is_zero() { fail MathError.division_by_zero }
  new_top = Float.from_parts(old_top.is_negative, divisor.denominator, -old_top.exponent)
  @mul(Fraction { numerator: new_top, denominator: old_top.mantissa })
}

pub fn Fraction.bound(self, width: Precision) -> Ball fails MathError {
  Ball.exact(@numerator).div(Ball.exact(Float.from_natural(@denominator)), width)
}

// Returns this fraction times a multiple of its denominator.
internal fn Fraction.scaled_by(self, multiple: Natural) -> Float {
  (factor, remainder) = multiple.div_rem(@denominator)
  if not remainder.is_zero() { panic("the scale is a multiple of the denominator") }
  times(@numerator, factor)
}
