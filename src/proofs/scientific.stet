// Why a power of five can be bracketed, and how decimal answers move with their exponents.

part of scientific

// The fraction x × 10^power.
pub spec fn times_ten_to(x: Ratio, power: Int) -> Ratio {
  if power >= 0 {
    Ratio { ..x, over: x.over * 10.power(power) }
  } else {
    Ratio { ..x, under: x.under * 10.power(-power) }
  }
}

// The same, with `fives` in place of 5^|power|.
spec fn times_fives(x: Int, fives: Int, power: Int) -> Ratio {
  require fives > 0

  if power >= 0 {
    Ratio { over: x * fives * pow2(power), under: unity() }
  } else {
    Ratio { over: x * unity(), under: fives * pow2(-power) }
  }
}

proof fn is_bracketed(x: Int, low: Int, high: Int, power: Int) {
  spec fives = 5.power(power.abs()) * unity()

  require 0 < low <= fives <= high

  claim is_between(
    times_fives(x, low, power),
    times_ten_to(as_ratio(x), power),
    times_fives(x, high, power),
  )

  numerals.tens_are_fives_and_twos(power.abs())
  spec size = x.abs() * pow2(power.abs())
  mul_monotonic(low, fives, size)
  mul_monotonic(fives, high, size)
}

proof fn Target.takes_between(
  self,
  a: Ratio,
  x: Ratio,
  b: Ratio,
  rounding: Round,
  answer: Unrounded,
) {
  require is_between(a, x, b), @is_answer(a, rounding, answer), @is_answer(b, rounding, answer)
  claim @is_answer(x, rounding, answer)

  if self is :bits(precision) {
    bits_between(a, x, b, precision, rounding, signed(answer.is_negative, answer.least()))
  } else {
    ones_between(a, x, b, rounding, signed(answer.is_negative, answer.mantissa.value()))
  }
}

proof fn ones_between(a: Ratio, x: Ratio, b: Ratio, rounding: Round, rounded: Int) {
  require is_between(a, x, b),
    rounds_to_ones(a, rounding, rounded),
    rounds_to_ones(b, rounding, rounded)
  claim rounds_to_ones(x, rounding, rounded)

  whole_between(in_ones(a), in_ones(x), in_ones(b), rounding, rounded)
}

spec fn in_ones(x: Ratio) -> Ratio { Ratio { ..x, under: x.under * unity() } }

// Whether x, in the units of units.stet, rounds to this whole number.
pub spec fn rounds_to_ones(x: Ratio, rounding: Round, rounded: Int) -> Bool {
  is_rounding(rounded, x.over, x.under * unity(), rounding)
}

// Squaring a bound on a power of five, or multiplying it by 5, keeps it on the same side.
proof fn keeps_side(a: Int, m: Int, b: Int, n: Int, width: Int, rounding: Round, product: Int) {
  require m >= 0,
    n >= 0,
    rounding is :floor | :ceiling,
    is_bound(a, m, rounding),
    is_bound(b, n, rounding)
  require rounds_to(a * b, unity(), width, rounding, product)
  claim is_bound(product, m + n, rounding)

  power_of_sum(5, m, n)
  stays_close(a * b, unity(), width, rounding, product)
  product_grows(a, b, 5.power(m) * unity(), 5.power(n) * unity())
  product_grows(5.power(m) * unity(), 5.power(n) * unity(), a, b)
}

internal proof fn Scientific.rounds_between(self, a: Ratio, x: Ratio, b: Ratio, rounding: Round) {
  require is_between(a, x, b), @is_rounding_of(a, rounding), @is_rounding_of(b, rounding)
  claim @is_rounding_of(x, rounding)

  if @coefficient.value() == 0 {
    scaling_keeps_order(x.over, 0, b.under)
  } else {
    spec power = -@exponent
    scaling_keeps_order(x.over * a.under, a.over * x.under, 10.power(power.abs()))
    scaling_keeps_order(b.over * x.under, x.over * b.under, 10.power(power.abs()))
    prove is_between(times_ten_to(a, power), times_ten_to(x, power), times_ten_to(b, power))

    ones_between(
      times_ten_to(a, power),
      times_ten_to(x, power),
      times_ten_to(b, power),
      rounding,
      signed(@is_negative, @coefficient.value()),
    )
  }
}

// Dividing a number and its digits by the same power of ten leaves one the rounding of the other.
internal proof fn Scientific.rounds_shifted(
  self,
  n: Int,
  tens: Int,
  shifted: Scientific,
  rounding: Round,
) {
  require tens >= 0, @is_rounding_of(as_ratio(n), rounding), @is_shifted_to(shifted, -tens)
  claim shifted.is_rounding_of(Ratio { over: n, under: 10.power(tens) }, rounding)

  if @coefficient.value() != 0 {
    spec power = -@exponent
    spec (a, x) = (
      times_ten_to(as_ratio(n), power),
      times_ten_to(Ratio { over: n, under: 10.power(tens) }, power + tens),
    )
    if power >= 0 {
      power_of_sum(10, power, tens)
    } else if power + tens >= 0 {
      power_of_sum(10, power + tens, -power)
    } else {
      power_of_sum(10, -power - tens, tens)
    }

    ones_between(a, x, a, rounding, signed(@is_negative, @coefficient.value()))
  }
}

internal spec fn Scientific.is_shifted_to(self, shifted: Scientific, power: Int) -> Bool {
  shifted.is_negative == @is_negative
    and shifted.coefficient == @coefficient
    and (@coefficient.value() == 0 or shifted.exponent == @exponent + power)
}
