// Claims about Floats and error bounds count in units of 2^lowest_exponent. That's so small that
// every Float and Radius, and every product or quotient of two before it's rounded, is a whole
// number of them. None of this is compiled.

import ./bits { length_of, length_of_shifted }

// This is four times as far from 0 as a Float's scale can be.
pub const lowest_exponent = -(1 << 62)

// n × 2^exponent, in units.
pub spec fn amount(n: Int, exponent: Int) -> Int { n * pow2(exponent - lowest_exponent) }

// The number 1.
pub spec fn unity() -> Int { amount(1, 0) }

pub spec fn signed(is_negative: Bool, size: Int) -> Int {
  if is_negative { -size } else { size }
}

// Whether `scaled` is at least n × 2^power, for a power of either sign.
pub spec fn is_at_least_scaled(scaled: Int, n: Int, power: Int) -> Bool {
  if power >= 0 { scaled >= n * pow2(power) } else { scaled * pow2(-power) >= n }
}

// Factors of 2 can move between a number and its exponent.
pub proof fn rescale(n: Int, exponent: Int, count: Int) {
  require exponent >= lowest_exponent, count >= 0
  claim amount(n, exponent + count) == amount(n * pow2(count), exponent)
  claim amount(n, exponent + count) == amount(n, exponent) * pow2(count)
  claim pow2(count) == 1 << count

  pow2_of_sum(exponent - lowest_exponent, count)
  pow2_is_shift(count)
}

pub proof fn multiplied(a: Int, e: Int, b: Int, f: Int) {
  require e >= lowest_exponent, f >= lowest_exponent, e + f >= lowest_exponent
  claim amount(a, e) * amount(b, f) == amount(a * b, e + f) * unity()

  pow2_of_sum(e - lowest_exponent, f - lowest_exponent)
  pow2_of_sum(e + f - lowest_exponent, -lowest_exponent)
}

pub proof fn length_of_amount(n: Int, exponent: Int) {
  require n > 0, exponent >= lowest_exponent
  claim length_of(amount(n, exponent)) == length_of(n) + exponent - lowest_exponent
  claim amount(n, exponent) > 0

  length_of_shifted(n, exponent - lowest_exponent, amount(n, exponent))
}
