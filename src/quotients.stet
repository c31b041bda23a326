// Division of limbs: Knuth's long division for short numbers, and Burnikel and Ziegler's recursion,
// which turns most of the work into multiplication, for long ones.

import ./limbs
import ./products

// The recursion is used once the quotient and the divisor both have this many limbs.
const recursive_size = 64

// Divides rest by the divisor, and leaves the remainder in rest. The divisor's top bit has to be
// set, and the quotient has to fit.
// allow(deep-input): The sizes halve every few calls, so the depth is logarithmic.
pub fn divide(edit quotient: [u64], edit rest: [u64], divisor: [u64]) {
  require rest.size == quotient.size + divisor.size
  require divisor.size > 0, divisor[divisor.size - 1] >= 1 << 63
  decreases (rest.size, 1)

  if min(quotient.size, divisor.size) < recursive_size {
    divide_by_steps(edit quotient, edit rest, divisor)
  } else if quotient.size >= divisor.size {
    half = quotient.size / 2
    divide(edit quotient[half..], edit rest[half..], divisor)
    divide(edit quotient[..half], edit rest[..half + divisor.size], divisor)
  } else {
    divide_by_top(edit quotient, edit rest, divisor)
  }
}

// The loop that adds a product is a third shorter than one that subtracts it. So rest has its bits
// flipped throughout, since x - y is ~(~x + y).
fn divide_by_steps(edit quotient: [u64], edit rest: [u64], divisor: [u64]) {
  require rest.size == quotient.size + divisor.size, divisor.size > 0

  size = divisor.size
  limbs.complement(edit rest)
  for i in reverse 0..quotient.size {
    edit flipped = rest[i..=i + size]
    var digit = estimate_digit(flipped, divisor)
    carry = limbs.add_product(edit flipped[..size], divisor, digit)
    var is_negative = limbs.add(edit flipped[size..], [carry])
    while is_negative {
      digit -= 1
      is_negative = not limbs.subtract(edit flipped, divisor)
    }

    quotient[i] = digit
  }

  limbs.complement(edit rest)
}

// Guesses a limb of the quotient from the top limbs. The guess is never too small, and seldom too
// large.
fn estimate_digit(flipped: [u64], divisor: [u64]) -> u64 {
  require flipped.size == divisor.size + 1, divisor.size > 0

  size = divisor.size
  top = divisor[size - 1]
  if ~flipped[size] == top { return u64.max_value() }
  (digit, left_over) = (~flipped[size]).div_wide(~flipped[size - 1], top)
  if size == 1 { return digit }

  second = divisor[size - 2]
  is_too_large = (digit.mul_high(second), digit *% second) > (left_over, ~flipped[size - 2])
  digit - u64(is_too_large)
}

// Divides by as many of the divisor's top limbs as the quotient has. That gives a quotient that's
// at most 2 too large, which the divisor's other limbs then correct.
fn divide_by_top(edit quotient: [u64], edit rest: [u64], divisor: [u64]) {
  require rest.size == quotient.size + divisor.size, quotient.size < divisor.size
  decreases (rest.size, 0)

  skipped = divisor.size - quotient.size
  top = divisor[skipped..]
  if limbs.compare(rest[divisor.size..], top) < 0 {
    divide(edit quotient, edit rest[skipped..], top)
  } else {
    // The guess wouldn't fit, so take the largest that does, which is B^n - 1 for n limbs. The top
    // of rest is top × B^n, so subtracting top × (B^n - 1) clears it and adds top.
    quotient.fill(u64.max_value())
    rest[divisor.size..].fill(0)
    _ = limbs.add(edit rest[skipped..], top)
  }

  var excess = List.filled(divisor.size, u64(0))
  products.multiply(edit excess, quotient, divisor[..skipped])
  var is_negative = limbs.subtract(edit rest, excess)
  while is_negative {
    _ = limbs.decrement(edit quotient)
    is_negative = not limbs.add(edit rest, divisor)
  }
}
