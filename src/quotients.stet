// Division of limbs: Knuth's long division for short numbers, and Burnikel and Ziegler's recursion,
// which turns most of the work into multiplication, for long ones.

part proofs/quotients

import ./limbs
import ./places {
  all_zeros, below_multiple, changed_from, fits_in, place, place_of_sum, split_at, worth,
}
import ./products { vectors_are_exact }

pub spec fn divides(dividend: Int, divisor: Int, quotient: Int, remainder: Int) -> Bool {
  dividend == quotient * divisor + remainder and 0 <= remainder < divisor
}

// The recursion is used once the quotient and the divisor both have this many limbs.
const recursive_size = 64

// Divides rest by the divisor, and leaves the remainder in rest. The divisor's top bit has to be
// set, and the quotient has to fit.
// allow(deep-input): The sizes halve every few calls, so the depth is logarithmic.
pub fn divide(edit quotient: [u64], edit rest: [u64], divisor: [u64]) {
  require rest.size == quotient.size + divisor.size
  require divisor.size > 0, divisor[divisor.size - 1] >= 1 << 63
  decreases (rest.size, 1)
  spec is_sound =
    vectors_are_exact() and worth(old rest) < place((old quotient).size) * worth(divisor)
  claim if is_sound {
    divides(worth(old rest), worth(divisor), worth(quotient), worth(rest))
  }

  if min(quotient.size, divisor.size) < recursive_size {
    divide_by_steps(edit quotient, edit rest, divisor)
  } else if quotient.size >= divisor.size {
    half = quotient.size / 2
    proof {
      place_of_sum(half, quotient.size - half)
      below_multiple(rest, half, place(quotient.size - half) * worth(divisor))
    }

    prove if is_sound {
      worth(rest[half..]) < place(quotient.size - half) * worth(divisor)
    }

    divide(edit quotient[half..], edit rest[half..], divisor)
    spec upper = worth(quotient[half..])
    proof if is_sound { upper_half(old rest, rest, half, divisor, upper) }
    divide(edit quotient[..half], edit rest[..half + divisor.size], divisor)
    proof {
      split_at(quotient, half)
      split_at(rest, half + divisor.size)
    }

    prove worth(quotient[half..]) == upper
    prove if is_sound { worth(rest) == worth(rest[..half + divisor.size]) }
  } else {
    divide_by_top(edit quotient, edit rest, divisor)
  }
}

// The loop that adds a product is a third shorter than one that subtracts it. So rest has its bits
// flipped throughout, since x - y is ~(~x + y).
fn divide_by_steps(edit quotient: [u64], edit rest: [u64], divisor: [u64]) {
  require rest.size == quotient.size + divisor.size, divisor.size > 0
  spec fits = worth(old rest) < place((old quotient).size) * worth(divisor)
  claim if fits {
    divides(worth(old rest), worth(divisor), worth(quotient), worth(rest))
  }

  size = divisor.size
  limbs.complement(edit rest)
  for i in reverse 0..quotient.size {
    invariant if fits {
      worth(old rest) == place(i) * worth(quotient[i..]) * worth(divisor) + unflipped(rest)
        and unflipped(rest) < place(i) * worth(divisor)
    }

    spec (before, upper) = (rest, worth(quotient[i + 1..]))
    proof if fits { in_window(rest, i, divisor) }
    digit = take_digit(edit rest[i..=i + size], divisor)
    quotient[i] = digit
    proof if fits { after_window(before, rest, i, divisor, digit) }
    prove worth(quotient[i..]) == digit + (1 << 64) * upper and place(i + 1) == (1 << 64) * place(i)
  }

  limbs.complement(edit rest)
}

// Returns a limb of the quotient, and takes that multiple of the divisor away.
inline fn take_digit(edit flipped: [u64], divisor: [u64]) -> u64 {
  require flipped.size == divisor.size + 1, divisor.size > 0
  spec start = unflipped(old flipped)
  claim if start < (1 << 64) * worth(divisor) {
    divides(start, worth(divisor), result, unflipped(flipped))
  }

  size = divisor.size
  var digit = estimate_digit(flipped, divisor)
  proof split_at(flipped, size)
  carry = limbs.add_product(edit flipped[..size], divisor, digit)
  spec low = worth(flipped[..size])
  prove flipped[size..] == (old flipped)[size..]
  var is_negative = limbs.add(edit flipped[size..], [carry])
  proof {
    split_at(flipped, size)
    place_of_sum(size, 1)
  }

  prove worth(flipped[..size]) == low and worth([carry]) == carry
  while is_negative {
    spec left = unflipped(flipped) - if is_negative { place(size + 1) } else { 0 }

    invariant start == digit * worth(divisor) + left
    invariant if start < (1 << 64) * worth(divisor) { left < worth(divisor) }

    digit -= 1
    is_negative = not limbs.subtract(edit flipped, divisor)
  }

  digit
}

// Guesses a limb of the quotient from the top limbs. The guess is never too small, and seldom too
// large.
fn estimate_digit(flipped: [u64], divisor: [u64]) -> u64 {
  require flipped.size == divisor.size + 1, divisor.size > 0
  claim if unflipped(flipped) < (1 << 64) * worth(divisor) {
    unflipped(flipped) < (result + 1) * worth(divisor)
  }

  size = divisor.size
  top = divisor[size - 1]
  if ~flipped[size] == top { return u64.max_value() }
  (digit, left_over) = (~flipped[size]).div_wide(~flipped[size - 1], top)
  proof {
    top_limbs(flipped[size - 1..])
    exceeds_by_top(flipped, divisor, size - 1, digit + 1)
  }

  if size == 1 { return digit }

  second = divisor[size - 2]
  is_too_large = (digit.mul_high(second), digit *% second) > (left_over, ~flipped[size - 2])
  proof exceeds_by_top(flipped, divisor, size - 2, digit)

  digit - u64(is_too_large)
}

// Divides by as many of the divisor's top limbs as the quotient has. That gives a quotient that's
// at most 2 too large, which the divisor's other limbs then correct.
fn divide_by_top(edit quotient: [u64], edit rest: [u64], divisor: [u64]) {
  require rest.size == quotient.size + divisor.size, 0 < quotient.size < divisor.size
  decreases (rest.size, 0)
  spec is_sound =
    vectors_are_exact() and worth(old rest) < place((old quotient).size) * worth(divisor)
  claim if is_sound {
    divides(worth(old rest), worth(divisor), worth(quotient), worth(rest))
  }

  skipped = divisor.size - quotient.size
  top = divisor[skipped..]
  proof {
    top_is_not_above(rest, divisor, skipped)
    split_at(rest[skipped..], quotient.size)
  }

  if limbs.compare(rest[divisor.size..], top) < 0 {
    divide(edit quotient, edit rest[skipped..], top)
  } else {
    // The guess wouldn't fit, so take the largest that does, which is B^n - 1 for n limbs. The top
    // of rest is top × B^n, so subtracting top × (B^n - 1) clears it and adds top.
    quotient.fill(u64.max_value())
    rest[divisor.size..].fill(0)
    proof {
      all_ones(quotient)
      all_zeros(rest[divisor.size..])
      split_at(rest[skipped..], quotient.size)
    }

    _ = limbs.add(edit rest[skipped..], top)
    prove worth(rest[skipped..]) == worth((old rest)[skipped..divisor.size]) + worth(top)
  }

  proof if is_sound {
    guess_is_enough(old rest, rest, divisor, skipped, worth(quotient))
  }

  var excess = List.filled(divisor.size, u64(0))
  products.multiply(edit excess, quotient, divisor[..skipped])
  var is_negative = limbs.subtract(edit rest, excess)
  while is_negative {
    spec left = worth(rest) - if is_negative { place(rest.size) } else { 0 }

    invariant if is_sound {
      worth(old rest) == worth(quotient) * worth(divisor) + left and left < worth(divisor)
    }

    _ = limbs.decrement(edit quotient)
    is_negative = not limbs.add(edit rest, divisor)
  }
}
