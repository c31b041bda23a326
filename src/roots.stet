// Square roots of limbs, by Zimmermann's "Karatsuba Square Root" (1999). A root costs less than a
// product of the same size, since each level needs only a division and a square of half of it.

part proofs/roots

import ./limbs
import ./places {
  below_multiple, changed_from, fits_in, one_more, place, place_grows, place_of_sum, split_at,
  top_bit, worth,
}
import ./products { vectors_are_exact }
import ./quotients

// The remainder is at most twice the root just when the next square is too large.
pub spec fn has_root(n: Int, root: Int, remainder: Int) -> Bool {
  n == root * root + remainder and 0 <= remainder <= 2 * root
}

// Sets root to the square root of rest, rounded down, and leaves the remainder in rest. One of the
// top two bits of rest has to be set.
pub fn square_root(edit root: [u64], edit rest: [u64], edit scratch: [u64]) {
  require root.size > 0, rest.size == 2 * root.size, scratch.size >= root.size
  require rest[rest.size - 1] >= 1 << 62
  decreases root.size
  claim if vectors_are_exact() { has_root(worth(old rest), worth(root), worth(rest)) }

  if root.size == 1 {
    proof two_limbs(rest)
    root[0] = root_of_two_limbs(rest[1], rest[0])
    squared = [root[0] *% root[0], root[0].mul_high(root[0])]
    proof {
      two_limbs(root)
      two_limbs(squared)
    }

    prove worth(squared) == root[0] * root[0]
    _ = limbs.subtract(edit rest, squared)
    return
  }

  // The upper half of rest gives the upper half of the root, and a Newton step gives the lower.
  low = root.size / 2
  square_root(edit root[low..], edit rest[2 * low..], edit scratch)
  spec (upper, below) = (worth(root[low..]), worth(rest[..low]))
  proof if vectors_are_exact() { dividend_of_step(old rest, rest, low, root[low..]) }
  spec end = root.size + low + 1
  divide_by_twice(edit root[..low], edit rest[low..=root.size + low], root[low..], edit scratch)
  spec (lower, guess, stepped) = (worth(root[..low]), worth(root), rest)
  prove worth(root[low..]) == upper and worth(rest[..low]) == below
  proof if vectors_are_exact() {
    prove worth(rest[end..]) == 0
    after_step(worth(old rest), place(low), upper, lower, worth(rest[low..end]), below)
    split_at(root, low)
    split_at(rest, end)
    split_at(rest[..end], low)
    prove worth(rest) == below + place(low) * worth(rest[low..end])
    prove guess == place(low) * upper + lower
    prove worth(old rest) == guess * guess + worth(rest) - lower * lower
    prove place(root.size + 1) == (1 << 64) * place(root.size)
    fits_in(rest, root.size + 1)
    prove worth(rest[root.size + 1..]) == 0 and worth(rest[..=root.size]) == worth(stepped)
  }

  // That step left out the square of the lower half, so the root may be 1 too large.
  edit remainder = rest[..=root.size]
  products.square(edit scratch[..2 * low], root[..low])
  if limbs.subtract(edit remainder, scratch[..2 * low]) {
    _ = limbs.add(edit remainder, root)
    _ = limbs.decrement(edit root)
    _ = limbs.add(edit remainder, root)
    prove if vectors_are_exact() {
      worth(root) == guess - 1
        and worth(remainder) == worth(stepped) - lower * lower + 2 * guess - 1
    }
  }

  prove rest[root.size + 1..] == stepped[root.size + 1..]
  proof split_at(rest, root.size + 1)
  prove if vectors_are_exact() { worth(rest) == worth(rest[..=root.size]) }
}

// Divides rest by 2 × divisor, and leaves what's left in rest. The quotient can be 1 more than
// fits, and then the largest that fits is taken, since the root's upper half is already right.
fn divide_by_twice(edit quotient: [u64], edit rest: [u64], divisor: [u64], edit scratch: [u64]) {
  require quotient.size > 0, rest.size == quotient.size + divisor.size + 1
  require scratch.size > quotient.size
  spec is_sound =
    vectors_are_exact() and worth(old rest) < place((old quotient).size + 1) * worth(divisor)
  claim if is_sound {
    worth(old rest) == 2 * worth(quotient) * worth(divisor) + worth(rest)
      and (worth(rest) < 2 * worth(divisor) or worth(quotient) == place(quotient.size) - 1)
  }

  size = quotient.size
  edit doubled = scratch[..=size]
  quotients.divide(edit doubled, edit rest, divisor)
  while doubled[size] > 1 {
    invariant if is_sound {
      worth(old rest) == worth(doubled) * worth(divisor) + worth(rest)
        and (worth(rest) < worth(divisor) or worth(doubled) >= 2 * place(size) - 1)
    }

    proof {
      below_multiple(doubled, size, 2)
      two_limbs(doubled[size..])
      mul_monotonic(1, worth(doubled), worth(divisor))
    }

    _ = limbs.decrement(edit doubled)
    _ = limbs.add(edit rest, divisor)
  }

  spec (twice, left) = (worth(doubled), worth(rest))
  proof {
    below_multiple(doubled, size, 2)
    two_limbs(doubled[size..])
  }

  prove twice % 2 == doubled[0] % 2 and twice < 2 * place(size)
  proof mul_monotonic(twice % 2, twice, worth(divisor))
  if doubled[0] % 2 == 1 { _ = limbs.add(edit rest, divisor) }
  prove if is_sound { worth(rest) == left + (twice % 2) * worth(divisor) }
  quotient.copy_from(doubled[..size])
  limbs.shift_right(edit quotient, 1)
  spec halved = quotient
  proof {
    top_bit(halved)
    one_more(halved, size - 1)
    one_more(doubled, size)
  }

  prove pow2(1) == 2 and place(size) == (1 << 64) * place(size - 1)
  prove halved[size - 1] < 1 << 63
  quotient[size - 1] |= doubled[size] << 63
  prove quotient[..size - 1] == halved[..size - 1]
    and quotient[size - 1] == halved[size - 1] + (1 << 63) * doubled[size]
  proof one_more(quotient, size - 1)
  prove twice == 2 * worth(quotient) + twice % 2 by { cases doubled[size] == 0 }
}

// Newton's method on whole numbers, which falls to the root from any start above it.
fn root_of_two_limbs(high: u64, low: u64) -> u64 {
  spec n = (1 << 64) * high + low
  claim result * result <= n < (result + 1) * (result + 1)

  var root = (high.isqrt() << 32) | 0xffff_ffff
  while high < root {
    // The mean of a guess and its quotient is never below the root.
    invariant n < (root + 1) * (root + 1)

    (quotient, _) = high.div_wide(low, root)
    if quotient >= root { break }
    root = quotient + (root - quotient) / 2
  }

  root
}
