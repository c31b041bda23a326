// Square roots of limbs, by Zimmermann's "Karatsuba Square Root" (1999). A root costs less than a
// product of the same size, since each level needs only a division and a square of half of it.

import ./limbs
import ./products
import ./quotients

// Sets root to the square root of rest, rounded down, and leaves the remainder in rest. One of the
// top two bits of rest has to be set.
pub fn square_root(edit root: [u64], edit rest: [u64], edit scratch: [u64]) {
  require root.size > 0, rest.size == 2 * root.size, scratch.size >= root.size
  require rest[rest.size - 1] >= 1 << 62
  decreases root.size

  if root.size == 1 {
    root[0] = root_of_two_limbs(rest[1], rest[0])
    _ = limbs.subtract(edit rest, [root[0] *% root[0], root[0].mul_high(root[0])])
    return
  }

  // The upper half of rest gives the upper half of the root, and a Newton step gives the lower.
  low = root.size / 2
  square_root(edit root[low..], edit rest[2 * low..], edit scratch)
  divide_by_twice(edit root[..low], edit rest[low..=root.size + low], root[low..], edit scratch)

  // That step left out the square of the lower half, so the root may be 1 too large.
  edit remainder = rest[..=root.size]
  products.square(edit scratch[..2 * low], root[..low])
  if limbs.subtract(edit remainder, scratch[..2 * low]) {
    _ = limbs.add(edit remainder, root)
    _ = limbs.decrement(edit root)
    _ = limbs.add(edit remainder, root)
  }
}

// Divides rest by 2 × divisor, and leaves what's left in rest. The quotient can be 1 more than
// fits, and then the largest that fits is taken, since the root's upper half is already right.
fn divide_by_twice(edit quotient: [u64], edit rest: [u64], divisor: [u64], edit scratch: [u64]) {
  require quotient.size > 0, rest.size == quotient.size + divisor.size + 1
  require scratch.size > quotient.size

  size = quotient.size
  edit doubled = scratch[..=size]
  quotients.divide(edit doubled, edit rest, divisor)
  while doubled[size] > 1 {
    _ = limbs.decrement(edit doubled)
    _ = limbs.add(edit rest, divisor)
  }

  if doubled[0] % 2 == 1 { _ = limbs.add(edit rest, divisor) }
  quotient.copy_from(doubled[..size])
  limbs.shift_right(edit quotient, 1)
  quotient[size - 1] |= doubled[size] << 63
}

// Newton's method on whole numbers, which falls to the root from any start above it.
fn root_of_two_limbs(high: u64, low: u64) -> u64 {
  var root = (high.isqrt() << 32) | 0xffff_ffff
  while high < root {
    (quotient, _) = high.div_wide(low, root)
    if quotient >= root { break }
    root = quotient + (root - quotient) / 2
  }

  root
}
