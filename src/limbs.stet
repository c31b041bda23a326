// The inner loops of long arithmetic. A number is a slice of 64-bit limbs, with the lowest first.
//
// A limb's sum is meant to wrap, and comparing it with an operand recovers the carry. The compiler
// turns that pattern into add-with-carry instructions.

// Returns a + b + carry, as its low limb and the next carry.
pub inline fn add_step(a: u64, b: u64, carry: u64) -> (u64, u64) {
  partial = a +% b
  total = partial +% carry
  (total, u64(partial < a) +% u64(total < partial))
}

// Returns a - b - borrow, as its low limb and the next borrow.
inline fn subtract_step(a: u64, b: u64, borrow: u64) -> (u64, u64) {
  partial = a -% b
  (partial -% borrow, u64(a < b) +% u64(partial < borrow))
}

// Returns a × b + c + carry, which always fits two limbs, with the low one first.
pub inline fn product_step(a: u64, b: u64, c: u64, carry: u64) -> (u64, u64) {
  low = a *% b
  partial = low +% c
  high = a.mul_high(b) +% u64(partial < low)
  total = partial +% carry
  (total, high +% u64(total < partial))
}

// Adds b to out, and returns whether the sum carried out of the top limb.
pub fn add(edit out: [u64], b: [u64]) -> Bool {
  require b.size <= out.size

  var carry: u64 = 0
  for i in 0..b.size { (out[i], carry) = add_step(out[i], b[i], carry) }
  carry != 0 and increment(edit out[b.size..])
}

// Subtracts b from out, and returns whether the difference wrapped below zero.
pub fn subtract(edit out: [u64], b: [u64]) -> Bool {
  require b.size <= out.size

  var borrow: u64 = 0
  for i in 0..b.size { (out[i], borrow) = subtract_step(out[i], b[i], borrow) }
  borrow != 0 and decrement(edit out[b.size..])
}

// Adds 1, and returns whether that carried out of the top limb.
pub fn increment(edit out: [u64]) -> Bool {
  for edit limb in out {
    limb = limb +% 1
    if limb != 0 { return false }
  }

  true
}

// Subtracts 1, and returns whether that wrapped below zero.
pub fn decrement(edit out: [u64]) -> Bool {
  for edit limb in out {
    limb = limb -% 1
    if limb != u64.max_value() { return false }
  }

  true
}

// Adds a × factor to out, and returns the limb that carried out of the top.
pub fn add_product(edit out: [u64], a: [u64], factor: u64) -> u64 {
  require out.size == a.size

  var carry: u64 = 0
  for i in 0..a.size { (out[i], carry) = product_step(a[i], factor, out[i], carry) }
  carry
}

// Flips every bit.
pub fn complement(edit out: [u64]) {
  for edit limb in out { limb = ~limb }
}

// Takes the two's complement.
pub fn negate(edit out: [u64]) {
  complement(edit out)
  _ = increment(edit out)
}

// Returns -1, 0 or 1 as a is less than, equal to or greater than b.
pub fn compare(a: [u64], b: [u64]) -> Int {
  require a.size == b.size

  for i in reverse 0..a.size {
    if a[i] != b[i] {
      return if a[i] < b[i] { -1 } else { 1 }
    }
  }

  0
}

// Sets out to a × 2^count, and returns the bits that left the top limb.
pub simd fn shift_left(edit out: [u64], a: [u64], count: Int) -> u64 {
  require out.size == a.size, a.size > 0, 0 <= count < 64

  if count == 0 {
    out.copy_from(a)
    return 0
  }

  out[0] = a[0] <<% count
  for i in 1..a.size { out[i] = (a[i] <<% count) | (a[i - 1] >> (64 - count)) }
  a[a.size - 1] >> (64 - count)
}

// Divides by 2^count, rounding down.
pub simd fn shift_right(edit out: [u64], count: Int) {
  require out.size > 0, 0 <= count < 64

  if count == 0 { return }
  last = out.size - 1
  for i in 0..last { out[i] = (out[i] >> count) | (out[i + 1] <<% (64 - count)) }
  out[last] = out[last] >> count
}
