// Multiplication of limbs: row by row for short numbers, in vectors of digits for longer ones, and
// by Karatsuba's method for the longest.

import ./digits { Factors }
import ./limbs

// The sizes, in limbs, from which Karatsuba's method was measured to be the faster.
const karatsuba_size = 192
const karatsuba_square_size = 320

// Vectors repay the conversion to digits once the shorter number has this many limbs.
const vector_size = 16

// Sets out to a × b.
pub fn multiply(edit out: [u64], a: [u64], b: [u64]) {
  require out.size == a.size + b.size

  (long, short) = if a.size >= b.size { (a, b) } else { (b, a) }
  if short.size < karatsuba_size { return multiply_directly(edit out, long, short) }
  var scratch = scratch_for(long.size)
  multiply_with(edit out, long, short, edit scratch)
}

// Sets out to a².
pub fn square(edit out: [u64], a: [u64]) {
  require out.size == 2 * a.size

  if a.size < karatsuba_square_size { return square_directly(edit out, a) }
  var scratch = scratch_for(a.size)
  square_with(edit out, a, edit scratch)
}

// Each level of the recursion holds a product of two halves, and a sum that's one limb longer.
fn scratch_for(size: Size) -> List<u64> {
  var total = 0, left = size
  while left >= karatsuba_size {
    left = left.ceil_div(2)
    total += 4 * left + 1
  }

  List.filled(total, u64(0))
}

fn multiply_directly(edit out: [u64], long: [u64], short: [u64]) {
  require out.size == long.size + short.size

  if short.size < vector_size { return multiply_by_rows(edit out, long, short) }
  (x, y) = (digits.from_limbs(short), digits.from_limbs(long))
  digits.to_limbs(edit out, digits.product(Factors.of(x), Factors.of(y), x.size + y.size))
}

fn square_directly(edit out: [u64], a: [u64]) {
  require out.size == 2 * a.size

  if a.size < vector_size { return square_by_rows(edit out, a) }
  x = digits.from_limbs(a)
  digits.to_limbs(edit out, digits.square(Factors.of(x), 2 * x.size))
}

fn multiply_by_rows(edit out: [u64], a: [u64], b: [u64]) {
  require out.size == a.size + b.size

  out[..a.size].fill(0)
  for row, factor in b {
    out[row + a.size] = limbs.add_product(edit out[row..row + a.size], a, factor)
  }
}

// Works out each product of two different limbs once, doubles their sum, and adds the limbs'
// squares.
fn square_by_rows(edit out: [u64], a: [u64]) {
  require out.size == 2 * a.size

  out[..a.size].fill(0)
  for row, factor in a {
    out[row + a.size] = limbs.add_product(edit out[2 * row + 1..row + a.size], a[row + 1..], factor)
  }

  var carry: u64 = 0, shifted_out: u64 = 0
  for i, limb in a {
    (low, high) = (out[2 * i], out[2 * i + 1])
    (sum, spill) = limbs.product_step(limb, limb, (low <<% 1) | shifted_out, carry)
    out[2 * i] = sum
    (out[2 * i + 1], carry) = limbs.add_step((high <<% 1) | (low >> 63), spill, 0)
    shifted_out = high >> 63
  }
}

// allow(deep-input): The longer number halves every other call, so the depth is logarithmic.
fn multiply_with(edit out: [u64], a: [u64], b: [u64], edit scratch: [u64]) {
  require out.size == a.size + b.size
  decreases (out.size, 1 + Int(a.size < b.size))

  if a.size < b.size { return multiply_with(edit out, b, a, edit scratch) }
  if b.size < karatsuba_size { return multiply_directly(edit out, a, b) }

  half = a.size.ceil_div(2)
  if b.size <= half { return multiply_lopsided(edit out, a, b, edit scratch) }

  // Until the two products are made, out has room for the differences of the halves.
  whole = 2 * half
  a_rises = difference_of_halves(edit out[..half], a)
  b_rises = difference_of_halves(edit out[half..whole], b)
  multiply_with(edit scratch[..whole], out[..half], out[half..whole], edit scratch[whole..])
  multiply_with(edit out[..whole], a[..half], b[..half], edit scratch[whole..])
  multiply_with(edit out[whole..], a[half..], b[half..], edit scratch[whole..])
  add_middle(edit out, scratch[..whole], a_rises != b_rises, edit scratch[whole..2 * whole + 1])
}

// Multiplies each half of a by the whole of b, which is too short to split in the same place.
// allow(deep-input): This is a step of `multiply_with`.
fn multiply_lopsided(edit out: [u64], a: [u64], b: [u64], edit scratch: [u64]) {
  require out.size == a.size + b.size, a.size >= 2
  decreases (out.size, 0)

  half = a.size.ceil_div(2)
  upper_size = out.size - half
  multiply_with(edit out[..half + b.size], a[..half], b, edit scratch)
  out[half + b.size..].fill(0)
  multiply_with(edit scratch[..upper_size], a[half..], b, edit scratch[upper_size..])
  _ = limbs.add(edit out[half..], scratch[..upper_size])
}

fn square_with(edit out: [u64], a: [u64], edit scratch: [u64]) {
  require out.size == 2 * a.size
  decreases a.size

  if a.size < karatsuba_square_size { return square_directly(edit out, a) }

  half = a.size.ceil_div(2)
  whole = 2 * half
  _ = difference_of_halves(edit out[..half], a)
  square_with(edit scratch[..whole], out[..half], edit scratch[whole..])
  square_with(edit out[..whole], a[..half], edit scratch[whole..])
  square_with(edit out[whole..], a[half..], edit scratch[whole..])
  add_middle(edit out, scratch[..whole], false, edit scratch[whole..2 * whole + 1])
}

// Splits a after out.size limbs, and sets out to |low - high|. Returns whether low - high is
// negative.
fn difference_of_halves(edit out: [u64], a: [u64]) -> Bool {
  require out.size <= a.size <= 2 * out.size

  (low, high) = (a[..out.size], a[out.size..])
  is_negative =
    low[high.size..].all(limb => limb == 0) and limbs.compare(low[..high.size], high) < 0
  (larger, smaller) = if is_negative { (high, low[..high.size]) } else { (low, high) }
  out[..larger.size].copy_from(larger)
  out[larger.size..].fill(0)
  _ = limbs.subtract(edit out, smaller)
  is_negative
}

// Given a0 b0 and a1 b1 side by side in out, and cross = |(a0 - a1)(b0 - b1)|, this adds the middle
// term of the product, a0 b1 + a1 b0 = a0 b0 + a1 b1 - (a0 - a1)(b0 - b1).
fn add_middle(edit out: [u64], cross: [u64], is_negative: Bool, edit middle: [u64]) {
  require middle.size == cross.size + 1

  middle[..cross.size].copy_from(out[..cross.size])
  middle[cross.size] = 0
  _ = limbs.add(edit middle, out[cross.size..])
  _ = if is_negative { limbs.add(edit middle, cross) } else { limbs.subtract(edit middle, cross) }

  // The whole product fits, so if out has no room for the middle's top limb, that limb is 0.
  half = cross.size / 2
  _ = limbs.add(edit out[half..], middle.first_items(out.size - half))
}
