// Multiplication of limbs: row by row for short numbers, in vectors of digits for longer ones, and
// by Karatsuba's method for the longest.

part proofs/products

import ./digits { Factors, total }
import ./limbs
import ./places {
  all_zeros, changed_from, fits_in, one_more, place, place_grows, place_of_sum, split_at, worth,
}

// The sizes, in limbs, from which Karatsuba's method was measured to be the faster.
const karatsuba_size = 192
const karatsuba_square_size = 320

// Vectors repay the conversion to digits once the shorter number has this many limbs.
const vector_size = 16

// Whether every product that's worked out in vectors is right. That depends on sums of F64s being
// exact, which the prover can't follow. So products.tests tests this, and each claim that rests on
// a long product says that it supposes it.
pub spec fn vectors_are_exact() -> Bool {
  opaque

  (every a: List<u64>, b: List<u64> {
    if b.size < karatsuba_size and digits_of_product(a, b) returns found {
      total(found) == worth(a) * worth(b)
    }
  })
    and (every a: List<u64> {
      if a.size < karatsuba_square_size and digits_of_square(a) returns found {
        total(found) == worth(a) * worth(a)
      }
    })
}

fn digits_of_product(long: [u64], short: [u64]) -> List<Int> {
  require short.size < karatsuba_size

  (x, y) = (digits.from_limbs(short), digits.from_limbs(long))
  digits.product(Factors.of(x), Factors.of(y), x.size + y.size)
}

fn digits_of_square(a: [u64]) -> List<Int> {
  require a.size < karatsuba_square_size

  x = digits.from_limbs(a)
  digits.square(Factors.of(x), 2 * x.size)
}

// Sets out to a × b.
pub fn multiply(edit out: [u64], a: [u64], b: [u64]) {
  require out.size == a.size + b.size
  claim if vectors_are_exact() { worth(out) == worth(a) * worth(b) }

  (long, short) = if a.size >= b.size { (a, b) } else { (b, a) }
  if short.size < karatsuba_size { return multiply_directly(edit out, long, short) }
  var scratch = scratch_for(long.size)
  multiply_with(edit out, long, short, edit scratch)
}

// Sets out to a².
pub fn square(edit out: [u64], a: [u64]) {
  require out.size == 2 * a.size
  claim if vectors_are_exact() { worth(out) == worth(a) * worth(a) }

  if a.size < karatsuba_square_size { return square_directly(edit out, a) }
  var scratch = scratch_for(a.size)
  square_with(edit out, a, edit scratch)
}

// Each level of the recursion holds a product of two halves, and a sum that's one limb longer.
fn scratch_for(size: Size) -> List<u64> {
  var total = 0, left = size
  while left >= karatsuba_size {
    left = left.ceil_div(2)
    total += 4 * left + 1
  }

  List.filled(total, u64(0))
}

fn multiply_directly(edit out: [u64], long: [u64], short: [u64]) {
  require out.size == long.size + short.size
  claim if vectors_are_exact() { worth(out) == worth(long) * worth(short) }

  if short.size < vector_size { return multiply_by_rows(edit out, long, short) }
  proof product_fits(long, short)

  digits.to_limbs(edit out, digits_of_product(long, short))
}

fn square_directly(edit out: [u64], a: [u64]) {
  require out.size == 2 * a.size
  claim if vectors_are_exact() { worth(out) == worth(a) * worth(a) }

  if a.size < vector_size { return square_by_rows(edit out, a) }
  proof product_fits(a, a)

  digits.to_limbs(edit out, digits_of_square(a))
}

fn multiply_by_rows(edit out: [u64], a: [u64], b: [u64]) {
  require out.size == a.size + b.size
  claim worth(out) == worth(a) * worth(b)

  out[..a.size].fill(0)
  proof all_zeros(out[..a.size])
  for row, factor in b {
    invariant worth(out[..row + a.size]) == worth(a) * worth(b[..row])

    spec before = out
    out[row + a.size] = limbs.add_product(edit out[row..row + a.size], a, factor)
    proof {
      with_row(before, out, row, row + a.size, worth(a) * factor)
      one_more(b, row)
    }
  }
}

// Works out each product of two different limbs once, doubles their sum, and adds the limbs'
// squares.
fn square_by_rows(edit out: [u64], a: [u64]) {
  require out.size == 2 * a.size
  claim worth(out) == worth(a) * worth(a)

  out[..a.size].fill(0)
  proof all_zeros(out[..a.size])
  for row, factor in a {
    invariant 2 * worth(out[..row + a.size]) + diagonal(a, row) + upper_square(a, row)
      == worth(a) * worth(a)

    spec before = out
    out[row + a.size] = limbs.add_product(edit out[2 * row + 1..row + a.size], a[row + 1..], factor)
    proof {
      with_row(before, out, 2 * row + 1, row + a.size, worth(a[row + 1..]) * factor)
    }
  }

  spec rows = out
  prove 2 * worth(rows) + diagonal(a, a.size) == worth(a) * worth(a)
  var carry: u64 = 0, shifted_out: u64 = 0
  for i, limb in a {
    invariant shifted_out <= 1, out[2 * i..] == rows[2 * i..]
    invariant worth(out[..2 * i]) + place(2 * i) * (carry + shifted_out)
      == 2 * worth(rows[..2 * i]) + diagonal(a, i)

    spec (before, incoming) = (out, carry + shifted_out)
    (low, high) = (out[2 * i], out[2 * i + 1])
    (sum, spill) = limbs.product_step(limb, limb, (low <<% 1) | shifted_out, carry)
    out[2 * i] = sum
    (out[2 * i + 1], carry) = limbs.add_step((high <<% 1) | (low >> 63), spill, 0)
    shifted_out = high >> 63
    prove out[..2 * i] == before[..2 * i]
    prove out[2 * i] + (1 << 64) * out[2 * i + 1] + (1 << 128) * (carry + shifted_out)
      == 2 * (low + (1 << 64) * high) + limb * limb + incoming
    proof {
      one_more(out, 2 * i)
      one_more(out, 2 * i + 1)
      one_more(rows, 2 * i)
      one_more(rows, 2 * i + 1)
    }
  }

  proof {
    product_fits(a, a)
    scaling_keeps_order(0, carry + shifted_out, place(out.size))
  }
}

// allow(deep-input): The longer number halves every other call, so the depth is logarithmic.
fn multiply_with(edit out: [u64], a: [u64], b: [u64], edit scratch: [u64]) {
  require out.size == a.size + b.size
  decreases (out.size, 1 + Int(a.size < b.size))
  claim if vectors_are_exact() { worth(out) == worth(a) * worth(b) }

  if a.size < b.size { return multiply_with(edit out, b, a, edit scratch) }
  if b.size < karatsuba_size { return multiply_directly(edit out, a, b) }

  half = a.size.ceil_div(2)
  if b.size <= half { return multiply_lopsided(edit out, a, b, edit scratch) }

  // Until the two products are made, out has room for the differences of the halves.
  whole = 2 * half
  a_rises = difference_of_halves(edit out[..half], a)
  b_rises = difference_of_halves(edit out[half..whole], b)
  spec (a_gap, b_gap) = (worth(a[..half]) - worth(a[half..]), worth(b[..half]) - worth(b[half..]))
  multiply_with(edit scratch[..whole], out[..half], out[half..whole], edit scratch[whole..])
  spec cross = worth(scratch[..whole])
  proof if vectors_are_exact() { signed_product(a_gap, b_gap, cross) }
  multiply_with(edit out[..whole], a[..half], b[..half], edit scratch[whole..])
  multiply_with(edit out[whole..], a[half..], b[half..], edit scratch[whole..])
  proof if vectors_are_exact() {
    three_products(a, b, half, out, if a_rises != b_rises { -cross } else { cross })
  }

  add_middle(edit out, scratch[..whole], a_rises != b_rises, edit scratch[whole..2 * whole + 1])
}

// Multiplies each half of a by the whole of b, which is too short to split in the same place.
// allow(deep-input): This is a step of `multiply_with`.
fn multiply_lopsided(edit out: [u64], a: [u64], b: [u64], edit scratch: [u64]) {
  require out.size == a.size + b.size, a.size >= 2
  decreases (out.size, 0)
  claim if vectors_are_exact() { worth(out) == worth(a) * worth(b) }

  half = a.size.ceil_div(2)
  upper_size = out.size - half
  multiply_with(edit out[..half + b.size], a[..half], b, edit scratch)
  out[half + b.size..].fill(0)
  proof {
    all_zeros(out[half + b.size..])
    split_at(out, half + b.size)
  }

  multiply_with(edit scratch[..upper_size], a[half..], b, edit scratch[upper_size..])
  proof {
    split_at(a, half)
    product_fits(a, b)
  }

  add_at(edit out, half, scratch[..upper_size])
}

// Adds b to out, from this limb on. The sum has to fit.
inline fn add_at(edit out: [u64], at: Size, b: [u64]) {
  spec sum = worth(old out) + place(at) * worth(b)
  claim if sum < place(out.size) { worth(out) == sum }

  _ = limbs.add(edit out[at..], b)
  proof changed_from(old out, out, at)
}

fn square_with(edit out: [u64], a: [u64], edit scratch: [u64]) {
  require out.size == 2 * a.size
  decreases a.size
  claim if vectors_are_exact() { worth(out) == worth(a) * worth(a) }

  if a.size < karatsuba_square_size { return square_directly(edit out, a) }

  half = a.size.ceil_div(2)
  whole = 2 * half
  _ = difference_of_halves(edit out[..half], a)
  square_with(edit scratch[..whole], out[..half], edit scratch[whole..])
  spec (gap, cross) = (worth(a[..half]) - worth(a[half..]), worth(scratch[..whole]))
  proof if vectors_are_exact() { signed_product(gap, gap, cross) }
  square_with(edit out[..whole], a[..half], edit scratch[whole..])
  square_with(edit out[whole..], a[half..], edit scratch[whole..])
  proof if vectors_are_exact() { three_products(a, a, half, out, cross) }
  add_middle(edit out, scratch[..whole], false, edit scratch[whole..2 * whole + 1])
}

// Splits a after out.size limbs, and sets out to |low - high|. Returns whether low - high is
// negative.
fn difference_of_halves(edit out: [u64], a: [u64]) -> Bool {
  require out.size <= a.size <= 2 * out.size
  spec gap = worth(a[..(old out).size]) - worth(a[(old out).size..])
  claim worth(out) == gap.abs(), result == (gap < 0)

  (low, high) = (a[..out.size], a[out.size..])
  is_negative =
    low[high.size..].all(limb => limb == 0) and limbs.compare(low[..high.size], high) < 0
  (larger, smaller) = if is_negative { (high, low[..high.size]) } else { (low, high) }
  proof {
    all_zeros(low[high.size..])
    fits_in(low, high.size)
  }

  out[..larger.size].copy_from(larger)
  out[larger.size..].fill(0)
  proof split_at(out, larger.size)

  _ = limbs.subtract(edit out, smaller)
  is_negative
}

// Given a0 b0 and a1 b1 side by side in out, and cross = |(a0 - a1)(b0 - b1)|, this adds the middle
// term of the product, a0 b1 + a1 b0 = a0 b0 + a1 b1 - (a0 - a1)(b0 - b1).
fn add_middle(edit out: [u64], cross: [u64], is_negative: Bool, edit middle: [u64]) {
  require middle.size == cross.size + 1, cross.size <= out.size <= 2 * cross.size
  spec low = worth((old out)[..cross.size])
  spec high = worth((old out)[cross.size..])
  spec term = low + high + if is_negative { worth(cross) } else { -worth(cross) }
  spec sum = worth(old out) + place(cross.size / 2) * term
  claim if term >= 0 and sum < place(out.size) { worth(out) == sum }

  middle[..cross.size].copy_from(out[..cross.size])
  middle[cross.size] = 0
  proof {
    one_more(middle, cross.size)
    place_grows(out.size - cross.size, cross.size)
  }

  _ = limbs.add(edit middle, out[cross.size..])
  _ = if is_negative { limbs.add(edit middle, cross) } else { limbs.subtract(edit middle, cross) }

  // The whole product fits, so if out has no room for the middle's top limb, that limb is 0.
  half = cross.size / 2
  prove if term >= 0 { worth(middle) == term }
  proof {
    place_of_sum(half, out.size - half)
    scaling_keeps_order(term, place(out.size - half), place(half))
    if out.size - half <= middle.size { fits_in(middle, out.size - half) }
  }

  add_at(edit out, half, middle.first_items(out.size - half))
}
