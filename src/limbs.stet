// The inner loops of long arithmetic. A number is a slice of 64-bit limbs, with the lowest first.
//
// A limb's sum is meant to wrap, and comparing it with an operand recovers the carry. The compiler
// turns that pattern into add-with-carry instructions.

import ./places {
  low_bits, one_more, ordered_at, place, place_of_sum, sign_of, split_at, straddles,
  straddles_right, worth,
}

// Returns a + b + carry, as its low limb and the next carry.
pub inline fn add_step(a: u64, b: u64, carry: u64) -> (u64, u64) {
  claim result.0 + (1 << 64) * result.1 == a + b + carry

  partial = a +% b
  total = partial +% carry
  (total, u64(partial < a) +% u64(total < partial))
}

// Returns a - b - borrow, as its low limb and the next borrow.
inline fn subtract_step(a: u64, b: u64, borrow: u64) -> (u64, u64) {
  claim result.0 - (1 << 64) * result.1 == a - b - borrow

  partial = a -% b
  (partial -% borrow, u64(a < b) +% u64(partial < borrow))
}

// Returns a × b + c + carry, which always fits two limbs, with the low one first.
pub inline fn product_step(a: u64, b: u64, c: u64, carry: u64) -> (u64, u64) {
  claim result.0 + (1 << 64) * result.1 == a * b + c + carry

  low = a *% b
  partial = low +% c
  high = a.mul_high(b) +% u64(partial < low)
  total = partial +% carry
  (total, high +% u64(total < partial))
}

// Adds b to out, and returns whether the sum carried out of the top limb.
pub fn add(edit out: [u64], b: [u64]) -> Bool {
  require b.size <= out.size
  claim worth(out) + (if result { place(out.size) } else { 0 }) == worth(old out) + worth(b)

  var carry: u64 = 0
  for i in 0..b.size {
    invariant carry <= 1, out[i..] == (old out)[i..]
    invariant worth(out[..i]) + place(i) * carry == worth((old out)[..i]) + worth(b[..i])

    spec before = out
    (out[i], carry) = add_step(out[i], b[i], carry)
    prove out[..i] == before[..i]
    proof {
      one_more(out, i)
      one_more(old out, i)
      one_more(b, i)
    }
  }

  spec summed = out
  proof {
    split_at(out, b.size)
    split_at(old out, b.size)
    place_of_sum(b.size, out.size - b.size)
  }

  is_over = carry != 0 and increment(edit out[b.size..])
  prove out[..b.size] == summed[..b.size]
  proof split_at(out, b.size)
  is_over
}

// Subtracts b from out, and returns whether the difference wrapped below zero.
pub fn subtract(edit out: [u64], b: [u64]) -> Bool {
  require b.size <= out.size
  claim worth(out) - (if result { place(out.size) } else { 0 }) == worth(old out) - worth(b)

  var borrow: u64 = 0
  for i in 0..b.size {
    invariant borrow <= 1, out[i..] == (old out)[i..]
    invariant worth(out[..i]) - place(i) * borrow == worth((old out)[..i]) - worth(b[..i])

    spec before = out
    (out[i], borrow) = subtract_step(out[i], b[i], borrow)
    prove out[..i] == before[..i]
    proof {
      one_more(out, i)
      one_more(old out, i)
      one_more(b, i)
    }
  }

  spec reduced = out
  proof {
    split_at(out, b.size)
    split_at(old out, b.size)
    place_of_sum(b.size, out.size - b.size)
  }

  is_under = borrow != 0 and decrement(edit out[b.size..])
  prove out[..b.size] == reduced[..b.size]
  proof split_at(out, b.size)
  is_under
}

// Adds 1, and returns whether that carried out of the top limb.
pub fn increment(edit out: [u64]) -> Bool {
  claim worth(out) + (if result { place(out.size) } else { 0 }) == worth(old out) + 1

  for i in 0..out.size {
    invariant worth(out[..i]) + place(i) == worth((old out)[..i]) + 1

    spec before = out
    out[i] = out[i] +% 1
    prove out[..i] == before[..i]
    proof {
      one_more(out, i)
      one_more(old out, i)
      split_at(out, i + 1)
      split_at(old out, i + 1)
    }

    if out[i] != 0 { return false }
  }

  true
}

// Subtracts 1, and returns whether that wrapped below zero.
pub fn decrement(edit out: [u64]) -> Bool {
  claim worth(out) - (if result { place(out.size) } else { 0 }) == worth(old out) - 1

  for i in 0..out.size {
    invariant out[i..] == (old out)[i..]
    invariant worth(out[..i]) - place(i) == worth((old out)[..i]) - 1

    spec before = out
    out[i] = out[i] -% 1
    prove out[..i] == before[..i]
    proof {
      one_more(out, i)
      one_more(old out, i)
      split_at(out, i + 1)
      split_at(old out, i + 1)
    }

    if out[i] != u64.max_value() { return false }
  }

  true
}

// Adds a × factor to out, and returns the limb that carried out of the top.
pub fn add_product(edit out: [u64], a: [u64], factor: u64) -> u64 {
  require out.size == a.size
  claim worth(out) + place(out.size) * result == worth(old out) + worth(a) * factor

  var carry: u64 = 0
  for i in 0..a.size {
    invariant worth(out[..i]) + place(i) * carry == worth((old out)[..i]) + worth(a[..i]) * factor

    (out[i], carry) = product_step(a[i], factor, out[i], carry)
    proof {
      one_more(out, i)
      one_more(old out, i)
      one_more(a, i)
    }
  }

  carry
}

// Flips every bit.
pub fn complement(edit out: [u64]) {
  claim worth(out) == place(out.size) - 1 - worth(old out)

  for i in 0..out.size {
    invariant worth(out[..i]) == place(i) - 1 - worth((old out)[..i])

    out[i] = ~out[i]
    proof {
      one_more(out, i)
      one_more(old out, i)
    }
  }
}

// Takes the two's complement.
pub fn negate(edit out: [u64]) {
  claim worth(out) == if worth(old out) == 0 { 0 } else { place(out.size) - worth(old out) }

  complement(edit out)
  _ = increment(edit out)
}

// Returns -1, 0 or 1 as a is less than, equal to or greater than b.
pub fn compare(a: [u64], b: [u64]) -> Int {
  require a.size == b.size
  claim result == sign_of(worth(a) - worth(b))

  for i in reverse 0..a.size {
    if a[i] != b[i] {
      proof if a[i] < b[i] { ordered_at(a, b, i) } else { ordered_at(b, a, i) }
      return if a[i] < b[i] { -1 } else { 1 }
    }
  }

  0
}

// Sets out to a × 2^count, and returns the bits that left the top limb.
pub simd fn shift_left(edit out: [u64], a: [u64], count: Int) -> u64 {
  require out.size == a.size, a.size > 0, 0 <= count < 64
  claim worth(out) + place(out.size) * result == worth(a) * pow2(count)

  if count == 0 {
    out.copy_from(a)
    return 0
  }

  out[0] = a[0] <<% count
  proof straddles(a[0], 0, count)

  for i in 1..a.size {
    invariant worth(out[..i]) + place(i) * (a[i - 1] >> (64 - count)) == worth(a[..i]) * pow2(count)

    spec before = out
    out[i] = (a[i] <<% count) | (a[i - 1] >> (64 - count))
    prove out[..i] == before[..i]
    proof {
      straddles(a[i], a[i - 1], count)
      one_more(out, i)
      one_more(a, i)
    }
  }

  a[a.size - 1] >> (64 - count)
}

// Divides by 2^count, rounding down.
pub simd fn shift_right(edit out: [u64], count: Int) {
  require out.size > 0, 0 <= count < 64
  claim worth(out) * pow2(count) <= worth(old out) < (worth(out) + 1) * pow2(count)

  if count == 0 { return }
  last = out.size - 1
  spec lost = low_bits(out[0], count)
  for i in 0..last {
    invariant out[i..] == (old out)[i..]
    invariant worth(out[..i]) * pow2(count) + lost
      == worth((old out)[..i]) + place(i) * low_bits(out[i], count)

    proof straddles_right(out[i], out[i + 1], count)
    out[i] = (out[i] >> count) | (out[i + 1] <<% (64 - count))
    proof {
      one_more(out, i)
      one_more(old out, i)
    }
  }

  spec before = out
  proof {
    straddles_right(out[last], 0, count)
    straddles_right((old out)[0], 0, count)
  }

  out[last] = out[last] >> count
  prove out[..last] == before[..last]
  proof {
    one_more(out, last)
    one_more(old out, last)
  }

  prove worth(out) * pow2(count) + lost == worth(old out)
}
