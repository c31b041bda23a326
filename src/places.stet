// What a slice of limbs is worth. Claims about long arithmetic are written in these terms, and none
// of this is compiled.

// What limb n is worth, which is 2^(64 n).
pub spec fn place(n: Int) -> Int {
  decreases max(n, 0)
  claim result >= 1

  if n <= 0 { 1 } else { (1 << 64) * place(n - 1) }
}

// The number that has these limbs, with the lowest first.
pub spec fn worth(xs: [u64]) -> Int {
  claim 0 <= result < place(xs.size)

  if xs.size == 0 { 0 } else { xs[0] + (1 << 64) * worth(xs[1..]) }
}

pub proof fn place_of_sum(m: Int, n: Int) {
  require m >= 0, n >= 0
  decreases m
  claim place(m + n) == place(m) * place(n)

  if m > 0 { place_of_sum(m - 1, n) }
}

pub proof fn split_at(xs: [u64], at: Int) {
  require 0 <= at <= xs.size
  decreases at
  claim worth(xs) == worth(xs[..at]) + place(at) * worth(xs[at..])

  if at > 0 { split_at(xs[1..], at - 1) }
}

pub proof fn one_more(xs: [u64], at: Int) {
  require 0 <= at < xs.size
  claim worth(xs[..at + 1]) == worth(xs[..at]) + place(at) * xs[at]
  claim place(at + 1) == (1 << 64) * place(at)
}

pub proof fn all_zeros(xs: [u64]) {
  decreases xs.size
  claim (worth(xs) == 0) == every x in xs { x == 0 }

  if xs.size > 0 { all_zeros(xs[1..]) }
}

pub proof fn place_is_power(n: Int) {
  require n >= 0
  decreases n
  claim place(n) == pow2(64 * n)

  if n > 0 {
    place_is_power(n - 1)
    pow2_of_sum(64 * (n - 1), 64)
  }
}

pub proof fn joined(low: [u64], high: [u64]) {
  claim worth(low + high) == worth(low) + place(low.size) * worth(high)
}

// If two numbers have the same limbs above one that differs, that one decides their order.
pub proof fn ordered_at(a: [u64], b: [u64], at: Int) {
  require a.size == b.size, 0 <= at < a.size, a[at + 1..] == b[at + 1..], a[at] < b[at]
  claim worth(a) < worth(b)

  split_at(a, at + 1)
  split_at(b, at + 1)
  one_more(a, at)
  one_more(b, at)
}

// A limb that's shifted left falls into two words, and leaves room for the top of the limb below.
pub proof fn straddles(limb: u64, below: u64, count: Int) {
  require 0 < count < 64
  claim (limb <<% count) + (1 << 64) * (limb >> (64 - count)) == limb * pow2(count)

  claim (limb <<% count) | (below >> (64 - count)) == (limb <<% count) + (below >> (64 - count))

  claim pow2(count) * pow2(64 - count) == 1 << 64

  pow2_is_shift(count)
  pow2_of_sum(count, 64 - count)
}

pub spec fn low_bits(limb: u64, count: Int) -> Int {
  require 0 <= count < 64

  limb - (limb >> count) * pow2(count)
}

// A limb that's shifted right has room for the bits that the limb above it loses.
pub proof fn straddles_right(limb: u64, above: u64, count: Int) {
  require 0 < count < 64
  claim 0 <= low_bits(limb, count) < pow2(count)
  claim ((limb >> count) | (above <<% (64 - count))) * pow2(count) + low_bits(limb, count)
    == limb + (1 << 64) * low_bits(above, count)

  pow2_is_shift(count)
  straddles(above, limb, 64 - count)
  multiply_both_sides(
    (above <<% (64 - count)) + (1 << 64) * (above >> count),
    above * pow2(64 - count),
    pow2(count),
  )
}

pub spec fn sign_of(n: Int) -> Int {
  if n < 0 { -1 } else if n > 0 { 1 } else { 0 }
}

pub proof fn place_grows(m: Int, n: Int) {
  require 0 <= m <= n
  claim place(m) <= place(n)
}

// The top limb shows which half, or quarter, of its range a number is in.
pub proof fn top_bit(xs: [u64]) {
  require xs.size > 0
  claim (xs[xs.size - 1] >= 1 << 63) == (2 * worth(xs) >= place(xs.size))
  claim (xs[xs.size - 1] >= 1 << 62) == (4 * worth(xs) >= place(xs.size))

  last = xs.size - 1
  one_more(xs, last)
}

// Changing the limbs from `at` on changes a number by as much, in that place.
pub proof fn changed_from(before: [u64], after: [u64], at: Int) {
  require 0 <= at <= before.size, after.size == before.size, after[..at] == before[..at]
  claim worth(after) - worth(before) == place(at) * (worth(after[at..]) - worth(before[at..]))
  claim place(before.size) == place(at) * place(before.size - at)
}

// A number that fits its first few limbs has zeros in the others.
pub proof fn fits_in(xs: [u64], count: Int) {
  require 0 <= count <= xs.size
  claim (worth(xs) < place(count)) == (worth(xs[count..]) == 0)
  claim if worth(xs) < place(count) { worth(xs[..count]) == worth(xs) }
}

// Whether a number is below a multiple of some place depends only on its limbs from there on.
pub proof fn below_multiple(xs: [u64], at: Int, n: Int) {
  require 0 <= at <= xs.size
  claim (worth(xs) < place(at) * n) == (worth(xs[at..]) < n)
}
