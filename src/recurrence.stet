// Quotients and square roots of digits, found from the highest digit down.
//
// Digits are signed, so one that's a little off is made up for by the next, and none is ever
// corrected. The remainder is exact throughout. Most of it comes from vectors, a block of columns
// at a time, and only the products of a block's own new digits are worked out one by one.

import ./columns { Sums, block, digit_bits, max_factor, radix }
import ./digits { Factors, carry_of, margin, rest_of }

// While digits are being found, they're kept times 2^8. A product of two then has its high part in
// one word, and its low part at the top of the other.
const lift = (64 - digit_bits) / 2

// Long division's running state. Its arithmetic is modulo 2^64, since a digit cancels all but about
// 48 bits of the remainder's first 96. Each guess is out by under 0.6, so the next digit is
// under 0.6 of the radix. `lowered` checks that.
data Divider {
  // The divisor's first digits, lifted.
  terms: [Int; block + 1],
  // The remainder's first two digits. Every digit before them has been cancelled.
  lead: Int,
  next: Int,
  // Those two are scaled by 2^(shift - 48) to fill an Int, and then multiplied by the reciprocal.
  shift: Int where 0 <= it <= digit_bits,
  reciprocal: Int,
}

// The divisor is about `estimate` times its first digit's worth. The guesses leave out a digit of
// up to 2^59 in the third place, which is harmless if the estimate is at least 2^16.
inline fn Divider.new(terms: [Int; block + 1], estimate: F64) -> Divider {
  require estimate >= F64(1 << 16)

  scale = Int(estimate.bits() >> 52) - 1022
  fraction = F64.from_bits((estimate.bits() & ((1 << 52) - 1)) | (1022 << 52))
  reciprocal = (F64(1 << (51 + lift)) / fraction).to_int_clamped()
  Divider { terms, lead: 0, next: 0, shift: 61 - scale, reciprocal }
}

// Returns the next digit, lifted, and takes its multiple of the divisor's first two from the
// remainder. `incoming` is added to the remainder's second digit, and `column` is taken from its
// second and third.
inline fn Divider.step(edit self, incoming: Int, column: i128) -> Int {
  next = @next +% incoming -% high_part(column)
  scaled = (@lead <<% @shift) +% (next >> (digit_bits - @shift))
  digit = (high_part(i128(scaled) * @reciprocal) +% (1 << (lift - 1))) & -(1 << lift)
  @subtract(next, (digit >> lift) *% (@terms[0] >> lift), i128(digit) * @terms[1])
  @next = @next -% low_part(column)
  digit
}

inline fn Divider.subtract(edit self, next: Int, first: Int, second: i128) {
  @lead = (@lead <<% digit_bits) +% next -% first -% high_part(second)
  @next = -low_part(second)
}

inline fn high_part(column: i128) -> Int { Int(column >> 64) }

inline fn low_part(column: i128) -> Int { Int(u64.wrap(column) >> (2 * lift)) }

// Finds a block of digits. `known` has what the earlier digits take from the remainder.
inline fn Divider.next_block(
  edit self,
  edit found: [Int],
  edit values: [F64],
  dividend: [Int],
  known: [Int; block],
) {
  require found.size == block, values.size == block, dividend.size == block

  var incoming = [0; block]
  for k in 0..block { incoming[k] = dividend[k] - known[k] }
  for k in 0..block {
    var column: i128 = 0
    for i in 0..k { column = column +% i128(found[i]) * @terms[k + 1 - i] }
    found[k] = @step(incoming[k], column)
    values[k] = F64(found[k] >> lift)
  }
}

inline fn lowered(take found: List<Int>) -> List<Int> {
  var low = 0, high = 0
  for edit digit in found {
    digit = digit >> lift
    (low, high) = (min(low, digit), max(high, digit))
  }

  if low < -max_factor or high > max_factor { panic("each digit is a good guess") }
  found
}

// Returns the quotient's digits, which are one more than a whole number of blocks. The dividend has
// one digit more than that, and the quotient has to be less than half the first digit's range.
pub simd fn quotient(dividend: [Int], divisor: Factors) -> List<Int> {
  require dividend.size % block == 2, divisor.values.size >= dividend.size + margin

  size = dividend.size - 1
  by = divisor.values[margin..]
  var terms = [0; block + 1]
  for i in 0..=block { terms[i] = by[i].to_int_clamped() << lift }
  var divider = Divider.new(terms, by[0] + (by[1] + by[2] / F64(radix)) / F64(radix))
  var found = List.filled(size, 0), values = List.filled(size, 0.0), before = Sums.zero()
  divider.lead = dividend[0]
  found[0] = divider.step(dividend[1], 0)
  values[0] = F64(found[0] >> lift)

  for at in 1..size by block {
    sums = columns.of_product(values[..at], by[2..at + block + 1])
    incoming = dividend[at + 1..at + 1 + block]
    known = sums.places(before)
    divider.next_block(edit found[at..at + block], edit values[at..at + block], incoming, known)
    before = sums
  }

  lowered(found)
}

// Returns as many digits of the square root as x has, which is one more than a whole number of
// blocks. As a fraction of the first digit's range, x has to be from 2^-66 to 1/4.
pub simd fn root(x: [Int]) -> List<Int> {
  require x.size % block == 1, x.size > block

  var found = List.filled(x.size, 0), values = List.filled(x.size + block, 0.0)
  var divider = first_digits(edit found[..=block], x), before = Sums.zero()
  for i in 0..=block { values[i] = F64(found[i] >> lift) }

  var last = [0; block]
  last[..block - 1].copy_from(x[x.size - block + 1..])
  for at in block + 1..x.size by block {
    sums = columns.of_square(values, 1, (at + 1) / 2)
    incoming = if at + block == x.size { last[..] } else { x[at + 1..at + 1 + block] }
    known = sums.places(before)
    divider.next_block(edit found[at..at + block], edit values[at..at + block], incoming, known)
    before = sums
  }

  lowered(found)
}

// A root is a quotient whose divisor is twice that root. This finds enough of it to divide by.
inline fn first_digits(edit found: [Int], x: [Int]) -> Divider {
  require found.size == block + 1, x.size > block

  unit = F64(radix)
  top = F64(x[0] + carry_of(x[1])) * unit + F64(rest_of(x[1]))
  estimate = (top + (F64(x[2]) + F64(x[3]) / unit) / unit).sqrt()
  var divider = Divider.new([0; block + 1], 2.0 * estimate)
  first = nearest(estimate)
  divider.lead = (x[0] <<% digit_bits) +% x[1] -% first *% first

  // The second digit's own square isn't negligible, and dividing by this sum allows for it.
  second = nearest((F64(divider.lead) * unit + F64(x[2])) / (estimate + F64(first)))
  (found[0], found[1]) = (first << lift, second << lift)
  (divider.terms[0], divider.terms[1]) = (2 * found[0], 2 * found[1])
  divider.subtract(x[2], 2 *% first *% second, i128(found[1]) * found[1])

  for k in 2..block + 1 {
    var column: i128 = if k % 2 == 1 { i128(found[(k + 1) / 2]) * found[(k + 1) / 2] } else { 0 }
    for i in 2..k / 2 + 1 { column = column +% i128(found[k + 1 - i]) * divider.terms[i] }
    found[k] = divider.step(x.get(k + 1) else 0, column)
    divider.terms[k] = 2 *% found[k]
  }

  divider
}

inline fn nearest(x: F64) -> Int { x.round_half_even().to_int_clamped() }
