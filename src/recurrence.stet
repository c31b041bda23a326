// Quotients and square roots of digits, found from the highest digit down.
//
// Digits are signed, so one that's a little off is made up for by the next, and none is ever
// corrected. The remainder is exact throughout. Most of it comes from vectors, a block of columns
// at a time, and only the products of a block's own new digits are worked out one by one.

import ./columns { Sums, block, digit_bits, max_factor, radix }
import ./digits { Factors, carry_of, margin, rest_of, small_to_f64 }

// A good guess is under 0.6 of the radix. The range makes sure that a bad one can't go unnoticed.
type Digit = Int where -max_factor <= it <= max_factor
type Term = Int where -2 * max_factor <= it <= 2 * max_factor

// Long division's running state.
data Divider {
  // The divisor's first digits.
  terms: [Term; block + 1],
  // The remainder's first two digits. Every digit before them has been cancelled.
  lead: Int,
  next: Int,
  // The first two digits are scaled by 2^(shift - 48) to fill an Int, and then multiplied by this.
  shift: Int where 0 <= it <= digit_bits,
  reciprocal: Int,
}

// The guesses are rounded from this many bits after the point.
const guess_bits = 10

// The divisor is about `estimate` times its first digit's worth. The guesses leave out a digit of
// up to 2^59 in the third place, which is harmless if the estimate is at least 2^16.
inline fn Divider.new(terms: [Term; block + 1], estimate: F64) -> Divider {
  require estimate >= F64(1 << 16)

  scale = Int(estimate.bits() >> 52) - 1022
  fraction = F64.from_bits((estimate.bits() & ((1 << 52) - 1)) | (1022 << 52))
  reciprocal = (F64(1 << (51 + guess_bits)) / fraction).to_int_clamped()
  Divider { terms, lead: 0, next: 0, shift: 61 - scale, reciprocal }
}

// Returns the next digit, and takes its multiple of the divisor's first two from the remainder.
// `incoming` is added to the remainder's second digit, and `column` is taken from its second and
// third.
inline fn Divider.step(edit self, incoming: Int, column: i128) -> Digit {
  next = @next + incoming - Int.wrap(column >> digit_bits)
  scaled = (@lead <<% @shift) +% (next >> (digit_bits - @shift))
  guess = Int((i128(scaled) * @reciprocal) >> 64)
  digit: Digit = (guess + (1 << (guess_bits - 1))) >> guess_bits
  @subtract(next, i128(digit) * @terms[0], i128(digit) * @terms[1])
  @next -= low_part(column)
  digit
}

// The guess cancels all but about 48 bits of the new first digit, so its low 64 are the whole of
// it.
inline fn Divider.subtract(edit self, next: Int, first: i128, second: i128) {
  @lead = (@lead <<% digit_bits) +% next -% Int.wrap(first) -% Int.wrap(second >> digit_bits)
  @next = -low_part(second)
}

inline fn low_part(column: i128) -> Int { Int.wrap(column) & (radix - 1) }

// Finds a block of digits. `known` has what the earlier digits take from the remainder.
inline fn Divider.next_block(
  edit self,
  edit out: [Int],
  edit values: [F64],
  dividend: [Int],
  known: [Int; block],
) {
  require out.size == block, values.size == block, dividend.size == block

  var incoming = [0; block], found: [Digit; block] = [0; block]
  for k in 0..block { incoming[k] = dividend[k] - known[k] }
  for k in 0..block {
    var column: i128 = 0
    for i in 0..k { column += i128(found[i]) * @terms[k + 1 - i] }
    found[k] = @step(incoming[k], column)
    out[k] = found[k]
    values[k] = F64(found[k])
  }
}

// Returns the quotient's digits, which are one more than a whole number of blocks. The dividend has
// one digit more than that, and the quotient has to be less than half the first digit's range.
pub simd fn quotient(dividend: [Int], divisor: Factors) -> List<Int> {
  require dividend.size % block == 2, divisor.values.size >= dividend.size + margin

  size = dividend.size - 1
  by = divisor.values[margin..]
  var terms: [Term; block + 1] = [0; block + 1]
  for i in 0..=block { terms[i] = by[i].to_int_clamped() }
  var divider = Divider.new(terms, by[0] + (by[1] + by[2] / F64(radix)) / F64(radix))
  var out = List.filled(size, 0), values = List.filled(size, 0.0), before = Sums.zero()
  divider.lead = dividend[0]
  out[0] = divider.step(dividend[1], 0)
  values[0] = F64(out[0])

  for at in 1..size by block {
    sums = columns.of_product(values[..at], by[2..at + block + 1])
    incoming = dividend[at + 1..at + 1 + block]
    known = sums.places(before)
    divider.next_block(edit out[at..at + block], edit values[at..at + block], incoming, known)
    before = sums
  }

  out
}

// Returns as many digits of the square root as x has, which is one more than a whole number of
// blocks. As a fraction of the first digit's range, x has to be from 2^-66 to 1/4.
pub simd fn root(x: [Int]) -> List<Int> {
  require x.size % block == 1, x.size > block

  var out = List.filled(x.size, 0), values = List.filled(x.size + block, 0.0), before = Sums.zero()
  var padded = [0; block]
  var divider = first_digits(edit out[..=block], x)
  for i in 0..=block { values[i] = F64(out[i]) }

  for at in block + 1..x.size by block {
    sums = columns.of_square(values, 2, (at + 1) / 2)
    is_last = at + block == x.size
    if is_last { padded[..block - 1].copy_from(x[at + 1..]) }
    incoming = if is_last { padded[..] } else { x[at + 1..at + 1 + block] }
    known = sums.places(before)
    divider.next_block(edit out[at..at + block], edit values[at..at + block], incoming, known)
    before = sums
  }

  out
}

// A root is a quotient whose divisor is twice that root. This finds enough of it to divide by.
inline fn first_digits(edit out: [Int], x: [Int]) -> Divider {
  require out.size == block + 1, x.size > block

  unit = F64(radix)
  top = F64(x[0] + carry_of(x[1])) * unit + F64(rest_of(x[1]))
  estimate = (top + (F64(x[2]) + F64(x[3]) / unit) / unit).sqrt()
  var found: [Digit; block + 1] = [0; block + 1]
  var divider = Divider.new([0; block + 1], 2.0 * estimate)
  found[0] = nearest(estimate)
  divider.lead = (x[0] <<% digit_bits) +% x[1] -% found[0] *% found[0]

  // The second digit's own square isn't negligible, and dividing by this sum allows for it.
  rest = F64(divider.lead) * unit + F64(x[2])
  found[1] = nearest(rest / (estimate + F64(found[0])))
  (divider.terms[0], divider.terms[1]) = (2 * found[0], 2 * found[1])
  divider.subtract(x[2], i128(found[1]) * divider.terms[0], i128(found[1]) * found[1])

  for k in 2..block + 1 {
    var column: i128 = if k % 2 == 1 { i128(found[(k + 1) / 2]) * found[(k + 1) / 2] } else { 0 }
    for i in 2..k / 2 + 1 { column += i128(found[k + 1 - i]) * divider.terms[i] }
    found[k] = divider.step(x.get(k + 1) else 0, column)
    divider.terms[k] = 2 * found[k]
  }

  for i in 0..=block { out[i] = found[i] }
  divider
}

inline fn nearest(x: F64) -> Int { x.round_half_even().to_int_clamped() }
