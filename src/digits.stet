// Long numbers as signed digits in base 2^48, with the highest first, which is the form that
// vectors multiply fastest.
//
// A digit is loose: it may be hundreds of times the radix. So sums need no carries, and a product's
// columns are its digits.

import ./columns { Sums, block, digit_bits, max_factor, radix }
import ./limbs

// Factors have this many zeros on each side, so that a block's window can hang over either end.
pub const margin = block

// A number whose digits are ready to multiply. Each is at most a little over half the radix, and
// only those from start to end aren't zero.
pub data Factors { values: List<F64>, start: Size, end: Size }

// Returns what a digit carries to the one before it, if it's to be left within half the radix.
pub inline fn carry_of(digit: Int) -> Int { ((digit >> (digit_bits - 1)) + 1) >> 1 }

// Returns what's left of a digit once it has carried.
pub inline fn rest_of(digit: Int) -> Int { (digit <<% (64 - digit_bits)) >> (64 - digit_bits) }

// Converts a number of less than 2^51, in a way that every kind of vector has instructions for.
pub inline fn small_to_f64(n: Int) -> F64 {
  bias = 1.5 * F64(1 << 52)
  F64.from_bits(bias.bits() +% u64.wrap(n)) - bias
}

// The first digit has nowhere to carry to, so the whole number has to be small enough for it.
pub simd fn Factors.of(digits: [Int]) -> Factors {
  require digits.size >= 2

  var values = List.filled(digits.size + 2 * margin, 0.0)
  last = digits.size - 1
  edit balanced = values[margin..margin + digits.size]
  for i in 0..last {
    balanced[i] = small_to_f64(rest_of(digits[i]) + carry_of(digits[i + 1]))
  }

  first = digits[0] + carry_of(digits[1])
  if first.abs() > max_factor { panic("a factor's first digit is in range") }
  balanced[0] = F64(first)
  balanced[last] = F64(rest_of(digits[last]))

  start = balanced.find_where(value => value != 0.0) else 0
  end = (balanced.find_last_where(value => value != 0.0) else -1) + 1
  Factors { values, start, end }
}

// Returns the first `size` digits of x × y. Column c is the sum of x[i] × y[c - i], and goes to
// digits c and c + 1. The columns from size - 1 on may be left out.
pub simd fn product(x: Factors, y: Factors, size: Size) -> List<Int> {
  var digits = List.filled(size + block, 0), before = Sums.zero()
  var column = x.start + y.start
  while column < min(size - 1, x.end + y.end - 1) {
    (from, to) = (max(x.start, column - y.end + 1), min(x.end, column + block - y.start))
    window = y.values[margin + column - to + 1..margin + column - from + block]
    sums = columns.of_product(x.values[margin + from..margin + to], window)
    digits[column..column + block].copy_from(sums.places(before))
    before = sums
    column += block
  }

  if column < size { digits[column] = before.low[block - 1] }
  digits.truncate(size)
  digits
}

// The same for x², in about half the time.
pub simd fn square(x: Factors, size: Size) -> List<Int> {
  var digits = List.filled(size + block, 0), before = Sums.zero()
  var column = 2 * x.start
  while column < min(size - 1, 2 * x.end - 1) {
    first = min(max(x.start, column - x.end + 1), column / 2)
    sums = columns.of_square(x.values, margin + first, margin + column / 2)
    digits[column..column + block].copy_from(sums.places(before))
    before = sums
    column += block
  }

  if column < size { digits[column] = before.low[block - 1] }
  digits.truncate(size)
  digits
}

const digit_mask: u64 = radix - 1

// Returns how many digits hold any number of this many limbs, with room for a sign.
pub fn size_for(count: Size) -> Size { 4 * count.ceil_div(3) + 1 }

// Three limbs make four digits. They come with the lowest first, and digits with the highest.
pub fn from_limbs(number: [u64]) -> List<Int> {
  var digits = List.filled(size_for(number.size), 0)
  whole = number.size / 3
  for group in 0..whole {
    three = number[3 * group..3 * group + 3]
    end = digits.size - 4 * group
    split(edit digits[end - 4..end], three[0], three[1], three[2])
  }

  if number.size > 3 * whole {
    split(edit digits[1..5], number[3 * whole], number.get(3 * whole + 1) else 0, 0)
  }

  digits
}

inline fn split(edit four: [Int], low: u64, middle: u64, high: u64) {
  require four.size == 4

  four[0] = Int(high >> 16)
  four[1] = Int(((high <<% 32) | (middle >> 32)) & digit_mask)
  four[2] = Int(((middle <<% 16) | (low >> 48)) & digit_mask)
  four[3] = Int(low & digit_mask)
}

// Sets out to the number's lowest limbs, in two's complement.
pub fn to_limbs(edit out: [u64], digits: [Int]) {
  var carry = 0
  whole = min(out.size / 3, digits.size / 4)
  for group in 0..whole {
    end = digits.size - 4 * group
    out[3 * group..3 * group + 3].copy_from(join(digits[end - 4..end], edit carry))
  }

  for at in 3 * whole..out.size by 3 {
    var four = [0; 4]
    left = digits.first_items(max(digits.size - at / 3 * 4, 0)).last_items(4)
    four[4 - left.size..].copy_from(left)
    count = min(out.size - at, 3)
    out[at..at + count].copy_from(join(four, edit carry)[..count])
  }
}

// Sets out to the number's magnitude, which has to leave its top bit clear. Returns whether the
// number is negative.
pub fn to_magnitude(edit out: [u64], digits: [Int]) -> Bool {
  require out.size > 0

  to_limbs(edit out, digits)
  if out[out.size - 1] >> 63 == 0 { return false }
  limbs.negate(edit out)
  true
}

inline fn join(four: [Int], edit carry: Int) -> [u64; 3] {
  require four.size == 4

  var exact = [u64(0); 4]
  for i in 0..4 {
    sum = four[3 - i] + carry
    exact[i] = u64.wrap(sum) & digit_mask
    carry = sum >> digit_bits
  }

  [
    exact[0] | (exact[1] <<% 48),
    (exact[1] >> 16) | (exact[2] <<% 32),
    (exact[2] >> 32) | (exact[3] <<% 16),
  ]
}
