// Long numbers as signed digits in base 2^48, with the highest first, which is the form that
// vectors multiply fastest.
//
// A digit is loose: it may be hundreds of times the radix. So sums need no carries, and a product's
// columns are its digits.

part proofs/digits

import ./columns { Sums, block, digit_bits, max_factor, radix }
import ./limbs
import ./places { joined, place, place_of_sum, split_at, top_bit, worth }

// The whole number that has these digits.
pub spec fn total(digits: [Int]) -> Int {
  last = digits.last() else return 0
  last + radix * total(digits[..digits.size - 1])
}

// Factors have this many zeros on each side, so that a block's window can hang over either end.
pub const margin = block

// A number whose digits are ready to multiply. Each is at most a little over half the radix, and
// only those from start to end aren't zero.
pub data Factors { values: List<F64>, start: Size, end: Size }

// Returns what a digit carries to the one before it, if it's to be left within half the radix.
pub inline fn carry_of(digit: Int) -> Int { ((digit >> (digit_bits - 1)) + 1) >> 1 }

// Returns what's left of a digit once it has carried.
pub inline fn rest_of(digit: Int) -> Int {
  claim carry_of(digit) * radix + result == digit, -radix / 2 <= result < radix / 2

  (digit <<% (64 - digit_bits)) >> (64 - digit_bits)
}

// Converts a number of less than 2^51, in a way that every kind of vector has instructions for.
pub inline fn small_to_f64(n: Int) -> F64 {
  bias = 1.5 * F64(1 << 52)
  F64.from_bits(bias.bits() +% u64.wrap(n)) - bias
}

// Has each digit carry to the one before it, all at once, and gives `put` each block of the results
// after the first digit. That one has nowhere to carry to, and is returned. The others are left
// within a little over half the radix, so a small number starts with zeros, and not with digits
// that cancel.
inline fn carry(digits: [Int], put: fn(Size, [Int; block])) -> Int {
  require digits.size % block == 1

  var later = [0; block]
  for done in 0..digits.size - block by block {
    at = digits.size - block - done
    row = digits[at..at + block]
    var carries = [0; block], out = [0; block]
    for k in 0..block { carries[k] = carry_of(row[k]) }
    for k in 0..block {
      out[k] = rest_of(row[k]) + (if k == block - 1 { later[0] } else { carries[k + 1] })
    }

    put(at, out)
    later = carries
  }

  digits[0] + later[0]
}

// Returns the same number, after one carry. Its size is one more than a whole number of blocks.
pub simd fn carried(digits: [Int]) -> List<Int> {
  var out = List.filled(digits.size, 0)
  first = carry(digits, (at, row) => out[at..at + block].copy_from(row))
  out[0] = first
  out
}

// The same, for multiplying. The whole number has to be small enough for its first digit.
pub simd fn Factors.of(digits: [Int]) -> Factors {
  var values = List.filled(digits.size + 2 * margin, 0.0)
  edit balanced = values[margin..margin + digits.size]
  var start: Size = 0, end: Size = 0
  first = carry(digits, (at, row) => {
    edit out = balanced[at..at + block]
    var others: u8 = 0
    for k in 0..block { out[k] = small_to_f64(row[k]) }
    for k in 0..block {
      others |= if row[k] == 0 { 0 } else { u8(1) << k }
    }

    if others != 0 {
      (start, end) = (at + others.trailing_zeros(), max(end, at + block - others.leading_zeros()))
    }
  })

  if first.abs() > max_factor { panic("a factor's first digit is in range") }
  balanced[0] = F64(first)
  if first != 0 { (start, end) = (0, max(end, 1)) }
  Factors { values, start, end }
}

// Returns the first `size` digits of x × y. Column c is the sum of x[i] × y[c - i], and goes to
// digits c and c + 1. The columns from size - 1 on may be left out.
pub simd fn product(x: Factors, y: Factors, size: Size) -> List<Int> {
  var digits = List.filled(size + block, 0), before = Sums.zero()
  var column = x.start + y.start
  while column < min(size - 1, x.end + y.end - 1) {
    (from, to) = (max(x.start, column - y.end + 1), min(x.end, column + block - y.start))
    window = y.values[margin + column - to + 1..margin + column - from + block]
    sums = columns.of_product(x.values[margin + from..margin + to], window)
    digits[column..column + block].copy_from(sums.places(before))
    before = sums
    column += block
  }

  if column < size { digits[column] = before.low[block - 1] }
  digits.truncate(size)
  digits
}

// The same for x², in about half the time.
pub simd fn square(x: Factors, size: Size) -> List<Int> {
  var digits = List.filled(size + block, 0), before = Sums.zero()
  var column = 2 * x.start
  while column < min(size - 1, 2 * x.end - 1) {
    first = min(max(x.start, column - x.end + 1), column / 2)
    sums = columns.of_square(x.values, margin + first, margin + column / 2)
    digits[column..column + block].copy_from(sums.places(before))
    before = sums
    column += block
  }

  if column < size { digits[column] = before.low[block - 1] }
  digits.truncate(size)
  digits
}

const digit_mask: u64 = radix - 1

// Returns how many digits hold any number of this many limbs, in whole blocks, with one for a
// carry.
pub fn size_for(count: Size) -> Size { block * count.ceil_div(6) + 1 }

// Three limbs make four digits. They come with the lowest first, and digits with the highest.
pub fn from_limbs(number: [u64]) -> List<Int> {
  claim total(result) == worth(number)

  var digits = List.filled(size_for(number.size), 0)
  whole = number.size / 3
  for group in 0..whole {
    invariant total(digits) == worth(number[..3 * group])

    three = number[3 * group..3 * group + 3]
    end = digits.size - 4 * group
    spec before = digits
    split(edit digits[end - 4..end], three[0], three[1], three[2])
    proof {
      with_group(before, digits, group)
      split_at(number[..3 * group + 3], 3 * group)
    }
  }

  if number.size > 3 * whole {
    end = digits.size - 4 * whole
    spec before = digits
    split(edit digits[end - 4..end], number[3 * whole], number.get(3 * whole + 1) else 0, 0)
    proof {
      with_group(before, digits, whole)
      split_at(number, 3 * whole)
      few_limbs(number[3 * whole..])
    }
  }

  digits
}

inline fn split(edit four: [Int], low: u64, middle: u64, high: u64) {
  require four.size == 4
  claim of_four(four) == low + (1 << 64) * middle + (1 << 128) * high

  four[0] = Int(high >> 16)
  four[1] = Int(((high <<% 32) | (middle >> 32)) & digit_mask)
  four[2] = Int(((middle <<% 16) | (low >> 48)) & digit_mask)
  four[3] = Int(low & digit_mask)
}

// Sets out to the number's lowest limbs, in two's complement.
pub fn to_limbs(edit out: [u64], digits: [Int]) {
  claim if 0 <= total(digits) < place(out.size) { worth(out) == total(digits) }
  claim if -place(out.size) <= total(digits) < 0 { worth(out) == total(digits) + place(out.size) }

  var carry = 0
  whole = min(out.size / 3, digits.size / 4)
  for group in 0..whole {
    invariant worth(out[..3 * group]) + place(3 * group) * (above(digits, group) + carry)
      == total(digits)

    end = digits.size - 4 * group
    spec (before, carry_in) = (out, carry)
    three = join(digits[end - 4..end], edit carry)
    out[3 * group..3 * group + 3].copy_from(three)
    proof group_of(digits, group, digits[end - 4..end])
    proof with_limbs(
      before[..3 * group],
      three,
      3,
      above(digits, group) + carry_in,
      above(digits, group + 1) + carry,
    )
  }

  // What's worth more than out's limbs so far, in units of the next.
  spec var rest = above(digits, whole) + carry
  for at in 3 * whole..out.size by 3 {
    invariant at % 3 == 0
    invariant rest == above(digits, at / 3) + carry
    invariant worth(out[..at]) + place(at) * rest == total(digits)

    var four = [0; 4]
    left = digits.first_items(max(digits.size - at / 3 * 4, 0)).last_items(4)
    four[4 - left.size..].copy_from(left)
    count = min(out.size - at, 3)
    spec before = out
    three = join(four, edit carry)
    out[at..at + count].copy_from(three[..count])
    proof group_of(digits, at / 3, four)
    spec next = above(digits, at / 3 + 1) + carry
    prove out[..at + count] == before[..at] + three[..count]
    proof with_limbs(before[..at], three, count, rest, next)
    spec rest = worth(three[count..]) + place(3 - count) * next
  }

  prove worth(out) + place(out.size) * rest == total(digits)
  proof scaling_keeps_order(rest, 0, place(out.size))
}

// Sets out to the number's magnitude, which has to leave its top bit clear. Returns whether the
// number is negative.
pub fn to_magnitude(edit out: [u64], digits: [Int]) -> Bool {
  require out.size > 0
  claim if 2 * total(digits).abs() < place(out.size) {
    result == (total(digits) < 0) and worth(out) == total(digits).abs()
  }

  to_limbs(edit out, digits)
  proof top_bit(out)
  if out[out.size - 1] >> 63 == 0 { return false }
  limbs.negate(edit out)
  true
}

inline fn join(four: [Int], edit carry: Int) -> [u64; 3] {
  require four.size == 4
  claim result[0] + (1 << 64) * result[1] + (1 << 128) * result[2] + (1 << 192) * carry
    == of_four(four) + old carry

  var exact = [u64(0); 4]
  for i in 0..4 {
    sum = four[3 - i] + carry
    exact[i] = u64.wrap(sum) & digit_mask
    carry = sum >> digit_bits
  }

  [
    exact[0] | (exact[1] <<% 48),
    (exact[1] >> 16) | (exact[2] <<% 32),
    (exact[2] >> 32) | (exact[3] <<% 16),
  ]
}
