// Fixed-point fractions, for the long chains of products and roots in the arithmetic-geometric
// mean.
//
// They carry no error bound. Instead, no operation is out by more than one `unit`, which depends
// only on the size, and the caller adds those up. For a root or a quotient, that's what is left
// over:
// |root² - x| and |quotient × divisor - x|.

import ./columns { block, digit_bits, radix }
import ./digits { Factors }
import ./float { Float }
import ./natural { Natural }
import ./recurrence
import ./unrounded { Unrounded }

// The sum of digits[i] / 2^(48 (i + 1)). The two sides of an operation have the same size. A factor
// has to be within 0.6 of zero.
pub type Fixed { digits: List<Int> } where digits.size > block and digits.size % block == 1

type Doublings = Int where 0 <= it <= 4

// With at most this many digits, a product's are below 2^59. It's also about where the quadratic
// methods here stop being the faster.
const max_size = 2048

// Returns the least size whose unit is at most 2^-bits, or none if that's too large.
pub fn size_for(bits: Int) -> Size? {
  claim if result is some(size) {
    precision_of(size) >= bits and size % block == 1 and block < size <= max_size
  }

  var size = max((bits - 1) / (digit_bits * block), 0) * block + block + 1
  if precision_of(size) < bits { size += block }
  if size <= max_size { size } else { none }
}

// The unit is at most 2^-precision. A product leaves out the columns from size - 1 on, which have
// about `size` products, each under half of the last digit but one.
pub fn precision_of(size: Size) -> Int { digit_bits * (size - 1) - u64(size).bit_width() }

pub fn Fixed.zero(size: Size) -> Fixed { Fixed { digits: List.filled(size, 0) } }

// Returns x × 2^power, which has to be between -1 and 1, cut off after the last digit.
pub fn Fixed.from_float(x: Float, power: Int, size: Size) -> Fixed {
  require x.is_zero() or x.scale() + power <= 0

  var out = List.filled(size, 0)

  // Digit i starts at this bit of the mantissa, less 48 i.
  top = -(x.exponent + power) - digit_bits
  first = max((top - x.mantissa.bit_length()).floor_div(digit_bits) + 1, 0)
  for i in first..min(top.floor_div(digit_bits) + 2, size) {
    digit = Int(x.mantissa.bits_from(top - digit_bits * i) & u64(radix - 1))
    out[i] = if x.is_negative { -digit } else { digit }
  }

  Fixed { digits: out }
}

// Returns exactly self × 2^power. It has to be between -1 and 1.
pub fn Fixed.to_unrounded(self, power: Int) -> Unrounded {
  var whole = List.filled(3 * @digits.size / 4 + 1, u64(0))
  is_negative = digits.to_magnitude(edit whole, @digits)
  exponent = power - digit_bits * @digits.size
  Unrounded { is_negative, mantissa: Natural.from_limbs(whole), exponent }
}

// Returns self + 2^count × other, exactly.
pub inline fn Fixed.add(take self, other: Fixed, count: Doublings = 0) -> Fixed {
  var sum = take @digits
  add_shifted(edit sum, other.digits, count, false)
  Fixed { digits: sum }
}

// Returns self - 2^count × other, exactly.
pub inline fn Fixed.sub(take self, other: Fixed, count: Doublings = 0) -> Fixed {
  var difference = take @digits
  add_shifted(edit difference, other.digits, count, true)
  Fixed { digits: difference }
}

// One test of every digit's range, at the end, stands in for a test of each sum. Nothing can have
// wrapped if it passes.
simd fn add_shifted(edit out: [Int], other: [Int], count: Doublings, is_negated: Bool) {
  require other.size == out.size, out.size % block == 1
  claim every i in 0..out.size { out[i] == (old out)[i] + times(other[i], count, is_negated) }

  (flip, limit) = (-Int(is_negated), 1 << (61 - count))
  var beyond = [0; block]
  for at in 1..out.size - block + 1 by block {
    invariant at % block == 1,
      out[0] == (old out)[0],
      every i in at..out.size { out[i] == (old out)[i] }
    invariant if beyond == [0; block] {
      every i in 1..at { out[i] == (old out)[i] + times(other[i], count, is_negated) }
    }

    edit row = out[at..at + block]
    terms = other[at..at + block]
    spec (earlier, digits_before) = (beyond, row)
    for k in 0..block {
      invariant every j in 0..block {
        if j < k {
          if beyond[j] == 0 { earlier[j] == 0 and is_in_range(row[j], terms[j], count) }
        } else {
          beyond[j] == earlier[j]
        }
      }

      beyond[k] |= beyond_range(row[k], terms[k], count, limit)
    }

    for k in 0..block { row[k] = wrapped_sum(row[k], terms[k], count, flip) }
  }

  var any = 0
  for k in 0..block {
    invariant if any == 0 {
      every j in 0..k { beyond[j] == 0 }
    }

    any |= beyond[k]
  }

  if any != 0 { panic("a loose digit stays within 2^61") }
  out[0] += if is_negated { -(other[0] << count) } else { other[0] << count }
}

spec fn times(term: Int, count: Doublings, is_negated: Bool) -> Int {
  if is_negated { -(term << count) } else { term << count }
}

spec fn is_in_range(digit: Int, term: Int, count: Doublings) -> Bool {
  -(1 << 61) <= digit < 1 << 61 and -(1 << 61) <= term << count < 1 << 61
}

// This is 0 only if both are in range.
inline fn beyond_range(digit: Int, term: Int, count: Doublings, limit: Int) -> Int {
  claim if result == 0 and limit == 1 << (61 - count) { is_in_range(digit, term, count) }

  ((digit +% (1 << 61)) >> 62) | ((term +% limit) >> (62 - count))
}

// `flip` is -1 to subtract, and 0 to add.
inline fn wrapped_sum(digit: Int, term: Int, count: Doublings, flip: Int) -> Int {
  claim if is_in_range(digit, term, count) and flip is -1 | 0 {
    result == digit + times(term, count, flip == -1)
  }

  digit +% (((term <<% count) ^ flip) -% flip)
}

// Divides by 2^count. That's out by less than 1 in the last digit, which is far less than a unit.
pub simd fn Fixed.shift_right(take self, count: Int) -> Fixed {
  require 0 < count < digit_bits

  var out = take @digits
  var before = [out[0]; block]
  out[0] = out[0] >> count
  for at in 1..out.size - block + 1 by block {
    edit row = out[at..at + block]
    var whole = [0; block]
    for k in 0..block { whole[k] = row[k] }
    for k in 0..block {
      cut = if k == 0 { before[block - 1] } else { whole[k - 1] }
      row[k] = (whole[k] >> count) + ((cut <<% (digit_bits - count)) & (radix - 1))
    }

    before = whole
  }

  Fixed { digits: out }
}

fn carried(loose: [Int]) -> Fixed { Fixed { digits: digits.carried(loose) } }

// Returns an n for which |self| < 2^-n. It's within 2 of the largest if this is a product.
pub fn Fixed.leading_zeros(self) -> Int {
  first = @digits.find_where(digit => digit != 0) else return digit_bits * @digits.size

  // The digits after the next add up to less than 2^16 of it.
  next = (@digits.get(first + 1) else 0).abs() + (1 << 16)
  largest = @digits[first].abs() + next / radix + 1
  digit_bits * (first + 1) - u64(largest).bit_width()
}

// If the product will only be multiplied by something below 2^-zeros, it can leave out that many
// bits, and is then out by up to 2^zeros units.
pub fn Fixed.mul(self, other: Fixed, zeros: Size = 0) -> Fixed {
  require other.digits.size == @digits.size

  kept = max(@digits.size - zeros / digit_bits, 0)
  var product = digits.product(Factors.of(@digits), Factors.of(other.digits), kept)
  product.grow_to(@digits.size, 0)
  carried(product)
}

pub fn Fixed.square(self) -> Fixed { carried(digits.square(Factors.of(@digits), @digits.size)) }

// This has to be from 2^-66 to 1/4.
pub fn Fixed.sqrt(self) -> Fixed { Fixed { digits: recurrence.root(@digits) } }

// The divisor has to be at least 2^-31, and the quotient within 1/2 of zero.
pub fn Fixed.div(self, divisor: Fixed) -> Fixed {
  require divisor.digits.size == @digits.size

  // Leading zeros cost nothing, but the quotient may start a digit before the dividend does.
  size = @digits.size
  var dividend = carried(@digits).digits
  first = dividend.find_where(digit => digit != 0) else return Fixed.zero(size)
  dividend.remove_range(0, first)
  dividend.insert(0, 0)
  dividend.grow_to((dividend.size - 2).round_up(block) + 2, 0)
  found = recurrence.quotient(dividend, Factors.of(divisor.digits))

  var out = List.filled(size, 0)
  count = min(found.size - 1, size - first)
  out[first..first + count].copy_from(found[1..=count])
  if first > 0 { out[first - 1] = found[0] } else { out[0] += found[0] * radix }
  Fixed { digits: out }
}
