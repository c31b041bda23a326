// Fixed-point fractions, for the long chains of products and roots in the arithmetic-geometric
// mean.
//
// They carry no error bound. Instead, no operation is out by more than one `unit`, which depends
// only on the size, and the caller adds those up. For a root or a quotient, that's what is left
// over:
// |root² - x| and |quotient × divisor - x|.

import ./columns { block, digit_bits, radix }
import ./digits { Factors, carry_of, rest_of }
import ./float { Float }
import ./natural { Natural }
import ./recurrence
import ./unrounded { Unrounded }

// The sum of digits[i] / 2^(48 (i + 1)). The two sides of an operation have the same size. A factor
// has to be within 0.6 of zero.
pub type Fixed { digits: List<Int> } where digits.size > block

type Doublings = Int where 0 <= it <= 4

// With at most this many digits, a product's are below 2^59. It's also about where the quadratic
// methods here stop being the faster.
const max_size = 2048

// Returns the least size whose unit is at most 2^-bits, or none if that's too large.
pub fn size_for(bits: Int) -> Size? {
  var size = max((bits - 1) / (digit_bits * block), 0) * block + block + 1
  if precision_of(size) < bits { size += block }
  if size <= max_size { size } else { none }
}

// The unit is at most 2^-precision. A product leaves out the columns from size - 1 on, which have
// about `size` products, each under half of the last digit but one.
pub fn precision_of(size: Size) -> Int { digit_bits * (size - 1) - u64(size).bit_width() }

pub fn Fixed.zero(size: Size) -> Fixed { Fixed { digits: List.filled(size, 0) } }

// Returns x × 2^power, which has to be between -1 and 1, cut off after the last digit.
pub fn Fixed.from_float(x: Float, power: Int, size: Size) -> Fixed {
  require x.is_zero() or x.scale() + power <= 0

  var out = List.filled(size, 0)

  // Digit i starts at this bit of the mantissa, less 48 i.
  top = -(x.exponent + power) - digit_bits
  first = max((top - x.mantissa.bit_length()).floor_div(digit_bits) + 1, 0)
  for i in first..min(top.floor_div(digit_bits) + 2, size) {
    digit = Int(x.mantissa.bits_from(top - digit_bits * i) & u64(radix - 1))
    out[i] = if x.is_negative { -digit } else { digit }
  }

  Fixed { digits: out }
}

// Returns exactly self × 2^power. It has to be between -1 and 1.
pub fn Fixed.to_unrounded(self, power: Int) -> Unrounded {
  var whole = List.filled(3 * @digits.size / 4 + 1, u64(0))
  is_negative = digits.to_magnitude(edit whole, @digits)
  exponent = power - digit_bits * @digits.size
  Unrounded { is_negative, mantissa: Natural.from_limbs(whole), exponent }
}

// Returns self + 2^count × other, exactly.
pub simd fn Fixed.add(take self, other: Fixed, count: Doublings = 0) -> Fixed {
  require other.digits.size == @digits.size

  var sum = take @digits
  for i in 0..sum.size { sum[i] += other.digits[i] << count }
  Fixed { digits: sum }
}

// Returns self - 2^count × other, exactly.
pub simd fn Fixed.sub(take self, other: Fixed, count: Doublings = 0) -> Fixed {
  require other.digits.size == @digits.size

  var difference = take @digits
  for i in 0..difference.size { difference[i] -= other.digits[i] << count }
  Fixed { digits: difference }
}

// Divides by 2^count. That's out by less than 1 in the last digit, which is far less than a unit.
pub simd fn Fixed.shift_right(self, count: Int) -> Fixed {
  require 0 < count < digit_bits

  var out = List.filled(@digits.size, 0)
  mask = (1 << count) - 1
  out[0] = @digits[0] >> count
  for i in 1..out.size {
    out[i] = (@digits[i] >> count) + ((@digits[i - 1] & mask) <<% (digit_bits - count))
  }

  Fixed { digits: out }
}

// Carries once, which leaves each digit within a little over half the radix. A small number then
// starts with zeros, and not with digits that cancel.
simd fn carried(loose: [Int]) -> Fixed {
  require loose.size > block

  var out = List.filled(loose.size, 0)
  last = loose.size - 1
  for i in 0..last { out[i] = rest_of(loose[i]) + carry_of(loose[i + 1]) }
  out[0] = loose[0] + carry_of(loose[1])
  out[last] = rest_of(loose[last])
  Fixed { digits: out }
}

// Returns an n for which |self| < 2^-n. It's within 2 of the largest if this is a product.
pub fn Fixed.leading_zeros(self) -> Int {
  first = @digits.find_where(digit => digit != 0) else return digit_bits * @digits.size

  // The digits after the next add up to less than 2^16 of it.
  next = (@digits.get(first + 1) else 0).abs() + (1 << 16)
  largest = @digits[first].abs() + next / radix + 1
  digit_bits * (first + 1) - u64(largest).bit_width()
}

// If the product will only be multiplied by something below 2^-zeros, it can leave out that many
// bits, and is then out by up to 2^zeros units.
pub fn Fixed.mul(self, other: Fixed, zeros: Size = 0) -> Fixed {
  require other.digits.size == @digits.size

  kept = max(@digits.size - zeros / digit_bits, 0)
  var product = digits.product(Factors.of(@digits), Factors.of(other.digits), kept)
  product.grow_to(@digits.size, 0)
  carried(product)
}

pub fn Fixed.square(self) -> Fixed { carried(digits.square(Factors.of(@digits), @digits.size)) }

// This has to be from 2^-66 to 1/4.
pub fn Fixed.sqrt(self) -> Fixed { Fixed { digits: recurrence.root(@digits) } }

// The divisor has to be at least 2^-31, and the quotient within 1/2 of zero.
pub fn Fixed.div(self, divisor: Fixed) -> Fixed {
  require divisor.digits.size == @digits.size

  // Leading zeros cost nothing, but the quotient may start a digit before the dividend does.
  size = @digits.size
  var dividend = carried(@digits).digits
  first = dividend.find_where(digit => digit != 0) else return Fixed.zero(size)
  dividend.remove_range(0, first)
  dividend.insert(0, 0)
  dividend.grow_to((dividend.size - 2).round_up(block) + 2, 0)
  found = recurrence.quotient(dividend, Factors.of(divisor.digits))

  var out = List.filled(size, 0)
  count = min(found.size - 1, size - first)
  out[first..first + count].copy_from(found[1..=count])
  if first > 0 { out[first - 1] = found[0] } else { out[0] += found[0] * radix }
  Fixed { digits: out }
}
