// Whole numbers of any size that aren't negative.

part proofs/natural

import ./bits {
  ends_in_zeros, length_of, length_of_limb, length_of_shifted, shifted_is_quotient, shifted_twice,
  shifts_to,
}
import ./limbs
import ./places {
  all_zeros, fits_in, joined, low_bits, one_more, place, place_grows, place_is_power, sign_of,
  split_at, straddles, straddles_right, worth,
}
import ./products { vectors_are_exact }
import ./quotients { divides }
import ./roots { has_root }

// The top limb is never 0, so equal numbers have equal limbs.
pub type Natural { pub readonly limbs: List<u64> }
  where limbs.is_empty() or limbs[limbs.size - 1] != 0

pub Natural is Equal

// The number itself, for claims.
pub spec fn Natural.value(self) -> Int {
  claim result >= 0, (result == 0) == @limbs.is_empty(), length_of(result) <= 1 << 54

  proof if @limbs.size > 0 { length_by_limbs(@limbs) }

  worth(@limbs)
}

pub fn Natural.zero() -> Natural { Natural { limbs: [] } }

pub fn Natural.from_u64(n: u64) -> Natural {
  claim result.value() == n

  if n == 0 { Natural.zero() } else { Natural { limbs: [n] } }
}

// Returns none if the number is longer than a limb.
internal fn Natural.to_u64(self) -> u64? {
  claim if result is some(n) { n == @value() }

  if @limbs.size > 1 { none } else { @limbs.first() else 0 }
}

internal fn Natural.from_i128(n: i128) -> Natural {
  require n >= 0
  claim result.value() == n

  Natural.from_limbs([u64.wrap(n), u64(n >> 64)])
}

internal fn Natural.to_i128(self) -> i128? {
  claim if result is some(n) { n == @value() }

  if @bit_length() > 127 { none } else { (i128(@bits_from(64)) << 64) + @bits_from(0) }
}

// Makes a number from its digits in base 2^64, with the lowest first.
pub fn Natural.from_limbs(take digits: List<u64>) -> Natural {
  claim result.value() == worth(old digits)

  while digits.last() == 0 {
    proof one_more(digits, digits.size - 1)
    _ = digits.pop()
  }

  Natural { limbs: digits }
}

pub fn Natural.is_zero(self) -> Bool { @limbs.is_empty() }

pub fn Natural.bit_length(self) -> Int {
  claim result == length_of(@value())

  top = @limbs.last() else return 0
  proof length_by_limbs(@limbs)
  64 * @limbs.size - top.leading_zeros()
}

// Whether the bit that's worth 2^position is set.
pub fn Natural.has_bit(self, position: Int) -> Bool {
  require position >= 0
  claim result == (@value() / pow2(position) % 2 == 1)

  proof if position / 64 < @limbs.size {
    bits_in_limb(@limbs, position / 64, position % 64)
  } else {
    beyond_limbs(@limbs, position)
  }

  limb = @limbs.get(position / 64) else return false
  ((limb >> (position % 64)) & 1) == 1
}

// Returns the position of the lowest bit that's set, or none for zero.
pub fn Natural.lowest_bit(self) -> Int? {
  claim (result is none) == (@value() == 0)
  claim if result is some(position) { ends_in_zeros(@value(), position) }

  index = try @limbs.find_where(limb => limb != 0)
  proof {
    all_zeros(@limbs[..index])
    zeros_of_limb(@limbs[index])
    bits_in_limb(@limbs, index, @limbs[index].trailing_zeros())
  }

  64 * index + @limbs[index].trailing_zeros()
}

// Returns the 64 bits that start at the highest set one, with zeros after a short number.
internal fn Natural.top_bits(self) -> u64 {
  claim shifts_to((1 << 64) * @value(), length_of(@value()), result)

  top = @limbs.last() else return 0
  zeros = top.leading_zeros()
  proof top_of_limbs(@limbs)
  if zeros == 0 or @limbs.size == 1 { return top << zeros }
  (top << zeros) | (@limbs[@limbs.size - 2] >> (64 - zeros))
}

// Returns the 64 bits that start at this position, with zeros beyond either end.
internal inline fn Natural.bits_from(self, position: Int) -> u64 {
  (index, offset) = (position >> 6, position & 63)
  (low, high) = (@limbs.get(index) else 0, @limbs.get(index + 1) else 0)
  (low >> offset) | ((high <<% 1) <<% (63 - offset))
}

// Returns -1, 0 or 1 as this number is less than, equal to or greater than the other.
pub fn Natural.compare(self, other: Natural) -> Int {
  claim result == sign_of(@value() - other.value())

  proof if @limbs.size < other.limbs.size {
    length_by_limbs(other.limbs)
    place_grows(@limbs.size, other.limbs.size - 1)
  }

  proof if @limbs.size > other.limbs.size {
    length_by_limbs(@limbs)
    place_grows(other.limbs.size, @limbs.size - 1)
  }

  if @limbs.size != other.limbs.size { return (@limbs.size - other.limbs.size).sign() }
  limbs.compare(@limbs, other.limbs)
}

pub fn Natural.add(take self, other: Natural) -> Natural {
  claim result.value() == (old self).value() + other.value()

  var sum = take @limbs
  sum.grow_to(other.limbs.size, 0)
  proof padded((old self).limbs, sum)
  if limbs.add(edit sum, other.limbs) {
    proof joined(sum, [1])
    sum.push(1)
  }

  Natural.from_limbs(sum)
}

pub fn Natural.increment(take self) -> Natural {
  claim result.value() == (old self).value() + 1

  var sum = take @limbs
  if limbs.increment(edit sum) {
    proof joined(sum, [1])
    sum.push(1)
  }

  Natural.from_limbs(sum)
}

// Returns |self - other|.
pub fn Natural.distance(take self, other: Natural) -> Natural {
  claim result.value() == ((old self).value() - other.value()).abs()

  var difference = take @limbs
  difference.grow_to(other.limbs.size, 0)
  proof {
    padded((old self).limbs, difference)
    place_grows(other.limbs.size, difference.size)
  }

  if limbs.subtract(edit difference, other.limbs) { limbs.negate(edit difference) }
  Natural.from_limbs(difference)
}

pub fn Natural.mul(self, other: Natural) -> Natural {
  claim if vectors_are_exact() { result.value() == @value() * other.value() }

  if @limbs is [x] and other.limbs is [y] { return Natural.from_limbs([x *% y, x.mul_high(y)]) }
  var product = List.filled(@limbs.size + other.limbs.size, u64(0))
  products.multiply(edit product, @limbs, other.limbs)
  Natural.from_limbs(product)
}

// This takes little more than half as long as `mul`.
pub fn Natural.square(self) -> Natural {
  claim if vectors_are_exact() { result.value() == @value() * @value() }

  var product = List.filled(2 * @limbs.size, u64(0))
  products.square(edit product, @limbs)
  Natural.from_limbs(product)
}

pub fn Natural.pow(self, power: Int) -> Natural {
  require power >= 0

  if @to_u64()?.checked_pow(power) is some(small) { return Natural.from_u64(small) }
  var value = Natural.from_u64(1)
  for bit in reverse 0..u64(power).bit_width() {
    value = value.square()
    if ((power >> bit) & 1) == 1 { value = value.mul(self) }
  }

  value
}

// Returns the quotient, rounded down, and the remainder.
pub fn Natural.div_rem(self, divisor: Natural) -> (Natural, Natural) {
  require not divisor.is_zero()
  claim if vectors_are_exact() {
    divides(@value(), divisor.value(), result.0.value(), result.1.value())
  }

  size = divisor.limbs.size
  proof {
    length_by_limbs(divisor.limbs)
    if @limbs.size < size { place_grows(@limbs.size, size - 1) }
  }

  if @limbs.size < size { return (Natural.zero(), copy self) }
  if size == 1 {
    (quotient, remainder) = (copy self).div_limb(divisor.limbs[0])
    return (quotient, Natural.from_u64(remainder))
  }

  // Long division needs the divisor's top bit to be set, so both numbers are scaled up.
  scale = divisor.limbs[size - 1].leading_zeros()
  var rest = List.filled(@limbs.size + 1, u64(0))
  rest[@limbs.size] = limbs.shift_left(edit rest[..@limbs.size], @limbs, scale)
  var quotient = List.filled(rest.size - size, u64(0))
  scaled = divisor.shift_left(scale)
  proof {
    one_more(rest, @limbs.size)
    quotient_fits(@limbs, divisor.limbs, pow2(scale))
  }

  prove worth(rest) == @value() * pow2(scale)
  quotients.divide(edit quotient, edit rest, scaled.limbs)
  proof fits_in(rest, size)
  rest.truncate(size)
  remainder = Natural.from_limbs(rest).shift_right(scale)
  proof if vectors_are_exact() {
    scaled_back(@value(), divisor.value(), worth(quotient), remainder.value(), scale)
  }

  (Natural.from_limbs(quotient), remainder)
}

internal fn Natural.div_limb(take self, divisor: u64) -> (Natural, u64) {
  require divisor > 0
  claim divides((old self).value(), divisor, result.0.value(), result.1)

  var quotient = take @limbs, remainder: u64 = 0
  for i in reverse 0..quotient.size {
    invariant divides(worth((old self).limbs[i..]), divisor, worth(quotient[i..]), remainder)

    (quotient[i], remainder) = remainder.div_wide(quotient[i], divisor)
  }

  (Natural.from_limbs(quotient), remainder)
}

pub fn Natural.gcd(self, other: Natural) -> Natural {
  var a = copy self, b = copy other
  while not b.is_zero() {
    if a.to_u64() is some(x) and b.to_u64() is some(y) { return Natural.from_u64(x.gcd(y)) }
    (_, remainder) = a.div_rem(b)
    (a, b) = (b, remainder)
  }

  a
}

// Becomes the least common multiple of the two positive numbers.
internal inline fn Natural.make_multiple_of(edit self, other: Natural) {
  if @limbs is [x] and other.limbs is [y] and x % y == 0 { return }
  (_, remainder) = @div_rem(other)
  if not remainder.is_zero() { self = @mul(other.div_rem(other.gcd(remainder)).0) }
}

// Returns the square root, rounded down, and whether it's exact.
pub fn Natural.sqrt(self) -> (Natural, Bool) {
  spec found = result.0.value()
  claim if vectors_are_exact() {
    found * found <= @value() < (found + 1) * (found + 1)
      and result.1 == (found * found == @value())
  }

  if @is_zero() { return (Natural.zero(), true) }

  // Scaling by a power of 4 fills the top limb, and doesn't change whether this is a square.
  size = @limbs.size.ceil_div(2)
  scale = (128 * size - @bit_length()) / 2
  var rest = @shift_left(2 * scale).limbs
  var root = List.filled(size, u64(0)), scratch = List.filled(size, u64(0))
  roots.square_root(edit root, edit rest, edit scratch)
  spec scaled = worth(root)
  unscaled = Natural.from_limbs(root).shift_right(scale)
  proof all_zeros(rest)
  proof if vectors_are_exact() {
    root_scaled_back(@value(), scale, scaled, worth(rest), unscaled.value())
  }

  (unscaled, rest.all(limb => limb == 0))
}

// Multiplies by 2^count.
pub fn Natural.shift_left(self, count: Int) -> Natural {
  require count >= 0
  claim result.value() == @value() * pow2(count)

  if @is_zero() { return self }
  start = count / 64
  end = start + @limbs.size
  var shifted = List.filled(end + 1, u64(0))
  shifted[end] = limbs.shift_left(edit shifted[start..end], @limbs, count % 64)
  proof {
    all_zeros(shifted[..start])
    split_at(shifted, start)
    one_more(shifted[start..], @limbs.size)
    place_is_power(start)
    pow2_of_sum(64 * start, count % 64)
  }

  Natural.from_limbs(shifted)
}

// Divides by 2^count, rounding down.
pub fn Natural.shift_right(self, count: Int) -> Natural {
  require count >= 0
  claim shifts_to(@value(), count, result.value())

  upper = Natural { limbs: @limbs[min(count / 64, @limbs.size)..] }
  spec between = upper.value()
  shifted = upper.into_shifted_right(count % 64)
  proof {
    if count / 64 <= @limbs.size {
      without_limbs(@limbs, count / 64)
    } else {
      beyond_limbs(@limbs, count / 64 * 64)
    }

    shifted_twice(@value(), count / 64 * 64, between, count % 64, shifted.value())
  }

  shifted
}

// The same, in this number's own memory.
internal fn Natural.into_shifted_right(take self, count: Int) -> Natural {
  require count >= 0
  claim shifts_to((old self).value(), count, result.value())

  var shifted = take @limbs
  proof if count / 64 < shifted.size {
    without_limbs(shifted, count / 64)
  } else {
    beyond_limbs(shifted, count)
  }

  if count / 64 >= shifted.size { return Natural.zero() }
  if count >= 64 { shifted.remove_range(0, count / 64) }
  spec between = worth(shifted)
  limbs.shift_right(edit shifted, count % 64)
  proof shifted_twice((old self).value(), count / 64 * 64, between, count % 64, worth(shifted))
  Natural.from_limbs(shifted)
}
