// Long integers as decimal digits. A long number is split at a power of ten, so that converting it
// costs a few multiplications of its size.

import ./columns { block, radix }
import ./digits
import ./limbs
import ./natural { Natural }
import ./products { vectors_are_exact }

// Text is read in groups of the most digits that always fit a limb.
const group_digits = 19

// A number of up to this many digits is converted without being split.
const short_digits = 60 * group_digits

// This is the highest power of five that fits a limb.
const limb_fives = 27

type Fives { powers: List<Natural> }
  claim if vectors_are_exact() {
    every i, power in @powers { power.value() == 5.power(limb_fives * i) }
  }

const stored_fives: Fives = first_fives(48)

fn first_fives(count: Size) -> Fives {
  var powers = List<Natural>(), next = Natural.from_u64(1)
  for done in 0..count {
    invariant if vectors_are_exact() {
      next.value() == 5.power(limb_fives * done)
        and every i, power in powers { power.value() == 5.power(limb_fives * i) }
    }

    powers.push(next)
    next = next.mul(short_power_of_five(limb_fives))
    proof power_of_sum(5, limb_fives * done, limb_fives)
  }

  Fives { powers }
}

fn short_power_of_five(power: Int) -> Natural {
  require 0 <= power <= limb_fives
  claim result.value() == 5.power(power)

  Natural.from_u64(u64(5).pow(power))
}

// allow(deep-input): The power halves with each call, so the depth is logarithmic.
pub fn power_of_five(power: Int) -> Natural {
  require power >= 0
  decreases power
  claim if vectors_are_exact() { result.value() == 5.power(power) }

  if power <= limb_fives { return short_power_of_five(power) }
  if stored_fives.powers.get(power / limb_fives) is some(stored) {
    proof power_of_sum(5, power / limb_fives * limb_fives, power % limb_fives)
    return stored.mul(short_power_of_five(power % limb_fives))
  }

  proof power_of_sum(5, power / 2, power / 2)
  even = power_of_five(power / 2).square()
  if power % 2 == 0 { even } else { even.mul(Natural.from_u64(5)) }
}

pub fn power_of_ten(power: Int) -> Natural {
  require power >= 0
  claim if vectors_are_exact() { result.value() == 10.power(power) }

  proof tens_are_fives_and_twos(power)
  power_of_five(power).shift_left(power)
}

pub proof fn tens_are_fives_and_twos(n: Int) {
  require n >= 0
  decreases n
  claim 10.power(n) == 5.power(n) * pow2(n)

  if n > 0 { tens_are_fives_and_twos(n - 1) }
}

// Returns the number's digits, with no leading zeros.
pub fn write(n: Natural) -> Text {
  if n.limbs.size <= 1 { return "{n.limbs.first() else 0}" }

  // This is never too few, since log10(2) is less than 0.30103.
  count = Int(i128(n.bit_length()) * 30_103 / 100_000) + 1
  var padded = List<u8>()
  write_padded(edit padded, n, count, splitting_powers(count))
  padded.remove_range(0, padded.skip(0, "0"))
  padded.into_text() else panic("digits are text")
}

// Returns none unless the text is one or more digits.
pub fn read(digits: Str) -> Natural? {
  if digits.is_empty() or not digits.bytes.all(byte => byte.is_digit()) { return none }
  if digits.to_u64() is some(small) { return Natural.from_u64(small) }
  read_digits(digits.bytes, splitting_powers(digits.size))
}

// Returns 10^(short_digits × 2^i) for each i at which that has fewer zeros than count.
fn splitting_powers(count: Int) -> List<Natural> {
  var powers = List<Natural>()
  while (short_digits << powers.size) < count {
    next = if powers.last() is some(last) { last.square() } else { power_of_ten(short_digits) }
    powers.push(next)
  }

  powers
}

// Writes exactly count digits.
fn write_padded(edit out: List<u8>, n: Natural, count: Int, powers: [Natural]) {
  decreases powers.size

  power = powers.last() else return write_short(edit out, n, count)
  smaller = powers[..powers.size - 1]
  low_count = short_digits << smaller.size
  if count <= low_count { return write_padded(edit out, n, count, smaller) }

  (high, low) = n.div_rem(power)
  write_padded(edit out, high, count - low_count, smaller)
  write_padded(edit out, low, low_count, smaller)
}

// Text is written in chunks that are small enough to be a factor in a column.
const chunk_digits = 14
const chunk_base = 100_000_000_000_000

// One block of chunks of each power of the radix, from the first power that's long enough to have
// it.
data Strip { first_power: Size, chunks: List<[F64; block]> }

const strips: List<Strip> = radix_powers(digits.size_for(short_digits / group_digits))

fn radix_powers(count: Size) -> List<Strip> {
  var found = List<Strip>(), chunks: List<Int> = [1]
  for power in 0..count {
    for i, part in chunks.chunks(block).list() {
      if i == found.size { found.push(Strip { first_power: power, chunks: [] }) }
      var row = [0.0; block]
      for k, chunk in part { row[k] = F64(chunk) }
      found[i].chunks.push(row)
    }

    var carry: i128 = 0
    for edit chunk in chunks {
      carry += i128(chunk) * radix
      (chunk, carry) = (Int(carry % chunk_base), carry / chunk_base)
    }

    while carry > 0 {
      chunks.push(Int(carry % chunk_base))
      carry /= chunk_base
    }
  }

  found
}

// Multiplies each of the number's digits by its power of the radix, in decimal, and adds those up.
fn write_short(edit out: List<u8>, n: Natural, count: Int) {
  var factors = digits.from_limbs(n.limbs).map(digit => digits.small_to_f64(digit))
  factors.reverse()

  // A chunk is written as 16 digits, and the next one overwrites the two zeros.
  blocks = count.ceil_div(block * chunk_digits)
  var text = List.filled(blocks * block * chunk_digits + 2, u8(0)), carry: u64 = 0
  for i, strip in strips[..blocks] {
    used = factors[min(strip.first_power, factors.size)..]
    end = text.size - i * block * chunk_digits
    write_block(
      edit text[end - block * chunk_digits - 2..end],
      used,
      strip.chunks[..used.size],
      edit carry,
    )
  }

  out.extend(text[text.size - count..])
}

simd fn write_block(edit out: [u8], factors: [F64], rows: [[F64; block]], edit carry: u64) {
  require out.size == block * chunk_digits + 2

  sums = columns.of_rows(factors, rows)
  var highs = [u32(0); block], lows = [u32(0); block]
  for k in 0..block {
    column = i128(sums.high[k]) * radix + sums.low[k] + carry
    (over, chunk) = u64(column >> 64).div_wide(u64.wrap(column), chunk_base)
    (highs[k], lows[k], carry) = (u32(chunk / 100_000_000), u32(chunk % 100_000_000), over)
  }

  var firsts = [u64(0); block], lasts = [u64(0); block]
  for k in 0..block {
    (firsts[k], lasts[k]) = (eight_digits(highs[k]), eight_digits(lows[k]))
  }

  for k in 0..block {
    out.store_le64(out.size - k * chunk_digits - 8, lasts[k])
    out.store_le64(out.size - k * chunk_digits - 16, firsts[k])
  }
}

// Returns the digits of a number below 10^8 as ASCII bytes, with the first in the lowest. It halves
// every part of the word at once, and each product and shift divides by 10^4, 100 or 10. No part's
// product reaches the next part.
inline fn eight_digits(n: u32) -> u64 {
  upper = (u64(n) * 3_518_437_209) >> 45
  fours = upper | ((u64(n) -% 10_000 * upper) <<% 32)
  hundreds = ((fours *% 10_486) >> 20) & 0x7f_0000_007f
  twos = hundreds | ((fours -% 100 * hundreds) <<% 16)
  tens = ((twos *% 103) >> 10) & 0x000f_000f_000f_000f
  (tens | ((twos -% 10 * tens) <<% 8)) | 0x3030_3030_3030_3030
}

fn read_digits(digits: [u8], powers: [Natural]) -> Natural {
  decreases powers.size

  power = powers.last() else return read_short(digits)
  smaller = powers[..powers.size - 1]
  split = digits.size - (short_digits << smaller.size)
  if split <= 0 { return read_digits(digits, smaller) }

  read_digits(digits[..split], smaller).mul(power).add(read_digits(digits[split..], smaller))
}

fn read_short(digits: [u8]) -> Natural {
  var value = List<u64>()
  for group in digits.chunks(group_digits) {
    base = u64(10).pow(group.size)
    var carry = group.to_u64() else panic("a group of digits fits a limb")
    for edit limb in value { (limb, carry) = limbs.product_step(limb, base, 0, carry) }
    value.push(carry)
  }

  Natural.from_limbs(value)
}
