// Long integers as decimal digits. A long number is split at a power of ten, so that converting it
// costs a few multiplications of its size.

import ./limbs
import ./natural { Natural }

// A group is the most digits that always fit a limb.
const group_digits = 19
const group_base: u64 = 10_000_000_000_000_000_000

// A number of up to this many digits is converted a group at a time.
const short_digits = 32 * group_digits

pub fn power_of_ten(power: Int) -> Natural {
  require power >= 0

  Natural.from_u64(5).pow(power).shift_left(power)
}

// Returns the number's digits, with no leading zeros.
pub fn write(n: Natural) -> Text {
  // This is never too few, since log10(2) is less than 0.30103.
  count = Int(i128(n.bit_length()) * 30_103 / 100_000) + 1
  var padded = ""
  write_padded(edit padded, n, count, splitting_powers(count))
  padded[min(padded.skip(0, "0"), count - 1)..]
}

// Returns none unless the text is one or more digits.
pub fn read(digits: Str) -> Natural? {
  if digits.is_empty() or not digits.bytes.all(byte => byte.is_digit()) { return none }
  read_digits(digits.bytes, splitting_powers(digits.size))
}

// Returns 10^(short_digits × 2^i) for each i at which that has fewer zeros than count.
fn splitting_powers(count: Int) -> List<Natural> {
  var powers = List<Natural>()
  while (short_digits << powers.size) < count {
    next = if powers.last() is some(last) { last.square() } else { power_of_ten(short_digits) }
    powers.push(next)
  }

  powers
}

// Writes exactly count digits.
fn write_padded(edit out: Text, n: Natural, count: Int, powers: [Natural]) {
  decreases powers.size

  power = powers.last() else return write_short(edit out, copy n.limbs, count)
  smaller = powers[..powers.size - 1]
  low_count = short_digits << smaller.size
  if count <= low_count { return write_padded(edit out, n, count, smaller) }

  (high, low) = n.div_rem(power)
  write_padded(edit out, high, count - low_count, smaller)
  write_padded(edit out, low, low_count, smaller)
}

fn write_short(edit out: Text, take rest: List<u64>, count: Int) {
  var groups = List<u64>()
  for _ in 0..count.ceil_div(group_digits) {
    var group: u64 = 0
    for i in reverse 0..rest.size { (rest[i], group) = group.div_wide(rest[i], group_base) }
    if rest.last() == 0 { _ = rest.pop() }
    groups.push(group)
  }

  for i, group in reverse groups {
    out.add(group.zero_pad(min(group_digits, count - i * group_digits)))
  }
}

fn read_digits(digits: [u8], powers: [Natural]) -> Natural {
  decreases powers.size

  power = powers.last() else return read_short(digits)
  smaller = powers[..powers.size - 1]
  split = digits.size - (short_digits << smaller.size)
  if split <= 0 { return read_digits(digits, smaller) }

  read_digits(digits[..split], smaller).mul(power).add(read_digits(digits[split..], smaller))
}

fn read_short(digits: [u8]) -> Natural {
  var value = List<u64>()
  for group in digits.chunks(group_digits) {
    base = u64(10).pow(group.size)
    var carry = group.to_u64() else panic("a group of digits fits a limb")
    for edit limb in value { (limb, carry) = limbs.product_step(limb, base, 0, carry) }
    value.push(carry)
  }

  Natural.from_limbs(value)
}
