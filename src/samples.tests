// Numbers for tests to draw, and long ones' values in lib/big, which shares no code with ours.

import big
import random
import ./natural { Natural }

// Carries and corrections are rare among random limbs, so most of these are at the edges.
pub type Limb = zero | one | half | below_half | full | below_full | other(u64)

pub fn natural_of(pattern: [Limb]) -> Natural {
  Natural.from_limbs(pattern.map(limb => match limb {
    :zero => u64(0)
    :one => 1
    :half => 1 << 63
    :below_half => (1 << 63) - 1
    :full => u64.max_value()
    :below_full => u64.max_value() - 1
    :other(n) => n *% 0x9e37_79b9_7f4a_7c15
  }))
}

// Returns a number of exactly this many limbs, in runs of zeros, ones and random bits.
pub fn long_natural(edit rng: random.Rng, size: Size) -> Natural {
  var digits = List<u64>()
  while digits.size < size {
    kind = rng.below(4)
    for _ in 0..=rng.below(size) {
      noise = (u64(rng.below(1 << 32)) << 32) | u64(rng.below(1 << 32))
      digits.push(match kind {
        0 => 0
        1 => u64.max_value()
        else => noise
      })
    }
  }

  digits.truncate(size)
  if digits.last() == 0 { digits[size - 1] = 1 }
  Natural.from_limbs(digits)
}

// Returns a positive length on a grid, of up to this many bits.
pub fn any_length(edit rng: random.Rng, bits: Int) -> i128 {
  longest = (i128(rng.below(1 << 50)) << 50) + rng.below(1 << 50)
  (longest >> (100 - bits)) + 1
}

pub fn to_big(n: Natural) -> big.Nat { big.Nat.from_limbs(n.limbs) }
