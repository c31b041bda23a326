// These test what `vectors_are_exact` says, which the proofs of long arithmetic suppose.

import big { Integer }
import random
import ./columns { digit_bits, radix }

// Balancing turns digits of all ones into zeros, so the largest numbers are the easiest. A column
// is largest when every digit is next to half the radix, on one side or the other.
type Pattern = below_half | above_half | alternating | near_half | anything

fn patterned(edit rng: random.Rng, pattern: Pattern, size: Size) -> List<u64> {
  var out = List.filled(size, u64(0))
  digits.to_limbs(edit out, List.filled_by(digits.size_for(size), i => match pattern {
    :below_half => radix / 2 - 1
    :above_half => -radix / 2
    :alternating => if i % 2 == 0 { radix / 2 - 1 } else { -radix / 2 }
    :near_half => radix / 2 - 1 - rng.below(1 << 26)
    :anything => rng.below(radix)
  }))

  out
}

fn total_of(digits: [Int]) -> Integer {
  decreases digits.size

  if digits.size <= 1 { return Integer.from_int(digits.first() else 0) }
  half = digits.size / 2
  total_of(digits[..half]).shl(digit_bits * (digits.size - half)).add(total_of(digits[half..]))
}

fn check_product(long: [u64], short: [u64]) {
  exact = big.Nat.from_limbs(long).mul(big.Nat.from_limbs(short)).to_integer()
  expect total_of(digits_of_product(long, short)) == exact
}

fn check_square(a: [u64]) {
  expect total_of(digits_of_square(a)) == big.Nat.from_limbs(a).pow(2).to_integer()
}

test "the longest products in vectors are exact, with the largest digits" {
  var rng = random.new(1)
  pattern = each(Pattern.all)
  check_square(patterned(edit rng, pattern, karatsuba_square_size - 1))
  for other in Pattern.all {
    check_product(patterned(edit rng, pattern, 400), patterned(edit rng, other, karatsuba_size - 1))
  }
}

test "so are those of every size" {
  var rng = random.new(2)
  for size in 0..karatsuba_square_size {
    a = patterned(edit rng, :near_half, size)
    check_square(a)
    check_product(a, patterned(edit rng, :near_half, 7 * size % karatsuba_size))
  }
}

// A factor's leading and trailing zeros are skipped, which moves where its blocks start.
test "and those with zeros at either end" (seed: u32, first: Pattern, second: Pattern) {
  var rng = random.new(seed)
  [a, b] = [first, second].map(pattern => {
    var number = patterned(edit rng, pattern, rng.below(60))
    number[..rng.below(number.size + 1)].fill(0)
    number + List.filled(rng.below(15), u64(0))
  }) else panic("there are two")

  check_product(a, b)
  check_square(a)
}
