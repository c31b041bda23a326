import random
import ./samples { Limb, long_natural, natural_of, to_big }

test "sums, differences and order agree with lib/big" (x: List<Limb>, y: List<Limb>) {
  (a, b) = (natural_of(x), natural_of(y))
  expect to_big(a.add(b)) == to_big(a).add(to_big(b))
  expect a.increment() == a.add(Natural.from_u64(1))
  expect a.compare(b) == to_big(a).compare(to_big(b))
  expect a.add(b).sub(b) == a
}

test "shifts and bits agree with lib/big" (x: List<Limb>, count: u8) {
  a = natural_of(x)
  expect to_big(a.shift_left(count)) == to_big(a).shl(count)
  expect to_big(a.shift_right(count)) == to_big(a).shr(count)
  expect a.has_bit(count) == to_big(a).has_bit(count)
  expect a.bit_length() == to_big(a).bit_length()
  expect a.lowest_bit() == to_big(a).trailing_zeros()
}

test "a carry and a borrow run through every limb" {
  one = Natural.from_u64(1)
  full = natural_of([:full, :full, :full])
  expect one.add(full) == one.shift_left(192)
  expect one.shift_left(192).sub(one) == full
}

test "short products and powers agree with lib/big" (x: List<Limb>, y: List<Limb>, power: u8) {
  (a, b) = (natural_of(x), natural_of(y))
  expect to_big(a.mul(b)) == to_big(a).mul(to_big(b))
  expect a.square() == a.mul(a)
  expect to_big(a.pow(power % 8)) == to_big(a).pow(power % 8)
}

test "long products agree with lib/big" (seed: u32) {
  var rng = random.new(seed)
  a = long_natural(edit rng, rng.below(220))
  b = long_natural(edit rng, rng.below(220))
  expect to_big(a.mul(b)) == to_big(a).mul(to_big(b))
  expect to_big(a.square()) == to_big(a).mul(to_big(a))
}

test "the largest numbers of each size multiply without losing a carry" {
  one = Natural.from_u64(1)
  for size in 1..=100 {
    a = one.shift_left(64 * size).sub(one)
    for other_size in [size / 2, size / 2 + 1, size / 2 + 2, size] {
      b = one.shift_left(64 * other_size).sub(one)
      expect a.mul(b) == b.shift_left(64 * size).sub(b)
    }

    expect a.square() == a.shift_left(64 * size).sub(a)
  }
}
