import random
import ./samples { Limb, long_natural, natural_of, to_big }

test "sums, differences and order agree with lib/big" (x: List<Limb>, y: List<Limb>) {
  (a, b) = (natural_of(x), natural_of(y))
  expect to_big(a.add(b)) == to_big(a).add(to_big(b))
  expect a.increment() == a.add(Natural.from_u64(1))
  expect a.compare(b) == to_big(a).compare(to_big(b))
  expect a.add(b).distance(b) == a and b.distance(a.add(b)) == a
}

test "shifts and bits agree with lib/big" (x: List<Limb>, count: u8) {
  a = natural_of(x)
  expect to_big(a.shift_left(count)) == to_big(a).shl(count)
  expect to_big(a.shift_right(count)) == to_big(a).shr(count)
  expect a.has_bit(count) == to_big(a).has_bit(count)
  expect a.bit_length() == to_big(a).bit_length()
  expect a.lowest_bit() == to_big(a).trailing_zeros()
}

test "a carry and a borrow run through every limb" {
  one = Natural.from_u64(1)
  full = natural_of([:full, :full, :full])
  expect one.add(full) == one.shift_left(192)
  expect one.shift_left(192).distance(one) == full
}

test "short products and powers agree with lib/big" (x: List<Limb>, y: List<Limb>, power: u8) {
  (a, b) = (natural_of(x), natural_of(y))
  expect to_big(a.mul(b)) == to_big(a).mul(to_big(b))
  expect a.square() == a.mul(a)
  expect to_big(a.pow(power % 8)) == to_big(a).pow(power % 8)
}

test "long products agree with lib/big" (seed: u32) {
  var rng = random.new(seed)
  a = long_natural(edit rng, rng.below(220))
  b = long_natural(edit rng, rng.below(220))
  expect to_big(a.mul(b)) == to_big(a).mul(to_big(b))
  expect to_big(a.square()) == to_big(a).mul(to_big(a))
}

test "products that are long enough to split agree with lib/big" {
  var rng = random.new(7)
  for (size, other_size) in [(192, 192), (321, 200), (385, 193), (400, 199), (650, 641)] {
    (a, b) = (long_natural(edit rng, size), long_natural(edit rng, other_size))
    expect to_big(a.mul(b)) == to_big(a).mul(to_big(b))
    expect to_big(a.square()) == to_big(a).mul(to_big(a))
  }
}

test "the largest numbers of each size multiply without losing a carry" {
  one = Natural.from_u64(1)
  for size in List.filled_by(100, i => i + 1) + [383, 384, 385] {
    a = one.shift_left(64 * size).distance(one)
    for other_size in [size / 2, size / 2 + 1, size / 2 + 2, size] {
      b = one.shift_left(64 * other_size).distance(one)
      expect a.mul(b) == b.shift_left(64 * size).distance(b)
    }

    expect a.square() == a.shift_left(64 * size).distance(a)
  }
}

// Only the right quotient and remainder can pass this.
fn divides_correctly(dividend: Natural, divisor: Natural) -> Bool {
  (quotient, remainder) = dividend.div_rem(divisor)
  rebuilt = to_big(quotient).mul(to_big(divisor)).add(to_big(remainder))
  rebuilt == to_big(dividend) and to_big(remainder).compare(to_big(divisor)) < 0
}

test "short division is exact" (x: List<Limb>, y: List<Limb>) {
  divisor = natural_of(y).increment()
  expect divides_correctly(natural_of(x), divisor)
  expect divides_correctly(natural_of(x + y), divisor)
}

test "common divisors and multiples agree with lib/big" (x: List<Limb>, y: List<Limb>, size: u8) {
  a = natural_of(x.first_items(size % 3)).increment()
  b = natural_of(y.first_items(size / 3 % 3)).increment()
  expect to_big(a.gcd(b)) == to_big(a).gcd(to_big(b))
  var multiple = copy a
  for _ in 0..2 {
    multiple.make_multiple_of(b)
    expect multiple.mul(a.gcd(b)) == a.mul(b)
  }
}

test "every small pattern of edge limbs divides exactly" {
  edges = [Limb.zero, :one, :half, :full]
  for code in 0..4.pow(7) {
    pattern = List.filled_by(7, i => edges[(code >> (2 * i)) & 3])
    divisor = natural_of(pattern[4..])
    expect divisor.is_zero() or divides_correctly(natural_of(pattern[..4]), divisor)
  }
}

test "long division is exact, next to a multiple of the divisor too" (seed: u32) {
  var rng = random.new(seed)
  divisor = long_natural(edit rng, 1 + rng.below(200))
  quotient = long_natural(edit rng, 1 + rng.below(200))
  multiple = quotient.mul(divisor)
  expect multiple.div_rem(divisor) == (quotient, Natural.zero())
  expect divides_correctly(multiple.distance(Natural.from_u64(1)), divisor)
  expect divides_correctly(long_natural(edit rng, rng.below(400)), divisor)
}

test "a quotient of all ones is found, though its first guess doesn't fit" {
  var rng = random.new(1)
  divisor = long_natural(edit rng, 150)
  expect divides_correctly(divisor.shift_left(64 * 150).distance(Natural.from_u64(1)), divisor)
}

fn has_right_root(n: Natural) -> Bool {
  (root, is_exact) = n.sqrt()
  (below, above) = (to_big(root).pow(2), to_big(root.increment()).pow(2))
  below.compare(to_big(n)) <= 0
    and to_big(n).compare(above) < 0
    and is_exact == (below == to_big(n))
}

test "every small pattern of edge limbs has the right root" {
  edges = [Limb.zero, :one, :half, :full]
  for code in 0..4.pow(6) {
    expect has_right_root(natural_of(List.filled_by(6, i => edges[(code >> (2 * i)) & 3])))
  }
}

test "short roots are right" (x: List<Limb>, shift: u8) {
  expect has_right_root(natural_of(x).shift_right(shift % 64))
}

test "long roots are right, next to a square too" (seed: u32) {
  var rng = random.new(seed)
  root = long_natural(edit rng, 1 + rng.below(300))
  expect root.square().sqrt() == (root, true)
  expect has_right_root(root.square().distance(Natural.from_u64(1)))
  expect has_right_root(root.square().increment())
  expect has_right_root(long_natural(edit rng, rng.below(600)))
}
