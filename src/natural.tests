import ./samples { Limb, natural_of, to_big }

test "sums, differences and order agree with lib/big" (x: List<Limb>, y: List<Limb>) {
  (a, b) = (natural_of(x), natural_of(y))
  expect to_big(a.add(b)) == to_big(a).add(to_big(b))
  expect a.increment() == a.add(Natural.from_u64(1))
  expect a.compare(b) == to_big(a).compare(to_big(b))
  expect a.add(b).sub(b) == a
}

test "shifts and bits agree with lib/big" (x: List<Limb>, count: u8) {
  a = natural_of(x)
  expect to_big(a.shift_left(count)) == to_big(a).shl(count)
  expect to_big(a.shift_right(count)) == to_big(a).shr(count)
  expect a.has_bit(count) == to_big(a).has_bit(count)
  expect a.bit_length() == to_big(a).bit_length()
  expect a.lowest_bit() == to_big(a).trailing_zeros()
}

test "a carry and a borrow run through every limb" {
  one = Natural.from_u64(1)
  full = natural_of([:full, :full, :full])
  expect one.add(full) == one.shift_left(192)
  expect one.shift_left(192).sub(one) == full
}
