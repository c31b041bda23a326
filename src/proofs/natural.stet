// Where a Natural's bits are in its limbs.

part of natural

proof fn length_by_limbs(xs: [u64]) {
  require xs.size > 0, xs[xs.size - 1] != 0
  claim length_of(worth(xs)) == 64 * xs.size - xs[xs.size - 1].leading_zeros()
  claim worth(xs) >= place(xs.size - 1)

  last = xs.size - 1
  one_more(xs, last)
  place_is_power(last)
  length_of_limb(xs[last])
  length_of_shifted(xs[last], 64 * last, worth(xs))
}

proof fn without_limbs(xs: [u64], count: Int) {
  require 0 <= count <= xs.size
  claim shifts_to(worth(xs), 64 * count, worth(xs[count..]))

  split_at(xs, count)
  place_is_power(count)
}

proof fn beyond_limbs(xs: [u64], position: Int) {
  require position >= 64 * xs.size
  claim shifts_to(worth(xs), position, 0), worth(xs) / pow2(position) == 0

  place_is_power(xs.size)
  pow2_grows(64 * xs.size, position)
}

// A number's bits from any position on start with those of one limb.
proof fn bits_in_limb(xs: [u64], index: Int, offset: Int) {
  require 0 <= index < xs.size, 0 <= offset < 64

  spec kept = (xs[index] >> offset) + 2 * pow2(63 - offset) * worth(xs[index + 1..])
  claim shifts_to(worth(xs), 64 * index + offset, kept)
  claim worth(xs) / pow2(64 * index + offset) == kept
  claim kept % 2 == (xs[index] >> offset) % 2
  claim if worth(xs[..index]) == 0 and low_bits(xs[index], offset) == 0 {
    worth(xs) % pow2(64 * index + offset) == 0
  }

  if offset > 0 { straddles_right(xs[index], 0, offset) }
  pow2_of_sum(offset, 63 - offset)
  prove worth(xs[index..]) == kept * pow2(offset) + low_bits(xs[index], offset)
  split_at(xs, index)
  place_is_power(index)
  pow2_of_sum(64 * index, offset)
}

proof fn zeros_of_limb(limb: u64) {
  require limb != 0

  spec zeros = limb.trailing_zeros()
  claim zeros < 64 and (limb >> zeros) % 2 == 1 and low_bits(limb, zeros) == 0 by { cases zeros }
}

proof fn padded(xs: [u64], longer: [u64]) {
  require xs.size <= longer.size, longer[..xs.size] == xs
  require every i in xs.size..longer.size { longer[i] == 0 }
  claim worth(longer) == worth(xs)
}

// Equal numbers have equal limbs.
internal proof fn Natural.equals_by_value(self, other: Natural) {
  claim (self == other) == (@value() == other.value())

  if @limbs.size > 0 { length_by_limbs(@limbs) }
  if other.limbs.size > 0 { length_by_limbs(other.limbs) }
  if @limbs.size == other.limbs.size { same_worth(@limbs, other.limbs) }
}

proof fn same_worth(a: [u64], b: [u64]) {
  require a.size == b.size
  decreases a.size
  claim if worth(a) == worth(b) { a == b }

  if a.size > 0 { same_worth(a[1..], b[1..]) }
}

proof fn quotient_fits(xs: [u64], divisor: [u64], factor: Int) {
  require 0 < divisor.size <= xs.size, worth(divisor) >= place(divisor.size - 1), factor > 0

  spec size = xs.size + 1 - divisor.size
  claim worth(xs) * factor < place(size) * (worth(divisor) * factor)
}

// Scaling both numbers leaves the quotient as it was, and scales the remainder.
proof fn scaled_back(n: Int, divisor: Int, quotient: Int, remainder: Int, scale: Int) {
  spec left = n * pow2(scale) - quotient * (divisor * pow2(scale))

  require 0 <= left < divisor * pow2(scale), shifts_to(left, scale, remainder)

  claim divides(n, divisor, quotient, remainder)
}

proof fn root_scaled_back(n: Int, scale: Int, scaled: Int, remainder: Int, root: Int) {
  require scale >= 0,
    root >= 0,
    has_root(n * pow2(2 * scale), scaled, remainder),
    shifts_to(scaled, scale, root)
  claim root * root <= n < (root + 1) * (root + 1), (remainder == 0) == (root * root == n)

  spec k = pow2(scale)
  pow2_of_sum(scale, scale)
  product_grows(root * k, root * k, scaled, scaled)
  if remainder == 0 {
    root_has_factor(n, scale, scaled)
    shifted_is_quotient(scaled, scale, root)
  }
}

// A square that's a multiple of 4^count has a root that's a multiple of 2^count.
proof fn root_has_factor(n: Int, count: Int, root: Int) {
  require count >= 0, root >= 0, root * root == n * pow2(2 * count)
  decreases count
  claim root % pow2(count) == 0

  if count > 0 {
    spec half = root / 2
    prove pow2(2 * count) == 4 * pow2(2 * count - 2)
    if root % 2 == 1 { prove root * root == 4 * (half * half + half) + 1 }
    prove root == 2 * half
    root_has_factor(n, count - 1, half)
    division_is_unique(root, pow2(count), half / pow2(count - 1), 0)
  }
}

proof fn top_of_limbs(xs: [u64]) {
  require xs.size > 0, xs[xs.size - 1] != 0

  spec top = xs[xs.size - 1]
  spec zeros = top.leading_zeros()
  spec second = if xs.size == 1 { u64(0) } else { xs[xs.size - 2] }
  spec first_bits = if zeros == 0 {
    Int(top)
  } else {
    Int((top <<% zeros) | (second >> (64 - zeros)))
  }

  claim shifts_to((1 << 64) * worth(xs), length_of(worth(xs)), first_bits)

  spec two = (1 << 64) * top + second
  length_by_limbs(xs)
  if xs.size == 1 {} else {
    without_limbs(xs, xs.size - 2)
    prove worth(xs[xs.size - 2..]) == two
  }

  prove zeros < 64 and (zeros == 0 or top >> (64 - zeros) == 0)
  if zeros > 0 {
    straddles(top, second, zeros)
    straddles_right(second, 0, 64 - zeros)
  }

  shifted_twice((1 << 64) * worth(xs), 64 * (xs.size - 1), two, 64 - zeros, first_bits)
}
