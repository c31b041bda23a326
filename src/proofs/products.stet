// The algebra behind the products of limbs.

part of products

proof fn product_fits(a: [u64], b: [u64]) {
  claim 0 <= worth(a) * worth(b) < place(a.size + b.size)

  place_of_sum(a.size, b.size)
}

// The limbs' own squares, each in its place.
spec fn diagonal(a: [u64], count: Int) -> Int {
  require 0 <= count <= a.size
  decreases count

  if count == 0 {
    0
  } else {
    diagonal(a, count - 1) + place(2 * count - 2) * a[count - 1] * a[count - 1]
  }
}

// The square of the limbs from this one on, in its place.
spec fn upper_square(a: [u64], from: Int) -> Int {
  require 0 <= from <= a.size

  place(2 * from) * worth(a[from..]) * worth(a[from..])
}

// Adding to the limbs from start to end, and storing the carry in the next.
proof fn with_row(before: [u64], after: [u64], start: Int, end: Int, added: Int) {
  require 0 <= start <= end < before.size, after.size == before.size
  require after[..start] == before[..start]
  require worth(after[start..end]) + place(end - start) * after[end]
    == worth(before[start..end]) + added
  claim worth(after[..end + 1]) == worth(before[..end]) + place(start) * added

  one_more(after[start..], end - start)
  split_at(after[..end + 1], start)
  split_at(before[..end], start)
}

// Karatsuba's identity, for numbers that are split after `half` limbs.
proof fn three_products(a: [u64], b: [u64], half: Int, out: [u64], cross: Int) {
  require 0 <= half <= a.size, half <= b.size, out.size == a.size + b.size

  spec (a0, a1, b0, b1) = (worth(a[..half]), worth(a[half..]), worth(b[..half]), worth(b[half..]))

  require worth(out[..2 * half]) == a0 * b0,
    worth(out[2 * half..]) == a1 * b1,
    cross == (a0 - a1) * (b0 - b1)

  spec middle = worth(out[..2 * half]) + worth(out[2 * half..]) - cross
  claim middle >= 0
  claim worth(out) + place(half) * middle == worth(a) * worth(b),
    worth(a) * worth(b) < place(out.size)

  product_fits(a, b)
  split_at(a, half)
  place_of_sum(half, half)
}

proof fn signed_product(x: Int, y: Int, size: Int) {
  require size == x.abs() * y.abs()
  claim x * y == if (x < 0) != (y < 0) { -size } else { size }
}
