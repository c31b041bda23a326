import random

// Most are as large as a factor may be, and of one sign, so that the sums reach their limits.
fn factors(edit rng: random.Rng, size: Size) -> List<Int> {
  (kind, sign) = (rng.below(3), 2 * rng.below(2) - 1)
  List.filled_by(size, _ => match kind {
    0 => sign * max_factor
    1 => sign * (max_factor - rng.below(1 << 30))
    else => rng.below(2 * max_factor + 1) - max_factor
  })
}

fn Sums.column(self, k: Int) -> i128 { i128(@high[k]) * radix + @low[k] }

test "a product's columns are exact" (seed: u32, size: u8) {
  var rng = random.new(seed)
  (xs, ys) = (factors(edit rng, size), factors(edit rng, Int(size) + block - 1))
  sums = of_product(xs.map(x => F64(x)), ys.map(y => F64(y)))
  for k in 0..block {
    var exact: i128 = 0
    for i, x in xs { exact += i128(x) * ys[k + xs.size - 1 - i] }
    expect sums.column(k) == exact
  }
}

test "a square's columns are exact" (seed: u32, size: u8) {
  var rng = random.new(seed)
  (first, middle) = (3, 3 + Int(size))
  xs = factors(edit rng, 2 * middle - first + block)
  sums = of_square(xs.map(x => F64(x)), first, middle)
  for k in 0..block {
    var exact: i128 = 0
    for i in first..=2 * middle + k - first { exact += i128(xs[i]) * xs[2 * middle + k - i] }
    expect sums.column(k) == exact
  }
}

test "low parts that all round the same way still fit" {
  sums = of_product(List.filled(64, F64(1 << 23)), List.filled(71, F64(each(1, -1) << 24)))
  expect sums.column(0).abs() == 64 << 47
}
