import random
import ./samples { long_natural, to_big }

test "digits agree with lib/big, and read back" (seed: u32) {
  var rng = random.new(seed)
  n = long_natural(edit rng, rng.below(150))
  expect write(n) == to_big(n).decimal()
  expect read(write(n)) == n
}

test "zeros and nines survive where a number is split" {
  count = each(
    1,
    18,
    19,
    20,
    111,
    112,
    113,
    607,
    608,
    609,
    1139,
    1140,
    1141,
    1215,
    1216,
    1217,
    2279,
    2280,
    2281,
    2500,
  )
  power = power_of_ten(count)
  expect write(power) == "1" + "0".repeat(count)
  expect write(power.distance(Natural.from_u64(1))) == "9".repeat(count)
  expect read("0".repeat(count) + write(power)) == power
}

expect write(Natural.zero()) == "0"
expect read(each("", "-1", "+1", "1.5", " 1", "١")) is none

test "every half of eight digits is written correctly" {
  for n in 0..10_000 {
    both = u32(n * 10_000 + 9999 - n)
    expect eight_digits(both).le_bytes()[..] == both.zero_pad(8).bytes
  }
}

test "powers of five agree with plain ones, stored or not" {
  power = each(0, 1, 26, 27, 28, 1295, 1296, 1297, 5001)
  expect power_of_five(power) == Natural.from_u64(5).pow(power)
}
