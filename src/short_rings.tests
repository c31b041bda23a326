import random
import ./exact { holds, is_good_to, value_of }
import ./samples { any_length }

fn check_rings(rings: [Ring], wire_radius: i128) {
  wire = Float.from_i128(wire_radius)
  var plain = Ball.from_int(0)
  for ring in rings {
    ratio = Ball.exact(ring.radius).shift(3).div(Ball.exact(wire), 200)
    length = Ball.exact(ring.radius).mul(Ball.exact(ring.weight), 200)
    plain = plain.add(ratio.ln(200).sub(Ball.from_int(2), 200).mul(length, 200), 200)
  }

  bound = bound_of_rings(rings, wire, 8, 300) else panic("the numbers are a grid's")
  expect holds(bound, value_of(plain.center)) and is_good_to(bound, 76)
}

test "rings are within their bound, however thick or thin their wire" (seed: u32) {
  var rng = random.new(seed)
  wire_radius = any_length(edit rng, 1 + rng.below(98))
  rings = List.filled_by([1, 1, 2, 33][rng.below(4)], _ => Ring {
    radius: Float.from_i128(wire_radius + any_length(edit rng, 1 + rng.below(98))),
    weight: Float.from_int(1 + rng.below(1 << (1 + rng.below(52)))),
  })

  check_rings(rings, wire_radius)
}

test "the thinnest wire on the largest grid converges, and other numbers are left to others" {
  one = Float.from_int(1)
  check_rings([Ring { radius: Float.from_i128((1 << 100) - 1), weight: one }], 1)
  expect sum_of_rings([Ring { radius: one.shift(100), weight: one }], one, 7, 60) is none
  expect sum_of_rings([Ring { radius: one, weight: one }], one.shift(-9), 7, 60) is none
  expect sum_of_rings([], one, 7, 60) == Ball.from_int(0)
}
