import random

// The positions often repeat their gaps. A sign of 1 or -1 adds a mirror image with such turns.
fn any_layer(edit rng: random.Rng) -> List<(Int, Int)> {
  (spread, sign) = ([1, 3, 1000][rng.below(3)], rng.below(3) - 1)
  var half = List<(Int, Int)>(), position = 0
  for _ in 0..rng.below(50) {
    position += 1 + rng.below(spread)
    half.push((position, [1, -1, 2][rng.below(3)]))
  }

  images = if sign == 0 { [] } else { half.reversed().map(((at, turns)) => (-at, sign * turns)) }
  center = [7, 7, 7, 8, -5000][rng.below(5)]
  (images + half).map(((at, turns)) => (center + at, turns))
}

test "each distance comes once, with the weight that a plain count gives it" (seed: u32) {
  var rng = random.new(seed), expected = Map<Int, Int>(), found = Weights()
  var layers = List.filled_by(4, _ => any_layer(edit rng))
  if each(false, true) { layers[1] = layers[0] }
  for i in [0, 2] {
    for (at, turns) in layers[i] {
      for (other, other_turns) in layers[i + 1] {
        expected.get_or_insert((at - other).abs(), 0) += turns * other_turns
      }
    }
  }

  sites = layers.map(layer => layer.map(((at, turns)) => Site {
    position: Float.from_int(at),
    weight: Float.from_int(turns),
  }))

  both = [
    Pairing { first: sites[0], second: sites[1] },
    Pairing { first: sites[2], second: sites[3] },
  ]
  each_between_layers(both, (distance, weight) => { expect found.put(distance, weight) is none })
  expected.retain((_, weight) => weight != 0)
  expect found
    == Map.of_pairs(expected.map((at, weight) => (Float.from_int(at), Float.from_int(weight))))
}
