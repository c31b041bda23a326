// Layers of this many turns, which are each moved by up to `noise` of the pitch's 2^40 units.
fn layered(layers: Int, turns: Int, noise: Int) -> List<Point> {
  List.filled_by(layers * turns, i => Point {
    radius: 1 + i / turns,
    position: (i128(i % turns) << 40) + (i % turns).pow(3) % 7 % (noise + 1),
    turns: 1,
  })
}

test "cheap terms are merged only where that's quicker, and dear ones wherever loops are regular" {
  (coil, is_quicker) = each(
    (layered(1, 2000, 0), true),
    (layered(40, 50, 0), true),
    (layered(20, 100, 6), true),
    (layered(1, 2000, 6), false),
    (layered(1000, 2, 0), false),
  )

  moved = coil.map(point => Point { ..point, radius: point.radius + 5000 })
  expect is_worth_merging_within(coil, :cheap) == is_quicker
  expect is_worth_merging_between(coil, moved, :cheap) == is_quicker
  expect is_worth_merging_within(coil, :dear) and is_worth_merging_between(coil, moved, :dear)
  expect is_slow_to_store_within(coil) != is_quicker
  expect is_slow_to_store_between(coil, moved) != is_quicker
}

test "terms that may cancel are merged, however long that takes" {
  coil = layered(1000, 2, 0)
  opposed = coil.map(point => Point {
    radius: point.radius + 5000,
    position: point.position,
    turns: if point.position == 0 { 1 } else { -1 },
  })

  expect is_worth_merging_between(coil, opposed, :cheap)
    and not is_slow_to_store_between(coil, opposed)
}
