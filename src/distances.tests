import ./plain { plain_counts }

// Each digit of the code is the turns at one of three positions.
fn small_layer(code: Int, positions: [i128]) -> List<Point> {
  List.filled_by(3, i => Point {
    radius: 1,
    position: positions[i],
    turns: code / 3.pow(i) % 3 - 1,
  })
}

test "layers are found to cancel just when a plain count does" {
  (room, shift) = (each(1, 2, 50), i128(each(0, 1, -40)))
  for first in 0..27 {
    for second in 0..27 {
      (a, b) = (small_layer(first, [-9, 0, 9]), small_layer(second, [shift - 2, shift, shift + 2]))
      cancels = plain_counts(a, b, false).is_empty()
      expect all_cancel(a, b, [], [], room) == cancels and all_cancel([], [], a, b, room) == cancels
      expect all_cancel(a, b, b, small_layer(26 - first, [-9, 0, 9]), room)
    }
  }
}

test "a layer of a hundred windings is split into all of them" {
  layer = List.filled_by(100 * 16, i => Point { radius: 1, position: 1000 * i + i / 16, turns: 1 })
  expect strands_of(layer) == layer.chunks(16).map(winding => copy winding)
}
