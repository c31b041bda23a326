data Spot { radius: u8, position: i8, turns: i8 }

fn coil_of(spots: [Spot]) -> List<Point> {
  spots.first_items(4).map(spot => Point {
    radius: 1 + spot.radius % 3,
    position: spot.position % 3,
    turns: spot.turns % 3,
  })
}

test "the moments agree with a plain sum over every pair" (these: List<Spot>, those: List<Spot>) {
  (first, second) = (coil_of(these), coil_of(those))
  var sum: i128 = 0
  for a in first {
    for b in second {
      (across, along) = (a.radius - b.radius, a.position - b.position)
      sum += (across * across + along * along) * a.turns * b.turns
    }
  }

  expect may_cancel(first, second) == (sum == 0)
}
