import random
import ./grid { sorted }

fn scattered(seed: u32, scale: i128) -> List<Point> {
  var rng = random.new(seed)
  (across, along) = (1 + rng.below(60), 1 + rng.below(200))
  List.filled_by(rng.below(25), _ => Point {
    radius: scale * (1 + rng.below(across)),
    position: scale * (rng.below(along) - 50),
    turns: 1,
  })
}

test "the sweep finds points that are too near just when there are any" (seed: u32) {
  scale: i128 = each(1, i128(1) << 80)
  points = scattered(seed, scale)
  for distance in 1..=6 {
    var is_near = false
    for j, b in points {
      for a in points[..j] {
        (across, along) = ((a.radius - b.radius) / scale, (a.position - b.position) / scale)
        if across * across + along * along < distance * distance { is_near = true }
      }
    }

    expect any_within(sorted(points), scale * distance) == is_near
  }
}

test "the merge finds a shared point just when there is one" (seed: u32) {
  points = scattered(seed, 1).map(point => Point { ..point, position: point.position % 3 })
  (first, second) = (points[..points.size / 2], points[points.size / 2..])
  expect any_coincide(sorted(first), sorted(second)) == first.any(point => second.has(point))
}
