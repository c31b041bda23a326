// Why a coil's layers have each of its loops once, and alike profiles mean alike layers.

part of layers

pub spec fn points_in(layers: [Layer]) -> [Point] {
  last = layers.last() else return []
  points_in(layers[..layers.size - 1]) + last.points
}

pub spec fn Layer.is_flat(self) -> Bool {
  @points.size > 0 and every point in @points { point.radius == @radius }
}

pub spec fn is_rising(layers: [Layer]) -> Bool {
  every j in 0..layers.size {
    every i in 0..j { layers[i].radius < layers[j].radius }
  }
}

pub spec fn layer_at(layers: [Layer], radius: Int) -> Layer? {
  layers.first_where(layer => layer.radius == radius)
}

pub spec fn Layer.is_spot(self, spot: Point) -> Bool {
  @points == [spot] and spot.radius == @radius
}

pub spec fn are_alike(a: [Point], b: [Point]) -> Bool {
  a.size == b.size
    and every i in 0..a.size { a[i].position == b[i].position and a[i].turns == b[i].turns }
}

// A layer that has this profile. `samples` has the first that was given each number.
pub spec fn sample_of(profile: Profile, samples: [List<Point>]) -> [Point] {
  match profile {
    :one(position, turns) => [Point { radius: 0, position, turns }]
    :several(number) => if 0 <= number < samples.size { samples[number] } else { [] }
  }
}

pub spec fn Layer.fits(self, samples: [List<Point>]) -> Bool {
  @is_flat() and are_alike(@points, sample_of(@profile, samples))
}

pub spec fn Layers.are_sound(self) -> Bool {
  (every layer in @lone { layer.fits(@samples) and layer.points.size == 1 })
    and (every layer in @shared { layer.fits(@samples) })
    and is_rising(@shared)
}

spec fn has_profile(points: [Point], profile: [(i128, Int)]) -> Bool {
  points.size == profile.size
    and every i in 0..points.size { profile[i] == (points[i].position, points[i].turns) }
}

spec fn are_runs_of(runs: [List<Point>], points: [Point]) -> Bool {
  (every run in runs {
    run.size > 0 and every point in run { point.radius == run[0].radius }
  })
    and (every j in 0..runs.size {
      every i in 0..j { runs[i][0].radius < runs[j][0].radius }
    })
    and every point: Point {
      runs.sum(run => run.count_of(point)) == points.count_of(point)
    }
}

proof fn runs_by_radius(points: [Point]) {
  require is_in_order(points)
  decreases points.size

  spec runs = points.chunks_by(point => point.radius)
  claim are_runs_of(runs, points)
  claim every run in runs { run[0].radius >= points[0].radius }

  if points.size > 0 {
    spec end = runs[0].size
    spec later = points[end..].chunks_by(point => point.radius)
    prove identical(runs, [points[..end]] + later)
    runs_by_radius(points[end..])
  }
}

spec fn times_in(layers: [Layer], point: Point) -> Int {
  layers.sum(layer => layer.points.count_of(point))
}

proof fn times_in_points(layers: [Layer], point: Point) {
  decreases layers.size
  claim points_in(layers).count_of(point) == times_in(layers, point)

  if layers.size > 0 { times_in_points(layers[..layers.size - 1], point) }
}
