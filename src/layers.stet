// A coil's loops on a grid, grouped into layers by their radii.

part proofs/layers

import ./grid { Point, is_in_order }

// The loops of a coil that have one radius.
pub data Layer { radius: i128, points: [Point], profile: Profile }

// Two layers of a coil have the same profile if their positions and turns are the same.
pub type Profile = one(i128, Int) | several(Int)

// Whether a layer has the only loop of its radius, in its own coil or in the other, which is
// sorted. A pair of lone loops can't share its term, so their distances needn't be counted.
pub fn is_lone(layer: [Point], other: [Point]) -> Bool {
  [only] = layer else return false
  other.get(other.partition_point(point => point.radius < only.radius))?.radius != only.radius
}

// The layers that aren't lone are in order of radius.
pub data Layers { lone: List<Layer>, shared: List<Layer>, samples: ProofOnly<List<List<Point>>> }

pub fn Layers.of(points: [Point], other: [Point]) -> Layers {
  proved require is_in_order(points)
  claim result.are_sound(), is_permutation(points_in(result.lone + result.shared), points)

  var lone = List<Layer>(), shared = List<Layer>(), profiles = Map<List<(i128, Int)>, Int>()
  spec var samples: List<List<Point>> = []
  runs = points.chunks_by(point => point.radius)
  proof runs_by_radius(points)
  for done, run in runs {
    invariant samples.size == profiles.size
    invariant every key, number in profiles {
      0 <= number < samples.size and has_profile(samples[number], key)
    }

    invariant every layer in lone { layer.fits(samples) and layer.points.size == 1 }
    invariant every layer in shared {
      layer.fits(samples) and layer.radius <= runs[done - 1][0].radius
    }

    invariant is_rising(shared), done > 0 or shared.size == 0
    invariant every point: Point {
      times_in(lone, point) + times_in(shared, point)
        == runs[..done].sum(run => run.count_of(point))
    }

    radius = run[0].radius
    profile: Profile = if run is [only] {
      :one(only.position, only.turns)
    } else {
      count = profiles.size
      number = profiles.get_or_insert(run.map(point => (point.position, point.turns)), count)
      spec samples = if number == count { samples + [run] } else { samples }
      :several(number)
    }

    layer = Layer { radius, points: run, profile }
    prove layer.fits(samples)
    if is_lone(run, other) { lone.push(layer) } else { shared.push(layer) }
  }

  // Neighbors then need about as many steps of the mean, which suits vectors.
  spec unsorted = lone
  lone.sort_with((a, b) => a.points[0].position < b.points[0].position)
  prove every point: Point {
    points_in(lone + shared).count_of(point) == points.count_of(point)
  } by {
    permutation_sum(lone, unsorted, layer => layer.points.count_of(point))
    times_in_points(lone + shared, point)
  }

  Layers { lone, shared, samples: proof_only(samples) }
}

// Makes each loop a lone layer, for a job whose pairs aren't worth merging.
pub fn Layers.of_each(points: [Point]) -> Layers {
  claim result.are_sound(), is_permutation(points_in(result.lone + result.shared), points)

  var lone = List<Layer>()
  for i, only in points {
    profile: Profile = :one(only.position, only.turns)
    lone.push(Layer { radius: only.radius, points: points[i..=i], profile })
  }

  lone.sort_with((a, b) => a.points[0].position < b.points[0].position)
  prove every point: Point { points_in(lone).count_of(point) == points.count_of(point) } by {
    times_in_points(lone, point)
  }

  Layers { lone, shared: [], samples: proof_only([]) }
}

pub fn Layers.shared_at(self, radius: i128) -> read Layer? {
  proved require is_rising(@shared)
  claim result == layer_at(@shared, radius),
    if result is some(layer) { @shared.has(layer) and layer.radius == radius }

  layer = try @shared.get(@shared.partition_point(layer => layer.radius < radius))
  if layer.radius == radius { layer } else { none }
}
