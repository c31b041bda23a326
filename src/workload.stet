// Whether counting the pairs of loops that have the same spacing would take longer than it saves.
// In short_agm.stet a term takes only nanoseconds, which is less than it takes to look one up.
//
// These are estimates of what pairs.stet would do, and they never change an inductance's value.
// Times are in units of what a term takes, when four cores share them. Counting is done by one.

import ./distances { common_divisor, common_step, fewest_to_split, strands_of, suits_table }
import ./grid { Point }
import ./regularity { repeats_gaps }
import ./room { room_for }

// To find the tally for two layers, and add up a row that may be nearly empty.
const row_time = 40

// To start a tally, and to store each of its distances.
const tally_time = 150
const distance_time = 10

// To count a pair in a Map.
const lookup_time = 4

// A table that has at most this many places for each loop counts three pairs in a term's time.
const dense_places = 16

pub fn is_slow_to_merge_within(points: [Point]) -> Bool {
  profiles = profiles_of(points, [])

  // Both ways visit only half of the pairs, except that a layer's tally with itself has them all.
  own = profiles.sum(profile => profile.tally_with(profile).time)
  is_slow(profiles, profiles, room_for(points.size), own)
}

pub fn is_slow_to_merge_between(first: [Point], second: [Point]) -> Bool {
  is_slow(
    profiles_of(first, second),
    profiles_of(second, first),
    room_for(max(first.size, second.size)),
    0,
  )
}

fn is_slow(first: [Profile], second: [Profile], room: Size, spent: i128) -> Bool {
  // Two lone loops take the same time either way, so those pairs are left out.
  shared = second.filter(profile => not profile.is_lone)
  (loops, shared_loops) =
    (second.sum(profile => profile.loops()), shared.sum(profile => profile.loops()))
  var left = first.sum(a => a.loops() * if a.is_lone { shared_loops } else { loops }) - spent
  for a in first {
    others = if a.is_lone { shared[..] } else { second }
    var counting: i128 = 0, stored: i128 = 0
    for b in others {
      tally = a.tally_with(b)
      left -= a.layers * b.layers * (row_time + tally.terms) + tally.time
      if left < 0 { return true }
      (counting, stored) = (counting + tally.time, stored + tally.distances)
    }

    // Tallies that don't fit in memory together are counted again for each layer.
    if others.size > 1 and 2 * stored > room { left -= (a.layers - 1) * counting }
  }

  left < 0
}

// Layers that have the same positions and turns, and so share their tallies. A lone one has the
// only loop of its radius, in either coil.
data Profile { layers: i128, size: Size, is_lone: Bool, strands: List<Strand> }

fn Profile.loops(self) -> i128 { @layers * @size }

// Both coils' points are sorted.
fn profiles_of(points: [Point], other: [Point]) -> List<Profile> {
  var numbers = Map<(List<(i128, Int)>, Bool), Size>(), profiles = List<Profile>()
  var previous = points[..0], number: Size = 0
  for layer in points.chunks_by(point => point.radius) {
    radius = layer[0].radius
    is_lone = layer.size == 1
      and other.get(other.partition_point(point => point.radius < radius))?.radius != radius

    // A winding's layers come one after another, which saves looking each one up.
    if not (are_alike(layer, previous) and profiles[number].is_lone == is_lone) {
      key = (layer.map(point => (point.position, point.turns)), is_lone)
      number = numbers.get_or_insert(key, numbers.size)
      if number == profiles.size {
        profiles.push(Profile {
          layers: 0,
          size: layer.size,
          is_lone,
          strands: counted_together(layer),
        })
      }
    }

    profiles[number].layers += 1
    previous = layer
  }

  profiles
}

fn are_alike(layer: [Point], other: [Point]) -> Bool {
  if layer.size != other.size { return false }
  for i, point in layer {
    if point.position != other[i].position or point.turns != other[i].turns { return false }
  }

  true
}

// Loops of a layer that are counted together. They're even if they repeat their gaps.
data Strand { size: i128, start: i128, span: i128, step: i128, is_even: Bool }

fn Strand.of(points: [Point]) -> Strand {
  start = points[0].position
  Strand {
    size: points.size,
    start,
    span: points[points.size - 1].position - start,
    step: common_step(points, 0),
    is_even: repeats_gaps(points.map(point => point.position)),
  }
}

fn counted_together(layer: [Point]) -> List<Strand> {
  whole = Strand.of(layer)
  if layer.size < fewest_to_split
      or suits_table(2 * whole.span, whole.step, whole.size * whole.size) {
    return [whole]
  }

  strands_of(layer).map(strand => Strand.of(strand))
}

// The time that a tally takes, the distances that it finds, and the terms that those make.
data Tally { time: i128, distances: i128, terms: i128 }

fn Profile.tally_with(self, other: Profile) -> Tally {
  var tally = Tally { time: tally_time, distances: 0, terms: 0 }
  for a in @strands {
    for b in other.strands { tally.add(a, b) }
  }

  tally
}

fn Tally.add(edit self, a: Strand, b: Strand) {
  (count, span, step) = (a.size * b.size, a.span + b.span, common_divisor(a.step, b.step))
  is_in_table = suits_table(span, step, count)
  places = if is_in_table { span / step + 1 } else { count }
  distances = if a.is_even and b.is_even { min(a.size + b.size - 1, places) } else { places }
  @time += distance_time * distances
    + if not is_in_table {
      lookup_time * count
    } else if places > dense_places * (a.size + b.size) {
      count
    } else {
      count / 3
    }

  // A distance makes one term with its negative, unless the steps rule that out.
  is_lopsided = is_in_table and 2 * (a.start - b.start) % step != 0
  @distances += distances
  @terms += if is_lopsided { distances } else { distances / 2 }
}
