// Whether counting the pairs of loops that have the same spacing would take longer than it saves.
// In short_agm.stet a term takes only nanoseconds, which is less than it takes to look one up.
//
// These are estimates of what pairs.stet would do, and they never change an inductance's value.
// Times are in units of what a term takes, when four cores share them. Counting is done by one.

import ./grid { Point }
import ./pairs { common_divisor, common_step, room_for, split_strand, suits_table }
import ./regularity { repeats_gaps }

// To find the tally for two layers, and add up a row that may be nearly empty.
const row_time = 48

// To start a tally, and to store each of its distances.
const tally_time = 150
const distance_time = 10

// To count a pair in a Map.
const lookup_time = 4

// A table that has at most this many places for each loop counts three pairs in a term's time.
const dense_places = 16

pub fn is_slow_to_merge_within(points: [Point]) -> Bool {
  profiles = profiles_of(points)

  // Both ways visit only half of the pairs, except that a layer's tally with itself has them all.
  own = profiles.sum(profile => profile.tally_with(profile).time)
  is_slow(profiles, profiles, room_for(points.size), own)
}

pub fn is_slow_to_merge_between(first: [Point], second: [Point]) -> Bool {
  is_slow(profiles_of(first), profiles_of(second), room_for(max(first.size, second.size)), 0)
}

fn is_slow(first: [Profile], second: [Profile], room: Size, spent: i128) -> Bool {
  // Two lone loops take the same time either way, so those pairs are left out.
  long = second.filter(profile => profile.size > 1)
  (loops, long_loops) =
    (second.sum(profile => profile.loops()), long.sum(profile => profile.loops()))
  var left = first.sum(a => a.loops() * if a.size > 1 { loops } else { long_loops }) - spent
  for a in first {
    others = if a.size > 1 { second } else { long[..] }
    var counting: i128 = 0, stored: i128 = 0
    for b in others {
      tally = a.tally_with(b)
      left -= a.layers * b.layers * (row_time + tally.terms) + tally.time
      if left < 0 { return true }
      (counting, stored) = (counting + tally.time, stored + tally.distances)
    }

    // Tallies that don't fit in memory together are counted again for each layer.
    if others.size > 1 and 2 * stored > room { left -= (a.layers - 1) * counting }
  }

  left < 0
}

// Layers that have the same positions and turns, and so share their tallies.
data Profile { layers: i128, size: Size, strands: List<Strand> }

fn Profile.loops(self) -> i128 { @layers * @size }

// The points are sorted.
fn profiles_of(points: [Point]) -> List<Profile> {
  var profiles = Map<List<(i128, Int)>, Profile>(), key = List<(i128, Int)>()
  for layer in points.chunks_by(point => point.radius) {
    key.clear()
    for point in layer { key.push((point.position, point.turns)) }
    profiles.get_or_insert_by(key, () => Profile {
      layers: 0,
      size: layer.size,
      strands: strands_of(layer),
    }).layers += 1
  }

  profiles.values()
}

// Loops of a layer that are counted together. They're even if they repeat their gaps.
data Strand { size: i128, start: i128, span: i128, step: i128, is_even: Bool }

fn Strand.of(points: [Point]) -> Strand {
  start = points[0].position
  Strand {
    size: points.size,
    start,
    span: points[points.size - 1].position - start,
    step: common_step(points, 0),
    is_even: repeats_gaps(points.map(point => point.position)),
  }
}

fn strands_of(layer: [Point]) -> List<Strand> {
  whole = Strand.of(layer)
  if not suits_table(2 * whole.span, whole.step, whole.size * whole.size)
      and layer.size >= 64
      and split_strand(layer) is some((strand, rest)) {
    // allow(may-not-terminate): each split takes at least 1/64 of a layer.
    return strands_of(strand) + strands_of(rest)
  }

  [whole]
}

// The time that a tally takes, the distances that it finds, and the terms that those make.
data Tally { time: i128, distances: i128, terms: i128 }

fn Profile.tally_with(self, other: Profile) -> Tally {
  var tally = Tally { time: tally_time, distances: 0, terms: 0 }
  for a in @strands {
    for b in other.strands { tally.add(a, b) }
  }

  tally
}

fn Tally.add(edit self, a: Strand, b: Strand) {
  (count, span, step) = (a.size * b.size, a.span + b.span, common_divisor(a.step, b.step))
  is_in_table = suits_table(span, step, count)
  places = if is_in_table { span / step + 1 } else { count }
  distances = if a.is_even and b.is_even { min(a.size + b.size - 1, places) } else { places }
  @time += distance_time * distances
    + if not is_in_table {
      lookup_time * count
    } else if places > dense_places * (a.size + b.size) {
      count
    } else {
      count / 3
    }

  // A distance makes one term with its negative, unless the steps rule that out.
  is_lopsided = is_in_table and 2 * (a.start - b.start) % step != 0
  @distances += distances
  @terms += if is_lopsided { distances } else { distances / 2 }
}
