// Whether counting the pairs of loops that have the same spacing would take longer than it saves.
// In short_agm.stet a term takes only nanoseconds, which is less than it takes to look one up.
//
// These are estimates of what pairing.stet would do, and they never change an inductance's value.
// Times are in units of what a term takes, when four cores share them. Counting is done by one.

import ./distances { common_divisor, common_step, fewest_to_split, strands_of, suits_table }
import ./grid { Point }
import ./layers
import ./regularity { repeats_gaps }
import ./room { room_for }

// To find the tally for two layers, and add up a row that may be nearly empty.
const row_time = 40

// To start a tally, and to store each of its distances.
const tally_time = 150
const distance_time = 10

// To count a pair in a Map.
const lookup_time = 4

// A table that has at most this many places for each loop counts three pairs in a term's time.
const dense_places = 16

pub fn is_slow_to_merge_within(points: [Point]) -> Bool {
  groups = groups_of(points, [])

  // Both ways visit only half of the pairs, except that a layer's tally with itself has them all.
  own = groups.sum(group => group.estimate_with(group).time)
  is_slow(groups, groups, room_for(points.size), own)
}

pub fn is_slow_to_merge_between(first: [Point], second: [Point]) -> Bool {
  is_slow(
    groups_of(first, second),
    groups_of(second, first),
    room_for(max(first.size, second.size)),
    0,
  )
}

fn is_slow(first: [Group], second: [Group], room: Size, spent: i128) -> Bool {
  // Two lone loops take the same time either way, so those pairs are left out.
  shared = second.filter(group => not group.is_lone)
  (loops, shared_loops) = (second.sum(group => group.loops()), shared.sum(group => group.loops()))
  var left = first.sum(a => a.loops() * if a.is_lone { shared_loops } else { loops }) - spent
  for a in first {
    others = if a.is_lone { shared[..] } else { second }
    var counting: i128 = 0, stored: i128 = 0
    for b in others {
      estimate = a.estimate_with(b)
      left -= a.layers * b.layers * (row_time + estimate.terms) + estimate.time
      if left < 0 { return true }
      (counting, stored) = (counting + estimate.time, stored + estimate.distances)
    }

    // Tallies that don't fit in memory together are counted again for each layer.
    if others.size > 1 and 2 * stored > room { left -= (a.layers - 1) * counting }
  }

  left < 0
}

// Layers that have the same positions and turns, and so share their tallies.
data Group { layers: i128, size: Size, is_lone: Bool, strands: List<Strand> }

fn Group.loops(self) -> i128 { @layers * @size }

// Both coils' points are sorted.
fn groups_of(points: [Point], other: [Point]) -> List<Group> {
  var numbers = Map<(List<(i128, Int)>, Bool), Size>(), groups = List<Group>()
  var previous = points[..0], number: Size = 0
  for layer in points.chunks_by(point => point.radius) {
    is_lone = layers.is_lone(layer, other)

    // A winding's layers come one after another, which saves looking each one up.
    if not (are_alike(layer, previous) and groups[number].is_lone == is_lone) {
      key = (layer.map(point => (point.position, point.turns)), is_lone)
      number = numbers.get_or_insert(key, numbers.size)
      if number == groups.size {
        groups.push(Group {
          layers: 0,
          size: layer.size,
          is_lone,
          strands: counted_together(layer),
        })
      }
    }

    groups[number].layers += 1
    previous = layer
  }

  groups
}

fn are_alike(layer: [Point], other: [Point]) -> Bool {
  if layer.size != other.size { return false }
  for i, point in layer {
    if point.position != other[i].position or point.turns != other[i].turns { return false }
  }

  true
}

// Loops of a layer that are counted together. They're even if they repeat their gaps.
data Strand { size: i128, start: i128, span: i128, step: i128, is_even: Bool }

fn Strand.of(points: [Point]) -> Strand {
  start = points[0].position
  Strand {
    size: points.size,
    start,
    span: points[points.size - 1].position - start,
    step: common_step(points, 0),
    is_even: repeats_gaps(points.map(point => point.position)),
  }
}

fn counted_together(layer: [Point]) -> List<Strand> {
  whole = Strand.of(layer)
  if layer.size < fewest_to_split
      or suits_table(2 * whole.span, whole.step, whole.size * whole.size) {
    return [whole]
  }

  strands_of(layer).map(strand => Strand.of(strand))
}

// The time that a tally takes, the distances that it finds, and the terms that those make.
data Estimate { time: i128, distances: i128, terms: i128 }

fn Group.estimate_with(self, other: Group) -> Estimate {
  var estimate = Estimate { time: tally_time, distances: 0, terms: 0 }
  for a in @strands {
    for b in other.strands { estimate.add(a, b) }
  }

  estimate
}

fn Estimate.add(edit self, a: Strand, b: Strand) {
  (count, span, step) = (a.size * b.size, a.span + b.span, common_divisor(a.step, b.step))
  is_in_table = suits_table(span, step, count)
  places = if is_in_table { span / step + 1 } else { count }
  distances = if a.is_even and b.is_even { min(a.size + b.size - 1, places) } else { places }
  @time += distance_time * distances
    + if not is_in_table {
      lookup_time * count
    } else if places > dense_places * (a.size + b.size) {
      count
    } else {
      count / 3
    }

  // A distance makes one term with its negative, unless the steps rule that out.
  is_lopsided = is_in_table and 2 * (a.start - b.start) % step != 0
  @distances += distances
  @terms += if is_lopsided { distances } else { distances / 2 }
}
