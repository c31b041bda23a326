// Goes through every two layers of a job, and adds rows for their pairs of loops.
//
// Pairs with the same radii and distance are merged into one term, by way of a tally. Large,
// irregular coils have a term for each pair instead, which needs no memory of its own. So do layers
// with too many distances to store, and coils whose terms are quicker to work out than to count.

part of pairs

// Returns each pair of different loops twice, since each links the other. The points are sorted,
// and all have turns.
pub fn Pairs.within(points: [Point]) -> Pairs fails NoRoom {
  proved require is_in_order(points)
  claim if succeeds { result.are_within(points) }

  Pairs.batches_within(points, room_for(points.size), :dear, refuse_batch)
}

fn refuse_batch(_batch: Pairs) { fail NoRoom {} }

// The same, in as many batches as it takes. It gives each to `spill`, except that it returns the
// last.
pub fn Pairs.batches_within<E>(
  points: [Point],
  room: Size,
  cost: Cost = :dear,
  spill: fn(Pairs) fails E,
) -> Pairs {
  proved require is_in_order(points)
  claim if succeeds { result.are_within(points) }

  merges = merging.is_worth_merging_within(points, cost)
  layers = if merges { Layers.of(points, []) } else { Layers.of_each(points) }
  (lone, shared) = (layers.lone[..], layers.shared[..])
  var pairs = Pairs.of_lone(lone, room)
  var tallies = Tallies { first: layers.samples, second: layers.samples }
  for i, a in lone {
    // The lone loops so far have all their pairs with each other.
    invariant every at: Separation {
      at.is_own() or pairs.weight_at(at) == at.of_layers(lone[..i], lone[..i])
    }

    pairs.push_lone_row(a, 2, lone[..i])
    prove every at: Separation {
      at.is_own() or pairs.weight_at(at) == at.of_layers(lone[..i + 1], lone[..i + 1])
    } by {
      at.grows_by_layer(lone, i)
    }
  }

  for i, a in shared {
    invariant every at: Separation {
      at.is_own() or pairs.weight_at(at) == at.of_shared(lone, shared[..i])
    }

    pairs.push_own_rows(edit tallies, a, spill)
    pairs.push_layer_rows(edit tallies, a, 2, shared[..i], spill)
    pairs.push_layer_rows(edit tallies, a, 2, lone, spill)
    prove every at: Separation {
      at.is_own() or pairs.weight_at(at) == at.of_shared(lone, shared[..i + 1])
    } by {
      at.grows_by_layer(shared, i)
    }
  }

  prove every at: Separation {
    at.weight_between(points, points) == at.of_shared(lone, shared)
  } by {
    at.covers_coils(layers, layers, points, points)
    at.layers_are_symmetric(lone, shared)
  }

  pairs
}

// Returns each pair of a loop from the first coil and one from the second. The points are sorted,
// and all have turns.
pub fn Pairs.between(first: [Point], second: [Point]) -> Pairs fails NoRoom {
  proved require is_in_order(first), is_in_order(second)
  claim if succeeds { result.are_between(first, second) }

  Pairs.batches_between(first, second, room_for(max(first.size, second.size)), :dear, refuse_batch)
}

// The same, in as many batches as it takes. It gives each to `spill`, except that it returns the
// last.
pub fn Pairs.batches_between<E>(
  first: [Point],
  second: [Point],
  room: Size,
  cost: Cost = :dear,
  spill: fn(Pairs) fails E,
) -> Pairs {
  proved require is_in_order(first), is_in_order(second)
  claim if succeeds { result.are_between(first, second) }

  (these, those) = if merging.is_worth_merging_between(first, second, cost) {
    (Layers.of(first, second), Layers.of(second, first))
  } else {
    (Layers.of_each(first), Layers.of_each(second))
  }

  var pairs = Pairs.of_lone(those.lone, room)
  var tallies = Tallies { first: these.samples, second: those.samples }

  // These rows come first, since a tally may drop their spots.
  for i, a in these.lone {
    invariant every at: Separation {
      pairs.weight_at(at) == at.of_layers(these.lone[..i], those.lone)
    }

    pairs.push_lone_row(a, 1, those.lone)
  }

  for i, a in these.lone {
    invariant every at: Separation {
      pairs.weight_at(at)
        == at.of_layers(these.lone, those.lone) + at.of_layers(these.lone[..i], those.shared)
    }

    pairs.push_layer_rows(edit tallies, a, 1, those.shared, spill)
  }

  spec from_lone = pairs
  for i, a in these.shared {
    invariant every at: Separation {
      pairs.weight_at(at)
        == from_lone.weight_at(at)
          + at.of_layers(these.shared[..i], those.lone)
          + at.of_all_twins(these.shared[..i], these.shared, those.shared)
    }

    pairs.push_layer_rows(edit tallies, a, 1, those.lone, spill)
    pairs.push_shared_rows(edit tallies, a, these, those, spill)
  }

  prove every at: Separation { pairs.weight_at(at) == at.weight_between(first, second) } by {
    at.covers_coils(these, those, first, second)
    at.twins_add_up(these.shared.size, these.shared, those.shared)
    prove at.moved(these.shared, those.shared) == 0
      or (has_radius(these.shared, at.inner) and has_radius(these.shared, at.outer))
  }

  pairs
}

// Starts with a spot for each lone loop, and no rows.
fn Pairs.of_lone(lone: [Layer], room: Size) -> Pairs {
  proved require every layer in lone { layer.is_flat() and layer.points.size == 1 }
  claim start_with(result.exact_spots, lone), result.exact_rows.size == 0

  var pairs = Pairs { room, exact_spots: proof_only([]), exact_rows: proof_only([]) }
  pairs.spots.reserve(lone.size)
  for layer in lone { pairs.push_spot(layer.points[0]) }
  pairs
}

// Adds a lone loop's pairs with the first few lone spots.
fn Pairs.push_lone_row(edit self, a: Layer, times: Int, lone: [Layer]) {
  proved require a.is_flat(), a.points.size == 1, start_with(@exact_spots, lone)
  claim @exact_spots == (old self).exact_spots
  claim every at: Separation {
    @weight_at(at) == (old self).weight_at(at) + times * at.from_layer(a, lone)
  }

  near = Point { ..a.points[0], turns: times * a.points[0].turns }
  prove every at: Separation {
    at.in_row(near, 0, @exact_spots[..lone.size]) == times * at.from_layer(a, lone)
  } by {
    at.in_lone_row(a, near, times, lone, @exact_spots)
  }

  @push_row(near, 0, Span { start: 0, end: lone.size })
}

// Adds the pairs of different loops within a layer.
fn Pairs.push_own_rows<E>(edit self, edit tallies: Tallies, a: Layer, spill: fn(Pairs) fails E) {
  proved require tallies.are_right(@exact_spots), a.fits(tallies.first), a.fits(tallies.second)
  claim fails or tallies.follows(old tallies, @exact_spots, (old self).exact_spots)
  claim fails or every at: Separation {
    at.is_own() or @weight_at(at) == (old self).weight_at(at) + at.of_pair(a, a)
  }

  // A layer's tally with itself has each pair twice already, and each loop's own at distance 0.
  if @tally(edit tallies, a, a, none, spill) is some(own) {
    @push_layer_row(a, a, 1, own.apart)
  } else {
    @push_each_within(a.points)
    prove every at: Separation { at.weight_between(a.points, a.points) == at.of_pair(a, a) } by {
      at.between_flat(a.points, a.radius, a)
    }
  }
}

// Adds the pairs between two layers, and maybe between two more that have the same radii.
fn Pairs.push_layer_pair<E>(
  edit self,
  edit tallies: Tallies,
  a: Layer,
  b: Layer,
  more: (Layer, Layer)?,
  times: Int,
  spill: fn(Pairs) fails E,
) {
  proved require tallies.are_right(@exact_spots), a.fits(tallies.first), b.fits(tallies.second)
  proved require if more is some((c, d)) {
    c.fits(tallies.first)
      and d.fits(tallies.second)
      and c.radius == b.radius
      and d.radius == a.radius
  }

  claim fails or tallies.follows(old tallies, @exact_spots, (old self).exact_spots)
  claim fails or every at: Separation {
    @weight_at(at)
      == (old self).weight_at(at)
        + times * at.of_pair(a, b)
        + if more is some((c, d)) { times * at.of_pair(c, d) } else { 0 }
  }

  if @tally(edit tallies, a, b, more, spill) is some(tally) {
    @push_layer_row(a, b, times, tally.all)
  } else {
    @push_each_between(a, b, times)
    if more is some((c, d)) { @push_each_between(c, d, times) }
  }
}

// Gives each pair a term of its own.
fn Pairs.push_each_between(edit self, a: Layer, b: Layer, times: Int) {
  proved require a.is_flat(), b.is_flat()
  claim (old self).exact_spots.is_prefix_of(@exact_spots)
  claim every at: Separation {
    @weight_at(at) == (old self).weight_at(at) + times * at.of_pair(a, b)
  }

  spots = @push_spots(b.points)
  for i, point in a.points {
    invariant every at: Separation {
      @weight_at(at)
        == (old self).weight_at(at) + times * at.weight_between(a.points[..i], b.points)
    }

    @push_point_row(point, times, spots)
  }

  prove every at: Separation { at.weight_between(a.points, b.points) == at.of_pair(a, b) } by {
    at.between_flat(a.points, a.radius, b)
  }
}

fn Pairs.push_each_within(edit self, points: [Point]) {
  claim (old self).exact_spots.is_prefix_of(@exact_spots)
  claim every at: Separation {
    at.is_own() or @weight_at(at) == (old self).weight_at(at) + at.weight_between(points, points)
  }

  start = @push_spots(points).start
  for i, point in points {
    invariant every at: Separation {
      at.is_own()
        or @weight_at(at) == (old self).weight_at(at) + at.weight_between(points[..i], points[..i])
    }

    earlier = Span { start, end: start + i }
    @push_point_row(point, 2, earlier)
    prove every at: Separation {
      at.is_own()
        or @weight_at(at)
          == (old self).weight_at(at) + at.weight_between(points[..i + 1], points[..i + 1])
    } by {
      at.grows_by_point(points, i)
    }
  }
}

// Adds a layer's pairs with each of the others.
fn Pairs.push_layer_rows<E>(
  edit self,
  edit tallies: Tallies,
  a: Layer,
  times: Int,
  others: [Layer],
  spill: fn(Pairs) fails E,
) {
  proved require tallies.are_right(@exact_spots),
    a.fits(tallies.first),
    every b in others { b.fits(tallies.second) }
  claim fails or tallies.follows(old tallies, @exact_spots, (old self).exact_spots)
  claim fails or every at: Separation {
    @weight_at(at) == (old self).weight_at(at) + times * at.from_layer(a, others)
  }

  for b in others { @push_layer_pair(edit tallies, a, b, none, times, spill) }
}

// Adds a shared layer's pairs with the second coil's shared ones.
fn Pairs.push_shared_rows<E>(
  edit self,
  edit tallies: Tallies,
  a: Layer,
  these: Layers,
  those: Layers,
  spill: fn(Pairs) fails E,
) {
  proved require tallies.are_right(@exact_spots),
    tallies.is_for(these, those),
    these.are_sound(),
    those.are_sound(),
    a.fits(these.samples)
  claim fails or tallies.follows(old tallies, @exact_spots, (old self).exact_spots)
  claim fails or every at: Separation {
    @weight_at(at)
      == (old self).weight_at(at) + at.from_twins(a, those.shared, these.shared, those.shared)
  }

  for i, b in those.shared {
    invariant every at: Separation {
      @weight_at(at)
        == (old self).weight_at(at)
          + at.from_twins(a, those.shared[..i], these.shared, those.shared)
    }

    // If both coils have both radii, the pairs that have them the other way around share terms.
    if a.radius != b.radius
        and these.shared_at(b.radius) is some(c)
        and those.shared_at(a.radius) is some(d) {
      if a.radius < b.radius { @push_layer_pair(edit tallies, a, b, (c, d), 1, spill) }
    } else {
      @push_layer_pair(edit tallies, a, b, none, 1, spill)
    }
  }
}
