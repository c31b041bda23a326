// Why adding up pairs of layers, in the order that `within` and `between` do, covers two coils.

part of pairs

spec fn are_flat(layers: [Layer]) -> Bool {
  every layer in layers { layer.is_flat() }
}

proof fn Separation.from_flat(self, a: Point, second: [Point], radius: Int) {
  require every b in second { b.radius == radius }
  decreases second.size
  claim @weight_from(a, second)
    == if @joins(a.radius, radius) { from_point(a, second, @distance) } else { 0 }

  if second.size > 0 { @from_flat(a, second[..second.size - 1], radius) }
}

proof fn Separation.between_flat(self, first: [Point], radius: Int, b: Layer) {
  require b.is_flat(), every a in first { a.radius == radius }
  decreases first.size
  claim @weight_between(first, b.points)
    == if @joins(radius, b.radius) { at_distance(first, b.points, @distance) } else { 0 }

  if first.size > 0 {
    @between_flat(first[..first.size - 1], radius, b)
    @from_flat(first[first.size - 1], b.points, b.radius)
  }
}

proof fn Separation.is_symmetric(self, first: [Point], second: [Point]) {
  claim @weight_between(first, second) == @weight_between(second, first)

  sum_by_rows_or_columns(
    first,
    second,
    (a, b) => @weight_of(a, b),
    a => @weight_from(a, second),
    b => @weight_from(b, first),
  )
}

proof fn Separation.from_layer_is_plain(self, a: Layer, second: [Layer]) {
  require a.is_flat(), are_flat(second)
  decreases second.size
  claim @from_layer(a, second) == @weight_between(points_in(second), a.points)

  if second.size > 0 {
    spec b = second[second.size - 1]
    @from_layer_is_plain(a, second[..second.size - 1])
    @between_flat(a.points, a.radius, b)
    @is_symmetric(a.points, b.points)
  }
}

proof fn Separation.layers_are_plain(self, first: [Layer], second: [Layer]) {
  require are_flat(first), are_flat(second)
  decreases first.size
  claim @of_layers(first, second) == @weight_between(points_in(first), points_in(second))

  if first.size > 0 {
    spec a = first[first.size - 1]
    @layers_are_plain(first[..first.size - 1], second)
    @from_layer_is_plain(a, second)
    @is_symmetric(a.points, points_in(second))
  }
}

pub proof fn Separation.ignores_order(
  self,
  first: [Point],
  second: [Point],
  given_first: [Point],
  given_second: [Point],
) {
  require is_permutation(first, given_first), is_permutation(second, given_second)
  claim @weight_between(first, second) == @weight_between(given_first, given_second)
}

pub proof fn Separation.ignores_unwound(self, first: [Point], second: [Point]) {
  spec these = first.filter(point => point.turns != 0)
  spec those = second.filter(point => point.turns != 0)
  claim @weight_between(these, those) == @weight_between(first, second)

  @is_symmetric(first, those)
  @ignores_unwound_first(second, first)
}

proof fn Separation.ignores_unwound_first(self, first: [Point], second: [Point]) {
  claim @weight_between(first.filter(point => point.turns != 0), second)
    == @weight_between(first, second)

  prove every a in first { a.turns != 0 or @weight_from(a, second) == 0 }
}

proof fn Separation.layers_are_symmetric(self, first: [Layer], second: [Layer]) {
  require are_flat(first), are_flat(second)
  claim @of_layers(first, second) == @of_layers(second, first)

  @layers_are_plain(first, second)
  @is_symmetric(points_in(first), points_in(second))
}

// All the pairs between two coils' layers are all the pairs between their loops.
proof fn Separation.covers_coils(
  self,
  these: Layers,
  those: Layers,
  first: [Point],
  second: [Point],
) {
  require these.are_sound(), those.are_sound()
  require is_permutation(points_in(these.lone + these.shared), first),
    is_permutation(points_in(those.lone + those.shared), second)
  claim @weight_between(first, second)
    == @of_layers(these.lone, those.lone)
      + @of_layers(these.lone, those.shared)
      + @of_layers(these.shared, those.lone)
      + @of_layers(these.shared, those.shared)

  spec (all_these, all_those) = (these.lone + these.shared, those.lone + those.shared)
  @layers_are_plain(all_these, all_those)
  @ignores_order(points_in(all_these), points_in(all_those), first, second)
  @splits_second(all_these, those.lone, those.shared)
}

proof fn Separation.splits_second(self, first: [Layer], some_layers: [Layer], others: [Layer]) {
  decreases first.size
  claim @of_layers(first, some_layers + others)
    == @of_layers(first, some_layers) + @of_layers(first, others)

  if first.size > 0 { @splits_second(first[..first.size - 1], some_layers, others) }
}

// The weight of a coil's lone layers and these shared ones, with each other and themselves.
spec fn Separation.of_shared(self, lone: [Layer], shared: [Layer]) -> Int {
  @of_layers(lone, lone) + 2 * @of_layers(shared, lone) + @of_layers(shared, shared)
}

// One more layer of a coil adds its pairs with itself, and twice those with each earlier layer.
proof fn Separation.grows_by_layer(self, layers: [Layer], i: Int) {
  require are_flat(layers), 0 <= i < layers.size
  claim @of_layers(layers[..i + 1], layers[..i + 1])
    == @of_layers(layers[..i], layers[..i])
      + 2 * @from_layer(layers[i], layers[..i])
      + @of_pair(layers[i], layers[i])
  claim if layers[i].points.size == 1 and not @is_own() { @of_pair(layers[i], layers[i]) == 0 }

  @splits_second(layers[..i + 1], layers[..i], [layers[i]])
  @layers_are_symmetric(layers[..i], [layers[i]])
}

// What `between` adds for two shared layers. If both coils have both radii, it's all added at once.
spec fn Separation.of_twins(self, a: Layer, b: Layer, these: [Layer], those: [Layer]) -> Int {
  if a.radius != b.radius
      and layer_at(these, b.radius) is some(c)
      and layer_at(those, a.radius) is some(d) {
    if a.radius < b.radius { @of_pair(a, b) + @of_pair(c, d) } else { 0 }
  } else {
    @of_pair(a, b)
  }
}

spec fn Separation.from_twins(
  self,
  a: Layer,
  second: [Layer],
  these: [Layer],
  those: [Layer],
) -> Int {
  second.sum(b => @of_twins(a, b, these, those))
}

spec fn Separation.of_all_twins(self, first: [Layer], these: [Layer], those: [Layer]) -> Int {
  first.sum(a => @from_twins(a, those, these, those))
}

// The weight that moves from the outer layer of the first coil to its inner one.
spec fn Separation.moved(self, these: [Layer], those: [Layer]) -> Int {
  if @inner < @outer
      and layer_at(these, @inner) is not none
      and layer_at(those, @outer) is not none
      and layer_at(these, @outer) is some(c)
      and layer_at(those, @inner) is some(d) {
    @of_pair(c, d)
  } else {
    0
  }
}

spec fn has_radius(layers: [Layer], radius: Int) -> Bool {
  any layer in layers { layer.radius == radius }
}

proof fn Separation.twins_of_layer(self, i: Int, count: Int, these: [Layer], those: [Layer]) {
  require is_rising(these), is_rising(those), 0 <= i < these.size, 0 <= count <= those.size
  decreases count

  spec a = these[i]
  spec gained = if a.radius == @inner and has_radius(those[..count], @outer) {
    @moved(these, those)
  } else {
    0
  }

  spec lost = if a.radius == @outer and has_radius(those[..count], @inner) {
    @moved(these, those)
  } else {
    0
  }

  claim @from_twins(a, those[..count], these, those)
    == @from_layer(a, those[..count]) + gained - lost

  if count > 0 {
    spec b = those[count - 1]
    @twins_of_layer(i, count - 1, these, those)
    prove @of_twins(a, b, these, those)
      == @of_pair(a, b)
        + (if a.radius == @inner and b.radius == @outer { @moved(these, those) } else { 0 })
        - (if a.radius == @outer and b.radius == @inner { @moved(these, those) } else { 0 })
  }
}

proof fn Separation.twins_add_up(self, count: Int, these: [Layer], those: [Layer]) {
  require is_rising(these), is_rising(those), 0 <= count <= these.size
  decreases count

  spec gained = if has_radius(these[..count], @inner) { @moved(these, those) } else { 0 }
  spec lost = if has_radius(these[..count], @outer) { @moved(these, those) } else { 0 }
  claim @of_all_twins(these[..count], these, those)
    == @of_layers(these[..count], those) + gained - lost

  if count > 0 {
    @twins_add_up(count - 1, these, those)
    @twins_of_layer(count - 1, those.size, these, those)
  }
}

// One more loop of a coil adds twice its pairs with the earlier ones.
proof fn Separation.grows_by_point(self, points: [Point], i: Int) {
  require 0 <= i < points.size
  claim @is_own()
    or @weight_between(points[..i + 1], points[..i + 1])
      == @weight_between(points[..i], points[..i]) + 2 * @weight_from(points[i], points[..i])

  @is_symmetric(points[..i], points[..i + 1])
}
