import random
import ./coil { Winding }
import ./exact { holds, value_of }
import ./fraction { Fraction }
import ./loop_terms { Arrangement }
import ./plain { Total }

// The lengths of one test are small multiples of a unit, so that radii and distances often repeat,
// and some are then moved by a speck. The smaller specks don't fit a grid.
data Maker { rng: random.Rng, unit: Fraction, speck: Fraction }

fn Maker.new(seed: u32) -> Maker {
  var rng = random.new(seed)
  unit = Fraction.parse(["1", "0.001", "3e-40", "7e12"][rng.below(4)])
  depth = [1, 7, 30, 58, 70, 92, 97, 150][rng.below(8)]
  Maker { rng, speck: unit.mul(Fraction.from_float(Float.from_int(1).shift(-depth))), unit }
}

fn Maker.length(edit self, low: Int, high: Int) -> Fraction {
  whole = @unit.mul(Fraction.from_int(low + @rng.below(high - low + 1)))
  if @rng.below(6) == 0 { whole.add(@speck) } else { whole }
}

// A few loops and windings, some of them far off, in any order.
fn Maker.coil(edit self) -> List<Loop> {
  var loops = List<Loop>()
  for _ in 0..@rng.below(4) {
    reach = [1, 2, 4, 20, 1_000_000][@rng.below(5)]
    (radius, start) = (@length(1, 5), @length(-reach, reach))
    turns = [1, 1, -1, -1, 0, 300, 1 << 24, Int.min_value()][@rng.below(7 + @rng.below(2))]
    (turns_per_layer, layers) = if @rng.below(2) == 0 {
      (1, 1)
    } else {
      (1 + @rng.below(4), 1 + @rng.below(2))
    }

    winding = Winding { radius, pitch: @length(1, 2), turns_per_layer, layers, start }
    loops.append(winding.loops().map(each => Loop { ..each, turns }))
  }

  @rng.shuffle(edit loops)
  loops
}

// Each way of adding up terms has its own range of widths.
fn Maker.width(edit self) -> Int { [1, 30, 70, 81, 130, 400][@rng.below(6)] + @rng.below(3) }

// The bound has to be true, and to have lost only a few bits beyond those that cancel.
fn check(inductance: Inductance, total: Total, width: Int) {
  bound = stored(inductance).bound(width)
  truth = total.value
  expect bound.sub(truth, width + 200).contains(Float.zero())
  expect truth.sign() is none or holds(bound, value_of(truth.center))
  if width >= 30 {
    error = bound.error() else panic("the ball is bounded")
    expect error.shift(width - 12).compare(total.magnitude.center) <= 0
  }
}

test "mutual inductance agrees with the plain sum, or is refused for the same reason" (seed: u32) {
  var maker = Maker.new(seed)
  check_between(maker.coil(), maker.coil(), maker.width())
}

fn check_between(first: [Loop], second: [Loop], width: Int) {
  total = plain.between(first, second, width + 200) catch CoilError(reason) {
    _ = between(first, second) catch CoilError(given) {
      expect given == reason
      return
    }

    panic("it wasn't refused")
  }

  check(between(first, second), total, width)
}

test "self-inductance agrees with the plain sum, or is refused for the same reason" (seed: u32) {
  var maker = Maker.new(seed)
  (loops, width) = (maker.coil(), maker.width())
  thickness = Fraction.parse(["0.001", "0.25", "0.5", "0.5", "0.71", "1"][maker.rng.below(6)])
  check_coil(loops, Wire { radius: maker.unit.mul(thickness) }, width)
}

fn check_coil(loops: [Loop], wire: Wire, width: Int) {
  total = plain.of_coil(loops, wire, width + 200) catch CoilError(reason) {
    _ = of_coil(loops, wire) catch CoilError(given) {
      expect given == reason
      return
    }

    panic("it wasn't refused")
  }

  check(of_coil(loops, wire), total, width)
}

test "a coil and its opposed mirror image cancel exactly, against a coil that's symmetric" (
  seed: u32,
) {
  var maker = Maker.new(seed)
  (a, b) = (maker.coil(), maker.coil())
  opposed = a.flat_map(each => [
    Loop { ..each, turns: each.turns / 2 },
    Loop { ..each, position: each.position.neg(), turns: -(each.turns / 2) },
  ])

  symmetric = b + b.map(each => Loop { ..each, position: each.position.neg() })
  inductance = between(opposed, symmetric) catch CoilError.loops_coincide(_, _) { return }
  expect stored(inductance).bound(50) == Ball.from_int(0)
}

fn Inductance.arrangement(self) -> read Arrangement {
  (@loops else panic("it has loops")).arrangement
}

fn loop_at(radius: Int, position: Int, turns: Int) -> Loop {
  Loop { radius: Fraction.from_int(radius), position: Fraction.from_int(position), turns }
}

test "pairs whose radii are the other way around cancel exactly too" {
  first = [loop_at(1, 0, 1), loop_at(2, 0, 1)]
  second = [loop_at(2, 3, 1), loop_at(1, 3, -1)]
  :on_grid(_, :stored(pairs)) =
    stored(between(first, second)).arrangement() else panic("it fits a grid")
  expect pairs.size == 2
}

// An odd product of more than 53 bits would be rounded if it were put in an F64.
test "turns are counted exactly, on each side of the most that a grid has" {
  turns = each((1 << 26) - 1, 1 << 26, (1 << 27) - 1, Int.max_value())
  (first, second) = ([loop_at(1, 0, turns)], [loop_at(2, 1, -turns)])
  expect (between(first, second).arrangement() is :on_grid(_, _)) == (turns < 1 << 26)
  for width in [70, 200] {
    check(between(first, second), plain.between(first, second, width + 200), width)
  }
}

// The loops are 5 × step apart, by 3 steps across and 4 along.
test "wires that overlap by one unit are found, up to the longest lengths and beyond" {
  step = Fraction.from_float(Float.from_i128((i128(1) << each(2, 57, 58, 59, 61, 95, 99)) + 2))
  (one, half) = (Fraction.from_int(1), Fraction.parse("0.5"))
  [four, five, eight] = [4, 5, 8].map(n => step.mul(Fraction.from_int(n))) else panic("three")
  wire = Wire { radius: five.mul(half) }
  (inner, outer) =
    (Loop { radius: five, position: one }, Loop { radius: eight, position: four.add(one) })
  expect of_coil([outer, inner], wire) succeeds
  expect of_coil([Loop { ..outer, position: four }, inner], wire) fails :wires_overlap(0, 1)
}

// Small windings whose starts are each some way off the grid. Their radii and positions often
// match.
fn Maker.windings(edit self) -> List<Loop> {
  var loops = List<Loop>()
  for _ in 0..=@rng.below(2) {
    off = Fraction.parse(["0", "6.123233995736766e-18", "-1e-70", "0.5", "-1e40"][@rng.below(5)])
    [radius, pitch, start] = [2 + @rng.below(3), [1, 2, -1][@rng.below(3)], @rng.below(9)].map(
      n => @unit.mul(Fraction.from_int(n))
    ) else panic("three")
    winding = Winding {
      radius,
      pitch,
      turns_per_layer: 1 + @rng.below(5),
      layers: 1 + @rng.below(2),
      start: start.add(@unit.mul(off)),
    }

    turns = [1, 1, -1, 300, 0][@rng.below(5)]
    loops.append(winding.loops().map(each => Loop { ..each, turns }))
  }

  if @rng.below(2) == 0 { @rng.shuffle(edit loops) }
  loops
}

test "windings agree with the plain sum, or are refused for the same reason, wherever they start" (
  seed: u32,
) {
  var maker = Maker.new(seed)
  (first, second, width) = (maker.windings(), maker.windings(), maker.width())
  check_between(first, second, width)
  check_coil(first + second, Wire { radius: maker.unit.mul(Fraction.parse("0.5")) }, width)
}

// A narrow sum gives each of these pairs its own term, and a wide one merges them.
test "a solver's layer has the same inductance whether or not its pairs are merged" {
  loops = List.filled_by(520, k => Loop {
    radius: Fraction.parse("0.05"),
    position: Fraction.from_float(Float.from_f64(1.0 + F64(k) * 0.001) else panic("it's finite")),
  })

  inductance = stored(of_coil(loops, Wire { radius: Fraction.parse("0.0002") }))
  expect inductance.arrangement() is :on_grid(_, :of_coil(_))
  expect inductance.bound(75).contains(inductance.bound(150).center)
}

test "windings that are off the grid only by their starts are split into sections" {
  one = Fraction.from_int(1)
  winding = Winding { radius: one, pitch: one, turns_per_layer: 20 }
  moved = Winding {
    ..winding,
    radius: one.add(one),
    start: Fraction.parse(each("1e-40", "-1e300")),
  }.loops()

  expect between(winding.loops(), moved).arrangement() is :in_sections(_)
  expect of_coil(winding.loops() + moved, Wire { radius: Fraction.parse("0.1") }).arrangement()
    is :in_sections(_)
}

// More windings than sections suit, whose starts are a speck apart, far apart, or both. The vaster
// ones are on each side of the greatest distance that vectors take as it is.
fn Maker.flat_windings(edit self) -> List<Loop> {
  var loops = List<Loop>()
  layers = 1 + @rng.below(4)
  for _ in 0..3 + @rng.below(5) {
    power = [-300, -70, -33, -33, 2, 30, 60, 61, 300][@rng.below(9)]
    start = Fraction.parse("{1 + @rng.below(999)}e{power}").add(Fraction.from_int(@rng.below(30)))
    winding = Winding {
      radius: @unit.mul(Fraction.from_int(2 + 2 * @rng.below(3))),
      pitch: @unit,
      turns_per_layer: 1 + @rng.below(2),
      layers,
      start: start.mul(@unit),
    }

    turns = [1, 1, -1, 300][@rng.below(4)]
    loops.append(winding.loops().map(each => Loop { ..each, turns }))
  }

  loops
}

test "so do many flat windings" (seed: u32) {
  set_time_limit(120s)
  var maker = Maker.new(seed)
  (loops, width) = (maker.flat_windings(), [70, 75, 130][maker.rng.below(3)])
  check_between(loops[..loops.size / 2], loops[loops.size / 2..], width)
  check_coil(loops, Wire { radius: maker.unit.mul(Fraction.parse("0.01")) }, width)
}

// Returns windings on the same radii, whose starts are each a different way off the grid.
fn stacked(count: Int, layers: Size, turns_per_layer: Size, gap: Str) -> List<Loop> {
  var loops = List<Loop>()
  for k in 0..count {
    start = Fraction.parse(gap).mul(Fraction.from_int(k)).add(Fraction.parse("{k * k}e-40"))
    (radius, pitch) = (Fraction.from_int(9), Fraction.from_int(1))
    loops += Winding { radius, pitch, turns_per_layer, layers, start }.loops()
  }

  loops
}

test "and those whose terms take several parts, or whose sections are shared among threads" {
  set_time_limit(120s)
  (layers, turns) = each((11, 1), (1, 9))
  (loops, wire) = (
    stacked(10, layers, turns, each("20", "1e30", "1e300")),
    Wire { radius: Fraction.parse("0.5") },
  )
  inductance = of_coil(loops, wire)
  expect (inductance.arrangement() is :in_sections(found) and found.shares() == 10) == (turns == 9)
  total = plain.of_coil(loops, wire, 330)
  for width in [75, 130] { check(inductance, total, width) }
}

test "and those whose radii only partly overlap" {
  set_time_limit(120s)
  var loops = stacked(10, 8, 1, "20")
  for i, edit each in loops { each.radius = each.radius.add(Fraction.from_int(i / 8)) }
  wire = Wire { radius: Fraction.parse("0.5") }
  (inductance, total) = (of_coil(loops, wire), plain.of_coil(loops, wire, 330))
  expect inductance.arrangement() is :in_couplings(_) and inductance.loops?.shortcut is not none
  for width in [75, 130] { check(inductance, total, width) }
}

test "windings that are all vastly far apart couple as the plain sum says" {
  (layers, turns) = each((3, 1), (1, 9))
  loops = stacked(4, layers, turns, each("1e29", "1e30", "1e31", "8e59", "1e300"))
  check_between(loops[..loops.size / 4], loops[loops.size / 4..], 75)
}
