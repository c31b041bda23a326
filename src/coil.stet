// Coils, as circular loops and current sheets around one axis. Every length is in metres.

import parallel
import ./errors { MathError }
import ./fraction { Fraction }
import ./natural { Natural }

// The position is measured along the axis. Several turns count as one bundle in the same place, and
// negative turns are wound the other way.
pub data Loop { radius: Fraction, position: Fraction, turns: Int = 1 }

// A cylinder of no thickness, with its turns spread evenly from one end to the other. It doesn't
// matter which end is which.
pub data Sheet { radius: Fraction, start: Fraction, end: Fraction, turns: Fraction }

// Loops and sheets, all in series.
pub data Coil { loops: List<Loop> = [], sheets: List<Sheet> = [] }

// How the current is spread over a wire's cross-section: evenly, as at low frequencies, or on its
// surface, as at high ones. A thin ring has the inductance μ0 a (ln(8a / r) - ring_quarters / 4).
pub table Current | ring_quarters: Int {
  uniform         | 7
  surface         | 8
}

// Round wire. For a loop of several turns, it's the whole bundle.
pub data Wire { radius: Fraction, current: Current = :uniform }

// Why a coil has no inductance. The numbers are the loops' places in their lists.
pub type CoilError =
  | radius_not_positive
  | loops_coincide(Int, Int)
  | wires_overlap(Int, Int)
  | wire_too_thick(Int)

CoilError is Shown {
  fn text(self) -> Text {
    match self {
      :radius_not_positive => "a radius has to be more than 0"
      :loops_coincide(i, j) => "loops {i} and {j} coincide, so their mutual inductance is infinite"
      :wires_overlap(i, j) => "the wires of loops {i} and {j} overlap"
      :wire_too_thick(i) => "the radius of loop {i} is less than twice its wire's"
    }
  }
}

// Why else a Coil has no inductance. These aren't cases of CoilError, so that a program with only
// loops needn't handle them. The numbers are places in a coil's lists, with the sheet's first.
pub type SheetError =
  | equal_ends(Int)
  | equal_ends_in_second_coil(Int)
  | wire_missing
  | too_near(Int, Int)

SheetError is Shown {
  fn text(self) -> Text {
    match self {
      :equal_ends(i) => "sheet {i} has equal ends"
      :equal_ends_in_second_coil(i) => "sheet {i} of the second coil has equal ends"
      :wire_missing => "the self-inductance of a coil with loops needs a wire"
      :too_near(i, j) => "sheet {i} is too near loop {j}, at less than the wire's diameter"
    }
  }
}

// A part of each coil that overlaps the other. The numbers are places in the coils' lists, with the
// first coil's first.
pub type OverlapError = two_loops(Int, Int) | loop_and_sheet(Int, Int) | sheet_and_loop(Int, Int)

OverlapError is Shown {
  fn text(self) -> Text {
    (ours, theirs) = match self {
      :two_loops(i, j) => ("loop {i}", "loop {j}")
      :loop_and_sheet(i, j) => ("loop {i}", "sheet {j}")
      :sheet_and_loop(i, j) => ("sheet {i}", "loop {j}")
    }

    "{ours} of the first coil overlaps {theirs} of the second"
  }
}

internal fn Coil.has_positive_radii(self) -> Bool {
  @loops.all(each => each.radius.sign() > 0) and @sheets.all(sheet => sheet.radius.sign() > 0)
}

internal fn Coil.find_equal_ends(self) -> Int? {
  @sheets.find_where(sheet => sheet.start == sheet.end)
}

internal fn common_denominator(sheets: [Sheet], loops: [Loop]) -> Natural {
  var scale = Natural.from_u64(1)
  for sheet in sheets {
    for length in [sheet.radius, sheet.start, sheet.end] {
      scale.make_multiple_of(length.denominator)
    }
  }

  for each in loops {
    scale.make_multiple_of(each.radius.denominator)
    scale.make_multiple_of(each.position.denominator)
  }

  scale
}

// Evenly spaced loops. The first is at `radius` and `start`, and the pitch separates each turn from
// the next. The layers go outward by the pitch's size, unless they have a pitch of their own,
// which keeps its sign.
pub data Winding {
  radius: Fraction,
  pitch: Fraction,
  turns_per_layer: Size,
  layers: Size = 1,
  layer_pitch: Fraction? = none,
  start: Fraction = Fraction.from_int(0),
}

// Returns the loops, a layer at a time.
pub fn Winding.loops(self) -> List<Loop> fails MathError {
  if @layers == 0 { return [] }
  radii = @radii()
  positions =
    List.filled_by(@turns_per_layer, turn => @start.add(@pitch.mul(Fraction.from_int(turn))))
  count = radii.size * positions.size
  if count < fewest_on_threads {
    return List.filled_by(count, i => loop_at(radii, positions, i))
  }

  parallel.filled_by(count, i => loop_at(radii, positions, i))
}

// Returns a sheet for each layer, which reaches half a pitch beyond its first and last turns.
pub fn Winding.sheets(self) -> List<Sheet> fails MathError {
  if @turns_per_layer == 0 { return [] }
  turns = Fraction.from_int(@turns_per_layer)
  before = @start.sub(@pitch.div(Fraction.from_int(2)))
  after = before.add(@pitch.mul(turns))
  (start, end) = if @pitch.sign() < 0 { (after, before) } else { (before, after) }
  @radii().map(radius => Sheet { radius, start, end, turns })
}

fn Winding.radii(self) -> List<Fraction> {
  layer_pitch = @layer_pitch else if @pitch.sign() < 0 { @pitch.neg() } else { @pitch }
  List.filled_by(@layers, layer => @radius.add(layer_pitch.mul(Fraction.from_int(layer))))
}

// With fewer loops than this, waking other threads takes longer than making them.
const fewest_on_threads = 8000

fn loop_at(radii: [Fraction], positions: [Fraction], i: Int) -> Loop {
  require positions.size > 0

  Loop { radius: radii[i / positions.size], position: positions[i % positions.size] }
}
