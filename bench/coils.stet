// Lengths and coils for the benchmark, and for the programs in checks/.

import coilfloat { Float, Fraction, Loop, Winding, Wire }

// Returns count × 10^power metres.
pub fn metres(count: Int, power: Int) -> Fraction { Fraction.parse("{count}e{power}") }

pub fn exactly(x: F64) -> Fraction {
  Fraction.from_float(Float.from_f64(x) else panic("it's finite"))
}

// This fits a winding's usual pitch.
pub fn wire() -> Wire { Wire { radius: metres(4, -4) } }

pub fn winding(
  radius: Str,
  layers: Size,
  turns_per_layer: Size,
  start: Fraction = Fraction.from_int(0),
  pitch: Str = "0.001",
) -> List<Loop> {
  Winding {
    radius: Fraction.parse(radius),
    pitch: Fraction.parse(pitch),
    turns_per_layer,
    layers,
    start,
  }.loops()
}

// One layer with a pitch of about 1.5 mm, whose gaps hardly ever repeat.
pub fn uneven(radius: Str, count: Size) -> List<Loop> {
  across = Fraction.parse(radius)
  List.filled_by(count, i => {
    Loop { radius: across, position: metres(15_000 * i + i.pow(3) % 2003, -7) }
  })
}
