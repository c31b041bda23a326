// The parts of the reference table, as an ordinary caller would write them. Those after
// `measured_17` aren't in the table. They're tiny or unusual, and show whether tuning has left such
// input behind.

import coilfloat { Ball, Fraction, Loop, mutual_inductance, self_inductance }
import random
import ../demo/samples
import ./coils { exactly, metres, winding, wire }

pub type Part =
  | demo
  | pairs
  | winding
  | unlike
  | measured
  | ln
  | elliptic_k
  | elliptic_e
  | winding_17
  | measured_17
  | pairs_17
  | functions_17
  | solver_17
  | odd_fractions
  | near_one
  | long_pi

// Gives each of the part's lines to `out`.
pub fn Part.write(self, out: fn(Str)) {
  match self {
    :demo => for sample in samples.all() { out(sample.row(1000)) }
    :pairs => pairs(10_000, 1000, out)
    :winding => out(coil(winding("0.05", 50, 100), 1000))
    :unlike => out(unlike_windings())
    :measured => out(coil(measured(200), 1000))
    :ln => values(1000, (x, width) => x.shift(7).ln(width), out)
    :elliptic_k => values(1000, (m, width) => m.elliptic_k(width), out)
    :elliptic_e => values(1000, (m, width) => m.elliptic_e(width), out)
    :winding_17 => out(coil(winding("0.05", 40, 500), 17))
    :measured_17 => out(coil(measured(1500), 17))
    :pairs_17 => pairs(10_000, 17, out)
    :functions_17 => values(17, (m, width) => m.elliptic_k(width).ln(width), out)
    :solver_17 => out(coil(solver_loops(300), 17))
    :odd_fractions => out(coil(odd_fractions(60), 100))
    :near_one => values(100, (x, width) => just_below_one(x).elliptic_e(width), out)
    :long_pi => out("{coilfloat.to_digits(100_000, Ball.pi)}")
  }
}

// Radii are from 1 cm to 1 m, and distances are spread over each decade from 1 mm to 100 m.
fn pairs(count: Int, digits: Int, out: fn(Str)) {
  var rng = random.new(1)
  for _ in 0..count {
    first = Loop { radius: metres(10 + rng.below(991), -3), position: Fraction.from_int(0) }
    position = metres(100 + rng.below(901), rng.below(5) - 5)
    second = Loop { radius: metres(10 + rng.below(991), -3), position }
    out("{mutual_inductance([first], [second]).to_digits(digits)}")
  }
}

fn coil(loops: [Loop], digits: Int) -> Text { "{self_inductance(loops, wire()).to_digits(digits)}" }

fn unlike_windings() -> Text {
  first = winding("0.05", 1, 400)
  second = winding("0.062", 1, 100, start: metres(81, -3), pitch: "0.001737")
  "{mutual_inductance(first, second).to_digits(1000)}"
}

// A solenoid whose loops were measured to a tenth of a micrometre. No two radii are the same.
fn measured(count: Size) -> List<Loop> {
  var rng = random.new(2)
  List.filled_by(count, i => Loop {
    radius: metres(1_000_000 + i * 7919 % 10_007, -7),
    position: metres(12_000 * i + rng.below(2000), -7),
  })
}

// The same, in a solver's F64s.
fn solver_loops(count: Size) -> List<Loop> {
  var rng = random.new(3)
  List.filled_by(count, i => Loop {
    radius: exactly(0.1 + 0.001 * rng.float()),
    position: exactly(0.0012 * (F64(i) + rng.float() / 6.0)),
  })
}

// Loops whose common denominator has hundreds of bits.
fn odd_fractions(count: Size) -> List<Loop> {
  List.filled_by(count, i => Loop {
    radius: Fraction.from_int(100).div(Fraction.from_int(1001 + 2 * i)),
    position: metres(i, -3),
  })
}

// A function of each of 1/1001 to 1000/1001.
fn values(digits: Int, function: fn(Ball, Int) -> Ball fails coilfloat.MathError, out: fn(Str)) {
  for i in 1..=1000 {
    x = Fraction.from_int(i).div(Fraction.from_int(1001))
    out("{coilfloat.to_digits(digits, width => function(x.bound(width), width))}")
  }
}

fn just_below_one(x: Ball) -> Ball { Ball.from_int(1).sub(Ball.exact(x.center).shift(-200), 1000) }
