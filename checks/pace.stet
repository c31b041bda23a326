// Checks that large jobs get their 17 digits at about the pace of an irregular coil against a copy
// beside it. That takes a fraction of a second, though each pair of loops has its own integral.

import coilfloat {
  CoilError, Fraction, Inductance, Loop, MathError, Wire, mutual_inductance, self_inductance,
}
import ../bench/coils { exactly, metres, winding }
import ./verdicts { Allowance, Times, check_answer, time_of, tries }

// The start is in metres.
fn irregular(start: Int) -> List<Loop> {
  List.filled_by(10_000, n => Loop {
    radius: metres(100_000 + 2000 * (n / 100) + n.pow(3) % 1801, -6),
    position: metres(1_000_000 * start + 2000 * (n % 100) + (n % 1787).pow(5) % 1787, -6),
  })
}

fn regular(radius: Str, layers: Size, start: Int = 0) -> List<Loop> {
  winding(radius, layers, 10_000 / layers, Fraction.from_int(start))
}

// How a solver's F64 is passed: exactly, or as its shortest decimal text.
type Form = exact | text

fn length_of(x: F64, form: Form) -> Fraction {
  match form {
    :exact => exactly(x)
    :text => Fraction.parse("{x}")
  }
}

fn solver_layer(turns: Size, radius: F64, start: F64, form: Form) -> List<Loop> {
  List.filled_by(turns, k => Loop {
    radius: length_of(radius, form),
    position: length_of(start + F64(k) * 0.001, form),
  })
}

type Kind = irregular | uneven_layers | solver_layer | one_layer | few_layers | square | flat

// Returns 10,000 loops.
fn Kind.loops(self, start: Int) -> List<Loop> {
  match self {
    :irregular => irregular(100 * start)
    :uneven_layers => List.filled_by(10_000, n => Loop {
      radius: metres(100_000 + 2000 * (n / 100), -6),
      position: metres(1_000_000_000 * start + 2_000_000 * (n % 100) + n.pow(3) % 999_983, -9),
    })
    :solver_layer => solver_layer(10_000, 0.04 + 0.001 * F64(start), 1.0, :exact)
    :one_layer => regular("0.0{5 + start}", 1)
    :few_layers => regular("0.{7 + start}", 20)
    :square => regular("0.35", 100, start)
    :flat => regular("0.5005", 5000, 3 * start + 2)
  }
}

// The processor time for 100 million pairs.
data Pace { time: Duration }

fn Pace.measured() -> Pace {
  (first, second) = (irregular(0), irregular(1))
  var time = 1h
  for _ in 0..tries {
    time = min(time, time_of(() => { _ = mutual_inductance(first, second).to_digits(17) }))
  }

  Pace { time }
}

// Checks that a job takes at most twice as long as this many irregular pairs, and returns its
// digits.
fn Pace.check(
  self,
  name: Str,
  pairs: Int,
  job: fn() -> Inductance fails CoilError | MathError,
) -> Text {
  var digits = ""
  Allowance { factor: 2 }.check_with_retries(name, is_retry => {
    pace = if is_retry { Pace.measured() } else { self }
    taken = time_of(() => { digits = "{job().to_digits(17)}" })
    Times { taken, usual: pace.time * pairs / 100_000_000 }
  })

  digits
}

fn Pace.check_between(self, name: Str, first: [Loop], second: [Loop]) -> Text {
  @check(name, first.size * second.size, () => mutual_inductance(first, second))
}

// Returns the self-inductance of one layer, whose positions a solver worked out.
fn Pace.check_layer(self, turns: Size, start: F64, form: Form) -> Text {
  loops = solver_layer(turns, 0.05, start, form)
  wire = Wire { radius: Fraction.parse("0.0002") }
  @check(
    "{turns} turns from {start}, as {form}",
    turns * turns / 2,
    () => self_inductance(loops, wire),
  )
}

// Whatever two coils are, counting their pairs mustn't take much longer than it could save.
fn Pace.check_every_kind(self) {
  for start in [0.0, 1.0, -5.0, 6.123233995736766e-18, 0.1234567, 1e6, 1e10] {
    for form in Form.all { _ = @check_layer(10_000, start, form) }
  }

  for a in Kind.all {
    for b in Kind.all {
      _ = @check_between("{a} against {b}", a.loops(0), b.loops(1))
    }
  }
}

fn main() {
  (pace, coil) = (Pace.measured(), irregular(0))
  check_answer(pace.check_between("a copy at 10 m", coil, irregular(10)), "3.6951985704813120e-4")
  check_answer(pace.check_between("a copy at 100 m", coil, irregular(100)), "3.6998596225500683e-7")
  check_answer(pace.check_between("one layer", coil, regular("0.05", 1)), "7.0905398867027968e-2")
  check_answer(
    pace.check_between("5000 layers", coil, regular("0.35", 5000)),
    "4.6503711063476085e0",
  )
  check_answer(pace.check_layer(30_000, 1.0, :exact), "2.9571035945872250e-1")
  check_answer(pace.check_layer(30_000, 0.0, :text), "2.9571035945872247e-1")
  pace.check_every_kind()
}
