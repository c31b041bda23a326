// Checks that a self-inductance with a second coil shorted takes about as long as its three
// inductances do together.

import coilfloat {
  Coil, Fraction, Winding, Wire, coil_mutual_inductance, coil_self_inductance, shorted_inductance,
}
import ../bench/coils { metres, uneven, winding }
import ./verdicts { Allowance, best_times }

// Each is repeated to take a fair part of a second.
table Job       | digits: Int | repeats: Int {
  two_loops     | 1000        | 1000
  two_sheets    | 1000        | 300
  windings      | 17          | 10
  windings_long | 1000        | 1
  uneven        | 17          | 1
  shielded      | 17          | 1
}

fn sheet(radius: Str, turns: Size) -> Coil {
  layer = Winding { radius: Fraction.parse(radius), pitch: metres(1, -3), turns_per_layer: turns }
  Coil { sheets: layer.sheets() }
}

fn Job.coils(self) -> (Coil, Coil) {
  loops = match self {
    :two_loops => (winding("0.05", 1, 1), winding("0.06", 1, 1))
    :windings => (winding("0.05", 40, 500), winding("0.09", 40, 500))
    :windings_long => (winding("0.05", 20, 100), winding("0.07", 20, 100))
    :uneven => (uneven("0.05", 5000), uneven("0.06", 5000))
    :two_sheets => return (sheet("0.05", 100), sheet("0.06", 100))
    :shielded => return (Coil { loops: winding("0.05", 40, 500) }, sheet("0.095", 550))
  }

  (Coil { loops: loops.0 }, Coil { loops: loops.1 })
}

fn Job.run_shorted(self, first: Coil, second: Coil, wire: Wire) {
  for _ in 0..@repeats {
    _ = shorted_inductance(first, second, wire, wire).to_digits(@digits)
  }
}

fn Job.run_apart(self, first: Coil, second: Coil, wire: Wire) {
  for _ in 0..@repeats {
    _ = coil_self_inductance(first, wire).to_digits(@digits)
    _ = coil_self_inductance(second, wire).to_digits(@digits)
    _ = coil_mutual_inductance(first, second).to_digits(@digits)
  }
}

fn main() {
  wire = coils.wire()
  for job in Job.all {
    (first, second) = job.coils()
    times = best_times(
      () => job.run_shorted(first, second, wire),
      () => job.run_apart(first, second, wire),
    )

    Allowance { factor: 2 }.check(job.name, times)
  }
}
