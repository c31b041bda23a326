// Checks that a self-inductance with a second coil shorted takes about as long as its three
// inductances do together.

import coilfloat {
  Coil, Fraction, Loop, Winding, Wire, coil_mutual_inductance, coil_self_inductance,
  shorted_inductance,
}
import unix { Process }

type Fault = slow(Text)

// Each is repeated to take a fair part of a second.
table Job       | digits: Int | repeats: Int {
  two_loops     | 1000        | 1000
  two_sheets    | 1000        | 300
  windings      | 17          | 10
  windings_long | 1000        | 1
  uneven        | 17          | 1
  shielded      | 17          | 1
}

fn metres(count: Int, power: Int) -> Fraction { Fraction.parse("{count}e{power}") }

// The radius is in millimetres.
fn winding(radius: Int, layers: Size, turns_per_layer: Size) -> Winding {
  Winding { radius: metres(radius, -3), pitch: metres(1, -3), turns_per_layer, layers }
}

fn uneven(radius: Int) -> List<Loop> {
  List.filled_by(5000, i => Loop {
    radius: metres(radius, -3),
    position: metres(15_000 * i + i.pow(3) % 2003, -7),
  })
}

fn Job.coils(self) -> (Coil, Coil) {
  loops = match self {
    :two_loops => (winding(50, 1, 1).loops(), winding(60, 1, 1).loops())
    :windings => (winding(50, 40, 500).loops(), winding(90, 40, 500).loops())
    :windings_long => (winding(50, 20, 100).loops(), winding(70, 20, 100).loops())
    :uneven => (uneven(50), uneven(60))
    :two_sheets => return (
      Coil { sheets: winding(50, 1, 100).sheets() },
      Coil { sheets: winding(60, 1, 100).sheets() },
    )
    :shielded => return (
      Coil { loops: winding(50, 40, 500).loops() },
      Coil { sheets: winding(95, 1, 550).sheets() },
    )
  }

  (Coil { loops: loops.0 }, Coil { loops: loops.1 })
}

// This counts every core's time, which depends little on what else is running.
fn processor_time() -> Duration {
  :ok(micros, _, _) = Process.resource_usage() else panic("a process can read its own usage")
  Duration.from_ms(micros / 1000)
}

fn Job.time<E>(self, work: fn() fails E) -> Duration {
  start = processor_time()
  for _ in 0..@repeats { work() }
  processor_time() - start
}

fn main() {
  wire = Wire { radius: metres(4, -4) }
  for job in Job.all {
    (first, second) = job.coils()

    // One round can take twice as long as the next, so each way's best counts.
    var apart = 1h, together = 1h
    for _ in 0..3 {
      apart = min(apart, job.time(() => {
        _ = coil_self_inductance(first, wire).to_digits(job.digits)
        _ = coil_self_inductance(second, wire).to_digits(job.digits)
        _ = coil_mutual_inductance(first, second).to_digits(job.digits)
      }))

      together = min(together, job.time(() => {
        _ = shorted_inductance(first, second, wire, wire).to_digits(job.digits)
      }))
    }

    report = "{job.name} took {together} of processor time, and its three inductances {apart}"
    if together > apart * 2 { fail Fault.slow(report) }
    Console.print(report)
  }
}
