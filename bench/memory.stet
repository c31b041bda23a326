// Works out one awkward job to 17 digits, and checks them and the memory that it took. With no
// argument, it lists the jobs.

import coilfloat { Fraction, Inductance, Loop, Wire, self_inductance }
import unix { Process }

const max_bytes = 200_000_000

table Job | digits: Str {
  uneven  | "6.5447361530804633e-2"
}

fn Job.inductance(self) -> Inductance {
  match self {
    :uneven => alone(uneven(10_000, 500_000))
  }
}

// Lengths are in tenths of a micrometre.
fn loop_at(radius: Int, position: Int) -> Loop {
  Loop { radius: Fraction.parse("{radius}e-7"), position: Fraction.parse("{position}e-7") }
}

fn uneven(count: Size, radius: Int) -> List<Loop> {
  List.filled_by(count, i => loop_at(radius, 15_000 * i + i.pow(3) % 2003))
}

fn alone(loops: [Loop]) -> Inductance {
  self_inductance(loops, Wire { radius: Fraction.parse("0.0004") })
}

fn main() -> u8 {
  [name] = Env.args() else {
    for job in Job.all { Console.print(job.name) }
    return 0
  }

  job = Job.from_name("{name}") else {
    Log.line("the jobs are {Job.all}")
    return 2
  }

  start = Clock.monotonic()
  digits = "{job.inductance().to_digits(17)}"
  :ok(_, _, bytes) = Process.resource_usage() else panic("a process can read its own usage")
  Console.print("{job.name}: {digits} in {Clock.monotonic() - start} and {bytes / 1_000_000} MB")
  if digits == job.digits and bytes < max_bytes { 0 } else { 1 }
}
