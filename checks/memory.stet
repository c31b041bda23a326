// Works out one awkward job to 17 digits, and checks them and the memory that it took. With no
// argument, it lists the jobs.

import coilfloat {
  Coil, Fraction, Inductance, Loop, Scientific, Sheet, Wire, coil_self_inductance,
  mutual_inductance, self_inductance, shorted_inductance,
}
import unix { Process }
import ../bench/coils { metres, uneven, wire }

const max_bytes = 200_000_000

// Seventeen digits that don't settle at once are tried at this width, which merges more pairs and
// so stores more. The two jobs that then need the most are tried at it too.
const second_width = 150

table Job          | digits: Str {
  uneven           | "6.5447361530804633e-2"
  many_layers      | "3.5880572886905425e2"
  ragged_layers    | "9.7284538826942387e1"
  uneven_layers    | "7.5910297292825362e-2"
  layer_and_spiral | "1.9747205834129166e-2"
  unlike_pitches   | "4.9242281896087084e-2"
  cancelling       | "0"
  many_turns       | "1.6223470428630155e8"
  no_common_grid   | "1.9118456769918603e-11"
  with_sheet       | "6.6038502841879434e-2"
  shorted          | "7.0845480609066020e-1"
}

// Each has very many distances, pairs of layers or pairs of profiles. Those that get no grid
// have fewer loops, since they're slow.
fn Job.answer(self) -> Scientific {
  inductance = match self {
    :uneven => alone(uneven("0.05", 10_000))
    :many_layers => alone(layered(5000, 2, (_, turn) => 10_000 * turn))
    :ragged_layers => alone(layered(1250, 8, (layer, turn) => 10_000 * turn + layer))
    :uneven_layers => alone(layered(10, 1000, (layer, turn) => {
      150_000 * turn + (turn + layer / 2).pow(3) % 100_003
    }))
    :layer_and_spiral =>
      mutual_inductance(uneven("0.04", 10_000), layered(10_000, 1, (layer, _) => 7 * layer))
    :unlike_pitches => mutual_inductance(
      layered(1, 10_000, (_, turn) => 20_000 * turn),
      layered(2, 5000, (_, turn) => 20_014 * turn + 1),
    )
    :cancelling => mutual_inductance(
      with_mirror_image(uneven("0.05", 2500), -1),
      with_mirror_image(uneven("0.06", 2500), 1),
    )
    :many_turns => alone(uneven("0.05", 2500).map(each => Loop { ..each, turns: 100_000 }))
    :no_common_grid => mutual_inductance(
      scaled(uneven("0.05", 1200), "1.000000000000000001"),
      scaled(layered(1200, 1, (layer, _) => 7 * layer), "1e9"),
    )
    :with_sheet => with_sheet(uneven("0.05", 10_000))
    :shorted => {
      thin = Wire { radius: Fraction.parse("0.000001") }
      shorted = shorted_inductance(barely_stored(0), barely_stored(1), thin, thin)
      _ = shorted.bound(second_width)
      return shorted.to_digits(17)
    }
  }

  if self is :uneven_layers { _ = inductance.bound(second_width) }
  inductance.to_digits(17)
}

// Lengths are in tenths of a micrometre.
fn loop_at(radius: Int, position: Int) -> Loop {
  Loop { radius: metres(radius, -7), position: metres(position, -7) }
}

fn layered(layers: Size, turns: Size, position: fn(Int, Int) -> Int) -> List<Loop> {
  List.filled_by(layers * turns, i => {
    loop_at(500_000 + 10_000 * (i / turns), position(i / turns, i % turns))
  })
}

// Two layers, whose distances are nearly the most that are ever stored for one coil.
fn barely_stored(index: Int) -> Coil {
  loops = List.filled_by(10_000, i => {
    (layer, turn) = if i < 800 { (0, i) } else { (1, i - 800) }
    step = if layer == 0 { 1200 } else { 105 }
    loop_at(500_000 + 10_000 * (2 * index + layer), step * turn + (turn + index).pow(3) % 83)
  })

  Coil { loops }
}

fn with_mirror_image(loops: [Loop], turns: Int) -> List<Loop> {
  loops + loops.map(each => Loop { ..each, position: each.position.neg(), turns })
}

fn scaled(loops: [Loop], factor: Str) -> List<Loop> {
  times = Fraction.parse(factor)
  loops.map(each => Loop { radius: each.radius.mul(times), position: each.position.mul(times) })
}

fn alone(loops: [Loop]) -> Inductance { self_inductance(loops, wire()) }

// The sheet's start doesn't fit the loops' grid.
fn with_sheet(take loops: List<Loop>) -> Inductance {
  sheet = Sheet {
    radius: Fraction.parse("0.02"),
    start: Fraction.parse("6.123233995736766e-18"),
    end: Fraction.parse("0.3"),
    turns: Fraction.parse("200.5"),
  }

  coil_self_inductance(Coil { loops, sheets: [sheet] }, wire())
}

fn main() -> u8 {
  [name] = Env.args() else {
    for job in Job.all { Console.print(job.name) }
    return 0
  }

  job = Job.from_name("{name}") else {
    Log.line("the jobs are {Job.all}")
    return 2
  }

  start = Clock.monotonic()
  digits = "{job.answer()}"
  :ok(_, _, bytes) = Process.resource_usage() else panic("a process can read its own usage")
  Console.print("{job.name}: {digits} in {Clock.monotonic() - start} and {bytes / 1_000_000} MB")
  if digits == job.digits and bytes < max_bytes { 0 } else { 1 }
}
