# coilfloat
This Stet package works out the inductance of coaxial coils, to as many digits as you ask for. It's for a magnet designer who needs reference values to check a field solver against. Each calculation carries an error bound, and is repeated with more bits until both ends of the bound round to the same digits. You can also use its binary floats, logarithms and elliptic integrals by themselves.

The arithmetic and the rounding are proved, but the inductances' values are only tested. [What's proved, and what's tested](#whats-proved-and-whats-tested) has the details, and [Limits](#limits) says which coils are slow.

## Your first inductance
In an empty folder, create a program and add this package to it.

    stet new . tool empty
    stet add PATH/TO/THIS/FOLDER lab/coilfloat

Replace src/main.stet with this. Lengths are exact fractions of a metre, and inductances are in henries.
```stet
import lab/coilfloat { Fraction, Loop, Winding, Wire }

fn main() {
  // The self-inductance of two layers of four turns.
  (radius, pitch) = (Fraction.parse("0.02"), Fraction.parse("0.001"))
  loops = Winding { radius, pitch, turns_per_layer: 4, layers: 2 }.loops()
  coil = coilfloat.self_inductance(loops, Wire { radius: Fraction.parse("0.0005") })
  Console.print("{coil.to_digits(20)}")

  // The mutual inductance of two loops.
  near = Loop { radius: Fraction.parse("0.25"), position: Fraction.parse("0") }
  far = Loop { radius: Fraction.parse("0.2"), position: Fraction.parse("0.1") }
  Console.print("{coilfloat.mutual_inductance([near], [far]).to_digits(30)}")
}
```
Then `stet run` prints both answers.
```text
4.6656416116632885690e-6
2.48787359042189326227398867540e-7
```
A `Winding` can also be given a `start` and a `layer_pitch`. An inductance also has `to_bits`, and `bound(width)` for use in a formula. To pass a solver's own F64 exactly, use `Float.from_f64` and then `Fraction.from_float`.

The digits are those of a model, in which μ0 is exactly 4π × 10⁻⁷ H/m. Loops act on each other as filaments, by Maxwell's formula. A loop's own inductance is that of a thin ring, μ0 a (ln(8a/r) − 7/4), with 2 for 7/4 if the wire has `current: :surface`. A real ring differs from that by terms of order (r/a)². A loop may have several `turns`, and negative ones are wound the other way.

Every radius has to be positive, and a wire's may be at most half of any loop's. Wires may touch but not overlap, and loops mustn't coincide. Otherwise the call fails with a `CoilError`.

## Current sheets and shorted coils
A sheet is a cylinder of no thickness, with its turns spread evenly along it. A `Coil` is any mix of loops and sheets in series.
```stet
import lab/coilfloat { Coil, Fraction, Loop, Sheet, Wire }

fn main() {
  (start, end) = (Fraction.parse("0"), Fraction.parse("0.1"))
  sheet = Sheet { radius: Fraction.parse("0.05"), start, end, turns: Fraction.parse("100") }
  solenoid = Coil { sheets: [sheet] }
  Console.print("{coilfloat.coil_self_inductance(solenoid).to_digits(20)}")

  turn = Coil { loops: [Loop { radius: Fraction.parse("0.06"), position: Fraction.parse("0.05") }] }
  Console.print("{coilfloat.coil_mutual_inductance(solenoid, turn).to_digits(20)}")

  // Only a coil with loops needs a wire.
  wire = Wire { radius: Fraction.parse("0.001") }
  lowered = coilfloat.shorted_inductance(solenoid, turn, second_wire: wire)
  Console.print("{lowered.to_digits(20)}")
}
```
```text
6.7944587950186010537e-4
6.8819502358944289834e-6
5.3745258973044376145e-4
```
A sheet couples by Maxwell's formula, averaged over its length, and its own inductance is Lorenz's. Its turns may be fractional, zero or negative, and its ends may come in either order. A `Winding`'s `sheets()` gives one for each layer. A solid block of current isn't modelled, though a stack of sheets comes near one.

Sheets may abut, overlap or be identical, and in a mutual inductance a loop may lie on one. In a self-inductance, each has to be at least a wire's diameter from every loop's filament. A nearer sheet, one with equal ends, or loops with no wire, fail with a `SheetError`.

`shorted_inductance` gives the first coil's self-inductance while the second is shorted, which is a transformer's leakage. One current flows through all of the second coil, with no resistance, so the answer is L₁ − M² / L₂, or L₁ if L₂ is zero. It can fail in three ways.
- A refusal of L₁, L₂ or M is passed on, in that order.
- After those, coils that overlap fail with an `OverlapError`, which names a part of each. Two loops overlap if their filaments are nearer than the sum of their wires' radii, and a loop overlaps a sheet that's nearer than its own wire's radius. Parts may touch, and sheets may overlap sheets.
- The formula can be negative with no overlap, as when one coil closely surrounds the other's very thick wire. Asking for its digits, bits or bound then fails with `NegativeInductance`.

## Floats, and calculations of your own
A `Float` is an exact binary number, made by `from_int`, `from_f64`, `from_parts` or `parse`. Its `add`, `sub`, `mul`, `div`, `sqrt`, `round` and `to_decimal` round once. The functions `pi`, `ln`, `elliptic_k`, `elliptic_e` and `elliptic_pi` are correctly rounded. K and E take m, which is k², and Π takes n and then m. A `Ball` is a number with an error bound, and has methods for the same functions.
```stet
import lab/coilfloat { Ball, Float }

fn main() {
  third = Float.from_int(1).div(Float.parse("3", 53), 100, :floor)
  Console.print("{third.to_decimal(35)}")

  // Write a formula for any width in bits, and the width is found for you.
  Console.print("{coilfloat.to_digits(25, width => Ball.pi(width).ln(width))}")
}
```
```text
3.3333333333333333333333333333307038e-1
1.144729885849400174143427e0
```
Rounding is `:half_even` unless you pass another `Round`. If an answer hasn't settled at the `width_limit`, the call fails with `Unsettled`, which holds the `bound`. By default that limit is 16,384 bits more than four times the bits that you asked for.

## Limits
Times are for 17 digits unless they say otherwise, on four cores of a 1.9 GHz Xeon with AVX-512. There, 40 layers of 500 turns take 5 ms, and the demo's 300 inductances take 70 ms at 1000 digits. A bound doesn't depend on the number of cores.

### Any job
- **A zero may fail with `Unsettled`,** whose bound is then a tiny ball around it. A mutual inductance is exactly 0 only if its pairs cancel radius for radius and distance for distance, as a centred gradiometer's do. A loop of radius 0.1 is unsettled against a bucking pair in its plane, with 2 turns of radius 0.05 and −1 of radius 0.2. NOTES.md lists all the exact zeros.
- Pi takes about 6 s at a million digits, and a precision that's too large for memory can panic.
- `Fraction.parse` is exact, so its time and memory grow with the exponent. It refuses a nonzero number with `:exponent_out_of_range` if that's beyond ±1,000,000, with one nonzero digit before the point. `Float.parse` takes any exponent in range at once.
- Long sums take twice as long with only AVX2. JavaScript and Wasm are far slower, since they emulate fused multiply-adds.

### Large coils of loops
Loops are quickest on a *grid*. They fit one if they have fewer than 2^26 turns, and their lengths have up to 100 bits over their common denominator, as a solver's F64s usually do.
- Up to 10,000 loops on a grid need under 200 MB for 17 digits, alone or against another such coil.
- Each pair gets its own integral in a large irregular coil, and between layers with over a million different distances. For 10,000 loops that takes under a second, alone or against any other 10,000, but a minute or more at 1000 digits.
- One layer of 100,000 turns takes up to 20 s. A layer of a solver's F64s, or of their decimal text, takes at most four times as long as the exact winding, or a second if that's more. Beyond about 20 digits, its distances are counted again for each call, and 100,000 turns take minutes.
- Coils that miss the grid for any reason but their starts may be slow and large. Two uneven layers of 10,000 loops, with over 2^26 turns, take three minutes.

### Windings with odd starts
A winding's start counts exactly, even if it's too fine for the grid, as a solver's 6.123233995736766e-18 can be.
- Up to a hundred windings take about as long from any starts, however few turns a layer has. The gaps between a hundred odd starts add up to 0.2 s, or 0.5 s at 40 digits. That grows with the square of their number, so a thousand add up to 7 s.
- Windings on the same radii are quicker if their starts are evenly spaced. A hundred, of 50 layers of two turns, then take 3 to 20 ms, and otherwise 0.1 s.
- Beyond about 20 digits, odd starts can take ten times as long or more in two cases. One is many flat windings whose radii only partly overlap, and the other is a gap of over 100 bits of the grid's units, such as 1e30 m.
- At any precision, long layers are slow if their gap has over 2000 bits, as 1e700 m does.

### Sheets
- Loops keep their grid, speed and memory limit when a sheet joins them.
- Each different spacing of a rim from a loop or another rim takes about 25 µs of one core, or 250 µs at 1000 digits. So a sheet adds up to 0.3 s to 20,000 loops, 100 uneven sheets against 10,000 loops take 10 s, and a stack of 2,000 sheets takes 30 s.
- Very short or distant sheets slow every sheet in their job. One that's 1e-100000 of its radius long takes 2 s, and one of 1e-1000000 takes minutes.

### Shorted coils
- An answer takes about as long as L₁, L₂ and M together. It keeps the same memory limit, by counting pairs of loops on a grid again for each width and each call.
- If more than a few digits cancel, all three are worked out again at a greater width, which can take far longer. Those digits count against the width limit.

## What's proved, and what's tested
**The values of pi, logarithms, elliptic integrals and inductances are only tested, and so is the fact that they lie within their bounds.** They come from the arithmetic-geometric mean, whose error formulas are derived or cited in comments. On balls, each step's arithmetic is proved, but not what the steps converge to. In fixed point, it's proved only that sums lose nothing.

All the proofs share three gaps.
- They don't show that a call never panics. Unless it says below when a call fails, it's only tested that the call gives an answer.
- Most are about inner functions. It's only tested that the public ones pass on your coils, precision, mode and limit, and return what comes back.
- The prover can't follow the vectors that multiply long numbers, so **those products are only tested,** at every size and with the hardest digits. Each statement with a † supposes that they're right, by the name `vectors_are_exact`.

### Numbers
| | Proved | Only tested |
|-|-|-|
| Long integers | Sums, differences, order, shifts and bits are exact. So are products, squares, quotients, remainders and square roots †. | `pow`, `gcd` and decimal text are only tested. |
| Floats | `round`, `add` and `sub` give the exact answer rounded once, in every mode. So do `mul`, `div` and `sqrt` †. They fail only for a zero divisor, the root of a negative number, or an answer at the ends of the exponent's range. | `from_f64` is only tested. |
| Decimals † | Conversion either way gives the exact value, rounded once at the last bit or digit that's given. | Parsing, printing and the number of digits are only tested. So are a `Fraction`'s reading, limit, arithmetic and `bound`. |
| Balls | `add`, `sub`, `neg`, `shift` and `round` hold the exact answer for any fractions that their inputs hold. So do `mul`, `div` and `sqrt` †. A divisor that may be zero never gives a bounded ball, and `ends` encloses the whole ball. | It's only tested that a ball isn't needlessly wide or unbounded, that its center is cut to the width, and that `contains` is right. |
| Widening | Every fraction in the last bound rounds to the answer, in bits or in digits †. No calculation is given a width beyond the limit, though it may use more bits inside. `Unsettled` comes only at the limit, and holds the last bound. In bits, it comes only if that bound is unbounded or its ends round differently. | It's only tested that digits settle when they can, and that a function with no finite value is refused. |

### Coils
| | Proved | Only tested |
|-|-|-|
| Loops on a grid † | Lengths are measured exactly. If every radius is positive, `mutual_inductance` refuses just when loops coincide, and `self_inductance` just when wires overlap or are too thick. Each pair is counted once with the product of its turns, or once each way within a coil. | Storing those counts and adding up their terms are only tested. So are each loop's own inductance, that no loop is paired with itself, and which loops a refusal names. So is that a `Coil`'s loops, shorted or not, are refused and counted in the same way. |
| Other loops | Nothing is proved, even if only their starts miss the grid. | It's also only tested that loops get a grid when they fit one, and that a `Winding` is exact. |
| Sheets | A `Coil` is accepted only if every radius is positive and no sheet has equal ends. A self-inductance with loops needs a wire, and a search that finds no sheet too near. That search finds the first sheet and loop that are nearer than the distance it's given, if there are any †. | It's only tested that the search is given your lengths and the wire's diameter, that ends of equal value count as equal, and that a good coil is accepted. So are which refusal you get and what it names. |
| Overlaps | A shorted inductance is given only after searches have found each coil's wire clear of the other's loops and sheets. On a grid, two loops are found just when any are nearer than the sum of their wires' radii †. The search for sheets is given the wire's radius. | The search off the grid and the scaling of lengths for sheets are only tested. So are which parts a refusal names, and that clear coils are accepted. |
| Shorted coils | Two coils are accepted only if L₁, L₂ and M all are. Bounds on those three combine into a bound on the answer, provided that L₂ isn't negative †. The sign is checked on every call, so bits are never negative, and nor are digits †. `NegativeInductance` comes only if the whole bound is below zero. | It's only tested that your answer comes from combining the right three bounds, and that this is narrow enough to settle. So are the order of the three refusals, and the exact zero of sheets whose copy is shorted. |

### How the rest is tested
- Values are compared with power series and mpmath, at widths from 1 bit up and where terms cancel. Sheets, Π, shorted coils and the demo's whole table agree with mpmath to 1000 digits.
- Inductances and refusals agree with a plain sum over every pair of parts, and the sheets' formulas agree with a numerical integration.
- Real errors are usually far below their bounds, and could hide a mistake in one. So each operation is tested against its stated error, and the formulas are given the worst errors that they allow for.
- Drawn coils test the exact zeros, the changes to a coil that NOTES.md says keep every digit, and that a self-inductance is never negative.
- The programs in checks/ test the time and memory of sample jobs for the limits above. Nothing about time or memory is proved.

Some things are checked on every call instead. They are the indexes and overflows that the compiler can't prove safe, the size of the digits that vectors multiply, the order of a layer's positions where its terms cancel, and that a coil's common denominator is a multiple of each length's.

## Working on the package
src/README.md says how a job goes through the code. Run these from the package's own folder.

    stet run demo/main.stet -- 17    # print the demo's table to 17 digits, or 1000 by default
    stet build bench/main.stet -o tmp/bench && tmp/bench    # time the benchmark
    stet prove
    stet test --scripts
