# Reviews

## 2027-01-07, at 94d2ccc
I found one bug, which is about time, and no wrong digit, bound or refusal. Times are on four cores, at 17 digits.

### Bug: nine or more flat windings are up to 270 times slower from a solver's zeros
**Input.** Ten nested pancakes, 10,000 loops in all. Each starts at a multiple of the 6.123233995736766e-18 that a solver exports for zero, as r cos(π/2) gives.
```stet
var loops = List<Loop>()
for k in 0..10 {
  loops += Winding {
    radius: Fraction.parse("{k}.1"),
    pitch: Fraction.parse("0.001"),
    turns_per_layer: 1,
    layers: 1000,
    start: Fraction.parse("6.123233995736766e-18").mul(Fraction.from_int(k + 1)),
  }.loops()
}

coil = coilfloat.self_inductance(loops, Wire { radius: Fraction.parse("0.0004") })
Console.print("{coil.to_digits(17)}")
```
**The right answer** is 7.1791898848101824e2 in about 0.2 s, which is what it takes with 0 or 1e-12 in place of that number. NOTES.md says "Wherever along the axis its windings start, a job takes about as long". README.md allows coils to be slow only if they don't fit the grid "for any reason but their starts".

**What it did.** It gave those digits after 63 s, with 219 s of processor time.

These show how far it reaches. The windings are nested from a radius of 0.1, with the same pitch, wire and starts.

| Job | From 0 | From those starts |
|-|-|-|
| 8 windings, each 500 layers of 4 turns | 1.2 s | 1.7 s |
| 9 such windings | 1.7 s | 73 s |
| 10 windings, each 125 layers of 8 turns | 0.2 s | 0.2 s |
| The same, with 7 turns | 0.2 s | 13 s |
| The first five pancakes above against the last five, with 500 layers each | 0.03 s | 8 s |
| The same, with the last five shorted | 0.06 s | 8 s |

Starts that are far apart do it too. Twenty windings of radius 0.1, each 250 layers of 2 turns, that start at cos((k + ½)π / 20) / 2, take 0.06 s if the starts have 17 digits, and 12 s if they have 40.

### For the owner to decide
None of these is a bug. Each is a gap that README.md or NOTES.md names, and that could hurt a user.
- **Overlapping wires get an answer, with no warning.** Two loops of radius 0.25, in wire of radius 0.001 and only 0.0009 apart, give 8.97e-8 with one shorted. Each filament is inside the other wire. A mistyped gap looks like a very good transformer. This is NOTES.md's open question.
- **Very thick wire can be refused as negative with no overlap.** Take a loop of radius 2 in wire of radius 1, with surface current. Short 400 loops of wire radius 0.0079, also with surface current, spaced evenly around it at 1.02 from its filament. That fails with `NegativeInductance`, which README.md puts down to overlaps alone. At 1.1, or with a loop of radius 5, it's positive.
- **Scaling a shorted coil's turns keeps the digits, but not the time.** Two uneven layers of 5,000 loops take 0.14 s. With 20,000 turns in each shorted loop, which passes 2^26 in all, they take 60 s.
- **A solver's zero in each loop's own position is slow.** A flat spiral of 5,000 loops takes 0.06 s at 0, and 16 s with each loop at its r cos(π/2).
- **Tight coupling can cost 20 times as much.** Two interleaved uneven coils of 10,000 loops, where under four digits cancel, take 18 s with one shorted. Their three inductances take 0.9 s together.
- **A bucking pair's exact zero is `Unsettled`.** A loop of radius 0.1 doesn't couple to 2 turns of radius 0.05 and −1 of radius 0.2 in its plane, by a symmetry of scale. The notes say that inductances that cancel "by symmetry" are exact, but this one isn't. The caller is told, and gets the bound.

### What I tried
- 7,700 drawn self, mutual and shorted inductances of loops and sheets, against mpmath and a plain model of the refusals, whose messages I compared too. They had all seven modes, bounds at widths from 1 to 400, F64 lengths, gaps down to 1e-70 and turns up to ±2^63.
- 15,000 drawn sums, products, quotients, roots, decimal conversions, logarithms and elliptic integrals, against exact fractions or mpmath. Some were on wide balls, and some had 60,000 bits. I also tried exponents near ±2^60 and malformed numbers.
- 1,800 drawn pairs of coils of up to 900 loops. Each was moved, mirrored, shuffled and had its turns scaled. Each was also made into a coil with an exact zero, and then given one more loop, whose coupling is known.
- Coils of 10,000 loops in about twenty shapes, alone, coupled and shorted. None took over 142 MB.
- The thickest wire, with 140 loops tightly packed. No choice of turns makes its self-inductance negative.
- README.md's four examples, which print what it says.

## 2027-01-07, at 303ba56
A second look at the same code, where the review above didn't go. I found one more bug, also about time, and no wrong digit or bound. Times are on four cores, at 17 digits.

### Bug: one long layer from a solver's F64s takes minutes, depending on where it starts
**Input.** A plain solenoid, whose positions are a solver's own `start + k * pitch`, passed exactly as README.md says to. It fits the grid.
```stet
fn exactly(x: F64) -> Fraction { Fraction.from_float(Float.from_f64(x) else panic("it's finite")) }

fn main() {
  (start, turns) = (1.0, 30_000)
  loops = List.filled_by(turns, k => {
    Loop { radius: exactly(0.05), position: exactly(start + F64(k) * 0.001) }
  })

  coil = coilfloat.self_inductance(loops, Wire { radius: Fraction.parse("0.0002") })
  Console.print("{coil.to_digits(17)}")
}
```
**The right answer** is 2.9571035945872250e-1, as a plain sum over every pair confirms, in about 1.5 s. That's what it takes with a start of 0.0. README.md says "One layer of 100,000 turns takes up to 20 s", and NOTES.md says "Wherever along the axis its windings start, a job takes about as long".

**What it did.** It gave those digits after 51 s, on one core. With 100,000 turns, it took 17 minutes of processor time.

| Positions | 10,000 turns | 30,000 | 100,000 |
|-|-|-|-|
| An exact `Winding`, from 1 | 0.15 s | 1.6 s | 16 s |
| F64s from 0.0 | 4.4 s | 1.5 s | 15 s |
| F64s from 1.0 | 2.3 s | 51 s | 17 minutes |
| F64s from 0.0, exported as their shortest decimal text and read by `Fraction.parse` | 0.9 s | 17 s | 204 s |

Mutual inductance shows it too. Two such layers of 10,000 turns, with radii of 0.05 and 0.06 and pitches of 0.0005 and 0.00055, take 0.5 s from 0.0 and 7.8 s from 1.0.

### For the owner to decide
README.md says that a large irregular coil of 10,000 loops takes "under a second at 17 digits". These take seconds, so I don't count them as bugs, but that sentence promises more. The coil has 100 by 100 loops, 2 mm apart from a radius of 0.1, each moved by up to 0.9 mm both ways. It takes 0.2 s alone, and 0.4 s against another like it.
- **It's slower against a regular winding.** One layer of 10,000 turns takes 4.6 s, and 5,000 layers of 2 turns take 6.5 s.
- **Distance slows it well before "a thousand radii".** Against another like it, it takes 0.25 s at 3 m and 7.6 s at 10 m, which is about 50 radii.

### What I tried
- 17,000 drawn self and mutual inductances of loops, whose bounds I checked against mpmath at widths from 1 to 19,900 bits. They had lengths on each side of 98 and 100 bits, turns near 2^26, and starts off the grid.
- 617 drawn jobs with thousands of loops in each coil, against a plain sum over every pair in C. They mixed regular, uneven, graded and interleaved layers, some from odd starts. None took over 156 MB.
- 300 jobs in JavaScript, in Wasm, with only AVX2, and on one core. Their digits and bounds are the same as on four cores with AVX-512. Calls from inside a caller's own parallel loop agree too.
- 8,800 operations on fractions with long common factors, and on integers of up to 300,000 bits, against Python's. Pi, ln, K and E agree with mpmath at eight precisions up to 120,000 bits.
- The times of hundreds of sheets that abut, nest or have unlike F64 lengths, and of stacks from odd starts. None took over 3 s.
