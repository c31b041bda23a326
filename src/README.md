# How a job goes through the code
A job is one self-inductance or one mutual inductance. inductance.stet builds it and gives its bounds, and shorted.stet combines three of them. settle.stet asks for wider bounds until one rounds.

## 1. The coils are checked
nearness.stet has every refusal of parts that are too near. Its searches are in the three near_ files.

## 2. The pairs are arranged into terms
A term stands for all the pairs of parts that have the same two radii and distance. sheets.stet makes the terms that involve a sheet, and loop_terms.stet chooses one of three arrangements for the loops.

| Arrangement | For | Files |
|-|-|-|
| On a grid | Lengths that are whole numbers of one unit | grid.stet measures the loops, and batches.stet hands out their terms. |
| In sections | A few windings whose starts miss the grid | sections.stet makes a job on a grid of each two sections. |
| In couplings | Any other loops | ranks.stet scales the lengths, and couplings.stet groups the terms by distance. |

On a grid, layers.stet groups the loops by radius, and pairing.stet goes through every two layers. distances.stet counts the distances between them, tallies.stet shares those counts among layers that are alike, and pairs.stet stores the terms. merging.stet decides whether that counting pays, from regularity.stet's signs and workload.stet's estimates.

Couplings and sheets find their equal distances by sweep.stet instead.

## 3. The terms are added up
For pairs of loops, linkages.stet picks the first of these ways that's accurate enough. Each loop's own inductance is in rings.stet.

| Way | For | File |
|-|-|-|
| Pairs of F64s, 32 at a time | Sums to about 20 digits, with a series for distant loops | short_agm.stet |
| 24-bit digits, 16 numbers at a time | Sums of many terms, to about 5,900 digits | lanes_agm.stet |
| 48-bit digits, in vectors | One value, to about 29,000 digits | fixed_agm.stet |
| Balls | Sheets, Π, the rest, and extremes such as loops that all but touch | agm.stet |

A term is called cheap in the first way, and dear in the others. Long integers are multiplied in vectors and then by Karatsuba's method, and division and roots are recursions on that.

## Where the proofs and tests are
- The claims count in the terms of places.stet and units.stet, and rounding.stet defines "rounded once". Most lemmas are in proofs/.
- A module's tests are beside it. plain.tests and exact.tests have the slow versions that they compare it with, which mustn't share its code.
- ../tests/ uses the package as a caller would. Its reference/make.py writes the values from mpmath.
- ../checks/ has programs that check answers, time and memory in an optimized build. The scripts in ../test/ run them.
- ../bench/ only measures, and its README.md has the usual times.
