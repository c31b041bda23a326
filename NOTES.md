# Notes

## Rules that must always hold
1. The true value always lies within the bound, even when nearly equal terms cancel.
2. A sum, difference, product, quotient, square root or decimal conversion is the exact answer, rounded once.
3. Digits are given only when both ends of the bound round to them. If they don't by the width limit, which the width never passes, the caller is told so and gets the bound.
4. An inductance is that of the coil as it was described, so 0.1 m means exactly a tenth of a metre.
5. A question with no finite answer, such as 1/0 or the coupling of a loop with itself, is refused and never given a number.
6. A table of a few hundred inductances, each to a thousand digits, takes seconds.
7. A self-inductance is never negative, even with a second coil shorted.
8. No shorted inductance is given for coils whose wires overlap each other or the other coil's sheets.
9. These changes to a coil change no digit.
   - Moving every loop and sheet the same distance along the axis, or negating a winding's pitch, keeps its self-inductance.
   - Cutting a sheet in two, with its turns shared in proportion to length, keeps every inductance.
   - Multiplying all of a shorted coil's turns by the same number, other than zero, keeps the other coil's inductance.

## Other rules that a user would notice
Neither SPEC.md nor README.md gives these.

### Numbers
- There are no infinities, no NaN and no negative zero. What would give one fails with a `MathError`.
- A Float's binary exponent stays within ±2^60. A step that would leave that range fails with `:exponent_out_of_range`, even if it's only on the way to an answer that fits.
- Decimal text is an optional sign, digits with an optional point, and an optional exponent, with no spaces. Results print as `-1.50e-7` with all their digits, and zero prints as `0`.
- Decimal conversion of a Float always settles, so it has no width limit.
- Π(n, m) is refused unless n < 1 and m < 1. On balls, it's refused if either is certainly outside that, whatever the other is.

### Bounds and widths
- Dividing by a ball that may hold zero, or applying a function to one that may be outside its domain, gives an unbounded ball and not a failure, so that a greater width can be tried. If none helps, `Unsettled` holds that unbounded ball.
- The width limit is on the width that a calculation is given. Logarithms, elliptic integrals and inductances work with more bits inside: usually under a hundred more, but up to about twice as many for a logarithm next to 1 or for very distant loops. Very short or distant sheets get the further bits that their formula cancels, however many those are.
- A bound may be tighter than its width asks. So near a width limit, whether an answer settles can differ between versions, though its digits can't.
- A value that's exactly on a rounding boundary, such as zero, settles only if its bound is exact. ln 1 and E(1) are exact, and so are just these zeros of an inductance.
  - A mutual inductance whose pairs of parts cancel for every two radii and every distance along the axis. The pairs of two loops, of a loop and a sheet, and of two sheets each have to cancel among themselves. They do if either coil is empty, or if one is its own mirror image and the other is opposed to its own, about the same plane.
  - The self-inductance of a coil with no net current anywhere, such as an empty one or a sheet in series with its opposite, with or without a second coil shorted.
  - That of sheets whose shorted coil is the same sheets, with their turns in any one proportion.

### Windings
- Where no layer pitch is given, a winding's layers go outward by the size of its pitch. A layer pitch that is given keeps its sign.
- A winding's sheets have their lower ends first. Each reaches half a pitch beyond its layer's first and last turns, so a pitch of 0 gives equal ends. A winding with no turns gives no sheets.

### Refusals
- A loop or a sheet with no turns is checked like any other, and a wire that's given needs a positive radius even if its coil has no loops.
- Refusals come in this order: a radius that isn't positive, a sheet's equal ends, a missing wire, a wire that's too thick, loops that coincide or whose wires overlap, and last a sheet that's too near a loop.
- Sheets and loops are each numbered from 0, in their own lists. A refusal names the first loop whose wire is too thick, or the first sheet with equal ends, and in a mutual inductance that sheet's coil. For nearness it names the first sheet that's too near a loop, and the first loop that it's too near.
- With a second coil shorted, the refusals of L₁, L₂ and M come even if L₂ is zero. They're unchanged, so one of L₁ or L₂ doesn't say which coil it's about. If several pairs of parts overlap, the refusal names one of them, and two loops if there are any.
- A shorted inductance's bound is given as it is if it reaches zero, even if the rest of it is negative.
