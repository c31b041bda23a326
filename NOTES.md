# Notes

## Open questions
None.

## Rules that must always hold
1. The true value always lies within the bound, even when nearly equal terms cancel.
2. A sum, difference, product, quotient, square root or decimal conversion is the exact answer, rounded once.
3. I'm given digits only when both ends of the bound round to them.
4. If rounding is still unsettled at the width limit, I'm told so and I get the bound. The width never passes that limit.
5. An inductance is that of the coil I described: 0.1 m means exactly a tenth of a metre.
6. A question with no finite answer, such as 1/0 or the coupling of a loop with itself, is refused and never given a number.
7. A table of a few hundred inductances, each to a thousand digits, takes seconds.
8. A self-inductance is never negative, even with a second coil shorted.
9. Moving every loop and sheet the same distance along the axis, or negating a winding's pitch, changes no digit of a coil's self-inductance.
10. Cutting a sheet in two, with its turns shared in proportion to length, changes no digit of any inductance.
11. Multiplying all of a shorted coil's turns by the same number, other than zero, changes no digit.
12. No shorted inductance is given for coils whose wires overlap each other or the other coil's sheets.

## Other rules that a user would notice
- μ0 is exactly 4π × 10⁻⁷ H/m.
- A loop's own inductance is that of a thin ring of round wire, and it acts on other loops as a filament. A real ring differs from that by terms of order (r/a)².
- There are no infinities, no NaN and no negative zero. What would give one fails with a `MathError`.
- A Float's binary exponent stays within ±2^60. A step that would leave that range fails with `:exponent_out_of_range`, even if it's only on the way to an answer that fits.
- Dividing by a ball that may hold zero, or applying a function to one that may be outside its domain, gives an unbounded ball and not a failure, so that a greater width can be tried. If none helps, `Unsettled` holds that unbounded ball.
- The width limit is on the width that a calculation is given. Logarithms, elliptic integrals and inductances work with more bits inside: usually under a hundred more, but up to about twice as many for a logarithm next to 1 or for very distant loops. Very short or distant sheets get the further bits that their formula cancels, however many those are.
- A bound may be tighter than its width asks. So near a width limit, whether an answer settles can differ between versions, though its digits can't.
- A value that's exactly on a rounding boundary, such as zero, settles only if its bound is exact. ln 1 and E(1) are exact. So are these zeros of an inductance, and any other comes back unsettled, even if a symmetry of scale shows it.
  - A mutual inductance whose pairs of parts cancel for every two radii and every distance along the axis. The pairs of two loops, of a loop and a sheet, and of two sheets each have to cancel among themselves. They do if one coil is its own mirror image and the other is opposed to its own, about the same plane.
  - The self-inductance of a coil with no net current anywhere, such as an empty one or a sheet in series with its opposite, with or without a second coil shorted.
  - That of sheets whose shorted coil is the same sheets, with their turns in any one proportion.
- Decimal text is an optional sign, digits with an optional point, and an optional exponent, with no spaces. Results print as `-1.50e-7` with all their digits, and zero prints as `0`.
- Decimal conversion of a Float always settles, so it has no width limit.
- `Fraction.parse` is exact, so its time and memory grow with the exponent's value. It refuses a number other than zero, with `:exponent_out_of_range`, if its exponent is beyond ±1,000,000 when one nonzero digit is before the point. `Float.parse` takes any exponent in range at once.
- Every radius has to be positive. Mutual inductance refuses loops that coincide. Self-inductance refuses wires that overlap, though they may touch, and a wire whose radius is more than half of any loop's. That refusal names the first such loop, and comes before any overlap. A loop with no turns is checked like any other.
- A sheet's turns may be fractional, zero or negative, and its ends may come in either order. Equal ends are refused, naming the first such sheet, and in a mutual inductance its coil. A sheet with no turns is checked like any other. Sheets and loops are each numbered from 0, in their own lists.
- Sheets may abut, overlap or be identical. In a mutual inductance, a loop may lie on a sheet or its rim. In a self-inductance, a sheet that's anywhere less than a wire's diameter from a loop's filament is refused, naming the first such sheet and the first loop that it's too near.
- A coil of sheets alone needs no wire, though a wire that's given must have a positive radius. The self-inductance of a coil with loops and no wire is refused.
- Refusals come in this order: a radius that isn't positive, a sheet's equal ends, a missing wire, the loops' own refusals, and last a sheet that's too near a loop.
- A winding's sheets are one for each layer, with the lower end first. Each reaches half a pitch beyond the layer's first and last turns, so a pitch of 0 gives equal ends. A winding with no turns gives no sheets.
- Π(n, m) is refused unless n < 1 and m < 1. On balls, it's refused if either is certainly outside that, whatever the other is.
- Where no layer pitch is given, a winding's layers go outward by the size of its pitch. A layer pitch that is given keeps its sign.
- Wherever along the axis its windings start, a job of up to a hundred of them takes about as long, however few turns a layer has, and each start counts exactly. README.md gives the limits on time and memory.
- At 17 digits, a layer of a solver's F64s, or of their decimal text, takes at most four times as long as the exact winding, or a second if that's more.
- Any coil of up to 10,000 loops whose lengths fit the grid needs under 200 MB for 17 digits, alone or against another such coil. The loops keep that limit, and their speed, when a sheet joins them.
- A coil with no loops and no sheets has an inductance of 0.
- With a second coil shorted, a self-inductance is L₁ − M² / L₂, or L₁ if L₂ is zero. It takes about as long as those three together, unless more digits cancel. Digits that cancel in that difference count against the width limit.
- The refusals of L₁, L₂ and M are passed on unchanged, in that order, even if L₂ is zero. So one of L₁ or L₂ doesn't say which coil it's about.
- After those, the call refuses two coils that overlap. Parts with no turns are checked like any others. If several pairs overlap, it names one of them, and two loops if there are any.
- An answer with a shorted coil is refused as negative when its digits, bits or bound are asked for, once all of its bound is below zero. A bound that reaches zero is given as it is.
