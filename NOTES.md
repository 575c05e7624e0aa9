# Notes

## Open questions about the spec
None.

## Rules that must always hold
Each rule holds in every load case. They use these words, and so does the code:

- A pile *can be ordered* if it's a whole number of increments, ends below the floor, and has the least
  embedment. It also has to be within the described soil, and may rest exactly on the bottom of that.
- A balance depth's *factored depth* is the floor plus the embedment factor times the distance between
  them. A pile *has its margin* if it reaches the factored depth of each balance depth at or above its toe.
- A pile *would do* if, in every case, it can be ordered, holds at its toe, reaches a balance depth and
  has its margin.

1. The pile that I order is a whole number of increments, is never shorter than the depth that balances
   the moments, and has its margin. No shorter pile would do.
2. No pile that I order has less than my least embedment, and the wall doesn't kick out at that
   length: the moments are checked there.
3. No design relies on soil that I haven't described, and no wall is refused for lack of soil when
   a pile within that soil would do.
4. The section is never overstressed anywhere on the pile, and no lighter one of mine is strong enough
   for all the cases.
5. The anchor is at a level that I permitted, and no other permitted level needs less steel. A level
   is only rejected for a reason that's true of it.
6. Every layer boundary along the wall is in the pressure table.
7. A mistake in my file, such as a misspelled name, is refused and never silently ignored.
8. The figures that I order from are the design's own, and never understate a demand, such as the pull
   on the anchor.
9. Cohesion never takes the active pressure below the least pressure, and the least pressure never
   changes a soil with no cohesion. Above the floor, only unbalanced water counts toward it.
10. Reordering my listed cases never changes the design.

## Other rules

### The file
- The file is refused for an unknown or repeated name, a `null` (even for an optional name), two
  sections with one name, or a water level on only one side.
- The names of sections and of cases are compared exactly as written, so "Heavy" and "Heavy " are two.
- A depth, a least embedment, the increment or a section's figure may be in quotes, as in `"6"`. Any other
  number in quotes is refused, the embedment factor included.
- A layer is under water if any of it is below the water behind, or below both the floor and the water in
  front. If it's lighter than water and has no saturated weight, it's told that weights must be total ones.
- A saturated weight that's below the unit weight is refused with the layer's name, even if the layer is dry.
- A pressure of more than 10⁹ kPa is refused, as too great for the arithmetic.
- If cases are listed, a complaint about a floor, a light layer or too great a pressure begins with
  the first such case's name, even if that's Main. Other mistakes give their place, such as `cases[1]`.

### The design
- Water doesn't seep under the wall. Each side is hydrostatic from its own level.
- The pile goes down to the balance depth, however deep it is. So a deep weak layer may give a long
  pile to a very low anchor, or to a cut that stands by itself.
- The anchor force has no safety factor of its own.
- A tie in steel goes to the smaller anchor force, and then to the level that's listed first. A tie
  in section mass goes to the section that's listed first.

### Why a level is rejected
- If the soil has no room for a pile that can be ordered, or every such pile kicks out, the level
  "needs soil", whatever else is wrong with it. So does a level with a balance depth, if no pile would do.
  The margin is never cut to fit the soil.
- A level with no balance depth "needs soil" if the pressures above the floor turn the toe outward
  about the anchor. If they don't, the reason is "no net push" if they add up to no outward force, as
  in stiff clay with no least pressure, and "anchor too low" if they'd turn it about a higher anchor.
  Otherwise it's "the water in front pushes the wall back".
- A level is also rejected if, at the first balance depth or as ordered, the pushing moment isn't positive
  ("the water in front pushes the wall back") or "the anchor would have to push". No longer pile is tried.
  An anchor can have to push with no water, as in clay that has no least pressure and almost stands by itself.
- With cases, the first one that would reject a level by itself gives the reason, after its name. Lacking
  a section doesn't count there. Failing that, the level "needs soil", with no case named, if no pile would
  do for them all. Failing that, the first case that's pushed back at the shared length, or whose anchor
  would push there, rejects it.

### The report
- The anchor force, the bending and the stress are rounded up wherever they're printed.
- "At balance" in CHECKS, and "balance" in the pressure table, mean the first balance depth.
- CONDITIONS always ends with the least pressure and the least embedment. An embedment factor of more
  than 1 comes just before them, without trailing zeros.
- The first balance depth, its factored depth, and the floor plus the least embedment, are each rounded up
  to an increment. The second and the third each get a line after CHECKS, in that order, if they're longer
  than the first. The "Rounded up to" line gives the longest of the three, and follows only if the
  toe doesn't hold there.
- If a case's factor is more than 1, and its pile alone reaches a later balance depth, a last line gives
  the deepest that it reaches. One that only the shared pile reaches gets no line.
- The pressure table has the top, the toe, each whole metre, the anchor, the water levels and the
  balance depth. A layer boundary or the floor has two rows, for just above and just below it.
- With cases, DESIGN's floor is the deepest one. A case governs wherever its printed figure equals the
  design's, and the lines after its CHECKS are those that it would print alone at that anchor.
- If the shared pile is longer than any case needs alone, CASES ends with "No shorter pile holds with
  enough embedment in every case."
- A refused wall still prints its conditions and the levels tried, but no design or pressure table.
