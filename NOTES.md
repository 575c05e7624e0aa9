# Notes

## Open questions about the spec
None.

## Rules that must always hold
Rules 1 to 9 hold in every load case, and a length or a section only "would do" if it does in all.
A length that falls short of rule 13 wouldn't do.

1. The pile that I order is a whole number of increments, and is never shorter than the depth that
   balances the moments.
2. No pile that I order has less than my least embedment, and the wall doesn't kick out at that
   length: the moments are checked there.
3. No design relies on soil that I haven't described, and no wall is refused for lack of soil when
   a length with my least embedment, within that soil, would do.
4. The section is never overstressed anywhere on the pile, and no lighter one of mine would do.
5. The anchor is at a level that I permitted, and no other permitted level needs less steel. A level
   is only rejected for a reason that's true of it.
6. Every layer boundary along the wall is in the pressure table.
7. A mistake in my file, such as a misspelled name, is refused and never silently ignored.
8. The figures that I order from are the design's own, and never understate a demand.
9. Cohesion never takes the active pressure below the least pressure, and the least pressure never
   changes a soil with no cohesion. Above the floor, only unbalanced water counts toward it.
10. In every case, the pile that I order holds at its toe, has that case's least embedment, and stays
    within that case's soil.
11. No case overstresses the section or pulls more than the printed anchor force.
12. Reordering my listed cases never changes the design.
13. In every case, my pile has that case's margin past every balance depth that it reaches, and no
    shorter pile would do.

## Other rules
The owner has settled these:

- The method is free earth support, with Rankine pressures and a safety factor that divides the
  passive earth pressure. The anchor force has no factor of its own.
- The embedment factor multiplies the distance from the floor to a balance depth, exactly, which gives
  its factored depth. A pile has its margin if it reaches the factored depth of every balance depth at
  or above its toe. The passive factor still applies, and the least embedment isn't multiplied.
- Otherwise "the balance depth" is the first one, as in "At balance", its forces and the pressure table.
- Water doesn't seep under the wall. Each side is hydrostatic from its own level.
- Anchors are entered as depths below the top of the wall, like every other level. The result gives
  the height above the floor too.
- A crack in clay gets no water above the level behind the wall, beyond the least pressure.
- All of a case's surface loads act together.
- A wall needn't also stand without the least pressure. Whoever wants that adds a case with a
  gradient of 0.
- A case needs no way to say "no water". Putting both levels below its soil is enough.
- The level that needs the least steel wins: pile length times section mass. Only each level's
  shortest pile is compared, even if a longer one would bend less and so weigh less.
- A pile can be ordered if it's a whole number of increments, ends below the floor and within the
  soil, and has the least embedment. The shortest one that reaches the balance depth, has its margin
  and holds is used, with the larger force and bending of those at balance and as ordered.
- A level is rejected if its anchor would have to push, or the wall is pushed back, even if that only
  happens as ordered. No longer pile is tried.
- The pile goes down to the balance depth, however deep it is. So a deep weak layer may give a long
  pile to a very low anchor, or to a cut that stands by itself.
- Section names are compared exactly as written, so "Heavy" and "Heavy " are two sections. So are
  case names.
- All cases share one anchor level, pile length and section. The first case that would reject a level
  by itself gives the reason, after its name. Lacking a section doesn't count there.
- The shared pile is the shortest that's as long as each case needs alone, and that can be ordered,
  holds and has its margin in every case. If there's none, the level "needs soil", with no case named.
- A case's force and bending are the larger of those at its own balance depth and at the shared
  length. The first case that's pushed back there, or whose anchor would push, rejects the level.
- With cases, DESIGN's floor is the deepest one. A case governs wherever its printed figure equals the
  design's, and the lines after its CHECKS are those that it would print alone at that anchor.
- If the shared pile is longer than any case needs alone, CASES ends with "No shorter pile holds with
  enough embedment in every case."

And these fill in the details:

- A level with no balance depth "needs soil" if the pressures above the floor turn the toe outward
  about the anchor. If they don't, the reason is "no net push" if they add up to no outward force, as
  in stiff clay with no least pressure, and "anchor too low" if they'd turn it about a higher anchor.
- Otherwise that's "the water in front pushes the wall back", which is also the reason if, at either
  length, the pushing moment isn't positive.
- A level is also rejected if, at either length, "the anchor would have to push". That can happen
  with no water, as in clay that has no least pressure and almost stands by itself.
- If the soil has no room for a pile that can be ordered, or every such pile kicks out, the level
  "needs soil", whatever else is wrong with it. So does a level with a balance depth, if no such pile
  reaches that depth, has its margin and holds. The margin is never cut to fit the soil.
- CONDITIONS always ends with the least pressure and the least embedment. An embedment factor of more
  than 1 comes just before them, without trailing zeros.
- The balance depth, its factored depth, and the floor plus the least embedment, are each rounded up to
  an increment. The second and the third each get a line after CHECKS, in that order, if they're longer
  than the first. The "Rounded up to" line gives the longest of the three, and follows only if the
  toe doesn't hold there.
- If a case's factor is more than 1, and its pile alone reaches a later balance depth, a last line gives
  the deepest that it reaches. One that only the shared pile reaches gets no line.
- A refused wall still prints its conditions and the levels tried, but no design or pressure table.
- The toe may rest exactly on the bottom of the deepest layer.
- A tie in steel goes to the smaller anchor force, and then to the level that's listed first. A tie
  in section mass goes to the section that's listed first.
- A line load that's nearer than 0.4 of the excavation depth acts as if it were that far away.
- The pressure table has the top, the toe, each whole metre, the anchor, the water levels and the
  balance depth. A layer boundary or the floor has two rows, for just above and just below it.
- The anchor force, the bending and the stress are rounded up when they're printed.
- The file is refused for an unknown or repeated name, a `null` (even for an optional name), two
  sections with one name, a wet layer that's lighter than water, or a water level on only one side.
- It's also refused, with the layer's name, for a saturated weight that's below the unit weight,
  under water or not. Equal weights are fine.
- A layer is wet if any of it is below the water behind, or below both the floor and the water in front.
  One with no saturated weight that's lighter than water is told that weights must be total ones.
- If cases are listed, a complaint about a floor, a light layer or too great a pressure begins with
  the first such case's name, even if that's Main. Other mistakes give their place, such as `cases[1]`.
- The spec has no limits, but the arithmetic needs two: depths of 1000 m, and pressures of 10⁹ kPa.
