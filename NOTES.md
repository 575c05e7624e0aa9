# Notes

## Open questions about the spec
The spec is a brief, so these were decided here. An engineer should confirm them.

- **Which method?** Free earth support, with Rankine pressures and one safety factor, which divides
  the passive earth pressure. The anchor force has no factor of its own.
- **Can rain fill a crack in clay?** No. A crack holds water only up to the level behind the wall, and
  there's no least active pressure. A dry 6 m cut in 45 kPa clay gets a 6.5 m pile and a 1 kN anchor.
  With water at the top behind, and at the floor in front, it gets 11 m and 113 kN. The alternative
  is to fill every crack, or to set a least pressure.
- **Is there a least embedment?** No. A low anchor in sand, over stiff clay, can win with 10 mm of
  pile below the floor. The alternative is an input for a least embedment, or for digging too deep.
- **Which anchor is best?** The one that needs the least steel: pile length times section mass. That
  favours low anchors, which carry more force. Only each level's shortest pile is compared, though
  over soft clay a longer one can, rarely, bend less and so weigh less.
- **What does "checked again" cover, and what if it fails?** The moment balance, the anchor force
  and the bending. If the rounded pile reaches a weak layer and no longer balances, it grows by
  whole increments until it does. The larger force and bending of the two lengths are used.
- **What if the anchor would have to push?** The level is rejected, since a tie rod can't. That's so
  even if it only happens once the pile is rounded up, and no longer pile is tried. Such a wall may
  well stand with no anchor, but this method can't show that. A 6 m cut in 50 kPa clay gets a design
  with 0.5 m increments, and is refused with 1 m. It's the same if water in front pushes only the
  rounded pile back. The alternatives are to try longer piles, or to use the forces at balance.
- **What if the toe is only turned outward far below the floor?** The pile goes down to the balance
  depth under that, however deep it is. So a very low anchor, or a cut that stands by itself, can get
  a long pile because of a deep weak layer. The alternative is to reject such a level.
- **Does water seep under the wall?** No. Each side is hydrostatic from its own level.
- **Can a surface load be absent?** No, all of them act together. Pressure above the anchor helps
  the balance, so a wall whose loads come and go has to be run without them too. A strip load beside
  the wall can shorten the pile from 8.9 m to 8.5 m. The alternative is to design for the worst mix.
- **Where are anchor heights measured from?** They're entered as depths below the top of the wall,
  like every other level. The result gives the height above the excavation floor too.

## Rules that must always hold
1. The pile that I order is a whole number of increments, and is never shorter than the depth that
   balances the moments.
2. The wall doesn't kick out at the length that I order: the moments are checked at that length.
3. No design relies on soil that I haven't described, and no wall is refused for lack of soil when
   a length within that soil would do.
4. The section is never overstressed anywhere on the pile, and no lighter one of mine would do.
5. The anchor is at a level that I permitted, and no other permitted level needs less steel. A level
   is only rejected for a reason that's true of it.
6. Every layer boundary along the wall is in the pressure table.
7. A mistake in my file, such as a misspelled name, is refused and never silently ignored.
8. The figures that I order from are the design's own, and never understate a demand.

## Other rules
- A level with no balance depth "needs soil" if the pressures above the floor turn the toe outward
  about the anchor. If they don't, the reason is "no net push" if they add up to no outward force, as
  in clay that stands by itself, and "anchor too low" if they'd turn it about a higher anchor.
- Otherwise that's "the water in front pushes the wall back", which is also the reason if, at either
  length, the pushing moment isn't positive.
- A level is also rejected if, at either length, "the anchor would have to push". That can happen
  with no water, as in clay that almost stands by itself.
- If no pile that can be ordered ends between the floor and the bottom of the soil, or every one that
  does kicks out, the level "needs soil", whatever else is wrong with it.
- A refused wall still prints its conditions and the levels tried, but no design or pressure table.
- The toe may rest exactly on the bottom of the deepest layer.
- A tie in steel goes to the smaller anchor force, and then to the level that's listed first. A tie
  in section mass goes to the section that's listed first.
- A line load that's nearer than 0.4 of the excavation depth acts as if it were that far away.
- The pressure table has the top, the toe, each whole metre, the anchor, the water levels and the
  balance depth. A layer boundary or the floor has two rows, for just above and just below it.
- The anchor force, the bending and the stress are rounded up when they're printed.
- The file is refused for an unknown or repeated name, a `null` (even for an optional name), two
  sections with one name, a wet layer that's lighter than water, or a water level on only one side.
- The spec has no limits, but the arithmetic needs two: depths of 1000 m, and pressures of 10⁹ kPa.
