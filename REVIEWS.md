# Reviews

## 2027-01-07, after the embedment factor (dad19f0)
**No bug found.** I tried these on the built command:

- 4,000 random walls against a new model, with thin and weak layers, water, loads, cases and factors.
  I compared each level's length, force, bending, section and reason, the chosen design, and the
  boundaries in the pressure tables. Two differed, both at near ties: one by 1 mm of length, and one in
  why a level was rejected, with its anchor at exactly two thirds of the depth.
- About 150 odd files: factors at and past their limits, exponents, quotes, escaped and repeated names,
  nulls, odd text, other encodings, deep nesting, and a file cut short, doubled or inside another.
- Soil that ends at the factored pile's toe, and 1 mm above it. A 1 mm cut, and pressures near the limit.
- A link, a folder, a slow pipe, a full or closed output, and the command's own output as its input.
- 6,000 anchor levels, 100,000 layers, 100,000 sections, 500 loads, and 21 cases in 5,000 layers: each
  took under 2 s. slow/largest_cases.sh passes in 153 s, but no real wall is like it.

### For the owner to decide
These follow README.md and NOTES.md, but could hurt a user. The worst is first. Unless it says
otherwise, each is a dry 6 m cut with an anchor at 1 m, a passive factor of 1.5 and 0.1 m increments.
Soil is given as (unit weight, friction angle, cohesion if any), and sand is (18, 32).

1. **The margin is lost past a weak layer.** This is the open question in NOTES.md. Take sand to 9 m,
   soft clay (16, 0, 10) to 11 m, and gravel (20, 36) to 25 m. The moments balance at 8.781 m, and again
   at 11.837 m. Factors of 1.2, 1.3 and 1.4 all give an 11.9 m pile, just 63 mm past the second balance,
   with 96.9% of the resistance used. The report says that the pile was made longer, but not that it has
   no margin. If the sand ends at 8.7 m, so that there's only the deep balance, 1.4 gives 14.4 m.
   Should the factor apply to the last balance above the toe? That would give 14.2 m.
2. **Weak soil just under the toe gets no warning.** Sand to 9.1 m over that clay to 25 m gives 8.8 m,
   or 9.1 m with a factor of 1.1, and the pressure table ends above the clay. Yet every pile past
   9.32 m kicks out, and base heave and overall stability aren't checked. With 1.2 the wall "needs soil
   below the deepest described layer", though no more of that clay would help. Should the report warn?
3. **A buoyant weight that's entered as `unit_weight` is accepted,** unless it's lighter than water. Take
   fill (20, 30) to 6 m over gravel (21, 38), with water at 1 m on both sides. It needs 8.3 m, 47.2 kN
   and 87.2 kNm. With 10 for the fill's weight it gets 7.0 m, 11.5 kN and 13.7 kNm. The SOIL table
   doesn't show weights. Should it, or should a wet layer that's this light get a warning?
4. **Piping isn't checked.** Dense sand (20, 40), with water at 0 m behind and 6 m in front, an anchor at
   3.5 m and a passive factor of 1, gets 3.2 m of embedment under 6 m of head. Only README.md says that
   this needs its own check. Should the report?
5. **Already settled, and still so:**
   - Clay (19, 0, 46) gets 7.5 m and 43.0 kN. With water at 0 m behind and 6 m in front, as if its
     cracks had flooded, it needs 10.4 m and 108.9 kN.
   - A load can shorten the pile. In sand with an anchor at 3 m, 50 kPa on a 1 m strip beside the wall
     takes it from 8.4 m to 8.1 m.
   - So can the least pressure. A 5 m cut in silt (18, 20, 8) to 4 m over soil of (18, 27), anchored at
     2.9 m, gets 7.7 m and 41.3 kNm with it, and 7.8 m and 49.7 kNm without.
   - A mild case can refuse a wall. Clay (19, 0, 60) gets 7.0 m, but with the case that README.md
     suggests, a gradient of 0, it's refused for "no net push".
6. **"No shorter pile holds in every case." leaves out the margin.** Give Main sand to 25 m and a factor
   of 1.4, and a case the soil of item 1 and a factor of 1. That line is printed for an 11.9 m pile.
   An 8.8 m pile holds in both, and only lacks Main's margin. The length is right.

## 2027-01-07, a second look at the same code (a1f4c48)
**No bug found.** I tried these on the built command, where the review above hadn't looked:

- 1,500 everyday walls with no embedment factor, and with a factor of 1, against the build from before
  that ticket (edba66b). The output and the exit code were the same, byte for byte.
- 1,500 more, each described in other ways: layers and loads split in two, water below the soil for
  none, every weight and strength doubled, each case given twice, and all soil cut off at the toe.
  The designs agreed. Each case, run by itself, gave its "Length alone" and its lines after CHECKS.
- 2,000 walls, each made a little worse in up to seven ways, looking for a design that got easier.
  That led to item 2. A dry wall matches the closed form, and a far line load matches a narrow strip.
- 8,000 walls with two to five extreme numbers at once: no panic, and no NaN or infinity was printed.
- About 100 odd loads, cases, numbers and command lines. A depth or a section's figure in quotes, such
  as `"7"`, is read as that number. `"7,0"` and `"7 m"` are refused.
- The quay with 21 cases, 40 anchor levels and its last layer down to 1000 m: 2.5 s and 1.7 GB.

### For the owner to decide
These also follow README.md and NOTES.md, and the worst is first. The wall and the soils are as above.

1. **Water in front cancels the least pressure.** Clay (19, 0, 46) gets 43.0 kN and 75.8 kNm when dry.
   With water at 1 m on both sides, as at a quay, it gets 5.1 kN and 0.9 kNm, and nothing pushes below
   2.04 m. The water behind counts toward the least pressure, and the water in front then takes it
   away. That's close to the 1.6 kN anchor that the least pressure was added to rule out. Should it be
   a least *net* pressure, or should the report warn?
2. **A front water level that's too deep makes the wall lighter.** Take sand that's 20 when saturated,
   with water at 2 m behind. Pumped down to the floor, it needs 12.7 m, 154.0 kN and 492.0 kNm. With
   `"front": 1000`, to mean "the pit is dry", it gets 11.3 m, 132.9 kN and 391.6 kNm, since the soil in
   front is then dry all the way down. README.md's advice for a dry case could suggest that entry.
   Should README.md say that a pumped pit's level is its floor, or the report warn of one that's below it?
3. **The way a load is entered can hide it.**
   - Clay (19, 0, 60) gets 41.1 kN with or without a uniform 20 kPa, because the least pressure governs
     both times. The same 20 kPa on only a 3 m strip beside the wall gives 72.9 kN.
   - In sand, a line load of 100 kN/m at 0.5 m gives 108.8 kN. The same load on a 0.2 m strip there
     gives 128.4 kN, though with less bending. The line is moved back to 2.4 m, which only NOTES.md
     says. CONDITIONS still gives the distance that was entered.
4. **A case that only deepens the floor keeps Main's water in front.** Take soil of (20, 32), with water
   at 2 m behind and pumped to the floor. A case with just `"excavation_depth": 6.5` is held up by 0.5 m
   of water in the pit, and gets 13.7 m and 631.0 kNm. Pumped to 6.5 m, it needs 14.0 m and 683.6 kNm.
   That's right for scour, but not for digging too deep. Should README.md warn of it?
5. **Wrong units are accepted.** With its moduli in mm³/m, examples/quay.json gets Light, "stressed to
   0.6 of 160 MPa", where the true stress is 504.8. The report never shows a modulus. Stresses in kPa
   also give Light, and water of 1.025 (t/m³) gives 10 m for 11 m, but the report does show those two.
   Should figures that are this far from any steel or water be refused?
