# Reviews

## 2027-01-07, after the embedment factor (dad19f0)
**No bug found.** I tried these on the built command:

- 4,000 random walls against a new model, with thin and weak layers, water, loads, cases and factors.
  I compared each level's length, force, bending, section and reason, the chosen design, and the
  boundaries in the pressure tables. Two differed, both at near ties: one by 1 mm of length, and one in
  why a level was rejected, with its anchor at exactly two thirds of the depth.
- About 150 odd files: factors at and past their limits, exponents, quotes, escaped and repeated names,
  nulls, odd text, other encodings, deep nesting, and a file cut short, doubled or inside another.
- Soil that ends at the factored pile's toe, and 1 mm above it. A 1 mm cut, and pressures near the limit.
- A link, a folder, a slow pipe, a full or closed output, and the command's own output as its input.
- 6,000 anchor levels, 100,000 layers, 100,000 sections, 500 loads, and 21 cases in 5,000 layers: each
  took under 2 s. slow/largest_cases.sh passes in 153 s, but no real wall is like it.

### For the owner to decide
These follow README.md and NOTES.md, but could hurt a user. The worst is first. Unless it says
otherwise, each is a dry 6 m cut with an anchor at 1 m, a passive factor of 1.5 and 0.1 m increments.
Soil is given as (unit weight, friction angle, cohesion if any), and sand is (18, 32).

1. **The margin is lost past a weak layer.** This is the open question in NOTES.md. Take sand to 9 m,
   soft clay (16, 0, 10) to 11 m, and gravel (20, 36) to 25 m. The moments balance at 8.781 m, and again
   at 11.837 m. Factors of 1.2, 1.3 and 1.4 all give an 11.9 m pile, just 63 mm past the second balance,
   with 96.9% of the resistance used. The report says that the pile was made longer, but not that it has
   no margin. If the sand ends at 8.7 m, so that there's only the deep balance, 1.4 gives 14.4 m.
   Should the factor apply to the last balance above the toe? That would give 14.2 m.
2. **Weak soil just under the toe gets no warning.** Sand to 9.1 m over that clay to 25 m gives 8.8 m,
   or 9.1 m with a factor of 1.1, and the pressure table ends above the clay. Yet every pile past
   9.32 m kicks out, and base heave and overall stability aren't checked. With 1.2 the wall "needs soil
   below the deepest described layer", though no more of that clay would help. Should the report warn?
3. **A buoyant weight that's entered as `unit_weight` is accepted,** unless it's lighter than water. Take
   fill (20, 30) to 6 m over gravel (21, 38), with water at 1 m on both sides. It needs 8.3 m, 47.2 kN
   and 87.2 kNm. With 10 for the fill's weight it gets 7.0 m, 11.5 kN and 13.7 kNm. The SOIL table
   doesn't show weights. Should it, or should a wet layer that's this light get a warning?
4. **Piping isn't checked.** Dense sand (20, 40), with water at 0 m behind and 6 m in front, an anchor at
   3.5 m and a passive factor of 1, gets 3.2 m of embedment under 6 m of head. Only README.md says that
   this needs its own check. Should the report?
5. **Already settled, and still so:**
   - Clay (19, 0, 46) gets 7.5 m and 43.0 kN. With water at 0 m behind and 6 m in front, as if its
     cracks had flooded, it needs 10.4 m and 108.9 kN.
   - A load can shorten the pile. In sand with an anchor at 3 m, 50 kPa on a 1 m strip beside the wall
     takes it from 8.4 m to 8.1 m.
   - So can the least pressure. A 5 m cut in silt (18, 20, 8) to 4 m over soil of (18, 27), anchored at
     2.9 m, gets 7.7 m and 41.3 kNm with it, and 7.8 m and 49.7 kNm without.
   - A mild case can refuse a wall. Clay (19, 0, 60) gets 7.0 m, but with the case that README.md
     suggests, a gradient of 0, it's refused for "no net push".
6. **"No shorter pile holds in every case." leaves out the margin.** Give Main sand to 25 m and a factor
   of 1.4, and a case the soil of item 1 and a factor of 1. That line is printed for an 11.9 m pile.
   An 8.8 m pile holds in both, and only lacks Main's margin. The length is right.
