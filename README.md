# Anchored sheet pile wall

Sheet piles are interlocking steel strips that are driven into the ground to hold back an excavation.
`sheetpile` is a command that designs such a wall, with one row of anchors. You describe the soil, the
water, the surface loads and the steel sections that you can get. It balances the earth and water
pressures, and tells you the pile length, the anchor level, the anchor force, the peak bending and the
lightest section that's strong enough.

It doesn't make every check that a wall needs, so read [the warnings](#warnings-and-limits) before you
rely on a design.

## Design a wall
Build the command, and give it a wall in JSON. This one is a 6 m cut in dry sand, with an anchor 1 m
below the top:

    stet build
    tmp/main <<'END'
    {
      "excavation_depth": 6,
      "layers": [{"name": "Sand", "bottom": 20, "unit_weight": 18, "friction_angle": 32}],
      "anchor_depths": [1],
      "passive_factor": 1.5,
      "length_increment": 0.5,
      "sections": [
        {"name": "S500", "mass": 70, "modulus": 500, "allowable_stress": 180},
        {"name": "S1200", "mass": 97, "modulus": 1200, "allowable_stress": 180}
      ]
    }
    END

The report begins with the design:

    DESIGN (for each metre of wall)
    Pile length   9.000 m, of which 3.000 m is below the floor
    Anchor        1.000 m below the top, 5.000 m above the floor
    Anchor force  64.0 kN
    Peak bending  141.3 kNm
    Section       S1200, 97 kg/m2, stressed to 117.8 of 180 MPa

It goes on to repeat your conditions and soil, so that you can check them. Then it shows each anchor level
that it tried, the checks on the chosen pile, and a table of the pressures down the wall.

For a wall of your own, start from [examples/quay.json](examples/quay.json), which has three layers,
water, loads and four anchor levels. `tmp/main examples/quay.json` prints
[examples/quay.txt](examples/quay.txt). With no file, or with `-`, the command reads standard input.

It exits with 0 for a design, 1 for a wall that it refuses because no anchor level works, 2 for input
that it can't use, and 3 if the output couldn't be written.

## The input
Every level is a depth in metres below the top of the wall, with at most three decimal places, down to
1000 m. The ground behind the wall is level with its top.

| Name | Holds |
|-|-|
| `excavation_depth` | The depth of the floor in front of the wall |
| `layers` | From the top down: `name`, `bottom` (a depth), `unit_weight` (kN/m³) and `friction_angle` (degrees). Optional: `saturated_unit_weight` (no less than that, else the same), `cohesion` (kPa, else 0), and `ka` and `kp` (horizontal coefficients, else Rankine's) |
| `water` | Optional: the depths `behind` and `front`, and optionally `unit_weight` (from 9 to 13 kN/m³, else 9.81) |
| `loads` | Optional. Each has a `type`: `uniform` with `pressure` (kPa); `strip` with `pressure`, `distance` from the wall to its near edge and `width` (m); or `line` with `force` (kN/m) and `distance` |
| `anchor_depths` | The permitted anchor levels, all above the floor |
| `passive_factor` | The safety factor that divides the passive earth pressure, 1 or more |
| `embedment_factor` | Optional: multiplies the distance from the floor to each balance depth that the pile reaches, so 1.2 adds 20 percent. From 1 to 3, with at most three decimal places, else 1 |
| `least_pressure_gradient` | Optional: the least pressure in soil with cohesion, in kPa for each metre of depth. 0 or more, else 5 |
| `least_embedment` | Optional: the least length of pile below the floor, from 0 to 1000 m, else 1 |
| `length_increment` | Piles are ordered in multiples of this (m) |
| `sections` | `name`, `mass` (kg/m² of wall), `modulus` (cm³/m, at most 500 times the mass) and `allowable_stress` (MPa, at most 1000) |
| `cases` | Optional: up to 20 more [load cases](#load-cases) that the same wall has to stand in |

For undrained clay, give a friction angle of 0 and its shear strength as `cohesion`. Give total
weights and not buoyant ones, since the command takes off the water's weight itself. A layer that's
under water, on either side, is refused if it's lighter than the water. It's also refused if its
`unit_weight` is under 14 and it has no `saturated_unit_weight`. For a soil that's really that light,
such as peat, give both.

## Load cases
Don't run each set of conditions separately and take the worst figures, because the longest pile
changes the others' forces. List them as `cases`, and they share one anchor level, length and section.
[examples/quay_cases.json](examples/quay_cases.json) adds these to the quay:

    "cases": [
      {"name": "No loads", "loads": []},
      {"name": "No least pressure", "least_pressure_gradient": 0},
      {"name": "Low tide", "water": {"behind": 2.0, "front": 3.4}}
    ]

`tmp/main examples/quay_cases.json` prints [examples/quay_cases.txt](examples/quay_cases.txt). Low tide
moves the anchor down to 2 m, and this follows the design:

    CASES (forces are for the chosen anchor and pile)
    Case               Floor (m)  Length alone (m)  Force (kN)  Bending (kNm)  Governs
    Main                   7.000            11.000       149.3          232.0  length
    No loads               7.000            10.500       107.6          196.9
    No least pressure      7.000            11.000       149.3          232.0  length
    Low tide               7.000            11.000       159.5          257.7  length, force, bending

Then come the levels tried, and each case's conditions, checks and pressures.

The file's own conditions are the first case, `Main`. Each listed case has a `name` of its own, and may
give `excavation_depth`, `layers`, `water`, `loads`, `passive_factor`, `embedment_factor`,
`least_pressure_gradient` and `least_embedment`. What it leaves out is Main's, and what it gives
replaces Main's whole, except that water with no `unit_weight` keeps Main's. For a dry case of a wet
wall, put both levels below the soil.

## The method
The command uses free earth support, in which the wall turns about one row of horizontal anchors, and
the soil in front keeps its toe from kicking out.

1. Each millimetre of wall gets a pushing pressure and a resisting one. Pushing is active earth
   (never negative), plus strip and line loads, plus water behind, less water in front. Resisting is
   passive earth over the passive factor. Strip and line loads are elastic, doubled for a stiff wall.
   At no depth does cohesion take the active earth below the least pressure. That's the smaller of
   the gradient times the depth, less the water that counts, and the soil's active pressure without
   its cohesion, uniform loads included. Above the floor, the water that counts is the amount, if any,
   by which the pressure behind exceeds that in front. Below the floor, it's all the water behind.
2. For each anchor level, the balance depth is the first one below the floor where the resisting
   moment about the anchor catches up with the pushing one, having been less just above.
3. The distance from the floor to that depth is multiplied by the embedment factor, exactly. The pile
   goes that far below the floor, or the least embedment if that's more. Its length is rounded up to a
   whole increment and checked again. If the toe no longer holds, the pile grows by increments until
   it does. Below a weak layer the moments can balance again, and the factor applies to every balance
   depth at or above the toe. A level whose pile would leave the described soil is rejected.
4. The anchor force and bending are worked out at the first balance depth and at that length, with the
   resistance scaled down to just balance, and the larger of each is used.
5. Each level gets the lightest section that's strong enough, and the level that needs the least steel
   wins. That's its pile's length times its section's mass. Only each level's shortest pile is compared,
   even if a longer one would bend less and so weigh less. If no level works, the wall is refused.

With load cases, a level is rejected if any case would reject it alone. The pile is the shortest that's
as long as each case needs, is within every case's soil, and holds with that case's margin in every
case. Step 4 then uses each case's own first balance depth and that shared length, and the largest
force and bending are the level's.

## Warnings and limits
**Some failures aren't checked.**

- The command doesn't check seepage, piping, base heave, overall stability, deflection, corrosion, driving
  or the anchorage itself.
- Nothing warns of weak soil below the toe, and the pressure table stops at the toe. Nothing is promised
  of a pile that's driven deeper than ordered.
- A crack in clay gets no water above the level behind, beyond the least pressure, and the default
  gradient is about half that of a flooded crack.
- The embedment factor adds length, which isn't always strength: a toe that it takes into a weak layer
  may only just hold. "Resistance used" in CHECKS shows what's left.

**Some entries make the wall lighter than it should be.**

- A pumped pit's water level in front is its floor. A deeper level dries the soil in front, which makes
  the wall lighter.
- A case that only deepens the floor keeps Main's water in front, so water stands in the deeper pit. That's
  right for scour. For a pumped pit that's dug too deep, give the case its own `water` too.
- A line load that's nearer than 0.4 of the excavation depth is moved back to there, though CONDITIONS
  gives the distance as you entered it.
- The limits on weights, moduli and stresses are there to catch buoyant weights and wrong units, but
  they can't catch every such slip. A buoyant weight that's given as both weights, a modulus that's for a
  pair of piles and not a metre of wall, or a load in tonnes can still be accepted.

**Only the cases that you list are tried.**

- Cases aren't combined with each other, so a crane at low tide needs a case that has both.
- All of a case's loads act together, and one near the wall can shorten the pile, so add a case with
  `"loads": []`.
- The least pressure above a low anchor can also shorten the pile and lower the bending. To design for
  that too, add a case with `"least_pressure_gradient": 0`.

**A refusal doesn't always mean that the wall is too weak.**

- A mild case can refuse a wall, since every case has to suit the method. For example, stiff clay that
  stands by itself with a gradient of 0 is refused for "no net push".
- When a level "needs soil", a shorter pile without the margin may still hold, and describing deeper soil
  may not help.

Time and memory grow with the number of cases. slow/largest_cases.sh has 21 cases in 1000 m of soil with
100 anchor levels, and takes about two minutes and 2 GB, so `stet test` doesn't run it.

## What's proved, and what's tested
Two things are proved about the soil, in every load case:

- No layer is accepted with a saturated weight below its unit weight. No layer that's under water is
  accepted if it's lighter than the water, or has a unit weight under 14 and no saturated weight.
- The active earth pressure is never negative or below the least pressure, and the least pressure never
  changes soil with no cohesion. Above the floor, only unbalanced water counts toward it. The stress,
  Ka and water pressures that go into it are only tested.

The other proofs start from each case's pushing and resisting pressures (step 1 of the method). Reading
your file, working out those pressures, and the units of force and moment are only tested, so a slip
there could still give a wrong design. Given those, this is proved for every wall that gets an answer.

**The pile,** in every case:

- It's a whole number of increments, has the least embedment, and stays within the described soil.
- It reaches the first depth where the moments balance, which is never missed. It goes below the floor by
  at least the embedment factor times the embedment at each balance depth that it reaches. So the toe
  would also hold anywhere from its embedment divided by the factor down to its full length. A factor of
  1 adds nothing. Nothing is promised of a pile that's driven deeper than ordered.
- Its toe holds: the resisting moment about the anchor is at least the pushing one. No resistance is
  counted above the floor.
- No shorter pile, with the same anchor, does all of that in every case.

**The forces and the section,** in every case, both at the first balance depth and at the ordered length:

- The anchor force and peak bending are those of a pile in equilibrium, rounded up. The design has the
  largest of each, and its anchor never has to push.
- The section isn't overstressed in bending at any millimetre, and no lighter one would do for all the
  cases. A level is only left without a section when none is strong enough.

**The anchor level:**

- Every level that you permit is tried, and no other. If the method has a design at any of them, the
  wall isn't refused, and the one with the least steel wins. Only each level's shortest pile is compared.
- A level is only rejected for a reason that's true of it, as NOTES.md defines them. If any case rejects
  it, the first such case is blamed.
- Ties between levels, and between sections, are broken as NOTES.md says.
- A level "needs soil" only if no pile within the described soil meets the rules for the pile above. A
  shorter pile, without the margin, may still hold, and deeper soil may not help.
- If every pile that could be ordered kicks out in a case, the reason is "needs soil", unless an earlier
  case rejects the level.
- The water in front is only blamed if, at some depth, it outweighs all that pushes from behind.
- No listed case is left out. Reordering them never changes the anchor level, length, force, bending or
  section, or whether the wall is refused.

**The report:**

- The DESIGN block gives the design's pile length, anchor depth and section name. It gives the force,
  bending and stress rounded up to a tenth. Its two distances from the floor are only tested.
- The depths that are chosen for the pressure table include every layer boundary that the pile reaches.

These are only tested:

- **The rest of the pressures, and the units of force and moment.** Hand calculations check them, and 1200 random
  walls are compared with a separately written model: the diagrams at every millimetre, the lengths,
  the forces and each reason for a rejection. 800 of those walls draw on the optional inputs, and
  put boundaries exactly at the floor, the water levels, the anchor and the toe. Half of those have an
  embedment factor. The model shares the method's assumptions, and nothing has been compared with a
  published design.
- **What a case takes from Main,** including its embedment factor. Examples check it, and 200 more
  random walls, with up to four listed cases each, are compared with the model, with factors and without.
  So are 150 whose weak seams give several balance depths.
- **The rest of the report, the wording of the reasons, and that the command prints the chosen design
  and exits with the right code.** 1000 of those walls go through the command, and every printed
  figure is read back, including each row of the CASES and pressure tables.
- **Reading the file.** Every name is tried misspelled and null, and every named number repeated,
  negative and of the wrong type. Weights on each side of the rules above, and equal ones, are tried
  in each layer, wet and dry. Each modulus, stress and weight of water is tried in other units, and
  those limits are tried from both sides. The limits on cases and on the embedment factor, and naming
  the case at fault, have examples.

The input's ranges, overflow, and that no resistance is negative, are checked at run time.
