# Anchored sheet pile wall

Sheet piles are interlocking steel strips that are driven into the ground to hold back an excavation.
`sheetpile` is a command that designs such a wall, with one row of anchors. You describe the soil, the
water, the surface loads and the steel sections that you can get. It balances the earth and water
pressures, and tells you the pile length, the anchor level, the anchor force, the peak bending and the
lightest section that's strong enough.

It doesn't make every check that a wall needs, so read [the warnings](#warnings-and-limits) before you
rely on a design.

## Design a wall
Build the command, and give it a wall in JSON. This one is a 6 m cut in dry sand, with an anchor 1 m
below the top:

    stet build
    tmp/main <<'END'
    {
      "excavation_depth": 6,
      "layers": [{"name": "Sand", "bottom": 20, "unit_weight": 18, "friction_angle": 32}],
      "anchor_depths": [1],
      "passive_factor": 1.5,
      "length_increment": 0.5,
      "sections": [
        {"name": "S500", "mass": 70, "modulus": 500, "allowable_stress": 180},
        {"name": "S1200", "mass": 97, "modulus": 1200, "allowable_stress": 180}
      ]
    }
    END

The report begins with the design:

    DESIGN (for each metre of wall)
    Pile length   9.000 m, of which 3.000 m is below the floor
    Anchor        1.000 m below the top, 5.000 m above the floor
    Anchor force  64.0 kN
    Peak bending  141.3 kNm
    Section       S1200, 97 kg/m2, stressed to 117.8 of 180 MPa

It goes on to repeat your conditions and soil, so that you can check them. Then it shows each anchor level
that it tried, the checks on the chosen pile, and a table of the pressures down the wall.

For a wall of your own, start from [examples/quay.json](examples/quay.json), which has three layers,
water, loads and four anchor levels. `tmp/main examples/quay.json` prints
[examples/quay.txt](examples/quay.txt). With no file, or with `-`, the command reads standard input.

It exits with 0 for a design, 1 for a wall that it refuses because no anchor level works, 2 for input
that it can't use, and 3 if the output couldn't be written.

## The input
Every level is a depth in metres below the top of the wall, with at most three decimal places, down to
1000 m. The ground behind the wall is level with its top.

| Name | Holds |
|-|-|
| `excavation_depth` | The depth of the floor in front of the wall |
| `layers` | From the top down: `name`, `bottom` (a depth), `unit_weight` (kN/m³) and `friction_angle` (degrees). Optional: `saturated_unit_weight` (no less than that, else the same), `cohesion` (kPa, else 0), and `ka` and `kp` (horizontal coefficients, else Rankine's) |
| `water` | Optional: the depths `behind` and `front`, and optionally `unit_weight` (from 9 to 13 kN/m³, else 9.81) |
| `loads` | Optional. Each has a `type`: `uniform` with `pressure` (kPa); `strip` with `pressure`, `distance` from the wall to its near edge and `width` (m); or `line` with `force` (kN/m) and `distance` |
| `anchor_depths` | The permitted anchor levels, all above the floor |
| `passive_factor` | The safety factor that divides the passive earth pressure, 1 or more |
| `embedment_factor` | Optional: multiplies the distance from the floor to each balance depth that the pile reaches, so 1.2 adds 20 percent. From 1 to 3, with at most three decimal places, else 1 |
| `least_pressure_gradient` | Optional: the least pressure in soil with cohesion, in kPa for each metre of depth. 0 or more, else 5 |
| `least_embedment` | Optional: the least length of pile below the floor, from 0 to 1000 m, else 1 |
| `length_increment` | Piles are ordered in multiples of this (m) |
| `sections` | `name`, `mass` (kg/m² of wall), `modulus` (cm³/m, at most 500 times the mass) and `allowable_stress` (MPa, at most 1000) |
| `cases` | Optional: up to 20 more [load cases](#load-cases) that the same wall has to stand in |

For undrained clay, give a friction angle of 0 and its shear strength as `cohesion`. Give total
weights and not buoyant ones, since the command takes off the water's weight itself. A layer that's
under water, on either side, is refused if it's lighter than the water. It's also refused if its
`unit_weight` is under 14 and it has no `saturated_unit_weight`. For a soil that's really that light,
such as peat, give both.

## Load cases
Don't run each set of conditions separately and take the worst figures, because the longest pile
changes the others' forces. List them as `cases`, and they share one anchor level, length and section.
[examples/quay_cases.json](examples/quay_cases.json) adds these to the quay:

    "cases": [
      {"name": "No loads", "loads": []},
      {"name": "No least pressure", "least_pressure_gradient": 0},
      {"name": "Low tide", "water": {"behind": 2.0, "front": 3.4}}
    ]

`tmp/main examples/quay_cases.json` prints [examples/quay_cases.txt](examples/quay_cases.txt). Low tide
moves the anchor down to 2 m, and this follows the design:

    CASES (forces are for the chosen anchor and pile)
    Case               Floor (m)  Length alone (m)  Force (kN)  Bending (kNm)  Governs
    Main                   7.000            11.000       149.3          232.0  length
    No loads               7.000            10.500       107.6          196.9
    No least pressure      7.000            11.000       149.3          232.0  length
    Low tide               7.000            11.000       159.5          257.7  length, force, bending

Then come the levels tried, and each case's conditions, checks and pressures.

The file's own conditions are the first case, `Main`. Each listed case has a `name` of its own, and may
give `excavation_depth`, `layers`, `water`, `loads`, `passive_factor`, `embedment_factor`,
`least_pressure_gradient` and `least_embedment`. What it leaves out is Main's, and what it gives
replaces Main's whole, except that water with no `unit_weight` keeps Main's. For a dry case of a wet
wall, put both levels below the soil.

## The method
The command uses free earth support, in which the wall turns about one row of horizontal anchors, and
the soil in front keeps its toe from kicking out.

1. Each millimetre of wall gets a pushing pressure and a resisting one. Pushing is active earth
   (never negative), plus strip and line loads, plus water behind, less water in front. Resisting is
   passive earth over the passive factor. Strip and line loads are elastic, doubled for a stiff wall.
   At no depth does cohesion take the active earth below the least pressure. That's the smaller of
   the gradient times the depth, less the water that counts, and the soil's active pressure without
   its cohesion, uniform loads included. Above the floor, the water that counts is the amount, if any,
   by which the pressure behind exceeds that in front. Below the floor, it's all the water behind.
2. For each anchor level, the balance depth is the first one below the floor where the resisting
   moment about the anchor catches up with the pushing one, having been less just above.
3. The distance from the floor to that depth is multiplied by the embedment factor, exactly. The pile
   goes that far below the floor, or the least embedment if that's more. Its length is rounded up to a
   whole increment and checked again. If the toe no longer holds, the pile grows by increments until
   it does. Below a weak layer the moments can balance again, and the factor applies to every balance
   depth at or above the toe. A level whose pile would leave the described soil is rejected.
4. The anchor force and bending are worked out at the first balance depth and at that length, with the
   resistance scaled down to just balance, and the larger of each is used.
5. Each level gets the lightest section that's strong enough, and the level that needs the least steel
   wins. That's its pile's length times its section's mass. Only each level's shortest pile is compared,
   even if a longer one would bend less and so weigh less. If no level works, the wall is refused.

With load cases, a level is rejected if any case would reject it alone. The pile is the shortest that's
as long as each case needs, is within every case's soil, and holds with that case's margin in every
case. Step 4 then uses each case's own first balance depth and that shared length, and the largest
force and bending are the level's.

## Warnings and limits
**Some failures aren't checked.**

- The command doesn't check seepage, piping, base heave, overall stability, deflection, corrosion, driving
  or the anchorage itself.
- Nothing warns of weak soil below the toe, and the pressure table stops at the toe. Nothing is promised
  of a pile that's driven deeper than ordered.
- A crack in clay gets no water above the level behind, beyond the least pressure, and the default
  gradient is about half that of a flooded crack.
- The embedment factor adds length, which isn't always strength: a toe that it takes into a weak layer
  may only just hold. "Resistance used" in CHECKS shows what's left.

**Some entries make the wall lighter than it should be.**

- A pumped pit's water level in front is its floor. A deeper level dries the soil in front, which makes
  the wall lighter.
- A case that only deepens the floor keeps Main's water in front, so water stands in the deeper pit. That's
  right for scour. For a pumped pit that's dug too deep, give the case its own `water` too.
- A line load that's nearer than 0.4 of the excavation depth is moved back to there, though CONDITIONS
  gives the distance as you entered it.
- The limits on weights, moduli and stresses are there to catch buoyant weights and wrong units, but
  they can't catch every such slip. A buoyant weight that's given as both weights, a modulus that's for a
  pair of piles and not a metre of wall, or a load in tonnes can still be accepted.

**Only the cases that you list are tried.**

- Cases aren't combined with each other, so a crane at low tide needs a case that has both.
- All of a case's loads act together, and one near the wall can shorten the pile, so add a case with
  `"loads": []`.
- The least pressure above a low anchor can also shorten the pile and lower the bending. To design for
  that too, add a case with `"least_pressure_gradient": 0`.

**A refusal doesn't always mean that the wall is too weak.**

- A mild case can refuse a wall, since every case has to suit the method. For example, stiff clay that
  stands by itself with a gradient of 0 is refused for "no net push".
- When a level "needs soil", a shorter pile without the margin may still hold, and describing deeper soil
  may not help.

Time and memory grow with the number of cases. slow/largest_cases.sh has 21 cases in 1000 m of soil with
100 anchor levels, and takes about two minutes and 2 GB, so `stet test` doesn't run it.

## What's proved, and what's only tested
The command reads your file, works out the pressures, designs the wall from them, and prints a report.
The design is proved to follow from the pressures, for every wall that gets an answer. The other three
stages are mostly only tested, so a slip in one of them could still give a wrong design. The proofs and
the tests both take the method above as given, and nothing has been compared with a published design.

`stet prove` checks the proofs, and `stet test --scripts` runs the tests.

### What's proved
**The pile is long enough, and no longer.** In every case, it's a whole number of increments, has the
least embedment, and stays within the described soil. Its toe holds, which means that the resisting moment
about the anchor is at least the pushing one, with no resistance counted above the floor. It reaches the
first depth where the moments balance, and goes below the floor by at least the embedment factor times the
embedment at each balance depth that it reaches. So the toe would also hold anywhere from its embedment
divided by the factor down to its full length. A factor of 1 adds nothing. No shorter pile with the same
anchor does all of that in every case.

**The anchor and the steel are strong enough.** The anchor force and the peak bending are those of a pile
in equilibrium, rounded up. The design has the largest of each, over every case, at the first balance depth
and at the ordered length. At both, the anchor never has to push, and the section isn't overstressed in
bending at any millimetre. No lighter section of yours is strong enough, and a level is only left without
a section when none is.

**The best anchor level is chosen.** Every level that you permit is tried, and no other. If the method has
a design at any of them, the wall isn't refused, and the level with the least steel wins. Ties between
levels, and between sections, are broken as [NOTES.md](NOTES.md#the-design) says. No listed case is left
out, and reordering the cases never changes the design, or whether the wall is refused.

**A level is only rejected for a true reason,** as [NOTES.md](NOTES.md#why-a-level-is-rejected) defines the
reasons, and the first case that rejects it is the one that's blamed. It only "needs soil" if no pile within
the described soil meets the rules above. If every pile that could be ordered kicks out in some case, that's
the reason given, unless an earlier case rejects the level. The water in front is only blamed if, at some
depth, it outweighs all that pushes from behind.

**Three things are proved about the other stages.**

- No accepted layer has a saturated weight below its unit weight. No accepted layer that's under water is
  lighter than the water, or has a unit weight under 14 and no saturated weight.
- Given the stress, Ka and the water pressures, the active earth pressure is never negative or below the
  least pressure of step 1. The least pressure never changes soil with no cohesion.
- The DESIGN block has the design's pile length, anchor depth and section name, and its force, bending and
  stress rounded up to a tenth. The depths that are chosen for the pressure table include every layer
  boundary that the pile reaches.

### What's only tested
**Reading the file** is tested by trying every name misspelled and null, and every named number repeated,
negative and of the wrong type. Weights on each side of their rules are tried in each layer, wet and dry.
Each modulus, stress and weight of water is tried in other units, and on both sides of its limit. Examples
check the limits on cases and on the embedment factor, the naming of the case at fault, and what a case
takes from Main.

**The pressures, and the units of force and moment,** are tested against hand calculations and a
separately written model. The model is compared with 1750 random walls, for the pressures at every
millimetre, the lengths, the forces and each reason for a rejection. Of those walls, 1200 have one case,
and 800 of these put boundaries exactly at the floor, the water levels, the anchor and the toe. Another 400
have up to four listed cases, which also tests what a case takes from Main. The last 150 have weak seams
that give several balance depths. Each group has walls with an embedment factor.

**The rest of the report, and the exit code,** are tested by running 1000 of those walls through the
command and reading back every printed figure. That covers the choice of the design to print, its two
distances from the floor, each row of the tables, and the lines after CHECKS. Worked walls are also
compared with their whole reports, in src/reports/, which checks the wording.

The input's ranges, overflow, and that no resistance is negative, are checked each time that the command runs.
