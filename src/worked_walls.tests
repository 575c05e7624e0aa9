// The owner's worked walls, each with all that the command should print for it.
import server/scenarios { CommandResult, run_command }
import ./main

fn with_tool(scene: fn()) { scenarios.run(main.main, autostart: false, scene) }

// A 6 m cut with one anchor level and four sections. `more` is put among the wall's names.
fn six_metre_cut(layers: [Str], more: Str = "", anchor: F64 = 1.0, increment: F64 = 0.5) -> Text {
  """
    \{"excavation_depth": 6, "layers": [{layers.join(", ")}], "anchor_depths": [{anchor}], {more}
    "passive_factor": 1.5, "length_increment": {increment}, "sections": [
    \{"name": "S500", "mass": 70, "modulus": 500, "allowable_stress": 180},
    \{"name": "S1200", "mass": 97, "modulus": 1200, "allowable_stress": 180},
    \{"name": "S1800", "mass": 109, "modulus": 1800, "allowable_stress": 180},
    \{"name": "S2600", "mass": 147, "modulus": 2600, "allowable_stress": 180}]}
    """
}

const stiff_clay =
  `{"name": "Clay", "bottom": 20, "unit_weight": 19, "friction_angle": 0, "cohesion": 46}`

const sand_to_the_floor = `{"name": "Sand", "bottom": 6, "unit_weight": 18, "friction_angle": 30}`

fn expect_design(input: Str, report: Str) {
  with_tool(() => {
    expect run_command("", input: input) == CommandResult { exit_code: 0, stdout: report }
  })
}

test "the report says when the least embedment sets the length" with scenarios {
  input = six_metre_cut(
    [
      sand_to_the_floor,
      `{"name": "Stiff clay", "bottom": 20, "unit_weight": 20, "friction_angle": 0, "cohesion": 150}`,
    ],
    anchor: 3.5,
    increment: 0.25,
  )
  report = """
    DESIGN (for each metre of wall)
    Pile length   7.000 m, of which 1.000 m is below the floor
    Anchor        3.500 m below the top, 2.500 m above the floor
    Anchor force  90.0 kN
    Peak bending  42.9 kNm
    Section       S500, 70 kg/m2, stressed to 85.8 of 180 MPa

    CONDITIONS (depths are below the top of the wall)
    Excavation floor  6.000 m
    Water             none
    Surface loads     none
    Passive factor    1.5
    Least pressure    5 kPa for each metre of depth, in soil with cohesion
    Least embedment   1.000 m

    SOIL
    Layer       Bottom (m)     Ka     Kp
    Sand             6.000  0.333  3.000
    Stiff clay      20.000  1.000  1.000

    ANCHOR LEVELS TRIED
    Depth (m)  Length (m)  Force (kN)  Bending (kNm)  Steel (kg)  Section
        3.500       7.000        90.0           42.9       490.0  S500

    CHECKS (pushing and resisting moments are about the anchor)
                            At balance  As ordered
    Length (m)                   6.124       7.000
    Pushing moment (kNm)          63.6       151.9
    Resisting moment (kNm)        63.8       621.1
    Resistance used (%)           99.7        24.5
    Anchor force (kN)             87.0        90.0
    Peak bending (kNm)            42.9        42.9
    Depth of peak (m)            3.500       3.500
    The least embedment needs a pile of 7.000 m.

    PRESSURES (kPa; resisting is passive earth divided by the passive factor)
    Depth  Active  Strip,   Water     Water  Pushing  Resisting     Net  Layer       At
      (m)   earth    line  behind  in front
    0.000     0.0     0.0     0.0       0.0      0.0        0.0     0.0  Sand
    1.000     6.0     0.0     0.0       0.0      6.0        0.0     6.0  Sand
    2.000    12.0     0.0     0.0       0.0     12.0        0.0    12.0  Sand
    3.000    18.0     0.0     0.0       0.0     18.0        0.0    18.0  Sand
    3.500    21.0     0.0     0.0       0.0     21.0        0.0    21.0  Sand        anchor
    4.000    24.0     0.0     0.0       0.0     24.0        0.0    24.0  Sand
    5.000    30.0     0.0     0.0       0.0     30.0        0.0    30.0  Sand
    6.000    36.0     0.0     0.0       0.0     36.0        0.0    36.0  Sand        layer bottom, floor
    6.000    30.0     0.0     0.0       0.0     30.0      200.0  -170.0  Stiff clay  floor
    6.124    30.6     0.0     0.0       0.0     30.6      201.7  -171.0  Stiff clay  balance
    7.000    35.0     0.0     0.0       0.0     35.0      213.3  -178.3  Stiff clay  toe

    """

  expect_design(input, report)
}

test "a pile that kicks out at the least embedment is made longer" with scenarios {
  input = six_metre_cut(
    [
      sand_to_the_floor,
      `{"name": "Crust", "bottom": 6.8, "unit_weight": 20, "friction_angle": 0, "cohesion": 90}`,
      `{"name": "Soft clay", "bottom": 8.2, "unit_weight": 16, "friction_angle": 0, "cohesion": 12}`,
      `{"name": "Gravel", "bottom": 20, "unit_weight": 20, "friction_angle": 38}`,
    ],
    `"least_embedment": 1.7,`,
  )
  report = """
    DESIGN (for each metre of wall)
    Pile length   9.500 m, of which 3.500 m is below the floor
    Anchor        1.000 m below the top, 5.000 m above the floor
    Anchor force  70.7 kN
    Peak bending  158.0 kNm
    Section       S1200, 97 kg/m2, stressed to 131.7 of 180 MPa

    CONDITIONS (depths are below the top of the wall)
    Excavation floor  6.000 m
    Water             none
    Surface loads     none
    Passive factor    1.5
    Least pressure    5 kPa for each metre of depth, in soil with cohesion
    Least embedment   1.700 m

    SOIL
    Layer      Bottom (m)     Ka     Kp
    Sand            6.000  0.333  3.000
    Crust           6.800  1.000  1.000
    Soft clay       8.200  1.000  1.000
    Gravel         20.000  0.238  4.204

    ANCHOR LEVELS TRIED
    Depth (m)  Length (m)  Force (kN)  Bending (kNm)  Steel (kg)  Section
        1.000       9.500        70.7          158.0       921.5  S1200

    CHECKS (pushing and resisting moments are about the anchor)
                            At balance  As ordered
    Length (m)                   6.656       9.500
    Pushing moment (kNm)         434.7      1865.9
    Resisting moment (kNm)       435.0      2335.3
    Resistance used (%)           99.9        79.9
    Anchor force (kN)             47.3        70.7
    Peak bending (kNm)            77.7       158.0
    Depth of peak (m)            3.968       4.853
    The least embedment needs a pile of 8.000 m.
    Rounded up to 8.000 m, the toe didn't hold, so the pile was made longer.

    PRESSURES (kPa; resisting is passive earth divided by the passive factor)
    Depth  Active  Strip,   Water     Water  Pushing  Resisting     Net  Layer      At
      (m)   earth    line  behind  in front
    0.000     0.0     0.0     0.0       0.0      0.0        0.0     0.0  Sand
    1.000     6.0     0.0     0.0       0.0      6.0        0.0     6.0  Sand       anchor
    2.000    12.0     0.0     0.0       0.0     12.0        0.0    12.0  Sand
    3.000    18.0     0.0     0.0       0.0     18.0        0.0    18.0  Sand
    4.000    24.0     0.0     0.0       0.0     24.0        0.0    24.0  Sand
    5.000    30.0     0.0     0.0       0.0     30.0        0.0    30.0  Sand
    6.000    36.0     0.0     0.0       0.0     36.0        0.0    36.0  Sand       layer bottom, floor
    6.000    30.0     0.0     0.0       0.0     30.0      120.0   -90.0  Crust      floor
    6.656    33.3     0.0     0.0       0.0     33.3      128.7   -95.5  Crust      balance
    6.800    34.0     0.0     0.0       0.0     34.0      130.7   -96.7  Crust      layer bottom
    6.800   100.0     0.0     0.0       0.0    100.0       26.7    73.3  Soft clay
    7.000   103.2     0.0     0.0       0.0    103.2       28.8    74.4  Soft clay
    8.000   119.2     0.0     0.0       0.0    119.2       39.5    79.7  Soft clay
    8.200   122.4     0.0     0.0       0.0    122.4       41.6    80.8  Soft clay  layer bottom
    8.200    34.8     0.0     0.0       0.0     34.8      107.6   -72.8  Gravel
    9.000    38.6     0.0     0.0       0.0     38.6      152.5  -113.8  Gravel
    9.500    41.0     0.0     0.0       0.0     41.0      180.5  -139.5  Gravel     toe

    """

  expect_design(input, report)
}

test "a wall with no room for the least embedment is refused" with scenarios {
  input = six_metre_cut(
    [
      sand_to_the_floor,
      `{"name": "Stiff clay", "bottom": 7.4, "unit_weight": 20, "friction_angle": 0, "cohesion": 150}`,
    ],
    `"least_embedment": 1.2,`,
  )
  report = """
    CONDITIONS (depths are below the top of the wall)
    Excavation floor  6.000 m
    Water             none
    Surface loads     none
    Passive factor    1.5
    Least pressure    5 kPa for each metre of depth, in soil with cohesion
    Least embedment   1.200 m

    SOIL
    Layer       Bottom (m)     Ka     Kp
    Sand             6.000  0.333  3.000
    Stiff clay       7.400  1.000  1.000

    ANCHOR LEVELS TRIED
    Depth (m)  Length (m)  Force (kN)  Bending (kNm)  Steel (kg)  Section
        1.000           -           -              -           -  needs soil below the deepest described layer

    """

  stderr = "sheetpile: the wall is refused: needs soil below the deepest described layer\n"
  with_tool(() => {
    expect run_command("", input: input) == CommandResult { exit_code: 1, stdout: report, stderr }
  })
}
