// The owner's worked walls that have load cases, each with all that the command should print for
// it.
import server/scenarios { CommandResult, run_command }
import ./main

const catalogue = """
  "sections": [
    \{"name": "S500", "mass": 70, "modulus": 500, "allowable_stress": 180},
    \{"name": "S1200", "mass": 97, "modulus": 1200, "allowable_stress": 180},
    \{"name": "S1800", "mass": 109, "modulus": 1800, "allowable_stress": 180},
    \{"name": "S2600", "mass": 147, "modulus": 2600, "allowable_stress": 180}]
  """

// `members` is all of the file but its sections.
pub fn expect_run(members: Str, expected: CommandResult, sections: Str = catalogue) {
  scenarios.run(main.main, autostart: false, () => {
    expect run_command("", input: "\{{members}, {sections}}") == expected
  })
}

test "the pile that scour needs carries more at low tide and under a crane" with scenarios {
  members = """
    "excavation_depth": 7, "anchor_depths": [1, 2], "passive_factor": 1.5,
    "length_increment": 0.5, "water": \{"behind": 2, "front": 3, "unit_weight": 10.04},
    "layers": [
      \{"name": "Fill", "bottom": 2.5, "unit_weight": 18, "friction_angle": 30,
        "saturated_unit_weight": 20},
      \{"name": "Silty clay", "bottom": 5.4, "unit_weight": 19, "friction_angle": 24,
        "cohesion": 5},
      \{"name": "Dense sand", "bottom": 20, "unit_weight": 19, "friction_angle": 36,
        "saturated_unit_weight": 21}],
    "loads": [
      \{"type": "uniform", "pressure": 10},
      \{"type": "strip", "pressure": 25, "distance": 3, "width": 2}],
    "cases": [
      \{"name": "Low tide", "water": \{"behind": 2, "front": 4.5}},
      \{"name": "Scour", "excavation_depth": 8.5, "loads": []},
      \{"name": "Crane", "loads": [\{"type": "uniform", "pressure": 30}, \{"type": "line",
        "force": 150, "distance": 3}], "passive_factor": 1.25}]
    """

  report = """
    DESIGN (for each metre of wall)
    Pile length   13.000 m, of which 4.500 m is below the floor
    Anchor        2.000 m below the top, 6.500 m above the floor
    Anchor force  267.4 kN
    Peak bending  436.8 kNm
    Section       S2600, 147 kg/m2, stressed to 168.0 of 180 MPa

    CASES (forces are for the chosen anchor and pile)
    Case      Floor (m)  Length alone (m)  Force (kN)  Bending (kNm)  Governs
    Main          7.000            11.000       168.8          311.6
    Low tide      7.000            12.000       209.6          436.8  bending
    Scour         8.500            13.000       138.4          331.1  length
    Crane         7.000            11.000       267.4          385.9  force

    ANCHOR LEVELS TRIED
    Depth (m)  Length (m)  Force (kN)  Bending (kNm)  Steel (kg)  Section
        1.000      13.000       240.6          537.6           -  no section is strong enough
        2.000      13.000       267.4          436.8      1911.0  S2600

    CASE Main

    CONDITIONS (depths are below the top of the wall)
    Excavation floor  7.000 m
    Water             at 2.000 m behind and 3.000 m in front, 10.04 kN/m3
    Surface loads     10 kPa everywhere; 25 kPa on a 2 m strip 3 m back
    Passive factor    1.5
    Least pressure    5 kPa for each metre of depth, in soil with cohesion
    Least embedment   1.000 m

    SOIL
    Layer       Bottom (m)     Ka     Kp
    Fill             2.500  0.333  3.000
    Silty clay       5.400  0.422  2.371
    Dense sand      20.000  0.260  3.852

    CHECKS (pushing and resisting moments are about the anchor)
                            At balance  As ordered
    Length (m)                  10.748      13.000
    Pushing moment (kNm)        1481.9      2572.8
    Resisting moment (kNm)      1482.3      4559.3
    Resistance used (%)          100.0        56.4
    Anchor force (kN)            146.9       168.8
    Peak bending (kNm)           222.5       311.6
    Depth of peak (m)            5.731       6.376

    PRESSURES (kPa; resisting is passive earth divided by the passive factor)
     Depth  Active  Strip,   Water     Water  Pushing  Resisting     Net  Layer       At
       (m)   earth    line  behind  in front
     0.000     3.3     0.0     0.0       0.0      3.3        0.0     3.3  Fill
     1.000     9.3     3.7     0.0       0.0     13.0        0.0    13.0  Fill
     2.000    15.3     5.2     0.0       0.0     20.5        0.0    20.5  Fill        anchor, water behind
     2.500    17.0     5.1     5.0       0.0     27.2        0.0    27.2  Fill        layer bottom
     2.500    15.0     5.1     5.0       0.0     25.2        0.0    25.2  Silty clay
     3.000    16.9     4.8    10.0       0.0     31.8        0.0    31.8  Silty clay  water in front
     4.000    20.7     3.9    20.1      10.0     34.6        0.0    34.6  Silty clay
     5.000    24.5     3.0    30.1      20.1     37.5        0.0    37.5  Silty clay
     5.400    26.0     2.6    34.1      24.1     38.6        0.0    38.6  Silty clay  layer bottom
     5.400    20.0     2.6    34.1      24.1     32.7        0.0    32.7  Dense sand
     6.000    21.7     2.2    40.2      30.1     33.9        0.0    33.9  Dense sand
     7.000    24.5     1.7    50.2      40.2     36.2        0.0    36.2  Dense sand  floor
     7.000    24.5     1.7    50.2      40.2     36.2        0.0    36.2  Dense sand  floor
     8.000    27.4     1.3    60.2      50.2     38.7       28.1    10.5  Dense sand
     9.000    30.2     1.0    70.3      60.2     41.2       56.3   -15.1  Dense sand
    10.000    33.1     0.8    80.3      70.3     43.9       84.4   -40.6  Dense sand
    10.748    35.2     0.6    87.8      77.8     45.9      105.5   -59.6  Dense sand  balance
    11.000    35.9     0.6    90.4      80.3     46.6      112.6   -66.0  Dense sand
    12.000    38.8     0.5   100.4      90.4     49.3      140.7   -91.4  Dense sand
    13.000    41.6     0.4   110.4     100.4     52.0      168.9  -116.8  Dense sand  toe

    CASE Low tide

    CONDITIONS (depths are below the top of the wall)
    Excavation floor  7.000 m
    Water             at 2.000 m behind and 4.500 m in front, 10.04 kN/m3
    Surface loads     10 kPa everywhere; 25 kPa on a 2 m strip 3 m back
    Passive factor    1.5
    Least pressure    5 kPa for each metre of depth, in soil with cohesion
    Least embedment   1.000 m

    SOIL
    Layer       Bottom (m)     Ka     Kp
    Fill             2.500  0.333  3.000
    Silty clay       5.400  0.422  2.371
    Dense sand      20.000  0.260  3.852

    CHECKS (pushing and resisting moments are about the anchor)
                            At balance  As ordered
    Length (m)                  11.777      13.000
    Pushing moment (kNm)        2628.0      3459.4
    Resisting moment (kNm)      2628.3      4559.3
    Resistance used (%)          100.0        75.9
    Anchor force (kN)            192.9       209.6
    Peak bending (kNm)           366.1       436.8
    Depth of peak (m)            6.064       6.401

    PRESSURES (kPa; resisting is passive earth divided by the passive factor)
     Depth  Active  Strip,   Water     Water  Pushing  Resisting     Net  Layer       At
       (m)   earth    line  behind  in front
     0.000     3.3     0.0     0.0       0.0      3.3        0.0     3.3  Fill
     1.000     9.3     3.7     0.0       0.0     13.0        0.0    13.0  Fill
     2.000    15.3     5.2     0.0       0.0     20.5        0.0    20.5  Fill        anchor, water behind
     2.500    17.0     5.1     5.0       0.0     27.2        0.0    27.2  Fill        layer bottom
     2.500    15.0     5.1     5.0       0.0     25.2        0.0    25.2  Silty clay
     3.000    16.9     4.8    10.0       0.0     31.8        0.0    31.8  Silty clay
     4.000    20.7     3.9    20.1       0.0     44.6        0.0    44.6  Silty clay
     4.500    22.6     3.4    25.1       0.0     51.1        0.0    51.1  Silty clay  water in front
     5.000    24.5     3.0    30.1       5.0     52.5        0.0    52.5  Silty clay
     5.400    26.0     2.6    34.1       9.0     53.7        0.0    53.7  Silty clay  layer bottom
     5.400    20.0     2.6    34.1       9.0     47.7        0.0    47.7  Dense sand
     6.000    21.7     2.2    40.2      15.1     49.0        0.0    49.0  Dense sand
     7.000    24.5     1.7    50.2      25.1     51.3        0.0    51.3  Dense sand  floor
     7.000    24.5     1.7    50.2      25.1     51.3        0.0    51.3  Dense sand  floor
     8.000    27.4     1.3    60.2      35.1     53.7       28.1    25.6  Dense sand
     9.000    30.2     1.0    70.3      45.2     56.3       56.3     0.0  Dense sand
    10.000    33.1     0.8    80.3      55.2     58.9       84.4   -25.5  Dense sand
    11.000    35.9     0.6    90.4      65.3     61.6      112.6   -51.0  Dense sand
    11.777    38.1     0.5    98.2      73.1     63.7      134.4   -70.7  Dense sand  balance
    12.000    38.8     0.5   100.4      75.3     64.3      140.7   -76.4  Dense sand
    13.000    41.6     0.4   110.4      85.3     67.1      168.9  -101.8  Dense sand  toe

    CASE Scour

    CONDITIONS (depths are below the top of the wall)
    Excavation floor  8.500 m
    Water             at 2.000 m behind and 3.000 m in front, 10.04 kN/m3
    Surface loads     none
    Passive factor    1.5
    Least pressure    5 kPa for each metre of depth, in soil with cohesion
    Least embedment   1.000 m

    SOIL
    Layer       Bottom (m)     Ka     Kp
    Fill             2.500  0.333  3.000
    Silty clay       5.400  0.422  2.371
    Dense sand      20.000  0.260  3.852

    CHECKS (pushing and resisting moments are about the anchor)
                            At balance  As ordered
    Length (m)                  12.533      13.000
    Pushing moment (kNm)        2102.8      2346.1
    Resisting moment (kNm)      2103.1      2707.1
    Resistance used (%)          100.0        86.7
    Anchor force (kN)            133.9       138.4
    Peak bending (kNm)           309.6       331.1
    Depth of peak (m)            6.735       6.878

    PRESSURES (kPa; resisting is passive earth divided by the passive factor)
     Depth  Active  Strip,   Water     Water  Pushing  Resisting    Net  Layer       At
       (m)   earth    line  behind  in front
     0.000     0.0     0.0     0.0       0.0      0.0        0.0    0.0  Fill
     1.000     6.0     0.0     0.0       0.0      6.0        0.0    6.0  Fill
     2.000    12.0     0.0     0.0       0.0     12.0        0.0   12.0  Fill        anchor, water behind
     2.500    13.7     0.0     5.0       0.0     18.7        0.0   18.7  Fill        layer bottom
     2.500    10.8     0.0     5.0       0.0     15.8        0.0   15.8  Silty clay
     3.000    12.7     0.0    10.0       0.0     22.7        0.0   22.7  Silty clay  water in front
     4.000    16.5     0.0    20.1      10.0     26.5        0.0   26.5  Silty clay
     5.000    20.2     0.0    30.1      20.1     30.3        0.0   30.3  Silty clay
     5.400    21.7     0.0    34.1      24.1     31.8        0.0   31.8  Silty clay  layer bottom
     5.400    17.4     0.0    34.1      24.1     27.4        0.0   27.4  Dense sand
     6.000    19.1     0.0    40.2      30.1     29.1        0.0   29.1  Dense sand
     7.000    21.9     0.0    50.2      40.2     32.0        0.0   32.0  Dense sand
     8.000    24.8     0.0    60.2      50.2     34.8        0.0   34.8  Dense sand
     8.500    26.2     0.0    65.3      55.2     36.2        0.0   36.2  Dense sand  floor
     8.500    26.2     0.0    65.3      55.2     36.2        0.0   36.2  Dense sand  floor
     9.000    27.6     0.0    70.3      60.2     37.7       14.1   23.6  Dense sand
    10.000    30.5     0.0    80.3      70.3     40.5       42.2   -1.7  Dense sand
    11.000    33.3     0.0    90.4      80.3     43.4       70.4  -27.0  Dense sand
    12.000    36.2     0.0   100.4      90.4     46.2       98.5  -52.3  Dense sand
    12.533    37.7     0.0   105.8      95.7     47.7      113.5  -65.8  Dense sand  balance
    13.000    39.0     0.0   110.4     100.4     49.0      126.6  -77.6  Dense sand  toe

    CASE Crane

    CONDITIONS (depths are below the top of the wall)
    Excavation floor  7.000 m
    Water             at 2.000 m behind and 3.000 m in front, 10.04 kN/m3
    Surface loads     30 kPa everywhere; 150 kN/m on a line 3 m back
    Passive factor    1.25
    Least pressure    5 kPa for each metre of depth, in soil with cohesion
    Least embedment   1.000 m

    SOIL
    Layer       Bottom (m)     Ka     Kp
    Fill             2.500  0.333  3.000
    Silty clay       5.400  0.422  2.371
    Dense sand      20.000  0.260  3.852

    CHECKS (pushing and resisting moments are about the anchor)
                            At balance  As ordered
    Length (m)                  10.705      13.000
    Pushing moment (kNm)        1731.1      2966.0
    Resisting moment (kNm)      1731.6      5471.2
    Resistance used (%)          100.0        54.2
    Anchor force (kN)            240.1       267.4
    Peak bending (kNm)           277.4       385.9
    Depth of peak (m)            5.656       6.305

    PRESSURES (kPa; resisting is passive earth divided by the passive factor)
     Depth  Active  Strip,   Water     Water  Pushing  Resisting     Net  Layer       At
       (m)   earth    line  behind  in front
     0.000    10.0     0.0     0.0       0.0     10.0        0.0    10.0  Fill
     1.000    16.0    17.2     0.0       0.0     33.2        0.0    33.2  Fill
     2.000    22.0    20.3     0.0       0.0     42.3        0.0    42.3  Fill        anchor, water behind
     2.500    23.7    18.5     5.0       0.0     47.2        0.0    47.2  Fill        layer bottom
     2.500    23.4    18.5     5.0       0.0     46.9        0.0    46.9  Silty clay
     3.000    25.3    15.9    10.0       0.0     51.3        0.0    51.3  Silty clay  water in front
     4.000    29.1    11.0    20.1      10.0     50.1        0.0    50.1  Silty clay
     5.000    32.9     7.4    30.1      20.1     50.4        0.0    50.4  Silty clay
     5.400    34.4     6.4    34.1      24.1     50.8        0.0    50.8  Silty clay  layer bottom
     5.400    25.2     6.4    34.1      24.1     41.6        0.0    41.6  Dense sand
     6.000    26.9     5.1    40.2      30.1     42.0        0.0    42.0  Dense sand
     7.000    29.7     3.6    50.2      40.2     43.3        0.0    43.3  Dense sand  floor
     7.000    29.7     3.6    50.2      40.2     43.3        0.0    43.3  Dense sand  floor
     8.000    32.6     2.6    60.2      50.2     45.2       33.8    11.4  Dense sand
     9.000    35.4     1.9    70.3      60.2     47.4       67.5   -20.2  Dense sand
    10.000    38.3     1.4    80.3      70.3     49.7      101.3   -51.6  Dense sand
    10.705    40.3     1.2    87.4      77.4     51.5      125.1   -73.6  Dense sand  balance
    11.000    41.1     1.1    90.4      80.3     52.3      135.1   -82.8  Dense sand
    12.000    44.0     0.9   100.4      90.4     54.9      168.9  -114.0  Dense sand
    13.000    46.8     0.7   110.4     100.4     57.5      202.6  -145.1  Dense sand  toe

    """

  expect_run(members, CommandResult { exit_code: 0, stdout: report })
}

test "clay that has drained governs everything" with scenarios {
  members = """
    "excavation_depth": 6, "anchor_depths": [0, 1.5], "passive_factor": 1.5,
    "length_increment": 0.5,
    "layers": [
      \{"name": "Clay", "bottom": 20, "unit_weight": 19, "friction_angle": 0, "cohesion": 46}],
    "cases": [
      \{"name": "Long term", "layers": [\{"name": "Softened clay", "bottom": 7.3,
        "unit_weight": 19, "friction_angle": 22}, \{"name": "Drained clay", "bottom": 10.7,
        "unit_weight": 19, "friction_angle": 25, "cohesion": 2}]}]
    """

  report = """
    DESIGN (for each metre of wall)
    Pile length   10.500 m, of which 4.500 m is below the floor
    Anchor        1.500 m below the top, 4.500 m above the floor
    Anchor force  127.6 kN
    Peak bending  270.7 kNm
    Section       S1800, 109 kg/m2, stressed to 150.4 of 180 MPa

    CASES (forces are for the chosen anchor and pile)
    Case       Floor (m)  Length alone (m)  Force (kN)  Bending (kNm)  Governs
    Main           6.000             7.500        47.9           67.8
    Long term      6.000            10.500       127.6          270.7  length, force, bending

    ANCHOR LEVELS TRIED
    Depth (m)  Length (m)  Force (kN)  Bending (kNm)  Steel (kg)  Section
        0.000           -           -              -           -  Long term: needs soil below the deepest described layer
        1.500      10.500       127.6          270.7      1144.5  S1800

    CASE Main

    CONDITIONS (depths are below the top of the wall)
    Excavation floor  6.000 m
    Water             none
    Surface loads     none
    Passive factor    1.5
    Least pressure    5 kPa for each metre of depth, in soil with cohesion
    Least embedment   1.000 m

    SOIL
    Layer  Bottom (m)     Ka     Kp
    Clay       20.000  1.000  1.000

    CHECKS (pushing and resisting moments are about the anchor)
                            At balance  As ordered
    Length (m)                   7.307      10.500
    Pushing moment (kNm)         471.1      2346.8
    Resisting moment (kNm)       471.2      2824.9
    Resistance used (%)          100.0        83.1
    Anchor force (kN)             46.4        47.9
    Peak bending (kNm)            63.5        67.8
    Depth of peak (m)            4.304       4.374

    PRESSURES (kPa; resisting is passive earth divided by the passive factor)
     Depth  Active  Strip,   Water     Water  Pushing  Resisting    Net  Layer  At
       (m)   earth    line  behind  in front
     0.000     0.0     0.0     0.0       0.0      0.0        0.0    0.0  Clay
     1.000     5.0     0.0     0.0       0.0      5.0        0.0    5.0  Clay
     1.500     7.5     0.0     0.0       0.0      7.5        0.0    7.5  Clay   anchor
     2.000    10.0     0.0     0.0       0.0     10.0        0.0   10.0  Clay
     3.000    15.0     0.0     0.0       0.0     15.0        0.0   15.0  Clay
     4.000    20.0     0.0     0.0       0.0     20.0        0.0   20.0  Clay
     5.000    25.0     0.0     0.0       0.0     25.0        0.0   25.0  Clay
     6.000    30.0     0.0     0.0       0.0     30.0        0.0   30.0  Clay   floor
     6.000    30.0     0.0     0.0       0.0     30.0       61.3  -31.3  Clay   floor
     7.000    41.0     0.0     0.0       0.0     41.0       74.0  -33.0  Clay
     7.307    46.8     0.0     0.0       0.0     46.8       77.9  -31.1  Clay   balance
     8.000    60.0     0.0     0.0       0.0     60.0       86.7  -26.7  Clay
     9.000    79.0     0.0     0.0       0.0     79.0       99.3  -20.3  Clay
    10.000    98.0     0.0     0.0       0.0     98.0      112.0  -14.0  Clay
    10.500   107.5     0.0     0.0       0.0    107.5      118.3  -10.8  Clay   toe

    CASE Long term

    CONDITIONS (depths are below the top of the wall)
    Excavation floor  6.000 m
    Water             none
    Surface loads     none
    Passive factor    1.5
    Least pressure    5 kPa for each metre of depth, in soil with cohesion
    Least embedment   1.000 m

    SOIL
    Layer          Bottom (m)     Ka     Kp
    Softened clay       7.300  0.455  2.198
    Drained clay       10.700  0.406  2.464

    CHECKS (pushing and resisting moments are about the anchor)
                            At balance  As ordered
    Length (m)                  10.339      10.500
    Pushing moment (kNm)        2249.6      2361.3
    Resisting moment (kNm)      2249.7      2453.8
    Resistance used (%)          100.0        96.2
    Anchor force (kN)            125.7       127.6
    Peak bending (kNm)           263.1       270.7
    Depth of peak (m)            5.391       5.432

    PRESSURES (kPa; resisting is passive earth divided by the passive factor)
     Depth  Active  Strip,   Water     Water  Pushing  Resisting    Net  Layer          At
       (m)   earth    line  behind  in front
     0.000     0.0     0.0     0.0       0.0      0.0        0.0    0.0  Softened clay
     1.000     8.6     0.0     0.0       0.0      8.6        0.0    8.6  Softened clay
     1.500    13.0     0.0     0.0       0.0     13.0        0.0   13.0  Softened clay  anchor
     2.000    17.3     0.0     0.0       0.0     17.3        0.0   17.3  Softened clay
     3.000    25.9     0.0     0.0       0.0     25.9        0.0   25.9  Softened clay
     4.000    34.6     0.0     0.0       0.0     34.6        0.0   34.6  Softened clay
     5.000    43.2     0.0     0.0       0.0     43.2        0.0   43.2  Softened clay
     6.000    51.9     0.0     0.0       0.0     51.9        0.0   51.9  Softened clay  floor
     6.000    51.9     0.0     0.0       0.0     51.9        0.0   51.9  Softened clay  floor
     7.000    60.5     0.0     0.0       0.0     60.5       27.8   32.7  Softened clay
     7.300    63.1     0.0     0.0       0.0     63.1       36.2   26.9  Softened clay  layer bottom
     7.300    53.7     0.0     0.0       0.0     53.7       44.8    9.0  Drained clay
     8.000    59.1     0.0     0.0       0.0     59.1       66.6   -7.5  Drained clay
     9.000    66.9     0.0     0.0       0.0     66.9       97.8  -31.0  Drained clay
    10.000    74.6     0.0     0.0       0.0     74.6      129.0  -54.5  Drained clay
    10.339    77.2     0.0     0.0       0.0     77.2      139.6  -62.4  Drained clay   balance
    10.500    78.4     0.0     0.0       0.0     78.4      144.6  -66.2  Drained clay   toe

    """

  expect_run(members, CommandResult { exit_code: 0, stdout: report })
}

test "no case governs the length if one kicks out at another's" with scenarios {
  members = """
    "excavation_depth": 6, "anchor_depths": [1], "passive_factor": 1.5, "length_increment": 0.5,
    "least_embedment": 0.5,
    "layers": [
      \{"name": "Sand", "bottom": 6, "unit_weight": 18, "friction_angle": 30},
      \{"name": "Crust", "bottom": 6.8, "unit_weight": 20, "friction_angle": 0,
        "cohesion": 100},
      \{"name": "Soft clay", "bottom": 8.2, "unit_weight": 16, "friction_angle": 0,
        "cohesion": 12},
      \{"name": "Gravel", "bottom": 20, "unit_weight": 20, "friction_angle": 39}],
    "cases": [
      \{"name": "Flooded", "water": \{"behind": 6, "front": 3, "unit_weight": 9.8},
        "least_embedment": 2}]
    """

  report = """
    DESIGN (for each metre of wall)
    Pile length   9.000 m, of which 3.000 m is below the floor
    Anchor        1.000 m below the top, 5.000 m above the floor
    Anchor force  57.6 kN
    Peak bending  110.6 kNm
    Section       S1200, 97 kg/m2, stressed to 92.2 of 180 MPa

    CASES (forces are for the chosen anchor and pile)
    Case     Floor (m)  Length alone (m)  Force (kN)  Bending (kNm)  Governs
    Main         6.000             7.000        57.6          110.6  force, bending
    Flooded      6.000             8.000        35.1           44.9
    No shorter pile holds with enough embedment in every case.

    ANCHOR LEVELS TRIED
    Depth (m)  Length (m)  Force (kN)  Bending (kNm)  Steel (kg)  Section
        1.000       9.000        57.6          110.6       873.0  S1200

    CASE Main

    CONDITIONS (depths are below the top of the wall)
    Excavation floor  6.000 m
    Water             none
    Surface loads     none
    Passive factor    1.5
    Least pressure    5 kPa for each metre of depth, in soil with cohesion
    Least embedment   0.500 m

    SOIL
    Layer      Bottom (m)     Ka     Kp
    Sand            6.000  0.333  3.000
    Crust           6.800  1.000  1.000
    Soft clay       8.200  1.000  1.000
    Gravel         20.000  0.228  4.395

    CHECKS (pushing and resisting moments are about the anchor)
                            At balance  As ordered
    Length (m)                   6.580       9.000
    Pushing moment (kNm)         420.6      1691.8
    Resisting moment (kNm)       421.2      1741.8
    Resistance used (%)           99.9        97.1
    Anchor force (kN)             46.8        57.6
    Peak bending (kNm)            76.4       110.6
    Depth of peak (m)            3.949       4.381

    PRESSURES (kPa; resisting is passive earth divided by the passive factor)
    Depth  Active  Strip,   Water     Water  Pushing  Resisting     Net  Layer      At
      (m)   earth    line  behind  in front
    0.000     0.0     0.0     0.0       0.0      0.0        0.0     0.0  Sand
    1.000     6.0     0.0     0.0       0.0      6.0        0.0     6.0  Sand       anchor
    2.000    12.0     0.0     0.0       0.0     12.0        0.0    12.0  Sand
    3.000    18.0     0.0     0.0       0.0     18.0        0.0    18.0  Sand
    4.000    24.0     0.0     0.0       0.0     24.0        0.0    24.0  Sand
    5.000    30.0     0.0     0.0       0.0     30.0        0.0    30.0  Sand
    6.000    36.0     0.0     0.0       0.0     36.0        0.0    36.0  Sand       layer bottom, floor
    6.000    30.0     0.0     0.0       0.0     30.0      133.3  -103.3  Crust      floor
    6.580    32.9     0.0     0.0       0.0     32.9      141.1  -108.2  Crust      balance
    6.800    34.0     0.0     0.0       0.0     34.0      144.0  -110.0  Crust      layer bottom
    6.800   100.0     0.0     0.0       0.0    100.0       26.7    73.3  Soft clay
    7.000   103.2     0.0     0.0       0.0    103.2       28.8    74.4  Soft clay
    8.000   119.2     0.0     0.0       0.0    119.2       39.5    79.7  Soft clay
    8.200   122.4     0.0     0.0       0.0    122.4       41.6    80.8  Soft clay  layer bottom
    8.200    33.3     0.0     0.0       0.0     33.3      112.5   -79.2  Gravel
    9.000    36.9     0.0     0.0       0.0     36.9      159.4  -122.5  Gravel     toe

    CASE Flooded

    CONDITIONS (depths are below the top of the wall)
    Excavation floor  6.000 m
    Water             at 6.000 m behind and 3.000 m in front, 9.8 kN/m3
    Surface loads     none
    Passive factor    1.5
    Least pressure    5 kPa for each metre of depth, in soil with cohesion
    Least embedment   2.000 m

    SOIL
    Layer      Bottom (m)     Ka     Kp
    Sand            6.000  0.333  3.000
    Crust           6.800  1.000  1.000
    Soft clay       8.200  1.000  1.000
    Gravel         20.000  0.228  4.395

    CHECKS (pushing and resisting moments are about the anchor)
                            At balance  As ordered
    Length (m)                   6.216       9.000
    Pushing moment (kNm)         147.7       753.4
    Resisting moment (kNm)       147.9      1184.4
    Resistance used (%)           99.8        63.6
    Anchor force (kN)             35.1        34.7
    Peak bending (kNm)            44.9        44.0
    Depth of peak (m)            3.468       3.445
    The least embedment needs a pile of 8.000 m.

    PRESSURES (kPa; resisting is passive earth divided by the passive factor)
    Depth  Active  Strip,   Water     Water  Pushing  Resisting     Net  Layer      At
      (m)   earth    line  behind  in front
    0.000     0.0     0.0     0.0       0.0      0.0        0.0     0.0  Sand
    1.000     6.0     0.0     0.0       0.0      6.0        0.0     6.0  Sand       anchor
    2.000    12.0     0.0     0.0       0.0     12.0        0.0    12.0  Sand
    3.000    18.0     0.0     0.0       0.0     18.0        0.0    18.0  Sand       water in front
    4.000    24.0     0.0     0.0       9.8     14.2        0.0    14.2  Sand
    5.000    30.0     0.0     0.0      19.6     10.4        0.0    10.4  Sand
    6.000    36.0     0.0     0.0      29.4      6.6        0.0     6.6  Sand       layer bottom, water behind, floor
    6.000    30.0     0.0     0.0      29.4      0.6      133.3  -132.7  Crust      water behind, floor
    6.216    29.0     0.0     2.1      31.5     -0.4      134.8  -135.2  Crust      balance
    6.800    26.2     0.0     7.8      37.2     -3.2      138.8  -142.0  Crust      layer bottom
    6.800    92.2     0.0     7.8      37.2     62.8       21.4    41.3  Soft clay
    7.000    93.4     0.0     9.8      39.2     64.0       22.3    41.7  Soft clay
    8.000    99.6     0.0    19.6      49.0     70.2       26.4    43.8  Soft clay
    8.200   100.8     0.0    21.6      51.0     71.4       27.2    44.2  Soft clay  layer bottom
    8.200    28.4     0.0    21.6      51.0     -1.0       49.3   -50.3  Gravel
    9.000    30.3     0.0    29.4      58.8      0.9       73.3   -72.4  Gravel     toe

    """

  expect_run(members, CommandResult { exit_code: 0, stdout: report })
}

test "a case with no least pressure can be the worse one" with scenarios {
  members = """
    "excavation_depth": 5, "anchor_depths": [2.9], "passive_factor": 1.5,
    "length_increment": 0.1,
    "layers": [
      \{"name": "Silt", "bottom": 4, "unit_weight": 18, "friction_angle": 20, "cohesion": 8},
      \{"name": "Sand", "bottom": 20, "unit_weight": 18, "friction_angle": 27}],
    "cases": [
      \{"name": "No cracks", "least_pressure_gradient": 0}]
    """

  report = """
    DESIGN (for each metre of wall)
    Pile length   7.800 m, of which 2.800 m is below the floor
    Anchor        2.900 m below the top, 2.100 m above the floor
    Anchor force  73.3 kN
    Peak bending  49.7 kNm
    Section       S500, 70 kg/m2, stressed to 99.3 of 180 MPa

    CASES (forces are for the chosen anchor and pile)
    Case       Floor (m)  Length alone (m)  Force (kN)  Bending (kNm)  Governs
    Main           5.000             7.700        73.3           43.0  force
    No cracks      5.000             7.800        60.5           49.7  length, bending

    ANCHOR LEVELS TRIED
    Depth (m)  Length (m)  Force (kN)  Bending (kNm)  Steel (kg)  Section
        2.900       7.800        73.3           49.7       546.0  S500

    CASE Main

    CONDITIONS (depths are below the top of the wall)
    Excavation floor  5.000 m
    Water             none
    Surface loads     none
    Passive factor    1.5
    Least pressure    5 kPa for each metre of depth, in soil with cohesion
    Least embedment   1.000 m

    SOIL
    Layer  Bottom (m)     Ka     Kp
    Silt        4.000  0.490  2.040
    Sand       20.000  0.376  2.663

    CHECKS (pushing and resisting moments are about the anchor)
                            At balance  As ordered
    Length (m)                   7.689       7.800
    Pushing moment (kNm)         449.7       477.8
    Resisting moment (kNm)       449.7       496.9
    Resistance used (%)          100.0        96.2
    Anchor force (kN)             72.5        73.3
    Peak bending (kNm)            41.1        43.0
    Depth of peak (m)            4.994       5.020

    PRESSURES (kPa; resisting is passive earth divided by the passive factor)
    Depth  Active  Strip,   Water     Water  Pushing  Resisting    Net  Layer  At
      (m)   earth    line  behind  in front
    0.000     0.0     0.0     0.0       0.0      0.0        0.0    0.0  Silt
    1.000     5.0     0.0     0.0       0.0      5.0        0.0    5.0  Silt
    2.000    10.0     0.0     0.0       0.0     10.0        0.0   10.0  Silt
    2.900    14.5     0.0     0.0       0.0     14.5        0.0   14.5  Silt   anchor
    3.000    15.3     0.0     0.0       0.0     15.3        0.0   15.3  Silt
    4.000    24.1     0.0     0.0       0.0     24.1        0.0   24.1  Silt   layer bottom
    4.000    27.0     0.0     0.0       0.0     27.0        0.0   27.0  Sand
    5.000    33.8     0.0     0.0       0.0     33.8        0.0   33.8  Sand   floor
    5.000    33.8     0.0     0.0       0.0     33.8        0.0   33.8  Sand   floor
    6.000    40.6     0.0     0.0       0.0     40.6       32.0    8.6  Sand
    7.000    47.3     0.0     0.0       0.0     47.3       63.9  -16.6  Sand
    7.689    52.0     0.0     0.0       0.0     52.0       85.9  -34.0  Sand   balance
    7.800    52.7     0.0     0.0       0.0     52.7       89.5  -36.8  Sand   toe

    CASE No cracks

    CONDITIONS (depths are below the top of the wall)
    Excavation floor  5.000 m
    Water             none
    Surface loads     none
    Passive factor    1.5
    Least pressure    0 kPa for each metre of depth, in soil with cohesion
    Least embedment   1.000 m

    SOIL
    Layer  Bottom (m)     Ka     Kp
    Silt        4.000  0.490  2.040
    Sand       20.000  0.376  2.663

    CHECKS (pushing and resisting moments are about the anchor)
                            At balance  As ordered
    Length (m)                   7.772       7.800
    Pushing moment (kNm)         484.6       491.8
    Resisting moment (kNm)       484.7       496.9
    Resistance used (%)          100.0        99.0
    Anchor force (kN)             60.3        60.5
    Peak bending (kNm)            49.2        49.7
    Depth of peak (m)            4.908       4.915

    PRESSURES (kPa; resisting is passive earth divided by the passive factor)
    Depth  Active  Strip,   Water     Water  Pushing  Resisting    Net  Layer  At
      (m)   earth    line  behind  in front
    0.000     0.0     0.0     0.0       0.0      0.0        0.0    0.0  Silt
    1.000     0.0     0.0     0.0       0.0      0.0        0.0    0.0  Silt
    2.000     6.4     0.0     0.0       0.0      6.4        0.0    6.4  Silt
    2.900    14.4     0.0     0.0       0.0     14.4        0.0   14.4  Silt   anchor
    3.000    15.3     0.0     0.0       0.0     15.3        0.0   15.3  Silt
    4.000    24.1     0.0     0.0       0.0     24.1        0.0   24.1  Silt   layer bottom
    4.000    27.0     0.0     0.0       0.0     27.0        0.0   27.0  Sand
    5.000    33.8     0.0     0.0       0.0     33.8        0.0   33.8  Sand   floor
    5.000    33.8     0.0     0.0       0.0     33.8        0.0   33.8  Sand   floor
    6.000    40.6     0.0     0.0       0.0     40.6       32.0    8.6  Sand
    7.000    47.3     0.0     0.0       0.0     47.3       63.9  -16.6  Sand
    7.772    52.5     0.0     0.0       0.0     52.5       88.6  -36.0  Sand   balance
    7.800    52.7     0.0     0.0       0.0     52.7       89.5  -36.8  Sand   toe

    """

  expect_run(members, CommandResult { exit_code: 0, stdout: report })
}
