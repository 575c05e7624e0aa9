// The owner's worked walls that have an embedment factor, each with all that the command should
// print for it.
import server/scenarios { CommandResult }
import ./worked_cases { expect_run }

test "the quay's levels are compared with 40 percent more embedment" with scenarios {
  members = """
    "excavation_depth": 7, "layers": [\{"name": "Fill", "bottom": 2.5, "unit_weight": 18,
    "friction_angle": 30, "saturated_unit_weight": 20}, \{"name": "Silty clay", "bottom": 5.4,
    "unit_weight": 19, "friction_angle": 24, "cohesion": 5}, \{"name": "Dense sand",
    "bottom": 20, "unit_weight": 19, "friction_angle": 36, "saturated_unit_weight": 21}],
    "anchor_depths": [1, 2], "passive_factor": 1, "length_increment": 0.5,
    "water": \{"behind": 2, "front": 3, "unit_weight": 10.04}, "loads": [\{"type": "uniform",
    "pressure": 10}, \{"type": "strip", "pressure": 25, "distance": 3, "width": 2}],
    "embedment_factor": 1.4
    """

  report = """
    DESIGN (for each metre of wall)
    Pile length   11.000 m, of which 4.000 m is below the floor
    Anchor        2.000 m below the top, 5.000 m above the floor
    Anchor force  149.4 kN
    Peak bending  231.9 kNm
    Section       S1800, 109 kg/m2, stressed to 128.9 of 180 MPa

    CONDITIONS (depths are below the top of the wall)
    Excavation floor  7.000 m
    Water             at 2.000 m behind and 3.000 m in front, 10.04 kN/m3
    Surface loads     10 kPa everywhere; 25 kPa on a 2 m strip 3 m back
    Passive factor    1
    Embedment factor  1.4
    Least pressure    5 kPa for each metre of depth, in soil with cohesion
    Least embedment   1.000 m

    SOIL
    Layer       Bottom (m)     Ka     Kp
    Fill             2.500  0.333  3.000
    Silty clay       5.400  0.422  2.371
    Dense sand      20.000  0.260  3.852

    ANCHOR LEVELS TRIED
    Depth (m)  Length (m)  Force (kN)  Bending (kNm)  Steel (kg)  Section
        1.000      11.500       137.1          324.8      1690.5  S2600
        2.000      11.000       149.4          231.9      1199.0  S1800

    CHECKS (pushing and resisting moments are about the anchor)
                            At balance  As ordered
    Length (m)                   9.793      11.000
    Pushing moment (kNm)        1129.5      1585.3
    Resisting moment (kNm)      1129.9      2589.3
    Resistance used (%)          100.0        61.2
    Anchor force (kN)            137.3       149.4
    Peak bending (kNm)           188.2       231.9
    Depth of peak (m)            5.442       5.806
    The embedment factor needs a pile of 11.000 m.

    PRESSURES (kPa; resisting is passive earth divided by the passive factor)
     Depth  Active  Strip,   Water     Water  Pushing  Resisting     Net  Layer       At
       (m)   earth    line  behind  in front
     0.000     3.3     0.0     0.0       0.0      3.3        0.0     3.3  Fill
     1.000     9.3     3.7     0.0       0.0     13.0        0.0    13.0  Fill
     2.000    15.3     5.2     0.0       0.0     20.5        0.0    20.5  Fill        anchor, water behind
     2.500    17.0     5.1     5.0       0.0     27.2        0.0    27.2  Fill        layer bottom
     2.500    15.0     5.1     5.0       0.0     25.2        0.0    25.2  Silty clay
     3.000    16.9     4.8    10.0       0.0     31.8        0.0    31.8  Silty clay  water in front
     4.000    20.7     3.9    20.1      10.0     34.6        0.0    34.6  Silty clay
     5.000    24.5     3.0    30.1      20.1     37.5        0.0    37.5  Silty clay
     5.400    26.0     2.6    34.1      24.1     38.6        0.0    38.6  Silty clay  layer bottom
     5.400    20.0     2.6    34.1      24.1     32.7        0.0    32.7  Dense sand
     6.000    21.7     2.2    40.2      30.1     33.9        0.0    33.9  Dense sand
     7.000    24.5     1.7    50.2      40.2     36.2        0.0    36.2  Dense sand  floor
     7.000    24.5     1.7    50.2      40.2     36.2        0.0    36.2  Dense sand  floor
     8.000    27.4     1.3    60.2      50.2     38.7       42.2    -3.5  Dense sand
     9.000    30.2     1.0    70.3      60.2     41.2       84.4   -43.2  Dense sand
     9.793    32.5     0.8    78.2      68.2     43.3      117.9   -74.6  Dense sand  balance
    10.000    33.1     0.8    80.3      70.3     43.9      126.6   -82.8  Dense sand
    11.000    35.9     0.6    90.4      80.3     46.6      168.9  -122.3  Dense sand  toe

    """

  expect_run(members, CommandResult { exit_code: 0, stdout: report })
}

test "a factored depth that's just on an increment isn't rounded up" with scenarios {
  members = """
    "excavation_depth": 8.8, "layers": [\{"name": "Sand", "bottom": 20, "unit_weight": 18,
    "friction_angle": 32}], "anchor_depths": [1.5], "passive_factor": 1,
    "length_increment": 0.1, "embedment_factor": 1.1
    """

  report = """
    DESIGN (for each metre of wall)
    Pile length   12.100 m, of which 3.300 m is below the floor
    Anchor        1.500 m below the top, 7.300 m above the floor
    Anchor force  125.1 kN
    Peak bending  372.9 kNm
    Section       S2600, 147 kg/m2, stressed to 143.5 of 180 MPa

    CONDITIONS (depths are below the top of the wall)
    Excavation floor  8.800 m
    Water             none
    Surface loads     none
    Passive factor    1
    Embedment factor  1.1
    Least pressure    5 kPa for each metre of depth, in soil with cohesion
    Least embedment   1.000 m

    SOIL
    Layer  Bottom (m)     Ka     Kp
    Sand       20.000  0.307  3.255

    ANCHOR LEVELS TRIED
    Depth (m)  Length (m)  Force (kN)  Bending (kNm)  Steel (kg)  Section
        1.500      12.100       125.1          372.9      1778.7  S2600

    CHECKS (pushing and resisting moments are about the anchor)
                            At balance  As ordered
    Length (m)                  11.800      12.100
    Pushing moment (kNm)        2451.4      2658.7
    Resisting moment (kNm)      2451.7      3030.3
    Resistance used (%)          100.0        87.7
    Anchor force (kN)            121.5       125.1
    Peak bending (kNm)           354.4       372.9
    Depth of peak (m)            6.627       6.724
    The embedment factor needs a pile of 12.100 m.

    PRESSURES (kPa; resisting is passive earth divided by the passive factor)
     Depth  Active  Strip,   Water     Water  Pushing  Resisting     Net  Layer  At
       (m)   earth    line  behind  in front
     0.000     0.0     0.0     0.0       0.0      0.0        0.0     0.0  Sand
     1.000     5.5     0.0     0.0       0.0      5.5        0.0     5.5  Sand
     1.500     8.3     0.0     0.0       0.0      8.3        0.0     8.3  Sand   anchor
     2.000    11.1     0.0     0.0       0.0     11.1        0.0    11.1  Sand
     3.000    16.6     0.0     0.0       0.0     16.6        0.0    16.6  Sand
     4.000    22.1     0.0     0.0       0.0     22.1        0.0    22.1  Sand
     5.000    27.7     0.0     0.0       0.0     27.7        0.0    27.7  Sand
     6.000    33.2     0.0     0.0       0.0     33.2        0.0    33.2  Sand
     7.000    38.7     0.0     0.0       0.0     38.7        0.0    38.7  Sand
     8.000    44.2     0.0     0.0       0.0     44.2        0.0    44.2  Sand
     8.800    48.7     0.0     0.0       0.0     48.7        0.0    48.7  Sand   floor
     8.800    48.7     0.0     0.0       0.0     48.7        0.0    48.7  Sand   floor
     9.000    49.8     0.0     0.0       0.0     49.8       11.7    38.1  Sand
    10.000    55.3     0.0     0.0       0.0     55.3       70.3   -15.0  Sand
    11.000    60.8     0.0     0.0       0.0     60.8      128.9   -68.0  Sand
    11.800    65.3     0.0     0.0       0.0     65.3      175.7  -110.5  Sand   balance
    12.000    66.4     0.0     0.0       0.0     66.4      187.5  -121.1  Sand
    12.100    66.9     0.0     0.0       0.0     66.9      193.3  -126.4  Sand   toe

    """

  expect_run(members, CommandResult { exit_code: 0, stdout: report })
}

test "a factored depth that's under a millimetre past an increment is rounded up" with scenarios {
  members = """
    "excavation_depth": 5.8, "layers": [\{"name": "Sand", "bottom": 20, "unit_weight": 18,
    "friction_angle": 32}], "anchor_depths": [1.5], "passive_factor": 1,
    "length_increment": 0.1, "embedment_factor": 1.2
    """

  report = """
    DESIGN (for each metre of wall)
    Pile length   8.200 m, of which 2.400 m is below the floor
    Anchor        1.500 m below the top, 4.300 m above the floor
    Anchor force  61.0 kN
    Peak bending  99.3 kNm
    Section       S1200, 97 kg/m2, stressed to 82.8 of 180 MPa

    CONDITIONS (depths are below the top of the wall)
    Excavation floor  5.800 m
    Water             none
    Surface loads     none
    Passive factor    1
    Embedment factor  1.2
    Least pressure    5 kPa for each metre of depth, in soil with cohesion
    Least embedment   1.000 m

    SOIL
    Layer  Bottom (m)     Ka     Kp
    Sand       20.000  0.307  3.255

    ANCHOR LEVELS TRIED
    Depth (m)  Length (m)  Force (kN)  Bending (kNm)  Steel (kg)  Section
        1.500       8.200        61.0           99.3       795.4  S1200

    CHECKS (pushing and resisting moments are about the anchor)
                            At balance  As ordered
    Length (m)                   7.717       8.200
    Pushing moment (kNm)         600.2       737.6
    Resisting moment (kNm)       600.4       995.4
    Resistance used (%)          100.0        74.1
    Anchor force (kN)             57.1        61.0
    Peak bending (kNm)            87.3        99.3
    Depth of peak (m)            4.543       4.694
    The embedment factor needs a pile of 8.200 m.

    PRESSURES (kPa; resisting is passive earth divided by the passive factor)
    Depth  Active  Strip,   Water     Water  Pushing  Resisting    Net  Layer  At
      (m)   earth    line  behind  in front
    0.000     0.0     0.0     0.0       0.0      0.0        0.0    0.0  Sand
    1.000     5.5     0.0     0.0       0.0      5.5        0.0    5.5  Sand
    1.500     8.3     0.0     0.0       0.0      8.3        0.0    8.3  Sand   anchor
    2.000    11.1     0.0     0.0       0.0     11.1        0.0   11.1  Sand
    3.000    16.6     0.0     0.0       0.0     16.6        0.0   16.6  Sand
    4.000    22.1     0.0     0.0       0.0     22.1        0.0   22.1  Sand
    5.000    27.7     0.0     0.0       0.0     27.7        0.0   27.7  Sand
    5.800    32.1     0.0     0.0       0.0     32.1        0.0   32.1  Sand   floor
    5.800    32.1     0.0     0.0       0.0     32.1        0.0   32.1  Sand   floor
    6.000    33.2     0.0     0.0       0.0     33.2       11.7   21.5  Sand
    7.000    38.7     0.0     0.0       0.0     38.7       70.3  -31.6  Sand
    7.717    42.7     0.0     0.0       0.0     42.7      112.3  -69.6  Sand   balance
    8.000    44.2     0.0     0.0       0.0     44.2      128.9  -84.6  Sand
    8.200    45.4     0.0     0.0       0.0     45.4      140.6  -95.2  Sand   toe

    """

  expect_run(members, CommandResult { exit_code: 0, stdout: report })
}

test "a factor that the rounding already covers gets no line after the checks" with scenarios {
  members = """
    "excavation_depth": 6, "layers": [\{"name": "Sand", "bottom": 20, "unit_weight": 18,
    "friction_angle": 32}], "anchor_depths": [1], "passive_factor": 1.5, "length_increment": 1,
    "embedment_factor": 1.025
    """

  report = """
    DESIGN (for each metre of wall)
    Pile length   9.000 m, of which 3.000 m is below the floor
    Anchor        1.000 m below the top, 5.000 m above the floor
    Anchor force  64.0 kN
    Peak bending  141.3 kNm
    Section       S1200, 97 kg/m2, stressed to 117.8 of 180 MPa

    CONDITIONS (depths are below the top of the wall)
    Excavation floor  6.000 m
    Water             none
    Surface loads     none
    Passive factor    1.5
    Embedment factor  1.025
    Least pressure    5 kPa for each metre of depth, in soil with cohesion
    Least embedment   1.000 m

    SOIL
    Layer  Bottom (m)     Ka     Kp
    Sand       20.000  0.307  3.255

    ANCHOR LEVELS TRIED
    Depth (m)  Length (m)  Force (kN)  Bending (kNm)  Steel (kg)  Section
        1.000       9.000        64.0          141.3       873.0  S1200

    CHECKS (pushing and resisting moments are about the anchor)
                            At balance  As ordered
    Length (m)                   8.781       9.000
    Pushing moment (kNm)        1035.0      1120.0
    Resisting moment (kNm)      1035.1      1230.2
    Resistance used (%)          100.0        91.0
    Anchor force (kN)             62.3        64.0
    Peak bending (kNm)           134.6       141.3
    Depth of peak (m)            4.743       4.811

    PRESSURES (kPa; resisting is passive earth divided by the passive factor)
    Depth  Active  Strip,   Water     Water  Pushing  Resisting    Net  Layer  At
      (m)   earth    line  behind  in front
    0.000     0.0     0.0     0.0       0.0      0.0        0.0    0.0  Sand
    1.000     5.5     0.0     0.0       0.0      5.5        0.0    5.5  Sand   anchor
    2.000    11.1     0.0     0.0       0.0     11.1        0.0   11.1  Sand
    3.000    16.6     0.0     0.0       0.0     16.6        0.0   16.6  Sand
    4.000    22.1     0.0     0.0       0.0     22.1        0.0   22.1  Sand
    5.000    27.7     0.0     0.0       0.0     27.7        0.0   27.7  Sand
    6.000    33.2     0.0     0.0       0.0     33.2        0.0   33.2  Sand   floor
    6.000    33.2     0.0     0.0       0.0     33.2        0.0   33.2  Sand   floor
    7.000    38.7     0.0     0.0       0.0     38.7       39.1   -0.3  Sand
    8.000    44.2     0.0     0.0       0.0     44.2       78.1  -33.9  Sand
    8.781    48.6     0.0     0.0       0.0     48.6      108.6  -60.0  Sand   balance
    9.000    49.8     0.0     0.0       0.0     49.8      117.2  -67.4  Sand   toe

    """

  expect_run(members, CommandResult { exit_code: 0, stdout: report })
}

test "the least embedment isn't multiplied, and its line follows the factor's" with scenarios {
  members = """
    "excavation_depth": 6, "layers": [\{"name": "Sand", "bottom": 20, "unit_weight": 18,
    "friction_angle": 32}], "anchor_depths": [1], "passive_factor": 1.5,
    "length_increment": 0.5, "least_embedment": 4.2, "embedment_factor": 1.3
    """

  report = """
    DESIGN (for each metre of wall)
    Pile length   10.500 m, of which 4.500 m is below the floor
    Anchor        1.000 m below the top, 5.000 m above the floor
    Anchor force  76.3 kN
    Peak bending  190.6 kNm
    Section       S1200, 97 kg/m2, stressed to 158.8 of 180 MPa

    CONDITIONS (depths are below the top of the wall)
    Excavation floor  6.000 m
    Water             none
    Surface loads     none
    Passive factor    1.5
    Embedment factor  1.3
    Least pressure    5 kPa for each metre of depth, in soil with cohesion
    Least embedment   4.200 m

    SOIL
    Layer  Bottom (m)     Ka     Kp
    Sand       20.000  0.307  3.255

    ANCHOR LEVELS TRIED
    Depth (m)  Length (m)  Force (kN)  Bending (kNm)  Steel (kg)  Section
        1.000      10.500        76.3          190.6      1018.5  S1200

    CHECKS (pushing and resisting moments are about the anchor)
                            At balance  As ordered
    Length (m)                   8.781      10.500
    Pushing moment (kNm)        1035.0      1829.3
    Resisting moment (kNm)      1035.1      3163.5
    Resistance used (%)          100.0        57.8
    Anchor force (kN)             62.3        76.3
    Peak bending (kNm)           134.6       190.6
    Depth of peak (m)            4.743       5.250
    The embedment factor needs a pile of 10.000 m.
    The least embedment needs a pile of 10.500 m.

    PRESSURES (kPa; resisting is passive earth divided by the passive factor)
     Depth  Active  Strip,   Water     Water  Pushing  Resisting     Net  Layer  At
       (m)   earth    line  behind  in front
     0.000     0.0     0.0     0.0       0.0      0.0        0.0     0.0  Sand
     1.000     5.5     0.0     0.0       0.0      5.5        0.0     5.5  Sand   anchor
     2.000    11.1     0.0     0.0       0.0     11.1        0.0    11.1  Sand
     3.000    16.6     0.0     0.0       0.0     16.6        0.0    16.6  Sand
     4.000    22.1     0.0     0.0       0.0     22.1        0.0    22.1  Sand
     5.000    27.7     0.0     0.0       0.0     27.7        0.0    27.7  Sand
     6.000    33.2     0.0     0.0       0.0     33.2        0.0    33.2  Sand   floor
     6.000    33.2     0.0     0.0       0.0     33.2        0.0    33.2  Sand   floor
     7.000    38.7     0.0     0.0       0.0     38.7       39.1    -0.3  Sand
     8.000    44.2     0.0     0.0       0.0     44.2       78.1   -33.9  Sand
     8.781    48.6     0.0     0.0       0.0     48.6      108.6   -60.0  Sand   balance
     9.000    49.8     0.0     0.0       0.0     49.8      117.2   -67.4  Sand
    10.000    55.3     0.0     0.0       0.0     55.3      156.2  -100.9  Sand
    10.500    58.1     0.0     0.0       0.0     58.1      175.7  -117.7  Sand   toe

    """

  expect_run(members, CommandResult { exit_code: 0, stdout: report })
}

test "one case has Main's factor, and another replaces it" with scenarios {
  members = """
    "excavation_depth": 6, "layers": [\{"name": "Sand", "bottom": 20, "unit_weight": 18,
    "friction_angle": 32}], "anchor_depths": [1], "passive_factor": 1, "length_increment": 0.5,
    "embedment_factor": 1.4, "cases": [\{"name": "Overdig", "excavation_depth": 6.5},
    \{"name": "Crane", "loads": [\{"type": "uniform", "pressure": 30}], "embedment_factor": 1}]
    """

  report = """
    DESIGN (for each metre of wall)
    Pile length   10.000 m, of which 3.500 m is below the floor
    Anchor        1.000 m below the top, 5.500 m above the floor
    Anchor force  116.3 kN
    Peak bending  234.5 kNm
    Section       S1800, 109 kg/m2, stressed to 130.3 of 180 MPa

    CASES (forces are for the chosen anchor and pile)
    Case     Floor (m)  Length alone (m)  Force (kN)  Bending (kNm)  Governs
    Main         6.000             9.000        72.2          173.5
    Overdig      6.500            10.000        76.5          191.7  length
    Crane        6.000             8.500       116.3          234.5  force, bending

    ANCHOR LEVELS TRIED
    Depth (m)  Length (m)  Force (kN)  Bending (kNm)  Steel (kg)  Section
        1.000      10.000       116.3          234.5      1090.0  S1800

    CASE Main

    CONDITIONS (depths are below the top of the wall)
    Excavation floor  6.000 m
    Water             none
    Surface loads     none
    Passive factor    1
    Embedment factor  1.4
    Least pressure    5 kPa for each metre of depth, in soil with cohesion
    Least embedment   1.000 m

    SOIL
    Layer  Bottom (m)     Ka     Kp
    Sand       20.000  0.307  3.255

    CHECKS (pushing and resisting moments are about the anchor)
                            At balance  As ordered
    Length (m)                   8.048      10.000
    Pushing moment (kNm)         781.9      1567.0
    Resisting moment (kNm)       782.0      3593.1
    Resistance used (%)          100.0        43.6
    Anchor force (kN)             56.3        72.2
    Peak bending (kNm)           113.0       173.5
    Depth of peak (m)            4.511       5.108
    The embedment factor needs a pile of 9.000 m.

    PRESSURES (kPa; resisting is passive earth divided by the passive factor)
     Depth  Active  Strip,   Water     Water  Pushing  Resisting     Net  Layer  At
       (m)   earth    line  behind  in front
     0.000     0.0     0.0     0.0       0.0      0.0        0.0     0.0  Sand
     1.000     5.5     0.0     0.0       0.0      5.5        0.0     5.5  Sand   anchor
     2.000    11.1     0.0     0.0       0.0     11.1        0.0    11.1  Sand
     3.000    16.6     0.0     0.0       0.0     16.6        0.0    16.6  Sand
     4.000    22.1     0.0     0.0       0.0     22.1        0.0    22.1  Sand
     5.000    27.7     0.0     0.0       0.0     27.7        0.0    27.7  Sand
     6.000    33.2     0.0     0.0       0.0     33.2        0.0    33.2  Sand   floor
     6.000    33.2     0.0     0.0       0.0     33.2        0.0    33.2  Sand   floor
     7.000    38.7     0.0     0.0       0.0     38.7       58.6   -19.9  Sand
     8.000    44.2     0.0     0.0       0.0     44.2      117.2   -72.9  Sand
     8.048    44.5     0.0     0.0       0.0     44.5      120.0   -75.5  Sand   balance
     9.000    49.8     0.0     0.0       0.0     49.8      175.7  -126.0  Sand
    10.000    55.3     0.0     0.0       0.0     55.3      234.3  -179.0  Sand   toe

    CASE Overdig

    CONDITIONS (depths are below the top of the wall)
    Excavation floor  6.500 m
    Water             none
    Surface loads     none
    Passive factor    1
    Embedment factor  1.4
    Least pressure    5 kPa for each metre of depth, in soil with cohesion
    Least embedment   1.000 m

    SOIL
    Layer  Bottom (m)     Ka     Kp
    Sand       20.000  0.307  3.255

    CHECKS (pushing and resisting moments are about the anchor)
                            At balance  As ordered
    Length (m)                   8.728      10.000
    Pushing moment (kNm)        1015.1      1567.0
    Resisting moment (kNm)      1015.7      2810.7
    Resistance used (%)           99.9        55.8
    Anchor force (kN)             65.4        76.5
    Peak bending (kNm)           146.5       191.7
    Depth of peak (m)            4.861       5.259
    The embedment factor needs a pile of 10.000 m.

    PRESSURES (kPa; resisting is passive earth divided by the passive factor)
     Depth  Active  Strip,   Water     Water  Pushing  Resisting     Net  Layer  At
       (m)   earth    line  behind  in front
     0.000     0.0     0.0     0.0       0.0      0.0        0.0     0.0  Sand
     1.000     5.5     0.0     0.0       0.0      5.5        0.0     5.5  Sand   anchor
     2.000    11.1     0.0     0.0       0.0     11.1        0.0    11.1  Sand
     3.000    16.6     0.0     0.0       0.0     16.6        0.0    16.6  Sand
     4.000    22.1     0.0     0.0       0.0     22.1        0.0    22.1  Sand
     5.000    27.7     0.0     0.0       0.0     27.7        0.0    27.7  Sand
     6.000    33.2     0.0     0.0       0.0     33.2        0.0    33.2  Sand
     6.500    35.9     0.0     0.0       0.0     35.9        0.0    35.9  Sand   floor
     6.500    35.9     0.0     0.0       0.0     35.9        0.0    35.9  Sand   floor
     7.000    38.7     0.0     0.0       0.0     38.7       29.3     9.4  Sand
     8.000    44.2     0.0     0.0       0.0     44.2       87.9   -43.6  Sand
     8.728    48.3     0.0     0.0       0.0     48.3      130.5   -82.3  Sand   balance
     9.000    49.8     0.0     0.0       0.0     49.8      146.5   -96.7  Sand
    10.000    55.3     0.0     0.0       0.0     55.3      205.0  -149.7  Sand   toe

    CASE Crane

    CONDITIONS (depths are below the top of the wall)
    Excavation floor  6.000 m
    Water             none
    Surface loads     30 kPa everywhere
    Passive factor    1
    Least pressure    5 kPa for each metre of depth, in soil with cohesion
    Least embedment   1.000 m

    SOIL
    Layer  Bottom (m)     Ka     Kp
    Sand       20.000  0.307  3.255

    CHECKS (pushing and resisting moments are about the anchor)
                            At balance  As ordered
    Length (m)                   8.450      10.000
    Pushing moment (kNm)        1166.1      1935.7
    Resisting moment (kNm)      1166.3      3593.1
    Resistance used (%)          100.0        53.9
    Anchor force (kN)             99.6       116.3
    Peak bending (kNm)           171.2       234.5
    Depth of peak (m)            4.561       5.027

    PRESSURES (kPa; resisting is passive earth divided by the passive factor)
     Depth  Active  Strip,   Water     Water  Pushing  Resisting     Net  Layer  At
       (m)   earth    line  behind  in front
     0.000     9.2     0.0     0.0       0.0      9.2        0.0     9.2  Sand
     1.000    14.7     0.0     0.0       0.0     14.7        0.0    14.7  Sand   anchor
     2.000    20.3     0.0     0.0       0.0     20.3        0.0    20.3  Sand
     3.000    25.8     0.0     0.0       0.0     25.8        0.0    25.8  Sand
     4.000    31.3     0.0     0.0       0.0     31.3        0.0    31.3  Sand
     5.000    36.9     0.0     0.0       0.0     36.9        0.0    36.9  Sand
     6.000    42.4     0.0     0.0       0.0     42.4        0.0    42.4  Sand   floor
     6.000    42.4     0.0     0.0       0.0     42.4        0.0    42.4  Sand   floor
     7.000    47.9     0.0     0.0       0.0     47.9       58.6   -10.7  Sand
     8.000    53.5     0.0     0.0       0.0     53.5      117.2   -63.7  Sand
     8.450    56.0     0.0     0.0       0.0     56.0      143.5   -87.6  Sand   balance
     9.000    59.0     0.0     0.0       0.0     59.0      175.7  -116.8  Sand
    10.000    64.5     0.0     0.0       0.0     64.5      234.3  -169.8  Sand   toe

    """

  expect_run(members, CommandResult { exit_code: 0, stdout: report })
}
