DESIGN (for each metre of wall)
Pile length   10.500 m, of which 4.500 m is below the floor
Anchor        1.500 m below the top, 4.500 m above the floor
Anchor force  127.6 kN
Peak bending  270.7 kNm
Section       S1800, 109 kg/m2, stressed to 150.4 of 180 MPa

CASES (forces are for the chosen anchor and pile)
Case       Floor (m)  Length alone (m)  Force (kN)  Bending (kNm)  Governs
Main           6.000             7.500        47.9           67.8
Long term      6.000            10.500       127.6          270.7  length, force, bending

ANCHOR LEVELS TRIED
Depth (m)  Length (m)  Force (kN)  Bending (kNm)  Steel (kg)  Section
    0.000           -           -              -           -  Long term: needs soil below the deepest described layer
    1.500      10.500       127.6          270.7      1144.5  S1800

CASE Main

CONDITIONS (depths are below the top of the wall)
Excavation floor  6.000 m
Water             none
Surface loads     none
Passive factor    1.5
Least pressure    5 kPa for each metre of depth, in soil with cohesion
Least embedment   1.000 m

SOIL
Layer  Bottom (m)     Ka     Kp
Clay       20.000  1.000  1.000

CHECKS (pushing and resisting moments are about the anchor)
                        At balance  As ordered
Length (m)                   7.307      10.500
Pushing moment (kNm)         471.1      2346.8
Resisting moment (kNm)       471.2      2824.9
Resistance used (%)          100.0        83.1
Anchor force (kN)             46.4        47.9
Peak bending (kNm)            63.5        67.8
Depth of peak (m)            4.304       4.374

PRESSURES (kPa; resisting is passive earth divided by the passive factor)
 Depth  Active  Strip,   Water     Water  Pushing  Resisting    Net  Layer  At
   (m)   earth    line  behind  in front
 0.000     0.0     0.0     0.0       0.0      0.0        0.0    0.0  Clay
 1.000     5.0     0.0     0.0       0.0      5.0        0.0    5.0  Clay
 1.500     7.5     0.0     0.0       0.0      7.5        0.0    7.5  Clay   anchor
 2.000    10.0     0.0     0.0       0.0     10.0        0.0   10.0  Clay
 3.000    15.0     0.0     0.0       0.0     15.0        0.0   15.0  Clay
 4.000    20.0     0.0     0.0       0.0     20.0        0.0   20.0  Clay
 5.000    25.0     0.0     0.0       0.0     25.0        0.0   25.0  Clay
 6.000    30.0     0.0     0.0       0.0     30.0        0.0   30.0  Clay   floor
 6.000    30.0     0.0     0.0       0.0     30.0       61.3  -31.3  Clay   floor
 7.000    41.0     0.0     0.0       0.0     41.0       74.0  -33.0  Clay
 7.307    46.8     0.0     0.0       0.0     46.8       77.9  -31.1  Clay   balance
 8.000    60.0     0.0     0.0       0.0     60.0       86.7  -26.7  Clay
 9.000    79.0     0.0     0.0       0.0     79.0       99.3  -20.3  Clay
10.000    98.0     0.0     0.0       0.0     98.0      112.0  -14.0  Clay
10.500   107.5     0.0     0.0       0.0    107.5      118.3  -10.8  Clay   toe

CASE Long term

CONDITIONS (depths are below the top of the wall)
Excavation floor  6.000 m
Water             none
Surface loads     none
Passive factor    1.5
Least pressure    5 kPa for each metre of depth, in soil with cohesion
Least embedment   1.000 m

SOIL
Layer          Bottom (m)     Ka     Kp
Softened clay       7.300  0.455  2.198
Drained clay       10.700  0.406  2.464

CHECKS (pushing and resisting moments are about the anchor)
                        At balance  As ordered
Length (m)                  10.339      10.500
Pushing moment (kNm)        2249.6      2361.3
Resisting moment (kNm)      2249.7      2453.8
Resistance used (%)          100.0        96.2
Anchor force (kN)            125.7       127.6
Peak bending (kNm)           263.1       270.7
Depth of peak (m)            5.391       5.432

PRESSURES (kPa; resisting is passive earth divided by the passive factor)
 Depth  Active  Strip,   Water     Water  Pushing  Resisting    Net  Layer          At
   (m)   earth    line  behind  in front
 0.000     0.0     0.0     0.0       0.0      0.0        0.0    0.0  Softened clay
 1.000     8.6     0.0     0.0       0.0      8.6        0.0    8.6  Softened clay
 1.500    13.0     0.0     0.0       0.0     13.0        0.0   13.0  Softened clay  anchor
 2.000    17.3     0.0     0.0       0.0     17.3        0.0   17.3  Softened clay
 3.000    25.9     0.0     0.0       0.0     25.9        0.0   25.9  Softened clay
 4.000    34.6     0.0     0.0       0.0     34.6        0.0   34.6  Softened clay
 5.000    43.2     0.0     0.0       0.0     43.2        0.0   43.2  Softened clay
 6.000    51.9     0.0     0.0       0.0     51.9        0.0   51.9  Softened clay  floor
 6.000    51.9     0.0     0.0       0.0     51.9        0.0   51.9  Softened clay  floor
 7.000    60.5     0.0     0.0       0.0     60.5       27.8   32.7  Softened clay
 7.300    63.1     0.0     0.0       0.0     63.1       36.2   26.9  Softened clay  layer bottom
 7.300    53.7     0.0     0.0       0.0     53.7       44.8    9.0  Drained clay
 8.000    59.1     0.0     0.0       0.0     59.1       66.6   -7.5  Drained clay
 9.000    66.9     0.0     0.0       0.0     66.9       97.8  -31.0  Drained clay
10.000    74.6     0.0     0.0       0.0     74.6      129.0  -54.5  Drained clay
10.339    77.2     0.0     0.0       0.0     77.2      139.6  -62.4  Drained clay   balance
10.500    78.4     0.0     0.0       0.0     78.4      144.6  -66.2  Drained clay   toe
