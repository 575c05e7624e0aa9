DESIGN (for each metre of wall)
Pile length   13.000 m, of which 4.500 m is below the floor
Anchor        2.000 m below the top, 6.500 m above the floor
Anchor force  267.4 kN
Peak bending  436.8 kNm
Section       S2600, 147 kg/m2, stressed to 168.0 of 180 MPa

CASES (forces are for the chosen anchor and pile)
Case      Floor (m)  Length alone (m)  Force (kN)  Bending (kNm)  Governs
Main          7.000            11.000       168.8          311.6
Low tide      7.000            12.000       209.6          436.8  bending
Scour         8.500            13.000       138.4          331.1  length
Crane         7.000            11.000       267.4          385.9  force

ANCHOR LEVELS TRIED
Depth (m)  Length (m)  Force (kN)  Bending (kNm)  Steel (kg)  Section
    1.000      13.000       240.6          537.6           -  no section is strong enough
    2.000      13.000       267.4          436.8      1911.0  S2600

CASE Main

CONDITIONS (depths are below the top of the wall)
Excavation floor  7.000 m
Water             at 2.000 m behind and 3.000 m in front, 10.04 kN/m3
Surface loads     10 kPa everywhere; 25 kPa on a 2 m strip 3 m back
Passive factor    1.5
Least pressure    5 kPa for each metre of depth, in soil with cohesion
Least embedment   1.000 m

SOIL
Layer       Bottom (m)     Ka     Kp
Fill             2.500  0.333  3.000
Silty clay       5.400  0.422  2.371
Dense sand      20.000  0.260  3.852

CHECKS (pushing and resisting moments are about the anchor)
                        At balance  As ordered
Length (m)                  10.748      13.000
Pushing moment (kNm)        1481.9      2572.8
Resisting moment (kNm)      1482.3      4559.3
Resistance used (%)          100.0        56.4
Anchor force (kN)            146.9       168.8
Peak bending (kNm)           222.5       311.6
Depth of peak (m)            5.731       6.376

PRESSURES (kPa; resisting is passive earth divided by the passive factor)
 Depth  Active  Strip,   Water     Water  Pushing  Resisting     Net  Layer       At
   (m)   earth    line  behind  in front
 0.000     3.3     0.0     0.0       0.0      3.3        0.0     3.3  Fill
 1.000     9.3     3.7     0.0       0.0     13.0        0.0    13.0  Fill
 2.000    15.3     5.2     0.0       0.0     20.5        0.0    20.5  Fill        anchor, water behind
 2.500    17.0     5.1     5.0       0.0     27.2        0.0    27.2  Fill        layer bottom
 2.500    15.0     5.1     5.0       0.0     25.2        0.0    25.2  Silty clay
 3.000    16.9     4.8    10.0       0.0     31.8        0.0    31.8  Silty clay  water in front
 4.000    20.7     3.9    20.1      10.0     34.6        0.0    34.6  Silty clay
 5.000    24.5     3.0    30.1      20.1     37.5        0.0    37.5  Silty clay
 5.400    26.0     2.6    34.1      24.1     38.6        0.0    38.6  Silty clay  layer bottom
 5.400    20.0     2.6    34.1      24.1     32.7        0.0    32.7  Dense sand
 6.000    21.7     2.2    40.2      30.1     33.9        0.0    33.9  Dense sand
 7.000    24.5     1.7    50.2      40.2     36.2        0.0    36.2  Dense sand  floor
 7.000    24.5     1.7    50.2      40.2     36.2        0.0    36.2  Dense sand  floor
 8.000    27.4     1.3    60.2      50.2     38.7       28.1    10.5  Dense sand
 9.000    30.2     1.0    70.3      60.2     41.2       56.3   -15.1  Dense sand
10.000    33.1     0.8    80.3      70.3     43.9       84.4   -40.6  Dense sand
10.748    35.2     0.6    87.8      77.8     45.9      105.5   -59.6  Dense sand  balance
11.000    35.9     0.6    90.4      80.3     46.6      112.6   -66.0  Dense sand
12.000    38.8     0.5   100.4      90.4     49.3      140.7   -91.4  Dense sand
13.000    41.6     0.4   110.4     100.4     52.0      168.9  -116.8  Dense sand  toe

CASE Low tide

CONDITIONS (depths are below the top of the wall)
Excavation floor  7.000 m
Water             at 2.000 m behind and 4.500 m in front, 10.04 kN/m3
Surface loads     10 kPa everywhere; 25 kPa on a 2 m strip 3 m back
Passive factor    1.5
Least pressure    5 kPa for each metre of depth, in soil with cohesion
Least embedment   1.000 m

SOIL
Layer       Bottom (m)     Ka     Kp
Fill             2.500  0.333  3.000
Silty clay       5.400  0.422  2.371
Dense sand      20.000  0.260  3.852

CHECKS (pushing and resisting moments are about the anchor)
                        At balance  As ordered
Length (m)                  11.777      13.000
Pushing moment (kNm)        2628.0      3459.4
Resisting moment (kNm)      2628.3      4559.3
Resistance used (%)          100.0        75.9
Anchor force (kN)            192.9       209.6
Peak bending (kNm)           366.1       436.8
Depth of peak (m)            6.064       6.401

PRESSURES (kPa; resisting is passive earth divided by the passive factor)
 Depth  Active  Strip,   Water     Water  Pushing  Resisting     Net  Layer       At
   (m)   earth    line  behind  in front
 0.000     3.3     0.0     0.0       0.0      3.3        0.0     3.3  Fill
 1.000     9.3     3.7     0.0       0.0     13.0        0.0    13.0  Fill
 2.000    15.3     5.2     0.0       0.0     20.5        0.0    20.5  Fill        anchor, water behind
 2.500    17.0     5.1     5.0       0.0     27.2        0.0    27.2  Fill        layer bottom
 2.500    15.0     5.1     5.0       0.0     25.2        0.0    25.2  Silty clay
 3.000    16.9     4.8    10.0       0.0     31.8        0.0    31.8  Silty clay
 4.000    20.7     3.9    20.1       0.0     44.6        0.0    44.6  Silty clay
 4.500    22.6     3.4    25.1       0.0     51.1        0.0    51.1  Silty clay  water in front
 5.000    24.5     3.0    30.1       5.0     52.5        0.0    52.5  Silty clay
 5.400    26.0     2.6    34.1       9.0     53.7        0.0    53.7  Silty clay  layer bottom
 5.400    20.0     2.6    34.1       9.0     47.7        0.0    47.7  Dense sand
 6.000    21.7     2.2    40.2      15.1     49.0        0.0    49.0  Dense sand
 7.000    24.5     1.7    50.2      25.1     51.3        0.0    51.3  Dense sand  floor
 7.000    24.5     1.7    50.2      25.1     51.3        0.0    51.3  Dense sand  floor
 8.000    27.4     1.3    60.2      35.1     53.7       28.1    25.6  Dense sand
 9.000    30.2     1.0    70.3      45.2     56.3       56.3     0.0  Dense sand
10.000    33.1     0.8    80.3      55.2     58.9       84.4   -25.5  Dense sand
11.000    35.9     0.6    90.4      65.3     61.6      112.6   -51.0  Dense sand
11.777    38.1     0.5    98.2      73.1     63.7      134.4   -70.7  Dense sand  balance
12.000    38.8     0.5   100.4      75.3     64.3      140.7   -76.4  Dense sand
13.000    41.6     0.4   110.4      85.3     67.1      168.9  -101.8  Dense sand  toe

CASE Scour

CONDITIONS (depths are below the top of the wall)
Excavation floor  8.500 m
Water             at 2.000 m behind and 3.000 m in front, 10.04 kN/m3
Surface loads     none
Passive factor    1.5
Least pressure    5 kPa for each metre of depth, in soil with cohesion
Least embedment   1.000 m

SOIL
Layer       Bottom (m)     Ka     Kp
Fill             2.500  0.333  3.000
Silty clay       5.400  0.422  2.371
Dense sand      20.000  0.260  3.852

CHECKS (pushing and resisting moments are about the anchor)
                        At balance  As ordered
Length (m)                  12.533      13.000
Pushing moment (kNm)        2102.8      2346.1
Resisting moment (kNm)      2103.1      2707.1
Resistance used (%)          100.0        86.7
Anchor force (kN)            133.9       138.4
Peak bending (kNm)           309.6       331.1
Depth of peak (m)            6.735       6.878

PRESSURES (kPa; resisting is passive earth divided by the passive factor)
 Depth  Active  Strip,   Water     Water  Pushing  Resisting    Net  Layer       At
   (m)   earth    line  behind  in front
 0.000     0.0     0.0     0.0       0.0      0.0        0.0    0.0  Fill
 1.000     6.0     0.0     0.0       0.0      6.0        0.0    6.0  Fill
 2.000    12.0     0.0     0.0       0.0     12.0        0.0   12.0  Fill        anchor, water behind
 2.500    13.7     0.0     5.0       0.0     18.7        0.0   18.7  Fill        layer bottom
 2.500    10.8     0.0     5.0       0.0     15.8        0.0   15.8  Silty clay
 3.000    12.7     0.0    10.0       0.0     22.7        0.0   22.7  Silty clay  water in front
 4.000    16.5     0.0    20.1      10.0     26.5        0.0   26.5  Silty clay
 5.000    20.2     0.0    30.1      20.1     30.3        0.0   30.3  Silty clay
 5.400    21.7     0.0    34.1      24.1     31.8        0.0   31.8  Silty clay  layer bottom
 5.400    17.4     0.0    34.1      24.1     27.4        0.0   27.4  Dense sand
 6.000    19.1     0.0    40.2      30.1     29.1        0.0   29.1  Dense sand
 7.000    21.9     0.0    50.2      40.2     32.0        0.0   32.0  Dense sand
 8.000    24.8     0.0    60.2      50.2     34.8        0.0   34.8  Dense sand
 8.500    26.2     0.0    65.3      55.2     36.2        0.0   36.2  Dense sand  floor
 8.500    26.2     0.0    65.3      55.2     36.2        0.0   36.2  Dense sand  floor
 9.000    27.6     0.0    70.3      60.2     37.7       14.1   23.6  Dense sand
10.000    30.5     0.0    80.3      70.3     40.5       42.2   -1.7  Dense sand
11.000    33.3     0.0    90.4      80.3     43.4       70.4  -27.0  Dense sand
12.000    36.2     0.0   100.4      90.4     46.2       98.5  -52.3  Dense sand
12.533    37.7     0.0   105.8      95.7     47.7      113.5  -65.8  Dense sand  balance
13.000    39.0     0.0   110.4     100.4     49.0      126.6  -77.6  Dense sand  toe

CASE Crane

CONDITIONS (depths are below the top of the wall)
Excavation floor  7.000 m
Water             at 2.000 m behind and 3.000 m in front, 10.04 kN/m3
Surface loads     30 kPa everywhere; 150 kN/m on a line 3 m back
Passive factor    1.25
Least pressure    5 kPa for each metre of depth, in soil with cohesion
Least embedment   1.000 m

SOIL
Layer       Bottom (m)     Ka     Kp
Fill             2.500  0.333  3.000
Silty clay       5.400  0.422  2.371
Dense sand      20.000  0.260  3.852

CHECKS (pushing and resisting moments are about the anchor)
                        At balance  As ordered
Length (m)                  10.705      13.000
Pushing moment (kNm)        1731.1      2966.0
Resisting moment (kNm)      1731.6      5471.2
Resistance used (%)          100.0        54.2
Anchor force (kN)            240.1       267.4
Peak bending (kNm)           277.4       385.9
Depth of peak (m)            5.656       6.305

PRESSURES (kPa; resisting is passive earth divided by the passive factor)
 Depth  Active  Strip,   Water     Water  Pushing  Resisting     Net  Layer       At
   (m)   earth    line  behind  in front
 0.000    10.0     0.0     0.0       0.0     10.0        0.0    10.0  Fill
 1.000    16.0    17.2     0.0       0.0     33.2        0.0    33.2  Fill
 2.000    22.0    20.3     0.0       0.0     42.3        0.0    42.3  Fill        anchor, water behind
 2.500    23.7    18.5     5.0       0.0     47.2        0.0    47.2  Fill        layer bottom
 2.500    23.4    18.5     5.0       0.0     46.9        0.0    46.9  Silty clay
 3.000    25.3    15.9    10.0       0.0     51.3        0.0    51.3  Silty clay  water in front
 4.000    29.1    11.0    20.1      10.0     50.1        0.0    50.1  Silty clay
 5.000    32.9     7.4    30.1      20.1     50.4        0.0    50.4  Silty clay
 5.400    34.4     6.4    34.1      24.1     50.8        0.0    50.8  Silty clay  layer bottom
 5.400    25.2     6.4    34.1      24.1     41.6        0.0    41.6  Dense sand
 6.000    26.9     5.1    40.2      30.1     42.0        0.0    42.0  Dense sand
 7.000    29.7     3.6    50.2      40.2     43.3        0.0    43.3  Dense sand  floor
 7.000    29.7     3.6    50.2      40.2     43.3        0.0    43.3  Dense sand  floor
 8.000    32.6     2.6    60.2      50.2     45.2       33.8    11.4  Dense sand
 9.000    35.4     1.9    70.3      60.2     47.4       67.5   -20.2  Dense sand
10.000    38.3     1.4    80.3      70.3     49.7      101.3   -51.6  Dense sand
10.705    40.3     1.2    87.4      77.4     51.5      125.1   -73.6  Dense sand  balance
11.000    41.1     1.1    90.4      80.3     52.3      135.1   -82.8  Dense sand
12.000    44.0     0.9   100.4      90.4     54.9      168.9  -114.0  Dense sand
13.000    46.8     0.7   110.4     100.4     57.5      202.6  -145.1  Dense sand  toe
