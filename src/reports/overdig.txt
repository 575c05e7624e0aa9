DESIGN (for each metre of wall)
Pile length   13.900 m, of which 7.400 m is below the floor
Anchor        1.000 m below the top, 5.500 m above the floor
Anchor force  189.1 kN
Peak bending  654.0 kNm
Section       S4600, 229 kg/m2, stressed to 142.2 of 180 MPa

CASES (forces are for the chosen anchor and pile)
Case     Floor (m)  Length alone (m)  Force (kN)  Bending (kNm)  Governs
Main         6.000            13.000       179.7          604.0
Overdig      6.500            13.900       189.1          654.0  length, force, bending

ANCHOR LEVELS TRIED
Depth (m)  Length (m)  Force (kN)  Bending (kNm)  Steel (kg)  Section
    1.000      13.900       189.1          654.0      3183.1  S4600

CASE Main

CONDITIONS (depths are below the top of the wall)
Excavation floor  6.000 m
Water             at 2.000 m behind and 6.000 m in front, 10.04 kN/m3
Surface loads     none
Passive factor    1.5
Least pressure    5 kPa for each metre of depth, in soil with cohesion
Least embedment   1.000 m

SOIL
Layer  Bottom (m)     Ka     Kp
Sand       25.000  0.307  3.255

CHECKS (pushing and resisting moments are about the anchor)
                        At balance  As ordered
Length (m)                  12.990      13.900
Pushing moment (kNm)        5099.5      6090.3
Resisting moment (kNm)      5099.9      6923.4
Resistance used (%)          100.0        88.0
Anchor force (kN)            165.4       179.7
Peak bending (kNm)           531.2       604.0
Depth of peak (m)            5.985       6.212

PRESSURES (kPa; resisting is passive earth divided by the passive factor)
 Depth  Active  Strip,   Water     Water  Pushing  Resisting    Net  Layer  At
   (m)   earth    line  behind  in front
 0.000     0.0     0.0     0.0       0.0      0.0        0.0    0.0  Sand
 1.000     6.1     0.0     0.0       0.0      6.1        0.0    6.1  Sand   anchor
 2.000    12.3     0.0     0.0       0.0     12.3        0.0   12.3  Sand   water behind
 3.000    15.4     0.0    10.0       0.0     25.4        0.0   25.4  Sand
 4.000    18.4     0.0    20.1       0.0     38.5        0.0   38.5  Sand
 5.000    21.5     0.0    30.1       0.0     51.6        0.0   51.6  Sand
 6.000    24.5     0.0    40.2       0.0     64.7        0.0   64.7  Sand   water in front, floor
 6.000    24.5     0.0    40.2       0.0     64.7        0.0   64.7  Sand   water in front, floor
 7.000    27.6     0.0    50.2      10.0     67.8       21.6   46.1  Sand
 8.000    30.7     0.0    60.2      20.1     70.8       43.2   27.6  Sand
 9.000    33.7     0.0    70.3      30.1     73.9       64.8    9.0  Sand
10.000    36.8     0.0    80.3      40.2     76.9       86.4   -9.5  Sand
11.000    39.8     0.0    90.4      50.2     80.0      108.1  -28.1  Sand
12.000    42.9     0.0   100.4      60.2     83.1      129.7  -46.6  Sand
12.990    45.9     0.0   110.3      70.2     86.1      151.1  -65.0  Sand   balance
13.000    46.0     0.0   110.4      70.3     86.1      151.3  -65.2  Sand
13.900    48.7     0.0   119.5      79.3     88.9      170.7  -81.9  Sand   toe

CASE Overdig

CONDITIONS (depths are below the top of the wall)
Excavation floor  6.500 m
Water             at 2.000 m behind and 6.000 m in front, 10.04 kN/m3
Surface loads     none
Passive factor    1.5
Least pressure    5 kPa for each metre of depth, in soil with cohesion
Least embedment   1.000 m

SOIL
Layer  Bottom (m)     Ka     Kp
Sand       25.000  0.307  3.255

CHECKS (pushing and resisting moments are about the anchor)
                        At balance  As ordered
Length (m)                  13.808      13.900
Pushing moment (kNm)        5985.4      6090.3
Resisting moment (kNm)      5985.4      6173.3
Resistance used (%)          100.0        98.7
Anchor force (kN)            187.6       189.1
Peak bending (kNm)           646.0       654.0
Depth of peak (m)            6.327       6.350

PRESSURES (kPa; resisting is passive earth divided by the passive factor)
 Depth  Active  Strip,   Water     Water  Pushing  Resisting    Net  Layer  At
   (m)   earth    line  behind  in front
 0.000     0.0     0.0     0.0       0.0      0.0        0.0    0.0  Sand
 1.000     6.1     0.0     0.0       0.0      6.1        0.0    6.1  Sand   anchor
 2.000    12.3     0.0     0.0       0.0     12.3        0.0   12.3  Sand   water behind
 3.000    15.4     0.0    10.0       0.0     25.4        0.0   25.4  Sand
 4.000    18.4     0.0    20.1       0.0     38.5        0.0   38.5  Sand
 5.000    21.5     0.0    30.1       0.0     51.6        0.0   51.6  Sand
 6.000    24.5     0.0    40.2       0.0     64.7        0.0   64.7  Sand   water in front
 6.500    26.1     0.0    45.2       5.0     66.2        0.0   66.2  Sand   floor
 6.500    26.1     0.0    45.2       5.0     66.2        0.0   66.2  Sand   floor
 7.000    27.6     0.0    50.2      10.0     67.8       10.8   56.9  Sand
 8.000    30.7     0.0    60.2      20.1     70.8       32.4   38.4  Sand
 9.000    33.7     0.0    70.3      30.1     73.9       54.0   19.8  Sand
10.000    36.8     0.0    80.3      40.2     76.9       75.6    1.3  Sand
11.000    39.8     0.0    90.4      50.2     80.0       97.2  -17.3  Sand
12.000    42.9     0.0   100.4      60.2     83.1      118.9  -35.8  Sand
13.000    46.0     0.0   110.4      70.3     86.1      140.5  -54.4  Sand
13.808    48.4     0.0   118.6      78.4     88.6      157.9  -69.3  Sand   balance
13.900    48.7     0.0   119.5      79.3     88.9      159.9  -71.0  Sand   toe
