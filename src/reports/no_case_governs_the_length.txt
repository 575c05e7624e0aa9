DESIGN (for each metre of wall)
Pile length   9.000 m, of which 3.000 m is below the floor
Anchor        1.000 m below the top, 5.000 m above the floor
Anchor force  57.6 kN
Peak bending  110.6 kNm
Section       S1200, 97 kg/m2, stressed to 92.2 of 180 MPa

CASES (forces are for the chosen anchor and pile)
Case     Floor (m)  Length alone (m)  Force (kN)  Bending (kNm)  Governs
Main         6.000             7.000        57.6          110.6  force, bending
Flooded      6.000             8.000        35.1           44.9
No shorter pile holds with enough embedment in every case.

ANCHOR LEVELS TRIED
Depth (m)  Length (m)  Force (kN)  Bending (kNm)  Steel (kg)  Section
    1.000       9.000        57.6          110.6       873.0  S1200

CASE Main

CONDITIONS (depths are below the top of the wall)
Excavation floor  6.000 m
Water             none
Surface loads     none
Passive factor    1.5
Least pressure    5 kPa for each metre of depth, in soil with cohesion
Least embedment   0.500 m

SOIL
Layer      Bottom (m)     Ka     Kp
Sand            6.000  0.333  3.000
Crust           6.800  1.000  1.000
Soft clay       8.200  1.000  1.000
Gravel         20.000  0.228  4.395

CHECKS (pushing and resisting moments are about the anchor)
                        At balance  As ordered
Length (m)                   6.580       9.000
Pushing moment (kNm)         420.6      1691.8
Resisting moment (kNm)       421.2      1741.8
Resistance used (%)           99.9        97.1
Anchor force (kN)             46.8        57.6
Peak bending (kNm)            76.4       110.6
Depth of peak (m)            3.949       4.381

PRESSURES (kPa; resisting is passive earth divided by the passive factor)
Depth  Active  Strip,   Water     Water  Pushing  Resisting     Net  Layer      At
  (m)   earth    line  behind  in front
0.000     0.0     0.0     0.0       0.0      0.0        0.0     0.0  Sand
1.000     6.0     0.0     0.0       0.0      6.0        0.0     6.0  Sand       anchor
2.000    12.0     0.0     0.0       0.0     12.0        0.0    12.0  Sand
3.000    18.0     0.0     0.0       0.0     18.0        0.0    18.0  Sand
4.000    24.0     0.0     0.0       0.0     24.0        0.0    24.0  Sand
5.000    30.0     0.0     0.0       0.0     30.0        0.0    30.0  Sand
6.000    36.0     0.0     0.0       0.0     36.0        0.0    36.0  Sand       layer bottom, floor
6.000    30.0     0.0     0.0       0.0     30.0      133.3  -103.3  Crust      floor
6.580    32.9     0.0     0.0       0.0     32.9      141.1  -108.2  Crust      balance
6.800    34.0     0.0     0.0       0.0     34.0      144.0  -110.0  Crust      layer bottom
6.800   100.0     0.0     0.0       0.0    100.0       26.7    73.3  Soft clay
7.000   103.2     0.0     0.0       0.0    103.2       28.8    74.4  Soft clay
8.000   119.2     0.0     0.0       0.0    119.2       39.5    79.7  Soft clay
8.200   122.4     0.0     0.0       0.0    122.4       41.6    80.8  Soft clay  layer bottom
8.200    33.3     0.0     0.0       0.0     33.3      112.5   -79.2  Gravel
9.000    36.9     0.0     0.0       0.0     36.9      159.4  -122.5  Gravel     toe

CASE Flooded

CONDITIONS (depths are below the top of the wall)
Excavation floor  6.000 m
Water             at 6.000 m behind and 3.000 m in front, 9.8 kN/m3
Surface loads     none
Passive factor    1.5
Least pressure    5 kPa for each metre of depth, in soil with cohesion
Least embedment   2.000 m

SOIL
Layer      Bottom (m)     Ka     Kp
Sand            6.000  0.333  3.000
Crust           6.800  1.000  1.000
Soft clay       8.200  1.000  1.000
Gravel         20.000  0.228  4.395

CHECKS (pushing and resisting moments are about the anchor)
                        At balance  As ordered
Length (m)                   6.216       9.000
Pushing moment (kNm)         147.7       753.4
Resisting moment (kNm)       147.9      1184.4
Resistance used (%)           99.8        63.6
Anchor force (kN)             35.1        34.7
Peak bending (kNm)            44.9        44.0
Depth of peak (m)            3.468       3.445
The least embedment needs a pile of 8.000 m.

PRESSURES (kPa; resisting is passive earth divided by the passive factor)
Depth  Active  Strip,   Water     Water  Pushing  Resisting     Net  Layer      At
  (m)   earth    line  behind  in front
0.000     0.0     0.0     0.0       0.0      0.0        0.0     0.0  Sand
1.000     6.0     0.0     0.0       0.0      6.0        0.0     6.0  Sand       anchor
2.000    12.0     0.0     0.0       0.0     12.0        0.0    12.0  Sand
3.000    18.0     0.0     0.0       0.0     18.0        0.0    18.0  Sand       water in front
4.000    24.0     0.0     0.0       9.8     14.2        0.0    14.2  Sand
5.000    30.0     0.0     0.0      19.6     10.4        0.0    10.4  Sand
6.000    36.0     0.0     0.0      29.4      6.6        0.0     6.6  Sand       layer bottom, water behind, floor
6.000    30.0     0.0     0.0      29.4      0.6      133.3  -132.7  Crust      water behind, floor
6.216    29.0     0.0     2.1      31.5     -0.4      134.8  -135.2  Crust      balance
6.800    26.2     0.0     7.8      37.2     -3.2      138.8  -142.0  Crust      layer bottom
6.800    92.2     0.0     7.8      37.2     62.8       21.4    41.3  Soft clay
7.000    93.4     0.0     9.8      39.2     64.0       22.3    41.7  Soft clay
8.000    99.6     0.0    19.6      49.0     70.2       26.4    43.8  Soft clay
8.200   100.8     0.0    21.6      51.0     71.4       27.2    44.2  Soft clay  layer bottom
8.200    28.4     0.0    21.6      51.0     -1.0       49.3   -50.3  Gravel
9.000    30.3     0.0    29.4      58.8      0.9       73.3   -72.4  Gravel     toe
