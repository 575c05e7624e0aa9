DESIGN (for each metre of wall)
Pile length   7.000 m, of which 1.000 m is below the floor
Anchor        1.000 m below the top, 5.000 m above the floor
Anchor force  41.9 kN
Peak bending  70.0 kNm
Section       S500, 70 kg/m2, stressed to 140.0 of 180 MPa

CONDITIONS (depths are below the top of the wall)
Excavation floor  6.000 m
Water             at 1.500 m behind and 3.000 m in front, 9 kN/m3
Surface loads     none
Passive factor    1.5
Least pressure    5 kPa for each metre of depth, in soil with cohesion
Least embedment   1.000 m

SOIL
Layer  Bottom (m)     Ka     Kp
Peat        2.000  0.472  2.117
Clay       25.000  1.000  1.000

ANCHOR LEVELS TRIED
Depth (m)  Length (m)  Force (kN)  Bending (kNm)  Steel (kg)  Section
    1.000       7.000        41.9           70.0       490.0  S500

CHECKS (pushing and resisting moments are about the anchor)
                        At balance  As ordered
Length (m)                   6.966       7.000
Pushing moment (kNm)         342.1       344.9
Resisting moment (kNm)       342.4       356.2
Resistance used (%)           99.9        96.8
Anchor force (kN)             41.8        41.9
Peak bending (kNm)            69.6        70.0
Depth of peak (m)            4.037       4.044

PRESSURES (kPa; resisting is passive earth divided by the passive factor)
Depth  Active  Strip,   Water     Water  Pushing  Resisting    Net  Layer  At
  (m)   earth    line  behind  in front
0.000     0.0     0.0     0.0       0.0      0.0        0.0    0.0  Peat
1.000     5.2     0.0     0.0       0.0      5.2        0.0    5.2  Peat   anchor
1.500     7.8     0.0     0.0       0.0      7.8        0.0    7.8  Peat   water behind
2.000     8.3     0.0     4.5       0.0     12.8        0.0   12.8  Peat   layer bottom
2.000     5.5     0.0     4.5       0.0     10.0        0.0   10.0  Clay
3.000     1.5     0.0    13.5       0.0     15.0        0.0   15.0  Clay   water in front
4.000     6.5     0.0    22.5       9.0     20.0        0.0   20.0  Clay
5.000    11.5     0.0    31.5      18.0     25.0        0.0   25.0  Clay
6.000    16.5     0.0    40.5      27.0     30.0        0.0   30.0  Clay   floor
6.000     0.0     0.0    40.5      27.0     13.5       61.3  -47.8  Clay   floor
6.966     0.0     0.0    49.2      35.7     13.5       67.8  -54.3  Clay   balance
7.000     0.0     0.0    49.5      36.0     13.5       68.0  -54.5  Clay   toe
