DESIGN (for each metre of wall)
Pile length   8.000 m, of which 2.000 m is below the floor
Anchor        1.000 m below the top, 5.000 m above the floor
Anchor force  81.8 kN
Peak bending  162.6 kNm
Section       S1200, 97 kg/m2, stressed to 135.5 of 180 MPa

CONDITIONS (depths are below the top of the wall)
Excavation floor  6.000 m
Water             at 3.000 m behind and 6.000 m in front, 10 kN/m3
Surface loads     none
Passive factor    1.5
Least pressure    9.8 kPa for each metre of depth, in soil with cohesion
Least embedment   1.000 m

SOIL
Layer  Bottom (m)     Ka     Kp
Silt        2.000  0.333  3.000
Clay       20.000  1.000  1.000

ANCHOR LEVELS TRIED
Depth (m)  Length (m)  Force (kN)  Bending (kNm)  Steel (kg)  Section
    1.000       8.000        81.8          162.6       776.0  S1200

CHECKS (pushing and resisting moments are about the anchor)
                        At balance  As ordered
Length (m)                   7.982       8.000
Pushing moment (kNm)        1222.4      1229.7
Resisting moment (kNm)      1222.7      1236.4
Resistance used (%)          100.0        99.5
Anchor force (kN)             81.7        81.8
Peak bending (kNm)           162.1       162.6
Depth of peak (m)            4.267       4.271

PRESSURES (kPa; resisting is passive earth divided by the passive factor)
Depth  Active  Strip,   Water     Water  Pushing  Resisting    Net  Layer  At
  (m)   earth    line  behind  in front
0.000     0.0     0.0     0.0       0.0      0.0        0.0    0.0  Silt
1.000     6.0     0.0     0.0       0.0      6.0        0.0    6.0  Silt   anchor
2.000    12.0     0.0     0.0       0.0     12.0        0.0   12.0  Silt   layer bottom
2.000    19.6     0.0     0.0       0.0     19.6        0.0   19.6  Clay
3.000    29.4     0.0     0.0       0.0     29.4        0.0   29.4  Clay   water behind
4.000    29.2     0.0    10.0       0.0     39.2        0.0   39.2  Clay
5.000    29.0     0.0    20.0       0.0     49.0        0.0   49.0  Clay
6.000    28.8     0.0    30.0       0.0     58.8        0.0   58.8  Clay   water in front, floor
6.000    28.8     0.0    30.0       0.0     58.8       96.0  -37.2  Clay   water in front, floor
7.000    28.6     0.0    40.0      10.0     58.6      102.7  -44.1  Clay
7.982    28.4     0.0    49.8      19.8     58.4      109.2  -50.8  Clay   balance
8.000    28.4     0.0    50.0      20.0     58.4      109.3  -50.9  Clay   toe
