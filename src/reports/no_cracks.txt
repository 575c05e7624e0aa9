DESIGN (for each metre of wall)
Pile length   7.800 m, of which 2.800 m is below the floor
Anchor        2.900 m below the top, 2.100 m above the floor
Anchor force  73.3 kN
Peak bending  49.7 kNm
Section       S500, 70 kg/m2, stressed to 99.3 of 180 MPa

CASES (forces are for the chosen anchor and pile)
Case       Floor (m)  Length alone (m)  Force (kN)  Bending (kNm)  Governs
Main           5.000             7.700        73.3           43.0  force
No cracks      5.000             7.800        60.5           49.7  length, bending

ANCHOR LEVELS TRIED
Depth (m)  Length (m)  Force (kN)  Bending (kNm)  Steel (kg)  Section
    2.900       7.800        73.3           49.7       546.0  S500

CASE Main

CONDITIONS (depths are below the top of the wall)
Excavation floor  5.000 m
Water             none
Surface loads     none
Passive factor    1.5
Least pressure    5 kPa for each metre of depth, in soil with cohesion
Least embedment   1.000 m

SOIL
Layer  Bottom (m)     Ka     Kp
Silt        4.000  0.490  2.040
Sand       20.000  0.376  2.663

CHECKS (pushing and resisting moments are about the anchor)
                        At balance  As ordered
Length (m)                   7.689       7.800
Pushing moment (kNm)         449.7       477.8
Resisting moment (kNm)       449.7       496.9
Resistance used (%)          100.0        96.2
Anchor force (kN)             72.5        73.3
Peak bending (kNm)            41.1        43.0
Depth of peak (m)            4.994       5.020

PRESSURES (kPa; resisting is passive earth divided by the passive factor)
Depth  Active  Strip,   Water     Water  Pushing  Resisting    Net  Layer  At
  (m)   earth    line  behind  in front
0.000     0.0     0.0     0.0       0.0      0.0        0.0    0.0  Silt
1.000     5.0     0.0     0.0       0.0      5.0        0.0    5.0  Silt
2.000    10.0     0.0     0.0       0.0     10.0        0.0   10.0  Silt
2.900    14.5     0.0     0.0       0.0     14.5        0.0   14.5  Silt   anchor
3.000    15.3     0.0     0.0       0.0     15.3        0.0   15.3  Silt
4.000    24.1     0.0     0.0       0.0     24.1        0.0   24.1  Silt   layer bottom
4.000    27.0     0.0     0.0       0.0     27.0        0.0   27.0  Sand
5.000    33.8     0.0     0.0       0.0     33.8        0.0   33.8  Sand   floor
5.000    33.8     0.0     0.0       0.0     33.8        0.0   33.8  Sand   floor
6.000    40.6     0.0     0.0       0.0     40.6       32.0    8.6  Sand
7.000    47.3     0.0     0.0       0.0     47.3       63.9  -16.6  Sand
7.689    52.0     0.0     0.0       0.0     52.0       85.9  -34.0  Sand   balance
7.800    52.7     0.0     0.0       0.0     52.7       89.5  -36.8  Sand   toe

CASE No cracks

CONDITIONS (depths are below the top of the wall)
Excavation floor  5.000 m
Water             none
Surface loads     none
Passive factor    1.5
Least pressure    0 kPa for each metre of depth, in soil with cohesion
Least embedment   1.000 m

SOIL
Layer  Bottom (m)     Ka     Kp
Silt        4.000  0.490  2.040
Sand       20.000  0.376  2.663

CHECKS (pushing and resisting moments are about the anchor)
                        At balance  As ordered
Length (m)                   7.772       7.800
Pushing moment (kNm)         484.6       491.8
Resisting moment (kNm)       484.7       496.9
Resistance used (%)          100.0        99.0
Anchor force (kN)             60.3        60.5
Peak bending (kNm)            49.2        49.7
Depth of peak (m)            4.908       4.915

PRESSURES (kPa; resisting is passive earth divided by the passive factor)
Depth  Active  Strip,   Water     Water  Pushing  Resisting    Net  Layer  At
  (m)   earth    line  behind  in front
0.000     0.0     0.0     0.0       0.0      0.0        0.0    0.0  Silt
1.000     0.0     0.0     0.0       0.0      0.0        0.0    0.0  Silt
2.000     6.4     0.0     0.0       0.0      6.4        0.0    6.4  Silt
2.900    14.4     0.0     0.0       0.0     14.4        0.0   14.4  Silt   anchor
3.000    15.3     0.0     0.0       0.0     15.3        0.0   15.3  Silt
4.000    24.1     0.0     0.0       0.0     24.1        0.0   24.1  Silt   layer bottom
4.000    27.0     0.0     0.0       0.0     27.0        0.0   27.0  Sand
5.000    33.8     0.0     0.0       0.0     33.8        0.0   33.8  Sand   floor
5.000    33.8     0.0     0.0       0.0     33.8        0.0   33.8  Sand   floor
6.000    40.6     0.0     0.0       0.0     40.6       32.0    8.6  Sand
7.000    47.3     0.0     0.0       0.0     47.3       63.9  -16.6  Sand
7.772    52.5     0.0     0.0       0.0     52.5       88.6  -36.0  Sand   balance
7.800    52.7     0.0     0.0       0.0     52.7       89.5  -36.8  Sand   toe
