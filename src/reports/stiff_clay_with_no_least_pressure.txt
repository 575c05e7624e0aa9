DESIGN (for each metre of wall)
Pile length   6.500 m, of which 0.500 m is below the floor
Anchor        1.000 m below the top, 5.000 m above the floor
Anchor force  1.6 kN
Peak bending  6.3 kNm
Section       S500, 70 kg/m2, stressed to 12.6 of 180 MPa

CONDITIONS (depths are below the top of the wall)
Excavation floor  6.000 m
Water             none
Surface loads     none
Passive factor    1.5
Least pressure    0 kPa for each metre of depth, in soil with cohesion
Least embedment   0.000 m

SOIL
Layer  Bottom (m)     Ka     Kp
Clay       20.000  1.000  1.000

ANCHOR LEVELS TRIED
Depth (m)  Length (m)  Force (kN)  Bending (kNm)  Steel (kg)  Section
    1.000       6.500         1.6            6.3       455.0  S500

CHECKS (pushing and resisting moments are about the anchor)
                        At balance  As ordered
Length (m)                   6.298       6.500
Pushing moment (kNm)          96.9       129.2
Resisting moment (kNm)        97.0       169.4
Resistance used (%)           99.9        76.2
Anchor force (kN)              1.4         1.6
Peak bending (kNm)             5.5         6.3
Depth of peak (m)            5.215       5.243

PRESSURES (kPa; resisting is passive earth divided by the passive factor)
Depth  Active  Strip,   Water     Water  Pushing  Resisting    Net  Layer  At
  (m)   earth    line  behind  in front
0.000     0.0     0.0     0.0       0.0      0.0        0.0    0.0  Clay
1.000     0.0     0.0     0.0       0.0      0.0        0.0    0.0  Clay   anchor
2.000     0.0     0.0     0.0       0.0      0.0        0.0    0.0  Clay
3.000     0.0     0.0     0.0       0.0      0.0        0.0    0.0  Clay
4.000     0.0     0.0     0.0       0.0      0.0        0.0    0.0  Clay
5.000     3.0     0.0     0.0       0.0      3.0        0.0    3.0  Clay
6.000    22.0     0.0     0.0       0.0     22.0        0.0   22.0  Clay   floor
6.000    22.0     0.0     0.0       0.0     22.0       61.3  -39.3  Clay   floor
6.298    27.7     0.0     0.0       0.0     27.7       65.1  -37.4  Clay   balance
6.500    31.5     0.0     0.0       0.0     31.5       67.7  -36.2  Clay   toe
