DESIGN (for each metre of wall)
Pile length   7.000 m, of which 1.000 m is below the floor
Anchor        1.000 m below the top, 5.000 m above the floor
Anchor force  41.0 kN
Peak bending  69.7 kNm
Section       S500, 70 kg/m2, stressed to 139.3 of 180 MPa

CONDITIONS (depths are below the top of the wall)
Excavation floor  6.000 m
Water             at 1.000 m behind and 1.000 m in front, 10 kN/m3
Surface loads     none
Passive factor    1.5
Least pressure    5 kPa for each metre of depth, in soil with cohesion
Least embedment   1.000 m

SOIL
Layer  Bottom (m)     Ka     Kp
Clay       25.000  1.000  1.000

ANCHOR LEVELS TRIED
Depth (m)  Length (m)  Force (kN)  Bending (kNm)  Steel (kg)  Section
    1.000       7.000        41.0           69.7       490.0  S500

CHECKS (pushing and resisting moments are about the anchor)
                        At balance  As ordered
Length (m)                   6.786       7.000
Pushing moment (kNm)         270.0       270.0
Resisting moment (kNm)       270.2       354.3
Resistance used (%)           99.9        76.2
Anchor force (kN)             40.0        41.0
Peak bending (kNm)            66.7        69.7
Depth of peak (m)            3.999       4.049
The least embedment needs a pile of 7.000 m.

PRESSURES (kPa; resisting is passive earth divided by the passive factor)
Depth  Active  Strip,   Water     Water  Pushing  Resisting    Net  Layer  At
  (m)   earth    line  behind  in front
0.000     0.0     0.0     0.0       0.0      0.0        0.0    0.0  Clay
1.000     5.0     0.0     0.0       0.0      5.0        0.0    5.0  Clay   anchor, water behind, water in front
2.000    10.0     0.0    10.0      10.0     10.0        0.0   10.0  Clay
3.000    15.0     0.0    20.0      20.0     15.0        0.0   15.0  Clay
4.000    20.0     0.0    30.0      30.0     20.0        0.0   20.0  Clay
5.000    25.0     0.0    40.0      40.0     25.0        0.0   25.0  Clay
6.000    30.0     0.0    50.0      50.0     30.0        0.0   30.0  Clay   floor
6.000     0.0     0.0    50.0      50.0      0.0       61.3  -61.3  Clay   floor
6.786     0.0     0.0    57.9      57.9      0.0       66.0  -66.0  Clay   balance
7.000     0.0     0.0    60.0      60.0      0.0       67.3  -67.3  Clay   toe
