DESIGN (for each metre of wall)
Pile length   7.000 m, of which 1.000 m is below the floor
Anchor        3.500 m below the top, 2.500 m above the floor
Anchor force  90.0 kN
Peak bending  42.9 kNm
Section       S500, 70 kg/m2, stressed to 85.8 of 180 MPa

CONDITIONS (depths are below the top of the wall)
Excavation floor  6.000 m
Water             none
Surface loads     none
Passive factor    1.5
Least pressure    5 kPa for each metre of depth, in soil with cohesion
Least embedment   1.000 m

SOIL
Layer       Bottom (m)     Ka     Kp
Sand             6.000  0.333  3.000
Stiff clay      20.000  1.000  1.000

ANCHOR LEVELS TRIED
Depth (m)  Length (m)  Force (kN)  Bending (kNm)  Steel (kg)  Section
    3.500       7.000        90.0           42.9       490.0  S500

CHECKS (pushing and resisting moments are about the anchor)
                        At balance  As ordered
Length (m)                   6.124       7.000
Pushing moment (kNm)          63.6       151.9
Resisting moment (kNm)        63.8       621.1
Resistance used (%)           99.7        24.5
Anchor force (kN)             87.0        90.0
Peak bending (kNm)            42.9        42.9
Depth of peak (m)            3.500       3.500
The least embedment needs a pile of 7.000 m.

PRESSURES (kPa; resisting is passive earth divided by the passive factor)
Depth  Active  Strip,   Water     Water  Pushing  Resisting     Net  Layer       At
  (m)   earth    line  behind  in front
0.000     0.0     0.0     0.0       0.0      0.0        0.0     0.0  Sand
1.000     6.0     0.0     0.0       0.0      6.0        0.0     6.0  Sand
2.000    12.0     0.0     0.0       0.0     12.0        0.0    12.0  Sand
3.000    18.0     0.0     0.0       0.0     18.0        0.0    18.0  Sand
3.500    21.0     0.0     0.0       0.0     21.0        0.0    21.0  Sand        anchor
4.000    24.0     0.0     0.0       0.0     24.0        0.0    24.0  Sand
5.000    30.0     0.0     0.0       0.0     30.0        0.0    30.0  Sand
6.000    36.0     0.0     0.0       0.0     36.0        0.0    36.0  Sand        layer bottom, floor
6.000    30.0     0.0     0.0       0.0     30.0      200.0  -170.0  Stiff clay  floor
6.124    30.6     0.0     0.0       0.0     30.6      201.7  -171.0  Stiff clay  balance
7.000    35.0     0.0     0.0       0.0     35.0      213.3  -178.3  Stiff clay  toe
