DESIGN (for each metre of wall)
Pile length   7.500 m, of which 1.500 m is below the floor
Anchor        1.000 m below the top, 5.000 m above the floor
Anchor force  43.0 kN
Peak bending  75.8 kNm
Section       S500, 70 kg/m2, stressed to 151.5 of 180 MPa

CONDITIONS (depths are below the top of the wall)
Excavation floor  6.000 m
Water             none
Surface loads     none
Passive factor    1.5
Least pressure    5 kPa for each metre of depth, in soil with cohesion
Least embedment   1.000 m

SOIL
Layer  Bottom (m)     Ka     Kp
Clay       20.000  1.000  1.000

ANCHOR LEVELS TRIED
Depth (m)  Length (m)  Force (kN)  Bending (kNm)  Steel (kg)  Section
    1.000       7.500        43.0           75.8       525.0  S500

CHECKS (pushing and resisting moments are about the anchor)
                        At balance  As ordered
Length (m)                   7.425       7.500
Pushing moment (kNm)         575.7       599.9
Resisting moment (kNm)       575.8       614.5
Resistance used (%)          100.0        97.6
Anchor force (kN)             42.7        43.0
Peak bending (kNm)            74.9        75.8
Depth of peak (m)            4.132       4.144

PRESSURES (kPa; resisting is passive earth divided by the passive factor)
Depth  Active  Strip,   Water     Water  Pushing  Resisting    Net  Layer  At
  (m)   earth    line  behind  in front
0.000     0.0     0.0     0.0       0.0      0.0        0.0    0.0  Clay
1.000     5.0     0.0     0.0       0.0      5.0        0.0    5.0  Clay   anchor
2.000    10.0     0.0     0.0       0.0     10.0        0.0   10.0  Clay
3.000    15.0     0.0     0.0       0.0     15.0        0.0   15.0  Clay
4.000    20.0     0.0     0.0       0.0     20.0        0.0   20.0  Clay
5.000    25.0     0.0     0.0       0.0     25.0        0.0   25.0  Clay
6.000    30.0     0.0     0.0       0.0     30.0        0.0   30.0  Clay   floor
6.000    30.0     0.0     0.0       0.0     30.0       61.3  -31.3  Clay   floor
7.000    41.0     0.0     0.0       0.0     41.0       74.0  -33.0  Clay
7.425    49.1     0.0     0.0       0.0     49.1       79.4  -30.3  Clay   balance
7.500    50.5     0.0     0.0       0.0     50.5       80.3  -29.8  Clay   toe
