DESIGN (for each metre of wall)
Pile length   9.000 m, of which 3.000 m is below the floor
Anchor        1.000 m below the top, 5.000 m above the floor
Anchor force  64.0 kN
Peak bending  141.3 kNm
Section       First, 97 kg/m2, stressed to 117.8 of 180 MPa

CONDITIONS (depths are below the top of the wall)
Excavation floor  6.000 m
Water             none
Surface loads     none
Passive factor    1.5
Least pressure    5 kPa for each metre of depth, in soil with cohesion
Least embedment   1.000 m

SOIL
Layer  Bottom (m)     Ka     Kp
Sand       25.000  0.307  3.255

ANCHOR LEVELS TRIED
Depth (m)  Length (m)  Force (kN)  Bending (kNm)  Steel (kg)  Section
    2.000       9.000        74.7          109.4       873.0  First
    1.000       9.000        64.0          141.3       873.0  First
    1.500       9.000        69.0          126.1       873.0  First

CHECKS (pushing and resisting moments are about the anchor)
                        At balance  As ordered
Length (m)                   8.781       9.000
Pushing moment (kNm)        1035.0      1120.0
Resisting moment (kNm)      1035.1      1230.2
Resistance used (%)          100.0        91.0
Anchor force (kN)             62.3        64.0
Peak bending (kNm)           134.6       141.3
Depth of peak (m)            4.743       4.811

PRESSURES (kPa; resisting is passive earth divided by the passive factor)
Depth  Active  Strip,   Water     Water  Pushing  Resisting    Net  Layer  At
  (m)   earth    line  behind  in front
0.000     0.0     0.0     0.0       0.0      0.0        0.0    0.0  Sand
1.000     5.5     0.0     0.0       0.0      5.5        0.0    5.5  Sand   anchor
2.000    11.1     0.0     0.0       0.0     11.1        0.0   11.1  Sand
3.000    16.6     0.0     0.0       0.0     16.6        0.0   16.6  Sand
4.000    22.1     0.0     0.0       0.0     22.1        0.0   22.1  Sand
5.000    27.7     0.0     0.0       0.0     27.7        0.0   27.7  Sand
6.000    33.2     0.0     0.0       0.0     33.2        0.0   33.2  Sand   floor
6.000    33.2     0.0     0.0       0.0     33.2        0.0   33.2  Sand   floor
7.000    38.7     0.0     0.0       0.0     38.7       39.1   -0.3  Sand
8.000    44.2     0.0     0.0       0.0     44.2       78.1  -33.9  Sand
8.781    48.6     0.0     0.0       0.0     48.6      108.6  -60.0  Sand   balance
9.000    49.8     0.0     0.0       0.0     49.8      117.2  -67.4  Sand   toe
