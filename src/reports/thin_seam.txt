DESIGN (for each metre of wall)
Pile length   11.000 m, of which 5.000 m is below the floor
Anchor        1.000 m below the top, 5.000 m above the floor
Anchor force  86.9 kN
Peak bending  237.7 kNm
Section       S1800, 109 kg/m2, stressed to 132.1 of 180 MPa

CONDITIONS (depths are below the top of the wall)
Excavation floor  6.000 m
Water             none
Surface loads     none
Passive factor    1.5
Embedment factor  1.4
Least pressure    5 kPa for each metre of depth, in soil with cohesion
Least embedment   1.000 m

SOIL
Layer      Bottom (m)     Ka     Kp
Sand            8.800  0.307  3.255
Soft clay       9.200  1.000  1.000
Gravel         25.000  0.260  3.852

ANCHOR LEVELS TRIED
Depth (m)  Length (m)  Force (kN)  Bending (kNm)  Steel (kg)  Section
    1.000      11.000        86.9          237.7      1199.0  S1800

CHECKS (pushing and resisting moments are about the anchor)
                        At balance  As ordered
Length (m)                   8.781      11.000
Pushing moment (kNm)        1035.0      2275.3
Resisting moment (kNm)      1035.1      4379.5
Resistance used (%)          100.0        52.0
Anchor force (kN)             62.3        86.9
Peak bending (kNm)           134.6       237.7
Depth of peak (m)            4.743       5.604
The embedment factor needs a pile of 9.900 m.
The moments balance again at 9.512 m, so the margin counts from there.

PRESSURES (kPa; resisting is passive earth divided by the passive factor)
 Depth  Active  Strip,   Water     Water  Pushing  Resisting     Net  Layer      At
   (m)   earth    line  behind  in front
 0.000     0.0     0.0     0.0       0.0      0.0        0.0     0.0  Sand
 1.000     5.5     0.0     0.0       0.0      5.5        0.0     5.5  Sand       anchor
 2.000    11.1     0.0     0.0       0.0     11.1        0.0    11.1  Sand
 3.000    16.6     0.0     0.0       0.0     16.6        0.0    16.6  Sand
 4.000    22.1     0.0     0.0       0.0     22.1        0.0    22.1  Sand
 5.000    27.7     0.0     0.0       0.0     27.7        0.0    27.7  Sand
 6.000    33.2     0.0     0.0       0.0     33.2        0.0    33.2  Sand       floor
 6.000    33.2     0.0     0.0       0.0     33.2        0.0    33.2  Sand       floor
 7.000    38.7     0.0     0.0       0.0     38.7       39.1    -0.3  Sand
 8.000    44.2     0.0     0.0       0.0     44.2       78.1   -33.9  Sand
 8.781    48.6     0.0     0.0       0.0     48.6      108.6   -60.0  Sand       balance
 8.800    48.7     0.0     0.0       0.0     48.7      109.4   -60.7  Sand       layer bottom
 8.800   138.4     0.0     0.0       0.0    138.4       46.9    91.5  Soft clay
 9.000   141.6     0.0     0.0       0.0    141.6       49.1    92.5  Soft clay
 9.200   144.8     0.0     0.0       0.0    144.8       51.2    93.6  Soft clay  layer bottom
 9.200    42.8     0.0     0.0       0.0     42.8      145.9  -103.1  Gravel
10.000    46.9     0.0     0.0       0.0     46.9      186.9  -140.0  Gravel
11.000    52.1     0.0     0.0       0.0     52.1      238.3  -186.2  Gravel     toe
