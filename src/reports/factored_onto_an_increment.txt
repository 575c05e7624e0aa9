DESIGN (for each metre of wall)
Pile length   12.100 m, of which 3.300 m is below the floor
Anchor        1.500 m below the top, 7.300 m above the floor
Anchor force  125.1 kN
Peak bending  372.9 kNm
Section       S2600, 147 kg/m2, stressed to 143.5 of 180 MPa

CONDITIONS (depths are below the top of the wall)
Excavation floor  8.800 m
Water             none
Surface loads     none
Passive factor    1
Embedment factor  1.1
Least pressure    5 kPa for each metre of depth, in soil with cohesion
Least embedment   1.000 m

SOIL
Layer  Bottom (m)     Ka     Kp
Sand       20.000  0.307  3.255

ANCHOR LEVELS TRIED
Depth (m)  Length (m)  Force (kN)  Bending (kNm)  Steel (kg)  Section
    1.500      12.100       125.1          372.9      1778.7  S2600

CHECKS (pushing and resisting moments are about the anchor)
                        At balance  As ordered
Length (m)                  11.800      12.100
Pushing moment (kNm)        2451.4      2658.7
Resisting moment (kNm)      2451.7      3030.3
Resistance used (%)          100.0        87.7
Anchor force (kN)            121.5       125.1
Peak bending (kNm)           354.4       372.9
Depth of peak (m)            6.627       6.724
The embedment factor needs a pile of 12.100 m.

PRESSURES (kPa; resisting is passive earth divided by the passive factor)
 Depth  Active  Strip,   Water     Water  Pushing  Resisting     Net  Layer  At
   (m)   earth    line  behind  in front
 0.000     0.0     0.0     0.0       0.0      0.0        0.0     0.0  Sand
 1.000     5.5     0.0     0.0       0.0      5.5        0.0     5.5  Sand
 1.500     8.3     0.0     0.0       0.0      8.3        0.0     8.3  Sand   anchor
 2.000    11.1     0.0     0.0       0.0     11.1        0.0    11.1  Sand
 3.000    16.6     0.0     0.0       0.0     16.6        0.0    16.6  Sand
 4.000    22.1     0.0     0.0       0.0     22.1        0.0    22.1  Sand
 5.000    27.7     0.0     0.0       0.0     27.7        0.0    27.7  Sand
 6.000    33.2     0.0     0.0       0.0     33.2        0.0    33.2  Sand
 7.000    38.7     0.0     0.0       0.0     38.7        0.0    38.7  Sand
 8.000    44.2     0.0     0.0       0.0     44.2        0.0    44.2  Sand
 8.800    48.7     0.0     0.0       0.0     48.7        0.0    48.7  Sand   floor
 8.800    48.7     0.0     0.0       0.0     48.7        0.0    48.7  Sand   floor
 9.000    49.8     0.0     0.0       0.0     49.8       11.7    38.1  Sand
10.000    55.3     0.0     0.0       0.0     55.3       70.3   -15.0  Sand
11.000    60.8     0.0     0.0       0.0     60.8      128.9   -68.0  Sand
11.800    65.3     0.0     0.0       0.0     65.3      175.7  -110.5  Sand   balance
12.000    66.4     0.0     0.0       0.0     66.4      187.5  -121.1  Sand
12.100    66.9     0.0     0.0       0.0     66.9      193.3  -126.4  Sand   toe
