DESIGN (for each metre of wall)
Pile length   10.000 m, of which 3.500 m is below the floor
Anchor        1.000 m below the top, 5.500 m above the floor
Anchor force  116.3 kN
Peak bending  234.5 kNm
Section       S1800, 109 kg/m2, stressed to 130.3 of 180 MPa

CASES (forces are for the chosen anchor and pile)
Case     Floor (m)  Length alone (m)  Force (kN)  Bending (kNm)  Governs
Main         6.000             9.000        72.2          173.5
Overdig      6.500            10.000        76.5          191.7  length
Crane        6.000             8.500       116.3          234.5  force, bending

ANCHOR LEVELS TRIED
Depth (m)  Length (m)  Force (kN)  Bending (kNm)  Steel (kg)  Section
    1.000      10.000       116.3          234.5      1090.0  S1800

CASE Main

CONDITIONS (depths are below the top of the wall)
Excavation floor  6.000 m
Water             none
Surface loads     none
Passive factor    1
Embedment factor  1.4
Least pressure    5 kPa for each metre of depth, in soil with cohesion
Least embedment   1.000 m

SOIL
Layer  Bottom (m)     Ka     Kp
Sand       20.000  0.307  3.255

CHECKS (pushing and resisting moments are about the anchor)
                        At balance  As ordered
Length (m)                   8.048      10.000
Pushing moment (kNm)         781.9      1567.0
Resisting moment (kNm)       782.0      3593.1
Resistance used (%)          100.0        43.6
Anchor force (kN)             56.3        72.2
Peak bending (kNm)           113.0       173.5
Depth of peak (m)            4.511       5.108
The embedment factor needs a pile of 9.000 m.

PRESSURES (kPa; resisting is passive earth divided by the passive factor)
 Depth  Active  Strip,   Water     Water  Pushing  Resisting     Net  Layer  At
   (m)   earth    line  behind  in front
 0.000     0.0     0.0     0.0       0.0      0.0        0.0     0.0  Sand
 1.000     5.5     0.0     0.0       0.0      5.5        0.0     5.5  Sand   anchor
 2.000    11.1     0.0     0.0       0.0     11.1        0.0    11.1  Sand
 3.000    16.6     0.0     0.0       0.0     16.6        0.0    16.6  Sand
 4.000    22.1     0.0     0.0       0.0     22.1        0.0    22.1  Sand
 5.000    27.7     0.0     0.0       0.0     27.7        0.0    27.7  Sand
 6.000    33.2     0.0     0.0       0.0     33.2        0.0    33.2  Sand   floor
 6.000    33.2     0.0     0.0       0.0     33.2        0.0    33.2  Sand   floor
 7.000    38.7     0.0     0.0       0.0     38.7       58.6   -19.9  Sand
 8.000    44.2     0.0     0.0       0.0     44.2      117.2   -72.9  Sand
 8.048    44.5     0.0     0.0       0.0     44.5      120.0   -75.5  Sand   balance
 9.000    49.8     0.0     0.0       0.0     49.8      175.7  -126.0  Sand
10.000    55.3     0.0     0.0       0.0     55.3      234.3  -179.0  Sand   toe

CASE Overdig

CONDITIONS (depths are below the top of the wall)
Excavation floor  6.500 m
Water             none
Surface loads     none
Passive factor    1
Embedment factor  1.4
Least pressure    5 kPa for each metre of depth, in soil with cohesion
Least embedment   1.000 m

SOIL
Layer  Bottom (m)     Ka     Kp
Sand       20.000  0.307  3.255

CHECKS (pushing and resisting moments are about the anchor)
                        At balance  As ordered
Length (m)                   8.728      10.000
Pushing moment (kNm)        1015.1      1567.0
Resisting moment (kNm)      1015.7      2810.7
Resistance used (%)           99.9        55.8
Anchor force (kN)             65.4        76.5
Peak bending (kNm)           146.5       191.7
Depth of peak (m)            4.861       5.259
The embedment factor needs a pile of 10.000 m.

PRESSURES (kPa; resisting is passive earth divided by the passive factor)
 Depth  Active  Strip,   Water     Water  Pushing  Resisting     Net  Layer  At
   (m)   earth    line  behind  in front
 0.000     0.0     0.0     0.0       0.0      0.0        0.0     0.0  Sand
 1.000     5.5     0.0     0.0       0.0      5.5        0.0     5.5  Sand   anchor
 2.000    11.1     0.0     0.0       0.0     11.1        0.0    11.1  Sand
 3.000    16.6     0.0     0.0       0.0     16.6        0.0    16.6  Sand
 4.000    22.1     0.0     0.0       0.0     22.1        0.0    22.1  Sand
 5.000    27.7     0.0     0.0       0.0     27.7        0.0    27.7  Sand
 6.000    33.2     0.0     0.0       0.0     33.2        0.0    33.2  Sand
 6.500    35.9     0.0     0.0       0.0     35.9        0.0    35.9  Sand   floor
 6.500    35.9     0.0     0.0       0.0     35.9        0.0    35.9  Sand   floor
 7.000    38.7     0.0     0.0       0.0     38.7       29.3     9.4  Sand
 8.000    44.2     0.0     0.0       0.0     44.2       87.9   -43.6  Sand
 8.728    48.3     0.0     0.0       0.0     48.3      130.5   -82.3  Sand   balance
 9.000    49.8     0.0     0.0       0.0     49.8      146.5   -96.7  Sand
10.000    55.3     0.0     0.0       0.0     55.3      205.0  -149.7  Sand   toe

CASE Crane

CONDITIONS (depths are below the top of the wall)
Excavation floor  6.000 m
Water             none
Surface loads     30 kPa everywhere
Passive factor    1
Least pressure    5 kPa for each metre of depth, in soil with cohesion
Least embedment   1.000 m

SOIL
Layer  Bottom (m)     Ka     Kp
Sand       20.000  0.307  3.255

CHECKS (pushing and resisting moments are about the anchor)
                        At balance  As ordered
Length (m)                   8.450      10.000
Pushing moment (kNm)        1166.1      1935.7
Resisting moment (kNm)      1166.3      3593.1
Resistance used (%)          100.0        53.9
Anchor force (kN)             99.6       116.3
Peak bending (kNm)           171.2       234.5
Depth of peak (m)            4.561       5.027

PRESSURES (kPa; resisting is passive earth divided by the passive factor)
 Depth  Active  Strip,   Water     Water  Pushing  Resisting     Net  Layer  At
   (m)   earth    line  behind  in front
 0.000     9.2     0.0     0.0       0.0      9.2        0.0     9.2  Sand
 1.000    14.7     0.0     0.0       0.0     14.7        0.0    14.7  Sand   anchor
 2.000    20.3     0.0     0.0       0.0     20.3        0.0    20.3  Sand
 3.000    25.8     0.0     0.0       0.0     25.8        0.0    25.8  Sand
 4.000    31.3     0.0     0.0       0.0     31.3        0.0    31.3  Sand
 5.000    36.9     0.0     0.0       0.0     36.9        0.0    36.9  Sand
 6.000    42.4     0.0     0.0       0.0     42.4        0.0    42.4  Sand   floor
 6.000    42.4     0.0     0.0       0.0     42.4        0.0    42.4  Sand   floor
 7.000    47.9     0.0     0.0       0.0     47.9       58.6   -10.7  Sand
 8.000    53.5     0.0     0.0       0.0     53.5      117.2   -63.7  Sand
 8.450    56.0     0.0     0.0       0.0     56.0      143.5   -87.6  Sand   balance
 9.000    59.0     0.0     0.0       0.0     59.0      175.7  -116.8  Sand
10.000    64.5     0.0     0.0       0.0     64.5      234.3  -169.8  Sand   toe
