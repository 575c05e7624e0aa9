DESIGN (for each metre of wall)
Pile length   12.500 m, of which 6.500 m is below the floor
Anchor        1.000 m below the top, 5.000 m above the floor
Anchor force  111.5 kN
Peak bending  360.4 kNm
Section       S2600, 147 kg/m2, stressed to 138.6 of 180 MPa

CASES (forces are for the chosen anchor and pile)
Case       Floor (m)  Length alone (m)  Force (kN)  Bending (kNm)  Governs
Main           6.000             9.900        92.6          264.6
Soft spot      6.000             9.100       111.5          360.4  force, bending
No shorter pile holds with enough embedment in every case.

ANCHOR LEVELS TRIED
Depth (m)  Length (m)  Force (kN)  Bending (kNm)  Steel (kg)  Section
    1.000      12.500       111.5          360.4      1837.5  S2600

CASE Main

CONDITIONS (depths are below the top of the wall)
Excavation floor  6.000 m
Water             none
Surface loads     none
Passive factor    1.5
Embedment factor  1.4
Least pressure    5 kPa for each metre of depth, in soil with cohesion
Least embedment   1.000 m

SOIL
Layer  Bottom (m)     Ka     Kp
Sand       25.000  0.307  3.255

CHECKS (pushing and resisting moments are about the anchor)
                        At balance  As ordered
Length (m)                   8.781      12.500
Pushing moment (kNm)        1035.0      3168.6
Resisting moment (kNm)      1035.1      7700.4
Resistance used (%)          100.0        41.1
Anchor force (kN)             62.3        92.6
Peak bending (kNm)           134.6       264.6
Depth of peak (m)            4.743       5.786
The embedment factor needs a pile of 9.900 m.

PRESSURES (kPa; resisting is passive earth divided by the passive factor)
 Depth  Active  Strip,   Water     Water  Pushing  Resisting     Net  Layer  At
   (m)   earth    line  behind  in front
 0.000     0.0     0.0     0.0       0.0      0.0        0.0     0.0  Sand
 1.000     5.5     0.0     0.0       0.0      5.5        0.0     5.5  Sand   anchor
 2.000    11.1     0.0     0.0       0.0     11.1        0.0    11.1  Sand
 3.000    16.6     0.0     0.0       0.0     16.6        0.0    16.6  Sand
 4.000    22.1     0.0     0.0       0.0     22.1        0.0    22.1  Sand
 5.000    27.7     0.0     0.0       0.0     27.7        0.0    27.7  Sand
 6.000    33.2     0.0     0.0       0.0     33.2        0.0    33.2  Sand   floor
 6.000    33.2     0.0     0.0       0.0     33.2        0.0    33.2  Sand   floor
 7.000    38.7     0.0     0.0       0.0     38.7       39.1    -0.3  Sand
 8.000    44.2     0.0     0.0       0.0     44.2       78.1   -33.9  Sand
 8.781    48.6     0.0     0.0       0.0     48.6      108.6   -60.0  Sand   balance
 9.000    49.8     0.0     0.0       0.0     49.8      117.2   -67.4  Sand
10.000    55.3     0.0     0.0       0.0     55.3      156.2  -100.9  Sand
11.000    60.8     0.0     0.0       0.0     60.8      195.3  -134.4  Sand
12.000    66.4     0.0     0.0       0.0     66.4      234.3  -168.0  Sand
12.500    69.1     0.0     0.0       0.0     69.1      253.9  -184.7  Sand   toe

CASE Soft spot

CONDITIONS (depths are below the top of the wall)
Excavation floor  6.000 m
Water             none
Surface loads     none
Passive factor    1.5
Embedment factor  1.1
Least pressure    5 kPa for each metre of depth, in soil with cohesion
Least embedment   1.000 m

SOIL
Layer      Bottom (m)     Ka     Kp
Sand            9.000  0.307  3.255
Soft clay      11.000  1.000  1.000
Gravel         25.000  0.260  3.852

CHECKS (pushing and resisting moments are about the anchor)
                        At balance  As ordered
Length (m)                   8.781      12.500
Pushing moment (kNm)        1035.0      4851.0
Resisting moment (kNm)      1035.1      6513.9
Resistance used (%)          100.0        74.5
Anchor force (kN)             62.3       111.5
Peak bending (kNm)           134.6       360.4
Depth of peak (m)            4.743       6.420
The embedment factor needs a pile of 9.100 m.

PRESSURES (kPa; resisting is passive earth divided by the passive factor)
 Depth  Active  Strip,   Water     Water  Pushing  Resisting     Net  Layer      At
   (m)   earth    line  behind  in front
 0.000     0.0     0.0     0.0       0.0      0.0        0.0     0.0  Sand
 1.000     5.5     0.0     0.0       0.0      5.5        0.0     5.5  Sand       anchor
 2.000    11.1     0.0     0.0       0.0     11.1        0.0    11.1  Sand
 3.000    16.6     0.0     0.0       0.0     16.6        0.0    16.6  Sand
 4.000    22.1     0.0     0.0       0.0     22.1        0.0    22.1  Sand
 5.000    27.7     0.0     0.0       0.0     27.7        0.0    27.7  Sand
 6.000    33.2     0.0     0.0       0.0     33.2        0.0    33.2  Sand       floor
 6.000    33.2     0.0     0.0       0.0     33.2        0.0    33.2  Sand       floor
 7.000    38.7     0.0     0.0       0.0     38.7       39.1    -0.3  Sand
 8.000    44.2     0.0     0.0       0.0     44.2       78.1   -33.9  Sand
 8.781    48.6     0.0     0.0       0.0     48.6      108.6   -60.0  Sand       balance
 9.000    49.8     0.0     0.0       0.0     49.8      117.2   -67.4  Sand       layer bottom
 9.000   142.0     0.0     0.0       0.0    142.0       49.3    92.7  Soft clay
10.000   158.0     0.0     0.0       0.0    158.0       60.0    98.0  Soft clay
11.000   174.0     0.0     0.0       0.0    174.0       70.7   103.3  Soft clay  layer bottom
11.000    50.4     0.0     0.0       0.0     50.4      220.8  -170.5  Gravel
12.000    55.6     0.0     0.0       0.0     55.6      272.2  -216.6  Gravel
12.500    58.2     0.0     0.0       0.0     58.2      297.9  -239.7  Gravel     toe
