DESIGN (for each metre of wall)
Pile length   14.200 m, of which 8.200 m is below the floor
Anchor        1.000 m below the top, 5.000 m above the floor
Anchor force  158.4 kN
Peak bending  675.0 kNm
Section       S4600, 229 kg/m2, stressed to 146.8 of 180 MPa

CONDITIONS (depths are below the top of the wall)
Excavation floor  6.000 m
Water             none
Surface loads     none
Passive factor    1.5
Embedment factor  1.4
Least pressure    5 kPa for each metre of depth, in soil with cohesion
Least embedment   1.000 m

SOIL
Layer      Bottom (m)     Ka     Kp
Sand            9.000  0.307  3.255
Soft clay      11.000  1.000  1.000
Gravel         25.000  0.260  3.852

ANCHOR LEVELS TRIED
Depth (m)  Length (m)  Force (kN)  Bending (kNm)  Steel (kg)  Section
    1.000      14.200       158.4          675.0      3251.8  S4600

CHECKS (pushing and resisting moments are about the anchor)
                        At balance  As ordered
Length (m)                   8.781      14.200
Pushing moment (kNm)        1035.0      6166.8
Resisting moment (kNm)      1035.1     13705.4
Resistance used (%)          100.0        45.0
Anchor force (kN)             62.3       158.4
Peak bending (kNm)           134.6       675.0
Depth of peak (m)            4.743       9.112
The embedment factor needs a pile of 9.900 m.
Rounded up to 9.900 m, the toe didn't hold, so the pile was made longer.
The moments balance again at 11.837 m, so the margin counts from there.

PRESSURES (kPa; resisting is passive earth divided by the passive factor)
 Depth  Active  Strip,   Water     Water  Pushing  Resisting     Net  Layer      At
   (m)   earth    line  behind  in front
 0.000     0.0     0.0     0.0       0.0      0.0        0.0     0.0  Sand
 1.000     5.5     0.0     0.0       0.0      5.5        0.0     5.5  Sand       anchor
 2.000    11.1     0.0     0.0       0.0     11.1        0.0    11.1  Sand
 3.000    16.6     0.0     0.0       0.0     16.6        0.0    16.6  Sand
 4.000    22.1     0.0     0.0       0.0     22.1        0.0    22.1  Sand
 5.000    27.7     0.0     0.0       0.0     27.7        0.0    27.7  Sand
 6.000    33.2     0.0     0.0       0.0     33.2        0.0    33.2  Sand       floor
 6.000    33.2     0.0     0.0       0.0     33.2        0.0    33.2  Sand       floor
 7.000    38.7     0.0     0.0       0.0     38.7       39.1    -0.3  Sand
 8.000    44.2     0.0     0.0       0.0     44.2       78.1   -33.9  Sand
 8.781    48.6     0.0     0.0       0.0     48.6      108.6   -60.0  Sand       balance
 9.000    49.8     0.0     0.0       0.0     49.8      117.2   -67.4  Sand       layer bottom
 9.000   142.0     0.0     0.0       0.0    142.0       49.3    92.7  Soft clay
10.000   158.0     0.0     0.0       0.0    158.0       60.0    98.0  Soft clay
11.000   174.0     0.0     0.0       0.0    174.0       70.7   103.3  Soft clay  layer bottom
11.000    50.4     0.0     0.0       0.0     50.4      220.8  -170.5  Gravel
12.000    55.6     0.0     0.0       0.0     55.6      272.2  -216.6  Gravel
13.000    60.8     0.0     0.0       0.0     60.8      323.6  -262.8  Gravel
14.000    65.9     0.0     0.0       0.0     65.9      374.9  -309.0  Gravel
14.200    67.0     0.0     0.0       0.0     67.0      385.2  -318.2  Gravel     toe
