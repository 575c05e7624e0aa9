DESIGN (for each metre of wall)
Pile length   11.000 m, of which 4.000 m is below the floor
Anchor        2.000 m below the top, 5.000 m above the floor
Anchor force  149.4 kN
Peak bending  231.9 kNm
Section       S1800, 109 kg/m2, stressed to 128.9 of 180 MPa

CONDITIONS (depths are below the top of the wall)
Excavation floor  7.000 m
Water             at 2.000 m behind and 3.000 m in front, 10.04 kN/m3
Surface loads     10 kPa everywhere; 25 kPa on a 2 m strip 3 m back
Passive factor    1
Embedment factor  1.4
Least pressure    5 kPa for each metre of depth, in soil with cohesion
Least embedment   1.000 m

SOIL
Layer       Bottom (m)     Ka     Kp
Fill             2.500  0.333  3.000
Silty clay       5.400  0.422  2.371
Dense sand      20.000  0.260  3.852

ANCHOR LEVELS TRIED
Depth (m)  Length (m)  Force (kN)  Bending (kNm)  Steel (kg)  Section
    1.000      11.500       137.1          324.8      1690.5  S2600
    2.000      11.000       149.4          231.9      1199.0  S1800

CHECKS (pushing and resisting moments are about the anchor)
                        At balance  As ordered
Length (m)                   9.793      11.000
Pushing moment (kNm)        1129.5      1585.3
Resisting moment (kNm)      1129.9      2589.3
Resistance used (%)          100.0        61.2
Anchor force (kN)            137.3       149.4
Peak bending (kNm)           188.2       231.9
Depth of peak (m)            5.442       5.806
The embedment factor needs a pile of 11.000 m.

PRESSURES (kPa; resisting is passive earth divided by the passive factor)
 Depth  Active  Strip,   Water     Water  Pushing  Resisting     Net  Layer       At
   (m)   earth    line  behind  in front
 0.000     3.3     0.0     0.0       0.0      3.3        0.0     3.3  Fill
 1.000     9.3     3.7     0.0       0.0     13.0        0.0    13.0  Fill
 2.000    15.3     5.2     0.0       0.0     20.5        0.0    20.5  Fill        anchor, water behind
 2.500    17.0     5.1     5.0       0.0     27.2        0.0    27.2  Fill        layer bottom
 2.500    15.0     5.1     5.0       0.0     25.2        0.0    25.2  Silty clay
 3.000    16.9     4.8    10.0       0.0     31.8        0.0    31.8  Silty clay  water in front
 4.000    20.7     3.9    20.1      10.0     34.6        0.0    34.6  Silty clay
 5.000    24.5     3.0    30.1      20.1     37.5        0.0    37.5  Silty clay
 5.400    26.0     2.6    34.1      24.1     38.6        0.0    38.6  Silty clay  layer bottom
 5.400    20.0     2.6    34.1      24.1     32.7        0.0    32.7  Dense sand
 6.000    21.7     2.2    40.2      30.1     33.9        0.0    33.9  Dense sand
 7.000    24.5     1.7    50.2      40.2     36.2        0.0    36.2  Dense sand  floor
 7.000    24.5     1.7    50.2      40.2     36.2        0.0    36.2  Dense sand  floor
 8.000    27.4     1.3    60.2      50.2     38.7       42.2    -3.5  Dense sand
 9.000    30.2     1.0    70.3      60.2     41.2       84.4   -43.2  Dense sand
 9.793    32.5     0.8    78.2      68.2     43.3      117.9   -74.6  Dense sand  balance
10.000    33.1     0.8    80.3      70.3     43.9      126.6   -82.8  Dense sand
11.000    35.9     0.6    90.4      80.3     46.6      168.9  -122.3  Dense sand  toe
