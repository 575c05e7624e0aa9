DESIGN (for each metre of wall)
Pile length   11.000 m, of which 4.000 m is below the floor
Anchor        1.500 m below the top, 5.500 m above the floor
Anchor force  140.2 kN
Peak bending  268.5 kNm
Section       Heavy, 128 kg/m2, stressed to 149.2 of 160 MPa

CONDITIONS (depths are below the top of the wall)
Excavation floor  7.000 m
Water             at 2.000 m behind and 3.000 m in front, 9.81 kN/m3
Surface loads     10 kPa everywhere; 25 kPa on a 2 m strip 3 m back
Passive factor    1.5
Least pressure    5 kPa for each metre of depth, in soil with cohesion
Least embedment   1.000 m

SOIL
Layer       Bottom (m)     Ka     Kp
Fill             2.500  0.333  3.000
Silty clay       5.400  0.422  2.371
Dense sand      20.000  0.260  3.852

ANCHOR LEVELS TRIED
Depth (m)  Length (m)  Force (kN)  Bending (kNm)  Steel (kg)  Section
    0.500      11.500       129.9          358.5           -  no section is strong enough
    1.000      11.000       132.1          302.9           -  no section is strong enough
    1.500      11.000       140.2          268.5      1408.0  Heavy
    2.000      11.000       149.3          232.0      1408.0  Heavy

CHECKS (pushing and resisting moments are about the anchor)
                        At balance  As ordered
Length (m)                  10.826      11.000
Pushing moment (kNm)        1693.0      1769.4
Resisting moment (kNm)      1693.2      1877.3
Resistance used (%)          100.0        94.2
Anchor force (kN)            138.4       140.2
Peak bending (kNm)           261.5       268.5
Depth of peak (m)            5.479       5.532

PRESSURES (kPa; resisting is passive earth divided by the passive factor)
 Depth  Active  Strip,   Water     Water  Pushing  Resisting    Net  Layer       At
   (m)   earth    line  behind  in front
 0.000     3.3     0.0     0.0       0.0      3.3        0.0    3.3  Fill
 1.000     9.3     3.7     0.0       0.0     13.0        0.0   13.0  Fill
 1.500    12.3     4.7     0.0       0.0     17.1        0.0   17.1  Fill        anchor
 2.000    15.3     5.2     0.0       0.0     20.5        0.0   20.5  Fill        water behind
 2.500    17.0     5.1     4.9       0.0     27.1        0.0   27.1  Fill        layer bottom
 2.500    15.1     5.1     4.9       0.0     25.1        0.0   25.1  Silty clay
 3.000    17.0     4.8     9.8       0.0     31.6        0.0   31.6  Silty clay  water in front
 4.000    20.9     3.9    19.6       9.8     34.6        0.0   34.6  Silty clay
 5.000    24.7     3.0    29.4      19.6     37.5        0.0   37.5  Silty clay
 5.400    26.3     2.6    33.4      23.5     38.7        0.0   38.7  Silty clay  layer bottom
 5.400    20.2     2.6    33.4      23.5     32.6        0.0   32.6  Dense sand
 6.000    21.9     2.2    39.2      29.4     34.0        0.0   34.0  Dense sand
 7.000    24.8     1.7    49.1      39.2     36.3        0.0   36.3  Dense sand  floor
 7.000    24.8     1.7    49.1      39.2     36.3        0.0   36.3  Dense sand  floor
 8.000    27.7     1.3    58.9      49.1     38.8       28.7   10.1  Dense sand
 9.000    30.6     1.0    68.7      58.9     41.4       57.5  -16.0  Dense sand
10.000    33.5     0.8    78.5      68.7     44.1       86.2  -42.1  Dense sand
10.826    35.9     0.6    86.6      76.8     46.4      109.9  -63.6  Dense sand  balance
11.000    36.5     0.6    88.3      78.5     46.9      114.9  -68.1  Dense sand  toe
