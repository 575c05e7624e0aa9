DESIGN (for each metre of wall)
Pile length   11.000 m, of which 4.000 m is below the floor
Anchor        2.000 m below the top, 5.000 m above the floor
Anchor force  159.5 kN
Peak bending  257.7 kNm
Section       Heavy, 128 kg/m2, stressed to 143.2 of 160 MPa

CASES (forces are for the chosen anchor and pile)
Case               Floor (m)  Length alone (m)  Force (kN)  Bending (kNm)  Governs
Main                   7.000            11.000       149.3          232.0  length
No loads               7.000            10.500       107.6          196.9
No least pressure      7.000            11.000       149.3          232.0  length
Low tide               7.000            11.000       159.5          257.7  length, force, bending

ANCHOR LEVELS TRIED
Depth (m)  Length (m)  Force (kN)  Bending (kNm)  Steel (kg)  Section
    0.500      11.500       139.0          393.4           -  no section is strong enough
    1.000      11.500       146.7          357.6           -  no section is strong enough
    1.500      11.500       155.3          319.4           -  no section is strong enough
    2.000      11.000       159.5          257.7      1408.0  Heavy

CASE Main

CONDITIONS (depths are below the top of the wall)
Excavation floor  7.000 m
Water             at 2.000 m behind and 3.000 m in front, 9.81 kN/m3
Surface loads     10 kPa everywhere; 25 kPa on a 2 m strip 3 m back
Passive factor    1.5
Least pressure    5 kPa for each metre of depth, in soil with cohesion
Least embedment   1.000 m

SOIL
Layer       Bottom (m)     Ka     Kp
Fill             2.500  0.333  3.000
Silty clay       5.400  0.422  2.371
Dense sand      20.000  0.260  3.852

CHECKS (pushing and resisting moments are about the anchor)
                        At balance  As ordered
Length (m)                  10.699      11.000
Pushing moment (kNm)        1467.3      1591.0
Resisting moment (kNm)      1467.7      1762.4
Resistance used (%)          100.0        90.3
Anchor force (kN)            146.3       149.3
Peak bending (kNm)           220.8       232.0
Depth of peak (m)            5.718       5.807

PRESSURES (kPa; resisting is passive earth divided by the passive factor)
 Depth  Active  Strip,   Water     Water  Pushing  Resisting    Net  Layer       At
   (m)   earth    line  behind  in front
 0.000     3.3     0.0     0.0       0.0      3.3        0.0    3.3  Fill
 1.000     9.3     3.7     0.0       0.0     13.0        0.0   13.0  Fill
 2.000    15.3     5.2     0.0       0.0     20.5        0.0   20.5  Fill        anchor, water behind
 2.500    17.0     5.1     4.9       0.0     27.1        0.0   27.1  Fill        layer bottom
 2.500    15.1     5.1     4.9       0.0     25.1        0.0   25.1  Silty clay
 3.000    17.0     4.8     9.8       0.0     31.6        0.0   31.6  Silty clay  water in front
 4.000    20.9     3.9    19.6       9.8     34.6        0.0   34.6  Silty clay
 5.000    24.7     3.0    29.4      19.6     37.5        0.0   37.5  Silty clay
 5.400    26.3     2.6    33.4      23.5     38.7        0.0   38.7  Silty clay  layer bottom
 5.400    20.2     2.6    33.4      23.5     32.6        0.0   32.6  Dense sand
 6.000    21.9     2.2    39.2      29.4     34.0        0.0   34.0  Dense sand
 7.000    24.8     1.7    49.1      39.2     36.3        0.0   36.3  Dense sand  floor
 7.000    24.8     1.7    49.1      39.2     36.3        0.0   36.3  Dense sand  floor
 8.000    27.7     1.3    58.9      49.1     38.8       28.7   10.1  Dense sand
 9.000    30.6     1.0    68.7      58.9     41.4       57.5  -16.0  Dense sand
10.000    33.5     0.8    78.5      68.7     44.1       86.2  -42.1  Dense sand
10.699    35.6     0.6    85.3      75.5     46.0      106.3  -60.3  Dense sand  balance
11.000    36.5     0.6    88.3      78.5     46.9      114.9  -68.1  Dense sand  toe

CASE No loads

CONDITIONS (depths are below the top of the wall)
Excavation floor  7.000 m
Water             at 2.000 m behind and 3.000 m in front, 9.81 kN/m3
Surface loads     none
Passive factor    1.5
Least pressure    5 kPa for each metre of depth, in soil with cohesion
Least embedment   1.000 m

SOIL
Layer       Bottom (m)     Ka     Kp
Fill             2.500  0.333  3.000
Silty clay       5.400  0.422  2.371
Dense sand      20.000  0.260  3.852

CHECKS (pushing and resisting moments are about the anchor)
                        At balance  As ordered
Length (m)                  10.391      11.000
Pushing moment (kNm)        1199.2      1425.8
Resisting moment (kNm)      1199.5      1762.4
Resistance used (%)          100.0        80.9
Anchor force (kN)            102.4       107.6
Peak bending (kNm)           177.2       196.9
Depth of peak (m)            5.679       5.863

PRESSURES (kPa; resisting is passive earth divided by the passive factor)
 Depth  Active  Strip,   Water     Water  Pushing  Resisting    Net  Layer       At
   (m)   earth    line  behind  in front
 0.000     0.0     0.0     0.0       0.0      0.0        0.0    0.0  Fill
 1.000     6.0     0.0     0.0       0.0      6.0        0.0    6.0  Fill
 2.000    12.0     0.0     0.0       0.0     12.0        0.0   12.0  Fill        anchor, water behind
 2.500    13.7     0.0     4.9       0.0     18.6        0.0   18.6  Fill        layer bottom
 2.500    10.8     0.0     4.9       0.0     15.7        0.0   15.7  Silty clay
 3.000    12.8     0.0     9.8       0.0     22.6        0.0   22.6  Silty clay  water in front
 4.000    16.7     0.0    19.6       9.8     26.5        0.0   26.5  Silty clay
 5.000    20.5     0.0    29.4      19.6     30.3        0.0   30.3  Silty clay
 5.400    22.1     0.0    33.4      23.5     31.9        0.0   31.9  Silty clay  layer bottom
 5.400    17.6     0.0    33.4      23.5     27.4        0.0   27.4  Dense sand
 6.000    19.3     0.0    39.2      29.4     29.1        0.0   29.1  Dense sand
 7.000    22.2     0.0    49.1      39.2     32.0        0.0   32.0  Dense sand  floor
 7.000    22.2     0.0    49.1      39.2     32.0        0.0   32.0  Dense sand  floor
 8.000    25.1     0.0    58.9      49.1     35.0       28.7    6.2  Dense sand
 9.000    28.0     0.0    68.7      58.9     37.9       57.5  -19.6  Dense sand
10.000    31.0     0.0    78.5      68.7     40.8       86.2  -45.4  Dense sand
10.391    32.1     0.0    82.3      72.5     41.9       97.4  -55.5  Dense sand  balance
11.000    33.9     0.0    88.3      78.5     43.7      114.9  -71.3  Dense sand  toe

CASE No least pressure

CONDITIONS (depths are below the top of the wall)
Excavation floor  7.000 m
Water             at 2.000 m behind and 3.000 m in front, 9.81 kN/m3
Surface loads     10 kPa everywhere; 25 kPa on a 2 m strip 3 m back
Passive factor    1.5
Least pressure    0 kPa for each metre of depth, in soil with cohesion
Least embedment   1.000 m

SOIL
Layer       Bottom (m)     Ka     Kp
Fill             2.500  0.333  3.000
Silty clay       5.400  0.422  2.371
Dense sand      20.000  0.260  3.852

CHECKS (pushing and resisting moments are about the anchor)
                        At balance  As ordered
Length (m)                  10.699      11.000
Pushing moment (kNm)        1467.3      1591.0
Resisting moment (kNm)      1467.7      1762.4
Resistance used (%)          100.0        90.3
Anchor force (kN)            146.3       149.3
Peak bending (kNm)           220.8       232.0
Depth of peak (m)            5.718       5.807

PRESSURES (kPa; resisting is passive earth divided by the passive factor)
 Depth  Active  Strip,   Water     Water  Pushing  Resisting    Net  Layer       At
   (m)   earth    line  behind  in front
 0.000     3.3     0.0     0.0       0.0      3.3        0.0    3.3  Fill
 1.000     9.3     3.7     0.0       0.0     13.0        0.0   13.0  Fill
 2.000    15.3     5.2     0.0       0.0     20.5        0.0   20.5  Fill        anchor, water behind
 2.500    17.0     5.1     4.9       0.0     27.1        0.0   27.1  Fill        layer bottom
 2.500    15.1     5.1     4.9       0.0     25.1        0.0   25.1  Silty clay
 3.000    17.0     4.8     9.8       0.0     31.6        0.0   31.6  Silty clay  water in front
 4.000    20.9     3.9    19.6       9.8     34.6        0.0   34.6  Silty clay
 5.000    24.7     3.0    29.4      19.6     37.5        0.0   37.5  Silty clay
 5.400    26.3     2.6    33.4      23.5     38.7        0.0   38.7  Silty clay  layer bottom
 5.400    20.2     2.6    33.4      23.5     32.6        0.0   32.6  Dense sand
 6.000    21.9     2.2    39.2      29.4     34.0        0.0   34.0  Dense sand
 7.000    24.8     1.7    49.1      39.2     36.3        0.0   36.3  Dense sand  floor
 7.000    24.8     1.7    49.1      39.2     36.3        0.0   36.3  Dense sand  floor
 8.000    27.7     1.3    58.9      49.1     38.8       28.7   10.1  Dense sand
 9.000    30.6     1.0    68.7      58.9     41.4       57.5  -16.0  Dense sand
10.000    33.5     0.8    78.5      68.7     44.1       86.2  -42.1  Dense sand
10.699    35.6     0.6    85.3      75.5     46.0      106.3  -60.3  Dense sand  balance
11.000    36.5     0.6    88.3      78.5     46.9      114.9  -68.1  Dense sand  toe

CASE Low tide

CONDITIONS (depths are below the top of the wall)
Excavation floor  7.000 m
Water             at 2.000 m behind and 3.400 m in front, 9.81 kN/m3
Surface loads     10 kPa everywhere; 25 kPa on a 2 m strip 3 m back
Passive factor    1.5
Least pressure    5 kPa for each metre of depth, in soil with cohesion
Least embedment   1.000 m

SOIL
Layer       Bottom (m)     Ka     Kp
Fill             2.500  0.333  3.000
Silty clay       5.400  0.422  2.371
Dense sand      20.000  0.260  3.852

CHECKS (pushing and resisting moments are about the anchor)
                        At balance  As ordered
Length (m)                  10.974      11.000
Pushing moment (kNm)        1735.2      1747.0
Resisting moment (kNm)      1735.6      1762.4
Resistance used (%)          100.0        99.1
Anchor force (kN)            159.3       159.5
Peak bending (kNm)           256.6       257.7
Depth of peak (m)            5.800       5.808

PRESSURES (kPa; resisting is passive earth divided by the passive factor)
 Depth  Active  Strip,   Water     Water  Pushing  Resisting    Net  Layer       At
   (m)   earth    line  behind  in front
 0.000     3.3     0.0     0.0       0.0      3.3        0.0    3.3  Fill
 1.000     9.3     3.7     0.0       0.0     13.0        0.0   13.0  Fill
 2.000    15.3     5.2     0.0       0.0     20.5        0.0   20.5  Fill        anchor, water behind
 2.500    17.0     5.1     4.9       0.0     27.1        0.0   27.1  Fill        layer bottom
 2.500    15.1     5.1     4.9       0.0     25.1        0.0   25.1  Silty clay
 3.000    17.0     4.8     9.8       0.0     31.6        0.0   31.6  Silty clay
 3.400    18.5     4.5    13.7       0.0     36.8        0.0   36.8  Silty clay  water in front
 4.000    20.9     3.9    19.6       5.9     38.5        0.0   38.5  Silty clay
 5.000    24.7     3.0    29.4      15.7     41.4        0.0   41.4  Silty clay
 5.400    26.3     2.6    33.4      19.6     42.7        0.0   42.7  Silty clay  layer bottom
 5.400    20.2     2.6    33.4      19.6     36.6        0.0   36.6  Dense sand
 6.000    21.9     2.2    39.2      25.5     37.9        0.0   37.9  Dense sand
 7.000    24.8     1.7    49.1      35.3     40.2        0.0   40.2  Dense sand  floor
 7.000    24.8     1.7    49.1      35.3     40.2        0.0   40.2  Dense sand  floor
 8.000    27.7     1.3    58.9      45.1     42.7       28.7   14.0  Dense sand
 9.000    30.6     1.0    68.7      54.9     45.3       57.5  -12.1  Dense sand
10.000    33.5     0.8    78.5      64.7     48.0       86.2  -38.2  Dense sand
10.974    36.4     0.6    88.0      74.3     50.7      114.2  -63.5  Dense sand  balance
11.000    36.5     0.6    88.3      74.6     50.8      114.9  -64.2  Dense sand  toe
